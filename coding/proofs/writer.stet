// The lemmas behind a Writer's claims.

part of writer

// The bits that a Writer puts are those that a Reader gets. No proof calls this, since it's a
// result in itself: `Writer.put_bits` makes its claim in terms of `bits_of`, `Reader.get_bits` in
// terms of `after_bits`, and only this says that the two agree.
pub proof fn bits_are_the_readers(window: Window, value: Int, count: Int, from: Int) {
  require from >= 0
  decreases count - from

  claim window.after(bits_of(value, count, from)) == window.after_bits(value, count, from)

  if from < count { bits_are_the_readers(window, value, count, from + 1) }
}

proof fn bytes_of_their_number(bytes: [u8]) {
  decreases bytes.size

  claim bytes_of(big_endian(bytes), bytes.size) == bytes

  if bytes.size > 0 { bytes_of_their_number(bytes[..bytes.size - 1]) }
}

// A payload is its front, and then what the coder gives.
proof fn front_and_rest(symbols: [Interval], window: Window, front: [u8], rest: [u8]) {
  require window.behind(front) == whole_window().after(symbols)
  require rest.size == window.size >= 1, big_endian(rest) == window.output()
  require window.is_sound()

  claim payload_of(symbols) == front + rest
  claim whole_window().after(symbols).has(front + rest + repeated_byte(0, padding))

  unfold payload_of(symbols)
  range_coder.output_keeps_the_front(window, front, rest)
  range_coder.output_is_in_the_window(window.behind(front), front + rest)
  bytes_of_their_number(front + rest)
}

proof fn adding_symbols(symbols: [Interval], window: Window, front: [u8], more: [Interval]) {
  require window.size >= 1, window.behind(front) == whole_window().after(symbols)

  claim window.after(more).behind(front) == whole_window().after(symbols + more)

  range_coder.one_after_another(whole_window(), symbols, more)
  range_coder.symbols_keep_the_front(window, front, more)
}

proof fn size_is_bounded(symbols: [Interval], window: Window, front: [u8], more: [Interval]) {
  require window.is_sound(), window.behind(front) == whole_window().after(symbols)
  require every (start, width) in more { is_symbol(start, width) }

  spec most = window.size + more.sum(((_, width)) => most_settled(width))

  claim counted_size(payload_of(symbols + more), :unescaped) <= front.size + most
  claim counted_size(payload_of(symbols + more), :escaped)
    <= counted_size(front, :escaped) + 2 * most

  spec ended = window.after(more)
  adding_symbols(symbols, window, front, more)
  range_coder.symbols_settle_no_more(window, more)
  number_of_its_bytes(ended.output(), ended.size)
  front_and_rest(symbols + more, ended, front, bytes_of(ended.output(), ended.size))
}

proof fn number_of_its_bytes(number: Int, size: Int) {
  require size >= 0, 0 <= number < pow256(size)
  decreases size

  claim bytes_of(number, size).size == size and big_endian(bytes_of(number, size)) == number

  if size > 0 { number_of_its_bytes(number / 256, size - 1) }
}
