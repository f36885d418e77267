// The range coder's round trip, and the lemmas behind its claims.

part of range_coder

// Any symbols that are written are read back: at each, the input is at one of that symbol's points,
// and the last leaves the reader at the end. The callers' intervals don't overlap, so that's enough
// to tell which symbol it was.
pub fn reads_what_was_written(symbols: [(Edge, Edge)]) -> Bool fails Invalid {
  require symbols.all(((start, end)) => start < end)

  claim succeeds and result

  var writer = RangeWriter.new()
  for at, (start, end) in symbols {
    invariant writer.window() == window_after(symbols[..at])

    writer.put(start, end)
  }

  var reader = Reader.new(writer.finish())
  spec padded = reader.bytes
  for at, (start, end) in symbols {
    invariant reader.bytes == padded and reader.window() == window_after(symbols[..at])

    proof every_window_has_the_output(symbols, at, padded)
    if not (start <= reader.point() < end) { return false }
    reader.consume(start, end)
  }

  reader.is_at_end()
}

spec fn window_after(symbols: [(Edge, Edge)]) -> Window {
  (start, end) = symbols.last() else return whole_window()
  window_after(symbols[..symbols.size - 1]).narrowed(start, end - start)
}

proof fn narrowing_is_sound(window: Window, start: Int, width: Int) {
  require window.is_sound(), is_symbol(start, width)

  spec unit = window.range >> point_bits

  claim unit * start >= 0 and unit * width >= 1 << 24
  claim unit * start + unit * width <= window.range
  claim window.narrowed(start, width).is_sound()

  prove pow256(window.size) == 256 * pow256(window.size - 1)
}

// The number that the first bytes make, with each of the next few added.
proof fn next_bytes(bytes: [u8], size: Int) {
  require 0 <= size <= bytes.size - 4

  claim big_endian(bytes[..size + 1]) == 256 * big_endian(bytes[..size]) + bytes[size]
  claim big_endian(bytes[..size + 2]) == 256 * big_endian(bytes[..size + 1]) + bytes[size + 1]
  claim big_endian(bytes[..size + 3]) == 256 * big_endian(bytes[..size + 2]) + bytes[size + 2]
  claim big_endian(bytes[..size + 4]) == 256 * big_endian(bytes[..size + 3]) + bytes[size + 3]
}

proof fn settled_bits_by_range(range: u64) {
  require range >= 1 << 24

  claim settled_bits(range)
    == 8
      * (Int(range < 1 << 56) + Int(range < 1 << 48) + Int(range < 1 << 40) + Int(range < 1 << 32))
}

proof fn storing_settles(before: [u8], bytes: [u8], size: Size, low: u64, range: u64) {
  require size + 8 <= bytes.size, before.size == bytes.size, range >= 1 << 24
  require bytes[..size] == before[..size], bytes.load_be64(size) == low

  spec shift = settled_bits(range)

  claim 0 <= shift <= 32
  claim window_of(bytes, size + shift / 8, low <<% shift, range <<% shift)
    == window_of(before, size, low, range).settled()

  next_bytes(bytes, size)
  settled_bits_by_range(range)
}

proof fn loading_settles(bytes: [u8], next: Size, offset: u64, range: u64) {
  require next + 8 <= bytes.size, offset < range, range >= 1 << 24

  spec shift = settled_bits(range)
  spec shifted = (offset <<% shift) | (bytes.load_be64(next) >> 1 >> (63 - shift))

  claim 0 <= shift <= 32 and shifted < range <<% shift and range <<% shift >= 1 << 56

  claim Window {
    low: big_endian(bytes[..next + shift / 8]) - shifted,
    range: range <<% shift,
    size: next + shift / 8 - 7,
  } == Window { low: big_endian(bytes[..next]) - offset, range, size: next - 7 }.settled()

  next_bytes(bytes, next)
  settled_bits_by_range(range)
}

proof fn carrying_adds_one(before: [u8], after: [u8], at: Int) {
  require before.size == after.size, 0 <= at < before.size
  require after[..at] == before[..at], after[at] == before[at] + 1
  require every later in at + 1..before.size { before[later] == 255 and after[later] == 0 }

  claim big_endian(after) == big_endian(before) + 1

  last = before.size - 1
  if at < last { carrying_adds_one(before[..last], after[..last], at) }
}

proof fn all_ones_is_largest(number: [u8]) {
  require every byte in number { byte == 255 }

  claim big_endian(number) + 1 == pow256(number.size)
}

// The output leaves out the first of the bytes, which is 0, and all but the top byte of `low`.
proof fn last_byte_is_enough(bytes: [u8], low: u64) {
  require bytes.size >= 1, big_endian(bytes) < pow256(bytes.size - 1)

  spec output = bytes[1..] + [u8(low >> top_byte_shift)]

  claim big_endian((output + repeated_byte(0, padding))[..bytes.size + 7])
    == (big_endian(bytes) << 64) + ((low >> top_byte_shift) << top_byte_shift)

  big_endian_join(bytes[..1], bytes[1..])
  prove big_endian(bytes[1..]) == big_endian(bytes)
  big_endian_join(output, repeated_byte(0, 7))
  prove big_endian(repeated_byte(0, 7)) == 0
}

// An output that's in a symbol's window is at one of its points in the window before.
proof fn wider_window_has_it(window: Window, start: Int, width: Int, padded: [u8]) {
  require window.is_sound(), is_symbol(start, width), window.narrowed(start, width).has(padded)

  spec unit = window.range >> point_bits

  claim window.has(padded)
  claim unit * start <= big_endian(padded[..window.size + 7]) - window.low < unit * (start + width)

  narrowing_is_sound(window, start, width)
}

proof fn every_window_is_sound(symbols: [(Edge, Edge)]) {
  require every (start, end) in symbols { start < end }

  claim window_after(symbols).is_sound()

  if symbols.last() is some((start, end)) {
    every_window_is_sound(symbols[..symbols.size - 1])
    narrowing_is_sound(window_after(symbols[..symbols.size - 1]), start, end - start)
  }
}

proof fn every_window_has_the_output(symbols: [(Edge, Edge)], at: Int, padded: [u8]) {
  require every (start, end) in symbols { start < end }
  require 0 <= at < symbols.size, window_after(symbols).has(padded)
  decreases symbols.size - at

  spec window = window_after(symbols[..at])
  spec unit = window.range >> point_bits

  claim window.has(padded)
  claim unit * symbols[at].0
    <= big_endian(padded[..window.size + 7]) - window.low
    < unit * symbols[at].1

  if at + 1 < symbols.size { every_window_has_the_output(symbols, at + 1, padded) }
  every_window_is_sound(symbols[..at])
  wider_window_has_it(window, symbols[at].0, symbols[at].1 - symbols[at].0, padded)
}

pub proof fn one_after_another(window: Window, first: [Interval], second: [Interval]) {
  decreases second.size

  claim window.after(first).after(second) == window.after(first + second)

  if second.size > 0 { one_after_another(window, first, second[..second.size - 1]) }
}

proof fn one_more_bit(window: Window, value: Int, bit: Int, count: Int, from: Int) {
  require value >= 0, 0 <= bit <= 1, 0 <= from <= count < 63
  decreases count - from

  claim window.after_bits(2 * value + bit, count + 1, from + 1)
    == window.after_bits(value, count, from)

  if from < count {
    one_more_bit(window, value, bit, count, from + 1)
    prove (2 * value + bit) >> (from + 1) == value >> from
  }
}

// The bytes before one that isn't 0xff can be left out, and no carry will need them.
proof fn splitting_keeps_the_window(bytes: [u8], size: Int, low: u64, range: u64, end: Int) {
  require 1 <= end < size <= bytes.size, bytes[end] != 0xff
  require window_of(bytes, size, low, range).is_sound()

  spec rest = [0] + bytes[end..size]

  claim window_of(rest, rest.size, low, range).is_sound()
  claim window_of(rest, rest.size, low, range).behind(bytes[1..end])
    == window_of(bytes, size, low, range)

  big_endian_join(bytes[..1], bytes[1..size])
  big_endian_join(bytes[1..end], bytes[end..size])
  big_endian_join([bytes[end]], bytes[end + 1..size])
  prove big_endian(bytes[end..size]) + 2 <= pow256(size - end)
}

// A symbol narrows a window in the same way, whatever is in front of it.
proof fn narrowing_keeps_the_front(window: Window, front: [u8], start: Int, width: Int) {
  require window.size >= 1

  claim window.narrowed(start, width).size >= 1
  claim window.behind(front).narrowed(start, width) == window.narrowed(start, width).behind(front)

  prove pow256(window.size) == 256 * pow256(window.size - 1)
  prove pow256(window.size + 1) == 256 * pow256(window.size)
  prove pow256(window.size + 2) == 256 * pow256(window.size + 1)
}

pub proof fn symbols_keep_the_front(window: Window, front: [u8], symbols: [Interval]) {
  require window.size >= 1
  decreases symbols.size

  claim window.after(symbols).size >= 1
  claim window.behind(front).after(symbols) == window.after(symbols).behind(front)

  if symbols.last() is some((start, width)) {
    symbols_keep_the_front(window, front, symbols[..symbols.size - 1])
    narrowing_keeps_the_front(window.after(symbols[..symbols.size - 1]), front, start, width)
  }
}

pub proof fn joining_fronts(window: Window, first: [u8], second: [u8]) {
  require window.size >= 1

  claim window.behind(second).behind(first) == window.behind(first + second)

  big_endian_join(first, second)
  powers_multiply(second.size, window.size - 1)
}

proof fn powers_multiply(a: Int, b: Int) {
  require a >= 0, b >= 0
  decreases a

  claim pow256(a + b) == pow256(a) * pow256(b)

  if a > 0 { powers_multiply(a - 1, b) }
}

pub proof fn output_keeps_the_front(window: Window, front: [u8], rest: [u8]) {
  require rest.size == window.size >= 1, big_endian(rest) == window.output()

  claim big_endian(front + rest) == window.behind(front).output()

  big_endian_join(front, rest)
}

// The bytes that have a window's output are in that window.
pub proof fn output_is_in_the_window(window: Window, bytes: [u8]) {
  require window.range >= 1 << 56, bytes.size == window.size >= 1
  require big_endian(bytes) == window.output()

  claim window.has(bytes + repeated_byte(0, padding))

  prove big_endian(repeated_byte(0, 7)) == 0
}

pub proof fn symbols_settle_no_more(window: Window, symbols: [Interval]) {
  require window.is_sound(), every (start, width) in symbols { is_symbol(start, width) }
  decreases symbols.size

  claim window.after(symbols).is_sound()
  claim window.after(symbols).size <= window.size + symbols.sum(((_, width)) => most_settled(width))

  if symbols.last() is some((start, width)) {
    symbols_settle_no_more(window, symbols[..symbols.size - 1])
    spec before = window.after(symbols[..symbols.size - 1])
    narrowing_is_sound(before, start, width)
  }
}
