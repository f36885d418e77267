// Writes the symbols of one frame's payload, or only lists them in a draft.
//
// A model learns as it writes, so it can only write a histogram once. If that goes in a draft, the
// encoder can still choose which frame it's for, by asking how large the draft would make a
// payload.

part proofs/writer

import ./escapes
import ./range_coder { BitCount, Edge, Interval, RangeWriter, Window }
import ./range_coder { is_symbol, max_settled, most_settled, padding, point_count, whole_window }

pub type Writer {
  // All that it's been given.
  pub readonly symbols: ProofOnly<List<Interval>> = proof_only([]),
  pub readonly is_draft: Bool,
  // A draft puts its symbols in the list, and any other Writer gives them to the coder.
  listed: List<Interval> = [],
  coder: RangeWriter,
  // The payload's first bytes, once they've been taken from the coder, and their size with escapes.
  front: List<u8> = [],
  escaped_front_size: Int = 0,
}
  claim every (start, width) in @symbols { is_symbol(start, width) }
  claim if @is_draft { @listed == @symbols }
  claim if not @is_draft {
    @coder.window().behind(@front) == whole_window().after(@symbols)
  }
  claim @escaped_front_size == counted_size(@front, :escaped)

// The payload that has just these symbols.
pub spec fn payload_of(symbols: [Interval]) -> List<u8> {
  opaque

  window = whole_window().after(symbols)
  bytes_of(window.output(), window.size)
}

spec fn bytes_of(number: Int, size: Int) -> List<u8> {
  decreases size

  if size <= 0 { return [] }
  bytes_of(number / 256, size - 1) + [u8.wrap(number)]
}

// Whether a payload is sent with escapes (escapes.stet), as it is in a timed stream.
pub type Escaping = unescaped | escaped

// The bytes that a reader's limit counts. With escapes, each 0xfe and 0xff takes two.
pub spec fn counted_size(payload: [u8], escaping: Escaping) -> Int {
  payload.size + if escaping is :escaped { payload.count(byte => byte >= 0xfe) } else { 0 }
}

pub fn Writer.new() -> Writer {
  claim result.symbols == [] and not result.is_draft

  Writer { is_draft: false, coder: RangeWriter.new() }
}

pub fn Writer.draft() -> Writer {
  claim result.symbols == [] and result.is_draft

  Writer { is_draft: true, coder: RangeWriter.new() }
}

// The symbol that owns the points start..end.
pub spec fn symbol(start: Int, end: Int) -> Interval { (u64.wrap(start), u64.wrap(end - start)) }

// The symbols for a value's bits from..count, the highest first.
pub spec fn bits_of(value: Int, count: Int, from: Int) -> List<Interval> {
  require from >= 0
  decreases count - from

  if from >= count { return [] }
  start = ((value >> from) & 1) * (point_count / 2)
  bits_of(value, count, from + 1) + [symbol(start, start + point_count / 2)]
}

// Writes the symbol that owns the points start..end.
pub inline fn Writer.put(edit self, start: Edge, end: Edge) {
  require start < end

  claim never panics
  claim @symbols == old @symbols + [symbol(start, end)]

  interval = (u64(start), u64(end - start))
  @put_each(1, _ => interval, proof_only([interval]))
}

// Writes `count` symbols, whose intervals come from `interval`. `symbols` lists those for proofs.
pub inline fn Writer.put_each(
  edit self,
  count: Size,
  interval: fn(Size) -> Interval,
  symbols: ProofOnly<List<Interval>>,
) {
  proved require symbols.size == count and every at in 0..count { interval(at) == symbols[at] }
  proved require every (start, width) in symbols { is_symbol(start, width) }

  claim @symbols == old @symbols + symbols

  if @is_draft {
    for at in 0..count { @listed.push(interval(at)) }
  } else {
    proof adding_symbols(@symbols, @coder.window(), @front, symbols)
    @coder.put_each(count, interval, symbols)
  }

  @symbols = proof_only(@symbols + symbols)
}

// Writes the low `count` bits of a value, each at a cost of one bit.
pub fn Writer.put_bits(edit self, value: Int, count: BitCount) {
  claim never panics
  claim @symbols == old @symbols + bits_of(value, count, 0)

  for bit in reverse 0..count {
    start = ((value >> bit) & 1) * (point_count / 2)
    @put(start, start + point_count / 2)
  }
}

pub fn Writer.put_draft(edit self, draft: Writer) {
  proved require draft.is_draft

  claim never panics
  claim @symbols == old @symbols + draft.symbols

  @put_each(draft.listed.size, at => draft.listed[at], draft.symbols)
}

// Returns a size that the payload couldn't pass with one more symbol.
pub fn Writer.most_size(self, escaping: Escaping) -> Int {
  proved require not @is_draft

  claim never panics
  claim every last: Interval {
    if is_symbol(last.0, last.1) {
      counted_size(payload_of(@symbols + [last]), escaping) <= result
    }
  } by {
    size_is_bounded(@symbols, @coder.window(), @front, [last])
  }

  rest = @coder.size + max_settled
  if escaping is :escaped { @escaped_front_size + 2 * rest } else { @front.size + rest }
}

// Returns a size that the payload couldn't pass with a draft and a symbol on each side of it. It's
// much quicker than `size_with`.
pub fn Writer.most_size_with(self, draft: Writer, escaping: Escaping) -> Int {
  proved require not @is_draft and draft.is_draft

  claim never panics
  claim every first: Interval {
    every last: Interval {
      if is_symbol(first.0, first.1) and is_symbol(last.0, last.1) {
        counted_size(payload_of(@symbols + ([first] + draft.symbols + [last])), escaping) <= result
      }
    }
  } by {
    size_is_bounded(@symbols, @coder.window(), @front, [first] + draft.symbols + [last])
  }

  rest = @coder.size + draft.listed.sum(((_, width)) => most_settled(width)) + 2 * max_settled
  if escaping is :escaped { @escaped_front_size + 2 * rest } else { @front.size + rest }
}

// Returns the size that the payload would have if it ended with a draft. The coder is copied to try
// that, so it first gives up the bytes that are final, and each of those is only counted once.
pub fn Writer.size_with(edit self, draft: Writer, escaping: Escaping) -> Int {
  proved require not @is_draft and draft.is_draft

  claim never panics
  claim @symbols == old @symbols
  claim result == counted_size(payload_of(@symbols + draft.symbols), escaping)

  final = @coder.take_final()
  proof range_coder.joining_fronts(@coder.window(), @front, final)
  @escaped_front_size += escapes.escaped_size(final)
  @front += final

  var trial = copy @coder
  trial.put_each(draft.listed.size, at => draft.listed[at], draft.symbols)
  spec window = trial.window()
  rest = trial.finish()
  proof adding_symbols(@symbols, @coder.window(), @front, draft.symbols)
  proof front_and_rest(@symbols + draft.symbols, window, @front, rest)
  if escaping is :escaped {
    @escaped_front_size + escapes.escaped_size(rest)
  } else {
    @front.size + rest.size
  }
}

// Returns the payload, which is at least one byte.
pub fn Writer.finish(take self) -> List<u8> {
  proved require not @is_draft

  claim never panics
  claim whole_window().after(old @symbols).has(result + repeated_byte(0, padding))
  claim result == payload_of(old @symbols)

  spec window = @coder.window()
  rest = @coder.finish()
  proof front_and_rest(old @symbols, window, old @front, rest)
  if @front.is_empty() { rest } else { @front + rest }
}
