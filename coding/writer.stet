// Writes the symbols of one frame's payload, or only lists them in a draft.
//
// A model learns as it writes, so it can only write a histogram once. If that goes in a draft, the
// encoder can still choose which frame it's for.

part proofs/writer

import ./range_coder { BitCount, Edge, Interval, RangeWriter, Window }
import ./range_coder { is_symbol, padding, point_count, whole_window }

pub type Writer {
  // All that it's been given.
  pub readonly symbols: ProofOnly<List<Interval>> = proof_only([]),
  pub readonly is_draft: Bool,
  // A draft puts its symbols in the list, and any other Writer gives them to the coder.
  listed: List<Interval> = [],
  coder: RangeWriter,
}
  claim every (start, width) in @symbols { is_symbol(start, width) }
  claim if @is_draft { @listed == @symbols }
  claim if not @is_draft { @coder.window() == whole_window().after(@symbols) }

pub fn Writer.new() -> Writer {
  claim result.symbols == [] and not result.is_draft

  Writer { is_draft: false, coder: RangeWriter.new() }
}

pub fn Writer.draft() -> Writer {
  claim result.symbols == [] and result.is_draft

  Writer { is_draft: true, coder: RangeWriter.new() }
}

// The symbol that owns the points start..end.
pub spec fn symbol(start: Int, end: Int) -> Interval { (u64.wrap(start), u64.wrap(end - start)) }

// The symbols for a value's bits from..count, the highest first.
pub spec fn bits_of(value: Int, count: Int, from: Int) -> List<Interval> {
  require from >= 0
  decreases count - from

  if from >= count { return [] }
  start = ((value >> from) & 1) * (point_count / 2)
  bits_of(value, count, from + 1) + [symbol(start, start + point_count / 2)]
}

// Writes the symbol that owns the points start..end.
pub inline fn Writer.put(edit self, start: Edge, end: Edge) {
  require start < end

  claim never panics
  claim @symbols == old @symbols + [symbol(start, end)]

  interval = (u64(start), u64(end - start))
  @put_each(1, _ => interval, proof_only([interval]))
}

// Writes `count` symbols, whose intervals come from `interval`. `symbols` lists those for proofs.
pub inline fn Writer.put_each(
  edit self,
  count: Size,
  interval: fn(Size) -> Interval,
  symbols: ProofOnly<List<Interval>>,
) {
  proved require symbols.size == count and every at in 0..count { interval(at) == symbols[at] }
  proved require every (start, width) in symbols { is_symbol(start, width) }

  claim @symbols == old @symbols + symbols

  if @is_draft {
    for at in 0..count { @listed.push(interval(at)) }
  } else {
    proof range_coder.one_after_another(whole_window(), @symbols, symbols)
    @coder.put_each(count, interval, symbols)
  }

  @symbols = proof_only(@symbols + symbols)
}

// Writes the low `count` bits of a value, each at a cost of one bit.
pub fn Writer.put_bits(edit self, value: Int, count: BitCount) {
  claim never panics
  claim @symbols == old @symbols + bits_of(value, count, 0)

  for bit in reverse 0..count {
    invariant @symbols == old @symbols + bits_of(value, count, bit)

    start = ((value >> bit) & 1) * (point_count / 2)
    @put(start, start + point_count / 2)
  }
}

pub fn Writer.put_draft(edit self, draft: Writer) {
  proved require draft.is_draft

  claim never panics
  claim @symbols == old @symbols + draft.symbols

  @put_each(draft.listed.size, at => draft.listed[at], draft.symbols)
}

// Returns the payload, which is at least one byte.
pub fn Writer.finish(take self) -> List<u8> {
  proved require not @is_draft

  claim never panics
  claim whole_window().after(old @symbols).has(result + repeated_byte(0, padding))

  @coder.finish()
}
