// Codes which of its period's seconds each histogram is for. That's nearly always the next one,
// which costs almost nothing. Any other is written in full, as an offset from the period's start.

import ./odds { Odds }
import ./range_coder { BitCount, Interval, Invalid, Reader }
import ./timed_frames { Period, Second }
import ./writer { Writer, bits_of }

const is_next = 0
const is_later = 1

pub type Seconds {
  pub readonly period: Period,
  // The offset after the last one that was coded.
  next: Size = 0,
  odds: Odds<2>,
}

// How many of the period's seconds are still to come.
pub spec fn Seconds.left(self) -> Int { max(@period.length - @next, 0) }

// What `put` writes for a second.
pub spec fn Seconds.symbols_of(self, second: Second) -> List<Interval> {
  offset = second - @period.start
  if offset == @next { return [@odds.symbol_of(is_next)] }
  [@odds.symbol_of(is_later)] + bits_of(offset, @offset_width(), 0)
}

pub fn Seconds.new(period: Period) -> Seconds { Seconds { period, odds: Odds.new() } }

pub fn Seconds.put(edit self, edit writer: Writer, second: Second) {
  require @period.has(second)

  claim writer.symbols == (old writer).symbols + (old self).symbols_of(second)

  offset = second - @period.start
  @odds.put(edit writer, if offset == @next { is_next } else { is_later })
  if offset != @next { writer.put_bits(offset, @offset_width()) }
  @next = offset + 1
}

pub fn Seconds.get(edit self, edit reader: Reader) -> Second fails Invalid {
  claim @period == old @period
  claim if succeeds { @period.has(result) and @left() < (old self).left() }

  offset = if @odds.get(edit reader) == is_next { @next } else { reader.get_bits(@offset_width()) }
  if not (@next <= offset < @period.length) { fail Invalid {} }
  @next = offset + 1
  @period.start.checked_add(offset) else fail Invalid {}
}

fn Seconds.offset_width(self) -> BitCount { u64(@period.length - 1).bit_width() }
