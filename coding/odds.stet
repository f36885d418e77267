// Codes one of a few choices, by how often each was made lately.

import ./range_coder { Interval, Invalid, Reader, point_bits }
import ./writer { Writer, symbol }

const weight_bits = 16
const total_weight = 1 << weight_bits

// A choice gives up 1/32 of its weight whenever another is made. That rounds down, so no weight
// falls to 0.
const decay_shift = 5

pub type Odds<n> { pub readonly weights: [Int; n] }
  // Every choice can be coded, and together they own every point.
  claim @weights.sum() == total_weight and every weight in @weights { weight > 0 }

// A choice's first point, and how many points it owns.
pub spec fn Odds.start_of(self, choice: Int) -> Int {
  require 0 <= choice < n

  @weights[..choice].sum() << (point_bits - weight_bits)
}

pub spec fn Odds.width_of(self, choice: Int) -> Int {
  require 0 <= choice < n

  @weights[choice] << (point_bits - weight_bits)
}

pub spec fn Odds.symbol_of(self, choice: Int) -> Interval {
  require 0 <= choice < n

  symbol(@start_of(choice), @start_of(choice) + @width_of(choice))
}

// The odds once a choice has been coded.
pub spec fn Odds.after(self, choice: Size) -> Odds<n> {
  require choice < n

  var odds = self
  odds.learn(choice)
  odds
}

// Returns odds by which each choice is half as likely as the one before, and the last two are even.
pub fn Odds.new() -> Odds<n> {
  var weights = [0; n]
  for choice in 0..n { weights[choice] = total_weight >> min(choice + 1, n - 1) }
  Odds { weights }
}

pub fn Odds.put(edit self, edit writer: Writer, choice: Size) {
  require choice < n

  claim never panics
  claim writer.symbols == (old writer).symbols + [(old self).symbol_of(choice)]
  claim self == (old self).after(choice)

  start = @weights[..choice].sum()
  writer.put(to_points(start), to_points(start + @weights[choice]))
  @learn(choice)
}

pub fn Odds.get(edit self, edit reader: Reader) -> Size fails Invalid {
  spec odds = old self

  claim never panics
  claim if succeeds {
    result < n
      and (old reader).is_at(odds.start_of(result), odds.width_of(result))
      and reader.has_read(old reader, odds.start_of(result), odds.width_of(result))
  }

  var start = 0
  for choice, weight in @weights {
    invariant start == @weights[..choice].sum() and reader == old reader and self == old self

    if reader.try_consume(u32(to_points(start)), u32(to_points(weight))) {
      @learn(choice)
      return choice
    }

    start += weight
  }

  fail Invalid {}
}

fn to_points(weight: Int) -> Int {
  require 0 <= weight <= total_weight

  weight << (point_bits - weight_bits)
}

fn Odds.learn(edit self, choice: Size) {
  require choice < n

  var freed = 0
  for edit weight in @weights {
    freed += weight >> decay_shift
    weight -= weight >> decay_shift
  }

  @weights[choice] += freed
}
