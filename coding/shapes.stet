// The learned shapes, and how one is chosen for a histogram and codes its splits.
//
// The shapes are ranked by how lately they were used, and the last is always blank. A histogram
// that's like none of the others is cheapest under the blank one, which then learns the new
// condition, while the stalest shape is wiped to take its place.

import ./batch { Batch, Beliefs, batches_of, lane_count }
import ./bell { Intervals }
import ./belief { Belief, rough_log2 }
import ./histogram { BucketCount, Count, Histogram }
import ./odds { Odds }
import ./range_coder { Invalid, Reader, Writer, point_count }
import ./shape { Shape }
import ./tree { Split }

const rank_count = 8

// Blank shapes aren't stored.
const max_learned = rank_count - 1

pub type Rank = Int where 0 <= it < rank_count

pub type Shapes {
  pub readonly bucket_count: BucketCount,
  rank_odds: Odds<rank_count>,
  // The ranks from this one on are blank.
  learned_count: Int where 0 <= it <= max_learned,
  // From the latest used to the stalest.
  ranked: [Shape; max_learned],
}

pub fn Shapes.new(bucket_count: BucketCount) -> Shapes {
  Shapes {
    bucket_count,
    rank_odds: Odds.new(),
    learned_count: 0,
    ranked: [Shape.unused(); max_learned],
  }
}

// Writes which rank's shape is cheapest for a histogram's splits, and then the splits. Returns the
// rank that it had.
pub inline fn Shapes.put(edit self, edit writer: Writer, splits: [Split]) -> Rank {
  spec costs = (old self).costs_of(splits)

  tested claim every other in 0..rank_count { costs[result] <= costs[other] }

  var batches = batches_of(splits)
  rank = cheapest(@estimate_costs(edit batches))
  @rank_odds.put(edit writer, rank)
  if rank > 0 or @learned_count == 0 {
    @promote(rank)
    for edit batch in batches {
      @ranked[0].look_up(batch.nodes[..batch.size], edit batch.beliefs)
    }
  }

  // No split has a larger total than the first.
  if splits.first() is some(first) and first.total >= bell.small_limit {
    for split in splits { put_split(edit writer, @ranked[0].belief(split.node), split) }
  } else {
    for batch in batches {
      Intervals { starts, widths } = batch.intervals()
      writer.put_each(batch.size, lane => (u64(starts[lane]), u64(widths[lane])))
    }
  }

  for batch in batches { @ranked[0].learn(batch) }
  rank
}

// Reads which shape a histogram uses, and then its splits.
pub inline fn Shapes.get(edit self, edit reader: Reader, total: Count) -> Histogram fails Invalid {
  tested claim before get_split(total: count) { count > 0 }

  rank = @rank_odds.get(edit reader)
  if rank > 0 or @learned_count == 0 { @promote(rank) }
  edit shape = @ranked[0]
  var batch = Batch {}
  histogram = tree.join(@bucket_count, total, (node, count) => {
    if batch.size == lane_count {
      shape.learn(batch)
      batch.size = 0
    }

    belief = shape.belief(node)
    lower = get_split(edit reader, belief, count)
    lane = batch.size
    batch.beliefs.set(lane, belief)
    (batch.nodes[lane], batch.totals[lane], batch.lowers[lane]) = (node, F32(count), F32(lower))
    batch.size = lane + 1
    lower
  })

  shape.learn(batch)
  histogram
}

fn put_split(edit writer: Writer, belief: Belief, split: Split) {
  if split.total == 1 {
    edge = Int(belief.lone_edge())
    writer.put(edge * split.lower, edge + (point_count - edge) * split.lower)
  } else {
    bell.put(edit writer, belief.forecast(split.total), split.lower)
  }
}

// Reads how many of a split's requests are in its lower half.
inline fn get_split(edit reader: Reader, belief: Belief, total: Count) -> Count fails Invalid {
  if total != 1 { return bell.get(edit reader, belief.forecast(total)) }
  edge = Int(belief.lone_edge())
  lower = Int(reader.is_at_least(edge))
  reader.consume(edge * lower, edge + (point_count - edge) * lower)
  lower
}

// Returns the position of the lowest cost, and the first of those if there's a tie.
fn cheapest(costs: [Int; rank_count]) -> Rank {
  claim every rank in 0..rank_count { costs[result] <= costs[rank] }
  claim every rank in 0..result { costs[result] < costs[rank] }

  var best: Rank = 0
  for rank in 1..rank_count {
    best = if costs[rank] < costs[best] { rank } else { best }
  }

  best
}

// Returns what it would cost to name each rank and code the splits with its shape, in 256ths of a
// bit. The costs leave out an amount that's the same for all of them.
//
// The first rank is nearly always the cheapest, so its beliefs are left in the batches.
simd fn Shapes.estimate_costs(self, edit batches: [Batch]) -> [Int; rank_count] {
  var bits = [F32(0); rank_count], blank_bits = F32(0)
  for edit batch in batches {
    batch.add_costs(Beliefs {}, edit blank_bits)
    for rank in reverse 0..@learned_count {
      @ranked[rank].look_up(batch.nodes[..batch.size], edit batch.beliefs)
      batch.add_costs(batch.beliefs, edit bits[rank])
    }
  }

  var costs = [0; rank_count]
  for rank in 0..rank_count {
    splits_bits = if rank < @learned_count { bits[rank] } else { blank_bits }
    costs[rank] =
      (256.0 * (splits_bits - rough_log2(F32(@rank_odds.weights[rank])))).to_int_clamped()
  }

  costs
}

fn Shapes.costs_of(self, splits: [Split]) -> [Int; rank_count] {
  var batches = batches_of(splits)
  @estimate_costs(edit batches)
}

// Moves a rank's shape to the front. If that's a blank one and there's no room to store it, it
// takes the place of the stalest.
fn Shapes.promote(edit self, rank: Rank) {
  var place: Size = rank
  if rank >= @learned_count {
    @learned_count = min(@learned_count + 1, max_learned)
    place = @learned_count - 1
    @ranked[place].reset(@bucket_count)
  }

  @ranked[..place + 1].rotate_right(1)
}
