// The learned shapes: how each one forecasts a split, learns from it, and is chosen.
//
// A shape holds a belief about every split. The shapes are ranked by how lately they were used, and
// the last is always blank. A histogram that's like none of the others is cheapest under the blank
// one, which then learns the new condition, while the stalest shape is wiped to take its place.

import ./bell { Forecast }
import ./histogram { BucketCount, Count }
import ./odds { Odds }
import ./range_coder { Invalid, Reader, Writer, point_count }
import ./tree { Node, Split }

// Eight F32s fill a vector, so estimating every shape's cost takes no longer than estimating one.
pub const shape_count = 8

pub type Shape = Int where 0 <= it < shape_count
type Rank = Int where 0 <= it < shape_count
type Lanes = [F32; shape_count]

// What a shape believes about one split. `doubt` and `wobble` are variances of the share, over the
// most that a share's variance could be.
data Belief {
  // The fraction of the requests that go to the lower half.
  share: F32,
  // How unsure the share is, for want of evidence.
  doubt: F32,
  // How much the true share varies from one histogram to the next.
  wobble: F32,
}

const blank = Belief { share: 0.5, doubt: 0.5, wobble: 0.001 }

// Every shape's belief about one split.
data Beliefs { shares: Lanes, doubts: Lanes, wobbles: Lanes }

pub type Shapes {
  // By the split's node.
  beliefs: List<Beliefs>,
  // The splits that each shape has learned about, so that wiping it needn't visit the rest.
  learned: List<List<u16>>,
  // The shapes, from the latest used to the stalest.
  ranked: [Shape; shape_count],
  rank_odds: Odds<shape_count>,
}

pub fn Shapes.new(bucket_count: BucketCount) -> Shapes {
  all_blank = Beliefs {
    shares: [blank.share; shape_count],
    doubts: [blank.doubt; shape_count],
    wobbles: [blank.wobble; shape_count],
  }

  Shapes {
    beliefs: List.filled(tree.node_count(bucket_count), all_blank),
    learned: List.filled(shape_count, List<u16>()),
    ranked: [0, 1, 2, 3, 4, 5, 6, 7],
    rank_odds: Odds.new(),
  }
}

// Writes which shape is cheapest for a histogram's splits, and then the splits. Returns the shape.
pub fn Shapes.put(edit self, edit writer: Writer, splits: [Split]) -> Shape {
  spec costs = (old self).estimate_costs(splits)

  claim any rank in 0..shape_count {
    result == (old @ranked)[rank] and every other in 0..shape_count { costs[rank] <= costs[other] }
  }

  claim if succeeds { Shapes.put_split.calls.size == splits.size }
  claim if succeeds {
    every Shapes.put_split(shape: used) returned _ { used == result }
  }

  rank = cheapest(@estimate_costs(splits))
  @rank_odds.put(edit writer, rank)
  shape = @promote(rank)
  for split in splits { @put_split(edit writer, shape, split) }
  @learn(shape, splits)
  shape
}

// Reads which shape a histogram uses. Its splits follow.
pub fn Shapes.get_shape(edit self, edit reader: Reader) -> Shape fails Invalid {
  @promote(@rank_odds.get(edit reader))
}

inline fn Shapes.put_split(self, edit writer: Writer, shape: Shape, split: Split) {
  belief = @belief(shape, split.node)
  if split.total == 1 {
    edge = belief.lone_edge()
    writer.put(edge * split.lower, edge + (point_count - edge) * split.lower)
  } else {
    bell.put(edit writer, belief.forecast(split.total), split.lower)
  }
}

// Reads how many of a split's requests are in its lower half.
pub inline fn Shapes.get_split(
  self,
  edit reader: Reader,
  shape: Shape,
  node: Node,
  total: Count,
) -> Count fails Invalid {
  belief = @belief(shape, node)
  if total != 1 { return bell.get(edit reader, belief.forecast(total)) }
  edge = belief.lone_edge()
  lower = Int(reader.is_at_least(edge))
  reader.consume(edge * lower, edge + (point_count - edge) * lower)
  lower
}

// Returns the position of the lowest cost, and the first of those if there's a tie.
fn cheapest(costs: [Int; shape_count]) -> Rank {
  claim every rank in 0..shape_count { costs[result] <= costs[rank] }
  claim every rank in 0..result { costs[result] < costs[rank] }

  var best: Rank = 0
  for rank in 1..shape_count {
    best = if costs[rank] < costs[best] { rank } else { best }
  }

  best
}

// Returns what it would cost to name each rank and code the splits with its shape, in 256ths of a
// bit. The costs leave out an amount that's the same for all of them.
fn Shapes.estimate_costs(self, splits: [Split]) -> [Int; shape_count] {
  bits = estimate_bits(@beliefs, splits)
  var costs = [0; shape_count]
  for rank, shape in @ranked {
    costs[rank] =
      (256.0 * (bits[shape] - rough_log2(F32(@rank_odds.weights[rank])))).to_int_clamped()
  }

  costs
}

// Prices each split by a Student's t curve, which is close to the one that codes it.
simd fn estimate_bits(beliefs: [Beliefs], splits: [Split]) -> Lanes {
  var bits = [F32(0); shape_count]
  for split in splits {
    Beliefs { shares, doubts, wobbles } = beliefs[split.node]
    total = F32(split.total)
    lower = F32(split.lower)
    for shape in 0..shape_count {
      belief = Belief { share: shares[shape], doubt: doubts[shape], wobble: wobbles[shape] }
      variance = belief.variance(total) + 0.125  // This allows for counts being whole numbers.
      miss = lower - total * belief.share
      surprise = miss * miss / variance
      bits[shape] += 0.5 * rough_log2(variance) + 8.5 * rough_log2(1.0 + surprise / 16.0)
    }
  }

  bits
}

// A float's bits are close to its logarithm, and a parabola mends all but 0.01 of the difference.
inline fn rough_log2(x: F32) -> F32 {
  bits = i32.wrap(x.bits())
  fraction = F32(bits & 0x7f_ffff) / F32(1 << 23)
  F32((bits >> 23) - 127) + fraction * (1.346 - 0.346 * fraction)
}

// Moves a rank's shape to the front, and returns it.
fn Shapes.promote(edit self, rank: Rank) -> Shape {
  claim result == (old @ranked)[rank]

  shape = @ranked[rank]
  for place in reverse 0..rank { @ranked[place + 1] = @ranked[place] }
  @ranked[0] = shape
  if rank == shape_count - 1 { @wipe(@ranked[rank]) }
  shape
}

fn Shapes.wipe(edit self, shape: Shape) {
  while @learned[shape].pop() is some(node) { @set_belief(shape, node, blank) }
}

// Updates a shape from a histogram's splits. No two of those are about the same range, so they're
// learned eight at a time, one in each lane.
pub simd fn Shapes.learn(edit self, shape: Shape, splits: [Split]) {
  var shares = [blank.share; 8], doubts = [blank.doubt; 8], wobbles = [blank.wobble; 8]
  var totals = [F32(1); 8], lowers = [F32(0); 8]
  for start in 0..splits.size by 8 {
    batch = splits[start..min(start + 8, splits.size)]
    for lane, split in batch {
      belief = @belief(shape, split.node)
      if belief.doubt == blank.doubt { @learned[shape].push(split.node) }
      (shares[lane], doubts[lane], wobbles[lane]) = (belief.share, belief.doubt, belief.wobble)
      (totals[lane], lowers[lane]) = (F32(split.total), F32(split.lower))
    }

    for lane in 0..8 {
      before = Belief { share: shares[lane], doubt: doubts[lane], wobble: wobbles[lane] }
      belief = before.after(totals[lane], lowers[lane])
      (shares[lane], doubts[lane], wobbles[lane]) = (belief.share, belief.doubt, belief.wobble)
    }

    for lane, split in batch {
      belief = Belief { share: shares[lane], doubt: doubts[lane], wobble: wobbles[lane] }
      @set_belief(shape, split.node, belief)
    }
  }
}

inline fn Shapes.belief(self, shape: Shape, node: Node) -> Belief {
  all = @beliefs[node]
  Belief { share: all.shares[shape], doubt: all.doubts[shape], wobble: all.wobbles[shape] }
}

inline fn Shapes.set_belief(edit self, shape: Shape, node: Node, belief: Belief) {
  edit all = @beliefs[node]
  all.shares[shape] = belief.share
  all.doubts[shape] = belief.doubt
  all.wobbles[shape] = belief.wobble
}

// Neither half is ever ruled out.
const min_share: F32 = 1.0 / 1_048_576.0

// A lone request needs no curve. The points below this edge say that it's in the upper half.
inline fn Belief.lone_edge(self) -> Int {
  ((1.0 - @share) * F32(point_count)).to_int_clamped(1, point_count - 1)
}

inline fn Belief.forecast(self, total: Count) -> Forecast {
  // A binomial curve peaks a little nearer to its short side than its mean is.
  mean = F32(total) * @share + 0.25 * (@share - 0.5)
  Forecast { mean, variance: @variance(F32(total)), limit: total }
}

// The variance of a beta-binomial count.
inline fn Belief.variance(self, total: F32) -> F32 {
  total * @share * (1.0 - @share) * @inflation(total)
}

// How many times more the count varies than it would if the share were known and steady.
inline fn Belief.inflation(self, total: F32) -> F32 { 1.0 + (total - 1.0) * (@doubt + @wobble) }

// Returns the belief after seeing a split. It's a Kalman filter, whose rates were tuned on
// simulated traffic. They're part of the format.
inline fn Belief.after(self, total: F32, lower: F32) -> Belief {
  miss = lower - total * @share
  surprise = min(miss * miss / (@variance(total) + 0.04), 4.5)
  weight = 1.0 / @inflation(total)
  gain = @doubt * weight

  // Evidence removes doubt, and time and surprises bring some back, so a shape can follow a drift.
  doubt = @doubt * (1.0 - gain * total) * (1.001 + 0.003 * surprise * surprise) + 0.004 * @wobble

  // The wobble answers for a surprise only as far as it accounts for the variance.
  blame = (total - 1.0) * @wobble * weight
  Belief {
    share: (@share + gain * miss).clamp(min_share, 1.0 - min_share),
    doubt: min(doubt, 0.4),  // Only a blank belief has more.
    wobble: (@wobble * (1.0 + 0.12 * (surprise - 1.0) * blame)).clamp(1e-7, 0.5),
  }
}
