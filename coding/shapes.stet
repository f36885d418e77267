// The learned shapes, and how one is chosen for a histogram and codes its splits.
//
// The shapes are ranked by how lately they were used, and the last is always blank. A histogram
// that's like none of the others is cheapest under the blank one, which then learns the new
// condition, while the stalest shape is wiped to take its place.

import ./batch { Batch, Beliefs, Lanes, lane_count }
import ./bell { Placement }
import ./belief { Belief, rough_log2 }
import ./histogram { BucketCount, Count, Histogram }
import ./odds { Odds }
import ./range_coder { Invalid, Reader, Writer, point_count }
import ./store { Slot, Store, max_learned }
import ./tree { Span }

const rank_count = max_learned + 1

pub type Rank = Int where 0 <= it < rank_count

pub type Shapes {
  pub readonly bucket_count: BucketCount,
  rank_odds: Odds<rank_count>,
  store: Store,
}
  claim @store.node_count() == tree.node_count(@bucket_count)

pub fn Shapes.new(bucket_count: BucketCount) -> Shapes {
  Shapes { bucket_count, rank_odds: Odds.new(), store: Store.new(bucket_count) }
}

// Starts to load what `put` needs, or what `get` probably will.
pub inline fn Shapes.prefetch_all(self) { @store.prefetch(max_learned) }
pub inline fn Shapes.prefetch_first(self) { @store.prefetch(1) }

// Writes which rank's shape is cheapest for a histogram, and then its splits. Returns that rank.
pub inline fn Shapes.put(edit self, edit writer: Writer, histogram: Histogram) -> Rank {
  spec costs = (old self).costs_of(histogram)

  tested claim every rank in 0..rank_count { costs[result] <= costs[rank] }

  var batches = @batches_of(histogram)
  rank = if @is_first_clearly_cheapest(batches) { 0 } else { cheapest(@estimate_costs(batches)) }
  @rank_odds.put(edit writer, rank)
  if rank > 0 or @store.learned_count == 0 {
    @store.promote(rank)
    for edit batch in batches {
      @store.look_up(0, batch.slots[..batch.size], edit batch.beliefs)
    }
  }

  if histogram.total < bell.small_limit {
    for batch in reverse batches {
      intervals = batch.intervals()
      @store.learn(batch)
      writer.put_each(batch.size, at => intervals.get(batch.size - 1 - at))
    }
  } else {
    @put_singly(edit writer, histogram)
    for batch in batches { @store.learn(batch) }
  }

  rank
}

// The costs that `put` has to choose the lowest of.
fn Shapes.costs_of(take self, histogram: Histogram) -> [Int; rank_count] {
  batches = @batches_of(histogram)
  @estimate_costs(batches)
}

// Returns a histogram's splits from the last to the first, with the first shape's beliefs. A range
// that isn't a split is stored too, and then overwritten.
inline fn Shapes.batches_of(edit self, histogram: Histogram) -> List<Batch> {
  claim before Batch.set(total: count) { count > 0 }

  var batches = List.filled(2 + histogram.entries.size / 12, Batch {})
  size = tree.visit_backward(histogram, (done, range) => {
    slot = @store.slot_of(range.node, range.is_split)
    if done / lane_count >= batches.size { batches.push(Batch {}) }
    edit batch = batches[done / lane_count]
    batch.set(done % lane_count, slot, @store.belief(slot), range.total, range.lower)
  })

  batches.truncate(size.ceil_div(lane_count))
  for at, edit batch in batches { batch.size = min(size - at * lane_count, lane_count) }
  batches
}

// Writes splits with the first shape, however large their totals are.
fn Shapes.put_singly(edit self, edit writer: Writer, histogram: Histogram) {
  for split in tree.splits_of(histogram) {
    belief = @store.belief(@store.slot_of(split.node))
    if split.total == 1 {
      edge = Int(belief.lone_edge())
      writer.put(edge * split.lower, edge + (point_count - edge) * split.lower)
    } else {
      bell.put(edit writer, belief.forecast(split.total), split.lower)
    }
  }
}

// Reads which shape a histogram uses, and then its splits.
//
// Each split's curve is placed before the split ahead of it is read, where that's possible, so that
// the processor can work on both at once.
pub inline fn Shapes.get(edit self, edit reader: Reader, total: Count) -> Histogram fails Invalid {
  require total > 0

  claim never panics except ["deep recursion"]
  claim terminates
  claim before get_split(total: count) { count > 0 }
  claim if succeeds {
    result.total == total and result.bucket_count == @bucket_count
  }

  rank = @rank_odds.get(edit reader)
  if rank > 0 or @store.learned_count == 0 { @store.promote(rank) }
  var batch = Batch {}, upcoming: (Slot, Placement)? = none
  histogram = tree.join(@bucket_count, total, (_, span, next) => {
    invariant @store.node_count() == tree.node_count(@bucket_count)
      and @bucket_count == old @bucket_count
    invariant every slot in batch.slots { slot < @store.slot_count() }
    invariant if upcoming is some((slot, _)) { slot < @store.slot_count() }

    (slot, placement) = upcoming else @prepare(span)
    upcoming = if next is some(known) { @prepare(known) } else { none }
    belief = @store.belief(slot)
    lower = get_split(edit reader, belief, placement, span.total)

    lane = batch.size % lane_count
    batch.set(lane, slot, belief, span.total, lower)
    batch.size = lane + 1
    if batch.size == lane_count { @store.learn(batch) }
    lower
  })

  if batch.size < lane_count { @store.learn(batch) }
  histogram
}

inline fn Shapes.prepare(edit self, span: Span) -> (Slot, Placement) {
  claim result.0 < @store.slot_count() and @store.slot_count() >= (old self).store.slot_count()
  claim @bucket_count == old @bucket_count

  slot = @store.slot_of(span.node)
  belief = @store.belief(slot)
  (slot, Placement.new(belief.mean(F32(span.total)), belief.variance(F32(span.total))))
}

// Reads how many of a split's requests are in its lower half.
inline fn get_split(
  edit reader: Reader,
  belief: Belief,
  placement: Placement,
  total: Count,
) -> Count fails Invalid {
  claim never panics
  claim terminates
  claim if succeeds { result <= total }

  if total == 1 { return Int(reader.get_side(belief.lone_edge())) }

  // Near the top of the tree, all of the requests nearly always go the same way. Guessing that lets
  // the processor start on the next level without waiting for this one.
  if belief.is_one_sided(F32(total)) & (3 < total < bell.small_limit) {
    all_or_none = total * Int(belief.share > 0.5)
    if bell.try_count(edit reader, placement, total, all_or_none) is some(lower) { return lower }
  }

  if bell.try_get(edit reader, placement, total) is some(lower) { return lower }
  bell.get(edit reader, belief.forecast(total))
}

// The first rank is nearly always the cheapest by far, and then it's enough to add up the costs of
// `estimate_costs` in whatever order is quickest.
inline fn Shapes.is_first_clearly_cheapest(self, batches: [Batch]) -> Bool {
  var first = [F32(0); lane_count], blanks = [F32(0); lane_count]
  for batch in batches {
    first = plus(first, batch.costs(batch.beliefs))
    blanks = plus(blanks, batch.costs(Beliefs {}))
  }

  var others = [sum(blanks); rank_count], beliefs = Beliefs {}
  for rank in 1..@store.learned_count {
    var bits = [F32(0); lane_count]
    for batch in batches {
      @store.look_up(rank, batch.slots[..batch.size], edit beliefs)
      bits = plus(bits, batch.costs(beliefs))
    }

    others[rank] = sum(bits)
  }

  // In any order, n terms add up to within n / 2^24 of the sum of their sizes. No term is below -2,
  // so that's at most 4n more than their sum. This allows twice what two such sums could differ by.
  terms = F32((batches.size + 1) * lane_count)
  error = terms / F32(1 << 22)
  first_bits = sum(first)
  most = first_bits + error * (first_bits + 4.0 * terms) - @name_discount(0)
  var is_close = 0
  for rank in 0..rank_count {
    least = others[rank] - error * (others[rank] + 4.0 * terms) - @name_discount(rank)
    is_close |= Int(least <= most) << rank
  }

  is_close <= 1
}

inline fn Shapes.name_discount(self, rank: Rank) -> F32 {
  rough_log2(F32(i32(@rank_odds.weights[rank])))
}

inline fn plus(a: Lanes, b: Lanes) -> Lanes {
  var sums = a
  for lane in 0..lane_count { sums[lane] += b[lane] }
  sums
}

inline fn sum(lanes: Lanes) -> F32 {
  var halves = [F32(0); 8], quarters = [F32(0); 4]
  for lane in 0..8 { halves[lane] = lanes[lane] + lanes[lane + 8] }
  for lane in 0..4 { quarters[lane] = halves[lane] + halves[lane + 4] }
  (quarters[0] + quarters[2]) + (quarters[1] + quarters[3])
}

// Returns the position of the lowest cost, and the first of those if there's a tie.
fn cheapest(costs: [Int; rank_count]) -> Rank {
  claim every rank in 0..rank_count { costs[result] <= costs[rank] }
  claim every rank in 0..result { costs[result] < costs[rank] }

  var best: Rank = 0
  for rank in 1..rank_count {
    best = if costs[rank] < costs[best] { rank } else { best }
  }

  best
}

// Returns what it would cost to name each rank and code the splits with its shape, in 256ths of a
// bit. The costs leave out an amount that's the same for all of them.
//
// They're added up in the splits' order. Another would round differently, and could change a
// choice.
simd fn Shapes.estimate_costs(self, batches: [Batch]) -> [Int; rank_count] {
  var bits = [F32(0); rank_count], blank_bits = F32(0), beliefs = Beliefs {}
  for batch in reverse batches {
    for cost in reverse batch.costs(Beliefs {}) { blank_bits += cost }
    for rank in 0..@store.learned_count {
      @store.look_up(rank, batch.slots[..batch.size], edit beliefs)
      for cost in reverse batch.costs(beliefs) { bits[rank] += cost }
    }
  }

  var costs = [0; rank_count]
  for rank in 0..rank_count {
    splits_bits = if rank < @store.learned_count { bits[rank] } else { blank_bits }
    costs[rank] = (256.0 * (splits_bits - @name_discount(rank))).to_int_clamped()
  }

  costs
}
