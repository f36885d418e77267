// The learned shapes. One is chosen for each histogram (choosing.stet), and codes its splits
// (putting.stet).
//
// The shapes are ranked by how lately they were used, and the last is always blank. A histogram
// that's like none of the others is cheapest under the blank one, which then learns the new
// condition, while the stalest shape is wiped to take its place.

part choosing, putting, proofs/shapes

import ./batch { Batch, Beliefs, Lane, LaneCount, lane_count }
import ./bell { Intervals, Placement }
import ./belief { Belief, rough_log2 }
import ./histogram { BucketCount, Count, Histogram }
import ./odds { Odds }
import ./range_coder { Invalid, Interval, Reader, is_symbol, point_count }
import ./store { Slot, Store, max_learned }
import ./store { learning_from_the_top_is_tidy, learning_more }
import ./sums {
  add_by_lanes, add_in_order, are_costs, are_lane_sums, in_order, is_row, is_sum_from,
}
import ./tree { Range, Span, nodes_of, splits_from }
import ./writer { Writer, symbol }

pub const rank_count = max_learned + 1

pub type Rank = Int where 0 <= it < rank_count

pub type Shapes {
  pub readonly bucket_count: BucketCount,
  rank_odds: Odds<rank_count>,
  store: Store,
}
  claim @store.node_count() == tree.node_count(@bucket_count)

pub spec fn Shapes.is_tidy(self) -> Bool { @store.is_tidy() }

pub fn Shapes.new(bucket_count: BucketCount) -> Shapes {
  claim result.bucket_count == bucket_count and result.is_tidy()

  Shapes { bucket_count, rank_odds: Odds.new(), store: Store.new(bucket_count) }
}

pub fn Shapes.forget(edit self) {
  claim @bucket_count == old @bucket_count
  claim if (old self).is_tidy() { @is_tidy() }

  @rank_odds = Odds.new()
  @store.forget()
}

// Starts to load what `put` needs, or what `get` probably will.
pub inline fn Shapes.prefetch_all(self) { @store.prefetch(max_learned) }
pub inline fn Shapes.prefetch_first(self) { @store.prefetch(1) }

// Writes which rank's shape is cheapest for a histogram, and then its splits. Returns that rank.
pub inline fn Shapes.put(edit self, edit writer: Writer, histogram: Histogram) -> Rank {
  proved require histogram.bucket_count == @bucket_count and @is_tidy()

  spec splits = splits_from(histogram, 1)

  claim never panics
  claim terminates
  claim @bucket_count == old @bucket_count and @is_tidy()
  claim (old self).is_cheapest(result, splits)
  claim writer.symbols == (old writer).symbols + (old self).symbols_with(result, histogram)

  var batches = @batches_of(histogram)
  rank = @choose(batches, proof_only(splits))
  proof same_choice(self, old self, rank, splits)
  proof same_beliefs(@store, rank, old @store, rank, splits)
  @rank_odds.put(edit writer, rank)
  if rank > 0 or @store.learned_count == 0 {
    bring_to_front(edit @store, rank, edit batches, proof_only(splits))
  }

  put_splits(edit @store, edit writer, histogram, batches)
  rank
}

// Reads which shape a histogram uses, and then its splits.
//
// Each split's curve is placed before the split ahead of it is read, where that's possible, so that
// the processor can work on both at once.
pub inline fn Shapes.get(edit self, edit reader: Reader, total: Count) -> Histogram fails Invalid {
  require total > 0

  claim never panics
  claim terminates
  claim before get_split(total: count) { count > 0 }
  claim if succeeds {
    result.total == total and result.bucket_count == @bucket_count
  }

  rank = @rank_odds.get(edit reader)
  if rank > 0 or @store.learned_count == 0 { @store.promote(rank) }
  var batch = Batch {}, upcoming: (Slot, Placement)? = none
  histogram = tree.join(@bucket_count, total, (_, span, next) => {
    invariant @store.node_count() == tree.node_count(@bucket_count)
      and @bucket_count == old @bucket_count
    invariant every slot in batch.slots { slot < @store.slot_count() }
    invariant if upcoming is some((slot, _)) { slot < @store.slot_count() }

    (slot, placement) = upcoming else @prepare(span)
    upcoming = if next is some(known) { @prepare(known) } else { none }
    belief = @store.belief(slot)
    lower = get_split(edit reader, belief, placement, span.total)

    lane = batch.size % lane_count
    batch.set(lane, slot, belief, span.total, lower)
    batch.size = lane + 1
    if batch.size == lane_count { @store.learn(batch) }
    lower
  })

  if batch.size < lane_count { @store.learn(batch) }
  histogram
}

inline fn Shapes.prepare(edit self, span: Span) -> (Slot, Placement) {
  claim result.0 < @store.slot_count() and @store.slot_count() >= (old self).store.slot_count()
  claim @bucket_count == old @bucket_count

  slot = @store.slot_of(span.node)
  belief = @store.belief(slot)
  (slot, Placement.new(belief.mean(F32(span.total)), belief.variance(F32(span.total))))
}

// Reads how many of a split's requests are in its lower half.
inline fn get_split(
  edit reader: Reader,
  belief: Belief,
  placement: Placement,
  total: Count,
) -> Count fails Invalid {
  claim never panics
  claim terminates
  claim if succeeds { result <= total }

  if total == 1 { return Int(reader.get_side(belief.lone_edge())) }

  // Near the top of the tree, all of the requests nearly always go the same way. Guessing that lets
  // the processor start on the next level without waiting for this one.
  if belief.is_one_sided(F32(total)) & (3 < total < bell.small_limit) {
    all_or_none = total * Int(belief.share > 0.5)
    if bell.try_count(edit reader, placement, total, all_or_none) is some(lower) { return lower }
  }

  if bell.try_get(edit reader, placement, total) is some(lower) { return lower }
  bell.get(edit reader, belief.forecast(total))
}
