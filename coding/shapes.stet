// The learned shapes, and how one is chosen for a histogram and codes its splits.
//
// The shapes are ranked by how lately they were used, and the last is always blank. A histogram
// that's like none of the others is cheapest under the blank one, which then learns the new
// condition, while the stalest shape is wiped to take its place.

part proofs/shapes

import ./batch { Batch, Beliefs, Lane, LaneCount, lane_count }
import ./bell { Intervals, Placement }
import ./belief { Belief, rough_log2 }
import ./histogram { BucketCount, Count, Histogram }
import ./odds { Odds }
import ./range_coder { Invalid, Interval, Reader, Window, Writer, is_symbol, point_count }
import ./store { Slot, Store, max_learned }
import ./store { learning_from_the_top_is_tidy, learning_more, nothing_is_learned_at_first }
import ./sums {
  add_by_lanes, add_in_order, are_costs, are_lane_sums, in_order, is_row, is_sum_from,
}
import ./tree { Range, Span, nodes_of, splits_from }

pub const rank_count = max_learned + 1

pub type Rank = Int where 0 <= it < rank_count

pub type Shapes {
  pub readonly bucket_count: BucketCount,
  rank_odds: Odds<rank_count>,
  store: Store,
}
  claim @store.node_count() == tree.node_count(@bucket_count)

pub spec fn Shapes.is_tidy(self) -> Bool { @store.is_tidy() }

// What the shape at a rank believes about each of some splits.
spec fn beliefs_about(store: Store, rank: Int, splits: [Range]) -> List<Belief> {
  opaque

  claim result.size == splits.size
  claim every at, split in splits { identical(result[at], store.belief_of(rank, split.node)) }

  splits.map(split => store.belief_of(rank, split.node))
}

// What each of some splits costs with the shape at a rank.
spec fn costs_with(store: Store, rank: Int, splits: [Range]) -> List<F32> {
  opaque

  claim result.size == splits.size
  claim every at, split in splits {
    identical(
      result[at],
      store.belief_of(rank, split.node).cost(F32(split.total), F32(split.lower)),
    )
  }

  splits.map(split => store.belief_of(rank, split.node).cost(F32(split.total), F32(split.lower)))
}

// What it would cost to name a rank and code some splits with its shape, in 256ths of a bit. It
// leaves out an amount that's the same for every rank.
pub spec fn Shapes.estimate(self, rank: Rank, splits: [Range]) -> Int {
  to_cost(in_order(costs_with(@store, rank, splits)) - @name_discount(rank))
}

// Whether a rank has the lowest estimate, and is the latest used of those that do.
pub spec fn Shapes.is_cheapest(self, rank: Rank, splits: [Range]) -> Bool {
  every other in 0..rank_count { @estimate(rank, splits) <= @estimate(other, splits) }
    and every earlier in 0..rank { @estimate(rank, splits) < @estimate(earlier, splits) }
}

// The window after a rank is named, and each of a histogram's splits is coded with its shape.
pub spec fn Shapes.coded_with(self, rank: Rank, histogram: Histogram, window: Window) -> Window {
  splits = splits_from(histogram, 1)
  beliefs = beliefs_about(@store, rank, splits)
  named = window.narrowed(@rank_odds.start_of(rank), @rank_odds.width_of(rank))
  if histogram.total < bell.small_limit {
    named.after(intervals_of(splits, beliefs))
  } else {
    after_singly(named, splits, beliefs)
  }
}

spec fn intervals_of(splits: [Range], beliefs: [Belief]) -> List<Interval> {
  opaque

  require beliefs.size == splits.size

  claim result.size == splits.size
  claim every at, split in splits {
    result[at] == beliefs[at].interval(F32(split.total), F32(split.lower))
  }

  split = splits.last() else return []
  last = splits.size - 1
  intervals_of(splits[..last], beliefs[..last])
    + [beliefs[last].interval(F32(split.total), F32(split.lower))]
}

spec fn after_singly(window: Window, splits: [Range], beliefs: [Belief]) -> Window {
  require beliefs.size >= splits.size

  split = splits.last() else return window
  before = after_singly(window, splits[..splits.size - 1], beliefs)
  belief = beliefs[splits.size - 1]
  if split.total != 1 {
    return bell.after(before, belief.forecast(split.total), split.lower)
  }

  edge = belief.lone_edge()
  if split.lower == 0 {
    before.narrowed(0, edge)
  } else {
    before.narrowed(edge, point_count - edge)
  }
}

pub fn Shapes.new(bucket_count: BucketCount) -> Shapes {
  claim result.bucket_count == bucket_count and result.is_tidy()

  Shapes { bucket_count, rank_odds: Odds.new(), store: Store.new(bucket_count) }
}

// Starts to load what `put` needs, or what `get` probably will.
pub inline fn Shapes.prefetch_all(self) { @store.prefetch(max_learned) }
pub inline fn Shapes.prefetch_first(self) { @store.prefetch(1) }

// Writes which rank's shape is cheapest for a histogram, and then its splits. Returns that rank.
pub inline fn Shapes.put(edit self, edit writer: Writer, histogram: Histogram) -> Rank {
  proved require histogram.bucket_count == @bucket_count and @is_tidy()

  spec splits = splits_from(histogram, 1)

  claim never panics
  claim terminates
  claim @bucket_count == old @bucket_count and @is_tidy()
  claim (old self).is_cheapest(result, splits)
  claim writer.window() == (old self).coded_with(result, histogram, (old writer).window())

  proof tree.splits_are_sound(histogram, 1)
  var batches = @batches_of(histogram)
  rank = @choose(batches, proof_only(splits))
  proof same_choice(self, old self, rank, splits)
  spec beliefs = beliefs_about(old @store, rank, splits)
  proof same_beliefs(@store, rank, old @store, rank, splits)
  @rank_odds.put(edit writer, rank)
  if rank > 0 or @store.learned_count == 0 {
    bring_to_front(edit @store, rank, edit batches, proof_only(splits))
  }

  prove identical(beliefs_about(@store, 0, splits), beliefs)
  put_splits(edit @store, edit writer, histogram, batches)
  rank
}

// Returns a histogram's splits from the last to the first, with the first shape's beliefs. A range
// that isn't a split is stored too, and then overwritten.
inline fn Shapes.batches_of(edit self, histogram: Histogram) -> List<Batch> {
  proved require histogram.bucket_count == @bucket_count

  spec splits = splits_from(histogram, 1)

  claim never panics
  claim terminates
  claim before Batch.set(total: count) { count > 0 }
  claim @bucket_count == old @bucket_count and @rank_odds == old @rank_odds
  claim if (old self).is_tidy() {
    @is_tidy() and @store.is_like(old @store) and are_batches(result, splits, @store)
  }

  proof tree.splits_are_sound(histogram, 1)
  var batches = List.filled(2 + histogram.entries.size / 12, Batch {})
  all: ProofOnly<List<Range>> = proof_only(splits)
  size = tree.visit_backward(histogram, (done, range) => {
    invariant @bucket_count == old @bucket_count and @rank_odds == old @rank_odds
    invariant @store.node_count() == tree.node_count(@bucket_count)
    invariant 0 <= done <= lane_count * batches.size
    invariant if (old self).is_tidy() {
      @is_tidy() and @store.is_like(old @store) and have_last(batches, done, splits, @store)
    }

    add_range(edit @store, edit batches, done, range, all)
  })

  batches.truncate(size.ceil_div(lane_count))
  spec filled = batches
  for at, edit batch in batches {
    invariant batches.size == filled.size and every other in 0..batches.size {
      identical(
        batches[other],
        if other < at {
          Batch { ..filled[other], size: size_of(other, size) }
        } else {
          filled[other]
        },
      )
    }

    batch.size = min(size - at * lane_count, lane_count)
  }

  batches
}

// Stores a range in the lane after the first `done`.
inline fn add_range(
  edit store: Store,
  edit batches: List<Batch>,
  done: Size,
  range: Range,
  splits: ProofOnly<List<Range>>,
) {
  claim store.node_count() == (old store).node_count() and done < lane_count * batches.size
  claim if (old store).is_tidy() { store.is_tidy() and store.is_like(old store) }
  claim if (old store).is_tidy()
      and have_last(old batches, done, splits, old store)
      and (not range.is_split or splits.get(splits.size - 1 - done) == range) {
    have_last(batches, done + Int(range.is_split), splits, store)
  }

  slot = store.slot_of(range.node, range.is_split)
  if done / lane_count >= batches.size { batches.push(Batch {}) }
  edit batch = batches[done / lane_count]
  batch.set(done % lane_count, slot, store.belief(slot), range.total, range.lower)
}

// Promotes a rank, and gives the batches its shape's beliefs.
inline fn bring_to_front(
  edit store: Store,
  rank: Rank,
  edit batches: [Batch],
  splits: ProofOnly<List<Range>>,
) {
  proved require store.is_tidy() and are_batches(batches, splits, store)

  claim never panics
  claim terminates
  claim store.is_tidy()
    and store.learned_count > 0
    and store.node_count() == (old store).node_count()
  claim are_batches(batches, splits, store)
  claim identical(beliefs_about(store, 0, splits), beliefs_about(old store, rank, splits))

  store.promote(rank)
  proof same_beliefs(store, 0, old store, rank, splits)
  for at, edit batch in batches {
    invariant batches.size == (old batches).size
    invariant every other in 0..batches.size {
      has_splits(batches[other], other, splits, store)
        and (other >= at or has_beliefs(batches[other].beliefs, other, splits, store, 0))
    }

    store.look_up(0, batch.slots[..batch.size], edit batch.beliefs)
  }
}

// Writes a histogram's splits with the first shape, and has that learn from them.
inline fn put_splits(
  edit store: Store,
  edit writer: Writer,
  histogram: Histogram,
  batches: [Batch],
) {
  spec splits = splits_from(histogram, 1)
  spec beliefs = beliefs_about(old store, 0, splits)

  proved require store.is_tidy() and store.learned_count > 0 and are_batches(batches, splits, store)

  claim never panics
  claim terminates
  claim store.is_tidy() and store.node_count() == (old store).node_count()
  claim writer.window()
    == if histogram.total < bell.small_limit {
      (old writer).window().after(intervals_of(splits, beliefs))
    } else {
      after_singly((old writer).window(), splits, beliefs)
    }

  is_small = histogram.total < bell.small_limit
  if not is_small { put_singly(store, edit writer, histogram) }
  spec first = writer.window()
  spec symbols = intervals_of(splits, beliefs)
  spec nodes = nodes_of(splits)
  proof tree.splits_are_sound(histogram, 1)
  proof nothing_is_learned_at_first(store)
  for at, batch in reverse batches {
    spec done = max(splits.size - lane_count * at, 0)

    invariant store.has_learned_about(old store, nodes[..done])
    invariant store.learned_count > 0 and store.keeps_slots_of(old store)
    invariant writer.window() == if is_small { first.after(symbols[..done]) } else { first }

    spec to = splits.size - lane_count * at
    spec from = to - batch.size
    spec before = store
    prove has_splits(batch, at, splits, old store)
      and has_beliefs(batch.beliefs, at, splits, old store, 0)
    intervals = batch.intervals()
    prove every lane in 0..batch.size { batch.slots[lane] < store.slot_count() }
    store.learn(batch)
    proof learning_more(old store, before, store, batch.slots[..batch.size], nodes, from, to)
    if is_small {
      proof a_batch_has_its_symbols(batch, at, splits, old store)
      proof range_coder.one_after_another(first, symbols[..from], symbols[from..to])
      prove symbols[..from] + symbols[from..to] == symbols[..to]
      put_batch(edit writer, intervals, batch.size, proof_only(symbols[from..to]))
    }
  }

  proof tree.splits_start_at_the_top(histogram)
  proof learning_from_the_top_is_tidy(old store, store, nodes)
}

// Writes the first `size` lanes' intervals, from the last to the first.
inline fn put_batch(
  edit writer: Writer,
  intervals: Intervals<lane_count>,
  size: LaneCount,
  symbols: ProofOnly<List<Interval>>,
) {
  proved require symbols.size == size
  proved require every at, (start, width) in symbols {
    is_symbol(start, width) and intervals.get(size - 1 - at) == (start, width)
  }

  claim never panics
  claim writer.window() == (old writer).window().after(symbols)

  writer.put_each(size, at => intervals.get(size - 1 - at), symbols)
}

// Writes splits with the first shape, however large their totals are.
fn put_singly(store: Store, edit writer: Writer, histogram: Histogram) {
  spec splits = splits_from(histogram, 1)
  spec beliefs = beliefs_about(store, 0, splits)

  proved require store.is_tidy() and every split in splits { split.node < store.node_count() }

  claim never panics
  claim terminates
  claim writer.window() == after_singly((old writer).window(), splits, beliefs)

  proof tree.splits_are_sound(histogram, 1)
  for at, split in tree.splits_of(histogram) {
    invariant writer.window() == after_singly((old writer).window(), splits[..at], beliefs)

    belief = store.belief_about(split.node)
    if split.total == 1 {
      edge = Int(belief.lone_edge())
      if split.lower == 0 { writer.put(0, edge) } else { writer.put(edge, point_count) }
    } else {
      bell.put(edit writer, belief.forecast(split.total), split.lower)
    }
  }
}

// Reads which shape a histogram uses, and then its splits.
//
// Each split's curve is placed before the split ahead of it is read, where that's possible, so that
// the processor can work on both at once.
pub inline fn Shapes.get(edit self, edit reader: Reader, total: Count) -> Histogram fails Invalid {
  require total > 0

  claim never panics
  claim terminates
  claim before get_split(total: count) { count > 0 }
  claim if succeeds {
    result.total == total and result.bucket_count == @bucket_count
  }

  rank = @rank_odds.get(edit reader)
  if rank > 0 or @store.learned_count == 0 { @store.promote(rank) }
  var batch = Batch {}, upcoming: (Slot, Placement)? = none
  histogram = tree.join(@bucket_count, total, (_, span, next) => {
    invariant @store.node_count() == tree.node_count(@bucket_count)
      and @bucket_count == old @bucket_count
    invariant every slot in batch.slots { slot < @store.slot_count() }
    invariant if upcoming is some((slot, _)) { slot < @store.slot_count() }

    (slot, placement) = upcoming else @prepare(span)
    upcoming = if next is some(known) { @prepare(known) } else { none }
    belief = @store.belief(slot)
    lower = get_split(edit reader, belief, placement, span.total)

    lane = batch.size % lane_count
    batch.set(lane, slot, belief, span.total, lower)
    batch.size = lane + 1
    if batch.size == lane_count { @store.learn(batch) }
    lower
  })

  if batch.size < lane_count { @store.learn(batch) }
  histogram
}

inline fn Shapes.prepare(edit self, span: Span) -> (Slot, Placement) {
  claim result.0 < @store.slot_count() and @store.slot_count() >= (old self).store.slot_count()
  claim @bucket_count == old @bucket_count

  slot = @store.slot_of(span.node)
  belief = @store.belief(slot)
  (slot, Placement.new(belief.mean(F32(span.total)), belief.variance(F32(span.total))))
}

// Reads how many of a split's requests are in its lower half.
inline fn get_split(
  edit reader: Reader,
  belief: Belief,
  placement: Placement,
  total: Count,
) -> Count fails Invalid {
  claim never panics
  claim terminates
  claim if succeeds { result <= total }

  if total == 1 { return Int(reader.get_side(belief.lone_edge())) }

  // Near the top of the tree, all of the requests nearly always go the same way. Guessing that lets
  // the processor start on the next level without waiting for this one.
  if belief.is_one_sided(F32(total)) & (3 < total < bell.small_limit) {
    all_or_none = total * Int(belief.share > 0.5)
    if bell.try_count(edit reader, placement, total, all_or_none) is some(lower) { return lower }
  }

  if bell.try_get(edit reader, placement, total) is some(lower) { return lower }
  bell.get(edit reader, belief.forecast(total))
}

// Returns the rank whose shape is cheapest for the splits that some batches have.
inline fn Shapes.choose(self, batches: [Batch], splits: ProofOnly<List<Range>>) -> Rank {
  proved require @is_tidy() and are_batches(batches, splits, @store)

  claim never panics
  claim @is_cheapest(result, splits)

  if @is_first_clearly_cheapest(batches, splits) {
    0
  } else {
    cheapest(@estimate_costs(batches, splits))
  }
}

// The first rank is nearly always the cheapest by far, and then it's enough to add up the costs in
// whatever order is quickest.
inline fn Shapes.is_first_clearly_cheapest(
  self,
  batches: [Batch],
  splits: ProofOnly<List<Range>>,
) -> Bool {
  proved require @is_tidy() and are_batches(batches, splits, @store)

  claim never panics
  claim if result { @is_cheapest(0, splits) }

  spec first_costs = costs_with(@store, 0, splits)
  spec blank_costs = costs_with(@store, max_learned, splits)
  var first = [F32(0); lane_count], blanks = [F32(0); lane_count]
  for at, batch in batches {
    invariant are_lane_sums(first, first_costs, at) and are_lane_sums(blanks, blank_costs, at)

    proof a_batch_has_its_costs(batch, batch.beliefs, at, splits, @store, 0)
    proof a_batch_has_its_costs(batch, Beliefs {}, at, splits, @store, max_learned)
    first = add_by_lanes(first, batch.costs(batch.beliefs), proof_only(first_costs), at)
    blanks = add_by_lanes(blanks, batch.costs(Beliefs {}), proof_only(blank_costs), at)
  }

  proof costs_are_in_range(@store, 0, splits)
  proof costs_are_in_range(@store, max_learned, splits)
  proof blank_ranks_cost_the_same(@store, splits)
  blank_bounds = sums.bounds_of(blanks, proof_only(blank_costs), batches.size)
  var leasts = [blank_bounds.least; rank_count]
  for rank in 1..@store.learned_count {
    invariant every other in 1..rank_count {
      rank <= other < @store.learned_count
        or -1e10 <= leasts[other] <= in_order(costs_with(@store, other, splits)) <= 1e10
    }

    leasts[rank] = @rough_bits(rank, batches, splits).least
  }

  first_bounds = sums.bounds_of(first, proof_only(first_costs), batches.size)
  most = first_bounds.most - @name_discount(0)
  var is_close = [false; rank_count]
  for rank in 0..rank_count {
    invariant every other in 1..rank {
      is_close[other] or @estimate(0, splits) <= @estimate(other, splits)
    }

    proof if rank > 0 {
      clear_gap_is_kept(
        first_bounds,
        in_order(first_costs),
        @name_discount(0),
        leasts[rank],
        in_order(costs_with(@store, rank, splits)),
        @name_discount(rank),
      )
    }

    is_close[rank] = leasts[rank] - @name_discount(rank) <= most
  }

  var close_bits = 0
  for rank in 0..rank_count { close_bits |= Int(is_close[rank]) << rank }
  close_bits <= 1
}

// Returns about what the splits cost with a learned shape.
inline fn Shapes.rough_bits(
  self,
  rank: Rank,
  batches: [Batch],
  splits: ProofOnly<List<Range>>,
) -> sums.Bounds {
  proved require @is_tidy() and are_batches(batches, splits, @store) and rank < @store.learned_count

  spec costs = costs_with(@store, rank, splits)

  claim never panics
  claim result.has(in_order(costs))

  var bits = [F32(0); lane_count], beliefs = Beliefs {}
  for at, batch in batches {
    invariant are_lane_sums(bits, costs, at)

    @store.look_up(rank, batch.slots[..batch.size], edit beliefs)
    proof a_batch_has_its_costs(batch, beliefs, at, splits, @store, rank)
    bits = add_by_lanes(bits, batch.costs(beliefs), proof_only(costs), at)
  }

  proof costs_are_in_range(@store, rank, splits)
  sums.bounds_of(bits, proof_only(costs), batches.size)
}

inline fn Shapes.name_discount(self, rank: Rank) -> F32 {
  claim never panics
  claim -400.0 <= result <= 140.0

  rough_log2(F32(i32(@rank_odds.weights[rank])))
}

inline fn to_cost(bits: F32) -> Int { (256.0 * bits).to_int_clamped() }

// Returns the position of the lowest cost, and the first of those if there's a tie.
fn cheapest(costs: [Int; rank_count]) -> Rank {
  claim every rank in 0..rank_count { costs[result] <= costs[rank] }
  claim every rank in 0..result { costs[result] < costs[rank] }

  var best: Rank = 0
  for rank in 1..rank_count {
    best = if costs[rank] < costs[best] { rank } else { best }
  }

  best
}

// Returns each rank's estimate. The costs are added up in the splits' order. Another would round
// differently, and could change a choice.
simd fn Shapes.estimate_costs(
  self,
  batches: [Batch],
  splits: ProofOnly<List<Range>>,
) -> [Int; rank_count] {
  proved require @is_tidy() and are_batches(batches, splits, @store)

  claim never panics
  claim every rank in 0..rank_count { result[rank] == @estimate(rank, splits) }

  spec blank_costs = costs_with(@store, max_learned, splits)
  var bits = [F32(0); rank_count], blank_bits = F32(0), beliefs = Beliefs {}
  for at, batch in reverse batches {
    invariant is_sum_from(blank_bits, blank_costs, at)
    invariant every other in 0..@store.learned_count {
      is_sum_from(bits[other], costs_with(@store, other, splits), at)
    }

    proof a_batch_has_its_costs(batch, Beliefs {}, at, splits, @store, max_learned)
    blank_bits = add_in_order(blank_bits, batch.costs(Beliefs {}), proof_only(blank_costs), at)
    for rank in 0..@store.learned_count {
      invariant every other in 0..@store.learned_count {
        is_sum_from(bits[other], costs_with(@store, other, splits), at + Int(other >= rank))
      }

      spec costs = costs_with(@store, rank, splits)
      @store.look_up(rank, batch.slots[..batch.size], edit beliefs)
      proof a_batch_has_its_costs(batch, beliefs, at, splits, @store, rank)
      bits[rank] = add_in_order(bits[rank], batch.costs(beliefs), proof_only(costs), at)
    }
  }

  proof blank_ranks_cost_the_same(@store, splits)
  var estimates = [0; rank_count]
  for rank in 0..rank_count {
    invariant every other in 0..rank { estimates[other] == @estimate(other, splits) }

    splits_bits = if rank < @store.learned_count { bits[rank] } else { blank_bits }
    prove identical(splits_bits, in_order(costs_with(@store, rank, splits)))
    estimates[rank] = to_cost(splits_bits - @name_discount(rank))
  }

  estimates
}
