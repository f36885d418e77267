// Estimates what a histogram would cost with each shape, and finds the cheapest.

part of shapes

// What each of some splits costs with the shape at a rank.
spec fn costs_with(store: Store, rank: Int, splits: [Range]) -> List<F32> {
  opaque

  claim result.size == splits.size
  claim every at, split in splits {
    identical(
      result[at],
      store.belief_of(rank, split.node).cost(F32(split.total), F32(split.lower)),
    )
  }

  splits.map(split => store.belief_of(rank, split.node).cost(F32(split.total), F32(split.lower)))
}

// What it would cost to name a rank and code some splits with its shape, in 256ths of a bit. It
// leaves out an amount that's the same for every rank.
pub spec fn Shapes.estimate(self, rank: Rank, splits: [Range]) -> Int {
  to_cost(in_order(costs_with(@store, rank, splits)) - @name_discount(rank))
}

// Whether a rank has the lowest estimate, and is the latest used of those that do.
pub spec fn Shapes.is_cheapest(self, rank: Rank, splits: [Range]) -> Bool {
  every other in 0..rank_count { @estimate(rank, splits) <= @estimate(other, splits) }
    and every earlier in 0..rank { @estimate(rank, splits) < @estimate(earlier, splits) }
}

pub spec fn Shapes.cheapest_rank(self, splits: [Range]) -> Rank {
  opaque

  claim every rank in 0..rank_count { not @is_cheapest(rank, splits) or rank == result }

  for rank in 0..rank_count {
    if @is_cheapest(rank, splits) { return rank }
  }

  0
}

// Returns the rank whose shape is cheapest for the splits that some batches have.
inline fn Shapes.choose(self, batches: [Batch], splits: ProofOnly<List<Range>>) -> Rank {
  proved require @is_tidy() and are_batches(batches, splits, @store)

  claim never panics
  claim @is_cheapest(result, splits)

  if @is_first_clearly_cheapest(batches, splits) {
    0
  } else {
    cheapest(@estimate_costs(batches, splits))
  }
}

// The first rank is nearly always the cheapest by far, and then it's enough to add up the costs in
// whatever order is quickest.
inline fn Shapes.is_first_clearly_cheapest(
  self,
  batches: [Batch],
  splits: ProofOnly<List<Range>>,
) -> Bool {
  proved require @is_tidy() and are_batches(batches, splits, @store)

  claim never panics
  claim if result { @is_cheapest(0, splits) }

  spec first_costs = costs_with(@store, 0, splits)
  spec blank_costs = costs_with(@store, max_learned, splits)
  var first = [F32(0); lane_count], blanks = [F32(0); lane_count]
  for at, batch in batches {
    first = add_by_lanes(first, batch.costs(batch.beliefs), proof_only(first_costs), at)
    blanks = add_by_lanes(blanks, batch.costs(Beliefs {}), proof_only(blank_costs), at)
  }

  proof costs_are_in_range(@store, 0, splits)
  proof costs_are_in_range(@store, max_learned, splits)
  proof blank_ranks_cost_the_same(@store, splits)
  blank_range = sums.range_of_sum(blanks, proof_only(blank_costs), batches.size)
  var leasts = [blank_range.least; rank_count]
  for rank in 1..@store.learned_count {
    invariant every other in 1..rank_count {
      rank <= other < @store.learned_count
        or -1e10 <= leasts[other] <= in_order(costs_with(@store, other, splits)) <= 1e10
    }

    leasts[rank] = @rough_bits(rank, batches, splits).least
  }

  first_range = sums.range_of_sum(first, proof_only(first_costs), batches.size)
  most = first_range.most - @name_discount(0)
  var is_close = [false; rank_count]
  for rank in 0..rank_count {
    proof if rank > 0 {
      clear_gap_is_kept(
        first_range,
        in_order(first_costs),
        @name_discount(0),
        leasts[rank],
        in_order(costs_with(@store, rank, splits)),
        @name_discount(rank),
      )
    }

    is_close[rank] = leasts[rank] - @name_discount(rank) <= most
  }

  var close_bits = 0
  for rank in 0..rank_count { close_bits |= Int(is_close[rank]) << rank }
  close_bits <= 1
}

// Returns about what the splits cost with a learned shape.
inline fn Shapes.rough_bits(
  self,
  rank: Rank,
  batches: [Batch],
  splits: ProofOnly<List<Range>>,
) -> sums.SumRange {
  proved require @is_tidy() and are_batches(batches, splits, @store) and rank < @store.learned_count

  spec costs = costs_with(@store, rank, splits)

  claim never panics
  claim result.has(in_order(costs))

  var bits = [F32(0); lane_count], beliefs = Beliefs {}
  for at, batch in batches {
    @store.look_up(rank, batch.slots[..batch.size], edit beliefs)
    bits = add_by_lanes(bits, batch.costs(beliefs), proof_only(costs), at)
  }

  sums.range_of_sum(bits, proof_only(costs), batches.size)
}

inline fn Shapes.name_discount(self, rank: Rank) -> F32 {
  claim never panics
  claim -400.0 <= result <= 140.0

  rough_log2(F32(i32(@rank_odds.weights[rank])))
}

inline fn to_cost(bits: F32) -> Int { (256.0 * bits).to_int_clamped() }

// Returns the position of the lowest cost, and the first of those if there's a tie.
fn cheapest(costs: [Int; rank_count]) -> Rank {
  claim every rank in 0..rank_count { costs[result] <= costs[rank] }
  claim every rank in 0..result { costs[result] < costs[rank] }

  var best: Rank = 0
  for rank in 1..rank_count {
    best = if costs[rank] < costs[best] { rank } else { best }
  }

  best
}

// Returns each rank's estimate. The costs are added up in the splits' order. Another would round
// differently, and could change a choice.
simd fn Shapes.estimate_costs(
  self,
  batches: [Batch],
  splits: ProofOnly<List<Range>>,
) -> [Int; rank_count] {
  proved require @is_tidy() and are_batches(batches, splits, @store)

  claim never panics
  claim every rank in 0..rank_count { result[rank] == @estimate(rank, splits) }

  spec blank_costs = costs_with(@store, max_learned, splits)
  var bits = [F32(0); rank_count], blank_bits = F32(0), beliefs = Beliefs {}
  for at, batch in reverse batches {
    invariant every other in 0..@store.learned_count {
      is_sum_from(bits[other], costs_with(@store, other, splits), at)
    }

    proof a_batch_has_its_costs(batch, Beliefs {}, at, splits, @store, max_learned)
    blank_bits = add_in_order(blank_bits, batch.costs(Beliefs {}), proof_only(blank_costs), at)
    for rank in 0..@store.learned_count {
      invariant every other in 0..@store.learned_count {
        is_sum_from(bits[other], costs_with(@store, other, splits), at + Int(other >= rank))
      }

      spec costs = costs_with(@store, rank, splits)
      @store.look_up(rank, batch.slots[..batch.size], edit beliefs)
      proof a_batch_has_its_costs(batch, beliefs, at, splits, @store, rank)
      bits[rank] = add_in_order(bits[rank], batch.costs(beliefs), proof_only(costs), at)
    }
  }

  proof blank_ranks_cost_the_same(@store, splits)
  var estimates = [0; rank_count]
  for rank in 0..rank_count {
    splits_bits = if rank < @store.learned_count { bits[rank] } else { blank_bits }
    prove identical(splits_bits, in_order(costs_with(@store, rank, splits)))
    estimates[rank] = to_cost(splits_bits - @name_discount(rank))
  }

  estimates
}
