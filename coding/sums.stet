// Adds up a histogram's costs, which come a batch at a time from the last split to the first.
//
// An estimate is their sum in the splits' order. Adding them lane by lane is quicker, but rounds
// differently, so `margin` says how far off that can be.

part proofs/sums

import ./batch { Lanes, lane_count }
import ./belief { max_cost, min_cost }

pub spec fn in_order(costs: [F32]) -> F32 {
  last = costs.last() else return 0.0
  in_order(costs[..costs.size - 1]) + last
}

// The cost that's this far from the last. The lanes that aren't in use have 0.
spec fn term(costs: [F32], back: Int) -> F32 { costs.get(costs.size - 1 - back) else 0.0 }

// Whether these are the costs of the batch at a position.
pub spec fn is_row(row: Lanes, costs: [F32], at: Int) -> Bool {
  every lane in 0..lane_count { identical(row[lane], term(costs, lane_count * at + lane)) }
}

// Whether this is the sum in order of the batches from a position on.
pub spec fn is_sum_from(bits: F32, costs: [F32], at: Int) -> Bool {
  at >= 0 and identical(bits, in_order(costs[..max(costs.size - lane_count * at, 0)]))
}

// Whether these are the lanes' sums over the first `count` batches.
pub spec fn are_lane_sums(sums: Lanes, costs: [F32], count: Int) -> Bool {
  every lane in 0..lane_count { identical(sums[lane], lane_sum(costs, lane, count)) }
}

spec fn lane_sum(costs: [F32], lane: Int, count: Int) -> F32 {
  decreases count

  if count <= 0 { return 0.0 }
  lane_sum(costs, lane, count - 1) + term(costs, lane_count * (count - 1) + lane)
}

// Adds the batch at a position to a sum in order.
pub inline fn add_in_order(bits: F32, row: Lanes, costs: ProofOnly<List<F32>>, at: Size) -> F32 {
  proved require is_row(row, costs, at) and is_sum_from(bits, costs, at + 1)

  claim is_sum_from(result, costs, at)

  var sum = bits
  for lane, cost in reverse row {
    invariant identical(sum, in_order(costs[..max(costs.size - lane_count * at - lane, 0)]))

    sum += cost
  }

  sum
}

// Adds the batch at a position to the lanes' sums.
pub inline fn add_by_lanes(
  sums: Lanes,
  row: Lanes,
  costs: ProofOnly<List<F32>>,
  at: Size,
) -> Lanes {
  proved require is_row(row, costs, at) and are_lane_sums(sums, costs, at)

  claim are_lane_sums(result, costs, at + 1)

  var found = sums
  for lane in 0..lane_count { found[lane] += row[lane] }

  found
}

// The least and the most that a sum in order could be.
pub data SumRange { least: F32, most: F32 }

pub spec fn SumRange.has(self, bits: F32) -> Bool { -1e10 <= @least <= bits <= @most <= 1e10 }

// Returns where the sum in order is, given the lanes' sums over all `count` batches.
pub inline fn range_of_sum(sums: Lanes, costs: ProofOnly<List<F32>>, count: Size) -> SumRange {
  proved require are_costs(costs) and count == (costs.size + lane_count - 1) / lane_count
  proved require are_lane_sums(sums, costs, count)

  claim never panics
  claim result.has(in_order(costs))

  // In any order, n terms add up to within n / 2^24 of the sum of their sizes. No term is below -2,
  // so that's at most 4n more than their sum. This allows twice what two such sums could differ by.
  bits = sum_of_lanes(sums, costs, count)
  terms = F32((count + 1) * lane_count)
  margin = terms / F32(1 << 22) * (bits + 4.0 * terms)
  proof the_margin_is_enough(costs, bits, count)
  SumRange { least: bits - margin, most: bits + margin }
}

pub spec fn are_costs(costs: [F32]) -> Bool {
  costs.size < 1 << 16 and every cost in costs { min_cost <= cost <= max_cost }
}

inline fn sum_of_lanes(sums: Lanes, costs: ProofOnly<List<F32>>, count: Size) -> F32 {
  proved require are_costs(costs) and count <= max_batches and are_lane_sums(sums, costs, count)

  claim is_near(result, lanes_tally(costs, count, 0, 1))

  proof every_lane_is_near(sums, costs, count)
  var halves = [F32(0); 8], quarters = [F32(0); 4]
  for lane in 0..8 {
    invariant every done in 0..lane { is_near(halves[done], lanes_tally(costs, count, done, 8)) }

    halves[lane] = sums[lane] + sums[lane + 8]
  }

  for lane in 0..4 { quarters[lane] = halves[lane] + halves[lane + 4] }

  (even, odd) = (quarters[0] + quarters[2], quarters[1] + quarters[3])
  proof folding(quarters[0], quarters[2], costs, count, 0, 2)
  proof folding(quarters[1], quarters[3], costs, count, 1, 2)
  proof folding(even, odd, costs, count, 0, 1)
  even + odd
}
