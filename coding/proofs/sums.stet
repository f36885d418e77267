// Why two orders of adding up the costs are within a margin of each other. Each is compared with
// the exact sum of the costs in fixed point, which is the same in any order.

part of sums

const max_batches = (1 << 16) / lane_count
const max_terms = (max_batches + 1) * lane_count
const one = 1 << 24

spec fn fixed(x: F32) -> Int { (F64(x) * F64(one)).to_int_clamped() }

// The exact sum of some terms, and how many they are.
spec data Tally { exact: Int, count: Int }

spec fn Tally.plus(self, other: Tally) -> Tally {
  Tally { exact: @exact + other.exact, count: @count + other.count }
}

// This is at least the sum of the terms' sizes.
spec fn Tally.mass(self) -> Int { @exact + 4 * one * @count }

// Whether a float is as near to the exact sum as any order of adding would leave it. An addition
// loses at most a 12,000,000th of the mass, and 12 to the fixed point.
spec fn is_near(x: F32, tally: Tally) -> Bool {
  opaque

  1 <= tally.count <= max_terms
    and -2 * one * tally.count <= tally.exact <= 2000 * one * tally.count
    and x.abs() <= 2e8
    and ((fixed(x) - tally.exact).abs() - 12 * (tally.count - 1)) * 12_000_000
      <= tally.count * tally.mass()
}

proof fn a_term_is_near(x: F32) {
  require min_cost <= x <= max_cost

  claim is_near(x, Tally { exact: fixed(x), count: 1 })
}

proof fn sizes_in_floats(a: F32, b: F32, step: Int) {
  require a.abs() <= 2e8, b.abs() <= 2e8, 0 <= step <= 1 << 29
  require fixed(a).abs() + fixed(b).abs() <= 14_000_000 * step

  claim F64(a).abs() + F64(b).abs() <= F64(step + 1) * 0.9
}

proof fn one_rounding(a: F32, b: F32, step: Int) {
  require a.abs() <= 2e8, b.abs() <= 2e8, 0 <= step <= 1 << 30
  require F64(a).abs() + F64(b).abs() <= F64(step) * 0.9

  claim fixed(a + b) - fixed(a) - fixed(b) <= step + 8
  claim fixed(a + b) - fixed(a) - fixed(b) >= -step - 8
  claim (a + b).abs() <= 5e8
}

proof fn small_in_floats(x: F32) {
  require x.abs() <= 5e8, fixed(x).abs() <= 150_000_000 * one

  claim x.abs() <= 2e8
}

proof fn adding(a: F32, first: Tally, b: F32, second: Tally) {
  require is_near(a, first), is_near(b, second), first.count + second.count <= max_terms

  claim is_near(a + b, first.plus(second))

  both = first.plus(second)
  step = both.mass() / 13_000_000 + 1
  sizes_in_floats(a, b, step)
  one_rounding(a, b, step + 1)
  prove first.count * first.mass() + second.count * second.mass() + both.mass()
    <= both.count * both.mass()
  small_in_floats(a + b)
}

// The terms from..to, counting back from the last cost.
spec fn exact_sum(costs: [F32], from: Int, to: Int) -> Int {
  decreases to - from

  if to <= from { 0 } else { exact_sum(costs, from, to - 1) + fixed(term(costs, to - 1)) }
}

proof fn first_term_of(costs: [F32], from: Int, to: Int) {
  require from < to
  decreases to - from

  claim exact_sum(costs, from, to) == fixed(term(costs, from)) + exact_sum(costs, from + 1, to)

  if from + 1 < to { first_term_of(costs, from, to - 1) }
}

// The sum in order starts from 0, and then has the terms from `to` back to `from`.
proof fn in_order_is_near(costs: [F32], from: Int, to: Int) {
  require are_costs(costs), 0 <= from <= to, costs.size <= to < max_terms
  decreases to - from

  claim is_near(in_order(costs[..max(costs.size - from, 0)]), Tally {
    exact: exact_sum(costs, from, to),
    count: 1 + to - from,
  })

  if from == to {
    a_term_is_near(0.0)
  } else {
    earlier = in_order(costs[..max(costs.size - from - 1, 0)])
    next = term(costs, from)
    in_order_is_near(costs, from + 1, to)
    first_term_of(costs, from, to)
    adding(earlier, Tally { exact: exact_sum(costs, from + 1, to), count: to - from }, next, Tally {
      exact: fixed(next),
      count: 1,
    })
  }
}

spec fn exact_in_lane(costs: [F32], lane: Int, count: Int) -> Int {
  decreases count

  if count <= 0 { return 0 }
  exact_in_lane(costs, lane, count - 1) + fixed(term(costs, lane_count * (count - 1) + lane))
}

// The lanes that are a multiple of `stride` from this one. The stride is a power of two.
spec fn lanes_tally(costs: [F32], count: Int, lane: Int, stride: Int) -> Tally {
  require stride >= 1
  decreases lane_count - stride

  if stride >= lane_count {
    return Tally { exact: exact_in_lane(costs, lane, count), count: count + 1 }
  }

  lanes_tally(costs, count, lane, 2 * stride)
    .plus(lanes_tally(costs, count, lane + stride, 2 * stride))
}

proof fn a_lane_is_near(costs: [F32], lane: Int, count: Int) {
  require are_costs(costs), 0 <= count <= max_batches
  decreases count

  claim is_near(lane_sum(costs, lane, count), Tally {
    exact: exact_in_lane(costs, lane, count),
    count: count + 1,
  })

  if count == 0 {
    a_term_is_near(0.0)
  } else {
    next = term(costs, lane_count * (count - 1) + lane)
    a_lane_is_near(costs, lane, count - 1)
    adding(
      lane_sum(costs, lane, count - 1),
      Tally { exact: exact_in_lane(costs, lane, count - 1), count },
      next,
      Tally { exact: fixed(next), count: 1 },
    )
  }
}

proof fn every_lane_is_near(sums: Lanes, costs: [F32], count: Int) {
  require are_costs(costs), 0 <= count <= max_batches, are_lane_sums(sums, costs, count)

  claim every lane in 0..lane_count {
    is_near(sums[lane], lanes_tally(costs, count, lane, lane_count))
  } by {
    a_lane_is_near(costs, lane, count)
  }
}

proof fn terms_in_lanes(costs: [F32], count: Int, lane: Int, stride: Int) {
  require stride == 1 or stride == 2 or stride == 4 or stride == 8 or stride == 16
  decreases lane_count - stride

  claim lanes_tally(costs, count, lane, stride).count == lane_count / stride * (count + 1)

  if stride < lane_count {
    terms_in_lanes(costs, count, lane, 2 * stride)
    terms_in_lanes(costs, count, lane + stride, 2 * stride)
  }
}

proof fn folding(a: F32, b: F32, costs: [F32], count: Int, lane: Int, stride: Int) {
  require stride == 1 or stride == 2 or stride == 4 or stride == 8, 0 <= count <= max_batches

  spec first = lanes_tally(costs, count, lane, 2 * stride)
  spec second = lanes_tally(costs, count, lane + stride, 2 * stride)

  require is_near(a, first), is_near(b, second)

  claim is_near(a + b, lanes_tally(costs, count, lane, stride))

  terms_in_lanes(costs, count, lane, stride)
  adding(a, first, b, second)
}

spec fn exact_in_lanes(costs: [F32], lanes: Int, count: Int) -> Int {
  decreases lanes

  if lanes <= 0 {
    0
  } else {
    exact_in_lanes(costs, lanes - 1, count) + exact_in_lane(costs, lanes - 1, count)
  }
}

// Adding up the lanes gives the same exact sum as adding up the batches.
proof fn lanes_have_every_term(costs: [F32], lanes: Int, count: Int) {
  require 0 <= lanes <= lane_count, count >= 0
  decreases (count, lanes)

  claim exact_in_lanes(costs, lanes, count + 1)
      - exact_in_lanes(costs, lanes, count)
      + exact_sum(costs, 0, lane_count * count)
    == exact_sum(costs, 0, lane_count * count + lanes)

  if lanes > 0 { lanes_have_every_term(costs, lanes - 1, count) }
}

proof fn same_exact_sum(costs: [F32], count: Int) {
  require count >= 0
  decreases count

  claim exact_in_lanes(costs, lane_count, count) == exact_sum(costs, 0, lane_count * count)

  if count > 0 {
    same_exact_sum(costs, count - 1)
    lanes_have_every_term(costs, lane_count, count - 1)
  } else {
    unfold exact_in_lanes(costs, lane_count, 0) 17
  }
}

proof fn folding_has_every_lane(costs: [F32], count: Int) {
  claim lanes_tally(costs, count, 0, 1).exact == exact_in_lanes(costs, lane_count, count)

  unfold lanes_tally(costs, count, 0, 1) 5
}

proof fn both_are_near(a: Int, b: Int, exact: Int, terms: Int) {
  spec most = 12 * 12_000_000 * terms + terms * (exact + 4 * one * terms)

  require lane_count <= terms <= max_terms, exact >= -2 * one * terms
  require terms >= 2 * lane_count or exact == 0
  require (a - exact).abs() * 12_000_000 <= most, (b - exact).abs() * 12_000_000 <= most

  claim b >= -3 * one * terms and (a - b).abs() * 5_000_000 <= terms * (b + 4 * one * terms)
}

proof fn margin_in_floats(a: F32, b: F32, terms: Int) {
  require lane_count <= terms <= max_terms, a.abs() <= 2e8, b.abs() <= 2e8
  require fixed(b) >= -3 * one * terms
  require (fixed(a) - fixed(b)).abs() * 5_000_000 <= terms * (fixed(b) + 4 * one * terms)

  spec margin = F32(terms) / F32(1 << 22) * (b + 4.0 * F32(terms))

  claim b - margin <= a
  claim a <= b + margin
  claim -1e10 <= b - margin and b + margin <= 1e10
}

proof fn the_margin_is_enough(costs: [F32], bits: F32, count: Int) {
  require are_costs(costs), count == (costs.size + lane_count - 1) / lane_count
  require is_near(bits, lanes_tally(costs, count, 0, 1))

  spec terms = (count + 1) * lane_count
  spec margin = F32(terms) / F32(1 << 22) * (bits + 4.0 * F32(terms))

  claim -1e10 <= bits - margin <= in_order(costs) <= bits + margin <= 1e10

  exact = exact_sum(costs, 0, lane_count * count)
  in_order_is_near(costs, 0, lane_count * count)
  same_exact_sum(costs, count)
  folding_has_every_lane(costs, count)
  terms_in_lanes(costs, count, 0, 1)
  both_are_near(fixed(in_order(costs)), fixed(bits), exact, terms)
  margin_in_floats(in_order(costs), bits, terms)
}
