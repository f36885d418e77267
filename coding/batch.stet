// A few of one histogram's splits, side by side, so that they can be worked on in vectors.

import ./belief { Belief, blank, is_blank }
import ./bell { Intervals }
import ./histogram { Count }
import ./range_coder { Interval }

pub const lane_count = 16

pub type Lane = Int where 0 <= it < lane_count
pub type LaneCount = Int where 0 <= it <= lane_count
pub type Lanes = [F32; lane_count]

// A belief for each lane.
pub data Beliefs {
  shares: Lanes = [blank.share; lane_count],
  doubts: Lanes = [blank.doubt; lane_count],
  wobbles: Lanes = [blank.wobble; lane_count],
}

pub inline fn Beliefs.get(self, lane: Lane) -> Belief {
  Belief { share: @shares[lane], doubt: @doubts[lane], wobble: @wobbles[lane] }
}

pub inline fn Beliefs.set(edit self, lane: Lane, belief: Belief) {
  (@shares[lane], @doubts[lane], @wobbles[lane]) = (belief.share, belief.doubt, belief.wobble)
}

// Only the first `size` lanes are in use. The rest are worked on too, and their answers are
// ignored.
pub data Batch {
  totals: Lanes = [1.0; lane_count],
  lowers: Lanes = [0.0; lane_count],
  beliefs: Beliefs = Beliefs {},
  // Where each belief is stored.
  slots: [u16; lane_count] = [0; lane_count],
  size: LaneCount = 0,
}

pub inline fn Batch.set(
  edit self,
  lane: Lane,
  slot: u16,
  belief: Belief,
  total: Count,
  lower: Count,
) {
  (@slots[lane], @totals[lane], @lowers[lane]) = (slot, F32(total), F32(lower))
  @beliefs.set(lane, belief)
}

spec fn Batch.cost(self, beliefs: Beliefs, lane: Lane) -> F32 {
  if lane < @size { beliefs.get(lane).cost(@totals[lane], @lowers[lane]) } else { 0.0 }
}

// Returns what each split would cost under some beliefs, and 0 for the lanes that aren't in use.
pub inline fn Batch.costs(self, beliefs: Beliefs) -> Lanes {
  claim never panics
  claim every lane in 0..lane_count { identical(result[lane], @cost(beliefs, lane)) }

  var costs = [F32(0); lane_count]
  for lane in 0..lane_count {
    cost = beliefs.get(lane).cost(@totals[lane], @lowers[lane])
    costs[lane] = if i32(lane) < i32(@size) { cost } else { 0.0 }
  }

  costs
}

pub spec fn Batch.interval(self, lane: Lane) -> Interval {
  @beliefs.get(lane).interval(@totals[lane], @lowers[lane])
}

// Returns the interval that codes each split. The totals have to be below `bell.small_limit`.
pub inline fn Batch.intervals(self) -> Intervals<lane_count> {
  claim never panics
  claim every lane in 0..lane_count { result.get(lane) == @interval(lane) }

  var means = [F32(0); lane_count], variances = [F32(0); lane_count]
  for lane in 0..lane_count {
    invariant every at in 0..lane {
      identical(means[at], @beliefs.get(at).mean(@totals[at]))
        and identical(variances[at], @beliefs.get(at).variance(@totals[at]))
    }

    belief = @beliefs.get(lane)
    (means[lane], variances[lane]) = (belief.mean(@totals[lane]), belief.variance(@totals[lane]))
  }

  var found = bell.intervals(means, variances, @totals, @lowers)
  spec curves = found
  for lane in 0..lane_count {
    invariant every at in lane..lane_count { found.get(at) == curves.get(at) }
    invariant every at in 0..lane { found.get(at) == @interval(at) }

    proof bell.the_table_starts_at_zero()
    proof unfold @beliefs.get(lane).interval(@totals[lane], @lowers[lane])
    edge = @beliefs.get(lane).lone_edge()
    (is_lone, is_upper) = (@totals[lane] == 1.0, @lowers[lane] == 0.0)
    found.starts.set_if(is_lone, lane, if is_upper { 0 } else { edge })
    found.ends.set_if(is_lone, lane, if is_upper { edge } else { 0 })
  }

  found
}

// Returns the batch's beliefs as they are after seeing its splits.
pub inline fn Batch.learned(self) -> Beliefs {
  claim every lane in 0..lane_count { not is_blank(result.get(lane)) }

  var learned = Beliefs {}
  for lane in 0..lane_count {
    learned.set(lane, @beliefs.get(lane).after(@totals[lane], @lowers[lane]))
  }

  learned
}
