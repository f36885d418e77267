// What a shape believes about one split: how it forecasts the split, prices it and learns from it.

import ./bell { Forecast }
import ./histogram { Count }
import ./range_coder { Interval, is_symbol, point_bits }

// `doubt` and `wobble` are variances of the share, over the most that a share's variance could be.
pub data Belief {
  // The fraction of the requests that go to the lower half.
  share: F32,
  // How unsure the share is, for want of evidence.
  doubt: F32,
  // How much the true share varies from one histogram to the next.
  wobble: F32,
}

pub const blank = Belief { share: 0.5, doubt: 0.5, wobble: 0.001 }

pub spec fn is_blank(belief: Belief) -> Bool { identical(belief, blank) }

// Neither half is ever ruled out.
const min_share: F32 = 1.0 / 1_048_576.0

// A lone request needs no curve. The points below this edge say that it's in the upper half.
//
// The share is never 0 or 1, and taking it from 1 leaves a multiple of 2^-24.
pub inline fn Belief.lone_edge(self) -> u32 {
  claim result > 0

  u32(((1.0 - @share) * F32(1 << 24)).to_int_clamped(1, (1 << 24) - 1)) << (point_bits - 24)
}

pub inline fn Belief.forecast(self, total: Count) -> Forecast {
  Forecast { mean: @mean(F32(total)), variance: @variance(F32(total)), limit: total }
}

// The interval that codes a split whose total is below `bell.small_limit`.
pub spec fn Belief.interval(self, total: F32, lower: F32) -> Interval {
  opaque

  if total != 1.0 {
    return bell.quick_interval(@mean(total), @variance(total), total, lower)
  }

  if lower == 0.0 { bell.between(0, @lone_edge()) } else { bell.between(@lone_edge(), 0) }
}

// Whatever is believed, every such split has an interval to be coded by.
pub proof fn every_split_has_room(belief: Belief, total: Count, lower: Count) {
  require 1 <= total < bell.small_limit, lower <= total

  spec found = belief.interval(F32(total), F32(lower))

  claim is_symbol(found.0, found.1)

  bell.every_quick_interval_has_room(
    belief.mean(F32(total)),
    belief.variance(F32(total)),
    total,
    lower,
  )
}

// Whether one half will probably have all of the requests.
pub inline fn Belief.is_one_sided(self, total: F32) -> Bool {
  total * @share * (1.0 - @share) < 0.15
}

// A binomial curve peaks a little nearer to its short side than its mean is.
pub inline fn Belief.mean(self, total: F32) -> F32 { total * @share + 0.25 * (@share - 0.5) }

// The variance of a beta-binomial count.
pub inline fn Belief.variance(self, total: F32) -> F32 {
  total * @share * (1.0 - @share) * @inflation(total)
}

// How many times more the count varies than it would if the share were known and steady.
inline fn Belief.inflation(self, total: F32) -> F32 { 1.0 + (total - 1.0) * (@doubt + @wobble) }

// Returns the belief after seeing a split. It's a Kalman filter, whose rates were tuned on
// simulated traffic. They're part of the format.
pub inline fn Belief.after(self, total: F32, lower: F32) -> Belief {
  claim not is_blank(result)

  miss = lower - total * @share
  surprise = min(miss * miss / (@variance(total) + 0.04), 4.5)
  weight = 1.0 / @inflation(total)
  gain = @doubt * weight

  // Evidence removes doubt, and time and surprises bring some back, so a shape can follow a drift.
  doubt = @doubt * (1.0 - gain * total) * (1.001 + 0.003 * surprise * surprise) + 0.004 * @wobble

  // The wobble answers for a surprise only as far as it accounts for the variance.
  blame = (total - 1.0) * @wobble * weight
  Belief {
    share: (@share + gain * miss).clamp(min_share, 1.0 - min_share),
    doubt: min(doubt, 0.4),  // Only a blank belief has more.
    wobble: (@wobble * (1.0 + 0.12 * (surprise - 1.0) * blame)).clamp(1e-7, 0.5),
  }
}

// No price is outside these. The variance is at least 1/8, so none is below -1.5 anyway.
pub const min_cost: F32 = -2.0
pub const max_cost: F32 = 2000.0

// Prices a split in bits, by a Student's t curve, which is close to the one that codes it. The
// price leaves out an amount that's the same for every belief.
pub inline fn Belief.cost(self, total: F32, lower: F32) -> F32 {
  claim min_cost <= result <= max_cost

  variance = @variance(total) + 0.125  // This allows for counts being whole numbers.
  miss = lower - total * @share
  surprise = miss * miss / variance
  max(0.5 * rough_log2(variance) + 8.5 * rough_log2(1.0 + surprise / 16.0), min_cost)
}

// A float's bits are close to its logarithm, and a parabola mends all but 0.01 of the difference.
pub inline fn rough_log2(x: F32) -> F32 {
  claim -400.0 <= result <= 140.0

  bits = i32.wrap(x.bits())
  fraction = F32(bits & 0x7f_ffff) / F32(1 << 23)
  F32((bits >> 23) - 127) + fraction * (1.346 - 0.346 * fraction)
}
