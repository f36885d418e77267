// Codes how busy a server was: each histogram's total, forecast from the totals before it.

import ./bell { Forecast }
import ./histogram { Count }
import ./range_coder { Interval, Invalid, Reader }
import ./writer { Writer, bits_of }

// A miss of more than five standard deviations is taken as a new condition, and not as noise.
const jump: F32 = 25.0

pub type Load {
  // The total that's expected next.
  level: F32 = 0.0,
  // The variance of the totals over their level. It's 1 if requests arrive independently.
  burstiness: F32 = 1.0,
}

pub fn Load.new() -> Load { Load {} }

// What's written for a total.
pub spec fn Load.symbols_of(self, total: Count) -> List<Interval> {
  forecast = @forecast()
  if total < forecast.limit { return bell.symbols_of(forecast, total) }
  width = u64(total).bit_width()
  bell.symbols_of(forecast, forecast.limit) + bits_of(width, 6, 0) + bits_of(total, width, 0)
}

pub fn Load.put(edit self, edit writer: Writer, total: Count) {
  claim never panics
  claim writer.symbols == (old writer).symbols + (old self).symbols_of(total)

  forecast = @forecast()
  bell.put(edit writer, forecast, min(total, forecast.limit))
  if total >= forecast.limit {
    width = u64(total).bit_width()
    writer.put_bits(width, 6)
    writer.put_bits(total, width)
  }

  @learn(total)
}

pub fn Load.get(edit self, edit reader: Reader) -> Count fails Invalid {
  claim never panics
  claim terminates

  forecast = @forecast()
  placement = bell.Placement.new(forecast.mean, forecast.variance)
  var total =
    bell.try_get(edit reader, placement, forecast.limit) else bell.get(edit reader, forecast)
  if total == forecast.limit { total = reader.get_bits(reader.get_bits(6)) }
  @learn(total)
  total
}

// The forecast's limit stands for any total from there up, and is followed by the total in full.
fn Load.forecast(self) -> Forecast {
  Forecast { mean: @level, variance: @variance(), limit: (4.0 * @level + 64.0).to_int_clamped(0) }
}

fn Load.variance(self) -> F32 { @burstiness * (@level + 0.25) }

fn Load.learn(edit self, total: Count) {
  miss = F32(total) - @level
  surprise = miss * miss / @variance()

  // The more that the totals vary beyond chance, the more a miss means that the level has moved.
  gain: F32 = if surprise > jump { 1.0 } else { (1.0 - 1.0 / @burstiness).clamp(0.125, 0.75) }
  @level += gain * miss

  // A variance below 0.004 would save nothing, and take longer to recover from.
  burstiness = @burstiness * (1.0 + (min(surprise, 9.0) - 1.0) / 32.0)
  @burstiness = burstiness.clamp(0.004 / (@level + 0.25), 1e18)
}
