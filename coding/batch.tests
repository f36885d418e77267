import ./range_coder { Reader, point_count }
import ./writer { Writer }

// That these are the same intervals isn't proved, and a decoder can only read the curve's.
test "a batch's intervals are the curve's, at the ends of a belief's range" {
  least: F32 = 1.0 / 1_048_576.0
  share = each(least, 0.001, 0.3, 0.5, 0.999, 1.0 - least)
  doubt: F32 = each(1e-10, 0.001, 0.5)
  wobble: F32 = each(1e-7, 0.5)
  belief = Belief { share, doubt, wobble }
  for total in [2, 3, 4, 255, 256, 65_537, bell.small_limit / 2, bell.small_limit - 1] {
    var batch = Batch { size: lane_count }
    mean = (F32(total) * share).to_int_clamped(0, total)
    deviation = belief.variance(F32(total)).sqrt().to_int_clamped(1, total)
    lowers = [0, 1, total - 1, total, mean - 1, mean, mean + 1, total / 2]
      + [-17, -16, -15, -3, 3, 15, 16, 17].map(away => mean + away * deviation)
    for lane, lower in lowers { batch.set(lane, 1, belief, total, lower.clamp(0, total)) }

    intervals = batch.intervals()
    for lane, lower in lowers {
      (start, width) = intervals.get(lane)
      for point in [Int(start), Int(start + width - 1)] {
        expect count_at(point, belief.forecast(total)) == lower.clamp(0, total)
      }

      expect start == 0
        or count_at(Int(start) - 1, belief.forecast(total)) == lower.clamp(0, total) - 1
      expect start + width == point_count
        or count_at(Int(start + width), belief.forecast(total)) == lower.clamp(0, total) + 1
    }
  }
}

// The count that a decoder reads at a point.
fn count_at(point: Int, forecast: bell.Forecast) -> Count {
  var writer = Writer.new()
  writer.put(point, point + 1)
  var reader = Reader.new(writer.finish())
  bell.get(edit reader, forecast)
}
