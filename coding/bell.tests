import random

fn round_trip(cases: [(Forecast, Count)]) -> Size {
  var writer = Writer.new()
  for (forecast, count) in cases { put(edit writer, forecast, count) }
  bytes = writer.finish()

  var reader = Reader.new(bytes)
  for (forecast, count) in cases { expect get(edit reader, forecast) == count }
  expect reader.is_at_end()
  bytes.size
}

test "any count reads back, whatever was forecast" (cases: [(F32, F32, Count, Count)]) {
  _ = round_trip(cases.map(((mean, variance, a, b)) => {
    (Forecast { mean, variance, limit: max(a, b) }, min(a, b))
  }))
}

test "the first and last counts read back at each size of limit" {
  for bits in 0..63 {
    for limit in [(1 << bits) - 1, 1 << bits, Int.max_value() >> bits] {
      for mean in [F32(0), F32(limit) / 3.0, F32(limit)] {
        forecast = Forecast { mean, variance: mean, limit }
        _ = round_trip([(forecast, 0), (forecast, limit), (forecast, limit / 3)])
      }
    }
  }
}

test "the intervals cover every point once, and none is empty" (
  mean: F32,
  variance: F32,
  limit: u8,
) {
  curve = Curve.new(Forecast { mean, variance, limit })
  expect curve.edge(0) == 0 and curve.edge(Int(limit) + 1) == point_count
  for count in 0..=Int(limit) {
    expect curve.edge(count) < curve.edge(count + 1)
    expect curve.search(curve.edge(count), 0) == count
    expect curve.search(curve.edge(count + 1) - 1, limit) == count
  }
}

test "normal noise costs within 1% of its entropy" {
  deviation = each(2.0, 50.0, 100_000.0)
  var rng = random.new(1)
  mean = 100.0 * deviation
  forecast = Forecast {
    mean: F32(mean),
    variance: F32(deviation * deviation),
    limit: (2.0 * mean).to_int_clamped(0),
  }

  cases = List.filled_by(4000, _ => {
    count: Count = (mean + deviation * rng.normal()).round().to_int_clamped(0)
    (forecast, count)
  })

  // A normal curve's entropy is log2(deviation × √(2πe)).
  expect F64(8 * round_trip(cases)) < 1.01 * 4000.0 * (4.1327 * deviation).log2()
}

test "a large count above the limit is refused" {
  limit = 1 << 30
  var writer = Writer.new()
  put(edit writer, Forecast { mean: 0.0, variance: 1.0, limit: limit + 1 }, limit + 1)
  var reader = Reader.new(writer.finish())
  expect get(edit reader, Forecast { mean: 0.0, variance: 1.0, limit }) fails Invalid {}
}

test "intervals that are worked out side by side are the curve's" (seed: u32) {
  var rng = random.new(seed)
  for _ in 0..100 {
    limit = 1 + rng.below((2 << rng.below(slice_bits)) - 1)
    mean = F32(F64(limit) * rng.float())
    deviation = F64(limit) * rng.float() / F64(1 << rng.below(20))
    near = (F64(mean) + 8.0 * deviation * rng.normal()).to_int_clamped(0, limit)
    counts = [0, near, rng.below(limit), limit]
    variance = F32(deviation * deviation)
    floats = [F32(counts[0]), F32(counts[1]), F32(counts[2]), F32(counts[3])]
    found = intervals([mean; 4], [variance; 4], [F32(limit); 4], floats)
    curve = Curve.new(Forecast { mean, variance, limit })
    for lane, count in counts {
      (start, width) = found.get(lane)
      expect start == curve.edge(count) and start + width == curve.edge(count + 1)
    }
  }
}

test "a guess is nearly always right, and reads just what `get` would" (seed: u32) {
  var rng = random.new(seed), misses = 0
  var reader = Reader.new(List.filled_by(1000, _ => u8(rng.below(255))))
  for _ in 0..200 {
    limit = 1 + rng.below((2 << rng.below(slice_bits)) - 1)
    forecast = Forecast { mean: F32(F64(limit) * rng.float()), variance: F32(rng.below(50)), limit }
    var quick = copy reader
    guessed = try_get(edit quick, Placement.new(forecast.mean, forecast.variance), limit)
    if guessed is none { expect quick == reader }
    count = get(edit reader, forecast)
    if guessed is none { misses += 1 } else { expect guessed == count and quick == reader }
  }

  expect misses < 20
}
