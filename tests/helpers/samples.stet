// The histograms that the tests and the scripts send.

import delays { BucketCount, Histogram }
import random

pub const bucket_count = 400

// This second begins a period of the default length.
pub const t = 1_800_000_000

// A second, and its histogram.
pub type Timed = (Int, Histogram)

// Gives each histogram the next second.
pub fn timed(histograms: [Histogram], first_second: Int = t) -> List<Timed> {
  List.filled_by(histograms.size, at => (first_second + at, histograms[at]))
}

// One of a series of small histograms that are much alike.
pub fn usual_at(at: Size, size: BucketCount = bucket_count) -> Histogram {
  var histogram = Histogram.new(size)
  histogram.add(180, 1 + at % 7)
  histogram.add(183 + at % 3, 5)
  histogram
}

pub fn usual(from: Size, to: Size, size: BucketCount = bucket_count) -> List<Histogram> {
  List.filled_by(to - from, at => usual_at(from + at, size))
}

// The same, at the seconds from t + from up to t + to.
pub fn timed_usual(from: Size, to: Size, size: BucketCount = bucket_count) -> List<Timed> {
  timed(usual(from, to, size), t + from)
}

// The same small histogram, again and again.
pub fn steady(count: Size) -> List<Histogram> {
  var histogram = Histogram.new(bucket_count)
  histogram.add(180)
  histogram.add(183, 5)
  List.filled(count, histogram)
}

// This takes a few hundred bytes.
pub fn wide() -> Histogram {
  Histogram.of_counts(List.filled_by(bucket_count, bucket => bucket + 1))
}

// This takes just over 1,000 bytes.
pub fn large() -> Histogram {
  Histogram.of_counts(List.filled_by(bucket_count, bucket => (bucket * 7919 % 1009 + 1) * 1024))
}

// Each has `requests` requests, spread around one bucket of 300.
pub fn around(center: Int, requests: Int, count: Size, edit rng: random.Rng) -> List<Histogram> {
  List.filled_by(count, _ => {
    var made = Histogram.new(300)
    for _ in 0..requests { made.add(center + rng.below(6) - rng.below(6)) }
    made
  })
}
