// Simulates a game server's delays, for the demo, the benchmark and the tests of size.

import delays { Histogram }
import random

// The buckets start at 0.1 ms, and each is 3% wider than the one before, which reaches 13 s.
pub const bucket_count = 400

// The delays are log-normal, and `spread` is the standard deviation of their logarithm.
pub table Condition | title: Str   | requests: F64 | median_ms: F64 | spread: F64 {
  idle              | "idle"       | 0.5           | 18.0           | 0.12
  quiet             | "quiet play" | 12.0          | 20.0           | 0.12
  busy              | "busy play"  | 100.0         | 26.0           | 0.18
  overload          | "overload"   | 2000.0        | 150.0          | 0.35
  restart           | "restart"    | 4.0           | 2000.0         | 0.5
}

// The server is mostly quiet, and busy for two hours in eight. Each busy spell has five minutes of
// overload, which ends in a restart.
pub fn condition_at(second: Size) -> Condition {
  match second / 60 % 480 {
    0..=59 => :idle
    300..=359 | 366..=419 => :busy
    360..=364 => :overload
    365 => :restart
    else => :quiet
  }
}

// The requests that each bucket gets in an average second.
pub type Source { rates: List<F64> }

// One request in 50 is a straggler, which takes about twice as long.
pub fn Source.new(condition: Condition) -> Source {
  rates = List.filled_by(bucket_count, bucket => {
    usual = share_of(bucket, condition.median_ms, condition.spread)
    late = share_of(bucket, 2.0 * condition.median_ms, 0.6)
    condition.requests * (0.98 * usual + 0.02 * late)
  })

  Source { rates }
}

fn share_of(bucket: Int, median_ms: F64, spread: F64) -> F64 {
  width = F64(1.03).ln()
  z = (F64(bucket) * width - (median_ms / 0.1).ln()) / spread
  (-0.5 * z * z).exp() * width / (spread * 2.506628275)
}

// Returns one second's histogram, in which the requests arrive independently.
pub fn Source.draw(self, edit rng: random.Rng) -> Histogram {
  Histogram.of_counts(@rates.map(rate => poisson(rate, edit rng)))
}

pub fn poisson(rate: F64, edit rng: random.Rng) -> Int {
  var count = 0, chance = (-rate).exp(), left = rng.float()
  while left > chance and chance > 0.0 {
    left -= chance
    count += 1
    chance *= rate / F64(count)
  }

  count
}

// The bytes that a perfect coder would take if it were told the true rates. On average, no lossless
// coder can do better.
pub fn Source.ideal_size(self, histogram: Histogram) -> F64 {
  var nats = @rates.sum()
  for entry in histogram.entries {
    nats += F64(entry.count + 1).ln_gamma() - F64(entry.count) * @rates[entry.bucket].ln()
  }

  nats / F64(256).ln()
}

pub data Sample { histograms: List<Histogram>, ideal_size: F64 }

// Returns a histogram for each second, in the condition that `schedule` gives for it.
pub fn sample(seconds: Size, schedule: fn(Size) -> Condition) -> Sample {
  sources = Condition.all.map(condition => Source.new(condition))
  var rng = random.new(1), ideal_size = 0.0
  histograms = List.filled_by(seconds, second => {
    source = sources[Int(schedule(second))]
    histogram = source.draw(edit rng)
    ideal_size += source.ideal_size(histogram)
    histogram
  })

  Sample { histograms, ideal_size }
}
