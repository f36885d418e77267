// Measures what timed streams cost, prints that, and panics if it's more than NOTES.md allows.

import delays { BucketCount, Histogram, PeriodLength, TimedDecoder }
import ../demo/traffic
import ../tests/helpers/samples { t, timed }
import ../tests/helpers/sending { plain_flushes, timed_flushes }

const day = 86_400

// Returns how many more bytes a histogram takes than in a plain stream.
fn extra_size(histograms: [Histogram], per_flush: Size, period: PeriodLength = 60) -> F64 {
  extra = timed_flushes(timed(histograms), per_flush, period).sum(flush => flush.size)
    - plain_flushes(histograms, per_flush).sum(flush => flush.size)
  F64(extra) / F64(histograms.size)
}

// Returns the seconds that it takes to read `count` histograms and breaks, at the best of five
// runs.
fn time_to_read(
  chunks: [List<u8>],
  count: Size,
  first_second: Int = 0,
  bucket_count: BucketCount = traffic.bucket_count,
) -> F64 {
  var best = 1h
  for _ in 0..5 {
    var decoder = TimedDecoder.new(bucket_count, first_second: first_second), found = 0
    start = Clock.monotonic()
    for chunk in chunks {
      decoder.push(chunk)
      while decoder.next() is not none { found += 1 }
    }

    best = min(best, Clock.monotonic() - start)
    if found != count { panic("the reader gave too much or too little") }
  }

  best.float_seconds()
}

fn report(title: Str, figure: F64, most: F64 = F64.infinity()) {
  Console.print("{title.pad_end(64)}{figure.to_fixed(2).pad_start(8)}")
  if figure > most { panic("that costs too much") }
}

fn check_sizes(quiet: [Histogram]) {
  for per_flush in [1, 60, day] {
    report("extra bytes, with {per_flush} in a flush", extra_size(quiet, per_flush), 1.5)
    for period in [1, 10, 600] {
      report("  and with a period of {period}", extra_size(quiet, per_flush, period))
    }
  }

  var worst = 0.0
  for per_flush in 1..=130 { worst = max(worst, extra_size(quiet[..7200], per_flush)) }
  report("extra bytes, at the worst", worst, 1.5)
}

fn check_seeking(quiet: [Histogram]) {
  for per_flush in [1, day] {
    flushes = timed_flushes(timed(quiet), per_flush)
    for chunks in [flushes, flushes.join([]).chunks(4096).map(chunk => copy chunk)] {
      share = time_to_read(chunks, 60, t + day - 60) / time_to_read(chunks, day)
      title = "time for the last minute, with {per_flush} in a flush and {chunks.size} pushes"
      report(title, share, 0.2)
    }
  }
}

// A reader that looked at all that each torn frame claims would take thousands of times longer.
fn check_searching() {
  wide = Histogram.of_counts(List.filled_by(65_536, bucket => bucket + 1))
  frame = timed_flushes([(t, wide)])[0]
  kinds = [
    ("zeros", List.filled(1, u8(0))),
    ("markers", copy frame[..1]),
    ("torn frames", copy frame[..40]),
  ]
  for (title, piece) in kinds {
    bytes = List.filled(4_000_000 / piece.size, piece).join([])
    seconds = time_to_read([bytes], 1, bucket_count: 65_536)
    report("ns a byte to search {title}", 1e9 * seconds / F64(bytes.size), 500.0)
  }

  seconds = time_to_read(frame.chunks(1).map(byte => copy byte), 1, bucket_count: 65_536)
  report("ns a byte to read a long frame a byte at a time", 1e9 * seconds / F64(frame.size), 1000.0)
}

// Forgetting at each entry point mustn't take time for the empty buckets.
fn check_empty_buckets(quiet: [Histogram]) {
  wide = quiet.map(histogram => {
    var widened = Histogram.new(65_536)
    for entry in histogram.entries { widened.add(entry.bucket, entry.count) }
    widened
  })

  wide_time = time_to_read(timed_flushes(timed(wide), 1, 1), wide.size, bucket_count: 65_536)
  narrow_time = time_to_read(timed_flushes(timed(quiet), 1, 1), quiet.size)
  report("time for 65,536 buckets over 400, with a period of 1", wide_time / narrow_time, 3.0)
}

fn main() {
  quiet = traffic.sample(day, _ => :quiet).histograms
  check_sizes(quiet)
  check_seeking(quiet)
  check_searching()
  check_empty_buckets(quiet[..10_000])
}
