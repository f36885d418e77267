// Codes a day of one server's histograms in each condition, and then a mixed day and the extremes.
// It prints their size and speed, and panics if any histogram doesn't come back exactly.

import delays { BucketCount, Decoder, Encoder, Histogram }
import random
import ../demo/traffic { Condition }

const day = 86_400

fn main() {
  print_row(["", "occupied", "bytes", "ideal", "encode ns", "decode ns"])
  for condition in Condition.all {
    sample = traffic.sample(day, _ => condition)
    measure(condition.title, sample.histograms, sample.ideal_size)
  }

  mixed = traffic.sample(day, second => traffic.condition_at(second))
  measure("a mixed day", mixed.histograms, mixed.ideal_size)
  measure("flushed each second", mixed.histograms, mixed.ideal_size, per_frame: 1)

  quiet = traffic.sample(day, _ => :quiet)
  measure("quiet, 65,536 buckets", quiet.histograms.map(one => widened(one)), quiet.ideal_size)

  var rng = random.new(1)
  noise = List.filled_by(20, _ => {
    Histogram.of_counts(List.filled_by(65_536, _ => rng.below(1 << 47)))
  })

  measure("65,536 random counts", noise, 20.0 * 65_536.0 * 47.0 / 8.0)
}

fn widened(histogram: Histogram) -> Histogram {
  var wide = Histogram.new(65_536)
  for entry in histogram.entries { wide.add(entry.bucket, entry.count) }
  wide
}

// Prints the figures for an average histogram. The times are the best of three runs.
fn measure(title: Str, histograms: [Histogram], ideal_size: F64, per_frame: Size = day) {
  var size = 0, encoding = 1h, decoding = 1h
  for _ in 0..3 {
    start = Clock.monotonic()
    bytes = encode(histograms, per_frame)
    middle = Clock.monotonic()
    check(bytes, histograms)
    encoding = min(encoding, middle - start)
    decoding = min(decoding, Clock.monotonic() - middle)
    size = bytes.size
  }

  count = F64(histograms.size)
  print_row([
    title,
    (F64(histograms.sum(histogram => histogram.entries.size)) / count).to_fixed(1),
    (F64(size) / count).to_fixed(2),
    (ideal_size / count).to_fixed(2),
    (1e9 * encoding.float_seconds() / count).to_fixed(0),
    (1e9 * decoding.float_seconds() / count).to_fixed(0),
  ])
}

fn encode(histograms: [Histogram], per_frame: Size) -> List<u8> {
  var encoder = Encoder.new(histograms[0].bucket_count), bytes = List<u8>()
  for batch in histograms.chunks(per_frame) {
    for histogram in batch { encoder.add(histogram) }
    bytes += encoder.flush()
  }

  bytes
}

fn check(bytes: [u8], histograms: [Histogram]) {
  var decoder = Decoder.new(histograms[0].bucket_count)
  decoder.push(bytes)
  for histogram in histograms {
    if decoder.next() != histogram { panic("the coder is lossless") }
  }

  decoder.finish()
}

fn print_row(cells: [Text]) {
  Console.print(cells[0].pad_end(22) + cells[1..].map(cell => cell.pad_start(11)).join(""))
}
