// Compares the package with the reference version of its format, on streams that are too wide or
// too long for a test that isn't optimized.

import delays { BucketCount, Decoder, Encoder, Histogram }
import random
import ../coding/frames { FrameWriter }
import ../demo/traffic
import ../tests/reference

// One stream, which goes through both versions a frame at a time.
type Comparison { encoder: Encoder, decoder: Decoder, model: reference.Model, frames: FrameWriter }

fn Comparison.new(size: BucketCount) -> Comparison {
  Comparison {
    encoder: Encoder.new(size),
    decoder: Decoder.new(size),
    model: reference.Model.new(size),
    frames: FrameWriter.new(size),
  }
}

fn Comparison.send(edit self, frame: [List<Int>]) {
  for counts in frame { @encoder.add(Histogram.of_counts(counts)) }
  bytes = @encoder.flush()
  if bytes != @frames.wrap(@model.write(frame)) { panic("the two versions wrote different bytes") }
  @decoder.push(bytes)
  for counts in frame {
    if @decoder.next()?.counts() != counts { panic("a histogram didn't come back exactly") }
  }
}

// Moves among more conditions than there are shapes. They run from one request to thousands, in one
// bucket or all over, with counts of every size.
fn compare_generated(size: BucketCount, length: Size, edit rng: random.Rng) {
  conditions = List.filled_by(10, _ => {
    scale = if rng.below(3) > 0 { 1 } else { 1 << rng.below(46) }
    width = 1 + rng.below(max(size >> rng.below(8), 1))
    (rng.below(size), width, 1 + rng.below(min(4 * size, 1 << rng.below(17))), scale)
  })

  var comparison = Comparison.new(size), condition = 0, left: Int = length
  while left > 0 {
    frame = List.filled_by(min(1 + rng.below(20), left), _ => {
      if rng.below(4) == 0 { condition = rng.below(10) }
      (start, width, draws, scale) = conditions[condition]
      var counts = List.filled(size, 0)
      for _ in 0..draws {
        counts[(start + rng.below(width)) % size] += scale + rng.below(scale)
      }

      counts
    })

    comparison.send(frame)
    left -= frame.size
  }
}

// Three days of one server's traffic, in frames of a minute.
fn compare_days(edit rng: random.Rng) {
  sources = traffic.Condition.all.map(condition => traffic.Source.new(condition))
  var comparison = Comparison.new(traffic.bucket_count)
  for minute in 0..3 * 24 * 60 {
    source = sources[Int(traffic.condition_at(60 * minute))]
    comparison.send(List.filled_by(60, _ => source.draw(edit rng).counts()))
  }
}

// Days of one unchanging histogram take every belief to the end of its range. Lone requests then
// bring the doubt back, which is when a flood comes nearest to rounding it below zero.
fn compare_after_calm(calm: List<Int>, edit rng: random.Rng) {
  var comparison = Comparison.new(calm.size)
  for _ in 0..2 * 24 { comparison.send(List.filled(3600, calm)) }
  for bits in 0..60 {
    comparison.send(List.filled_by(200, _ => {
      lone = rng.below(calm.size)
      List.filled_by(calm.size, bucket => Int(bucket == lone))
    }))

    comparison.send([calm.map(_ => rng.below(1 << bits))])
  }
}

fn main() {
  var rng = random.new(1)
  for size in [1025, 4096, 32_768, 32_769, 65_535, 65_536] {
    compare_generated(size, 150, edit rng)
  }

  for _ in 0..10 { compare_generated(1025 + rng.below(64_512), 60, edit rng) }
  for size in [2, 7, 100] { compare_generated(size, 50_000, edit rng) }
  compare_days(edit rng)
  for count in [1, 1000, 1 << 40] {
    compare_after_calm([count, 0, count, 3 * count, 0], edit rng)
  }
}
