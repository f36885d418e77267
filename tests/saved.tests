// Reads the streams in golden/, which each version of the formats saved.

import random
import ../delays { Histogram, TimedDecoder, TimedEncoder }
import ./helpers/reading { decode }
import ./helpers/samples { around }
import ./helpers/sending { encode }

const version_1: [u8] = embed "../golden/version_1.bin"
const version_2: [u8] = embed "../golden/version_2.bin"
const version_3: [u8] = embed "../golden/version_3.bin"
const timed_version_1: [u8] = embed "../golden/timed_version_1.bin"

// Uses every part of the format: more conditions than shapes, silence, and counts too large to
// code whole.
fn varied_stream() -> List<Histogram> {
  var rng = random.new(7), stream = around(40, 12, 40, edit rng)
  for condition in 0..9 { stream += around(20 + 30 * condition, 25, 3, edit rng) }
  for _ in 0..3 { stream.push(Histogram.new(300)) }
  for _ in 0..4 {
    var flood = Histogram.new(300)
    for bucket in [0, 150, 151, 299] { flood.add(bucket, 5_000_000_000 + rng.below(100_000)) }
    stream.push(flood)
  }

  stream + around(40, 12, 10, edit rng)
}

// If this fails, saved streams can't be read any more, and the format needs a new version.
test "a stream that was saved by each version reads back" {
  expect decode(300, version_1) == varied_stream()
  expect decode(300, version_2) == varied_stream()
  expect decode(300, version_3) == varied_stream()
}

test "the encoder still writes that stream" { expect encode(varied_stream()) == version_3 }

// It skips some seconds, and has three periods, and frames both short and long.
test "a timed stream that was saved reads back, and the encoder still writes it" {
  var encoder = TimedEncoder.new(300), decoder = TimedDecoder.new(300), bytes = List<u8>()
  decoder.push(timed_version_1)
  for at, histogram in varied_stream() {
    second = 1_800_000_030 + at + at / 5
    encoder.add(second, histogram)
    if at < 5 { bytes += encoder.flush() }
    expect decoder.next() == :histogram(second, histogram)
  }

  expect decoder.next() is none
  expect bytes + encoder.flush() == timed_version_1
}
