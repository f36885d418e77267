import random
import ./coding/frames { FrameWriter }
import ./tests/helpers/reading { decode, drain }
import ./tests/helpers/samples { around }
import ./tests/helpers/sending { encode }

const version_1: [u8] = embed "golden/version_1.bin"
const version_2: [u8] = embed "golden/version_2.bin"
const version_3: [u8] = embed "golden/version_3.bin"
const timed_version_1: [u8] = embed "golden/timed_version_1.bin"

type Step = count(u16, u32) | send | send_again | flush | deliver(u8)

test "histograms come back exactly, however they're flushed and delivered" (
  size: u8,
  steps: List<Step>,
) {
  bucket_count = 1 + 2 * Int(size)
  var encoder = Encoder.new(bucket_count), decoder = Decoder.new(bucket_count)
  var counts = List.filled(bucket_count, 0), wire = List<u8>()
  var sent = List<List<Int>>(), found = List<Histogram>(), flushed = 0
  for step in steps + [:send, :flush] {
    match step {
      :count(place, requests) => counts[Int(place) % bucket_count] += requests
      :send | :send_again => {
        encoder.add(Histogram.of_counts(counts))
        sent.push(counts)
        if step is :send { counts.fill(0) }
      }
      :flush => {
        wire += encoder.flush()
        flushed = sent.size
      }
      :deliver(limit) => {
        chunk = copy wire.first_items(limit)
        wire.remove_range(0, chunk.size)
        decoder.push(chunk)
        drain(edit decoder, edit found)
        if wire.is_empty() { expect found.size == flushed }
      }
    }
  }

  decoder.push(wire)
  drain(edit decoder, edit found)
  decoder.finish()
  expect found.map(one => one.counts()) == sent
  expect found.map(one => one.total) == sent.map(one => one.sum())
}

test "a wholly unexpected histogram is coded, and its shape doesn't spoil the usual one" {
  var rng = random.new(1)
  kind = each(0..5)
  usual = around(40, 12, 400, edit rng)
  strange = Histogram.of_counts(List.filled_by(300, bucket => match kind {
    0 => Int(bucket == 299)
    1 => Int(bucket == 0) * Int.max_value()
    2 => Int.max_value() / 300
    3 => (bucket % 2) << (bucket % 50)
    else => 1
  }))

  stream = usual[..200] + [strange] + usual[200..]
  bytes = encode(stream)
  expect decode(300, bytes) == stream
  expect bytes.size <= encode(usual).size + encode([strange]).size + 20
}

test "the fewest and the most buckets" {
  bucket_count = each(1, 2, 3, 65_535, 65_536)
  var ends = Histogram.new(bucket_count)
  ends.add(0, 3)
  ends.add(bucket_count - 1, 4)
  stream = [ends, Histogram.new(bucket_count), ends]
  expect decode(bucket_count, encode(stream)) == stream
}

test "no histograms take no bytes" {
  var encoder = Encoder.new(300)
  expect encoder.flush() == [] and decode(300, []) == []
}

test "another number of buckets is refused at both ends" {
  var encoder = Encoder.new(3)
  expect encoder.add(Histogram.new(4)) fails WrongBucketCount { expected: 3, found: 4 }
  expect encoder.flush() == []
  expect decode(4, encode([Histogram.new(3)])) fails :other_bucket_count(3)
}

test "every cut and every flipped bit is an error, and gives no histogram" {
  var rng = random.new(1)
  bytes = encode(around(40, 12, 5, edit rng))
  for size in 1..bytes.size { expect decode(300, bytes[..size]) fails :truncated }
  for bit in 0..8 * bytes.size {
    var damaged = copy bytes, decoder = Decoder.new(300), found = List<Histogram>()
    damaged[bit / 8] ^= u8(1) << (bit % 8)
    decoder.push(damaged)
    drain(edit decoder, edit found) catch _ {}
    expect found.is_empty()
    expect decoder.finish() fails _
  }
}

test "a damaged header is an error for a decoder of the size that it names, too" {
  var bytes = encode([Histogram.of_counts([0, 9, 0, 0])])
  bytes[2] ^= 1
  expect decode(4, bytes) fails :other_bucket_count(3)
  expect decode(3, bytes) fails :bad_checksum
}

test "after a failure, even a good frame is refused" {
  var frames = FrameWriter.new(3), decoder = Decoder.new(3)
  decoder.push(frames.wrap(List.filled(8, u8(0xff))))
  expect decoder.next() fails :malformed
  decoder.push(frames.wrap([0]))
  expect decoder.next() fails :malformed
}

// Only a checksum that's right lets bad bytes reach the range decoder.
fn expect_sound_or_malformed(bucket_count: BucketCount, payload: [u8]) {
  var frames = FrameWriter.new(bucket_count), decoder = Decoder.new(bucket_count)
  decoder.push(frames.wrap(payload))
  for _ in 0..100 {
    next = decoder.next() catch e {
      expect e == :malformed
      return
    }

    found = next else return
    expect found == Histogram.of_counts(found.counts())
  }
}

test "a forged payload gives sound histograms or an error" (size: u8, payload: List<u8>) {
  expect_sound_or_malformed(1 + Int(size), payload)
}

test "a payload with bytes to spare is refused" {
  bytes = encode([Histogram.of_counts([1, 2, 3])])
  var frames = FrameWriter.new(3)
  expect decode(3, frames.wrap(bytes[5..bytes.size - 4] + [0])) fails :malformed
}

test "a frame over the decoder's limit is refused" {
  var rng = random.new(1), decoder = Decoder.new(300, max_frame_size: 10)
  decoder.push(encode(around(40, 12, 20, edit rng)))
  expect decoder.next() fails :frame_too_large(_)
}

test "a frame over the decoder's limit isn't kept as the rest of it arrives" {
  var frames = FrameWriter.new(300), decoder = Decoder.new(300, max_frame_size: 10)
  for chunk in frames.wrap(List.filled(5000, u8(7))).chunks(100) {
    decoder.push(chunk)
    expect decoder.next() fails :frame_too_large(5000)
    expect not decoder.frames.has_unread_bytes()
  }
}

test "finishing before the last histogram is an error" {
  var decoder = Decoder.new(3)
  decoder.push(encode([Histogram.new(3), Histogram.new(3)]))
  expect decoder.next() == Histogram.new(3)
  expect decoder.finish() fails :more_histograms
}

// Uses every part of the format: more conditions than shapes, silence, and counts too large to
// code whole.
fn varied_stream() -> List<Histogram> {
  var rng = random.new(7), stream = around(40, 12, 40, edit rng)
  for condition in 0..9 { stream += around(20 + 30 * condition, 25, 3, edit rng) }
  for _ in 0..3 { stream.push(Histogram.new(300)) }
  for _ in 0..4 {
    var flood = Histogram.new(300)
    for bucket in [0, 150, 151, 299] { flood.add(bucket, 5_000_000_000 + rng.below(100_000)) }
    stream.push(flood)
  }

  stream + around(40, 12, 10, edit rng)
}

// If this fails, saved streams can't be read any more, and the format needs a new version.
test "a stream that was saved by each version reads back" {
  expect decode(300, version_1) == varied_stream()
  expect decode(300, version_2) == varied_stream()
  expect decode(300, version_3) == varied_stream()
}

test "the encoder still writes that stream" { expect encode(varied_stream()) == version_3 }

// It skips some seconds, and has three periods, and frames both short and long.
test "a timed stream that was saved reads back, and the encoder still writes it" {
  var encoder = TimedEncoder.new(300), decoder = TimedDecoder.new(300), bytes = List<u8>()
  decoder.push(timed_version_1)
  for at, histogram in varied_stream() {
    second = 1_800_000_030 + at + at / 5
    encoder.add(second, histogram)
    if at < 5 { bytes += encoder.flush() }
    expect decoder.next() == :histogram(second, histogram)
  }

  expect decoder.next() is none
  expect bytes + encoder.flush() == timed_version_1
}

// Random bytes seldom get far, so this starts from a real payload and gives it a good checksum.
test "a real payload that's been tampered with gives sound histograms or an error" (
  place: u16,
  replacement: List<u8>,
) {
  var payload = copy version_1[6..version_1.size - 4]
  for at, byte in replacement { payload[(Int(place) + at) % payload.size] = byte }
  expect_sound_or_malformed(300, payload)
}
