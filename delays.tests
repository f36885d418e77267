// Sends undamaged plain streams.

import random
import ./coding/frames { FrameWriter }
import ./tests/helpers/reading { decode, drain, trickle }
import ./tests/helpers/samples { around, steady, wide }
import ./tests/helpers/sending { encode, plain_flushes }

type Step = count(u16, u32) | send | send_again | flush | deliver(u8)

test "histograms come back exactly, however they're flushed and delivered" (
  size: u8,
  steps: List<Step>,
) {
  bucket_count = 1 + 2 * Int(size)
  var encoder = Encoder.new(bucket_count), decoder = Decoder.new(bucket_count)
  var counts = List.filled(bucket_count, 0), wire = List<u8>()
  var sent = List<List<Int>>(), found = List<Histogram>(), flushed = 0
  for step in steps + [:send, :flush] {
    match step {
      :count(place, requests) => counts[Int(place) % bucket_count] += requests
      :send | :send_again => {
        encoder.add(Histogram.of_counts(counts))
        sent.push(counts)
        if step is :send { counts.fill(0) }
      }
      :flush => {
        wire += encoder.flush()
        flushed = sent.size
      }
      :deliver(limit) => {
        chunk = copy wire.first_items(limit)
        wire.remove_range(0, chunk.size)
        decoder.push(chunk)
        drain(edit decoder, edit found)
        if wire.is_empty() { expect found.size == flushed }
      }
    }
  }

  decoder.push(wire)
  drain(edit decoder, edit found)
  decoder.finish()
  expect found.map(one => one.counts()) == sent
  expect found.map(one => one.total) == sent.map(one => one.sum())
}

test "a wholly unexpected histogram is coded, and its shape doesn't spoil the usual one" {
  var rng = random.new(1)
  kind = each(0..5)
  usual = around(40, 12, 400, edit rng)
  strange = Histogram.of_counts(List.filled_by(300, bucket => match kind {
    0 => Int(bucket == 299)
    1 => Int(bucket == 0) * Int.max_value()
    2 => Int.max_value() / 300
    3 => (bucket % 2) << (bucket % 50)
    else => 1
  }))

  stream = usual[..200] + [strange] + usual[200..]
  bytes = encode(stream)
  expect decode(300, bytes) == stream
  expect bytes.size <= encode(usual).size + encode([strange]).size + 20
}

test "the fewest and the most buckets" {
  bucket_count = each(1, 2, 3, 65_535, 65_536)
  var ends = Histogram.new(bucket_count)
  ends.add(0, 3)
  ends.add(bucket_count - 1, 4)
  stream = [ends, Histogram.new(bucket_count), ends]
  expect decode(bucket_count, encode(stream)) == stream
}

test "no histograms take no bytes" {
  var encoder = Encoder.new(300)
  expect encoder.flush() == [] and decode(300, []) == []
}

test "another number of buckets is refused at both ends" {
  var encoder = Encoder.new(3)
  expect encoder.add(Histogram.new(4)) fails WrongBucketCount { expected: 3, found: 4 }
  expect encoder.flush() == []
  expect decode(4, encode([Histogram.new(3)])) fails :other_bucket_count(3)
}

test "finishing before the last histogram is an error" {
  var decoder = Decoder.new(3)
  decoder.push(encode([Histogram.new(3), Histogram.new(3)]))
  expect decoder.next() == Histogram.new(3)
  expect decoder.finish() fails :more_histograms
}

test "a long frame that arrives slowly reads back, and takes at most 473 bytes" {
  sent = steady(10) + [wide()] + steady(100)
  flushes = plain_flushes(sent)
  expect flushes[10].size <= 473

  var decoder = Decoder.new(samples.bucket_count)
  expect trickle(edit decoder, flushes.join([])) == (sent, none)
  decoder.finish()
}

test "an hour of the steady stream takes at most 21,614 bytes" {
  expect plain_flushes(steady(3600)).sum(flush => flush.size) <= 21_614
}

// This looks inside the decoder, so it can't be with the others in tests/limits.tests.
test "a frame over the decoder's limit isn't kept as the rest of it arrives" {
  var frames = FrameWriter.new(300), decoder = Decoder.new(300, max_frame_size: 10)
  for chunk in frames.wrap(List.filled(5000, u8(7))).chunks(100) {
    decoder.push(chunk)
    expect decoder.next() fails :frame_too_large(5000)
    expect decoder.frames.backlog.is_all_read()
  }
}
