// Compares the package with the reference version of its format.

import random
import ../coding/frames { FrameWriter }
import ../coding/timed_frames { Period, TimedFrameWriter }
import ../delays { BucketCount, Decoder, Encoder, Histogram, TimedDecoder, TimedEncoder }
import ../demo/traffic { Condition }
import ./helpers/reading { feed, given, read_to_end }
import ./helpers/sending { timed_flushes }
import ./reference

// Checks that both write the same frames, and that the package reads them back.
fn expect_same_bytes(stream: [List<Int>], per_frame: Size) {
  size = stream[0].size
  var encoder = Encoder.new(size), decoder = Decoder.new(size)
  var model = reference.Model.new(size), frames = FrameWriter.new(size)
  for batch in stream.chunks(per_frame) {
    for counts in batch { encoder.add(Histogram.of_counts(counts)) }
    bytes = encoder.flush()
    expect bytes == frames.wrap(model.write(batch))
    decoder.push(bytes)
    for counts in batch { expect decoder.next()?.counts() == counts }
  }

  decoder.finish()
}

// Checks that both find the same histograms in a payload, and that both or neither refuse it.
fn expect_same_reading(size: BucketCount, payload: [u8]) {
  var model = reference.Model.new(size), expected = List<List<Int>>(), is_malformed = false
  model.read(payload, 30, edit expected) catch _ { is_malformed = true }

  var frames = FrameWriter.new(size), decoder = Decoder.new(size)
  decoder.push(frames.wrap(payload))
  for counts in expected { expect decoder.next()?.counts() == counts }
  if is_malformed {
    expect decoder.next() fails :malformed
  } else if expected.size < 30 {
    decoder.finish()
  }
}

// A stream that moves among more conditions than there are shapes, with counts of every size.
fn any_stream(edit rng: random.Rng) -> List<List<Int>> {
  size = 1 + rng.below(2 << rng.below(10))
  conditions = List.filled_by(10, _ => {
    scale = if rng.below(2) == 0 { 1 } else { 1 << rng.below(rng.below(54) + 1) }
    (rng.below(size), 1 + rng.below(size), rng.below(1 << rng.below(9)), scale)
  })

  var condition = 0
  List.filled_by(30, _ => {
    if rng.below(2) == 0 { condition = rng.below(10) }
    (start, width, draws, scale) = conditions[condition]
    var counts = List.filled(size, 0)
    for _ in 0..draws {
      counts[(start + rng.below(width)) % size] += scale + rng.below(scale)
    }

    counts
  })
}

test "simulated traffic gives the same bytes" {
  sample = traffic.sample(500, second => Condition.all[second / 50 % 5])
  expect_same_bytes(sample.histograms.map(one => one.counts()), each(1, 60))
}

test "generated streams give the same bytes" (seed: u32) {
  var rng = random.new(seed)
  expect_same_bytes(any_stream(edit rng), 1 + rng.below(8))
}

test "timed streams give the same bytes, and each flush is read at once" (seed: u32) {
  var rng = random.new(seed), second = rng.below(1 << rng.below(63))
  stream = any_stream(edit rng).map(counts => {
    second += 1 + rng.below(1 << rng.below(5))
    (second, counts)
  })

  size = stream[0].1.size
  period = [1, 2, 7, 60, 86_400][rng.below(5)]
  per_flush = 1 + rng.below(30)
  sent = stream.map(((at, counts)) => (at, Histogram.of_counts(counts)))
  var model = reference.Model.new(size), frames = TimedFrameWriter.new(size), start = -1
  var decoder = TimedDecoder.new(size)
  for at, flush in timed_flushes(sent, per_flush, period) {
    var bytes = List<u8>()
    for frame in stream[at * per_flush..].first_items(per_flush).chunks_by(one => one.0 / period) {
      if frame[0].0 / period * period != start {
        start = frame[0].0 / period * period
        frames.begin(Period { start, length: period })
        model = reference.Model.new(size)
      }

      frames.wrap(model.write_timed(period, frame), edit bytes)
    }

    expect flush == bytes
    expect feed(edit decoder, flush) == given(sent[at * per_flush..].first_items(per_flush))
  }
}

// Small histograms and small limits, so that many a frame is just within its limit or just over.
fn crowded_stream(edit rng: random.Rng) -> (List<List<Int>>, Int) {
  size = 1 + rng.below(6)
  bits = rng.below(1 << rng.below(6))
  stream = List.filled_by(40, _ => {
    most = 1 << rng.below(bits + 1)
    List.filled_by(size, _ => rng.below(most))
  })

  (stream, 1 + rng.below(8 << rng.below(6)))
}

fn over(size: Int, limit: Int) -> Size? {
  if size > limit { Size.of(size) } else { none }
}

test "a limit ends the same frames, and reports those that are over it" (seed: u32) {
  var rng = random.new(seed)
  (stream, limit) = crowded_stream(edit rng)
  size = stream[0].size
  var encoder = Encoder.new(size, limit), model = reference.Model.new(size)
  var frames = FrameWriter.new(size)
  for batch in stream.chunks(1 + rng.below(40)) {
    var bytes = List<u8>(), left = batch
    while not left.is_empty() {
      length = model.frame_length(left, limit)
      for at in 0..length {
        encoder.add(Histogram.of_counts(left[at]))
        expect encoder.frame_too_large == over(model.frame_size(left[..at + 1]), limit)
      }

      bytes += frames.wrap(model.write(left[..length]))
      left = left[length..]
    }

    expect encoder.flush() == bytes
  }
}

test "a limit ends the same timed frames, and reports those that are over it" (seed: u32) {
  var rng = random.new(seed), second = 0
  (untimed, limit) = crowded_stream(edit rng)
  stream = untimed.map(counts => {
    second += 1 + rng.below(1 << rng.below(3))
    (second, counts)
  })

  size = stream[0].1.size
  period = [1, 7, 60, 86_400][rng.below(4)]
  var encoder = TimedEncoder.new(size, period, limit)
  var model = reference.Model.new(size), frames = TimedFrameWriter.new(size), start = -1
  for batch in stream.chunks(1 + rng.below(40)) {
    var bytes = List<u8>()
    for run in batch.chunks_by(one => one.0 / period) {
      if run[0].0 / period * period != start {
        start = run[0].0 / period * period
        frames.begin(Period { start, length: period })
        model = reference.Model.new(size)
      }

      var left = run
      while not left.is_empty() {
        length = model.timed_frame_length(period, left, limit)
        for at in 0..length {
          encoder.add(left[at].0, Histogram.of_counts(left[at].1))
          frame_size = model.timed_frame_size(period, left[..at + 1])
          expect encoder.frame_too_large == over(frame_size, limit)
        }

        frames.wrap(model.write_timed(period, left[..length]), edit bytes)
        left = left[length..]
      }
    }

    expect encoder.flush() == bytes
  }
}

test "the encoder's limit reads every frame, or else the largest size that it reported does" (
  seed: u32,
) {
  var rng = random.new(seed)
  (stream, limit) = crowded_stream(edit rng)
  size = stream[0].size
  sent = List.filled_by(stream.size, at => (at, Histogram.of_counts(stream[at])))
  var encoder = Encoder.new(size, limit), bytes = List<u8>(), needed = limit
  var timed = TimedEncoder.new(size, 7, limit), timed_bytes = List<u8>(), timed_needed = limit
  for (second, histogram) in sent {
    encoder.add(histogram)
    timed.add(second, histogram)
    needed = max(needed, encoder.frame_too_large else limit)
    timed_needed = max(timed_needed, timed.frame_too_large else limit)
    if rng.below(10) == 0 {
      bytes += encoder.flush()
      timed_bytes += timed.flush()
    }
  }

  var decoder = Decoder.new(size, needed)
  decoder.push(bytes + encoder.flush())
  for (_, histogram) in sent { expect decoder.next() == histogram }
  expect read_to_end(TimedDecoder.new(size, timed_needed), timed_bytes + timed.flush())
    == given(sent)
}

test "counts on either side of each power of two give the same bytes" {
  stream = List.filled_by(4 * 62, at => [(1 << (at / 4)) + at % 4 - 1, at % 2, 0].list())
  expect_same_bytes(stream + stream.reversed().map(counts => counts.reversed()), 100)
}

test "any payload reads the same" (size: u8, payload: List<u8>) {
  expect_same_reading(1 + Int(size), payload)
}

test "a real payload that's been cut or tampered with reads the same" (seed: u32) {
  var rng = random.new(seed)
  stream = any_stream(edit rng)
  var model = reference.Model.new(stream[0].size)
  var payload = model.write(stream)
  place = rng.below(payload.size)
  if rng.below(2) == 0 { payload.truncate(place) } else { payload[place] = u8(rng.below(256)) }
  expect_same_reading(stream[0].size, payload)
}
