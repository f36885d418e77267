// Frame limits, in the encoders and the decoders of both kinds of stream.

import crc
import random
import ../coding/frames { FrameReader }
import ../delays {
  BadSecond, Decoder, Encoder, FrameLimit, Histogram, TimedDecoder, TimedEncoder, WrongBucketCount,
}
import ./helpers/reading { broken, decode, feed, given, read_to_end, trickle }
import ./helpers/samples {
  Timed, around, bucket_count, large, t, timed, timed_usual, usual, usual_at, wide,
}
import ./helpers/sending { encode, encode_timed, flush_batches, plain_flushes, timed_flushes }

fn sample() -> List<Histogram> { usual(0, 600) }

// Returns how many histograms each frame has, and its size.
fn frames_in(bytes: [u8]) -> List<(Int, Int)> {
  var frames = FrameReader.new(bucket_count, 1 << 30), decoder = Decoder.new(bucket_count)
  var found = List<(Int, Int)>()
  for byte in bytes {
    frames.push([byte])
    decoder.push([byte])
    var count = 0
    while decoder.next() is not none { count += 1 }
    if frames.next() is some(payload) { found.push((count, payload.size)) }
  }

  decoder.finish()
  found
}

test "a frame that's exactly at the limit is within it" {
  expect frames_in(encode(sample())) == [(600, 991)]
  expect encode(sample(), 991) == encode(sample())
  expect frames_in(encode(sample(), 990)) == [(599, 990), (1, 3)]
}

test "a decoder's limit counts the same bytes" {
  limit: Size = 200
  bytes = encode(sample(), limit)
  expect frames_in(bytes) == [(109, 199), (122, 199), (123, 200), (123, 200), (123, 200)]

  var same = Decoder.new(bucket_count, limit), lower = Decoder.new(bucket_count, limit - 1)
  same.push(bytes)
  for histogram in sample() { expect same.next() == histogram }
  same.finish()
  lower.push(bytes)
  for histogram in usual(0, 231) { expect lower.next() == histogram }
  expect lower.next() fails :frame_too_large(200)
}

test "a frame over the decoder's limit is refused" {
  var rng = random.new(1), decoder = Decoder.new(300, max_frame_size: 10)
  decoder.push(encode(around(40, 12, 20, edit rng)))
  expect decoder.next() fails :frame_too_large(_)
}

test "a frame that's too large is refused within 160 bytes, with the least limit that reads it" {
  flush = plain_flushes([wide()])[0]
  var strict = Decoder.new(bucket_count, max_frame_size: 100)
  (_, some(:frame_too_large(size))) = trickle(edit strict, flush[..160]) else panic("not refused")

  var enough = Decoder.new(bucket_count, max_frame_size: Int(size))
  var too_low = Decoder.new(bucket_count, max_frame_size: Int(size) - 1)
  expect trickle(edit enough, flush) == ([wide()], none)
  expect trickle(edit too_low, flush[..160]) == ([], :frame_too_large(size))
}

test "a flush gives all the frames since the last one" {
  sent = sample()
  flushes = flush_batches([sent[..300], sent[300..], sent[..0]], 100)
  first = [49, 60, 60, 61, 61, 9].list()
  expect frames_in(flushes[0]).map(frame => frame.0) == first
  expect frames_in(flushes.join([])).map(frame => frame.0) == first + [61, 61, 61, 61, 56]
  expect flushes[2] == []
}

test "a limit that no frame reaches changes nothing" {
  sent = sample()
  expect plain_flushes(sent, limit: 100) == plain_flushes(sent)
  expect encode(sent, 1 << 56) == encode(sent)
}

test "a histogram that's over the limit by itself has a frame of its own" {
  sent = usual(0, 10) + [wide()] + usual(0, 10)
  expect encode(sent, 100) == flush_batches([sent[..10], sent[10..11], sent[11..]]).join([])
  expect encode(sent[10..], 100) == flush_batches([sent[10..11], sent[11..]]).join([])
  expect encode(sent, 1) == plain_flushes(sent).join([])
}

test "a histogram that's refused doesn't end a frame" {
  var encoder = Encoder.new(bucket_count, 100)
  for histogram in sample() {
    encoder.add(histogram)
    expect encoder.add(Histogram.new(401)) fails WrongBucketCount { expected: 400, found: 401 }
  }

  expect encoder.flush() == encode(sample(), 100)
}

fn three_minutes() -> List<Timed> { timed_usual(0, 180) }

// Returns the first second of each frame, less t, and where the frame's bytes end.
fn timed_frames_in(bytes: [u8]) -> List<(Int, Int)> {
  var decoder = TimedDecoder.new(bucket_count), found = List<(Int, Int)>()
  for at, byte in bytes {
    if feed(edit decoder, [byte]).first() is some(:histogram(second, _)) {
      found.push((second - t, at + 1))
    }
  }

  found
}

test "a timed frame ends at its limit or its period's end, and no entry point is added" {
  bytes = encode_timed(three_minutes(), 30)
  expect timed_frames_in(bytes).map(frame => frame.0)
    == [0, 9, 24, 40, 57, 60, 69, 84, 100, 117, 120, 129, 144, 160, 177]
  expect read_to_end(TimedDecoder.new(bucket_count, 30), bytes) == given(three_minutes())
  expect bytes.count(byte => byte == 0xff) == 3
}

test "a frame that's too large is named by the least limit that reads it" {
  var sent = timed_usual(0, 3600)
  sent[10].1 = wide()
  bytes = timed_flushes(sent).join([])
  found = read_to_end(TimedDecoder.new(bucket_count, 100), bytes)
  :broken(:too_large(size)) = found[10] else panic("not refused")
  expect found == given(sent[..10]) + broken(:too_large(size)) + given(sent[60..])
  expect read_to_end(TimedDecoder.new(bucket_count, size - 1), bytes) == found
  expect read_to_end(TimedDecoder.new(bucket_count, size), bytes) == given(sent)
}

test "damage to a frame that a limit began costs the rest of its period" {
  sent = three_minutes()
  var bytes = encode_timed(sent, 30)
  found = timed_frames_in(bytes)
  expect found[7].0 == 84
  bytes[each(found[6].1..found[7].1)] ^= u8(1) << each(0..8)
  expect read_to_end(TimedDecoder.new(bucket_count, 30), bytes)
    == given(sent[..84]) + broken(:damage) + given(sent[120..])
}

test "the bytes that each kind of encoder writes under a limit" {
  plain = encode(sample(), 200)
  expect plain.size == 1052 and crc.crc32(0, plain) == 0xfdda_1639
  expect decode(bucket_count, plain) == sample()
  var decoder = Decoder.new(bucket_count, 200)
  expect trickle(edit decoder, plain) == (sample(), none)

  bytes = timed_flushes(three_minutes(), 180, period: 7, limit: 12)[0]
  expect bytes.size == 1621 and crc.crc32(0, bytes) == 0x72af_a9f6
  expect read_to_end(TimedDecoder.new(bucket_count, 12), bytes, each(1, bytes.size))
    == given(three_minutes())
}

test "a second or a histogram that's refused doesn't end a timed frame" {
  var encoder = TimedEncoder.new(bucket_count, period: 60, max_frame_size: 30)
  for (second, histogram) in three_minutes() {
    encoder.add(second, histogram)
    expect encoder.add(second, histogram) fails BadSecond.not_after_last(second)
    expect encoder.add(second + 1, Histogram.new(401)) fails WrongBucketCount {
      expected: 400,
      found: 401,
    }
  }

  expect encoder.flush() == encode_timed(three_minutes(), 30)
}

test "under the least limit, each timed histogram has a frame of its own" {
  expect encode_timed(three_minutes(), 1) == timed_flushes(three_minutes()).join([])
}

fn with_large() -> List<Histogram> { sample()[..10] + [large()] + sample()[10..] }

// Returns the bytes, and the place and size of each histogram whose frame is reported.
fn reports_of(
  sent: [Histogram],
  limit: FrameLimit?,
  per_flush: Size = 1000,
) -> (List<u8>, List<(Int, Int)>) {
  var encoder = Encoder.new(bucket_count, limit), bytes = List<u8>(), reports = List<(Int, Int)>()
  for at, histogram in sent {
    encoder.add(histogram)
    if encoder.frame_too_large is some(size) { reports.push((at, size)) }
    if (at + 1) % per_flush == 0 { bytes += encoder.flush() }
  }

  (bytes + encoder.flush(), reports)
}

fn timed_reports_of(sent: [Timed], limit: FrameLimit?) -> (List<u8>, List<(Int, Int)>) {
  var encoder = TimedEncoder.new(bucket_count, max_frame_size: limit), reports = List<(Int, Int)>()
  for (second, histogram) in sent {
    encoder.add(second, histogram)
    if encoder.frame_too_large is some(size) { reports.push((second, size)) }
  }

  (encoder.flush(), reports)
}

fn expect_all_read(bytes: [u8], limit: Size, sent: [Histogram]) {
  var decoder = Decoder.new(bucket_count, limit)
  decoder.push(bytes)
  for histogram in sent { expect decoder.next() == histogram }
  decoder.finish()
}

test "only the add whose frame is over the limit reports one" {
  expect reports_of(with_large(), each(FrameLimit(1000), 1053), each(1, 1000)).1 == [(10, 1054)]
  expect frames_in(reports_of(with_large(), 1000).0) == [(10, 30), (1, 1054), (590, 969)]
}

test "histograms that are over the limit one after another are each reported" {
  sent = [large(), large(), usual_at(0)]
  (bytes, reports) = reports_of(sent, 500)
  expect reports == [(0, 1054), (1, 830)]
  expect frames_in(bytes) == [(1, 1054), (1, 830), (1, 10)]
  expect reports_of(sent, 1000).1 == [(0, 1054)]
}

test "no frame is reported with no limit, or with the limit that was named" {
  expect reports_of(with_large(), none).1 == []
  expect timed_reports_of(timed(with_large()), none).1 == []

  (bytes, reports) = reports_of(with_large(), 1054)
  expect reports == []
  expect_all_read(bytes, 1054, with_large())

  (timed_bytes, timed_reports) = timed_reports_of(timed(with_large()), 1062)
  expect timed_reports == []
  expect read_to_end(TimedDecoder.new(bucket_count, 1062), timed_bytes)
    == given(timed(with_large()))
}

test "a timed encoder reports the size that its reader refuses" {
  sent = timed(with_large())
  (bytes, reports) = timed_reports_of(sent, 1000)
  expect reports == [(t + 10, 1062)]
  expect read_to_end(TimedDecoder.new(bucket_count, 1000), bytes)
    == given(sent[..10]) + broken(:too_large(1062)) + given(sent[60..])
}

test "a histogram that begins a period is reported too" {
  var sent = three_minutes()
  sent[60].1 = large()
  expect timed_reports_of(sent, 1000).1 == [(t + 60, 1059)]
}

test "a report lasts until the next add that succeeds" {
  var plain = Encoder.new(bucket_count, 100), encoder = TimedEncoder.new(bucket_count, 60, 100)
  plain.add(large())
  encoder.add(t, large())
  reports = [plain.frame_too_large, encoder.frame_too_large]
  expect reports.all(report => report is not none)
  _ = plain.flush() + encoder.flush()
  expect plain.add(Histogram.new(401)) fails _
  expect encoder.add(t, large()) fails _
  expect [plain.frame_too_large, encoder.frame_too_large] == reports
}

test "the largest limit reads everything, and no frame is reported" {
  limit: FrameLimit = 1 << 56
  (bytes, reports) = reports_of(sample(), limit)
  expect reports == []
  expect_all_read(bytes, limit, sample())

  (timed_bytes, timed_reports) = timed_reports_of(timed(sample()), limit)
  expect timed_reports == []
  expect read_to_end(TimedDecoder.new(bucket_count, limit), timed_bytes) == given(timed(sample()))
}

test "the ranges of limits are those that README.md gives" {
  ends = [-1, 0, 1, 1 << 56, (1 << 56) + 1, Int.max_value()]
  expect ends.filter(limit => FrameLimit.of(limit) is not none) == [1, 1 << 56]

  var decoder = Decoder.new(bucket_count, 0)
  decoder.push(encode(sample()))
  expect decoder.next() fails :frame_too_large(991)
  expect read_to_end(TimedDecoder.new(bucket_count, 0), encode_timed(timed_usual(0, 1), 1))
    is [:broken(:too_large(_))]
}
