// Sends timed streams: their seconds, where a reader begins, restarts and changes of buckets.

import ../delays {
  BadSecond, BucketCount, Decoder, Encoder, Histogram, Reading, TimedDecoder, TimedEncoder,
  WrongBucketCount,
}
import ./helpers/reading { broken, feed, given, read_timed, read_to_end }
import ./helpers/samples { bucket_count, large, t, timed_usual, usual, usual_at, wide }
import ./helpers/sending { encode, encode_timed, timed_flushes }

test "the hour reads back a byte at a time, whether it's flushed each second or once" {
  var decoder = TimedDecoder.new(bucket_count)
  bytes = timed_flushes(timed_usual(0, 3600), each(1, 3600)).join([])
  expect feed(edit decoder, bytes, 1) == given(timed_usual(0, 3600))
  expect read_to_end(decoder, []) == []
}

test "seconds may be skipped, but have to rise" {
  var encoder = TimedEncoder.new(bucket_count)
  sent = timed_usual(0, 1) + [(t + 1, Histogram.new(bucket_count))] + timed_usual(500, 501)
  expect encoder.add(-1, wide()) fails BadSecond.negative(-1)
  for (second, histogram) in sent { encoder.add(second, histogram) }
  expect encoder.add(t + 500, wide()) fails BadSecond.not_after_last(t + 500)
  expect encoder.add(t + 2, wide()) fails BadSecond.not_after_last(t + 500)
  expect encoder.add(-1, wide()) fails BadSecond.negative(-1)
  expect encoder.add(t + 600, Histogram.new(3)) fails WrongBucketCount { expected: 400, found: 3 }
  encoder.add(Int.max_value(), wide())
  expect read_timed(encoder.flush()) == given(sent + [(Int.max_value(), wide())])
  expect encoder.flush() == []
}

test "after a second that's too far ahead, only a new encoder takes the right ones" {
  var encoder = TimedEncoder.new(bucket_count)
  sent = timed_usual(0, 1) + [(t * 1000, usual_at(1))]
  for (second, histogram) in sent { encoder.add(second, histogram) }
  expect encoder.add(t + 2, usual_at(2)) fails BadSecond.not_after_last(t * 1000)
  expect read_timed(encoder.flush() + encode_timed(timed_usual(2, 3)), each(1, 1 << 30))
    == given(sent) + broken(:restart) + given(timed_usual(2, 3))
}

test "whole frames that are lost just before a restart give no break of their own" {
  flushes = timed_flushes(timed_usual(0, 120))[..90] + timed_flushes(timed_usual(120, 150), 1, 7)
  expect read_timed(flushes.join([]), each(1, 1 << 30))
    == given(timed_usual(0, 90)) + broken(:restart) + given(timed_usual(120, 150))
}

test "a new encoder's output is a restart after a whole frame, and damage after a torn one" {
  before = timed_flushes(timed_usual(0, 10) + [(t + 10, wide())])
  after = timed_flushes(timed_usual(15, 21), 6)[0]
  expect read_timed(before[..10].join([]) + after)
    == given(timed_usual(0, 10)) + broken(:restart) + given(timed_usual(15, 21))
  expect read_timed(concat([before[..10].join([]), before[10][..100], after]))
    == given(timed_usual(0, 10)) + broken(:damage) + given(timed_usual(15, 21))
}

test "a reader leaves out the seconds before the first that's wanted, and still reports breaks" {
  var flushes = timed_flushes(timed_usual(0, 3600))
  late = TimedDecoder.new(bucket_count, first_second: t + 3570)
  expect read_to_end(late, flushes.join([])) == given(timed_usual(3570, 3600))
  flushes[70][each(0..flushes[70].size)] ^= u8(1) << each(0..8)
  expect read_to_end(late, flushes.join([])) == broken(:damage) + given(timed_usual(3570, 3600))
}

test "the first second that's wanted may be any at all" {
  first_second =
    each(Int.min_value(), -1, t, t + 59, t + 60, t + 61, t + 179, t + 180, Int.max_value())
  sent = timed_usual(0, 180) + [(Int.max_value(), wide())]
  decoder = TimedDecoder.new(bucket_count, first_second: first_second)
  expect read_to_end(decoder, timed_flushes(sent, each(1, 50)).join([]))
    == given(sent.filter(((second, _)) => second >= first_second))
}

test "histograms that are left out don't part one break from the next" {
  runs = [timed_usual(0, 5), timed_usual(10, 70), timed_usual(0, 5), timed_usual(62, 67)]
  decoder = TimedDecoder.new(bucket_count, first_second: t + 65)
  expect read_to_end(decoder, runs.flat_map(run => timed_flushes(run).join([])))
    == broken(:restart) + given(timed_usual(65, 70)) + broken(:restart) + given(timed_usual(65, 67))
}

test "a plain decoder refuses a timed stream, and a plain stream is damage to a timed reader" {
  var decoder = Decoder.new(bucket_count), encoder = Encoder.new(bucket_count)
  decoder.push(timed_flushes(timed_usual(0, 1))[0])
  expect decoder.next() fails :not_a_stream
  encoder.add(wide())
  expect read_timed(encoder.flush()) == broken(:damage)
}

test "a timed reader reads on after a plain stream" {
  bytes = encode(usual(0, 60)) + timed_flushes(timed_usual(60, 120)).join([])
  expect read_timed(bytes, each(1, 1 << 30)) == broken(:damage) + given(timed_usual(60, 120))
}

test "an entry point for another number of buckets costs the rest of a period that it's inside" {
  var decoder = TimedDecoder.new(bucket_count)
  flushes = timed_flushes(timed_usual(0, 61))
  expect feed(edit decoder, flushes[0]) == given(timed_usual(0, 1))
  expect feed(edit decoder, timed_flushes([(t, Histogram.new(3))])[0]) == part_for(3)
  expect read_to_end(decoder, flushes[1..].join([])) == given(timed_usual(60, 61))
}

// A server restarted with 500 buckets, and then went back to 400.
fn changed_file() -> List<u8> {
  [timed_usual(0, 120), timed_usual(120, 180, 500), timed_usual(180, 240)].flat_map(
    run => timed_flushes(run).join([])
  )
}

fn part_for(size: BucketCount) -> List<Reading> { broken(:other_bucket_count(size)) }

test "each reader gets its own parts of a file whose number of buckets changes" {
  (bytes, chunk_size) = (changed_file(), each(1, 1 << 30))
  expect read_to_end(TimedDecoder.new(400), bytes, chunk_size)
    == given(timed_usual(0, 120)) + part_for(500) + given(timed_usual(180, 240))
  expect read_to_end(TimedDecoder.new(500), bytes, chunk_size)
    == part_for(400) + given(timed_usual(120, 180, 500)) + part_for(400)
  expect read_to_end(TimedDecoder.new(401), bytes, chunk_size) == part_for(400)
}

test "another number of buckets is named before the first second that's wanted, and after damage" {
  bytes = changed_file()
  expect read_to_end(TimedDecoder.new(400, first_second: t + 200), bytes)
    == part_for(500) + given(timed_usual(200, 240))
  expect read_to_end(TimedDecoder.new(500), bytes[1..])
    == broken(:damage) + part_for(400) + given(timed_usual(120, 180, 500)) + part_for(400)
}

test "of two other numbers of buckets between histograms, only the first is named" {
  runs = [timed_usual(0, 60), timed_usual(60, 120, 500), timed_usual(120, 180, 401)]
  flushes = runs.flat_map(run => timed_flushes(run)) + timed_flushes(timed_usual(180, 240), 1, 7)
  expect read_timed(flushes.join([]), each(1, 1 << 30))
    == given(timed_usual(0, 60)) + part_for(500) + given(timed_usual(180, 240))
}

test "a frame that's too large is named after another number of buckets, from any first second" {
  var later = timed_usual(60, 180)
  later[0].1 = large()
  bytes = (timed_flushes(timed_usual(0, 60, 500)) + timed_flushes(later)).join([])
  (first_second, from) = each((0, 120), (t + 150, 150))
  expect read_to_end(TimedDecoder.new(400, 1000, first_second), bytes, each(1, 1 << 30))
    == part_for(500) + broken(:too_large(1059)) + given(timed_usual(from, 180))
}

test "a torn last frame is only damage once no more will come, and later bytes are ignored" {
  var decoder = TimedDecoder.new(bucket_count)
  flushes = timed_flushes(timed_usual(0, 2))
  expect feed(edit decoder, flushes[0] + flushes[1][..3]) == given(timed_usual(0, 1))
  decoder.end_input()
  expect feed(edit decoder, flushes[1][3..] + flushes[0]) == broken(:damage)
}

test "no bytes are an empty stream" { expect read_timed([]) == [] }
