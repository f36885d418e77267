// Damages a timed stream, and checks just what can still be read, and which breaks are given.

import random
import ../coding/timed_frames { Period, TimedFrameWriter }
import ../delays { BucketCount, Histogram, Reading, TimedDecoder, TimedEncoder }
import ./helpers/damage { Damage, longest_wait }
import ./helpers/reading { broken, feed, given, read_timed, read_to_end }
import ./helpers/samples { Timed, bucket_count, timed_usual }
import ./helpers/sending { timed_flushes }

fn hour() -> List<List<u8>> { timed_flushes(timed_usual(0, 3600)) }

test "one long flush without its first byte loses only its first period" {
  expect read_timed(timed_flushes(timed_usual(0, 3600), 3600)[0][1..])
    == broken(:damage) + given(timed_usual(60, 3600))
}

test "a late reader begins at the next entry point" {
  flushes = hour()
  expected = broken(:damage) + given(timed_usual(120, 3600))
  expect read_timed(flushes[90..].join([])[1..]) == expected
  expect read_timed(flushes[120..].join([])) == expected
}

test "any flipped bit is reported within 160 bytes, and costs the rest of its period" {
  flushes = hour()
  var decoder = TimedDecoder.new(bucket_count), rest = flushes[70..].join([])
  expect feed(edit decoder, flushes[..70].join([])) == given(timed_usual(0, 70))
  rest[each(0..flushes[70].size)] ^= u8(1) << each(0..8)
  expect feed(edit decoder, rest[..160]) == broken(:damage)
  expect read_to_end(decoder, rest[160..]) == given(timed_usual(120, 3600))
}

test "a period's last flush that's lost is a break" {
  flushes = hour()
  expect read_timed((flushes[..119] + flushes[120..]).join([]))
    == given(timed_usual(0, 119)) + broken(:damage) + given(timed_usual(120, 3600))
}

test "a whole period that's lost or repeated is a break" {
  flushes = hour()
  expect read_timed((flushes[..60] + flushes[120..]).join([]))
    == given(timed_usual(0, 60)) + broken(:damage) + given(timed_usual(120, 3600))
  expect read_timed((flushes[..120] + flushes[60..]).join([]))
    == given(timed_usual(0, 120)) + broken(:damage) + given(timed_usual(60, 3600))
}

// The other tests compare the reader with a slow one, `expected`, which knows every frame that was
// sent and just looks for each of those in the bytes that arrive. It shares no code with the
// reader, since one slip would then change both.

// The reader's number of buckets.
const own_size = 100
const period = 4

// Only a wide histogram's frame is over this.
const limit = 60

data Frame { bytes: List<u8>, sent: List<Timed>, is_entry: Bool, is_first: Bool, is_wide: Bool }

fn histogram_of(width: Size, edit rng: random.Rng, size: BucketCount = own_size) -> Histogram {
  var histogram = Histogram.new(size)
  for bucket in 0..width { histogram.add(bucket, 1 + rng.below(10_000)) }
  histogram
}

// Returns one encoder's frames, each of which is a flush. Its first histogram has a total of its
// own, so that no two encoders write the same bytes.
fn run(
  id: Size,
  frame_count: Size,
  edit rng: random.Rng,
  size: BucketCount = own_size,
) -> List<Frame> {
  var encoder = TimedEncoder.new(size, period), second = rng.below(20)
  List.filled_by(frame_count, at => {
    is_entry = encoder.last_second.map(last => last / period) != second / period
    is_wide = rng.below(5) == 0
    width = if is_wide { 50 + rng.below(50) } else { rng.below(3) }
    var histogram = histogram_of(width, edit rng, size)
    if at == 0 { histogram.add(99, id << 20) }
    var sent: List<Timed> = [(second, histogram)]
    if second % period < period - 1 and rng.below(3) == 0 {
      second += 1
      sent.push((second, histogram_of(1, edit rng, size)))
    }

    for (added, one) in sent { encoder.add(added, one) }
    second += 1 + rng.below(1 + rng.below(6))
    Frame { bytes: encoder.flush(), sent, is_entry, is_first: at == 0, is_wide }
  })
}

// Returns what should be read from `bytes`, but with 0 as the size of each frame that's too large.
fn expected(frames: [Frame], bytes: [u8], is_limited: Bool, first_second: Int) -> List<Reading> {
  var all = List<Reading>(), at = 0, last: Int? = none
  while at < bytes.size {
    index = frames.find_where(frame => bytes[at..].starts_with(frame.bytes)) else frames.size
    follows = index < frames.size and last == index - 1 and not frames[index].is_first
    if not follows and frames.get(index)?.is_entry != true {
      all += broken(:damage)
      (at, last) = (at + 1, none)
      continue
    }

    frame = frames[index]
    if not frame.is_first and not follows { all += broken(:damage) }
    size = frame.sent[0].1.bucket_count
    if size != own_size {
      all += broken(:other_bucket_count(size))
      (at, last) = (at + frame.bytes.size, none)
      continue
    }

    if frame.is_first and at > 0 { all += broken(:restart) }
    is_refused = is_limited and frame.is_wide
    all += if is_refused { broken(:too_large(0)) } else { given(frame.sent) }
    (at, last) = (at + frame.bytes.size, if is_refused { none } else { index })
  }

  var reported = List<Reading>()
  for reading in all {
    is_left_out = match reading {
      :histogram(second, _) => second < first_second
      :broken(:too_large(_)) => false
      :broken(:other_bucket_count(_)) => {
        reported.last_where(
          earlier => earlier is :histogram(_, _) | :broken(:other_bucket_count(_))
        ) is some(:broken(_))
      }
      :broken(_) => reported.last() is some(:broken(_))
    }

    if not is_left_out { reported.push(reading) }
  }

  reported
}

fn expect_damage_is_read_past(frames: [Frame], damage: Damage, edit rng: random.Rng) {
  bytes = frames.flat_map(frame => frame.bytes)
  for _ in 0..20 {
    damaged = damage.apply(bytes, rng.below(bytes.size))
    for size in [damaged.size, rng.below(damaged.size)] {
      expect read_to_end(TimedDecoder.new(own_size), damaged[..size], 1 + rng.below(200))
        == expected(frames, damaged[..size], false, 0)
    }
  }
}

test "any damage costs only the rest of its period, and is one break" (seed: u32, damage: Damage) {
  var rng = random.new(seed)
  expect_damage_is_read_past(run(1, 4, edit rng) + run(2, 2, edit rng), damage, edit rng)
}

// Returns some stretches of 20 frames, in any order.
fn any_stretches(frames: [Frame], edit rng: random.Rng) -> List<u8> {
  var bytes = List<u8>()
  for _ in 0..1 + rng.below(5) {
    for frame in frames[rng.below(20)..].first_items(rng.below(12)) { bytes += frame.bytes }
  }

  bytes
}

fn expect_same_readings(frames: [Frame], bytes: [u8], is_limited: Bool, edit rng: random.Rng) {
  first_second = each(0, rng.below(40))
  decoder = TimedDecoder.new(own_size, if is_limited { limit } else { 1 << 40 }, first_second)
  found = read_to_end(decoder, bytes, 1 + rng.below(200)).map(reading => {
    if reading is :broken(:too_large(_)) { Reading.broken(:too_large(0)) } else { reading }
  })

  expect found == expected(frames, bytes, is_limited, first_second)
}

test "frames that are lost, repeated, moved or too large give the right breaks" (
  seed: u32,
  is_limited: Bool,
) {
  var rng = random.new(seed)
  frames = run(1, 10, edit rng) + run(2, 10, edit rng)
  expect_same_readings(frames, any_stretches(frames, edit rng), is_limited, edit rng)
}

// Returns five encoders' frames. About half are for the reader's number of buckets.
fn mixed_runs(frame_count: Size, edit rng: random.Rng) -> List<Frame> {
  List
    .filled_by(5, at => {
      run(1 + at, frame_count, edit rng, own_size + [0, 0, 1, 2][rng.below(4)])
    })
    .join([])
}

test "parts for other numbers of buckets cost no histogram, and are never passed in silence" (
  seed: u32,
) {
  var rng = random.new(seed), decoder = TimedDecoder.new(own_size), is_named = false
  for frame in mixed_runs(4, edit rng) {
    found = feed(edit decoder, frame.bytes, 1 + rng.below(200))
    if frame.sent[0].1.bucket_count == own_size {
      expect found.filter(reading => reading != :broken(:restart)) == given(frame.sent)
      is_named = false
    } else {
      is_named = is_named or found.any(reading => reading is :broken(:other_bucket_count(_)))
      expect is_named and found.all(reading => reading is :broken(_))
    }
  }
}

test "other numbers of buckets give the right breaks among those of every other kind" (
  seed: u32,
  is_limited: Bool,
) {
  var rng = random.new(seed)
  frames = mixed_runs(4, edit rng)
  for bytes in [frames.flat_map(frame => frame.bytes), any_stretches(frames, edit rng)] {
    expect_same_readings(frames, bytes, is_limited, edit rng)
  }
}

test "a damaged entry point never names a number of buckets" (seed: u32, damage: Damage) {
  var rng = random.new(seed)
  expect_damage_is_read_past(mixed_runs(1, edit rng), damage, edit rng)
}

// Checks that a live reader gets the frames before the first damaged one, and then a break in time.
fn expect_told(frames: [Frame], arrived: [u8]) {
  var start = 0, before = List<Reading>()
  for frame in frames {
    if not arrived[start..].starts_with(frame.bytes) {
      var decoder = TimedDecoder.new(own_size)
      found = feed(edit decoder, arrived[..start + max(frame.bytes.size, longest_wait)])
      expect found.first_items(before.size + 1) == before + broken(:damage)
      return
    }

    start += frame.bytes.size
    before += given(frame.sent)
  }
}

// No marker follows the frames, since that would end any wait.
test "a live reader is told of any damage in time" (seed: u32, damage: Damage) {
  var rng = random.new(seed)
  frames = run(1, 3, edit rng)
  bytes = frames.flat_map(frame => frame.bytes)
  for at in 0..bytes.size {
    expect_told(frames, damage.apply(bytes, at) + List.filled(300, u8(1)))
  }
}

test "a live reader is told in time of a lost frame, however long the next one is" (seed: u32) {
  var rng = random.new(seed)
  frames = run(1, 8, edit rng)
  for lost in 0..frames.size {
    arrived = (frames[..lost] + frames[lost + 1..]).flat_map(frame => frame.bytes)
    expect_told(frames, arrived + List.filled(300, u8(1)))
  }
}

test "a forged payload gives sound histograms in its own period, and spoils no other" (
  payload: List<u8>,
) {
  var rng = random.new(1), writer = TimedFrameWriter.new(own_size), bytes = List<u8>()
  writer.begin(Period { start: 120, length: 60 })
  writer.wrap(payload, edit bytes)
  sent: List<Timed> = [(7, histogram_of(30, edit rng))]
  found = read_to_end(TimedDecoder.new(own_size), bytes + timed_flushes(sent)[0])
  expect found[found.size - 2] is :broken(_) and found.last_items(1) == given(sent)
  for reading in found[..found.size - 2] {
    :histogram(second, histogram) = reading else panic("a second break")
    expect 120 <= second < 180 and histogram == Histogram.of_counts(histogram.counts())
  }
}
