// Damages a plain stream, and checks just what can still be read, and how soon the reader is told.

import random
import system
import ../coding/frames { FrameWriter }
import ../delays { BucketCount, Decoder, Encoder, Histogram }
import ./helpers/damage { Damage, longest_wait }
import ./helpers/reading { decode, drain, trickle }
import ./helpers/samples { around, bucket_count, steady, wide }
import ./helpers/sending { encode, plain_flushes }

test "every cut and every flipped bit is an error, and gives no histogram" {
  var rng = random.new(1)
  bytes = encode(around(40, 12, 5, edit rng))
  for size in 1..bytes.size { expect decode(300, bytes[..size]) fails :truncated }
  for bit in 0..8 * bytes.size {
    var damaged = copy bytes, decoder = Decoder.new(300), found = List<Histogram>()
    damaged[bit / 8] ^= u8(1) << (bit % 8)
    decoder.push(damaged)
    drain(edit decoder, edit found) catch _ {}
    expect found.is_empty()
    expect decoder.finish() fails _
  }
}

test "a damaged header is an error for a decoder of the size that it names, too" {
  var bytes = encode([Histogram.of_counts([0, 9, 0, 0])])
  bytes[2] ^= 1
  expect decode(4, bytes) fails :other_bucket_count(3)
  expect decode(3, bytes) fails :bad_checksum
}

test "after a failure, even a good frame is refused" {
  var frames = FrameWriter.new(3), decoder = Decoder.new(3)
  decoder.push(frames.wrap(List.filled(8, u8(0xff))))
  expect decoder.next() fails :malformed
  decoder.push(frames.wrap([0]))
  expect decoder.next() fails :malformed
}

// Each frame has one histogram, with a count in one bucket.
type Frames = List<(u16, u8)> where 1 <= it.size <= 4

// The number of buckets that a reader would be told these bytes are for, if it isn't its own.
fn size_named_by(bytes: [u8], own: BucketCount) -> BucketCount {
  var decoder = Decoder.new(own)
  decoder.push(bytes)
  _ = decoder.next() catch e {
    if e is :other_bucket_count(named) { return named }
  }

  own
}

// Returns the histograms that are read, and whether there's an error after them.
fn read(bytes: [u8], size: BucketCount) -> (List<Histogram>, Bool) {
  var decoder = Decoder.new(size), found = List<Histogram>()
  decoder.push(bytes)
  {
    while decoder.next() is some(next) { found.push(next) }
    decoder.finish()
  } catch _ {
    return (found, true)
  }

  (found, false)
}

test "any damage gives the frames before it, and then an error" (
  last_bucket: u8,
  frames: Frames,
  damage: Damage,
) {
  size = 1 + Int(last_bucket)
  var encoder = Encoder.new(size), sent = List<Histogram>(), bytes = List<u8>(), ends = List<Size>()
  for (place, count) in frames {
    var histogram = Histogram.new(size)
    histogram.add(Int(place) % size, count)
    encoder.add(histogram)
    sent.push(histogram)
    bytes += encoder.flush()
    ends.push(bytes.size)
  }

  for at in 0..bytes.size {
    damaged = damage.apply(bytes, at)
    whole = ends.count(end => damaged.starts_with(bytes[..end]))

    // A stream that stops between frames is just shorter.
    is_shorter = damaged.size == (ends[..whole].last() else 0)
    for reader_size in [size, size_named_by(damaged, size)] {
      expect read(damaged, reader_size) == (copy sent[..whole], not is_shorter)
    }
  }
}

// Damages what follows the steady stream's tenth flush, and sends only 160 bytes of that.
fn expect_prompt_failure(take decoder: Decoder, damage: fn([u8]) -> List<u8>) {
  flushes = plain_flushes(steady(100))
  expect trickle(edit decoder, flushes[..10].join([])) == (steady(10), none)
  (found, failure) = trickle(edit decoder, damage(flushes[10..].join([]))[..160])
  expect found.is_empty() and failure is not none
}

test "a flipped bit in a frame's size is reported within 160 bytes" {
  decoder = Decoder.new(bucket_count, max_frame_size: 1_000_000)
  expect_prompt_failure(decoder, rest => concat([[rest[0] ^ 0x80], rest[1..]]))
}

test "a size of nearly a million is reported within 160 bytes, with no limit given" {
  expect_prompt_failure(Decoder.new(bucket_count), rest => concat([[0xff, 0xff, 0x3c], rest[3..]]))
}

test "a lost byte is reported within 160 bytes" {
  expect_prompt_failure(Decoder.new(bucket_count), rest => copy rest[1..])
}

test "added bytes are reported within 160 bytes" {
  expect_prompt_failure(Decoder.new(bucket_count), rest => List.filled(200, u8(0xff)) + rest)
}

test "any flipped bit of a long frame is reported by its last byte" {
  flushes = plain_flushes(steady(10) + [wide()])
  var before = Decoder.new(bucket_count)
  expect trickle(edit before, flushes[..10].join([])) == (steady(10), none)
  for bit in 0..8 * flushes[10].size {
    var damaged = copy flushes[10], decoder = copy before
    damaged[bit / 8] ^= u8(1) << (bit % 8)
    decoder.push(damaged)
    expect decoder.next() fails _
  }
}

// How many buckets each histogram occupies. They take about two bytes each.
type Widths = List<u8> where 1 <= it.size <= 3

// A live stream, with one histogram in each flush.
data Live { size: BucketCount, sent: List<Histogram>, flushes: List<List<u8>> }

// Empty histograms follow those of `widths`, enough to take the place of any frame that's lost.
fn Live.new(size: BucketCount, widths: [u8], max_count: Int = 10_000) -> Live {
  var rng = random.new(1)
  var sent = widths.map(width => {
    var histogram = Histogram.new(size)
    for bucket in 0..min(Int(width), size) { histogram.add(bucket, 1 + rng.below(max_count)) }
    histogram
  })

  sent += List.filled(120, Histogram.new(size))
  flushes = plain_flushes(sent)
  Live { size, sent, flushes }
}

// Checks that a reader who gets `arrived` has just the histograms before the first damaged frame,
// and an error in time, without calling `finish`.
fn Live.expect_told(self, arrived: [u8], limit: Size = system.default_decode_limit) {
  var whole = 0, start = 0
  for flush in @flushes {
    if not arrived[start..].starts_with(flush) { break }
    whole += 1
    start += flush.size
  }

  // Bytes may be overwritten with what they were, or change places with their like.
  if whole == @flushes.size { return }

  var decoder = Decoder.new(@size, limit)
  decoder.push(arrived[..start + max(@flushes[whole].size, longest_wait)])
  for histogram in @sent[..whole] { expect decoder.next() == histogram }
  expect decoder.next() fails _
}

test "a live reader is told of any damage in time, whatever its limit" (
  widths: Widths,
  damage: Damage,
  spare: u32?,
) {
  live = Live.new(256, widths)
  bytes = live.flushes.join([])
  longest = live.flushes.map(flush => flush.size).max() else 0
  limit = spare.map(more => longest + more) else system.default_decode_limit
  for at in 0..live.flushes[..widths.size].sum(flush => flush.size) {
    live.expect_told(damage.apply(bytes, at), limit)
  }
}

// A long frame's size may be just as it was written, and still not be the one to wait for.
test "a live reader is told in time of a frame that's lost, repeated, early or another stream's" {
  widths = [each(u8(1), 200), each(u8(2), 201), each(u8(3), 202)]
  live = Live.new(256, widths)
  other = Live.new(256, [9, 200, 200])
  for at in 0..widths.size {
    before = live.flushes[..at].join([])
    for from in 0..=widths.size {
      live.expect_told(before + live.flushes[from..].join([]))

      // The other stream's first frame, in first place, is just the sound start of that stream.
      if at == 0 and from == 0 { continue }
      live.expect_told(concat([before, other.flushes[from], live.flushes[at + 1..].join([])]))
    }
  }
}

// Versions 1 and 2 may keep a reader waiting, so a damaged header mustn't pass for one of theirs.
test "a live reader is told in time unless the whole header becomes an old one" (last_bucket: u16) {
  live = Live.new(1 + Int(last_bucket), [1])
  old_header = concat([[0xd7, each(u8(1), 2)], last_bucket.le_bytes()])
  for changed in 0..0b1111 {
    var bytes = concat([live.flushes[0][..4], [0xff, 0xff, 0x3c], live.flushes[1..].join([])])
    for at in 0..4 {
      if (changed >> at) & 1 == 1 { bytes[at] = old_header[at] }
    }

    live.expect_told(bytes)
  }
}

// With these numbers of buckets and a frame of a byte or two, what's left of a header can look like
// a version and a size.
test "a live reader is told in time of any bytes that are lost from the start" {
  live =
    Live.new(each(1, 2, 3, 257, 258, 259, 513, 514, 515), [each(u8(0), 1, 2)], each(1, 2, 10_000))
  bytes = live.flushes.join([])
  for at in 0..6 {
    for length in 1..=24 { live.expect_told(Damage.lose(length).apply(bytes, at)) }
  }
}

// Only a checksum that's right lets bad bytes reach the range decoder.
fn expect_sound_or_malformed(size: BucketCount, payload: [u8]) {
  var frames = FrameWriter.new(size), decoder = Decoder.new(size)
  decoder.push(frames.wrap(payload))
  for _ in 0..100 {
    next = decoder.next() catch e {
      expect e == :malformed
      return
    }

    found = next else return
    expect found == Histogram.of_counts(found.counts())
  }
}

test "a forged payload gives sound histograms or an error" (size: u8, payload: List<u8>) {
  expect_sound_or_malformed(1 + Int(size), payload)
}

test "a payload with bytes to spare is refused" {
  bytes = encode([Histogram.of_counts([1, 2, 3])])
  var frames = FrameWriter.new(3)
  expect decode(3, frames.wrap(bytes[5..bytes.size - 4] + [0])) fails :malformed
}

const version_1: [u8] = embed "../golden/version_1.bin"

// Random bytes seldom get far, so this starts from a real payload and gives it a good checksum.
test "a real payload that's been tampered with gives sound histograms or an error" (
  place: u16,
  replacement: List<u8>,
) {
  var payload = copy version_1[6..version_1.size - 4]
  for at, byte in replacement { payload[(Int(place) + at) % payload.size] = byte }
  expect_sound_or_malformed(300, payload)
}
