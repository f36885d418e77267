// Damages a stream at every place in turn, and checks just what can still be read, and how soon the
// reader is told.

import random
import system
import ../delays { BucketCount, Decoder, Encoder, Histogram }
import ./helpers/damage { Damage, longest_wait }
import ./helpers/sending { plain_flushes }

// Each frame has one histogram, with a count in one bucket.
type Frames = List<(u16, u8)> where 1 <= it.size <= 4

// The number of buckets that a reader would be told these bytes are for, if it isn't its own.
fn size_named_by(bytes: [u8], own: BucketCount) -> BucketCount {
  var decoder = Decoder.new(own)
  decoder.push(bytes)
  _ = decoder.next() catch e {
    if e is :other_bucket_count(named) { return named }
  }

  own
}

// Returns the histograms that are read, and whether there's an error after them.
fn read(bytes: [u8], size: BucketCount) -> (List<Histogram>, Bool) {
  var decoder = Decoder.new(size), found = List<Histogram>()
  decoder.push(bytes)
  {
    while decoder.next() is some(next) { found.push(next) }
    decoder.finish()
  } catch _ {
    return (found, true)
  }

  (found, false)
}

test "any damage gives the frames before it, and then an error" (
  last_bucket: u8,
  frames: Frames,
  damage: Damage,
) {
  size = 1 + Int(last_bucket)
  var encoder = Encoder.new(size), sent = List<Histogram>(), bytes = List<u8>(), ends = List<Size>()
  for (place, count) in frames {
    var histogram = Histogram.new(size)
    histogram.add(Int(place) % size, count)
    encoder.add(histogram)
    sent.push(histogram)
    bytes += encoder.flush()
    ends.push(bytes.size)
  }

  for at in 0..bytes.size {
    damaged = damage.apply(bytes, at)
    whole = ends.count(end => damaged.starts_with(bytes[..end]))

    // A stream that stops between frames is just shorter.
    is_shorter = damaged.size == (ends[..whole].last() else 0)
    for reader_size in [size, size_named_by(damaged, size)] {
      expect read(damaged, reader_size) == (copy sent[..whole], not is_shorter)
    }
  }
}

// How many buckets each histogram occupies. They take about two bytes each.
type Widths = List<u8> where 1 <= it.size <= 3

// A live stream, with one histogram in each flush.
data Live { size: BucketCount, sent: List<Histogram>, flushes: List<List<u8>> }

// Empty histograms follow those of `widths`, enough to take the place of any frame that's lost.
fn Live.new(size: BucketCount, widths: [u8], max_count: Int = 10_000) -> Live {
  var rng = random.new(1)
  var sent = widths.map(width => {
    var histogram = Histogram.new(size)
    for bucket in 0..min(Int(width), size) { histogram.add(bucket, 1 + rng.below(max_count)) }
    histogram
  })

  sent += List.filled(120, Histogram.new(size))
  flushes = plain_flushes(sent)
  Live { size, sent, flushes }
}

// Checks that a reader who gets `arrived` has just the histograms before the first damaged frame,
// and an error in time, without calling `finish`.
fn Live.expect_told(self, arrived: [u8], limit: Size = system.default_decode_limit) {
  var whole = 0, start = 0
  for flush in @flushes {
    if not arrived[start..].starts_with(flush) { break }
    whole += 1
    start += flush.size
  }

  // Bytes may be overwritten with what they were, or change places with their like.
  if whole == @flushes.size { return }

  var decoder = Decoder.new(@size, limit)
  decoder.push(arrived[..start + max(@flushes[whole].size, longest_wait)])
  for histogram in @sent[..whole] { expect decoder.next() == histogram }
  expect decoder.next() fails _
}

test "a live reader is told of any damage in time, whatever its limit" (
  widths: Widths,
  damage: Damage,
  spare: u32?,
) {
  live = Live.new(256, widths)
  bytes = live.flushes.join([])
  longest = live.flushes.map(flush => flush.size).max() else 0
  limit = spare.map(more => longest + more) else system.default_decode_limit
  for at in 0..live.flushes[..widths.size].sum(flush => flush.size) {
    live.expect_told(damage.apply(bytes, at), limit)
  }
}

// A long frame's size may be just as it was written, and still not be the one to wait for.
test "a live reader is told in time of a frame that's lost, repeated, early or another stream's" {
  widths = [each(u8(1), 200), each(u8(2), 201), each(u8(3), 202)]
  live = Live.new(256, widths)
  other = Live.new(256, [9, 200, 200])
  for at in 0..widths.size {
    before = live.flushes[..at].join([])
    for from in 0..=widths.size {
      live.expect_told(before + live.flushes[from..].join([]))

      // The other stream's first frame, in first place, is just the sound start of that stream.
      if at == 0 and from == 0 { continue }
      live.expect_told(concat([before, other.flushes[from], live.flushes[at + 1..].join([])]))
    }
  }
}

// Versions 1 and 2 may keep a reader waiting, so a damaged header mustn't pass for one of theirs.
test "a live reader is told in time unless the whole header becomes an old one" (last_bucket: u16) {
  live = Live.new(1 + Int(last_bucket), [1])
  old_header = concat([[0xd7, each(u8(1), 2)], last_bucket.le_bytes()])
  for changed in 0..0b1111 {
    var bytes = concat([live.flushes[0][..4], [0xff, 0xff, 0x3c], live.flushes[1..].join([])])
    for at in 0..4 {
      if (changed >> at) & 1 == 1 { bytes[at] = old_header[at] }
    }

    live.expect_told(bytes)
  }
}

// With these numbers of buckets and a frame of a byte or two, what's left of a header can look like
// a version and a size.
test "a live reader is told in time of any bytes that are lost from the start" {
  live =
    Live.new(each(1, 2, 3, 257, 258, 259, 513, 514, 515), [each(u8(0), 1, 2)], each(1, 2, 10_000))
  bytes = live.flushes.join([])
  for at in 0..6 {
    for length in 1..=24 { live.expect_told(Damage.lose(length).apply(bytes, at)) }
  }
}
