// Damages a stream at every place in turn, and checks just what can still be read.

import ../delays { BucketCount, Decoder, Encoder, Histogram }

type Mask = u8 where it > 0
type Length = Int where 1 <= it <= 24
type Damage = flip(Mask) | lose(Length) | repeat(Length) | move_back(Length)

// Each frame has one histogram, with a count in one bucket.
type Frames = List<(u16, u8)> where 1 <= it.size <= 4

fn Damage.apply(self, bytes: [u8], at: Size) -> List<u8> {
  (before, after) = (bytes[..at], bytes[at..])
  match self {
    :flip(mask) => concat([before, [after[0] ^ mask], after[1..]])
    :lose(length) => concat([before, after[min(length, after.size)..]])
    :repeat(length) => concat([before, after.first_items(length), after])
    :move_back(length) => {
      moved = after.first_items(length)
      concat([before, after[moved.size..], moved])
    }
  }
}

// The number of buckets that a reader would be told these bytes are for, if it isn't its own.
fn size_named_by(bytes: [u8], own: BucketCount) -> BucketCount {
  var decoder = Decoder.new(own)
  decoder.push(bytes)
  _ = decoder.next() catch e {
    if e is :other_bucket_count(named) { return named }
  }

  own
}

// Returns the histograms that are read, and whether there's an error after them.
fn read(bytes: [u8], size: BucketCount) -> (List<Histogram>, Bool) {
  var decoder = Decoder.new(size), found = List<Histogram>()
  decoder.push(bytes)
  {
    while decoder.next() is some(next) { found.push(next) }
    decoder.finish()
  } catch _ {
    return (found, true)
  }

  (found, false)
}

test "any damage gives the frames before it, and then an error" (
  last_bucket: u8,
  frames: Frames,
  damage: Damage,
) {
  size = 1 + Int(last_bucket)
  var encoder = Encoder.new(size), sent = List<Histogram>(), bytes = List<u8>(), ends = List<Size>()
  for (place, count) in frames {
    var histogram = Histogram.new(size)
    histogram.add(Int(place) % size, count)
    encoder.add(histogram)
    sent.push(histogram)
    bytes += encoder.flush()
    ends.push(bytes.size)
  }

  for at in 0..bytes.size {
    damaged = damage.apply(bytes, at)
    whole = ends.count(end => damaged.starts_with(bytes[..end]))

    // A stream that stops between frames is just shorter.
    is_shorter = damaged.size == (ends[..whole].last() else 0)
    for reader_size in [size, size_named_by(damaged, size)] {
      expect read(damaged, reader_size) == (copy sent[..whole], not is_shorter)
    }
  }
}
