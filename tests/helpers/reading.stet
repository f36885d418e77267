// Pushes bytes to a decoder of either kind, and collects what it gives.

import delays { BadStream, Break, BucketCount, Decoder, Histogram, Reading, TimedDecoder }
import ./samples { Timed }

pub fn drain(edit decoder: Decoder, edit found: List<Histogram>) {
  while decoder.next() is some(next) { found.push(next) }
}

pub fn decode(bucket_count: BucketCount, bytes: [u8]) -> List<Histogram> {
  var decoder = Decoder.new(bucket_count), found = List<Histogram>()
  decoder.push(bytes)
  drain(edit decoder, edit found)
  decoder.finish()
  found
}

// Pushes a byte at a time. Returns the histograms that are read, and any failure after them.
pub fn trickle(edit decoder: Decoder, bytes: [u8]) -> (List<Histogram>, BadStream?) {
  var found = List<Histogram>()
  for byte in bytes {
    decoder.push([byte])
    loop {
      next = decoder.next() catch e { return (found, e) }
      found.push(next else break)
    }
  }

  (found, none)
}

// These two are what a timed reader is expected to give.
pub fn given(sent: [Timed]) -> List<Reading> {
  sent.map(((second, histogram)) => Reading.histogram(second, histogram))
}

pub fn broken(cause: Break) -> List<Reading> { [:broken(cause)] }

// Pushes bytes, `chunk_size` at a time, and returns what can be read without `end_input`.
pub fn feed(edit decoder: TimedDecoder, bytes: [u8], chunk_size: Size = 1 << 30) -> List<Reading> {
  var found = List<Reading>()
  for chunk in bytes.chunks(chunk_size) {
    decoder.push(chunk)
    while decoder.next() is some(reading) { found.push(reading) }
  }

  found
}

pub fn read_to_end(
  take decoder: TimedDecoder,
  bytes: [u8],
  chunk_size: Size = 1 << 30,
) -> List<Reading> {
  var found = feed(edit decoder, bytes, chunk_size)
  decoder.end_input()
  while decoder.next() is some(reading) { found.push(reading) }
  found
}

// Reads a whole timed stream that has the samples' number of buckets.
pub fn read_timed(bytes: [u8], chunk_size: Size = 1 << 30) -> List<Reading> {
  read_to_end(TimedDecoder.new(samples.bucket_count), bytes, chunk_size)
}
