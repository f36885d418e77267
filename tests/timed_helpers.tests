import ../delays { Break, FrameLimit, Histogram, PeriodLength, Reading, TimedDecoder, TimedEncoder }

// A second, and its histogram.
pub type Timed = (Int, Histogram)

// Returns the flushes of a new encoder, with `per_flush` histograms in each.
pub fn flushes_of(
  sent: [Timed],
  per_flush: Size = 1,
  period: PeriodLength = 60,
  limit: FrameLimit? = none,
) -> List<List<u8>> {
  var encoder = TimedEncoder.new(sent[0].1.bucket_count, period, limit)
  sent.chunks(per_flush).map(batch => {
    for (second, histogram) in batch { encoder.add(second, histogram) }
    encoder.flush()
  })
}

pub fn given(sent: [Timed]) -> List<Reading> {
  sent.map(((second, histogram)) => Reading.histogram(second, histogram))
}

pub fn broken(cause: Break) -> List<Reading> { [:broken(cause)] }

// Pushes bytes, `chunk_size` at a time, and returns what can be read without `end_input`.
pub fn feed(edit decoder: TimedDecoder, bytes: [u8], chunk_size: Size = 1 << 30) -> List<Reading> {
  var found = List<Reading>()
  for chunk in bytes.chunks(chunk_size) {
    decoder.push(chunk)
    while decoder.next() is some(reading) { found.push(reading) }
  }

  found
}

pub fn read_to_end(
  take decoder: TimedDecoder,
  bytes: [u8],
  chunk_size: Size = 1 << 30,
) -> List<Reading> {
  var found = feed(edit decoder, bytes, chunk_size)
  decoder.end_input()
  while decoder.next() is some(reading) { found.push(reading) }
  found
}
