// Adds histograms to a new encoder for their number of buckets, and flushes it.

import delays { Encoder, FrameLimit, Histogram, PeriodLength, TimedEncoder }
import ./samples { Timed }

// Returns a plain stream's flushes, with one for each batch. The first batch can't be empty.
pub fn flush_batches(batches: [[Histogram]], limit: FrameLimit? = none) -> List<List<u8>> {
  var encoder = Encoder.new(batches[0][0].bucket_count, limit)
  batches.map(batch => {
    for histogram in batch { encoder.add(histogram) }
    encoder.flush()
  })
}

pub fn plain_flushes(
  sent: [Histogram],
  per_flush: Size = 1,
  limit: FrameLimit? = none,
) -> List<List<u8>> {
  flush_batches(sent.chunks(per_flush).list(), limit)
}

pub fn timed_flushes(
  sent: [Timed],
  per_flush: Size = 1,
  period: PeriodLength = 60,
  limit: FrameLimit? = none,
) -> List<List<u8>> {
  var encoder = TimedEncoder.new(sent[0].1.bucket_count, period, limit)
  sent.chunks(per_flush).map(batch => {
    for (second, histogram) in batch { encoder.add(second, histogram) }
    encoder.flush()
  })
}

// These return a stream that's flushed once.
pub fn encode(sent: [Histogram], limit: FrameLimit? = none) -> List<u8> {
  flush_batches([sent], limit)[0]
}

pub fn encode_timed(sent: [Timed], limit: FrameLimit? = none) -> List<u8> {
  timed_flushes(sent, sent.size, limit: limit)[0]
}
