// Follows one server's histograms through encoders that have a frame limit.

import ../coding/frames { FrameReader }
import ../delays { Decoder, Encoder, FrameLimit, Histogram, WrongBucketCount }

const bucket_count = 400

fn sample(count: Size = 600) -> List<Histogram> {
  List.filled_by(count, at => {
    var histogram = Histogram.new(bucket_count)
    histogram.add(180, 1 + at % 7)
    histogram.add(183 + at % 3, 5)
    histogram
  })
}

fn wide() -> Histogram {
  Histogram.of_counts(List.filled_by(bucket_count, bucket => bucket + 1))
}

// Returns the flushes of a new encoder, with one for each batch.
fn flushes_of(batches: [[Histogram]], limit: FrameLimit? = none) -> List<List<u8>> {
  var encoder = Encoder.new(bucket_count, max_frame_size: limit)
  batches.map(batch => {
    for histogram in batch { encoder.add(histogram) }
    encoder.flush()
  })
}

fn encode(histograms: [Histogram], limit: FrameLimit? = none) -> List<u8> {
  flushes_of([histograms], limit)[0]
}

// Returns how many histograms each frame has, and its size.
fn frames_in(bytes: [u8]) -> List<(Int, Int)> {
  var frames = FrameReader.new(bucket_count, 1 << 30), decoder = Decoder.new(bucket_count)
  var found = List<(Int, Int)>()
  for byte in bytes {
    frames.push([byte])
    decoder.push([byte])
    var count = 0
    while decoder.next() is not none { count += 1 }
    if frames.next() is some(payload) { found.push((count, payload.size)) }
  }

  decoder.finish()
  found
}

test "a frame that's exactly at the limit is within it" {
  expect frames_in(encode(sample())) == [(600, 991)]
  expect encode(sample(), 991) == encode(sample())
  expect frames_in(encode(sample(), 990)) == [(599, 990), (1, 3)]
}

test "a decoder's limit counts the same bytes" {
  limit: Size = 200
  bytes = encode(sample(), limit)
  expect frames_in(bytes) == [(109, 199), (122, 199), (123, 200), (123, 200), (123, 200)]

  var same = Decoder.new(bucket_count, limit), lower = Decoder.new(bucket_count, limit - 1)
  same.push(bytes)
  for histogram in sample() { expect same.next() == histogram }
  same.finish()
  lower.push(bytes)
  for histogram in sample(231) { expect lower.next() == histogram }
  expect lower.next() fails :frame_too_large(200)
}

test "a flush gives all the frames since the last one" {
  sent = sample()
  flushes = flushes_of([sent[..300], sent[300..], sent[..0]], 100)
  first = [49, 60, 60, 61, 61, 9].list()
  expect frames_in(flushes[0]).map(frame => frame.0) == first
  expect frames_in(flushes.join([])).map(frame => frame.0) == first + [61, 61, 61, 61, 56]
  expect flushes[2] == []
}

test "a limit that no frame reaches changes nothing" {
  sent = sample()
  batches = sent.chunks(1).list()
  expect flushes_of(batches, 100) == flushes_of(batches)
  expect encode(sent, 1 << 56) == encode(sent)
}

test "a histogram that's over the limit by itself has a frame of its own" {
  sent = sample(10) + [wide()] + sample(10)
  expect encode(sent, 100) == flushes_of([sent[..10], sent[10..11], sent[11..]]).join([])
  expect encode(sent[10..], 100) == flushes_of([sent[10..11], sent[11..]]).join([])
  expect encode(sent, 1) == flushes_of(sent.chunks(1).list()).join([])
}

test "a histogram that's refused doesn't end a frame" {
  var encoder = Encoder.new(bucket_count, 100)
  for histogram in sample() {
    encoder.add(histogram)
    expect encoder.add(Histogram.new(401)) fails WrongBucketCount { expected: 400, found: 401 }
  }

  expect encoder.flush() == encode(sample(), 100)
}
