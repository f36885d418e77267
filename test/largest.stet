// Sends the largest histograms that there are through the package: every one of 65,536 buckets is
// occupied, and the last total is the largest Int. Each decoder has the encoder's limit, or the
// largest size that the encoder reported.

import delays { Decoder, Encoder, FrameLimit, Histogram, TimedDecoder, TimedEncoder }
import random
import system

const bucket_count = 65_536

fn main() {
  var rng = random.new(1)
  var sent = List.filled_by(10, round => {
    Histogram.of_counts(List.filled_by(bucket_count, _ => 1 + rng.below(4 << (5 * round))))
  })

  sent[9].add(0, Int.max_value() - sent[9].total)

  // A limit of 250,000 has room for the first few together, and the last few are over it.
  for limit in [none, FrameLimit.of(250_000), FrameLimit.of(1), FrameLimit.of(1 << 56)] {
    send_plain(sent, limit)
    send_timed(sent, limit)
  }
}

fn send_plain(sent: [Histogram], limit: FrameLimit?) {
  var encoder = Encoder.new(bucket_count, limit), needed: Size = limit else system.no_limit
  for histogram in sent {
    encoder.add(histogram)
    if encoder.frame_too_large is some(size) { needed = max(needed, size) }
  }

  var decoder = Decoder.new(bucket_count, needed)
  for chunk in encoder.flush().chunks(1500) { decoder.push(chunk) }
  for histogram in sent {
    if decoder.next() != histogram { panic("a histogram didn't come back exactly") }
  }

  decoder.finish()
}

// They have the last seconds that there are, and a longest period ends among them.
fn send_timed(sent: [Histogram], limit: FrameLimit?) {
  var encoder = TimedEncoder.new(bucket_count, 86_400, limit)
  var needed: Size = limit else system.no_limit
  seconds = List.filled_by(sent.size, at => Int.max_value() - 10_000 * (sent.size - 1 - at))
  for at, histogram in sent {
    encoder.add(seconds[at], histogram)
    if encoder.frame_too_large is some(size) { needed = max(needed, size) }
  }

  var decoder = TimedDecoder.new(bucket_count, needed)
  for chunk in encoder.flush().chunks(1500) { decoder.push(chunk) }
  decoder.end_input()
  for at, histogram in sent {
    if decoder.next() != :histogram(seconds[at], histogram) {
      panic("a timed histogram didn't come back exactly")
    }
  }

  if decoder.next() is not none { panic("the timed stream had something more") }
}
