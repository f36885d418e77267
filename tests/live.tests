// Follows one server's live stream, with a reader that never calls `finish` to learn of damage.

import ../delays { Decoder, Histogram }
import ./helpers/reading { trickle }
import ./helpers/samples { bucket_count, wide }
import ./helpers/sending { plain_flushes }

fn steady(count: Size) -> List<Histogram> {
  var histogram = Histogram.new(bucket_count)
  histogram.add(180)
  histogram.add(183, 5)
  List.filled(count, histogram)
}

// Damages what follows the steady stream's tenth flush, and sends only 160 bytes of that.
fn expect_prompt_failure(take decoder: Decoder, damage: fn([u8]) -> List<u8>) {
  flushes = plain_flushes(steady(100))
  expect trickle(edit decoder, flushes[..10].join([])) == (steady(10), none)
  (found, failure) = trickle(edit decoder, damage(flushes[10..].join([]))[..160])
  expect found.is_empty() and failure is not none
}

test "a flipped bit in a frame's size is reported within 160 bytes" {
  decoder = Decoder.new(bucket_count, max_frame_size: 1_000_000)
  expect_prompt_failure(decoder, rest => concat([[rest[0] ^ 0x80], rest[1..]]))
}

test "a size of nearly a million is reported within 160 bytes, with no limit given" {
  expect_prompt_failure(Decoder.new(bucket_count), rest => concat([[0xff, 0xff, 0x3c], rest[3..]]))
}

test "a lost byte is reported within 160 bytes" {
  expect_prompt_failure(Decoder.new(bucket_count), rest => copy rest[1..])
}

test "added bytes are reported within 160 bytes" {
  expect_prompt_failure(Decoder.new(bucket_count), rest => List.filled(200, u8(0xff)) + rest)
}

test "a long frame that arrives slowly reads back, and takes at most 473 bytes" {
  sent = steady(10) + [wide()] + steady(100)
  flushes = plain_flushes(sent)
  expect flushes[10].size <= 473

  var decoder = Decoder.new(bucket_count)
  expect trickle(edit decoder, flushes.join([])) == (sent, none)
  decoder.finish()
}

test "any flipped bit of a long frame is reported by its last byte" {
  flushes = plain_flushes(steady(10) + [wide()])
  var before = Decoder.new(bucket_count)
  expect trickle(edit before, flushes[..10].join([])) == (steady(10), none)
  for bit in 0..8 * flushes[10].size {
    var damaged = copy flushes[10], decoder = copy before
    damaged[bit / 8] ^= u8(1) << (bit % 8)
    decoder.push(damaged)
    expect decoder.next() fails _
  }
}

test "a frame that's too large is refused within 160 bytes, with the least limit that reads it" {
  flush = plain_flushes([wide()])[0]
  var strict = Decoder.new(bucket_count, max_frame_size: 100)
  (_, some(:frame_too_large(size))) = trickle(edit strict, flush[..160]) else panic("not refused")

  var enough = Decoder.new(bucket_count, max_frame_size: Int(size))
  var too_low = Decoder.new(bucket_count, max_frame_size: Int(size) - 1)
  expect trickle(edit enough, flush) == ([wide()], none)
  expect trickle(edit too_low, flush[..160]) == ([], :frame_too_large(size))
}

test "an hour of the steady stream takes at most 21,614 bytes" {
  expect plain_flushes(steady(3600)).sum(flush => flush.size) <= 21_614
}
