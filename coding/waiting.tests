// Checks the memory of both frame readers while they wait. A claim can see a backlog's size, but
// not its spare room.

import random
import sim
import ./frames { FrameReader, FrameWriter }
import ./timed_frames { Period, TimedFrameReader, TimedFrameWriter }

// Returns payloads that are short and long.
fn any_payloads(edit rng: random.Rng) -> List<List<u8>> {
  List.filled_by(60, _ => List.filled(1 + rng.below(1 << rng.below(13)), u8(7)))
}

// Returns a stream's bytes as pushes of every size.
fn any_cuts(stream: [u8], edit rng: random.Rng) -> List<List<u8>> {
  var pushes = List<List<u8>>(), rest = stream
  while not rest.is_empty() {
    push = rest.first_items(rng.below(1 << rng.below(16)))
    pushes.push(push)
    rest = rest[push.size..]
  }

  pushes
}

// Checks that a reader has no more room than growing for its unread bytes gives. It has less room
// than a size if pushing up to that much takes an allocation.
fn expect_little_room(unread_size: Size, push: fn([u8])) {
  too_much = if unread_size == 0 { 1 } else { 2 * unread_size + 100 }
  filler = List.filled(too_much - unread_size, u8(0))
  expect sim.bytes_allocated(() => push(filler)) > 0
}

// A reader may stop short of asking for more, and be pushed to again.
test "a reader that's waiting only has memory for what's unread" (seed: u32) {
  var rng = random.new(seed), unread = List<u8>(), count = 0
  var writer = FrameWriter.new(300), reader = FrameReader.new(300, 1 << 20)
  frames = any_payloads(edit rng).map(payload => writer.wrap(payload))
  for push in any_cuts(frames.join([]), edit rng) {
    reader.push(push)
    unread += push
    for _ in 0..rng.below(1 << rng.below(7)) {
      if reader.next() is none {
        expect reader.backlog.held == unread
        unfilled = copy reader
        expect_little_room(unread.size, filler => reader.push(filler))
        reader = unfilled
        break
      }

      unread.remove_range(0, frames[count].size)
      count += 1
    }
  }
}

// Returns frames for the first minute, of which the first and some others are entry points.
fn any_timed_frames(edit rng: random.Rng) -> List<List<u8>> {
  var writer = TimedFrameWriter.new(300), frames = List<List<u8>>()
  for at, payload in [List.filled(128, u8(7))] + any_payloads(edit rng) {
    if at == 0 or rng.below(5) == 0 { writer.begin(Period { start: 0, length: 60 }) }
    frames.push([])
    writer.wrap(payload, edit frames[at])
  }

  frames
}

test "a timed reader that's waiting only has memory for what's unread" (seed: u32, is_late: Bool) {
  var rng = random.new(seed), unread = List<u8>(), count = 0
  var reader = TimedFrameReader.new(300, 1 << 20, if is_late { 60 } else { 0 })
  frames = any_timed_frames(edit rng)
  for push in any_cuts(frames.join([]), edit rng) {
    reader.push(push)
    unread += push
    for _ in 0..rng.below(1 << rng.below(7)) {
      if reader.next() is none {
        expect reader.backlog.held == unread
        unfilled = copy reader
        expect_little_room(unread.size, filler => reader.push(filler))
        reader = unfilled
        break
      }

      unread.remove_range(0, frames[count].size)
      count += 1
    }
  }
}
