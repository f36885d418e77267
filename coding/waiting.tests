// What both frame readers' tests use to check a waiting reader's memory. A claim can see a buffer's
// size, but not its spare room.

import random
import sim

// Returns payloads that are short and long.
pub fn any_payloads(edit rng: random.Rng) -> List<List<u8>> {
  List.filled_by(60, _ => List.filled(1 + rng.below(1 << rng.below(13)), u8(7)))
}

// Returns a stream's bytes as pushes of every size.
pub fn any_cuts(stream: [u8], edit rng: random.Rng) -> List<List<u8>> {
  var pushes = List<List<u8>>(), rest = stream
  while not rest.is_empty() {
    push = rest.first_items(rng.below(1 << rng.below(16)))
    pushes.push(push)
    rest = rest[push.size..]
  }

  pushes
}

// Checks that a buffer has just the unread bytes, and no more room than growing for them gives. It
// has less room than a size if making that much takes an allocation.
pub fn expect_only_unread(edit buffer: List<u8>, unread: [u8]) {
  expect buffer == unread
  too_much = if unread.is_empty() { 1 } else { 2 * unread.size + 100 }
  expect sim.bytes_allocated(() => buffer.reserve_exact(too_much - unread.size)) > 0
  buffer.shrink_to_fit()
}
