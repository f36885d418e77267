import random

test "a belief stays in its range, whatever it sees" (splits: [(Count, Count)]) {
  var belief = blank
  for (a, b) in splits {
    for _ in 0..20 {
      belief = belief.after(F32(max(max(a, b), 1)), F32(min(a, b)))
      expect 0.0 < belief.share < 1.0 and 0.0 < belief.doubt < blank.doubt
      expect 0.0 < belief.wobble <= 0.5
    }
  }
}

// A doubt below 0 can make a variance negative, and then the encoder's intervals aren't the
// decoder's. Only the floor under the wobble prevents it.
test "a flood can't round the doubt below 0, even at the least wobble" (seed: u32) {
  var rng = random.new(seed), calm = blank
  for _ in 0..1000 { calm = calm.after(1e12, 5e11) }
  expect calm.after(1e12, 5e11).wobble == calm.wobble

  for _ in 0..1000 {
    total = F32(1 + rng.below(2 << rng.below(62)))
    for doubt in [F32(0.4), F32(0.4 * rng.float())] {
      expect Belief { ..calm, doubt }.after(total, total / 2.0).doubt > 0.0
    }
  }
}

test "the rough logarithm is within 0.01" {
  for n in 1..2000 {
    expect rough_log2(F32(n) / 16.0).is_near((F32(n) / 16.0).log2(), 0.01)
  }
}
