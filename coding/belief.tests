test "a belief stays in its range, whatever it sees" (splits: [(Count, Count)]) {
  var belief = blank
  for (a, b) in splits {
    for _ in 0..20 {
      belief = belief.after(F32(max(max(a, b), 1)), F32(min(a, b)))
      expect 0.0 < belief.share < 1.0 and 0.0 < belief.doubt < blank.doubt
      expect 0.0 < belief.wobble <= 0.5
    }
  }
}

test "the rough logarithm is within 0.01" {
  for n in 1..2000 {
    expect rough_log2(F32(n) / 16.0).is_near((F32(n) / 16.0).log2(), 0.01)
  }
}
