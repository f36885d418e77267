import random

// Checks that the totals read back, and returns the bits that each took.
fn bits_each(totals: [Count]) -> F64 {
  var writer = Writer.new(), load = Load.new()
  for total in totals { load.put(edit writer, total) }
  bytes = writer.finish()

  var reader = Reader.new(bytes)
  load = Load.new()
  for total in totals { expect load.get(edit reader) == total }
  expect reader.is_at_end()
  F64(8 * bytes.size) / F64(totals.size)
}

test "any totals read back" (totals: [Count]) { _ = bits_each(totals) }

test "totals around the first forecast's limit read back" { _ = bits_each([each(62..67), 5]) }

test "swings between nothing and the largest total read back" {
  _ = bits_each(List.filled_by(1000, second => Int.max_value() * (second % 2)))
}

test "steady traffic costs little more than its noise" {
  var rng = random.new(1)
  totals = List.filled_by(2000, _ => Count((400.0 + 20.0 * rng.normal()).to_int_clamped(0)))
  expect bits_each(totals) < 6.6  // The entropy is 6.37 bits.
}

// Narrowing the curve from 100,000's noise to none takes about 450 totals, so those are left out.
test "a total that never changes is nearly free, once that's been learned" {
  total = each(0, 60, 100_000)
  bits = 2000.0 * bits_each(List.filled(2000, total)) - 1000.0 * bits_each(List.filled(1000, total))
  expect bits / 1000.0 < 0.1
}
