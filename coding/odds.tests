type Choice = Int where 0 <= it < 8

fn round_trip(choices: [Choice]) -> Size {
  var writer = Writer.new(), odds = Odds<8>.new()
  for choice in choices {
    odds.put(edit writer, choice)
    expect odds.weights.sum() == total_weight and odds.weights.all(weight => weight > 0)
  }

  bytes = writer.finish()
  var reader = Reader.new(bytes)
  odds = Odds<8>.new()
  for choice in choices { expect odds.get(edit reader) == choice }
  bytes.size
}

test "any choices read back" (choices: [Choice]) { _ = round_trip(choices) }

test "a habit is nearly free, and can still be broken" {
  expect round_trip(List.filled(2000, each(0, 7)) + [3]) < 20
}
