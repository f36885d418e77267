type SmallBucket = Int where 0 <= it < 8

test "adding in any order agrees with a simple list of counts" (additions: [(SmallBucket, u8)]) {
  var histogram = Histogram.new(8), counts = List.filled(8, 0)
  for (bucket, count) in additions {
    histogram.add(bucket, count)
    counts[bucket] += count
  }

  expect histogram.counts() == counts
  expect histogram.total == counts.sum()
  expect histogram.entries.size == counts.count(count => count > 0)
  expect histogram == Histogram.of_counts(counts)
}

test "a count that's refused changes nothing" {
  var histogram = Histogram.of_counts([0, 5, 0])
  expect histogram.add(3) fails :no_such_bucket(3)
  expect histogram.add(-1) fails :no_such_bucket(-1)
  expect histogram.add(0, -2) fails :negative(-2)
  expect histogram.add(0, Int.max_value() - 4) fails :total_too_large
  expect histogram.counts() == [0, 5, 0] and histogram.total == 5
}

test "the total can be the largest Int" {
  expect Histogram.of_counts([Int.max_value() - 1, 1]).total == Int.max_value()
  expect Histogram.of_counts([Int.max_value(), 1]) fails :total_too_large
}

test "a list of any length agrees with adding its counts one at a time" (
  size: u8,
  changes: [(u8, Int)],
) {
  var counts = List.filled(1 + Int(size), 0)
  for (place, count) in changes { counts[Int(place) % counts.size] = count }
  for list in [counts, counts.map(count => count & 0xffff), counts.map(count => (count & 1) ^ 1)] {
    var expected = Histogram.new(list.size), refusal: BadCount? = none
    {
      for bucket, count in list { expected.add(bucket, count) }
    } catch e {
      refusal = e
    }

    found = Histogram.of_counts(list) catch e {
      expect e == refusal
      continue
    }

    expect refusal is none and found == expected
  }
}
