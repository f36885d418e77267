// The splits as SPEC.md words them, by recursion over every count.
fn slow_splits(counts: [Int], node: Int) -> List<Range> {
  if counts.size == 1 or counts.sum() == 0 { return [] }
  half = counts.size / 2
  [Range { node, total: counts.sum(), lower: counts[..half].sum() }]
    + slow_splits(counts[..half], 2 * node)
    + slow_splits(counts[half..], 2 * node + 1)
}

fn check(counts: [Int]) {
  histogram = Histogram.of_counts(counts)
  splits = splits_of(histogram)
  expect splits == slow_splits(counts, 1).sorted_by(one => one.node)
  expect splits.all(one => one.node < node_count(counts.size))
  if histogram.total == 0 { return }

  var asked = 0
  joined = join(counts.size, histogram.total, (done, span, next) => {
    expect done == asked
    expected = splits[asked]
    asked += 1
    expect span.node == expected.node and span.total == expected.total
    if next is some(shown) {
      expect shown.node == splits[asked].node and shown.total == splits[asked].total
    }

    expected.lower
  })

  expect joined == histogram and asked == splits.size
}

test "the splits, worked by hand" {
  // The ranges are the buckets 0 to 4, 2 to 4, and 3 to 4.
  expect splits_of(Histogram.of_counts([0, 0, 3, 0, 4])) == [
    Range { node: 1, total: 7, lower: 0 },
    Range { node: 3, total: 7, lower: 3 },
    Range { node: 7, total: 4, lower: 0 },
  ]
}

test "every way to occupy up to 9 buckets matches the slow version" {
  for size in 1..=9 {
    for occupied in 0..1 << size {
      check(List.filled_by(size, bucket => ((occupied >> bucket) & 1) * (bucket + 1)))
    }
  }
}

test "hundreds of buckets match the slow version" (extra: u8, additions: [(u16, u32)]) {
  var counts = List.filled(300 + Int(extra), 0)
  for (place, count) in additions { counts[Int(place) % counts.size] += count }
  check(counts)
  check(counts.reversed())
}

test "one occupied bucket of 65,536 takes 16 splits" {
  var histogram = Histogram.new(65_536)
  histogram.add(each(0, 31_000, 65_535), 1000)
  expect splits_of(histogram).size == 16
}
