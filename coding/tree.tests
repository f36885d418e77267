// The splits as SPEC.md words them, by recursion over every count. Each comes with its depth.
fn plain_splits(counts: [Int], start: Size, depth: Int) -> List<(Int, Split)> {
  if counts.size == 1 or counts.sum() == 0 { return [] }
  half = counts.size / 2
  [(depth, Split { middle: start + half, total: counts.sum(), lower: counts[..half].sum() })]
    + plain_splits(counts[..half], start, depth + 1)
    + plain_splits(counts[half..], start + half, depth + 1)
}

fn check(edit tree: Tree, counts: [Int]) {
  histogram = Histogram.of_counts(counts)
  var splits = List<Split>()
  tree.split(histogram, edit splits)
  expect splits == plain_splits(counts, 0, 0).sorted_by(pair => pair.0).map(pair => pair.1)

  var asked = 0
  joined = tree.join(histogram.total, (middle, total) => {
    split = splits[asked]
    asked += 1
    expect (middle, total) == (split.middle, split.total)
    split.lower
  })

  expect joined == histogram and asked == splits.size
}

test "the splits, worked by hand" {
  var tree = Tree.new(5), splits = List<Split>()
  tree.split(Histogram.of_counts([0, 0, 3, 0, 4]), edit splits)
  expect splits == [
    Split { middle: 2, total: 7, lower: 0 },
    Split { middle: 3, total: 7, lower: 3 },
    Split { middle: 4, total: 4, lower: 0 },
  ]
}

test "every way to occupy up to 9 buckets matches the plain version" {
  for size in 1..=9 {
    var tree = Tree.new(size)
    for occupied in 0..1 << size {
      check(edit tree, List.filled_by(size, bucket => ((occupied >> bucket) & 1) * (bucket + 1)))
    }
  }
}

test "hundreds of buckets match the plain version" (extra: u8, additions: [(u16, u32)]) {
  var counts = List.filled(300 + Int(extra), 0), tree = Tree.new(300 + Int(extra))
  for (place, count) in additions { counts[Int(place) % counts.size] += count }
  check(edit tree, counts)
  check(edit tree, counts.reversed())
}

test "one occupied bucket of 65,536 takes 16 splits" {
  var tree = Tree.new(65_536), histogram = Histogram.new(65_536), splits = List<Split>()
  histogram.add(each(0, 31_000, 65_535), 1000)
  tree.split(histogram, edit splits)
  expect splits.size == 16
}
