import random
import ./histogram { Histogram }

const bucket_count = 256

// The splits of 40 requests that are spread around one bucket.
fn splits_around(center: Int, edit rng: random.Rng) -> List<Split> {
  var histogram = Histogram.new(bucket_count)
  for _ in 0..40 { histogram.add(center + rng.below(6) - rng.below(6)) }
  tree.split(histogram)
}

// Codes a histogram around each center, checks that they read back, and returns the shapes used.
fn shapes_used(centers: [Int]) -> List<Shape> {
  var rng = random.new(1), shapes = Shapes.new(bucket_count), writer = Writer.new()
  sent = centers.map(center => splits_around(center, edit rng))
  used = sent.map(splits => shapes.put(edit writer, splits))

  var reader = Reader.new(writer.finish()), mirror = Shapes.new(bucket_count)
  for at, splits in sent {
    shape = mirror.get_shape(edit reader)
    expect shape == used[at]
    for split in splits {
      expect mirror.get_split(edit reader, shape, split.node, split.total) == split.lower
    }

    mirror.learn(shape, splits)
  }

  used
}

test "each condition keeps a shape of its own, and comes back to it" {
  centers = List.filled_by(180, second => [30, 36, 200][second / 20 % 3])
  used = shapes_used(centers)
  for a in 0..180 {
    for b in 0..a { expect (used[a] == used[b]) == (centers[a] == centers[b]) }
  }
}

test "an eighth condition replaces the stalest, and the others are kept" {
  conditions = [0, 1, 2, 3, 4, 5, 6, 7, 1, 2, 3, 4, 5, 6, 0]
  used = shapes_used(conditions.flat_map(condition => List.filled(10, 16 + 32 * condition)))
  expect Set.of(used[..80]).size == 8
  expect used[80..140] == used[10..70]
  expect used[140..].all(shape => shape == used[0])  // It was wiped, and is the blank one.
}

test "the last shape is always blank" (places: [u8]) {
  var rng = random.new(1), shapes = Shapes.new(bucket_count), writer = Writer.new()
  for place in places {
    _ = shapes.put(edit writer, splits_around(16 + 20 * (Int(place) % 12), edit rng))
    last = shapes.ranked[shape_count - 1]
    for node in 0..bucket_count { expect shapes.belief(last, u16(node)) == blank }
    for nodes in shapes.learned { expect Set.of(nodes).size == nodes.size }
  }
}

// The bytes that the splits really take under one rank's shape.
fn true_size(take shapes: Shapes, rank: Rank, splits: [Split]) -> Size {
  var writer = Writer.new()
  shapes.rank_odds.put(edit writer, rank)
  shape = shapes.promote(rank)
  for split in splits { shapes.put_split(edit writer, shape, split) }
  writer.finish().size
}

test "the shape that's chosen is within a byte of the best one" {
  var rng = random.new(2), shapes = Shapes.new(bucket_count), writer = Writer.new()
  for _ in 0..200 {
    splits = splits_around([30, 33, 40, 120, 200][rng.below(5)], edit rng)
    before = shapes
    rank = before.ranked.find(shapes.put(edit writer, splits)) else panic("every shape is ranked")
    for other in 0..shape_count {
      expect true_size(before, rank, splits) <= true_size(before, other, splits) + 1
    }
  }
}

test "a belief stays in its range, whatever it sees" (splits: [(Count, Count)]) {
  var belief = blank
  for (a, b) in splits {
    for _ in 0..20 {
      belief = belief.after(F32(max(max(a, b), 1)), F32(min(a, b)))
      expect 0.0 < belief.share < 1.0 and 0.0 < belief.doubt < blank.doubt
      expect 0.0 < belief.wobble <= 0.5
    }
  }
}

test "the rough logarithm is within 0.01" {
  for n in 1..2000 {
    expect rough_log2(F32(n) / 16.0).is_near((F32(n) / 16.0).log2(), 0.01)
  }
}
