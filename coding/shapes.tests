import random

const bucket_count = 256

fn splits_in(sent: Histogram) -> ProofOnly<List<Range>> { proof_only(splits_from(sent, 1)) }

// The costs that `put` has to choose the lowest of.
fn Shapes.costs_of(take self, sent: Histogram) -> [Int; rank_count] {
  batches = @batches_of(sent)
  @estimate_costs(batches, splits_in(sent))
}

// 40 requests that are spread around one bucket.
fn around(center: Int, edit rng: random.Rng) -> Histogram {
  var made = Histogram.new(bucket_count)
  for _ in 0..40 { made.add(center + rng.below(6) - rng.below(6)) }
  made
}

// Codes a histogram around each center, checks that they read back, and returns the shapes used.
// Each shape is named by the rank that it began with.
fn shapes_used(centers: [Int]) -> List<Int> {
  var rng = random.new(1), shapes = Shapes.new(bucket_count), writer = Writer.new()
  var names = List.filled_by(rank_count, rank => rank)
  sent = centers.map(center => around(center, edit rng))
  used = sent.map(one => {
    rank = shapes.put(edit writer, one)
    names[..rank + 1].rotate_right(1)
    names[0]
  })

  var reader = Reader.new(writer.finish()), mirror = Shapes.new(bucket_count)
  for one in sent { expect mirror.get(edit reader, one.total) == one }
  used
}

test "each condition keeps a shape of its own, and comes back to it" {
  centers = List.filled_by(180, second => [30, 36, 200][second / 20 % 3])
  used = shapes_used(centers)
  for a in 0..180 {
    for b in 0..a { expect (used[a] == used[b]) == (centers[a] == centers[b]) }
  }
}

test "an eighth condition replaces the stalest, and the others are kept" {
  conditions = [0, 1, 2, 3, 4, 5, 6, 7, 1, 2, 3, 4, 5, 6, 0]
  used = shapes_used(conditions.flat_map(condition => List.filled(10, 16 + 32 * condition)))
  expect Set.of(used[..80]).size == 8
  expect used[80..140] == used[10..70]
  expect used[140..].all(shape => shape == used[0])  // It was wiped, and is the blank one.
}

test "the last shape is always blank" (places: [u8]) {
  var rng = random.new(1), shapes = Shapes.new(bucket_count), writer = Writer.new()
  for place in places {
    _ = shapes.put(edit writer, around(16 + 20 * (Int(place) % 12), edit rng))
    var other = copy shapes.store
    other.promote(rank_count - 1)
    for node in 1..bucket_count { expect other.belief(other.slot_of(node)) == belief.blank }
  }
}

// The bytes that the splits really take under one rank's shape.
fn true_size(take shapes: Shapes, rank: Rank, sent: Histogram) -> Size {
  var writer = Writer.new()
  shapes.rank_odds.put(edit writer, rank)
  shapes.store.promote(rank)
  put_singly(shapes.store, edit writer, sent)
  writer.finish().size
}

test "the shape that's chosen is within a byte of the best one" {
  var rng = random.new(2), shapes = Shapes.new(bucket_count), writer = Writer.new()
  for _ in 0..200 {
    sent = around([30, 33, 40, 120, 200][rng.below(5)], edit rng)
    before = shapes
    rank = shapes.put(edit writer, sent)
    for other in 0..rank_count {
      expect true_size(before, rank, sent) <= true_size(before, other, sent) + 1
    }
  }
}

test "the quick check only passes a first rank that's the cheapest, and nearly always does" {
  var rng = random.new(3), shapes = Shapes.new(bucket_count), writer = Writer.new(), missed = 0
  for _ in 0..400 {
    sent = around([30, 31, 33, 40, 200][rng.below(5)], edit rng)
    batches = shapes.batches_of(sent)
    is_clear = shapes.is_first_clearly_cheapest(batches, splits_in(sent))
    rank = cheapest(shapes.costs_of(sent))
    expect shapes.put(edit writer, sent) == rank
    missed += Int(rank == 0 and not is_clear)
  }

  expect missed <= 4
}

// Counts that are `part` of the way from one list to another. They move one request at a time, so
// their costs change in very small steps.
fn between(from: [Int], to: [Int], part: Int) -> Histogram {
  Histogram.of_counts(List.filled_by(from.size, bucket => {
    from[bucket] + ((to[bucket] - from[bucket]) * part + bucket * (whole / from.size)) / whole
  }))
}

const whole = 1 << 30

fn chosen(take shapes: Shapes, sent: Histogram) -> Rank {
  var writer = Writer.new()
  shapes.put(edit writer, sent)
}

// The quick check adds the costs in another order, so near a tie it can have them the wrong way up.
test "on both sides of a near tie, the shape that's chosen is the cheapest" {
  var rng = random.new(each(1, 2, 3, 4))
  size = each(20, 400, 3000)
  stale = List.filled_by(size, _ => 1_000_000 + rng.below(100_000))
  latest = stale.map(count => count + rng.below(200_000))
  var shapes = Shapes.new(size)
  for counts in [stale, latest] {
    sent = Histogram.of_counts(counts)
    shapes.store.promote(rank_count - 1)
    for _ in 0..5 {
      for batch in shapes.batches_of(sent) { shapes.store.learn(batch) }
    }
  }

  var below = 0, above = whole
  while above - below > 1 {
    middle = (below + above) / 2
    is_first = cheapest(shapes.costs_of(between(latest, stale, middle))) == 0
    if is_first { below = middle } else { above = middle }
  }

  tied = shapes.costs_of(between(latest, stale, above))
  expect cheapest(tied) == 1 and tied[0] - tied[1] < 16
  for step in -20..=20 {
    sent = between(latest, stale, above + 256 * step)
    expect chosen(shapes, sent) == cheapest(shapes.costs_of(sent))
  }
}
