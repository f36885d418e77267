// Lemmas about where the nodes' ranges are, and how many requests they have.

part of tree

proof fn halves_meet(bucket_count: BucketCount, node: Int) {
  require node >= 1

  spec whole = bounds_of(bucket_count, node)
  spec middle = (whole.start + whole.end) / 2

  claim bounds_of(bucket_count, 2 * node) == Bounds { ..whole, end: middle }

  claim bounds_of(bucket_count, 2 * node + 1) == Bounds { ..whole, start: middle }
}

// A level's ranges are each within a bucket of an even share, and they follow one another.
proof fn level_is_even(bucket_count: BucketCount, depth: Int, node: Int) {
  require 0 <= depth <= 15, 1 << depth <= node < 2 << depth
  decreases depth

  spec bounds = bounds_of(bucket_count, node)
  spec size = bounds.end - bounds.start

  claim (size - 1) << depth < bucket_count < (size + 1) << depth
  claim node + 1 == 2 << depth or bounds.end == bounds_of(bucket_count, node + 1).start

  if depth > 0 { level_is_even(bucket_count, depth - 1, node / 2) }
}

spec fn is_cell(bucket_count: BucketCount, node: Int) -> Bool {
  first_cell(bucket_count) <= node < node_count(bucket_count)
}

proof fn cells_have_one_or_two(bucket_count: BucketCount, node: Int) {
  require is_cell(bucket_count, node)

  spec bounds = bounds_of(bucket_count, node)

  claim 1 <= bounds.end - bounds.start <= 2

  level_is_even(bucket_count, cell_depth(bucket_count), node)
}

proof fn ranges_above_cells_have_halves(bucket_count: BucketCount, node: Int) {
  require 1 <= node < first_cell(bucket_count)

  claim has_halves(bucket_count, node)

  depth = u64(node).bit_width() - 1
  level_is_even(bucket_count, depth, node)
}

proof fn cells_are_in_order(bucket_count: BucketCount, earlier: Int, later: Int) {
  require is_cell(bucket_count, earlier), is_cell(bucket_count, later), earlier < later
  decreases later

  claim bounds_of(bucket_count, earlier).end <= bounds_of(bucket_count, later).start

  level_is_even(bucket_count, cell_depth(bucket_count), later - 1)
  if earlier < later - 1 { cells_are_in_order(bucket_count, earlier, later - 1) }
}

proof fn part_of_the_sum(entries: [Entry], start: Int, end: Int) {
  claim 0 <= sum_between(entries, start, end) <= entries.sum(entry => entry.count)
}

proof fn halves_add_up(histogram: Histogram, node: Int) {
  require node >= 1

  claim requests_in(histogram, node)
    == requests_in(histogram, 2 * node) + requests_in(histogram, 2 * node + 1)
}

proof fn the_root_has_the_total(histogram: Histogram) {
  claim requests_in(histogram, 1) == histogram.total
}

spec fn are_empty(histogram: Histogram, from: Int, to: Int) -> Bool {
  every node in from..to { requests_in(histogram, node) == 0 }
}

proof fn empty_with_their_halves(histogram: Histogram, from: Int, to: Int) {
  require from >= 1
  decreases to - from

  claim are_empty(histogram, from, to) == are_empty(histogram, 2 * from, 2 * to)

  if from < to {
    empty_with_their_halves(histogram, from + 1, to)
    halves_add_up(histogram, from)
  }
}

proof fn empty_nodes_have_no_splits(histogram: Histogram, from: Int, to: Int) {
  require 1 <= from <= to, are_empty(histogram, from, to)
  decreases to - from

  claim splits_from(histogram, from) == splits_from(histogram, to)

  if from < to { empty_nodes_have_no_splits(histogram, from + 1, to) }
}

proof fn later_splits_are_the_last(histogram: Histogram, node: Int) {
  require node >= 1
  decreases node

  spec all = splits_from(histogram, 1)
  spec later = splits_from(histogram, node)

  claim later.size <= all.size and all[all.size - later.size..] == later

  if node > 1 { later_splits_are_the_last(histogram, node - 1) }
}

pub spec fn is_sound(split: Range, histogram: Histogram) -> Bool {
  split.is_split
    and 1 <= split.node < node_count(histogram.bucket_count)
    and split.lower <= split.total
    and 0 < split.total <= histogram.total
}

pub proof fn splits_are_sound(histogram: Histogram, node: Int) {
  require node >= 1
  decreases node_count(histogram.bucket_count) - node

  spec splits = splits_from(histogram, node)

  claim splits.size <= max(node_count(histogram.bucket_count) - node, 0)
  claim every split in splits { is_sound(split, histogram) and split.node >= node }
  claim every later in 0..splits.size {
    every earlier in 0..later { splits[earlier].node < splits[later].node }
  }

  if node < node_count(histogram.bucket_count) { splits_are_sound(histogram, node + 1) }
}

pub spec fn nodes_of(splits: [Range]) -> List<Int> { splits.map(split => split.node) }

proof fn which_nodes_are_split(histogram: Histogram, from: Int, node: Int) {
  require from >= 1
  decreases node_count(histogram.bucket_count) - from

  claim nodes_of(splits_from(histogram, from)).has(node)
    == (from <= node < node_count(histogram.bucket_count)
      and requests_in(histogram, node) > 0
      and has_halves(histogram.bucket_count, node))

  if from < node_count(histogram.bucket_count) { which_nodes_are_split(histogram, from + 1, node) }
}

// A range is only split if the range that it's in is.
pub proof fn splits_start_at_the_top(histogram: Histogram) {
  spec nodes = nodes_of(splits_from(histogram, 1))

  claim every node in nodes { node == 1 or nodes.has(node / 2) } by {
    which_nodes_are_split(histogram, 1, node)
    which_nodes_are_split(histogram, 1, node / 2)
  }
}
