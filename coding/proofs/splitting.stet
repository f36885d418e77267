// What holds at each step of `visit_backward`.

part of tree

// Whether a bucket is `offset` into a node's `size` buckets, at a depth.
spec fn is_inside(
  bucket: Int,
  bucket_count: BucketCount,
  depth: Int,
  node: Int,
  size: Int,
  offset: Int,
) -> Bool {
  bounds = bounds_of(bucket_count, node)
  0 <= depth <= 15
    and 1 << depth <= node < 2 << depth
    and size == bounds.end - bounds.start
    and offset == bucket - bounds.start
    and 0 <= offset < size
}

spec fn is_place(place: Int, bucket: Int, bucket_count: BucketCount) -> Bool {
  opaque

  bounds = bounds_of(bucket_count, place / 4)
  is_cell(bucket_count, place / 4)
    and bounds.end - bounds.start == 1 + place / 2 % 2
    and bucket == bounds.start + place % 2
    and bucket < bounds.end
}

spec fn are_places(places: [Place], entries: [Entry], bucket_count: BucketCount) -> Bool {
  places.size == entries.size + 1
    and places[0] == 0
    and every at, entry in entries { is_place(places[at + 1], entry.bucket, bucket_count) }
}

proof fn packing_gives_a_place(
  bucket: Int,
  bucket_count: BucketCount,
  node: i32,
  size: i32,
  offset: i32,
) {
  require is_inside(bucket, bucket_count, cell_depth(bucket_count), node, size, offset)

  claim 1 <= node < 1 << 16 and 0 <= offset < size <= 2
  claim is_place((node << 2) | (size & 2) | offset, bucket, bucket_count)

  cells_have_one_or_two(bucket_count, node)
  prove (node << 2) | (size & 2) | offset == 4 * node + 2 * (size - 1) + offset
}

spec fn half_of(range: Range) -> Half { Half { total: range.total, node: range.node } }

// The node that was visited last.
spec fn last_node(histogram: Histogram, queue: [Half]) -> Int {
  claim result >= 1

  max(queue.last()?.node else node_count(histogram.bucket_count), 1)
}

// Whether this is the range to visit after the node `last`.
spec fn comes_before(histogram: Histogram, range: Range, last: Int) -> Bool {
  all = splits_from(histogram, 1)
  1 <= range.node < last <= node_count(histogram.bucket_count)
    and range.lower <= range.total
    and 0 < range.total <= histogram.total
    and splits_from(histogram, range.node).size
      == splits_from(histogram, last).size + Int(range.is_split)
    and splits_from(histogram, range.node).size <= all.size < 1 << 16
    and (not range.is_split or all[all.size - 1 - splits_from(histogram, last).size] == range)
}

proof fn visiting_in_order(histogram: Histogram, range: Range, last: Int) {
  require 1 <= range.node < last <= node_count(histogram.bucket_count)
  require range.total == requests_in(histogram, range.node), range.total > 0
  require range.is_split == has_halves(histogram.bucket_count, range.node)
  require range.lower
    == if range.is_split { requests_in(histogram, 2 * range.node) } else { range.total }
  require are_empty(histogram, range.node + 1, last)

  claim comes_before(histogram, range, last)

  empty_nodes_have_no_splits(histogram, range.node + 1, last)
  later_splits_are_the_last(histogram, range.node)
  splits_are_sound(histogram, 1)
}

// Whether these are occupied nodes with their totals, in falling order, and none is left out.
spec fn is_falling_run(histogram: Histogram, halves: [Half]) -> Bool {
  every half in halves {
    1 <= half.node < node_count(histogram.bucket_count)
      and half.total == requests_in(histogram, half.node)
      and half.total > 0
  }
    and every at in 1..halves.size {
      halves[at].node < halves[at - 1].node
        and are_empty(histogram, halves[at].node + 1, halves[at - 1].node)
    }
}

// Whether the queue has the cells of all but the first `left` entries.
spec fn has_taken_cells(histogram: Histogram, left: Int, queue: [Half]) -> Bool {
  opaque

  claim not result or (0 <= left <= histogram.entries.size and queue.size <= 1 << 16)

  bucket_count = histogram.bucket_count
  last = last_node(histogram, queue)
  edge = if queue.is_empty() { bucket_count } else { bounds_of(bucket_count, last).start }
  0 <= left <= histogram.entries.size
    and is_falling_run(histogram, queue)
    and first_cell(bucket_count) <= last <= node_count(bucket_count) - queue.size
    and (queue.is_empty() or are_empty(histogram, queue[0].node + 1, node_count(bucket_count)))
    and every at, entry in histogram.entries { (at < left) == (entry.bucket < edge) }
}

proof fn no_cell_is_taken_at_first(histogram: Histogram) {
  claim has_taken_cells(histogram, histogram.entries.size, [])
  claim splits_from(histogram, node_count(histogram.bucket_count)) == []
}

// The cells between the entries that are left and those that were taken are empty.
proof fn cells_between_are_empty(histogram: Histogram, left: Int, queue: [Half], from: Int) {
  spec last = last_node(histogram, queue)

  require has_taken_cells(histogram, left, queue),
    first_cell(histogram.bucket_count) <= from <= last
  require left == 0
    or from == last
    or histogram.entries[left - 1].bucket < bounds_of(histogram.bucket_count, from).start
  decreases last - from

  claim are_empty(histogram, from, last)

  unfold has_taken_cells(histogram, left, queue)
  if from < last {
    if from + 1 < last { cells_are_in_order(histogram.bucket_count, from, from + 1) }
    cells_between_are_empty(histogram, left, queue, from + 1)
  }
}

proof fn same_cell(a: Place, b: Place) { claim (a ^ b == 1) == (a / 2 == b / 2 and a != b) by bits }

proof fn taking_a_cell(histogram: Histogram, places: [Place], left: Size, queue: [Half]) {
  require left > 0, has_taken_cells(histogram, left, queue)
  require are_places(places, histogram.entries, histogram.bucket_count)

  spec entries = histogram.entries
  spec place = places[left]
  spec node = place / 4
  spec has_both = place ^ places[left - 1] == 1
  spec count = entries[left - 1].count
  spec other = if has_both and left >= 2 { entries[left - 2].count } else { 0 }
  spec last = last_node(histogram, queue)

  claim not has_both or left >= 2
  claim 1 <= node < last <= node_count(histogram.bucket_count)
  claim requests_in(histogram, node) == count + other
  claim has_halves(histogram.bucket_count, node) == (place / 2 % 2 == 1)
  claim place % 4 != 1
  claim place % 4 < 2
    or requests_in(histogram, 2 * node) == if place % 2 == 0 { count } else { other }
  claim are_empty(histogram, node + 1, last)
  claim has_taken_cells(
    histogram,
    left - 1 - Int(has_both),
    queue + [Half { total: requests_in(histogram, node), node }],
  )

  bucket_count = histogram.bucket_count
  bounds = bounds_of(bucket_count, node)
  prove is_place(place, entries[left - 1].bucket, bucket_count)
  same_cell(place, places[left - 1])
  if left >= 2 { prove has_both == (entries[left - 2].bucket >= bounds.start) }

  if last < node { cells_are_in_order(bucket_count, last, node) }
  prove every at, entry in entries { (at < left) == (entry.bucket < bounds.end) }

  cells_between_are_empty(histogram, left, queue, node + 1)
}

// Whether these are all of the halves whose wholes haven't been visited.
spec fn are_halves(histogram: Histogram, halves: [Half]) -> Bool {
  opaque

  halves.size > 0
    and is_falling_run(histogram, halves)
    and halves[0].node < 2 * last_node(histogram, halves)
    and are_empty(histogram, halves[0].node + 1, 2 * last_node(histogram, halves))
}

proof fn cells_are_halves(histogram: Histogram, queue: [Half]) {
  require has_taken_cells(histogram, 0, queue)

  spec last = last_node(histogram, queue)

  claim if queue.is_empty() {
    splits_from(histogram, 1) == splits_from(histogram, last)
  } else {
    are_halves(histogram, queue)
  }

  if queue.is_empty() {} else {
    cells_between_are_empty(histogram, 0, queue, first_cell(histogram.bucket_count))
    empty_with_their_halves(histogram, first_cell(histogram.bucket_count), last)
  }
}

proof fn taking_halves(histogram: Histogram, halves: [Half]) {
  require halves.size >= 2, are_halves(histogram, halves)

  spec half = halves[0]
  spec has_both = half.node ^ halves[1].node == 1
  spec other = if has_both { halves[1].total } else { 0 }
  spec node = half.node / 2
  spec last = last_node(histogram, halves)

  claim 1 <= node < last <= node_count(histogram.bucket_count)
  claim requests_in(histogram, node) == half.total + other and half.total > 0
  claim requests_in(histogram, 2 * node) == if half.node % 2 == 0 { half.total } else { other }
  claim has_halves(histogram.bucket_count, node) and are_empty(histogram, node + 1, last)
  claim are_halves(
    histogram,
    halves[1 + Int(has_both)..] + [Half { total: requests_in(histogram, node), node }],
  )

  halves_add_up(histogram, node)
  ranges_above_cells_have_halves(histogram.bucket_count, node)
}

// Whether a node is occupied, and no other is between it and its own halves.
spec fn is_alone(histogram: Histogram, node: Int) -> Bool {
  opaque

  1 <= node < node_count(histogram.bucket_count)
    and requests_in(histogram, node) > 0
    and are_empty(histogram, node + 1, 2 * node)
}

proof fn last_half_is_alone(histogram: Histogram, halves: [Half]) {
  require halves.size == 1, are_halves(histogram, halves)

  claim halves[0].node >= 1 and is_alone(histogram, halves[0].node)
}

proof fn lone_half_has_all(histogram: Histogram, node: Node) {
  require node > 1, is_alone(histogram, node)
  decreases node

  spec lower = if node % 2 == 0 { histogram.total } else { 0 }

  claim requests_in(histogram, node) == histogram.total and is_alone(histogram, node / 2)
  claim comes_before(histogram, Range { total: histogram.total, lower, node: node / 2 }, node)

  whole = node / 2
  halves_add_up(histogram, whole)
  if whole > 1 { lone_half_has_all(histogram, whole) } else { the_root_has_the_total(histogram) }
  ranges_above_cells_have_halves(histogram.bucket_count, whole)
  visiting_in_order(histogram, Range { total: histogram.total, lower, node: whole }, node)
}
