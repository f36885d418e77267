// Turns a histogram into a total and a series of splits, and back.
//
// A range of buckets is cut at its middle, and a split says how many of its requests are in the
// lower half. Only halves with requests in them are cut again. The splits go level by level, and
// from the lowest bucket to the highest within a level.
//
// The ranges in a level differ in size by one at most. So the last level is made of *cells*, which
// have one bucket or a pair, and every range above it is cut.

import ./histogram { BucketCount, Count, Entry, Histogram }

// Numbers the ranges in the order that they're cut. The whole range is 1, and the halves of n are
// 2n and 2n + 1.
pub type Node = Int

// An occupied range, and how many of its requests are in its lower half. Only a cell of one bucket
// isn't a split.
pub data Range { total: Count, lower: Count, node: Node, is_split: Bool = true }

// Returns how many levels there are above the cells.
inline fn cell_depth(bucket_count: BucketCount) -> Int { u64((bucket_count - 1) / 2).bit_width() }

// Returns a number that's above every node.
pub fn node_count(bucket_count: BucketCount) -> Size { 2 << cell_depth(bucket_count) }

// Where a bucket is: its cell's node, a bit that's set if the cell is a pair, and one that's set if
// it's the upper of the pair.
type Place = u32

// Returns 0, and then the place of each entry. Sixteen of them go down the tree at once.
inline fn places_of(entries: [Entry], bucket_count: BucketCount) -> List<Place> {
  var places = List<Place>()
  places.reserve(entries.size + 16)
  places.push(0)
  for start in 0..entries.size by 16 {
    var offsets = [i32(0); 16], sizes = [i32(bucket_count); 16], nodes = [i32(1); 16]
    for lane in 0..16 {
      offsets[lane] = i32(entries[min(start + lane, entries.size - 1)].bucket)
    }

    for _ in 0..cell_depth(bucket_count) {
      for lane in 0..16 {
        half = sizes[lane] >> 1
        is_upper = offsets[lane] >= half
        offsets[lane] = if is_upper { offsets[lane] - half } else { offsets[lane] }
        sizes[lane] = if is_upper { sizes[lane] - half } else { half }
        nodes[lane] = (nodes[lane] << 1) | (if is_upper { 1 } else { 0 })
      }
    }

    var found = [u32(0); 16]
    for lane in 0..16 {
      found[lane] = u32((nodes[lane] << 2) | (sizes[lane] & 2) | offsets[lane])
    }

    places.extend(found)
  }

  places.truncate(entries.size + 1)
  places
}

// A range that's waiting to be added to its other half.
data Half { total: Count, node: Int }

// Visits a histogram's occupied ranges from the last to the first, since each total is the sum of
// its halves'.
//
// Each pass of a loop takes one half or both. A branch on which would be mispredicted.
pub inline fn visit_backward(histogram: Histogram, visit: fn(Range)) {
  entries = histogram.entries[..]
  places = places_of(entries, histogram.bucket_count)
  var queue = List<Half>(), left = entries.size
  queue.reserve(2 * entries.size + 16)
  while left > 0 {
    (place, count) = (places[left], entries[left - 1].count)
    has_both = place ^ places[left - 1] == 1
    other = entries[left - 1 - Int(has_both)].count * Int(has_both)
    lower = if place & 1 == 0 { count } else { other }
    queue.push(Half { total: count + other, node: place >> 2 })
    visit(Range { total: count + other, lower, node: place >> 2, is_split: place & 2 != 0 })
    left -= 1 + Int(has_both)
  }

  var head: Size = 0
  while head + 1 < queue.size {
    invariant every waiting in queue { waiting.total > 0 }

    (half, next) = (queue[head], queue[head + 1])
    has_both = half.node ^ next.node == 1
    other = next.total * Int(has_both)
    lower = if half.node & 1 == 0 { half.total } else { other }
    queue.push(Half { total: half.total + other, node: half.node >> 1 })
    visit(Range { total: half.total + other, lower, node: half.node >> 1 })
    head += 1 + Int(has_both)
  }

  // From here up, one half has all of the requests.
  var node = queue.last()?.node else return
  while node > 1 {
    lower = if node & 1 == 0 { histogram.total } else { 0 }
    node >>= 1
    visit(Range { total: histogram.total, lower, node })
  }
}

// Returns a histogram's splits, in order.
pub fn splits_of(histogram: Histogram) -> List<Range> {
  claim every split in result { split.total > 0 }

  var splits = List<Range>()
  visit_backward(histogram, range => {
    invariant every split in splits { split.total > 0 }

    if range.is_split { splits.push(range) }
  })

  splits.reverse()
  splits
}

// The buckets first..=last, which hold `total` requests.
pub data Span { total: Count, node: u32, first: u16, last: u16 }

spec fn are_shares_of(spans: [Span], total: Int) -> Bool {
  spans.sum(span => span.total) == total and every span in spans { span.total > 0 }
}

const no_span = Span { total: 0, node: 0, first: 0, last: 0 }

// Builds the histogram of `total` requests. `lower_of` is given each split's span, and returns how
// many of its requests are in the lower half. It's also shown the next one, if that's known yet.
//
// What may not be needed is stored anyway, and then overwritten. A branch would be mispredicted.
pub inline fn join<E>(
  bucket_count: BucketCount,
  total: Count,
  lower_of: fn(Span, Span?) -> Count fails E,
) -> Histogram fails E {
  require total > 0

  claim if succeeds {
    result.total == total and result.bucket_count == bucket_count
  }

  var queue = List.filled(64, no_span), head: Size = 0, tail: Size = 1
  queue[0] = Span { total, node: 1, first: 0, last: u16(bucket_count - 1) }
  first_cell = 1 << cell_depth(bucket_count)
  while queue[head].node < first_cell {
    invariant head < tail <= queue.size and are_shares_of(queue[head..tail], total)

    span = queue[head]
    head += 1
    prove queue[head..tail].sum(waiting => waiting.total) == total - span.total
    has_next = head < tail and queue[head].node < first_cell
    prove span.total > 0  // An empty half is never explored.
    lower = lower_of(span, if has_next { queue[head] } else { none })
    if tail + 2 > queue.size { (head, tail) = make_room(edit queue, head, tail) }
    prove queue[head..tail].sum(waiting => waiting.total) == total - span.total
    tail = add_halves(edit queue, head, tail, span, lower)
  }

  cells = queue[head..tail]
  var pairs = List.filled(cells.size + 1, no_span), pair_count: Size = 0
  for cell in cells {
    invariant pair_count < pairs.size and every at in 0..pair_count { pairs[at].total > 0 }

    pairs[pair_count] = cell
    pair_count += Int(cell.first != cell.last)
  }

  // Each pair's total is replaced by the count in its lower bucket.
  for at in 0..pair_count {
    invariant pair_count < pairs.size and every later in at..pair_count { pairs[later].total > 0 }

    pairs[at].total = lower_of(pairs[at], if at + 1 < pair_count { pairs[at + 1] } else { none })
  }

  var entries = List.filled(cells.size + pair_count + 1, Entry { bucket: 0, count: 0 })
  var size: Size = 0, pair: Size = 0
  for at, cell in cells {
    invariant entries[..size].sum(entry => entry.count) == cells[..at].sum(span => span.total)

    lower = pairs[pair].total * Int(cell.first != cell.last)
    pair += Int(cell.first != cell.last)
    entries[size] = Entry { bucket: cell.first, count: lower }
    size += Int(lower > 0)
    entries[size] = Entry { bucket: cell.last, count: cell.total - lower }
    size += Int(lower < cell.total)
  }

  entries.truncate(size)
  Histogram.of_entries(bucket_count, total, entries)
}

// Adds a span's occupied halves to queue[head..tail], and returns its new tail.
inline fn add_halves(edit queue: [Span], head: Size, tail: Size, span: Span, lower: Count) -> Size {
  proved require head <= tail and tail + 2 <= queue.size and span.total > 0
  proved require every waiting in queue[head..tail] { waiting.total > 0 }

  claim tail < result <= tail + 2
  claim are_shares_of(
    queue[head..result],
    (old queue)[head..tail].sum(one => one.total) + span.total,
  )

  upper = span.total - lower
  middle = u16((Int(span.first) + Int(span.last) + 1) / 2)
  queue[tail] = Span { total: lower, node: 2 * span.node, first: span.first, last: middle - 1 }
  next = tail + Int(lower > 0)
  queue[next] = Span { total: upper, node: 2 * span.node + 1, first: middle, last: span.last }
  next + Int(upper > 0)
}

// Moves the spans that are waiting to the front of the queue, and returns where they are.
inline fn make_room(edit queue: List<Span>, head: Size, tail: Size) -> (Size, Size) {
  proved require head <= tail <= queue.size

  claim result == (0, tail - head) and tail - head + 2 <= queue.size
  claim queue[..tail - head] == (old queue)[head..tail]

  queue.copy_items(head, 0, tail - head)
  queue.grow_to(2 * (tail - head) + 2, no_span)
  (0, tail - head)
}
