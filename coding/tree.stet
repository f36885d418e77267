// Turns a histogram into a total and a series of splits, and back.
//
// A range of buckets is cut at its middle, and a split says how many of its requests are in the
// lower half. Only halves with requests in them are cut again. The splits go level by level, and
// from the lowest bucket to the highest within a level.
//
// The ranges in a level differ in size by one at most. So the last level is made of *cells*, which
// have one bucket or a pair, and every range above it is cut.

import ./histogram { BucketCount, Count, Entry, Histogram }

// Numbers the ranges in the order that they're cut. The whole range is 1, and the halves of n are
// 2n and 2n + 1.
pub type Node = u16

// A cell of one bucket isn't cut, and is only listed while `split` is at work.
pub data Split { node: Node, is_cut: Bool = true, total: Count, lower: Count }

// Returns how many levels there are above the cells.
inline fn cell_depth(bucket_count: BucketCount) -> Int { u64((bucket_count - 1) / 2).bit_width() }

// Returns a number that's above every node.
pub fn node_count(bucket_count: BucketCount) -> Size { 2 << cell_depth(bucket_count) }

// Where a bucket is: its cell's node, a bit that's set if the cell is a pair, and one that's set if
// it's the upper of the pair.
type Place = u32

// Returns the place of each entry. Eight of them go down the tree at once.
inline fn places_of(entries: [Entry], bucket_count: BucketCount) -> List<Place> {
  var places = List<Place>()
  places.reserve(entries.size + 7)
  for start in 0..entries.size by 8 {
    var offsets = [i32(0); 8], sizes = [i32(bucket_count); 8], nodes = [i32(1); 8]
    for lane in 0..8 {
      offsets[lane] = i32(entries[min(start + lane, entries.size - 1)].bucket)
    }

    for _ in 0..cell_depth(bucket_count) {
      for lane in 0..8 {
        half = sizes[lane] >> 1
        is_upper = offsets[lane] >= half
        offsets[lane] = if is_upper { offsets[lane] -% half } else { offsets[lane] }
        sizes[lane] = if is_upper { sizes[lane] -% half } else { half }
        nodes[lane] = (nodes[lane] <<% 1) | (if is_upper { 1 } else { 0 })
      }
    }

    var found = [u32(0); 8]
    for lane in 0..8 {
      found[lane] = u32.wrap((nodes[lane] <<% 2) | (sizes[lane] & 2) | offsets[lane])
    }

    places.extend(found)
  }

  places.truncate(entries.size)
  places
}

// Returns a histogram's splits.
//
// They're worked out from the last to the first, since a range's total is the sum of its halves'.
// Each half writes the whole split, as a branch on whether it's the first would be mispredicted.
pub inline fn split(histogram: Histogram) -> List<Split> {
  tested claim every split in result { split.total > 0 }

  if histogram.entries.is_empty() { return [] }
  places = places_of(histogram.entries, histogram.bucket_count)

  // An entry adds the ranges that are below the last one that it shares with the entry before.
  var size = cell_depth(histogram.bucket_count) + 1
  for at in 1..places.size { size += u64((places[at] ^ places[at - 1]) >> 2).bit_width() }
  var splits = List.filled(size, Split { node: 0, total: 0, lower: 0 })

  var start = size, previous: u32 = 0, total = 0
  for at, place in reverse places {
    count = histogram.entries[at].count
    is_new = place >> 2 != previous
    start -= Int(is_new)
    total = count + (if is_new { 0 } else { total })
    previous = place >> 2
    lower = if place & 1 == 0 { count } else { 0 }
    splits[start] = Split { node: u16(previous), total, lower, is_cut: place & 2 != 0 }
  }

  first_cell = start
  for at in reverse 1..size {
    half = splits[at]
    is_new = half.node >> 1 != previous
    start -= Int(is_new)
    total = half.total + (if is_new { 0 } else { total })
    previous = half.node >> 1
    lower = if half.node & 1 == 0 { half.total } else { 0 }
    splits[start] = Split { node: half.node >> 1, total, lower }
  }

  var end = first_cell
  for at in first_cell..size {
    cell = splits[at]
    splits[end] = cell
    end += Int(cell.is_cut)
  }

  splits.truncate(end)
  splits
}

// The buckets first..=last, which hold `total` requests.
data Span { node: Node, first: u16, last: u16, total: Count }

// Builds the histogram of `total` requests. `lower_of` is given each split's node and total, and
// returns how many of those are in the lower half.
//
// Both halves are stored, and an empty one is then dropped. A branch would be mispredicted.
pub inline fn join<E>(
  bucket_count: BucketCount,
  total: Count,
  lower_of: fn(Node, Count) -> Count fails E,
) -> Histogram fails E {
  require total > 0

  tested claim if succeeds {
    result.total == total and result.bucket_count == bucket_count
  }

  var queue = List<Span>(), head: Size = 0
  queue.reserve(128)
  queue.push(Span { node: 1, first: 0, last: u16(bucket_count - 1), total })
  first_cell = 1 << cell_depth(bucket_count)
  while queue[head].node < first_cell {
    span = queue[head]
    head += 1
    lower = lower_of(span.node, span.total)
    upper = span.total - lower
    middle = u16((Int(span.first) + Int(span.last) + 1) / 2)
    queue.push(Span { node: 2 * span.node, first: span.first, last: middle - 1, total: lower })
    queue.truncate(queue.size - Int(lower == 0))
    queue.push(Span { node: 2 * span.node + 1, first: middle, last: span.last, total: upper })
    queue.truncate(queue.size - Int(upper == 0))
  }

  var entries = List<Entry>()
  entries.reserve(2 * (queue.size - head))
  for cell in queue[head..] {
    lower = if cell.first == cell.last { 0 } else { lower_of(cell.node, cell.total) }
    entries.push(Entry { bucket: cell.first, count: lower })
    entries.truncate(entries.size - Int(lower == 0))
    entries.push(Entry { bucket: cell.last, count: cell.total - lower })
    entries.truncate(entries.size - Int(lower == cell.total))
  }

  Histogram.of_entries(bucket_count, total, entries)
}
