// Turns a histogram into a total and a series of splits, and back.
//
// A range of buckets is cut at its middle, and a split says how many of its requests are in the
// lower half. Only halves with requests in them are cut again. The splits go level by level, and
// from the lowest bucket to the highest within a level.
//
// The ranges in a level differ in size by one at most. So the last level is made of *cells*, which
// have one bucket or a pair, and every range above it is cut.

part proofs/ranges, proofs/splitting, proofs/joining

import ./histogram { BucketCount, Count, Entry, Histogram, are_entries }

// Numbers the ranges in the order that they're cut. The whole range is 1, and the halves of n are
// 2n and 2n + 1.
pub type Node = Int

// An occupied range, and how many of its requests are in its lower half. Only a cell of one bucket
// isn't a split.
pub data Range { total: Count, lower: Count, node: Node, is_split: Bool = true }

// A node's buckets are start..end.
pub spec data Bounds { start: Int, end: Int }

pub spec fn bounds_of(bucket_count: Int, node: Int) -> Bounds {
  opaque

  require bucket_count >= 1

  claim 0 <= result.start <= result.end <= bucket_count

  if node <= 1 { return Bounds { start: 0, end: bucket_count } }
  whole = bounds_of(bucket_count, node / 2)
  middle = (whole.start + whole.end) / 2
  if node % 2 == 0 { Bounds { ..whole, end: middle } } else { Bounds { ..whole, start: middle } }
}

pub spec fn requests_in(histogram: Histogram, node: Int) -> Int {
  opaque

  claim 0 <= result <= histogram.total by {
    bounds = bounds_of(histogram.bucket_count, node)
    part_of_the_sum(histogram.entries, bounds.start, bounds.end)
  }

  bounds = bounds_of(histogram.bucket_count, node)
  sum_between(histogram.entries, bounds.start, bounds.end)
}

spec fn sum_between(entries: [Entry], start: Int, end: Int) -> Int {
  entries.sum(entry => if start <= entry.bucket < end { entry.count } else { 0 })
}

pub spec fn has_halves(bucket_count: BucketCount, node: Int) -> Bool {
  bounds_of(bucket_count, node).end - bounds_of(bucket_count, node).start >= 2
}

// What a histogram's splits are: one for each occupied range of two or more buckets, from this node
// on. All of them are `splits_from(histogram, 1)`.
pub spec fn splits_from(histogram: Histogram, node: Int) -> List<Range> {
  opaque

  require node >= 1
  decreases node_count(histogram.bucket_count) - node

  if node >= node_count(histogram.bucket_count) { return [] }
  later = splits_from(histogram, node + 1)
  if requests_in(histogram, node) == 0 or not has_halves(histogram.bucket_count, node) {
    return later
  }

  [Range { total: requests_in(histogram, node), lower: requests_in(histogram, 2 * node), node }]
    + later
}

// Returns how many levels there are above the cells.
inline fn cell_depth(bucket_count: BucketCount) -> Int {
  claim 0 <= result <= 15 and 1 << result <= bucket_count <= 2 << result
  claim result == 0 or 1 << result < bucket_count

  u64((bucket_count - 1) / 2).bit_width()
}

inline fn first_cell(bucket_count: BucketCount) -> Size {
  claim 1 <= result <= 1 << 15

  1 << cell_depth(bucket_count)
}

// Returns a number that's above every node.
pub fn node_count(bucket_count: BucketCount) -> Size {
  claim 2 <= result <= 1 << 16

  2 * first_cell(bucket_count)
}

// Where a bucket is: its cell's node, a bit that's set if the cell is a pair, and one that's set if
// it's the upper of the pair.
type Place = u32

// Returns 0, and then the place of each entry. Sixteen of them go down the tree at once.
inline fn places_of(entries: [Entry], bucket_count: BucketCount) -> List<Place> {
  proved require every entry in entries { entry.bucket < bucket_count }

  claim are_places(result, entries, bucket_count)

  var places = List<Place>()
  places.reserve(entries.size + 16)
  places.push(0)
  for start in 0..entries.size by 16 {
    invariant places.size == start + 1 and places[0] == 0

    var buckets = [i32(0); 16]
    for lane in 0..16 {
      buckets[lane] = i32(entries[min(start + lane, entries.size - 1)].bucket)
    }

    places.extend(find_places(buckets, bucket_count))
  }

  places.truncate(entries.size + 1)
  places
}

inline fn find_places(buckets: [i32; 16], bucket_count: BucketCount) -> [Place; 16] {
  proved require every bucket in buckets { 0 <= bucket < bucket_count }

  claim every lane in 0..16 { is_place(result[lane], buckets[lane], bucket_count) }

  var offsets = buckets, sizes = [i32(bucket_count); 16], nodes = [i32(1); 16]
  for depth in 0..cell_depth(bucket_count) {
    invariant every at in 0..16 {
      is_inside(buckets[at], bucket_count, depth, nodes[at], sizes[at], offsets[at])
    }

    for lane in 0..16 {
      invariant every at in 0..16 {
        is_inside(
          buckets[at],
          bucket_count,
          depth + Int(at < lane),
          nodes[at],
          sizes[at],
          offsets[at],
        )
      }

      proof halves_meet(bucket_count, nodes[lane])
      half = sizes[lane] >> 1
      is_upper = offsets[lane] >= half
      offsets[lane] = if is_upper { offsets[lane] - half } else { offsets[lane] }
      sizes[lane] = if is_upper { sizes[lane] - half } else { half }
      nodes[lane] = (nodes[lane] << 1) | (if is_upper { 1 } else { 0 })
    }
  }

  var found = [u32(0); 16]
  for lane in 0..16 {
    proof packing_gives_a_place(
      buckets[lane],
      bucket_count,
      nodes[lane],
      sizes[lane],
      offsets[lane],
    )
    found[lane] = u32((nodes[lane] << 2) | (sizes[lane] & 2) | offsets[lane])
  }

  found
}

// A range that's waiting to be added to its other half.
data Half { total: Count, node: Int }

// Visits a histogram's occupied ranges from the last to the first, since each total is the sum of
// its halves'. `visit` is also told how many splits it has had. Returns how many there are.
//
// Each pass of a loop takes one half or both. A branch on which would be mispredicted.
pub inline fn visit_backward(histogram: Histogram, visit: fn(Int, Range)) -> Size {
  claim result == splits_from(histogram, 1).size

  entries = histogram.entries[..]
  places = places_of(entries, histogram.bucket_count)
  var queue = List<Half>(), left = entries.size, done = 0
  queue.reserve(2 * entries.size + 16)
  proof no_cell_is_taken_at_first(histogram)
  while left > 0 {
    invariant has_taken_cells(histogram, left, queue)
    invariant done == splits_from(histogram, last_node(histogram, queue)).size

    (range, taken) = last_cell(histogram, places, left, proof_only(queue))
    queue.push(Half { total: range.total, node: range.node })
    visit(done, range)
    done += Int(range.is_split)
    left -= taken
  }

  var head: Size = 0
  proof cells_are_halves(histogram, queue)
  if queue.is_empty() { return done }

  // No node is visited twice.
  for pass in 0..node_count(histogram.bucket_count) {
    invariant head < queue.size and are_halves(histogram, queue[head..])
    invariant done == splits_from(histogram, last_node(histogram, queue)).size
    invariant last_node(histogram, queue) + pass <= node_count(histogram.bucket_count)

    if head + 1 == queue.size { break }
    (range, taken) = next_whole(queue, head, proof_only(histogram))
    queue.push(Half { total: range.total, node: range.node })
    visit(done, range)
    done += 1
    head += taken
  }

  // From here up, one half has all of the requests.
  var node = queue[head].node
  proof last_half_is_alone(histogram, queue[head..])
  while node > 1 {
    invariant node >= 1 and done == splits_from(histogram, node).size
    invariant is_alone(histogram, node)

    proof lone_half_has_all(histogram, node)
    lower = if node & 1 == 0 { histogram.total } else { 0 }
    node >>= 1
    range = Range { total: histogram.total, lower, node }
    visit(done, range)
    done += 1
  }

  done
}

// Returns the cell that the first `left` entries end in, and how many of them it has.
inline fn last_cell(
  histogram: Histogram,
  places: [Place],
  left: Size,
  queue: ProofOnly<List<Half>>,
) -> (Range, Size) {
  proved require left > 0 and has_taken_cells(histogram, left, queue)
  proved require are_places(places, histogram.entries, histogram.bucket_count)

  claim never panics
  claim 1 <= result.1 <= left and comes_before(histogram, result.0, last_node(histogram, queue))
  claim has_taken_cells(histogram, left - result.1, queue + [half_of(result.0)])

  entries = histogram.entries[..]
  proof taking_a_cell(histogram, places, left, queue)
  (place, count) = (places[left], entries[left - 1].count)
  has_both = place ^ places[left - 1] == 1
  other = entries[left - 1 - Int(has_both)].count * Int(has_both)
  lower = if place & 1 == 0 { count } else { other }
  range = Range { total: count + other, lower, node: place >> 2, is_split: place & 2 != 0 }
  proof visiting_in_order(histogram, range, last_node(histogram, queue))
  (range, 1 + Int(has_both))
}

// Returns the range that queue[head] is a half of, and how many of its halves are waiting.
inline fn next_whole(queue: [Half], head: Size, histogram: ProofOnly<Histogram>) -> (Range, Size) {
  proved require head + 1 < queue.size and are_halves(histogram, queue[head..])

  claim never panics
  claim 1 <= result.1 <= 2 and result.0.is_split
  claim comes_before(histogram, result.0, last_node(histogram, queue))
  claim are_halves(histogram, (queue + [half_of(result.0)])[head + result.1..])

  (half, next) = (queue[head], queue[head + 1])
  proof taking_halves(histogram, queue[head..])
  has_both = half.node ^ next.node == 1
  other = next.total * Int(has_both)
  lower = if half.node & 1 == 0 { half.total } else { other }
  range = Range { total: half.total + other, lower, node: half.node >> 1 }
  proof visiting_in_order(histogram, range, last_node(histogram, queue))
  (range, 1 + Int(has_both))
}

// Returns a histogram's splits, in order.
pub fn splits_of(histogram: Histogram) -> List<Range> {
  claim result == splits_from(histogram, 1)
  claim every split in result { split.total > 0 }

  var splits = List<Range>()
  spec all = splits_from(histogram, 1)
  _ = visit_backward(histogram, (done, range) => {
    invariant splits.size == done and done <= all.size
    invariant every at in 0..done { splits[at] == all[all.size - 1 - at] }

    if range.is_split { splits.push(range) }
  })

  splits.reverse()
  proof splits_are_sound(histogram, 1)
  splits
}

// The buckets first..=last, which hold `total` requests.
pub data Span { total: Count, node: u32, first: u16, last: u16 }

const no_span = Span { total: 0, node: 0, first: 0, last: 0 }

// Builds the histogram of `total` requests. `lower_of` is given each split's number and span, and
// returns how many of its requests are in the lower half. It's also shown the next span, if that's
// known yet.
//
// `sent` is only for proofs. As long as the answers are those of its splits, so are the questions,
// and it's what gets built.
//
// What may not be needed is stored anyway, and then overwritten. A branch would be mispredicted.
pub inline fn join<E>(
  bucket_count: BucketCount,
  total: Count,
  lower_of: fn(Int, Span, Span?) -> Count fails E,
  sent: ProofOnly<Histogram> = unknown(),
) -> Histogram fails E {
  require total > 0

  spec splits = splits_from(sent, 1)
  spec is_alike = sent.bucket_count == bucket_count and sent.total == total

  claim if succeeds {
    result.total == total and result.bucket_count == bucket_count
  }

  claim if succeeds and is_alike and was_told(splits) {
    result == sent and ask.calls.size == splits.size
  }

  claim before ask(number: number) { number == ask.calls.size }

  var queue = List.filled(64, no_span), head: Size = 0, tail: Size = 1, done = 0
  queue[0] = Span { total, node: 1, first: 0, last: u16(bucket_count - 1) }
  cells_start = first_cell(bucket_count)
  proof the_root_is_waiting(queue[..1], bucket_count, total, sent)

  // Each range above the cells is cut at most once.
  for pass in 0..cells_start {
    invariant head < tail <= queue.size and are_waiting(queue[head..tail], bucket_count, total)
    invariant done == pass and done < queue[head].node and done == ask.calls.size
    invariant if is_alike and was_told(splits) { are_from(sent, queue[head..tail], done) }

    if queue[head].node >= cells_start { break }
    spec waiting = queue[head..tail]
    proof the_first_is_a_split(waiting, bucket_count, total, sent, done)
    span = queue[head]
    head += 1
    has_next = head < tail and queue[head].node < cells_start
    lower = ask(lower_of, done, span, if has_next { queue[head] } else { none })
    if tail + 2 > queue.size { (head, tail) = make_room(edit queue, head, tail) }
    prove queue[head..tail] == waiting[1..]
    tail = add_halves(edit queue, head, tail, span, lower)
    proof cutting_the_first(waiting, lower, bucket_count, total, sent, done)
    done = pass + 1
  }

  cells = queue[head..tail]
  spec wanted = cells.filter(is_pair)
  proof the_pairs_are_the_last_splits(cells, bucket_count, total, sent, done)
  var (pairs, pair_count) = pairs_among(cells)

  // Each pair's total is replaced by the count in its lower bucket.
  for at in 0..pair_count {
    invariant pair_count < pairs.size
      and every later in at..pair_count { pairs[later] == wanted[later] }
    invariant done + at == ask.calls.size
    invariant every earlier in 0..at { pairs[earlier].total <= wanted[earlier].total }
    invariant if is_alike and was_told(splits) {
      are_from(sent, cells, done)
        and every earlier in 0..at { pairs[earlier].total == splits[done + earlier].lower }
    }

    lower =
      ask(lower_of, done + at, pairs[at], if at + 1 < pair_count { pairs[at + 1] } else { none })
    set_lower(edit pairs[at], lower)
  }

  joined =
    Histogram.of_entries(bucket_count, total, entries_of(cells, pairs, proof_only(bucket_count)))
  proof if is_alike and was_told(splits) {
    the_cells_give_it_back(joined, sent, cells, pairs, done)
  }

  joined
}

// Every question goes through here, so that a claim can speak of the answers.
inline fn ask<E>(
  lower_of: fn(Int, Span, Span?) -> Count fails E,
  number: Int,
  span: Span,
  next: Span?,
) -> Count fails E {
  lower_of(number, span, next)
}

// Whether each answer so far was that of the split with its number.
spec fn was_told(splits: [Range]) -> Bool {
  every ask(number: number) returned lower { splits.get(number)?.lower == lower }
}

inline fn unknown() -> ProofOnly<Histogram> { proof_only(Histogram.new(1)) }

// Returns a list that starts with the cells that are pairs, and how many those are.
inline fn pairs_among(cells: [Span]) -> (List<Span>, Size) {
  proved require cells.size <= 1 << 16

  claim never panics
  claim result.1 < result.0.size and result.0[..result.1] == cells.filter(is_pair)

  var pairs = List.filled(cells.size + 1, no_span), count: Size = 0
  for cell in cells {
    pairs[count] = cell
    count += Int(cell.first != cell.last)
  }

  (pairs, count)
}

inline fn set_lower(edit pair: Span, lower: Count) {
  require lower <= pair.total

  pair.total = lower
}

// Returns the cells' occupied buckets. `pairs` has the count in each pair's lower bucket.
inline fn entries_of(
  cells: [Span],
  pairs: [Span],
  bucket_count: ProofOnly<BucketCount>,
) -> List<Entry> {
  proved require are_cells(cells, bucket_count) and have_lowers(pairs, cells)

  claim never panics
  claim result == entries_for(cells, pairs)
  claim are_entries(result, cells.sum(cell => cell.total), bucket_count)

  var entries = List.filled(2 * cells.size + 1, Entry { bucket: 0, count: 0 })
  var size: Size = 0, pair: Size = 0
  for at, cell in cells {
    invariant pair == cells[..at].filter(is_pair).size
    invariant entries[..size] == entries_for(cells[..at], pairs)

    proof one_more_cell(cells, pairs, at)
    lower = pairs[pair].total * Int(cell.first != cell.last)
    pair += Int(cell.first != cell.last)
    entries[size] = Entry { bucket: cell.first, count: lower }
    size += Int(lower > 0)
    entries[size] = Entry { bucket: cell.last, count: cell.total - lower }
    size += Int(lower < cell.total)
  }

  proof cells_give_entries(cells, pairs, bucket_count, cells.size)
  entries.truncate(size)
  entries
}

// Adds a span's occupied halves to queue[head..tail], and returns its new tail.
inline fn add_halves(edit queue: [Span], head: Size, tail: Size, span: Span, lower: Count) -> Size {
  require lower <= span.total
  proved require head <= tail and tail + 2 <= queue.size and can_be_cut(span)

  claim never panics
  claim tail < result <= tail + 2
  claim queue[head..result] == (old queue)[head..tail] + halves_of(span, lower)

  upper = span.total - lower
  middle = u16((Int(span.first) + Int(span.last) + 1) / 2)
  queue[tail] = Span { total: lower, node: 2 * span.node, first: span.first, last: middle - 1 }
  next = tail + Int(lower > 0)
  queue[next] = Span { total: upper, node: 2 * span.node + 1, first: middle, last: span.last }
  next + Int(upper > 0)
}

// Moves the spans that are waiting to the front of the queue, and returns where they are.
inline fn make_room(edit queue: List<Span>, head: Size, tail: Size) -> (Size, Size) {
  proved require head <= tail <= queue.size and tail - head <= 1 << 16

  claim never panics
  claim result == (0, tail - head) and tail - head + 2 <= queue.size
  claim queue[..tail - head] == (old queue)[head..tail]

  queue.copy_items(head, 0, tail - head)
  queue.grow_to(2 * (tail - head) + 2, no_span)
  (0, tail - head)
}
