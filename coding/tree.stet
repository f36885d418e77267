// Turns a histogram into a total and a series of splits, and back.
//
// A range of buckets is cut at its middle, and a split says how many of its requests are in the
// lower half. Only halves with requests in them are cut again. The splits go level by level, and
// from the lowest bucket to the highest within a level.

import ./histogram { Bucket, BucketCount, Count, Histogram }

// No two ranges are cut at the same place, so `middle`, the first bucket of the upper half, also
// says which range this is.
pub data Split { middle: Bucket, total: Count, lower: Count }

// The buckets first..=last, which hold `total` requests and are `depth` cuts from the whole range.
data Span { first: u16, last: u16, depth: u8, total: Count }

// Scratch space, which is made once so that no histogram has to pay for the empty buckets.
pub type Tree {
  pub readonly bucket_count: BucketCount,
  // After this many cuts, every range is a single bucket.
  depth: u8,
  queue: List<Span>,
  // The requests in the lower half of each range, by its middle. All are 0 between calls.
  lowers: List<Count>,
}

pub fn Tree.new(bucket_count: BucketCount) -> Tree {
  depth = u64(bucket_count - 1).bit_width()
  Tree {
    bucket_count,
    depth: u8(depth),
    queue: List.filled(2 << depth, Span { first: 0, last: 0, depth: 0, total: 0 }),
    lowers: List.filled(bucket_count, 0),
  }
}

inline fn middle_of(first: Int, last: Int) -> Int { (first + last + 1) / 2 }

// Replaces the contents of `splits` with those of the histogram.
pub fn Tree.split(edit self, histogram: Histogram, edit splits: List<Split>) {
  require histogram.bucket_count == @bucket_count

  claim every split in splits { split.total > 0 }

  for entry in histogram.entries {
    var first = 0, last = @bucket_count - 1
    for _ in 0..@depth {
      middle = middle_of(first, last)
      is_lower = entry.bucket < middle
      @lowers[middle] += entry.count * Int(is_lower)
      first = if is_lower { first } else { middle }
      last = if is_lower { middle - 1 } else { last }
    }
  }

  splits.clear()
  _ = walk(edit @queue, @bucket_count, @depth, histogram.total, (middle, total) => {
    lower = replace(edit @lowers[middle], 0)
    splits.push(Split { middle, total, lower })
    lower
  })
}

// Builds the histogram of `total` requests. `lower_of` is given each split's middle and total, and
// returns how many of those are in the lower half.
pub inline fn Tree.join<E>(
  edit self,
  total: Count,
  lower_of: fn(Bucket, Count) -> Count fails E,
) -> Histogram fails E {
  claim if succeeds {
    result.total == total and result.bucket_count == @bucket_count
  }

  (start, end) = walk(edit @queue, @bucket_count, @depth, total, lower_of)
  var histogram = Histogram.new(@bucket_count)
  buckets = @queue[start..end]
  for at, span in buckets {
    invariant histogram.total == buckets[..at].sum(done => done.total)

    histogram.add(span.first, span.total) catch _ { panic("the spans share out the total") }
  }

  histogram
}

// Cuts each occupied range in turn, and returns the part of the queue that has the single buckets.
//
// Going level by level means that a split seldom has to wait for the one just before it.
inline fn walk<E>(
  edit queue: [Span],
  bucket_count: BucketCount,
  depth: u8,
  total: Count,
  lower_of: fn(Bucket, Count) -> Count fails E,
) -> (Size, Size) fails E {
  claim if succeeds {
    result.0 <= result.1 <= queue.size
      and queue[result.0..result.1].sum(span => span.total) == total
  }

  queue[0] = Span { first: 0, last: u16(bucket_count - 1), depth: 0, total }
  var head: Size = 0, tail: Size = Int(total > 0)
  while head < tail and queue[head].depth < depth {
    invariant head <= tail <= queue.size
    invariant queue[head..tail].sum(waiting => waiting.total) == total
    invariant every at in head..tail { queue[at].total > 0 }

    span = queue[head]
    head += 1

    // A bucket that's reached a level early is passed down, which keeps the buckets in order.
    if span.first == span.last {
      queue[tail] = Span { ..span, depth: span.depth + 1 }
      tail += 1
      continue
    }

    middle = middle_of(span.first, span.last)
    prove span.total > 0  // An empty half is never explored.
    lower = lower_of(middle, span.total)
    upper = span.total - lower

    // Both halves are stored, and an empty one is then overwritten. A branch would be mispredicted.
    queue[tail] = Span { ..span, last: u16(middle - 1), depth: span.depth + 1, total: lower }
    tail += Int(lower > 0)
    queue[tail] = Span { ..span, first: u16(middle), depth: span.depth + 1, total: upper }
    tail += Int(upper > 0)
  }

  (head, tail)
}
