// A histogram that stores only its occupied buckets.

import masks

// The stream's header has 16 bits for the number of buckets.
pub const max_bucket_count = 1 << 16

pub type BucketCount = Int where 1 <= it <= max_bucket_count
pub type Bucket = Int where 0 <= it < max_bucket_count
pub type Count = Int where it >= 0

pub data Entry { bucket: Bucket, count: Count }

pub type BadCount = no_such_bucket(Int) | negative(Int) | total_too_large

pub BadCount is Shown {
  fn text(self) -> Text {
    match self {
      :no_such_bucket(bucket) => "the histogram has no bucket {bucket}"
      :negative(count) => "a count can't be negative, and this one is {count}"
      :total_too_large => "the histogram's total wouldn't fit in an Int"
    }
  }
}

// How many requests fell in each delay bucket. What delays a bucket stands for is up to the caller.
pub type Histogram {
  pub readonly bucket_count: BucketCount,
  pub readonly total: Count,
  // The occupied buckets, in rising order.
  pub readonly entries: List<Entry>,
}
  claim @total == @entries.sum(entry => entry.count)
  claim every entry in @entries { entry.count > 0 and entry.bucket < @bucket_count }
  claim every later in 0..@entries.size {
    every earlier in 0..later { @entries[earlier].bucket < @entries[later].bucket }
  }

pub Histogram is Equal

pub spec fn Histogram.count_in(self, bucket: Int) -> Int { count_among(@entries, bucket) }

spec fn count_among(entries: [Entry], bucket: Int) -> Int {
  entries.sum(entry => if entry.bucket == bucket { entry.count } else { 0 })
}

// Returns a histogram with no requests in it.
pub fn Histogram.new(bucket_count: BucketCount) -> Histogram {
  Histogram { bucket_count, total: 0, entries: [] }
}

// Returns the histogram that has a bucket for each of these counts.
pub simd fn Histogram.of_counts(counts: [Int]) -> Histogram fails BadCount {
  require 1 <= counts.size <= max_bucket_count

  claim never panics
  claim succeeds == (every count in counts { count >= 0 } and counts.sum() <= Int.max_value())
  claim if succeeds {
    result.bucket_count == counts.size and result.total == counts.sum()
  }

  claim if succeeds {
    every bucket in 0..counts.size { result.count_in(bucket) == counts[bucket] }
  }

  var entries = List<Entry>(), total = 0
  for start in 0..counts.size by 64 {
    invariant are_entries_of(counts[..min(start, counts.size)], entries, total)

    var occupied = occupied_at(counts, start)
    spec var from = 0
    entries.reserve(occupied.count_ones())
    while occupied != 0 {
      invariant 0 <= from <= 64 and start + from <= counts.size
      invariant are_entries_of(counts[..start + from], entries, total)
      invariant every lane in 0..64 {
        has_bit(occupied, lane) == (lane >= from and is_occupied(counts, start + lane))
      }

      bucket = start + masks.first_set_bit(occupied)
      proof zeros_add_nothing(counts, start + from, bucket, entries, total)
      spec from = bucket - start + 1
      occupied = masks.clear_first_set_bit(occupied)
      count = counts[bucket]
      if count < 0 { fail :negative(count) }
      total = total.checked_add(count) else fail :total_too_large
      entries.push(Entry { bucket, count })
    }

    proof zeros_add_nothing(counts, start + from, min(start + 64, counts.size), entries, total)
  }

  Histogram { bucket_count: counts.size, total, entries }
}

// Whether these are the entries and the total of a histogram that has these counts.
spec fn are_entries_of(counts: [Int], entries: [Entry], total: Int) -> Bool {
  are_entries(entries, total, counts.size)
    and total == counts.sum()
    and every bucket in 0..counts.size {
      counts[bucket] >= 0 and count_among(entries, bucket) == counts[bucket]
    }
}

proof fn zeros_add_nothing(counts: [Int], from: Int, to: Int, entries: [Entry], total: Int) {
  require 0 <= from <= to <= counts.size, are_entries_of(counts[..from], entries, total)
  require every bucket in from..to { counts[bucket] == 0 }

  claim are_entries_of(counts[..to], entries, total)
}

spec fn is_occupied(counts: [Int], bucket: Int) -> Bool {
  0 <= bucket < counts.size and counts[bucket] != 0
}

// Returns a bit for each of the 64 counts from `start` that isn't 0.
inline fn occupied_at(counts: [Int], start: Size) -> u64 {
  require start < counts.size

  claim every lane in 0..64 { has_bit(result, lane) == is_occupied(counts, start + lane) }

  if start + 64 <= counts.size { return masks.bitmask_x64(lane => counts[start + lane] != 0) }
  if counts.size < 64 {
    return masks.bitmask_x64(lane => start + lane < counts.size and counts[start + lane] != 0)
  }

  last = counts.size - 64
  masks.bitmask_x64(lane => counts[last + lane] != 0) >> (start - last)
}

// Whether these are the entries of a histogram that has nothing from the bucket `end` on.
internal spec fn are_entries(entries: [Entry], total: Int, end: Int) -> Bool {
  total == entries.sum(entry => entry.count)
    and every entry in entries { entry.count > 0 and entry.bucket < end }
    and every later in 0..entries.size {
      every earlier in 0..later { entries[earlier].bucket < entries[later].bucket }
    }
}

// Returns the histogram whose occupied buckets are these.
internal inline fn Histogram.of_entries(
  bucket_count: BucketCount,
  total: Count,
  take entries: List<Entry>,
) -> Histogram {
  proved require are_entries(entries, total, bucket_count)

  claim result.total == total and result.bucket_count == bucket_count
  claim result.entries == old entries

  Histogram { bucket_count, total, entries }
}

// Counts more requests in a bucket. It's quickest when the buckets come in rising order.
pub fn Histogram.add(edit self, bucket: Int, count: Int = 1) fails BadCount {
  claim never panics
  claim succeeds == (0 <= bucket < @bucket_count and 0 <= count <= Int.max_value() - old @total)
  claim @bucket_count == old @bucket_count
  claim if succeeds { @total == old @total + count } else { self == old self }
  claim if succeeds { @count_in(bucket) == (old self).count_in(bucket) + count }
  claim every other: Int {
    other == bucket or @count_in(other) == (old self).count_in(other)
  }

  if not (0 <= bucket < @bucket_count) { fail :no_such_bucket(bucket) }
  if count < 0 { fail :negative(count) }
  if count == 0 { return }
  @total = @total.checked_add(count) else fail :total_too_large

  if @entries.is_empty() or @entries[@entries.size - 1].bucket < bucket {
    @entries.push(Entry { bucket, count })
    return
  }

  at = @entries.partition_point(entry => entry.bucket < bucket)
  if @entries[at].bucket == bucket {
    @entries[at].count += count
  } else {
    @entries.insert(at, Entry { bucket, count })
  }
}

// Returns the count of every bucket, including the empty ones.
pub fn Histogram.counts(self) -> List<Int> {
  claim never panics
  claim result.size == @bucket_count
  claim every bucket in 0..@bucket_count { result[bucket] == @count_in(bucket) }

  var counts = List.filled(@bucket_count, 0)
  for entry in @entries { counts[entry.bucket] = entry.count }

  counts
}
