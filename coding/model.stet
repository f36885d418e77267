// Codes one histogram after another: its total, then its shape, then its splits.
//
// The writer and the reader each have a Model. They learn the same things from the same histograms,
// so nothing that's learned is ever sent.

import ./histogram { BucketCount, Histogram }
import ./load { Load }
import ./range_coder { Interval, Invalid, Reader }
import ./shapes { Shapes, rank_count }
import ./tree
import ./writer { Writer }

pub type Model { load: Load, shapes: Shapes }

pub spec fn Model.can_put(self, bucket_count: Int) -> Bool {
  @shapes.bucket_count == bucket_count and @shapes.is_tidy()
}

// What `put` writes for a histogram.
pub spec fn Model.symbols_of(self, histogram: Histogram) -> List<Interval> {
  opaque

  total = @load.symbols_of(histogram.total)
  if histogram.total == 0 { return total }
  total + @shapes.symbols_with(@shapes.cheapest_rank(tree.splits_from(histogram, 1)), histogram)
}

pub fn Model.new(bucket_count: BucketCount) -> Model {
  claim result.can_put(bucket_count)

  Model { load: Load.new(), shapes: Shapes.new(bucket_count) }
}

// Forgets all that it has learned, so that it codes as a new Model would.
pub fn Model.forget(edit self) {
  claim never panics
  claim terminates
  claim @shapes.bucket_count == old @shapes.bucket_count
  claim if (old self).can_put(@shapes.bucket_count) { @can_put(@shapes.bucket_count) }

  @load = Load.new()
  @shapes.forget()
}

pub simd fn Model.put(edit self, edit writer: Writer, histogram: Histogram) {
  proved require @can_put(histogram.bucket_count)

  spec after_total = (old writer).symbols + (old @load).symbols_of(histogram.total)

  claim never panics
  claim terminates
  claim @can_put(histogram.bucket_count)

  // What's written is the histogram's own total, and then its splits with the cheapest shape.
  claim if histogram.total == 0 { writer.symbols == after_total }
  claim if histogram.total > 0 {
    any rank in 0..rank_count {
      (old @shapes).is_cheapest(rank, tree.splits_from(histogram, 1))
        and writer.symbols == after_total + (old @shapes).symbols_with(rank, histogram)
    }
  }

  // So it's the same in any frame, or in a draft.
  claim writer.symbols == (old writer).symbols + (old self).symbols_of(histogram)

  @load.put(edit writer, histogram.total)
  if histogram.total == 0 { return }
  _ = @shapes.put(edit writer, histogram)
}

// These hint that `put` or `get` will be called soon.
pub fn Model.prefetch_to_put(self) { @shapes.prefetch_all() }
pub fn Model.prefetch_to_get(self) { @shapes.prefetch_first() }

pub simd fn Model.get(edit self, edit reader: Reader) -> Histogram fails Invalid {
  claim never panics
  claim terminates

  // Whatever the bytes are, the buckets add up to the total that was read.
  claim if succeeds { last Load.get returned coded and result.total == coded }

  claim if succeeds { result.bucket_count == @shapes.bucket_count }

  total = @load.get(edit reader)
  if total == 0 { return Histogram.new(@shapes.bucket_count) }
  @shapes.get(edit reader, total)
}
