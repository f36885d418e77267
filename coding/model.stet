// Codes one histogram after another: its total, then its shape, then its splits.
//
// The writer and the reader each have a Model. They learn the same things from the same histograms,
// so nothing that's learned is ever sent.

import ./histogram { BucketCount, Histogram }
import ./load { Load }
import ./range_coder { Invalid, Reader, Writer }
import ./shapes { Shapes }
import ./tree { Split, Tree }

pub type Model { load: Load, shapes: Shapes, tree: Tree, splits: List<Split> }

pub fn Model.new(bucket_count: BucketCount) -> Model {
  Model {
    load: Load.new(),
    shapes: Shapes.new(bucket_count),
    tree: Tree.new(bucket_count),
    splits: [],
  }
}

pub simd fn Model.put(edit self, edit writer: Writer, histogram: Histogram) {
  @load.put(edit writer, histogram.total)
  if histogram.total == 0 { return }
  @tree.split(histogram, edit @splits)
  _ = @shapes.put(edit writer, @splits)
}

pub simd fn Model.get(edit self, edit reader: Reader) -> Histogram fails Invalid {
  // Whatever the bytes are, the buckets add up to the total that was read.
  claim if succeeds { last Load.get returned coded and result.total == coded }
  claim before Shapes.get_split(total: count) { count > 0 }

  total = @load.get(edit reader)
  if total == 0 { return Histogram.new(@tree.bucket_count) }
  shape = @shapes.get_shape(edit reader)
  @splits.clear()
  histogram = @tree.join(total, (middle, count) => {
    lower = @shapes.get_split(edit reader, shape, middle, count)
    @splits.push(Split { middle, total: count, lower })
    lower
  })

  @shapes.learn(shape, @splits)
  histogram
}
