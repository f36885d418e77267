import ./batch { batches_of }

test "a shape has what it learned until it's reset, and is blank elsewhere" (buckets: [u8]) {
  bucket_count = each(1, 9, 256, 400)
  var shape = Shape.unused(), counts = List.filled(bucket_count, 0)
  for bucket in buckets { counts[Int(bucket) % bucket_count] += 1 }
  splits = tree.split(histogram.Histogram.of_counts(counts))
  var expected = List.filled(tree.node_count(bucket_count), blank)
  for one in splits {
    expected[one.node] = blank.after(F32(one.total), F32(one.lower))
  }

  shape.reset(bucket_count)
  for batch in batches_of(splits) { shape.learn(batch) }
  for node, belief in expected { expect shape.belief(u16(node)) == belief }
  shape.reset(bucket_count)
  for node in 0..expected.size { expect shape.belief(u16(node)) == blank }
}
