import ./range_coder { Point, Reader }

test "plain bits read back" (value: Int, count: BitCount) {
  var writer = Writer.new()
  writer.put_bits(value, count)
  var reader = Reader.new(writer.finish())
  expect reader.get_bits(count) == value & (Int.max_value() >> (63 - count))
}

fn put_all(edit writer: Writer, pairs: [(Point, Point)]) {
  for (a, b) in pairs { writer.put(min(a, b), max(a, b) + 1) }
}

test "symbols give the same bytes whether or not they go through a draft" (
  before: [(Point, Point)],
  drafted: [(Point, Point)],
) {
  var direct = Writer.new(), indirect = Writer.new(), draft = Writer.draft()
  put_all(edit direct, before + drafted)
  put_all(edit indirect, before)
  put_all(edit draft, drafted)
  indirect.put_draft(draft)
  expect indirect.finish() == direct.finish()
}
