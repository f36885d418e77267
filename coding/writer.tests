import ./range_coder { Point, Reader }

test "raw bits read back" (value: Int, count: BitCount) {
  var writer = Writer.new()
  writer.put_bits(value, count)
  var reader = Reader.new(writer.finish())
  expect reader.get_bits(count) == value & (Int.max_value() >> (63 - count))
}

fn put_all(edit writer: Writer, pairs: [(Point, Point)]) {
  for (a, b) in pairs { writer.put(min(a, b), max(a, b) + 1) }
}

test "symbols give the same bytes whether or not they go through a draft" (
  before: [(Point, Point)],
  drafted: [(Point, Point)],
) {
  var direct = Writer.new(), indirect = Writer.new(), draft = Writer.draft()
  put_all(edit direct, before + drafted)
  put_all(edit indirect, before)
  put_all(edit draft, drafted)
  indirect.put_draft(draft)
  expect indirect.finish() == direct.finish()
}

// Checks a payload's size with each symbol before that's put, and returns the payload.
fn measure_and_put(pairs: [(Point, Point)]) -> List<u8> {
  var measured = Writer.new(), direct = Writer.new()
  for pair in pairs {
    var draft = Writer.draft()
    put_all(edit draft, [pair])
    put_all(edit direct, [pair])
    payload = (copy direct).finish()
    for (escaping, size) in [
      (Escaping.unescaped, payload.size),
      (Escaping.escaped, escapes.escaped_size(payload)),
    ] {
      expect measured.most_size(escaping) >= size
      expect measured.most_size_with(draft, escaping) >= size
      expect measured.size_with(draft, escaping) == size
    }

    measured.put_draft(draft)
  }

  payload = measured.finish()
  expect payload == direct.finish()
  payload
}

test "a payload's size is known before a draft is put, and asking changes no byte" (
  pairs: [(Point, Point)],
) {
  _ = measure_and_put(pairs)
}

test "a carry that passes through 0xff bytes makes or unmakes an escape" {
  // Following this input keeps the range astride it, while `low` stays just below it.
  first = each(u8(0x80), 0xfe, 0xff)
  var guide = Reader.new([7, first] + List.filled(60, u8(0))), pairs = List<(Point, Point)>()
  for _ in 0..10 {
    point = guide.point()
    pairs.push((point, point))
    guide.consume(point, point + 1)
  }

  top = (point_count - 1, point_count - 1)
  expect measure_and_put(pairs + [(0, 0)])[..30] == [7, first - 1] + List.filled(28, u8(0xff))
  expect measure_and_put(pairs + [top])[..30] == [7, first] + List.filled(28, u8(0))
}

test "a payload may have only 0xff bytes so far, so that none is final" {
  top = (point_count - 1, point_count - 1)
  expect measure_and_put([top, (0, 0)])[..3] == [0xff, 0xff, 0xff]
}
