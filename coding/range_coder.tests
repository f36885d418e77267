import random

fn is_at_least(take reader: Reader, edge: Point) -> Bool { reader.get_side(u32(edge)) }

fn would_consume(take reader: Reader, start: Point, end: Edge) -> Bool {
  reader.try_consume(u32(start), u32(end - start))
}

// Writes each interval, checks that they all read back, and returns the bytes.
fn round_trip(intervals: [(Edge, Edge)]) -> List<u8> {
  var writer = RangeWriter.new()
  for (start, end) in intervals { writer.put(start, end) }
  bytes = writer.finish()

  var reader = Reader.new(bytes)
  for (start, end) in intervals {
    expect start <= reader.point() < end
    expect (reader.rough_point() - reader.point() * rough_count / point_count).abs() <= 1
    expect is_at_least(reader, start) and (end == point_count or not is_at_least(reader, end))
    expect start == 0 or not would_consume(reader, 0, start)
    expect end == point_count or not would_consume(reader, end, point_count)
    expect end - start == point_count or would_consume(reader, start, end)
    reader.consume(start, end)
  }

  expect reader.is_at_end()
  bytes
}

test "any intervals read back" (pairs: [(Point, Point)]) {
  _ = round_trip(pairs.map(((a, b)) => (min(a, b), max(a, b) + 1)))
}

test "the output is within a byte of the information in it" (seed: u32) {
  var rng = random.new(seed), intervals = List<(Edge, Edge)>(), bits = 0.0
  for _ in 0..300 {
    width = 1 + rng.below(1 << rng.below(33))
    start = rng.below(point_count - width + 1)
    intervals.push((start, start + width))
    bits += 32.0 - F64(width).log2()
  }

  expect F64(round_trip(intervals).size) <= bits / 8.0 + 1.001
}

test "a carry passes through a long run of 0xff bytes" {
  // Following this input keeps the range astride one half, while `low` stays just below it.
  var guide = Reader.new([u8(0x80)] + List.filled(60, u8(0))), intervals = List<(Edge, Edge)>()
  for _ in 0..10 {
    point = guide.point()
    intervals.push((point, point + 1))
    guide.consume(point, point + 1)
  }

  expect round_trip(intervals + [(0, 1)])[..30] == [u8(0x7f)] + List.filled(29, u8(0xff))
  top = (point_count - 1, point_count)
  expect round_trip(intervals + [top])[..30] == [u8(0x80)] + List.filled(29, u8(0))
}

test "reading past the end fails" {
  var reader = Reader.new([1, 2])
  expect reader.get_bits(63) fails Invalid {}
  expect Reader.new(List.filled(8, u8(0xff))).point() fails Invalid {}
}

test "input above every interval fails, even if no point is asked for" {
  var reader = Reader.new(List.filled(8, u8(0xff)))
  expect reader.get_side(point_count / 2) fails Invalid {}
  expect reader.consume(point_count / 2, point_count) fails Invalid {}
}
