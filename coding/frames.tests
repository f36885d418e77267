// The shortest payload whose size takes two bytes.
const long: List<u8> = List.filled(128, u8(7))

fn frames_of(payloads: [List<u8>]) -> List<List<u8>> {
  var writer = FrameWriter.new(300)
  payloads.map(payload => writer.wrap(payload))
}

fn read_all(chunks: [List<u8>]) -> List<List<u8>> {
  var reader = FrameReader.new(300, 1000), payloads = List<List<u8>>()
  for chunk in chunks {
    reader.push(chunk)
    while reader.next() is some(payload) { payloads.push(payload) }
  }

  if not reader.backlog.is_all_read() { fail BadStream.truncated }
  payloads
}

test "the format, worked by hand" {
  // The checksums are zlib's, of ac 03 d4 fe 02 61 62, and then of that followed by 01 63, by 80 01
  // and by the long payload.
  expect frames_of([['a', 'b'], ['c'], long]) == [
    [0xac, 3, 0xd4, 0xfe, 2, 'a', 'b', 0x3b, 0x22, 0xe1, 0x5d],
    [1, 'c', 0x61, 0xe0, 0xab, 0x65],
    concat([[0x80, 1, 0x17, 0x67, 0xb1, 0xd1], long, [0x1b, 0xf7, 0x60, 0xba]]),
  ]
}

test "version 2 is read, whose sizes have no checksum" {
  // The checksums are zlib's, as above but with this header.
  expect read_all([
    [0xd7, 2, 0x2b, 0x01, 2, 'a', 'b', 0x32, 0xb4, 0xb3, 0x6c],
    [1, 'c', 0x0b, 0x5c, 0x05, 0xad],
    concat([[0x80, 1], long, [0xe1, 0xff, 0xcc, 0xb0]]),
  ]) == [['a', 'b'], ['c'], long]
}

test "version 1 is read, whose checksums leave out the header" {
  // The checksums are zlib's, as above but with no header.
  expect read_all([
    [0xd7, 1, 0x2b, 0x01, 2, 'a', 'b', 0xee, 0x57, 0x9f, 0x23],
    [1, 'c', 0xf6, 0x2a, 0x8b, 0xb9],
    concat([[0x80, 1], long, [0x0c, 0x43, 0xc2, 0x33]]),
  ]) == [['a', 'b'], ['c'], long]
}

test "a stream can't pass for another version" {
  var frame = frames_of([['a', 'b']])[0]
  frame[1] = each(u8(1), 2)
  expect read_all([frame]) fails :not_a_stream
  expect read_all([[0xd7, frame[1], 0x2b, 1], copy frame[4..]]) fails :bad_checksum
  expect read_all([[0xd7, 1, 0x2b, 1, 2, 'a', 'b', 0x32, 0xb4, 0xb3, 0x6c]]) fails :bad_checksum
  expect read_all([[0xd7, 2, 0x2b, 1, 2, 'a', 'b', 0xee, 0x57, 0x9f, 0x23]]) fails :bad_checksum
}

test "a frame of up to 128 bytes is no larger than in version 2, and others gain at most four" {
  size = each(1, 119, 120, 123, 124, 127, 128, 16_383, 16_384)
  for at, frame in frames_of(List.filled(2, List.filled(size, u8(7)))) {
    size_bytes = if size < 128 { 1 } else if size < 16_384 { 2 } else { 3 }
    before = (if at == 0 { 4 } else { 0 }) + size_bytes + size + 4
    expect frame.size <= if before <= 128 { before } else { before + 4 }
  }
}

test "frames read back, however the stream is cut up" (payloads: List<List<u8>>, size: u8) {
  all = payloads.map(payload => copy payload.first_items(1000)) + [List.filled(1000, u8(7))]
  stream = frames_of(all).flat_map(frame => frame)
  expect read_all(stream.chunks(Int(size) + 1).map(chunk => copy chunk)) == all
}

test "a frame that's lost, repeated, early or from another stream is refused" {
  [a, b, c] = frames_of([[1], [2], [2]]) else panic("there are three")
  expect read_all([a, c]) fails :bad_checksum
  expect read_all([a, b, b]) fails :bad_checksum
  expect read_all([a, c, b]) fails :bad_checksum
  expect read_all([a, frames_of([[9], [2]])[1]]) fails :bad_checksum
  expect read_all([b, c]) fails :not_a_stream
}

test "a long frame's last checksum still depends on the frames before it" {
  [a, b] = frames_of([[1], long]) else panic("there are two")
  other = frames_of([[9], long])[1]
  expect read_all([a, b[..6] + other[6..]]) fails :bad_checksum
}

test "a failure says what's wrong" {
  expect read_all([[0xd7, 0, 0x2b, 1]]) fails :other_version(0)
  expect read_all([[0xd7, 4, 0x2b, 1]]) fails :other_version(4)
  expect read_all([[0xac, 4, 0xd4, 0xfe]]) fails :other_version(4)
  expect read_all([[0xd7, 3, 0x2b, 1]]) fails :not_a_stream
  expect read_all([[0xac, 3, 0, 0]]) fails :other_bucket_count(65_536)
  expect read_all([[0xd7, 1, 0xff, 0xff]]) fails :other_bucket_count(65_536)
  expect read_all([[0xd7, 1, 0x2b, 1], List.filled(10, u8(0xff))]) fails :malformed
  expect read_all([[0xd7, 1, 0x2b, 1]]) fails :truncated
}

test "a frame that's too large is refused before it arrives" {
  frame = frames_of([List.filled(1001, u8(0))])[0]
  expect read_all([copy frame[..10]]) fails :frame_too_large(1001)
  expect read_all([[0xd7, 2, 0x2b, 1, 0xe9, 7]]) fails :frame_too_large(1001)
}

test "a long size that's damaged isn't taken for a frame that's too large" {
  var frame = frames_of([long])[0]
  frame[5] = 0x7f
  expect read_all([frame]) fails :bad_checksum
}

test "the buffer doesn't grow with the stream" {
  var writer = FrameWriter.new(300), reader = FrameReader.new(300, 1000)
  for _ in 0..1000 {
    reader.push(writer.wrap([1, 2, 3]))
    expect reader.next() == [1, 2, 3] and reader.backlog.held.size <= 12
  }
}

test "a reader that's waiting one byte into a frame holds just that byte" {
  frames = frames_of(List.filled(101, long))
  var reader = FrameReader.new(300, 1000)
  for chunk in (frames[..100].join([]) + frames[100][..1]).chunks(each(100, 4096, 65_536)) {
    reader.push(chunk)
    while reader.next() is some(payload) { expect payload == long }
  }

  expect reader.backlog.held == frames[100][..1]
  reader.push(frames[100][1..])
  expect reader.next() == long
}
