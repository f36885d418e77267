fn frames_of(payloads: [List<u8>]) -> List<List<u8>> {
  var writer = FrameWriter.new(300)
  payloads.map(payload => writer.wrap(payload))
}

fn read_all(chunks: [List<u8>]) -> List<List<u8>> {
  var reader = FrameReader.new(300, 1000), payloads = List<List<u8>>()
  for chunk in chunks {
    reader.push(chunk)
    while reader.next() is some(payload) { payloads.push(payload) }
  }

  if reader.has_unread_bytes() { fail BadStream.truncated }
  payloads
}

test "the format, worked by hand" {
  // The checksums are zlib's, of d7 02 2b 01 02 61 62 and of that followed by 01 63.
  expect frames_of([['a', 'b'], ['c']]) == [
    [0xd7, 2, 0x2b, 0x01, 2, 'a', 'b', 0x32, 0xb4, 0xb3, 0x6c],
    [1, 'c', 0x0b, 0x5c, 0x05, 0xad],
  ]
}

test "version 1 is read, whose checksums leave out the header" {
  // The checksums are zlib's, of 02 61 62 and of 02 61 62 01 63.
  expect read_all([
    [0xd7, 1, 0x2b, 0x01, 2, 'a', 'b', 0xee, 0x57, 0x9f, 0x23],
    [1, 'c', 0xf6, 0x2a, 0x8b, 0xb9],
  ]) == [['a', 'b'], ['c']]
}

test "a stream can't pass for the other version" {
  var frame = frames_of([['a', 'b']])[0]
  frame[1] = 1
  expect read_all([frame]) fails :bad_checksum
  expect read_all([[0xd7, 2, 0x2b, 1, 2, 'a', 'b', 0xee, 0x57, 0x9f, 0x23]]) fails :bad_checksum
}

test "frames read back, however the stream is cut up" (payloads: List<List<u8>>, size: u8) {
  all = payloads.map(payload => copy payload.first_items(1000)) + [List.filled(1000, u8(7))]
  stream = frames_of(all).flat_map(frame => frame)
  expect read_all(stream.chunks(Int(size) + 1).map(chunk => copy chunk)) == all
}

test "a frame that's lost, repeated, early or from another stream is refused" {
  [a, b, c] = frames_of([[1], [2], [2]]) else panic("there are three")
  expect read_all([a, c]) fails :bad_checksum
  expect read_all([a, b, b]) fails :bad_checksum
  expect read_all([a, c, b]) fails :bad_checksum
  expect read_all([a, frames_of([[9], [2]])[1]]) fails :bad_checksum
  expect read_all([b, c]) fails :not_a_stream
}

test "a failure says what's wrong" {
  expect read_all([[0xd7, 0, 0x2b, 1]]) fails :other_version(0)
  expect read_all([[0xd7, 3, 0x2b, 1]]) fails :other_version(3)
  expect read_all([[0xd7, 1, 0xff, 0xff]]) fails :other_bucket_count(65_536)
  expect read_all([[0xd7, 1, 0x2b, 1], List.filled(10, u8(0xff))]) fails :malformed
  expect read_all([[0xd7, 1, 0x2b, 1]]) fails :truncated
}

test "a frame that's too large is refused before it arrives" {
  frame = frames_of([List.filled(1001, u8(0))])[0]
  expect read_all([copy frame[..6]]) fails :frame_too_large(1001)
}

test "the buffer doesn't grow with the stream" {
  var writer = FrameWriter.new(300), reader = FrameReader.new(300, 1000)
  for _ in 0..1000 {
    reader.push(writer.wrap([1, 2, 3]))
    expect reader.next() == [1, 2, 3] and reader.buffer.size <= 12
  }
}
