// The shortest payload whose size has a checksum.
const long: List<u8> = List.filled(128, u8(7))

const first = Period { start: 180, length: 60 }
const second = Period { start: 240, length: 60 }

fn frames_of(payloads: [(Period?, List<u8>)], bucket_count: BucketCount = 300) -> List<List<u8>> {
  var writer = TimedFrameWriter.new(bucket_count)
  payloads.map(((begun, payload)) => {
    var bytes = List<u8>()
    if begun is some(period) { writer.begin(period) }
    writer.wrap(payload, edit bytes)
    bytes
  })
}

// Leaves out a break that repeats the one before it.
fn read_all(chunks: [List<u8>], limit: Size = 1000) -> List<FrameOrBreak> {
  var reader = TimedFrameReader.new(300, limit), all = List<FrameOrBreak>()
  for at in 0..=chunks.size {
    if at < chunks.size { reader.push(chunks[at]) } else { reader.end_input() }
    while reader.next() is some(found) {
      if found is not :broken(_) or all.last() != found { all.push(found) }
    }
  }

  all
}

test "the format, worked by hand" {
  // The checksums are zlib's.
  start: List<u8> = [0xff, 1, 0, 2, 44, 0, 0, 60, 0, 0, 0, 0, 0, 0, 0, 1]
  expect frames_of([(first, ['a', 'b']), (none, [0xff]), (second, long)]) == [
    start + [52, 0, 0, 0, 0, 0, 2, 'a', 'b', 0xe4, 0xcf, 0xc1, 0xd5],
    [2, 0xfe, 1, 0xd7, 0xb0, 0x17, 0x0f],
    concat([
      start,
      [112, 0, 0x78, 0x5e, 0x61, 0x58],
      [0x80, 0, 0, 0, 0, 0, 0, 1, 0, 0x45, 0xaa, 0x92, 0x0d],
      long,
      [0x90, 0x40, 0xd3, 0xda],
    ]),
  ]
}

test "frames read back, however the stream is cut up" (later: List<(Period?, List<u8>)>, size: u8) {
  all = [(some(first), List.filled(500, u8(0xff)))] + later
  chunks = frames_of(all).join([]).chunks(Int(size) + 1).map(chunk => copy chunk)
  expect read_all(chunks, 1 << 56)
    == all.map(((period, payload)) => FrameOrBreak.frame(period, payload))
}

test "an entry point inside a payload isn't one" {
  inner = frames_of([(second, [1])])[0]
  outer = frames_of([(first, inner)])[0]
  expect read_all([outer]) == [:frame(first, inner)]
  expect read_all([copy outer[1..]]) == [:broken(:damage)]
}

test "a period inside a torn frame's length is found at once" {
  var reader = TimedFrameReader.new(300, 1000)
  reader.push(frames_of([(first, long)])[0][..40] + frames_of([(second, [1])])[0])
  var found = reader.next()
  expect found == :broken(:damage)
  while found == :broken(:damage) { found = reader.next() }
  expect found == :frame(second, [1])
}

test "a short frame is only too large if it's sound" {
  var frame = frames_of([(first, [1, 2, 3])])[0]
  expect read_all([frame], 3) == [:frame(first, [1, 2, 3])]
  expect read_all([frame], 2) == [:broken(:too_large(3))]
  frame[header_size] = 100
  expect read_all([frame, long], 3) == [:broken(:damage)]
}

test "only a sound entry point for another number of buckets names that number" {
  frame = frames_of([(first, each(long, [1]))], 299)[0]
  expect read_all([frame], each(0, 1000)) == [:broken(:other_bucket_count(299))]
  expect read_all([copy frame[..frame.size - 1]]) == [:broken(:damage)]
}

test "a header that no encoder writes is damage, even with the right checksum" {
  (at, byte) = each((1, u8(2)), (2, 5), (5, 6), (7, 0), (17, 0x7f))
  var forged = copy frames_of([(first, [1])])[0][..header_size + 2]
  forged[at] = byte
  expect read_all([[0], forged + checksum_bytes(crc.crc32(0, forged))]) == [:broken(:damage)]
}

test "a search keeps none of the bytes that it has passed" (noise: List<u8>) {
  var reader = TimedFrameReader.new(300, 1000)
  for _ in 0..20 {
    reader.push(concat([long, noise, [marker]]))
    while reader.next() is some(found) { expect found == :broken(:damage) }
    expect reader.backlog.held == [marker]
  }
}
