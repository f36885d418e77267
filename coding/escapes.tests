fn escaped(payload: [u8]) -> List<u8> {
  var bytes = List<u8>()
  put_payload(edit bytes, payload)
  bytes
}

expect escaped([0, 0xfd, 0xfe, 0xff, 1]) == [0, 0xfd, 0xfe, 0, 0xfe, 1, 1]
expect checksum_bytes(0xfffe_00ff) == [0xfe, 0, 0xfe, 0xfe]

test "a payload reads back, and has no marker in it" (before: List<u8>, after: List<u8>) {
  payload = concat([before, [each(u8(0), 0xfe, 0xff), each(u8(1), 0xfe, 0xff)], after])
  bytes = escaped(payload)
  expect not bytes.has(marker) and bytes.size == escaped_size(payload)
  expect read_payload(bytes) == payload
}

test "an escape that no writer makes is refused" {
  expect read_payload([1, 0xfe]) fails Invalid {}
  expect read_payload([0xfe, each(u8(2), 0xfe, 0xff), 0]) fails Invalid {}
}

test "a number reads back, and has no marker in it" (bits: u64, width: Width) {
  number = Int(each(bits, u64.max_value()) >> (64 - 7 * width))
  var bytes: List<u8> = [9]
  put_number(edit bytes, number, width)
  expect not bytes.has(marker)
  expect number_at(bytes, 1, width) == number and number_at(bytes, 2, width) is none
}
