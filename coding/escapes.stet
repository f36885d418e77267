// Keeps one byte, the marker, out of a timed stream's frames, so that it can say where reading may
// begin. There's a way to do that for payloads, for numbers and for checksums.

import ./range_coder { Invalid }

pub const marker = 0xff

// In a payload, this byte is written as itself and a 0, and the marker as it and a 1.
const escape = 0xfe

// Whether `bytes` is `before` and then more, none of which is the marker.
pub spec fn adds_no_marker(bytes: [u8], before: [u8]) -> Bool {
  bytes.size >= before.size and every at, byte in bytes {
    if at < before.size { byte == before[at] } else { byte != marker }
  }
}

pub fn escaped_size(payload: [u8]) -> Int { payload.size + payload.count(byte => byte >= escape) }

pub fn put_payload(edit bytes: List<u8>, payload: [u8]) {
  claim adds_no_marker(bytes, old bytes)

  for byte in payload {
    bytes.push(min(byte, escape))
    if byte >= escape { bytes.push(byte - escape) }
  }
}

// Undoes `put_payload`. The list has room for `spare` more bytes.
pub fn read_payload(bytes: [u8], spare: Size = 0) -> List<u8> fails Invalid {
  var payload = List<u8>(), is_escaped = false
  payload.reserve_exact(bytes.size + spare)
  for byte in bytes {
    if is_escaped {
      if byte > marker - escape { fail Invalid {} }
      payload.push(escape + byte)
    } else if byte != escape {
      payload.push(byte)
    }

    is_escaped = byte == escape
  }

  if is_escaped { fail Invalid {} }
  payload
}

// Nine bytes hold any Int that isn't negative.
pub type Width = Int where 1 <= it <= 9

// Writes a number's low bits, seven to a byte, the highest first.
pub fn put_number(edit bytes: List<u8>, number: Int, width: Width) {
  claim adds_no_marker(bytes, old bytes)

  for place in reverse 0..width { bytes.push(u8((number >> (7 * place)) & 0x7f)) }
}

// Returns the number that's in `width` bytes from `at`, or none if they haven't all come.
pub fn number_at(bytes: [u8], at: Size, width: Width) -> Int? {
  claim (result is none) == (at + width > bytes.size)
  claim if result is some(number) { 0 <= number < 1 << (7 * width) }

  var number = 0
  for byte in try bytes.slice(at, at + width) { number = 128 * number + Int(byte & 0x7f) }

  number
}

// A checksum has to keep to four bytes, so any of them that's the marker is written as one less.
// That makes damage 3% likelier to pass.
pub fn checksum_bytes(checksum: u32) -> [u8; 4] {
  var bytes = checksum.le_bytes()
  for edit byte in bytes { byte = min(byte, marker - 1) }
  bytes
}
