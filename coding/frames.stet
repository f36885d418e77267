// Wraps range-coded bytes in frames, so that a stream can be cut up anywhere and damage is noticed.
//
// A stream begins with a header, which is sent with its first frame:
//
//   1 byte   0xd7
//   1 byte   the format's version
//   2 bytes  the number of buckets less one, low byte first
//
// Each frame is:
//
//   LEB128   the payload's size
//            the payload
//   4 bytes  the CRC-32 of the header and of every size and payload so far, low byte first
//
// A payload only makes sense after all of those before it. The checksum runs on from frame to frame
// so that it also catches one that's lost, repeated or from another stream.
//
// Version 1 is still read. It differs only in leaving the header out of the checksum.

import crc
import leb128
import ./histogram { BucketCount }

const magic = 0xd7
const version = 2
const header_size = 4
const checksum_size = 4

pub type BadStream =
  | not_a_stream
  | other_version(u8)
  | other_bucket_count(BucketCount)
  | frame_too_large(u64)
  | bad_checksum
  | malformed
  | truncated
  | more_histograms

pub BadStream is Shown {
  fn text(self) -> Text {
    match self {
      :not_a_stream => "the bytes aren't the start of a stream of histograms"
      :other_version(found) => "the stream's format is version {found}, and not 1 to {version}"
      :other_bucket_count(found) => "the stream is for {found} buckets, and the decoder isn't"
      :frame_too_large(size) => "a frame has {size} bytes, which is more than max_frame_size"
      :bad_checksum => "a frame is damaged, or isn't the one that comes next"
      :malformed => "a frame isn't one that an encoder could have written"
      :truncated => "the stream ends partway through a frame"
      :more_histograms => "the stream has more histograms than were read"
    }
  }
}

pub type FrameWriter { bucket_count: BucketCount, has_begun: Bool = false, checksum: u32 = 0 }

pub fn FrameWriter.new(bucket_count: BucketCount) -> FrameWriter { FrameWriter { bucket_count } }

pub fn FrameWriter.wrap(edit self, payload: [u8]) -> List<u8> {
  var bytes = List<u8>()
  bytes.reserve(header_size + leb128.max_size + payload.size + checksum_size)
  if not @has_begun {
    bytes.extend([magic, version])
    bytes.put_le16(u16(@bucket_count - 1))
    @has_begun = true
  }

  leb128.put(edit bytes, u64(payload.size))
  bytes.extend(payload)
  @checksum = crc.crc32(@checksum, bytes)
  bytes.put_le32(@checksum)
  bytes
}

pub type FrameReader {
  bucket_count: BucketCount,
  max_frame_size: Size,
  has_begun: Bool = false,
  checksum: u32 = 0,
  buffer: List<u8> = [],
  // How much of the buffer has been read.
  used: Size = 0,
} where used <= buffer.size

// How many bytes it holds, including those that have been read.
pub spec fn FrameReader.held_size(self) -> Int { @buffer.size }

// Whether what's unread is less than a header and the largest frame that's allowed.
pub spec fn FrameReader.is_within_limit(self) -> Bool {
  @buffer.size - @used < header_size + leb128.max_size + @max_frame_size + checksum_size
}

pub fn FrameReader.new(bucket_count: BucketCount, max_frame_size: Size) -> FrameReader {
  FrameReader { bucket_count, max_frame_size }
}

pub fn FrameReader.push(edit self, bytes: [u8]) {
  // Waiting until half has been read keeps the moves in proportion to the input.
  if @used >= @buffer.size - @used { @buffer.remove_range(0, replace(edit @used, 0)) }
  @buffer.extend(bytes)
}

// Returns the next frame's payload, or none if it hasn't all arrived. The list has room for `spare`
// more bytes.
pub fn FrameReader.next(edit self, spare: Size = 0) -> List<u8>? fails BadStream {
  claim if succeeds and result is none { @is_within_limit() }

  input = @buffer[@used..]
  var start = 0, checked_from = 0
  if not @has_begun {
    found_version = read_header(try input.slice(0, header_size), @bucket_count)
    start = header_size
    if found_version == 1 { checked_from = header_size }
  }

  var at = start
  size = leb128.read(input, edit at) else {
    if input.size - start >= leb128.max_size { fail :malformed }
    return none
  }

  if size > u64(@max_frame_size) { fail :frame_too_large(size) }
  end = at + Int(size)
  checksum = try input.le32(end)
  if crc.crc32(@checksum, input[checked_from..end]) != checksum { fail :bad_checksum }

  var payload = List<u8>()
  payload.reserve_exact(end - at + spare)
  payload.extend(input[at..end])
  @has_begun = true
  @checksum = checksum
  @used += end + checksum_size

  // Between frames there's no buffer to keep, or to fetch back into the cache.
  if @used == @buffer.size { @drop_buffer() }
  payload
}

pub inline fn FrameReader.drop_buffer(edit self) {
  @used = 0
  @buffer = []
}

pub fn FrameReader.has_unread_bytes(self) -> Bool { @used < @buffer.size }

// Checks a header, and returns its version.
fn read_header(header: [u8], bucket_count: BucketCount) -> u8 fails BadStream {
  require header.size == header_size

  if header[0] != magic { fail :not_a_stream }
  if not (1 <= header[1] <= version) { fail :other_version(header[1]) }
  found = Int(header.load_le16(2)) + 1
  if found != bucket_count { fail :other_bucket_count(found) }
  header[1]
}
