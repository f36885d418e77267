// Wraps range-coded bytes in frames, so that a stream can be cut up anywhere and damage is noticed.
//
// A stream begins with a header, which is sent with its first frame:
//
//   1 byte   0xac
//   1 byte   the format's version
//   2 bytes  the number of buckets less one, with its bits inverted, low byte first
//
// Each frame is:
//
//   LEB128   the payload's size
//   4 bytes  the checksum so far, only if that size is over 127
//            the payload
//   4 bytes  the checksum so far
//
// The checksum is the CRC-32 of the header and of every size and payload, low byte first. A payload
// only makes sense after all of those before it, so the checksum runs on from frame to frame, and
// also catches one that's lost, repeated or from another stream. It leaves out its own earlier
// values, since a CRC of bytes that end in their own CRC is the same whatever they were.
//
// A reader has to trust a size to find the checksum after the payload. A short one that's damaged
// only keeps it waiting for 136 bytes, and a long one is checked before it's trusted.
//
// Versions 1 and 2 are still read. They begin with 0xd7, don't invert the number of buckets, and
// have no checksum after a size. Version 1 also leaves the header out of the checksum. Their
// headers differ from today's in every byte, so that damage to one is as unlikely to switch off the
// check on sizes as it is to pass a checksum.

import crc
import leb128
import ./backlog { Backlog }
import ./framing { checksum_size, longest_wait, max_unchecked_size }
import ./histogram { BucketCount }

const magic = 0xac
const old_magic = 0xd7
const version = 3
const header_size = 4

type Version = u8 where 1 <= it <= version

pub type BadStream =
  | not_a_stream
  | other_version(u8)
  | other_bucket_count(BucketCount)
  | frame_too_large(u64)
  | bad_checksum
  | malformed
  | truncated
  | more_histograms

pub BadStream is Shown {
  fn text(self) -> Text {
    match self {
      :not_a_stream => "the bytes aren't the start of a stream of histograms"
      :other_version(found) => "the stream's format is version {found}, and not 1 to {version}"
      :other_bucket_count(found) => "the stream is for {found} buckets, and the decoder isn't"
      :frame_too_large(size) => "a frame has {size} bytes, which is more than max_frame_size"
      :bad_checksum => "a frame is damaged, or isn't the one that comes next"
      :malformed => "a frame isn't one that an encoder could have written"
      :truncated => "the stream ends partway through a frame"
      :more_histograms => "the stream has more histograms than were read"
    }
  }
}

pub type FrameWriter { bucket_count: BucketCount, has_begun: Bool = false, checksum: u32 = 0 }

pub fn FrameWriter.new(bucket_count: BucketCount) -> FrameWriter { FrameWriter { bucket_count } }

pub fn FrameWriter.wrap(edit self, payload: [u8]) -> List<u8> {
  var bytes = List<u8>()
  bytes.reserve(header_size + leb128.max_size + payload.size + 2 * checksum_size)
  if not @has_begun {
    bytes.extend([magic, version])
    bytes.put_le16(~u16(@bucket_count - 1))
    @has_begun = true
  }

  leb128.put(edit bytes, u64(payload.size))
  var checked_from = 0
  if payload.size > max_unchecked_size {
    @checksum = crc.crc32(@checksum, bytes)
    bytes.put_le32(@checksum)
    checked_from = bytes.size
  }

  bytes.extend(payload)
  @checksum = crc.crc32(@checksum, bytes[checked_from..])
  bytes.put_le32(@checksum)
  bytes
}

pub type FrameReader {
  bucket_count: BucketCount,
  max_frame_size: Size,
  // The stream's version, once its first frame has been read.
  version: Version? = none,
  checksum: u32 = 0,
  pub readonly backlog: Backlog = Backlog.new(),
}

// Whether what's unread is less than a header and the largest frame that's allowed.
pub spec fn FrameReader.is_within_limit(self) -> Bool {
  @backlog.unread_size() < header_size + leb128.max_size + @max_frame_size + 2 * checksum_size
}

// Whether what's unread is under the longest wait, or else is less than a frame whose size has
// been checked. Versions 1 and 2 are let off.
pub spec fn FrameReader.is_wait_justified(self) -> Bool {
  input = @backlog.held[@backlog.used..]
  if input.size < longest_wait or (@version else input[1]) is 1 | 2 { return true }
  start = if @version is none { header_size } else { 0 }
  size_end = start + leb128.end(input[start..], 0)
  input.le32(size_end) == crc.crc32(@checksum, input[..size_end])
    and input.size < size_end + Int(leb128.first(input[start..])) + 2 * checksum_size
}

pub fn FrameReader.new(bucket_count: BucketCount, max_frame_size: Size) -> FrameReader {
  FrameReader { bucket_count, max_frame_size }
}

pub fn FrameReader.push(edit self, bytes: [u8]) { @backlog.push(bytes) }

// Gives up all the bytes that it has, read or not.
pub inline fn FrameReader.drop_backlog(edit self) { @backlog = Backlog.new() }

// Returns the next frame's payload, or none if it hasn't all arrived. The list has room for `spare`
// more bytes.
pub fn FrameReader.next(edit self, spare: Size = 0) -> List<u8>? fails BadStream {
  claim if succeeds and result is none { @is_within_limit() }
  claim if succeeds and result is none { @is_wait_justified() }
  claim if succeeds and result is none { @backlog.held.size == (old @backlog).unread_size() }

  payload = @read(spare)

  // Between frames there's no buffer to keep, or to fetch back into the cache.
  if payload is none or @backlog.is_all_read() { @backlog.drop_used() }
  payload
}

fn FrameReader.read(edit self, spare: Size) -> List<u8>? fails BadStream {
  input = @backlog.unread()
  found_version = @version else read_header(try input.slice(0, header_size), @bucket_count)
  start = if @version is none { header_size } else { 0 }
  var at = start
  size = leb128.read(input, edit at) else {
    if input.size - start >= leb128.max_size { fail :malformed }
    return none
  }

  var so_far = @checksum, checked_from = if found_version == 1 { start } else { 0 }
  if size > max_unchecked_size and not is_old(found_version) {
    so_far = try input.le32(at)
    if crc.crc32(@checksum, input[..at]) != so_far { fail :bad_checksum }
    at += checksum_size
    checked_from = at
  }

  if size > u64(@max_frame_size) { fail :frame_too_large(size) }
  end = at + Int(size)
  checksum = try input.le32(end)
  if crc.crc32(so_far, input[checked_from..end]) != checksum { fail :bad_checksum }

  var payload = List<u8>()
  payload.reserve_exact(end - at + spare)
  payload.extend(input[at..end])
  @version = found_version
  @checksum = checksum
  @backlog.consume(end + checksum_size)
  payload
}

// Checks a header, and returns its version.
fn read_header(header: [u8], bucket_count: BucketCount) -> Version fails BadStream {
  require header.size == header_size

  if header[0] != magic and header[0] != old_magic { fail :not_a_stream }
  if not (1 <= header[1] <= version) { fail :other_version(header[1]) }
  if is_old(header[1]) != (header[0] == old_magic) { fail :not_a_stream }
  last_bucket = if is_old(header[1]) { header.load_le16(2) } else { ~header.load_le16(2) }
  found = Int(last_bucket) + 1
  if found != bucket_count { fail :other_bucket_count(found) }
  header[1]
}

fn is_old(found_version: Version) -> Bool { found_version <= 2 }
