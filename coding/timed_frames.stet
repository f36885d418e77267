// Wraps a timed stream's payloads in frames, so that reading can begin or resume at any period.
//
// A period's first frame is an entry point, and begins with a header:
//
//   1 byte   0xff, the marker
//   1 byte   the timed format's version
//   3 bytes  the number of buckets
//   3 bytes  the period's length
//   9 bytes  the period's first second
//   5 bytes  the link: 0 in an encoder's first frame, or else the last frame's checksum plus one
//
// Each frame then has:
//
//   1 byte   the payload's size, or 128 if that's over 127
//   8 bytes  the payload's size, only if it's over 127
//   4 bytes  the checksum so far, only then too
//            the payload
//   4 bytes  the checksum so far
//
// All of that is written as escapes.stet says, so the marker is nowhere else. No histogram can pass
// for an entry point, and a torn frame can't hide one, or have the same bytes searched twice. A
// size counts the escapes, so that damage to those can't move a frame's end.
//
// The checksum runs on from frame to frame as in frames.stet, but starts again at each entry point.
// The link is what shows that a period comes straight after the frame before it.

import crc
import ./backlog { Backlog }
import ./escapes { Width, adds_no_marker, checksum_bytes, marker, number_at, put_number }
import ./framing { checksum_size, longest_wait, max_unchecked_size }
import ./histogram { BucketCount }
import ./range_coder { Invalid }

const version = 1
const long_size_follows = 128
const long_size_width = 8

// A header has these bytes, and then four numbers of these widths.
const header_start: [u8; 2] = [marker, version]
const bucket_count_width = 3
const period_length_width = 3
const period_start_width = 9
const link_width = 5

const header_size =
  header_start.size + bucket_count_width + period_length_width + period_start_width + link_width

pub type Second = Int where it >= 0
pub type PeriodLength = Int where 1 <= it <= 86_400

pub data Period { start: Second, length: PeriodLength }

// Returns the period that a second is in.
pub fn Period.around(second: Second, length: PeriodLength) -> Period {
  claim result.length == length and result.start % length == 0
  claim result.start <= second < result.start + length

  Period { start: second - second % length, length }
}

pub fn Period.has(self, second: Second) -> Bool { 0 <= second - @start < @length }

fn Period.ends_before(self, second: Int) -> Bool { second > @start and not @has(second) }

// Why a timed stream couldn't be read on.
pub type Break = damage | restart | too_large(Size) | other_bucket_count(BucketCount)

pub Break is Shown {
  fn text(self) -> Text {
    match self {
      :damage => "the stream is damaged, or was joined late"
      :restart => "a new encoder has begun"
      :too_large(size) => "a frame has {size} bytes, which is more than max_frame_size"
      :other_bucket_count(found) =>
        "a part of the stream is for {found} buckets, and the decoder isn't"
    }
  }
}

// `follows` is the checksum of the frame before, if the encoder wrote one.
data Header { bucket_count: BucketCount, period: Period, follows: u32? }

fn Header.put(self, edit bytes: List<u8>) {
  link = if @follows is some(checksum) { Int(checksum) + 1 } else { 0 }
  bytes.extend(header_start)
  put_number(edit bytes, @bucket_count, bucket_count_width)
  put_number(edit bytes, @period.length, period_length_width)
  put_number(edit bytes, @period.start, period_start_width)
  put_number(edit bytes, link, link_width)
}

// Returns none if it hasn't all come.
fn Header.read(input: [u8]) -> Header? fails Invalid {
  bytes = try input.slice(0, header_size)
  if not bytes.starts_with(header_start) { fail Invalid {} }
  var at: Size = header_start.size
  bucket_count = BucketCount.of(try read_number(bytes, edit at, bucket_count_width))
    else fail Invalid {}
  length = PeriodLength.of(try read_number(bytes, edit at, period_length_width))
    else fail Invalid {}
  period = Period { start: try read_number(bytes, edit at, period_start_width), length }
  link = try read_number(bytes, edit at, link_width)
  if link == 0 { return Header { bucket_count, period, follows: none } }
  Header { bucket_count, period, follows: u32.of(link - 1) else fail Invalid {} }
}

// Returns the number that begins at `at`, and moves that past it.
inline fn read_number(bytes: [u8], edit at: Size, width: Width) -> Int? {
  number = try number_at(bytes, at, width)
  at += width
  number
}

pub type TimedFrameWriter {
  bucket_count: BucketCount,
  checksum: u32? = none,
  // The period that the next frame is the entry point of.
  begun: Period? = none,
}

pub fn TimedFrameWriter.new(bucket_count: BucketCount) -> TimedFrameWriter {
  TimedFrameWriter { bucket_count }
}

// Makes the next frame an entry point.
pub fn TimedFrameWriter.begin(edit self, period: Period) { @begun = period }

// Appends a frame to `bytes`.
pub fn TimedFrameWriter.wrap(edit self, payload: [u8], edit bytes: List<u8>) {
  // An entry point begins with the marker, and no other byte of any frame is one.
  claim adds_no_marker(bytes, if old @begun is none { old bytes } else { old bytes + [marker] })

  size = escapes.escaped_size(payload)
  bytes.reserve(header_size + 1 + long_size_width + size + 2 * checksum_size)
  var checksum = @checksum else 0, checked_from = bytes.size
  if @begun.take() is some(period) {
    Header { bucket_count: @bucket_count, period, follows: @checksum }.put(edit bytes)
    checksum = 0
  }

  if size <= max_unchecked_size {
    bytes.push(u8(size))
  } else {
    bytes.push(long_size_follows)
    put_number(edit bytes, size, long_size_width)
    checksum = crc.crc32(checksum, bytes[checked_from..])
    bytes.extend(checksum_bytes(checksum))
    checked_from = bytes.size
  }

  escapes.put_payload(edit bytes, payload)
  checksum = crc.crc32(checksum, bytes[checked_from..])
  bytes.extend(checksum_bytes(checksum))
  @checksum = checksum
}

// Where a reader is: before any bytes, after a frame with this checksum, or searching for an entry
// point after a break.
type Place = start | after(u32) | searching

// Where the parts of a frame are, once its checksums have matched. If it's over the limit, the last
// may not have been looked at.
data CheckedFrame { header: Header?, payload_start: Size, payload_size: Size, checksum: u32 }

// Checks that `input` begins with an undamaged frame that may come at this place. Returns none if
// more of it is needed.
fn check_frame(input: [u8], place: Place, max_frame_size: Size) -> CheckedFrame? fails Invalid {
  var header: Header? = none, checksum: u32 = 0, at = 0
  if input.first() == marker {
    found = try Header.read(input)
    if found.follows is some(link) and place != :searching and place != :after(link) {
      fail Invalid {}
    }

    header = found
    at = header_size
  } else {
    :after(so_far) = place else fail Invalid {}
    checksum = so_far
  }

  var size = Int(try input.get(at)), checked_from = 0
  at += 1
  if size > max_unchecked_size {
    if size != long_size_follows { fail Invalid {} }
    size = try number_at(input, at, long_size_width)
    checksum = try match_checksum(input, 0, at + long_size_width, checksum)
    at += long_size_width + checksum_size
    checked_from = at
  }

  // A short frame is checked even if it's over the limit, so that damage isn't called too large.
  if size <= max(max_frame_size, max_unchecked_size) {
    checksum = try match_checksum(input, checked_from, at + size, checksum)
  }

  CheckedFrame { header, payload_start: at, payload_size: size, checksum }
}

// Runs a checksum on over from..to, and returns it if it matches the one that's stored at `to`.
// Returns none if that hasn't come.
fn match_checksum(input: [u8], from: Int, to: Int, so_far: u32) -> u32? fails Invalid {
  require 0 <= from <= to

  stored = try input.le32(to)
  checksum = crc.crc32(so_far, input[from..to])
  if checksum_bytes(checksum).load_le32(0) != stored { fail Invalid {} }
  checksum
}

// What a TimedFrameReader has next.
pub type FrameOrBreak =
  // A frame's period if it's an entry point, and its payload.
  | frame(Period?, List<u8>)
  // A frame that was checked but not unpacked, since its whole period is before `first_second`.
  | early_frame
  | broken(Break)

pub type TimedFrameReader {
  bucket_count: BucketCount,
  max_frame_size: Size,
  pub readonly first_second: Int,
  place: Place = :start,
  // Whether the last entry point's period ends before `first_second`.
  is_period_early: Bool = false,
  pub readonly backlog: Backlog = Backlog.new(),
  // How many of the unread bytes are known to come before the next marker. No frame has one after
  // its first byte, so the frame that's being read has to end before it.
  before_marker: Size = 0,
  has_ended: Bool = false,
} where before_marker <= backlog.held.size - backlog.used

// Each frame or break makes this smaller.
pub spec fn TimedFrameReader.work_left(self) -> Int {
  2 * @backlog.unread_size() + Int(@place is not :searching)
}

// Whether all that it holds is the start of one frame of a size that's allowed. In a search that
// has to be an entry point, and once the input has ended there's none.
pub spec fn TimedFrameReader.is_within_limit(self) -> Bool {
  held = @backlog.held
  largest = max(@max_frame_size, max_unchecked_size)
  held.size < header_size + 1 + long_size_width + largest + 2 * checksum_size
    and (held.is_empty() or (not @has_ended and (@place is :after(_) or held[0] == marker)))
}

// Whether what it holds is under the longest wait, or else is less than a frame whose size has
// been checked.
pub spec fn TimedFrameReader.is_wait_justified(self) -> Bool {
  held = @backlog.held
  if held.size < longest_wait { return true }
  is_entry = held[0] == marker
  so_far = if not is_entry and @place is :after(checksum) { checksum } else { 0 }
  size_start = if is_entry { header_size + 1 } else { 1 }
  size_end = size_start + long_size_width
  held.le32(size_end) == checksum_bytes(crc.crc32(so_far, held[..size_end])).le32(0)
    and number_at(held, size_start, long_size_width) is some(size)
    and held.size < size_end + size + 2 * checksum_size
}

pub fn TimedFrameReader.new(
  bucket_count: BucketCount,
  max_frame_size: Size,
  first_second: Int = 0,
) -> TimedFrameReader {
  TimedFrameReader { bucket_count, max_frame_size, first_second }
}

pub fn TimedFrameReader.push(edit self, bytes: [u8]) {
  if not @has_ended { @backlog.push(bytes) }
}

pub fn TimedFrameReader.end_input(edit self) { @has_ended = true }

// Returns the next frame or break, or none if more bytes are needed. One break may be followed by
// any number of others, and then by an entry point. A payload has room for `spare` more bytes.
pub fn TimedFrameReader.next(edit self, spare: Size = 0) -> FrameOrBreak? {
  claim @first_second == old @first_second
  claim if result is not none { @work_left() < (old self).work_left() }
  claim if result is none { @is_within_limit() }
  claim if result is none { @is_wait_justified() }
  claim if result is none { @backlog.holds_only_unread() }

  if @backlog.is_all_read() {
    @backlog.drop_used()
    return none
  }

  // The look for the next marker goes on from where it stopped, so no byte is looked at twice.
  from = max(@before_marker, 1)
  @before_marker = from + @backlog.unread()[from..].find_or_end(marker)
  found = @read_frame(spare) catch Invalid(_) {
    // Bytes are only dropped if they fail in a search too. So an entry point whose link is wrong is
    // tried again, as the place to resume.
    if @place is :searching { @consume(@before_marker) }
    @abandon_period()
    return :broken(:damage)
  }

  if found is none { @backlog.drop_used() }
  found
}

// Reads a frame from the bytes before the next marker.
fn TimedFrameReader.read_frame(edit self, spare: Size) -> FrameOrBreak? {
  input = @backlog.unread()[..@before_marker]
  frame = check_frame(input, @place, @max_frame_size) else {
    if @before_marker < @backlog.unread().size or @has_ended { fail Invalid {} }
    return none
  }

  if frame.header is some(header) {
    if header.bucket_count != @bucket_count {
      return @refuse(:other_bucket_count(header.bucket_count))
    }

    // A new encoder's entry point is left unread, to be the place to resume.
    if header.follows is none and @place is :after(_) {
      @abandon_period()
      return :broken(:restart)
    }

    @is_period_early = header.period.ends_before(@first_second)
  }

  if frame.payload_size > @max_frame_size { return @refuse(:too_large(frame.payload_size)) }
  end = frame.payload_start + frame.payload_size
  found: FrameOrBreak = if @is_period_early {
    :early_frame
  } else {
    :frame(frame.header?.period, escapes.read_payload(input[frame.payload_start..end], spare))
  }

  @consume(end + checksum_size)
  @place = :after(frame.checksum)
  found
}

// Drops an undamaged frame that this reader can't use, and so loses the rest of its period.
fn TimedFrameReader.refuse(edit self, cause: Break) -> FrameOrBreak {
  @consume(@before_marker)
  @abandon_period()
  :broken(cause)
}

// Gives up on the rest of a period, so that `next` only accepts an entry point.
pub fn TimedFrameReader.abandon_period(edit self) { @place = :searching }

inline fn TimedFrameReader.consume(edit self, count: Size) {
  require count <= @before_marker

  @before_marker -= count
  @backlog.consume(count)
}
