// A lossless coder for a stream of response-time histograms.
//
// Give each server an Encoder, add its histograms, and flush whenever you want bytes to send or
// save. A Decoder that's given those bytes in order returns the same histograms.
//
// Each flush makes a frame (coding/frames.stet). Its payload is range-coded, and has one or more
// histograms (coding/model.stet), each followed by a flag that says whether it was the last. An
// encoder with a frame limit also ends a frame that has no room for the next histogram.
//
// A TimedEncoder and a TimedDecoder (timed.stet) also carry each histogram's second, and their
// stream can be joined late and read past damage.

pub module

part payload_writer, timed

must only panic explicitly
must terminate

import system
import ./coding/frames { FrameReader, FrameWriter }
import ./coding/histogram
import ./coding/model { Model }
import ./coding/odds { Odds }
import ./coding/range_coder { Interval, Invalid, Reader }
import ./coding/seconds { Seconds }
import ./coding/timed_frames { Period, TimedFrameReader, TimedFrameWriter }
import ./coding/writer { Escaping, Writer, counted_size, payload_of }

pub type Histogram = histogram.Histogram
pub type Entry = histogram.Entry
pub type Bucket = histogram.Bucket
pub type BucketCount = histogram.BucketCount
pub type Count = histogram.Count
pub type BadCount = histogram.BadCount
pub type BadStream = frames.BadStream
pub type Second = timed_frames.Second
pub type PeriodLength = timed_frames.PeriodLength
pub type Break = timed_frames.Break

// The most bytes that an encoder's frame should have, counted as a decoder's `max_frame_size` is.
// Like any Size, it's at most 2^56.
pub type FrameLimit = Size where it >= 1

// A histogram was given to an Encoder that's for another number of buckets.
pub data WrongBucketCount { expected: BucketCount, found: BucketCount }

pub WrongBucketCount is Shown {
  fn text(self) -> Text {
    "the histogram has {@found} buckets, and the stream has {@expected}"
  }
}

// The flag that follows each histogram.
const more_follow = 0
const frame_ends = 1

pub type Encoder {
  pub readonly bucket_count: BucketCount,
  pub readonly max_frame_size: FrameLimit?,
  // If the last histogram's frame would be over that limit if it ended there, this is the least
  // limit that reads it. Each `add` that succeeds sets it.
  pub readonly frame_too_large: Size? = none,
  model: Model,
  frames: FrameWriter,
  payload: PayloadWriter,
  // The frames that have ended since the last flush.
  bytes: List<u8> = [],
}
  claim @model.can_put(@bucket_count)
  claim @payload.limit == @max_frame_size and @payload.escaping is :unescaped
  claim @payload.is_right_report(@frame_too_large)

// A histogram that would take its frame over `max_frame_size` begins a new one. If it's over that
// all by itself, it's still coded, and `frame_too_large` says that a decoder with the same limit
// would refuse its frame.
pub fn Encoder.new(bucket_count: BucketCount, max_frame_size: FrameLimit? = none) -> Encoder {
  claim never panics
  claim result.max_frame_size == max_frame_size and result.payload.open is none

  Encoder {
    bucket_count,
    max_frame_size,
    model: Model.new(bucket_count),
    payload: PayloadWriter.new(max_frame_size, :unescaped),
    frames: FrameWriter.new(bucket_count),
  }
}

// Adds a histogram to the stream. Its bytes come from the next `flush`.
pub fn Encoder.add(edit self, next: Histogram) fails WrongBucketCount {
  spec symbols = (old @model).symbols_of(next)
  spec was_full = (old @payload).is_full(symbols)

  // Any histogram can be coded, whatever came before it.
  claim succeeds == (next.bucket_count == @bucket_count)
  claim never panics
  claim terminates
  claim @bucket_count == old @bucket_count and @max_frame_size == old @max_frame_size
  claim if fails { identical(self, old self) }
  claim if succeeds { Model.put.calls.size == 1 } else { Model.put never called }
  claim before Model.put(histogram: coded) { coded == next }

  // The frame ends just if it has no room, and is then what a flush would have made of it.
  claim FrameWriter.wrap.calls.size == Int(succeeds and was_full)
  claim before FrameWriter.wrap(payload: bytes) { (old @payload).would_end_as(bytes) }

  // The histogram is written in full, whichever frame it's in.
  claim if succeeds {
    @payload.open?.symbols == if was_full { symbols } else { (old @payload).joined(symbols) }
  }

  // A frame that's over the limit has only one histogram.
  claim if succeeds {
    @payload.open?.symbols == symbols or not @payload.is_over_limit()
  }

  // No frame is over the limit unless the add of its last histogram said so.
  claim before FrameWriter.wrap(payload: bytes) {
    (old @payload).is_within_or_reported(bytes, old @frame_too_large)
  }

  if next.bucket_count != @bucket_count {
    fail WrongBucketCount { expected: @bucket_count, found: next.bucket_count }
  }

  if next.total > 0 { @model.prefetch_to_put() }
  if @max_frame_size is not none {
    var draft = Writer.draft()
    @model.put(edit draft, next)
    if not @payload.has_room(draft) { @end_frame() }
    @payload.put_draft(draft)
    @frame_too_large = @payload.size_if_over()
  } else {
    @model.put(edit @payload.next_writer(), next)
  }
}

// Returns the bytes of the histograms that were added since the last flush, or no bytes if there
// were none. A flush costs about six bytes, and the stream keeps all that it has learned.
pub fn Encoder.flush(edit self) -> List<u8> {
  claim never panics
  claim terminates
  claim @payload.open is none and FrameWriter.wrap.calls.size == Int(old @payload.open is not none)
  claim before FrameWriter.wrap(payload: bytes) { (old @payload).would_end_as(bytes) }

  claim @frame_too_large == old @frame_too_large
  claim before FrameWriter.wrap(payload: bytes) {
    (old @payload).is_within_or_reported(bytes, old @frame_too_large)
  }

  @end_frame()
  replace(edit @bytes, [])
}

fn Encoder.end_frame(edit self) {
  payload = @payload.end() else return
  frame = @frames.wrap(payload)
  if @bytes.is_empty() { @bytes = frame } else { @bytes += frame }
}

pub type Decoder {
  model: Model,
  flags: Odds<2>,
  frames: FrameReader,
  // The payload of the frame that has histograms left to read.
  payload: Reader?,
  failure: BadStream?,
}
  // Once it has failed, it keeps none of the stream's bytes.
  claim @failure is none or (@payload is none and @frames.held_size() == 0)

// A frame is held in memory until all of it has come, so a server should give `max_frame_size`, in
// bytes.
pub fn Decoder.new(
  bucket_count: BucketCount,
  max_frame_size: Size = system.default_decode_limit,
) -> Decoder {
  claim never panics

  Decoder {
    model: Model.new(bucket_count),
    flags: Odds.new(),
    frames: FrameReader.new(bucket_count, max_frame_size),
    payload: none,
    failure: none,
  }
}

// Takes the stream's next bytes, which may be cut anywhere. They're ignored once `next` has failed.
pub fn Decoder.push(edit self, bytes: [u8]) {
  claim never panics
  claim terminates
  claim @failure == old @failure

  if @failure is not none { return }
  if not bytes.is_empty() { @model.prefetch_to_get() }
  @frames.push(bytes)
}

// Returns the next histogram, or none if more bytes are needed. Each histogram depends on all of
// those before it, so once this has failed, it always fails.
pub fn Decoder.next(edit self) -> Histogram? fails BadStream {
  // Whatever bytes were pushed, this returns or fails.
  claim never panics
  claim terminates

  // A failure is for good.
  claim if old @failure is some(earlier) { fails earlier }
  claim if fails problem { @failure == problem }

  // It only waits for more while it has less than one frame of the size that's allowed.
  claim if succeeds and result is none { @payload is none and @frames.is_within_limit() }

  // Whatever that limit is, a size that hasn't been checked can't keep it waiting for 160 bytes.
  claim if succeeds and result is none { @frames.is_wait_justified() }

  // While it waits, it holds none of the bytes that it has read.
  claim if succeeds and result is none { @frames.held_size() == @frames.unread_size() }

  if @failure is some(failure) { fail failure }
  @read() catch e {
    failure = match e {
      BadStream(reason) => reason
      Invalid(_) => BadStream.malformed
    }

    @payload = none
    @frames.drop_buffer()
    @failure = failure
    fail failure
  }
}

// Checks that every byte has been read. Call it when no more will come, since `next` can't tell a
// frame that was cut short from one that's still on its way.
pub fn Decoder.finish(take self) fails BadStream {
  claim never panics
  claim terminates
  claim if old @failure is some(earlier) { fails earlier }

  if @next() is not none { fail :more_histograms }
  if @frames.has_unread_bytes() { fail :truncated }
}

fn Decoder.read(edit self) -> Histogram? {
  if @payload is none {
    @payload = Reader.new(try @frames.next(spare: range_coder.padding))
  }

  edit reader = try @payload
  found = @model.get(edit reader)
  if @flags.get(edit reader) == frame_ends {
    if not reader.is_at_end() { fail Invalid {} }
    @payload = none
  }

  found
}
