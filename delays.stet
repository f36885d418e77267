// A lossless coder for a stream of response-time histograms.
//
// Give each server an Encoder, add its histograms, and flush whenever you want bytes to send or
// save. A Decoder that's given those bytes in order returns the same histograms.
//
// Each flush makes a frame (coding/frames.stet), whose payload (coding/payloads.stet) has one or
// more histograms. An encoder with a frame limit also ends a frame that has no room for the next.
//
// A TimedEncoder and a TimedDecoder (timed.stet) also carry each histogram's second, and their
// stream can be joined late and read past damage.

pub module

part timed

must only panic explicitly
must terminate

import system
import ./coding/frames { FrameReader }
import ./coding/histogram
import ./coding/model { Model }
import ./coding/payloads { PayloadReader }
import ./coding/range_coder { Invalid }
import ./coding/seconds { Seconds }
import ./coding/stream_writer { StreamWriter }
import ./coding/timed_frames { Period, TimedFrameReader, TimedFrameWriter }

pub type Histogram = histogram.Histogram
pub type Entry = histogram.Entry
pub type Bucket = histogram.Bucket
pub type BucketCount = histogram.BucketCount
pub type Count = histogram.Count
pub type BadCount = histogram.BadCount
pub type BadStream = frames.BadStream
pub type Second = timed_frames.Second
pub type PeriodLength = timed_frames.PeriodLength
pub type Break = timed_frames.Break
pub type FrameLimit = stream_writer.FrameLimit

// A histogram was given to an Encoder that's for another number of buckets.
pub data WrongBucketCount { expected: BucketCount, found: BucketCount }

pub WrongBucketCount is Shown {
  fn text(self) -> Text {
    "the histogram has {@found} buckets, and the stream has {@expected}"
  }
}

pub type Encoder {
  pub readonly bucket_count: BucketCount,
  pub readonly max_frame_size: FrameLimit?,
  // If the last histogram's frame would be over that limit if it ended there, this is the least
  // limit that reads it. Each `add` that succeeds sets it.
  pub readonly frame_too_large: Size? = none,
  stream: StreamWriter,
}
  claim @stream.is_for(@bucket_count, @max_frame_size) and @stream.period() is none
  claim @frame_too_large == @stream.frame_too_large

// A histogram that would take its frame over `max_frame_size` begins a new one. If it's over that
// all by itself, it's still coded, and `frame_too_large` says that a decoder with the same limit
// would refuse its frame.
pub fn Encoder.new(bucket_count: BucketCount, max_frame_size: FrameLimit? = none) -> Encoder {
  claim never panics
  claim result.max_frame_size == max_frame_size and not result.stream.has_open_frame()

  Encoder { bucket_count, max_frame_size, stream: StreamWriter.plain(bucket_count, max_frame_size) }
}

// Adds a histogram to the stream. Its bytes come from the next `flush`.
pub fn Encoder.add(edit self, next: Histogram) fails WrongBucketCount {
  // Any histogram can be coded, whatever came before it.
  claim succeeds == (next.bucket_count == @bucket_count)
  claim never panics
  claim terminates
  claim @bucket_count == old @bucket_count and @max_frame_size == old @max_frame_size
  claim if fails { identical(self, old self) and @stream.frame_ended_if(false) }
  claim if succeeds { Model.put.calls.size == 1 } else { Model.put never called }
  claim before Model.put(histogram: coded) { coded == next }
  claim if succeeds { @stream.has_added(old @stream, none, next) }

  if next.bucket_count != @bucket_count {
    fail WrongBucketCount { expected: @bucket_count, found: next.bucket_count }
  }

  @stream.add(none, next)
  @frame_too_large = @stream.frame_too_large
}

// Returns the bytes of the histograms that were added since the last flush, or no bytes if there
// were none. A flush costs about six bytes, and the stream keeps all that it has learned.
pub fn Encoder.flush(edit self) -> List<u8> {
  claim never panics
  claim terminates
  claim @stream.has_flushed(old @stream)

  @stream.flush()
}

pub type Decoder { model: Model, frames: FrameReader, payload: PayloadReader, failure: BadStream? }
  // Once it has failed, it keeps none of the stream's bytes.
  claim @failure is none or (@payload.open is none and @frames.backlog.held.is_empty())

// A frame is held in memory until all of it has come, so a server should give `max_frame_size`, in
// bytes.
pub fn Decoder.new(
  bucket_count: BucketCount,
  max_frame_size: Size = system.default_decode_limit,
) -> Decoder {
  claim never panics

  Decoder {
    model: Model.new(bucket_count),
    frames: FrameReader.new(bucket_count, max_frame_size),
    payload: PayloadReader.new(),
    failure: none,
  }
}

// Takes the stream's next bytes, which may be cut anywhere. They're ignored once `next` has failed.
pub fn Decoder.push(edit self, bytes: [u8]) {
  claim never panics
  claim terminates
  claim @failure == old @failure

  if @failure is not none { return }
  if not bytes.is_empty() { @model.prefetch_to_get() }
  @frames.push(bytes)
}

// Returns the next histogram, or none if more bytes are needed. Each histogram depends on all of
// those before it, so once this has failed, it always fails.
pub fn Decoder.next(edit self) -> Histogram? fails BadStream {
  // Whatever bytes were pushed, this returns or fails.
  claim never panics
  claim terminates

  // A failure is for good.
  claim if old @failure is some(earlier) { fails earlier }
  claim if fails problem { @failure == problem }

  // It only waits for more while it has less than one frame of the size that's allowed.
  claim if succeeds and result is none { @payload.open is none and @frames.is_within_limit() }

  // Whatever that limit is, a size that hasn't been checked can't keep it waiting for 160 bytes.
  claim if succeeds and result is none { @frames.is_wait_justified() }

  // While it waits, it holds none of the bytes that it has read.
  claim if succeeds and result is none { @frames.backlog.holds_only_unread() }

  if @failure is some(failure) { fail failure }
  @read() catch e {
    failure = match e {
      BadStream(reason) => reason
      Invalid(_) => BadStream.malformed
    }

    @payload.close()
    @frames.drop_backlog()
    @failure = failure
    fail failure
  }
}

// Checks that every byte has been read. Call it when no more will come, since `next` can't tell a
// frame that was cut short from one that's still on its way.
pub fn Decoder.finish(take self) fails BadStream {
  claim never panics
  claim terminates
  claim if old @failure is some(earlier) { fails earlier }

  if @next() is not none { fail :more_histograms }
  if not @frames.backlog.is_all_read() { fail :truncated }
}

fn Decoder.read(edit self) -> Histogram? {
  if @payload.open is none { @payload.begin(try @frames.next(spare: range_coder.padding)) }
  @payload.get(reader => @model.get(edit reader))
}
