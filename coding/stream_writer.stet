// What both encoders do: code histograms, end each frame when it's due, and keep the frames' bytes
// until a flush.

part payload_writer

import ./frames { FrameWriter }
import ./histogram { BucketCount, Histogram }
import ./model { Model }
import ./odds { Odds }
import ./payloads { frame_ends, more_follow }
import ./range_coder { Interval }
import ./seconds { Seconds }
import ./timed_frames { Period, Second, TimedFrameWriter }
import ./writer { Escaping, Writer, counted_size, payload_of }

// The most bytes that an encoder's frame should have, counted as a decoder's `max_frame_size` is.
// Like any Size, it's at most 2^56.
pub type FrameLimit = Size where it >= 1

// The two kinds of stream differ in their frames, and in whether a second comes before each
// histogram.
type Kind = plain(FrameWriter) | timed(TimedFrameWriter, Seconds)

// Appends a frame to `bytes`.
inline fn Kind.wrap(edit self, payload: [u8], edit bytes: List<u8>) {
  claim FrameWriter.wrap.calls.size == Int(old self is :plain(_))
  claim TimedFrameWriter.wrap.calls.size == Int(old self is :timed(_, _))
  claim before FrameWriter.wrap(payload: wrapped) { wrapped == payload }
  claim before TimedFrameWriter.wrap(payload: wrapped) { wrapped == payload }

  match edit self {
    :plain(frames) => {
      frame = frames.wrap(payload)
      if bytes.is_empty() { bytes = frame } else { bytes += frame }
    }
    :timed(frames, _) => frames.wrap(payload, edit bytes)
  }
}

inline fn Kind.put_second(edit self, edit writer: Writer, second: Second?) {
  if edit self is :timed(_, seconds) and second is some(given) { seconds.put(edit writer, given) }
}

pub type StreamWriter {
  // If the last histogram's frame would be over the limit if it ended there, this is its size.
  pub readonly frame_too_large: Size? = none,
  kind: Kind,
  model: Model,
  payload: PayloadWriter,
  // The frames that have ended since the last flush.
  bytes: List<u8> = [],
}
  claim (@payload.escaping is :escaped) == (@kind is :timed(_, _))
  claim @payload.is_right_report(@frame_too_large)

pub spec fn StreamWriter.is_for(self, bucket_count: Int, limit: FrameLimit?) -> Bool {
  @model.can_put(bucket_count) and @payload.limit == limit
}

pub spec fn StreamWriter.has_open_frame(self) -> Bool { @payload.open is not none }

// The period that a timed stream has reached. A plain one has none.
pub spec fn StreamWriter.period(self) -> Period? {
  if @kind is :timed(_, seconds) { seconds.period } else { none }
}

// What's written for a histogram, and for its second in a timed stream.
spec fn StreamWriter.symbols_of(self, second: Second?, next: Histogram) -> List<Interval> {
  coded = @model.symbols_of(next)
  if @kind is :timed(_, seconds) and second is some(given) {
    seconds.symbols_of(given) + coded
  } else {
    coded
  }
}

// The next three are what both encoders claim of `add` and `flush`. Each sees the calls that are
// made by the function whose claim it's in.
//
// Whether this writer's open frame was ended if that was due, and no other was. The frame has what
// a flush would have given it, and isn't over the limit unless its last histogram's add said so.
pub spec fn StreamWriter.frame_ended_if(self, is_due: Bool) -> Bool {
  Kind.wrap.calls.size == Int(is_due)
    and every Kind.wrap(payload: bytes) returned _ {
      @payload.would_end_as(bytes) and @payload.is_within_or_reported(bytes, @frame_too_large)
    }
}

// Whether this is what `earlier` became by adding a histogram.
pub spec fn StreamWriter.has_added(
  self,
  earlier: StreamWriter,
  second: Second?,
  next: Histogram,
) -> Bool {
  symbols = earlier.symbols_of(second, next)
  was_full = earlier.payload.is_full(symbols)

  // The frame ends just if it has no room.
  earlier.frame_ended_if(was_full)
    // The histogram is written in full, whichever frame it's in.
    and @payload.open?.symbols == (if was_full { symbols } else { earlier.payload.joined(symbols) })
    // A frame that's over the limit has only one histogram.
    and (@payload.open?.symbols == symbols or not @payload.is_over_limit())
}

// Whether this is what `earlier` became by a flush.
pub spec fn StreamWriter.has_flushed(self, earlier: StreamWriter) -> Bool {
  earlier.frame_ended_if(earlier.has_open_frame())
    and not @has_open_frame()
    and @frame_too_large == earlier.frame_too_large
}

pub fn StreamWriter.plain(bucket_count: BucketCount, limit: FrameLimit?) -> StreamWriter {
  StreamWriter {
    kind: :plain(FrameWriter.new(bucket_count)),
    model: Model.new(bucket_count),
    payload: PayloadWriter.new(limit, :unescaped),
  }
}

// Call `begin_period` before the first `add`.
pub fn StreamWriter.timed(bucket_count: BucketCount, limit: FrameLimit?) -> StreamWriter {
  StreamWriter {
    kind: :timed(TimedFrameWriter.new(bucket_count), Seconds.new(Period.around(0, 1))),
    model: Model.new(bucket_count),
    payload: PayloadWriter.new(limit, :escaped),
  }
}

// Whether a second is in the period that a timed stream has reached.
pub fn StreamWriter.is_in_period(self, second: Second) -> Bool {
  @kind is :timed(_, seconds) and seconds.period.has(second)
}

// Ends a timed stream's frame, makes the next an entry point, and forgets all that was learned.
pub fn StreamWriter.begin_period(edit self, period: Period) {
  proved require @period() is not none

  @end_frame()
  @model.forget()
  @payload.forget()
  :timed(frames, seconds) = edit @kind else never
  frames.begin(period)
  seconds = Seconds.new(period)
}

// Only a timed stream's histograms have a second.
pub inline fn StreamWriter.add(edit self, second: Second?, next: Histogram) {
  proved require @model.can_put(next.bucket_count)
  proved require (second is none) == (@period() is none)
  proved require if second is some(given) { @is_in_period(given) }

  claim @has_added(old self, second, next)

  if next.total > 0 { @model.prefetch_to_put() }

  // With no limit, the histogram's frame is known already. Writing straight into it saves the
  // draft, which would add about a fifth to the time.
  if @payload.limit is none {
    edit writer = @payload.next_writer()
    @kind.put_second(edit writer, second)
    @model.put(edit writer, next)
    return
  }

  // The model learns as it writes, so it can't try one frame and then write again in the next.
  var draft = Writer.draft()
  @kind.put_second(edit draft, second)
  @model.put(edit draft, next)
  if not @payload.has_room(draft) { @end_frame() }
  @payload.put_draft(draft)
  @frame_too_large = @payload.size_if_over()
}

// Ends any open frame, and returns all the frames since the last flush.
pub inline fn StreamWriter.flush(edit self) -> List<u8> {
  @end_frame()
  replace(edit @bytes, [])
}

fn StreamWriter.end_frame(edit self) {
  if @payload.end() is some(payload) { @kind.wrap(payload, edit @bytes) }
}
