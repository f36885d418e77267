// Timed streams, in which each histogram has its second, and reading can begin at any period.
//
// A frame (coding/timed_frames.stet) ends where a plain stream's would, and at the end of each
// period. Both ends forget all that they've learned at a period's first histogram.

part of delays

pub type BadSecond = negative(Int) | not_after_last(Second)

pub BadSecond is Shown {
  fn text(self) -> Text {
    match self {
      :negative(second) => "a second can't be negative, and this one is {second}"
      :not_after_last(last) => "a second has to be later than the last one, which was {last}"
    }
  }
}

pub type TimedEncoder {
  pub readonly bucket_count: BucketCount,
  // In seconds.
  pub readonly period: PeriodLength,
  pub readonly max_frame_size: FrameLimit?,
  // As for an Encoder.
  pub readonly frame_too_large: Size? = none,
  pub readonly last_second: Second? = none,
  stream: StreamWriter,
}
  claim @stream.is_for(@bucket_count, @max_frame_size) and @stream.period() is not none
  claim @frame_too_large == @stream.frame_too_large
  claim if @last_second is some(last) { @stream.period() == Period.around(last, @period) }

// `max_frame_size` is as for an Encoder. A frame that's begun for lack of room isn't an entry
// point.
pub fn TimedEncoder.new(
  bucket_count: BucketCount,
  period: PeriodLength = 60,
  max_frame_size: FrameLimit? = none,
) -> TimedEncoder {
  claim never panics
  claim result.max_frame_size == max_frame_size and not result.stream.has_open_frame()

  stream = StreamWriter.timed(bucket_count, max_frame_size)
  TimedEncoder { bucket_count, period, max_frame_size, stream }
}

// Adds a second's histogram to the stream. Its bytes come from the next `flush`. Seconds have to
// rise, and may be skipped.
pub fn TimedEncoder.add(edit self, second: Int, next: Histogram)
    fails BadSecond | WrongBucketCount {
  // Any histogram can be coded at any later second, whatever came before it.
  claim succeeds == (next.bucket_count == @bucket_count and second > (old @last_second else -1))
  claim never panics
  claim terminates
  claim @bucket_count == old @bucket_count and @period == old @period
  claim @max_frame_size == old @max_frame_size
  claim if succeeds { @last_second == second } else { identical(self, old self) }
  claim if succeeds { Model.put.calls.size == 1 } else { Model.put never called }
  claim before Model.put(histogram: coded) { coded == next }
  claim if succeeds { Seconds.put.calls.size == 1 }
  claim before Seconds.put(second: coded) { coded == second }
  claim if succeeds { StreamWriter.add.calls.size == 1 }
  claim if fails { @stream.frame_ended_if(false) }

  // Each period's first histogram is an entry point, and no other is.
  spec is_first =
    not (old @last_second is some(last) and last / (old @period) == second / (old @period))

  claim if succeeds { TimedFrameWriter.begin.calls.size == Int(is_first) }
  claim if succeeds and is_first { (old @stream).frame_ended_if((old @stream).has_open_frame()) }

  // Inside a period, it's only for lack of room that a frame ends.
  claim if succeeds and not is_first { @stream.has_added(old @stream, second, next) }

  if second < 0 { fail BadSecond.negative(second) }
  if @last_second is some(last) and second <= last { fail BadSecond.not_after_last(last) }
  if next.bucket_count != @bucket_count {
    fail WrongBucketCount { expected: @bucket_count, found: next.bucket_count }
  }

  if @last_second is none or not @stream.is_in_period(second) {
    @stream.begin_period(Period.around(second, @period))
  }

  @stream.add(second, next)
  @last_second = second
  @frame_too_large = @stream.frame_too_large
}

// Returns the bytes of the histograms that were added since the last flush, or no bytes if there
// were none. A flush costs about six bytes.
pub fn TimedEncoder.flush(edit self) -> List<u8> {
  claim never panics
  claim terminates
  claim @stream.has_flushed(old @stream)

  @stream.flush()
}

// What a timed stream has next. Nothing was lost between two histograms that have no break between
// them.
pub type Reading = histogram(Second, Histogram) | broken(Break)

// What the caller has been told since the last histogram that it was given: nothing, one or more
// breaks, or breaks of which one named another number of buckets.
type Told = nothing | of_break | of_other_buckets

// Which breaks are reported. A reader finds many on its way to an entry point, and most say no more
// than the first did.
table is_news(cause: Break, told: Told) -> Bool {
  :too_large(_)          | _         => true
  _                      | :nothing  => true
  :other_bucket_count(_) | :of_break => true
  _                      | _         => false
}

inline fn Told.after(self, reading: Reading) -> Told {
  match reading {
    :histogram(_, _) => :nothing
    :broken(:other_bucket_count(_)) => :of_other_buckets
    :broken(_) => if self is :nothing { :of_break } else { self }
  }
}

pub type TimedDecoder {
  model: Model,
  seconds: Seconds,
  frames: TimedFrameReader,
  payload: PayloadReader,
  told: Told = :nothing,
}

// Each histogram or break makes this smaller, since no frame has 100,000 seconds in it.
spec fn TimedDecoder.work_left(self) -> Int {
  100_000 * @frames.work_left() + if @payload.open is none { 0 } else { 1 + @seconds.left() }
}

// A frame is held in memory until all of it has come, so a server should give `max_frame_size`, in
// bytes. Histograms before `first_second` are left out, and their periods aren't decoded.
pub fn TimedDecoder.new(
  bucket_count: BucketCount,
  max_frame_size: Size = system.default_decode_limit,
  first_second: Int = 0,
) -> TimedDecoder {
  claim never panics

  TimedDecoder {
    model: Model.new(bucket_count),
    // The first entry point replaces this.
    seconds: Seconds.new(Period.around(0, 1)),
    frames: TimedFrameReader.new(bucket_count, max_frame_size, first_second),
    payload: PayloadReader.new(),
  }
}

// Takes the stream's next bytes, which may begin and be cut anywhere. They're ignored after
// `end_input`.
pub fn TimedDecoder.push(edit self, bytes: [u8]) {
  claim never panics
  claim terminates

  if not bytes.is_empty() { @model.prefetch_to_get() }
  @frames.push(bytes)
}

// Says that no more bytes will come, so that a frame that was cut short isn't waited for. Go on
// calling `next` until it returns none.
pub fn TimedDecoder.end_input(edit self) {
  claim never panics
  claim terminates

  @frames.end_input()
}

// Returns the next histogram or break, or none if more bytes are needed.
pub fn TimedDecoder.next(edit self) -> Reading? {
  // Whatever bytes were pushed, this returns.
  claim succeeds
  claim never panics
  claim terminates

  // It only waits for more while it has less than one frame of the size that's allowed, and a size
  // that hasn't been checked can't keep it waiting for 160 bytes.
  claim if result is none { @payload.open is none and @frames.is_within_limit() }
  claim if result is none { @frames.is_wait_justified() }

  // While it waits, it holds none of the bytes that it has read.
  claim if result is none { @frames.backlog.holds_only_unread() }

  claim if result is some(:histogram(second, _)) { second >= old @frames.first_second }

  // Damage and restarts aren't reported straight after another break.
  spec was_broken = old @told is not :nothing

  claim (@told is not :nothing)
    == if result is some(reading) { reading is :broken(_) } else { was_broken }
  claim if result is some(:broken(:damage | :restart)) { not was_broken }

  // The first break after a histogram is never left out.
  claim if @told is :nothing and not was_broken {
    every TimedFrameReader.next(_, _) returned found { found is not some(:broken(_)) }
  }

  // Nor is the first that names another number of buckets, and no second one is given.
  spec had_named_other = old @told is :of_other_buckets
  spec names_other = result is some(:broken(:other_bucket_count(_)))

  claim (@told is :of_other_buckets)
    == (names_other or (had_named_other and result is not some(:histogram(_, _))))
  claim if names_other { not had_named_other }
  claim if not names_other and not had_named_other {
    every TimedFrameReader.next(_, _) returned found {
      found is not some(:broken(:other_bucket_count(_)))
    }
  }

  loop {
    decreases @work_left()

    reading = try @read()
    match reading {
      :histogram(second, _) => if second < @frames.first_second { continue }
      :broken(cause) => if not is_news(cause, @told) { continue }
    }

    @told = @told.after(reading)
    return reading
  }
}

// Returns every break and every histogram that's decoded, including those that are left out.
fn TimedDecoder.read(edit self) -> Reading? {
  claim @told == old @told
  claim @frames.first_second == old @frames.first_second
  claim if result is not none { @work_left() < (old self).work_left() }
  claim if result is none {
    @payload.open is none and @frames.is_within_limit() and @frames.is_wait_justified()
  }

  claim if result is none { @frames.backlog.holds_only_unread() }

  while @payload.open is none {
    invariant @work_left() <= (old self).work_left()
    decreases @frames.work_left()

    match take try @frames.next(spare: range_coder.padding) {
      :broken(cause) => return :broken(cause)
      :early_frame => {}
      :frame(begun, payload) => {
        if begun is some(period) {
          @model.forget()
          @payload = PayloadReader.new()
          @seconds = Seconds.new(period)
        }

        @payload.begin(payload)
      }
    }
  }

  @decode() catch _ {
    @payload.close()
    @frames.abandon_period()
    :broken(:damage)
  }
}

fn TimedDecoder.decode(edit self) -> Reading? fails Invalid {
  @payload.get(reader => {
    second = @seconds.get(edit reader)
    Reading.histogram(second, @model.get(edit reader))
  })
}
