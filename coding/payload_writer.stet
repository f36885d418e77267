// The open frame's payload, and how it's measured against a limit.

part of stream_writer

// Writes one payload after another, and measures the open one against a limit.
type PayloadWriter {
  limit: FrameLimit?,
  escaping: Escaping,
  flags: Odds<2>,
  // The open payload, which has been begun and hasn't ended.
  open: Writer? = none,
}
  claim if @open is some(writer) { not writer.is_draft }

// The bytes of a payload that ends after these symbols.
spec fn ended(symbols: [Interval], flags: Odds<2>) -> List<u8> {
  payload_of(symbols + [flags.symbol_of(frame_ends)])
}

// Whether these are the bytes that the open payload has if it ends now.
spec fn PayloadWriter.would_end_as(self, bytes: [u8]) -> Bool {
  @open is some(writer) and bytes == ended(writer.symbols, @flags)
}

// A payload's symbols once a histogram's have joined them, or have begun it.
spec fn PayloadWriter.joined(self, coded: [Interval]) -> List<Interval> {
  writer = @open else return coded
  writer.symbols + [@flags.symbol_of(more_follow)] + coded
}

// Whether a payload is open, and would be over the limit if it ended with one more histogram.
spec fn PayloadWriter.is_full(self, coded: [Interval]) -> Bool {
  @open is not none
    and @limit is some(limit)
    and counted_size(ended(@joined(coded), @flags.after(more_follow)), @escaping) > limit
}

// Whether the open payload is over the limit if it ends now.
spec fn PayloadWriter.is_over_limit(self) -> Bool {
  @open is some(writer)
    and @limit is some(limit)
    and counted_size(ended(writer.symbols, @flags), @escaping) > limit
}

// Whether a report gives the size that the open payload has if it ends now, and is made just if
// that's over the limit.
spec fn PayloadWriter.is_right_report(self, report: Size?) -> Bool {
  limit = @limit else return report is none
  writer = @open else return true
  size = counted_size(ended(writer.symbols, @flags), @escaping)
  if report is some(reported) { reported == size and size > limit } else { size <= limit }
}

// Whether a payload is within any limit, or else has been reported.
spec fn PayloadWriter.is_within_or_reported(self, bytes: [u8], report: Size?) -> Bool {
  limit = @limit else return true
  counted_size(bytes, @escaping) <= (report else limit)
}

fn PayloadWriter.new(limit: FrameLimit?, escaping: Escaping) -> PayloadWriter {
  PayloadWriter { limit, escaping, flags: Odds.new() }
}

// Forgets how often payloads have ended.
fn PayloadWriter.forget(edit self) { @flags = Odds.new() }

// Returns whether the open payload would be within the limit if it ended with a drafted histogram.
// If none is open there's always room, since no histogram can be split.
fn PayloadWriter.has_room(edit self, draft: Writer) -> Bool {
  proved require draft.is_draft

  claim never panics
  claim result == not (old self).is_full(draft.symbols)
  claim @open?.symbols == (old @open)?.symbols and @flags == old @flags

  limit = @limit else return true
  edit writer = @open else return true
  if writer.most_size_with(draft, @escaping) <= limit { return true }
  var ending = Writer.draft(), odds = copy @flags
  odds.put(edit ending, more_follow)
  ending.put_draft(draft)
  odds.put(edit ending, frame_ends)
  writer.size_with(ending, @escaping) <= limit
}

// Returns where the next histogram is to be written: in the open payload, or else in a new one.
inline fn PayloadWriter.next_writer(edit self) -> edit Writer {
  if edit @open is some(writer) {
    @flags.put(edit writer, more_follow)
  } else {
    @open = Writer.new()
  }

  @open else never
}

fn PayloadWriter.put_draft(edit self, draft: Writer) {
  proved require draft.is_draft

  claim never panics
  claim @open?.symbols == (old self).joined(draft.symbols)
  claim @flags == if old @open is none { old @flags } else { (old @flags).after(more_follow) }

  @next_writer().put_draft(draft)
}

// Returns the size that the open payload would have if it ended now, if that's over the limit.
fn PayloadWriter.size_if_over(edit self) -> Size? {
  claim never panics
  claim @is_right_report(result)
  claim @open?.symbols == (old @open)?.symbols and @flags == old @flags

  limit = try @limit
  edit writer = try @open
  if writer.most_size(@escaping) <= limit { return none }
  var ending = Writer.draft(), odds = copy @flags
  odds.put(edit ending, frame_ends)
  size = writer.size_with(ending, @escaping)
  if size > limit { size } else { none }
}

// Ends the open payload, if there is one, and returns its bytes.
fn PayloadWriter.end(edit self) -> List<u8>? {
  claim never panics
  claim @open is none
  claim if result is some(bytes) { (old self).would_end_as(bytes) } else { old @open is none }

  var writer = try @open.take()
  @flags.put(edit writer, frame_ends)
  writer.finish()
}
