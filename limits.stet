// How both encoders keep a frame within a limit. They write each histogram in a draft, end the
// frame if it has no room for that, and then put the draft in whichever frame is next. If that
// frame is over the limit even so, they report it.

part of delays

// The payload that a frame with these symbols has if it ends now.
spec fn ended(symbols: [Interval], flags: Odds<2>) -> List<u8> {
  payload_of(symbols + [flags.symbol_of(frame_ends)])
}

// A frame's symbols once a histogram's have joined them, or have begun it.
spec fn joined(payload: Writer?, flags: Odds<2>, coded: [Interval]) -> List<Interval> {
  if payload is some(writer) {
    writer.symbols + [flags.symbol_of(more_follow)] + coded
  } else {
    coded
  }
}

// Whether a frame has been begun, and would be over a limit if it ended with one more histogram.
spec fn is_full(
  payload: Writer?,
  flags: Odds<2>,
  coded: [Interval],
  limit: FrameLimit?,
  escaping: Escaping,
) -> Bool {
  payload is not none
    and limit is some(most)
    and counted_size(ended(joined(payload, flags, coded), flags.after(more_follow)), escaping)
      > most
}

// Whether a report gives the size that the open frame has if it ends now, and is made just if
// that's over the limit.
spec fn is_right_report(
  report: Size?,
  payload: Writer?,
  flags: Odds<2>,
  limit: FrameLimit?,
  escaping: Escaping,
) -> Bool {
  most = limit else return report is none
  writer = payload else return true
  size = counted_size(ended(writer.symbols, flags), escaping)
  if report is some(reported) { reported == size and size > most } else { size <= most }
}

// Whether a frame's payload is within any limit, or else has been reported.
spec fn is_within_or_reported(
  bytes: [u8],
  report: Size?,
  limit: FrameLimit?,
  escaping: Escaping,
) -> Bool {
  most = limit else return true
  counted_size(bytes, escaping) <= (report else most)
}

// Returns whether a frame would be within a limit if it ended with a drafted histogram. One that
// hasn't been begun always has room, since no histogram can be split.
fn has_room(
  edit payload: Writer?,
  flags: Odds<2>,
  draft: Writer,
  limit: FrameLimit,
  escaping: Escaping,
) -> Bool {
  proved require draft.is_draft and payload?.is_draft != true

  claim never panics
  claim result == not is_full(old payload, flags, draft.symbols, limit, escaping)
  claim payload?.symbols == (old payload)?.symbols and payload?.is_draft != true

  edit writer = payload else return true
  if writer.most_size_with(draft, escaping) <= limit { return true }
  var ending = Writer.draft(), odds = flags
  odds.put(edit ending, more_follow)
  ending.put_draft(draft)
  odds.put(edit ending, frame_ends)
  writer.size_with(ending, escaping) <= limit
}

// Adds a drafted histogram to a frame's payload, or begins one with it.
fn put_draft(edit payload: Writer?, edit flags: Odds<2>, draft: Writer) {
  proved require draft.is_draft and payload?.is_draft != true

  claim never panics
  claim payload is some(writer)
    and not writer.is_draft
    and writer.symbols == joined(old payload, old flags, draft.symbols)
  claim flags == if old payload is none { old flags } else { (old flags).after(more_follow) }

  if edit payload is some(writer) { flags.put(edit writer, more_follow) }
  var writer = payload.take() else Writer.new()
  writer.put_draft(draft)
  payload = writer
}

// Returns the size that a frame would have if it ended now, if that's over a limit.
fn size_if_over(
  edit payload: Writer?,
  flags: Odds<2>,
  limit: FrameLimit,
  escaping: Escaping,
) -> Size? {
  proved require payload?.is_draft != true

  claim never panics
  claim is_right_report(result, payload, flags, limit, escaping)
  claim payload?.symbols == (old payload)?.symbols and payload?.is_draft != true

  edit writer = try payload
  if writer.most_size(escaping) <= limit { return none }
  var ending = Writer.draft(), odds = flags
  odds.put(edit ending, frame_ends)
  size = writer.size_with(ending, escaping)
  if size > limit { size } else { none }
}
