// What a frame's payload has in either kind of stream, and how it's read. payload_writer.stet
// writes it.
//
// A payload is range-coded. It has one or more histograms (model.stet), each followed by a flag
// that says whether it was the last. In a timed stream, a second (seconds.stet) comes before each.

import ./odds { Odds }
import ./range_coder { Invalid, Reader }

// The flag that follows each histogram.
pub const more_follow = 0
pub const frame_ends = 1

// Reads one payload after another.
pub type PayloadReader {
  flags: Odds<2>,
  // The open payload, which has histograms left to read.
  pub readonly open: Reader? = none,
}

pub fn PayloadReader.new() -> PayloadReader { PayloadReader { flags: Odds.new() } }

pub inline fn PayloadReader.begin(edit self, take payload: List<u8>) { @open = Reader.new(payload) }

// Returns what `read` finds for the open payload's next histogram, or none if no payload is open.
// The last histogram closes the payload, which mustn't have any bytes left over.
pub inline fn PayloadReader.get<T>(edit self, read: fn(edit Reader) -> T fails Invalid) -> T?
    fails Invalid {
  edit reader = try @open
  found = read(edit reader)
  if @flags.get(edit reader) == frame_ends {
    if not reader.is_at_end() { fail Invalid {} }
    @close()
  }

  found
}

// Gives up what's left of the open payload.
pub inline fn PayloadReader.close(edit self) { @open = none }
