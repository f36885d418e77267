// The sizes that plain frames (frames.stet) and timed ones (timed_frames.stet) have in common.

// A checksum is a CRC-32.
pub const checksum_size = 4

// A reader has to trust a payload's size to find the checksum after it. So a size that's over this
// has a checksum of its own.
pub const max_unchecked_size = 127

// A live reader is told of damage within this many bytes of a frame's start, unless the frame is
// longer. A frame whose size is unchecked has to fit in it, with any header. That's what the
// readers claim, and no code depends on it.
pub const longest_wait = 160
