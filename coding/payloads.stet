// A frame's payload is range-coded. It has one or more histograms (model.stet), each followed by a
// flag that says whether it was the last. In a timed stream, a second (seconds.stet) comes before
// each histogram.

// The flag that follows each histogram.
pub const more_follow = 0
pub const frame_ends = 1
