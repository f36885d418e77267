# Notes

## Open questions
None.

## What must always hold
1. Every histogram that I get back is exactly one that I put in, with every count in its own bucket, and they come in the same order. In a timed stream it has the second that it was added with, wherever I began and whatever was damaged.
2. A histogram's buckets always add up to the total that was coded for it.
3. An empty half is never explored, so I pay for the buckets that are occupied and not for the empty ones.
4. Any histogram can be coded, however unlike the earlier ones it is, and it's coded with the stored shape whose estimated cost is lowest.
5. A typical histogram, which is quiet play at about a dozen requests a second, takes a handful of bytes.
6. An undamaged stream within my limit gives me all of its histograms, and never an error or a break, however its bytes are cut up.
7. Bytes that were damaged, lost or reordered never give me wrong counts or a crash. I get every histogram before the damaged frame, and none from it. A plain stream then gives an error and nothing more. A timed one gives a break, and costs me only the rest of the periods that the damage touches. A stream has no end mark, so one that stops between frames is just shorter.
8. When a live stream is damaged, I'm told within 160 bytes of that frame's start, or within the frame's own length if that's more, without calling `finish`. Streams of versions 1 and 2 may keep me waiting longer.
9. If two histograms of a timed stream reach me with no break between them, nothing was lost between them.
10. Parts of a timed file that are for another number of buckets are never passed without a break. If the file had one writer at a time, they cost me none of the histograms for mine.
11. A frame ends where I flush, where a period ends and where it has no room for the next histogram, and nowhere else.
12. If no add reported a frame over the limit, a reader with the same limit refuses none of that encoder's frames.
13. A reader that's waiting for bytes holds no memory for those that it has read.

## Other rules
- A shape's estimated cost includes the bits that name it, and a tie goes to the shape that was used most lately.
- An eighth condition replaces the shape that has gone unused for longest.
- A range with an odd number of buckets has the extra one in its upper half.
- A flush with nothing to send returns no bytes, and no bytes are a valid, empty stream.
- A frame that's over `max_frame_size` is refused within its first 160 bytes. A size of 127 or less is refused before it's checked in a plain stream, so under a limit that low, damage may be reported as `frame_too_large`.
- With the default period, quiet play takes at most 1.5 bytes a histogram more in a timed stream than in a plain one that's flushed alike.
- With the default period, reaching the last minute of a day of quiet play takes at most a fifth of the time of reading the day. Searching for an entry point takes time in proportion to the bytes.
- After a break, a timed reader only looks at entry points. So a second frame that's too large in the same period gets no break of its own.
- A new encoder's first frame that's torn or damaged is reported as damage, and not as a restart. One that's too large gives a restart, and then its own break.
- An entry point for another number of buckets only gives a break that names that number if its frame passes its checksum, or is over the limit and its size does. Otherwise it's damage.
- To a timed reader, a timed stream of another version is damage.
- A timed reader ignores bytes that are pushed after `end_input`.
- Any change to how totals, odds or shapes are forecast or learned makes saved streams unreadable, so it needs a new version in coding/frames.stet and coding/timed_frames.stet, and the same change in tests/reference.stet. The decoders read every version with one model, so they would also have to keep the old model, or refuse them.
