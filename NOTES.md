# Notes

## Open questions
1. What if two encoders append to one file at once, so that frames for another number of buckets land inside a period of mine? The reader is taken to resume at my next entry point, as the ticket says, so the rest of that period is lost, with a break. Rule 17 is read as being about parts that come between my periods, or between my encoders.

## What must always hold
1. I get back exactly the histograms that I put in: every count, in its own bucket, in the same order.
2. A histogram's buckets always add up to the total that was coded for it.
3. An empty half is never explored, so I pay for the buckets that are occupied and not for the empty ones.
4. Each histogram is coded with the stored shape whose estimated cost is lowest.
5. Any histogram can be coded, however unlike the earlier ones it is.
6. A typical histogram, which is quiet play at about a dozen requests a second, takes a handful of bytes.
7. Bytes that were damaged, lost or reordered give me an error, or a break in a timed stream, and never wrong counts or a crash. A stream has no end mark, so one that stops between frames is just shorter.
8. When a live stream is damaged, I'm told within 160 bytes of that frame's start, or within the frame's own length if that's more, without calling `finish`. Streams of versions 1 and 2 may keep me waiting longer.
9. I get every histogram before the damaged frame, exactly, and none from it. In a plain stream, I get none after it.
10. An undamaged stream within my limit never gives an error or a break, however its bytes are cut up.
11. Every histogram that I get from a timed stream is exact, and has the second that it was added with, wherever I began and whatever was damaged.
12. If two histograms of a timed stream reach me with no break between them, nothing was lost between them.
13. Damage to a timed stream costs me only the rest of the periods that it touches.
14. No histogram joins a frame that has no room for it.
15. A frame ends only where I flush, where a period ends, or where it has no room for the next histogram.
16. A reader that's waiting for bytes holds no memory for those that it has read.
17. Parts of a timed file that are for another number of buckets cost me none of the histograms for mine, and are never passed without a break.
18. If no add reported a frame over the limit, a reader with the same limit refuses none of that encoder's frames.

## Other rules
- A shape's estimated cost includes the bits that name it, and a tie goes to the shape that was used most lately.
- An eighth condition replaces the shape that has gone unused for longest.
- A range with an odd number of buckets has the extra one in its upper half.
- A flush with nothing to send returns no bytes, and no bytes are a valid, empty stream.
- A frame that's over `max_frame_size` is refused within its first 160 bytes. The size that's named is its payload's, which is the least limit that reads it. A size of 127 or less is refused before it's checked in a plain stream, so under a limit that low, damage may be reported as `frame_too_large`.
- A frame has room for a histogram if, ending just after it, it would be read under the encoder's limit. An encoder with a limit writes exactly the bytes that one with none would, if it were flushed just before each histogram that had no room.
- With a frame limit of 1,000 or more, encoding a day of quiet play or of overload takes at most twice as long as with none.
- A flush that took 128 bytes or fewer in version 2 takes no more now, and a larger one takes at most 4 more.
- With the default period, quiet play takes at most 1.5 bytes a histogram more in a timed stream than in a plain one that's flushed alike.
- With the default period, reaching the last minute of a day of quiet play takes at most a fifth of the time of reading the day. Searching for an entry point takes time in proportion to the bytes, and keeps none that it has passed.
- Histograms that a timed reader leaves out don't separate breaks. However many come before the first second that's wanted, only the first is reported, the first that names another number of buckets, and any frames that are too large.
- After a break, a timed reader only looks at entry points. So a second frame that's too large in the same period is passed over, and gets no break of its own.
- A new encoder's first frame that's torn or damaged is reported as damage, and not as a restart. One that's too large gives a restart, and then its own break.
- An entry point for another number of buckets only gives a break that names that number if its frame passes its checksum, or is over the limit and its size does. Otherwise it's damage.
- To a timed reader, a plain stream is damage, and so is a timed one of another version.
- A timed reader ignores bytes that are pushed after it's been told that no more will come.
- The first second that's wanted still applies after a break, if the seconds go back.
- Once a plain decoder has failed, it gives the same failure from then on, and ignores any more bytes.
- Any change to how totals, odds or shapes are forecast or learned makes saved streams unreadable, so it needs a new version in coding/frames.stet and coding/timed_frames.stet, and the same change in tests/plain.stet. The decoders read every version with one model, so they would also have to keep the old model, or refuse them.
