# Notes

## Open questions
None.

## What must always hold
1. I get back exactly the histograms that I put in: every count, in its own bucket, in the same order.
2. A histogram's buckets always add up to the total that was coded for it.
3. An empty half is never explored, so I pay for the buckets that are occupied and not for the empty ones.
4. Each histogram is coded with the stored shape whose estimated cost is lowest.
5. Any histogram can be coded, however unlike the earlier ones it is.
6. A typical histogram, which is quiet play at about a dozen requests a second, takes a handful of bytes.
7. Bytes that were damaged, lost or reordered give me an error, and never wrong counts or a crash. A stream has no end mark, so one that stops between frames is just shorter.
8. When a live stream is damaged, I'm told within 160 bytes of that frame's start, or within the frame's own length if that's more, without calling `finish`. Streams of versions 1 and 2 may keep me waiting longer.
9. I get every histogram before the damaged frame, exactly, and none from it or after it.
10. An undamaged stream within my limit never gives an error, however its bytes are cut up.

## Other rules
- A shape's estimated cost includes the bits that name it, and a tie goes to the shape that was used most lately.
- An eighth condition replaces the shape that has gone unused for longest.
- A range with an odd number of buckets has the extra one in its upper half.
- A flush with nothing to send returns no bytes, and no bytes are a valid, empty stream.
- A frame that's over `max_frame_size` is refused within its first 160 bytes. The size that's named is its payload's, which is the least limit that reads it. A size of 127 or less is refused before it's checked, so under a limit that low, damage may be reported as `frame_too_large`.
- A flush that took 128 bytes or fewer in version 2 takes no more now, and a larger one takes at most 4 more.
- Once a decoder has failed, it gives the same failure from then on, and ignores any more bytes.
- Any change to how totals, odds or shapes are forecast or learned makes saved streams unreadable, so it needs a new version in coding/frames.stet, and the same change in tests/plain.stet. The decoder reads versions 1 to 3 with one model, so it would also have to keep the old model, or refuse them.
