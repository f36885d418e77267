# Reviews

## 2027-01-09, at bdba5c6
**One bug was found, in memory use.** No histogram came back wrong. This review looked where the one below didn't, and that one's five gaps still stand.

### The bug
**A plain decoder keeps the memory of bytes that it has read, for as long as its pushes end inside a frame.**
- **Input:** With 400 buckets, let histogram i have 1 + (i mod 7) requests in bucket 180, and 5 in bucket 183 + (i mod 3). Flush 86,400 of them one by one, which makes 604,823 bytes. Give those and the first byte of the next flush, in one push, to `Decoder.new(400, max_frame_size: 1000)`. Call `next` until it returns none, and keep the decoder. Do that for 1,000 decoders. A collector would meet this as it catches up on its servers' files, if they're torn or still being written.
- **The right answer:** About 36 MB at most. README.md says that a decoder holds "about 36 KB at most, plus the bytes that haven't been flushed or read yet", and each has one byte unread.
- **What it did:** The program peaked at 597 MB, which is the whole day for each decoder. It was the same with 3,600 more pushes that each ended one byte into a frame, and were read at once. Without the extra byte it peaks at 4 MB, and so it does with timed decoders and the extra byte. The memory comes back once a push ends at the end of a frame, and is read.

### What was tried
- **Other builds:** 3,000 streams with 8 million histograms, each plain and timed, half of them with a limit. They had long runs of identical, lone, empty and huge counts, to push what's learned to its ends. Builds for AVX-512, AVX2, `--min` and Wasm wrote the same bytes and read them back, and so did JavaScript for 200 of them. An ARM build compiles, but couldn't be run here.
- **Old encoders:** Those of version 1 before it was tuned (ad1a4ac), version 2 (b50aaa9) and version 3 before limits (c735b8c) each wrote 2,000 such streams. Today's decoder read them all exactly.
- **Three servers in one file:** 100,000 files of each kind, whose frames were interleaved, spliced and torn, and whose servers often began with the same histograms. No two servers were mixed and no second was skipped without a break or an error. A timed reader that lagged behind its pushes, or was copied, gave the same readings as one that had the whole file.
- **Other traffic:** Quiet play with narrow, wide and three-peaked delays, and in 900 buckets, stayed within 2% of the ideal size. Timed, it took at most 1.44 bytes more (1.5 allowed). After a day of health checks, heavy load or other delays, quiet play was back near the ideal within an hour.
- **Limits with other periods,** from 1 to 86,400, with and without AVX-512. A day took at most 1.44 times as long as with none (2 allowed).
- `stet release` of the package, which passes.

### A gap for the owner to decide
**A frame limit over 2^56 is a panic.** `Encoder.new(400, max_frame_size: n)` stops the program if n is 2^63 - 1, as a setting that means "no limit" might be. 2^56 works. The parameter's type says so, but README.md only says "1 byte or more".

## 2027-01-09, at ac5cd83
**No bug was found.**

### What was tried
- **Round trips:** 40,000 random streams with 31 million histograms, plain and timed. They had 1 to 65,536 buckets, totals up to 2^63 - 1 and around 2^21, up to twelve conditions, skipped seconds and seconds up to 2^63 - 1, and random periods, limits, flushes, cuts and first seconds. All came back exactly. A development build wrote the same bytes as an optimized one for 1,000 of them.
- **Damage:** 1.5 million damaged streams of each kind, with bytes flipped, lost, added, blanked, repeated or cut off, and restarts in the timed ones. None gave a wrong histogram or an unreported gap, and how a timed stream was cut up never changed what was read.
- **The promised costs,** on whole days. Limits of 1,000 or more took at most 1.5 times as long as none (2 allowed). Timed quiet play took at most 1.06 bytes more than plain, flushed every 1 to 199 seconds (1.5 allowed). Reaching the last minute took at most 0.19 of the day's time, even a byte at a time (0.2 allowed).
- **Large and lopsided input:** 65,536 huge counts, sparse histograms after dense ones, 50 million empty ones, a period and a limit of 1, and quiet play after a spike or a million identical seconds. Nothing was slow.
- README.md's three examples, from a project that added this package.

### Gaps for the owner to decide
Each is as README.md or NOTES.md describes it, and could still hurt. The worst is first.

1. **One histogram that's over the frame limit costs the rest of a plain stream, and the writer isn't told.** This is NOTES.md's open question. With a limit of 1,000 at both ends, add 10 small histograms, then one with `((b * 7919) % 1009 + 1) * 1024` in each bucket b of 400, then 590 small ones. Every `add` succeeds. The reader gives 10 of the 601, and refuses a frame of 1,054 bytes. A higher limit reads the saved bytes again, but a live reader has dropped them.
   - It's easy to set the limit too low, since a condition's first histogram is the largest. Overload averages 42 bytes, but takes 61 to 72 when it's new. With a limit of 64, demo/traffic.stet's mixed day stops at its first overload, after 21,600 of 86,400. A timed stream with the default period loses all 900 seconds of overload, and nothing else.
2. **A change in the number of buckets ends a timed file for every reader.** Append seconds 0 to 119 with 400 buckets, 120 to 179 with 500, and 180 to 239 with 400. A reader for 400 gives 120 histograms and fails for good. One for 500 gives none, even with `first_second: 120`. The later parts can only be reached by cutting the file.
3. **One wrong clock reading stops a timed encoder.** After an `add` at 1,800,000,000,000 (milliseconds by mistake), 1,800,000,001 is refused, and so is every real second until a new encoder is made.
4. **Whole frames that are lost at the end, or just before a restart, aren't reported.** Flush seconds 0 to 119 one by one, and lose the last 30 frames. The reader gives 90 histograms and no break. If a new encoder's output follows, the only break is `restart`, as when nothing was lost.
5. **A timed reader that's given a plain stream doesn't fail.** It gives one `damage` and no histograms, just as it would for a late start, so a caller that ignores its first break sees an empty stream.

### What's called proved
In a scratch copy, the claims of the functions concerned were still proved with each of these slips. None is in the program. README.md's list should name these jobs as only tested.
- Either decoder's `new` ignores `max_frame_size`, the timed one ignores `first_second`, or `end_input` does nothing.
- At a new period, `TimedEncoder.add` leaves the last frame open, names the wrong period, or ends the new frame after one histogram.
- Every frame after an entry point is written as an entry point too.
- `TimedDecoder.next` reports damage as a restart.
