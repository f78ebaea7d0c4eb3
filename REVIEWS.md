# Reviews

## 2027-01-07, at cf4e110: no bug found

### What was tried
All of it went through a separate program that imports the package.
- 294,000 random requests and rings in up to 26 bytes, with up to four devices and a random scarce
  range, against a new model that lists every placement. It checked limits, fewest pieces, keeping
  out, lowest addresses, `shared_count`, that no better plan of single pieces is missed, and
  accepting after releases and twice. Each was compared with a region that has nothing marked.
- 688 staged rings of 64 or 1,024 frames in up to 30,000 holes, timed with and without a range. The
  slowest took 5.8 s, and 3.2 s with nothing marked.
- Plans planted in tight memory for two to nine devices, and lists of up to 65,536 pages.
- Sizes, alignments, boundaries and ranges at 1 and 2^62, and an empty region.
- The README's examples, and frames handed round a staged ring of lists, up to frame 2^63 - 1.

### For the owner to decide
README.md or NOTES.md allows each of these, but each could hurt a user. A device has the default
limits unless it says otherwise.

1. **Your camera can still be refused with 964 MiB free.** The region is 0..1 GiB, 0..64 MiB is
   scarce, and a page is in use every 50 MiB from 64 MiB on. A device that takes 8 pieces asks for
   60 MiB. Two pieces would keep out, but it gets 0..60 MiB, and the camera's 8 MiB is then refused.
   The ticket says that a buffer keeps out when it can, and SPEC.md that a single piece is used
   whenever one fits. Which should win? This is the open question in NOTES.md.
2. **A buffer that needs a little scarce memory may take all of it.** In that region, with nothing
   in use, 961 MiB gets 0..961 MiB and the camera is refused. At 63..1024 MiB both would fit. The
   ticket asks for this.
3. **Another region's buffer can free a live one, with no warning.** Make two regions of 100..164,
   and allocate 8 bytes in each. Releasing the first one's buffer to the second succeeds, and the
   second gives out 100..108 again while its own buffer's holder still uses them. A program that
   replaces its region after a reset could do this.
4. **A ring that fits can be refused for lack of room.** The region is 0..48 MiB, and one device has
   a 4 MiB boundary and takes 2 pieces. A ring of 13 frames of 3 MiB is refused, with 12 that could
   be shared. But 16 fit end to end.
5. **A staging copy that exists can be missed.**
   - The region is 0..16, and the request is for 5 bytes. One device reaches 2..15 and takes 2
     pieces. The other reaches 2..16, is aligned to 4, has a boundary of 2 and takes 3. The answer
     is `:none_found`, though `[2..4, 9..12]` and `[4..6, 8..9, 12..14]` would do.
   - The default steps can run out in a millisecond. Two devices reach the same 100 pages, and 51
     of their own each. A ring of 101 pages gets `:out_of_steps`, though it fits. So does a single
     10-byte request for nine devices, where the last reaches 0..11, each of the others has 10 bytes
     of its own, and the first also reaches 5..15.
6. **Marking a range can scatter a ring.** The region is 0..4, and a device takes 2 pieces. A ring
   of 2 frames of 2 bytes is 0..2 and 2..4. With 0..1 scarce, it's 1..3 and `[0..1, 3..4]`, which
   takes the scarce byte anyway. The ticket asks for what single requests would get.
7. **Marking a range can make a ring thousands of times slower.** The first 64 MiB is free, less a
   page. Above it are a million holes of 120 KiB, each starting 4 KiB past a multiple of 128 KiB. A
   ring of 1,000 frames of 64 KiB, aligned to 64 KiB, takes 1 ms, and 28 s with 0..64 MiB scarce.
   That's the README's worst case of visiting every hole, once for each frame. It's as slow with
   nothing marked if the low memory is in use and the room is above the holes.
8. **A repeated handover overwrites the next device's work.** In a staged ring, hand a frame over,
   write to the second device's buffer, and hand it over again. That succeeds, and the write is
   lost. In a shared ring, a handover changes nothing.

## 2027-01-07, at b0c6e79: one bug, in speed

### The bug
**Ordinary single requests take minutes, unless the alignment suits their size.** The time grows at
least as the square of the number of buffers. Each case has a fresh region with nothing marked, and
one device with the default limits but for those given. The program was built by `stet build`.

1. The region is 0..4 GiB, and the device is aligned to 64 and has a boundary of 4,096. Allocate
   200,000 buffers of 800 bytes, and release none. That takes **409 s**, and 100,000 take 64 s. At
   801 bytes, four still fit in a page, and 200,000 take 0.09 s. It's as slow for 1,280 bytes
   aligned to 512, where 100,000 take 70 s.
2. The region is 0..2^44, and the device is aligned to 256. Allocate 500,000 buffers of random sizes
   from 1 to 1,024. Then, 500,000 times, release a random one and allocate another. That takes
   **116 s**, or 230 µs a pair. With sizes up to 16,384 and an alignment of 4,096, it takes 1.3 s.
3. In that region, with that device, allocate 1,024 bytes and then 1,100, 60,000 times. Release
   those of 1,024, and allocate 60,000 more of 1,100. Those last requests take **50 s**. They take
   55 s for 64 KiB and 68 KiB aligned to 64 KiB, but 0.02 s for 16,384 and 17,484 aligned to 4,096.

The right answer is the same pieces in a few seconds at most, as the neighboring inputs get.
README.md gives 3 µs for a release and an allocation among a million buffers, and doesn't say that
this depends on the alignment. It does say that a search may visit every hole at worst, and the last
review met that in a layout built for it (its case 7). I count this as a bug because it needs no
such layout: one device asking for one size is enough, and one byte more is 4,800 times faster.

### What else was tried
All of it went through a separate program that imports the package, and gave no wrong answer.
- With nothing marked, 3,000 sessions of 300 random calls, in up to 6,200 fragmented bytes, were
  compared with the package before the scarce range (e9e0c30). Every answer and message was the
  same. Over seven runs of test/scale.stet, the times were the same within the noise.
- In those sessions, 24,000 handovers were checked against the memory itself, in regions that start
  at odd addresses.
- 100,000 requests and rings for two or three devices were asked again with the devices reversed and
  with 1,000 times the steps. The requests were also asked with fewer steps, and with each reach cut
  up and reordered. Only fewer steps changed how good a plan was, and never for the better.
- Up to 9,000 devices, reaches of up to 65,536 spans, the `of` tests at each edge, and the demo.
- Copying a region, and editing a buffer, a ring, `Users` or the range, which don't compile.

### For the owner to decide
1. **A long ring is slow if a reach has thousands of spans.** The region is 0..2^40, and is all
   free. Two devices take 64 pieces. One reaches the 4 KiB pages 0, 4, 8 and so on, and the other
   pages 2, 6, 10 and so on. With 65,536 pages each, the proposal for 1,024 frames of 32 KiB takes
   56 s within the default steps, and with 8,192 it takes 4.6 s. README.md doesn't say that spans
   cost time. I don't count it as a bug, since few devices would have such a reach.
