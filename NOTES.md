# Notes

## Open questions
None.

## Rules that must always hold
1. Every device that I named can use every piece of my buffer, and can take that many pieces.
2. My pieces' lengths total exactly what I asked for.
3. I get a single piece whenever one fits, and otherwise as few as possible, even in a staging copy.
   A single request is refused only when no shared placement exists.
4. No byte is in two buffers at once or outside the region, and every byte that I release can be
   used again.
5. A request that fails leaves nothing allocated, even if it comes with a proposal.
6. A proposed staging copy can be carried out as it stands, and copies as many bytes as it says.
7. A ring is whole or gone: I never hold part of one, whatever fails.
8. Every rule for a buffer holds for each buffer of a ring, and each has as few pieces as the others
   leave room for.
9. If as many single requests in a row would each get a shared buffer, my ring has exactly those
   buffers, in that order.
10. I'm never refused a buffer or a ring that the same free memory would give me with nothing
    marked as scarce.
11. Holes that don't suit my devices' alignment or boundary don't keep slowing my requests down.
12. A region never frees, reads or writes through a buffer or ring from a region with another span
    or number.
13. I'm never refused a ring whose frames could lie one after another, each wholly below the next.

## Other rules
- Nothing is held back for devices with a narrow reach. Marking their memory as scarce only steers
  other buffers away from it.
- A buffer keeps wholly out of the scarce range if it can with no more pieces, and never takes more
  to do so. One that can't is placed as though nothing were marked, and doesn't try to take fewer
  scarce bytes.
- In a ring that's only shared because its frames fit one after another, buffers move one at a time
  to have fewer pieces or leave the scarce range. Two never move to make room for each other.
- A proposal is found as though nothing were marked. Then its buffers leave the range one at a time,
  so a ring's frames may not be in address order, and two never move to make room for each other.
- Accepting moves a buffer only to give it fewer pieces. One that it moves keeps out if it can,
  beside the others as they end up.
- Lists are preferred to a copy, so a staging plan may have lists where one with more copies or
  buffers would have single pieces.
- A proposal belongs to no region, so one with any number accepts it if that memory is free there.
- A buffer's pieces are in address order, which is the order of its bytes.
- A piece may lie across two spans of a device's reach if they touch.
- Alignment applies to a piece's start, and not to its length.
- A request that names no devices has no limits. Such a ring has one buffer for each frame, and no
  positions.
- Any device may write, so the whole frame is copied each time that it passes to a device with a
  different buffer.
- A staging plan may use a buffer twice, as when a camera and a display share one and the warping
  unit has another.
- Accepting a proposal keeps its copies, even if memory that was released since would let the
  devices share a buffer. Ask again for that.
- A refused ring has the reason that the first refused single request would have had.
- A staged ring has at least two groups, so a ring for one device never gets a proposal.
- A ring of one runs both a ring's search and a single request's, and each gets the whole limit on
  steps.
- Releasing a ring's buffer alone says that it belongs to a ring only while the region has that
  ring. After that, it says that the buffer isn't allocated.
- A handover doesn't track where a frame is, so I can repeat or skip one.
- A number that's out of range panics even if the ring has been released.
