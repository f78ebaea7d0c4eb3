# Notes

## Open questions
None.

## Rules that must always hold
These hold for every buffer, whether it comes alone, in a staging copy or in a ring.

1. Every device that I named can use every piece of my buffer, and can take that many pieces. The
   pieces' lengths total exactly what I asked for.
2. I get a single piece whenever one fits, and otherwise as few as possible. In a staging copy or a
   ring, that's as few as its other buffers leave room for.
3. No byte is in two buffers at once or outside the region, and every byte that I release can be
   used again.
4. A request that fails leaves nothing allocated, even if it comes with a proposal. So a ring is
   whole or gone: I never hold part of one, whatever fails.
5. A proposed staging copy can be carried out as it stands, and copies as many bytes as it says.
6. A single request is refused only when no shared placement exists, and a ring never is if its
   frames could lie one after another, each wholly below the next. Nor am I refused anything that
   the same free memory would give me with nothing marked as scarce.
7. If as many single requests in a row would each get a shared buffer, my ring has exactly those
   buffers, in that order.
8. Holes that don't suit my devices' alignment or boundary don't keep slowing my requests down.
9. A region never frees, reads or writes through a buffer or ring from a region with another span or
   number.

## Other rules
- A buffer's bytes go through its pieces in address order.
- A piece may lie across two spans of a device's reach if they touch.
- A request that names no devices has no limits. Such a ring has one buffer for each frame, and no
  positions.
- Buffers move to better places one at a time, and two never move to make room for each other. After
  such moves, a ring's frames may not be in address order.
- A staging plan may use a buffer twice, as when a camera and a display share one and the warping
  unit has another.
- A proposal belongs to no region, so one with any span or number accepts it if that memory is free
  there.
- Accepting a proposal keeps its copies, even if memory that was released since would let the
  devices share a buffer. Ask again for that.
- A refused ring has the reason that the first refused single request would have had.
- A staged ring has at least two groups, so a ring for one device never gets a proposal.
- A ring of one runs both a ring's search and a single request's, and each gets the whole limit on
  steps.
- Releasing a ring's buffer alone says that it belongs to a ring only while the region has that
  ring. After that, it says that the buffer isn't allocated.
- A handover doesn't track where a frame is, so I can repeat or skip one.
- A number that's out of range panics even if the ring has been released.
