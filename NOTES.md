# Notes

## Open questions
- **Is it acceptable that a staging plan is sometimes missed?** SPEC.md says that a copy is proposed
  whenever the devices can't share. Finding every plan is bin packing, so the search is limited, in
  the two ways that README.md gives. A complete one could take exponential time on a refusal.
- **Should two regions with the same span tell their buffers apart?** Here they can't, if both gave
  out the same pieces at the same turn. So after a region is made afresh, releasing an old buffer
  can free a new one. The cure is a tag for each region, which every caller would have to pass, or
  else a random one, for which every importer would have to grant `Random`.
- **Can an alignment or a boundary be something other than a power of two?** SPEC.md doesn't say.
  They come from a device's address lines, so here they can't, and their types refuse other numbers.
- **Does alignment apply to a piece's length?** Here it applies only to its start, since the lengths
  have to total any request exactly.
- **What does a staging copy cost when the odd device is in the middle?** SPEC.md doesn't say which
  devices write. Here any may, so the whole frame is copied each time that it passes to a device
  with a different buffer. That's two copies for a warping unit between a camera and a display.

## Rules that must always hold
1. Every device that I named can use every piece of my buffer, and can take that many pieces.
2. My pieces' lengths total exactly what I asked for.
3. I get a single piece whenever one fits, and otherwise as few as possible, even in a staging copy.
   I'm refused only when no shared placement exists.
4. No byte is in two buffers at once or outside the region, and every byte that I release can be
   used again.
5. A request that fails leaves nothing allocated, even if it comes with a proposal.
6. A proposed staging copy can be carried out as it stands, and copies as many bytes as it says.

## Other rules
- Nothing is held back for devices with a narrow reach, so allocate their buffers first.
- Lists are preferred to a copy, so a staging plan may have lists where one with more copies or
  buffers would have single pieces.
- A buffer's pieces are in address order, which is the order of its bytes.
- A piece may lie across two spans of a device's reach if they touch.
- A request that names no devices has no limits.
- A staging plan may use a buffer twice, as when a camera and a display share one and the warping
  unit has another.
- Accepting a proposal keeps its copies, even if memory that was released since would let the
  devices share a buffer. Ask again for that.
