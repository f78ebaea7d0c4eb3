# Notes

## Open questions
- **Can an alignment or a boundary be something other than a power of two?** SPEC.md doesn't say.
  They come from a device's address lines, so here they can't, and their types refuse other numbers.
- **Does alignment apply to a piece's length?** Here it applies only to its start, since the lengths
  have to total any request exactly.
- **What does a staging copy cost when the odd device is in the middle?** SPEC.md doesn't say which
  devices write. Here any may, so the whole frame is copied each time that it passes to a device
  with a different buffer. That's two copies for a warping unit between a camera and a display.

## Rules that must always hold
1. Every device that I named can use every piece of my buffer, and can take that many pieces.
2. My pieces' lengths total exactly what I asked for.
3. I get a single piece whenever one fits, and otherwise as few as possible. I'm refused only when
   no shared placement exists.
4. No byte is in two buffers at once or outside the region, and every byte that I release can be
   used again.
5. A request that fails leaves nothing allocated, even if it comes with a proposal.
6. A proposed staging copy can be carried out as it stands, and copies as many bytes as it says.
