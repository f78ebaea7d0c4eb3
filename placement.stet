// Chooses where a buffer goes. Nothing here changes the holes, so a request that can't be met has
// nothing to undo.

import ./devices { Limits, PowerOfTwo }
import ./holes { Holes }
import ./spans { Length, Span }

// Returns the pieces of a buffer, or none if the limits allow no placement in these holes.
pub fn place(holes: Holes, size: Length, limits: Limits) -> List<Span>? {
  if size > holes.total_size { return none }
  [try single_piece(holes, size, limits)]
}

// Returns the lowest piece that holds the whole buffer.
fn single_piece(holes: Holes, size: Length, limits: Limits) -> Span? {
  if size > limits.boundary { return none }

  var search = holes.search(limits.reach, limits.alignment)
  while search.next(size) is some(free) {
    // If the first run is too short, the second is the only other chance, as none is longer.
    first = first_run(free, limits.alignment, limits.boundary) else continue
    if first.size() >= size { return first.prefix(size) }

    rest = Span { start: first.end, end: free.end }
    second = first_run(rest, limits.alignment, limits.boundary) else continue
    if second.size() >= size { return second.prefix(size) }
  }

  none
}

// A run is a piece that can't be made longer. This returns the first one in `free`, which goes from
// its first aligned address to the next boundary, or to its end.
fn first_run(free: Span, alignment: PowerOfTwo, boundary: PowerOfTwo) -> Span? {
  start = (free.start + (alignment - 1)) & ~(alignment - 1)
  if start >= free.end { return none }
  Span { start, end: min(free.end, (start & ~(boundary - 1)) + boundary) }
}
