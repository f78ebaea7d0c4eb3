// Works out what several requests in a row would get.

import ./devices { Limits }
import ./holes { Holes }
import ./placement
import ./spans { Length, Span, is_set }

// Places a buffer for each turn, which is an index into `groups`, and stops at the first that
// doesn't fit. Each is taken out of the holes so that the next can't have it, and all are put back
// at the end. Narrowing the reach instead would make each search walk past all the earlier pieces.
pub fn place(edit holes: Holes, size: Length, groups: [Limits], turns: [Int]) -> List<List<Span>> {
  proved require every limits in groups { is_set(limits.reach) }
  proved require every group in turns { 0 <= group < groups.size }

  var placed = List<List<Span>>()
  for group in turns {
    pieces = placement.place(holes, size, groups[group]) else break
    holes.remove_all(pieces)
    placed.push(pieces)
  }

  for pieces in placed { holes.add_all(pieces) }
  placed
}
