// Works out what several requests in a row would get.

import ./devices { Limits }
import ./holes { Holes }
import ./placement { is_as_good }
import ./spans { Length, Span, are_separate, has_address, is_in_any, is_set, share_nothing }

// Whether these pieces could be given out as a buffer, once those in `taken` have been.
pub spec fn fits_beside(
  pieces: [Span],
  taken: [List<Span>],
  holes: Holes,
  size: Int,
  limits: Limits,
) -> Bool {
  placement.is_placement(pieces, holes, size, limits)
    and every earlier in taken { share_nothing(pieces, earlier) }
}

// Places a buffer for each turn, which is an index into `groups`, and stops at the first that
// doesn't fit. Each is taken out of the holes so that the next can't have it, and all are put back
// at the end. Narrowing the reach instead would make each search walk past all the earlier pieces.
pub fn place(
  edit holes: Holes,
  scarce: Span,
  size: Length,
  groups: [Limits],
  turns: [Int],
) -> List<List<Span>> {
  proved require every limits in groups { is_set(limits.reach) }
  proved require every group in turns { 0 <= group < groups.size }
  claim holes.is_like(old holes) and result.size <= turns.size and are_separate(result)
  claim every at, pieces in result {
    placement.is_placement(pieces, old holes, size, groups[turns[at]])
  }

  // Wherever a turn had room after the earlier ones, it got a placement that's as good.
  claim every at in 0..min(result.size + 1, turns.size) {
    every other: List<Span> {
      if fits_beside(other, result[..at], old holes, size, groups[turns[at]]) {
        at < result.size and is_as_good(result[at], other, scarce)
      }
    }
  }

  var placed = List<List<Span>>()
  for turn, group in turns {
    invariant placed.size == turn and are_separate(placed)
    invariant every address: Int {
      has_address(holes.list(), address)
        == (has_address((old holes).list(), address) and not is_in_any(placed, address))
    }

    invariant every at, pieces in placed {
      placement.is_placement(pieces, old holes, size, groups[turns[at]])
    }

    invariant every at in 0..turn {
      every other: List<Span> {
        if fits_beside(other, placed[..at], old holes, size, groups[turns[at]]) {
          is_as_good(placed[at], other, scarce)
        }
      }
    }

    prove every other: List<Span> {
      if fits_beside(other, placed, old holes, size, groups[group]) {
        placement.is_placement(other, holes, size, groups[group])
      }
    }

    pieces = placement.place_sparing(edit holes, scarce, size, groups[group]) else break
    holes.remove_all(pieces)
    placed.push(pieces)
  }

  holes.add_buffers(placed)
  placed
}
