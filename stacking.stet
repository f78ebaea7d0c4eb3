// Fits a ring's frames one after another, for when single requests in a row would fall short. Those
// each take the fewest pieces, and may leave scraps that the last frames can't use.

import ./devices { Limits }
import ./holes { Holes }
import ./placement { is_placement }
import ./spans { Address, Length, Span, are_separate, are_stacked, has_address, is_set }

pub spec fn all_fit(frames: [List<Span>], holes: Holes, size: Int, limits: Limits) -> Bool {
  every pieces in frames { is_placement(pieces, holes, size, limits) }
}

// Places up to `count` frames, each wholly below the next. Each ends as low as it can, which leaves
// the most room for the rest.
pub fn stack(edit holes: Holes, count: Size, size: Length, limits: Limits) -> List<List<Span>> {
  proved require is_set(limits.reach)
  claim holes.has_same_list(old holes)
  claim result.size <= count and all_fit(result, old holes, size, limits)
  claim are_stacked(result) and are_separate(result)
  claim every others: List<List<Span>> {
    if are_stacked(others) and all_fit(others, old holes, size, limits) {
      result.size >= min(count, others.size)
    }
  }

  var frames = List<List<Span>>(), floor: Address = 0
  while frames.size < count {
    invariant holes.list() == (old holes).list() and all_fit(frames, old holes, size, limits)
    invariant every pieces in frames {
      every piece in pieces { piece.end <= floor }
    }

    invariant every others: List<List<Span>> {
      if are_stacked(others)
          and all_fit(others, old holes, size, limits)
          and frames.size < others.size {
        every piece in others[frames.size] { floor <= piece.start }
      }
    }

    reach = spans.intersection(limits.reach, [Span { start: floor, end: spans.address_limit }])
    above = Limits { ..limits, reach }
    prove every other: List<Span> {
      is_placement(other, holes, size, above)
        == (is_placement(other, old holes, size, limits)
          and every piece in other { floor <= piece.start })
    } by {
      prove every piece in other {
        if piece.start < piece.end and above.allow(piece) { has_address(above.reach, piece.start) }
      }
    }

    pieces = placement.place_low(edit holes, size, above) else break
    floor = pieces[pieces.size - 1].end
    frames.push(pieces)
  }

  frames
}
