// Fits a ring's frames one after another, for when single requests in a row would fall short. Those
// each take the fewest pieces, and may leave scraps that the last frames can't use.

import ./devices { Limits }
import ./holes { Holes }
import ./placement { is_placement }
import ./runs { shape_of }
import ./spans {
  Address, Length, Span, are_separate, are_stacked, end_of, has_address, is_in_any, is_set,
  keep_out, share_nothing,
}

pub spec fn all_fit(frames: [List<Span>], holes: Holes, size: Int, limits: Limits) -> Bool {
  every pieces in frames { is_placement(pieces, holes, size, limits) }
}

// Places up to `count` frames, each wholly below the next. Each ends as low as it can, which leaves
// the most room for the rest.
pub fn stack(edit holes: Holes, count: Size, size: Length, limits: Limits) -> List<List<Span>> {
  proved require is_set(limits.reach)
  claim holes.list() == (old holes).list() and holes.total_size == old holes.total_size
  claim result.size <= count and all_fit(result, old holes, size, limits)
  claim are_stacked(result) and are_separate(result)
  claim every others: List<List<Span>> {
    if are_stacked(others) and all_fit(others, old holes, size, limits) {
      result.size >= min(count, others.size)
    }
  }

  var frames = List<List<Span>>(), floor: Address = 0
  while frames.size < count {
    invariant holes.list() == (old holes).list() and all_fit(frames, old holes, size, limits)
    invariant every pieces in frames {
      every piece in pieces { piece.end <= floor }
    }

    invariant every others: List<List<Span>> {
      if are_stacked(others)
          and all_fit(others, old holes, size, limits)
          and frames.size < others.size {
        every piece in others[frames.size] { floor <= piece.start }
      }
    }

    reach = spans.intersection(limits.reach, [Span { start: floor, end: spans.address_limit }])
    above = Limits { ..limits, reach }
    prove every other: List<Span> {
      is_placement(other, holes, size, above)
        == (is_placement(other, old holes, size, limits)
          and every piece in other { floor <= piece.start })
    } by {
      prove every piece in other {
        if piece.start < piece.end and above.allow(piece) { has_address(above.reach, piece.start) }
      }
    }

    found = placement.place_low(holes, size, above)
    holes.learn(shape_of(limits), found.misses)
    pieces = take found.pieces else break
    floor = pieces[pieces.size - 1].end
    frames.push(pieces)
  }

  frames
}

// Lower is better. One piece outweighs a frame's being in the scarce range.
pub spec fn cost(pieces: [Span], scarce: Span) -> Int {
  2 * pieces.size + Int(not keep_out(pieces, scarce))
}

// Whether a frame has no better place, with the others where they are.
pub spec fn is_settled(
  frames: [List<Span>],
  at: Int,
  holes: Holes,
  scarce: Span,
  size: Int,
  limits: Limits,
) -> Bool {
  every other: List<Span> {
    if is_placement(other, holes, size, limits)
        and (every i, pieces in frames { i == at or share_nothing(other, pieces) }) {
      cost(frames.get(at) else [], scarce) <= cost(other, scarce)
    }
  }
}

// Gives each frame as few pieces as the others leave room for, and moves it out of the scarce range
// if that takes no more. The frames are out of the holes while it works.
pub fn settle(
  edit frames: List<List<Span>>,
  edit holes: Holes,
  scarce: Span,
  size: Length,
  limits: Limits,
) {
  proved require is_set(limits.reach)
    and are_separate(frames)
    and all_fit(frames, holes, size, limits)
  claim holes.is_like(old holes) and frames.size == (old frames).size
  claim are_separate(frames) and all_fit(frames, old holes, size, limits)
  claim every at in 0..frames.size { is_settled(frames, at, old holes, scarce, size, limits) }

  holes.remove_buffers(frames)

  // The bytes that a frame leaves may help the one on either side, and so on along the ring. The
  // passes go up and down in turn, or one of those chains would take a pass for each frame.
  var is_upward = true
  loop {
    decreases frames.sum(pieces => cost(pieces, scarce))
    invariant frames.size == (old frames).size
      and are_out_of(frames, holes, old holes, size, limits)

    spec before = frames
    var has_moved = false
    for done in 0..frames.size {
      invariant frames.size == before.size and are_out_of(frames, holes, old holes, size, limits)
      invariant if has_moved {
        frames.sum(pieces => cost(pieces, scarce)) < before.sum(pieces => cost(pieces, scarce))
      } else {
        frames == before and every at in 0..frames.size {
          (if is_upward { at } else { frames.size - 1 - at }) >= done
            or is_settled(frames, at, old holes, scarce, size, limits)
        }
      }

      at = if is_upward { done } else { frames.size - 1 - done }
      holes.add_all(frames[at])
      prove every other: List<Span> {
        is_placement(other, holes, size, limits)
          == (is_placement(other, old holes, size, limits)
            and every i, pieces in frames { i == at or share_nothing(other, pieces) })
      }

      found = placement.place_sparing(holes, scarce, size, limits)
      holes.learn(shape_of(limits), found.misses)
      if take found.pieces is some(pieces) and is_better(pieces, frames[at], scarce) {
        frames[at] = pieces
        has_moved = true
      }

      holes.remove_all(frames[at])
    }

    if not has_moved { break }
    is_upward = not is_upward
  }

  holes.add_buffers(frames)
}

fn is_better(pieces: [Span], own: [Span], scarce: Span) -> Bool {
  claim result == (cost(pieces, scarce) < cost(own, scarce))

  (pieces.size, scarce.overlaps_any(pieces)) < (own.size, scarce.overlaps_any(own))
}

// Whether the frames fit in `all`, and `rest` is what they leave of it.
spec fn are_out_of(
  frames: [List<Span>],
  rest: Holes,
  all: Holes,
  size: Int,
  limits: Limits,
) -> Bool {
  are_separate(frames) and all_fit(frames, all, size, limits) and every address: Int {
    has_address(rest.list(), address)
      == (has_address(all.list(), address) and not is_in_any(frames, address))
  }
}
