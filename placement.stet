// Chooses where a buffer goes. Nothing here changes which bytes are free, so a request that can't
// be met has nothing to undo.
//
// Each `place` function indexes the holes if its search was slow. `find` leaves them as they are.

part proofs/placement

import ./devices { Limits, PieceCount }
import ./holes { Holes, Search }
import ./runs { shape_of }
import ./spans { Length, Span, are_in_order, end_of, has_all, is_set, keep_out }

// Whether a piece is free, and the limits allow it.
pub spec fn is_usable(piece: Span, holes: Holes, limits: Limits) -> Bool {
  piece.start < piece.end and has_all(holes.list(), piece) and limits.allow(piece)
}

// Whether these pieces could be given out as a buffer.
pub spec fn is_placement(pieces: [Span], holes: Holes, size: Int, limits: Limits) -> Bool {
  pieces.size <= limits.max_pieces
    and spans.total_size(pieces) == size
    and are_in_order(pieces)
    and every piece in pieces { is_usable(piece, holes, limits) }
}

pub type Found {
  pub readonly pieces: List<Span>?,  // It's none if the limits allow no placement in these holes.
  misses: Size = 0,                  // How many leaves were searched in vain.
}

fn found_by(search: Search, take pieces: List<Span>?) -> Found {
  Found { pieces, misses: search.misses }
}

// Returns the pieces, once the holes have learned how hard they were to find.
fn Found.report_to(take self, edit holes: Holes, limits: Limits) -> List<Span>? {
  claim holes.has_same_list(old holes) and result == old @pieces

  holes.learn(shape_of(limits), @misses)
  take @pieces
}

// Finds the fewest pieces that hold a buffer, in address order.
pub fn find(holes: Holes, size: Length, limits: Limits) -> Found {
  proved require is_set(limits.reach)
  claim if result.pieces is some(pieces) { is_placement(pieces, holes, size, limits) }
  claim every piece: Span {
    if piece.size() == size and is_usable(piece, holes, limits) {
      result.pieces is some(pieces) and pieces.size == 1 and pieces[0].start <= piece.start
    }
  } by {
    spans.one_span_covers(holes.list(), piece)
  }

  claim every other: List<Span> {
    if is_placement(other, holes, size, limits) {
      result.pieces is some(pieces) and pieces.size <= other.size
    }
  } by {
    spans.fit_inside(other, holes.list())
    needs_pieces(other, holes, size, limits)
  }

  if is_too_large(holes, size, limits) { return Found { pieces: none } }
  single = single_piece(holes, size, limits)
  if single.pieces is not none or limits.max_pieces == 1 { return single }

  var several = several_pieces(holes, size, limits)
  several.misses.add_capped(single.misses)
  several
}

fn place(edit holes: Holes, size: Length, limits: Limits) -> List<Span>? {
  proved require is_set(limits.reach)
  claim holes.has_same_list(old holes) and result == find(old holes, size, limits).pieces
  claim if result is some(pieces) { is_placement(pieces, old holes, size, limits) }
  claim every other: List<Span> {
    if is_placement(other, old holes, size, limits) {
      result is some(pieces) and is_as_good(pieces, other, spans.nowhere)
    }
  }

  find(holes, size, limits).report_to(edit holes, limits)
}

// Whether a list is as good as another. Fewer pieces count first, then keeping out of the scarce
// range, and then a single piece's address.
pub spec fn is_as_good(pieces: [Span], other: [Span], scarce: Span) -> Bool {
  0 < pieces.size <= other.size
    and if pieces.size == other.size {
      if keep_out(pieces, scarce) == keep_out(other, scarce) {
        pieces.size > 1 or pieces[0].start <= other[0].start
      } else {
        keep_out(pieces, scarce)
      }
    }
}

// Places a buffer as `find` would, but out of the scarce range if that takes no more pieces.
pub inline fn place_sparing(
  edit holes: Holes,
  scarce: Span,
  size: Length,
  limits: Limits,
) -> List<Span>? {
  proved require is_set(limits.reach)
  claim holes.has_same_list(old holes)
  claim if result is some(pieces) { is_placement(pieces, old holes, size, limits) }
  claim every other: List<Span> {
    if is_placement(other, old holes, size, limits) {
      result is some(pieces) and is_as_good(pieces, other, scarce)
    }
  }

  // The range makes no difference, except to move a buffer out of it.
  claim result == find(old holes, size, limits).pieces
    or (result is some(pieces)
      and keep_out(pieces, scarce)
      and find(old holes, size, limits).pieces is some(unmarked)
      and not keep_out(unmarked, scarce))

  anywhere = try place(edit holes, size, limits)
  if not scarce.overlaps_any(anywhere) { return anywhere }

  reach = spans.without(limits.reach, [scarce])
  outside = Limits { ..limits, reach, max_pieces: anywhere.size }
  proof outside_keeps_out(holes, size, limits, outside, scarce)
  place(edit holes, size, outside) else anywhere
}

// Whether the boundaries would cut a buffer into too many pieces, wherever it went.
pub fn has_too_many_boundaries(size: Length, limits: Limits) -> Bool {
  size > limits.boundary and size.ceil_div(limits.boundary) > limits.max_pieces
}

fn is_too_large(holes: Holes, size: Length, limits: Limits) -> Bool {
  size > holes.total_size or has_too_many_boundaries(size, limits)
}

// Returns the lowest piece that holds the whole buffer.
fn single_piece(holes: Holes, size: Length, limits: Limits) -> Found {
  proved require is_set(limits.reach)
  claim if result.pieces is some(pieces) {
    pieces.size == 1 and is_placement(pieces, holes, size, limits)
  }

  claim every piece: Span {
    if piece.size() == size and is_usable(piece, holes, limits) {
      result.pieces is some(pieces) and pieces[0].start <= piece.start
    }
  }

  if size > limits.boundary { return Found { pieces: none } }

  var search = holes.search(limits.reach, shape_of(limits))
  run = search.next_run(size) else return found_by(search, none)
  found_by(search, [run.prefix(size)])
}

// Places a buffer that no single piece can hold. Runs don't overlap, and every possible piece lies
// in one, so the fewest pieces come from taking the longest runs.
fn several_pieces(holes: Holes, size: Length, limits: Limits) -> Found {
  proved require is_set(limits.reach)
  claim if result.pieces is some(pieces) { is_placement(pieces, holes, size, limits) }

  claim every other: List<Span> {
    if is_placement(other, holes, size, limits) and other.size >= 2 {
      result.pieces is some(pieces) and pieces.size <= other.size
    }
  }

  fewest_possible = max(2, size.ceil_div(limits.boundary))
  prove every other: List<Span> {
    if is_placement(other, holes, size, limits) { size.ceil_div(limits.boundary) <= other.size }
  } by {
    needs_pieces(other, holes, size, limits)
  }

  var shortlist = Shortlist { size, max_pieces: limits.max_pieces }
  var search = holes.search(limits.reach, shape_of(limits))
  spec var seen = 0  // Where the last run that was offered ends.
  while search.next_run(shortlist.size_to_beat() + 1) is some(run) {
    decreases spans.address_limit - seen
    invariant shortlist.has_followed(search, seen, holes, limits)

    spec before = shortlist
    shortlist.offer(run)
    proof rivals_after_offer(before, shortlist, run, seen, holes, limits)
    spec seen = run.end
    if shortlist.is_enough() and shortlist.runs.size == fewest_possible {
      return found_by(search, shortlist.pieces())
    }
  }

  prove every other: List<Span> {
    if is_placement(other, holes, size, limits) {
      shortlist.is_enough() and shortlist.runs.size <= other.size
    }
  } by {
    none_is_shorter(shortlist, other, seen, holes, limits)
  }

  found_by(search, if shortlist.is_enough() { shortlist.pieces() } else { none })
}

// Places a buffer so that it ends as low as it can, which may not be with the fewest pieces.
pub fn place_low(edit holes: Holes, size: Length, limits: Limits) -> List<Span>? {
  proved require is_set(limits.reach)
  claim holes.has_same_list(old holes)
  claim if result is some(pieces) { is_placement(pieces, old holes, size, limits) }
  claim every other: List<Span> {
    if is_placement(other, old holes, size, limits) {
      result is some(pieces) and end_of(pieces) <= end_of(other)
    }
  }

  find_low(holes, size, limits).report_to(edit holes, limits)
}

// Goes up through the runs, and stops at the first byte that completes the longest ones so far.
fn find_low(holes: Holes, size: Length, limits: Limits) -> Found {
  proved require is_set(limits.reach)
  claim if result.pieces is some(pieces) { is_placement(pieces, holes, size, limits) }
  claim every other: List<Span> {
    if is_placement(other, holes, size, limits) {
      result.pieces is some(pieces) and end_of(pieces) <= end_of(other)
    }
  }

  // `find` gives the same answer to these, without a walk through every run.
  if limits.max_pieces == 1 or is_too_large(holes, size, limits) {
    return find(holes, size, limits)
  }

  var shortlist = Shortlist { size, max_pieces: limits.max_pieces }
  var search = holes.search(limits.reach, shape_of(limits))
  spec var seen = 0  // Where the last run that was offered ends.
  while search.next_run(shortlist.size_to_beat() + 1) is some(run) {
    decreases spans.address_limit - seen
    invariant shortlist.has_followed(search, seen, holes, limits) and not shortlist.is_enough()

    spec before = shortlist
    taken = run.prefix(min(run.size(), shortlist.size_to_finish()))
    shortlist.offer(taken)
    if shortlist.is_enough() {
      prove every other: List<Span> {
        if is_placement(other, holes, size, limits) { taken.end <= end_of(other) }
      } by {
        none_ends_lower(before, other, run, taken.end, seen, holes, limits)
      }

      return found_by(search, shortlist.pieces())
    }

    proof rivals_after_offer(before, shortlist, run, seen, holes, limits)
    spec seen = run.end
  }

  prove every other: List<Span> { not is_placement(other, holes, size, limits) } by {
    if is_placement(other, holes, size, limits) {
      none_is_shorter(shortlist, other, seen, holes, limits)
    }
  }

  found_by(search, none)
}

// The longest runs so far. It has no more than a buffer needs, or than its devices can take.
type Shortlist { size: Length, max_pieces: PieceCount, runs: Heap<Span> = Heap(), total: Int = 0 }
  claim @total == @runs.items().sum(run => run.size()) and @runs.size <= @max_pieces
  claim are_disjoint(@runs.items()) and is_heap(@runs.items(), is_worse)
  claim @runs.size == 0 or @total - @runs.items()[0].size() < @size

fn is_worse(a: Span, b: Span) -> Bool {
  a.size() < b.size() or (a.size() == b.size() and a.start > b.start)
}

fn Shortlist.is_enough(self) -> Bool { @total >= @size }

fn Shortlist.size_to_beat(self) -> Int {
  is_full = @is_enough() or @runs.size == @max_pieces
  if is_full and @runs.peek() is some(worst) { worst.size() } else { 0 }
}

// How long a run has to be to make the list enough. If it's full, that run replaces the worst.
fn Shortlist.size_to_finish(self) -> Int { @size - @total + @size_to_beat() }

// It's inline so that a walk can keep the shortlist in registers.
inline fn Shortlist.offer(edit self, run: Span) {
  proved require run.size() > @size_to_beat()
  proved require every listed in @runs.items() { listed.end <= run.start }
  claim every listed in @runs.items() { listed == run or (old @runs).items().has(listed) }
  claim @has_weighed(old self, run)
  spec finishes = not (old self).is_enough() and run.size() >= (old self).size_to_finish()
  claim if finishes { @is_enough() }

  @runs.push(run, is_worse)
  @total += run.size()
  spec var dropped = 0  // The size of the longest run that has been dropped.
  while @runs.peek() is some(worst)
      and (@runs.size > @max_pieces or @total - worst.size() >= @size) {
    invariant are_disjoint(@runs.items()) and is_heap(@runs.items(), is_worse)
    invariant every listed in @runs.items() {
      listed.size() >= (old self).size_to_beat() and listed.size() >= dropped
    }

    invariant if (old self).size_to_beat() > 0 or dropped > 0 {
      @total >= @size or @runs.size >= @max_pieces
    }

    invariant @runs.size > 0
    invariant if finishes {
      @total >= @size
        and if @runs.size > @max_pieces {
          @runs.size == @max_pieces + 1
            and any listed in @runs.items() { @total - listed.size() >= @size }
        }
    }

    invariant every bar: Int {
      if bar >= dropped {
        excess(@runs.items(), bar) == excess((old @runs).items(), bar) + max(0, run.size() - bar)
      }
    }

    spec dropped = worst.size()
    @total -= worst.size()
    @runs.pop(is_worse)
  }
}

// Returns the runs in address order, with the surplus cut from the shortest.
fn Shortlist.pieces(take self) -> List<Span> {
  proved require @is_enough()
  claim result.size == @runs.size and spans.total_size(result) == @size and are_in_order(result)
  claim every piece in result {
    any run in @runs.items() { piece.start == run.start and piece.end <= run.end }
  }

  var runs = take @runs
  shortest = runs.pop(is_worse) else panic("a shortlist that's enough has a run")
  var pieces = runs.into_list()
  pieces.push(shortest.prefix(shortest.size() - (@total - @size)))
  prove are_disjoint(pieces)
  pieces.sort_by(piece => piece.start)
  prove are_disjoint(pieces)
  proof disjoint_in_order(pieces)
  pieces
}
