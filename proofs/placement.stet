// The terms and lemmas that the proofs in placement.stet use.
//
// Why no list is shorter than the shortlist: call the bytes that a span has beyond some length its
// excess over that bar. Pieces that share a run have no more excess between them than the run has.
// A run that's passed over or dropped is no longer than the shortlist's worst, so with the bar
// there, the shortlist has at least the excess of any placement. One with fewer pieces then has
// fewer bytes.

part of placement

// This counts, so that it's plainly kept when a heap or a sort reorders the runs.
spec fn are_disjoint(runs: [Span]) -> Bool {
  (every run in runs { run.start < run.end })
    and every address: Int { runs.count(run => run.has(address)) <= 1 }
}

proof fn disjoint_in_order(runs: [Span]) {
  require are_disjoint(runs)
  require every j in 0..runs.size {
    every i in 0..j { runs[i].start <= runs[j].start }
  }

  claim are_in_order(runs)

  prove every j in 0..runs.size {
    every i in 0..j { runs[i].end <= runs[j].start }
  } by {
    spec address = runs[j].start
    prove runs[j..].count(run => run.has(address)) > 0
    prove runs[..j].count(run => run.has(address)) == 0
  }
}

proof fn needs_pieces(pieces: [Span], holes: Holes, size: Length, limits: Limits) {
  require is_placement(pieces, holes, size, limits)
  claim pieces.size >= size.ceil_div(limits.boundary)

  prove size <= pieces.size * limits.boundary
}

// What fits once the scarce range is cut out of the reach is just what fitted and kept out.
proof fn outside_keeps_out(
  holes: Holes,
  size: Length,
  limits: Limits,
  outside: Limits,
  scarce: Span,
) {
  require outside.alignment == limits.alignment, outside.boundary == limits.boundary
  require outside.max_pieces <= limits.max_pieces
  require every address: Int {
    spans.has_address(outside.reach, address)
      == (spans.has_address(limits.reach, address) and not scarce.has(address))
  }

  claim every pieces: List<Span> {
    is_placement(pieces, holes, size, outside)
      == (is_placement(pieces, holes, size, limits)
        and pieces.size <= outside.max_pieces
        and keep_out(pieces, scarce))
  }
}

spec fn excess(pieces: [Span], bar: Int) -> Int { pieces.sum(piece => max(0, piece.size() - bar)) }

// The same, for the pieces that start below `end`.
spec fn excess_below(pieces: [Span], end: Int, bar: Int) -> Int {
  pieces.sum(piece => if piece.start < end { max(0, piece.size() - bar) } else { 0 })
}

// Whether the shortlist has at least the excess of any placement's pieces below `end`, wherever the
// bar may yet rise to.
spec fn Shortlist.rivals_all_below(self, end: Int, holes: Holes, limits: Limits) -> Bool {
  opaque

  every other: List<Span> {
    every bar: Int {
      if is_placement(other, holes, @size, limits) and bar >= @size_to_beat() {
        excess_below(other, end, bar) <= excess(@runs.items(), bar)
      }
    }
  }
}

// Whether a piece is still to come, and is long enough to matter.
spec fn Shortlist.awaits(self, piece: Span, seen: Int, holes: Holes, limits: Limits) -> Bool {
  is_usable(piece, holes, limits) and piece.start >= seen and piece.size() > @size_to_beat()
}

// Whether the shortlist has the best of the runs that the search has passed, which end at `seen`.
spec fn Shortlist.has_followed(
  self,
  search: Search,
  seen: Int,
  holes: Holes,
  limits: Limits,
) -> Bool {
  identical(search.holes, holes)
    and search.windows == limits.reach
    and search.shape == shape_of(limits)
    and search.runs_end() == seen
    and @rivals_all_below(seen, holes, limits)
    and (every run in @runs.items() { is_usable(run, holes, limits) and run.end <= seen })
    and every piece: Span {
      if @awaits(piece, seen, holes, limits) { search.has_run_ahead(piece) }
    }
}

// Whether this is `before` with `run` added, less any runs that are too short to matter.
spec fn Shortlist.has_weighed(self, before: Shortlist, run: Span) -> Bool {
  @size == before.size and @size_to_beat() >= before.size_to_beat() and every bar: Int {
    if bar >= @size_to_beat() {
      excess(@runs.items(), bar) == excess(before.runs.items(), bar) + max(0, run.size() - bar)
    }
  }
}

proof fn rivals_after_offer(
  before: Shortlist,
  after: Shortlist,
  run: Span,
  seen: Int,
  holes: Holes,
  limits: Limits,
) {
  require before.rivals_all_below(seen, holes, limits),
    after.has_weighed(before, run),
    seen <= run.start
  require every piece: Span {
    if before.awaits(piece, seen, holes, limits) { run.covers(piece) or run.end <= piece.start }
  }

  claim after.rivals_all_below(run.end, holes, limits)

  prove every other: List<Span> {
    every bar: Int {
      if is_placement(other, holes, after.size, limits) and bar >= after.size_to_beat() {
        excess_below(other, run.end, bar)
          <= excess_below(other, seen, bar) + max(0, run.size() - bar)
      }
    }
  } by {
    share_a_run(other, run, seen, bar, run.end)
  }
}

// The pieces in a run that end by `end` have no more excess than that much of the run.
proof fn share_a_run(pieces: [Span], run: Span, seen: Int, bar: Int, end: Int) {
  require are_in_order(pieces), bar >= 0, seen <= run.start
  require every piece in pieces {
    if seen <= piece.start < run.end and piece.size() > bar {
      run.start <= piece.start and piece.end <= end
    }
  }

  claim excess_below(pieces, run.end, bar)
    <= excess_below(pieces, seen, bar) + max(0, end - run.start - bar)

  if pieces.last() is some(last) {
    share_a_run(pieces[..pieces.size - 1], run, seen, bar, min(end, last.start))
  }
}

proof fn none_is_shorter(
  shortlist: Shortlist,
  other: List<Span>,
  seen: Int,
  holes: Holes,
  limits: Limits,
) {
  require shortlist.rivals_all_below(seen, holes, limits), shortlist.max_pieces == limits.max_pieces
  require is_placement(other, holes, shortlist.size, limits), other.size <= 1 << 48
  require every piece in other { not shortlist.awaits(piece, seen, holes, limits) }
  claim shortlist.is_enough() and shortlist.runs.size <= other.size

  spec bar = shortlist.size_to_beat()
  spec runs = shortlist.runs.items()
  prove excess_below(other, seen, bar) == excess(other, bar)
  splits_at_bar(other, bar)
  splits_at_bar(runs, bar)

  // Each piece that `other` does without costs it `bar` bytes, and the shortlist has fewer to
  // spare.
  prove shortlist.size + runs.size * bar <= shortlist.total + other.size * bar
}

// Whether the shortlist has the best of the runs below `seen`, and they aren't enough.
spec fn Shortlist.falls_short_below(self, seen: Int, holes: Holes, limits: Limits) -> Bool {
  not @is_enough()
    and @rivals_all_below(seen, holes, limits)
    and every run in @runs.items() { is_usable(run, holes, limits) and run.end <= seen }
}

// A placement that ended before `end` would have too little of `run` to make up the shortfall.
proof fn none_ends_lower(
  shortlist: Shortlist,
  other: List<Span>,
  run: Span,
  end: Int,
  seen: Int,
  holes: Holes,
  limits: Limits,
) {
  require shortlist.falls_short_below(seen, holes, limits),
    shortlist.max_pieces == limits.max_pieces
  require is_placement(other, holes, shortlist.size, limits), seen <= run.start
  require end <= run.end, end - run.start <= shortlist.size_to_finish()
  require every piece: Span {
    if shortlist.awaits(piece, seen, holes, limits) { run.covers(piece) or run.end <= piece.start }
  }

  claim end <= end_of(other)

  if end_of(other) < end {
    spec bar = shortlist.size_to_beat()
    spec runs = shortlist.runs.items()
    share_a_run(other, run, seen, bar, end - 1)
    prove excess_below(other, run.end, bar) == excess(other, bar)
    splits_at_bar(other, bar)
    splits_at_bar(runs, bar)
  }
}

proof fn splits_at_bar(pieces: [Span], bar: Int) {
  claim spans.total_size(pieces) <= pieces.size * bar + excess(pieces, bar)
  claim if (every piece in pieces { piece.size() >= bar }) {
    spans.total_size(pieces) == pieces.size * bar + excess(pieces, bar)
  }
}
