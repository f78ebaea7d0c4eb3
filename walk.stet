// Goes through the runs of free memory that some limits allow, from low to high.

import ./devices { Limits }
import ./holes { Holes, Search }
import ./runs { shape_of }
import ./spans { Span, has_all, is_set, nowhere }

pub type Walk {
  pub readonly search: Search,
  rest: Span = nowhere,  // What's left of the free span that the last run came from.
}
  claim has_all(@search.holes.list(), @rest) and has_all(@search.windows, @rest)
  claim @rest.end <= @search.frontier()

pub fn Walk.new(holes: Holes, limits: Limits) -> Walk {
  proved require is_set(limits.reach)
  claim result.is_through(holes, limits) and result.frontier() == 0
  claim every piece: Span {
    if result.can_give(piece) { result.has_ahead(piece) }
  }

  Walk { search: holes.search(limits.reach, shape_of(limits)) }
}

// Returns the next run that has at least `size` bytes. The ones that it passes over are never
// returned, even if a later call asks for less.
pub fn Walk.next(edit self, size: Int) -> Span? {
  claim @search.is_like((old self).search)
  claim if result is some(run) {
    @can_give(run)
      and run.size() >= size
      and (old self).frontier() <= run.start
      and run.end == @frontier()
  }

  // It passes over no piece that's large enough.
  claim every piece: Span {
    if (old self).has_ahead(piece) and piece.size() >= size {
      result is some(run) and (run.covers(piece) or @has_ahead(piece))
    }
  }

  shape = @search.shape
  loop {
    decreases (spans.address_limit - @search.frontier(), @rest.size())
    invariant @search.is_like((old self).search) and (old self).frontier() <= @frontier()
    invariant has_all(@search.holes.list(), @rest) and has_all(@search.windows, @rest)
    invariant @rest.end <= @search.frontier()
    invariant every piece: Span {
      if (old self).has_ahead(piece) and piece.size() >= size { @has_ahead(piece) }
    }

    if shape.first_run(@rest) is some(run) {
      @rest.start = run.end
      if run.size() >= size { return run }

      // This keeps a vast hole with close boundaries from being walked to its end in vain.
      if shape.longest_run(@rest) >= size { continue }
    }

    @rest = try @search.next(size)
  }
}

pub spec fn Walk.is_through(self, holes: Holes, limits: Limits) -> Bool {
  identical(@search.holes, holes)
    and @search.windows == limits.reach
    and @search.shape == shape_of(limits)
}

// The walk is done with every address below this.
pub spec fn Walk.frontier(self) -> Int { @rest.start }

// Whether a piece is free, and the limits allow it.
pub spec fn Walk.can_give(self, piece: Span) -> Bool {
  piece.start < piece.end
    and @search.shape.allows(piece)
    and has_all(@search.holes.list(), piece)
    and has_all(@search.windows, piece)
}

// Whether it can give a piece, and hasn't passed it.
pub spec fn Walk.has_ahead(self, piece: Span) -> Bool {
  @can_give(piece) and (@rest.covers(piece) or @search.has_ahead(piece))
}
