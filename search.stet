// Finds the holes that may suit a request, with the help of the summaries and the index.

part of holes

// A walk through the free addresses that are in a set of windows, from low to high. `next` gives
// them a hole at a time, and `next_run` cuts those into runs.
pub type Search {
  pub readonly holes: read Holes,
  pub readonly windows: [Span],
  pub readonly shape: Shape,
  pub readonly misses: Size = 0,  // How many leaves it has gone through in vain.
  slot: Int,
  current: Size = 0,            // The index of the first window that isn't finished.
  position: spans.Address = 0,  // Where the last hole that was visited in this window ends.
  ahead: [Span] = [],           // The rest of that hole's leaf.
  rest: Span = spans.nowhere,   // What's left of the overlap that the last run came from.
}
  claim is_set(@windows) and @current <= @windows.size
  claim every hole in @holes.list() { hole.end <= @position or @position <= hole.start }
  claim are_in_order(@ahead) and every hole in @ahead {
    @holes.list().has(hole)
      and @position <= hole.start
      and @current < @windows.size
      and @windows[@current].start < hole.end
  }

  claim @ahead.size == 0 or has_next_holes(@ahead, @holes.list(), @position)
  claim has_all(@holes.list(), @rest) and has_all(@windows, @rest) and @rest.end <= @frontier()

// The search is done with every address below this.
pub spec fn Search.frontier(self) -> Int {
  window = @windows.get(@current) else return spans.address_limit
  max(window.start, min(@position, window.end))
}

pub fn Holes.search(self, windows: [Span], shape: Shape) -> Search {
  proved require is_set(windows)
  claim identical(result.holes, self) and result.windows == windows and result.shape == shape
  claim result.runs_end() == 0 and every address: Int {
    if has_address(windows, address) { result.frontier() <= address }
  }

  Search { holes: self, windows, shape, slot: @root.slot_of(shape) }
}

// Whether two searches are for the same thing, however far each has gone.
pub spec fn Search.is_like(self, other: Search) -> Bool {
  identical(@holes, other.holes) and @windows == other.windows and @shape == other.shape
}

// Whether it can give a piece, and `next` hasn't passed it.
pub spec fn Search.has_ahead(self, piece: Span) -> Bool {
  @can_give(piece) and @frontier() <= piece.start
}

// Returns the next overlap of a hole and a window that has at least `size` bytes. It may skip a
// hole in which the search's shape allows no piece that long, but it may also return one. What it
// passes over is never returned, even if a later call asks for less.
pub fn Search.next(edit self, size: Int) -> Span? {
  claim @is_like(old self) and @rest == old @rest
  claim if result is some(free) {
    has_all(@holes.list(), free)
      and has_all(@windows, free)
      and (old self).frontier() <= free.start < free.end
      and free.end == @frontier()
  }

  // It passes over no piece that's large enough.
  claim every piece: Span {
    if (old self).has_ahead(piece) and piece.size() >= size {
      result is some(free) and (free.covers(piece) or @has_ahead(piece))
    }
  }

  proof pieces_have_holes(self, size)
  loop {
    decreases (@windows.size - @current, spans.address_limit - @position)
    invariant (old self).frontier() <= @frontier()
    invariant every piece: Span {
      if (old self).has_ahead(piece) and piece.size() >= size { @frontier() <= piece.start }
    }

    window = try @windows.get(@current)
    if @ahead.is_empty() and @position < window.end {
      unseen = Span { start: max(@position, window.start), end: window.end }
      @ahead = @holes.root.holes_from(unseen, size, @shape, @slot, edit @misses)
    }

    if @ahead.first() is some(hole) and hole.start < window.end {
      @ahead = @ahead[1..]
      @position = hole.end
      if hole.overlap(window) is some(free) and free.size() >= size { return free }
    } else {
      @current += 1
      @ahead = []
      @position = 0
    }
  }
}

// Returns the next run that has at least `size` bytes. The ones that it passes over are never
// returned, even if a later call asks for less.
pub inline fn Search.next_run(edit self, size: Int) -> Span? {
  claim @is_like(old self)
  claim if result is some(run) {
    @can_give(run)
      and run.size() >= size
      and (old self).runs_end() <= run.start
      and run.end == @runs_end()
  }

  // It passes over no piece that's large enough.
  claim every piece: Span {
    if (old self).has_run_ahead(piece) and piece.size() >= size {
      result is some(run) and (run.covers(piece) or @has_run_ahead(piece))
    }
  }

  loop {
    decreases (spans.address_limit - @frontier(), @rest.size())
    invariant @is_like(old self) and (old self).runs_end() <= @runs_end()

    if @rest.size() >= size and @shape.first_run(@rest) is some(run) {
      @rest.start = run.end
      if run.size() >= size { return run }

      // This keeps a vast hole with close boundaries from being walked to its end in vain.
      if @shape.longest_run(@rest) >= size { continue }
    }

    @rest = try @next(size)
  }
}

// Where the last run ended. `next_run` is done with every address below this.
pub spec fn Search.runs_end(self) -> Int { @rest.start }

// Whether a piece is free, in the windows and of the right shape.
pub spec fn Search.can_give(self, piece: Span) -> Bool {
  piece.start < piece.end
    and @shape.allows(piece)
    and has_all(@holes.list(), piece)
    and has_all(@windows, piece)
}

// Whether it can give a piece, and `next_run` hasn't passed it.
pub spec fn Search.has_run_ahead(self, piece: Span) -> Bool {
  @has_ahead(piece) or (@can_give(piece) and @rest.covers(piece))
}

// Finds the first hole that ends after `window` starts, and has a run of `size` bytes. Returns the
// rest of its leaf, beginning with it. It may give up once it has passed the window. Each leaf that
// it goes through in vain is added to `misses`.
fn Node.holes_from(
  self,
  window: Span,
  size: Int,
  shape: Shape,
  slot: Int,
  edit misses: Size,
) -> [Span] {
  proved require @is_summarized() and are_in_order(@list())
  claim are_in_order(result)
  claim every hole in result { @list().has(hole) and hole.end > window.start }
  claim every hole in @list() {
    if is_wanted(hole, window, size, shape) { result.size > 0 and result[0].start <= hole.start }
  }

  claim result.size == 0 or has_next_holes(result, @list(), result[0].start)

  match self {
    :leaf(holes) => {
      for at in holes.partition_point(hole => hole.end <= window.start)..holes.size {
        if holes[at].size() >= size and shape.longest_run(holes[at]) >= size { return holes[at..] }
      }

      misses.increment_capped()
    }
    :branch(children) => {
      first = children.partition_point(child => child.summary.end <= window.start)
      proof children_in_order(children)
      for at in first..children.size {
        invariant every i in 0..at {
          every hole in children[i].node.list() { not is_wanted(hole, window, size, shape) }
        }

        child = children[at]
        if child.summary.may_fit(size, shape.alignment) and child.longest_run(shape, slot) >= size {
          found = child.node.holes_from(window, size, shape, slot, edit misses)
          if not found.is_empty() { return found }
        }

        if child.summary.end >= window.end { break }
      }
    }
  }

  []
}
