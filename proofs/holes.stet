// The terms and lemmas that the proofs in holes.stet use.
//
// A tree stands for the list of its holes. A change is proved right for one leaf, and `turns_whole`
// carries that up a level at a time. Splitting, dropping and summarizing leave the list as it is.

part of holes

spec fn listed(children: [Child]) -> [Span] { children.flat_map(child => child.node.list()) }

// Whether this summary promises all the room that a hole has.
spec fn Summary.allows_for(self, hole: Span) -> Bool {
  opaque
  own = summary_of(hole)
  @largest >= own.largest
    and @largest_from_page >= own.largest_from_page
    and (@flipped_bits & own.flipped_bits) == own.flipped_bits
}

proof fn allows_for_own(summary: Summary, hole: Span) {
  about summary.allows_for(hole)
  claim if summary == summary_of(hole) { summary.allows_for(hole) }
}

proof fn hides_no_hole(summary: Summary, hole: Span, size: Int, alignment: PowerOfTwo) {
  about summary.allows_for(hole), is_large_enough(hole, size, alignment)
  claim if summary.allows_for(hole) and is_large_enough(hole, size, alignment) {
    summary.may_fit(size, alignment)
  }
}

spec fn is_large_enough(hole: Span, size: Int, alignment: PowerOfTwo) -> Bool {
  opaque
  summary_of(hole).may_fit(size, alignment)
}

spec fn Summary.describes(self, holes: [Span]) -> Bool {
  holes.size > 0 and @end == holes[holes.size - 1].end and every hole in holes { @allows_for(hole) }
}

spec fn has_no_longer_run(holes: [Span], shape: Shape, size: Int) -> Bool {
  every hole in holes { run_in(hole, shape) <= size }
}

spec fn run_in(hole: Span, shape: Shape) -> Int {
  opaque
  shape.longest_run(hole)
}

spec fn are_within(holes: [Span], bounds: [Bound]) -> Bool {
  every bound in bounds { has_no_longer_run(holes, bound.shape, bound.longest_run) }
}

// Whether every summary and bound under this node is up to date.
spec fn Node.is_summarized(self) -> Bool {
  match self {
    :leaf(_) => true
    :branch(children) => every child in children {
      child.node.is_summarized()
        and child.summary.describes(child.node.list())
        and are_within(child.node.list(), child.bounds)
    }
  }
}

spec fn Node.is_root(self) -> Bool { self is :leaf(..) or @entry_count() >= 2 }

spec fn Child.is_summarized(self) -> Bool {
  @node.is_summarized() and @summary.describes(@node.list()) and are_within(@node.list(), @bounds)
}

// Whether the holes are a set, except that two of them may touch at `seam`.
spec fn is_set_but_at(holes: [Span], seam: Int) -> Bool {
  are_in_order(holes) and every j in 0..holes.size {
    every i in 0..j { holes[i].end < holes[j].start or holes[j].start == seam }
  }
}

// Whether `at` is the index of the first hole that ends at `address` or later.
spec fn is_position(holes: [Span], at: Int, address: Int) -> Bool {
  0 <= at <= holes.size and every i in 0..holes.size { (i < at) == (holes[i].end < address) }
}

// What a change needs of the holes.
spec fn Change.suits(self, holes: [Span]) -> Bool {
  match self {
    :add(piece) => piece.start < piece.end
      and is_set(holes)
      and every hole in holes { hole.end <= piece.start or piece.end <= hole.start }
    :remove(piece) => piece.start < piece.end
      and is_set_but_at(holes, piece.start)
      and any hole in holes { hole.covers(piece) }
  }
}

// What a change does to them.
spec fn Change.turns(self, before: [Span], after: [Span], is_at_leaf_end: Bool) -> Bool {
  match self {
    :add(piece) => is_set_but_at(after, piece.end)
      and (is_at_leaf_end or (is_set(after) and any hole in before { piece.end <= hole.start }))
      and spans.total_size(after) == spans.total_size(before) + piece.size()
      and every address: Int {
        has_address(after, address) == (has_address(before, address) or piece.has(address))
      }
    :remove(piece) => is_set(after)
      and spans.total_size(after) == spans.total_size(before) - piece.size()
      and every address: Int {
        has_address(after, address) == (has_address(before, address) and not piece.has(address))
      }
  }
}

// Whether a change is made in the middle one of three stretches of holes.
spec fn Change.falls_in(self, lower: [Span], middle: [Span], upper: [Span]) -> Bool {
  (every hole in lower { hole.end < @address() })
    and (upper.size == 0 or any hole in middle { hole.end >= @address() })
}

proof fn around_child(children: [Child], at: Int) {
  require 0 <= at < children.size
  claim listed(children)
    == listed(children[..at]) + children[at].node.list() + listed(children[at + 1..])
}

proof fn finds_child(children: [Child], at: Int, change: Change) {
  require 0 <= at < children.size, are_in_order(listed(children))
  require every child in children { child.is_summarized() }
  require at == 0 or children[at - 1].summary.end < change.address()
  require at == children.size - 1 or children[at].summary.end >= change.address()
  claim change.falls_in(
    listed(children[..at]),
    children[at].node.list(),
    listed(children[at + 1..]),
  )
}

proof fn suits_middle(change: Change, lower: [Span], middle: [Span], upper: [Span]) {
  require change.suits(lower + middle + upper), change.falls_in(lower, middle, upper)
  claim change.suits(middle)
}

proof fn turns_whole(
  change: Change,
  lower: [Span],
  before: [Span],
  after: [Span],
  upper: [Span],
  is_at_leaf_end: Bool,
) {
  require change.suits(lower + before + upper), change.falls_in(lower, before, upper)
  require change.turns(before, after, is_at_leaf_end)
  claim change.turns(lower + before + upper, lower + after + upper, is_at_leaf_end)

  prove every hole in after {
    has_address(after, hole.start) and has_address(after, hole.end - 1)
  }

  if change is :add(piece) {
    prove every hole in after {
      every high in upper {
        hole.end < high.start or (is_at_leaf_end and hole.end == high.start == piece.end)
      }
    }

    joined(lower, after, upper, piece.end)
  }
}

// Whether `holes_from` mustn't pass over a hole.
spec fn is_wanted(hole: Span, window: Span, size: Int, shape: Shape) -> Bool {
  hole.end > window.start and hole.start < window.end and suits(hole, size, shape)
}

spec fn suits(hole: Span, size: Int, shape: Shape) -> Bool {
  is_large_enough(hole, size, shape.alignment) and run_in(hole, shape) >= size
}

// Whether `found` leaves out no hole between `start` and its own end.
spec fn has_next_holes(found: [Span], holes: [Span], start: Int) -> Bool {
  found.size > 0 and every hole in holes {
    hole.end <= start or found.has(hole) or found[found.size - 1].end <= hole.start
  }
}

// A hole with an aligned piece in it passes `may_fit`. Its bits flip as it reaches the piece's
// start.
proof fn has_room(hole: Span, piece: Span, size: Int, alignment: PowerOfTwo) {
  require hole.covers(piece), piece.start < piece.end, piece.size() >= size
  require piece.start % alignment == 0
  claim is_large_enough(hole, size, alignment)

  spec before = hole.start - 1
  spec last = hole.end - 1
  prove (before & -alignment) <= before
  xor_differs(before, last, -alignment)
  if alignment >= page_size { prove piece.start % page_size == 0 }
}

proof fn xor_differs(a: Int, b: Int, mask: Int) {
  require -1 <= a <= spans.address_limit,
    0 <= b <= spans.address_limit,
    -spans.address_limit <= mask < 0
  claim if (a & mask) != (b & mask) { ((a ^ b) & mask) != 0 }
}

proof fn pieces_have_holes(search: Search, size: Int) {
  claim every piece: Span {
    if search.has_ahead(piece) and piece.size() >= size {
      (any window in search.windows { window.covers(piece) }) and any hole in search.holes.list() {
        hole.covers(piece) and suits(hole, size, search.shape)
      }
    }
  } by {
    spans.one_span_covers(search.windows, piece)
    spans.one_span_covers(search.holes.list(), piece)
    if search.holes.list().first_where(hole => hole.covers(piece)) is some(hole) {
      has_room(hole, piece, size, search.shape.alignment)
    }
  }
}

spec fn are_before(a: [Span], b: [Span], seam: Int) -> Bool {
  every low in a {
    every high in b { low.end < high.start or low.end == high.start == seam }
  }
}

proof fn joined(a: [Span], b: [Span], c: [Span], seam: Int) {
  claim is_set_but_at(a + b + c, seam)
    == (is_set_but_at(a, seam)
      and is_set_but_at(b, seam)
      and is_set_but_at(c, seam)
      and are_before(a, b, seam)
      and are_before(a, c, seam)
      and are_before(b, c, seam))
}

// The summaries' ends divide the holes among the children.
proof fn children_in_order(children: [Child]) {
  require are_in_order(listed(children)), every child in children { child.is_summarized() }
  claim every at in 0..children.size { are_in_order(children[at].node.list()) } by {
    around_child(children, at)
  }

  claim every at in 0..children.size {
    every hole in children[at].node.list() { hole.end <= children[at].summary.end }
  }

  claim every at in 0..children.size {
    every i in 0..at {
      every hole in children[at].node.list() { children[i].summary.end <= hole.start }
    }
  } by {
    after_earlier(children, at)
  }

  claim every at in 0..children.size {
    every i in 0..at { children[i].summary.end <= children[at].summary.end }
  }
}

proof fn after_earlier(children: [Child], at: Int) {
  require are_in_order(listed(children)), every child in children { child.is_summarized() }
  require 0 <= at < children.size
  claim every i in 0..at {
    every hole in children[at].node.list() { children[i].summary.end <= hole.start }
  }
}

pub proof fn like_holes_have_one_size(a: Holes, b: Holes) {
  require a.is_like(b)
  claim a.total_size == b.total_size

  spans.fit_inside(a.list(), b.list())
  spans.fit_inside(b.list(), a.list())
}
