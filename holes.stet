// The free parts of a region, which are called holes. No hole is empty or touches another.
//
// They're kept in address order in a B+ tree. A branch has a summary of each child, so a search can
// skip all the holes under one that has nothing large enough, or nothing that's aligned.
//
// That can still leave many holes that don't suit a search's alignment and boundary. There are too
// many such shapes to summarize them all, so the tree has an exact index for just those that have
// needed one. An index never changes where a buffer goes.

part proofs/holes

import ./devices { PowerOfTwo }
import ./runs { Shape }
import ./spans { Span, are_in_order, has_address, has_all, has_none, is_in_any, is_set }

// Devices usually ask for this alignment, so it has its own summary. It affects only speed.
const page_size = 4096

// The first shape gets an index once a search has gone through this many leaves in vain, the second
// at twice as many, and so on. None gets one sooner, since that takes a pass over every hole, and
// then adds to the cost of each change.
const misses_to_index = 32

type Node = leaf(List<Span>) | branch(List<Child>)
type Child { summary: Summary, bounds: List<Bound>, node: Node }

// A child's part of an index. Each indexed shape has the same slot in every child's list.
type Bound { shape: Shape, longest_run: Int }

type Summary {
  end: Int,  // Where the last hole ends.
  largest: Int,
  // The most bytes that a hole has from a multiple of `page_size` on.
  largest_from_page: Int,
  // The address bits that flip on the way into or through some hole. Reaching a multiple of 2^n
  // flips bit n or a higher one. Without this, small aligned buffers would each leave a hole that
  // every later search had to visit.
  flipped_bits: Int,
}

const no_holes = Summary { end: 0, largest: 0, largest_from_page: 0, flipped_bits: 0 }

// A node with more entries than this is split. Nodes are never merged, but empty ones are dropped.
pub type Fanout = Int where it >= 3

pub type Holes { root: Node, fanout: Fanout, pub readonly total_size: Int }
  claim @root.is_summarized() and @root.is_root() and is_set(@list())
  claim @total_size == spans.total_size(@list())

// All of the holes, in address order.
pub spec fn Holes.list(self) -> [Span] { @root.list() }

// Whether the same bytes are free. The trees may have different shapes.
pub spec fn Holes.is_like(self, other: Holes) -> Bool {
  every address: Int {
    has_address(@list(), address) == has_address(other.list(), address)
  }
}

spec fn Node.list(self) -> [Span] {
  match self {
    :leaf(holes) => holes
    :branch(children) => children.flat_map(child => child.node.list())
  }
}

pub fn Holes.new(fanout: Fanout = 16) -> Holes {
  claim result.list().size == 0

  Holes { root: :leaf([]), fanout, total_size: 0 }
}

// Makes `piece` free. None of it may be free already.
pub fn Holes.add(edit self, piece: Span) {
  require piece.start < piece.end
  proved require has_none(@list(), piece)
  claim every address: Int {
    has_address(@list(), address) == (has_address((old self).list(), address) or piece.has(address))
  }

  proof spans.overlaps_none(@list(), piece)
  is_at_leaf_end = @root.edit_tree(:add(piece), @fanout)
  proof spans.fit_inside(@root.list(), [spans.everywhere])
  @total_size += piece.size()

  // If the next leaf begins with a hole that this one touches, adding that again joins the two.
  if is_at_leaf_end and @root.starting_at(piece.end) is some(next) {
    spec touching = @root.list()
    _ = @root.edit_tree(:remove(next), @fanout)
    proof spans.overlaps_none(@root.list(), next)
    _ = @root.edit_tree(:add(next), @fanout)
    prove not has_address(touching, next.end)
  }
}

// Returns whether the piece went after all of the leaf's holes.
fn add_to_leaf(edit holes: List<Span>, at: Int, piece: Span) -> Bool {
  proved require Change.add(piece).suits(holes) and is_position(holes, at, piece.start)
  claim Change.add(piece).turns(old holes, holes, result)

  joins_previous = at < holes.size and holes[at].end == piece.start
  next = at + Int(joins_previous)
  is_at_end = next == holes.size
  joins_next = not is_at_end and holes[next].start == piece.end
  if not is_at_end and holes[next].start < piece.end { panic("a piece was freed twice") }

  if joins_previous {
    holes[at].end = if joins_next { holes.remove(next).end } else { piece.end }
  } else if joins_next {
    holes[at].start = piece.start
  } else {
    holes.insert(at, piece)
  }

  is_at_end
}

// Takes `piece` out of its hole. All of it has to be free.
pub fn Holes.remove(edit self, piece: Span) {
  require piece.start < piece.end
  proved require has_all(@list(), piece)
  claim every address: Int {
    has_address(@list(), address)
      == (has_address((old self).list(), address) and not piece.has(address))
  }

  proof spans.one_span_covers(@list(), piece)
  _ = @root.edit_tree(:remove(piece), @fanout)
  @total_size -= piece.size()
}

fn remove_from_leaf(edit holes: List<Span>, at: Int, piece: Span) {
  proved require Change.remove(piece).suits(holes) and is_position(holes, at, piece.end)
  claim Change.remove(piece).turns(old holes, holes, false)

  hole = holes[at]
  if not hole.covers(piece) { panic("a piece was allocated twice") }

  if hole.start < piece.start {
    holes[at].end = piece.start
    if piece.end < hole.end {
      holes.insert(at + 1, Span { start: piece.end, end: hole.end })
    }
  } else if piece.end < hole.end {
    holes[at].start = piece.end
  } else {
    holes.remove(at)
  }
}

// Makes a buffer's pieces free.
pub fn Holes.add_all(edit self, pieces: [Span]) {
  proved require are_in_order(pieces) and spans.share_nothing(pieces, @list())
  claim @total_size == old @total_size + spans.total_size(pieces)
  claim every address: Int {
    has_address(@list(), address)
      == (has_address((old self).list(), address) or has_address(pieces, address))
  }

  for at, piece in pieces {
    invariant @total_size == old @total_size + spans.total_size(pieces[..at])
    invariant every address: Int {
      has_address(@list(), address)
        == (has_address((old self).list(), address) or has_address(pieces[..at], address))
    }

    @add(piece)
  }
}

// Takes a buffer's pieces out of their holes.
pub fn Holes.remove_all(edit self, pieces: [Span]) {
  proved require are_in_order(pieces) and spans.are_inside(pieces, @list())
  claim @total_size == old @total_size - spans.total_size(pieces)
  claim every address: Int {
    has_address(@list(), address)
      == (has_address((old self).list(), address) and not has_address(pieces, address))
  }

  for at, piece in pieces {
    invariant @total_size == old @total_size - spans.total_size(pieces[..at])
    invariant every address: Int {
      has_address(@list(), address)
        == (has_address((old self).list(), address) and not has_address(pieces[..at], address))
    }

    @remove(piece)
  }
}

// Makes several buffers free.
pub fn Holes.add_buffers(edit self, placements: [List<Span>]) {
  proved require spans.are_separate(placements)
  proved require every pieces in placements {
    are_in_order(pieces) and spans.share_nothing(pieces, @list())
  }

  claim every address: Int {
    has_address(@list(), address)
      == (has_address((old self).list(), address) or is_in_any(placements, address))
  }

  for at, pieces in placements {
    invariant every address: Int {
      has_address(@list(), address)
        == (has_address((old self).list(), address) or is_in_any(placements[..at], address))
    }

    @add_all(pieces)
  }
}

// Takes several buffers out of their holes.
pub fn Holes.remove_buffers(edit self, placements: [List<Span>]) {
  proved require spans.are_separate(placements)
  proved require every pieces in placements {
    are_in_order(pieces) and spans.are_inside(pieces, @list())
  }

  claim every address: Int {
    has_address(@list(), address)
      == (has_address((old self).list(), address) and not is_in_any(placements, address))
  }

  for at, pieces in placements {
    invariant every address: Int {
      has_address(@list(), address)
        == (has_address((old self).list(), address) and not is_in_any(placements[..at], address))
    }

    @remove_all(pieces)
  }
}

// Whether all of `piece` is free.
pub fn Holes.covers(self, piece: Span) -> Bool {
  claim if piece.start < piece.end { result == has_all(@list(), piece) }

  @root.first_in(piece) is some(hole) and hole.covers(piece)
}

fn Node.starting_at(self, address: spans.Address) -> Span? {
  proved require @is_summarized() and are_in_order(@list())
  claim if result is some(hole) {
    @list().has(hole) and hole.start == address
  } else {
    every hole in @list() { hole.start != address }
  }

  hole = try @first_in(Span { start: address, end: spans.address_limit })
  if hole.start == address { hole } else { none }
}

// Returns the first hole that ends after `window` starts. It may be none if that's past the window.
fn Node.first_in(self, window: Span) -> Span? {
  proved require @is_summarized() and are_in_order(@list())

  var misses: Size = 0
  @holes_from(window, 1, Shape {}, 0, edit misses).first()
}

type Change = add(Span) | remove(Span)

// A change is made at the first hole that ends here or later, or else at the end of the last leaf.
fn Change.address(self) -> Int {
  match self {
    :add(piece) => piece.start
    :remove(piece) => piece.end
  }
}

// Makes a change under the root. Returns whether it added a piece at the end of a leaf, where it
// may touch a hole in the next one.
fn Node.edit_tree(edit self, change: Change, fanout: Fanout) -> Bool {
  proved require @is_summarized() and @is_root() and change.suits(@list())
  claim @is_summarized() and @is_root() and change.turns((old self).list(), @list(), result)

  is_at_leaf_end = @edit_leaf(change, fanout)
  if @entry_count() > fanout {
    bounds = copy @bounds()
    upper = @split()
    lower = replace(edit self, :leaf([]))
    self = :branch([child_of(lower, bounds), child_of(upper, bounds)])
  }

  while edit self is :branch(children) and children.size == 1 {
    invariant @is_summarized() and change.turns((old self).list(), @list(), is_at_leaf_end)
    invariant self is :leaf(..) or @entry_count() > 0

    only = children.remove(0)
    self = take only.node
  }

  is_at_leaf_end
}

// Does the same under any node, and leaves it to the caller to split or drop that one.
fn Node.edit_leaf(edit self, change: Change, fanout: Fanout) -> Bool {
  proved require @is_summarized() and change.suits(@list())
  proved require self is :leaf(..) or @entry_count() > 0
  claim @is_summarized() and change.turns((old self).list(), @list(), result)
  claim self is :leaf(..)
    or (old self is :branch(..) and @entry_count() >= (old self).entry_count() - 1)

  address = change.address()
  match edit self {
    :leaf(holes) => {
      at = holes.partition_point(hole => hole.end < address)
      match change {
        :add(piece) => add_to_leaf(edit holes, at, piece)
        :remove(piece) => {
          remove_from_leaf(edit holes, at, piece)
          false
        }
      }
    }
    :branch(children) => {
      at = children[..children.size - 1].partition_point(child => child.summary.end < address)
      spec lower = listed(children[..at])
      spec upper = listed(children[at + 1..])
      spec middle = children[at].node.list()
      proof around_child(children, at)
      proof finds_child(children, at, change)
      proof suits_middle(change, lower, middle, upper)
      is_at_leaf_end = children[at].node.edit_leaf(change, fanout)
      proof turns_whole(change, lower, middle, children[at].node.list(), upper, is_at_leaf_end)
      proof around_child(children, at)
      repair(edit children, at, fanout)
      is_at_leaf_end
    }
  }
}

// Drops, splits or summarizes a child that has just been changed.
fn repair(edit children: List<Child>, at: Int, fanout: Fanout) {
  proved require 0 <= at < children.size and children[at].node.is_summarized()
  proved require every i in 0..children.size { i == at or children[i].is_summarized() }
  claim every child in children { child.is_summarized() }
  claim listed(children) == listed(old children)

  proof around_child(children, at)
  entry_count = children[at].node.entry_count()
  if entry_count == 0 {
    children.remove(at)
    return
  }

  if entry_count > fanout {
    upper = children[at].node.split()
    children.insert(at + 1, child_of(upper, children[at].bounds))
    proof around_child(children, at)
  }

  children[at].summarize()
}

// Returns a child that's indexed for the same shapes as `bounds`.
fn child_of(take node: Node, take bounds: List<Bound>) -> Child {
  proved require node.is_summarized() and node.entry_count() > 0
  claim result.is_summarized() and result.node.list() == (old node).list()

  var child = Child { summary: no_holes, bounds, node }
  child.summarize()
  child
}

fn Child.summarize(edit self) {
  proved require @node.is_summarized() and @node.entry_count() > 0
  claim @is_summarized() and identical(@node, old @node)

  @summary = @node.summary()
  for slot, edit bound in @bounds { bound.longest_run = @node.longest_run(bound.shape, slot) }
}

fn Node.entry_count(self) -> Int {
  match self {
    :leaf(holes) => holes.size
    :branch(children) => children.size
  }
}

// Removes and returns the upper half.
fn Node.split(edit self) -> Node {
  proved require @is_summarized() and @entry_count() >= 2
  claim @is_summarized() and @entry_count() > 0
  claim result.is_summarized() and result.entry_count() > 0
  claim @list() + result.list() == (old self).list()

  match edit self {
    :leaf(holes) => :leaf(holes.split_off(holes.size / 2))
    :branch(children) => :branch(children.split_off(children.size / 2))
  }
}

fn Node.summary(self) -> Summary {
  claim if @is_summarized() and @entry_count() > 0 { result.describes(@list()) }

  var summary = no_holes
  match self {
    :leaf(holes) => for at, hole in holes {
      invariant at == 0 or summary.describes(holes[..at])

      summary.extend(summary_of(hole))
    }
    :branch(children) => for at, child in children {
      invariant if @is_summarized() and at > 0 { summary.describes(listed(children[..at])) }

      summary.extend(child.summary)
    }
  }

  summary
}

fn summary_of(hole: Span) -> Summary {
  Summary {
    end: hole.end,
    largest: hole.size(),
    largest_from_page: hole.end - ((hole.start + (page_size - 1)) & -page_size),
    flipped_bits: (hole.start - 1) ^ (hole.end - 1),
  }
}

fn Summary.extend(edit self, next: Summary) {
  claim @end == next.end
  claim every hole: Span {
    if (old self).allows_for(hole) or next.allows_for(hole) { @allows_for(hole) }
  }

  @end = next.end
  @largest = max(@largest, next.largest)
  @largest_from_page = max(@largest_from_page, next.largest_from_page)
  @flipped_bits |= next.flipped_bits
}

fn Summary.may_fit(self, size: Int, alignment: PowerOfTwo) -> Bool {
  room = if alignment >= page_size { @largest_from_page } else { @largest }
  room >= size and (@flipped_bits & -alignment) != 0
}

// No run under this child is longer. That's exact if `slot` has the shape's index.
fn Child.longest_run(self, shape: Shape, slot: Int) -> Int {
  claim if @is_summarized() { has_no_longer_run(@node.list(), shape, result) }

  if @bounds.get(slot) is some(bound) and bound.shape == shape {
    bound.longest_run
  } else {
    @summary.largest
  }
}

fn Node.longest_run(self, shape: Shape, slot: Int) -> Int {
  claim if @is_summarized() { has_no_longer_run(@list(), shape, result) }

  var longest = 0
  match self {
    :leaf(holes) => for hole in holes { longest = max(longest, shape.longest_run(hole)) }
    :branch(children) => for at, child in children {
      invariant if @is_summarized() { has_no_longer_run(listed(children[..at]), shape, longest) }

      longest = max(longest, child.longest_run(shape, slot))
    }
  }

  longest
}

// One child's bounds, which show the shapes that have an index. A lone leaf needs none.
fn Node.bounds(self) -> [Bound] {
  if self is :branch(children) and children.size > 0 { children[0].bounds } else { [] }
}

// Returns the slot of a shape's index, or else the one that it would get.
fn Node.slot_of(self, shape: Shape) -> Int {
  @bounds().find_where(bound => bound.shape == shape) else @bounds().size
}

// Indexes a shape if a search for it had many `misses`, so that the next won't.
pub fn Holes.learn(edit self, shape: Shape, misses: Size) {
  claim @list() == (old self).list() and @total_size == old @total_size

  if misses >= misses_to_index * (@root.bounds().size + 1) { @index(shape) }
}

// Indexes a shape, unless the summaries are exact for it, or the tree is too low for it to matter.
pub fn Holes.index(edit self, shape: Shape) {
  claim @list() == (old self).list() and @total_size == old @total_size

  if shape == Shape {} or shape == Shape { alignment: page_size } or @root.is_low() { return }
  slot = @root.slot_of(shape)
  if slot == @root.bounds().size { @root.index(shape, slot) }
}

// Whether there's at most one level of branches, and so only a few leaves.
fn Node.is_low(self) -> Bool {
  self is not :branch(children) or children.all(child => child.node is :leaf(_))
}

// allow(deep-input): it goes only as deep as the tree, which grows a level when its root splits.
fn Node.index(edit self, shape: Shape, slot: Int) {
  proved require @is_summarized()
  claim @is_summarized() and @list() == (old self).list()
  claim @is_root() == (old self).is_root()
  claim terminates

  if edit self is :branch(children) {
    for edit child in children {
      child.node.index(shape, slot)
      child.bounds.push(Bound { shape, longest_run: child.node.longest_run(shape, slot) })
    }
  }
}

// Finds the first hole that ends after `window` starts, and has a run of `size` bytes. Returns the
// rest of its leaf, beginning with it. It may give up once it has passed the window. Each leaf that
// it goes through in vain is added to `misses`.
fn Node.holes_from(
  self,
  window: Span,
  size: Int,
  shape: Shape,
  slot: Int,
  edit misses: Size,
) -> [Span] {
  proved require @is_summarized() and are_in_order(@list())
  claim are_in_order(result)
  claim every hole in result { @list().has(hole) and hole.end > window.start }
  claim every hole in @list() {
    if is_wanted(hole, window, size, shape) { result.size > 0 and result[0].start <= hole.start }
  }

  claim result.size == 0 or has_next_holes(result, @list(), result[0].start)

  match self {
    :leaf(holes) => {
      for at in holes.partition_point(hole => hole.end <= window.start)..holes.size {
        if holes[at].size() >= size and shape.longest_run(holes[at]) >= size { return holes[at..] }
      }

      misses.increment_capped()
    }
    :branch(children) => {
      first = children.partition_point(child => child.summary.end <= window.start)
      proof children_in_order(children)
      for at in first..children.size {
        invariant every i in 0..at {
          every hole in children[i].node.list() { not is_wanted(hole, window, size, shape) }
        }

        child = children[at]
        if child.summary.may_fit(size, shape.alignment) and child.longest_run(shape, slot) >= size {
          found = child.node.holes_from(window, size, shape, slot, edit misses)
          if not found.is_empty() { return found }
        }

        if child.summary.end >= window.end { break }
      }
    }
  }

  []
}

// A walk through the free addresses that are in a set of windows, from low to high.
pub type Search {
  pub readonly holes: read Holes,
  pub readonly windows: [Span],
  pub readonly shape: Shape,
  slot: Int,
  current: Size = 0,            // The index of the first window that isn't finished.
  position: spans.Address = 0,  // Where the last hole that was visited in this window ends.
  ahead: [Span] = [],           // The rest of that hole's leaf.
}
  claim is_set(@windows) and @current <= @windows.size
  claim every hole in @holes.list() { hole.end <= @position or @position <= hole.start }
  claim are_in_order(@ahead) and every hole in @ahead {
    @holes.list().has(hole)
      and @position <= hole.start
      and @current < @windows.size
      and @windows[@current].start < hole.end
  }

  claim @ahead.size == 0 or has_next_holes(@ahead, @holes.list(), @position)

// The search is done with every address below this.
pub spec fn Search.frontier(self) -> Int {
  window = @windows.get(@current) else return spans.address_limit
  max(window.start, min(@position, window.end))
}

// Starts a search, which may skip a hole whose runs are too short.
pub fn Holes.search(self, windows: [Span], shape: Shape) -> Search {
  proved require is_set(windows)
  claim identical(result.holes, self) and result.windows == windows and result.shape == shape
  claim every address: Int {
    if has_address(windows, address) { result.frontier() <= address }
  }

  Search { holes: self, windows, shape, slot: @root.slot_of(shape) }
}

// Whether a piece is free, in the windows and of the right shape, and the search hasn't passed it.
pub spec fn Search.has_ahead(self, piece: Span) -> Bool {
  @frontier() <= piece.start < piece.end
    and @shape.allows(piece)
    and has_all(@holes.list(), piece)
    and has_all(@windows, piece)
}

// Returns the next overlap of a hole and a window that has at least `size` bytes. The ones that it
// passes over are never returned, even if a later call asks for less.
pub fn Search.next(edit self, size: Int, edit misses: Size) -> Span? {
  claim identical(@holes, old @holes) and @windows == old @windows and @shape == old @shape
  claim if result is some(free) {
    has_all(@holes.list(), free)
      and has_all(@windows, free)
      and (old self).frontier() <= free.start < free.end
      and free.end == @frontier()
  }

  // It passes over no piece that's large enough.
  claim every piece: Span {
    if (old self).has_ahead(piece) and piece.size() >= size {
      result is some(free) and (free.covers(piece) or @has_ahead(piece))
    }
  }

  proof pieces_have_holes(self, size)
  loop {
    decreases (@windows.size - @current, spans.address_limit - @position)
    invariant (old self).frontier() <= @frontier()
    invariant every piece: Span {
      if (old self).has_ahead(piece) and piece.size() >= size { @frontier() <= piece.start }
    }

    window = try @windows.get(@current)
    if @ahead.is_empty() and @position < window.end {
      rest = Span { start: max(@position, window.start), end: window.end }
      @ahead = @holes.root.holes_from(rest, size, @shape, @slot, edit misses)
    }

    if @ahead.first() is some(hole) and hole.start < window.end {
      @ahead = @ahead[1..]
      @position = hole.end
      if hole.overlap(window) is some(free) and free.size() >= size { return free }
    } else {
      @current += 1
      @ahead = []
      @position = 0
    }
  }
}
