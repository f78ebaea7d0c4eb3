// The free parts of a region, which are called holes. No hole is empty or touches another.
//
// They're kept in address order in a B+ tree, which this file changes. Each branch also describes
// its children, as summaries.stet and index.stet say, so that search.stet can skip most of them.

part summaries, index, search, proofs/holes

import ./devices { PowerOfTwo }
import ./runs { Shape }
import ./spans { Span, are_in_order, has_address, has_all, has_none, is_in_any, is_set }

type Node = leaf(List<Span>) | branch(List<Child>)
type Child { summary: Summary, bounds: List<Bound>, node: Node }

// A node with more entries than this is split. Nodes are never merged, but empty ones are dropped.
pub type Fanout = Int where it >= 3

pub type Holes { root: Node, fanout: Fanout, pub readonly total_size: Int }
  claim @root.is_summarized() and @root.is_root() and is_set(@list())
  claim @total_size == spans.total_size(@list())

// All of the holes, in address order.
pub spec fn Holes.list(self) -> [Span] { @root.list() }

// Whether the same bytes are free. The trees may have different shapes.
pub spec fn Holes.is_like(self, other: Holes) -> Bool {
  every address: Int {
    has_address(@list(), address) == has_address(other.list(), address)
  }
}

// Whether at most the index differs.
pub spec fn Holes.has_same_list(self, other: Holes) -> Bool {
  @list() == other.list() and @total_size == other.total_size
}

spec fn Node.list(self) -> [Span] {
  match self {
    :leaf(holes) => holes
    :branch(children) => children.flat_map(child => child.node.list())
  }
}

pub fn Holes.new(fanout: Fanout = 16) -> Holes {
  claim result.list().size == 0

  Holes { root: :leaf([]), fanout, total_size: 0 }
}

// Makes `piece` free. None of it may be free already.
pub fn Holes.add(edit self, piece: Span) {
  require piece.start < piece.end
  proved require has_none(@list(), piece)
  claim every address: Int {
    has_address(@list(), address) == (has_address((old self).list(), address) or piece.has(address))
  }

  proof spans.overlaps_none(@list(), piece)
  is_at_leaf_end = @root.edit_tree(:add(piece), @fanout)
  proof spans.fit_inside(@root.list(), [spans.everywhere])
  @total_size += piece.size()

  // If the next leaf begins with a hole that this one touches, adding that again joins the two.
  if is_at_leaf_end and @root.starting_at(piece.end) is some(next) {
    spec touching = @root.list()
    _ = @root.edit_tree(:remove(next), @fanout)
    proof spans.overlaps_none(@root.list(), next)
    _ = @root.edit_tree(:add(next), @fanout)
    prove not has_address(touching, next.end)
  }
}

// Returns whether the piece went after all of the leaf's holes.
fn add_to_leaf(edit holes: List<Span>, at: Int, piece: Span) -> Bool {
  proved require Change.add(piece).suits(holes) and is_position(holes, at, piece.start)
  claim Change.add(piece).turns(old holes, holes, result)

  joins_previous = at < holes.size and holes[at].end == piece.start
  next = at + Int(joins_previous)
  is_at_end = next == holes.size
  joins_next = not is_at_end and holes[next].start == piece.end
  if not is_at_end and holes[next].start < piece.end { panic("a piece was freed twice") }

  if joins_previous {
    holes[at].end = if joins_next { holes.remove(next).end } else { piece.end }
  } else if joins_next {
    holes[at].start = piece.start
  } else {
    holes.insert(at, piece)
  }

  is_at_end
}

// Takes `piece` out of its hole. All of it has to be free.
pub fn Holes.remove(edit self, piece: Span) {
  require piece.start < piece.end
  proved require has_all(@list(), piece)
  claim every address: Int {
    has_address(@list(), address)
      == (has_address((old self).list(), address) and not piece.has(address))
  }

  proof spans.one_span_covers(@list(), piece)
  _ = @root.edit_tree(:remove(piece), @fanout)
  @total_size -= piece.size()
}

fn remove_from_leaf(edit holes: List<Span>, at: Int, piece: Span) {
  proved require Change.remove(piece).suits(holes) and is_position(holes, at, piece.end)
  claim Change.remove(piece).turns(old holes, holes, false)

  hole = holes[at]
  if not hole.covers(piece) { panic("a piece was allocated twice") }

  if hole.start < piece.start {
    holes[at].end = piece.start
    if piece.end < hole.end {
      holes.insert(at + 1, Span { start: piece.end, end: hole.end })
    }
  } else if piece.end < hole.end {
    holes[at].start = piece.end
  } else {
    holes.remove(at)
  }
}

// Makes a buffer's pieces free.
pub inline fn Holes.add_all(edit self, pieces: [Span]) {
  proved require are_in_order(pieces) and spans.share_nothing(pieces, @list())
  claim @total_size == old @total_size + spans.total_size(pieces)
  claim every address: Int {
    has_address(@list(), address)
      == (has_address((old self).list(), address) or has_address(pieces, address))
  }

  for at, piece in pieces {
    invariant @total_size == old @total_size + spans.total_size(pieces[..at])
    invariant every address: Int {
      has_address(@list(), address)
        == (has_address((old self).list(), address) or has_address(pieces[..at], address))
    }

    @add(piece)
  }
}

// Takes a buffer's pieces out of their holes.
pub fn Holes.remove_all(edit self, pieces: [Span]) {
  proved require are_in_order(pieces) and spans.are_inside(pieces, @list())
  claim @total_size == old @total_size - spans.total_size(pieces)
  claim every address: Int {
    has_address(@list(), address)
      == (has_address((old self).list(), address) and not has_address(pieces, address))
  }

  for at, piece in pieces {
    invariant @total_size == old @total_size - spans.total_size(pieces[..at])
    invariant every address: Int {
      has_address(@list(), address)
        == (has_address((old self).list(), address) and not has_address(pieces[..at], address))
    }

    @remove(piece)
  }
}

// Makes several buffers free.
pub fn Holes.add_buffers(edit self, placements: [List<Span>]) {
  proved require spans.are_separate(placements)
  proved require every pieces in placements {
    are_in_order(pieces) and spans.share_nothing(pieces, @list())
  }

  claim every address: Int {
    has_address(@list(), address)
      == (has_address((old self).list(), address) or is_in_any(placements, address))
  }

  for at, pieces in placements {
    invariant every address: Int {
      has_address(@list(), address)
        == (has_address((old self).list(), address) or is_in_any(placements[..at], address))
    }

    @add_all(pieces)
  }
}

// Takes several buffers out of their holes.
pub fn Holes.remove_buffers(edit self, placements: [List<Span>]) {
  proved require spans.are_separate(placements)
  proved require every pieces in placements {
    are_in_order(pieces) and spans.are_inside(pieces, @list())
  }

  claim every address: Int {
    has_address(@list(), address)
      == (has_address((old self).list(), address) and not is_in_any(placements, address))
  }

  for at, pieces in placements {
    invariant every address: Int {
      has_address(@list(), address)
        == (has_address((old self).list(), address) and not is_in_any(placements[..at], address))
    }

    @remove_all(pieces)
  }
}

// Whether all of `piece` is free.
pub fn Holes.covers(self, piece: Span) -> Bool {
  claim if piece.start < piece.end { result == has_all(@list(), piece) }

  @root.first_after(piece.start) is some(hole) and hole.covers(piece)
}

fn Node.starting_at(self, address: spans.Address) -> Span? {
  proved require @is_summarized() and are_in_order(@list())
  claim if result is some(hole) {
    @list().has(hole) and hole.start == address
  } else {
    every hole in @list() { hole.start != address }
  }

  hole = try @first_after(address)
  if hole.start == address { hole } else { none }
}

// Returns the first hole that ends after `address`.
fn Node.first_after(self, address: Int) -> Span? {
  proved require @is_summarized() and are_in_order(@list())
  claim if result is some(first) { @list().has(first) and first.end > address }
  claim every hole in @list() {
    if hole.end > address { result is some(first) and first.start <= hole.start }
  }

  match self {
    :leaf(holes) => holes.get(holes.partition_point(hole => hole.end <= address))
    :branch(children) => {
      proof children_in_order(children)
      child = try children.get(children.partition_point(child => child.summary.end <= address))
      child.node.first_after(address)
    }
  }
}

type Change = add(Span) | remove(Span)

// A change is made at the first hole that ends here or later, or else at the end of the last leaf.
fn Change.address(self) -> Int {
  match self {
    :add(piece) => piece.start
    :remove(piece) => piece.end
  }
}

// Makes a change under the root. Returns whether it added a piece at the end of a leaf, where it
// may touch a hole in the next one.
fn Node.edit_tree(edit self, change: Change, fanout: Fanout) -> Bool {
  proved require @is_summarized() and @is_root() and change.suits(@list())
  claim @is_summarized() and @is_root() and change.turns((old self).list(), @list(), result)

  is_at_leaf_end = @edit_leaf(change, fanout)
  if @entry_count() > fanout {
    bounds = copy @bounds()
    upper = @split()
    lower = replace(edit self, :leaf([]))
    self = :branch([child_of(lower, bounds), child_of(upper, bounds)])
  }

  while edit self is :branch(children) and children.size == 1 {
    invariant @is_summarized() and change.turns((old self).list(), @list(), is_at_leaf_end)
    invariant self is :leaf(..) or @entry_count() > 0

    only = children.remove(0)
    self = take only.node
  }

  is_at_leaf_end
}

// Does the same under any node, and leaves it to the caller to split or drop that one.
fn Node.edit_leaf(edit self, change: Change, fanout: Fanout) -> Bool {
  proved require @is_summarized() and change.suits(@list())
  proved require self is :leaf(..) or @entry_count() > 0
  claim @is_summarized() and change.turns((old self).list(), @list(), result)
  claim self is :leaf(..)
    or (old self is :branch(..) and @entry_count() >= (old self).entry_count() - 1)

  address = change.address()
  match edit self {
    :leaf(holes) => {
      at = holes.partition_point(hole => hole.end < address)
      match change {
        :add(piece) => add_to_leaf(edit holes, at, piece)
        :remove(piece) => {
          remove_from_leaf(edit holes, at, piece)
          false
        }
      }
    }
    :branch(children) => {
      at = children[..children.size - 1].partition_point(child => child.summary.end < address)
      spec lower = listed(children[..at])
      spec upper = listed(children[at + 1..])
      spec middle = children[at].node.list()
      proof around_child(children, at)
      proof finds_child(children, at, change)
      proof suits_middle(change, lower, middle, upper)
      is_at_leaf_end = children[at].node.edit_leaf(change, fanout)
      proof turns_whole(change, lower, middle, children[at].node.list(), upper, is_at_leaf_end)
      proof around_child(children, at)
      repair(edit children, at, fanout)
      is_at_leaf_end
    }
  }
}

// Drops, splits or summarizes a child that has just been changed.
fn repair(edit children: List<Child>, at: Int, fanout: Fanout) {
  proved require 0 <= at < children.size and children[at].node.is_summarized()
  proved require every i in 0..children.size { i == at or children[i].is_summarized() }
  claim every child in children { child.is_summarized() }
  claim listed(children) == listed(old children)

  proof around_child(children, at)
  entry_count = children[at].node.entry_count()
  if entry_count == 0 {
    children.remove(at)
    return
  }

  if entry_count > fanout {
    upper = children[at].node.split()
    children.insert(at + 1, child_of(upper, children[at].bounds))
    proof around_child(children, at)
  }

  children[at].summarize()
}

// Returns a child that's indexed for the same shapes as `bounds`.
fn child_of(take node: Node, take bounds: List<Bound>) -> Child {
  proved require node.is_summarized() and node.entry_count() > 0
  claim result.is_summarized() and result.node.list() == (old node).list()

  var child = Child { summary: no_holes, bounds, node }
  child.summarize()
  child
}

fn Node.entry_count(self) -> Int {
  match self {
    :leaf(holes) => holes.size
    :branch(children) => children.size
  }
}

// Removes and returns the upper half.
fn Node.split(edit self) -> Node {
  proved require @is_summarized() and @entry_count() >= 2
  claim @is_summarized() and @entry_count() > 0
  claim result.is_summarized() and result.entry_count() > 0
  claim @list() + result.list() == (old self).list()

  match edit self {
    :leaf(holes) => :leaf(holes.split_off(holes.size / 2))
    :branch(children) => :branch(children.split_off(children.size / 2))
  }
}
