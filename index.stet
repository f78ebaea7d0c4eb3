// The summaries can leave many holes that don't suit a search's alignment and boundary. There are
// too many such shapes to summarize them all, so the tree has an exact index for just those that
// have needed one. An index never changes where a buffer goes.

part of holes

// The first shape gets an index once a search has gone through this many leaves in vain, the second
// at twice as many, and so on. None gets one sooner, since that takes a pass over every hole, and
// then adds to the cost of each change.
const misses_to_index = 32

// A child's part of an index. Each indexed shape has the same slot in every child's list.
type Bound { shape: Shape, longest_run: Int }

// Indexes a shape if a search for it had many `misses`, so that the next won't.
pub fn Holes.learn(edit self, shape: Shape, misses: Size) {
  claim @has_same_list(old self)

  if misses > 0 and misses >= misses_to_index * (@root.bounds().size + 1) { @index(shape) }
}

// Indexes a shape, unless the summaries are exact for it, or the tree is too low for it to matter.
pub fn Holes.index(edit self, shape: Shape) {
  claim @has_same_list(old self)

  if shape == Shape {} or shape == Shape { alignment: page_size } or @root.is_low() { return }
  slot = @root.slot_of(shape)
  if slot == @root.bounds().size { @root.index(shape, slot) }
}

// Whether there's at most one level of branches, and so only a few leaves.
fn Node.is_low(self) -> Bool {
  self is not :branch(children) or children.all(child => child.node is :leaf(_))
}

// allow(deep-input): it goes only as deep as the tree, which grows a level when its root splits.
fn Node.index(edit self, shape: Shape, slot: Int) {
  proved require @is_summarized()
  claim @is_summarized() and @list() == (old self).list()
  claim @is_root() == (old self).is_root()
  claim terminates

  if edit self is :branch(children) {
    for edit child in children {
      child.node.index(shape, slot)
      child.bounds.push(Bound { shape, longest_run: child.node.longest_run(shape, slot) })
    }
  }
}

// One child's bounds, which show the shapes that have an index. A lone leaf needs none.
fn Node.bounds(self) -> [Bound] {
  if self is :branch(children) and children.size > 0 { children[0].bounds } else { [] }
}

// Returns the slot of a shape's index, or else the one that it would get.
fn Node.slot_of(self, shape: Shape) -> Int {
  @bounds().find_where(bound => bound.shape == shape) else @bounds().size
}

// No run under this child is longer. That's exact if `slot` has the shape's index.
fn Child.longest_run(self, shape: Shape, slot: Int) -> Int {
  claim if @is_summarized() { has_no_longer_run(@node.list(), shape, result) }

  if @bounds.get(slot) is some(bound) and bound.shape == shape {
    bound.longest_run
  } else {
    @summary.largest
  }
}

fn Node.longest_run(self, shape: Shape, slot: Int) -> Int {
  claim if @is_summarized() { has_no_longer_run(@list(), shape, result) }

  var longest = 0
  match self {
    :leaf(holes) => for hole in holes { longest = max(longest, shape.longest_run(hole)) }
    :branch(children) => for at, child in children {
      invariant if @is_summarized() { has_no_longer_run(listed(children[..at]), shape, longest) }

      longest = max(longest, child.longest_run(shape, slot))
    }
  }

  longest
}
