import random

const space = 300

// Returns the longest spans whose addresses all pass a test.
fn spans_where(is_included: fn(Int) -> Bool) -> List<Span> {
  var found = List<Span>(), start = 0
  for address in 0..=space {
    if address < space and is_included(address) { continue }
    if start < address { found.push(Span { start, end: address }) }
    start = address + 1
  }

  found
}

fn all_found(holes: Holes, windows: [Span], size: Int, alignment: Int) -> List<Span> {
  var found = List<Span>(), search = holes.search(windows, Shape { alignment })
  while search.next(size) is some(free) { found.push(free) }
  found
}

fn height(node: Node) -> Int {
  if node is :branch(children) { 1 + height(children[0].node) } else { 1 }
}

fn has_piece(span: Span, size: Int, shape: Shape) -> Bool {
  any start in span.start..=span.end - size {
    start % shape.alignment == 0 and start / shape.boundary == (start + size - 1) / shape.boundary
  }
}

test "a deep tree agrees with a flag for each byte" (seed: u32) {
  var rng = random.new(seed), holes = Holes(fanout: 3), is_free = List.filled(space, false)
  var tallest = 0
  for _ in 0..200 {
    start = rng.below(space)
    longest = min(start + 1 + rng.below(4), space)
    var end = start + 1
    while end < longest and is_free[end] == is_free[start] { end += 1 }

    piece = Span { start, end }
    was_free = is_free[start]
    expect holes.covers(piece) == was_free
    if was_free { holes.remove(piece) } else { holes.add(piece) }
    is_free[start..end].fill(not was_free)
    tallest = max(tallest, height(holes.root))

    expect all_found(holes, [spans.everywhere], 1, 1) == spans_where(address => is_free[address])
    expect holes.total_size == is_free.count(flag => flag)

    size = 1 + rng.below(6)
    alignment = 1 << rng.below(7)
    period = 2 + rng.below(200)
    windows = spans_where(address => address % period != 0)
    wanted = spans_where(address => is_free[address] and address % period != 0)
      .filter(free => has_piece(free, size, Shape { alignment }))

    found = all_found(holes, windows, size, alignment)
    expect found.filter(free => has_piece(free, size, Shape { alignment })) == wanted
  }

  expect tallest >= 4

  var used = spans_where(address => not is_free[address])
  rng.shuffle(edit used)
  for piece in used { holes.add(piece) }
  expect holes.root == :leaf([Span { start: 0, end: space }])
}

fn random_shape(edit rng: random.Rng) -> Shape {
  Shape { alignment: 1 << rng.below(5), boundary: 1 << rng.below(7) }
}

test "an index hides no hole, and leads to no leaf in vain, however the tree changes" (seed: u32) {
  var rng = random.new(seed), holes = Holes(fanout: 3), is_free = List.filled(space, false)
  for _ in 0..300 {
    start = rng.below(space)
    longest = min(start + 1 + rng.below(6), space)
    var end = start + 1
    while end < longest and is_free[end] == is_free[start] { end += 1 }

    if is_free[start] { holes.remove(Span { start, end }) } else { holes.add(Span { start, end }) }
    is_free[start..end].fill(not is_free[start])
    if rng.below(20) == 0 { holes.index(random_shape(edit rng)) }

    shape = (rng.choice(holes.root.bounds()) else continue).shape
    size = 1 + rng.below(6)
    var found = List<Span>(), search = holes.search([spans.everywhere], shape)
    while search.next(size) is some(free) { found.push(free) }
    expect search.misses == 0
    expect found.filter(free => has_piece(free, size, shape))
      == spans_where(address => is_free[address]).filter(free => has_piece(free, size, shape))
  }
}

test "a tree can be emptied and used again" {
  var holes = Holes(fanout: 3)
  pieces = List.filled_by(50, i => Span { start: 2 * i, end: 2 * i + 1 })
  for piece in pieces { holes.add(piece) }
  for piece in pieces { holes.remove(piece) }
  expect holes.root == :leaf([]) and holes.total_size == 0
  holes.add(pieces[7])
  expect all_found(holes, [spans.everywhere], 1, 1) == [pieces[7]]
}

test "holes with no aligned address are skipped" {
  var holes = Holes()
  for page in 0..100 {
    holes.add(Span { start: page * 4096 + 64, end: (page + 1) * 4096 })
  }

  expect not holes.root.summary().may_fit(64, 4096)
  expect holes.root.summary().may_fit(64, 2048)
}

test "the summary for pages hides no hole that has room" (seed: u32) {
  var rng = random.new(seed), holes = Holes(fanout: 3), all = List<Span>(), end = 0
  for _ in 0..60 {
    start = (end + 2).round_up(1024) + rng.below(3) - 1
    end = (start + 2 + rng.below(12_000)).round_up(1024) + rng.below(3) - 1
    all.push(Span { start, end })
    holes.add(Span { start, end })
  }

  for alignment in [2048, 4096, 8192, 65_536] {
    for size in [1, 1023, 1024, 4095, 4096, 4097, 8192] {
      found = all_found(holes, [spans.everywhere], size, alignment)
      expect all.all(hole => found.has(hole) or hole.start.round_up(alignment) + size > hole.end)
    }
  }
}
