// Plans a staged ring, in which every frame divides the devices into the same groups.

part of staging

pub type FrameCount = Int where 1 <= it <= 1024

// A proposal for a ring, which holds no memory until it's accepted.
pub type RingStaging { pub readonly frames: List<Staging> }
  claim @frames.size >= 1 and every frame in @frames {
    frame.size == @frames[0].size
      and frame.devices == @frames[0].devices
      and frame.buffer_of_device == @frames[0].buffer_of_device
      and frame.placements.size == @frames[0].placements.size
  }

  // No byte is in two frames.
  claim every j in 0..@frames.size {
    every i in 0..j {
      every address: Int { not (@frames[i].has(address) and @frames[j].has(address)) }
    }
  }

pub spec fn Staging.has(self, address: Int) -> Bool {
  any pieces in @placements { has_address(pieces, address) }
}

// Whether a proposal is for this request, and all of its memory is free.
pub spec fn answers_ring(
  plan: RingStaging,
  holes: Holes,
  count: Int,
  size: Int,
  devices: [Device],
) -> Bool {
  plan.frames.size == count and every frame in plan.frames { answers(frame, holes, size, devices) }
}

pub RingStaging is Equal

pub fn RingStaging.bytes_copied_per_frame(self) -> i128 { @frames[0].bytes_copied_per_frame() }

pub fn RingStaging.bytes_occupied(self) -> Int {
  @frames.size * @frames[0].placements.size * @frames[0].size
}

// Its copies for each frame, its groups, and its buffers that aren't a single piece. Lower is
// better.
fn RingStaging.rank(self) -> (Int, Int, Int) {
  scattered = @frames.sum(frame => count_scattered(frame.placements))
  (@frames[0].copies_per_frame(), @frames[0].placements.size, scattered)
}

RingStaging is Shown {
  fn text(self) -> Text {
    "{@frames[0]}, and the ring would occupy {@bytes_occupied()} bytes"
  }
}

pub fn propose_ring(
  edit holes: Holes,
  count: FrameCount,
  size: Length,
  devices: [Device],
  max_steps: Size,
) -> Fallback<RingStaging> {
  var fallback =
    Planner { holes, size, devices, steps_left: max_steps, is_ring: true, count }.best_plan()
  if fallback is :staging(plan) { fallback = :staging(shortened_ring(plan, edit holes)) }

  if count > 1 { return fallback }

  // A single request's search packs lists better, but that can use up its steps before it finds
  // single pieces. So a ring of one gets the better plan of the two.
  match propose(holes, size, devices, max_steps) {
    :staging(single) => {
      rival = RingStaging { frames: [single] }
      if fallback is :staging(plan) and plan.rank() < rival.rank() {
        fallback
      } else {
        :staging(rival)
      }
    }
    :out_of_steps => if fallback is :staging(_) { fallback } else { :out_of_steps }
    :none_found => fallback
  }
}

// Gives each buffer as few pieces as the others leave room for. While it works on one frame, the
// rest are out of the holes, and they're all put back at the end.
pub fn shortened_ring(proposal: RingStaging, edit holes: Holes) -> RingStaging {
  var frames = copy proposal.frames
  for frame in frames { frame.remove_from(edit holes) }

  // The bytes that one frame leaves may help an earlier one.
  while shorten_each(edit frames, edit holes) {}

  for frame in frames { frame.add_to(edit holes) }
  RingStaging { frames }
}

// Returns whether any buffer moved.
fn shorten_each(edit frames: List<Staging>, edit holes: Holes) -> Bool {
  var has_moved = false
  for at in 0..frames.size {
    frames[at].add_to(edit holes)
    shorter = shortened(frames[at], holes)
    shorter.remove_from(edit holes)
    if shorter.placements != frames[at].placements { has_moved = true }
    frames[at] = shorter
  }

  has_moved
}

fn Staging.remove_from(self, edit holes: Holes) {
  for pieces in @placements { holes.remove_all(pieces) }
}

fn Staging.add_to(self, edit holes: Holes) {
  for pieces in @placements { holes.add_all(pieces) }
}

// Keeps a plan for the current groups, if it can fit all of their buffers.
fn Planner.try_ring(edit self, copies: Int) {
  if @groups.size < 2 { return }  // That's the shared ring, which was refused.

  var order = List<Int>()
  _ = @try_group_orders(edit order, copies)
  if @is_thorough and @could_improve(copies) and @single_piece_turns() is some(wanted) {
    _ = @try_turns(wanted, copies)
  }
}

// Tries asking for all of one group's buffers and then all of the next's, in each order that begins
// with `order`. Returns how many of those first groups fitted, since no order can mend one that
// didn't.
// allow(deep-input): each level takes one group, and `search` spent a step on each device.
fn Planner.try_group_orders(edit self, edit order: List<Int>, copies: Int) -> Int {
  if order.size == @groups.size {
    return @try_turns(order.flat_map(group => List.filled(@count, group)), copies) / @count
  }

  for group in 0..@groups.size {
    if order.has(group) or not @could_improve(copies) { continue }

    order.push(group)
    fitted = @try_group_orders(edit order, copies)
    _ = order.pop()
    if fitted < order.size { return fitted }
  }

  order.size
}

// Some single pieces, from low to high: the group that each is for, and where the last one ends.
type Packing { turns: List<Int>, end: Address }

// Finds an order of turns in which every buffer gets a single piece, if there's any such plan.
//
// It packs pieces upward, one more in each round. Of the packings that give each group the same
// number, the one that ends lowest leaves the most room, so only that one is kept. That's about
// 2,000 steps for three groups and eight frames. In `try_turns` a piece may slip into a gap below
// its place here, which only leaves more room for the rest.
fn Planner.single_piece_turns(edit self) -> List<Int>? {
  // The key is how many buffers each group still needs.
  var packings = Map<List<Int>, Packing>()
  packings[List.filled(@groups.size, Int(@count))] = Packing { turns: [], end: 0 }
  for _ in 0..@groups.size * @count {
    var longer = Map<List<Int>, Packing>()
    for needs, packing in packings {
      for (group, end) in @next_ends(needs, packing.end) {
        var left = copy needs
        left[group] -= 1
        if longer.get(left) is some(rival) and rival.end <= end { continue }
        longer[left] = Packing { turns: packing.turns + [group], end }
      }
    }

    if longer.is_empty() { return none }
    packings = longer
  }

  (try packings.values().first()).turns
}

// Returns each group that needs a buffer, with the end of its lowest single piece from `start` on.
// If one of them has no room there, this is a dead end, and it returns nothing.
fn Planner.next_ends(edit self, needs: [Int], start: Address) -> List<(Int, Address)> {
  var ends = List<(Int, Address)>()
  for group, need in needs {
    if need == 0 { continue }

    limits = @limits_within(group, [Span { start, end: spans.address_limit }])
    pieces = @place(Limits { ..limits, max_pieces: 1 }) else return []
    ends.push((group, pieces[0].end))
  }

  ends
}

// Places a buffer for each turn's group, as single requests would, and keeps the plan if it's whole
// and the best so far. Returns how many fitted.
fn Planner.try_turns(edit self, wanted: [Int], copies: Int) -> Int {
  var spare = @spare.take() else copy @holes
  placed = turns.place(edit spare, @size, @groups, wanted.first_items(@steps_left))
  @spare = spare
  @spend(min(placed.size + 1, wanted.size))

  var by_group = List.filled(@groups.size, List<List<Span>>())
  for at, pieces in placed { by_group[wanted[at]].push(pieces) }

  is_whole = by_group.all(buffers => buffers.size == @count)
  if is_whole and @could_improve(copies, count_scattered(placed)) {
    frames = List.filled_by(@count, frame => @staging_of(by_group.map(buffers => buffers[frame])))
    @best = RingStaging { frames }
  }

  placed.size
}
