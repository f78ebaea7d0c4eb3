// Plans a staged ring, in which every frame divides the devices into the same groups.

part of staging

pub type FrameCount = Int where 1 <= it <= 1024

// A proposal for a ring, which holds no memory until it's accepted.
pub type RingStaging { pub readonly frames: List<Staging> }
  claim 1 <= @frames.size <= 1024 and every frame in @frames {
    frame.size == @frames[0].size
      and frame.devices == @frames[0].devices
      and frame.buffer_of_device == @frames[0].buffer_of_device
      and frame.placements.size == @frames[0].placements.size
  }

  claim settling.share_no_byte(placements_in(@frames))

pub spec fn placements_in(frames: [Staging]) -> [Frame] { frames.map(frame => frame.placements) }

// Whether no buffer of any frame has a place that this goal would move it to.
pub spec fn is_best_ring(proposal: RingStaging, holes: Holes, goal: Goal) -> Bool {
  frames = placements_in(proposal.frames)
  settling.is_ring_settled(frames, frames, holes, layout_of(proposal.frames[0]), goal)
}

// Whether a proposal is for this request, and all of its memory is free.
pub spec fn answers_ring(
  plan: RingStaging,
  holes: Holes,
  count: Int,
  size: Int,
  devices: [Device],
) -> Bool {
  plan.frames.size == count and every frame in plan.frames { answers(frame, holes, size, devices) }
}

pub RingStaging is Equal

pub fn RingStaging.bytes_copied_per_frame(self) -> i128 {
  claim every frame in @frames { result == frame.bytes_copied_per_frame() }

  @frames[0].bytes_copied_per_frame()
}

pub fn RingStaging.bytes_occupied(self) -> Int {
  claim result == @frames.sum(frame => frame.placements.size * frame.size)

  @frames.size * @frames[0].placements.size * @frames[0].size
}

// Its copies for each frame, its groups, and its buffers that aren't a single piece. Lower is
// better.
fn RingStaging.rank(self) -> (Int, Int, Int) {
  scattered = @frames.sum(frame => count_scattered(frame.placements))
  (@frames[0].copies_per_frame(), @frames[0].placements.size, scattered)
}

RingStaging is Shown {
  fn text(self) -> Text {
    "{@frames[0]}, and the ring would occupy {@bytes_occupied()} bytes"
  }
}

// As in `propose`, the scarce range plays no part until a plan has been chosen and shortened.
pub fn propose_ring(
  edit holes: Holes,
  scarce: Span,
  count: FrameCount,
  size: Length,
  devices: [Device],
  max_steps: Size,
) -> Fallback<RingStaging> {
  claim holes.is_like(old holes)
  claim if result is :staging(plan) {
    answers_ring(plan, holes, count, size, devices) and is_best_ring(plan, holes, :spare(scarce))
  }

  var fallback = unmarked_ring(edit holes, count, size, devices, max_steps)
  if scarce != nowhere and edit fallback is :staging(plan) {
    plan.improve(edit holes, :spare(scarce))
  }

  fallback
}

// Returns what's proposed for a ring if nothing is marked.
fn unmarked_ring(
  edit holes: Holes,
  count: FrameCount,
  size: Length,
  devices: [Device],
  max_steps: Size,
) -> Fallback<RingStaging> {
  claim holes.is_like(old holes)
  claim if result is :staging(plan) {
    answers_ring(plan, holes, count, size, devices) and is_best_ring(plan, holes, :shorten)
  }

  var fallback =
    Planner { holes, size, devices, steps_left: max_steps, is_ring: true, count }.best_plan()
  if edit fallback is :staging(plan) { plan.improve(edit holes, :shorten) }

  if count > 1 { return fallback }

  // A single request's search packs lists better, but that can use up its steps before it finds
  // single pieces. So a ring of one gets the better plan of the two.
  match propose(edit holes, nowhere, size, devices, max_steps) {
    :staging(single) => {
      rival = RingStaging { frames: [single] }
      proof shortest_alone(rival, holes)
      if fallback is :staging(plan) and plan.rank() < rival.rank() {
        fallback
      } else {
        :staging(rival)
      }
    }
    :out_of_steps => if fallback is :staging(_) { fallback } else { :out_of_steps }
    :none_found => fallback
  }
}

// Returns where a proposal's buffers go once they've all moved for `goal`.
pub fn settled_ring(proposal: RingStaging, edit holes: Holes, goal: Goal) -> List<Frame> {
  spec proposed = placements_in(proposal.frames)
  proved require settling.is_ring_free(proposed, holes)
  claim holes.is_like(old holes) and settling.ring_follows(result, proposed, goal)
  claim layout_of(proposal.frames[0]).holds_ring(result) and settling.is_ring_free(result, holes)
  claim settling.is_ring_settled(result, proposed, holes, layout_of(proposal.frames[0]), goal)
  claim if is_best_ring(proposal, old holes, goal) { result == proposed }

  start = proposal.frames.map(frame => frame.placements)
  settling.settled_ring(start, edit holes, layout_of(proposal.frames[0]), goal, :upward)
}

// Moves the buffers of a proposal that hasn't been made yet.
fn RingStaging.improve(edit self, edit holes: Holes, goal: Goal) {
  spec first = old @frames[0]
  proved require answers_ring(self, holes, @frames.size, @frames[0].size, @frames[0].devices)
  proved require goal is not :accept(_)
  claim holes.is_like(old holes) and is_best_ring(self, holes, goal)
  claim answers_ring(self, holes, (old @frames).size, first.size, first.devices)

  moved = settled_ring(self, edit holes, goal)
  for at, edit frame in @frames { frame.placements = moved[at] }
}

// Keeps a plan for the current groups, if it can fit all of their buffers.
fn Planner.try_ring(edit self, copies: Int) {
  proved require @has_left([])
  claim @has_same_request(old self) and @has_same_groups(old self)

  if @groups.size < 2 { return }  // That's the shared ring, which was refused.

  var order = List<Int>()
  _ = @try_group_orders(edit order, copies)
  if @is_thorough and @could_improve(copies) and @single_piece_turns() is some(wanted) {
    _ = @try_turns(wanted, copies)
  }
}

// Tries asking for all of one group's buffers and then all of the next's, in each order that begins
// with `order`. Returns how many of those first groups fitted, since no order can mend one that
// didn't.
// allow(deep-input): each level takes one group, and `search` spent a step on each device.
fn Planner.try_group_orders(edit self, edit order: List<Int>, copies: Int) -> Int {
  decreases @groups.size - order.size
  claim terminates
  proved require @has_left([]) and @are_groups(order) and order.size <= @groups.size
  claim @has_same_request(old self) and @has_same_groups(old self)
  claim if succeeds { order == old order }

  if order.size == @groups.size {
    return @try_turns(order.flat_map(group => List.filled(@count, group)), copies) / @count
  }

  for group in 0..@groups.size {
    invariant order == old order and @has_same_request(old self) and @has_same_groups(old self)

    if order.has(group) or not @could_improve(copies) { continue }

    order.push(group)
    fitted = @try_group_orders(edit order, copies)
    _ = order.pop()
    if fitted < order.size { return fitted }
  }

  order.size
}

// Some single pieces, from low to high: the group that each is for, and where the last one ends.
type Packing { turns: List<Int>, end: Address }

// Finds an order of turns in which every buffer gets a single piece, if there's any such plan.
//
// It packs pieces upward, one more in each round. Of the packings that give each group the same
// number, the one that ends lowest leaves the most room, so only that one is kept. That's about
// 2,000 steps for three groups and eight frames. In `try_turns` a piece may slip into a gap below
// its place here, which only leaves more room for the rest.
fn Planner.single_piece_turns(edit self) -> List<Int>? {
  claim @has_same_request(old self) and @has_same_groups(old self)
  claim if succeeds and result is some(wanted) { @are_groups(wanted) }

  // The key is how many buffers each group still needs.
  var packings = Map<List<Int>, Packing>()
  packings[List.filled(@groups.size, Int(@count))] = Packing { turns: [], end: 0 }
  for _ in 0..@groups.size * @count {
    invariant @has_same_request(old self) and @has_same_groups(old self) and @are_packings(packings)

    var longer = Map<List<Int>, Packing>()
    for needs, packing in packings {
      invariant @has_same_request(old self) and @has_same_groups(old self) and @are_packings(longer)

      for (group, end) in @next_ends(needs, packing.end) {
        var left = copy needs
        left[group] -= 1
        if longer.get(left) is some(rival) and rival.end <= end { continue }
        longer[left] = Packing { turns: packing.turns + [group], end }
      }
    }

    if longer.is_empty() { return none }
    packings = longer
  }

  (try packings.values().first()).turns
}

// Returns each group that needs a buffer, with the end of its lowest single piece from `start` on.
// If one of them has no room there, this is a dead end, and it returns nothing.
fn Planner.next_ends(edit self, needs: [Int], start: Address) -> List<(Int, Address)> {
  proved require needs.size == @groups.size
  claim @has_same_request(old self) and @has_same_groups(old self)
  claim if succeeds {
    every next in result { 0 <= next.0 < needs.size and needs[next.0] > 0 }
  }

  var ends = List<(Int, Address)>()
  for group, need in needs {
    if need <= 0 { continue }

    limits = @limits_within(group, [Span { start, end: spans.address_limit }])
    pieces = @place(Limits { ..limits, max_pieces: 1 }) else return []
    ends.push((group, pieces[0].end))
  }

  ends
}

// Places a buffer for each turn's group, as single requests would, and keeps the plan if it's whole
// and the best so far. Returns how many fitted.
fn Planner.try_turns(edit self, wanted: [Int], copies: Int) -> Int {
  proved require @has_left([]) and @are_groups(wanted)
  claim @has_same_request(old self) and @has_same_groups(old self)

  var spare = @spare.take() else copy @holes
  placed = turns.place(edit spare, nowhere, @size, @groups, wanted.first_items(@steps_left))
  @spare = spare
  @spend(min(placed.size + 1, wanted.size))

  var by_group = List.filled(@groups.size, List<List<Span>>())
  for at, pieces in placed {
    invariant by_group.size == @groups.size and are_dealt_apart(by_group)
    invariant every group, buffers in by_group {
      every dealt in buffers {
        placement.is_placement(dealt, @holes, @size, @groups[group])
          and every i in at..placed.size { share_nothing(dealt, placed[i]) }
      }
    }

    by_group[wanted[at]].push(pieces)
  }

  is_whole = by_group.all(buffers => buffers.size == @count)
  if is_whole and @could_improve(copies, count_scattered(placed)) {
    frames = List.filled_by(@count, frame => @staging_of(by_group.map(buffers => buffers[frame])))
    @best = RingStaging { frames }
  }

  placed.size
}
