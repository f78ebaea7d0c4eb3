// Plans a staged ring, in which every frame divides the devices into the same groups.

part of staging

pub type FrameCount = Int where 1 <= it <= 1024

// A proposal for a ring, which holds no memory until it's accepted.
pub type RingStaging { pub readonly frames: List<Staging> }
  claim @frames.size >= 1 and every frame in @frames {
    frame.size == @frames[0].size
      and frame.devices == @frames[0].devices
      and frame.buffer_of_device == @frames[0].buffer_of_device
      and frame.placements.size == @frames[0].placements.size
  }

  // No byte is in two frames.
  claim every j in 0..@frames.size {
    every i in 0..j {
      every address: Int { not (@frames[i].has(address) and @frames[j].has(address)) }
    }
  }

pub spec fn Staging.has(self, address: Int) -> Bool {
  any pieces in @placements { has_address(pieces, address) }
}

// Whether a proposal is for this request, and all of its memory is free.
pub spec fn answers_ring(
  plan: RingStaging,
  holes: Holes,
  count: Int,
  size: Int,
  devices: [Device],
) -> Bool {
  plan.frames.size == count and every frame in plan.frames { answers(frame, holes, size, devices) }
}

pub RingStaging is Equal

pub fn RingStaging.bytes_copied_per_frame(self) -> i128 { @frames[0].bytes_copied_per_frame() }

pub fn RingStaging.bytes_occupied(self) -> Int {
  @frames.size * @frames[0].placements.size * @frames[0].size
}

RingStaging is Shown {
  fn text(self) -> Text {
    "{@frames[0]}, and the ring would occupy {@bytes_occupied()} bytes"
  }
}

pub fn propose_ring(
  holes: Holes,
  count: FrameCount,
  size: Length,
  devices: [Device],
  max_steps: Size,
) -> Fallback<RingStaging> {
  best_plan(holes, count, size, devices, max_steps)
}

// Keeps a plan for the current groups, if it can fit all of their buffers.
fn Planner.try_ring(edit self, copies: Int) {
  if @groups.size < 2 { return }  // That's the shared ring, which was refused.

  var order = List<Int>()
  _ = @try_group_orders(edit order, copies)
}

// Tries asking for all of one group's buffers and then all of the next's, in each order that begins
// with `order`. Returns how many of those first groups fitted, since no order can mend one that
// didn't.
// allow(deep-input): each level takes one group, and `search` spent a step on each device.
fn Planner.try_group_orders(edit self, edit order: List<Int>, copies: Int) -> Int {
  if order.size == @groups.size {
    return @try_turns(order.flat_map(group => List.filled(@count, group)), copies) / @count
  }

  for group in 0..@groups.size {
    if order.has(group) or not @could_improve(copies) { continue }

    order.push(group)
    fitted = @try_group_orders(edit order, copies)
    _ = order.pop()
    if fitted < order.size { return fitted }
  }

  order.size
}

// Places a buffer for each turn's group, as single requests would, and keeps the plan if it's whole
// and the best so far. Returns how many fitted.
fn Planner.try_turns(edit self, wanted: [Int], copies: Int) -> Int {
  var spare = @spare.take() else copy @holes
  placed = turns.place(edit spare, @size, @groups, wanted.first_items(@steps_left))
  @spare = spare
  @spend(min(placed.size + 1, wanted.size))

  var by_group = List.filled(@groups.size, List<List<Span>>())
  for at, pieces in placed { by_group[wanted[at]].push(pieces) }

  is_whole = by_group.all(buffers => buffers.size == @count)
  if is_whole and @could_improve(copies, count_scattered(placed)) {
    frames = List.filled_by(@count, frame => @staging_of(by_group.map(buffers => buffers[frame])))
    @best = RingStaging { frames }
  }

  placed.size
}
