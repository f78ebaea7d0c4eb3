// A proposal to copy a frame between buffers, for devices that can't share one. proposing.stet
// makes these.

part ring_staging

import ./devices { Device }
import ./holes { Holes }
import ./settling { Frame, Goal, Layout, frame_cost, is_in_holes }
import ./spans { Length, Span, are_in_order, are_separate }

// A proposal, which holds no memory until it's accepted.
pub type Staging {
  pub readonly size: Length,
  pub readonly devices: List<Device>,
  // The pieces that each buffer would have.
  pub readonly placements: List<List<Span>>,
  // The index of each device's buffer. The frame is copied wherever this changes from one device to
  // the next.
  pub readonly buffer_of_device: List<Int>,
}
  claim @devices.size >= 2

  // Each device has a buffer that suits it.
  claim @buffer_of_device.size == @devices.size and every at, buffer in @buffer_of_device {
    0 <= buffer < @placements.size and @devices[at].can_take(@placements[buffer])
  }

  // Each buffer holds exactly one frame, and has no byte twice or in common with another.
  claim every pieces in @placements { spans.total_size(pieces) == @size and are_in_order(pieces) }
  claim are_separate(@placements)

internal fn Staging.new(
  size: Length,
  take devices: List<Device>,
  take placements: List<List<Span>>,
  take buffer_of_device: List<Int>,
) -> Staging {
  proved require devices.size >= 2 and buffer_of_device.size == devices.size
  proved require every at, buffer in buffer_of_device {
    0 <= buffer < placements.size and devices[at].can_take(placements[buffer])
  }

  proved require are_separate(placements)
    and every pieces in placements { spans.total_size(pieces) == size and are_in_order(pieces) }

  Staging { size, devices, placements, buffer_of_device }
}

// Whether these pieces hold a frame, and suit every device that has the buffer at this index.
pub spec fn Staging.could_use(self, buffer: Int, pieces: [Span]) -> Bool {
  spans.total_size(pieces) == @size and are_in_order(pieces) and every at, device in @devices {
    if @buffer_of_device[at] == buffer { device.can_take(pieces) }
  }
}

// Whether a proposal is for this request, and all of its memory is free.
pub spec fn answers(staging: Staging, holes: Holes, size: Int, devices: [Device]) -> Bool {
  staging.size == size and staging.devices == devices and is_in_holes(staging.placements, holes)
}

// Whether no buffer has a place that this goal would move it to.
pub spec fn is_best(proposal: Staging, holes: Holes, goal: Goal) -> Bool {
  settling.is_settled(proposal.placements, proposal.placements, holes, layout_of(proposal), goal)
}

// The package has no more use for the next three, but its callers' claims can name them.
pub spec fn Staging.cost(self, scarce: Span) -> Int { frame_cost(@placements, scarce) }

// Whether it's worth moving a buffer to these pieces. One that still has the pieces that are
// `promised` for its index only moves to have fewer.
pub spec fn Staging.is_worth_moving(
  self,
  buffer: Int,
  pieces: [Span],
  scarce: Span,
  promised: [List<Span>],
) -> Bool {
  goal: Goal = if buffer < promised.size { :accept(scarce) } else { :spare(scarce) }
  goal.prefers(pieces, @placements[buffer], promised.get(buffer) else [])
}

// Whether this is the same plan as `proposal`, apart from moves that were worth making.
pub spec fn Staging.follows(self, proposal: Staging, scarce: Span, promised: [List<Span>]) -> Bool {
  @buffer_of_device == proposal.buffer_of_device
    and @placements.size == proposal.placements.size
    and every at, pieces in @placements {
      pieces == proposal.placements[at] or proposal.is_worth_moving(at, pieces, scarce, promised)
    }
}

pub Staging is Equal

pub fn Staging.copies_per_frame(self) -> Int { count_copies(@buffer_of_device) }

// This can be more than an Int holds, as a buffer may be copied to many times.
pub fn Staging.bytes_copied_per_frame(self) -> i128 {
  // The frame is copied for each device whose buffer isn't the one before's.
  claim result
    == range_list(1, @devices.size).count(at => @buffer_of_device[at] != @buffer_of_device[at - 1])
      * @size

  i128(@size) * @copies_per_frame()
}

fn count_copies(buffer_of_device: [Int]) -> Int {
  var copies = 0
  for at in 1..buffer_of_device.size {
    if buffer_of_device[at] != buffer_of_device[at - 1] { copies += 1 }
  }

  copies
}

// A plan's copies for each frame, its groups, and its buffers that aren't a single piece. Lower is
// better.
pub type Rank = (Int, Int, Int)

pub fn count_scattered(placements: [List<Span>]) -> Int {
  placements.count(pieces => pieces.size > 1)
}

Staging is Shown {
  fn text(self) -> Text {
    var handovers = List<Text>()
    for at in 1..@buffer_of_device.size {
      if @buffer_of_device[at] != @buffer_of_device[at - 1] {
        handovers.push("from {@devices[at - 1].name} to {@devices[at].name}")
      }
    }

    "a staging copy {handovers.join(" and ")} would copy {@bytes_copied_per_frame()} bytes per frame"
  }
}

pub fn layout_of(proposal: Staging) -> Layout {
  Layout { size: proposal.size, sharing: :staged(proposal.devices, proposal.buffer_of_device) }
}

// Returns where a proposal's buffers go once they've all moved for `goal`.
pub fn settled(proposal: Staging, edit holes: Holes, goal: Goal) -> Frame {
  proved require is_in_holes(proposal.placements, holes)
  claim holes.has_same_list(old holes)
  claim layout_of(proposal).holds(result) and is_in_holes(result, holes)
  claim settling.is_no_worse(result, proposal.placements, goal)
  claim settling.is_settled(result, proposal.placements, holes, layout_of(proposal), goal)
  claim if is_best(proposal, old holes, goal) { result == proposal.placements }

  var frame = copy proposal.placements
  _ = settling.settle_frame(edit frame, proposal.placements, edit holes, layout_of(proposal), goal)
  frame
}

// Moves the buffers of a proposal that hasn't been made yet.
internal fn Staging.improve(edit self, edit holes: Holes, goal: Goal) {
  proved require is_in_holes(@placements, holes) and goal is not :accept(_)
  claim holes.has_same_list(old holes)
  claim answers(self, holes, old @size, old @devices) and is_best(self, holes, goal)

  @placements = settled(self, edit holes, goal)
}

// What can be done in place of sharing a buffer.
pub type Fallback<Plan> = staging(Plan) | none_found | out_of_steps

Fallback<Plan: Shown> is Shown {
  fn text(self) -> Text {
    match self {
      :staging(staging) => "{staging}"
      :none_found => "no staging copy was found"
      :out_of_steps => "no staging copy was found within max_staging_steps"
    }
  }
}
