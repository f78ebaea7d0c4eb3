// A proposal for a staged ring, in which every frame divides the devices into the same groups.

part of staging

pub type FrameCount = Int where 1 <= it <= 1024

// It holds no memory until it's accepted.
pub type RingStaging { pub readonly frames: List<Staging> }
  claim form_ring(@frames)

internal fn RingStaging.new(take frames: List<Staging>) -> RingStaging {
  proved require form_ring(frames)

  RingStaging { frames }
}

// Whether the frames are for the same request and have the same groups, and no byte is in two.
pub spec fn form_ring(frames: [Staging]) -> Bool {
  1 <= frames.size <= 1024
    and settling.share_no_byte(placements_in(frames))
    and every frame in frames {
      frame.size == frames[0].size
        and frame.devices == frames[0].devices
        and frame.buffer_of_device == frames[0].buffer_of_device
        and frame.placements.size == frames[0].placements.size
    }
}

pub spec fn placements_in(frames: [Staging]) -> [Frame] { frames.map(frame => frame.placements) }

// Whether no buffer of any frame has a place that this goal would move it to.
pub spec fn is_best_ring(proposal: RingStaging, holes: Holes, goal: Goal) -> Bool {
  frames = placements_in(proposal.frames)
  settling.is_ring_settled(frames, frames, holes, layout_of(proposal.frames[0]), goal)
}

// Whether a proposal is for this request, and all of its memory is free.
pub spec fn answers_ring(
  plan: RingStaging,
  holes: Holes,
  count: Int,
  size: Int,
  devices: [Device],
) -> Bool {
  plan.frames.size == count and every frame in plan.frames { answers(frame, holes, size, devices) }
}

pub RingStaging is Equal

pub fn RingStaging.bytes_copied_per_frame(self) -> i128 {
  claim every frame in @frames { result == frame.bytes_copied_per_frame() }

  @frames[0].bytes_copied_per_frame()
}

pub fn RingStaging.bytes_occupied(self) -> Int {
  claim result == @frames.sum(frame => frame.placements.size * frame.size)

  @frames.size * @frames[0].placements.size * @frames[0].size
}

internal fn RingStaging.rank(self) -> Rank {
  scattered = @frames.sum(frame => count_scattered(frame.placements))
  (@frames[0].copies_per_frame(), @frames[0].placements.size, scattered)
}

RingStaging is Shown {
  fn text(self) -> Text {
    "{@frames[0]}, and the ring would occupy {@bytes_occupied()} bytes"
  }
}

// Returns where a proposal's buffers go once they've all moved for `goal`.
pub fn settled_ring(proposal: RingStaging, edit holes: Holes, goal: Goal) -> List<Frame> {
  spec proposed = placements_in(proposal.frames)
  proved require settling.is_ring_in_holes(proposed, holes)
  claim holes.is_like(old holes) and settling.is_ring_no_worse(result, proposed, goal)
  claim layout_of(proposal.frames[0]).holds_ring(result)
    and settling.is_ring_in_holes(result, holes)
  claim settling.is_ring_settled(result, proposed, holes, layout_of(proposal.frames[0]), goal)
  claim if is_best_ring(proposal, old holes, goal) { result == proposed }

  start = proposal.frames.map(frame => frame.placements)
  settling.settled_frames(start, edit holes, layout_of(proposal.frames[0]), goal, :upward)
}

// Moves the buffers of a proposal that hasn't been made yet.
internal fn RingStaging.improve(edit self, edit holes: Holes, goal: Goal) {
  spec first = old @frames[0]
  proved require answers_ring(self, holes, @frames.size, @frames[0].size, @frames[0].devices)
  proved require goal is not :accept(_)
  claim holes.is_like(old holes) and is_best_ring(self, holes, goal)
  claim answers_ring(self, holes, (old @frames).size, first.size, first.devices)

  moved = settled_ring(self, edit holes, goal)
  for at, edit frame in @frames { frame.placements = moved[at] }
}
