// The terms that settling's claims are stated in.

part of settling

// Whether every device that uses the buffer at this index can take these pieces.
pub spec fn Sharing.can_take(self, buffer: Int, pieces: [Span]) -> Bool {
  match self {
    :shared(users) => every device in users.devices { device.can_take(pieces) }
    :staged(devices, buffer_of_device) => every at, device in devices {
      if buffer_of_device.get(at) == buffer { device.can_take(pieces) }
    }
  }
}

pub spec fn Layout.could_use(self, buffer: Int, pieces: [Span]) -> Bool {
  spans.total_size(pieces) == @size and are_in_order(pieces) and @sharing.can_take(buffer, pieces)
}

// Whether each buffer suits its devices, and no byte is in two of them.
pub spec fn Layout.holds(self, frame: [List<Span>]) -> Bool {
  are_separate(frame) and every buffer, pieces in frame { @could_use(buffer, pieces) }
}

pub spec fn is_in_holes(frame: [List<Span>], holes: Holes) -> Bool {
  every pieces in frame { are_inside(pieces, holes.list()) }
}

// Every move lowers this.
pub spec fn frame_cost(frame: [List<Span>], scarce: Span) -> Int {
  claim result >= 0

  frame.sum(pieces => cost(pieces, scarce))
}

// Whether each buffer is where it began, or somewhere that was worth moving to.
pub spec fn is_no_worse(frame: [List<Span>], start: [List<Span>], goal: Goal) -> Bool {
  frame.size == start.size and every at, pieces in frame {
    pieces == start[at] or goal.prefers(pieces, start[at], start[at])
  }
}

// Whether a buffer could have these pieces in place of its own, with the others where they are.
pub spec fn could_have(
  frame: [List<Span>],
  buffer: Int,
  pieces: [Span],
  holes: Holes,
  layout: Layout,
) -> Bool {
  layout.could_use(buffer, pieces)
    and are_inside(pieces, holes.list())
    and every at, others in frame { at == buffer or share_nothing(pieces, others) }
}

pub spec fn is_in_best_place(
  frame: [List<Span>],
  buffer: Int,
  start: [List<Span>],
  holes: Holes,
  layout: Layout,
  goal: Goal,
) -> Bool {
  every pieces: List<Span> {
    not (could_have(frame, buffer, pieces, holes, layout)
      and goal.prefers(pieces, frame[buffer], start[buffer]))
  }
}

pub spec fn is_settled(
  frame: [List<Span>],
  start: [List<Span>],
  holes: Holes,
  layout: Layout,
  goal: Goal,
) -> Bool {
  every buffer in 0..frame.size { is_in_best_place(frame, buffer, start, holes, layout, goal) }
}

// The rest say the same of a ring.

pub spec fn is_in_frames(frames: [Frame], address: Int) -> Bool {
  any frame in frames { is_in_any(frame, address) }
}

// Whether no byte is in two frames.
pub spec fn share_no_byte(frames: [Frame]) -> Bool {
  every j in 0..frames.size {
    every i in 0..j {
      every address: Int {
        not (is_in_any(frames[i], address) and is_in_any(frames[j], address))
      }
    }
  }
}

pub spec fn Layout.holds_ring(self, frames: [Frame]) -> Bool {
  share_no_byte(frames) and every frame in frames { @holds(frame) }
}

pub spec fn is_ring_in_holes(frames: [Frame], holes: Holes) -> Bool {
  every frame in frames { is_in_holes(frame, holes) }
}

pub spec fn is_ring_no_worse(frames: [Frame], start: [Frame], goal: Goal) -> Bool {
  frames.size == start.size and every at, frame in frames { is_no_worse(frame, start[at], goal) }
}

// Whether one of a frame's buffers has a place that's worth moving to, in its own bytes and the
// free ones that the ring doesn't need.
pub spec fn has_better_place(
  frames: [Frame],
  at: Int,
  start: [Frame],
  holes: Holes,
  layout: Layout,
  goal: Goal,
) -> Bool {
  any buffer, own in frames[at] {
    any pieces: List<Span> {
      goal.prefers(pieces, own, start[at][buffer])
        and layout.could_use(buffer, pieces)
        and every address: Int {
          if has_address(pieces, address) {
            has_address(own, address)
              or (has_address(holes.list(), address) and not is_in_frames(frames, address))
          }
        }
    }
  }
}

pub spec fn is_ring_settled(
  frames: [Frame],
  start: [Frame],
  holes: Holes,
  layout: Layout,
  goal: Goal,
) -> Bool {
  every at in 0..frames.size { not has_better_place(frames, at, start, holes, layout, goal) }
}
