// The terms and lemmas that the proofs in settling.stet use.

part of settling

spec fn ring_cost(frames: [Frame], scarce: Span) -> Int {
  claim result >= 0

  frames.sum(frame => frame_cost(frame, scarce))
}

// Whether no byte is in the frames twice.
spec fn could_lie_together(frames: [Frame]) -> Bool {
  share_no_byte(frames) and every frame in frames {
    are_separate(frame) and every pieces in frame { are_in_order(pieces) }
  }
}

// Whether no frame has a byte that's in the holes.
spec fn are_out_of(frames: [Frame], holes: Holes) -> Bool {
  every address: Int {
    not (is_in_frames(frames, address) and has_address(holes.list(), address))
  }
}

// What holds of a ring between one frame's turn and the next's.
spec fn is_settling(
  frames: [Frame],
  start: [Frame],
  holes: Holes,
  layout: Layout,
  goal: Goal,
) -> Bool {
  layout.holds_ring(frames) and are_out_of(frames, holes) and is_ring_no_worse(frames, start, goal)
}

// Whether some frames and holes have the same bytes between them as others.
spec fn have_same_bytes(
  frames: [Frame],
  holes: Holes,
  other_frames: [Frame],
  other_holes: Holes,
) -> Bool {
  every address: Int {
    (is_in_frames(frames, address) or has_address(holes.list(), address))
      == (is_in_frames(other_frames, address) or has_address(other_holes.list(), address))
  }
}

// It makes no difference whether the holes include the frames' own bytes.
proof fn settled_either_way(
  frames: [Frame],
  start: [Frame],
  without: Holes,
  including: Holes,
  layout: Layout,
  goal: Goal,
) {
  require is_ring_no_worse(frames, start, goal), have_same_bytes(frames, without, [], including)
  claim is_ring_settled(frames, start, without, layout, goal)
    == is_ring_settled(frames, start, including, layout, goal)
}
