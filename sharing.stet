// Finds places for a ring whose devices all share each frame's buffer.

part of dmabuf

// Tries the three ways to share a ring, in order. Returns the first that fits all of its frames, or
// else the one that fits the most.
fn Region.place_shared(
  edit self,
  count: FrameCount,
  size: Length,
  users: Users,
) -> List<List<Span>> {
  claim if result.size == count { (old self).gives_as_ring(result, size, users) }

  var placed = @place_in_turn(@scarce, count, size, users)

  // Keeping out may leave gaps that are too small for the later frames.
  if placed.size < count and @scarce != nowhere {
    placed = longer(placed, @place_in_turn(nowhere, count, size, users))
  }

  if placed.size < count { placed = longer(placed, @place_stacked(count, size, users)) }
  placed
}

fn longer(take first: List<List<Span>>, take second: List<List<Span>>) -> List<List<Span>> {
  if second.size > first.size { second } else { first }
}

// Returns what up to `count` requests in a row would get if `scarce` were marked.
fn Region.place_in_turn(
  edit self,
  scarce: Span,
  count: FrameCount,
  size: Length,
  users: Users,
) -> List<List<Span>> {
  claim @is_unchanged(old self) and @holes.is_like((old self).holes)
  claim result.size <= count and (old self).gives_in_turn(scarce, result, size, users)
  claim result.size == count or (old self).runs_out_after(scarce, result.size, size, users)

  placed = turns.place(edit @holes, scarce, size, [users.limits], List.filled(count, 0))
  proof holes.like_holes_have_one_size(@holes, (old self).holes)
  proof turns_are_requests(old self, scarce, placed, count, size, users)
  placed
}

// Returns as many frames as could lie one after another, up to `count`. If that's all of them, each
// has then been moved to its best place beside the others.
fn Region.place_stacked(
  edit self,
  count: FrameCount,
  size: Length,
  users: Users,
) -> List<List<Span>> {
  claim @is_unchanged(old self) and @holes.is_like((old self).holes)
  claim result.size <= count and are_separate(result)
  claim every pieces in result { (old self).could_give(pieces, [], size, users) }
  claim if result.size == count {
    (old self).leaves_no_better(@scarce, result, size, users)
  } else {
    (old self).could_stack(result, size, users) and every frames: List<List<Span>> {
      if (old self).could_stack(frames, size, users) { frames.size <= result.size }
    }
  }

  proof placements_are_requests(self, size, users)
  var frames = stacking.stack(edit @holes, count, size, users.limits)
  if frames.size == count {
    layout = Layout { size, sharing: :shared(users) }
    start = as_frames(frames)
    settled = settling.settled_frames(start, edit @holes, layout, :spare(@scarce), :up_and_down)
    frames = settled.map(frame => frame[0])
  }

  proof holes.like_holes_have_one_size(@holes, (old self).holes)
  frames
}

// Allocates a ring in which every device has each frame's one buffer.
fn Region.carve_shared(
  edit self,
  size: Length,
  take placed: List<List<Span>>,
  users: Users,
) -> Ring {
  proved require placed.size >= 1 and @could_carve(size, placed)
  claim result.frames.map(buffers => buffers[0].pieces) == old placed

  @carve_ring(size, as_frames(placed), List.filled(users.devices.size, 0))
}

// Gives each buffer a frame of its own.
fn as_frames(take placed: List<List<Span>>) -> List<Frame> {
  claim result.size == (old placed).size
  claim every at, frame in result { frame.size == 1 and frame[0] == (old placed)[at] }

  var frames = List<Frame>()
  frames.reserve(placed.size)
  for pieces in take placed { frames.push([pieces]) }
  frames
}
