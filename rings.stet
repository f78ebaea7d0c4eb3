// Rings of frames, which are allocated and released as a whole.

part of dmabuf

pub type FrameCount = staging.FrameCount
pub type FrameNumber = Int where it >= 0
pub type RingStaging = staging.RingStaging
pub type RingFallback = staging.Fallback<RingStaging>

// A ring's buffers have the ids from `first` up to `end`, which isn't included.
data Ids { first: Int, end: Int }

pub type Ring {
  ids: Ids,
  // Each frame's buffers. A shared ring has one for each frame, and a staged ring has several.
  pub readonly frames: List<List<Buffer>>,
  // The index of each device's buffer among a frame's.
  pub readonly buffer_of_device: List<Int>,
}

Ring is Equal

// A frame's buffers. Frame numbers wrap round the ring.
pub fn Ring.buffers(self, frame: FrameNumber) -> [Buffer] { @frames[frame % @frames.size] }

// A frame's buffer for the device at `position` in the list that the ring was asked for with.
pub fn Ring.buffer(self, frame: FrameNumber, position: Int) -> read Buffer {
  require 0 <= position < @buffer_of_device.size

  @buffers(frame)[@buffer_of_device[position]]
}

pub data RingRefusal {
  reason: Reason,
  // How many single requests in a row would have got a buffer. A ring that long can be shared.
  shared_count: Int,
  fallback: RingFallback,
}

RingRefusal is Shown {
  fn text(self) -> Text {
    "{@reason}; {@shared_count.with_noun("frame", "frames")} could be shared; {@fallback}"
  }
}

pub spec fn Region.is_in_ring(self, buffer: Buffer) -> Bool {
  @has(buffer) and @ring_of.has(buffer.id)
}

// Allocates the buffers that `count` calls of `allocate` would, if they'd all succeed. Otherwise it
// fails, nothing has changed, and the refusal may propose a staged ring. Only the search for that
// spends `max_staging_steps`.
pub fn Region.allocate_ring(
  edit self,
  count: FrameCount,
  size: Length,
  users: Users,
  max_staging_steps: Size = default_staging_steps,
) -> Ring fails RingRefusal {
  placed = turns.place(edit @holes, size, [users.limits], List.filled(count, 0))
  if placed.size == count {
    return @carve_ring(size, placed.map(pieces => [pieces]), List.filled(users.devices.size, 0))
  }

  fallback = staging.propose_ring(edit @holes, count, size, users.devices, max_staging_steps)
  fail RingRefusal { reason: @reason(size, users.limits), shared_count: placed.size, fallback }
}

// Allocates all of a proposal's buffers, or none of them. A buffer has the pieces that were
// proposed, unless a release has made room for fewer.
pub fn Region.accept_ring(edit self, proposal: RingStaging) -> Ring fails OutOfDate {
  if not proposal.frames.all(frame => @has_room_for(frame)) { fail OutOfDate {} }

  plan = staging.shortened_ring(proposal, edit @holes)
  first = plan.frames[0]
  @carve_ring(first.size, plan.frames.map(frame => frame.placements), first.buffer_of_device)
}

fn Region.carve_ring(
  edit self,
  size: Length,
  placements: [List<List<Span>>],
  take buffer_of_device: List<Int>,
) -> Ring {
  first = @next_id
  var frames = List<List<Buffer>>()
  for frame in placements { frames.push(@carve_all(size, frame)) }

  ids = Ids { first, end: @next_id }
  for id in ids.first..ids.end { @ring_of[id] = ids }
  Ring { ids, frames, buffer_of_device }
}

// Whether the ring came from this region, and hasn't been released. Like `has`, this can mistake
// one from another region that has the same span, but never for just part of a ring.
pub fn Region.has_ring(self, ring: Ring) -> Bool {
  ring.frames.all(buffers => {
    buffers.all(buffer => @has(buffer) and @ring_of.get(buffer.id) == ring.ids)
  })
}

// Frees all of a ring's buffers.
pub fn Region.release_ring(edit self, ring: Ring) fails NotAllocated {
  if not @has_ring(ring) { fail NotAllocated {} }
  for buffers in ring.frames {
    for buffer in buffers {
      _ = @ring_of.swap_remove(buffer.id)
      @free(buffer)
    }
  }
}

// Hands a frame from the device at `position` to the next one, which copies it if their buffers
// differ. Returns how many bytes it copied.
pub fn Region.hand_over(
  self,
  edit memory: [u8],
  ring: Ring,
  frame: FrameNumber,
  position: Int,
) -> Int fails NotAllocated {
  require memory.size == @span.size(), 0 <= position < ring.buffer_of_device.size - 1

  // A ring is whole or gone, so these buffers stand for the rest.
  source = ring.buffer(frame, position)
  target = ring.buffer(frame, position + 1)
  if not @has(source) { fail NotAllocated {} }
  if source.id == target.id { return 0 }

  @copy_frame(edit memory, source, target)
  source.size
}
