// Rings of frames, which are allocated and released as a whole.

part of dmabuf

pub type FrameCount = staging.FrameCount
pub type RingStaging = staging.RingStaging
pub type RingFallback = staging.Fallback<RingStaging>

// A ring's buffers have the ids from `first` up to `end`, which isn't included.
data Ids { first: Int, end: Int }

pub type Ring {
  ids: Ids,
  // Each frame's buffers.
  pub readonly frames: List<List<Buffer>>,
}

Ring is Equal

pub data RingRefusal {
  reason: Reason,
  // How many single requests in a row would have got a buffer. A ring that long can be shared.
  shared_count: Int,
  fallback: RingFallback,
}

RingRefusal is Shown {
  fn text(self) -> Text {
    "{@reason}; {@shared_count.with_noun("frame", "frames")} could be shared; {@fallback}"
  }
}

pub spec fn Region.is_in_ring(self, buffer: Buffer) -> Bool {
  @has(buffer) and @ring_of.has(buffer.id)
}

// Allocates the buffers that `count` calls of `allocate` would, if they'd all succeed. Otherwise it
// fails, nothing has changed, and the refusal may propose a staged ring. Only the search for that
// spends `max_staging_steps`.
pub fn Region.allocate_ring(
  edit self,
  count: FrameCount,
  size: Length,
  users: Users,
  max_staging_steps: Size = default_staging_steps,
) -> Ring fails RingRefusal {
  placed = turns.place(edit @holes, size, [users.limits], List.filled(count, 0))
  if placed.size == count { return @carve_ring(size, placed.map(pieces => [pieces])) }

  fallback = staging.propose_ring(edit @holes, count, size, users.devices, max_staging_steps)
  fail RingRefusal { reason: @reason(size, users.limits), shared_count: placed.size, fallback }
}

// Allocates all of a proposal's buffers, or none of them. A buffer has the pieces that were
// proposed, unless a release has made room for fewer.
pub fn Region.accept_ring(edit self, proposal: RingStaging) -> Ring fails OutOfDate {
  if not proposal.frames.all(frame => @has_room_for(frame)) { fail OutOfDate {} }

  plan = staging.shortened_ring(proposal, edit @holes)
  @carve_ring(plan.frames[0].size, plan.frames.map(frame => frame.placements))
}

fn Region.carve_ring(edit self, size: Length, placements: [List<List<Span>>]) -> Ring {
  first = @next_id
  var frames = List<List<Buffer>>()
  for frame in placements { frames.push(@carve_all(size, frame)) }

  ids = Ids { first, end: @next_id }
  for id in ids.first..ids.end { @ring_of[id] = ids }
  Ring { ids, frames }
}

// Whether the ring came from this region, and hasn't been released. Like `has`, this can mistake
// one from another region that has the same span, but never for just part of a ring.
pub fn Region.has_ring(self, ring: Ring) -> Bool {
  ring.frames.all(buffers => {
    buffers.all(buffer => @has(buffer) and @ring_of.get(buffer.id) == ring.ids)
  })
}

// Frees all of a ring's buffers.
pub fn Region.release_ring(edit self, ring: Ring) fails NotAllocated {
  if not @has_ring(ring) { fail NotAllocated {} }
  for buffers in ring.frames {
    for buffer in buffers {
      _ = @ring_of.swap_remove(buffer.id)
      @free(buffer)
    }
  }
}
