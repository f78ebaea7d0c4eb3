// Rings of frames, which are allocated and released as a whole.

part of dmabuf

pub type FrameCount = staging.FrameCount
pub type FrameNumber = Int where it >= 0
pub type RingStaging = staging.RingStaging
pub type RingFallback = staging.Fallback<RingStaging>

pub type Ring {
  ids: Ids,
  // Each frame's buffers. A shared ring has one for each frame, and a staged ring has several.
  pub readonly frames: List<List<Buffer>>,
  // The index of each device's buffer among a frame's.
  pub readonly buffer_of_device: List<Int>,
}
  claim @frames.size >= 1 and every buffers in @frames {
    buffers.size >= 1 and every buffer in buffers { buffer.size == buffers[0].size }
  }

  claim every buffers in @frames {
    every index in @buffer_of_device { 0 <= index < buffers.size }
  }

  claim are_numbered(@all_buffers(), @ids.first, @ids.end)

Ring is Equal

// A frame's buffers. Frame numbers wrap round the ring.
pub fn Ring.buffers(self, frame: FrameNumber) -> [Buffer] {
  claim never panics

  @frames[frame % @frames.size]
}

// A frame's buffer for the device at `position` in the list that the ring was asked for with.
pub fn Ring.buffer(self, frame: FrameNumber, position: Int) -> read Buffer {
  require 0 <= position < @buffer_of_device.size
  claim never panics

  @buffers(frame)[@buffer_of_device[position]]
}

// Allocates the buffers that `count` calls of `allocate` would, if they'd all succeed, or else
// those that they would with nothing marked as scarce. If neither would do, it still shares a ring
// whose frames could lie one after another. Otherwise it fails, nothing has changed, and the
// refusal may propose a staged ring. Only the search for that spends `max_staging_steps`.
pub fn Region.allocate_ring(
  edit self,
  count: FrameCount,
  size: Length,
  users: Users,
  max_staging_steps: Size = default_staging_steps,
) -> Ring fails RingRefusal {
  claim never panics except [out_of_ids, "deep recursion"]
  claim terminates
  claim if fails {
    @is_unchanged(old self)
  } else {
    @has_ring(result) and @has_gained(old self, result.all_buffers())
  }

  claim if succeeds {
    result.suits(count, size, users.devices)
      and every buffers in result.frames { buffers.size == 1 }
  }

  // The buffers are placed by a ring's rules, and however that went, each has as few pieces as the
  // others leave room for.
  claim if succeeds {
    spec given = result.frames.map(buffers => buffers[0].pieces)
    (old self).gives_as_ring(given, size, users)
      and (old self).leaves_no_better(nowhere, given, size, users)
  }

  // It's refused only if fewer requests in a row would leave no room for the next, both with the
  // range marked and without. It counts the longer of those runs, or more frames that really fit.
  claim if fails refusal {
    refusal.shared_count < count and any marked in 0..count {
      any unmarked in 0..count {
        refusal.shared_count >= max(marked, unmarked)
          and (old self).runs_out_after(@scarce, marked, size, users)
          and (old self).runs_out_after(nowhere, unmarked, size, users)
          and (refusal.shared_count == max(marked, unmarked) or any frames: List<List<Span>> {
            frames.size == refusal.shared_count and (old self).could_stack(frames, size, users)
          })
      }
    }
  }

  // It's never refused if its frames could lie one after another, and a refusal counts any that
  // can.
  claim every frames: List<List<Span>> {
    if fails refusal and (old self).could_stack(frames, size, users) {
      frames.size <= refusal.shared_count < count
    }
  }

  // A proposal is for this request, and can be accepted as it stands.
  claim if fails refusal and refusal.fallback is :staging(proposal) {
    proposal.frames.size == count
      and (every frame in proposal.frames { frame.size == size and frame.devices == users.devices })
      and @could_accept(proposal)
      and @is_sparing_ring(proposal)
  }

  placed = @place_shared(count, size, users)
  if placed.size == count { return @carve_shared(size, placed, users) }

  fallback =
    proposing.propose_ring(edit @holes, @scarce, count, size, users.devices, max_staging_steps)
  proof holes.like_holes_have_one_size(@holes, (old self).holes)
  fail RingRefusal { reason: @reason(size, users.limits), shared_count: placed.size, fallback }
}

// Allocates all of a proposal's buffers, or none of them. A buffer has the pieces that were
// proposed, unless a release has made room for fewer.
pub fn Region.accept_ring(edit self, proposal: RingStaging) -> Ring fails OutOfDate {
  claim never panics except [out_of_ids, "deep recursion"]
  claim terminates
  claim succeeds == (old self).could_accept(proposal)
  claim if fails {
    identical(self, old self)
  } else {
    @has_ring(result) and @has_gained(old self, result.all_buffers())
  }

  claim if succeeds {
    result.suits(proposal.frames.size, proposal.frames[0].size, proposal.frames[0].devices)
      and result.buffer_of_device == proposal.frames[0].buffer_of_device
  }

  claim if succeeds {
    @free_bytes()
      == (old self).free_bytes() - proposal.frames.sum(frame => frame.placements.size * frame.size)
  }

  claim if succeeds {
    every number, frame in proposal.frames {
      result.frames[number].size == frame.placements.size
        and every at, buffer in result.frames[number] {
          buffer.pieces == frame.placements[at]
            or ((old self).could_shorten_ring(proposal)
              and buffer.pieces.size < frame.placements[at].size)
        }
    }
  }

  // No buffer could have fewer pieces, from its own bytes and those that are still free. And one
  // that has moved keeps out of the scarce range if it can.
  claim if succeeds {
    every number, frame in proposal.frames {
      every at, buffer in result.frames[number] { @has_placed_well(buffer, frame, at) }
    }
  }

  if not proposal.frames.all(frame => @has_room_for(frame)) { fail OutOfDate {} }

  frames = staging.settled_ring(proposal, edit @holes, :accept(@scarce))
  proof holes.like_holes_have_one_size(@holes, (old self).holes)
  first = proposal.frames[0]
  spec before = self
  ring = @carve_ring(first.size, frames, first.buffer_of_device)
  proof settled_is_well_placed(before, self, proposal, frames, ring)
  ring
}

// Whether the ring came from this region, and hasn't been released. Like `has`, this can mistake
// one from another region that has the same span and number, but never for just part of a ring.
pub fn Region.has_ring(self, ring: Ring) -> Bool {
  claim result
    == every buffer in ring.all_buffers() { @has(buffer) and @ring_of.get(buffer.id) == ring.ids }

  ring.frames.all(buffers => {
    buffers.all(buffer => @has(buffer) and @ring_of.get(buffer.id) == ring.ids)
  })
}

// Frees all of a ring's buffers.
pub fn Region.release_ring(edit self, ring: Ring) fails NotAllocated {
  claim never panics except ["deep recursion"]
  claim terminates
  claim fails == not (old self).has_ring(ring)
  claim if fails {
    identical(self, old self)
  } else {
    @has_lost(old self, ring.all_buffers()) and not @has_ring(ring)
  }

  if not @has_ring(ring) { fail NotAllocated {} }
  for at, buffers in ring.frames {
    invariant @has_lost(old self, joined(ring.frames[..at])) and identical(@ring_of, old @ring_of)

    proof around_frame(ring.frames, at)
    spec before = self
    @free_all(buffers)
    proof losses_add_up(old self, before, self, joined(ring.frames[..at]), buffers)
  }

  for id in ring.ids.first..ring.ids.end {
    invariant every other: Int {
      ring.ids.first <= other < id or @ring_of.get(other) == (old @ring_of).get(other)
    }

    _ = @ring_of.swap_remove(id)
  }

  prove @has_lost(old self, ring.all_buffers())
  prove not @has(ring.all_buffers()[0])
  proof ids_are_the_rings(old self, ring)
  prove every buffer: Buffer {
    if @has(buffer) { @ring_of.get(buffer.id) == (old @ring_of).get(buffer.id) }
  }

  prove every other: Ring {
    if (old self).has_ring(other) {
      @has_ring(other) or every buffer in other.all_buffers() { @has_retired(buffer) }
    }
  } by {
    whole_or_gone(old self, self, ring, other)
  }
}
