// The terms that the claims about rings are stated in, and what follows from those claims.

part of dmabuf

pub spec fn Ring.all_buffers(self) -> [Buffer] { joined(@frames) }

// Whether the ring has `count` frames, and in each of them every device has a buffer that it can
// take, of exactly `size` bytes.
pub spec fn Ring.suits(self, count: Int, size: Int, devices: [Device]) -> Bool {
  @frames.size == count and @buffer_of_device.size == devices.size and every buffers in @frames {
    (every buffer in buffers { buffer.size == size and total_size(buffer.pieces) == size })
      and every at, device in devices { device.can_take(buffers[@buffer_of_device[at]].pieces) }
  }
}

pub spec fn Region.is_in_ring(self, buffer: Buffer) -> Bool {
  @has(buffer) and @ring_of.has(buffer.id)
}

// Whether a request could have these pieces, once those in `taken` have been given out.
pub spec fn Region.could_give(
  self,
  pieces: [Span],
  taken: [List<Span>],
  size: Int,
  users: Users,
) -> Bool {
  total_size(pieces) == size
    and are_in_order(pieces)
    and @are_free(pieces)
    and (every device in users.devices { device.can_take(pieces) })
    and every earlier in taken { share_nothing(pieces, earlier) }
}

// Whether each of these is what `allocate` promises after the earlier ones, if `scarce` is
// marked: as few pieces as can be, then out of that range, and then the lowest single piece.
pub spec fn Region.gives_in_turn(
  self,
  scarce: Span,
  placed: [List<Span>],
  size: Int,
  users: Users,
) -> Bool {
  every at, pieces in placed {
    @could_give(pieces, placed[..at], size, users) and every other: List<Span> {
      if @could_give(other, placed[..at], size, users) {
        placement.is_as_good(pieces, other, scarce)
      }
    }
  }
}

// Whether `count` requests in a row could leave no room for the next, if `scarce` is marked.
pub spec fn Region.runs_out_after(self, scarce: Span, count: Int, size: Int, users: Users) -> Bool {
  any placed: List<List<Span>> {
    placed.size == count
      and @gives_in_turn(scarce, placed, size, users)
      and every pieces: List<Span> { not @could_give(pieces, placed, size, users) }
  }
}

// Whether these frames could lie one after another in the free memory, each wholly below the next.
pub spec fn Region.could_stack(self, frames: [List<Span>], size: Int, users: Users) -> Bool {
  spans.are_stacked(frames) and every pieces in frames { @could_give(pieces, [], size, users) }
}

// Whether none of these could have fewer pieces beside the others, or leave `scarce` with as many.
pub spec fn Region.leaves_no_better(
  self,
  scarce: Span,
  placed: [List<Span>],
  size: Int,
  users: Users,
) -> Bool {
  every at, pieces in placed {
    every other: List<Span> {
      if @could_give(other, [], size, users)
          and (every i, others in placed { i == at or share_nothing(other, others) }) {
        pieces.size <= other.size
          and if pieces.size == other.size and keep_out(other, scarce) { keep_out(pieces, scarce) }
      }
    }
  }
}

// Whether these are what a shared ring is promised. It ignores the scarce range only if requests
// that heed it would fall short. If they would without it too, its frames may be anywhere, but each
// has the best place that the others leave it.
pub spec fn Region.gives_as_ring(self, placed: [List<Span>], size: Int, users: Users) -> Bool {
  @gives_in_turn(@scarce, placed, size, users)
    or ((any fewer in 0..placed.size { @runs_out_after(@scarce, fewer, size, users) })
      and (@gives_in_turn(nowhere, placed, size, users)
        or ((any fewer in 0..placed.size { @runs_out_after(nowhere, fewer, size, users) })
          and @leaves_no_better(@scarce, placed, size, users))))
}

// Whether a plan's memory is all free.
pub spec fn Region.could_accept(self, proposal: RingStaging) -> Bool {
  every frame in proposal.frames {
    every pieces in frame.placements { @are_free(pieces) }
  }
}

// Whether one of a proposal's buffers could have fewer pieces, beside the others.
pub spec fn Region.could_shorten_ring(self, proposal: RingStaging) -> Bool {
  not staging.is_best_ring(proposal, @holes, :shorten)
}

// Whether none of a proposal's buffers could have fewer pieces, beside the others, or leave the
// scarce range with as many.
pub spec fn Region.is_sparing_ring(self, proposal: RingStaging) -> Bool {
  // So `accept_ring` gives just the pieces that were proposed.
  claim if result { not @could_shorten_ring(proposal) }

  staging.is_best_ring(proposal, @holes, :spare(@scarce))
}

// A region with another span or number has none of a ring, so it won't release it or hand it over.
pub proof fn rings_have_one_home(a: Region, b: Region, ring: Ring) {
  claim if a.has_ring(ring) and (a.span != b.span or a.number != b.number) {
    not b.has_ring(ring) and every buffer in ring.all_buffers() { not b.has(buffer) }
  }
}
