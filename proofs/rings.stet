// The terms and lemmas that the proofs about rings use.

part of dmabuf

spec fn joined(frames: [List<Buffer>]) -> [Buffer] { frames.flat_map(buffers => buffers) }

// Whether the buffers have just the ids from `first` up to `end`, in order.
spec fn are_numbered(buffers: [Buffer], first: Int, end: Int) -> Bool {
  first + buffers.size == end and every at, buffer in buffers { buffer.id == first + at }
}

spec fn are_made_of(buffers: [Buffer], size: Int, placements: [List<Span>]) -> Bool {
  buffers.size == placements.size
    and every at, buffer in buffers { buffer.size == size and buffer.pieces == placements[at] }
}

spec fn Region.could_carve(self, size: Int, placements: [List<Span>]) -> Bool {
  are_separate(placements) and every pieces in placements {
    @are_free(pieces) and total_size(pieces) == size and are_in_order(pieces)
  }
}

// Whether each buffer that `before` gave out is still in the same ring, or in none.
spec fn Region.has_same_rings(self, before: Region) -> Bool {
  every id: Int {
    id >= before.next_id or @ring_of.get(id) == before.ring_of.get(id)
  }
}

proof fn around_frame(frames: [List<Buffer>], at: Int) {
  require 0 <= at < frames.size
  claim joined(frames[..at + 1]) == joined(frames[..at]) + frames[at]
  claim joined(frames) == joined(frames[..at]) + frames[at] + joined(frames[at + 1..])
}

proof fn gains_add_up(a: Region, b: Region, c: Region, first: [Buffer], second: [Buffer]) {
  require b.has_gained(a, first), c.has_gained(b, second)
  claim c.has_gained(a, first + second)
}

proof fn losses_add_up(a: Region, b: Region, c: Region, first: [Buffer], second: [Buffer]) {
  require b.has_lost(a, first), c.has_lost(b, second)
  claim c.has_lost(a, first + second)
}

// What `turns.place` says of the holes and the combined limits, in terms of the region and the
// devices.
proof fn turns_are_requests(
  region: Region,
  scarce: Span,
  placed: [List<Span>],
  count: Int,
  size: Length,
  users: Users,
) {
  require placed.size <= count, are_separate(placed)
  require every pieces in placed {
    placement.is_placement(pieces, region.holes, size, users.limits)
  }

  require every at in 0..min(placed.size + 1, count) {
    every other: List<Span> {
      if turns.fits_beside(other, placed[..at], region.holes, size, users.limits) {
        at < placed.size and placement.is_as_good(placed[at], other, scarce)
      }
    }
  }

  claim region.gives_in_turn(scarce, placed, size, users)
  claim placed.size == count or region.runs_out_after(scarce, placed.size, size, users)

  placements_are_requests(region, size, users)
}

proof fn placements_are_requests(region: Region, size: Length, users: Users) {
  claim every other: List<Span> {
    region.could_give(other, [], size, users)
      == placement.is_placement(other, region.holes, size, users.limits)
  }
}

// What requests would get doesn't depend on the shape of the tree of holes.
proof fn same_turns(
  a: Region,
  b: Region,
  scarce: Span,
  placed: [List<Span>],
  size: Int,
  users: Users,
) {
  about a.is_unchanged(b), a.gives_in_turn(scarce, placed, size, users)
  claim if a.is_unchanged(b) and a.gives_in_turn(scarce, placed, size, users) {
    b.gives_in_turn(scarce, placed, size, users)
      and if a.runs_out_after(scarce, placed.size, size, users) {
        b.runs_out_after(scarce, placed.size, size, users)
      }
  }
}

proof fn same_room(
  a: Region,
  b: Region,
  scarce: Span,
  placed: [List<Span>],
  size: Int,
  users: Users,
) {
  about a.is_unchanged(b), a.leaves_no_better(scarce, placed, size, users)
  claim if a.is_unchanged(b) and a.leaves_no_better(scarce, placed, size, users) {
    b.leaves_no_better(scarce, placed, size, users)
  }
}

// What a frame could have beside all of the others, it could have had at its turn.
proof fn ring_is_shortest(region: Region, placed: [List<Span>], size: Int, users: Users) {
  about region.gives_as_ring(placed, size, users)
  claim if region.gives_as_ring(placed, size, users) {
    region.leaves_no_better(nowhere, placed, size, users)
  }
}

// What settling says of the holes before a ring is carved, in terms of the region afterward.
proof fn settled_is_well_placed(
  before: Region,
  after: Region,
  proposal: RingStaging,
  frames: [Frame],
  ring: Ring,
) {
  spec start = staging.placements_in(proposal.frames)
  spec layout = staging.layout_of(proposal.frames[0])

  require settling.is_ring_no_worse(frames, start, :accept(after.scarce))
  require settling.is_ring_settled(frames, start, before.holes, layout, :accept(after.scarce))
  require ring.frames.size == frames.size,
    every at, buffers in ring.frames { are_made_of(buffers, layout.size, frames[at]) }
  require every address: Int {
    if after.is_free(address) {
      before.is_free(address) and not settling.is_in_frames(frames, address)
    }
  }

  claim every number, frame in proposal.frames {
    every at, buffer in ring.frames[number] { after.has_placed_well(buffer, frame, at) }
  } by {
    prove buffer.pieces == frames[number][at] and start[number][at] == frame.placements[at]
    prove every pieces: List<Span> { frame.could_use(at, pieces) == layout.could_use(at, pieces) }
    prove not settling.has_better_place(
      frames,
      number,
      start,
      before.holes,
      layout,
      :accept(after.scarce),
    )
  }
}

// Two rings in a region have all of their buffers in common, or none.
proof fn whole_or_gone(before: Region, after: Region, released: Ring, other: Ring) {
  require before.has_ring(released), before.has_ring(other), after.next_id == before.next_id
  require every buffer: Buffer {
    after.has(buffer) == (before.has(buffer) and not released.all_buffers().has(buffer))
  }

  require every id: Int {
    released.ids.first <= id < released.ids.end or after.ring_of.get(id) == before.ring_of.get(id)
  }

  claim after.has_ring(other) or every buffer in other.all_buffers() { after.has_retired(buffer) }

  if other.ids != released.ids {
    prove every id in released.ids.first..released.ids.end {
      before.ring_of.get(id) == released.ids
    } by {
      prove released.all_buffers()[id - released.ids.first].id == id
    }
  }
}

proof fn ids_are_the_rings(region: Region, ring: Ring) {
  require region.has_ring(ring)
  claim every buffer: Buffer {
    if region.has(buffer) and ring.ids.first <= buffer.id < ring.ids.end {
      ring.all_buffers().has(buffer)
    }
  } by {
    prove region.has(ring.all_buffers()[buffer.id - ring.ids.first])
  }
}
