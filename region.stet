// A region's records, what always holds of them, and the few functions that change them.

part of dmabuf

// A region's record of which bytes are in use. It's kept apart from those bytes, so no device can
// damage it. It's unique, since a copy would hand out the same bytes again.
pub unique type Region {
  pub readonly span: Span,
  pub readonly scarce: Span,  // The part that buffers keep out of when they can. It may be empty.
  pub readonly number: Int,   // It tells this region's buffers from those of another with its span.
  holes: Holes,
  live: Map<Int, List<Span>>,  // The pieces of each buffer that hasn't been released, by its id.
  ring_of: Map<Int, Ids>,  // For each of those that's in a ring, the ids of that ring's buffers.
  next_id: Int,
}
  // The holes are just the free bytes, so none is lost.
  claim every address: Int { has_address(@holes.list(), address) == @is_free(address) }

  // No byte is in two buffers, or outside the region.
  claim every id, pieces in @live {
    every other_id, others in @live { id == other_id or share_nothing(pieces, others) }
  }

  claim every id, pieces in @live {
    id < @next_id and every address: Int {
      if has_address(pieces, address) { @span.has(address) }
    }
  }

  claim every id, _ in @ring_of { id < @next_id }

  // The range and the number last for the region's life.
  claim every pub method {
    @scarce == (old self).scarce and @number == (old self).number
  }

  // A released buffer never comes back, so it can't stand for the one that takes its place.
  claim every pub method {
    every buffer: Buffer {
      if (old self).has_retired(buffer) { @has_retired(buffer) }
    }
  }

  // A buffer never joins or leaves a ring, so one that came alone can always be released alone.
  claim every pub method {
    every buffer: Buffer {
      if (old self).has(buffer) and @has(buffer) {
        @is_in_ring(buffer) == (old self).is_in_ring(buffer)
      }
    }
  }

  // A ring is whole or gone, whatever is called and however it ends.
  claim every pub method {
    every ring: Ring {
      if (old self).has_ring(ring) {
        @has_ring(ring) or every buffer in ring.all_buffers() { @has_retired(buffer) }
      }
    }
  }

// What a region knows its own buffers by.
data Identity { span: Span, number: Int }

fn Region.identity(self) -> Identity { Identity { span: @span, number: @number } }

// A ring's buffers have the ids from `first` up to `end`, which isn't included.
data Ids { first: Int, end: Int }

fn Region.has_room_for(self, proposal: Staging) -> Bool {
  claim result == every pieces in proposal.placements { @are_free(pieces) }

  proposal.placements.all(pieces => pieces.all(piece => @holes.covers(piece)))
}

fn Region.carve(edit self, size: Length, take pieces: List<Span>) -> Buffer {
  proved require @are_free(pieces) and total_size(pieces) == size and are_in_order(pieces)
  claim result.size == size and result.pieces == pieces and @has_gained(old self, [result])
  claim result.id == old @next_id
    and @next_id == result.id + 1
    and identical(@ring_of, old @ring_of)

  @holes.remove_all(pieces)
  id = @next_id
  @next_id = id.checked_add(1) else out_of_ids()
  @live[id] = pieces
  Buffer { region: @identity(), id, size, pieces }
}

fn Region.carve_all(edit self, size: Length, placements: [List<Span>]) -> List<Buffer> {
  proved require @could_carve(size, placements)
  claim @has_gained(old self, result) and are_made_of(result, size, placements)
  claim are_numbered(result, old @next_id, @next_id) and identical(@ring_of, old @ring_of)

  var buffers = List<Buffer>()
  for at, pieces in placements {
    invariant @has_gained(old self, buffers) and buffers.size == at

    buffers.push(@carve(size, pieces))
  }

  buffers
}

fn Region.carve_ring(
  edit self,
  size: Length,
  placements: [Frame],
  take buffer_of_device: List<Int>,
) -> Ring {
  proved require placements.size >= 1 and share_no_byte(placements)
  proved require every frame in placements {
    frame.size >= 1
      and @could_carve(size, frame)
      and every index in buffer_of_device { 0 <= index < frame.size }
  }

  claim @has_ring(result)
    and @has_gained(old self, result.all_buffers())
    and @has_same_rings(old self)
  claim result.buffer_of_device == old buffer_of_device and result.frames.size == placements.size
  claim every at, buffers in result.frames { are_made_of(buffers, size, placements[at]) }
  claim @free_bytes() == (old self).free_bytes() - placements.sum(frame => frame.size * size)
  claim every address: Int {
    if @is_free(address) {
      every frame in placements { not is_in_any(frame, address) }
    }
  }

  first = @next_id
  var frames = List<List<Buffer>>()
  for at, frame in placements {
    invariant @has_gained(old self, joined(frames)) and frames.size == at
    invariant are_numbered(joined(frames), first, @next_id) and identical(@ring_of, old @ring_of)
    invariant every i, buffers in frames { are_made_of(buffers, size, placements[i]) }
    invariant every i in at..placements.size { @could_carve(size, placements[i]) }
    invariant @free_bytes()
      == (old self).free_bytes() - placements[..at].sum(done => done.size * size)

    spec before = self
    buffers = @carve_all(size, frame)
    proof gains_add_up(old self, before, self, joined(frames), buffers)
    frames.push(buffers)
  }

  ids = Ids { first, end: @next_id }
  for id in ids.first..ids.end {
    invariant every other: Int {
      @ring_of.get(other) == if first <= other < id { some(ids) } else { (old @ring_of).get(other) }
    }

    @ring_of[id] = ids
  }

  Ring { ids, frames, buffer_of_device }
}

fn out_of_ids() -> never { panic("a region has given out 2^63 buffers") }

fn Region.free(edit self, buffer: Buffer) {
  proved require @has(buffer)
  claim @has_lost(old self, [buffer]) and identical(@ring_of, old @ring_of)

  _ = @live.swap_remove(buffer.id)
  @holes.add_all(buffer.pieces)
}

fn Region.free_all(edit self, buffers: [Buffer]) {
  proved require every at, buffer in buffers { @has(buffer) and buffer.id == buffers[0].id + at }
  claim @has_lost(old self, buffers) and identical(@ring_of, old @ring_of)

  for at, buffer in buffers {
    invariant @has_lost(old self, buffers[..at]) and identical(@ring_of, old @ring_of)

    @free(buffer)
  }
}
