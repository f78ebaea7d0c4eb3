// The terms that the public calls' claims are stated in, and what follows from those claims. A
// caller's own claims can use them too.

part of dmabuf

// Whether a buffer's turn has passed, and the region doesn't have it.
pub spec fn Region.has_retired(self, buffer: Buffer) -> Bool {
  buffer.id < @next_id and not @has(buffer)
}

// Whether an address is in the region, and in no buffer that has yet to be released.
pub spec fn Region.is_free(self, address: Int) -> Bool {
  @span.has(address) and every _, pieces in @live { not has_address(pieces, address) }
}

pub spec fn Region.are_free(self, pieces: [Span]) -> Bool {
  every address: Int {
    if has_address(pieces, address) { @is_free(address) }
  }
}

// Whether `pieces` would be free if the buffer were released.
pub spec fn Region.could_move(self, buffer: Buffer, pieces: [Span]) -> Bool {
  every address: Int {
    if has_address(pieces, address) { @is_free(address) or has_address(buffer.pieces, address) }
  }
}

// Whether `pieces` keep out of the scarce range, if `other` shows that as many pieces can.
pub spec fn Region.spares_as_well(self, pieces: [Span], other: [Span]) -> Bool {
  if other.size <= pieces.size and keep_out(other, @scarce) { keep_out(pieces, @scarce) }
}

// Whether the buffer that was accepted for a proposal's index `at` couldn't have fewer pieces, from
// its own bytes and those that are still free. If it has moved, it keeps out of the scarce range if
// it can.
pub spec fn Region.has_placed_well(self, buffer: Buffer, proposal: Staging, at: Int) -> Bool {
  every pieces: List<Span> {
    if proposal.could_use(at, pieces) and @could_move(buffer, pieces) {
      buffer.pieces.size <= pieces.size
        and (buffer.pieces == proposal.placements[at] or @spares_as_well(buffer.pieces, pieces))
    }
  }
}

// Whether one of a proposal's buffers could have fewer pieces, beside the others.
pub spec fn Region.could_shorten(self, proposal: Staging) -> Bool {
  not staging.is_best(proposal, @holes, :shorten)
}

// Whether none of a proposal's buffers could have fewer pieces, beside the others, or leave the
// scarce range with as many.
pub spec fn Region.is_sparing(self, proposal: Staging) -> Bool {
  // So `accept` gives just the pieces that were proposed.
  claim if result { not @could_shorten(proposal) }

  staging.is_best(proposal, @holes, :spare(@scarce))
}

// Whether this is the region `before` with `buffers` added, in bytes that were free there.
pub spec fn Region.has_gained(self, before: Region, buffers: [Buffer]) -> Bool {
  @identity() == before.identity()
    and @next_id >= before.next_id
    and (every buffer in buffers {
      buffer.id >= before.next_id and before.are_free(buffer.pieces)
    })
    and (every buffer: Buffer { @has(buffer) == (before.has(buffer) or buffers.has(buffer)) })
    and @free_bytes() == before.free_bytes() - buffers.sum(buffer => buffer.size)
    and every address: Int {
      @is_free(address)
        == (before.is_free(address)
          and every buffer in buffers { not has_address(buffer.pieces, address) })
    }
}

// Whether this is the region `before` without `buffers`, and just their bytes have become free.
pub spec fn Region.has_lost(self, before: Region, buffers: [Buffer]) -> Bool {
  @identity() == before.identity()
    and @next_id == before.next_id
    and (every buffer: Buffer {
      @has(buffer) == (before.has(buffer) and not buffers.has(buffer))
    })
    and @free_bytes() == before.free_bytes() + buffers.sum(buffer => buffer.size)
    and every address: Int {
      @is_free(address)
        == (before.is_free(address)
          or any buffer in buffers { has_address(buffer.pieces, address) })
    }
}

// Whether nothing has changed, except perhaps how the tree of free bytes is arranged or indexed.
pub spec fn Region.is_unchanged(self, before: Region) -> Bool {
  @identity() == before.identity()
    and identical(@live, before.live)
    and identical(@ring_of, before.ring_of)
    and @next_id == before.next_id
    and @free_bytes() == before.free_bytes()
}

// Whatever calls have been made, nothing that's written to one buffer can land in another, or
// outside the region.
pub proof fn buffers_never_overlap(region: Region, a: Buffer, b: Buffer) {
  claim if region.has(a) and region.has(b) and a != b {
    every ours in a.pieces {
      every theirs in b.pieces { ours.end <= theirs.start or theirs.end <= ours.start }
    }
  } by {
    prove every ours in a.pieces {
      every theirs in b.pieces {
        not (has_address(a.pieces, max(ours.start, theirs.start))
          and has_address(b.pieces, max(ours.start, theirs.start)))
      }
    }
  }

  claim if region.has(a) {
    every piece in a.pieces {
      region.span.start <= piece.start and piece.end <= region.span.end
    }
  } by {
    prove every piece in a.pieces {
      has_address(a.pieces, piece.start) and has_address(a.pieces, piece.end - 1)
    }
  }
}

// Each call that frees, reads or writes claims to fail on a buffer that the region doesn't have. So
// a buffer is of no use in a region with another span or number than the one that gave it out.
pub proof fn buffers_have_one_home(a: Region, b: Region, buffer: Buffer) {
  claim if a.has(buffer) and b.has(buffer) { a.span == b.span and a.number == b.number }
}

// Whether no byte has changed outside `pieces`.
pub spec fn Region.differs_only_in(self, memory: [u8], before: [u8], pieces: [Span]) -> Bool {
  memory.size == before.size and every at in 0..memory.size {
    has_address(pieces, @span.start + at) or memory[at] == before[at]
  }
}
