// Allocates buffers that several devices can all reach.
//
// This file has the calls for single buffers and staging copies. Those for rings are in rings.stet,
// and those that read and write a frame's bytes are in frames.stet.

pub module

part rings, frames, refusals, region, sharing, terms, ring_terms, proofs/rings

import ./devices
import ./holes { Holes }
import ./placement
import ./proposing
import ./settling { Frame, Layout, share_no_byte }
import ./spans {
  are_in_order, are_separate, has_address, is_in_any, keep_out, nowhere, share_nothing, total_size,
}
import ./stacking
import ./staging
import ./turns

pub type Address = spans.Address
pub type Length = spans.Length
pub type Span = spans.Span
pub type Device = devices.Device
pub type Limits = devices.Limits
pub type PieceCount = devices.PieceCount
pub type PowerOfTwo = devices.PowerOfTwo
pub type Users = devices.Users
pub type Fallback = staging.Fallback<Staging>
pub type Staging = staging.Staging

const default_staging_steps = 10_000

// The pieces are in address order, which is also the order of the buffer's bytes.
pub type Buffer {
  region: Identity,
  id: Int,
  pub readonly size: Length,
  pub readonly pieces: List<Span>,
}
  claim total_size(@pieces) == @size and are_in_order(@pieces)

Buffer is Equal

// Manages the addresses in `span`, which are all free at first. Buffers keep out of those that are
// also in `scarce`, when that takes no more pieces. A region that replaces one with the same span
// needs a different `number`, or it may mistake the old one's buffers for its own.
pub fn Region.new(span: Span, scarce: Span = nowhere, number: Int = 0) -> Region {
  claim result.span == span and result.number == number and result.free_bytes() == span.size()
  claim every address: Int { result.is_free(address) == span.has(address) }
  claim every address: Int {
    result.scarce.has(address) == (scarce.has(address) and span.has(address))
  }

  var holes = Holes()
  if span.size() > 0 { holes.add(span) }
  Region {
    span,
    scarce: scarce.overlap(span) else nowhere,
    number,
    holes,
    live: Map(),
    ring_of: Map(),
    next_id: 0,
  }
}

pub fn Region.free_bytes(self) -> Int { @holes.total_size }

// Allocates `size` bytes that all of `users` can use, in as few pieces as the free memory allows.
// If it fails, nothing has changed, and the Refusal may propose a staging copy. The search for one
// tries to place a buffer at most `max_staging_steps` times, so 0 turns it off.
pub fn Region.allocate(
  edit self,
  size: Length,
  users: Users,
  max_staging_steps: Size = default_staging_steps,
) -> Buffer fails Refusal {
  claim never panics except [out_of_ids, "deep recursion"]
  claim terminates
  claim if fails {
    @is_unchanged(old self) and @holes.list() == (old @holes).list()
  }

  claim if succeeds {
    result.size == size and result.pieces.sum(piece => piece.size()) == size
  }

  claim if succeeds {
    every device in users.devices {
      result.pieces.size <= device.max_pieces
        and every piece in result.pieces { device.can_use(piece) }
    }
  }

  claim if succeeds { @has_gained(old self, [result]) and not @is_in_ring(result) }

  // If any one piece would do, the buffer is a single piece. It's the lowest that keeps out of the
  // scarce range, or the lowest of all if none does.
  claim every piece: Span {
    if piece.size() == size
        and (old self).are_free([piece])
        and (every device in users.devices { device.can_use(piece) }) {
      succeeds
        and result.pieces.size == 1
        and if keep_out([piece], @scarce) {
          keep_out(result.pieces, @scarce) and result.pieces[0].start <= piece.start
        } else {
          keep_out(result.pieces, @scarce) or result.pieces[0].start <= piece.start
        }
    }
  }

  // If any list of pieces would do, it succeeds, with a list that's no longer. So the range never
  // causes a refusal. And it takes no scarce byte, unless that makes the list shorter.
  claim every pieces: List<Span> {
    if total_size(pieces) == size
        and are_in_order(pieces)
        and (old self).are_free(pieces)
        and (every device in users.devices { device.can_take(pieces) }) {
      succeeds and result.pieces.size <= pieces.size and @spares_as_well(result.pieces, pieces)
    }
  }

  // A buffer that can't keep out, or that has nothing to keep out of, is placed by the search that
  // knows nothing of the range.
  claim if succeeds and (@scarce == nowhere or not keep_out(result.pieces, @scarce)) {
    placement.find((old self).holes, size, users.limits).pieces == result.pieces
  }

  // A proposal is for this request, and can be accepted as it stands.
  claim if fails refusal and refusal.fallback is :staging(proposal) {
    proposal.size == size
      and proposal.devices == users.devices
      and @is_sparing(proposal)
      and every pieces in proposal.placements { @are_free(pieces) }
  }

  if placement.place_sparing(edit @holes, @scarce, size, users.limits) is some(pieces) {
    return @carve(size, pieces)
  }

  fallback = proposing.propose(edit @holes, @scarce, size, users.devices, max_staging_steps)
  fail Refusal { reason: @reason(size, users.limits), fallback }
}

// Allocates all of a proposal's buffers, or none of them. Its `buffer_of_device` has indexes into
// the result. A buffer has the pieces that were proposed, unless a release has made room for fewer.
pub fn Region.accept(edit self, proposal: Staging) -> List<Buffer> fails OutOfDate {
  claim never panics except [out_of_ids, "deep recursion"]
  claim terminates
  claim succeeds == every pieces in proposal.placements { (old self).are_free(pieces) }
  claim if fails { identical(self, old self) } else { @has_gained(old self, result) }
  claim if succeeds {
    result.size == proposal.placements.size and every at, buffer in result {
      (buffer.pieces == proposal.placements[at]
          or buffer.pieces.size < proposal.placements[at].size)
        and buffer.size == proposal.size
        and buffer.pieces.sum(piece => piece.size()) == proposal.size
        and not @is_in_ring(buffer)
    }
  }

  claim if succeeds {
    every at, device in proposal.devices {
      device.can_take(result[proposal.buffer_of_device[at]].pieces)
    }
  }

  claim if succeeds and not (old self).could_shorten(proposal) {
    every at, buffer in result { buffer.pieces == proposal.placements[at] }
  }

  // No buffer could have fewer pieces, from its own bytes and those that are still free. So it's a
  // single piece whenever one fits. And one that has moved keeps out of the scarce range if it can.
  claim if succeeds {
    every at, buffer in result { @has_placed_well(buffer, proposal, at) }
  }

  if not @has_room_for(proposal) { fail OutOfDate {} }

  placements = staging.settled(proposal, edit @holes, :accept(@scarce))
  @carve_all(proposal.size, placements)
}

// Whether the buffer came from this region, and hasn't been released. This can mistake a buffer
// from another region that has the same span and number.
pub fn Region.has(self, buffer: Buffer) -> Bool {
  buffer.region == @identity() and @live.get(buffer.id) is some(pieces) and pieces == buffer.pieces
}

// Frees a buffer's bytes. Releasing it again fails, even if another buffer has them by then.
pub fn Region.release(edit self, buffer: Buffer) fails NotAllocated | BelongsToRing {
  claim never panics except ["deep recursion"]
  claim terminates
  claim if not (old self).has(buffer) {
    fails NotAllocated
  } else if (old self).is_in_ring(buffer) {
    fails BelongsToRing
  } else {
    succeeds
  }

  claim if fails { identical(self, old self) } else { @has_retired(buffer) and not @has(buffer) }

  // Just its bytes become free, and every other buffer stays.
  claim if succeeds {
    @free_bytes() == (old self).free_bytes() + buffer.size
      and (every other: Buffer { other == buffer or @has(other) == (old self).has(other) })
      and every address: Int {
        @is_free(address) == ((old self).is_free(address) or has_address(buffer.pieces, address))
      }
  }

  if not @has(buffer) { fail NotAllocated {} }
  if @ring_of.has(buffer.id) { fail BelongsToRing {} }
  @free(buffer)
}
