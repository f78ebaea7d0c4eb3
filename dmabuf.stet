// Allocates buffers that several devices can all reach.

pub module

part rings, proofs/rings

import ./devices
import ./holes { Holes }
import ./placement
import ./proposing
import ./settling { Frame, Layout, share_no_byte }
import ./spans {
  are_in_order, are_separate, has_address, is_in_any, keep_out, nowhere, share_nothing, total_size,
}
import ./stacking
import ./staging
import ./turns

pub type Address = spans.Address
pub type Length = spans.Length
pub type Span = spans.Span
pub type Device = devices.Device
pub type Limits = devices.Limits
pub type PieceCount = devices.PieceCount
pub type PowerOfTwo = devices.PowerOfTwo
pub type Users = devices.Users
pub type Fallback = staging.Fallback<Staging>
pub type Staging = staging.Staging

const default_staging_steps = 10_000

// A region's record of which bytes are in use. It's kept apart from those bytes, so no device can
// damage it. It's unique, since a copy would hand out the same bytes again.
pub unique type Region {
  pub readonly span: Span,
  pub readonly scarce: Span,  // The part that buffers keep out of when they can. It may be empty.
  pub readonly number: Int,   // It tells this region's buffers from those of another with its span.
  holes: Holes,
  live: Map<Int, List<Span>>,  // The pieces of each buffer that hasn't been released, by its id.
  ring_of: Map<Int, Ids>,  // For each of those that's in a ring, the ids of that ring's buffers.
  next_id: Int,
}
  // The holes are just the free bytes, so none is lost.
  claim every address: Int { has_address(@holes.list(), address) == @is_free(address) }

  // No byte is in two buffers, or outside the region.
  claim every id, pieces in @live {
    every other_id, others in @live { id == other_id or share_nothing(pieces, others) }
  }

  claim every id, pieces in @live {
    id < @next_id and every address: Int {
      if has_address(pieces, address) { @span.has(address) }
    }
  }

  claim every id, _ in @ring_of { id < @next_id }

  // The range and the number last for the region's life.
  claim every pub method {
    @scarce == (old self).scarce and @number == (old self).number
  }

  // A released buffer never comes back, so it can't stand for the one that takes its place.
  claim every pub method {
    every buffer: Buffer {
      if (old self).has_retired(buffer) { @has_retired(buffer) }
    }
  }

  // A buffer never joins or leaves a ring, so one that came alone can always be released alone.
  claim every pub method {
    every buffer: Buffer {
      if (old self).has(buffer) and @has(buffer) {
        @is_in_ring(buffer) == (old self).is_in_ring(buffer)
      }
    }
  }

  // A ring is whole or gone, whatever is called and however it ends.
  claim every pub method {
    every ring: Ring {
      if (old self).has_ring(ring) {
        @has_ring(ring) or every buffer in ring.all_buffers() { @has_retired(buffer) }
      }
    }
  }

// Whether a buffer's turn has passed, and the region doesn't have it.
pub spec fn Region.has_retired(self, buffer: Buffer) -> Bool {
  buffer.id < @next_id and not @has(buffer)
}

// Whether an address is in the region, and in no buffer that has yet to be released.
pub spec fn Region.is_free(self, address: Int) -> Bool {
  @span.has(address) and every _, pieces in @live { not has_address(pieces, address) }
}

pub spec fn Region.are_free(self, pieces: [Span]) -> Bool {
  every address: Int {
    if has_address(pieces, address) { @is_free(address) }
  }
}

// Whether `pieces` would be free if the buffer were released.
pub spec fn Region.could_move(self, buffer: Buffer, pieces: [Span]) -> Bool {
  every address: Int {
    if has_address(pieces, address) { @is_free(address) or has_address(buffer.pieces, address) }
  }
}

// Whether `pieces` keep out of the scarce range, if `other` shows that as many pieces can.
pub spec fn Region.spares_as_well(self, pieces: [Span], other: [Span]) -> Bool {
  if other.size <= pieces.size and keep_out(other, @scarce) { keep_out(pieces, @scarce) }
}

// Whether one of a proposal's buffers could have fewer pieces, beside the others.
pub spec fn Region.could_shorten(self, proposal: Staging) -> Bool {
  not staging.is_best(proposal, @holes, :shorten)
}

// Whether none of a proposal's buffers could have fewer pieces, beside the others, or leave the
// scarce range with as many.
pub spec fn Region.is_sparing(self, proposal: Staging) -> Bool {
  claim if result { not @could_shorten(proposal) }

  staging.is_best(proposal, @holes, :spare(@scarce))
}

// Whether this is the region `before` with `buffers` added, in bytes that were free there.
pub spec fn Region.has_gained(self, before: Region, buffers: [Buffer]) -> Bool {
  @span == before.span
    and @number == before.number
    and @next_id >= before.next_id
    and (every buffer in buffers {
      buffer.id >= before.next_id and before.are_free(buffer.pieces)
    })
    and (every buffer: Buffer { @has(buffer) == (before.has(buffer) or buffers.has(buffer)) })
    and @free_bytes() == before.free_bytes() - buffers.sum(buffer => buffer.size)
    and every address: Int {
      @is_free(address)
        == (before.is_free(address)
          and every buffer in buffers { not has_address(buffer.pieces, address) })
    }
}

// Whether this is the region `before` without `buffers`, and just their bytes have become free.
pub spec fn Region.has_lost(self, before: Region, buffers: [Buffer]) -> Bool {
  @span == before.span
    and @number == before.number
    and @next_id == before.next_id
    and (every buffer: Buffer {
      @has(buffer) == (before.has(buffer) and not buffers.has(buffer))
    })
    and @free_bytes() == before.free_bytes() + buffers.sum(buffer => buffer.size)
    and every address: Int {
      @is_free(address)
        == (before.is_free(address)
          or any buffer in buffers { has_address(buffer.pieces, address) })
    }
}

// Whether nothing has changed, except perhaps how the tree of free bytes is arranged or indexed.
pub spec fn Region.is_unchanged(self, before: Region) -> Bool {
  @span == before.span
    and @number == before.number
    and identical(@live, before.live)
    and identical(@ring_of, before.ring_of)
    and @next_id == before.next_id
    and @free_bytes() == before.free_bytes()
}

// The pieces are in address order, which is also the order of the buffer's bytes.
pub type Buffer {
  region: Span,
  region_number: Int,
  id: Int,
  pub readonly size: Length,
  pub readonly pieces: List<Span>,
}
  claim total_size(@pieces) == @size and are_in_order(@pieces)

Buffer is Equal

// Why a request's devices can't share a buffer.
pub type Reason = no_common_address | too_many_boundaries | no_room

pub data Refusal { reason: Reason, fallback: Fallback }

// The buffer or the ring was already released, or came from another region.
pub data NotAllocated {}

// The buffer can only be released with the rest of its ring.
pub data BelongsToRing {}

// Some of the memory that a proposal needs is no longer free in this region.
pub data OutOfDate {}

Reason is Shown {
  fn text(self) -> Text {
    match self {
      :no_common_address => "the region has no address that every device can reach"
      :too_many_boundaries => "the boundaries would make more pieces than a device can take"
      :no_room => "there isn't enough free memory within the devices' limits"
    }
  }
}

Refusal is Shown {
  fn text(self) -> Text { "{@reason}; {@fallback}" }
}

NotAllocated is Shown {
  fn text(self) -> Text { "the buffer isn't allocated in this region" }
}

BelongsToRing is Shown {
  fn text(self) -> Text { "the buffer belongs to a ring, which is released as a whole" }
}

OutOfDate is Shown {
  fn text(self) -> Text { "the memory for the staging copy is no longer free" }
}

// Manages the addresses in `span`, which are all free at first. Buffers keep out of those that are
// also in `scarce`, when that takes no more pieces. A region that replaces one with the same span
// needs a different `number`, or it may mistake the old one's buffers for its own.
pub fn Region.new(span: Span, scarce: Span = nowhere, number: Int = 0) -> Region {
  claim result.span == span and result.number == number and result.free_bytes() == span.size()
  claim every address: Int { result.is_free(address) == span.has(address) }
  claim every address: Int {
    result.scarce.has(address) == (scarce.has(address) and span.has(address))
  }

  var holes = Holes()
  if span.size() > 0 { holes.add(span) }
  Region {
    span,
    scarce: scarce.overlap(span) else nowhere,
    number,
    holes,
    live: Map(),
    ring_of: Map(),
    next_id: 0,
  }
}

pub fn Region.free_bytes(self) -> Int { @holes.total_size }

// Allocates `size` bytes that all of `users` can use, in as few pieces as the free memory allows.
// If it fails, nothing has changed, and the Refusal may propose a staging copy. The search for one
// tries to place a buffer at most `max_staging_steps` times, so 0 turns it off.
pub fn Region.allocate(
  edit self,
  size: Length,
  users: Users,
  max_staging_steps: Size = default_staging_steps,
) -> Buffer fails Refusal {
  claim never panics except [out_of_ids, "deep recursion"]
  claim terminates
  claim if fails {
    @is_unchanged(old self) and @holes.list() == (old @holes).list()
  }

  claim if succeeds {
    result.size == size and result.pieces.sum(piece => piece.size()) == size
  }

  claim if succeeds {
    every device in users.devices {
      result.pieces.size <= device.max_pieces
        and every piece in result.pieces { device.can_use(piece) }
    }
  }

  claim if succeeds { @has_gained(old self, [result]) and not @is_in_ring(result) }

  // If any one piece would do, the buffer is a single piece. It's the lowest that keeps out of the
  // scarce range, or the lowest of all if none does.
  claim every piece: Span {
    if piece.size() == size
        and (old self).are_free([piece])
        and (every device in users.devices { device.can_use(piece) }) {
      succeeds
        and result.pieces.size == 1
        and if keep_out([piece], @scarce) {
          keep_out(result.pieces, @scarce) and result.pieces[0].start <= piece.start
        } else {
          keep_out(result.pieces, @scarce) or result.pieces[0].start <= piece.start
        }
    }
  }

  // If any list of pieces would do, it succeeds, with a list that's no longer. So the range never
  // causes a refusal. And it takes no scarce byte, unless that makes the list shorter.
  claim every pieces: List<Span> {
    if total_size(pieces) == size
        and are_in_order(pieces)
        and (old self).are_free(pieces)
        and (every device in users.devices { device.can_take(pieces) }) {
      succeeds and result.pieces.size <= pieces.size and @spares_as_well(result.pieces, pieces)
    }
  }

  // A buffer that can't keep out, or that has nothing to keep out of, is placed by the search that
  // knows nothing of the range.
  claim if succeeds and (@scarce == nowhere or not keep_out(result.pieces, @scarce)) {
    placement.find((old self).holes, size, users.limits).pieces == result.pieces
  }

  // A proposal is for this request, and can be accepted as it stands.
  claim if fails refusal and refusal.fallback is :staging(proposal) {
    proposal.size == size
      and proposal.devices == users.devices
      and not @could_shorten(proposal)
      and @is_sparing(proposal)
      and every pieces in proposal.placements { @are_free(pieces) }
  }

  if placement.place_sparing(edit @holes, @scarce, size, users.limits) is some(pieces) {
    return @carve(size, pieces)
  }

  fallback = proposing.propose(edit @holes, @scarce, size, users.devices, max_staging_steps)
  fail Refusal { reason: @reason(size, users.limits), fallback }
}

// Allocates all of a proposal's buffers, or none of them. Its `buffer_of_device` has indexes into
// the result. A buffer has the pieces that were proposed, unless a release has made room for fewer.
pub fn Region.accept(edit self, proposal: Staging) -> List<Buffer> fails OutOfDate {
  claim never panics except [out_of_ids, "deep recursion"]
  claim terminates
  claim succeeds == every pieces in proposal.placements { (old self).are_free(pieces) }
  claim if fails { identical(self, old self) } else { @has_gained(old self, result) }
  claim if succeeds {
    result.size == proposal.placements.size and every at, buffer in result {
      (buffer.pieces == proposal.placements[at]
          or buffer.pieces.size < proposal.placements[at].size)
        and buffer.size == proposal.size
        and buffer.pieces.sum(piece => piece.size()) == proposal.size
        and not @is_in_ring(buffer)
    }
  }

  claim if succeeds {
    every at, device in proposal.devices {
      device.can_take(result[proposal.buffer_of_device[at]].pieces)
    }
  }

  claim if succeeds and not (old self).could_shorten(proposal) {
    every at, buffer in result { buffer.pieces == proposal.placements[at] }
  }

  // No buffer could have fewer pieces, from its own bytes and those that are still free. So it's a
  // single piece whenever one fits. And one that has moved keeps out of the scarce range if it can.
  claim if succeeds {
    every at, buffer in result {
      every pieces: List<Span> {
        if proposal.could_use(at, pieces) and @could_move(buffer, pieces) {
          buffer.pieces.size <= pieces.size
            and (buffer.pieces == proposal.placements[at] or @spares_as_well(buffer.pieces, pieces))
        }
      }
    }
  }

  if not @has_room_for(proposal) { fail OutOfDate {} }

  placements = staging.settled(proposal, edit @holes, :accept(@scarce))
  @carve_all(proposal.size, placements)
}

fn Region.has_room_for(self, proposal: Staging) -> Bool {
  claim result == every pieces in proposal.placements { @are_free(pieces) }

  proposal.placements.all(pieces => pieces.all(piece => @holes.covers(piece)))
}

fn Region.reason(self, size: Length, limits: Limits) -> Reason {
  if limits.reach.all(window => window.overlap(@span) is none) { return :no_common_address }
  if placement.has_too_many_boundaries(size, limits) { :too_many_boundaries } else { :no_room }
}

fn Region.carve(edit self, size: Length, take pieces: List<Span>) -> Buffer {
  proved require @are_free(pieces) and total_size(pieces) == size and are_in_order(pieces)
  claim result.size == size and result.pieces == pieces and @has_gained(old self, [result])
  claim result.id == old @next_id
    and @next_id == result.id + 1
    and identical(@ring_of, old @ring_of)

  @holes.remove_all(pieces)
  id = @next_id
  @next_id = id.checked_add(1) else out_of_ids()
  @live[id] = pieces
  Buffer { region: @span, region_number: @number, id, size, pieces }
}

fn Region.carve_all(edit self, size: Length, placements: [List<Span>]) -> List<Buffer> {
  proved require @could_carve(size, placements)
  claim @has_gained(old self, result) and are_made_of(result, size, placements)
  claim are_numbered(result, old @next_id, @next_id) and identical(@ring_of, old @ring_of)

  var buffers = List<Buffer>()
  for at, pieces in placements {
    invariant @has_gained(old self, buffers) and buffers.size == at

    buffers.push(@carve(size, pieces))
  }

  buffers
}

fn out_of_ids() -> never { panic("a region has given out 2^63 buffers") }

// Whether the buffer came from this region, and hasn't been released. A region is known by its
// span and its number, so this can mistake a buffer from another one that has both the same.
pub fn Region.has(self, buffer: Buffer) -> Bool {
  buffer.region == @span
    and buffer.region_number == @number
    and @live.get(buffer.id) is some(pieces)
    and pieces == buffer.pieces
}

// Frees a buffer's bytes. Releasing it again fails, even if another buffer has them by then.
pub fn Region.release(edit self, buffer: Buffer) fails NotAllocated | BelongsToRing {
  claim never panics except ["deep recursion"]
  claim terminates
  claim if not (old self).has(buffer) {
    fails NotAllocated
  } else if (old self).is_in_ring(buffer) {
    fails BelongsToRing
  } else {
    succeeds
  }

  claim if fails { identical(self, old self) } else { @has_retired(buffer) and not @has(buffer) }

  // Just its bytes become free, and every other buffer stays.
  claim if succeeds {
    @free_bytes() == (old self).free_bytes() + buffer.size
      and (every other: Buffer { other == buffer or @has(other) == (old self).has(other) })
      and every address: Int {
        @is_free(address) == ((old self).is_free(address) or has_address(buffer.pieces, address))
      }
  }

  if not @has(buffer) { fail NotAllocated {} }
  if @ring_of.has(buffer.id) { fail BelongsToRing {} }
  @free(buffer)
}

fn Region.free(edit self, buffer: Buffer) {
  proved require @has(buffer)
  claim @has_lost(old self, [buffer]) and identical(@ring_of, old @ring_of)

  _ = @live.swap_remove(buffer.id)
  @holes.add_all(buffer.pieces)
}

// Whatever calls have been made, nothing that's written to one buffer can land in another, or
// outside the region.
pub proof fn buffers_never_overlap(region: Region, a: Buffer, b: Buffer) {
  claim if region.has(a) and region.has(b) and a != b {
    every ours in a.pieces {
      every theirs in b.pieces { ours.end <= theirs.start or theirs.end <= ours.start }
    }
  } by {
    prove every ours in a.pieces {
      every theirs in b.pieces {
        not (has_address(a.pieces, max(ours.start, theirs.start))
          and has_address(b.pieces, max(ours.start, theirs.start)))
      }
    }
  }

  claim if region.has(a) {
    every piece in a.pieces {
      region.span.start <= piece.start and piece.end <= region.span.end
    }
  } by {
    prove every piece in a.pieces {
      has_address(a.pieces, piece.start) and has_address(a.pieces, piece.end - 1)
    }
  }
}

// Each call that frees, reads or writes claims to fail on a buffer that the region doesn't have. So
// a buffer is of no use in a region with another span or number than the one that gave it out.
pub proof fn buffers_have_one_home(a: Region, b: Region, buffer: Buffer) {
  claim if a.has(buffer) and b.has(buffer) { a.span == b.span and a.number == b.number }
}

// The calls below work on the region's bytes, which the caller owns and passes as `memory`. Its
// first byte is the one at the start of the region's span.

// Whether no byte has changed outside `pieces`.
pub spec fn Region.differs_only_in(self, memory: [u8], before: [u8], pieces: [Span]) -> Bool {
  memory.size == before.size and every at in 0..memory.size {
    has_address(pieces, @span.start + at) or memory[at] == before[at]
  }
}

// Fills a buffer with a frame of the same size.
pub fn Region.write_frame(self, edit memory: [u8], buffer: Buffer, frame: [u8]) fails NotAllocated {
  require memory.size == @span.size(), frame.size == buffer.size
  claim succeeds == @has(buffer)
  claim if fails {
    memory == old memory
  } else {
    @differs_only_in(memory, old memory, buffer.pieces)
  }

  if not @has(buffer) { fail NotAllocated {} }
  var done = 0
  for piece in buffer.pieces {
    at = piece.start - @span.start
    memory[at..at + piece.size()].copy_from(frame[done..done + piece.size()])
    done += piece.size()
  }
}

// Returns a copy of a buffer's bytes.
pub fn Region.read_frame(self, memory: [u8], buffer: Buffer) -> List<u8> fails NotAllocated {
  require memory.size == @span.size()
  claim succeeds == @has(buffer)

  if not @has(buffer) { fail NotAllocated {} }
  var frame = List<u8>()
  frame.reserve(buffer.size)
  for piece in buffer.pieces {
    frame.extend(memory[piece.start - @span.start..piece.end - @span.start])
  }

  frame
}

// Makes a staging copy. The buffers have the same size, but may be cut into pieces differently.
pub fn Region.copy_frame(self, edit memory: [u8], source: Buffer, target: Buffer)
    fails NotAllocated {
  require memory.size == @span.size(), source.size == target.size
  claim succeeds == (@has(source) and @has(target))
  claim if fails {
    memory == old memory
  } else {
    @differs_only_in(memory, old memory, target.pieces)
  }

  if not @has(source) or not @has(target) { fail NotAllocated {} }
  var next_target = 0, to = Span { start: 0, end: 0 }
  for piece in source.pieces {
    invariant @differs_only_in(memory, old memory, target.pieces)
      and spans.has_all(target.pieces, to)

    var rest = copy piece
    while rest.size() > 0 {
      if to.size() == 0 {
        to = target.pieces[next_target]
        next_target += 1
      }

      size = min(rest.size(), to.size())
      memory.copy_items(rest.start - @span.start, to.start - @span.start, size)
      rest.start += size
      to.start += size
    }
  }
}
