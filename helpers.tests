// Helpers that several .tests files use. test/setup.stet has those that the scripts use too.

import ./dmabuf {
  Buffer, Device, Length, Refusal, Region, Ring, RingRefusal, RingStaging, Span, Staging, Users,
  holes_of,
}
import ./model { Memory }
import ./test/setup { block, reaching, span }

// Uses up whatever the model has in use, in a region that's all free.
pub fn block_like(edit region: Region, memory: Memory) -> List<Buffer> {
  memory.used().map(piece => block(edit region, piece))
}

// Returns a new region with the same free bytes as the model.
pub fn region_like(memory: Memory, scarce: Span = span(0, 0)) -> Region {
  var region = Region(span(0, model.space), scarce)
  _ = block_like(edit region, memory)
  region
}

// Makes a request, and checks the outcome against the model.
pub fn request(
  edit region: Region,
  edit memory: Memory,
  size: Length,
  devices: [Device],
) -> Buffer? {
  fewest = memory.fewest_pieces(size, devices)
  holes_before = holes_of(region)
  buffer = region.allocate(size, Users(devices)) catch _ {
    expect fewest is none and holes_of(region) == holes_before
    return none
  }

  expect buffer.size == size and buffer.pieces.size == fewest
  expect memory.take_pieces(buffer.pieces, size, devices)
  buffer
}

pub fn release(edit region: Region, edit memory: Memory, buffer: Buffer) {
  region.release(buffer)
  memory.free_pieces(buffer.pieces)
}

// Makes single requests until one is refused or there are `count` buffers.
pub fn singles(edit region: Region, count: Int, size: Int, users: Users) -> List<Buffer> {
  var buffers = List<Buffer>()
  for _ in 0..count {
    buffers.push(region.allocate(size, users, 0) catch _ { break })
  }

  buffers
}

pub fn refusal_of(
  edit region: Region,
  size: Length,
  devices: [Device],
  steps: Size = 10_000,
) -> Refusal {
  _ = region.allocate(size, Users(devices), steps) catch refusal { return refusal }
  panic("the devices could share a buffer")
}

pub fn proposal_for(edit region: Region, size: Length, devices: [Device]) -> Staging {
  :staging(proposal) = refusal_of(edit region, size, devices).fallback else panic("no proposal")
  proposal
}

// With no `steps`, it leaves the limit to the package, so that the default is tested too.
pub fn ring_refusal_of(
  edit region: Region,
  count: Int,
  size: Int,
  devices: [Device],
  steps: Size? = none,
) -> RingRefusal {
  _ = match steps {
    some(limit) => region.allocate_ring(count, size, Users(devices), limit)
    none => region.allocate_ring(count, size, Users(devices))
  } catch refusal {
    return refusal
  }

  panic("the devices could share a ring")
}

pub fn ring_proposal_for(
  edit region: Region,
  count: Int,
  size: Int,
  devices: [Device],
) -> RingStaging {
  refusal = ring_refusal_of(edit region, count, size, devices)
  :staging(proposal) = refusal.fallback else panic("no proposal")
  proposal
}

// The pieces of one of each frame's buffers.
pub fn pieces_of(ring: Ring, buffer: Int = 0) -> List<List<Span>> {
  ring.frames.map(buffers => buffers[buffer].pieces)
}

// The pieces that one of each frame's buffers would have.
pub fn proposed_for(proposal: RingStaging, buffer: Int) -> List<List<Span>> {
  proposal.frames.map(frame => frame.placements[buffer])
}

// One buffer of a staging copy or a ring, with the devices that use it.
pub data Held { pieces: List<Span>, users: List<Device> }

pub fn held_in_frame(buffers: [Buffer], buffer_of_device: [Int], devices: [Device]) -> List<Held> {
  List.filled_by(buffers.size, at => Held {
    pieces: buffers[at].pieces,
    users: model.users_of(at, buffer_of_device, devices),
  })
}

pub fn held_in_ring(ring: Ring, devices: [Device]) -> List<Held> {
  ring.frames.flat_map(buffers => held_in_frame(buffers, ring.buffer_of_device, devices))
}

// Checks that each buffer has users and suits them, and has as few pieces as the others leave room
// for. They're all free in `memory`.
pub fn expect_fewest(buffers: [Held], size: Int, take memory: Memory) {
  for held in buffers {
    expect not held.users.is_empty() and memory.take_pieces(held.pieces, size, held.users)
  }

  for held in buffers {
    var without_it = copy memory
    without_it.free_pieces(held.pieces)
    expect without_it.fewest_pieces(size, held.users) == held.pieces.size
  }
}

// Checks that too, and that each keeps out of the scarce range if it can. If they were accepted
// late, each may stay where it was `proposed`, and otherwise has to have fewer pieces.
pub fn expect_sparing(
  buffers: [Held],
  size: Int,
  take memory: Memory,
  scarce: Span,
  proposed: [List<Span>] = [],
) {
  expect_fewest(buffers, size, memory)
  for held in buffers { expect memory.take_pieces(held.pieces, size, held.users) }
  for at, held in buffers {
    if proposed.get(at) is some(before) {
      if held.pieces == before { continue }
      expect held.pieces.size < before.size
    }

    expect not memory.could_spare(held.pieces, scarce, held.users)
  }
}

// Accepts a fresh proposal, checks its buffers against the model, and releases them.
pub fn try_out(
  edit region: Region,
  memory: Memory,
  proposal: Staging,
  devices: [Device],
) -> List<Held> {
  buffers = region.accept(proposal)
  expect buffers.map(buffer => buffer.pieces) == proposal.placements
  expect proposal.buffer_of_device.size == devices.size
  expect proposal.buffer_of_device.all(index => 0 <= index < buffers.size)
  expect proposal.bytes_copied_per_frame()
    == proposal.size * model.copies_in(proposal.buffer_of_device)

  held = held_in_frame(buffers, proposal.buffer_of_device, devices)
  expect_fewest(held, proposal.size, memory)
  for buffer in buffers { region.release(buffer) }
  held
}

pub fn aligned() -> Users { Users([Device { name: "aligned", alignment: 16 }]) }

// Returns a ring of 2 frames of 2 bytes, for a camera below address 4 and a display above it.
pub fn tiny_staged_ring(edit region: Region) -> Ring {
  pipeline = [reaching("camera", 0, 4), reaching("display", 4, 8)]
  region.accept_ring(ring_proposal_for(edit region, 2, 2, pipeline))
}

// Each of the model's bytes can stand for a unit of 2^n real ones. The devices then align to whole
// units, so a request that ends partway through a unit has the same answer as one that fills it.
pub type UnitBits = Int where 0 <= it <= 56

pub fn magnified(devices: [Device], unit: Int) -> List<Device> {
  devices.map(device => Device {
    ..device,
    reach: device.reach.map(window => span(window.start * unit, window.end * unit)),
    alignment: device.alignment * unit,
    boundary: device.boundary.map(boundary => boundary * unit),
  })
}

pub fn in_units(pieces: [Span], unit: Int) -> List<Span> {
  expect pieces.all(piece => piece.start % unit == 0)
  pieces.map(piece => span(piece.start / unit, piece.end.ceil_div(unit)))
}
