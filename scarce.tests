// How buffers, proposals and rings keep out of a scarce range.

import random
import ./dmabuf { Buffer, Device, Refusal, Region, RingRefusal, RingStaging, Span, Users }
import ./helpers {
  block_like, expect_fewest, expect_sparing, held_in_frame, held_in_ring, pieces_of, proposal_for,
  proposed_for, refusal_of, region_like, release, request, ring_proposal_for, ring_refusal_of,
  singles, try_out,
}
import ./model { Memory }
import ./spans { address_limit }
import ./test/setup { block, gatherer, mib, reaching, span }

test "a buffer that can go anywhere leaves the camera's memory alone" {
  camera = Users([reaching("camera", 0, 64 * mib)])
  var region = Region(span(0, 1024 * mib), scarce: span(0, 64 * mib))
  expect region.allocate(60 * mib, gatherer(1)).pieces == [span(64 * mib, 124 * mib)]
  expect region.allocate(8 * mib, camera).pieces == [span(0, 8 * mib)]

  var unmarked = Region(region.span)
  expect unmarked.allocate(60 * mib, gatherer(1)).pieces == [span(0, 60 * mib)]
  expect unmarked.allocate(8 * mib, camera) fails Refusal { reason: :no_room, .. }
}

test "buffers go on both sides of the scarce range, and then into it" {
  var region = Region(span(0, 100), scarce: span(20, 50))
  users = Users([Device { name: "aligned", alignment: 16 }])
  expect region.allocate(20, users).pieces == [span(0, 20)]
  second = region.allocate(20, users)
  third = region.allocate(20, users)
  expect second.pieces == [span(64, 84)] and third.pieces == [span(32, 52)]
  expect region.allocate(20, users) fails Refusal { reason: :no_room, .. }
  expect region.free_bytes() == 40

  region.release(second)
  region.release(third)
  expect region.allocate(20, users).pieces == [span(64, 84)]
}

test "a list keeps out of the scarce range" {
  var region = Region(span(0, 64), scarce: span(0, 16))
  paged = Users([Device { name: "paged", boundary: 8, max_pieces: 2 }])
  expect region.allocate(12, paged).pieces == [span(16, 24), span(24, 28)]
}

test "a buffer never takes more pieces to keep out" {
  var region = Region(span(0, 20), scarce: span(6, 14))
  expect region.allocate(10, gatherer(2)).pieces == [span(0, 10)]

  // Three pieces would keep out.
  var paged = Region(span(4, 28), scarce: span(8, 20))
  expect paged.allocate(12, Users([Device { name: "paged", boundary: 8, max_pieces: 3 }])).pieces
    == [span(4, 8), span(8, 16)]
}

test "only the part of a range that's in the region is scarce" {
  var region = Region(span(100, 200), scarce: span(0, 120))
  expect region.scarce == span(100, 120)
  expect region.allocate(10, gatherer(1)).pieces == [span(120, 130)]

  scarce = each(span(105, 105), span(300, 400), span(0, address_limit))
  var other = Region(span(100, 200), scarce)
  expect other.allocate(10, gatherer(1)).pieces == [span(100, 110)]
}

test "requests beside a scarce range agree with the model" (seed: u32) {
  var rng = random.new(seed), memory = Memory(span(0, model.space)), live = List<Buffer>()
  scarce = model.random_range(edit rng)
  var region = Region(span(0, model.space), scarce)
  for _ in 0..80 {
    if live.size > 6 or (live.size > 0 and rng.below(3) == 0) {
      release(edit region, edit memory, live.remove(rng.below(live.size)))
    }

    size = 1 + rng.below(12)
    devices = model.random_devices(edit rng, 1 + rng.below(2))
    outside = memory.outside(scarce)
    var twin = region_like(memory)
    buffer = request(edit region, edit memory, size, devices) else {
      expect refusal_of(edit region, size, devices, 0) == refusal_of(edit twin, size, devices, 0)
      continue
    }

    live.push(buffer)
    if outside.fewest_pieces(size, devices) == buffer.pieces.size {
      expect not model.has_byte_in(buffer.pieces, scarce)
      if buffer.pieces is [piece] { expect outside.lowest_piece(size, devices) == piece }
    } else {
      expect buffer.pieces == twin.allocate(size, Users(devices)).pieces
    }

    expect region.free_bytes() == memory.free_bytes()
  }
}

test "a proposal keeps out of the scarce range" {
  var region = Region(span(0, 96), scarce: span(0, 16))
  pipeline = [reaching("camera", 0, 48), reaching("display", 48, 96)]
  expect refusal_of(edit region, 16, pipeline).reason == :no_common_address
  proposal = proposal_for(edit region, 16, pipeline)
  expect proposal.bytes_copied_per_frame() == 16
  expect proposal.placements == [[span(16, 32)], [span(48, 64)]]
}

test "accepting doesn't move a buffer just to keep it out" {
  var region = Region(span(0, 96), scarce: span(0, 16))
  pipeline = [reaching("camera", 0, 48), reaching("display", 48, 96)]
  blocker = region.allocate(32, Users(pipeline[..1]))
  expect blocker.pieces == [span(16, 48)]
  proposal = proposal_for(edit region, 16, pipeline)
  expect proposal.placements[0] == [span(0, 16)]

  region.release(blocker)
  expect region.accept(proposal)[0].pieces == [span(0, 16)]
}

test "a buffer that accepting shortens keeps out, even if it has to wait for another to move" {
  var region = Region(span(0, 60), scarce: span(0, 10))
  blockers = [5, 44].map(at => block(edit region, span(at, at + 1)))
  camera = Device { name: "camera", reach: [span(0, 10), span(16, 26)], max_pieces: 2 }
  display = Device { name: "display", reach: [span(19, 26), span(40, 50)], max_pieces: 2 }
  proposal = proposal_for(edit region, 10, [camera, display])
  expect proposal.placements.all(pieces => pieces.size == 2)

  for blocker in blockers { region.release(blocker) }
  expect region.accept(proposal).map(buffer => buffer.pieces) == [[span(16, 26)], [span(40, 50)]]
}

test "a proposal beside a scarce range is the unmarked one, with buffers moved out" (seed: u32) {
  var rng = random.new(seed)
  for _ in 0..30 {
    scarce = model.random_range(edit rng)
    memory = model.fragmented(edit rng, 10)
    var region = Region(span(0, model.space), scarce)
    blockers = block_like(edit region, memory)

    size = 3 + rng.below(8)
    devices = model.rival_devices(edit rng, 2 + rng.below(2))
    if memory.fewest_pieces(size, devices) is not none { continue }

    var twin = region_like(memory)
    steps = if rng.below(3) == 0 { rng.below(20) } else { 10_000 }
    refusal = refusal_of(edit region, size, devices, steps)
    unmarked = refusal_of(edit twin, size, devices, steps)
    :staging(expected) = unmarked.fallback else {
      expect refusal == unmarked
      continue
    }

    :staging(proposal) = refusal.fallback else panic("no proposal")
    expect refusal.reason == unmarked.reason
    expect proposal.buffer_of_device == expected.buffer_of_device
    expect every at, pieces in proposal.placements { pieces.size <= expected.placements[at].size }
    expect_sparing(try_out(edit region, memory, proposal, devices), size, memory, scarce)

    for blocker in blockers { region.release(blocker) }
    late = held_in_frame(region.accept(proposal), proposal.buffer_of_device, devices)
    expect_sparing(late, size, Memory(region.span), scarce, proposal.placements)
  }
}

test "a ring uses the scarce range last" {
  var region = Region(span(0, 64), scarce: span(0, 32))
  expect pieces_of(region.allocate_ring(3, 16, gatherer(1)))
    == [[span(32, 48)], [span(48, 64)], [span(0, 16)]]
}

test "a ring ignores the scarce range if keeping out would leave it short" {
  var region = Region(span(0, 30), scarce: span(0, 5))
  two = region.allocate_ring(2, 10, gatherer(1))
  expect pieces_of(two) == [[span(5, 15)], [span(15, 25)]]
  region.release_ring(two)

  three = region.allocate_ring(3, 10, gatherer(1))
  expect pieces_of(three) == [[span(0, 10)], [span(10, 20)], [span(20, 30)]]
  region.release_ring(three)

  expect ring_refusal_of(edit region, 4, 10, gatherer(1).devices)
    == RingRefusal { reason: :no_room, shared_count: 3, fallback: :none_found }
  expect region.free_bytes() == 30
}

test "a refusal counts the frames that keep out, if more of those fit" {
  // With nothing marked, the first frame takes both of the long windows, and leaves only scraps.
  reach = [span(0, 6), span(8, 14), span(16, 20), span(24, 28)]
  device = Device { name: "gatherer", reach, max_pieces: 2 }
  var unmarked = Region(span(0, 32)), region = Region(span(0, 32), scarce: span(8, 14))
  expect ring_refusal_of(edit unmarked, 3, 10, [device]).shared_count == 1
  expect ring_refusal_of(edit region, 3, 10, [device]).shared_count == 2
  expect pieces_of(region.allocate_ring(2, 10, Users([device])))
    == [[span(0, 6), span(16, 20)], [span(8, 14), span(24, 28)]]
}

test "a ring has what single requests get, with the range marked or else without" (seed: u32) {
  var rng = random.new(seed)
  for _ in 0..40 {
    memory = model.fragmented(edit rng, 8)
    scarce = model.random_range(edit rng)
    var region = region_like(memory, scarce), marked = region_like(memory, scarce)
    var unmarked = region_like(memory)

    count = 1 + rng.below(6)
    size = 1 + rng.below(10)
    users = Users(model.random_devices(edit rng, 1))
    heeding = singles(edit marked, count, size, users)
    ignoring = singles(edit unmarked, count, size, users)
    stacked = memory.most_stacked(size, users.devices)
    ring = region.allocate_ring(count, size, users) catch refusal {
      expect refusal.shared_count == max(max(heeding.size, ignoring.size), stacked) < count
      expect region.free_bytes() == memory.free_bytes()
      continue
    }

    expected = if heeding.size == count { heeding } else { ignoring }
    if expected.size == count {
      expect pieces_of(ring) == expected.map(buffer => buffer.pieces)
    } else {
      expect ring.frames.size == count <= stacked
    }

    expect_fewest(held_in_ring(ring, users.devices), size, memory)
  }
}

fn split_pipeline() -> List<Device> { [reaching("camera", 0, 48), reaching("display", 48, 96)] }

test "a staged ring keeps out of the scarce range, unless it needs that memory" {
  var region = Region(span(0, 96), scarce: span(0, 16))
  two = ring_proposal_for(edit region, 2, 16, split_pipeline())
  expect proposed_for(two, 0).sorted_by(pieces => pieces[0].start)
    == [[span(16, 32)], [span(32, 48)]]

  three = ring_proposal_for(edit region, 3, 16, split_pipeline())
  expect three.bytes_copied_per_frame() == 16 and three.bytes_occupied() == 96
}

test "accepting a ring doesn't move a buffer just to keep it out" {
  var region = Region(span(0, 96), scarce: span(0, 16))
  blocker = region.allocate(16, Users(split_pipeline()[..1]))
  proposal = ring_proposal_for(edit region, 2, 16, split_pipeline())
  expect proposed_for(proposal, 0) == [[span(0, 16)], [span(32, 48)]]

  region.release(blocker)
  expect pieces_of(region.accept_ring(proposal)) == proposed_for(proposal, 0)
}

test "a frame that accepting shortens keeps out, even if it has to wait for a later one to move" {
  var region = Region(span(0, 70), scarce: span(0, 10))
  blockers = [4, 7, 36, 47].map(at => block(edit region, span(at, at + 1)))
  low = [span(0, 10), span(16, 26), span(42, 53)]
  high = [span(22, 26), span(30, 40), span(60, 70)]
  proposal = ring_proposal_for(edit region, 2, 10, [
    Device { name: "camera", reach: low, max_pieces: 2 },
    Device { name: "display", reach: high, max_pieces: 2 },
  ])

  expect proposal.frames[0].placements[0] == [span(0, 4), span(16, 22)]
  expect proposal.frames[1].placements[1] == [span(22, 26), span(30, 36)]

  for blocker in blockers { region.release(blocker) }
  expect pieces_of(region.accept_ring(proposal), 0) == [[span(16, 26)], [span(42, 52)]]
}

// Every buffer's pieces, frame by frame.
fn all_proposed(proposal: RingStaging) -> List<List<Span>> {
  proposal.frames.flat_map(frame => frame.placements)
}

test "a ring's proposal beside a scarce range is the unmarked one, with buffers moved out" (
  seed: u32,
) {
  var rng = random.new(seed)
  for _ in 0..30 {
    memory = model.fragmented(edit rng, 8)
    scarce = model.random_range(edit rng)
    var region = region_like(memory, scarce), unmarked = region_like(memory)

    count = 1 + rng.below(4)
    size = 1 + rng.below(12 / count)
    devices = model.rival_devices(edit rng, 2 + rng.below(2))
    steps = if rng.below(3) == 0 { rng.below(40) } else { 10_000 }
    _ = region.allocate_ring(count, size, Users(devices), steps) catch refusal {
      before = ring_refusal_of(edit unmarked, count, size, devices, steps)
      expect refusal.reason == before.reason
      :staging(expected) = before.fallback else {
        expect refusal.fallback == before.fallback
        continue
      }

      :staging(proposal) = refusal.fallback else panic("no proposal")
      expect proposal.frames[0].buffer_of_device == expected.frames[0].buffer_of_device
      proposed = all_proposed(proposal)
      expect every at, pieces in all_proposed(expected) { proposed[at].size <= pieces.size }

      fresh = region.accept_ring(proposal)
      expect fresh.frames.flat_map(buffers => buffers.map(buffer => buffer.pieces)) == proposed
      expect_sparing(held_in_ring(fresh, devices), size, memory, scarce)

      var emptied = Region(region.span, scarce)
      late = held_in_ring(emptied.accept_ring(proposal), devices)
      expect_sparing(late, size, Memory(region.span), scarce, proposed)
      continue
    }
  }
}
