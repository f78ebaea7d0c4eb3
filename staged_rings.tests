// Proposing and accepting a staged ring.

import random
import ./dmabuf {
  BelongsToRing, Buffer, Device, OutOfDate, Region, Ring, RingRefusal, RingStaging, Users,
}
import ./helpers {
  block_like, expect_fewest, held_in_ring, pieces_of, proposed_for, release, ring_proposal_for,
  ring_refusal_of, singles,
}
import ./model { Memory }
import ./spans
import ./test/setup { block, mib, reaching, span }

test "a staged ring has lists for the group that needs them" {
  var region = Region(span(0, 64))
  camera = Device { ..reaching("camera", 0, 32), boundary: 8, max_pieces: 2 }
  pipeline = [camera, reaching("display", 32, 64)]
  expect "{ring_refusal_of(edit region, 2, 12, pipeline)}"
    == "the region has no address that every device can reach; 0 frames could be shared; "
      + "a staging copy from camera to display would copy 12 bytes per frame, "
      + "and the ring would occupy 48 bytes"

  proposal = ring_proposal_for(edit region, 2, 12, pipeline)
  expect proposal.bytes_copied_per_frame() == 12 and proposal.bytes_occupied() == 48
  expect proposed_for(proposal, 0) == [[span(0, 8), span(8, 12)], [span(12, 16), span(16, 24)]]
  expect proposed_for(proposal, 1) == [[span(32, 44)], [span(44, 56)]]
  expect region.free_bytes() == 64
}

test "the later group goes first if that's the only way to fit" {
  var region = Region(span(0, 48))
  camera = Device { ..reaching("camera", 0, 48), boundary: 8, max_pieces: 2 }
  proposal = ring_proposal_for(edit region, 2, 12, [camera, reaching("display", 0, 24)])
  expect proposed_for(proposal, 1) == [[span(0, 12)], [span(12, 24)]]
}

test "two groups divide the memory that both can reach" {
  var region = Region(span(0, 48))
  display = Device { name: "display", reach: [span(0, 16), span(32, 48)] }
  refusal = ring_refusal_of(edit region, 3, 8, [reaching("camera", 0, 32), display])
  expect refusal.reason == :no_room and refusal.shared_count == 2
  :staging(proposal) = refusal.fallback else panic("no proposal")
  expect proposal.bytes_copied_per_frame() == 8 and proposal.bytes_occupied() == 48
  expect proposed_for(proposal, 0) == [[span(0, 8)], [span(16, 24)], [span(24, 32)]]
  expect proposed_for(proposal, 1) == [[span(8, 16)], [span(32, 40)], [span(40, 48)]]

  intruder = region.allocate(1, Users([]))
  expect region.accept_ring(proposal) fails OutOfDate {}
  expect region.free_bytes() == 47
  region.release(intruder)
  expect region.has_ring(region.accept_ring(proposal)) and region.free_bytes() == 0
}

test "a proposal for two devices takes five steps for one frame, and seven for two" {
  var region = Region(span(0, 200))
  pipeline = [reaching("camera", 0, 100), reaching("display", 100, 200)]
  for (count, steps) in [(1, 5), (2, 7)] {
    expect ring_refusal_of(edit region, count, 40, pipeline, steps).fallback is :staging(_)
    expect ring_refusal_of(edit region, count, 40, pipeline, steps - 1).fallback == :out_of_steps
  }
}

test "the longest ring gets a simple plan, at a step for each buffer" {
  var region = Region(span(0, 8 * mib))
  pipeline = [reaching("camera", 0, 4 * mib), reaching("display", 4 * mib, 8 * mib)]
  expect ring_proposal_for(edit region, 1024, 4096, pipeline).bytes_occupied() == 8 * mib

  // Three more steps try each device alone, and the two together.
  expect ring_refusal_of(edit region, 1024, 4096, pipeline, 2051).fallback is :staging(_)
  expect ring_refusal_of(edit region, 1024, 4096, pipeline, 2050).fallback == :out_of_steps
}

fn headset() -> List<Device> {
  display = Device { name: "display", reach: [span(0, 32 * mib), span(80 * mib, 128 * mib)] }
  [reaching("camera", 0, 80 * mib), Device { name: "warp" }, display]
}

test "a headset's eight frames are staged, and only that spends steps" {
  var region = Region(span(0, 128 * mib))
  expect ring_refusal_of(edit region, 8, 8 * mib, headset()).shared_count == 4
  proposal = ring_proposal_for(edit region, 8, 8 * mib, headset())
  expect proposal.bytes_copied_per_frame() == 8 * mib and proposal.bytes_occupied() == 128 * mib

  expect ring_refusal_of(edit region, 8, 8 * mib, headset(), 0)
    == RingRefusal { reason: :no_room, shared_count: 4, fallback: :out_of_steps }
  ring = region.allocate_ring(4, 8 * mib, Users(headset()), 0)
  expect ring.frames.map(buffers => buffers.size) == [1, 1, 1, 1]

  var memory = List.filled(128 * mib, u8(0))
  for frame in 0..5 {
    for position in 0..2 {
      expect region.hand_over(edit memory, ring, frame, position) == 0
    }
  }
}

test "the default steps are enough when three groups of eight all compete" {
  // Each device has six slots of its own, above six that all three need a third of.
  var region = Region(span(0, 24))
  devices = [6, 12, 18].map(own => Device { name: "", reach: [span(0, 6), span(own, own + 6)] })
  proposal = ring_proposal_for(edit region, 8, 1, devices)
  expect proposal.bytes_copied_per_frame() == 2 and proposal.bytes_occupied() == 24
}

test "a ring's proposal is out of date if any one byte of it has been taken" {
  var region = Region(span(0, 12))
  proposal =
    ring_proposal_for(edit region, 3, 2, [reaching("camera", 0, 6), reaching("display", 6, 12)])
  taken = each(0..12)
  intruder = block(edit region, span(taken, taken + 1))
  expect region.accept_ring(proposal) fails OutOfDate {}
  expect region.free_bytes() == 11

  region.release(intruder)
  ring = region.accept_ring(proposal)
  expect [0, 1].all(buffer => pieces_of(ring, buffer) == proposed_for(proposal, buffer))
  expect region.accept_ring(proposal) fails OutOfDate {}
  expect region.release(ring.frames[2][1]) fails BelongsToRing {}
  expect region.free_bytes() == 0

  region.release_ring(ring)
  expect region.free_bytes() == 12
}

test "a frame that's shortened leaves room to shorten an earlier one" {
  var region = Region(span(0, 70))
  blocker = block(edit region, span(36, 37))
  low = [span(0, 4), span(16, 26), span(42, 47), span(48, 53)]
  high = [span(22, 26), span(30, 40), span(60, 70)]
  proposal = ring_proposal_for(edit region, 2, 10, [
    Device { name: "camera", reach: low, max_pieces: 2 },
    Device { name: "display", reach: high, max_pieces: 2 },
  ])

  expect proposal.frames[0].placements[0] == [span(0, 4), span(16, 22)]
  expect proposal.frames[1].placements[1] == [span(22, 26), span(30, 36)]

  region.release(blocker)
  ring = region.accept_ring(proposal)
  expect pieces_of(ring, 0) == [[span(16, 26)], [span(42, 47), span(48, 53)]]
  expect pieces_of(ring, 1) == [[span(60, 70)], [span(30, 40)]]
}

// A plan's copies, groups and scattered buffers. Lower is better.
type Rank = (Int, Int, Int)

fn rank_of(proposal: RingStaging) -> Rank {
  first = proposal.frames[0]
  scattered = proposal.frames.sum(frame => frame.placements.count(pieces => pieces.size > 1))
  (model.copies_in(first.buffer_of_device), first.placements.size, scattered)
}

// The best plan that has only single pieces, or that can be built by asking for one group's buffers
// after another's.
fn rank_to_match(
  edit region: Region,
  memory: Memory,
  count: Int,
  size: Int,
  devices: [Device],
) -> Rank? {
  var ranks = List<Rank>()
  for grouping in model.groupings(devices.size) {
    copies = model.copies_in(grouping)
    groups = List.filled_by(Set.of(grouping).size, at => model.users_of(at, grouping, devices))
    if memory.fits_single_pieces(count, size, groups) { ranks.push((copies, groups.size, 0)) }

    for order in model.orders(groups.size) {
      var buffers = List<Buffer>()
      for group in order {
        buffers.append(singles(edit region, count, size, Users(groups[group])))
      }

      if buffers.size == count * groups.size {
        ranks.push((copies, groups.size, buffers.count(buffer => buffer.pieces.size > 1)))
      }

      for buffer in buffers { region.release(buffer) }
    }
  }

  ranks.min()
}

// Hands a frame through every device, each of which writes it anew. Returns the bytes copied.
fn make_trip(region: Region, ring: Ring, frame: Int) -> Int {
  var bytes = List.filled_by(region.span.size(), at => u8(at)), copied = 0
  for position in 0..ring.buffer_of_device.size - 1 {
    source = ring.buffer(frame, position)
    expect source == ring.frames[frame % ring.frames.size][ring.buffer_of_device[position]]
    picture = List.filled_by(source.size, at => u8(100 + 20 * position + at))
    region.write_frame(edit bytes, source, picture)

    var expected = copy bytes
    region.write_frame(edit expected, ring.buffer(frame, position + 1), picture)
    copied += region.hand_over(edit bytes, ring, frame, position)
    expect bytes == expected
  }

  copied
}

test "staged rings in fragmented memory agree with the model" (seed: u32) {
  var rng = random.new(seed)
  for _ in 0..15 {
    var region = Region(span(0, model.space)), memory = model.fragmented(edit rng, 8)
    blockers = block_like(edit region, memory)
    count = 1 + rng.below(8)
    size = 1 + rng.below(20 / count)
    devices = model.rival_devices(edit rng, 2 + rng.below(2))
    refusal = {
      _ = region.allocate_ring(count, size, Users(devices))
      continue  // They can share a ring.
    } catch error {
      error
    }

    expect region.free_bytes() == memory.free_bytes()

    to_match = rank_to_match(edit region, memory, count, size, devices)
    :staging(proposal) = refusal.fallback else {
      expect refusal.fallback == :none_found and to_match is none
      continue
    }

    expect to_match is none or rank_of(proposal) <= (try to_match)
    is_fresh = rng.below(2) == 0
    if not is_fresh {
      for blocker in blockers { release(edit region, edit memory, blocker) }
    }

    ring = region.accept_ring(proposal)
    expect ring.frames.size == count
    expect region.free_bytes() == memory.free_bytes() - proposal.bytes_occupied()
    if is_fresh {
      expect ring.frames.map(buffers => buffers.map(buffer => buffer.pieces))
        == proposal.frames.map(frame => frame.placements)
    }

    expect_fewest(held_in_ring(ring, devices), size, memory)
    expect make_trip(region, ring, rng.below(100)) == proposal.bytes_copied_per_frame()
    region.release_ring(ring)
    expect region.free_bytes() == memory.free_bytes()
  }
}

test "a ring of one gets a single request's proposal, or a better one" (
  seed: u32,
  is_hurried: Bool,
) {
  var rng = random.new(seed)
  for _ in 0..50 {
    size = 3 + rng.below(10)
    steps = if is_hurried { rng.below(40) } else { 10_000 }
    planted = model.plant(edit rng, size, 2 + rng.below(2))
    var region = Region(span(0, planted.end - rng.below(2)))
    _ = region.allocate(size, Users(planted.devices), steps) catch single {
      fallback = ring_refusal_of(edit region, 1, size, planted.devices, steps).fallback
      :staging(expected) = single.fallback else {
        expect is_hurried or fallback == :none_found
        expect single.fallback == :none_found or fallback != :none_found
        continue
      }

      :staging(proposal) = fallback else panic("no proposal")
      lists = expected.placements.count(pieces => pieces.size > 1)
      is_better = rank_of(proposal) < (expected.copies_per_frame(), expected.placements.size, lists)
      expect proposal.frames == [expected] or (is_hurried and is_better)
    }
  }
}

test "a ring of one gets single pieces, though a single request's search runs out of steps first" {
  // The warping unit and the display could share the crumbs, which would leave the camera no room.
  // Trying to pack that list takes about 40 steps for each crumb.
  base = 1 << 40
  crumbs = List.filled_by(400, at => span(base + 2 * at + 1, base + 2 * at + 2))
  warp_reach = crumbs + [span(0, 399), span(base, base + 400)]
  var region = Region(spans.everywhere)
  proposal = ring_proposal_for(edit region, 1, 400, [
    reaching("camera", base + 1, base + 800),
    Device { name: "warp", reach: warp_reach, max_pieces: 400 },
    Device { name: "display", reach: crumbs + [span(400, 800)], max_pieces: 400 },
  ])

  expect rank_of(proposal) == (2, 3, 0)
}
