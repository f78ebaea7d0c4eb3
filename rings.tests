import random
import ./dmabuf {
  BelongsToRing, Buffer, Device, NotAllocated, OutOfDate, Region, Ring, RingRefusal, RingStaging,
  Users,
}
import ./helpers {
  aligned, block_like, expect_fewest, expect_sparing, held_in_ring, pieces_of, proposed_for,
  region_like, release, ring_proposal_for, ring_refusal_of, singles, tiny_staged_ring,
}
import ./model { Memory }
import ./spans { address_limit }
import ./test/setup { block, gatherer, mib, reaching, span }

test "a ring is allocated and released as a whole" {
  var region = Region(span(0, 100))
  ring = region.allocate_ring(3, 20, aligned())
  expect pieces_of(ring) == [[span(0, 20)], [span(32, 52)], [span(64, 84)]]
  expect region.free_bytes() == 40

  expect ring.buffer(4, 0).pieces == [span(32, 52)] and ring.buffers(4) == ring.frames[1]
  expect region.release(ring.buffer(4, 0)) fails BelongsToRing {}
  expect region.has_ring(ring) and region.free_bytes() == 40
  region.release_ring(ring)
  expect region.free_bytes() == 100

  again = region.allocate_ring(3, 20, aligned())
  expect region.release_ring(ring) fails NotAllocated {}
  expect region.release(ring.frames[1][0]) fails NotAllocated {}
  expect region.has_ring(again) and region.free_bytes() == 40
}

test "a refused ring says how many frames could be shared" {
  var region = Region(span(0, 100))
  expect region.allocate_ring(4, 20, aligned()) fails RingRefusal {
    reason: :no_room,
    shared_count: 3,
    fallback: :none_found,
  }

  paged = Users([Device { name: "paged", boundary: 16 }])
  expect region.allocate_ring(2, 20, paged) fails RingRefusal {
    reason: :too_many_boundaries,
    shared_count: 0,
    fallback: :none_found,
  }

  expect region.free_bytes() == 100
}

test "a ring's buffers may be lists" {
  var region = Region(span(0, 40))
  ring = region.allocate_ring(3, 12, Users([Device { name: "paged", boundary: 8, max_pieces: 2 }]))
  expect pieces_of(ring)
    == [[span(0, 8), span(8, 12)], [span(12, 16), span(16, 24)], [span(24, 32), span(32, 36)]]
}

test "the longest ring fills its region, and the largest doesn't overflow" {
  users = gatherer(1)
  var small = Region(span(0, 4 * mib)), large = Region(spans.everywhere)
  expect small.allocate_ring(1024, 4096, users).frames.size == 1024 and small.free_bytes() == 0
  expect large.allocate_ring(1024, 1 << 61, users) fails RingRefusal {
    reason: :no_room,
    shared_count: 2,
    fallback: :none_found,
  }

  expect large.free_bytes() == address_limit
}

test "a ring has the buffers that single requests get in another region" (seed: u32) {
  var rng = random.new(seed), memory = Memory(span(0, model.space))
  var region = Region(span(0, model.space)), twin = Region(region.span)
  var live = List<(Ring, List<Buffer>)>()
  for _ in 0..60 {
    if live.size > 0 and rng.below(3) == 0 {
      (ring, buffers) = live.remove(rng.below(live.size))
      region.release_ring(ring)
      for buffer in buffers {
        twin.release(buffer)
        memory.free_pieces(buffer.pieces)
      }
    }

    count = 1 + rng.below(5)
    size = 1 + rng.below(8)
    users = Users(model.random_devices(edit rng, rng.below(3)))
    buffers = singles(edit twin, count, size, users)
    ring = region.allocate_ring(count, size, users) catch refusal {
      expect refusal.shared_count == max(buffers.size, memory.most_stacked(size, users.devices))
      expect refusal.shared_count < count
      expect twin.allocate(size, users, 0) fails dmabuf.Refusal { reason, .. }
        and reason == refusal.reason
      for buffer in buffers { twin.release(buffer) }
      expect region.free_bytes() == memory.free_bytes()
      continue
    }

    if buffers.size < count {
      expect ring.frames.size == count <= memory.most_stacked(size, users.devices)
      expect_fewest(held_in_ring(ring, users.devices), size, memory)
      region.release_ring(ring)
      for buffer in buffers { twin.release(buffer) }
      continue
    }

    expect pieces_of(ring) == buffers.map(buffer => buffer.pieces)
    for buffer in buffers {
      expect memory.take_pieces(buffer.pieces, size, users.devices)
    }

    live.push((ring, buffers))
    expect region.free_bytes() == memory.free_bytes()
  }
}

test "a staged ring has lists for the group that needs them" {
  var region = Region(span(0, 64))
  camera = Device { ..reaching("camera", 0, 32), boundary: 8, max_pieces: 2 }
  pipeline = [camera, reaching("display", 32, 64)]
  expect "{ring_refusal_of(edit region, 2, 12, pipeline)}"
    == "the region has no address that every device can reach; 0 frames could be shared; "
      + "a staging copy from camera to display would copy 12 bytes per frame, "
      + "and the ring would occupy 48 bytes"

  proposal = ring_proposal_for(edit region, 2, 12, pipeline)
  expect proposal.bytes_copied_per_frame() == 12 and proposal.bytes_occupied() == 48
  expect proposed_for(proposal, 0) == [[span(0, 8), span(8, 12)], [span(12, 16), span(16, 24)]]
  expect proposed_for(proposal, 1) == [[span(32, 44)], [span(44, 56)]]
  expect region.free_bytes() == 64
}

test "the later group goes first if that's the only way to fit" {
  var region = Region(span(0, 48))
  camera = Device { ..reaching("camera", 0, 48), boundary: 8, max_pieces: 2 }
  proposal = ring_proposal_for(edit region, 2, 12, [camera, reaching("display", 0, 24)])
  expect proposed_for(proposal, 1) == [[span(0, 12)], [span(12, 24)]]
}

test "the longest ring gets a simple plan, at a step for each buffer" {
  var region = Region(span(0, 8 * mib))
  pipeline = [reaching("camera", 0, 4 * mib), reaching("display", 4 * mib, 8 * mib)]
  expect ring_proposal_for(edit region, 1024, 4096, pipeline).bytes_occupied() == 8 * mib

  // Three more steps try each device alone, and the two together.
  expect ring_refusal_of(edit region, 1024, 4096, pipeline, 2051).fallback is :staging(_)
  expect ring_refusal_of(edit region, 1024, 4096, pipeline, 2050).fallback == :out_of_steps
}

test "a ring's proposal is out of date if any one byte of it has been taken" {
  var region = Region(span(0, 12))
  proposal =
    ring_proposal_for(edit region, 3, 2, [reaching("camera", 0, 6), reaching("display", 6, 12)])
  taken = each(0..12)
  intruder = block(edit region, span(taken, taken + 1))
  expect region.accept_ring(proposal) fails OutOfDate {}
  expect region.free_bytes() == 11

  region.release(intruder)
  ring = region.accept_ring(proposal)
  expect [0, 1].all(buffer => pieces_of(ring, buffer) == proposed_for(proposal, buffer))
  expect region.accept_ring(proposal) fails OutOfDate {}
  expect region.release(ring.frames[2][1]) fails BelongsToRing {}
  expect region.free_bytes() == 0

  region.release_ring(ring)
  expect region.free_bytes() == 12
}

test "a frame that's shortened leaves room to shorten an earlier one" {
  var region = Region(span(0, 70))
  blocker = block(edit region, span(36, 37))
  low = [span(0, 4), span(16, 26), span(42, 47), span(48, 53)]
  high = [span(22, 26), span(30, 40), span(60, 70)]
  proposal = ring_proposal_for(edit region, 2, 10, [
    Device { name: "camera", reach: low, max_pieces: 2 },
    Device { name: "display", reach: high, max_pieces: 2 },
  ])

  expect proposal.frames[0].placements[0] == [span(0, 4), span(16, 22)]
  expect proposal.frames[1].placements[1] == [span(22, 26), span(30, 36)]

  region.release(blocker)
  ring = region.accept_ring(proposal)
  expect pieces_of(ring, 0) == [[span(16, 26)], [span(42, 47), span(48, 53)]]
  expect pieces_of(ring, 1) == [[span(60, 70)], [span(30, 40)]]
}

test "two groups divide the memory that both can reach" {
  var region = Region(span(0, 48))
  display = Device { name: "display", reach: [span(0, 16), span(32, 48)] }
  refusal = ring_refusal_of(edit region, 3, 8, [reaching("camera", 0, 32), display])
  expect refusal.reason == :no_room and refusal.shared_count == 2
  :staging(proposal) = refusal.fallback else panic("no proposal")
  expect proposal.bytes_copied_per_frame() == 8 and proposal.bytes_occupied() == 48
  expect proposed_for(proposal, 0) == [[span(0, 8)], [span(16, 24)], [span(24, 32)]]
  expect proposed_for(proposal, 1) == [[span(8, 16)], [span(32, 40)], [span(40, 48)]]

  intruder = region.allocate(1, Users([]))
  expect region.accept_ring(proposal) fails OutOfDate {}
  expect region.free_bytes() == 47
  region.release(intruder)
  expect region.has_ring(region.accept_ring(proposal)) and region.free_bytes() == 0
}

fn headset() -> List<Device> {
  display = Device { name: "display", reach: [span(0, 32 * mib), span(80 * mib, 128 * mib)] }
  [reaching("camera", 0, 80 * mib), Device { name: "warp" }, display]
}

test "a headset's eight frames are staged, and only that spends steps" {
  var region = Region(span(0, 128 * mib))
  expect ring_refusal_of(edit region, 8, 8 * mib, headset()).shared_count == 4
  proposal = ring_proposal_for(edit region, 8, 8 * mib, headset())
  expect proposal.bytes_copied_per_frame() == 8 * mib and proposal.bytes_occupied() == 128 * mib

  expect ring_refusal_of(edit region, 8, 8 * mib, headset(), 0)
    == RingRefusal { reason: :no_room, shared_count: 4, fallback: :out_of_steps }
  ring = region.allocate_ring(4, 8 * mib, Users(headset()), 0)
  expect ring.frames.map(buffers => buffers.size) == [1, 1, 1, 1]

  var memory = List.filled(128 * mib, u8(0))
  for frame in 0..5 {
    for position in 0..2 {
      expect region.hand_over(edit memory, ring, frame, position) == 0
    }
  }
}

test "the default steps are enough when three groups of eight all compete" {
  // Each device has six slots of its own, above six that all three need a third of.
  var region = Region(span(0, 24))
  devices = [6, 12, 18].map(own => Device { name: "", reach: [span(0, 6), span(own, own + 6)] })
  proposal = ring_proposal_for(edit region, 8, 1, devices)
  expect proposal.bytes_copied_per_frame() == 2 and proposal.bytes_occupied() == 24
}

// A plan's copies, groups and scattered buffers. Lower is better.
type Rank = (Int, Int, Int)

fn rank_of(proposal: RingStaging) -> Rank {
  first = proposal.frames[0]
  scattered = proposal.frames.sum(frame => frame.placements.count(pieces => pieces.size > 1))
  (model.copies_in(first.buffer_of_device), first.placements.size, scattered)
}

// The best plan that has only single pieces, or that can be built by asking for one group's buffers
// after another's.
fn rank_to_match(
  edit region: Region,
  memory: Memory,
  count: Int,
  size: Int,
  devices: [Device],
) -> Rank? {
  var ranks = List<Rank>()
  for grouping in model.groupings(devices.size) {
    copies = model.copies_in(grouping)
    groups = List.filled_by(Set.of(grouping).size, at => model.users_of(at, grouping, devices))
    if memory.fits_single_pieces(count, size, groups) { ranks.push((copies, groups.size, 0)) }

    for order in model.orders(groups.size) {
      var buffers = List<Buffer>()
      for group in order {
        buffers.append(singles(edit region, count, size, Users(groups[group])))
      }

      if buffers.size == count * groups.size {
        ranks.push((copies, groups.size, buffers.count(buffer => buffer.pieces.size > 1)))
      }

      for buffer in buffers { region.release(buffer) }
    }
  }

  ranks.min()
}

// Hands a frame through every device, each of which writes it anew. Returns the bytes copied.
fn make_trip(region: Region, ring: Ring, frame: Int) -> Int {
  var bytes = List.filled_by(region.span.size(), at => u8(at)), copied = 0
  for position in 0..ring.buffer_of_device.size - 1 {
    source = ring.buffer(frame, position)
    expect source == ring.frames[frame % ring.frames.size][ring.buffer_of_device[position]]
    picture = List.filled_by(source.size, at => u8(100 + 20 * position + at))
    region.write_frame(edit bytes, source, picture)

    var expected = copy bytes
    region.write_frame(edit expected, ring.buffer(frame, position + 1), picture)
    copied += region.hand_over(edit bytes, ring, frame, position)
    expect bytes == expected
  }

  copied
}

test "staged rings in fragmented memory agree with the model" (seed: u32) {
  var rng = random.new(seed)
  for _ in 0..15 {
    var region = Region(span(0, model.space)), memory = model.fragmented(edit rng, 8)
    blockers = block_like(edit region, memory)
    count = 1 + rng.below(8)
    size = 1 + rng.below(20 / count)
    devices = model.rival_devices(edit rng, 2 + rng.below(2))
    refusal = {
      _ = region.allocate_ring(count, size, Users(devices))
      continue  // They can share a ring.
    } catch error {
      error
    }

    expect region.free_bytes() == memory.free_bytes()

    to_match = rank_to_match(edit region, memory, count, size, devices)
    :staging(proposal) = refusal.fallback else {
      expect refusal.fallback == :none_found and to_match is none
      continue
    }

    expect to_match is none or rank_of(proposal) <= (try to_match)
    is_fresh = rng.below(2) == 0
    if not is_fresh {
      for blocker in blockers { release(edit region, edit memory, blocker) }
    }

    ring = region.accept_ring(proposal)
    expect ring.frames.size == count
    expect region.free_bytes() == memory.free_bytes() - proposal.bytes_occupied()
    if is_fresh {
      expect ring.frames.map(buffers => buffers.map(buffer => buffer.pieces))
        == proposal.frames.map(frame => frame.placements)
    }

    expect_fewest(held_in_ring(ring, devices), size, memory)
    expect make_trip(region, ring, rng.below(100)) == proposal.bytes_copied_per_frame()
    region.release_ring(ring)
    expect region.free_bytes() == memory.free_bytes()
  }
}

test "a ring of one gets a single request's proposal, or a better one" (
  seed: u32,
  is_hurried: Bool,
) {
  var rng = random.new(seed)
  for _ in 0..50 {
    size = 3 + rng.below(10)
    steps = if is_hurried { rng.below(40) } else { 10_000 }
    planted = model.plant(edit rng, size, 2 + rng.below(2))
    var region = Region(span(0, planted.end - rng.below(2)))
    _ = region.allocate(size, Users(planted.devices), steps) catch single {
      fallback = ring_refusal_of(edit region, 1, size, planted.devices, steps).fallback
      :staging(expected) = single.fallback else {
        expect is_hurried or fallback == :none_found
        expect single.fallback == :none_found or fallback != :none_found
        continue
      }

      :staging(proposal) = fallback else panic("no proposal")
      lists = expected.placements.count(pieces => pieces.size > 1)
      is_better = rank_of(proposal) < (expected.copies_per_frame(), expected.placements.size, lists)
      expect proposal.frames == [expected] or (is_hurried and is_better)
    }
  }
}

test "a ring of one gets single pieces, though a single request's search runs out of steps first" {
  // The warping unit and the display could share the crumbs, which would leave the camera no room.
  // Trying to pack that list takes about 40 steps for each crumb.
  base = 1 << 40
  crumbs = List.filled_by(400, at => span(base + 2 * at + 1, base + 2 * at + 2))
  warp_reach = crumbs + [span(0, 399), span(base, base + 400)]
  var region = Region(spans.everywhere)
  proposal = ring_proposal_for(edit region, 1, 400, [
    reaching("camera", base + 1, base + 800),
    Device { name: "warp", reach: warp_reach, max_pieces: 400 },
    Device { name: "display", reach: crumbs + [span(400, 800)], max_pieces: 400 },
  ])

  expect rank_of(proposal) == (2, 3, 0)
}

fn two_piece_device(boundary: Int) -> Device { Device { name: "paged", boundary, max_pieces: 2 } }

test "a ring is shared if its frames fit end to end, though single requests would fall short" {
  var region = Region(span(0, 48 * mib))
  devices = [two_piece_device(4 * mib)]
  twelve = region.allocate_ring(12, 3 * mib, Users(devices))
  expect pieces_of(twelve).flat_map(pieces => pieces)
    == List.filled_by(12, at => span(4 * at * mib, (4 * at + 3) * mib))
  region.release_ring(twelve)

  thirteen = region.allocate_ring(13, 3 * mib, Users(devices))
  expect thirteen.frames.size == 13 and region.free_bytes() == 9 * mib
  region.release_ring(thirteen)

  sixteen = region.allocate_ring(16, 3 * mib, Users(devices), 0)
  expect sixteen.frames.size == 16 and region.free_bytes() == 0
  region.release_ring(sixteen)

  expect ring_refusal_of(edit region, 17, 3 * mib, devices)
    == RingRefusal { reason: :no_room, shared_count: 16, fallback: :none_found }
  expect region.free_bytes() == 48 * mib
}

test "frames fit end to end through a scarce range" {
  var region = Region(span(0, 20), scarce: span(0, 4))
  devices = [two_piece_device(4)]
  expect ring_refusal_of(edit region, 7, 3, devices)
    == RingRefusal { reason: :no_room, shared_count: 6, fallback: :none_found }
  expect region.allocate_ring(6, 3, Users(devices)).frames.size == 6 and region.free_bytes() == 2
}

test "a ring that fits end to end isn't staged" {
  var region = Region(span(0, 36)), memory = List.filled(36, u8(0))
  camera = Device { ..two_piece_device(4), reach: [span(0, 24)] }
  display = Device { name: "display", reach: [span(0, 12), span(24, 36)], max_pieces: 2 }
  ring = region.allocate_ring(4, 3, Users([camera, display]))
  expect spans.merged(pieces_of(ring).flat_map(pieces => pieces)) == [span(0, 12)]
  for frame in 0..4 { expect region.hand_over(edit memory, ring, frame, 0) == 0 }
}

test "the longest ring that could lie one frame after another is shared, and counted" (seed: u32) {
  var rng = random.new(seed)
  for _ in 0..15 {
    memory = model.fragmented(edit rng, 8)
    scarce = model.random_range(edit rng)
    var region = region_like(memory, scarce), marked = region_like(memory, scarce)
    var unmarked = region_like(memory)

    size = 2 + rng.below(9)
    users = Users(model.random_devices(edit rng, 1 + rng.below(2)))
    in_a_row = max(
      singles(edit marked, model.space, size, users).size,
      singles(edit unmarked, model.space, size, users).size,
    )

    longest = max(in_a_row, memory.most_stacked(size, users.devices))
    expect ring_refusal_of(edit region, longest + 1, size, users.devices, 0).shared_count == longest
    for count in in_a_row + 1..=longest {
      ring = region.allocate_ring(count, size, users, 0)
      expect ring.frames.size == count and ring.frames.all(buffers => buffers.size == 1)
      expect_sparing(held_in_ring(ring, users.devices), size, memory, scarce)
      region.release_ring(ring)
    }

    expect region.free_bytes() == memory.free_bytes()
  }
}

test "frames that only fit end to end settle in a fixed order" {
  var region = Region(span(0, 20), scarce: span(0, 4))
  expect pieces_of(region.allocate_ring(6, 3, Users([two_piece_device(4)]))) == [
    [span(0, 3)],
    [span(4, 6), span(18, 19)],
    [span(6, 8), span(8, 9)],
    [span(9, 12)],
    [span(12, 15)],
    [span(15, 16), span(16, 18)],
  ]
}

test "a proposal for two devices takes five steps for one frame, and seven for two" {
  var region = Region(span(0, 200))
  pipeline = [reaching("camera", 0, 100), reaching("display", 100, 200)]
  for (count, steps) in [(1, 5), (2, 7)] {
    expect ring_refusal_of(edit region, count, 40, pipeline, steps).fallback is :staging(_)
    expect ring_refusal_of(edit region, count, 40, pipeline, steps - 1).fallback == :out_of_steps
  }
}

test "a buffer belongs to its ring only until that's released" {
  var region = Region(span(0, 8))
  ring = tiny_staged_ring(edit region)
  expect region.release(ring.buffer(1, 0)) fails error
    and "{error}" == "the buffer belongs to a ring, which is released as a whole"

  region.release_ring(ring)
  expect region.release(ring.buffer(1, 0)) fails error
    and "{error}" == "the buffer isn't allocated in this region"
}

test "a refused ring's message counts the frames that could be shared" {
  var region = Region(span(0, 30))
  expect "{ring_refusal_of(edit region, 2, 20, [])}"
    == "there isn't enough free memory within the devices' limits; 1 frame could be shared; "
      + "no staging copy was found"
}
