// Allocating and releasing rings that their devices share.

import random
import ./dmabuf { BelongsToRing, Buffer, Device, NotAllocated, Region, Ring, RingRefusal, Users }
import ./helpers {
  aligned, expect_fewest, expect_sparing, held_in_ring, pieces_of, region_like, ring_refusal_of,
  singles, tiny_staged_ring,
}
import ./model { Memory }
import ./spans { address_limit }
import ./test/setup { gatherer, mib, span }

test "a ring is allocated and released as a whole" {
  var region = Region(span(0, 100))
  ring = region.allocate_ring(3, 20, aligned())
  expect pieces_of(ring) == [[span(0, 20)], [span(32, 52)], [span(64, 84)]]
  expect region.free_bytes() == 40

  expect ring.buffer(4, 0).pieces == [span(32, 52)] and ring.buffers(4) == ring.frames[1]
  expect region.release(ring.buffer(4, 0)) fails BelongsToRing {}
  expect region.has_ring(ring) and region.free_bytes() == 40
  region.release_ring(ring)
  expect region.free_bytes() == 100

  again = region.allocate_ring(3, 20, aligned())
  expect region.release_ring(ring) fails NotAllocated {}
  expect region.release(ring.frames[1][0]) fails NotAllocated {}
  expect region.has_ring(again) and region.free_bytes() == 40
}

test "a buffer belongs to its ring only until that's released" {
  var region = Region(span(0, 8))
  ring = tiny_staged_ring(edit region)
  expect region.release(ring.buffer(1, 0)) fails error
    and "{error}" == "the buffer belongs to a ring, which is released as a whole"

  region.release_ring(ring)
  expect region.release(ring.buffer(1, 0)) fails error
    and "{error}" == "the buffer isn't allocated in this region"
}

test "a ring's buffers may be lists" {
  var region = Region(span(0, 40))
  ring = region.allocate_ring(3, 12, Users([Device { name: "paged", boundary: 8, max_pieces: 2 }]))
  expect pieces_of(ring)
    == [[span(0, 8), span(8, 12)], [span(12, 16), span(16, 24)], [span(24, 32), span(32, 36)]]
}

test "the longest ring fills its region, and the largest doesn't overflow" {
  users = gatherer(1)
  var small = Region(span(0, 4 * mib)), large = Region(spans.everywhere)
  expect small.allocate_ring(1024, 4096, users).frames.size == 1024 and small.free_bytes() == 0
  expect large.allocate_ring(1024, 1 << 61, users) fails RingRefusal {
    reason: :no_room,
    shared_count: 2,
    fallback: :none_found,
  }

  expect large.free_bytes() == address_limit
}

test "a refused ring says how many frames could be shared" {
  var region = Region(span(0, 100))
  expect region.allocate_ring(4, 20, aligned()) fails RingRefusal {
    reason: :no_room,
    shared_count: 3,
    fallback: :none_found,
  }

  paged = Users([Device { name: "paged", boundary: 16 }])
  expect region.allocate_ring(2, 20, paged) fails RingRefusal {
    reason: :too_many_boundaries,
    shared_count: 0,
    fallback: :none_found,
  }

  expect region.free_bytes() == 100
}

test "a refused ring's message counts the frames that could be shared" {
  var region = Region(span(0, 30))
  expect "{ring_refusal_of(edit region, 2, 20, [])}"
    == "there isn't enough free memory within the devices' limits; 1 frame could be shared; "
      + "no staging copy was found"
}

test "a ring has the buffers that single requests get in another region" (seed: u32) {
  var rng = random.new(seed), memory = Memory(span(0, model.space))
  var region = Region(span(0, model.space)), twin = Region(region.span)
  var live = List<(Ring, List<Buffer>)>()
  for _ in 0..60 {
    if live.size > 0 and rng.below(3) == 0 {
      (ring, buffers) = live.remove(rng.below(live.size))
      region.release_ring(ring)
      for buffer in buffers {
        twin.release(buffer)
        memory.free_pieces(buffer.pieces)
      }
    }

    count = 1 + rng.below(5)
    size = 1 + rng.below(8)
    users = Users(model.random_devices(edit rng, rng.below(3)))
    buffers = singles(edit twin, count, size, users)
    ring = region.allocate_ring(count, size, users) catch refusal {
      expect refusal.shared_count == max(buffers.size, memory.most_stacked(size, users.devices))
      expect refusal.shared_count < count
      expect twin.allocate(size, users, 0) fails dmabuf.Refusal { reason, .. }
        and reason == refusal.reason
      for buffer in buffers { twin.release(buffer) }
      expect region.free_bytes() == memory.free_bytes()
      continue
    }

    if buffers.size < count {
      expect ring.frames.size == count <= memory.most_stacked(size, users.devices)
      expect_fewest(held_in_ring(ring, users.devices), size, memory)
      region.release_ring(ring)
      for buffer in buffers { twin.release(buffer) }
      continue
    }

    expect pieces_of(ring) == buffers.map(buffer => buffer.pieces)
    for buffer in buffers {
      expect memory.take_pieces(buffer.pieces, size, users.devices)
    }

    live.push((ring, buffers))
    expect region.free_bytes() == memory.free_bytes()
  }
}

fn two_piece_device(boundary: Int) -> Device { Device { name: "paged", boundary, max_pieces: 2 } }

test "a ring is shared if its frames fit end to end, though single requests would fall short" {
  var region = Region(span(0, 48 * mib))
  devices = [two_piece_device(4 * mib)]
  twelve = region.allocate_ring(12, 3 * mib, Users(devices))
  expect pieces_of(twelve).flat_map(pieces => pieces)
    == List.filled_by(12, at => span(4 * at * mib, (4 * at + 3) * mib))
  region.release_ring(twelve)

  thirteen = region.allocate_ring(13, 3 * mib, Users(devices))
  expect thirteen.frames.size == 13 and region.free_bytes() == 9 * mib
  region.release_ring(thirteen)

  sixteen = region.allocate_ring(16, 3 * mib, Users(devices), 0)
  expect sixteen.frames.size == 16 and region.free_bytes() == 0
  region.release_ring(sixteen)

  expect ring_refusal_of(edit region, 17, 3 * mib, devices)
    == RingRefusal { reason: :no_room, shared_count: 16, fallback: :none_found }
  expect region.free_bytes() == 48 * mib
}

test "a ring that fits end to end isn't staged" {
  var region = Region(span(0, 36)), memory = List.filled(36, u8(0))
  camera = Device { ..two_piece_device(4), reach: [span(0, 24)] }
  display = Device { name: "display", reach: [span(0, 12), span(24, 36)], max_pieces: 2 }
  ring = region.allocate_ring(4, 3, Users([camera, display]))
  expect spans.merged(pieces_of(ring).flat_map(pieces => pieces)) == [span(0, 12)]
  for frame in 0..4 { expect region.hand_over(edit memory, ring, frame, 0) == 0 }
}

test "frames fit end to end through a scarce range" {
  var region = Region(span(0, 20), scarce: span(0, 4))
  devices = [two_piece_device(4)]
  expect ring_refusal_of(edit region, 7, 3, devices)
    == RingRefusal { reason: :no_room, shared_count: 6, fallback: :none_found }
  expect region.allocate_ring(6, 3, Users(devices)).frames.size == 6 and region.free_bytes() == 2
}

test "frames that only fit end to end settle in a fixed order" {
  var region = Region(span(0, 20), scarce: span(0, 4))
  expect pieces_of(region.allocate_ring(6, 3, Users([two_piece_device(4)]))) == [
    [span(0, 3)],
    [span(4, 6), span(18, 19)],
    [span(6, 8), span(8, 9)],
    [span(9, 12)],
    [span(12, 15)],
    [span(15, 16), span(16, 18)],
  ]
}

test "the longest ring that could lie one frame after another is shared, and counted" (seed: u32) {
  var rng = random.new(seed)
  for _ in 0..15 {
    memory = model.fragmented(edit rng, 8)
    scarce = model.random_range(edit rng)
    var region = region_like(memory, scarce), marked = region_like(memory, scarce)
    var unmarked = region_like(memory)

    size = 2 + rng.below(9)
    users = Users(model.random_devices(edit rng, 1 + rng.below(2)))
    in_a_row = max(
      singles(edit marked, model.space, size, users).size,
      singles(edit unmarked, model.space, size, users).size,
    )

    longest = max(in_a_row, memory.most_stacked(size, users.devices))
    expect ring_refusal_of(edit region, longest + 1, size, users.devices, 0).shared_count == longest
    for count in in_a_row + 1..=longest {
      ring = region.allocate_ring(count, size, users, 0)
      expect ring.frames.size == count and ring.frames.all(buffers => buffers.size == 1)
      expect_sparing(held_in_ring(ring, users.devices), size, memory, scarce)
      region.release_ring(ring)
    }

    expect region.free_bytes() == memory.free_bytes()
  }
}
