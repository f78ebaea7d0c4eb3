// Proposing and accepting a staging copy for a single request.

import random
import ./dmabuf { Device, OutOfDate, Region, Users }
import ./helpers { UnitBits, in_units, magnified, proposal_for, refusal_of, region_like, try_out }
import ./model { Memory }
import ./spans { address_limit }
import ./test/setup { block, reaching, span }

test "a refusal proposes a staging copy, and allocates nothing until that's accepted" {
  var region = Region(span(0, 200))
  pipeline = [reaching("camera", 0, 100), reaching("warp", 0, 200), reaching("display", 100, 200)]
  expect "{refusal_of(edit region, 40, pipeline)}"
    == "the region has no address that every device can reach; "
      + "a staging copy from warp to display would copy 40 bytes per frame"

  proposal = proposal_for(edit region, 40, pipeline)
  expect proposal.buffer_of_device == [0, 0, 1] and proposal.bytes_copied_per_frame() == 40
  expect region.free_bytes() == 200

  buffers = region.accept(proposal)
  expect buffers.map(buffer => buffer.pieces) == [[span(0, 40)], [span(100, 140)]]
  expect region.free_bytes() == 120
}

test "an odd device in the middle costs two copies, but only one more buffer" {
  var region = Region(span(0, 200))
  pipeline = [reaching("camera", 0, 100), reaching("warp", 100, 200), reaching("display", 0, 100)]
  proposal = proposal_for(edit region, 40, pipeline)
  expect proposal.buffer_of_device == [0, 1, 0] and proposal.bytes_copied_per_frame() == 80
}

test "the first buffer leaves the only place that suits the second" {
  var region = Region(span(0, 32))
  pipeline = [reaching("camera", 1, 32), Device { name: "display", alignment: 32 }]
  expect proposal_for(edit region, 16, pipeline).placements == [[span(16, 32)], [span(0, 16)]]
}

test "the first buffer doesn't scatter the second, if both can be single pieces" {
  var region = Region(span(0, 48))
  display = Device {
    name: "display",
    reach: [span(0, 16), span(32, 47)],
    alignment: 32,
    max_pieces: 2,
  }

  proposal = proposal_for(edit region, 16, [reaching("camera", 1, 32), display])
  expect proposal.placements == [[span(16, 32)], [span(0, 16)]]
}

test "the copy moves earlier if the later one's buffers would collide" {
  var region = Region(span(0, 100))
  camera = Device { name: "camera", reach: [span(0, 10), span(50, 60)] }
  pipeline = [camera, reaching("warp", 0, 15), reaching("display", 5, 15)]
  expect proposal_for(edit region, 10, pipeline).buffer_of_device == [0, 1, 1]
}

test "two lists divide a hole that both devices need" {
  var region = Region(span(0, 22))
  camera = Device { name: "camera", reach: [span(0, 6), span(7, 15)], max_pieces: 8 }
  display = Device { name: "display", reach: [span(7, 15), span(16, 22)], max_pieces: 8 }
  expect proposal_for(edit region, 10, [camera, display]).placements
    == [[span(0, 6), span(7, 11)], [span(11, 15), span(16, 22)]]
}

test "a list makes room for a buffer between its pieces" {
  var region = Region(span(0, 48))
  camera = Device { name: "camera", reach: [span(0, 8), span(40, 48)], max_pieces: 4 }
  display = Device { name: "display", reach: [span(0, 16), span(40, 48)] }
  expect proposal_for(edit region, 12, [camera, display]).placements
    == [[span(0, 4), span(40, 48)], [span(4, 16)]]
}

test "no copy is proposed if a device has no room of its own" {
  var region = Region(span(0, 200))
  refusal = refusal_of(edit region, 40, [reaching("camera", 0, 100), reaching("display", 100, 139)])
  expect refusal.fallback == :none_found
}

// Memory has three slots that each hold one frame, and bit n says whether a device reaches slot n.
type Slots = Int where 1 <= it <= 7

fn slot_device(slots: Slots) -> Device {
  reach = [0, 1, 2].filter(n => (slots >> n) & 1 == 1).map(n => span(16 * n, 16 * n + 16))
  Device { name: "slots {slots}", reach, alignment: 16 }
}

test "a later plan replaces the first if it needs fewer copies" {
  var region = Region(span(0, 48))
  pipeline = [0b001, 0b100, 0b011, 0b010, 0b100].map(slots => slot_device(slots))
  expect proposal_for(edit region, 16, pipeline).buffer_of_device == [0, 1, 2, 2, 1]
}

test "seven devices get the fewest copies and buffers" (slots: [Slots; 7]) {
  var region = Region(span(0, 48))
  devices = slots.map(each_slots => slot_device(each_slots))
  best = try Memory(region.span).best_contiguous_staging(16, devices)
  if best.0 == 0 { return }

  proposal = proposal_for(edit region, 16, devices)
  expect (proposal.copies_per_frame(), proposal.placements.size) == best
}

test "a proposal for two devices takes five steps" {
  var region = Region(span(0, 200))
  pipeline = [reaching("camera", 0, 100), reaching("display", 100, 200)]
  expect refusal_of(edit region, 40, pipeline, 5).fallback is :staging(_)
  expect "{refusal_of(edit region, 40, pipeline, 4)}"
    == "the region has no address that every device can reach; "
      + "no staging copy was found within max_staging_steps"
}

test "a long pipeline gets a proposal, unless its steps run out first" {
  half = address_limit / 2
  var region = Region(spans.everywhere)
  pipeline = List.filled_by(41, at => reaching("{at}", at % 2 * half, (at % 2 + 1) * half))
  expect proposal_for(edit region, half, pipeline).bytes_copied_per_frame() == i128(half) * 40
  expect refusal_of(edit region, half, pipeline, 50).fallback == :out_of_steps
}

test "a proposal that's out of date allocates neither buffer" {
  var region = Region(span(0, 200))
  pipeline = [reaching("camera", 0, 100), reaching("display", 100, 200)]
  proposal = proposal_for(edit region, 40, pipeline)
  intruder = block(edit region, span(139, 140))
  expect region.accept(proposal) fails OutOfDate {}
  expect region.free_bytes() == 199

  region.release(intruder)
  expect region.accept(proposal).size == 2
  expect region.accept(proposal) fails OutOfDate {}
}

test "accepting keeps the copy, even if the devices could now share a buffer" {
  var region = Region(span(0, 48))
  blocker = block(edit region, span(16, 32))
  proposal = proposal_for(edit region, 16, [reaching("camera", 0, 32), reaching("display", 16, 48)])
  expect proposal.placements == [[span(0, 16)], [span(32, 48)]]

  region.release(blocker)
  expect region.accept(proposal).map(buffer => buffer.pieces) == proposal.placements
  expect region.accept(proposal) fails error
    and "{error}" == "the memory for the staging copy is no longer free"
}

test "a proposal's list becomes a single piece if one fits by the time that it's accepted" {
  var region = Region(span(0, 32))
  blocker = block(edit region, span(6, 7))
  camera = Device { ..reaching("camera", 0, 16), max_pieces: 2 }
  proposal = proposal_for(edit region, 10, [camera, reaching("display", 16, 32)])
  expect proposal.placements[0] == [span(0, 1), span(7, 16)]

  region.release(blocker)
  expect region.accept(proposal).map(buffer => buffer.pieces) == [[span(0, 10)], [span(16, 26)]]
}

test "a buffer that's shortened leaves room to shorten an earlier one" {
  var region = Region(span(0, 40))
  blocker = block(edit region, span(34, 35))
  camera = Device { name: "camera", reach: [span(0, 6), span(8, 12), span(16, 26)], max_pieces: 2 }
  display = Device { name: "display", reach: [span(19, 26), span(30, 40)], max_pieces: 2 }
  proposal = proposal_for(edit region, 10, [camera, display])
  expect proposal.placements.all(pieces => pieces.size == 2)

  region.release(blocker)
  expect region.accept(proposal).map(buffer => buffer.pieces) == [[span(16, 26)], [span(30, 40)]]
}

test "proposals in fragmented memory agree with the model" (seed: u32, is_contiguous: Bool) {
  var rng = random.new(seed)
  memory = model.fragmented(edit rng, 6)
  var region = region_like(memory)
  for _ in 0..20 {
    size = 3 + rng.below(10)
    var devices = model.random_devices(edit rng, 2 + rng.below(3))
    if is_contiguous {
      for edit device in devices { device.max_pieces = 1 }
    }

    if memory.fewest_pieces(size, devices) is not none { continue }

    fallback = refusal_of(edit region, size, devices).fallback
    best = memory.best_contiguous_staging(size, devices)
    if fallback is :staging(proposal) {
      expect proposal.size == size
      _ = try_out(edit region, memory, proposal, devices)

      // Where a device can take several pieces, a plan may be better than any contiguous one.
      cost = (proposal.copies_per_frame(), proposal.placements.size)
      if is_contiguous { expect cost == best } else if best is some(bound) { expect cost <= bound }

      // But it has no list unless that saves a copy or a buffer.
      if cost == best { expect proposal.placements.all(pieces => pieces.size == 1) }
    } else {
      expect fallback == :none_found and best is none
    }

    expect region.free_bytes() == memory.free_bytes()
  }
}

test "a proposal is at least as good as a plan that's known to exist" (seed: u32) {
  var rng = random.new(seed)
  for _ in 0..100 {
    size = 3 + rng.below(10)
    count = 2 + rng.below(2)
    planted = model.plant(edit rng, size, count)
    var region = Region(span(0, planted.end))
    _ = region.allocate(size, Users(planted.devices)) catch refusal {
      :staging(proposal) = refusal.fallback else panic("no proposal for {planted}")
      lists = proposal.placements.count(pieces => pieces.size > 1)
      expect (model.copies_in(proposal.buffer_of_device), proposal.placements.size, lists)
        <= (count - 1, count, planted.lists)
    }
  }
}

test "a proposal is the same at every magnitude" (seed: u32, bits: UnitBits) {
  unit = 1 << bits
  var rng = random.new(seed), memory = Memory(span(0, model.space))
  var small = Region(span(0, model.space)), large = Region(span(0, model.space * unit))
  for _ in 0..20 {
    size = 3 + rng.below(10)
    devices = model.random_devices(edit rng, 2 + rng.below(3))
    if memory.fewest_pieces(size, devices) is not none { continue }

    // A bisection takes a step for each address bit, so four devices may need more than the
    // default.
    steps = if devices.size <= 3 { 10_000 } else { 100_000 }
    fallback = refusal_of(edit large, size * unit, magnified(devices, unit), steps).fallback
    :staging(expected) = refusal_of(edit small, size, devices).fallback else {
      expect fallback == :none_found
      continue
    }

    :staging(proposal) = fallback else panic("no proposal")
    expect proposal.buffer_of_device == expected.buffer_of_device
    expect proposal.bytes_copied_per_frame() == expected.bytes_copied_per_frame() * unit
    buffers = large.accept(proposal)
    expect buffers.map(buffer => in_units(buffer.pieces, unit)) == expected.placements
    for buffer in buffers { large.release(buffer) }
  }
}
