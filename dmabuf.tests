import random
import ./helpers { proposal_for, refusal_of, region_like, release, request, try_out }
import ./model { Memory, Sketch }
import ./runs
import ./spans { address_limit }
import ./test/setup { block, gatherer, mib, reaching, span }

test "one piece meets three devices' limits at once" {
  var region = Region(span(0x1000, 0x10_0000))
  users = Users([
    Device { name: "camera", reach: [span(0x2010, 0x8_0000)] },
    Device { name: "warp", alignment: 0x400 },
    Device { name: "display", boundary: 0x1000 },
  ])

  expect region.allocate(0x900, users).pieces == [span(0x2400, 0x2d00)]
  expect region.allocate(0x900, users).pieces == [span(0x3000, 0x3900)]
  expect region.allocate(0x500, users).pieces == [span(0x4000, 0x4500)]
  expect region.allocate(0x400, users).pieces == [span(0x3c00, 0x4000)]
  expect region.free_bytes() == 0xf_f000 - 0x1b00
}

test "a piece may lie across two windows that touch" {
  var region = Region(span(0, 16))
  users = Users([Device { name: "a", reach: [span(8, 12), span(4, 8)] }])
  expect region.allocate(8, users).pieces == [span(4, 12)]
}

test "a refusal says why" {
  var region = Region(span(100, 200))
  low = Users([Device { name: "low", reach: [span(0, 100)] }])
  expect region.allocate(1, low) fails Refusal { reason: :no_common_address, .. }
  expect region.allocate(101, Users([])) fails Refusal { reason: :no_room, .. }
  paged = Users([Device { name: "paged", boundary: 16, max_pieces: 2 }])
  expect region.allocate(33, paged) fails Refusal { reason: :too_many_boundaries, .. }
  expect region.free_bytes() == 100

  var empty = Region(span(5, 5))
  expect empty.allocate(1, Users([])) fails Refusal { reason: :no_common_address, .. }
}

test "a second release doesn't free the buffer that took the first one's place" {
  var region = Region(span(0, 64))
  first = region.allocate(64, Users([]))
  region.release(first)
  second = region.allocate(64, Users([]))
  expect second.pieces == first.pieces
  expect region.release(first) fails NotAllocated {}
  expect region.has(second) and region.free_bytes() == 0
}

test "the largest numbers don't overflow" {
  var region = Region(spans.everywhere)
  strict = Users([Device { name: "strict", alignment: address_limit, boundary: address_limit }])
  region.release(region.allocate(address_limit, strict))
  _ = region.allocate(1, strict)
  expect region.allocate(1, strict) fails Refusal { reason: :no_room, .. }
  expect region.allocate(address_limit - 1, Users([])).pieces == [span(1, address_limit)]
}

test "a late hole that fits is chosen over several early ones" {
  var region = Region(span(0, 100))
  for used in [span(6, 10), span(16, 90)] { _ = block(edit region, used) }
  expect region.allocate(10, gatherer(8)).pieces == [span(90, 100)]
  expect region.allocate(10, gatherer(8)).pieces == [span(0, 6), span(10, 14)]
}

test "a 4K frame gets the one hole that holds it, though several earlier ones would do" {
  frame_size = 3840 * 2160 * 4
  last = span(100 * mib, 100 * mib + frame_size)
  var region = Region(span(0, last.end))
  for used in [span(20 * mib, 32 * mib), span(52 * mib, last.start)] {
    _ = block(edit region, used)
  }

  camera = Device { name: "camera", alignment: each(64, 4096, mib), max_pieces: 8 }
  expect region.allocate(frame_size, Users([camera])).pieces == [last]
}

test "the longest holes make the shortest list" {
  var region = Region(span(0, 34))
  for used in [span(2, 4), span(9, 10), span(13, 20), span(27, 30)] { _ = block(edit region, used) }
  expect region.allocate(15, gatherer(2)) fails Refusal { reason: :no_room, .. }
  expect region.allocate(15, gatherer(8)).pieces == [span(4, 9), span(20, 27), span(30, 33)]
}

test "a boundary cuts one hole into pieces" {
  var region = Region(span(3, 1 << 50))
  paged = Users([Device { name: "paged", boundary: 16, max_pieces: 1 << 40 }])
  expect region.allocate(46, paged).pieces == [span(16, 32), span(32, 48), span(48, 62)]
}

test "an alignment that's wider than the boundary leaves gaps" {
  var region = Region(span(1, 100))
  sparse = Users([Device { name: "sparse", alignment: 32, boundary: 4, max_pieces: 9 }])
  expect region.allocate(13, sparse) fails Refusal { reason: :no_room, .. }
  expect region.allocate(9, sparse).pieces == [span(32, 36), span(64, 68), span(96, 97)]
}

// The holes, however their tree is indexed.
pub fn holes_of(region: Region) -> List<Span> {
  var found = List<Span>()
  var search = region.holes.search([spans.everywhere], runs.Shape {})
  while search.next(1) is some(hole) { found.push(hole) }
  found
}

type Request { size: model.SmallSize, devices: List<Sketch> }

type Step = allocate(Request) | release(u8)

test "generated requests agree with the model" (base: model.SmallAddress, steps: List<Step>) {
  var region = Region(span(base / 4, model.space)), memory = Memory(region.span)
  var live = List<Buffer>()
  for step in steps {
    match step {
      :allocate(wanted) => {
        devices = model.devices_of(wanted.devices.first_items(3))
        if request(edit region, edit memory, wanted.size, devices) is some(buffer) {
          live.push(buffer)
        }
      }
      :release(pick) => if not live.is_empty() {
        release(edit region, edit memory, live.remove(Int(pick) % live.size))
      }
    }

    expect region.free_bytes() == memory.free_bytes()
  }

  for buffer in live { region.release(buffer) }
  expect region.allocate(region.span.size(), Users([])).pieces == [region.span]
}

test "a long run in fragmented memory agrees with the model" (seed: u32) {
  var rng = random.new(seed), region = Region(span(0, model.space)), memory = Memory(region.span)
  region.holes = Holes(fanout: 3)
  region.holes.add(region.span)

  var live = List<Buffer>(), scattered = 0
  for _ in 0..150 {
    if live.size > 6 or (live.size > 0 and rng.below(3) == 0) {
      release(edit region, edit memory, live.remove(rng.below(live.size)))
    }

    devices = model.random_devices(edit rng, 1 + rng.below(2))
    buffer = request(edit region, edit memory, 1 + rng.below(12), devices) else continue
    scattered += Int(buffer.pieces.size > 1)
    live.push(buffer)
  }

  expect scattered > 0 and region.free_bytes() == memory.free_bytes()
}

test "an index changes no buffer's pieces" (seed: u32) {
  var rng = random.new(seed), holes = Holes(fanout: 3), end = 0
  for _ in 0..40 {
    start = end + 1 + rng.below(8)
    end = start + 1 + rng.below(24)
    holes.add(span(start, end))
  }

  var indexed = copy holes
  for _ in 0..30 {
    size = 1 + rng.below(60)
    limits = Limits {
      alignment: 1 << rng.below(5),
      boundary: 1 << (2 + rng.below(5)),
      max_pieces: 1 + rng.below(8),
    }

    indexed.index(runs.shape_of(limits))
    expect placement.find(indexed, size, limits).pieces
      == placement.find(holes, size, limits).pieces
  }

  expect indexed != holes
}

// Each of the model's bytes can stand for a unit of 2^n real ones. The devices then align to whole
// units, so a request that ends partway through a unit has the same answer as one that fills it.
type UnitBits = Int where 0 <= it <= 56

fn magnified(devices: [Device], unit: Int) -> List<Device> {
  devices.map(device => Device {
    ..device,
    reach: device.reach.map(window => span(window.start * unit, window.end * unit)),
    alignment: device.alignment * unit,
    boundary: device.boundary.map(boundary => boundary * unit),
  })
}

fn in_units(pieces: [Span], unit: Int) -> List<Span> {
  expect pieces.all(piece => piece.start % unit == 0)
  pieces.map(piece => span(piece.start / unit, piece.end.ceil_div(unit)))
}

test "requests of every magnitude agree with the model" (seed: u32, bits: UnitBits) {
  unit = 1 << bits
  var rng = random.new(seed), memory = Memory(span(0, model.space))
  var region = Region(span(0, model.space * unit)), live = List<Buffer>()
  for _ in 0..60 {
    if live.size > 6 or (live.size > 0 and rng.below(3) == 0) {
      buffer = live.remove(rng.below(live.size))
      region.release(buffer)
      memory.free_pieces(in_units(buffer.pieces, unit))
    }

    devices = model.random_devices(edit rng, 1 + rng.below(2))
    units = 1 + rng.below(12)
    size = units * unit - rng.below(2) * rng.below(unit)
    fewest = memory.fewest_pieces(units, devices)
    buffer = region.allocate(size, Users(magnified(devices, unit))) catch _ {
      expect fewest is none
      continue
    }

    expect buffer.pieces.size == fewest and buffer.pieces.sum(piece => piece.size()) == size
    expect memory.take_pieces(in_units(buffer.pieces, unit), units, devices)
    live.push(buffer)
  }

  expect region.free_bytes() == region.span.size() - live.sum(buffer => buffer.size)
}

test "a refusal proposes a staging copy, and allocates nothing until that's accepted" {
  var region = Region(span(0, 200))
  pipeline = [reaching("camera", 0, 100), reaching("warp", 0, 200), reaching("display", 100, 200)]
  expect "{refusal_of(edit region, 40, pipeline)}"
    == "the region has no address that every device can reach; "
      + "a staging copy from warp to display would copy 40 bytes per frame"

  proposal = proposal_for(edit region, 40, pipeline)
  expect proposal.buffer_of_device == [0, 0, 1] and proposal.bytes_copied_per_frame() == 40
  expect region.free_bytes() == 200

  buffers = region.accept(proposal)
  expect buffers.map(buffer => buffer.pieces) == [[span(0, 40)], [span(100, 140)]]
  expect region.free_bytes() == 120
}

test "an odd device in the middle costs two copies, but only one more buffer" {
  var region = Region(span(0, 200))
  pipeline = [reaching("camera", 0, 100), reaching("warp", 100, 200), reaching("display", 0, 100)]
  proposal = proposal_for(edit region, 40, pipeline)
  expect proposal.buffer_of_device == [0, 1, 0] and proposal.bytes_copied_per_frame() == 80
}

test "the first buffer leaves the only place that suits the second" {
  var region = Region(span(0, 32))
  pipeline = [reaching("camera", 1, 32), Device { name: "display", alignment: 32 }]
  expect proposal_for(edit region, 16, pipeline).placements == [[span(16, 32)], [span(0, 16)]]
}

test "the first buffer doesn't scatter the second, if both can be single pieces" {
  var region = Region(span(0, 48))
  display = Device {
    name: "display",
    reach: [span(0, 16), span(32, 47)],
    alignment: 32,
    max_pieces: 2,
  }

  proposal = proposal_for(edit region, 16, [reaching("camera", 1, 32), display])
  expect proposal.placements == [[span(16, 32)], [span(0, 16)]]
}

test "the copy moves earlier if the later one's buffers would collide" {
  var region = Region(span(0, 100))
  camera = Device { name: "camera", reach: [span(0, 10), span(50, 60)] }
  pipeline = [camera, reaching("warp", 0, 15), reaching("display", 5, 15)]
  expect proposal_for(edit region, 10, pipeline).buffer_of_device == [0, 1, 1]
}

test "two lists divide a hole that both devices need" {
  var region = Region(span(0, 22))
  camera = Device { name: "camera", reach: [span(0, 6), span(7, 15)], max_pieces: 8 }
  display = Device { name: "display", reach: [span(7, 15), span(16, 22)], max_pieces: 8 }
  expect proposal_for(edit region, 10, [camera, display]).placements
    == [[span(0, 6), span(7, 11)], [span(11, 15), span(16, 22)]]
}

test "a list makes room for a buffer between its pieces" {
  var region = Region(span(0, 48))
  camera = Device { name: "camera", reach: [span(0, 8), span(40, 48)], max_pieces: 4 }
  display = Device { name: "display", reach: [span(0, 16), span(40, 48)] }
  expect proposal_for(edit region, 12, [camera, display]).placements
    == [[span(0, 4), span(40, 48)], [span(4, 16)]]
}

test "no copy is proposed if a device has no room of its own" {
  var region = Region(span(0, 200))
  refusal = refusal_of(edit region, 40, [reaching("camera", 0, 100), reaching("display", 100, 139)])
  expect refusal.fallback == :none_found
}

test "a proposal that's out of date allocates neither buffer" {
  var region = Region(span(0, 200))
  pipeline = [reaching("camera", 0, 100), reaching("display", 100, 200)]
  proposal = proposal_for(edit region, 40, pipeline)
  intruder = block(edit region, span(139, 140))
  expect region.accept(proposal) fails OutOfDate {}
  expect region.free_bytes() == 199

  region.release(intruder)
  expect region.accept(proposal).size == 2
  expect region.accept(proposal) fails OutOfDate {}
}

test "a proposal's list becomes a single piece if one fits by the time that it's accepted" {
  var region = Region(span(0, 32))
  blocker = block(edit region, span(6, 7))
  camera = Device { ..reaching("camera", 0, 16), max_pieces: 2 }
  proposal = proposal_for(edit region, 10, [camera, reaching("display", 16, 32)])
  expect proposal.placements[0] == [span(0, 1), span(7, 16)]

  region.release(blocker)
  expect region.accept(proposal).map(buffer => buffer.pieces) == [[span(0, 10)], [span(16, 26)]]
}

test "a buffer that's shortened leaves room to shorten an earlier one" {
  var region = Region(span(0, 40))
  blocker = block(edit region, span(34, 35))
  camera = Device { name: "camera", reach: [span(0, 6), span(8, 12), span(16, 26)], max_pieces: 2 }
  display = Device { name: "display", reach: [span(19, 26), span(30, 40)], max_pieces: 2 }
  proposal = proposal_for(edit region, 10, [camera, display])
  expect proposal.placements.all(pieces => pieces.size == 2)

  region.release(blocker)
  expect region.accept(proposal).map(buffer => buffer.pieces) == [[span(16, 26)], [span(30, 40)]]
}

test "a long pipeline gets a proposal, unless its steps run out first" {
  half = address_limit / 2
  var region = Region(spans.everywhere)
  pipeline = List.filled_by(41, at => reaching("{at}", at % 2 * half, (at % 2 + 1) * half))
  expect proposal_for(edit region, half, pipeline).bytes_copied_per_frame() == i128(half) * 40
  expect refusal_of(edit region, half, pipeline, 50).fallback == :out_of_steps
}

test "proposals in fragmented memory agree with the model" (seed: u32, is_contiguous: Bool) {
  var rng = random.new(seed)
  memory = model.fragmented(edit rng, 6)
  var region = region_like(memory)
  for _ in 0..20 {
    size = 3 + rng.below(10)
    var devices = model.random_devices(edit rng, 2 + rng.below(3))
    if is_contiguous {
      for edit device in devices { device.max_pieces = 1 }
    }

    if memory.fewest_pieces(size, devices) is not none { continue }

    fallback = refusal_of(edit region, size, devices).fallback
    best = memory.best_contiguous_staging(size, devices)
    if fallback is :staging(proposal) {
      expect proposal.size == size
      _ = try_out(edit region, memory, proposal, devices)

      // Where a device can take several pieces, a plan may be better than any contiguous one.
      cost = (proposal.copies_per_frame(), proposal.placements.size)
      if is_contiguous { expect cost == best } else if best is some(bound) { expect cost <= bound }

      // But it has no list unless that saves a copy or a buffer.
      if cost == best { expect proposal.placements.all(pieces => pieces.size == 1) }
    } else {
      expect fallback == :none_found and best is none
    }

    expect region.free_bytes() == memory.free_bytes()
  }
}

test "a proposal is at least as good as a plan that's known to exist" (seed: u32) {
  var rng = random.new(seed)
  for _ in 0..100 {
    size = 3 + rng.below(10)
    count = 2 + rng.below(2)
    planted = model.plant(edit rng, size, count)
    var region = Region(span(0, planted.end))
    _ = region.allocate(size, Users(planted.devices)) catch refusal {
      :staging(proposal) = refusal.fallback else panic("no proposal for {planted}")
      lists = proposal.placements.count(pieces => pieces.size > 1)
      expect (model.copies_in(proposal.buffer_of_device), proposal.placements.size, lists)
        <= (count - 1, count, planted.lists)
    }
  }
}

test "a proposal is the same at every magnitude" (seed: u32, bits: UnitBits) {
  unit = 1 << bits
  var rng = random.new(seed), memory = Memory(span(0, model.space))
  var small = Region(span(0, model.space)), large = Region(span(0, model.space * unit))
  for _ in 0..20 {
    size = 3 + rng.below(10)
    devices = model.random_devices(edit rng, 2 + rng.below(3))
    if memory.fewest_pieces(size, devices) is not none { continue }

    // A bisection takes a step for each address bit, so four devices may need more than the
    // default.
    steps = if devices.size <= 3 { 10_000 } else { 100_000 }
    fallback = refusal_of(edit large, size * unit, magnified(devices, unit), steps).fallback
    :staging(expected) = refusal_of(edit small, size, devices).fallback else {
      expect fallback == :none_found
      continue
    }

    :staging(proposal) = fallback else panic("no proposal")
    expect proposal.buffer_of_device == expected.buffer_of_device
    expect proposal.bytes_copied_per_frame() == expected.bytes_copied_per_frame() * unit
    buffers = large.accept(proposal)
    expect buffers.map(buffer => in_units(buffer.pieces, unit)) == expected.placements
    for buffer in buffers { large.release(buffer) }
  }
}

// Memory has three slots that each hold one frame, and bit n says whether a device reaches slot n.
type Slots = Int where 1 <= it <= 7

fn slot_device(slots: Slots) -> Device {
  reach = [0, 1, 2].filter(n => (slots >> n) & 1 == 1).map(n => span(16 * n, 16 * n + 16))
  Device { name: "slots {slots}", reach, alignment: 16 }
}

test "a later plan replaces the first if it needs fewer copies" {
  var region = Region(span(0, 48))
  pipeline = [0b001, 0b100, 0b011, 0b010, 0b100].map(slots => slot_device(slots))
  expect proposal_for(edit region, 16, pipeline).buffer_of_device == [0, 1, 2, 2, 1]
}

test "seven devices get the fewest copies and buffers" (slots: [Slots; 7]) {
  var region = Region(span(0, 48))
  devices = slots.map(each_slots => slot_device(each_slots))
  best = try Memory(region.span).best_contiguous_staging(16, devices)
  if best.0 == 0 { return }

  proposal = proposal_for(edit region, 16, devices)
  expect (proposal.copies_per_frame(), proposal.placements.size) == best
}

test "a proposal for two devices takes five steps" {
  var region = Region(span(0, 200))
  pipeline = [reaching("camera", 0, 100), reaching("display", 100, 200)]
  expect refusal_of(edit region, 40, pipeline, 5).fallback is :staging(_)
  expect "{refusal_of(edit region, 40, pipeline, 4)}"
    == "the region has no address that every device can reach; "
      + "no staging copy was found within max_staging_steps"
}

test "accepting keeps the copy, even if the devices could now share a buffer" {
  var region = Region(span(0, 48))
  blocker = block(edit region, span(16, 32))
  proposal = proposal_for(edit region, 16, [reaching("camera", 0, 32), reaching("display", 16, 48)])
  expect proposal.placements == [[span(0, 16)], [span(32, 48)]]

  region.release(blocker)
  expect region.accept(proposal).map(buffer => buffer.pieces) == proposal.placements
  expect region.accept(proposal) fails error
    and "{error}" == "the memory for the staging copy is no longer free"
}

test "a refusal with no proposal says so" {
  var region = Region(span(0, 30))
  expect "{refusal_of(edit region, 20, [Device { name: "paged", boundary: 16 }])}"
    == "the boundaries would make more pieces than a device can take; no staging copy was found"
}
