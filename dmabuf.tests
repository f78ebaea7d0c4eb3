// Allocating and releasing single buffers.

import random
import ./helpers { UnitBits, in_units, magnified, refusal_of, release, request }
import ./model { Memory, Sketch }
import ./runs
import ./spans { address_limit }
import ./test/setup { block, gatherer, mib, span }

test "one piece meets three devices' limits at once" {
  var region = Region(span(0x1000, 0x10_0000))
  users = Users([
    Device { name: "camera", reach: [span(0x2010, 0x8_0000)] },
    Device { name: "warp", alignment: 0x400 },
    Device { name: "display", boundary: 0x1000 },
  ])

  expect region.allocate(0x900, users).pieces == [span(0x2400, 0x2d00)]
  expect region.allocate(0x900, users).pieces == [span(0x3000, 0x3900)]
  expect region.allocate(0x500, users).pieces == [span(0x4000, 0x4500)]
  expect region.allocate(0x400, users).pieces == [span(0x3c00, 0x4000)]
  expect region.free_bytes() == 0xf_f000 - 0x1b00
}

test "a piece may lie across two windows that touch" {
  var region = Region(span(0, 16))
  users = Users([Device { name: "a", reach: [span(8, 12), span(4, 8)] }])
  expect region.allocate(8, users).pieces == [span(4, 12)]
}

test "a late hole that fits is chosen over several early ones" {
  var region = Region(span(0, 100))
  for used in [span(6, 10), span(16, 90)] { _ = block(edit region, used) }
  expect region.allocate(10, gatherer(8)).pieces == [span(90, 100)]
  expect region.allocate(10, gatherer(8)).pieces == [span(0, 6), span(10, 14)]
}

test "a 4K frame gets the one hole that holds it, though several earlier ones would do" {
  frame_size = 3840 * 2160 * 4
  last = span(100 * mib, 100 * mib + frame_size)
  var region = Region(span(0, last.end))
  for used in [span(20 * mib, 32 * mib), span(52 * mib, last.start)] {
    _ = block(edit region, used)
  }

  camera = Device { name: "camera", alignment: each(64, 4096, mib), max_pieces: 8 }
  expect region.allocate(frame_size, Users([camera])).pieces == [last]
}

test "the longest holes make the shortest list" {
  var region = Region(span(0, 34))
  for used in [span(2, 4), span(9, 10), span(13, 20), span(27, 30)] { _ = block(edit region, used) }
  expect region.allocate(15, gatherer(2)) fails Refusal { reason: :no_room, .. }
  expect region.allocate(15, gatherer(8)).pieces == [span(4, 9), span(20, 27), span(30, 33)]
}

test "a boundary cuts one hole into pieces" {
  var region = Region(span(3, 1 << 50))
  paged = Users([Device { name: "paged", boundary: 16, max_pieces: 1 << 40 }])
  expect region.allocate(46, paged).pieces == [span(16, 32), span(32, 48), span(48, 62)]
}

test "an alignment that's wider than the boundary leaves gaps" {
  var region = Region(span(1, 100))
  sparse = Users([Device { name: "sparse", alignment: 32, boundary: 4, max_pieces: 9 }])
  expect region.allocate(13, sparse) fails Refusal { reason: :no_room, .. }
  expect region.allocate(9, sparse).pieces == [span(32, 36), span(64, 68), span(96, 97)]
}

test "the largest numbers don't overflow" {
  var region = Region(spans.everywhere)
  strict = Users([Device { name: "strict", alignment: address_limit, boundary: address_limit }])
  region.release(region.allocate(address_limit, strict))
  _ = region.allocate(1, strict)
  expect region.allocate(1, strict) fails Refusal { reason: :no_room, .. }
  expect region.allocate(address_limit - 1, Users([])).pieces == [span(1, address_limit)]
}

test "a refusal says why" {
  var region = Region(span(100, 200))
  low = Users([Device { name: "low", reach: [span(0, 100)] }])
  expect region.allocate(1, low) fails Refusal { reason: :no_common_address, .. }
  expect region.allocate(101, Users([])) fails Refusal { reason: :no_room, .. }
  paged = Users([Device { name: "paged", boundary: 16, max_pieces: 2 }])
  expect region.allocate(33, paged) fails Refusal { reason: :too_many_boundaries, .. }
  expect region.free_bytes() == 100

  var empty = Region(span(5, 5))
  expect empty.allocate(1, Users([])) fails Refusal { reason: :no_common_address, .. }
}

test "a refusal with no proposal says so" {
  var region = Region(span(0, 30))
  expect "{refusal_of(edit region, 20, [Device { name: "paged", boundary: 16 }])}"
    == "the boundaries would make more pieces than a device can take; no staging copy was found"
}

test "a second release doesn't free the buffer that took the first one's place" {
  var region = Region(span(0, 64))
  first = region.allocate(64, Users([]))
  region.release(first)
  second = region.allocate(64, Users([]))
  expect second.pieces == first.pieces
  expect region.release(first) fails NotAllocated {}
  expect region.has(second) and region.free_bytes() == 0
}

// The holes, however their tree is indexed.
pub fn holes_of(region: Region) -> List<Span> {
  var found = List<Span>()
  var search = region.holes.search([spans.everywhere], runs.Shape {})
  while search.next(1) is some(hole) { found.push(hole) }
  found
}

type Request { size: model.SmallSize, devices: List<Sketch> }

type Step = allocate(Request) | release(u8)

test "generated requests agree with the model" (base: model.SmallAddress, steps: List<Step>) {
  var region = Region(span(base / 4, model.space)), memory = Memory(region.span)
  var live = List<Buffer>()
  for step in steps {
    match step {
      :allocate(wanted) => {
        devices = model.devices_of(wanted.devices.first_items(3))
        if request(edit region, edit memory, wanted.size, devices) is some(buffer) {
          live.push(buffer)
        }
      }
      :release(pick) => if not live.is_empty() {
        release(edit region, edit memory, live.remove(Int(pick) % live.size))
      }
    }

    expect region.free_bytes() == memory.free_bytes()
  }

  for buffer in live { region.release(buffer) }
  expect region.allocate(region.span.size(), Users([])).pieces == [region.span]
}

test "a long run in fragmented memory agrees with the model" (seed: u32) {
  var rng = random.new(seed), region = Region(span(0, model.space)), memory = Memory(region.span)
  region.holes = Holes(fanout: 3)
  region.holes.add(region.span)

  var live = List<Buffer>(), scattered = 0
  for _ in 0..150 {
    if live.size > 6 or (live.size > 0 and rng.below(3) == 0) {
      release(edit region, edit memory, live.remove(rng.below(live.size)))
    }

    devices = model.random_devices(edit rng, 1 + rng.below(2))
    buffer = request(edit region, edit memory, 1 + rng.below(12), devices) else continue
    scattered += Int(buffer.pieces.size > 1)
    live.push(buffer)
  }

  expect scattered > 0 and region.free_bytes() == memory.free_bytes()
}

test "requests of every magnitude agree with the model" (seed: u32, bits: UnitBits) {
  unit = 1 << bits
  var rng = random.new(seed), memory = Memory(span(0, model.space))
  var region = Region(span(0, model.space * unit)), live = List<Buffer>()
  for _ in 0..60 {
    if live.size > 6 or (live.size > 0 and rng.below(3) == 0) {
      buffer = live.remove(rng.below(live.size))
      region.release(buffer)
      memory.free_pieces(in_units(buffer.pieces, unit))
    }

    devices = model.random_devices(edit rng, 1 + rng.below(2))
    units = 1 + rng.below(12)
    size = units * unit - rng.below(2) * rng.below(unit)
    fewest = memory.fewest_pieces(units, devices)
    buffer = region.allocate(size, Users(magnified(devices, unit))) catch _ {
      expect fewest is none
      continue
    }

    expect buffer.pieces.size == fewest and buffer.pieces.sum(piece => piece.size()) == size
    expect memory.take_pieces(in_units(buffer.pieces, unit), units, devices)
    live.push(buffer)
  }

  expect region.free_bytes() == region.span.size() - live.sum(buffer => buffer.size)
}

test "an index changes no buffer's pieces" (seed: u32) {
  var rng = random.new(seed), holes = Holes(fanout: 3), end = 0
  for _ in 0..40 {
    start = end + 1 + rng.below(8)
    end = start + 1 + rng.below(24)
    holes.add(span(start, end))
  }

  var indexed = copy holes
  for _ in 0..30 {
    size = 1 + rng.below(60)
    limits = Limits {
      alignment: 1 << rng.below(5),
      boundary: 1 << (2 + rng.below(5)),
      max_pieces: 1 + rng.below(8),
    }

    indexed.index(runs.shape_of(limits))
    expect placement.find(indexed, size, limits).pieces
      == placement.find(holes, size, limits).pieces
  }

  expect indexed != holes
}
