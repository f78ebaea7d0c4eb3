// Writing, reading, copying and handing over a frame's bytes.

import random
import sim
import tasks
import ./dmabuf { Buffer, Device, NotAllocated, Region, Users }
import ./helpers { pieces_of, ring_proposal_for, tiny_staged_ring }
import ./model
import ./test/setup { reaching, span }

test "a frame survives a copy between buffers that are cut differently" (size: model.SmallSize) {
  var region = Region(span(101, 300)), memory = List.filled(199, u8(0))
  source =
    region.allocate(size, Users([Device { name: "a", alignment: 8, boundary: 4, max_pieces: 9 }]))
  target = region.allocate(size, Users([
    Device { name: "b", reach: [span(203, 226)], boundary: 8, max_pieces: 9 },
  ]))
  frame = List.filled_by(size, at => u8(at + 1))
  region.write_frame(edit memory, source, frame)
  region.copy_frame(edit memory, source, target)
  expect region.read_frame(memory, source) == frame and region.read_frame(memory, target) == frame
  expect memory[source.pieces[0].start - 101] == 1 and memory[target.pieces[0].start - 101] == 1
  expect memory.count(byte => byte != 0) == 2 * size
}

fn addresses_of(buffer: Buffer) -> List<Int> {
  buffer.pieces.flat_map(piece => List.filled_by(piece.size(), at => piece.start + at))
}

test "each byte of a frame is written and copied to its own address" (seed: u32) {
  var rng = random.new(seed)
  for _ in 0..20 {
    var region = Region(span(rng.below(8), model.space))
    size = 1 + rng.below(12)
    source = region.allocate(size, Users(model.random_devices(edit rng, 1))) catch _ { continue }
    target = region.allocate(size, Users(model.random_devices(edit rng, 1))) catch _ { continue }

    frame = List.filled_by(size, at => u8(at + 1))
    var memory = List.filled(region.span.size(), u8(0)), expected = copy memory
    for at, address in addresses_of(source) { expected[address - region.span.start] = frame[at] }
    region.write_frame(edit memory, source, frame)
    expect memory == expected

    for at, address in addresses_of(target) { expected[address - region.span.start] = frame[at] }
    region.copy_frame(edit memory, source, target)
    expect memory == expected and region.read_frame(memory, target) == frame
  }
}

test "a released buffer's bytes are out of reach" {
  var region = Region(span(0, 2)), memory = List.filled(2, u8(0))
  kept = region.allocate(1, Users([]))
  gone = region.allocate(1, Users([]))
  region.release(gone)
  expect region.write_frame(edit memory, gone, [7]) fails NotAllocated {}
  expect region.read_frame(memory, gone) fails NotAllocated {}
  expect region.copy_frame(edit memory, kept, gone) fails NotAllocated {}
  expect region.copy_frame(edit memory, gone, kept) fails NotAllocated {}
}

test "a frame is handed to an odd device in the middle, and back" {
  var region = Region(span(0, 64)), memory = List.filled_by(64, at => u8(at))
  pipeline = [reaching("camera", 0, 32), reaching("warp", 32, 64), reaching("display", 0, 32)]
  proposal = ring_proposal_for(edit region, 2, 16, pipeline)
  expect proposal.bytes_copied_per_frame() == 32 and proposal.bytes_occupied() == 64
  ring = region.accept_ring(proposal)
  earlier = ring.buffers(4).map(buffer => region.read_frame(memory, buffer))

  picture = List.filled_by(16, at => u8(100 + at))
  region.write_frame(edit memory, ring.buffer(5, 0), picture)
  expect region.hand_over(edit memory, ring, 5, 0) == 16
  expect region.read_frame(memory, ring.buffer(5, 1)) == picture

  warped = List.filled_by(16, at => u8(200 + at))
  region.write_frame(edit memory, ring.buffer(5, 1), warped)
  expect region.hand_over(edit memory, ring, 5, 1) == 16
  expect region.read_frame(memory, ring.buffer(5, 2)) == warped
  expect ring.buffers(4).map(buffer => region.read_frame(memory, buffer)) == earlier

  region.release_ring(ring)
  before = copy memory
  expect region.hand_over(edit memory, ring, 4, 0) fails NotAllocated {}
  expect memory == before
}

test "a handover that's repeated copies the frame again" {
  var region = Region(span(0, 8)), memory = List.filled(8, u8(0))
  ring = tiny_staged_ring(edit region)
  region.write_frame(edit memory, ring.buffer(1, 0), [1, 2])
  expect region.hand_over(edit memory, ring, 1, 0) == 2 and memory == [0, 0, 1, 2, 0, 0, 1, 2]

  region.write_frame(edit memory, ring.buffer(1, 1), [9, 9])
  expect region.hand_over(edit memory, ring, 3, 0) == 2 and memory == [0, 0, 1, 2, 0, 0, 1, 2]
}

test "a handover that would copy nothing still fails in a released or foreign ring" {
  var ours = Region(span(0, 8)), theirs = Region(span(0, 16)), memory = List.filled(8, u8(0))
  users = Users([Device { name: "camera" }, Device { name: "display" }])
  released = ours.allocate_ring(2, 4, users)
  ours.release_ring(released)
  ring = ours.allocate_ring(2, 4, users)
  expect ours.hand_over(edit memory, ring, Int.max_value(), 0) == 0
  expect ours.hand_over(edit memory, released, 0, 0) fails NotAllocated {}
  expect ours.hand_over(edit memory, theirs.allocate_ring(2, 4, users), 0, 0) fails NotAllocated {}
}

fn panics<E: Copy>(work: fn() fails E) -> Bool fails E {
  tasks.isolated(work) catch tasks.StopReport(_) { return true }
  false
}

type Use = look_up | hand_over

// Whether using a ring for two devices in this way panics.
fn is_mistake(use: Use, count: Int, frame: Int, position: Int) -> Bool {
  panics(() => {
    var region = Region(span(0, 2000)), memory = List.filled(2000, u8(0))
    users = Users([Device { name: "camera" }, Device { name: "display" }])
    ring = region.allocate_ring(count, 1, users)
    match use {
      :look_up => _ = ring.buffer(frame, position)
      :hand_over => _ = region.hand_over(edit memory, ring, frame, position)
    }
  })
}

test "a number that's out of range panics" {
  sim.allow_panics(8)
  expect not is_mistake(:look_up, count: 1024, frame: 0, position: 1)
  expect not is_mistake(:hand_over, count: 1, frame: 0, position: 0)
  for count in [0, 1025] { expect is_mistake(:look_up, count, frame: 0, position: 0) }
  for use in Use.all { expect is_mistake(use, count: 1, frame: -1, position: 0) }
  for position in [-1, 2] { expect is_mistake(:look_up, 1, 0, position) }
  for position in [-1, 1] { expect is_mistake(:hand_over, 1, 0, position) }
}

test "a ring for no devices has a buffer for each frame, but no positions" {
  sim.allow_panics(1)
  var region = Region(span(0, 16))
  ring = region.allocate_ring(2, 4, Users([]))
  expect pieces_of(ring) == [[span(0, 4)], [span(4, 8)]]
  expect panics(() => _ = ring.buffer(0, 0))
}

test "a position that's out of range panics even in a released ring" {
  sim.allow_panics(1)
  var region = Region(span(0, 16)), memory = List.filled(16, u8(0))
  ring = region.allocate_ring(2, 4, Users([Device { name: "camera" }, Device { name: "display" }]))
  region.release_ring(ring)
  expect region.hand_over(edit memory, ring, 0, 0) fails NotAllocated {}
  expect panics(() => {
    var bytes = copy memory
    _ = region.hand_over(edit bytes, ring, 0, 1)
  })
}
