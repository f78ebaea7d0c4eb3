// What a region does with another region's buffers, rings and proposals.

import ./dmabuf { BelongsToRing, NotAllocated, OutOfDate, Region, Users }
import ./helpers { aligned, pieces_of, proposal_for, ring_proposal_for }
import ./test/setup { block, gatherer, reaching, span }

test "another region's buffer can't be released" {
  var ours = Region(span(0, 64)), theirs = Region(span(64, 128))
  _ = ours.allocate(8, Users([]))
  expect ours.release(theirs.allocate(8, Users([]))) fails NotAllocated {}
  expect ours.free_bytes() == 56
}

test "a buffer from a region of another size doesn't stand for one with the same pieces" {
  var small = Region(span(0, 64)), large = Region(span(0, 128))
  theirs = small.allocate(8, Users([]))
  ours = large.allocate(8, Users([]))
  expect theirs.pieces == ours.pieces
  expect large.release(theirs) fails NotAllocated {}
  expect large.has(ours) and large.free_bytes() == 120
}

test "a ring from a region with another span can't be released" {
  var ours = Region(span(0, 100)), theirs = Region(span(0, 128))
  ring = ours.allocate_ring(3, 20, aligned())
  expect ours.release_ring(theirs.allocate_ring(3, 20, aligned())) fails NotAllocated {}
  expect ours.has_ring(ring) and ours.free_bytes() == 40
}

test "nothing from a region with the same span frees part of a ring" {
  var ours = Region(span(0, 100)), with_ring = Region(span(0, 100)), other = Region(span(0, 100))
  ring = ours.allocate_ring(3, 20, aligned())
  expect ours.release_ring(with_ring.allocate_ring(2, 20, aligned())) fails NotAllocated {}
  expect ours.release(other.allocate(20, aligned())) fails BelongsToRing {}
  expect ours.has_ring(ring) and ours.free_bytes() == 40
}

test "a region with another number refuses a buffer and a ring that have its own pieces" {
  var first = if each(true, false) {
    Region(span(100, 164), number: 1)
  } else {
    Region(span(100, 164))
  }

  var second = Region(span(100, 164), number: 2), memory = List.filled_by(64, at => u8(at))
  users = gatherer(1)
  stale = first.allocate(8, users)
  stale_ring = first.allocate_ring(2, 8, users)
  live = second.allocate(8, users)
  live_ring = second.allocate_ring(2, 8, users)
  expect stale.pieces == [span(100, 108)] and live.pieces == stale.pieces

  expect second.release(stale) fails NotAllocated {}
  expect second.release_ring(stale_ring) fails NotAllocated {}
  expect not second.has(stale) and not second.has_ring(stale_ring)
  expect second.read_frame(memory, stale) fails NotAllocated {}
  expect second.write_frame(edit memory, stale, [255; 8]) fails NotAllocated {}
  expect second.copy_frame(edit memory, stale, live_ring.buffer(0, 0)) fails NotAllocated {}
  expect second.copy_frame(edit memory, live_ring.buffer(0, 0), stale) fails NotAllocated {}
  expect memory == List.filled_by(64, at => u8(at)) and second.free_bytes() == 40
  expect second.allocate(8, users).pieces == [span(124, 132)]

  first.release(stale)
  first.release_ring(stale_ring)
  second.release(live)
  second.release_ring(live_ring)
  expect first.free_bytes() == 64 and second.free_bytes() == 56
}

test "a ring from a region with another number isn't handed over" (ours: Int, theirs: Int) {
  var region = Region(span(0, 8), number: ours), other = Region(span(0, 8), number: theirs)
  var memory = List.filled_by(8, at => u8(at))
  proposal =
    ring_proposal_for(edit other, 2, 2, [reaching("camera", 0, 4), reaching("display", 4, 8)])
  ring = region.accept_ring(proposal)
  foreign = other.accept_ring(proposal)
  expect pieces_of(foreign) == pieces_of(ring) and region.number == ours
  if ours == theirs { return }

  expect region.hand_over(edit memory, foreign, 0, 0) fails NotAllocated {}
  expect region.release(foreign.buffer(0, 0)) fails NotAllocated {}
  expect memory == List.filled_by(8, at => u8(at))
    and region.hand_over(edit memory, ring, 0, 0) == 2
}

test "any region accepts a proposal if that memory is free there" {
  var region = Region(span(0, 48))
  _ = block(edit region, span(16, 32))
  proposal = proposal_for(edit region, 16, [reaching("camera", 0, 32), reaching("display", 16, 48)])

  var larger = Region(span(0, 64), number: 7), smaller = Region(span(0, 47))
  expect larger.accept(proposal).map(buffer => buffer.pieces) == [[span(0, 16)], [span(32, 48)]]
  expect larger.free_bytes() == 32
  expect smaller.accept(proposal) fails OutOfDate {}
  expect smaller.free_bytes() == 47
}
