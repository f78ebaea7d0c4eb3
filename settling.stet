// Moves buffers that already have a place to better ones, until none can improve. They move one at
// a time, with the others where they are, so the order of the moves decides where they end up.
//
// A staging copy is one frame, whose buffers `settle_frame` moves. `settled_frames` does that for
// each of a ring's frames, whether it's staged or shared.

part settling_terms, proofs/settling

import ./devices { Device, Limits, PieceCount, Users }
import ./holes { Holes }
import ./placement
import ./spans {
  Length, Span, are_in_order, are_inside, are_separate, has_address, is_in_any, is_set, keep_out,
  nowhere, share_nothing,
}

// The pieces of each of a frame's buffers.
pub type Frame = List<List<Span>>

// What a frame's buffers have to hold, and for which devices.
pub data Layout { size: Length, sharing: Sharing }

pub type Sharing =
  | shared(read Users)       // They all use the frame's one buffer.
  | staged([Device], [Int])  // Each uses the buffer whose index is at its position.

// What a buffer moves for. It always does for fewer pieces.
pub type Goal =
  | shorten       // Only for that.
  | spare(Span)   // Also to leave this scarce range, with as many pieces.
  | accept(Span)  // The same, but not from the place that it was proposed to have.

// How the passes go along a ring. The bytes that a frame leaves may help the one on either side,
// and so on down a chain, which takes a pass for each frame if the passes all run against it. A
// shared ring's go up and down in turn, and a staged ring's all go upward. Changing either would
// change where some buffers end up.
pub type Passes = upward | up_and_down

// Lower is better. One piece outweighs being in the scarce range.
pub spec fn cost(pieces: [Span], scarce: Span) -> Int {
  2 * pieces.size + Int(not keep_out(pieces, scarce))
}

// Whether a buffer that began at `start`, and is now at `own`, should move to `pieces`.
pub spec fn Goal.prefers(self, pieces: [Span], own: [Span], start: [Span]) -> Bool {
  match self {
    :shorten => pieces.size < own.size
    :spare(scarce) => cost(pieces, scarce) < cost(own, scarce)
    :accept(scarce) =>
      pieces.size < own.size or (own != start and cost(pieces, scarce) < cost(own, scarce))
  }
}

fn Goal.scarce(self) -> Span {
  match self {
    :shorten => nowhere
    :spare(scarce) | :accept(scarce) => scarce
  }
}

// Settles a frame whose bytes are all in the holes, and returns whether any buffer moved. After
// each move it starts again from the first buffer, which the bytes that were left may help.
pub fn settle_frame(
  edit frame: Frame,
  start: [List<Span>],
  edit holes: Holes,
  layout: Layout,
  goal: Goal,
) -> Bool {
  proved require layout.holds(frame)
    and is_in_holes(frame, holes)
    and is_no_worse(frame, start, goal)
  claim holes.has_same_list(old holes)
  claim layout.holds(frame) and is_in_holes(frame, holes) and is_no_worse(frame, start, goal)
  claim is_settled(frame, start, holes, layout, goal)
  claim result == not is_settled(old frame, start, old holes, layout, goal)
  claim if result {
    frame_cost(frame, goal.scarce()) < frame_cost(old frame, goal.scarce())
  } else {
    frame == old frame
  }

  var buffer = 0, last_moved: Int? = none
  while buffer < frame.size {
    decreases (frame_cost(frame, goal.scarce()), frame.size - buffer)
    invariant holes.has_same_list(old holes)
    invariant every done in 0..frame.size {
      if done < buffer or done == last_moved {
        is_in_best_place(frame, done, start, holes, layout, goal)
      }
    }

    invariant if last_moved is none {
      frame == old frame
    } else {
      frame_cost(frame, goal.scarce()) < frame_cost(old frame, goal.scarce())
        and not is_settled(old frame, start, old holes, layout, goal)
    }

    if buffer != last_moved
        and better_place(frame, buffer, start, edit holes, layout, goal) is some(pieces) {
      frame[buffer] = pieces
      last_moved = buffer
      buffer = 0
    } else {
      buffer += 1
    }
  }

  last_moved is not none
}

// Returns the best place for a buffer beside the others, if it should move there.
fn better_place(
  frame: [List<Span>],
  buffer: Int,
  start: [List<Span>],
  edit holes: Holes,
  layout: Layout,
  goal: Goal,
) -> List<Span>? {
  proved require 0 <= buffer < frame.size and start.size == frame.size
  claim holes.has_same_list(old holes)
  claim if result is some(pieces) {
    could_have(frame, buffer, pieces, holes, layout)
      and goal.prefers(pieces, frame[buffer], start[buffer])
      and every other: List<Span> {
        if could_have(frame, buffer, other, holes, layout) {
          cost(pieces, goal.scarce()) <= cost(other, goal.scarce())
        }
      }
  } else {
    is_in_best_place(frame, buffer, start, holes, layout, goal)
  }

  own = frame[buffer]
  scarce = goal.scarce()
  should_leave = scarce.overlaps_any(own) and not (goal is :accept(_) and own == start[buffer])
  most = try PieceCount.of(if should_leave { own.size } else { own.size - 1 })

  var limits = layout.limits_of(buffer)
  spec unlimited = limits
  limits.max_pieces = min(limits.max_pieces, most)
  for at, others in frame {
    invariant is_set(limits.reach) and every address: Int {
      has_address(limits.reach, address)
        == (has_address(unlimited.reach, address)
          and every i in 0..at { i == buffer or not has_address(frame[i], address) })
    }

    if at != buffer { limits.reach = spans.without(limits.reach, others) }
  }

  pieces = try placement.place_sparing(edit holes, scarce, layout.size, limits)
  if pieces.size < own.size or not scarce.overlaps_any(pieces) { pieces } else { none }
}

// Combining limits takes a while, so it waits until a buffer has something to gain.
fn Layout.limits_of(self, buffer: Int) -> Limits {
  claim is_set(result.reach) and every pieces: List<Span> {
    @sharing.can_take(buffer, pieces)
      == (pieces.size <= result.max_pieces and every piece in pieces { result.allow(piece) })
  }

  match @sharing {
    :shared(users) => users.limits
    :staged(devices, buffer_of_device) => users_of(buffer, devices, buffer_of_device).limits
  }
}

fn users_of(buffer: Int, devices: [Device], buffer_of_device: [Int]) -> Users {
  claim every at, device in devices {
    if buffer_of_device.get(at) == buffer { result.devices.has(device) }
  }

  claim every user in result.devices {
    any at, device in devices { buffer_of_device.get(at) == buffer and device == user }
  }

  var users = List<Device>()
  for at, device in devices {
    if buffer_of_device.get(at) == buffer { users.push(device) }
  }

  Users(users)
}

// Settles each frame in turn, in passes, until a whole pass moves nothing. While it works on one
// frame, the rest are out of the holes, and they're all put back at the end.
pub fn settled_frames(
  start: [Frame],
  edit holes: Holes,
  layout: Layout,
  goal: Goal,
  passes: Passes,
) -> List<Frame> {
  proved require layout.holds_ring(start) and is_ring_in_holes(start, holes)
  claim holes.is_like(old holes) and is_ring_no_worse(result, start, goal)
  claim layout.holds_ring(result) and is_ring_in_holes(result, holes)
  claim is_ring_settled(result, start, holes, layout, goal)
  claim if is_ring_settled(start, start, old holes, layout, goal) { result == start }

  var frames = copy start, is_upward = true
  remove_frames(frames, edit holes)
  loop {
    decreases ring_cost(frames, goal.scarce())

    // Between them, the frames and the holes always have just the bytes that were free.
    invariant have_same_bytes(frames, holes, [], old holes)

    proof settled_either_way(frames, start, holes, old holes, layout, goal)
    if not make_pass(edit frames, start, edit holes, layout, goal, is_upward) { break }
    if passes is :up_and_down { is_upward = not is_upward }
  }

  add_frames(frames, edit holes)
  frames
}

// Returns whether any buffer moved.
fn make_pass(
  edit frames: List<Frame>,
  start: [Frame],
  edit holes: Holes,
  layout: Layout,
  goal: Goal,
  is_upward: Bool,
) -> Bool {
  proved require is_settling(frames, start, holes, layout, goal)
  claim is_settling(frames, start, holes, layout, goal)
  claim have_same_bytes(frames, holes, old frames, old holes)
  claim if result {
    ring_cost(frames, goal.scarce()) < ring_cost(old frames, goal.scarce())
      and not is_ring_settled(old frames, start, old holes, layout, goal)
  } else {
    frames == old frames and is_ring_settled(frames, start, holes, layout, goal)
  }

  var has_moved = false
  for done in 0..frames.size {
    invariant if has_moved {
      ring_cost(frames, goal.scarce()) < ring_cost(old frames, goal.scarce())
        and not is_ring_settled(old frames, start, old holes, layout, goal)
    } else {
      frames == old frames and holes.is_like(old holes) and every at in 0..frames.size {
        (if is_upward { at } else { frames.size - 1 - at }) >= done
          or not has_better_place(frames, at, start, old holes, layout, goal)
      }
    }

    at = if is_upward { done } else { frames.size - 1 - done }
    if settle_in_ring(edit frames, at, start, edit holes, layout, goal) { has_moved = true }
  }

  has_moved
}

fn settle_in_ring(
  edit frames: List<Frame>,
  at: Int,
  start: [Frame],
  edit holes: Holes,
  layout: Layout,
  goal: Goal,
) -> Bool {
  proved require 0 <= at < frames.size and is_settling(frames, start, holes, layout, goal)
  claim is_settling(frames, start, holes, layout, goal)
  claim have_same_bytes(frames, holes, old frames, old holes)
  claim result == has_better_place(old frames, at, start, old holes, layout, goal)
  claim if result {
    ring_cost(frames, goal.scarce()) < ring_cost(old frames, goal.scarce())
  } else {
    frames == old frames and holes.is_like(old holes)
  }

  holes.add_buffers(frames[at])
  prove is_settled(frames[at], start[at], holes, layout, goal)
    == not has_better_place(frames, at, start, old holes, layout, goal)
  has_moved = settle_frame(edit frames[at], start[at], edit holes, layout, goal)
  holes.remove_buffers(frames[at])
  has_moved
}

fn remove_frames(frames: [Frame], edit holes: Holes) {
  proved require could_lie_together(frames) and is_ring_in_holes(frames, holes)
  claim are_out_of(frames, holes) and have_same_bytes(frames, holes, [], old holes)

  for at, frame in frames {
    invariant every address: Int {
      has_address(holes.list(), address)
        == (has_address((old holes).list(), address) and not is_in_frames(frames[..at], address))
    }

    holes.remove_buffers(frame)
  }
}

fn add_frames(frames: [Frame], edit holes: Holes) {
  proved require could_lie_together(frames) and are_out_of(frames, holes)
  claim have_same_bytes(frames, old holes, [], holes)

  for at, frame in frames {
    invariant have_same_bytes(frames[..at], old holes, [], holes)

    holes.add_buffers(frame)
  }
}
