// Plans how a frame can be copied between buffers, for devices that can't share one.
//
// It tries ways to divide the devices into groups that each share a buffer, and keeps the one with
// the fewest copies, and then the fewest buffers.

import ./devices { Device, Limits }
import ./holes { Holes }
import ./placement
import ./spans { Length, Span, everywhere }

// A proposal, which holds no memory until it's accepted.
pub type Staging {
  pub readonly size: Length,
  // The pieces that each buffer would have.
  pub readonly placements: List<List<Span>>,
  // The index of each device's buffer. The frame is copied wherever this changes from one device to
  // the next.
  pub readonly buffer_of_device: List<Int>,
  device_names: List<Text>,
}

pub Staging is Equal

pub fn Staging.copies_per_frame(self) -> Int { count_copies(@buffer_of_device) }

// This can be more than an Int holds, as a buffer may be copied to many times.
pub fn Staging.bytes_copied_per_frame(self) -> i128 { i128(@size) * @copies_per_frame() }

fn count_copies(buffer_of_device: [Int]) -> Int {
  var copies = 0
  for at in 1..buffer_of_device.size {
    if buffer_of_device[at] != buffer_of_device[at - 1] { copies += 1 }
  }

  copies
}

Staging is Shown {
  fn text(self) -> Text {
    var handovers = List<Text>()
    for at in 1..@buffer_of_device.size {
      if @buffer_of_device[at] != @buffer_of_device[at - 1] {
        handovers.push("from {@device_names[at - 1]} to {@device_names[at]}")
      }
    }

    "a staging copy {handovers.join(" and ")} would copy {@bytes_copied_per_frame()} bytes per frame"
  }
}

// What can be done in place of sharing a buffer.
pub type Fallback = staging(Staging) | none_found | out_of_steps

Fallback is Shown {
  fn text(self) -> Text {
    match self {
      :staging(staging) => "{staging}"
      :none_found => "no staging copy was found"
      :out_of_steps => "no staging copy was found within max_staging_steps"
    }
  }
}

// A step is one attempt to place one buffer. The ways to group devices grow exponentially, so when
// the steps run out, this settles for the best plan so far.
pub fn propose(holes: Holes, size: Length, devices: [Device], max_steps: Size) -> Fallback {
  if devices.size < 2 or size > holes.total_size / 2 { return :none_found }

  var planner = Planner { holes, size, devices, steps_left: max_steps }
  planner.search() catch _ {
    if planner.best is none { return :out_of_steps }
  }

  if planner.best is some(staging) { :staging(staging) } else { :none_found }
}

type OutOfSteps {}

type Planner {
  holes: read Holes,
  size: Length,
  devices: [Device],
  steps_left: Size,
  groups: List<Limits> = [],         // The combined limits of each buffer's devices so far.
  buffer_of_device: List<Int> = [],  // This covers the devices that are in a group so far.
  best: Staging? = none,
}

fn Planner.place(edit self, limits: Limits) -> List<Span>? {
  if @steps_left == 0 { fail OutOfSteps {} }
  @steps_left -= 1
  placement.place(@holes, @size, limits)
}

fn Planner.search(edit self) {
  own_limits = @devices.map(device => device.limits())
  for limits in own_limits {
    if @place(limits) is none { return }  // No copy can help this device.
  }

  @assign(own_limits, 0)
}

// Tries each way to give a buffer to the remaining devices, whose own limits are in `remaining`.
// allow(may-not-terminate): each level takes one device, and `search` spent a step on each.
fn Planner.assign(edit self, remaining: [Limits], copies: Int) {
  if not @could_improve(copies) or @groups.size > @holes.total_size / @size { return }
  limits = remaining.first() else return @try_grouping()

  // The previous device's buffer comes first, as it needs no copy, and a new buffer comes last.
  previous = @buffer_of_device.last()
  if previous is some(buffer) { @join(buffer, remaining, copies) }
  for buffer in 0..@groups.size {
    if buffer != previous { @join(buffer, remaining, copies + 1) }
  }

  @buffer_of_device.push(@groups.size)
  @groups.push(limits)
  @assign(remaining[1..], if previous is none { 0 } else { copies + 1 })
  _ = @groups.pop()
  _ = @buffer_of_device.pop()
}

// Tries the plans in which the next device shares `buffer`.
fn Planner.join(edit self, buffer: Int, remaining: [Limits], copies: Int) {
  if not @could_improve(copies) { return }
  combined = @groups[buffer].combined_with(remaining[0])
  if @place(combined) is none { return }

  before = replace(edit @groups[buffer], combined)
  @buffer_of_device.push(buffer)
  @assign(remaining[1..], copies)
  _ = @buffer_of_device.pop()
  @groups[buffer] = before
}

fn Planner.could_improve(self, copies: Int) -> Bool {
  best = @best else return true
  (copies, @groups.size) < (best.copies_per_frame(), best.placements.size)
}

// Each group's buffer is known to fit alone. This keeps the plan if they also fit together.
fn Planner.try_grouping(edit self) {
  var placements = List.filled(@groups.size, List<Span>())
  if not @place_rest(edit placements, [everywhere]) { return }

  device_names = @devices.map(device => device.name)
  @best = Staging { size: @size, placements, buffer_of_device: @buffer_of_device, device_names }
}

// Fills in the empty placements, from the addresses in `unclaimed`. One buffer may take the only
// place that suits another, so this tries them in every order.
// allow(may-not-terminate): each level places one buffer, and spends a step.
fn Planner.place_rest(edit self, edit placements: List<List<Span>>, unclaimed: [Span]) -> Bool {
  if placements.all(pieces => not pieces.is_empty()) { return true }

  for buffer in 0..placements.size {
    if not placements[buffer].is_empty() { continue }

    // If it doesn't fit now, it won't after another buffer has been placed.
    limits = Limits {
      ..@groups[buffer],
      reach: spans.intersection(@groups[buffer].reach, unclaimed),
    }

    placements[buffer] = @place(limits) else return false
    if @place_rest(edit placements, spans.without(unclaimed, placements[buffer])) { return true }
    placements[buffer].clear()
  }

  false
}
