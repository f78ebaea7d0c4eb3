// Searches the ways to divide devices into groups that each share a buffer, for devices that can't
// all share one. A Fitter places the buffers for each of those ways, and keeps the best plan.

import ./devices { Device, Limits }
import ./holes { Holes }
import ./placement
import ./spans { Length, Span, are_separate, is_set }
import ./staging { Fallback, FrameCount, Rank, Staging, answers }

pub trait Fitter {
  // How many buffers each group needs.
  frame_count(self) -> FrameCount uses nothing

  // Whether it has more to try in a thorough pass, for devices that have these limits.
  has_more_to_try(self, own_limits: [Limits]) -> Bool

  // Tries to place all of the planner's groups together. Each is known to fit alone.
  fit(edit self, edit planner: Planner, copies: Int) fails OutOfSteps {
    proved require planner.is_complete() and @serves(planner)
    claim planner.is_like(old planner)
    claim @serves(planner) and @frame_count() == (old self).frame_count()
  }

  // Whether all that it has kept is for this planner's request.
  spec serves(self, planner: Planner) -> Bool
}

pub data OutOfSteps {}

pub type Planner {
  pub readonly holes: read Holes,
  pub readonly size: Length,
  pub readonly devices: [Device],
  pub readonly steps_left: Size,  // A step is one attempt to place one buffer.
  pub readonly groups: List<Limits> = [],  // The combined limits of each buffer's devices so far.
  pub readonly buffer_of_device: List<Int> = [],  // This covers the devices that are in a group.
  pub readonly is_thorough: Bool = false,  // Whether it's in the second pass.
  best_rank: Rank? = none,
}
  claim every limits in @groups { is_set(limits.reach) }
  claim @buffer_of_device.size <= @devices.size and every at, buffer in @buffer_of_device {
    0 <= buffer < @groups.size and @groups[buffer].are_within(@devices[at])
  }

pub fn Planner.new(holes: Holes, size: Length, devices: [Device], max_steps: Size) -> Planner {
  Planner { holes, size, devices, steps_left: max_steps }
}

// Returns whether it finished. The ways to group devices grow exponentially, so the steps may run
// out first, and then the fitter has the best plan so far.
pub fn Planner.search<F: Fitter>(edit self, edit fitter: F) -> Bool {
  proved require @buffer_of_device.is_empty() and fitter.serves(self)
  claim @has_same_request(old self)
  claim fitter.serves(self) and fitter.frame_count() == (old fitter).frame_count()

  if @devices.size < 2 or not @has_bytes_for(2, fitter.frame_count()) { return true }
  @try_groupings(edit fitter) catch _ { return false }
  true
}

// What a search comes to.
pub fn fallback_of<Plan>(take best: Plan?, is_finished: Bool) -> Fallback<Plan> {
  match take best {
    some(plan) => :staging(plan)
    none => if is_finished { :none_found } else { :out_of_steps }
  }
}

fn Planner.has_bytes_for(self, group_count: Int, frame_count: FrameCount) -> Bool {
  group_count <= @holes.total_size / @size / frame_count
}

fn Planner.try_groupings<F: Fitter>(edit self, edit fitter: F) {
  proved require @buffer_of_device.is_empty() and @devices.size >= 2 and fitter.serves(self)

  own_limits = @devices.map(device => device.limits())
  for limits in own_limits {
    if @place(limits) is none { return }  // No copy can help this device.
  }

  @assign(edit fitter, own_limits, 0)

  // A ring's buffers, and those that can be lists, have more ways to fit together. Trying those
  // takes many steps, so it waits for a second pass, where it can't keep a simple plan from being
  // found.
  if fitter.has_more_to_try(own_limits) {
    @is_thorough = true
    @assign(edit fitter, own_limits, 0)
  }
}

// Tries each way to give a buffer to the remaining devices, whose own limits are in `remaining`.
// allow(deep-input): each level takes one device, and `try_groupings` spent a step on each.
fn Planner.assign<F: Fitter>(edit self, edit fitter: F, remaining: [Limits], copies: Int) {
  decreases (remaining.size, 1)
  proved require @has_left(remaining) and 0 <= copies <= @buffer_of_device.size
  proved require fitter.serves(self)
  claim @has_same_request(old self) and if succeeds { @has_same_groups(old self) }
  claim fitter.serves(self) and fitter.frame_count() == (old fitter).frame_count()

  if not @could_improve(copies) or not @has_bytes_for(@groups.size, fitter.frame_count()) { return }
  limits = remaining.first() else return fitter.fit(edit self, copies)

  // The previous device's buffer comes first, as it needs no copy, and a new buffer comes last.
  previous = @buffer_of_device.last()
  if previous is some(buffer) { @join(edit fitter, buffer, remaining, copies) }
  for buffer in 0..@groups.size {
    if buffer != previous { @join(edit fitter, buffer, remaining, copies + 1) }
  }

  @buffer_of_device.push(@groups.size)
  @groups.push(limits)
  @assign(edit fitter, remaining[1..], if previous is none { 0 } else { copies + 1 })
  _ = @groups.pop()
  _ = @buffer_of_device.pop()
}

// Tries the plans in which the next device shares `buffer`.
fn Planner.join<F: Fitter>(
  edit self,
  edit fitter: F,
  buffer: Int,
  remaining: [Limits],
  copies: Int,
) {
  decreases (remaining.size, 0)
  proved require @has_left(remaining) and not remaining.is_empty()
  proved require 0 <= buffer < @groups.size and 0 <= copies <= @buffer_of_device.size + 1
  proved require fitter.serves(self)
  claim @has_same_request(old self) and if succeeds { @has_same_groups(old self) }
  claim fitter.serves(self) and fitter.frame_count() == (old fitter).frame_count()

  if not @could_improve(copies) { return }
  combined = @groups[buffer].combined_with(remaining[0])
  if @place(combined) is none { return }

  before = replace(edit @groups[buffer], combined)
  @buffer_of_device.push(buffer)
  @assign(edit fitter, remaining[1..], copies)
  _ = @buffer_of_device.pop()
  @groups[buffer] = before
}

// Spends a step on placing one buffer. It needn't index the holes, as proposing.stet has done that.
pub fn Planner.place(edit self, limits: Limits) -> List<Span>? {
  proved require is_set(limits.reach)

  @spend(1)
  placement.find(@holes, @size, limits).pieces
}

pub fn Planner.spend(edit self, steps: Size) {
  if steps > @steps_left { fail OutOfSteps {} }
  @steps_left -= steps
}

// Whether a plan with these groups could beat the best. Only the second pass breaks a tie, by how
// many buffers are scattered.
pub fn Planner.could_improve(self, copies: Int, scattered: Int = 0) -> Bool {
  (best_copies, best_groups, best_scattered) = @best_rank else return true
  to_beat = if @is_thorough { best_scattered } else { 0 }
  (copies, @groups.size, scattered) < (best_copies, best_groups, to_beat)
}

// Returns whether a plan with these groups beats the best, and if so makes it the one to beat.
pub fn Planner.keep_if_best(edit self, copies: Int, scattered: Int) -> Bool {
  if not @could_improve(copies, scattered) { return false }
  @best_rank = (copies, @groups.size, scattered)
  true
}

pub fn Planner.limits_within(self, buffer: Int, addresses: [Span]) -> Limits {
  Limits { ..@groups[buffer], reach: spans.intersection(@groups[buffer].reach, addresses) }
}

pub fn Planner.staging_of(self, take placements: List<List<Span>>) -> Staging {
  proved require @is_complete() and placements.size == @groups.size and are_separate(placements)
  proved require every at, pieces in placements {
    placement.is_placement(pieces, @holes, @size, @groups[at])
  }

  claim answers(result, @holes, @size, @devices)
  claim result.placements == placements and result.buffer_of_device == @buffer_of_device

  Staging(@size, @devices, placements, @buffer_of_device)
}

// Whether every device is in a group.
pub spec fn Planner.is_complete(self) -> Bool { @has_left([]) }

// Whether `remaining` has the limits of each device that isn't in a group yet.
pub spec fn Planner.has_left(self, remaining: [Limits]) -> Bool {
  @devices.size >= 2
    and @buffer_of_device.size + remaining.size == @devices.size
    and every at, limits in remaining {
      is_set(limits.reach) and limits.are_within(@devices[@buffer_of_device.size + at])
    }
}

pub spec fn Planner.has_same_request(self, other: Planner) -> Bool {
  identical(@holes, other.holes) and @size == other.size and @devices == other.devices
}

pub spec fn Planner.has_same_groups(self, other: Planner) -> Bool {
  @groups == other.groups and @buffer_of_device == other.buffer_of_device
}

// Whether it's trying the same groups for the same request, whatever it has spent or found since.
pub spec fn Planner.is_like(self, other: Planner) -> Bool {
  @has_same_request(other) and @has_same_groups(other)
}
