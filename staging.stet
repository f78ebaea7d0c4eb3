// Plans how a frame can be copied between buffers, for devices that can't share one.
//
// It tries ways to divide the devices into groups that each share a buffer, and keeps the one with
// the fewest copies, then the fewest buffers, and then the fewest that aren't a single piece.

part ring_staging, proofs/staging

import ./devices { Device, Limits, PieceCount, PowerOfTwo, Users }
import ./holes { Holes }
import ./placement
import ./runs { Shape }
import ./settling { Frame, Goal, Layout, frame_cost, is_free }
import ./spans {
  Address, Length, Span, are_in_order, are_inside, are_separate, everywhere, has_address, is_in_any,
  is_set, keep_out, nowhere, share_nothing,
}
import ./turns

// A proposal, which holds no memory until it's accepted.
pub type Staging {
  pub readonly size: Length,
  pub readonly devices: List<Device>,
  // The pieces that each buffer would have.
  pub readonly placements: List<List<Span>>,
  // The index of each device's buffer. The frame is copied wherever this changes from one device to
  // the next.
  pub readonly buffer_of_device: List<Int>,
}
  claim @devices.size >= 2

  // Each device has a buffer that suits it.
  claim @buffer_of_device.size == @devices.size and every at, buffer in @buffer_of_device {
    0 <= buffer < @placements.size and @devices[at].can_take(@placements[buffer])
  }

  // Each buffer holds exactly one frame, and has no byte twice or in common with another.
  claim every pieces in @placements { spans.total_size(pieces) == @size and are_in_order(pieces) }
  claim are_separate(@placements)

// Whether these pieces hold a frame, and suit every device that has the buffer at this index.
pub spec fn Staging.could_use(self, buffer: Int, pieces: [Span]) -> Bool {
  spans.total_size(pieces) == @size and are_in_order(pieces) and every at, device in @devices {
    if @buffer_of_device[at] == buffer { device.can_take(pieces) }
  }
}

// Whether a proposal is for this request, and all of its memory is free.
pub spec fn answers(staging: Staging, holes: Holes, size: Int, devices: [Device]) -> Bool {
  staging.size == size and staging.devices == devices and is_free(staging.placements, holes)
}

// Whether no buffer has a place that this goal would move it to.
pub spec fn is_best(proposal: Staging, holes: Holes, goal: Goal) -> Bool {
  settling.is_settled(proposal.placements, proposal.placements, holes, layout_of(proposal), goal)
}

// The package has no more use for the next three, but its callers' claims can name them.
pub spec fn Staging.cost(self, scarce: Span) -> Int { frame_cost(@placements, scarce) }

// Whether it's worth moving a buffer to these pieces. One that still has the pieces that are
// `promised` for its index only moves to have fewer.
pub spec fn Staging.is_worth_moving(
  self,
  buffer: Int,
  pieces: [Span],
  scarce: Span,
  promised: [List<Span>],
) -> Bool {
  goal: Goal = if buffer < promised.size { :accept(scarce) } else { :spare(scarce) }
  goal.prefers(pieces, @placements[buffer], promised.get(buffer) else [])
}

// Whether this is the same plan as `proposal`, apart from moves that were worth making.
pub spec fn Staging.follows(self, proposal: Staging, scarce: Span, promised: [List<Span>]) -> Bool {
  @buffer_of_device == proposal.buffer_of_device
    and @placements.size == proposal.placements.size
    and every at, pieces in @placements {
      pieces == proposal.placements[at] or proposal.is_worth_moving(at, pieces, scarce, promised)
    }
}

pub Staging is Equal

pub fn Staging.copies_per_frame(self) -> Int { count_copies(@buffer_of_device) }

// This can be more than an Int holds, as a buffer may be copied to many times.
pub fn Staging.bytes_copied_per_frame(self) -> i128 {
  // The frame is copied for each device whose buffer isn't the one before's.
  claim result
    == range_list(1, @devices.size).count(at => @buffer_of_device[at] != @buffer_of_device[at - 1])
      * @size

  i128(@size) * @copies_per_frame()
}

fn count_copies(buffer_of_device: [Int]) -> Int {
  var copies = 0
  for at in 1..buffer_of_device.size {
    if buffer_of_device[at] != buffer_of_device[at - 1] { copies += 1 }
  }

  copies
}

Staging is Shown {
  fn text(self) -> Text {
    var handovers = List<Text>()
    for at in 1..@buffer_of_device.size {
      if @buffer_of_device[at] != @buffer_of_device[at - 1] {
        handovers.push("from {@devices[at - 1].name} to {@devices[at].name}")
      }
    }

    "a staging copy {handovers.join(" and ")} would copy {@bytes_copied_per_frame()} bytes per frame"
  }
}

pub fn layout_of(proposal: Staging) -> Layout {
  Layout { size: proposal.size, sharing: :staged(proposal.devices, proposal.buffer_of_device) }
}

// Returns where a proposal's buffers go once they've all moved for `goal`.
pub fn settled(proposal: Staging, edit holes: Holes, goal: Goal) -> Frame {
  proved require is_free(proposal.placements, holes)
  claim holes.list() == (old holes).list() and holes.total_size == old holes.total_size
  claim layout_of(proposal).holds(result) and is_free(result, holes)
  claim settling.follows(result, proposal.placements, goal)
  claim settling.is_settled(result, proposal.placements, holes, layout_of(proposal), goal)
  claim if is_best(proposal, old holes, goal) { result == proposal.placements }

  var frame = copy proposal.placements
  _ = settling.settle_frame(edit frame, proposal.placements, edit holes, layout_of(proposal), goal)
  frame
}

// Moves the buffers of a proposal that hasn't been made yet.
fn Staging.improve(edit self, edit holes: Holes, goal: Goal) {
  proved require is_free(@placements, holes) and goal is not :accept(_)
  claim holes.list() == (old holes).list() and holes.total_size == old holes.total_size
  claim answers(self, holes, old @size, old @devices) and is_best(self, holes, goal)

  @placements = settled(self, edit holes, goal)
}

// What can be done in place of sharing a buffer.
pub type Fallback<Plan> = staging(Plan) | none_found | out_of_steps

Fallback<Plan: Shown> is Shown {
  fn text(self) -> Text {
    match self {
      :staging(staging) => "{staging}"
      :none_found => "no staging copy was found"
      :out_of_steps => "no staging copy was found within max_staging_steps"
    }
  }
}

// A plan can take thousands of searches, and they can't stop to index a shape that proves slow. So
// this indexes every shape that a group of these devices could have.
pub fn prepare(edit holes: Holes, devices: [Device], max_steps: Size) {
  claim holes.list() == (old holes).list() and holes.total_size == old holes.total_size

  if devices.size < 2 or max_steps == 0 { return }
  var alignments = Set<PowerOfTwo>(), boundaries = Set<PowerOfTwo>()
  for device in devices {
    alignments.add(device.alignment)
    boundaries.add(device.boundary else spans.address_limit)
  }

  for alignment in alignments {
    for boundary in boundaries { holes.index(Shape { alignment, boundary }) }
  }
}

// The scarce range plays no part until a plan has been chosen and shortened. So it can't change the
// groups or the steps, or give any buffer more pieces.
pub fn propose(
  edit holes: Holes,
  scarce: Span,
  size: Length,
  devices: [Device],
  max_steps: Size,
) -> Fallback<Staging> {
  claim holes.list() == (old holes).list() and holes.total_size == old holes.total_size
  claim if result is :staging(staging) {
    answers(staging, holes, size, devices) and is_best(staging, holes, :spare(scarce))
  }

  match Planner { holes, size, devices, steps_left: max_steps }.best_plan() {
    :staging(plan) => {
      var staging = copy plan.frames[0]
      staging.improve(edit holes, :shorten)
      if scarce != nowhere { staging.improve(edit holes, :spare(scarce)) }
      :staging(staging)
    }
    :none_found => :none_found
    :out_of_steps => :out_of_steps
  }
}

type OutOfSteps {}

type Planner {
  holes: read Holes,
  size: Length,
  devices: [Device],
  steps_left: Size,
  is_ring: Bool = false,
  count: FrameCount = 1,
  groups: List<Limits> = [],         // The combined limits of each buffer's devices so far.
  buffer_of_device: List<Int> = [],  // This covers the devices that are in a group so far.
  best: RingStaging? = none,
  spare: Holes? = none,       // A copy of the holes, which a ring's search can change and put back.
  is_thorough: Bool = false,  // Whether it's in the second pass of `search`.
}
  claim every limits in @groups { is_set(limits.reach) }
  claim @buffer_of_device.size <= @devices.size and every at, buffer in @buffer_of_device {
    0 <= buffer < @groups.size and @groups[buffer].are_within(@devices[at])
  }

  claim if @best is some(plan) { answers_ring(plan, @holes, @count, @size, @devices) }
  claim @is_ring or @count == 1
  claim if @spare is some(spare) { spare.is_like(@holes) }

// A step is one attempt to place one buffer. The ways to group devices grow exponentially, so when
// the steps run out, this settles for the best plan so far.
fn Planner.best_plan(take self) -> Fallback<RingStaging> {
  proved require @buffer_of_device.is_empty()
  claim if result is :staging(plan) {
    answers_ring(plan, old @holes, old @count, old @size, old @devices)
  }

  if @devices.size < 2 or @size > @holes.total_size / 2 / @count { return :none_found }

  @search() catch _ {
    if @best is none { return :out_of_steps }
  }

  if @best is some(plan) { :staging(plan) } else { :none_found }
}

fn Planner.place(edit self, limits: Limits) -> List<Span>? {
  proved require is_set(limits.reach)

  @spend(1)
  placement.place(@holes, @size, limits).pieces
}

fn Planner.spend(edit self, steps: Size) {
  if steps > @steps_left { fail OutOfSteps {} }
  @steps_left -= steps
}

fn Planner.search(edit self) {
  proved require @buffer_of_device.is_empty() and @devices.size >= 2

  own_limits = @devices.map(device => device.limits())
  for limits in own_limits {
    if @place(limits) is none { return }  // No copy can help this device.
  }

  @assign(own_limits, 0)

  // A ring's buffers, and those that can be lists, have more ways to fit together. Trying those
  // takes many steps, so it waits for a second pass, where it can't keep a simple plan from being
  // found.
  if @is_ring or own_limits.any(limits => limits.max_pieces > 1) {
    @is_thorough = true
    @assign(own_limits, 0)
  }
}

// Tries each way to give a buffer to the remaining devices, whose own limits are in `remaining`.
// allow(deep-input): each level takes one device, and `search` spent a step on each.
fn Planner.assign(edit self, remaining: [Limits], copies: Int) {
  decreases (remaining.size, 1)
  proved require @has_left(remaining) and 0 <= copies <= @buffer_of_device.size
  claim @has_same_request(old self) and if succeeds { @has_same_groups(old self) }

  if not @could_improve(copies) or @groups.size > @holes.total_size / @size / @count { return }
  limits = remaining.first() else return @try_grouping(copies)

  // The previous device's buffer comes first, as it needs no copy, and a new buffer comes last.
  previous = @buffer_of_device.last()
  if previous is some(buffer) { @join(buffer, remaining, copies) }
  for buffer in 0..@groups.size {
    if buffer != previous { @join(buffer, remaining, copies + 1) }
  }

  @buffer_of_device.push(@groups.size)
  @groups.push(limits)
  @assign(remaining[1..], if previous is none { 0 } else { copies + 1 })
  _ = @groups.pop()
  _ = @buffer_of_device.pop()
}

// Tries the plans in which the next device shares `buffer`.
fn Planner.join(edit self, buffer: Int, remaining: [Limits], copies: Int) {
  decreases (remaining.size, 0)
  proved require @has_left(remaining) and not remaining.is_empty()
  proved require 0 <= buffer < @groups.size and 0 <= copies <= @buffer_of_device.size + 1
  claim @has_same_request(old self) and if succeeds { @has_same_groups(old self) }

  if not @could_improve(copies) { return }
  combined = @groups[buffer].combined_with(remaining[0])
  if @place(combined) is none { return }

  before = replace(edit @groups[buffer], combined)
  @buffer_of_device.push(buffer)
  @assign(remaining[1..], copies)
  _ = @buffer_of_device.pop()
  @groups[buffer] = before
}

// Whether a plan with these groups could beat the best. Only the second pass breaks a tie, by how
// many buffers are scattered.
fn Planner.could_improve(self, copies: Int, scattered: Int = 0) -> Bool {
  best = @best else return true
  (best_copies, best_groups, best_scattered) = best.rank()
  to_beat = if @is_thorough { best_scattered } else { 0 }
  (copies, @groups.size, scattered) < (best_copies, best_groups, to_beat)
}

fn count_scattered(placements: [List<Span>]) -> Int { placements.count(pieces => pieces.size > 1) }

// Each group's buffer is known to fit alone. This keeps the plan if they also fit together.
fn Planner.try_grouping(edit self, copies: Int) {
  proved require @has_left([])

  if @is_ring { return @try_ring(copies) }

  var placements = List.filled(@groups.size, List<Span>())
  @place_rest(edit placements, [everywhere], copies)
}

// Tries ways to fill in the empty placements from the addresses in `unclaimed`, and keeps the best.
// One buffer may take the only place that suits another, so this tries them in every order.
// allow(deep-input): each level places one buffer, and spends a step.
fn Planner.place_rest(
  edit self,
  edit placements: List<List<Span>>,
  unclaimed: [Span],
  copies: Int,
) {
  decreases placements.count(pieces => pieces.is_empty())
  claim terminates
  proved require @has_left([]) and is_set(unclaimed) and @has_placed(placements, unclaimed)
  proved require not @is_ring
  claim @has_same_request(old self) and @has_same_groups(old self)
  claim if succeeds { placements == old placements }

  // The second pass looks ahead, since a buffer never needs fewer pieces after another is placed.
  var scattered = count_scattered(placements)
  for buffer, pieces in placements {
    if @is_thorough and pieces.is_empty() {
      shortest = @place(@limits_within(buffer, unclaimed)) else return
      if shortest.size > 1 { scattered += 1 }
    }
  }

  if placements.all(pieces => not pieces.is_empty()) and @could_improve(copies, scattered) {
    @best = RingStaging { frames: [@staging_of(placements)] }
  }

  for buffer in 0..placements.size {
    invariant placements == old placements

    if not placements[buffer].is_empty() { continue }
    if not @could_improve(copies, scattered) { return }

    choices = @choices_for(buffer, placements, unclaimed)
    if choices.is_empty() { return }  // It won't fit after another buffer has been placed either.
    for pieces in choices {
      placements[buffer] = pieces
      @place_rest(edit placements, spans.without(unclaimed, pieces), copies)
      placements[buffer].clear()
    }
  }
}

fn Planner.staging_of(self, take placements: List<List<Span>>) -> Staging {
  proved require @has_left([]) and placements.size == @groups.size and are_separate(placements)
  proved require every at, pieces in placements {
    placement.is_placement(pieces, @holes, @size, @groups[at])
  }

  claim answers(result, @holes, @size, @devices)
  claim result.placements == placements and result.buffer_of_device == @buffer_of_device

  Staging { size: @size, devices: @devices, placements, buffer_of_device: @buffer_of_device }
}

fn Planner.limits_within(self, buffer: Int, addresses: [Span]) -> Limits {
  Limits { ..@groups[buffer], reach: spans.intersection(@groups[buffer].reach, addresses) }
}

// Returns the placements that are worth trying for a buffer. The shortest list may take memory that
// another buffer needs, so the second pass adds lists that leave it more.
fn Planner.choices_for(
  edit self,
  buffer: Int,
  placements: [List<Span>],
  unclaimed: [Span],
) -> List<List<Span>> {
  proved require 0 <= buffer < @groups.size
    and placements.size == @groups.size
    and is_set(unclaimed)
  claim if succeeds {
    every pieces in result {
      placement.is_placement(pieces, @holes, @size, @groups[buffer])
        and are_inside(pieces, unclaimed)
    }
  }

  limits = @limits_within(buffer, unclaimed)
  shortest = @place(limits) else return []
  var choices: List<List<Span>> = [shortest]
  if not @is_thorough or limits.max_pieces == 1 { return choices }

  var wanted = List<Span>()
  for at, pieces in placements {
    if at != buffer and pieces.is_empty() { wanted.extend(@groups[at].reach) }
  }

  contested = spans.intersection(@groups[buffer].reach, spans.merged(wanted))
  choices.push_unique(@pack_low(shortest, limits, contested))
  if contested.size > 1 {
    for window in contested {
      invariant every pieces in choices { placement.is_placement(pieces, @holes, @size, limits) }

      choices.push_unique(@pack_low(shortest, limits, [window]))
    }
  }

  choices
}

// Moves a buffer's pieces so that they end as low as they can in the `contested` addresses. It
// finds that address by bisection, so it takes a step for each bit.
fn Planner.pack_low(
  edit self,
  take pieces: List<Span>,
  limits: Limits,
  contested: [Span],
) -> List<Span> {
  proved require is_set(limits.reach) and placement.is_placement(pieces, @holes, @size, limits)
  claim if succeeds { placement.is_placement(result, @holes, @size, limits) }

  highest = spans.intersection(pieces, contested).last() else return pieces
  var low: Address = 0, high = highest.end
  while low < high {
    invariant placement.is_placement(pieces, @holes, @size, limits)

    middle = low + (high - low) / 2
    ceded = spans.intersection(contested, [Span { start: middle, end: spans.address_limit }])
    if @place(Limits { ..limits, reach: spans.without(limits.reach, ceded) }) is some(lower) {
      pieces = lower
      high = middle
    } else {
      low = middle + 1
    }
  }

  pieces
}
