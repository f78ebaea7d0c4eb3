// Proposes a staging copy, for devices that can't share a buffer or a ring.
//
// The scarce range plays no part until a plan has been chosen and shortened. So it can't change the
// groups or the steps, or give any buffer more pieces.

import ./devices { Device, PowerOfTwo }
import ./frame_fitting
import ./holes { Holes }
import ./ring_fitting
import ./runs { Shape }
import ./settling { is_in_holes }
import ./spans { Length, Span, nowhere }
import ./staging {
  Fallback, FrameCount, RingStaging, Staging, answers, answers_ring, is_best, is_best_ring,
}

pub fn propose(
  edit holes: Holes,
  scarce: Span,
  size: Length,
  devices: [Device],
  max_steps: Size,
) -> Fallback<Staging> {
  claim holes.has_same_list(old holes)
  claim if result is :staging(plan) {
    answers(plan, holes, size, devices) and is_best(plan, holes, :spare(scarce))
  }

  index_for(edit holes, devices, max_steps)
  var fallback = shortest_plan(edit holes, size, devices, max_steps)
  if scarce != nowhere and edit fallback is :staging(plan) {
    plan.improve(edit holes, :spare(scarce))
  }

  fallback
}

pub fn propose_ring(
  edit holes: Holes,
  scarce: Span,
  count: FrameCount,
  size: Length,
  devices: [Device],
  max_steps: Size,
) -> Fallback<RingStaging> {
  claim holes.is_like(old holes)
  claim if result is :staging(plan) {
    answers_ring(plan, holes, count, size, devices) and is_best_ring(plan, holes, :spare(scarce))
  }

  index_for(edit holes, devices, max_steps)
  var fallback = shortest_ring_plan(edit holes, count, size, devices, max_steps)

  // A single request's search packs lists better, but that can use up its steps before it finds
  // single pieces. So a ring of one gets the better plan of the two.
  if count == 1 {
    fallback = better_of(as_ring(shortest_plan(edit holes, size, devices, max_steps)), fallback)
  }

  if scarce != nowhere and edit fallback is :staging(plan) {
    plan.improve(edit holes, :spare(scarce))
  }

  fallback
}

fn shortest_plan(
  edit holes: Holes,
  size: Length,
  devices: [Device],
  max_steps: Size,
) -> Fallback<Staging> {
  claim holes.has_same_list(old holes)
  claim if result is :staging(plan) {
    answers(plan, holes, size, devices) and is_best(plan, holes, :shorten)
  }

  var fallback = frame_fitting.best_plan(holes, size, devices, max_steps)
  if edit fallback is :staging(plan) { plan.improve(edit holes, :shorten) }
  fallback
}

fn shortest_ring_plan(
  edit holes: Holes,
  count: FrameCount,
  size: Length,
  devices: [Device],
  max_steps: Size,
) -> Fallback<RingStaging> {
  claim holes.is_like(old holes)
  claim if result is :staging(plan) {
    answers_ring(plan, holes, count, size, devices) and is_best_ring(plan, holes, :shorten)
  }

  var fallback = ring_fitting.best_plan(holes, count, size, devices, max_steps)
  if edit fallback is :staging(plan) { plan.improve(edit holes, :shorten) }
  fallback
}

fn as_ring(take fallback: Fallback<Staging>) -> Fallback<RingStaging> {
  claim if result is :staging(ring) {
    old fallback is :staging(plan) and ring.frames == [plan] and every holes: Holes {
      if is_in_holes(plan.placements, holes) and is_best(plan, holes, :shorten) {
        is_best_ring(ring, holes, :shorten)
      }
    }
  }

  match take fallback {
    :staging(plan) => :staging(RingStaging([plan]))
    :none_found => :none_found
    :out_of_steps => :out_of_steps
  }
}

// A tie goes to `first`. With no plan, there may still be one if either search ran out of steps.
fn better_of(
  take first: Fallback<RingStaging>,
  take second: Fallback<RingStaging>,
) -> Fallback<RingStaging> {
  is_second_better = match first {
    :staging(plan) => second is :staging(rival) and rival.rank() < plan.rank()
    :out_of_steps => second is :staging(_)
    :none_found => true
  }

  if is_second_better { second } else { first }
}

// A plan can take thousands of searches, and they only read the holes, so they can't index a shape
// that proves slow. So this indexes every shape that a group of these devices could have.
fn index_for(edit holes: Holes, devices: [Device], max_steps: Size) {
  claim holes.has_same_list(old holes)

  if devices.size < 2 or max_steps == 0 { return }
  var alignments = Set<PowerOfTwo>(), boundaries = Set<PowerOfTwo>()
  for device in devices {
    alignments.add(device.alignment)
    boundaries.add(device.boundary else spans.address_limit)
  }

  for alignment in alignments {
    for boundary in boundaries { holes.index(Shape { alignment, boundary }) }
  }
}
