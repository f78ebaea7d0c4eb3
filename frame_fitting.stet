// Finds a staging plan for a single request, in which each group of devices has one buffer.

import ./devices { Device, Limits }
import ./grouping { Fitter, OutOfSteps, Planner, fallback_of }
import ./holes { Holes }
import ./placement
import ./spans {
  Address, Length, Span, are_inside, are_separate, everywhere, is_set, share_nothing,
}
import ./staging { Fallback, FrameCount, Staging, answers, count_scattered }

pub fn best_plan(
  holes: Holes,
  size: Length,
  devices: [Device],
  max_steps: Size,
) -> Fallback<Staging> {
  claim if result is :staging(plan) { answers(plan, holes, size, devices) }

  var planner = Planner(holes, size, devices, max_steps), fitter = FrameFitter {}
  is_finished = planner.search(edit fitter)
  fallback_of(take fitter.best, is_finished)
}

type FrameFitter { best: Staging? = none }

FrameFitter is Fitter {
  fn frame_count(self) -> FrameCount { 1 }

  fn has_more_to_try(self, own_limits: [Limits]) -> Bool {
    own_limits.any(limits => limits.max_pieces > 1)
  }

  fn fit(edit self, edit planner: Planner, copies: Int) fails OutOfSteps {
    var placements = List.filled(planner.groups.size, List<Span>())
    @place_rest(edit planner, edit placements, [everywhere], copies)
  }

  spec fn serves(self, planner: Planner) -> Bool { is_answer(@best, planner) }
}

// Tries ways to fill in the empty placements from the addresses in `unclaimed`, and keeps the best.
// One buffer may take the only place that suits another, so this tries them in every order.
// allow(deep-input): each level places one buffer, and spends a step.
fn FrameFitter.place_rest(
  edit self,
  edit planner: Planner,
  edit placements: List<List<Span>>,
  unclaimed: [Span],
  copies: Int,
) {
  decreases placements.count(pieces => pieces.is_empty())
  claim terminates
  proved require planner.is_complete()
    and is_set(unclaimed)
    and has_placed(planner, placements, unclaimed)
  proved require is_answer(@best, planner)
  claim planner.is_like(old planner)
  claim is_answer(@best, planner)
  claim if succeeds { placements == old placements }

  // The second pass looks ahead, since a buffer never needs fewer pieces after another is placed.
  var scattered = count_scattered(placements)
  for buffer, pieces in placements {
    if planner.is_thorough and pieces.is_empty() {
      shortest = planner.place(planner.limits_within(buffer, unclaimed)) else return
      if shortest.size > 1 { scattered += 1 }
    }
  }

  if placements.all(pieces => not pieces.is_empty()) and planner.keep_if_best(copies, scattered) {
    @best = planner.staging_of(placements)
  }

  for buffer in 0..placements.size {
    invariant placements == old placements

    if not placements[buffer].is_empty() { continue }
    if not planner.could_improve(copies, scattered) { return }

    choices = choices_for(edit planner, buffer, placements, unclaimed)
    if choices.is_empty() { return }  // It won't fit after another buffer has been placed either.
    for pieces in choices {
      placements[buffer] = pieces
      @place_rest(edit planner, edit placements, spans.without(unclaimed, pieces), copies)
      placements[buffer].clear()
    }
  }
}

// Returns the placements that are worth trying for a buffer. The shortest list may take memory that
// another buffer needs, so the second pass adds lists that leave it more.
fn choices_for(
  edit planner: Planner,
  buffer: Int,
  placements: [List<Span>],
  unclaimed: [Span],
) -> List<List<Span>> {
  proved require 0 <= buffer < planner.groups.size
    and placements.size == planner.groups.size
    and is_set(unclaimed)
  claim if succeeds {
    every pieces in result {
      placement.is_placement(pieces, planner.holes, planner.size, planner.groups[buffer])
        and are_inside(pieces, unclaimed)
    }
  }

  limits = planner.limits_within(buffer, unclaimed)
  shortest = planner.place(limits) else return []
  var choices: List<List<Span>> = [shortest]
  if not planner.is_thorough or limits.max_pieces == 1 { return choices }

  var wanted = List<Span>()
  for at, pieces in placements {
    if at != buffer and pieces.is_empty() { wanted.extend(planner.groups[at].reach) }
  }

  contested = spans.intersection(planner.groups[buffer].reach, spans.merged(wanted))
  choices.push_unique(pack_low(edit planner, shortest, limits, contested))
  if contested.size > 1 {
    for window in contested {
      invariant every pieces in choices {
        placement.is_placement(pieces, planner.holes, planner.size, limits)
      }

      choices.push_unique(pack_low(edit planner, shortest, limits, [window]))
    }
  }

  choices
}

// Moves a buffer's pieces so that they end as low as they can in the `contested` addresses. It
// finds that address by bisection, so it takes a step for each bit.
fn pack_low(
  edit planner: Planner,
  take pieces: List<Span>,
  limits: Limits,
  contested: [Span],
) -> List<Span> {
  proved require is_set(limits.reach)
    and placement.is_placement(pieces, planner.holes, planner.size, limits)
  claim if succeeds {
    placement.is_placement(result, planner.holes, planner.size, limits)
  }

  highest = spans.intersection(pieces, contested).last() else return pieces
  var low: Address = 0, high = highest.end
  while low < high {
    middle = low + (high - low) / 2
    ceded = spans.intersection(contested, [Span { start: middle, end: spans.address_limit }])
    reach = spans.without(limits.reach, ceded)
    if planner.place(Limits { ..limits, reach }) is some(lower) {
      pieces = lower
      high = middle
    } else {
      low = middle + 1
    }
  }

  pieces
}

spec fn is_answer(best: Staging?, planner: Planner) -> Bool {
  if best is some(plan) { answers(plan, planner.holes, planner.size, planner.devices) }
}

// Whether each placement that isn't empty suits its group, and has none of `unclaimed`.
spec fn has_placed(planner: Planner, placements: [List<Span>], unclaimed: [Span]) -> Bool {
  placements.size == planner.groups.size
    and are_separate(placements)
    and every at, pieces in placements {
      share_nothing(pieces, unclaimed)
        and (pieces.is_empty()
          or placement.is_placement(pieces, planner.holes, planner.size, planner.groups[at]))
    }
}
