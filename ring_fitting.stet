// Finds a staging plan for a ring, in which each group of devices has a buffer for every frame.

part proofs/ring_fitting

import ./devices { Device, Limits }
import ./grouping { Fitter, OutOfSteps, Planner, fallback_of }
import ./holes { Holes }
import ./placement
import ./spans { Address, Length, Span, nowhere, share_nothing }
import ./staging { Fallback, FrameCount, RingStaging, answers_ring, count_scattered }
import ./turns

pub fn best_plan(
  holes: Holes,
  count: FrameCount,
  size: Length,
  devices: [Device],
  max_steps: Size,
) -> Fallback<RingStaging> {
  claim if result is :staging(plan) { answers_ring(plan, holes, count, size, devices) }

  var planner = Planner(holes, size, devices, max_steps), fitter = RingFitter { count }
  is_finished = planner.search(edit fitter)
  fallback_of(take fitter.best, is_finished)
}

type RingFitter {
  count: FrameCount,
  best: RingStaging? = none,
  scratch: Holes? = none,  // A copy of the holes, which each try changes and puts back.
}

RingFitter is Fitter {
  fn frame_count(self) -> FrameCount { @count }

  fn has_more_to_try(self, _own_limits: [Limits]) -> Bool { true }

  fn fit(edit self, edit planner: Planner, copies: Int) fails OutOfSteps {
    if planner.groups.size < 2 { return }  // That's the shared ring, which was refused.

    var order = List<Int>()
    _ = @try_group_orders(edit planner, edit order, copies)
    if planner.is_thorough
        and planner.could_improve(copies)
        and single_piece_turns(edit planner, @count) is some(wanted) {
      _ = @try_turns(edit planner, wanted, copies)
    }
  }

  spec fn serves(self, planner: Planner) -> Bool { @is_for(planner) }
}

// Tries asking for all of one group's buffers and then all of the next's, in each order that begins
// with `order`. Returns how many of those first groups fitted, since no order can mend one that
// didn't.
// allow(deep-input): each level takes one group, and the planner spent a step on each device.
fn RingFitter.try_group_orders(
  edit self,
  edit planner: Planner,
  edit order: List<Int>,
  copies: Int,
) -> Int {
  decreases planner.groups.size - order.size
  claim terminates
  proved require planner.is_complete()
    and are_groups(planner, order)
    and order.size <= planner.groups.size
  proved require @is_for(planner)
  claim planner.is_like(old planner)
  claim @is_for(planner) and @count == old @count
  claim if succeeds { order == old order }

  if order.size == planner.groups.size {
    wanted = order.flat_map(group => List.filled(@count, group))
    return @try_turns(edit planner, wanted, copies) / @count
  }

  for group in 0..planner.groups.size {
    invariant order == old order and planner.is_like(old planner)

    if order.has(group) or not planner.could_improve(copies) { continue }

    order.push(group)
    fitted = @try_group_orders(edit planner, edit order, copies)
    _ = order.pop()
    if fitted < order.size { return fitted }
  }

  order.size
}

// Some single pieces, from low to high: the group that each is for, and where the last one ends.
type Packing { turns: List<Int>, end: Address }

// Finds an order of turns in which every buffer gets a single piece, if there's any such plan.
//
// It packs pieces upward, one more in each round. Of the packings that give each group the same
// number, the one that ends lowest leaves the most room, so only that one is kept. That's about
// 2,000 steps for three groups and eight frames. In `try_turns` a piece may slip into a gap below
// its place here, which only leaves more room for the rest.
fn single_piece_turns(edit planner: Planner, count: FrameCount) -> List<Int>? {
  claim planner.is_like(old planner)
  claim if succeeds and result is some(wanted) { are_groups(planner, wanted) }

  // The key is how many buffers each group still needs.
  var packings = Map<List<Int>, Packing>()
  packings[List.filled(planner.groups.size, Int(count))] = Packing { turns: [], end: 0 }
  for _ in 0..planner.groups.size * count {
    invariant planner.is_like(old planner) and are_packings(planner, packings)

    var longer = Map<List<Int>, Packing>()
    for needs, packing in packings {
      invariant planner.is_like(old planner) and are_packings(planner, longer)

      for (group, end) in next_ends(edit planner, needs, packing.end) {
        var left = copy needs
        left[group] -= 1
        if longer.get(left) is some(rival) and rival.end <= end { continue }
        longer[left] = Packing { turns: packing.turns + [group], end }
      }
    }

    if longer.is_empty() { return none }
    packings = longer
  }

  (try packings.values().first()).turns
}

// Returns each group that needs a buffer, with the end of its lowest single piece from `start` on.
// If one of them has no room there, this is a dead end, and it returns nothing.
fn next_ends(edit planner: Planner, needs: [Int], start: Address) -> List<(Int, Address)> {
  proved require needs.size == planner.groups.size
  claim planner.is_like(old planner)
  claim if succeeds {
    every next in result { 0 <= next.0 < needs.size and needs[next.0] > 0 }
  }

  var ends = List<(Int, Address)>()
  for group, need in needs {
    if need <= 0 { continue }

    limits = planner.limits_within(group, [Span { start, end: spans.address_limit }])
    pieces = planner.place(Limits { ..limits, max_pieces: 1 }) else return []
    ends.push((group, pieces[0].end))
  }

  ends
}

// Places a buffer for each turn's group, as single requests would, and keeps the plan if it's whole
// and the best so far. Returns how many fitted.
fn RingFitter.try_turns(edit self, edit planner: Planner, wanted: [Int], copies: Int) -> Int {
  proved require planner.is_complete() and are_groups(planner, wanted)
  proved require @is_for(planner)
  claim planner.is_like(old planner)
  claim @is_for(planner) and @count == old @count

  var scratch = @scratch.take() else copy planner.holes
  affordable = wanted.first_items(planner.steps_left)
  placed = turns.place(edit scratch, nowhere, planner.size, planner.groups, affordable)
  @scratch = scratch
  planner.spend(min(placed.size + 1, wanted.size))

  var by_group = List.filled(planner.groups.size, List<List<Span>>())
  for at, pieces in placed {
    invariant by_group.size == planner.groups.size and are_dealt_apart(by_group)
    invariant every group, buffers in by_group {
      every dealt in buffers {
        placement.is_placement(dealt, planner.holes, planner.size, planner.groups[group])
          and every i in at..placed.size { share_nothing(dealt, placed[i]) }
      }
    }

    by_group[wanted[at]].push(pieces)
  }

  is_whole = by_group.all(buffers => buffers.size == @count)
  if is_whole and planner.keep_if_best(copies, count_scattered(placed)) {
    frames =
      List.filled_by(@count, frame => planner.staging_of(by_group.map(buffers => buffers[frame])))

    // Without this, showing that the frames share no byte is slow.
    prove every at, frame in staging.placements_in(frames) {
      frame.size == by_group.size and every group, pieces in frame { pieces == by_group[group][at] }
    }

    @best = RingStaging(frames)
  }

  placed.size
}
