// The terms that the planner's proofs use.

part of staging

// Whether `remaining` has the limits of each device that isn't in a group yet.
spec fn Planner.has_left(self, remaining: [Limits]) -> Bool {
  @buffer_of_device.size + remaining.size == @devices.size and every at, limits in remaining {
    is_set(limits.reach) and limits.are_within(@devices[@buffer_of_device.size + at])
  }
}

spec fn Planner.has_same_request(self, other: Planner) -> Bool {
  identical(@holes, other.holes) and @size == other.size and @devices == other.devices
}

spec fn Planner.has_same_groups(self, other: Planner) -> Bool {
  @groups == other.groups and @buffer_of_device == other.buffer_of_device
}

// Whether each placement that isn't empty suits its group, and has none of `unclaimed`.
spec fn Planner.has_placed(self, placements: [List<Span>], unclaimed: [Span]) -> Bool {
  placements.size == @groups.size and are_separate(placements) and every at, pieces in placements {
    share_nothing(pieces, unclaimed)
      and (pieces.is_empty() or placement.is_placement(pieces, @holes, @size, @groups[at]))
  }
}
