// The terms that the planner's proofs use.

part of staging

// Whether `remaining` has the limits of each device that isn't in a group yet.
spec fn Planner.has_left(self, remaining: [Limits]) -> Bool {
  @devices.size >= 2
    and @buffer_of_device.size + remaining.size == @devices.size
    and every at, limits in remaining {
      is_set(limits.reach) and limits.are_within(@devices[@buffer_of_device.size + at])
    }
}

spec fn Planner.has_same_request(self, other: Planner) -> Bool {
  identical(@holes, other.holes)
    and @size == other.size
    and @devices == other.devices
    and @count == other.count
    and @is_ring == other.is_ring
}

spec fn Planner.has_same_groups(self, other: Planner) -> Bool {
  @groups == other.groups and @buffer_of_device == other.buffer_of_device
}

// Whether each placement that isn't empty suits its group, and has none of `unclaimed`.
spec fn Planner.has_placed(self, placements: [List<Span>], unclaimed: [Span]) -> Bool {
  placements.size == @groups.size and are_separate(placements) and every at, pieces in placements {
    share_nothing(pieces, unclaimed)
      and (pieces.is_empty() or placement.is_placement(pieces, @holes, @size, @groups[at]))
  }
}

// Whether no byte is in two of the buffers that some groups have.
spec fn are_dealt_apart(by_group: [List<List<Span>>]) -> Bool {
  every group, buffers in by_group {
    every at, pieces in buffers {
      every other_group, other_buffers in by_group {
        every other_at, others in other_buffers {
          (group == other_group and at == other_at) or share_nothing(pieces, others)
        }
      }
    }
  }
}

spec fn Planner.are_groups(self, indexes: [Int]) -> Bool {
  every group in indexes { 0 <= group < @groups.size }
}

spec fn Planner.are_packings(self, packings: Map<List<Int>, Packing>) -> Bool {
  every needs, packing in packings { needs.size == @groups.size and @are_groups(packing.turns) }
}

proof fn shortest_alone(ring: RingStaging, holes: Holes) {
  require ring.frames.size == 1, is_free(ring.frames[0].placements, holes)
  require is_best(ring.frames[0], holes, :shorten)
  claim is_best_ring(ring, holes, :shorten)
}
