// The terms that the proofs in ring_fitting.stet use.

part of ring_fitting

spec fn RingFitter.is_for(self, planner: Planner) -> Bool {
  (if @scratch is some(scratch) { scratch.is_like(planner.holes) })
    and if @best is some(plan) {
      answers_ring(plan, planner.holes, @count, planner.size, planner.devices)
    }
}

// Whether no byte is in two of the buffers that some groups have.
spec fn are_dealt_apart(by_group: [List<List<Span>>]) -> Bool {
  every group, buffers in by_group {
    every at, pieces in buffers {
      every other_group, other_buffers in by_group {
        every other_at, others in other_buffers {
          (group == other_group and at == other_at) or share_nothing(pieces, others)
        }
      }
    }
  }
}

spec fn are_groups(planner: Planner, indexes: [Int]) -> Bool {
  every group in indexes { 0 <= group < planner.groups.size }
}

spec fn are_packings(planner: Planner, packings: Map<List<Int>, Packing>) -> Bool {
  every needs, packing in packings {
    needs.size == planner.groups.size and are_groups(planner, packing.turns)
  }
}
