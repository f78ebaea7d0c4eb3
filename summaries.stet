// What a branch knows of all the holes under each child, so that a search can skip a child that has
// nothing large enough, or nothing that's aligned.

part of holes

// Devices usually ask for this alignment, so it has its own summary. It affects only speed.
const page_size = 4096

type Summary {
  end: Int,  // Where the last hole ends.
  largest: Int,
  // The most bytes that a hole has from a multiple of `page_size` on.
  largest_from_page: Int,
  // The address bits that flip on the way into or through some hole. Reaching a multiple of 2^n
  // flips bit n or a higher one. Without this, small aligned buffers would each leave a hole that
  // every later search had to visit.
  flipped_bits: Int,
}

const no_holes = Summary { end: 0, largest: 0, largest_from_page: 0, flipped_bits: 0 }

fn Child.summarize(edit self) {
  proved require @node.is_summarized() and @node.entry_count() > 0
  claim @is_summarized() and identical(@node, old @node)

  @summary = @node.summary()
  for slot, edit bound in @bounds { bound.longest_run = @node.longest_run(bound.shape, slot) }
}

fn Node.summary(self) -> Summary {
  claim if @is_summarized() and @entry_count() > 0 { result.describes(@list()) }

  var summary = no_holes
  match self {
    :leaf(holes) => for at, hole in holes {
      invariant at == 0 or summary.describes(holes[..at])

      summary.extend(summary_of(hole))
    }
    :branch(children) => for at, child in children {
      invariant if @is_summarized() and at > 0 { summary.describes(listed(children[..at])) }

      summary.extend(child.summary)
    }
  }

  summary
}

fn summary_of(hole: Span) -> Summary {
  Summary {
    end: hole.end,
    largest: hole.size(),
    largest_from_page: hole.end - ((hole.start + (page_size - 1)) & -page_size),
    flipped_bits: (hole.start - 1) ^ (hole.end - 1),
  }
}

fn Summary.extend(edit self, next: Summary) {
  claim @end == next.end
  claim every hole: Span {
    if (old self).allows_for(hole) or next.allows_for(hole) { @allows_for(hole) }
  }

  @end = next.end
  @largest = max(@largest, next.largest)
  @largest_from_page = max(@largest_from_page, next.largest_from_page)
  @flipped_bits |= next.flipped_bits
}

fn Summary.may_fit(self, size: Int, alignment: PowerOfTwo) -> Bool {
  room = if alignment >= page_size { @largest_from_page } else { @largest }
  room >= size and (@flipped_bits & -alignment) != 0
}
