// Ranges of addresses, and sets of them.
//
// A set is a list of spans in address order, in which no span is empty or touches another.

part proofs/spans

// The end of the address space. It leaves room in an Int to round any address up.
pub const address_limit = 1 << 62

pub type Address = Int where 0 <= it <= address_limit
pub type Length = Int where 1 <= it <= address_limit

// The addresses from `start` up to `end`, which isn't included.
pub data Span { start: Address, end: Address } where start <= end

pub const everywhere = Span { start: 0, end: address_limit }
pub const nowhere = Span { start: 0, end: 0 }

Span is Shown {
  fn text(self) -> Text { "0x{@start.hex(1)}..0x{@end.hex(1)}" }
}

pub fn Span.size(self) -> Int { @end - @start }

pub fn Span.prefix(self, size: Int) -> Span {
  require 0 <= size <= @size()

  Span { start: @start, end: @start + size }
}

pub fn Span.covers(self, other: Span) -> Bool { @start <= other.start and other.end <= @end }

// Returns the addresses that are in both spans, or none if there aren't any.
pub fn Span.overlap(self, other: Span) -> Span? {
  start = max(@start, other.start)
  end = min(@end, other.end)
  if start < end { Span { start, end } } else { none }
}

pub spec fn Span.has(self, address: Int) -> Bool { @start <= address < @end }

pub spec fn has_address(spans: [Span], address: Int) -> Bool {
  any span in spans { span.has(address) }
}

pub spec fn has_all(spans: [Span], piece: Span) -> Bool {
  every address in piece.start..piece.end { has_address(spans, address) }
}

pub spec fn has_none(spans: [Span], piece: Span) -> Bool {
  every address in piece.start..piece.end { not has_address(spans, address) }
}

// Whether every address of `inner` is in `outer`.
pub spec fn are_inside(inner: [Span], outer: [Span]) -> Bool {
  every address: Int {
    if has_address(inner, address) { has_address(outer, address) }
  }
}

pub spec fn share_nothing(a: [Span], b: [Span]) -> Bool {
  every address: Int { not (has_address(a, address) and has_address(b, address)) }
}

// Whether no piece has a byte in `range`.
pub spec fn keep_out(pieces: [Span], range: Span) -> Bool {
  every address in range.start..range.end { not has_address(pieces, address) }
}

pub fn Span.overlaps_any(self, pieces: [Span]) -> Bool {
  claim result == not keep_out(pieces, self)

  prove every piece in pieces {
    if @overlap(piece) is some(common) { @has(common.start) and has_address(pieces, common.start) }
  }

  @size() > 0 and pieces.any(piece => @overlap(piece) is not none)
}

pub spec fn are_separate(placements: [List<Span>]) -> Bool {
  every j in 0..placements.size {
    every i in 0..j { share_nothing(placements[i], placements[j]) }
  }
}

// Where the last piece ends.
pub spec fn end_of(pieces: [Span]) -> Int { pieces.last()?.end else 0 }

// Whether each placement is wholly below the next.
pub spec fn are_stacked(placements: [List<Span>]) -> Bool {
  every at in 1..placements.size {
    every low in placements[at - 1] {
      every high in placements[at] { low.end <= high.start }
    }
  }
}

pub spec fn is_in_any(placements: [List<Span>], address: Int) -> Bool {
  any pieces in placements { has_address(pieces, address) }
}

pub spec fn total_size(spans: [Span]) -> Int { spans.sum(span => span.size()) }

// Whether the spans are in address order, and none is empty or overlaps another.
pub spec fn are_in_order(spans: [Span]) -> Bool {
  (every span in spans { span.start < span.end }) and every j in 0..spans.size {
    every i in 0..j { spans[i].end <= spans[j].start }
  }
}

// Whether the spans are in address order, with a gap after each.
spec fn are_apart(spans: [Span]) -> Bool {
  every j in 0..spans.size {
    every i in 0..j { spans[i].end < spans[j].start }
  }
}

pub spec fn is_set(spans: [Span]) -> Bool {
  are_apart(spans) and every span in spans { span.start < span.end }
}

// Makes a set from spans that may be in any order, and may overlap or be empty.
pub fn merged(spans: [Span]) -> List<Span> {
  claim is_set(result)
  claim every address: Int { has_address(result, address) == has_address(spans, address) }

  sorted = spans.sorted_by(span => span.start)
  var set = List<Span>()
  for at, span in sorted {
    invariant every done in set {
      every i in at..sorted.size { done.start <= sorted[i].start }
    }

    invariant every address: Int {
      has_address(set, address) == has_address(sorted[..at], address)
    }

    if span.start == span.end { continue }
    if edit set.last() is some(last) and span.start <= last.end {
      last.end = max(last.end, span.end)
    } else {
      set.push(span)
    }
  }

  set
}

// Returns the addresses that are in both sets.
pub fn intersection(a: [Span], b: [Span]) -> List<Span> {
  claim every address: Int {
    if has_address(result, address) { has_address(a, address) and has_address(b, address) }
  }

  spec are_sets = are_apart(a) and are_apart(b)

  claim if are_sets {
    is_set(result) and every address: Int {
      if has_address(a, address) and has_address(b, address) { has_address(result, address) }
    }
  }

  var common = List<Span>(), i = 0, j = 0
  while i < a.size and j < b.size {
    invariant if are_sets and i < a.size and j < b.size {
      every span in common { span.end < max(a[i].start, b[j].start) }
    }

    if a[i].overlap(b[j]) is some(span) { common.push(span) }
    if a[i].end < b[j].end { i += 1 } else { j += 1 }
  }

  common
}

// Returns the addresses of a set that aren't in any of `removed`, which needn't be a set.
pub fn without(set: [Span], removed: [Span]) -> List<Span> {
  claim if is_set(set) { is_set(result) }
  claim every address: Int {
    if has_address(result, address) {
      has_address(set, address) and not has_address(removed, address)
    }
  }

  claim if is_set(set) {
    every address: Int {
      if has_address(set, address) and not has_address(removed, address) {
        has_address(result, address)
      }
    }
  }

  cuts = merged(removed)
  var gaps = List<Span>(), start: Address = 0
  for at, span in cuts {
    invariant start == if at == 0 { 0 } else { cuts[at - 1].end }
    invariant are_apart(gaps) and every gap in gaps { gap.end < start }
    invariant every gap in gaps {
      every cut in cuts { gap.end <= cut.start or cut.end <= gap.start }
    }

    invariant every address in 0..start { has_address(gaps, address) or has_address(cuts, address) }

    gaps.push(Span { start, end: span.start })
    start = span.end
  }

  gaps.push(Span { start, end: address_limit })
  intersection(set, gaps)
}
