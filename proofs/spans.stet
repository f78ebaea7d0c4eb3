// Lemmas about spans, for the proofs in the other modules.

part of spans

// A set's spans don't touch, so a piece can't lie across two of them.
pub proof fn one_span_covers(set: [Span], piece: Span) {
  require is_set(set), piece.start < piece.end, has_all(set, piece)
  claim any span in set { span.covers(piece) }

  if set.first_where(span => span.start <= piece.start < span.end) is some(span) {
    prove not has_address(set, span.end)
  }
}

pub proof fn overlaps_none(spans: [Span], piece: Span) {
  require are_in_order(spans), piece.start < piece.end, has_none(spans, piece)
  claim every span in spans { span.end <= piece.start or piece.end <= span.start } by {
    spec later_start = max(span.start, piece.start)
    prove not (span.has(later_start) and piece.has(later_start))
  }
}

spec fn size_below(spans: [Span], end: Int) -> Int {
  spans.sum(span => max(0, min(span.end, end) - span.start))
}

// Pieces that are all in a set, and don't overlap, have no more bytes than it has.
pub proof fn fit_inside(pieces: [Span], set: [Span]) {
  require are_in_order(pieces), is_set(set), every piece in pieces { has_all(set, piece) }
  claim total_size(pieces) <= total_size(set)

  fit_below(pieces, set, address_limit)
}

proof fn fit_below(pieces: [Span], set: [Span], end: Int) {
  require are_in_order(pieces),
    is_set(set),
    every piece in pieces { has_all(set, piece) and piece.end <= end }
  claim total_size(pieces) <= size_below(set, end)

  if pieces.last() is some(last) {
    fit_below(pieces[..pieces.size - 1], set, last.start)
    one_span_covers(set, last)
  }
}
