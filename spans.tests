type Small = Int where 0 <= it <= 24

fn spans_of(ends: [(Small, Small)]) -> List<Span> {
  ends.map(((a, b)) => Span { start: min(a, b), end: max(a, b) })
}

fn holds(spans: [Span], address: Int) -> Bool {
  spans.any(span => span.start <= address < span.end)
}

fn has_set_form(spans: [Span]) -> Bool {
  spans.all(span => span.start < span.end)
    and every i in 1..spans.size { spans[i - 1].end < spans[i].start }
}

test "merging keeps just the given addresses" (ends: [(Small, Small)]) {
  set = merged(spans_of(ends))
  expect has_set_form(set)
  for address in 0..=24 { expect holds(set, address) == holds(spans_of(ends), address) }
}

test "an intersection has the addresses of both sets" (a: [(Small, Small)], b: [(Small, Small)]) {
  common = intersection(merged(spans_of(a)), merged(spans_of(b)))
  expect has_set_form(common)
  for address in 0..=24 {
    expect holds(common, address) == (holds(spans_of(a), address) and holds(spans_of(b), address))
  }
}

test "removing spans leaves the other addresses" (a: [(Small, Small)], b: [(Small, Small)]) {
  rest = without(merged(spans_of(a)), spans_of(b))
  expect has_set_form(rest)
  for address in 0..=24 {
    expect holds(rest, address) == (holds(spans_of(a), address) and not holds(spans_of(b), address))
  }
}

expect "{Span { start: 0, end: 4096 }}" == "0x0..0x1000"
