// Ranges of addresses, and sets of them.
//
// A set is a list of spans in address order, in which no span is empty or touches another.

// The end of the address space. It leaves room in an Int to round any address up.
pub const address_limit = 1 << 62

pub type Address = Int where 0 <= it <= address_limit
pub type Length = Int where 1 <= it <= address_limit

// The addresses from `start` up to `end`, which isn't included.
pub data Span { start: Address, end: Address } where start <= end

pub const everywhere = Span { start: 0, end: address_limit }

Span is Shown {
  fn text(self) -> Text { "0x{@start.hex(1)}..0x{@end.hex(1)}" }
}

pub fn Span.size(self) -> Int { @end - @start }

pub fn Span.prefix(self, size: Int) -> Span {
  require 0 <= size <= @size()

  Span { start: @start, end: @start + size }
}

pub fn Span.covers(self, other: Span) -> Bool { @start <= other.start and other.end <= @end }

// Returns the addresses that are in both spans, or none if there aren't any.
pub fn Span.overlap(self, other: Span) -> Span? {
  start = max(@start, other.start)
  end = min(@end, other.end)
  if start < end { Span { start, end } } else { none }
}

pub spec fn has_address(spans: [Span], address: Int) -> Bool {
  any span in spans { span.start <= address < span.end }
}

// Makes a set from spans that may be in any order, and may overlap or be empty.
pub fn merged(spans: [Span]) -> List<Span> {
  claim every address: Int {
    if has_address(result, address) { has_address(spans, address) }
  }

  var set = List<Span>()
  for span in spans.sorted_by(span => span.start) {
    if span.start == span.end { continue }
    if edit set.last() is some(last) and span.start <= last.end {
      last.end = max(last.end, span.end)
    } else {
      set.push(span)
    }
  }

  set
}

// Returns the addresses that are in both sets.
pub fn intersection(a: [Span], b: [Span]) -> List<Span> {
  claim every address: Int {
    if has_address(result, address) { has_address(a, address) and has_address(b, address) }
  }

  var common = List<Span>(), i = 0, j = 0
  while i < a.size and j < b.size {
    if a[i].overlap(b[j]) is some(span) { common.push(span) }
    if a[i].end < b[j].end { i += 1 } else { j += 1 }
  }

  common
}

// Returns the addresses of a set that aren't in any of `removed`, which needn't be a set.
pub fn without(set: [Span], removed: [Span]) -> List<Span> {
  var gaps = List<Span>(), start: Address = 0
  for span in merged(removed) {
    gaps.push(Span { start, end: span.start })
    start = span.end
  }

  gaps.push(Span { start, end: address_limit })
  intersection(set, gaps)
}
