// How an alignment and a boundary cut free memory up.

import ./devices { Limits, PowerOfTwo }
import ./spans { Span, address_limit }

// The limits that decide which pieces a hole can give. The defaults allow them all.
pub data Shape { alignment: PowerOfTwo = 1, boundary: PowerOfTwo = address_limit }

pub fn shape_of(limits: Limits) -> Shape {
  Shape { alignment: limits.alignment, boundary: limits.boundary }
}

pub spec fn Shape.allows(self, piece: Span) -> Bool {
  piece.start % @alignment == 0 and piece.start % @boundary + piece.size() <= @boundary
}

// The size of the longest piece in `free`, or 0 if it has none.
pub fn Shape.longest_run(self, free: Span) -> Int {
  claim result <= free.size()
  claim every piece: Span {
    if free.covers(piece) and @allows(piece) { piece.size() <= result }
  }

  first = @first_run(free) else return 0
  rest = Span { start: first.end, end: free.end }
  second = @first_run(rest) else return first.size()
  prove second.start % @boundary == 0  // That's why no later run is longer.
  max(first.size(), second.size())
}

// A run is a piece that can't be made longer. This returns the first one in `free`, which goes from
// its first aligned address to the next boundary, or to its end.
pub fn Shape.first_run(self, free: Span) -> Span? {
  claim if result is some(run) {
    free.covers(run)
      and @allows(run)
      and run.start < run.end
      and (run.end == free.end or run.end % @boundary == 0)
      and (run.end == free.end or run.size() == @boundary or run.start % @boundary != 0)
      and (free.start % @boundary != 0 or run.start % @boundary == 0)
  }

  // No piece starts before it, or sticks out of it.
  claim every piece: Span {
    if free.covers(piece) and piece.start < piece.end and @allows(piece) {
      result is some(run) and (run.covers(piece) or run.end <= piece.start)
    }
  }

  start = (free.start + (@alignment - 1)) & ~(@alignment - 1)
  if start >= free.end { return none }

  prove if free.start % @alignment == 0 { start == free.start }
  prove if @alignment <= @boundary and free.start % @boundary == 0 { free.start % @alignment == 0 }
  Span { start, end: min(free.end, (start & ~(@boundary - 1)) + @boundary) }
}
