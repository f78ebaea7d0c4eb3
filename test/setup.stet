// Helpers for both the scripts here and the package's .tests files.

import dmabuf { Buffer, Device, Region, Span, Users }

pub const kib = 1 << 10
pub const mib = 1 << 20

pub fn span(start: Int, end: Int) -> Span { Span { start, end } }

pub fn reaching(name: Str, start: Int, end: Int) -> Device {
  Device { name, reach: [span(start, end)] }
}

// One device, whose only limit is how many pieces it takes.
pub fn gatherer(max_pieces: Int) -> Users { Users([Device { name: "gatherer", max_pieces }]) }

// Puts just this piece of a region in use.
pub fn block(edit region: Region, piece: Span) -> Buffer {
  region.allocate(piece.size(), Users([reaching("blocker", piece.start, piece.end)]))
}

// A script has no `expect`.
pub fn check(is_true: Bool, what: Str) {
  if not is_true { panic("expected that {what}") }
}
