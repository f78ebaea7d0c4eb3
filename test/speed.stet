// Checks that requests are quick, among many holes that are large enough but don't suit them. Each
// limit is several times what the load should take, and far less than visiting those holes would.

import dmabuf { Buffer, Device, Region, Span, Users }
import random

const kib = 1 << 10
const mib = 1 << 20
const vast = Span { start: 0, end: 1 << 44 }

fn span(start: Int, end: Int) -> Span { Span { start, end } }

fn check(is_true: Bool, what: Str) {
  if not is_true { panic("expected that {what}") }
}

fn time_of<E>(work: fn() fails E) -> Duration fails E {
  start = Clock.monotonic()
  work()
  Clock.monotonic() - start
}

fn quickly<E>(label: Str, limit: Duration, work: fn() fails E) fails E {
  elapsed = time_of(work)
  Console.print("{elapsed.ms().with_commas().pad_start(8)} ms  {label}")
  check(elapsed < limit, "{label} would take under {limit}")
}

fn device(alignment: Int, boundary: Int? = none) -> Users {
  Users([Device { name: "device", alignment, boundary }])
}

// Makes `count` requests for single pieces, and returns those.
fn pieces(edit region: Region, count: Int, size: Int, users: Users) -> List<Span> {
  var found = List<Span>()
  for _ in 0..count { found.extend(region.allocate(size, users).pieces) }
  found
}

fn block(edit region: Region, piece: Span) {
  _ = region.allocate(piece.size(), Users([Device { name: "blocker", reach: [piece] }]))
}

// Each page is left with a hole that has enough bytes, but not from an aligned address.
fn page_ends() {
  quickly("100,000 buffers of 800 bytes", 5s, () => {
    var region = Region(span(0, 4096 * mib))
    found = pieces(edit region, 100_000, 800, device(64, 4096))
    check(found[..5].map(piece => piece.start) == [0, 832, 1664, 2496, 4096], "four fit in a page")
    check(found.last() == span(102_398_400, 102_399_200), "no page was skipped")
  })

  quickly("50,000 buffers of 1,280 bytes", 5s, () => {
    var region = Region(span(0, 4096 * mib))
    found = pieces(edit region, 50_000, 1280, device(512, 4096))
    check(found.last() == span(102_397_440, 102_398_720), "no page was skipped")
  })
}

fn refill(alignment: Int, small: Int, large: Int, last: Span) {
  quickly("60,000 buffers of {large} bytes, after releasing those of {small}", 5s, () => {
    var region = Region(vast), released = List<Buffer>()
    users = device(alignment)
    for _ in 0..60_000 {
      released.push(region.allocate(small, users))
      _ = region.allocate(large, users)
    }

    for buffer in released { region.release(buffer) }
    check(pieces(edit region, 60_000, large, users).last() == last, "they follow the others")
  })
}

// Each frame looks for a place outside the scarce range, where there's none.
fn ring_below_misaligned_holes() {
  low = span(0, 64 * mib)
  var region = Region(span(0, low.end + 200_000 * 128 * kib), scarce: low)
  for at in 0..=200_000 {
    edge = low.end + at * 128 * kib
    block(edit region, span(edge - 4 * kib, min(edge + 4 * kib, region.span.end)))
  }

  quickly("a ring of 1,000 frames, below 200,000 holes", 1s, () => {
    ring = region.allocate_ring(1000, 64 * kib, device(64 * kib))
    for at, buffers in ring.frames {
      check(buffers[0].pieces == [span(at * 64 * kib, (at + 1) * 64 * kib)], "they lie end to end")
    }
  })
}

fn churn() {
  var region = Region(vast), rng = random.new(1), live = List<Buffer>()
  users = device(256)
  quickly("250,000 releases and allocations, among as many buffers", 8s, () => {
    for _ in 0..250_000 { live.push(region.allocate(1 + rng.below(1024), users)) }
    for _ in 0..250_000 {
      at = rng.below(live.size)
      region.release(live[at])
      live[at] = region.allocate(1 + rng.below(1024), users)
    }
  })

  // The next request gets the lowest gap between the buffers that suits it.
  for size in [1, 257, 513, 769, 1024] {
    var lowest = 0
    for piece in live.map(buffer => buffer.pieces[0]).sorted_by(piece => piece.start) {
      if lowest + size <= piece.start { break }
      lowest = piece.end.round_up(256)
    }

    live.push(region.allocate(size, users))
    check(live[live.size - 1].pieces == [span(lowest, lowest + size)], "it's the lowest piece")
  }
}

fn holes_across_boundaries() {
  quickly("60,000 buffers, past as many holes that cross a boundary", 5s, () => {
    var region = Region(span(0, 4096 * mib)), buffers = List<Buffer>()
    users = device(1)
    _ = region.allocate(1024, users)
    for _ in 0..120_000 { buffers.push(region.allocate(2048, users)) }
    for at in 1..buffers.size by 2 { region.release(buffers[at]) }

    found = pieces(edit region, 60_000, 2048, device(1, 4096))
    check(found.first() == span(245_760_000, 245_762_048), "the first is above the holes")
    check(found.last() == span(368_637_952, 368_640_000), "the rest follow it")
  })
}

fn main() {
  page_ends()
  refill(256, 1024, 1100, span(215_038_720, 215_039_820))
  refill(64 * kib, 64 * kib, 68 * kib, span(19_660_668_928, 19_660_738_560))
  ring_below_misaligned_holes()
  churn()
  holes_across_boundaries()
}
