// Checks that requests are quick, among many holes that are large enough but don't suit them. Each
// limit is several times what the load should take, and far less than visiting those holes would.

import dmabuf { Buffer, Device, Region, Span, Users }
import random
import ./setup { block, check, kib, mib, span }

const vast = Span { start: 0, end: 1 << 44 }

fn time_of<E>(work: fn() fails E) -> Duration fails E {
  start = Clock.monotonic()
  work()
  Clock.monotonic() - start
}

fn quickly<E>(label: Str, limit: Duration, work: fn() fails E) fails E {
  elapsed = time_of(work)
  Console.print("{elapsed.ms().with_commas().pad_start(8)} ms  {label}")
  check(elapsed < limit, "{label} would take under {limit}")
}

fn device(alignment: Int, boundary: Int? = none) -> Users {
  Users([Device { name: "device", alignment, boundary }])
}

// Makes `count` requests for single pieces, and returns those.
fn pieces(edit region: Region, count: Int, size: Int, users: Users) -> List<Span> {
  var found = List<Span>()
  for _ in 0..count { found.extend(region.allocate(size, users).pieces) }
  found
}

// Each page is left with a hole that has enough bytes, but not from an aligned address.
fn page_ends() {
  quickly("100,000 buffers of 800 bytes", 5s, () => {
    var region = Region(span(0, 4096 * mib))
    found = pieces(edit region, 100_000, 800, device(64, 4096))
    check(found[..5].map(piece => piece.start) == [0, 832, 1664, 2496, 4096], "four fit in a page")
    check(found.last() == span(102_398_400, 102_399_200), "no page was skipped")
  })

  quickly("50,000 buffers of 1,280 bytes", 5s, () => {
    var region = Region(span(0, 4096 * mib))
    found = pieces(edit region, 50_000, 1280, device(512, 4096))
    check(found.last() == span(102_397_440, 102_398_720), "no page was skipped")
  })
}

fn refill(alignment: Int, small: Int, large: Int, last: Span) {
  quickly("60,000 buffers of {large} bytes, after releasing those of {small}", 5s, () => {
    var region = Region(vast), released = List<Buffer>()
    users = device(alignment)
    for _ in 0..60_000 {
      released.push(region.allocate(small, users))
      _ = region.allocate(large, users)
    }

    for buffer in released { region.release(buffer) }
    check(pieces(edit region, 60_000, large, users).last() == last, "they follow the others")
  })
}

// Each frame looks for a place outside the scarce range, where there's none.
fn ring_below_misaligned_holes() {
  low = span(0, 64 * mib)
  var region = Region(span(0, low.end + 200_000 * 128 * kib), scarce: low)
  for at in 0..=200_000 {
    edge = low.end + at * 128 * kib
    _ = block(edit region, span(edge - 4 * kib, min(edge + 4 * kib, region.span.end)))
  }

  quickly("a ring of 1,000 frames, below 200,000 holes", 1s, () => {
    ring = region.allocate_ring(1000, 64 * kib, device(64 * kib))
    for at, buffers in ring.frames {
      check(buffers[0].pieces == [span(at * 64 * kib, (at + 1) * 64 * kib)], "they lie end to end")
    }
  })
}

fn churn() {
  var region = Region(vast), rng = random.new(1), live = List<Buffer>()
  users = device(256)
  quickly("250,000 releases and allocations, among as many buffers", 8s, () => {
    for _ in 0..250_000 { live.push(region.allocate(1 + rng.below(1024), users)) }
    for _ in 0..250_000 {
      at = rng.below(live.size)
      region.release(live[at])
      live[at] = region.allocate(1 + rng.below(1024), users)
    }
  })

  // The next request gets the lowest gap between the buffers that suits it.
  for size in [1, 257, 513, 769, 1024] {
    var lowest = 0
    for piece in live.map(buffer => buffer.pieces[0]).sorted_by(piece => piece.start) {
      if lowest + size <= piece.start { break }
      lowest = piece.end.round_up(256)
    }

    live.push(region.allocate(size, users))
    check(live[live.size - 1].pieces == [span(lowest, lowest + size)], "it's the lowest piece")
  }
}

fn holes_across_boundaries() {
  quickly("60,000 buffers, past as many holes that cross a boundary", 5s, () => {
    var region = Region(span(0, 4096 * mib)), buffers = List<Buffer>()
    users = device(1)
    _ = region.allocate(1024, users)
    for _ in 0..120_000 { buffers.push(region.allocate(2048, users)) }
    for at in 1..buffers.size by 2 { region.release(buffers[at]) }

    found = pieces(edit region, 60_000, 2048, device(1, 4096))
    check(found.first() == span(245_760_000, 245_762_048), "the first is above the holes")
    check(found.last() == span(368_637_952, 368_640_000), "the rest follow it")
  })
}

// A device's limits and a size, with some holes that have that many bytes but can't give them.
type Mismatch { alignment: Int, boundary: Int?, size: Int, period: Int, holes: List<Span> }

fn Mismatch.fits_in(self, hole: Span) -> Bool {
  var start = hole.start.round_up(@alignment)
  if @boundary is some(boundary) and start % boundary + @size > boundary {
    start = start.round_up(boundary)
  }

  start + @size <= hole.end
}

// The holes are of several kinds, so some may miss by the alignment, some by the boundary, and some
// only by the two together.
fn random_mismatch(edit rng: random.Rng) -> Mismatch {
  loop {
    size_bits = 1 + rng.below(24)
    size = 1 + rng.below(1 << size_bits)
    alignment = 1 << rng.below(size_bits + 3)
    boundary = if rng.below(4) > 0 { 1 << (size_bits + rng.below(12)) } else { none }
    period = 16 * max(alignment, boundary else (1 << size_bits))
    var mismatch = Mismatch { alignment, boundary, size, period, holes: [] }
    for _ in 0..100 {
      start = period / 2 + rng.below(2) * alignment - rng.below(2 * size)
      hole = span(start, start + size + rng.below(1 + rng.below(size)))
      if not mismatch.fits_in(hole) { mismatch.holes.push(hole) }
      if mismatch.holes.size == 5 { return mismatch }
    }
  }
}

type Load = pieces | lists | refusals | beside_scarce | rings | proposals | staged_rings

// Times 2,000 or so buffers' worth of requests, in a region that has `count` of the holes below
// `floor`, and is free above it.
fn Mismatch.time(self, load: Load, count: Int) -> Duration {
  floor = (count + 1) * @period
  low = span(0, floor + (1 << 56))
  high = span(low.end, 1 << 58)
  scarce = if load is :beside_scarce | :staged_rings { span(0, @period) } else { span(0, 0) }
  var region = Region(span(0, high.end), scarce), next = scarce.end
  for at in 1..=count {
    hole = @holes[at % @holes.size]
    _ = block(edit region, span(next, at * @period + hole.start))
    next = at * @period + hole.end
  }

  _ = block(edit region, span(next, floor))

  // Neither of these has all of the limits.
  camera = Device { name: "camera", reach: [low], alignment: @alignment, max_pieces: 2 }
  warp = Device { name: "warp", reach: [low], boundary: @boundary, max_pieces: 2 }
  shared = Users([camera, warp])
  staged = Users([camera, warp, Device { name: "display", reach: [high] }])
  time_of(() => match load {
    :pieces | :beside_scarce => for _ in 0..2000 { region.release(region.allocate(@size, shared)) }
    :lists => for _ in 0..2000 {
      region.release(region.allocate((@boundary else 0) + @size, shared))
    }
    :refusals => for round in 0..2000 {
      max_pieces = 1 + round % 2
      users = Users([Device { ..camera, reach: [span(0, floor)], boundary: @boundary, max_pieces }])
      _ = region.allocate(max_pieces * @size, users) catch _ { continue }
      panic("expected a refusal")
    }
    :rings => for _ in 0..2 {
      region.release_ring(region.allocate_ring(1000, @size, shared))
    }
    :proposals => for _ in 0..500 {
      _ = region.allocate(@size, staged) catch refusal {
        check(refusal.fallback is :staging(_), "there's a proposal")
      }
    }
    :staged_rings => _ = region.allocate_ring(1000, @size, staged) catch refusal {
      check(refusal.fallback is :staging(_), "there's a proposal")
    }
  }) catch _ {
    panic("expected a buffer")
  }
}

// Whatever the limits are, holes that don't suit a request add next to nothing to its time.
fn random_mismatches() {
  var rng = random.new(2)
  for load in Load.all {
    var slowest = 0s
    for _ in 0..20 {
      mismatch = random_mismatch(edit rng)
      few = mismatch.time(load, 10)
      many = mismatch.time(load, 100_000)
      if many > few * 10 + 300ms {
        Console.print("{load}: {many}, up from {few}, for {mismatch.size} bytes")
        Console.print(
          "aligned to {mismatch.alignment}, with a boundary of {mismatch.boundary else 0}"
        )
        panic("expected that the holes would make little difference")
      }

      slowest = max(slowest, many)
    }

    Console.print(
      "{slowest.ms().with_commas().pad_start(8)} ms  {load}, past 100,000 holes, at worst"
    )
  }
}

fn main() {
  random_mismatches()
  page_ends()
  refill(256, 1024, 1100, span(215_038_720, 215_039_820))
  refill(64 * kib, 64 * kib, 68 * kib, span(19_660_668_928, 19_660_738_560))
  ring_below_misaligned_holes()
  churn()
  holes_across_boundaries()
}
