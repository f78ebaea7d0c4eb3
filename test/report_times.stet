// Runs large loads through the built package, checks their outcomes and prints their times. No time
// fails it.

import dmabuf { Buffer, Device, Region, RingStaging, Span, Users }
import random
import ./setup { block, check, gatherer, span }

const page = 4096
const frame_size = 3840 * 2160 * 4
const million = 1_000_000
const terabyte = Span { start: 0, end: 1 << 40 }
const nowhere = Span { start: 0, end: 0 }

fn timed<E>(label: Str, count: Int, work: fn(Int) fails E) fails E {
  start = Clock.monotonic()
  for round in 0..count { work(round) }
  elapsed = Clock.monotonic() - start
  Console.print("{(elapsed.micros() * 1000 / count).with_commas().pad_start(14)} ns  {label}")
}

fn headset() -> Users {
  Users([
    Device { name: "camera", alignment: page, max_pieces: 64 },
    Device { name: "warp", alignment: 256, boundary: 1 << 26, max_pieces: 64 },
    Device { name: "display", reach: [Span { start: page, end: 1 << 39 }], max_pieces: 32 },
  ])
}

fn churn(live_count: Int, scarce: Span = nowhere) {
  var region = Region(terabyte, scarce), rng = random.new(1), live = List<Buffer>()
  users = headset()
  for _ in 0..live_count { live.push(region.allocate(1 + rng.below(16 * page), users)) }
  timed("release and allocate, among {live_count.with_commas()} buffers", 200_000, _ => {
    at = rng.below(live_count)
    region.release(live[at])
    live[at] = region.allocate(1 + rng.below(16 * page), users)
  })

  check(live.all(buffer => buffer.pieces[0].start >= scarce.end), "every buffer kept out")
  for buffer in live { region.release(buffer) }
  whole = region.allocate(terabyte.size(), Users([]))
  check(whole.pieces == [terabyte], "all the memory came back")
}

// Each of these leaves a hole that's large enough for the next, but isn't aligned.
fn small_aligned_buffers() {
  var region = Region(terabyte)
  users = headset()
  timed("allocate 64 bytes on a page of their own", million, round => {
    check(region.allocate(64, users).pieces[0].start == (round + 1) * page, "no page was skipped")
  })
}

// Returns a region with a million holes, each followed by one byte that's in use.
fn fragmented(hole_size: fn(Int) -> Int, scarce: Span = nowhere) -> Region {
  var ends = List<Int>(), end = 0
  for at in 0..million {
    end += hole_size(at) + 1
    ends.push(end)
  }

  var region = Region(Span { start: 0, end }, scarce)
  for each_end in ends { _ = block(edit region, span(each_end - 1, each_end)) }
  region
}

fn scattered_frames(label: Str, count: Int, take region: Region) {
  users = headset()
  timed("allocate and release a 4K frame, in a million {label} holes", count, _ => {
    buffer = region.allocate(frame_size, users)
    check(buffer.pieces.size > 1, "no hole holds a frame")
    check(buffer.pieces.sum(piece => piece.size()) == frame_size, "the pieces total the frame")
    region.release(buffer)
  })
}

fn paged(label: Str, count: Int, size: Int) {
  var region = Region(terabyte)
  users = Users([Device { name: "paged", boundary: page, max_pieces: million }])
  timed("allocate and release {label}", count, _ => {
    buffer = region.allocate(size, users)
    check(buffer.pieces.size == size / page, "each piece is a page")
    region.release(buffer)
  })
}

// Devices that reach the low and the high half of the region in turn.
fn alternating(device_count: Int, region: Region) -> Users {
  half = region.span.end / 2
  Users(List.filled_by(device_count, at => Device {
    name: "device {at}",
    reach: [Span { start: at % 2 * half, end: (at % 2 + 1) * half }],
    alignment: page,
    max_pieces: 32,
  }))
}

fn proposals(device_count: Int, count: Int, take region: Region) {
  users = alternating(device_count, region)
  timed("propose staging for {device_count} devices, in a million holes", count, _ => {
    _ = region.allocate(frame_size, users) catch refusal {
      :staging(proposal) = refusal.fallback else panic("expected a proposal")
      check(proposal.copies_per_frame() == device_count - 1, "each device needs a copy")
      return
    }

    panic("expected a refusal")
  })
}

// Either device would take all of the low pages, which would leave the other too few.
fn divided_pages() {
  var region = Region(terabyte)
  low = Span { start: 0, end: frame_size * 3 / 4 }
  users = Users([1, 2].map(n => Device {
    name: "device {n}",
    reach: [low, Span { start: n << 30, end: (n << 30) + frame_size * 3 / 4 }],
    boundary: page,
    max_pieces: million,
  }))

  timed("propose staging for two lists of pages that compete", 10, _ => {
    _ = region.allocate(frame_size, users) catch refusal {
      :staging(proposal) = refusal.fallback else panic("expected a proposal")
      for buffer in region.accept(proposal) {
        check(buffer.pieces.size == frame_size / page, "each piece is a page")
        region.release(buffer)
      }

      return
    }

    panic("expected a refusal")
  })
}

fn shared_rings(label: Str, count: Int, size: Int, users: Users, take region: Region) {
  free_before = region.free_bytes()
  timed("allocate and release a ring of {label}", max(1, 1024 / count), _ => {
    ring = region.allocate_ring(count, size, users)
    check(region.free_bytes() == free_before - count * size, "the ring holds all of its frames")
    region.release_ring(ring)
  })
}

fn ring_proposal(
  edit region: Region,
  count: Int,
  size: Int,
  users: Users,
  steps: Size,
) -> RingStaging {
  _ = region.allocate_ring(count, size, users, steps) catch refusal {
    :staging(proposal) = refusal.fallback else panic("expected a proposal")
    return proposal
  }

  panic("expected a refusal")
}

fn staged_rings(label: Str, count: Int, size: Int, users: Users, steps: Size, take region: Region) {
  free_before = region.free_bytes()
  timed("propose, accept and release a ring of {label}", 1, _ => {
    proposal = ring_proposal(edit region, count, size, users, steps)
    ring = region.accept_ring(proposal)
    check(region.free_bytes() == free_before - proposal.bytes_occupied(), "it's as proposed")
    region.release_ring(ring)
  })
}

fn rings() {
  var rng = random.new(3)
  pages = Users([Device { name: "paged", boundary: page, max_pieces: million }])
  shared_rings("1,024 pages", 1024, page, headset(), Region(terabyte))
  shared_rings("1,024 4K frames, as 8,100 pages each", 1024, frame_size, pages, Region(terabyte))
  for count in [3, 1024] {
    label = "{count.with_commas()} 4K frames, in a million holes"
    shared_rings(label, count, frame_size, headset(), fragmented(_ => 1 + rng.below(1 << 21)))

    region = fragmented(_ => 1 + rng.below(1 << 21))
    staged_rings(label, count, frame_size, alternating(3, region), 10_000, region)
  }

  // Single requests would each leave a scrap below a boundary, so these have to lie end to end.
  halved = Users([Device { name: "halved", boundary: 4 << 20, max_pieces: 2 }])
  tight = Region(Span { start: 0, end: 3600 << 20 })
  shared_rings("1,024 frames that only fit end to end", 1024, 3 << 20, halved, tight)

  uneven = frame_size + 3000
  just_enough = Users([Device { name: "paged", boundary: page, max_pieces: 8102 }])
  full = Region(Span { start: 0, end: 1024 * uneven })
  shared_rings("1,024 4K frames that only fit end to end", 1024, uneven, just_enough, full)

  // Each device has to leave the other half of the low memory, which takes two steps for every
  // pair of counts.
  rivals = Users([1, 2].map(n => Device {
    name: "device {n}",
    reach: [
      Span { start: 0, end: 1000 * page },
      Span { start: n << 30, end: (n << 30) + 524 * page },
    ],
  }))

  staged_rings("1,024 pages that interleave", 1024, page, rivals, 3 * million, Region(terabyte))
}

// Buffers would go in the lowest memory if it weren't marked, so each has to be searched for twice.
fn scarce_memory() {
  var rng = random.new(4)
  scarce = Span { start: 0, end: 1 << 38 }
  Console.print("With the lowest quarter marked as scarce:")
  churn(100, scarce)
  churn(million, scarce)
  scattered_frames("random", 20, fragmented(_ => 1 + rng.below(1 << 21), scarce))

  label = "1,024 4K frames, in a million holes"
  shared_rings(label, 1024, frame_size, headset(), fragmented(_ => 1 + rng.below(1 << 21), scarce))

  region = fragmented(_ => 1 + rng.below(1 << 21), scarce)
  staged_rings(label, 1024, frame_size, alternating(3, region), 10_000, region)

  // The frames that keep out start a page late, so the last doesn't fit.
  tight = Region(Span { start: 0, end: 1024 * frame_size }, Span { start: 0, end: page })
  shared_rings("1,024 4K frames that can't keep out", 1024, frame_size, gatherer(1), tight)
}

fn main() {
  churn(100)
  churn(million)
  small_aligned_buffers()

  var rng = random.new(2)
  scattered_frames("random", 20, fragmented(_ => 1 + rng.below(1 << 21)))
  scattered_frames("equal", 20, fragmented(_ => 1 << 21))
  scattered_frames("ever larger", 5, fragmented(at => (1 << 20) + at))
  paged("a 4K frame as 8,100 pages", 100, frame_size)
  paged("a million pages", 1, million * page)
  divided_pages()
  proposals(3, 5, fragmented(_ => 1 + rng.below(1 << 21)))
  proposals(40, 1, fragmented(_ => 1 + rng.below(1 << 21)))
  rings()
  scarce_memory()
}
