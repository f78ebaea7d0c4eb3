import ./spans { address_limit }

fn span(start: Int, end: Int) -> Span { Span { start, end } }

fn anyone() -> Users { Users([]) }

test "one piece meets three devices' limits at once" {
  var region = Region(span(0x1000, 0x10_0000))
  users = Users([
    Device { name: "camera", reach: [span(0x2010, 0x8_0000)] },
    Device { name: "warp", alignment: 0x400 },
    Device { name: "display", boundary: 0x1000 },
  ])

  expect region.allocate(0x900, users).pieces == [span(0x2400, 0x2d00)]
  expect region.allocate(0x900, users).pieces == [span(0x3000, 0x3900)]
  expect region.allocate(0x500, users).pieces == [span(0x4000, 0x4500)]
  expect region.allocate(0x400, users).pieces == [span(0x3c00, 0x4000)]
  expect region.free_bytes() == 0xf_f000 - 0x1b00
}

test "a piece may lie across two windows that touch" {
  var region = Region(span(0, 16))
  users = Users([Device { name: "a", reach: [span(8, 12), span(4, 8)] }])
  expect region.allocate(8, users).pieces == [span(4, 12)]
}

test "a refusal says why" {
  var region = Region(span(100, 200))
  low = Users([Device { name: "low", reach: [span(0, 100)] }])
  expect region.allocate(1, low) fails Refusal { reason: :no_common_address, .. }
  expect region.allocate(101, anyone()) fails Refusal { reason: :no_room, .. }
  expect region.free_bytes() == 100

  var empty = Region(span(5, 5))
  expect empty.allocate(1, anyone()) fails Refusal { reason: :no_common_address, .. }
}

test "a second release doesn't free the buffer that took the first one's place" {
  var region = Region(span(0, 64))
  first = region.allocate(64, anyone())
  region.release(first)
  second = region.allocate(64, anyone())
  expect second.pieces == first.pieces
  expect region.release(first) fails NotAllocated {}
  expect region.has(second) and region.free_bytes() == 0
}

test "another region's buffer can't be released" {
  var ours = Region(span(0, 64)), theirs = Region(span(64, 128))
  _ = ours.allocate(8, anyone())
  expect ours.release(theirs.allocate(8, anyone())) fails NotAllocated {}
  expect ours.free_bytes() == 56
}

test "the largest numbers don't overflow" {
  var region = Region(spans.everywhere)
  strict = Users([Device { name: "strict", alignment: address_limit, boundary: address_limit }])
  region.release(region.allocate(address_limit, strict))
  _ = region.allocate(1, strict)
  expect region.allocate(1, strict) fails Refusal { reason: :no_room, .. }
  expect region.allocate(address_limit - 1, anyone()).pieces == [span(1, address_limit)]
}
