import ./model { Sketch, SmallAddress }

test "the strictest of each limit is kept" {
  low = Span { start: 0, end: 100 }
  ends = [Span { start: 90, end: 200 }, Span { start: 0, end: 10 }]
  users = Users([
    Device { name: "a", reach: [low], alignment: 8, max_pieces: 4 },
    Device { name: "b", reach: ends, boundary: 64, max_pieces: 9 },
    Device { name: "c", alignment: 2, boundary: 32, max_pieces: 3 },
  ])

  reach: List<Span> = [Span { start: 0, end: 10 }, Span { start: 90, end: 100 }]
  expect users.limits == Limits { reach, alignment: 8, boundary: 32, max_pieces: 3 }
}

test "combined limits allow just the pieces that every device can use" (
  sketches: [Sketch],
  start: SmallAddress,
) {
  users = Users(model.devices_of(sketches.first_items(3)))
  limits = users.limits
  for end in start + 1..=model.space {
    piece = Span { start, end }
    is_allowed = limits.reach.any(span => span.covers(piece))
      and start % limits.alignment == 0
      and start / limits.boundary == (end - 1) / limits.boundary

    expect is_allowed == users.devices.all(device => model.can_use(device, piece))
  }
}

expect Users([]).limits == Limits {}
expect [0, -8, 3, 48].all(n => PowerOfTwo.of(n) is none)
expect PieceCount.of(0) is none
