# dmabuf

This package allocates buffers that several devices have to share, as a headset's camera, warping
unit and display share a frame. Each device has its own limits on addresses, alignment and
boundaries. You describe the devices and ask for a size, and you get memory that suits them all.
It's one contiguous piece if one fits, and otherwise as few pieces as possible. If the devices can't
share a buffer, the package proposes a staging copy and says what that costs.

Add it to a Stet program with `stet add PATH/TO/THIS/FOLDER headset/dmabuf`. Each example below is a
whole program, followed by what it prints.

## Allocating a buffer

A `Region` manages a span of addresses, and `Users` lists the devices in the order that a frame
passes through them. A span doesn't include its `end`.

```stet
import headset/dmabuf { Device, Region, Span, Users }

fn main() {
  var region = Region(Span { start: 0, end: 0x100_0000 })
  low = Span { start: 0, end: 0x80_0000 }
  high = Span { start: 0x80_0000, end: 0x100_0000 }
  camera = Device { name: "camera", reach: [low], alignment: 4096, max_pieces: 8 }
  warp = Device { name: "warp", boundary: 0x10_0000, max_pieces: 4 }
  display = Device { name: "display", reach: [high] }

  buffer = region.allocate(0x18_0000, Users([camera, warp]))
  Console.print("{buffer.pieces}")
  region.release(buffer)

  // The camera and the display have no address in common, so the frame has to be copied.
  _ = region.allocate(0x18_0000, Users([camera, warp, display])) catch refusal {
    :staging(proposal) = refusal.fallback else fail refusal
    Console.print("{proposal}")
    buffers = region.accept(proposal)
    Console.print("the display has {buffers[proposal.buffer_of_device[2]].pieces}")
  }
}
```
```text
[0x0..0x100000, 0x100000..0x180000]
a staging copy from warp to display would copy 1572864 bytes per frame
the display has [0x800000..0x980000]
```

| A device's | Meaning | Default |
|-|-|-|
| `reach` | The spans of addresses that it can reach. | All of them |
| `alignment` | Each piece starts at a multiple of this power of two. | 1 |
| `boundary` | No piece crosses a multiple of this power of two. | None |
| `max_pieces` | The longest list of pieces that it can take. | 1 |

## Passing frames round a ring

A ring has 1 to 1,024 frames of one size, so that each device can work on a different one. You
allocate and release it as a whole, and use it in the same way whether it's shared or staged. The
region keeps nothing in the bytes themselves, so you own those and pass them in as `memory`.

```stet
import headset/dmabuf { Device, Region, Span, Users }

fn main() {
  var region = Region(Span { start: 0, end: 64 })
  var memory = List.filled(region.span.size(), u8(0))
  camera = Device { name: "camera", reach: [Span { start: 0, end: 32 }] }
  display = Device { name: "display", reach: [Span { start: 32, end: 64 }] }

  // This asks for three frames of five bytes.
  ring = region.allocate_ring(3, 5, Users([camera, display])) catch refusal {
    :staging(proposal) = refusal.fallback else fail refusal
    region.accept_ring(proposal)
  }

  // The camera is at position 0, and the display at 1. Frame numbers wrap round the ring.
  frame = 7
  region.write_frame(edit memory, ring.buffer(frame, 0), "smile")
  copied = region.hand_over(edit memory, ring, frame, 0)
  shown = region.read_frame(memory, ring.buffer(frame, 1))
  Console.print("{copied} bytes were copied, and the display shows {shown.utf8_lossy()}")
  region.release_ring(ring)
}
```
```text
5 bytes were copied, and the display shows smile
```

demo/main.stet streams frames through a whole simulated headset. Build and run it with
`stet build demo/main.stet -o tmp/demo && tmp/demo`.

## What's proved, and what's only tested

These are proved for every size, address and list of devices, after any calls before them.

| About | What's proved |
|-|-|
| Devices | Every piece suits each device that's named for it, and each can take that many pieces. |
| Size | A buffer's pieces total the request exactly, and are in address order. |
| Pieces | `allocate` gives a single piece whenever one fits, and otherwise as few as possible. Each buffer of a ring or an accepted copy has as few as the others leave room for. |
| Refusals | `allocate` refuses only if no shared placement exists. A ring is never refused if its frames could lie one after another. |
| Memory | No byte is in two buffers or outside the region. Releasing frees just a buffer's or a ring's bytes, which can be allocated again. |
| Failures | A call that fails leaves the same buffers in use and the same bytes free. A ring is whole or gone. |
| Stale buffers | A region never frees, reads or writes through a buffer that was released, or that came from a region with another span or number. |
| Proposals | A proposal is for the request that was made, and states its copies correctly. Accepting fails just when some of its bytes aren't free. Each buffer gets the proposed pieces or else fewer, and just those if nothing has changed. |
| Rings | A ring has the frames that were asked for. A shared ring's are placed in turn by `allocate`'s rules. It ignores the scarce range, or is packed another way, only if those rules can leave it short. |
| Scarce memory | A buffer from `allocate` keeps out of the range if it can with no more pieces, and is otherwise placed as though nothing were marked. Each buffer in a proposal keeps out if it can beside the others, and so does one that accepting moves. |
| Bytes | A write, a copy or a handover changes no byte outside the buffer that it goes to. |
| Ending | The calls that allocate, accept and release always end. They don't panic, unless memory or the stack runs out, or a region has given out 2^63 buffers. |

The proofs take `Device.can_use` as what a device's limits mean, `Span.size` as a piece's length,
and `Region.has` as whether a buffer is in use. `stet prove --list-claims` gives their exact words.

These are only tested, mostly against a model that works a byte at a time and shares no code with
the claims.

| About | What's only tested |
|-|-|
| Proposals | That one is found, and is as good as this page says. The proofs would hold if none were ever made. Rings are compared for up to three devices and eight frames. |
| Rings of lists | That one has the same pieces as single requests in a row, that `shared_count` is never less than they'd get, and that a scarce range never costs you one. The proved rules don't choose between equally good lists. |
| Scarce memory | That it doesn't change a proposal's groups or steps, or give its buffers more pieces. |
| Bytes | That a frame's bytes arrive in the right order, and that `ring.buffer` and `ring.buffers` pick the right frame and device. |
| Messages | A refusal's `reason` and wording, and the limit on steps. |
| Speed | That holes which don't suit a request don't slow it down, and that an index changes no buffer's pieces. |
| Ending | That the other calls end and don't panic. |

Numbers are checked at run time. A call panics on any of these:
- An address range that ends past 2^62 or before it starts, a request for no bytes, or a device's
  limit that the table above doesn't allow.
- A `memory` that isn't the size of the region, or a frame and buffers that differ in size.
- A ring's count outside 1 to 1,024, a negative frame number, a position with no device, or a
  handover from the last device.

To test a number from outside first, call `of(n)` on `Address`, `Length`, `PowerOfTwo`,
`PieceCount`, `FrameCount` or `FrameNumber`.

## Calls

| Call | What it does |
|-|-|
| `Region(span, scarce, number)` | Makes a region. You can leave out `scarce` and `number`. |
| `region.allocate(size, users)` | Returns a `Buffer`, or fails with a `Refusal` that has a `reason` and a `fallback`. |
| `region.allocate_ring(count, size, users)` | Returns a shared `Ring`, or fails with a `RingRefusal`. That also has the `shared_count` of frames in the longest ring that it would have shared. |
| `region.accept(proposal)`, `accept_ring` | Allocate all of a proposal, or fail with `OutOfDate`. Use the pieces that they return, since a release may have made room for fewer. |
| `region.release(buffer)`, `release_ring` | Free it, or fail with `NotAllocated`. Releasing one of a ring's buffers fails with `BelongsToRing`. |
| `region.has(buffer)`, `has_ring`, `free_bytes` | Say what's in use. |
| `region.write_frame`, `read_frame`, `copy_frame` | Move a whole frame into, out of or between buffers. |
| `region.hand_over(edit memory, ring, frame, position)` | Hands a frame from that device to the next, and returns the bytes copied, which is 0 if they share a buffer. |
| `ring.buffer(frame, position)`, `ring.buffers(frame)`, `ring.frames` | Give one device's buffer, one frame's buffers, or every frame's. |

## Staging

A proposal gives each of its `devices` one of several buffers, and holds no memory until you accept
it. The whole frame is copied wherever the buffer changes from one device to the next, and
`bytes_copied_per_frame()` is the total. The search prefers fewer copies, then fewer buffers, and
then more buffers that are a single piece. Unless its steps run out, a proposal is at least as good
as any plan of single pieces.

These can be missed:
- **A plan that needs more steps.** The search tries to place a buffer at most `max_staging_steps`
  times, which is an argument of `allocate` and `allocate_ring`, and is 10,000 by default. Then it
  returns its best plan so far, or `:out_of_steps`. That's rare below five devices, but nine can run
  out although a simple plan exists.
- **A plan whose lists have to alternate** in memory that several devices reach. The search finds
  any plan whose buffers follow one another there, as contiguous ones always do.

## Rings

A ring is shared in the first of these ways that fits all of its frames, and that spends no steps:
1. It has the buffers that `count` calls of `allocate` would get, in that order.
2. It has the ones that they'd get with nothing marked as scarce.
3. Its frames could lie one after another in the free memory, each wholly below the next. Then its
   buffers may end up in any order. Each has as few pieces as the others leave room for, and keeps
   out of the scarce range if it can beside them with no more.

Otherwise it may get a proposal, which divides the devices into the same groups for every frame, and
also has `bytes_occupied()` and each frame's plan in `frames`. Unless the steps run out, it's at
least as good as any plan of single pieces, and as asking for all of one group's buffers after
another's. For a ring of one, it's as good as `allocate`'s proposal too. The default steps are
enough for all of that with up to three devices and eight frames.

These can be missed:
- **A shared ring whose lists have to interleave,** in some other way than single requests would
  give. If a device takes 2 pieces and reaches 0..6, 8..14, 16..20 and 24..28, two frames of 10
  bytes are refused, though each could have a long span and a short one. A ring is never refused if
  it could be shared as single pieces.
- **A staged ring with lists,** if its groups have to take turns in the memory that they compete
  for, or a list has to be cut differently than `allocate` would cut it, even just to lie end to
  end. Then the proposal may have more copies, buffers or lists than it needs, or there may be none.
- **Any plan that needs more steps.** Each order of the groups takes a step for each buffer, so the
  default can't place ten groups of 1,024. Finding single pieces for groups that have to take turns
  takes up to `groups × (count + 1)^groups` steps, so the default covers at least 65 frames for two
  devices.

## Scarce memory

A buffer normally takes the lowest addresses that suit it, which may be the only ones that some
other device can reach. Mark those as scarce when you make the region.

```stet
import headset/dmabuf { Device, Region, Span, Users }

fn main() {
  mib = 1 << 20
  low = Span { start: 0, end: 64 * mib }
  var region = Region(Span { start: 0, end: 1024 * mib }, scarce: low)
  warp = Device { name: "warp" }
  camera = Device { name: "camera", reach: [low] }
  Console.print("{region.allocate(60 * mib, Users([warp])).pieces}")
  Console.print("{region.allocate(8 * mib, Users([camera])).pieces}")
}
```
```text
[0x4000000..0x7c00000]
[0x0..0x800000]
```

The range lasts for the region's life, and `region.scarce` is the part of it that's in the region.
Nothing is reserved, so you're never refused what you'd get with nothing marked.

- **A buffer** keeps wholly out of the range when it can do that with no more pieces, so a single
  scarce piece is chosen over a list that keeps out. A single piece that keeps out is at the lowest
  address where it does. A buffer that can't keep out is placed as though nothing were marked.
- **A proposal** is found and ranked as though nothing were marked. Then each buffer moves out if it
  can, with the others where they are.
- **Accepting** moves a buffer only to give it fewer pieces. One that it moves keeps out if it can.

## Replacing a region

A region knows its buffers and rings by its span and its number, which is 0 unless you give another
`Int`, and changes no placement. **Regions with the same span and the same number can't tell theirs
apart,** so one may free or overwrite a live buffer when you pass it the other's. When you replace a
region, give the new one a number that you haven't used for that span.

```stet
import headset/dmabuf { Region, Span, Users }

fn main() {
  var region = Region(Span { start: 0, end: 0x100_0000 })
  stale = region.allocate(4096, Users([]))

  region = Region(region.span, region.scarce, number: region.number + 1)  // After a reset.
  live = region.allocate(4096, Users([]))
  region.release(stale) catch error { Console.print("{error}") }
  Console.print("{region.has(live)}")
}
```
```text
the buffer isn't allocated in this region
true
```

## Speed

If a search meets many holes in the free memory that don't suit its alignment and boundary, the
region makes an index for that pair, and later searches skip them. These times are only measured, on
one core, by test/report_times.stet and test/enforce_time_limits.stet.

| Load | Time |
|-|-:|
| A release and an allocation, among 100 buffers | 0.4 µs |
| The same, among a million | 3 µs |
| The same, among 250,000 of up to 1,024 bytes that are aligned to 256, and need an index | 4 µs |
| A scattered 4K frame, in a million holes of random sizes | 60 µs |
| The same, when each hole is larger than the last, so all are visited | 15 ms |
| A 4K frame as 8,100 separate pages | 0.5 ms |
| A proposal for three devices, in a million holes | 0.5 ms |
| Proposing and accepting two 8,100-page lists that compete for memory | 10 ms |
| Allocating and releasing a ring of 1,024 pages | 0.3 ms |
| The same for 3 scattered 4K frames, in a million holes | 0.15 ms |
| The same for 1,024 of them | 0.25 s |
| The same for 1,024 frames of up to 2 pieces that only fit end to end | 5 ms |
| The same for 1,024 4K frames that only fit end to end, as 8,100 pages each | 3 s |
| Proposing, accepting and releasing a staged ring of the 3 scattered frames, whose search copies the holes | 30 ms |
| The same for 1,024 of them | 1.3 s |
| The same for 1,024 pages in two groups that take turns, with a limit of 3 million steps | 2.5 s |

Those are with nothing marked. A buffer that would have gone in the scarce range is searched for
twice, so with the lowest quarter marked, the ones that were timed take up to twice as long.

These can still be slow:
- **A reach with many spans.** A search may go through every span, and staging works through the
  reaches again for each buffer that it tries. `max_staging_steps` counts those tries, and not their
  time. If two devices each reach 65,536 separate pages, a proposal for 1,024 frames of 32 KiB takes
  over a minute, and with 8,192 pages each it takes 7 s. Give a reach as few spans as you can.
- **A list in fragmented memory.** The search goes up through the holes, and stops at each that
  would improve its list so far. At worst that's every hole, for each frame of a ring. It's more of
  them if the devices take more pieces, so among 250,000 buffers, a request takes about 15 µs if
  they take 4, and 120 µs if they take 64.
- **A long ring of long lists,** since each piece is handled several times. If it only fits end to
  end, every frame is searched for again until none can improve. 1,024 frames of about 400 pieces,
  in half a million holes, take 13 s.
- **Staging for many devices or frames,** up to the limit on steps. A staged ring's search also
  copies the holes.
- **The first request that needs an index,** which takes about 15 ms for a million holes. A search
  for a proposal first indexes each of its devices' alignments with each of their boundaries, unless
  that's 1 or 4,096 with no boundary.
- **Many different alignments and boundaries in one region,** since every change keeps all of the
  indexes up to date. With 200 pairs in use among 250,000 buffers, a release and an allocation take
  about 20 µs.

## Finding your way in the code

| For | Read |
|-|-|
| The public calls and their claims | dmabuf.stet, rings.stet and frames.stet, with terms.stet and ring_terms.stet |
| A region's records, and its free memory | region.stet, then holes.stet and its parts |
| Where one buffer goes | placement.stet |
| How a ring is shared | sharing.stet, turns.stet and stacking.stet |
| How a staging copy is found | proposing.stet, grouping.stet, frame_fitting.stet and ring_fitting.stet |
| How buffers move to better places | settling.stet |
