# dmabuf

An allocator for buffers that several devices share. It meets all of their address, alignment and
boundary limits at once, with one contiguous piece if one fits, and otherwise with as few as
possible. If the devices can't share a buffer, it proposes a staging copy and says what that costs.
It can also allocate a whole ring of frames in one request, and spare memory that's scarce.

Add it to a Stet program with `stet add PATH/TO/THIS/FOLDER headset/dmabuf`.

```stet
import headset/dmabuf { Device, Region, Span, Users }

fn main() {
  var region = Region(Span { start: 0, end: 0x100_0000 })
  low = Span { start: 0, end: 0x80_0000 }
  high = Span { start: 0x80_0000, end: 0x100_0000 }
  camera = Device { name: "camera", reach: [low], alignment: 4096, max_pieces: 8 }
  warp = Device { name: "warp", boundary: 0x10_0000, max_pieces: 4 }
  display = Device { name: "display", reach: [high] }

  buffer = region.allocate(0x18_0000, Users([camera, warp]))
  Console.print("{buffer.pieces}")  // [0x0..0x100000, 0x100000..0x180000]
  region.release(buffer)

  // The camera and the display have no address in common.
  _ = region.allocate(0x18_0000, Users([camera, warp, display])) catch refusal {
    :staging(proposal) = refusal.fallback else fail refusal

    // a staging copy from warp to display would copy 1572864 bytes per frame
    Console.print("{proposal}")
    buffers = region.accept(proposal)
    Console.print("{buffers[proposal.buffer_of_device[2]].pieces}")  // [0x800000..0x980000]
  }
}
```

demo/main.stet passes a frame, and then a ring of them, through a simulated camera, warping unit and
display. Build and run it with `stet build demo/main.stet -o tmp/demo && tmp/demo`.

## Devices

| Field | Meaning | Default |
|-|-|-|
| `reach` | The spans of addresses that it can reach. A span doesn't include its `end`. | All of them |
| `alignment` | Each piece starts at a multiple of this power of two. | 1 |
| `boundary` | No piece crosses a multiple of this power of two. | None |
| `max_pieces` | The longest list that it can take. | 1 |

Addresses are below 2^62, and a request is for at least one byte. A number that breaks these rules
panics, so test one from outside with `PowerOfTwo.of(n)`, `PieceCount.of(n)`, `Address.of(n)` or
`Length.of(n)`.

## Calls

| Call | What it does |
|-|-|
| `Users(devices)` | Combines the devices' limits. List them in the order that a frame passes through them. |
| `Region(span)`, `Region(span, scarce, number)` | Manages a span of addresses, of which one range may be marked as scarce. Its `number` is 0 unless you give one. It keeps nothing in the bytes themselves. |
| `region.allocate(size, users)` | Returns a `Buffer`, or fails with a `Refusal` that has a `reason` and a `fallback`. |
| `region.accept(proposal)` | Allocates all of a proposal's buffers, or fails with `OutOfDate` if any of that memory has been taken. Use the pieces of the buffers that it returns, since a release may have made room for fewer. |
| `region.release(buffer)` | Frees a buffer, or fails with `NotAllocated` if that's been done, or with `BelongsToRing`. |
| `region.has(buffer)`, `region.free_bytes()` | Say what's in use. |
| `region.write_frame`, `read_frame`, `copy_frame` | Move a whole frame into, out of or between buffers, in a slice of the region's bytes that you own. |

## Replacing a region

A region knows its buffers and rings by its span and its number, which can be any `Int` and changes
no placement. Every call treats one from a region with another span or number as not allocated.

**Regions with the same span and the same number can't tell theirs apart,** so one may free or
overwrite a live buffer when you pass it the other's. When you replace a region, give the new one a
number that you haven't used for that span.

```stet
var region = Region(Span { start: 0, end: 0x100_0000 })
stale = region.allocate(4096, Users([]))

region = Region(region.span, region.scarce, number: region.number + 1)  // After a reset.
live = region.allocate(4096, Users([]))
region.release(stale) catch error { Console.print("{error}") }  // It isn't allocated here.
Console.print("{region.has(live)}")                             // true
```

## Staging

A proposal gives each of its `devices` one of several buffers, and holds no memory until you accept
it. The frame is copied wherever the buffer changes from one device to the next, and
`bytes_copied_per_frame()` is the total. The search prefers fewer copies, then fewer buffers, and
then more buffers that are a single piece.

It isn't exhaustive, in two ways:
- It tries to place a buffer at most `max_staging_steps` times (an argument of `allocate`, 10,000 by
  default). Then it returns its best plan so far, or `:out_of_steps`. That's rare below five
  devices, but nine can run out although a simple plan exists.
- It places buffers one after another, in every order, and tries packing each list low in the memory
  that the others can reach too. That finds any plan whose buffers follow one another in that
  memory, as contiguous ones always do. It can miss one whose lists have to alternate there.

## Rings

A ring has 1 to 1,024 frames of one size, so that each device can work on a different one. It's
allocated and released as a whole, and is used in the same way whether it's shared or staged.

```stet
ring = region.allocate_ring(3, 0x18_0000, Users([camera, warp, display])) catch refusal {
  :staging(proposal) = refusal.fallback else fail refusal
  Console.print("{refusal.shared_count} frames could be shared, but {proposal}")
  region.accept_ring(proposal)
}

region.write_frame(edit memory, ring.buffer(7, 0), picture)  // The camera fills frame 7.
copied = region.hand_over(edit memory, ring, 7, 0)           // It goes to the warping unit.
region.release_ring(ring)
```

| Call | What it does |
|-|-|
| `region.allocate_ring(count, size, users)` | Returns a shared `Ring`, as described below. If it finds none, it fails with a `RingRefusal` that has a `reason`, a `fallback`, and the `shared_count` of frames in the longest ring that it would have shared. |
| `region.accept_ring(proposal)` | Allocates all of a staged ring, or fails with `OutOfDate`. As with `accept`, a release may have made room for fewer pieces. |
| `ring.frames`, `ring.buffers(frame)` | List every frame's buffers, or one frame's. Frame numbers count up from 0, and wrap round the ring. |
| `ring.buffer(frame, position)` | Returns a frame's buffer for the device at that position in `users`, counting from 0. |
| `region.hand_over(edit memory, ring, frame, position)` | Hands a frame from that device to the next, and returns the bytes copied, which is 0 if they share a buffer. It fails with `NotAllocated` if the ring is gone. |
| `region.release_ring(ring)`, `region.has_ring(ring)` | Free a ring, or fail with `NotAllocated`, and say whether it's in use. |

A ring is shared in the first of these ways that fits all of its frames:
1. It has the buffers that `count` calls of `allocate` would get, in that order.
2. It has the ones that they'd get with nothing marked as scarce.
3. Its frames could lie one after another in the free memory, each wholly below the next. Then its
   buffers may end up in any order. Each has as few pieces as the others leave room for, and keeps
   out of the scarce range if it can beside them with no more.

A ring's proposal divides the devices into the same groups for every frame, and gives each group a
buffer for each frame. It has `bytes_copied_per_frame()`, `bytes_occupied()`, and each frame's plan
in `frames`. Plans are ranked as above. Unless the steps run out, it's at least as good as:
- any plan of single pieces;
- any plan that comes from asking for all of one group's buffers, then all of the next's, and so on;
- for a ring of one, the proposal that `allocate` makes.

`allocate_ring` takes `max_staging_steps` too, and only staging spends them. The default is enough
for all of that with up to three devices and eight frames.

These can be missed:
- **A shared ring whose lists have to interleave,** in some other way than single requests would
  give. If a device takes 2 pieces and reaches 0..6, 8..14, 16..20 and 24..28, two frames of 10
  bytes are refused, though each could have a long span and a short one. A ring is never refused if
  it could be shared as single pieces.
- **A staged ring with lists,** if its groups have to take turns in the memory that they compete
  for, or a list has to be cut differently than `allocate` would cut it, even just to lie end to
  end. Then the proposal may have more copies, buffers or lists than it needs, or there may be none.
- **Any plan that needs more steps.** Each order of the groups takes a step for each buffer, so the
  default can't place ten groups of 1,024. Finding single pieces for groups that have to take turns
  takes up to `groups × (count + 1)^groups` steps, so the default covers at least 65 frames for two
  devices.

## Scarce memory

A buffer normally takes the lowest addresses that suit it, which may be the only ones that some
other device can reach. Mark those as scarce when you make the region.

```stet
mib = 1 << 20
low = Span { start: 0, end: 64 * mib }
var region = Region(Span { start: 0, end: 1024 * mib }, scarce: low)

warp = Device { name: "warp" }
camera = Device { name: "camera", reach: [low] }
Console.print("{region.allocate(60 * mib, Users([warp])).pieces}")   // [0x4000000..0x7c00000]
Console.print("{region.allocate(8 * mib, Users([camera])).pieces}")  // [0x0..0x800000]
```

The range lasts for the region's life. Any part of it outside the region is ignored, an empty one
marks nothing, and `region.scarce` is what's left. Nothing is reserved: scarce bytes count as free,
and you're never refused what the same free memory would give you with nothing marked.

- **A buffer** keeps wholly out of the range when it can do that with no more pieces, so a single
  scarce piece is chosen over a list that keeps out. A single piece that keeps out is at the lowest
  address where it does. A buffer that can't keep out is placed as though nothing were marked.
- **A shared ring** has what single requests in a row would get. If they'd fall short, it has what
  they'd get with nothing marked. If it only fits with its frames one after another, each buffer
  keeps out if it can, with the others where they are.
- **A proposal** is found as though nothing were marked, so it has the same groups and takes the
  same steps, and what Staging and Rings say it's as good as is judged that way too. Then each
  buffer moves out if it can, with the others where they are.
- **Accepting** never moves a buffer just for the range's sake. One that it moves to have fewer
  pieces keeps out when it can.

## Speed

Free memory is in a B+ tree, which lets a search skip what's too small. If a search meets many holes
that are large enough but don't suit its alignment and boundary, the region indexes the tree for
that pair, and later searches skip those too. An index never changes where a buffer goes. These
times are from test/report_times.stet and test/enforce_time_limits.stet, on one core.

| Load | Time |
|-|-:|
| A release and an allocation, among 100 buffers | 0.4 µs |
| The same, among a million | 3 µs |
| The same, among 250,000 of up to 1,024 bytes that are aligned to 256, and need an index | 4 µs |
| A scattered 4K frame, in a million holes of random sizes | 60 µs |
| The same, when each hole is larger than the last, so all are visited | 15 ms |
| A 4K frame as 8,100 separate pages | 0.5 ms |
| A proposal for three devices, in a million holes | 0.5 ms |
| Proposing and accepting two 8,100-page lists that compete for memory | 10 ms |
| Allocating and releasing a ring of 1,024 pages | 0.3 ms |
| The same for 3 scattered 4K frames, in a million holes | 0.15 ms |
| The same for 1,024 of them | 0.25 s |
| The same for 1,024 frames of up to 2 pieces that only fit end to end | 5 ms |
| The same for 1,024 4K frames that only fit end to end, as 8,100 pages each | 3 s |
| Proposing, accepting and releasing a staged ring of the 3 scattered frames, whose search copies the holes | 30 ms |
| The same for 1,024 of them | 1.3 s |
| The same for 1,024 pages in two groups that take turns, with a limit of 3 million steps | 2.5 s |

Those are with nothing marked. A buffer that would have gone in the scarce range is searched for
twice, so with the lowest quarter marked, the ones that were timed take up to twice as long.

These can still be slow:
- **A reach with many spans.** A search may go through every span, and staging works through the
  reaches again for each buffer that it tries. `max_staging_steps` counts those tries, and not their
  time. If two devices each reach 65,536 separate pages, a proposal for 1,024 frames of 32 KiB takes
  over a minute, and with 8,192 pages each it takes 7 s. Give a reach as few spans as you can.
- **A list in fragmented memory.** The search goes up through the holes, and stops at each that
  would improve its list so far. At worst that's every hole, for each frame of a ring. It's more of
  them if the devices take more pieces, so among 250,000 buffers, a request takes about 15 µs if
  they take 4, and 120 µs if they take 64.
- **A long ring of long lists,** since each piece is handled several times. If it only fits end to
  end, every frame is searched for again until none can improve. 1,024 frames of about 400 pieces,
  in half a million holes, take 13 s.
- **Staging for many devices or frames,** up to the limit on steps. A staged ring's search also
  copies the holes.
- **The first request that needs an index,** which takes about 15 ms for a million holes. A search
  for a proposal first indexes each of its devices' alignments with each of their boundaries, unless
  that's 1 or 4,096 with no boundary.
- **Many different alignments and boundaries in one region,** since every change keeps all of the
  indexes up to date. With 200 pairs in use among 250,000 buffers, a release and an allocation take
  about 20 µs.

## What's proved

These hold for every size, address and list of devices, after any calls before them.

- **Pieces suit their devices.** Every piece from `allocate` or `accept` is within the reach of each
  device that's named for it, is aligned for it and crosses none of its boundaries, and there are no
  more pieces than it can take.
- **The lengths total the request** exactly, in each buffer, and its pieces are in address order.
- **`allocate` returns a single piece whenever one fits.** Otherwise it returns as few as possible,
  and it refuses only if no shared placement exists, whatever is marked as scarce.
- **A buffer from `allocate` keeps out of the scarce range** if it can with no more pieces. If it
  can't, it has the same pieces as with nothing marked. A single piece is at the lowest address that
  keeps out, or the lowest of all if none does.
- **The scarce range never changes,** and is just the part of the one you gave that's in the region.
- **No byte is in two buffers, or outside the region.** A new buffer's bytes were all free, and it
  takes no others. Releasing it frees just those bytes, which can then be allocated again.
  `free_bytes()` goes down and up by its size.
- **A released buffer stays released,** even when a later one has the same pieces.
- **A region refuses a buffer or a ring from one with a different span or number.** It never frees,
  reads or writes through it. A region's number is the one that you gave, and never changes.
- **A failure changes nothing.** An `accept` or `release` that fails leaves the region exactly as it
  was, and so does an `allocate`, except that it may index the free memory. `release` fails just
  when the region doesn't have the buffer, or it belongs to a ring, and says which.
- **A proposal can be carried out.** It's for the size and devices that were asked for, and its
  buffers are free and don't overlap. `accept` fails just when some of their bytes aren't free.
  `bytes_copied_per_frame()` is the size times the number of times that the buffer changes from one
  device to the next.
- **Each buffer from `accept` has as few pieces as the others leave room for,** so it's a single
  piece if one fits beside them. It has the proposed pieces or else fewer, and just those if nothing
  has changed since the proposal was made.
- **Each buffer in a proposal keeps out of the scarce range** if it can with no more pieces, beside
  the others. So does each one that accepting moves. This holds for a staged ring too.
- **Writing or copying a frame changes no byte outside the buffer that it goes to.** Those calls and
  `read_frame` fail just when the region doesn't have a buffer, and then they change nothing.
- **`allocate`, `accept` and `release` always end, and don't panic,** unless memory or the stack
  runs out, or a region has given out 2^63 buffers. That doesn't say how long they take.

And for rings:

- **A ring is whole or gone.** After any call, the region has all of a ring that it had, or else
  none of its buffers, for good. A buffer never joins or leaves a ring.
- **A ring has the frames that were asked for,** and in each one every device has a buffer of
  exactly that size that suits it. Their bytes were all free, no two buffers overlap, and releasing
  the ring frees just those bytes.
- **A ring is never refused if its frames could lie one after another,** each wholly below the next,
  whatever is scarce and however few steps it's given.
- **Each buffer of a shared ring has as few pieces as the others leave room for.**
- **A shared ring's frames are placed in turn, by `allocate`'s rules:** the fewest pieces, then
  keeping out of the scarce range, and then the lowest address for a single piece. The whole ring
  may ignore the range, but only if those rules can leave it short of frames. If they can without
  the range too, its frames may be anywhere, and each keeps out if it can beside the others with no
  more pieces.
- **A ring is refused only if those rules can leave it short both with the range and without.**
  `shared_count` is how many frames fitted in the better of the two tries, or the most that could
  lie one after another if that's more. The rules don't choose between equally good lists, so for a
  ring of lists they leave a gap that's only tested (below).
- **A ring's proposal can be carried out.** It's for the count, size and devices that were asked
  for, every frame has the same groups, and its buffers are free and don't overlap. `accept_ring`
  fails just when some of their bytes aren't free, and otherwise takes `bytes_occupied()` bytes.
- **Each buffer from `accept_ring` has as few pieces as the others leave room for.** It has the
  proposed pieces or else fewer, and just those if nothing has changed since the proposal was made.
- **A handover changes no byte outside the next device's buffer,** and none at all if it fails or
  the two devices share one. It returns the frame's size if their buffers differ, and otherwise 0.
  It succeeds if the region has the ring, and fails if it has none of its buffers.
- **A failure changes nothing.** A refused ring leaves the same buffers in use and the same bytes
  free, though it may rearrange or index the tree that lists them. An `accept_ring` or a
  `release_ring` that fails leaves the region exactly as it was, and the second fails just when the
  region doesn't have the ring.
- **`allocate_ring`, `accept_ring` and `release_ring` always end, and don't panic,** with the same
  exceptions as above.

The claims are in dmabuf.stet, rings.stet, placement.stet, stacking.stet, staging.stet and
ring_staging.stet, and `stet prove --list-claims` lists them. They take `Device.can_use`, in
devices.stet, as what a device's limits mean, `Span.size` as a piece's length, and `Region.has` as
whether a buffer is in use.

## What's only tested

- **That a proposal is found, and is a good one.** The proofs would hold if none were ever made.
  Tests compare proposals with a model that works a byte at a time in 48 bytes, and with plans of
  lists that are planted in tight memory (model.tests). Unless the steps run out, a proposal is at
  least as good as any plan of contiguous buffers and any planted one, each of its buffers is used,
  and it's the same when all the sizes are multiplied by a power of two, up to 2^56.
- **That a ring's proposal is found, and is as good as Rings says.** Tests compare it with every
  plan of single pieces in the model, with single requests for every grouping and order, and with
  `allocate`'s proposal, for up to three devices and eight frames (rings.tests).
- **That a scarce range never costs you a ring of lists,** that such a ring has the same pieces as
  single requests in a row if they'd all succeed, and that `shared_count` is never less than they'd
  get. All three depend on which of several equally good lists each frame takes.
- That a scarce range doesn't change whether there's a proposal, its groups or its steps, and gives
  none of its buffers more pieces. Tests compare it with a region that has nothing marked.
- That a frame's bytes arrive, in the right order, when it's written, read, copied or handed over,
  and that `ring.buffer` and `ring.buffers` pick the right frame and device.
- A refusal's `reason` and wording, and the limit on staging steps, by a few examples.
- That holes which don't suit a request don't slow it down. test/enforce_time_limits.stet times that for random
  alignments and boundaries, and holes.tests checks that an index stays exact.
- That an index doesn't change which of several equally good lists a buffer gets.
- That the other calls end and don't panic.

The model checks allocation too, at each of those magnitudes, and shares no code with the claims.
The times above are only measured.

## What's checked at run time

A call panics if a number is outside its type's range, if a span ends before it starts, if `memory`
isn't the size of the region, or if a frame and its buffers differ in size. For a ring, that
includes a count outside 1 to 1,024, a negative frame number, a position with no device, and handing
on from the last device. `FrameCount.of(n)` and `FrameNumber.of(n)` test the first two.
