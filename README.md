# dmabuf

An allocator for buffers that several devices share. It meets all of their address, alignment and
boundary limits at once, with one contiguous piece if one fits, and otherwise with as few as
possible. If the devices can't share a buffer, it proposes a staging copy and says what that costs.

Add it to a Stet program with `stet add PATH/TO/THIS/FOLDER headset/dmabuf`.

```stet
import headset/dmabuf { Device, Region, Span, Users }

fn main() {
  var region = Region(Span { start: 0, end: 0x100_0000 })
  low = Span { start: 0, end: 0x80_0000 }
  high = Span { start: 0x80_0000, end: 0x100_0000 }
  camera = Device { name: "camera", reach: [low], alignment: 4096, max_pieces: 8 }
  warp = Device { name: "warp", boundary: 0x10_0000, max_pieces: 4 }
  display = Device { name: "display", reach: [high] }

  buffer = region.allocate(0x18_0000, Users([camera, warp]))
  Console.print("{buffer.pieces}")  // [0x0..0x100000, 0x100000..0x180000]
  region.release(buffer)

  // The camera and the display have no address in common.
  _ = region.allocate(0x18_0000, Users([camera, warp, display])) catch refusal {
    :staging(proposal) = refusal.fallback else fail refusal

    // a staging copy from warp to display would copy 1572864 bytes per frame
    Console.print("{proposal}")
    buffers = region.accept(proposal)
    Console.print("{buffers[proposal.buffer_of_device[2]].pieces}")  // [0x800000..0x980000]
  }
}
```

demo/main.stet passes a frame through a simulated camera, warping unit and display. Build and run it
with `stet build demo/main.stet -o tmp/demo && tmp/demo`.

## Devices

| Field | Meaning | Default |
|-|-|-|
| `reach` | The spans of addresses that it can reach. A span doesn't include its `end`. | All of them |
| `alignment` | Each piece starts at a multiple of this power of two. | 1 |
| `boundary` | No piece crosses a multiple of this power of two. | None |
| `max_pieces` | The longest list that it can take. | 1 |

Addresses are below 2^62, and a request is for at least one byte. A number that breaks these rules
panics, so test one from outside with `PowerOfTwo.of(n)`, `PieceCount.of(n)`, `Address.of(n)` or
`Length.of(n)`.

## Calls

| Call | What it does |
|-|-|
| `Users(devices)` | Combines the devices' limits. List them in the order that a frame passes through them. |
| `Region(span)` | Manages a span of addresses. It keeps nothing in the bytes themselves. |
| `region.allocate(size, users)` | Returns a `Buffer`, or fails with a `Refusal` that has a `reason` and a `fallback`. |
| `region.accept(proposal)` | Allocates all of a proposal's buffers, or fails with `OutOfDate` if any of that memory has been taken. Use the pieces of the buffers that it returns, since a release may have made room for fewer. |
| `region.release(buffer)` | Frees a buffer, or fails with `NotAllocated` if that's been done. |
| `region.has(buffer)`, `region.free_bytes()` | Say what's in use. |
| `region.write_frame`, `read_frame`, `copy_frame` | Move a whole frame into, out of or between buffers, in a slice of the region's bytes that you own. |

## Staging

A proposal gives each of its `devices` one of several buffers, and holds no memory until you accept
it. The frame is copied wherever the buffer changes from one device to the next, and
`bytes_copied_per_frame()` is the total. The search prefers fewer copies, then fewer buffers, and
then more buffers that are a single piece.

It isn't exhaustive, in two ways:
- It tries to place a buffer at most `max_staging_steps` times (an argument of `allocate`, 10,000 by
  default). Then it returns its best plan so far, or `:out_of_steps`. That's rare below five
  devices, but nine can run out although a simple plan exists.
- It places buffers one after another, in every order, and tries packing each list low in the memory
  that the others can reach too. That finds any plan whose buffers follow one another in that
  memory, as contiguous ones always do. It can miss one whose lists have to alternate there.

## Speed

Free memory is in a B+ tree, which lets a search skip what's too small. At worst, a search visits
every hole that the devices can reach. These times are from test/scale.stet, on one core.

| Load | Time |
|-|-:|
| A release and an allocation, among 100 buffers | 0.4 µs |
| The same, among a million | 3 µs |
| A scattered 4K frame, in a million holes of random sizes | 60 µs |
| The same, when each hole is larger than the last, so all are visited | 15 ms |
| A 4K frame as 8,100 separate pages | 0.5 ms |
| A proposal for three devices, in a million holes | 0.5 ms |
| Proposing and accepting two 8,100-page lists that compete for memory | 10 ms |

## What's proved

These hold for every size, address and list of devices, after any calls before them.

- **Pieces suit their devices.** Every piece from `allocate` or `accept` is within the reach of each
  device that's named for it, is aligned for it and crosses none of its boundaries, and there are no
  more pieces than it can take.
- **The lengths total the request** exactly, in each buffer, and its pieces are in address order.
- **`allocate` returns a single piece whenever one fits,** at the lowest address where it does.
  Otherwise it returns as few as possible, and it refuses only if no shared placement exists.
- **No byte is in two buffers, or outside the region.** A new buffer's bytes were all free, and it
  takes no others. Releasing it frees just those bytes, which can then be allocated again.
  `free_bytes()` goes down and up by its size.
- **A released buffer stays released,** even when a later one has the same pieces.
- **A region refuses a buffer from one with a different span.** It may not if their spans are the
  same, so don't keep a buffer after you've replaced its region.
- **A failure changes nothing.** An `allocate`, `accept` or `release` that fails leaves the region
  exactly as it was. `release` fails just when the region doesn't have the buffer.
- **A proposal can be carried out.** It's for the size and devices that were asked for, and its
  buffers are free and don't overlap. `accept` fails just when some of their bytes aren't free.
  `bytes_copied_per_frame()` is the size times the number of times that the buffer changes from one
  device to the next.
- **Each buffer from `accept` has as few pieces as the others leave room for,** so it's a single
  piece if one fits beside them. It has the proposed pieces or else fewer, and just those if nothing
  has changed since the proposal was made.
- **Writing or copying a frame changes no byte outside the buffer that it goes to.** Those calls and
  `read_frame` fail just when the region doesn't have a buffer, and then they change nothing.
- **`allocate`, `accept` and `release` always end, and don't panic,** unless memory or the stack
  runs out, or a region has given out 2^63 buffers. That doesn't say how long they take.

The claims are in dmabuf.stet and staging.stet, and `stet prove --list-claims` lists them. They take
`Device.can_use`, in devices.stet, as what a device's limits mean, `Span.size` as a piece's length,
and `Region.has` as whether a buffer is in use.

## What's only tested

- **That a proposal is found, and is a good one.** The proofs would hold if none were ever made.
  Tests compare proposals with a model that works a byte at a time in 48 bytes, and with plans of
  lists that are planted in tight memory (model.tests). Unless the steps run out, a proposal is at
  least as good as any plan of contiguous buffers and any planted one, each of its buffers is used,
  and it's the same when all the sizes are multiplied by a power of two, up to 2^56.
- That a frame's bytes arrive, in the right order, when it's written, read or copied.
- A refusal's `reason` and wording, and the limit on staging steps, by a few examples.
- That the other calls end and don't panic.

The model checks allocation too, at each of those magnitudes, and shares no code with the claims.
The times above are only measured.

## What's checked at run time

A call panics if a number is outside its type's range, if a span ends before it starts, if `memory`
isn't the size of the region, or if a frame and its buffers differ in size.
