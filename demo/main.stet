// Passes a frame through a simulated headset's camera, warping unit and display: first with plenty
// of memory, then with fragmented memory, and then with a display that can't share a buffer. Last,
// it streams frames through a ring, in which each device works on a different one.

import dmabuf { Buffer, Device, Region, Ring, Span, Users }

const kib = 1024
const mib = 1024 * kib
const width = 1280
const frame_size = width * 720

const ram = Span { start: 0x8000_0000, end: 0x8000_0000 + 16 * mib }
const low_ram = Span { start: ram.start, end: ram.start + 8 * mib }
const high_ram = Span { start: low_ram.end, end: ram.end }

const camera = Device { name: "camera", reach: [low_ram], alignment: 4 * kib, max_pieces: 8 }
const warp = Device { name: "warp", alignment: 256, boundary: mib, max_pieces: 16 }
const display = Device { name: "display", alignment: 64 * kib, max_pieces: 4 }
const far_display = Device { ..display, reach: [high_ram] }

// Allocates for the devices, with a staging copy if it has to, and shows one frame.
fn run_pipeline(edit region: Region, devices: [Device; 3]) {
  shared_buffer = region.allocate(frame_size, Users(devices)) catch refusal {
    :staging(proposal) = refusal.fallback else fail refusal
    Console.print("  {refusal.reason}, but")
    Console.print("  {proposal}")
    buffers = region.accept(proposal)
    show_frame(region, devices, proposal.buffer_of_device.map(index => buffers[index]))
    for buffer in buffers { region.release(buffer) }
    return
  }

  show_frame(region, devices, [shared_buffer, shared_buffer, shared_buffer])
  region.release(shared_buffer)
}

// The camera takes a picture, the warping unit mirrors it, and the display checks what it gets.
fn show_frame(region: Region, devices: [Device; 3], buffers: [Buffer]) {
  for at, device in devices {
    check_limits(device, buffers[at])
    Console.print("  {device.name.pad_end(8)}{buffers[at].pieces}")
  }

  var memory = List.filled(ram.size(), u8(0))
  picture = picture_for(0)
  region.write_frame(edit memory, buffers[0], picture)

  if buffers[1] != buffers[0] { region.copy_frame(edit memory, buffers[0], buffers[1]) }
  region.write_frame(edit memory, buffers[1], mirrored(region.read_frame(memory, buffers[1])))

  if buffers[2] != buffers[1] { region.copy_frame(edit memory, buffers[1], buffers[2]) }
  is_intact = region.read_frame(memory, buffers[2]) == mirrored(picture)
  Console.print(if is_intact { "  the frame arrived intact" } else { "  the frame was damaged" })
}

// Allocates a ring of three frames, with staging copies if it has to, and streams six through it.
fn run_ring(edit region: Region, devices: [Device; 3]) {
  ring = region.allocate_ring(3, frame_size, Users(devices)) catch refusal {
    :staging(proposal) = refusal.fallback else fail refusal
    Console.print("  only {refusal.shared_count} frames could be shared, but")
    Console.print("  {proposal}")
    region.accept_ring(proposal)
  }

  for frame, buffers in ring.frames {
    for at, device in devices { check_limits(device, ring.buffer(frame, at)) }
    Console.print("  frame {frame} {buffers.map(buffer => buffer.pieces)}")
  }

  stream(region, ring, 6)
  region.release_ring(ring)
}

// At each tick the camera fills a frame, the warping unit mirrors the one before, and the display
// checks the one before that.
fn stream(region: Region, ring: Ring, frame_count: Int) {
  var memory = List.filled(ram.size(), u8(0)), intact = 0, copied = 0
  for tick in 0..frame_count + 2 {
    if tick < frame_count {
      region.write_frame(edit memory, ring.buffer(tick, 0), picture_for(tick))
      copied += region.hand_over(edit memory, ring, tick, 0)
    }

    if 1 <= tick <= frame_count {
      buffer = ring.buffer(tick - 1, 1)
      region.write_frame(edit memory, buffer, mirrored(region.read_frame(memory, buffer)))
      copied += region.hand_over(edit memory, ring, tick - 1, 1)
    }

    if tick >= 2 {
      shown = region.read_frame(memory, ring.buffer(tick - 2, 2))
      if shown == mirrored(picture_for(tick - 2)) { intact += 1 }
    }
  }

  Console.print("  {intact} of {frame_count} frames arrived intact, with {copied} bytes copied")
}

fn picture_for(frame: Int) -> List<u8> { List.filled_by(frame_size, at => u8((frame + at) % 251)) }

fn mirrored(take frame: List<u8>) -> List<u8> {
  for row in 0..frame_size by width { frame[row..row + width].reverse() }
  frame
}

// A simulated device faults, as a real one might, when it's given a list that it can't follow.
fn check_limits(device: Device, buffer: Buffer) {
  if buffer.pieces.size > device.max_pieces { panic("too many pieces") }
  for piece in buffer.pieces {
    if not device.reach.any(window => window.covers(piece)) { panic("out of reach") }
    if piece.start % device.alignment != 0 { panic("misaligned") }
    if device.boundary is some(step) and piece.start / step != (piece.end - 1) / step {
      panic("crosses a boundary")
    }
  }
}

// Leaves a small buffer in the middle of each half megabyte of low memory.
fn fragment(edit region: Region) {
  for start in low_ram.start + 256 * kib..low_ram.end by 512 * kib {
    sensor = Device { name: "sensor", reach: [Span { start, end: ram.end }] }
    _ = region.allocate(4 * kib, Users([sensor]))
  }
}

fn main() {
  var region = Region(ram)
  Console.print("With free memory, one piece suits all three devices:")
  run_pipeline(edit region, [camera, warp, display])

  fragment(edit region)
  Console.print("With fragmented memory, they share a short list:")
  run_pipeline(edit region, [camera, warp, display])

  Console.print("With a display that reaches only high memory:")
  run_pipeline(edit region, [camera, warp, far_display])

  Console.print("A ring of three frames, which all of the devices share:")
  run_ring(edit region, [camera, warp, display])

  Console.print("The same ring, with the display that reaches only high memory:")
  run_ring(edit region, [camera, warp, far_display])
}
