// Passes a frame through a simulated headset's camera, warping unit and display: first with plenty
// of memory, then with fragmented memory, and then with a display that can't share a buffer.

import dmabuf { Buffer, Device, Region, Span, Users }

const kib = 1024
const mib = 1024 * kib
const width = 1280
const frame_size = width * 720

const ram = Span { start: 0x8000_0000, end: 0x8000_0000 + 16 * mib }
const low_ram = Span { start: ram.start, end: ram.start + 8 * mib }
const high_ram = Span { start: low_ram.end, end: ram.end }

const camera = Device { name: "camera", reach: [low_ram], alignment: 4 * kib, max_pieces: 8 }
const warp = Device { name: "warp", alignment: 256, boundary: mib, max_pieces: 16 }
const display = Device { name: "display", alignment: 64 * kib, max_pieces: 4 }
const far_display = Device { ..display, reach: [high_ram] }

// Allocates for the devices, with a staging copy if it has to, and shows one frame.
fn run_pipeline(edit region: Region, devices: [Device; 3]) {
  shared_buffer = region.allocate(frame_size, Users(devices)) catch refusal {
    :staging(proposal) = refusal.fallback else fail refusal
    Console.print("  {refusal.reason}, but")
    Console.print("  {proposal}")
    buffers = region.accept(proposal)
    show_frame(region, devices, proposal.buffer_of_device.map(index => buffers[index]))
    for buffer in buffers { region.release(buffer) }
    return
  }

  show_frame(region, devices, [shared_buffer, shared_buffer, shared_buffer])
  region.release(shared_buffer)
}

// The camera takes a picture, the warping unit mirrors it, and the display checks what it gets.
fn show_frame(region: Region, devices: [Device; 3], buffers: [Buffer]) {
  for at, device in devices {
    check_limits(device, buffers[at])
    Console.print("  {device.name.pad_end(8)}{buffers[at].pieces}")
  }

  var memory = List.filled(ram.size(), u8(0))
  picture = List.filled_by(frame_size, at => u8(at % 251))
  region.write_frame(edit memory, buffers[0], picture)

  if buffers[1] != buffers[0] { region.copy_frame(edit memory, buffers[0], buffers[1]) }
  region.write_frame(edit memory, buffers[1], mirrored(region.read_frame(memory, buffers[1])))

  if buffers[2] != buffers[1] { region.copy_frame(edit memory, buffers[1], buffers[2]) }
  is_intact = region.read_frame(memory, buffers[2]) == mirrored(picture)
  Console.print(if is_intact { "  the frame arrived intact" } else { "  the frame was damaged" })
}

fn mirrored(take frame: List<u8>) -> List<u8> {
  for row in 0..frame_size by width { frame[row..row + width].reverse() }
  frame
}

// A simulated device faults, as a real one might, when it's given a list that it can't follow.
fn check_limits(device: Device, buffer: Buffer) {
  if buffer.pieces.size > device.max_pieces { panic("too many pieces") }
  for piece in buffer.pieces {
    if not device.reach.any(window => window.covers(piece)) { panic("out of reach") }
    if piece.start % device.alignment != 0 { panic("misaligned") }
    if device.boundary is some(step) and piece.start / step != (piece.end - 1) / step {
      panic("crosses a boundary")
    }
  }
}

// Leaves a small buffer in the middle of each half megabyte of low memory.
fn fragment(edit region: Region) {
  for start in low_ram.start + 256 * kib..low_ram.end by 512 * kib {
    sensor = Device { name: "sensor", reach: [Span { start, end: ram.end }] }
    _ = region.allocate(4 * kib, Users([sensor]))
  }
}

fn main() {
  var region = Region(ram)
  Console.print("With free memory, one piece suits all three devices:")
  run_pipeline(edit region, [camera, warp, display])

  fragment(edit region)
  Console.print("With fragmented memory, they share a short list:")
  run_pipeline(edit region, [camera, warp, display])

  Console.print("With a display that reaches only high memory:")
  run_pipeline(edit region, [camera, warp, far_display])
}
