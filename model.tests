// The spec's rules, a byte at a time, for a small address space. This calls none of the package's
// functions, so that a mistake there can't be repeated here.

import ./devices { Device }
import ./spans { Span }

pub const space = 48

pub type SmallAddress = Int where 0 <= it <= space
type Exponent = Int where 0 <= it <= 5
type FewPieces = Int where 1 <= it <= 6

// A generated device. It reaches every small address that isn't in one of its gaps.
pub data Sketch {
  gap: (SmallAddress, SmallAddress)?,
  other_gap: (SmallAddress, SmallAddress)?,
  alignment: Exponent,
  boundary: Exponent?,
  max_pieces: FewPieces,
}

pub fn devices_of(sketches: [Sketch]) -> List<Device> {
  sketches.map(sketch => Device {
    name: "generated",
    reach: reach_of(sketch),
    alignment: 1 << sketch.alignment,
    boundary: sketch.boundary.map(exponent => 1 << exponent),
    max_pieces: sketch.max_pieces,
  })
}

// Lists single bytes, and backward, which is the least tidy way to give a reach.
fn reach_of(sketch: Sketch) -> List<Span> {
  var reach = List<Span>()
  for address in reverse 0..space {
    is_in_gap = [sketch.gap, sketch.other_gap].any(gap => gap is some((a, b)) and a <= address < b)
    if not is_in_gap { reach.push(Span { start: address, end: address + 1 }) }
  }

  reach
}

fn reaches(device: Device, address: Int) -> Bool {
  device.reach.any(span => span.start <= address < span.end)
}

fn has_boundary_at(device: Device, address: Int) -> Bool {
  device.boundary is some(boundary) and address % boundary == 0
}

pub fn can_use(device: Device, piece: Span) -> Bool {
  piece.start % device.alignment == 0
    and (every address in piece.start..piece.end { reaches(device, address) })
    and every address in piece.start + 1..piece.end { not has_boundary_at(device, address) }
}
