// What a device asks of a buffer, and what several ask together.

import ./spans { Span, address_limit, everywhere, has_address, is_set }

pub type PowerOfTwo = Int where 1 <= it <= address_limit and it.is_power_of_two()
pub type PieceCount = Int where it >= 1

pub data Device {
  name: Text,
  // The addresses that it can reach. The spans may be in any order, and may touch or overlap.
  reach: List<Span> = [everywhere],
  // Each piece has to start at a multiple of this.
  alignment: PowerOfTwo = 1,
  // A piece may start or end at a multiple of this, but can't cross one.
  boundary: PowerOfTwo? = none,
  max_pieces: PieceCount = 1,
}

// Whether a device can use a piece, in the spec's words.
pub spec fn Device.can_use(self, piece: Span) -> Bool {
  piece.start % @alignment == 0
    and (every address in piece.start..piece.end { has_address(@reach, address) })
    and if @boundary is some(boundary) { piece.start % boundary + piece.size() <= boundary }
}

// Whether a device can use a buffer that has these pieces.
pub spec fn Device.can_take(self, pieces: [Span]) -> Bool {
  pieces.size <= @max_pieces and every piece in pieces { @can_use(piece) }
}

// The limits of any number of devices. The defaults allow everything.
pub data Limits {
  reach: List<Span> = [everywhere],  // This is a set, as spans.stet describes.
  alignment: PowerOfTwo = 1,
  boundary: PowerOfTwo = address_limit,
  max_pieces: PieceCount = Int.max_value(),
}

pub spec fn Limits.allow(self, piece: Span) -> Bool {
  piece.start % @alignment == 0
    and (every address in piece.start..piece.end { has_address(@reach, address) })
    and piece.start % @boundary + piece.size() <= @boundary
}

pub fn Device.limits(self) -> Limits {
  claim every piece: Span { result.allow(piece) == @can_use(piece) }
  claim result.max_pieces == @max_pieces and is_set(result.reach)

  Limits {
    reach: spans.merged(@reach),
    alignment: @alignment,
    boundary: @boundary else address_limit,
    max_pieces: @max_pieces,
  }
}

// Returns limits that allow just what both of these allow. A power of two divides every larger one,
// so the stricter alignment and boundary stand for the others too.
pub fn Limits.combined_with(self, other: Limits) -> Limits {
  claim every piece: Span {
    if result.allow(piece) { @allow(piece) and other.allow(piece) }
  } by {
    stricter_boundary(piece.start, @boundary, result.boundary)
    stricter_boundary(piece.start, other.boundary, result.boundary)
  }

  claim if is_set(@reach) and is_set(other.reach) {
    is_set(result.reach) and every piece: Span {
      if @allow(piece) and other.allow(piece) { result.allow(piece) }
    }
  }

  claim result.max_pieces == min(@max_pieces, other.max_pieces)

  Limits {
    reach: spans.intersection(@reach, other.reach),
    alignment: max(@alignment, other.alignment),
    boundary: min(@boundary, other.boundary),
    max_pieces: min(@max_pieces, other.max_pieces),
  }
}

// The next strict boundary is no farther off than the next loose one.
proof fn stricter_boundary(address: spans.Address, loose: PowerOfTwo, strict: PowerOfTwo) {
  require strict <= loose
  claim strict - address % strict <= loose - address % loose
}

// Whether a device can use every list of pieces that these limits allow.
pub spec fn Limits.are_within(self, device: Device) -> Bool {
  @max_pieces <= device.max_pieces and every piece: Span {
    if @allow(piece) { device.can_use(piece) }
  }
}

// The devices that use a buffer, in the order that a frame passes through them. Their limits are
// combined once, here, and not for each request.
pub type Users { pub readonly devices: List<Device>, pub readonly limits: Limits }
  claim every device in @devices { @limits.are_within(device) }
  // The limits rule out nothing that all of the devices can take.
  claim every piece: Span {
    if (every device in @devices { device.can_use(piece) }) { @limits.allow(piece) }
  }

  claim @limits.max_pieces == Int.max_value()
    or any device in @devices { device.max_pieces == @limits.max_pieces }

  claim is_set(@limits.reach)

pub fn Users.new(devices: [Device]) -> Users {
  claim result.devices == devices

  var limits = Limits {}
  for device in devices { limits = limits.combined_with(device.limits()) }

  Users { devices: copy devices, limits }
}
