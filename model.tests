// The spec's rules, a byte at a time, for a small address space. This calls none of the package's
// functions, so that a mistake there can't be repeated here.

import random
import ./devices { Device }
import ./spans { Span }

pub const space = 48

pub type SmallAddress = Int where 0 <= it <= space
pub type SmallSize = Int where 1 <= it <= 20
type Exponent = Int where 0 <= it <= 5
type FewPieces = Int where 1 <= it <= 6

// A generated device. It reaches every small address that isn't in one of its gaps.
pub data Sketch {
  gap: (SmallAddress, SmallAddress)?,
  other_gap: (SmallAddress, SmallAddress)?,
  alignment: Exponent,
  boundary: Exponent?,
  max_pieces: FewPieces,
}

pub fn devices_of(sketches: [Sketch]) -> List<Device> {
  sketches.map(sketch => Device {
    name: "generated",
    reach: reach_of(sketch),
    alignment: 1 << sketch.alignment,
    boundary: sketch.boundary.map(exponent => 1 << exponent),
    max_pieces: sketch.max_pieces,
  })
}

// Returns devices that are lenient enough to share a buffer fairly often.
pub fn random_devices(edit rng: random.Rng, count: Int) -> List<Device> {
  var sketches = List<Sketch>()
  for _ in 0..count {
    sketches.push(Sketch {
      gap: (rng.below(space), rng.below(space + 1)),
      other_gap: none,
      alignment: rng.below(1 + rng.below(4)),
      boundary: if rng.below(2) == 0 { 1 + rng.below(5) } else { none },
      max_pieces: 1 + rng.below(6),
    })
  }

  devices_of(sketches)
}

// Returns devices that each reach a different mix of short stretches, so that a ring's groups
// compete for some and have others to themselves.
pub fn rival_devices(edit rng: random.Rng, count: Int) -> List<Device> {
  var devices = random_devices(edit rng, count), start = 0
  for edit device in devices { device.reach.clear() }
  while start < space {
    stretch = Span { start, end: min(space, start + 1 + rng.below(12)) }
    for edit device in devices {
      if rng.below(5) < 3 { device.reach.push(stretch) }
    }

    start = stretch.end
  }

  devices
}

// Lists single bytes, and backward, which is the least tidy way to give a reach.
fn reach_of(sketch: Sketch) -> List<Span> {
  var reach = List<Span>()
  for address in reverse 0..space {
    is_in_gap = [sketch.gap, sketch.other_gap].any(gap => gap is some((a, b)) and a <= address < b)
    if not is_in_gap { reach.push(Span { start: address, end: address + 1 }) }
  }

  reach
}

fn reaches(device: Device, address: Int) -> Bool {
  device.reach.any(span => span.start <= address < span.end)
}

fn has_boundary_at(device: Device, address: Int) -> Bool {
  device.boundary is some(boundary) and address % boundary == 0
}

pub fn can_use(device: Device, piece: Span) -> Bool {
  piece.start % device.alignment == 0
    and (every address in piece.start..piece.end { reaches(device, address) })
    and every address in piece.start + 1..piece.end { not has_boundary_at(device, address) }
}

pub type Memory { is_free: List<Bool> }

pub fn Memory.new(region: Span) -> Memory {
  Memory { is_free: List.filled_by(space, address => region.start <= address < region.end) }
}

// Returns memory in which fewer than `limit` single bytes are in use.
pub fn fragmented(edit rng: random.Rng, limit: Int) -> Memory {
  var is_free = List.filled(space, true)
  for _ in 0..rng.below(limit) { is_free[rng.below(space)] = false }
  Memory { is_free }
}

// Each byte that's in use.
pub fn Memory.used(self) -> List<Span> {
  List
    .filled_by(space, at => Span { start: at, end: at + 1 })
    .filter(byte => not @is_free[byte.start])
}

pub fn Memory.free_bytes(self) -> Int { @is_free.count(is_free => is_free) }

// Tries every piece at every address. Returns none if no list of pieces suits all the devices.
pub fn Memory.fewest_pieces(self, size: Int, devices: [Device]) -> Int? {
  is_usable =
    List.filled_by(space, at => @is_free[at] and devices.all(device => reaches(device, at)))
  is_boundary = List.filled_by(space, at => devices.any(device => has_boundary_at(device, at)))

  // most[at] is the most bytes that `count` pieces can hold, from address `at` on.
  var most = List.filled(space + 1, 0)
  for count in 1..=space {
    if devices.any(device => count > device.max_pieces) { break }

    with_one_less = copy most
    for start in reverse 0..space {
      most[start] = most[start + 1]
      if devices.any(device => start % device.alignment != 0) { continue }
      for last in start..space {
        if not is_usable[last] or (last > start and is_boundary[last]) { break }
        most[start] = max(most[start], last + 1 - start + with_one_less[last + 1])
      }
    }

    if most[0] >= size { return count }
  }

  none
}

// The most frames that could lie one after another. At each address, it tries skipping that byte,
// and every piece that starts there.
pub fn Memory.most_stacked(self, size: Int, devices: [Device]) -> Int {
  // From the bytes and the pieces that an unfinished frame has below an address, to the most frames
  // that are below it.
  var best = List.filled_by(space + 1, _ => Map<(Int, Int), Int>())
  best[0][(0, 0)] = 0
  for start in 0..space {
    var lengths = List<Int>()
    for end in start + 1..=min(space, start + size) {
      is_usable = devices.all(device => can_use(device, Span { start, end }))
      if not @is_free[end - 1] or not is_usable { break }
      lengths.push(end - start)
    }

    for (bytes, pieces), frames in copy best[start] {
      keep_most(edit best[start + 1], (bytes, pieces), frames)
      if devices.any(device => pieces == device.max_pieces) { continue }
      for length in lengths {
        if bytes + length == size {
          keep_most(edit best[start + length], (0, 0), frames + 1)
        } else if bytes + length < size {
          keep_most(edit best[start + length], (bytes + length, pieces + 1), frames)
        }
      }
    }
  }

  best[space][(0, 0)]
}

fn keep_most(edit best: Map<(Int, Int), Int>, key: (Int, Int), frames: Int) {
  edit most = best.get_or_insert(key, 0)
  most = max(most, frames)
}

// The lowest free piece that suits all the devices.
pub fn Memory.lowest_piece(self, size: Int, devices: [Device]) -> Span? {
  for start in 0..=space - size {
    piece = Span { start, end: start + size }
    is_free = @is_free[start..piece.end].all(is_free => is_free)
    if is_free and devices.all(device => can_use(device, piece)) { return piece }
  }

  none
}

// Returns a range to mark as scarce, which may be empty or run past the end of memory.
pub fn random_range(edit rng: random.Rng) -> Span {
  start = rng.below(2) * rng.below(space)
  Span { start, end: start + rng.below(30) }
}

pub fn has_byte_in(pieces: [Span], range: Span) -> Bool {
  pieces.any(piece => any address in piece.start..piece.end { range.start <= address < range.end })
}

// The same memory, as though all of a range were in use.
pub fn Memory.outside(self, range: Span) -> Memory {
  Memory {
    is_free: List.filled_by(space, at => @is_free[at] and not (range.start <= at < range.end)),
  }
}

// Whether a buffer that's in use has a scarce byte, though as many pieces could keep out.
pub fn Memory.could_spare(take self, pieces: [Span], scarce: Span, devices: [Device]) -> Bool {
  @free_pieces(pieces)
  fewest = @outside(scarce).fewest_pieces(pieces.sum(piece => piece.end - piece.start), devices)
  has_byte_in(pieces, scarce) and fewest is some(count) and count <= pieces.size
}

// Marks the pieces as used. Returns false if they break any rule.
pub fn Memory.take_pieces(edit self, pieces: [Span], size: Int, devices: [Device]) -> Bool {
  var taken = List<Int>()
  for piece in pieces {
    if piece.start == piece.end or devices.any(device => not can_use(device, piece)) {
      return false
    }

    for address in piece.start..piece.end {
      if not @is_free[address] { return false }
      @is_free[address] = false
      taken.push(address)
    }
  }

  taken.size == size
    and taken.is_sorted()
    and devices.all(device => pieces.size <= device.max_pieces)
}

pub fn Memory.free_pieces(edit self, pieces: [Span]) {
  for piece in pieces { @is_free[piece.start..piece.end].fill(true) }
}

pub fn copies_in(buffer_of_device: [Int]) -> Int {
  var copies = 0, holder = buffer_of_device[0]
  for buffer in buffer_of_device {
    copies += Int(buffer != holder)
    holder = buffer
  }

  copies
}

pub fn users_of(buffer: Int, buffer_of_device: [Int], devices: [Device]) -> List<Device> {
  var users = List<Device>()
  for at, device in devices {
    if buffer_of_device[at] == buffer { users.push(device) }
  }

  users
}

// Gives each device a contiguous buffer at every address in turn. Devices that get the same address
// share that buffer. Returns the fewest copies, and the fewest buffers for that many.
pub fn Memory.best_contiguous_staging(self, size: Int, devices: [Device]) -> (Int, Int)? {
  var choices: List<List<Int>> = [[]]
  for device in devices {
    var longer = List<List<Int>>()
    for start in 0..=space - size {
      is_free = @is_free[start..start + size].all(is_free => is_free)
      if not is_free or not can_use(device, Span { start, end: start + size }) { continue }
      for starts in choices {
        if starts.all(other => other == start or (other - start).abs() >= size) {
          longer.push(starts + [start])
        }
      }
    }

    choices = longer
  }

  choices.map(starts => (copies_in(starts), Set.of(starts).size)).min()
}

// Devices that can have a buffer each below `end`, and how many of those buffers are lists.
pub data Planted { devices: List<Device>, end: Int, lists: Int }

// Lays out `count` buffers, and then makes up devices that have little room to spare. Pieces that
// only their own device reaches go anywhere. The other pieces are in order of their buffers.
pub fn plant(edit rng: random.Rng, size: Int, count: Int) -> Planted {
  var layout = List<(Int, Int, Bool)>()  // Each piece's buffer and size, and if it's private.
  for buffer in 0..count {
    var left = size
    while left > 0 {
      length = min(left, 1 + rng.below(size + 1))
      is_private = rng.below(2) == 0
      at = if is_private { rng.below(layout.size + 1) } else { layout.size }
      layout.insert(at, (buffer, length, is_private))
      left -= length
    }
  }

  var devices = List.filled_by(count, _ => Device {
    name: "planted",
    reach: [],
    alignment: 1 << rng.below(1 + rng.below(3)),
  })

  var piece_counts = List.filled(count, 0), end = 0
  for (buffer, length, is_private) in layout {
    start = (end + rng.below(2)).round_up(devices[buffer].alignment)
    gap = Span { start: end, end: start }
    piece = Span { start, end: start + length }
    for at, edit device in devices {
      if rng.below(8) == 0 { device.reach.push(gap) }
      if at == buffer or (not is_private and rng.below(8) > 0) { device.reach.push(piece) }
    }

    piece_counts[buffer] += 1
    end = piece.end
  }

  for at, edit device in devices { device.max_pieces = piece_counts[at] + rng.below(3) }
  rng.shuffle(edit devices)
  Planted { devices, end, lists: piece_counts.count(pieces => pieces > 1) }
}

// Every way to divide `count` devices into groups, as each device's group.
pub fn groupings(count: Int) -> List<List<Int>> {
  var all: List<List<Int>> = [[]]
  for _ in 0..count {
    all = all.flat_map(groups => List.filled_by(Set.of(groups).size + 1, next => groups + [next]))
  }

  all
}

// Every order of the numbers below `count`.
pub fn orders(count: Int) -> List<List<Int>> {
  if count == 0 { return [[]] }
  orders(count - 1).flat_map(rest => {
    List.filled_by(count, at => rest[..at] + [count - 1] + rest[at..])
  })
}

// Whether each group can have `count` single pieces. At each address, it tries skipping that byte,
// and starting a piece there for each group.
pub fn Memory.fits_single_pieces(self, count: Int, size: Int, groups: [List<Device>]) -> Bool {
  // needs[at] has each list of what the groups may still need, from address `at` on.
  var needs = List.filled_by(space + 1, _ => Set<List<Int>>())
  needs[0].add(List.filled(groups.size, count))
  for start in 0..space {
    piece = Span { start, end: start + size }
    is_free = piece.end <= space and @is_free[start..piece.end].all(is_free => is_free)
    suits = groups.map(devices => is_free and devices.all(device => can_use(device, piece)))
    for before in needs[start].keys() {
      needs[start + 1].add(before)
      for group, need in before {
        if need == 0 or not suits[group] { continue }
        var after = copy before
        after[group] -= 1
        needs[piece.end].add(after)
      }
    }
  }

  needs[space].has(List.filled(groups.size, 0))
}
