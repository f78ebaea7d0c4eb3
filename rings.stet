// Rings of frames, which are allocated and released as a whole.

part of dmabuf

pub type FrameCount = staging.FrameCount
pub type FrameNumber = Int where it >= 0
pub type RingStaging = staging.RingStaging
pub type RingFallback = staging.Fallback<RingStaging>

// A ring's buffers have the ids from `first` up to `end`, which isn't included.
data Ids { first: Int, end: Int }

pub type Ring {
  ids: Ids,
  // Each frame's buffers. A shared ring has one for each frame, and a staged ring has several.
  pub readonly frames: List<List<Buffer>>,
  // The index of each device's buffer among a frame's.
  pub readonly buffer_of_device: List<Int>,
}
  claim @frames.size >= 1 and every buffers in @frames {
    buffers.size >= 1 and every buffer in buffers { buffer.size == buffers[0].size }
  }

  claim every buffers in @frames {
    every index in @buffer_of_device { 0 <= index < buffers.size }
  }

  claim are_numbered(@all_buffers(), @ids.first, @ids.end)

Ring is Equal

pub spec fn Ring.all_buffers(self) -> [Buffer] { joined(@frames) }

// Whether the ring has `count` frames, and in each of them every device has a buffer that it can
// take, of exactly `size` bytes.
pub spec fn Ring.suits(self, count: Int, size: Int, devices: [Device]) -> Bool {
  @frames.size == count and @buffer_of_device.size == devices.size and every buffers in @frames {
    (every buffer in buffers { buffer.size == size and total_size(buffer.pieces) == size })
      and every at, device in devices { device.can_take(buffers[@buffer_of_device[at]].pieces) }
  }
}

// A frame's buffers. Frame numbers wrap round the ring.
pub fn Ring.buffers(self, frame: FrameNumber) -> [Buffer] {
  claim never panics

  @frames[frame % @frames.size]
}

// A frame's buffer for the device at `position` in the list that the ring was asked for with.
pub fn Ring.buffer(self, frame: FrameNumber, position: Int) -> read Buffer {
  require 0 <= position < @buffer_of_device.size
  claim never panics

  @buffers(frame)[@buffer_of_device[position]]
}

pub data RingRefusal {
  reason: Reason,
  shared_count: Int,  // The longest ring that would have been shared.
  fallback: RingFallback,
}

RingRefusal is Shown {
  fn text(self) -> Text {
    "{@reason}; {@shared_count.with_noun("frame", "frames")} could be shared; {@fallback}"
  }
}

pub spec fn Region.is_in_ring(self, buffer: Buffer) -> Bool {
  @has(buffer) and @ring_of.has(buffer.id)
}

// Whether a request could have these pieces, once those in `taken` have been given out.
pub spec fn Region.could_give(
  self,
  pieces: [Span],
  taken: [List<Span>],
  size: Int,
  users: Users,
) -> Bool {
  total_size(pieces) == size
    and are_in_order(pieces)
    and @are_free(pieces)
    and (every device in users.devices { device.can_take(pieces) })
    and every earlier in taken { share_nothing(pieces, earlier) }
}

// Whether each of these is what `allocate` promises after the earlier ones, if `scarce` is
// marked: as few pieces as can be, then out of that range, and then the lowest single piece.
pub spec fn Region.gives_in_turn(
  self,
  scarce: Span,
  placed: [List<Span>],
  size: Int,
  users: Users,
) -> Bool {
  every at, pieces in placed {
    @could_give(pieces, placed[..at], size, users) and every other: List<Span> {
      if @could_give(other, placed[..at], size, users) {
        placement.is_as_good(pieces, other, scarce)
      }
    }
  }
}

// Whether `count` requests in a row could leave no room for the next, if `scarce` is marked.
pub spec fn Region.runs_out_after(self, scarce: Span, count: Int, size: Int, users: Users) -> Bool {
  any placed: List<List<Span>> {
    placed.size == count
      and @gives_in_turn(scarce, placed, size, users)
      and every pieces: List<Span> { not @could_give(pieces, placed, size, users) }
  }
}

// Whether these frames could lie one after another in the free memory, each wholly below the next.
pub spec fn Region.could_stack(self, frames: [List<Span>], size: Int, users: Users) -> Bool {
  spans.are_stacked(frames) and every pieces in frames { @could_give(pieces, [], size, users) }
}

// Whether none of these could have fewer pieces beside the others, or leave `scarce` with as many.
pub spec fn Region.leaves_no_better(
  self,
  scarce: Span,
  placed: [List<Span>],
  size: Int,
  users: Users,
) -> Bool {
  every at, pieces in placed {
    every other: List<Span> {
      if @could_give(other, [], size, users)
          and (every i, others in placed { i == at or share_nothing(other, others) }) {
        pieces.size <= other.size
          and if pieces.size == other.size and keep_out(other, scarce) { keep_out(pieces, scarce) }
      }
    }
  }
}

// Whether these are what a shared ring is promised. It ignores the scarce range only if requests
// that heed it would fall short. If they would without it too, its frames may be anywhere, but each
// has the best place that the others leave it.
pub spec fn Region.gives_as_ring(self, placed: [List<Span>], size: Int, users: Users) -> Bool {
  @gives_in_turn(@scarce, placed, size, users)
    or ((any fewer in 0..placed.size { @runs_out_after(@scarce, fewer, size, users) })
      and (@gives_in_turn(nowhere, placed, size, users)
        or ((any fewer in 0..placed.size { @runs_out_after(nowhere, fewer, size, users) })
          and @leaves_no_better(@scarce, placed, size, users))))
}

// Whether a plan's memory is all free.
pub spec fn Region.could_accept(self, proposal: RingStaging) -> Bool {
  every frame in proposal.frames {
    every pieces in frame.placements { @are_free(pieces) }
  }
}

// Whether one of a proposal's buffers could have fewer pieces, beside the others.
pub spec fn Region.could_shorten_ring(self, proposal: RingStaging) -> Bool {
  not staging.is_best_ring(proposal, @holes, :shorten)
}

// Whether none of a proposal's buffers could have fewer pieces, beside the others, or leave the
// scarce range with as many.
pub spec fn Region.is_sparing_ring(self, proposal: RingStaging) -> Bool {
  claim if result { not @could_shorten_ring(proposal) }

  staging.is_best_ring(proposal, @holes, :spare(@scarce))
}

// Allocates the buffers that `count` calls of `allocate` would, if they'd all succeed, or else
// those that they would with nothing marked as scarce. If neither would do, it still shares a ring
// whose frames could lie one after another. Otherwise it fails, nothing has changed, and the
// refusal may propose a staged ring. Only the search for that spends `max_staging_steps`.
pub fn Region.allocate_ring(
  edit self,
  count: FrameCount,
  size: Length,
  users: Users,
  max_staging_steps: Size = default_staging_steps,
) -> Ring fails RingRefusal {
  claim never panics except [out_of_ids, "deep recursion"]
  claim terminates
  claim if fails {
    @is_unchanged(old self)
  } else {
    @has_ring(result) and @has_gained(old self, result.all_buffers())
  }

  claim if succeeds {
    result.suits(count, size, users.devices)
      and every buffers in result.frames { buffers.size == 1 }
  }

  // The buffers are placed by a ring's rules, and however that went, each has as few pieces as the
  // others leave room for.
  claim if succeeds {
    spec given = result.frames.map(buffers => buffers[0].pieces)
    (old self).gives_as_ring(given, size, users)
      and (old self).leaves_no_better(nowhere, given, size, users)
  }

  // It's refused only if fewer requests in a row would leave no room for the next, both with the
  // range marked and without. It counts the longer of those runs, or more frames that really fit.
  claim if fails refusal {
    refusal.shared_count < count and any marked in 0..count {
      any unmarked in 0..count {
        refusal.shared_count >= max(marked, unmarked)
          and (old self).runs_out_after(@scarce, marked, size, users)
          and (old self).runs_out_after(nowhere, unmarked, size, users)
          and (refusal.shared_count == max(marked, unmarked) or any frames: List<List<Span>> {
            frames.size == refusal.shared_count and (old self).could_stack(frames, size, users)
          })
      }
    }
  }

  // It's never refused if its frames could lie one after another, and a refusal counts any that
  // can.
  claim every frames: List<List<Span>> {
    if fails refusal and (old self).could_stack(frames, size, users) {
      frames.size <= refusal.shared_count < count
    }
  }

  // A proposal is for this request, and can be accepted as it stands.
  claim if fails refusal and refusal.fallback is :staging(proposal) {
    proposal.frames.size == count
      and (every frame in proposal.frames { frame.size == size and frame.devices == users.devices })
      and @could_accept(proposal)
      and not @could_shorten_ring(proposal)
      and @is_sparing_ring(proposal)
  }

  var placed = @place_in_turn(@scarce, count, size, users)
  if placed.size < count and @scarce != nowhere {
    // Keeping out may leave gaps that are too small for the later frames.
    spec before = self
    unmarked = @place_in_turn(nowhere, count, size, users)
    proof same_turns(before, old self, nowhere, unmarked, size, users)
    if unmarked.size > placed.size { placed = unmarked }
  }

  if placed.size < count {
    spec before = self
    stacked = @place_stacked(count, size, users)
    proof same_room(before, old self, @scarce, stacked, size, users)
    if stacked.size > placed.size { placed = stacked }
  }

  if placed.size == count {
    prove (old self).gives_as_ring(placed, size, users)
    proof ring_is_shortest(old self, placed, size, users)
    spec given = placed
    ring = @carve_ring(size, as_frames(placed), List.filled(users.devices.size, 0))
    prove ring.frames.map(buffers => buffers[0].pieces) == given
    return ring
  }

  fallback =
    proposing.propose_ring(edit @holes, @scarce, count, size, users.devices, max_staging_steps)
  proof holes.like_holes_have_one_size(@holes, (old self).holes)
  fail RingRefusal { reason: @reason(size, users.limits), shared_count: placed.size, fallback }
}

// Returns what up to `count` requests in a row would get if `scarce` were marked.
fn Region.place_in_turn(
  edit self,
  scarce: Span,
  count: FrameCount,
  size: Length,
  users: Users,
) -> List<List<Span>> {
  claim @is_unchanged(old self) and @holes.is_like((old self).holes)
  claim result.size <= count and (old self).gives_in_turn(scarce, result, size, users)
  claim result.size == count or (old self).runs_out_after(scarce, result.size, size, users)

  placed = turns.place(edit @holes, scarce, size, [users.limits], List.filled(count, 0))
  proof holes.like_holes_have_one_size(@holes, (old self).holes)
  proof turns_are_requests(old self, scarce, placed, count, size, users)
  placed
}

// Returns as many frames as could lie one after another, up to `count`. If that's all of them, each
// has then been moved to its best place beside the others.
fn Region.place_stacked(
  edit self,
  count: FrameCount,
  size: Length,
  users: Users,
) -> List<List<Span>> {
  claim @is_unchanged(old self) and @holes.is_like((old self).holes)
  claim result.size <= count and are_separate(result)
  claim every pieces in result { (old self).could_give(pieces, [], size, users) }
  claim if result.size == count {
    (old self).leaves_no_better(@scarce, result, size, users)
  } else {
    (old self).could_stack(result, size, users) and every frames: List<List<Span>> {
      if (old self).could_stack(frames, size, users) { frames.size <= result.size }
    }
  }

  proof placements_are_requests(self, size, users)
  var frames = stacking.stack(edit @holes, count, size, users.limits)
  if frames.size == count {
    layout = Layout { size, sharing: :shared(users) }
    start = as_frames(frames)
    settled = settling.settled_ring(start, edit @holes, layout, :spare(@scarce), :up_and_down)
    frames = settled.map(frame => frame[0])
  }

  proof holes.like_holes_have_one_size(@holes, (old self).holes)
  frames
}

// Gives each buffer a frame of its own.
fn as_frames(take placed: List<List<Span>>) -> List<Frame> {
  claim result.size == (old placed).size
  claim every at, frame in result { frame.size == 1 and frame[0] == (old placed)[at] }

  var frames = List<Frame>()
  frames.reserve(placed.size)
  for pieces in take placed { frames.push([pieces]) }
  frames
}

// Allocates all of a proposal's buffers, or none of them. A buffer has the pieces that were
// proposed, unless a release has made room for fewer.
pub fn Region.accept_ring(edit self, proposal: RingStaging) -> Ring fails OutOfDate {
  claim never panics except [out_of_ids, "deep recursion"]
  claim terminates
  claim succeeds == (old self).could_accept(proposal)
  claim if fails {
    identical(self, old self)
  } else {
    @has_ring(result) and @has_gained(old self, result.all_buffers())
  }

  claim if succeeds {
    result.suits(proposal.frames.size, proposal.frames[0].size, proposal.frames[0].devices)
      and result.buffer_of_device == proposal.frames[0].buffer_of_device
  }

  claim if succeeds {
    @free_bytes()
      == (old self).free_bytes() - proposal.frames.sum(frame => frame.placements.size * frame.size)
  }

  claim if succeeds {
    every number, frame in proposal.frames {
      result.frames[number].size == frame.placements.size
        and every at, buffer in result.frames[number] {
          buffer.pieces == frame.placements[at]
            or ((old self).could_shorten_ring(proposal)
              and buffer.pieces.size < frame.placements[at].size)
        }
    }
  }

  // No buffer could have fewer pieces, from its own bytes and those that are still free. And one
  // that has moved keeps out of the scarce range if it can.
  claim if succeeds {
    every number, frame in proposal.frames {
      every at, buffer in result.frames[number] {
        every pieces: List<Span> {
          if frame.could_use(at, pieces) and @could_move(buffer, pieces) {
            buffer.pieces.size <= pieces.size
              and (buffer.pieces == frame.placements[at] or @spares_as_well(buffer.pieces, pieces))
          }
        }
      }
    }
  }

  if not proposal.frames.all(frame => @has_room_for(frame)) { fail OutOfDate {} }

  frames = staging.settled_ring(proposal, edit @holes, :accept(@scarce))
  proof holes.like_holes_have_one_size(@holes, (old self).holes)
  first = proposal.frames[0]
  spec holes_before = @holes
  ring = @carve_ring(first.size, frames, first.buffer_of_device)

  prove every number, frame in proposal.frames {
    every at, buffer in ring.frames[number] {
      every pieces: List<Span> {
        if frame.could_use(at, pieces) and @could_move(buffer, pieces) {
          buffer.pieces.size <= pieces.size
            and (buffer.pieces == frame.placements[at] or @spares_as_well(buffer.pieces, pieces))
        }
      }
    }
  } by {
    spec layout = staging.layout_of(first)
    spec start = staging.placements_in(proposal.frames)
    prove layout.could_use(at, pieces) and buffer.pieces == frames[number][at]
    prove not settling.has_better_place(
      frames,
      number,
      start,
      holes_before,
      layout,
      :accept(@scarce),
    )
  }

  ring
}

fn Region.carve_ring(
  edit self,
  size: Length,
  placements: [Frame],
  take buffer_of_device: List<Int>,
) -> Ring {
  proved require placements.size >= 1 and share_no_byte(placements)
  proved require every frame in placements {
    frame.size >= 1
      and @could_carve(size, frame)
      and every index in buffer_of_device { 0 <= index < frame.size }
  }

  claim @has_ring(result)
    and @has_gained(old self, result.all_buffers())
    and @has_same_rings(old self)
  claim result.buffer_of_device == old buffer_of_device and result.frames.size == placements.size
  claim every at, buffers in result.frames { are_made_of(buffers, size, placements[at]) }
  claim @free_bytes() == (old self).free_bytes() - placements.sum(frame => frame.size * size)
  claim every address: Int {
    if @is_free(address) {
      every frame in placements { not is_in_any(frame, address) }
    }
  }

  first = @next_id
  var frames = List<List<Buffer>>()
  for at, frame in placements {
    invariant @has_gained(old self, joined(frames)) and frames.size == at
    invariant are_numbered(joined(frames), first, @next_id) and identical(@ring_of, old @ring_of)
    invariant every i, buffers in frames { are_made_of(buffers, size, placements[i]) }
    invariant every i in at..placements.size { @could_carve(size, placements[i]) }
    invariant @free_bytes()
      == (old self).free_bytes() - placements[..at].sum(done => done.size * size)

    spec before = self
    buffers = @carve_all(size, frame)
    proof gains_add_up(old self, before, self, joined(frames), buffers)
    frames.push(buffers)
  }

  ids = Ids { first, end: @next_id }
  for id in ids.first..ids.end {
    invariant every other: Int {
      @ring_of.get(other) == if first <= other < id { some(ids) } else { (old @ring_of).get(other) }
    }

    @ring_of[id] = ids
  }

  Ring { ids, frames, buffer_of_device }
}

// Whether the ring came from this region, and hasn't been released. Like `has`, this can mistake
// one from another region that has the same span and number, but never for just part of a ring.
pub fn Region.has_ring(self, ring: Ring) -> Bool {
  claim result
    == every buffer in ring.all_buffers() { @has(buffer) and @ring_of.get(buffer.id) == ring.ids }

  ring.frames.all(buffers => {
    buffers.all(buffer => @has(buffer) and @ring_of.get(buffer.id) == ring.ids)
  })
}

// A region with another span or number has none of a ring, so it won't release it or hand it over.
pub proof fn rings_have_one_home(a: Region, b: Region, ring: Ring) {
  claim if a.has_ring(ring) and (a.span != b.span or a.number != b.number) {
    not b.has_ring(ring) and every buffer in ring.all_buffers() { not b.has(buffer) }
  }
}

// Frees all of a ring's buffers.
pub fn Region.release_ring(edit self, ring: Ring) fails NotAllocated {
  claim never panics except ["deep recursion"]
  claim terminates
  claim fails == not (old self).has_ring(ring)
  claim if fails {
    identical(self, old self)
  } else {
    @has_lost(old self, ring.all_buffers()) and not @has_ring(ring)
  }

  if not @has_ring(ring) { fail NotAllocated {} }
  for at, buffers in ring.frames {
    invariant @has_lost(old self, joined(ring.frames[..at])) and identical(@ring_of, old @ring_of)

    proof around_frame(ring.frames, at)
    spec before = self
    @free_all(buffers)
    proof losses_add_up(old self, before, self, joined(ring.frames[..at]), buffers)
  }

  for id in ring.ids.first..ring.ids.end {
    invariant every other: Int {
      ring.ids.first <= other < id or @ring_of.get(other) == (old @ring_of).get(other)
    }

    _ = @ring_of.swap_remove(id)
  }

  prove @has_lost(old self, ring.all_buffers())
  prove not @has(ring.all_buffers()[0])
  proof ids_are_the_rings(old self, ring)
  prove every buffer: Buffer {
    if @has(buffer) { @ring_of.get(buffer.id) == (old @ring_of).get(buffer.id) }
  }

  prove every other: Ring {
    if (old self).has_ring(other) {
      @has_ring(other) or every buffer in other.all_buffers() { @has_retired(buffer) }
    }
  } by {
    whole_or_gone(old self, self, ring, other)
  }
}

fn Region.free_all(edit self, buffers: [Buffer]) {
  proved require every at, buffer in buffers { @has(buffer) and buffer.id == buffers[0].id + at }
  claim @has_lost(old self, buffers) and identical(@ring_of, old @ring_of)

  for at, buffer in buffers {
    invariant @has_lost(old self, buffers[..at]) and identical(@ring_of, old @ring_of)

    @free(buffer)
  }
}

// Hands a frame from the device at `position` to the next one, which copies it if their buffers
// differ. Returns how many bytes it copied.
pub fn Region.hand_over(
  self,
  edit memory: [u8],
  ring: Ring,
  frame: FrameNumber,
  position: Int,
) -> Int fails NotAllocated {
  require memory.size == @span.size(), 0 <= position < ring.buffer_of_device.size - 1
  claim if @has_ring(ring) { succeeds }
  claim if (every buffer in ring.all_buffers() { not @has(buffer) }) { fails }

  spec buffers = ring.frames[frame % ring.frames.size]
  spec next = ring.buffer_of_device[position + 1]
  spec differs = ring.buffer_of_device[position] != next

  claim if succeeds {
    result == if differs { buffers[next].size } else { 0 }
  }

  claim if succeeds and differs {
    @differs_only_in(memory, old memory, buffers[next].pieces)
  } else {
    memory == old memory
  }

  // A ring is whole or gone, so these buffers stand for the rest.
  source = ring.buffer(frame, position)
  target = ring.buffer(frame, position + 1)
  if not @has(source) { fail NotAllocated {} }
  if ring.buffer_of_device[position] == ring.buffer_of_device[position + 1] { return 0 }

  @copy_frame(edit memory, source, target)
  source.size
}
