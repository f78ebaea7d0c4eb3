// Moves frames into, out of and between buffers. These calls work on the region's bytes, which the
// caller owns and passes as `memory`. Its first byte is the one at the start of the region's span.

part of dmabuf

// Fills a buffer with a frame of the same size.
pub fn Region.write_frame(self, edit memory: [u8], buffer: Buffer, frame: [u8]) fails NotAllocated {
  require memory.size == @span.size(), frame.size == buffer.size
  claim succeeds == @has(buffer)
  claim if fails {
    memory == old memory
  } else {
    @differs_only_in(memory, old memory, buffer.pieces)
  }

  if not @has(buffer) { fail NotAllocated {} }
  var done = 0
  for piece in buffer.pieces {
    at = piece.start - @span.start
    memory[at..at + piece.size()].copy_from(frame[done..done + piece.size()])
    done += piece.size()
  }
}

// Returns a copy of a buffer's bytes.
pub fn Region.read_frame(self, memory: [u8], buffer: Buffer) -> List<u8> fails NotAllocated {
  require memory.size == @span.size()
  claim succeeds == @has(buffer)

  if not @has(buffer) { fail NotAllocated {} }
  var frame = List<u8>()
  frame.reserve(buffer.size)
  for piece in buffer.pieces {
    frame.extend(memory[piece.start - @span.start..piece.end - @span.start])
  }

  frame
}

// Makes a staging copy. The buffers have the same size, but may be cut into pieces differently.
pub fn Region.copy_frame(self, edit memory: [u8], source: Buffer, target: Buffer)
    fails NotAllocated {
  require memory.size == @span.size(), source.size == target.size
  claim succeeds == (@has(source) and @has(target))
  claim if fails {
    memory == old memory
  } else {
    @differs_only_in(memory, old memory, target.pieces)
  }

  if not @has(source) or not @has(target) { fail NotAllocated {} }
  var next_target = 0, to = Span { start: 0, end: 0 }
  for piece in source.pieces {
    invariant @differs_only_in(memory, old memory, target.pieces)
      and spans.has_all(target.pieces, to)

    var rest = copy piece
    while rest.size() > 0 {
      if to.size() == 0 {
        to = target.pieces[next_target]
        next_target += 1
      }

      size = min(rest.size(), to.size())
      memory.copy_items(rest.start - @span.start, to.start - @span.start, size)
      rest.start += size
      to.start += size
    }
  }
}

// Hands a frame from the device at `position` to the next one, which copies it if their buffers
// differ. Returns how many bytes it copied.
pub fn Region.hand_over(
  self,
  edit memory: [u8],
  ring: Ring,
  frame: FrameNumber,
  position: Int,
) -> Int fails NotAllocated {
  require memory.size == @span.size(), 0 <= position < ring.buffer_of_device.size - 1
  claim if @has_ring(ring) { succeeds }
  claim if (every buffer in ring.all_buffers() { not @has(buffer) }) { fails }

  spec buffers = ring.frames[frame % ring.frames.size]
  spec next = ring.buffer_of_device[position + 1]
  spec differs = ring.buffer_of_device[position] != next

  claim if succeeds {
    result == if differs { buffers[next].size } else { 0 }
  }

  claim if succeeds and differs {
    @differs_only_in(memory, old memory, buffers[next].pieces)
  } else {
    memory == old memory
  }

  // A ring is whole or gone, so these buffers stand for the rest.
  source = ring.buffer(frame, position)
  target = ring.buffer(frame, position + 1)
  if not @has(source) { fail NotAllocated {} }
  if ring.buffer_of_device[position] == ring.buffer_of_device[position + 1] { return 0 }

  @copy_frame(edit memory, source, target)
  source.size
}
