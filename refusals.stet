// How the calls fail, and what they say.

part of dmabuf

// Why a request's devices can't share a buffer.
pub type Reason = no_common_address | too_many_boundaries | no_room

pub data Refusal { reason: Reason, fallback: Fallback }

pub data RingRefusal {
  reason: Reason,
  shared_count: Int,  // The longest ring that would have been shared.
  fallback: RingFallback,
}

// The buffer or the ring was already released, or came from another region.
pub data NotAllocated {}

// The buffer can only be released with the rest of its ring.
pub data BelongsToRing {}

// Some of the memory that a proposal needs is no longer free in this region.
pub data OutOfDate {}

fn Region.reason(self, size: Length, limits: Limits) -> Reason {
  if limits.reach.all(window => window.overlap(@span) is none) { return :no_common_address }
  if placement.has_too_many_boundaries(size, limits) { :too_many_boundaries } else { :no_room }
}

Reason is Shown {
  fn text(self) -> Text {
    match self {
      :no_common_address => "the region has no address that every device can reach"
      :too_many_boundaries => "the boundaries would make more pieces than a device can take"
      :no_room => "there isn't enough free memory within the devices' limits"
    }
  }
}

Refusal is Shown {
  fn text(self) -> Text { "{@reason}; {@fallback}" }
}

RingRefusal is Shown {
  fn text(self) -> Text {
    "{@reason}; {@shared_count.with_noun("frame", "frames")} could be shared; {@fallback}"
  }
}

NotAllocated is Shown {
  fn text(self) -> Text { "the buffer isn't allocated in this region" }
}

BelongsToRing is Shown {
  fn text(self) -> Text { "the buffer belongs to a ring, which is released as a whole" }
}

OutOfDate is Shown {
  fn text(self) -> Text { "the memory for the staging copy is no longer free" }
}
