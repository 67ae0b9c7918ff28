// How much sound the cards in the slots have room for.
part of slots

// The bytes of sound that are sure to fit on one card or the other.
pub fn Slots.usable_space(self) -> Int {
  // It never overstates the working cards' free bytes, and holds back at most 23 on each. Mirrored
  // cards don't pool their room.
  spec free = @free_in(:a) + @free_in(:b)
  spec most = max(@free_in(:a), @free_in(:b))
  claim if @is_mirroring {
    result == max(most - stated.spare_bytes, 0)
  } else {
    free - 2 * stated.spare_bytes <= result <= free
  }

  a = @space_in(:a)
  b = @space_in(:b)
  if @is_mirroring { max(a, b) } else { a + b }
}

// The bytes of sound that are sure to fit on both cards.
pub fn Slots.mirror_space(self) -> Int {
  claim result
    == if @is_mirroring { max(min(@free_in(:a), @free_in(:b)) - stated.spare_bytes, 0) } else { 0 }

  if @is_mirroring { min(@space_in(:a), @space_in(:b)) } else { 0 }
}

fn Slots.space_in(self, slot: Slot) -> Bytes { @card_in(slot)?.usable_space() else 0 }

// ## Terms for claims

spec fn Slots.free_in(self, slot: Slot) -> Int {
  if @card_in(slot) is some(card) and not card.has_failed { card.capacity - card.used } else { 0 }
}

spec fn Slots.is_full(self, slot: Slot) -> Bool {
  @card_in(slot) is some(card) and card.capacity - card.used < stated.widest_sample
}

// This falls whenever either card takes any sound.
spec fn Slots.pooled_space(self) -> Int { @space_in(:a) + @space_in(:b) }

pub spec fn Slots.took_sound_since(self, before: Slots) -> Bool {
  @pooled_space() < before.pooled_space()
}

pub spec fn Slots.took_nothing_since(self, before: Slots) -> Bool {
  @pooled_space() == before.pooled_space()
}

// The usable space on just the cards that are fast enough for samples of this size.
pub spec fn Slots.fast_space(self, sample_size: Int) -> Int {
  a = @fast_space_in(:a, sample_size)
  b = @fast_space_in(:b, sample_size)
  if @is_mirroring { max(a, b) } else { a + b }
}

spec fn Slots.fast_space_in(self, slot: Slot, sample_size: Int) -> Int {
  if @card_in(slot) is some(card) and card.is_fast_enough(sample_size) {
    card.usable_space()
  } else {
    0
  }
}

// The usable space on this slot's card, if it's mirrored and fast enough.
pub spec fn Slots.fast_mirror_space_in(self, slot: Slot, sample_size: Int) -> Int {
  if @is_mirroring { @fast_space_in(slot, sample_size) } else { 0 }
}
