// Which of the cards the next write goes to.
part of slots

pub fn Slots.set_mirroring(edit self, is_on: Bool) {
  if @is_mirroring and not is_on { @current = :a }
  @is_mirroring = is_on
}

fn Slots.is_writable(self, slot: Slot) -> Bool {
  @card_in(slot) is some(card) and card.is_writable()
}

// The slot that the next write goes to, unless it goes to both.
pub fn Slots.target(self) -> Slot? {
  if @is_writable(@current) { return @current }
  if @is_writable(@current.other()) { @current.other() } else { none }
}

// This lasts past the end of a take, until the buffer has drained.
pub fn Slots.is_being_written(self, slot: Slot, reel: Reel) -> Bool {
  reel.is_busy() and @is_in_use(slot)
}

// A mirror is in use even while it sits out.
fn Slots.is_in_use(self, slot: Slot) -> Bool {
  if @is_mirroring { @is_writable(slot) } else { @target() == slot }
}

// Mirroring is on, and both cards can be written.
pub fn Slots.mirrors_two_cards(self) -> Bool {
  @is_mirroring and @is_writable(:a) and @is_writable(:b)
}

// Whether the next write puts the same samples on both cards. Those of equal speed always do.
fn Slots.writes_both(self, only_faster: Bool) -> Bool {
  @mirrors_two_cards() and (not only_faster or @speed(:a) == @speed(:b))
}

// Moves to the other slot if its card is faster. A tie stays put, to spare the take a split.
pub fn Slots.prefer_faster(edit self) {
  // If either card is fast enough, it's then the turn of one that is.
  claim every sample_size: Int {
    @fast_space(sample_size) == 0 or @is_target_fast(sample_size)
  }

  if @speed(@current.other()) > @speed(@current) { @current = @current.other() }
}

fn Slots.speed(self, slot: Slot) -> Bytes {
  if @card_in(slot) is some(card) and card.is_writable() { card.bytes_per_second } else { 0 }
}

// Whether two cards are mirrored, and each is fast enough for every take that isn't done.
pub fn Slots.are_both_fast_enough_for(self, reel: Reel) -> Bool {
  claim result == @are_both_fast(reel.widest_sample())

  @mirrors_two_cards() and reel.is_fast_enough(min(@speed(:a), @speed(:b)))
}

// ## Terms for claims

pub spec fn Slots.is_target_fast(self, sample_size: Int) -> Bool {
  @target() is some(slot) and @fast_space_in(slot, sample_size) > 0
}

pub spec fn Slots.are_both_fast(self, sample_size: Int) -> Bool {
  @fast_mirror_space_in(:a, sample_size) > 0 and @fast_mirror_space_in(:b, sample_size) > 0
}
