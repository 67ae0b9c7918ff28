// One write from the buffer, to one card or both.
part of slots

// The cards that get the same samples.
pub type Recipients = only(Slot) | both

pub spec fn Recipients.has(self, slot: Slot) -> Bool { self is :both or self == :only(slot) }

// Makes one write from the buffer. If that fills a card, the other card carries on at once.
// With `only_faster`, the card that `prefer_faster` chose doesn't wait for a slower mirror.
// Returns how many samples were written.
pub fn Slots.write_from(edit self, edit reel: Reel, only_faster: Bool) -> Int {
  claim reel.has_written(result, old reel)

  // The cards in the slots are charged for exactly the sound that left the buffer. If both are
  // written, one of them gets all of that sound.
  claim (old reel).space_needed() - reel.space_needed()
    == if (old self).writes_both(only_faster) {
      max(@taken_in(:a, old self), @taken_in(:b, old self))
    } else {
      @taken_in(:a, old self) + @taken_in(:b, old self)
    }

  // Any sound that's saved takes up space.
  claim @took_sound_since(old self) or (@took_nothing_since(old self) and result == 0)

  // Writing never uses up more space than the buffered sound needed.
  claim @usable_space() - reel.space_needed()
    >= (old self).usable_space() - (old reel).space_needed()

  // The same goes for just the fast cards. If they have room, and it's the turn of one of them, it
  // empties the buffer or writes as much as arrives between two writes.
  spec widest = (old reel).widest_sample()
  spec spare = (old self).fast_space(widest) - (old reel).space_needed()
  claim @fast_space(widest) - reel.space_needed() >= spare
  claim if spare >= 0 and (old self).is_target_fast(widest) and (only_faster or not @is_mirroring) {
    reel.space_needed() == 0 or result >= stated.write_interval
  }

  // So do two fast cards that are written together, if either has room.
  claim if spare >= 0 and (old self).are_both_fast(widest) and not only_faster {
    reel.space_needed() == 0 or result >= stated.write_interval
  }

  // Nor does one fast mirror use up more of its own space than the buffered sound needed.
  claim every slot: Slot {
    @fast_mirror_space_in(slot, widest) - reel.space_needed()
      >= (old self).fast_mirror_space_in(slot, widest) - (old reel).space_needed()
  }

  // A card is only written alone if it's the target of a write that isn't to both, or else if the
  // other can't be written. One that had room for all of the buffer hasn't filled before the end.
  claim before Slots.write_to(cards, recipients, waiting, _) {
    if recipients is :only(alone) {
      ((old self).is_first_turn(alone, cards) and not (old self).writes_both(only_faster))
        or (old self).has_run_out(alone.other(), old reel, cards, waiting)
    }
  }

  // Sound only goes to a card that counts as being written, unless this write fills that card.
  claim every slot: Slot {
    @card_in(slot) == (old self).card_in(slot)
      or (old self).is_being_written(slot, old reel)
      or ((old self).is_being_written(slot.other(), old reel) and not @is_writable(slot.other()))
  }

  // A card that has taken sound is still in use, unless it's full.
  claim every slot: Slot {
    @card_in(slot) == (old self).card_in(slot) or @is_full(slot) or @is_in_use(slot)
  }

  if not reel.is_busy() { return 0 }
  if @writes_both(only_faster) { @write_together(edit reel) } else { @write_in_turn(edit reel) }
}

// Writes to the target, and then to the other card if the target fills.
fn Slots.write_in_turn(edit self, edit reel: Reel) -> Int {
  spec widest = (old reel).widest_sample()
  claim reel.has_written(result, old reel)
  claim @only_took_sound(:a, old self) and @only_took_sound(:b, old self)
  claim (old reel).space_needed() - reel.space_needed()
    == @taken_in(:a, old self) + @taken_in(:b, old self)
  claim if (old self).is_target_fast(widest) {
    reel.space_needed() == 0 or result >= stated.write_interval or @fast_space(widest) == 0
  }

  claim every slot: Slot {
    @card_in(slot) == (old self).card_in(slot)
      or (((old self).target() == slot or @is_full(slot.other()))
        and (@target() == slot or @is_full(slot)))
  }

  claim before Slots.write_to(cards, recipients, waiting, _) {
    recipients is :only(alone)
      and ((old self).is_first_turn(alone, cards)
        or (old self).has_run_out(alone.other(), old reel, cards, waiting))
  }

  first = @target() else return 0
  var written = @write_to(:only(first), edit reel)
  if @target() is some(second) and second != first {
    written += @write_to(:only(second), edit reel)
  }

  written
}

// Writes to both cards, and then to the one that's left if the other fills.
fn Slots.write_together(edit self, edit reel: Reel) -> Int {
  proved require @is_writable(:a) and @is_writable(:b)

  spec widest = (old reel).widest_sample()
  claim reel.has_written(result, old reel)
  claim @only_took_sound(:a, old self) and @only_took_sound(:b, old self)
  claim if (old self).are_fast(:both, widest) {
    reel.space_needed() == 0 or result >= stated.write_interval or @target() is none
  }

  // One card gets all the sound that left the buffer, and so does the other unless it fills.
  claim (old reel).space_needed() - reel.space_needed()
    == max(@taken_in(:a, old self), @taken_in(:b, old self))
  claim @taken_in(:a, old self) == @taken_in(:b, old self) or @is_full(:a) or @is_full(:b)
  claim before Slots.write_to(cards, recipients, waiting, _) {
    recipients is not :only(alone)
      or (old self).has_run_out(alone.other(), old reel, cards, waiting)
  }

  bytes_before = reel.buffered_bytes()
  var written = @write_to(:both, edit reel)
  if @target() is some(survivor) and not @is_writable(survivor.other()) {
    spent = bytes_before - reel.buffered_bytes()
    spec narrowed = reel.widest_sample()
    spec was_fast = (old self).fast_space_in(survivor, widest) > 0
    alone = @write_to(:only(survivor), edit reel, spent)
    prove if was_fast and reel.space_needed() > 0 and not @is_full(survivor) {
      written + alone >= stated.write_interval
    } by {
      share_a_write(written, alone, widest, narrowed, spent)
    }

    written += alone
  }

  written
}

// The two parts of a fast card's write add up to 100 ms of sound.
proof fn share_a_write(together: Int, alone: Int, widest: Int, narrowed: Int, spent: Int) {
  require alone >= 0 and 0 <= narrowed <= widest and spent <= together * widest
  require stated.write_interval * widest - spent < (alone + 1) * narrowed

  claim together + alone >= stated.write_interval
}

// Writes as much as the slowest of these cards can, after the `spent` bytes that it has already
// taken in this write. Returns how many samples that was. It's inlined so that each caller gets
// the code for just its own recipients.
inline fn Slots.write_to(
  edit self,
  recipients: Recipients,
  edit reel: Reel,
  spent: Bytes = 0,
) -> Int {
  spec widest = (old reel).widest_sample()
  claim reel.has_written(result, old reel)
  claim (old reel).space_needed() - reel.space_needed() <= result * widest

  // Each of them is charged for the sound that left the buffer, and any other card is left alone.
  claim every slot: Slot {
    if recipients.has(slot) {
      @has_taken(slot, (old reel).space_needed() - reel.space_needed(), old self)
    } else {
      @card_in(slot) == (old self).card_in(slot)
    }
  }

  // Each of them remembers every take whose sound it got.
  claim every number: Int, slot: Slot {
    if reel.listed(number)?.settled != (old reel).listed(number)?.settled and recipients.has(slot) {
      @card_in(slot) is some(card) and card.uncopied_take >= number
    }
  }

  // It goes on until the buffer is empty, or a card is out of room or out of speed.
  claim if recipients is :only(slot) {
    @current == slot
      and (reel.space_needed() == 0
        or @is_full(slot)
        or (@card_in(slot) is some(card)
          and card.bytes_per_write() - spent < (result + 1) * widest))
  }

  // So cards that are fast enough take all that arrives between two writes, if they can.
  claim if spent == 0 and (old self).are_fast(recipients, widest) {
    reel.space_needed() == 0 or @is_one_full(recipients) or result >= stated.write_interval
  }

  var cards = @destination(recipients)
  written = reel.write_to(edit cards, cards.bytes_per_write() - spent)
  match recipients {
    :only(slot) => {
      @put(slot, cards.card)
      @current = slot
    }
    :both => (@a, @b) = (cards.card, cards.mirror)
  }

  written
}

fn Slots.destination(self, recipients: Recipients) -> Destination {
  match recipients {
    :only(slot) => Destination { card: @card_in(slot) else panic("the target slot has a card") }
    :both => {
      (some(card), some(mirror)) = (@a, @b) else panic("both slots have a card")
      Destination { card, mirror }
    }
  }
}

// ## Terms for claims

// Each of these cards can be written, and is fast enough for samples of this size.
spec fn Slots.are_fast(self, recipients: Recipients, sample_size: Int) -> Bool {
  every slot: Slot {
    not recipients.has(slot) or @fast_space_in(slot, sample_size) > 0
  }
}

spec fn Slots.is_one_full(self, recipients: Recipients) -> Bool {
  any slot: Slot { recipients.has(slot) and @is_full(slot) }
}

// The same card is in this slot, with this many more bytes on it.
spec fn Slots.has_taken(self, slot: Slot, bytes: Int, before: Slots) -> Bool {
  before.card_in(slot) is some(was) and @card_in(slot) is some(card) and card.has_taken(bytes, was)
}

// The slot is as it was, unless its card could be written and has taken some bytes.
spec fn Slots.only_took_sound(self, slot: Slot, before: Slots) -> Bool {
  bytes = @taken_in(slot, before)
  @card_in(slot) == before.card_in(slot)
    or (before.is_writable(slot) and bytes >= 0 and @has_taken(slot, bytes, before))
}

spec fn Slots.taken_in(self, slot: Slot, before: Slots) -> Int {
  before.free_in(slot) - @free_in(slot)
}

// A write began with this slot as its target, and has yet to touch the other card.
spec fn Slots.is_first_turn(self, slot: Slot, later: Slots) -> Bool {
  @target() == slot and later.card_in(slot.other()) == @card_in(slot.other())
}

// Partway through a write, this slot's card can't be written. If there's still sound waiting, it
// didn't have room for all that was in the buffer at the start.
spec fn Slots.has_run_out(self, slot: Slot, reel: Reel, later: Slots, waiting: Reel) -> Bool {
  not later.is_writable(slot)
    and (waiting.space_needed() == 0 or @space_in(slot) < reel.space_needed())
}
