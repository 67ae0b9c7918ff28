// One write from the buffer, to one card or both.
part of slots

// Makes one write from the buffer. If that fills a card, the other card carries on at once.
// With `only_faster`, the card that `prefer_faster` chose doesn't wait for a slower mirror.
// Returns how many samples were written.
pub fn Slots.write_from(edit self, edit reel: Reel, only_faster: Bool) -> Int {
  claim reel.has_written(result, old reel)

  // The cards in the slots are charged for exactly the sound that left the buffer. If both are
  // written, one of them gets all of that sound.
  claim (old reel).space_needed() - reel.space_needed()
    == if (old self).writes_both(only_faster) {
      max(@taken_in(:a, old self), @taken_in(:b, old self))
    } else {
      @taken_in(:a, old self) + @taken_in(:b, old self)
    }

  // Any sound that's saved takes up space.
  claim if result > 0 { @pooled_space() < (old self).pooled_space() }

  // Writing never uses up more space than the buffered sound needed.
  claim @usable_space() - reel.space_needed()
    >= (old self).usable_space() - (old reel).space_needed()

  // The same goes for just the fast cards. If they have room, and it's the turn of one of them, it
  // empties the buffer or writes as much as arrives between two writes.
  spec widest = (old reel).widest_sample()
  spec spare = (old self).fast_space(widest) - (old reel).space_needed()
  claim @fast_space(widest) - reel.space_needed() >= spare
  claim if spare >= 0 and (old self).is_target_fast(widest) and (only_faster or not @is_mirroring) {
    reel.space_needed() == 0 or result >= stated.write_interval
  }

  // So do two fast cards that are written together, if either has room.
  claim if spare >= 0 and (old self).are_both_fast(widest) and not only_faster {
    reel.space_needed() == 0 or result >= stated.write_interval
  }

  // Nor does one fast mirror use up more of its own space than the buffered sound needed.
  claim every slot: Slot {
    @fast_mirror_space_in(slot, widest) - reel.space_needed()
      >= (old self).fast_mirror_space_in(slot, widest) - (old reel).space_needed()
  }

  // A card is only written alone if it's the target of a write that isn't to both, or else if the
  // other can't be written. One that had room for all of the buffer hasn't filled before the end.
  claim before Slots.write_to(cards, alone, waiting, _) {
    ((old self).target() == alone
        and not (old self).writes_both(only_faster)
        and cards.card_in(alone.other()) == (old self).card_in(alone.other()))
      or (old self).has_run_out(alone.other(), old reel, cards, waiting)
  }

  // Sound only goes to a card that counts as being written, unless this write fills that card.
  claim every slot: Slot {
    @card_in(slot) == (old self).card_in(slot)
      or (old self).is_being_written(slot, old reel)
      or ((old self).is_being_written(slot.other(), old reel) and not @is_writable(slot.other()))
  }

  // A card that has taken sound is still in use, unless it's full.
  claim every slot: Slot {
    @card_in(slot) == (old self).card_in(slot) or @is_full(slot) or @is_in_use(slot)
  }

  if not reel.is_busy() { return 0 }
  if @writes_both(only_faster) { @write_together(edit reel) } else { @write_in_turn(edit reel) }
}

// Writes to the target, and then to the other card if the target fills.
fn Slots.write_in_turn(edit self, edit reel: Reel) -> Int {
  spec widest = (old reel).widest_sample()
  claim reel.has_written(result, old reel)
  claim @only_took_sound(:a, old self) and @only_took_sound(:b, old self)
  claim (old reel).space_needed() - reel.space_needed()
    == @taken_in(:a, old self) + @taken_in(:b, old self)
  claim if (old self).is_target_fast(widest) {
    reel.space_needed() == 0 or result >= stated.write_interval or @fast_space(widest) == 0
  }

  claim every slot: Slot {
    @card_in(slot) == (old self).card_in(slot)
      or (((old self).target() == slot or @is_full(slot.other()))
        and (@target() == slot or @is_full(slot)))
  }

  claim before Slots.write_to(cards, alone, waiting, _) {
    ((old self).target() == alone
        and cards.card_in(alone.other()) == (old self).card_in(alone.other()))
      or (old self).has_run_out(alone.other(), old reel, cards, waiting)
  }

  first = @target() else return 0
  var written = @write_to(first, edit reel)
  if @target() is some(second) and second != first { written += @write_to(second, edit reel) }

  written
}

// Writes to both cards, and then to the one that's left if the other fills.
fn Slots.write_together(edit self, edit reel: Reel) -> Int {
  proved require @is_writable(:a) and @is_writable(:b)

  spec widest = (old reel).widest_sample()
  claim reel.has_written(result, old reel)
  claim @only_took_sound(:a, old self) and @only_took_sound(:b, old self)
  claim if (old self).fast_space_in(:a, widest) > 0 and (old self).fast_space_in(:b, widest) > 0 {
    reel.space_needed() == 0 or result >= stated.write_interval or @target() is none
  }

  // One card gets all the sound that left the buffer, and so does the other unless it fills.
  claim (old reel).space_needed() - reel.space_needed()
    == max(@taken_in(:a, old self), @taken_in(:b, old self))
  claim @taken_in(:a, old self) == @taken_in(:b, old self) or @is_full(:a) or @is_full(:b)
  claim before Slots.write_to(cards, alone, left, _) {
    (old self).has_run_out(alone.other(), old reel, cards, left)
  }

  waiting = reel.buffered_bytes()
  var written = @write_to_both(edit reel)
  if @target() is some(survivor) and not @is_writable(survivor.other()) {
    spent = waiting - reel.buffered_bytes()
    spec narrowed = reel.widest_sample()
    spec was_fast = (old self).fast_space_in(survivor, widest) > 0
    alone = @write_to(survivor, edit reel, spent)
    prove if was_fast and reel.space_needed() > 0 and not @is_full(survivor) {
      written + alone >= stated.write_interval
    } by {
      share_a_write(written, alone, widest, narrowed, spent)
    }

    written += alone
  }

  written
}

// The two parts of a fast card's write add up to 100 ms of sound.
proof fn share_a_write(together: Int, alone: Int, widest: Int, narrowed: Int, spent: Int) {
  require alone >= 0 and 0 <= narrowed <= widest and spent <= together * widest
  require stated.write_interval * widest - spent < (alone + 1) * narrowed

  claim together + alone >= stated.write_interval
}

fn Slots.write_to_both(edit self, edit reel: Reel) -> Int {
  spec widest = (old reel).widest_sample()
  claim reel.has_written(result, old reel)
  claim @has_taken(:a, (old reel).space_needed() - reel.space_needed(), old self)
    and @has_taken(:b, (old reel).space_needed() - reel.space_needed(), old self)
  claim (old reel).space_needed() - reel.space_needed() <= result * widest
  claim if (old self).fast_space_in(:a, widest) > 0 and (old self).fast_space_in(:b, widest) > 0 {
    reel.space_needed() == 0 or @is_full(:a) or @is_full(:b) or result >= stated.write_interval
  }

  // Each card remembers every take whose sound it got.
  claim every number: Int {
    if reel.listed(number)?.settled != (old reel).listed(number)?.settled {
      @a is some(a) and a.uncopied_take >= number and @b is some(b) and b.uncopied_take >= number
    }
  }

  (some(card), some(mirror)) = (@a, @b) else panic("both slots have a card")
  var cards = Destination { card, mirror }
  written = reel.write_to(edit cards, min(card.bytes_per_write(), mirror.bytes_per_write()))
  @a = cards.card
  @b = cards.mirror
  written
}

// Writes to one card, with the speed that it has left after `spent` bytes of this write.
fn Slots.write_to(edit self, slot: Slot, edit reel: Reel, spent: Bytes = 0) -> Int {
  spec widest = (old reel).widest_sample()
  claim reel.has_written(result, old reel)
  claim @has_taken(slot, (old reel).space_needed() - reel.space_needed(), old self)
  claim @card_in(slot.other()) == (old self).card_in(slot.other()) and @current == slot
  claim reel.space_needed() == 0
    or @is_full(slot)
    or (@card_in(slot) is some(card) and card.bytes_per_write() - spent < (result + 1) * widest)

  claim if (old self).fast_space_in(slot, widest) > 0 and spent == 0 {
    reel.space_needed() == 0 or @is_full(slot) or result >= stated.write_interval
  }

  // The card that's left in the slot remembers every take whose sound it got.
  claim every number: Int {
    if reel.listed(number)?.settled != (old reel).listed(number)?.settled {
      @card_in(slot) is some(card) and card.uncopied_take >= number
    }
  }

  card = @card_in(slot) else panic("the target slot has a card")
  var cards = Destination { card }
  written = reel.write_to(edit cards, card.bytes_per_write() - spent)
  @put(slot, cards.card)
  @current = slot
  written
}

// ## Terms for claims

// The same card is in this slot, with this many more bytes on it.
spec fn Slots.has_taken(self, slot: Slot, bytes: Int, before: Slots) -> Bool {
  before.card_in(slot) is some(was) and @card_in(slot) is some(card) and card.has_taken(bytes, was)
}

// The slot is as it was, unless its card could be written and has taken some bytes.
spec fn Slots.only_took_sound(self, slot: Slot, before: Slots) -> Bool {
  bytes = @taken_in(slot, before)
  @card_in(slot) == before.card_in(slot)
    or (before.is_writable(slot) and bytes >= 0 and @has_taken(slot, bytes, before))
}

spec fn Slots.taken_in(self, slot: Slot, before: Slots) -> Int {
  before.free_in(slot) - @free_in(slot)
}

// Partway through a write, this slot's card can't be written. If there's still sound waiting, it
// didn't have room for all that was in the buffer at the start.
spec fn Slots.has_run_out(self, slot: Slot, reel: Reel, later: Slots, waiting: Reel) -> Bool {
  not later.is_writable(slot)
    and (waiting.space_needed() == 0 or @space_in(slot) < reel.space_needed())
}
