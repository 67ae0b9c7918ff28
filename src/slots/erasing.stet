// The two ways that sound goes from a card.
part of slots

// This names the card and not its slot, so that another client's swap can't redirect it.
pub fn Slots.erase(edit self, number: Int, reel: Reel) {
  // A card being written is never touched, and neither is any card but the one that was named.
  claim every slot: Slot {
    if (old self).is_being_written(slot, reel) { @card_in(slot) == (old self).card_in(slot) }
  }

  claim every slot: Slot {
    @card_in(slot)?.number == number or @card_in(slot) == (old self).card_in(slot)
  }

  claim identical(@ejected, old @ejected)

  // Any other working card in a slot can be erased, unless an unfinished take protects it.
  claim succeeds
    == ((old self).slot_of(number) is some(slot)
      and not (old self).is_being_written(slot, reel)
      and (old self).card_in(slot) is some(was)
      and not was.has_failed
      and reel.is_done_through(was.uncopied_take))
  claim if succeeds { @card(number)?.used == 0 }

  var card = @card(number) else fail Refusal.no_such_card
  slot = @slot_of(number) else fail Refusal.card_not_inserted
  if @is_being_written(slot, reel) { fail Refusal.card_being_written }
  if card.has_failed { fail Refusal.card_failed }
  if not reel.is_done_through(card.uncopied_take) { fail Refusal.take_not_done }
  card.erase()
  @put(slot, card)
}

// The card may be in a slot or not.
pub fn Slots.destroy(edit self, number: Int) {
  claim succeeds == ((old self).card(number) is not none)

  // All of that card's sound goes, and no other's.
  claim every volume: Volume {
    @holds(volume) == ((old self).holds(volume) and volume.card != number)
  }

  // So sound that two cards held is still listed as saved.
  claim every copies: Copies {
    if copies.second is some(other) and (old self).holds(copies.first) and (old self).holds(other) {
      @standing_of(copies).fate is :saved
    }
  }

  var card = @card(number) else fail Refusal.no_such_card
  card.destroy()
  if @slot_of(number) is some(slot) { @put(slot, card) } else { @ejected[number] = card }
}
