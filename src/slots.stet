// The recorder's two card slots, and the cards that have been taken out of them. This file
// puts cards in and takes them out, and each of its parts does one more job with them.
part slots/choosing, slots/erasing, slots/space, slots/standing, slots/writing

import ./card { Bytes, Card, Fate, Volume, max_cards }
import ./copies { Copies, Destination }
import ./reel { Reel }
import ./refusal { Refusal }
import ./stated

pub table Slot | label: Str {
  a            | "A"
  b            | "B"
}

fn Slot.other(self) -> Slot {
  if self is :a { :b } else { :a }
}

// Cards are numbered from 1, in the order that they were first inserted.
pub type Slots {
  a: Card? = none,
  b: Card? = none,
  current: Slot = :a,  // Writing to one card stays in this slot for as long as it can.
  pub readonly is_mirroring: Bool = false,
  ejected: Map<Int, Card> = Map(),
  pub readonly card_count: Size = 0,
}
  // Until a card is ejected, it stays in its slot and forgets no take that wrote to it.
  claim every pub method except [eject] {
    every slot: Slot {
      if (old self).card_in(slot) is some(was) {
        @card_in(slot) is some(card)
          and card.number == was.number
          and card.uncopied_take >= was.uncopied_take
      }
    }
  }

  claim every method except [set_mirroring] { @is_mirroring == old @is_mirroring }

pub fn Slots.new() -> Slots { Slots {} }

pub fn Slots.card_in(self, slot: Slot) -> Card? {
  if slot is :a { @a } else { @b }
}

fn Slots.put(edit self, slot: Slot, card: Card?) {
  if slot is :a { @a = card } else { @b = card }
}

pub fn Slots.slot_of(self, number: Int) -> Slot? {
  if @a?.number == number { :a } else if @b?.number == number { :b } else { none }
}

// Finds a card, whether it's in a slot or not.
pub fn Slots.card(self, number: Int) -> Card? {
  if @slot_of(number) is some(slot) { @card_in(slot) } else { @ejected.get(number) }
}

// ## Swapping

// Inserts a blank card, and returns its number.
pub fn Slots.insert_new(edit self, slot: Slot, capacity: Bytes) -> Int {
  if @card_in(slot) is not none { fail Refusal.slot_occupied }
  if @card_count >= max_cards { fail Refusal.too_many_cards }
  @card_count += 1
  @put(slot, Card(@card_count, capacity))
  @card_count
}

// Inserts a card that was ejected, with all that it held.
pub fn Slots.reinsert(edit self, slot: Slot, number: Int) {
  if @card_in(slot) is not none { fail Refusal.slot_occupied }
  if @slot_of(number) is not none { fail Refusal.card_already_inserted }
  card = @ejected.swap_remove(number) else fail Refusal.no_such_card
  @put(slot, card)
}

// Returns the card's number.
pub fn Slots.eject(edit self, slot: Slot) -> Int {
  // Only the card that leaves counts as copied.
  claim @card_in(slot) is none and @card_in(slot.other()) == (old self).card_in(slot.other())
  claim if succeeds { @ejected.get(result)?.uncopied_take == 0 }

  var card = @card_in(slot) else fail Refusal.slot_empty
  card.count_as_copied()
  @put(slot, none)
  @ejected[card.number] = card
  card.number
}

// ## Faults

pub fn Slots.break_card(edit self, slot: Slot) {
  var card = @card_in(slot) else fail Refusal.slot_empty
  card.break_down()
  @put(slot, card)
}

pub fn Slots.set_speed(edit self, slot: Slot, bytes_per_second: Bytes) {
  var card = @card_in(slot) else fail Refusal.slot_empty
  card.set_speed(bytes_per_second)
  @put(slot, card)
}
