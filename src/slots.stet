// The recorder's two card slots, and the cards that have been taken out of them.
import ./card { Bytes, Card }
import ./refusal { Refusal }

const max_cards = 999

pub table Slot | label: Str {
  a            | "A"
  b            | "B"
}

// Cards are numbered from 1, in the order that they were first inserted.
pub type Slots {
  a: Card? = none,
  b: Card? = none,
  ejected: Map<Int, Card> = Map(),
  pub readonly card_count: Size = 0,
}

pub fn Slots.new() -> Slots { Slots {} }

pub fn Slots.card_in(self, slot: Slot) -> Card? {
  if slot is :a { @a } else { @b }
}

fn Slots.put(edit self, slot: Slot, card: Card?) {
  if slot is :a { @a = card } else { @b = card }
}

pub fn Slots.slot_of(self, number: Int) -> Slot? {
  if @a?.number == number { :a } else if @b?.number == number { :b } else { none }
}

// Finds a card, whether it's in a slot or not.
pub fn Slots.card(self, number: Int) -> Card? {
  if @slot_of(number) is some(slot) { @card_in(slot) } else { @ejected.get(number) }
}

// Inserts a blank card, and returns its number.
pub fn Slots.insert_new(edit self, slot: Slot, capacity: Bytes) -> Int {
  if @card_in(slot) is not none { fail Refusal.slot_occupied }
  if @card_count >= max_cards { fail Refusal.too_many_cards }
  @card_count += 1
  @put(slot, Card(@card_count, capacity))
  @card_count
}

// Inserts a card that was ejected, with all that it held.
pub fn Slots.reinsert(edit self, slot: Slot, number: Int) {
  if @card_in(slot) is not none { fail Refusal.slot_occupied }
  if @slot_of(number) is not none { fail Refusal.card_already_inserted }
  card = @ejected.swap_remove(number) else fail Refusal.no_such_card
  @put(slot, card)
}

// Returns the card's number.
pub fn Slots.eject(edit self, slot: Slot) -> Int {
  card = @card_in(slot) else fail Refusal.slot_empty
  @put(slot, none)
  @ejected[card.number] = card
  card.number
}

test "there's a quota of cards" {
  var slots = Slots()
  for number in 1..=max_cards {
    expect slots.insert_new(:a, 1) == number and slots.eject(:a) == number
  }

  expect slots.insert_new(:a, 1) fails :too_many_cards
  slots.reinsert(:a, 1)
}
