test "a piece stands by its better copy, and a destroyed one outweighs an erased one" {
  (first, second, fate, named) = each(
    (Fate.saved, Fate.saved, Fate.saved, "1,2"),
    (Fate.saved, Fate.erased, Fate.saved, "1"),
    (Fate.saved, Fate.destroyed, Fate.saved, "1"),
    (Fate.erased, Fate.saved, Fate.saved, "2"),
    (Fate.erased, Fate.erased, Fate.erased, "1,2"),
    (Fate.erased, Fate.destroyed, Fate.destroyed, "1,2"),
    (Fate.destroyed, Fate.saved, Fate.saved, "2"),
    (Fate.destroyed, Fate.erased, Fate.destroyed, "1,2"),
    (Fate.destroyed, Fate.destroyed, Fate.destroyed, "1,2"),
  )
  var slots = Slots()
  for (slot, befalls) in [(Slot.b, first), (Slot.a, second)] {
    number = slots.insert_new(slot, 100)
    if befalls is :erased { slots.erase(number, Reel()) }
    if befalls is not :saved { slots.destroy(number) }
  }

  standing = slots.standing_of(Destination { card: Card(2, 100), mirror: Card(1, 100) }.copies())
  expect standing.fate == fate and standing.named.text() == named
}

test "there's a quota of cards" {
  var slots = Slots()
  for number in 1..=max_cards {
    expect slots.insert_new(:a, 1) == number and slots.eject(:a) == number
  }

  expect slots.insert_new(:a, 1) fails :too_many_cards
  slots.reinsert(:a, 1)
}
