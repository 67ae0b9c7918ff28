// What's left of a piece, once its cards may have been erased or destroyed.
part of slots

// What a listing says of a piece that was written: its fate, and the cards that it names.
pub data Standing { fate: Fate, named: Copies }

// A saved piece names the copies that are left. Any other names all that there were.
pub fn Slots.standing_of(self, copies: Copies) -> Standing {
  // It's listed as saved on exactly the cards that still hold it.
  claim every volume: Volume {
    (result.fate is :saved and result.named.has(volume)) == (copies.has(volume) and @holds(volume))
  }

  claim if result.fate is not :saved {
    result.named == copies
      and (result.fate is :destroyed)
        == (@was_destroyed(copies.first) or (copies.second is some(last) and @was_destroyed(last)))
  }

  first = @fate_of(copies.first)
  other = copies.second else return Standing { fate: first, named: copies }
  match (first, @fate_of(other)) {
    (:saved, :saved) => Standing { fate: :saved, named: copies }
    (:saved, _) => Standing { fate: :saved, named: Copies { first: copies.first } }
    (_, :saved) => Standing { fate: :saved, named: Copies { first: other } }
    (:erased, :erased) => Standing { fate: :erased, named: copies }
    (:destroyed, _) | (_, :destroyed) => Standing { fate: :destroyed, named: copies }
  }
}

pub fn Slots.fate_of(self, volume: Volume) -> Fate {
  card = @card(volume.card) else panic("a card is never forgotten")
  card.fate_of(volume)
}

// ## Terms for claims

// Its card has been neither erased nor destroyed since.
spec fn Slots.holds(self, volume: Volume) -> Bool {
  @card(volume.card) is some(card) and card.volume() == volume and not card.is_destroyed
}

// Its card was destroyed while it still held this.
spec fn Slots.was_destroyed(self, volume: Volume) -> Bool {
  @card(volume.card) is some(card) and card.volume() == volume and card.is_destroyed
}
