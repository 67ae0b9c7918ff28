// Sound is written to one card, or to two at once.
import ./card { Bytes, Card, Volume }

// Where a piece was written. The lowest number is first, so it makes no difference which slot each
// card was in.
pub data Copies { first: Volume, second: Volume? = none }
  where second is not some(other) or first.card < other.card

pub fn Copies.has(self, volume: Volume) -> Bool { @first == volume or @second == volume }

pub Copies is Shown {
  fn text(self) -> Text {
    if @second is some(other) { "{@first.card},{other.card}" } else { "{@first.card}" }
  }
}

// The card that a write goes to, and any other that gets the same samples.
pub data Destination { card: Card, mirror: Card? = none }

pub fn Destination.copies(self) -> Copies {
  claim every volume: Volume {
    result.has(volume) == (volume == @card.volume() or volume == @mirror?.volume())
  }

  own = @card.volume()
  other = @mirror?.volume() else return Copies { first: own }
  if own.card < other.card {
    Copies { first: own, second: other }
  } else {
    Copies { first: other, second: own }
  }
}

// The bytes that each of its cards has room for.
pub fn Destination.free(self) -> Bytes {
  if @mirror is some(mirror) { min(@card.free(), mirror.free()) } else { @card.free() }
}

// The bytes that each of its cards has the speed for in one write.
pub fn Destination.bytes_per_write(self) -> Bytes {
  own = @card.bytes_per_write()
  if @mirror is some(mirror) { min(own, mirror.bytes_per_write()) } else { own }
}

pub fn Destination.write(edit self, bytes: Bytes, take_number: Int) {
  @card.write(bytes, take_number)
  if edit @mirror is some(mirror) { mirror.write(bytes, take_number) }
}

// It has the same cards as before, and each has taken this many more bytes.
pub spec fn Destination.has_taken(self, bytes: Int, before: Destination) -> Bool {
  @card.has_taken(bytes, before.card)
    and if before.mirror is some(was) {
      @mirror is some(mirror) and mirror.has_taken(bytes, was)
    } else {
      @mirror is none
    }
}

// Each of its cards is protected until this take is done.
pub spec fn Destination.remembers(self, take_number: Int) -> Bool {
  @card.uncopied_take >= take_number
    and (@mirror is not some(mirror) or mirror.uncopied_take >= take_number)
}
