// One memory card. It only counts bytes, since the takes say what's on it.

pub type Bytes = Int where 0 <= it <= 1_000_000_000_000_000

pub type Card {
  pub readonly number: Int,
  pub readonly capacity: Bytes,
  pub readonly used: Bytes = 0,
}
  claim @used <= @capacity

pub fn Card.new(number: Int, capacity: Bytes) -> Card { Card { number, capacity } }

pub fn Card.free(self) -> Bytes { @capacity - @used }

pub fn Card.write(edit self, bytes: Bytes) {
  require bytes <= @free()

  @used += bytes
}
