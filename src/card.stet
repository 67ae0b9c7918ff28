// One memory card. It counts bytes, and leaves it to the takes to say what's on it.
import ./stated
import ./tracks

pub const writes_per_second = 10
pub const max_cards = 999

type CardNumber = Int where 1 <= it <= max_cards

pub type Bytes = Int where 0 <= it <= 1_000_000_000_000_000

// What a card holds between one erasure and the next. A long take has many of these, and every
// command copies them, so the number is kept small.
pub data Volume { card: u16, erasures: Int }

// What has become of sound that was written.
pub type Fate = saved | erased | destroyed

pub type Card {
  pub readonly number: CardNumber,
  pub readonly capacity: Bytes,
  pub readonly used: Bytes = 0,
  erasures: Int = 0,
  pub readonly bytes_per_second: Bytes = 20_000_000,
  pub readonly has_failed: Bool = false,
  pub readonly is_destroyed: Bool = false,

  // The number of the newest take that has written to it since it was last ejected, or else 0.
  pub readonly uncopied_take: Int = 0,
}
  claim @used <= @capacity
  claim if @is_destroyed { @has_failed }

pub fn Card.new(number: CardNumber, capacity: Bytes) -> Card { Card { number, capacity } }

pub fn Card.volume(self) -> Volume { Volume { card: u16(@number), erasures: @erasures } }

// A destroyed card can't be erased, so any erasure came first.
pub fn Card.fate_of(self, volume: Volume) -> Fate {
  if @volume() != volume { :erased } else if @is_destroyed { :destroyed } else { :saved }
}

pub fn Card.free(self) -> Bytes { @capacity - @used }

// A card is full once a sample of every track wouldn't fit, so a writable one suits any take.
pub fn Card.is_writable(self) -> Bool { not @has_failed and @free() >= tracks.max_sample_size }

// The bytes that it's sure to take before it's full, whichever tracks they're from.
pub fn Card.usable_space(self) -> Bytes {
  claim result <= @free() and (result > 0) == @is_writable()
  claim result == if @has_failed { 0 } else { max(@capacity - @used - stated.spare_bytes, 0) }

  if @is_writable() { @free() - (tracks.max_sample_size - 1) } else { 0 }
}

pub fn Card.bytes_per_write(self) -> Bytes { @bytes_per_second / writes_per_second }

// It can write samples of this size as fast as they arrive.
pub spec fn Card.is_fast_enough(self, sample_size: Int) -> Bool {
  @bytes_per_second >= stated.second * sample_size
}

pub fn Card.write(edit self, bytes: Bytes, take_number: Int) {
  require bytes <= @free() and not @has_failed

  @used += bytes
  if bytes > 0 { @uncopied_take = max(@uncopied_take, take_number) }
}

// It's the same card, with this many more bytes on it, and it has forgotten no take.
pub spec fn Card.has_taken(self, bytes: Int, before: Card) -> Bool {
  @used == before.used + bytes
    and @uncopied_take >= before.uncopied_take
    and @number == before.number
    and @capacity == before.capacity
    and @erasures == before.erasures
    and @bytes_per_second == before.bytes_per_second
    and @has_failed == before.has_failed
    and @is_destroyed == before.is_destroyed
}

// Leaving the recorder stands for being copied.
pub fn Card.count_as_copied(edit self) { @uncopied_take = 0 }

pub fn Card.erase(edit self) {
  require not @has_failed

  @used = 0
  @erasures += 1
}

// A failed card takes no more writes, but keeps what it has.
pub fn Card.break_down(edit self) { @has_failed = true }

// A destroyed card has failed, and what it had is gone too.
pub fn Card.destroy(edit self) {
  @has_failed = true
  @is_destroyed = true
}

pub fn Card.set_speed(edit self, bytes_per_second: Bytes) { @bytes_per_second = bytes_per_second }
