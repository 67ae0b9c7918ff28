// The recorder's two card slots, and the cards that have been taken out of them.
import ./card { Bytes, Card, Fate, Volume, max_cards }
import ./copies { Copies, Destination }
import ./reel { Reel }
import ./refusal { Refusal }
import ./stated

pub table Slot | label: Str {
  a            | "A"
  b            | "B"
}

fn Slot.other(self) -> Slot {
  if self is :a { :b } else { :a }
}

// Cards are numbered from 1, in the order that they were first inserted.
pub type Slots {
  a: Card? = none,
  b: Card? = none,
  current: Slot = :a,  // Writing to one card stays in this slot for as long as it can.
  pub readonly is_mirroring: Bool = false,
  ejected: Map<Int, Card> = Map(),
  pub readonly card_count: Size = 0,
}
  // Until a card is ejected, it stays in its slot and forgets no take that wrote to it.
  claim every pub method except [eject] {
    every slot: Slot {
      if (old self).card_in(slot) is some(was) {
        @card_in(slot) is some(card)
          and card.number == was.number
          and card.uncopied_take >= was.uncopied_take
      }
    }
  }

  claim every method except [set_mirroring] { @is_mirroring == old @is_mirroring }

pub fn Slots.new() -> Slots { Slots {} }

pub fn Slots.card_in(self, slot: Slot) -> Card? {
  if slot is :a { @a } else { @b }
}

fn Slots.put(edit self, slot: Slot, card: Card?) {
  if slot is :a { @a = card } else { @b = card }
}

pub fn Slots.slot_of(self, number: Int) -> Slot? {
  if @a?.number == number { :a } else if @b?.number == number { :b } else { none }
}

// Finds a card, whether it's in a slot or not.
pub fn Slots.card(self, number: Int) -> Card? {
  if @slot_of(number) is some(slot) { @card_in(slot) } else { @ejected.get(number) }
}

// ## Swapping

// Inserts a blank card, and returns its number.
pub fn Slots.insert_new(edit self, slot: Slot, capacity: Bytes) -> Int {
  if @card_in(slot) is not none { fail Refusal.slot_occupied }
  if @card_count >= max_cards { fail Refusal.too_many_cards }
  @card_count += 1
  @put(slot, Card(@card_count, capacity))
  @card_count
}

// Inserts a card that was ejected, with all that it held.
pub fn Slots.reinsert(edit self, slot: Slot, number: Int) {
  if @card_in(slot) is not none { fail Refusal.slot_occupied }
  if @slot_of(number) is not none { fail Refusal.card_already_inserted }
  card = @ejected.swap_remove(number) else fail Refusal.no_such_card
  @put(slot, card)
}

// Returns the card's number.
pub fn Slots.eject(edit self, slot: Slot) -> Int {
  // Only the card that leaves counts as copied.
  claim @card_in(slot) is none and @card_in(slot.other()) == (old self).card_in(slot.other())
  claim if succeeds { @ejected.get(result)?.uncopied_take == 0 }

  var card = @card_in(slot) else fail Refusal.slot_empty
  card.count_as_copied()
  @put(slot, none)
  @ejected[card.number] = card
  card.number
}

// ## Faults

pub fn Slots.break_card(edit self, slot: Slot) {
  var card = @card_in(slot) else fail Refusal.slot_empty
  card.break_down()
  @put(slot, card)
}

// The card may be in a slot or not.
pub fn Slots.destroy(edit self, number: Int) {
  claim succeeds == ((old self).card(number) is not none)

  // All of that card's sound goes, and no other's.
  claim every volume: Volume {
    @holds(volume) == ((old self).holds(volume) and volume.card != number)
  }

  // So sound that two cards held is still listed as saved.
  claim every copies: Copies {
    if copies.second is some(other) and (old self).holds(copies.first) and (old self).holds(other) {
      @standing_of(copies).fate is :saved
    }
  }

  var card = @card(number) else fail Refusal.no_such_card
  card.destroy()
  if @slot_of(number) is some(slot) { @put(slot, card) } else { @ejected[number] = card }
}

pub fn Slots.set_speed(edit self, slot: Slot, bytes_per_second: Bytes) {
  var card = @card_in(slot) else fail Refusal.slot_empty
  card.set_speed(bytes_per_second)
  @put(slot, card)
}

// ## Writing

pub fn Slots.set_mirroring(edit self, is_on: Bool) {
  if @is_mirroring and not is_on { @current = :a }
  @is_mirroring = is_on
}

fn Slots.is_writable(self, slot: Slot) -> Bool {
  @card_in(slot) is some(card) and card.is_writable()
}

// The bytes of sound that are sure to fit on one card or the other.
pub fn Slots.usable_space(self) -> Int {
  // It never overstates the working cards' free bytes, and holds back at most 23 on each. Mirrored
  // cards don't pool their room.
  spec free = @free_in(:a) + @free_in(:b)
  spec most = max(@free_in(:a), @free_in(:b))
  claim if @is_mirroring {
    result == max(most - stated.spare_bytes, 0)
  } else {
    free - 2 * stated.spare_bytes <= result <= free
  }

  a = @space_in(:a)
  b = @space_in(:b)
  if @is_mirroring { max(a, b) } else { a + b }
}

// The bytes of sound that are sure to fit on both cards.
pub fn Slots.mirror_space(self) -> Int {
  claim result
    == if @is_mirroring { max(min(@free_in(:a), @free_in(:b)) - stated.spare_bytes, 0) } else { 0 }

  if @is_mirroring { min(@space_in(:a), @space_in(:b)) } else { 0 }
}

fn Slots.space_in(self, slot: Slot) -> Bytes { @card_in(slot)?.usable_space() else 0 }

// This falls whenever either card takes any sound.
pub spec fn Slots.pooled_space(self) -> Int { @space_in(:a) + @space_in(:b) }

spec fn Slots.free_in(self, slot: Slot) -> Int {
  if @card_in(slot) is some(card) and not card.has_failed { card.capacity - card.used } else { 0 }
}

spec fn Slots.is_full(self, slot: Slot) -> Bool {
  @card_in(slot) is some(card) and card.capacity - card.used < stated.widest_sample
}

// The same card is in this slot, with this many more bytes on it.
spec fn Slots.has_taken(self, slot: Slot, bytes: Int, before: Slots) -> Bool {
  before.card_in(slot) is some(was) and @card_in(slot) is some(card) and card.has_taken(bytes, was)
}

// The slot is as it was, unless its card could be written and has taken some bytes.
spec fn Slots.only_took_sound(self, slot: Slot, before: Slots) -> Bool {
  bytes = @taken_in(slot, before)
  @card_in(slot) == before.card_in(slot)
    or (before.is_writable(slot) and bytes >= 0 and @has_taken(slot, bytes, before))
}

spec fn Slots.taken_in(self, slot: Slot, before: Slots) -> Int {
  before.free_in(slot) - @free_in(slot)
}

spec fn Slots.fast_space_in(self, slot: Slot, sample_size: Int) -> Int {
  if @card_in(slot) is some(card) and card.is_fast_enough(sample_size) {
    card.usable_space()
  } else {
    0
  }
}

// The usable space on just the cards that are fast enough for samples of this size.
pub spec fn Slots.fast_space(self, sample_size: Int) -> Int {
  a = @fast_space_in(:a, sample_size)
  b = @fast_space_in(:b, sample_size)
  if @is_mirroring { max(a, b) } else { a + b }
}

// The usable space on this slot's card, if it's mirrored and fast enough.
pub spec fn Slots.fast_mirror_space_in(self, slot: Slot, sample_size: Int) -> Int {
  if @is_mirroring { @fast_space_in(slot, sample_size) } else { 0 }
}

// The slot that the next write goes to, unless it goes to both.
pub fn Slots.target(self) -> Slot? {
  if @is_writable(@current) { return @current }
  if @is_writable(@current.other()) { @current.other() } else { none }
}

pub spec fn Slots.is_target_fast(self, sample_size: Int) -> Bool {
  @target() is some(slot) and @fast_space_in(slot, sample_size) > 0
}

pub spec fn Slots.are_both_fast(self, sample_size: Int) -> Bool {
  @fast_mirror_space_in(:a, sample_size) > 0 and @fast_mirror_space_in(:b, sample_size) > 0
}

// This lasts past the end of a take, until the buffer has drained.
pub fn Slots.is_being_written(self, slot: Slot, reel: Reel) -> Bool {
  reel.is_busy() and @is_in_use(slot)
}

// A mirror is in use even while it sits out.
fn Slots.is_in_use(self, slot: Slot) -> Bool {
  if @is_mirroring { @is_writable(slot) } else { @target() == slot }
}

// Whether the next write puts the same samples on both cards. Those of equal speed always do.
fn Slots.writes_both(self, only_faster: Bool) -> Bool {
  @is_mirroring
    and @is_writable(:a)
    and @is_writable(:b)
    and (not only_faster or @speed(:a) == @speed(:b))
}

// Moves to the other slot if its card is faster. A tie stays put, to spare the take a split.
pub fn Slots.prefer_faster(edit self) {
  if @speed(@current.other()) > @speed(@current) { @current = @current.other() }
}

fn Slots.speed(self, slot: Slot) -> Bytes {
  if @card_in(slot) is some(card) and card.is_writable() { card.bytes_per_second } else { 0 }
}

// Whether two cards are mirrored, and one of them can't write this many bytes in a second.
pub fn Slots.has_slow_mirror(self, bytes_per_second: Int) -> Bool {
  @writes_both(only_faster: false) and min(@speed(:a), @speed(:b)) < bytes_per_second
}

// Whether two cards are mirrored, and each is fast enough for every take that isn't done.
pub fn Slots.are_both_fast_enough_for(self, reel: Reel) -> Bool {
  claim result == @are_both_fast(reel.widest_sample())

  @writes_both(only_faster: false) and reel.is_fast_enough(min(@speed(:a), @speed(:b)))
}

// Partway through a write, this slot's card can't be written. If there's still sound waiting, it
// didn't have room for all that was in the buffer at the start.
spec fn Slots.has_run_out(self, slot: Slot, reel: Reel, later: Slots, waiting: Reel) -> Bool {
  not later.is_writable(slot)
    and (waiting.space_needed() == 0 or @space_in(slot) < reel.space_needed())
}

// Makes one write from the buffer. If that fills a card, the other card carries on at once.
// With `only_faster`, the card that `prefer_faster` chose doesn't wait for a slower mirror.
// Returns how many samples were written.
pub fn Slots.write_from(edit self, edit reel: Reel, only_faster: Bool) -> Int {
  claim reel.has_written(result, old reel)

  // The cards in the slots are charged for exactly the sound that left the buffer. If both are
  // written, one of them gets all of that sound.
  claim (old reel).space_needed() - reel.space_needed()
    == if (old self).writes_both(only_faster) {
      max(@taken_in(:a, old self), @taken_in(:b, old self))
    } else {
      @taken_in(:a, old self) + @taken_in(:b, old self)
    }

  // Any sound that's saved takes up space.
  claim if result > 0 { @pooled_space() < (old self).pooled_space() }

  // Writing never uses up more space than the buffered sound needed.
  claim @usable_space() - reel.space_needed()
    >= (old self).usable_space() - (old reel).space_needed()

  // The same goes for just the fast cards. If they have room, and it's the turn of one of them, it
  // empties the buffer or writes as much as arrives between two writes.
  spec widest = (old reel).widest_sample()
  spec spare = (old self).fast_space(widest) - (old reel).space_needed()
  claim @fast_space(widest) - reel.space_needed() >= spare
  claim if spare >= 0 and (old self).is_target_fast(widest) and (only_faster or not @is_mirroring) {
    reel.space_needed() == 0 or result >= stated.write_interval
  }

  // So do two fast cards that are written together, if either has room.
  claim if spare >= 0 and (old self).are_both_fast(widest) and not only_faster {
    reel.space_needed() == 0 or result >= stated.write_interval
  }

  // Nor does one fast mirror use up more of its own space than the buffered sound needed.
  claim every slot: Slot {
    @fast_mirror_space_in(slot, widest) - reel.space_needed()
      >= (old self).fast_mirror_space_in(slot, widest) - (old reel).space_needed()
  }

  // A card is only written alone if it's the target of a write that isn't to both, or else if the
  // other can't be written. One that had room for all of the buffer hasn't filled before the end.
  claim before Slots.write_to(cards, alone, waiting, _) {
    ((old self).target() == alone
        and not (old self).writes_both(only_faster)
        and cards.card_in(alone.other()) == (old self).card_in(alone.other()))
      or (old self).has_run_out(alone.other(), old reel, cards, waiting)
  }

  // Sound only goes to a card that counts as being written, unless this write fills that card.
  claim every slot: Slot {
    @card_in(slot) == (old self).card_in(slot)
      or (old self).is_being_written(slot, old reel)
      or ((old self).is_being_written(slot.other(), old reel) and not @is_writable(slot.other()))
  }

  // A card that has taken sound is still in use, unless it's full.
  claim every slot: Slot {
    @card_in(slot) == (old self).card_in(slot) or @is_full(slot) or @is_in_use(slot)
  }

  if not reel.is_busy() { return 0 }
  if @writes_both(only_faster) { @write_together(edit reel) } else { @write_in_turn(edit reel) }
}

// Writes to the target, and then to the other card if the target fills.
fn Slots.write_in_turn(edit self, edit reel: Reel) -> Int {
  spec widest = (old reel).widest_sample()
  claim reel.has_written(result, old reel)
  claim @only_took_sound(:a, old self) and @only_took_sound(:b, old self)
  claim (old reel).space_needed() - reel.space_needed()
    == @taken_in(:a, old self) + @taken_in(:b, old self)
  claim if (old self).is_target_fast(widest) {
    reel.space_needed() == 0 or result >= stated.write_interval or @fast_space(widest) == 0
  }

  claim every slot: Slot {
    @card_in(slot) == (old self).card_in(slot)
      or (((old self).target() == slot or @is_full(slot.other()))
        and (@target() == slot or @is_full(slot)))
  }

  claim before Slots.write_to(cards, alone, waiting, _) {
    ((old self).target() == alone
        and cards.card_in(alone.other()) == (old self).card_in(alone.other()))
      or (old self).has_run_out(alone.other(), old reel, cards, waiting)
  }

  first = @target() else return 0
  var written = @write_to(first, edit reel)
  if @target() is some(second) and second != first { written += @write_to(second, edit reel) }

  written
}

// Writes to both cards, and then to the one that's left if the other fills.
fn Slots.write_together(edit self, edit reel: Reel) -> Int {
  proved require @is_writable(:a) and @is_writable(:b)

  spec widest = (old reel).widest_sample()
  claim reel.has_written(result, old reel)
  claim @only_took_sound(:a, old self) and @only_took_sound(:b, old self)
  claim if (old self).fast_space_in(:a, widest) > 0 and (old self).fast_space_in(:b, widest) > 0 {
    reel.space_needed() == 0 or result >= stated.write_interval or @target() is none
  }

  // One card gets all the sound that left the buffer, and so does the other unless it fills.
  claim (old reel).space_needed() - reel.space_needed()
    == max(@taken_in(:a, old self), @taken_in(:b, old self))
  claim @taken_in(:a, old self) == @taken_in(:b, old self) or @is_full(:a) or @is_full(:b)
  claim before Slots.write_to(cards, alone, left, _) {
    (old self).has_run_out(alone.other(), old reel, cards, left)
  }

  waiting = reel.buffered_bytes()
  var written = @write_to_both(edit reel)
  if @target() is some(survivor) and not @is_writable(survivor.other()) {
    spent = waiting - reel.buffered_bytes()
    spec narrowed = reel.widest_sample()
    spec was_fast = (old self).fast_space_in(survivor, widest) > 0
    alone = @write_to(survivor, edit reel, spent)
    prove if was_fast and reel.space_needed() > 0 and not @is_full(survivor) {
      written + alone >= stated.write_interval
    } by {
      share_a_write(written, alone, widest, narrowed, spent)
    }

    written += alone
  }

  written
}

// The two parts of a fast card's write add up to 100 ms of sound.
proof fn share_a_write(together: Int, alone: Int, widest: Int, narrowed: Int, spent: Int) {
  require alone >= 0 and 0 <= narrowed <= widest and spent <= together * widest
  require stated.write_interval * widest - spent < (alone + 1) * narrowed

  claim together + alone >= stated.write_interval
}

fn Slots.write_to_both(edit self, edit reel: Reel) -> Int {
  spec widest = (old reel).widest_sample()
  claim reel.has_written(result, old reel)
  claim @has_taken(:a, (old reel).space_needed() - reel.space_needed(), old self)
    and @has_taken(:b, (old reel).space_needed() - reel.space_needed(), old self)
  claim (old reel).space_needed() - reel.space_needed() <= result * widest
  claim if (old self).fast_space_in(:a, widest) > 0 and (old self).fast_space_in(:b, widest) > 0 {
    reel.space_needed() == 0 or @is_full(:a) or @is_full(:b) or result >= stated.write_interval
  }

  // Each card remembers every take whose sound it got.
  claim every number: Int {
    if reel.listed(number)?.settled != (old reel).listed(number)?.settled {
      @a is some(a) and a.uncopied_take >= number and @b is some(b) and b.uncopied_take >= number
    }
  }

  (some(card), some(mirror)) = (@a, @b) else panic("both slots have a card")
  var cards = Destination { card, mirror }
  written = reel.write_to(edit cards, min(card.bytes_per_write(), mirror.bytes_per_write()))
  @a = cards.card
  @b = cards.mirror
  written
}

// Writes to one card, with the speed that it has left after `spent` bytes of this write.
fn Slots.write_to(edit self, slot: Slot, edit reel: Reel, spent: Bytes = 0) -> Int {
  spec widest = (old reel).widest_sample()
  claim reel.has_written(result, old reel)
  claim @has_taken(slot, (old reel).space_needed() - reel.space_needed(), old self)
  claim @card_in(slot.other()) == (old self).card_in(slot.other()) and @current == slot
  claim reel.space_needed() == 0
    or @is_full(slot)
    or (@card_in(slot) is some(card) and card.bytes_per_write() - spent < (result + 1) * widest)

  claim if (old self).fast_space_in(slot, widest) > 0 and spent == 0 {
    reel.space_needed() == 0 or @is_full(slot) or result >= stated.write_interval
  }

  // The card that's left in the slot remembers every take whose sound it got.
  claim every number: Int {
    if reel.listed(number)?.settled != (old reel).listed(number)?.settled {
      @card_in(slot) is some(card) and card.uncopied_take >= number
    }
  }

  card = @card_in(slot) else panic("the target slot has a card")
  var cards = Destination { card }
  written = reel.write_to(edit cards, card.bytes_per_write() - spent)
  @put(slot, cards.card)
  @current = slot
  written
}

// ## Erasing

// This names the card and not its slot, so that another client's swap can't redirect it.
pub fn Slots.erase(edit self, number: Int, reel: Reel) {
  // A card being written is never touched, and neither is any card but the one that was named.
  claim every slot: Slot {
    if (old self).is_being_written(slot, reel) { @card_in(slot) == (old self).card_in(slot) }
  }

  claim every slot: Slot {
    @card_in(slot)?.number == number or @card_in(slot) == (old self).card_in(slot)
  }

  claim identical(@ejected, old @ejected)

  // Any other working card in a slot can be erased, unless an unfinished take protects it.
  claim succeeds
    == ((old self).slot_of(number) is some(slot)
      and not (old self).is_being_written(slot, reel)
      and (old self).card_in(slot) is some(was)
      and not was.has_failed
      and reel.is_done_through(was.uncopied_take))
  claim if succeeds { @card(number)?.used == 0 }

  var card = @card(number) else fail Refusal.no_such_card
  slot = @slot_of(number) else fail Refusal.card_not_inserted
  if @is_being_written(slot, reel) { fail Refusal.card_being_written }
  if card.has_failed { fail Refusal.card_failed }
  if not reel.is_done_through(card.uncopied_take) { fail Refusal.take_not_done }
  card.erase()
  @put(slot, card)
}

// ## What's left

// Its card has been neither erased nor destroyed since.
spec fn Slots.holds(self, volume: Volume) -> Bool {
  @card(volume.card) is some(card) and card.volume() == volume and not card.is_destroyed
}

// Its card was destroyed while it still held this.
spec fn Slots.was_destroyed(self, volume: Volume) -> Bool {
  @card(volume.card) is some(card) and card.volume() == volume and card.is_destroyed
}

pub fn Slots.fate_of(self, volume: Volume) -> Fate {
  card = @card(volume.card) else panic("a card is never forgotten")
  card.fate_of(volume)
}

// What a listing says of a piece that was written: its fate, and the cards that it names.
pub data Standing { fate: Fate, named: Copies }

// A saved piece names the copies that are left. Any other names all that there were.
pub fn Slots.standing_of(self, copies: Copies) -> Standing {
  // It's listed as saved on exactly the cards that still hold it.
  claim every volume: Volume {
    (result.fate is :saved and result.named.has(volume)) == (copies.has(volume) and @holds(volume))
  }

  claim if result.fate is not :saved {
    result.named == copies
      and (result.fate is :destroyed)
        == (@was_destroyed(copies.first) or (copies.second is some(last) and @was_destroyed(last)))
  }

  first = @fate_of(copies.first)
  other = copies.second else return Standing { fate: first, named: copies }
  match (first, @fate_of(other)) {
    (:saved, :saved) => Standing { fate: :saved, named: copies }
    (:saved, _) => Standing { fate: :saved, named: Copies { first: copies.first } }
    (_, :saved) => Standing { fate: :saved, named: Copies { first: other } }
    (:erased, :erased) => Standing { fate: :erased, named: copies }
    (:destroyed, _) | (_, :destroyed) => Standing { fate: :destroyed, named: copies }
  }
}

test "a piece stands by its better copy, and a destroyed one outweighs an erased one" {
  (first, second, fate, named) = each(
    (Fate.saved, Fate.saved, Fate.saved, "1,2"),
    (Fate.saved, Fate.erased, Fate.saved, "1"),
    (Fate.saved, Fate.destroyed, Fate.saved, "1"),
    (Fate.erased, Fate.saved, Fate.saved, "2"),
    (Fate.erased, Fate.erased, Fate.erased, "1,2"),
    (Fate.erased, Fate.destroyed, Fate.destroyed, "1,2"),
    (Fate.destroyed, Fate.saved, Fate.saved, "2"),
    (Fate.destroyed, Fate.erased, Fate.destroyed, "1,2"),
    (Fate.destroyed, Fate.destroyed, Fate.destroyed, "1,2"),
  )
  var slots = Slots()
  for (slot, befalls) in [(Slot.b, first), (Slot.a, second)] {
    number = slots.insert_new(slot, 100)
    if befalls is :erased { slots.erase(number, Reel()) }
    if befalls is not :saved { slots.destroy(number) }
  }

  standing = slots.standing_of(Destination { card: Card(2, 100), mirror: Card(1, 100) }.copies())
  expect standing.fate == fate and standing.named.text() == named
}

test "there's a quota of cards" {
  var slots = Slots()
  for number in 1..=max_cards {
    expect slots.insert_new(:a, 1) == number and slots.eject(:a) == number
  }

  expect slots.insert_new(:a, 1) fails :too_many_cards
  slots.reinsert(:a, 1)
}
