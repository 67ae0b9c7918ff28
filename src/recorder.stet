// The recorder and its rules.
import shared_state { Visitor }
import ./card
import ./reel { Reel }
import ./refusal { Refusal }
import ./samples { Sample }
import ./slots { Slot, Slots }
import ./stated
import ./takes { Note, Take }
import ./timecode { Generator, Timecode }
import ./tracks { Tracks, track_count }

// The buffer is written out at fixed positions, so what happens to a take doesn't depend on how
// often anyone looks at the recorder.
const write_interval = samples.per_second / card.writes_per_second

// A write that falls short loses sound while the buffer holds more than this on each track.
// A prerecord can stretch the buffer to twice as much.
const overflow_threshold = 30 * samples.per_second

// Once sound has waited this long for a slow card, a faster one in the other slot takes over.
// With mirroring on, it's then written alone until it has emptied the buffer, or both cards are
// fast enough.
const patience = 20 * samples.per_second

// When a slow card lets the buffer overflow, this much more is given up. Otherwise every later
// write would overflow too, and the take would be shredded into useless slivers. That can't happen
// if the card writes nothing, or no more sound is coming.
const slow_card_relief = 5 * samples.per_second

pub type PrerecordSeconds = Int where 0 <= it <= 30

pub type Recorder {
  pub readonly now: Sample = 0,  // The next sample that the microphones will deliver.
  pub readonly tracks: Tracks = Tracks.empty(),

  // When each track was last armed. Track 1 is at index 0.
  armed_at: [Sample; track_count] = [0; track_count],

  pub readonly prerecord_seconds: PrerecordSeconds = 5,
  pub readonly generator: Generator = Generator.at_power_on(),
  pub slots: Slots = Slots(),
  pub readonly reel: Reel = Reel(),
  is_catching_up: Bool = false,  // A mirror that's too slow is sitting out.
}
  // No sample is dropped on the way to the buffer.
  claim if @reel.rolling is some(recording) {
    recording.end == @now and recording.tracks == @tracks
  }
  claim @reel.last_stop <= @now

  // A card never sits out because of a take that's done.
  claim if @is_catching_up { @reel.samples_waiting() > 0 }

  claim every method { @reel.keeps_takes(old @reel) }

  // A take rolls until it's stopped, whatever befalls the cards, unless it has too many pieces.
  claim every method except [stop] { @reel.rolls_on(old @reel) }

  // `armed_at` is exactly the last moment at which each track went from disarmed to armed.
  claim every track in 1..=stated.track_count { @armed_at[track - 1] <= @now }
  claim every method {
    every track in 1..=stated.track_count {
      @armed_at[track - 1]
        == if @tracks.has(track) and not (old @tracks).has(track) {
          old @now
        } else {
          (old @armed_at)[track - 1]
        }
    }
  }

  // A setting only changes when the crew changes it.
  claim every method except [arm] { @tracks == old @tracks }
  claim every method except [set_prerecord] { @prerecord_seconds == old @prerecord_seconds }

pub fn Recorder.new() -> Recorder { Recorder {} }

pub fn Recorder.visit_tables(edit self, edit visitor: Visitor) { @reel.visit_tables(edit visitor) }

// ## Settings

fn Recorder.check_not_rolling(self) {
  if @reel.rolling is not none { fail Refusal.rolling }
}

// Arms exactly these tracks. One that's newly armed has heard nothing yet.
pub fn Recorder.arm(edit self, tracks: Tracks) {
  claim succeeds == (@reel.rolling is none)
  claim if succeeds { @tracks == tracks }

  @check_not_rolling()
  for track in 1..=track_count {
    if tracks.has(track) and not @tracks.has(track) { @armed_at[track - 1] = @now }
  }

  @tracks = tracks
}

// This applies from the next take on.
pub fn Recorder.set_prerecord(edit self, seconds: PrerecordSeconds) {
  claim @prerecord_seconds == seconds

  @prerecord_seconds = seconds
}

pub fn Recorder.set_clock(edit self, timecode: Timecode) {
  @check_not_rolling()
  @generator = Generator { set_at: @now, set_to: timecode }
}

pub fn Recorder.set_mirroring(edit self, is_on: Bool) {
  claim succeeds == not @reel.is_busy()
  claim if succeeds { @slots.is_mirroring == is_on }

  @check_not_rolling()
  if @reel.is_busy() { fail Refusal.draining }
  @slots.set_mirroring(is_on)
}

// ## Takes

// Returns the new take's number.
pub fn Recorder.roll(edit self) -> Int {
  claim succeeds
    == (old @reel.rolling is none
      and @tracks.sample_size() > 0
      and @slots.target() is not none
      and (old @reel).exceeded_quota() is none)

  // Pressing the button takes nothing off the time that was shown.
  claim @remaining() >= (old self).remaining()

  claim if succeeds {
    @reel.rolling is some(recording)
      and recording.number == result
      and recording.rolled_at == old @now
  }

  // The take has just those samples of the prerecord that all of its own tracks heard, and that
  // come after the take before it.
  spec wanted = (old @now) - (old @prerecord_seconds) * stated.second
  claim if succeeds and @reel.rolling is some(recording) {
    every sample: Int {
      (sample >= recording.start)
        == (sample >= wanted
          and sample >= (@reel.listed(result - 1)?.end else 0)
          and @was_heard(sample))
    }
  }

  @check_not_rolling()
  if @tracks.sample_size() == 0 { fail Refusal.no_tracks }
  if @slots.target() is none { fail Refusal.no_card }
  if @reel.exceeded_quota() is some(refusal) { fail refusal }
  @reel.roll(@tracks, @generator, @prerecord_start(), @now)
}

// Every track that's armed now has been listening since this sample.
spec fn Recorder.was_heard(self, sample: Int) -> Bool {
  every track in 1..=stated.track_count { not @tracks.has(track) or @armed_at[track - 1] <= sample }
}

// Where a take would begin if it rolled now.
fn Recorder.prerecord_start(self) -> Sample {
  var start = max(@now - @prerecord_seconds * samples.per_second, @reel.last_stop)
  for track in 1..=track_count {
    if @tracks.has(track) { start = max(start, @armed_at[track - 1]) }
  }

  start
}

// Returns the mark's number within its take.
pub fn Recorder.mark(edit self, note: Note) -> Int { @reel.mark(note) }

// Returns the take's number. Its last samples may still be in the buffer.
pub fn Recorder.stop(edit self) -> Int {
  claim succeeds == (old @reel.rolling is not none) and @reel.rolling is none

  // The take ends at the button, and stays in the list.
  claim if succeeds {
    result == (old @reel).rolling?.number and @reel.listed(result)?.end == old @now
  }

  if @reel.rolling is none { fail Refusal.not_rolling }
  @reel.stop()
}

// ## Cards

pub fn Recorder.is_being_written(self, slot: Slot) -> Bool { @slots.is_being_written(slot, @reel) }

pub fn Recorder.erase(edit self, number: Int) {
  // A card being written is never touched, and neither is any card but the one that was named.
  claim every slot: Slot {
    if (old self).is_being_written(slot) or (old @slots).card_in(slot)?.number != number {
      @slots.card_in(slot) == (old @slots).card_in(slot)
    }
  }

  // Any other working card in a slot can be erased, unless an unfinished take protects it.
  // What it held then counts as erased.
  claim succeeds
    == ((old @slots).slot_of(number) is some(slot)
      and not (old self).is_being_written(slot)
      and (old @slots).card_in(slot) is some(inserted)
      and not inserted.has_failed
      and @reel.is_done_through(inserted.uncopied_take))
  claim if succeeds and (old @slots).card(number) is some(was) {
    @slots.card(number)?.used == 0 and @slots.fate_of(was.volume()) is :erased
  }

  // No take that it has had sound of, since it was last out, is rolling or has sound to write.
  claim if succeeds and (old @slots).card(number) is some(was) {
    every take_number in 1..=was.uncopied_take {
      @reel.rolling?.number != take_number and @reel.listed(take_number)?.buffered() == 0
    }
  }

  @slots.erase(number, @reel)
}

// ## Remaining time

// The space that will be left once the buffer has been written. It's negative if that won't fit.
pub spec fn Recorder.spare_space(self) -> Int { @slots.usable_space() - @reel.space_needed() }

// How many more samples of the armed tracks there's space for. Between takes it leaves space for a
// whole prerecord, so that it's the time from the button on.
pub fn Recorder.remaining(self) -> Int {
  // That much of the armed tracks fits on the cards, on top of the buffer and the prerecord.
  spec held_back = if @reel.rolling is none { @prerecord_seconds * stated.second } else { 0 }
  claim result >= 0
  claim result == 0 or (result + held_back) * @tracks.sample_size() <= @spare_space()

  // It's the most that fits, both during a take and between takes.
  claim if @tracks.sample_size() > 0 {
    (result + held_back + 1) * @tracks.sample_size() > @spare_space()
  } else {
    result == 0
  }

  @remaining_in(@slots.usable_space())
}

// The same, for the space that's on both cards.
pub fn Recorder.mirror_remaining(self) -> Int {
  spec held_back = if @reel.rolling is none { @prerecord_seconds * stated.second } else { 0 }
  spec spare = @slots.mirror_space() - @reel.space_needed()
  claim result >= 0
  claim result == 0 or (result + held_back) * @tracks.sample_size() <= spare
  claim if @tracks.sample_size() > 0 {
    (result + held_back + 1) * @tracks.sample_size() > spare
  } else {
    result == 0
  }

  @remaining_in(@slots.mirror_space())
}

fn Recorder.remaining_in(self, space: Int) -> Int {
  sample_size = @tracks.sample_size()
  if sample_size == 0 { return 0 }
  prerecord = if @reel.rolling is none { @prerecord_seconds * samples.per_second } else { 0 }
  max((space - @reel.buffered_bytes()) / sample_size - prerecord, 0)
}

// ## Time

// What it means that the cards can keep up. Those that work, and are fast enough for every take in
// the buffer, have room for all that's in it and all that will arrive by then. With mirroring on,
// one of them has that room alone. It asks nothing of the other card, or of which is being written.
spec fn Recorder.can_keep_up_until(self, sample: Int) -> Bool {
  @spare_fast_space() >= @bytes_arriving_by(sample)
}

spec fn Recorder.bytes_arriving_by(self, sample: Int) -> Int {
  if @reel.rolling is none { 0 } else { (sample - @now) * @tracks.sample_size() }
}

spec fn Recorder.spare_fast_space(self) -> Int {
  @slots.fast_space(@reel.widest_sample()) - @reel.space_needed()
}

// The same, for one mirrored card by itself.
spec fn Recorder.spare_fast_mirror_space_in(self, slot: Slot) -> Int {
  @slots.fast_mirror_space_in(slot, @reel.widest_sample()) - @reel.space_needed()
}

pub fn Recorder.advance_to(edit self, to: Sample) {
  require to >= @now

  claim @now == to

  // Within the time that was shown, nothing is lost for want of space, and the rest still fits.
  spec is_promised =
    (old @reel).rolling is not none and old @now < to <= old @now + (old self).remaining()
  claim before Reel.lose(_, _, loss) { not (is_promised and loss is :no_card) }
  claim if is_promised { @spare_space() >= 0 }

  // That carries over from one call to the next, and on past STOP. The spare space only falls by
  // the sound that arrives, and while there is some, nothing is lost for want of space.
  spec arriving = (old self).bytes_arriving_by(to)
  spec fits = (old self).spare_space() >= arriving
  claim @spare_space() >= (old self).spare_space() - arriving
  claim before Reel.lose(_, _, loss) { not (fits and loss is :no_card) }

  // While the cards can keep up, no sound is lost for any reason.
  spec keeps_up = (old self).can_keep_up_until(to)
  claim before Take.lose(_, _, _) { not keeps_up }

  // A mirrored card that can keep up gets all the sound that leaves the buffer, whatever the other
  // card does. None is lost, and none is written to the other alone.
  claim before Take.lose(_, _, _) {
    every slot: Slot { (old self).spare_fast_mirror_space_in(slot) < arriving }
  }

  claim before Slots.write_to(_, recipients, waiting, _) {
    waiting.space_needed() == 0 or every slot: Slot {
      recipients.has(slot) or (old self).spare_fast_mirror_space_in(slot) < arriving
    }
  }

  // If no card takes anything, each write that was missed costs 100 ms of sound at most.
  claim if @slots.pooled_space() == (old @slots).pooled_space() {
    @reel.samples_gone_since(old @reel)
      <= stated.write_interval * (to / stated.write_interval - old @now / stated.write_interval)
  }

  while @reel.is_busy() {
    invariant @now <= to and @tracks == old @tracks
    invariant @reel.keeps_takes(old @reel) and @reel.rolls_on(old @reel)
    invariant @spare_space() - @bytes_arriving_by(to) >= (old self).spare_space() - arriving
    invariant if keeps_up { @can_keep_up_until(to) }
    invariant every slot: Slot {
      @spare_fast_mirror_space_in(slot) - @bytes_arriving_by(to)
        >= (old self).spare_fast_mirror_space_in(slot) - arriving
    }

    invariant @slots.pooled_space() <= (old @slots).pooled_space()
    invariant if @slots.pooled_space() == (old @slots).pooled_space() {
      @reel.samples_gone_since(old @reel)
        <= stated.write_interval * (@now / stated.write_interval - old @now / stated.write_interval)
    }

    next_write = (@now / write_interval + 1) * write_interval
    if next_write > to { break }
    @write_at(next_write)
  }

  @listen_until(to)
}

// Records up to the moment of a write, makes it, and stops a take that now has too many pieces.
fn Recorder.write_at(edit self, sample: Sample) {
  require sample >= @now

  spec arriving = (old self).bytes_arriving_by(sample)
  claim @now == sample and (old @reel.rolling is not none or @reel.rolling is none)
  claim @spare_space() >= (old self).spare_space() - arriving
  claim @spare_fast_space() >= (old self).spare_fast_space() - arriving
  claim before Reel.lose(_, _, loss) { loss is not :no_card or (old self).spare_space() < arriving }
  claim before Take.lose(_, _, _) { (old self).spare_fast_space() < arriving }
  claim @slots.pooled_space() <= (old @slots).pooled_space()
  claim if @slots.pooled_space() == (old @slots).pooled_space() {
    @reel.samples_gone_since(old @reel) <= stated.write_interval
  }

  claim every slot: Slot {
    @spare_fast_mirror_space_in(slot) >= (old self).spare_fast_mirror_space_in(slot) - arriving
  }

  claim before Slots.write_to(_, recipients, waiting, _) {
    waiting.space_needed() == 0 or every slot: Slot {
      recipients.has(slot) or (old self).spare_fast_mirror_space_in(slot) < arriving
    }
  }

  @listen_until(sample)
  prove @reel.samples_gone_since(old @reel) == 0
  @write_buffer()
  prove if @slots.pooled_space() == (old @slots).pooled_space() {
    @reel.samples_gone_since(old @reel) <= stated.write_interval
  }

  prove @now == sample and (old @reel.rolling is not none or @reel.rolling is none)
  if @reel.rolling is some(recording) and recording.is_too_fragmented() { _ = @reel.stop() }
}

fn Recorder.listen_until(edit self, to: Sample) {
  require to >= @now

  claim @spare_space() >= (old self).spare_space() - (old self).bytes_arriving_by(to)
  claim @spare_fast_space() == (old self).spare_fast_space() - (old self).bytes_arriving_by(to)
  claim @reel.samples_gone_since(old @reel) == 0
  claim every slot: Slot {
    @spare_fast_mirror_space_in(slot)
      == (old self).spare_fast_mirror_space_in(slot) - (old self).bytes_arriving_by(to)
  }

  @now = to
  @reel.record_until(to)
}

// Whether the next write has to go to the faster card, if there is one. A slower mirror then sits
// out. Speed is asked about last, since that goes through every take in the buffer, and a long wait
// makes nearly a million writes.
fn Recorder.needs_faster_card(self) -> Bool {
  (@is_catching_up or @has_run_out_of_patience() or @must_save_pieces())
    and not @slots.are_both_fast_enough_for(@reel)
}

fn Recorder.has_run_out_of_patience(self) -> Bool {
  @reel.oldest_buffered() is some(oldest) and @now - oldest > patience
}

// A slow mirror makes two pieces each time that it rejoins and drops out. Left to go on, it would
// stop a take that the other card can keep up with.
fn Recorder.must_save_pieces(self) -> Bool {
  @reel.rolling is some(recording) and recording.is_short_of_pieces() and @slots.mirrors_two_cards()
}

fn Recorder.write_buffer(edit self) {
  claim @spare_space() >= (old self).spare_space() and @reel.keeps_recording(old @reel)
  claim before Reel.lose(_, _, loss) { loss is not :no_card or (old self).spare_space() < 0 }
  claim @spare_fast_space() >= (old self).spare_fast_space()
  claim before Take.lose(_, _, _) { (old self).spare_fast_space() < 0 }

  claim every slot: Slot {
    @spare_fast_mirror_space_in(slot) >= (old self).spare_fast_mirror_space_in(slot)
  }

  // A mirrored card that's fast enough never sits out. The other only takes sound alone once that
  // card is full.
  claim if (old @slots).are_both_fast((old @reel).widest_sample()) { not @is_catching_up }
  claim before Slots.write_to(cards, recipients, waiting, _) {
    waiting.space_needed() == 0 or every slot: Slot {
      recipients.has(slot)
        or (cards.fast_mirror_space_in(slot, (old @reel).widest_sample()) == 0
          and (old self).spare_fast_mirror_space_in(slot) < 0)
    }
  }

  // It only gives up what's beyond 30 seconds, or what the write fell short by if that's less.
  // 5 more seconds go if it saved sound while a take rolls.
  claim before Reel.lose(losing, count, loss) {
    saved = (old @reel).samples_waiting() - losing.samples_waiting()
    due = min(losing.samples_waiting() - stated.full_buffer, stated.write_interval - saved)
    may_shred = saved > 0 and losing.rolling is not none and loss is :slow_card
    due > 0 and count == due + (if may_shred { stated.extra_loss } else { 0 })
  }

  // A buffer that's over 30 seconds always makes room for the next 100 ms.
  claim @reel.samples_waiting()
    <= max((old @reel).samples_waiting() - stated.write_interval, stated.full_buffer)

  // If no card took anything, or no take is rolling, a loss leaves a full buffer behind.
  claim if Reel.lose called
      and (@reel.rolling is none or @slots.pooled_space() == (old @slots).pooled_space()) {
    @reel.samples_waiting() >= stated.full_buffer
  }

  // A write that no card took anything from costs no more than 100 ms of sound.
  claim @slots.pooled_space() <= (old @slots).pooled_space()
  claim if @slots.pooled_space() == (old @slots).pooled_space() {
    @reel.samples_gone_since(old @reel) <= stated.write_interval
  }

  // A card that has just taken sound counts as being written, until it's full or there's no more.
  claim every slot: Slot {
    if @slots.card_in(slot) is some(inserted) and (old @slots).card_in(slot) != inserted {
      @is_being_written(slot) or inserted.free() < stated.widest_sample or not @reel.is_busy()
    }
  }

  only_faster = @needs_faster_card()
  if only_faster { @slots.prefer_faster() }

  // Patience runs out before the buffer does, so by then it's the turn of a card that keeps up.
  prove if @reel.samples_waiting() > overflow_threshold and @spare_fast_space() >= 0 {
    (only_faster and @slots.is_target_fast(@reel.widest_sample()))
      or (not only_faster and @slots.are_both_fast(@reel.widest_sample()))
  }

  prove @spare_fast_space() == (old self).spare_fast_space()
  written = @slots.write_from(edit @reel, only_faster)
  buffered = @reel.buffered()
  @is_catching_up = @slots.is_mirroring and only_faster and buffered > 0
  prove @spare_fast_space() >= (old self).spare_fast_space()

  // A prerecord can take the buffer past the threshold at a stroke. That's no fault of the cards,
  // so a write costs no more than it fell short by.
  overflow = min(buffered - overflow_threshold, write_interval - written)
  if overflow <= 0 { return }
  prove @reel.space_needed() > 0
  prove if (old self).spare_fast_space() >= 0 { @slots.target() is not none }
  prove if (old self).spare_fast_space() >= 0 { written >= write_interval }
  if @slots.target() is none {
    @reel.lose(overflow, :no_card)
  } else {
    relief = if @reel.rolling is not none and written > 0 { slow_card_relief } else { 0 }
    @reel.lose(overflow + relief, :slow_card)
  }
}
