// The recorder, and the rules of the crew's commands. Its parts have what it does between them.
part recorder/time, recorder/writing

import shared_state { Visitor }
import ./card
import ./reel { Reel }
import ./refusal { Refusal }
import ./samples { Sample }
import ./slots { Recipients, Slot, Slots }
import ./stated
import ./takes { Loss, Note }
import ./timecode { Generator, Timecode }
import ./tracks { Tracks, track_count }

pub type PrerecordSeconds = Int where 0 <= it <= 30

pub type Recorder {
  pub readonly now: Sample = 0,  // The next sample that the microphones will deliver.
  pub readonly tracks: Tracks = Tracks.empty(),

  // When each track was last armed. Track 1 is at index 0.
  armed_at: [Sample; track_count] = [0; track_count],

  pub readonly prerecord_seconds: PrerecordSeconds = 5,
  pub readonly generator: Generator = Generator.at_power_on(),
  pub slots: Slots = Slots(),
  pub readonly reel: Reel = Reel(),
  is_catching_up: Bool = false,  // A mirror that's too slow is sitting out.
}
  // No sample is dropped on the way to the buffer.
  claim if @reel.rolling is some(recording) {
    recording.end == @now and recording.tracks == @tracks
  }
  claim @reel.last_stop <= @now

  // A card never sits out because of a take that's done.
  claim if @is_catching_up { @reel.samples_waiting() > 0 }

  claim every method { @reel.keeps_takes(old @reel) }

  // A take rolls until it's stopped, whatever befalls the cards, unless it has too many pieces.
  claim every method except [stop] { @reel.rolls_on(old @reel) }

  // `armed_at` is exactly the last moment at which each track went from disarmed to armed.
  claim every track in 1..=stated.track_count { @armed_at[track - 1] <= @now }
  claim every method {
    every track in 1..=stated.track_count {
      @armed_at[track - 1]
        == if @tracks.has(track) and not (old @tracks).has(track) {
          old @now
        } else {
          (old @armed_at)[track - 1]
        }
    }
  }

  // A setting only changes when the crew changes it.
  claim every method except [arm] { @tracks == old @tracks }
  claim every method except [set_prerecord] { @prerecord_seconds == old @prerecord_seconds }

pub fn Recorder.new() -> Recorder { Recorder {} }

pub fn Recorder.visit_tables(edit self, edit visitor: Visitor) { @reel.visit_tables(edit visitor) }

// ## Settings

fn Recorder.check_not_rolling(self) {
  if @reel.rolling is not none { fail Refusal.rolling }
}

// Arms exactly these tracks. One that's newly armed has heard nothing yet.
pub fn Recorder.arm(edit self, tracks: Tracks) {
  claim succeeds == (@reel.rolling is none)
  claim if succeeds { @tracks == tracks }

  @check_not_rolling()
  for track in 1..=track_count {
    if tracks.has(track) and not @tracks.has(track) { @armed_at[track - 1] = @now }
  }

  @tracks = tracks
}

// This applies from the next take on.
pub fn Recorder.set_prerecord(edit self, seconds: PrerecordSeconds) {
  claim @prerecord_seconds == seconds

  @prerecord_seconds = seconds
}

pub fn Recorder.set_clock(edit self, timecode: Timecode) {
  @check_not_rolling()
  @generator = Generator { set_at: @now, set_to: timecode }
}

pub fn Recorder.set_mirroring(edit self, is_on: Bool) {
  claim succeeds == not @reel.is_busy()
  claim if succeeds { @slots.is_mirroring == is_on }

  @check_not_rolling()
  if @reel.is_busy() { fail Refusal.draining }
  @slots.set_mirroring(is_on)
}

// ## Takes

// Returns the new take's number.
pub fn Recorder.roll(edit self) -> Int {
  claim succeeds
    == (old @reel.rolling is none
      and @tracks.sample_size() > 0
      and @slots.target() is not none
      and (old @reel).exceeded_quota() is none)

  // Pressing the button takes nothing off the time that was shown.
  claim @remaining() >= (old self).remaining()

  claim if succeeds {
    @reel.rolling is some(recording)
      and recording.number == result
      and recording.rolled_at == old @now
  }

  // The take has just those samples of the prerecord that all of its own tracks heard, and that
  // come after the take before it.
  spec wanted = (old @now) - (old @prerecord_seconds) * stated.second
  claim if succeeds and @reel.rolling is some(recording) {
    every sample: Int {
      (sample >= recording.start)
        == (sample >= wanted
          and sample >= (@reel.listed(result - 1)?.end else 0)
          and @was_heard(sample))
    }
  }

  @check_not_rolling()
  if @tracks.sample_size() == 0 { fail Refusal.no_tracks }
  if @slots.target() is none { fail Refusal.no_card }
  if @reel.exceeded_quota() is some(refusal) { fail refusal }
  @reel.roll(@tracks, @generator, @prerecord_start(), @now)
}

// Every track that's armed now has been listening since this sample.
spec fn Recorder.was_heard(self, sample: Int) -> Bool {
  every track in 1..=stated.track_count { not @tracks.has(track) or @armed_at[track - 1] <= sample }
}

// Where a take would begin if it rolled now.
fn Recorder.prerecord_start(self) -> Sample {
  var start = max(@now - @prerecord_seconds * samples.per_second, @reel.last_stop)
  for track in 1..=track_count {
    if @tracks.has(track) { start = max(start, @armed_at[track - 1]) }
  }

  start
}

// Returns the mark's number within its take.
pub fn Recorder.mark(edit self, note: Note) -> Int { @reel.mark(note) }

// Returns the take's number. Its last samples may still be in the buffer.
pub fn Recorder.stop(edit self) -> Int {
  claim succeeds == (old @reel.rolling is not none) and @reel.rolling is none

  // The take ends at the button, and stays in the list.
  claim if succeeds {
    result == (old @reel).rolling?.number and @reel.listed(result)?.end == old @now
  }

  if @reel.rolling is none { fail Refusal.not_rolling }
  @reel.stop()
}

// ## Cards

pub fn Recorder.is_being_written(self, slot: Slot) -> Bool { @slots.is_being_written(slot, @reel) }

pub fn Recorder.erase(edit self, number: Int) {
  // A card being written is never touched, and neither is any card but the one that was named.
  claim every slot: Slot {
    if (old self).is_being_written(slot) or (old @slots).card_in(slot)?.number != number {
      @slots.card_in(slot) == (old @slots).card_in(slot)
    }
  }

  // Any other working card in a slot can be erased, unless an unfinished take protects it.
  // What it held then counts as erased.
  claim succeeds
    == ((old @slots).slot_of(number) is some(slot)
      and not (old self).is_being_written(slot)
      and (old @slots).card_in(slot) is some(inserted)
      and not inserted.has_failed
      and @reel.is_done_through(inserted.uncopied_take))
  claim if succeeds and (old @slots).card(number) is some(was) {
    @slots.card(number)?.used == 0 and @slots.fate_of(was.volume()) is :erased
  }

  // No take that it has had sound of, since it was last out, is rolling or has sound to write.
  claim if succeeds and (old @slots).card(number) is some(was) {
    every take_number in 1..=was.uncopied_take {
      @reel.rolling?.number != take_number and @reel.listed(take_number)?.buffered() == 0
    }
  }

  @slots.erase(number, @reel)
}

// ## Remaining time

// The space that will be left once the buffer has been written. It's negative if that won't fit.
pub spec fn Recorder.spare_space(self) -> Int { @slots.usable_space() - @reel.space_needed() }

// How many more samples of the armed tracks there's space for. Between takes it leaves space for a
// whole prerecord, so that it's the time from the button on.
pub fn Recorder.remaining(self) -> Int {
  // That much of the armed tracks fits on the cards, on top of the buffer and the prerecord.
  spec held_back = if @reel.rolling is none { @prerecord_seconds * stated.second } else { 0 }
  claim result >= 0
  claim result == 0 or (result + held_back) * @tracks.sample_size() <= @spare_space()

  // It's the most that fits, both during a take and between takes.
  claim if @tracks.sample_size() > 0 {
    (result + held_back + 1) * @tracks.sample_size() > @spare_space()
  } else {
    result == 0
  }

  @remaining_in(@slots.usable_space())
}

// The same, for the space that's on both cards.
pub fn Recorder.mirror_remaining(self) -> Int {
  spec held_back = if @reel.rolling is none { @prerecord_seconds * stated.second } else { 0 }
  spec spare = @slots.mirror_space() - @reel.space_needed()
  claim result >= 0
  claim result == 0 or (result + held_back) * @tracks.sample_size() <= spare
  claim if @tracks.sample_size() > 0 {
    (result + held_back + 1) * @tracks.sample_size() > spare
  } else {
    result == 0
  }

  @remaining_in(@slots.mirror_space())
}

fn Recorder.remaining_in(self, space: Int) -> Int {
  sample_size = @tracks.sample_size()
  if sample_size == 0 { return 0 }
  prerecord = if @reel.rolling is none { @prerecord_seconds * samples.per_second } else { 0 }
  max((space - @reel.buffered_bytes()) / sample_size - prerecord, 0)
}
