// These tests call the recorder directly. This file has the helpers, and the tests of its commands.
// Changes of card are in recorder/time.tests, and stalls and mirrors in recorder/writing.tests.
import ./card { Bytes, Volume }
import ./takes { Piece, Place, Take, on_both, on_card }

const second = stated.second
const mono_second = 3 * second  // in bytes

// ## Setting up

fn Recorder.arm_tracks(edit self, word: Str) { @arm(tracks.parse(word) else panic("bad tracks")) }

fn Recorder.wait(edit self, duration: Duration) {
  @advance_to(@now + samples.in_duration(duration))
}

// One track is armed, and cards of these sizes are in slots A and B.
fn mono_recorder(capacities: [Bytes]) -> Recorder {
  var recorder = Recorder()
  recorder.arm_tracks("1")
  for index, capacity in capacities { _ = recorder.slots.insert_new(Slot.all[index], capacity) }
  recorder
}

// One track is armed, and cards of these sizes and speeds are mirrored in slots A and B.
fn mirrored_recorder(capacities: [Bytes], speeds: [Bytes]) -> Recorder {
  var recorder = mono_recorder(capacities)
  recorder.set_mirroring(true)
  for index, speed in speeds { recorder.slots.set_speed(Slot.all[index], speed) }
  recorder
}

// A mirrored take has just been rolled from idle, at 60 seconds.
fn long_prerecord(seconds: PrerecordSeconds, capacities: [Bytes], speeds: [Bytes]) -> Recorder {
  var recorder = mirrored_recorder(capacities, speeds)
  recorder.set_prerecord(seconds)
  recorder.wait(1m)
  _ = recorder.roll()
  recorder
}

// The cards stall until the rolling take has left 30 seconds in the buffer, and then another take
// rolls with this prerecord.
fn Recorder.stretch_buffer(edit self, prerecord: PrerecordSeconds) {
  for slot in Slot.all { @attempt(:set_speed(slot, :stalled)) }
  @set_prerecord(prerecord)
  @wait(30s)
  _ = @stop()
  @wait(30s)
  _ = @roll()
}

// ## Reading takes

// A piece between two whole seconds.
fn piece(from: Int, to: Int, place: Place) -> Piece {
  Piece { from: from * second, to: to * second, place }
}

fn Recorder.pieces(self, number: Int) -> List<Piece> {
  @reel.get(number)?.pieces() else panic("no such take")
}

fn Recorder.all_takes(self) -> List<Take> {
  List.filled_by(@reel.count(), index => @reel.get(index + 1) else panic("a take is missing"))
}

// How many of a take's samples are in such a place.
fn count_samples(recording: Take, matches: fn(Place) -> Bool) -> Int {
  recording.pieces().sum(piece => if matches(piece.place) { piece.to - piece.from } else { 0 })
}

// Every copy that was made, whatever has become of it.
fn volumes_of(place: Place) -> List<Volume> {
  :on_cards(copies) = place else return []
  if copies.second is some(other) { [copies.first, other] } else { [copies.first] }
}

fn Recorder.lost(self) -> Int {
  @all_takes().sum(recording => count_samples(recording, place => place is :lost(_)))
}

// How many of a take's samples are listed on a card, whether or not they've been erased since.
fn Recorder.written_to(self, card_number: Int, take_number: Int) -> Int {
  recording = @reel.get(take_number) else return 0
  count_samples(recording, place => volumes_of(place).any(volume => volume.card == card_number))
}

fn Recorder.is_done(self, number: Int) -> Bool {
  @reel.rolling?.number != number and @reel.get(number)?.buffered() == 0
}

// ## Generated shoots
// A test that's given steps checks a rule from the crew's side, after any commands and faults.

table Arming | word: Str {
  mono       | "1"
  stereo     | "1,2"
  five       | "2,3,4,5,6"
  eight      | "1,2,3,4,5,6,7,8"
}

table Capacity | bytes: Bytes {
  crumb        | 30
  tiny         | 100_001
  small        | 3_000_007
  large        | 90_000_000
}

table Speed | bytes: Bytes {
  stalled   | 0
  crawling  | 50_000
  stereo    | 288_000
  fast      | 20_000_000
}

table Pause | count: Int {
  sample    | 1
  short     | 7_001
  medium    | 400_000
  long      | 1_200_000
  longest   | 3_000_000
}

type Step =
  | arm(Arming)
  | prerecord(PrerecordSeconds)
  | mirror(Bool)
  | roll
  | stop
  | wait(Pause)
  | swap(Slot, Capacity)
  | eject(Slot)
  | reinsert_first(Slot)
  | erase(Slot)
  | break_card(Slot)
  | destroy(Slot)
  | set_speed(Slot, Speed)

fn Step.slot(self) -> Slot? {
  match self {
    :swap(slot, _) | :set_speed(slot, _) | :destroy(slot) => slot
    :eject(slot) | :reinsert_first(slot) | :erase(slot) | :break_card(slot) => slot
    :arm(_) | :prerecord(_) | :mirror(_) | :roll | :stop | :wait(_) => none
  }
}

// A step that's refused is as much a part of a shoot as one that isn't.
fn Recorder.attempt(edit self, step: Step) {
  @apply(step) catch _ {}
}

fn Recorder.apply(edit self, step: Step) {
  match step {
    :arm(arming) => @arm_tracks(arming.word)
    :prerecord(seconds) => @set_prerecord(seconds)
    :mirror(is_on) => @set_mirroring(is_on)
    :roll => _ = @roll()
    :stop => _ = @stop()
    :wait(pause) => @advance_to(@now + pause.count)
    :swap(slot, capacity) => {
      if @slots.card_in(slot) is not none { _ = @slots.eject(slot) }
      _ = @slots.insert_new(slot, capacity.bytes)
    }
    :eject(slot) => _ = @slots.eject(slot)
    :reinsert_first(slot) => @slots.reinsert(slot, 1)
    :erase(slot) => if @card_number(slot) is some(number) { @erase(number) }
    :break_card(slot) => @slots.break_card(slot)
    :destroy(slot) => if @card_number(slot) is some(number) { @slots.destroy(number) }
    :set_speed(slot, speed) => @slots.set_speed(slot, speed.bytes)
  }
}

fn Recorder.card_number(self, slot: Slot) -> Int? { @slots.card_in(slot)?.number }

// Generated steps seldom get a take going by themselves, so a shoot starts in the middle of one.
// Each shoot is tried with mirroring off and on.
fn rolling_recorder(capacities: [Bytes], speed: Speed) -> Recorder {
  var recorder = mono_recorder(capacities)
  recorder.arm_tracks("1,2")
  recorder.set_mirroring(each(false, true))
  recorder.slots.set_speed(:a, speed.bytes)
  _ = recorder.roll()
  recorder
}

// ## Prerecord

test "the prerecord goes back as far as it can without repeating the last take" {
  var recorder = mono_recorder([60 * mono_second])
  for pause in [20s, 2s, 9s] {
    recorder.wait(pause)
    _ = recorder.roll()
    recorder.wait(1s)
    _ = recorder.stop()
  }

  expect recorder.pieces(1) == [piece(15, 21, on_card(1))]
  expect recorder.pieces(2) == [piece(21, 24, on_card(1))]
  expect recorder.pieces(3) == [piece(28, 34, on_card(1))]
}

test "arming a track restarts the prerecord, and disarming one doesn't" {
  var recorder = mono_recorder([60 * mono_second])
  for tracks in ["1,2,3", "1,2", "1,2"] {
    recorder.wait(1s)
    recorder.arm_tracks(tracks)
  }

  _ = recorder.roll()
  expect recorder.pieces(1) == [piece(1, 3, :in_buffer)]
}

test "a track that's armed by mistake and disarmed again doesn't shorten the prerecord" {
  var recorder = mono_recorder([60 * mono_second])
  recorder.wait(1m)
  for tracks in ["1,2", "1"] { recorder.arm_tracks(tracks) }
  _ = recorder.roll()
  expect recorder.pieces(1) == [piece(55, 60, :in_buffer)]
}

// ## Erasing

// The cards that a listing gives for a piece if it's saved, lowest number first.
fn Recorder.saved_on(self, place: Place) -> List<Int> {
  :on_cards(copies) = place else return []
  standing = @slots.standing_of(copies)
  if standing.fate is not :saved { return [] }
  volumes_of(:on_cards(standing.named)).map(volume => Int(volume.card))
}

test "a card that's filling up can't be erased" (speed: Speed, steps: List<Step>) {
  var recorder = rolling_recorder([9_000_001, 5_000_000], speed)
  for step in steps {
    recorder.attempt(step)
    earlier = recorder
    recorder.wait(100ms)
    if not recorder.reel.is_busy() { continue }
    for slot in Slot.all {
      inserted = recorder.slots.card_in(slot) else continue
      if inserted.used != earlier.slots.card_in(slot)?.used
          and inserted.free() >= stated.widest_sample {
        expect recorder.erase(inserted.number) fails :card_being_written
      }
    }
  }
}

// This goes by the listings, and not by what a card remembers.
test "a card is protected by just the unfinished sound that hasn't been out of the recorder" (
  speed: Speed,
  steps: List<Step>,
) {
  var recorder = rolling_recorder([1_000_001, 5_000_000], speed)
  var copied = Map<(Int, Int), Int>()  // What each card had of each take when it was last out.
  for step in [Step.wait(:medium)] + steps {
    recorder.attempt(step)
    take_numbers = recorder.all_takes().map(recording => recording.number)
    for number in 1..=recorder.slots.card_count {
      slot = recorder.slots.slot_of(number) else {
        for each in take_numbers { copied[(number, each)] = recorder.written_to(number, each) }
        continue
      }

      if recorder.is_being_written(slot) { continue }
      if recorder.slots.card(number)?.has_failed == true { continue }
      is_protected = take_numbers.any(
        each => not recorder.is_done(each)
          and recorder.written_to(number, each) > (copied.get((number, each)) else 0)
      )

      var trial = copy recorder
      if is_protected {
        expect trial.erase(number) fails :take_not_done
      } else {
        trial.erase(number)
      }
    }
  }
}

// This goes by what befell each card, and not by what the card remembers.
test "sound is saved on the cards that took it, until each is erased or destroyed" (
  speed: Speed,
  steps: List<Step>,
) {
  var recorder = rolling_recorder([9_000_001, 5_000_000], speed)
  var wiped_until = Map<Int, Int>()  // For each card, the oldest sample that it could still hold.
  for step in [Step.wait(:medium)] + steps {
    recorder.apply(step) catch _ { continue }
    if step is :erase(slot) | :destroy(slot) and recorder.card_number(slot) is some(number) {
      wiped_until[number] = recorder.reel.oldest_buffered() else recorder.reel.last_stop
    }

    for each in recorder.all_takes().flat_map(recording => recording.pieces()) {
      written_to = volumes_of(each.place).map(volume => Int(volume.card))
      expect recorder.saved_on(each.place)
        == written_to.filter(number => each.from >= (wiped_until.get(number) else 0))
    }
  }
}

// ## Remaining time

test "the remaining time allows for the prerecord, and for a wider take that's still buffered" {
  var recorder = mono_recorder([100 * mono_second + 23])
  recorder.slots.set_speed(:a, 0)
  recorder.arm_tracks("1,2,3,4")
  expect recorder.remaining() == 20 * second
  _ = recorder.roll()
  recorder.wait(10s)
  expect recorder.remaining() == 15 * second
  _ = recorder.stop()
  recorder.arm_tracks("1")
  expect recorder.remaining() == 55 * second
}

test "a take as long as the remaining time fits on the cards" (
  first: u32,
  second_card: u32,
  tracks: Tracks,
) {
  var recorder = mono_recorder([first % 10_000_000, second_card % 10_000_000])
  recorder.arm(tracks)
  recorder.wait(1m)
  promised = recorder.remaining()
  if promised == 0 { return }

  _ = recorder.roll()
  recorder.advance_to(recorder.now + promised)
  _ = recorder.stop()
  recorder.wait(1s)
  expect recorder.pieces(1).all(each => each.place is :on_cards(_))
}

test "the remaining time can be recorded after any shoot" (speed: Speed, steps: List<Step>) {
  var recorder = rolling_recorder([40_000_001, 5_000_000], speed)
  for step in steps { recorder.attempt(step) }

  // The promise is about space, so the cards have to be fast.
  for slot in Slot.all {
    if recorder.slots.card_in(slot) is not none { recorder.slots.set_speed(slot, 1_000_000_000) }
  }

  recorder.wait(100ms)
  promised = recorder.remaining()
  if promised == 0 { return }

  lost = recorder.lost()
  recorder.attempt(:roll)
  recorder.advance_to(recorder.now + promised)
  _ = recorder.stop()
  recorder.wait(1m)
  expect recorder.lost() == lost and recorder.reel.buffered() == 0
}

// ## Quotas

test "only so many takes can wait in the buffer" {
  var recorder = mono_recorder([60 * mono_second])
  recorder.slots.set_speed(:a, 0)
  for _ in 0..100 {
    _ = recorder.roll()
    recorder.wait(10ms)
    _ = recorder.stop()
  }

  expect recorder.roll() fails :too_many_draining
  recorder.slots.set_speed(:a, 10 * mono_second)
  recorder.wait(100ms)
  expect recorder.roll() == 101
}

test "a full log refuses takes and marks, but the take that's rolling carries on" {
  var recorder = mono_recorder([60 * mono_second])
  for _ in 0..199 {
    _ = recorder.roll()
    for _ in 0..999 { _ = recorder.mark("") }
    _ = recorder.stop()
  }

  _ = recorder.roll()
  recorder.wait(1s)
  for _ in 0..998 { _ = recorder.mark("") }
  expect recorder.mark("") fails :log_full
  recorder.wait(1s)
  expect recorder.stop() == 200 and recorder.pieces(200) == [piece(0, 2, on_card(1))]
  expect recorder.roll() fails :log_full
}

test "a take stops by itself at 50,000 pieces" {
  var recorder = mono_recorder([1_000_000 * mono_second])
  recorder.slots.set_speed(:a, mono_second / 10)
  _ = recorder.roll()
  recorder.wait(48h)
  expect not recorder.reel.is_busy() and recorder.pieces(1).size == 50_001
}
