import ./card { Bytes, Volume }
import ./takes { Piece, Place, Take, on_both, on_card }

const second = stated.second
const mono_second = 3 * second  // in bytes

fn Recorder.arm_tracks(edit self, word: Str) { @arm(tracks.parse(word) else panic("bad tracks")) }

fn Recorder.wait(edit self, duration: Duration) {
  @advance_to(@now + samples.in_duration(duration))
}

fn Recorder.pieces(self, number: Int) -> List<Piece> {
  @reel.get(number)?.pieces() else panic("no such take")
}

// One track is armed, and cards of these sizes are in slots A and B.
fn mono_recorder(capacities: [Bytes]) -> Recorder {
  var recorder = Recorder()
  recorder.arm_tracks("1")
  for index, capacity in capacities { _ = recorder.slots.insert_new(Slot.all[index], capacity) }
  recorder
}

// A piece between two whole seconds.
fn piece(from: Int, to: Int, place: Place) -> Piece {
  Piece { from: from * second, to: to * second, place }
}

test "a take continues on the second card at the sample where the first one fills" {
  var recorder = mono_recorder([3 * 100_001 + 2, 60 * mono_second])
  _ = recorder.roll()
  recorder.wait(10s)
  expect recorder.pieces(1) == [
    Piece { from: 0, to: 100_001, place: on_card(1) },
    Piece { from: 100_001, to: 10 * second, place: on_card(2) },
  ]
}

test "a take stays on the second card until it fills, though the first was replaced" {
  var recorder = mono_recorder([2 * mono_second, 5 * mono_second])
  _ = recorder.roll()
  recorder.wait(3s)
  _ = recorder.slots.eject(:a)
  _ = recorder.slots.insert_new(:a, 60 * mono_second)
  recorder.wait(7s)
  expect recorder.pieces(1)
    == [piece(0, 2, on_card(1)), piece(2, 7, on_card(2)), piece(7, 10, on_card(3))]
}

test "the buffer bridges a swap of the only card, even after the take has stopped" {
  var recorder = mono_recorder([60 * mono_second])
  _ = recorder.roll()
  recorder.wait(2s)
  _ = recorder.slots.eject(:a)
  recorder.wait(8s)
  _ = recorder.stop()
  recorder.wait(1h)
  expect recorder.pieces(1) == [piece(0, 2, on_card(1)), piece(2, 10, :in_buffer)]

  _ = recorder.slots.insert_new(:b, 60 * mono_second)
  recorder.wait(100ms)
  expect recorder.pieces(1) == [piece(0, 2, on_card(1)), piece(2, 10, on_card(2))]
  expect not recorder.reel.is_busy()
}

// ## Prerecord

test "the prerecord goes back as far as it can without repeating the last take" {
  var recorder = mono_recorder([60 * mono_second])
  for pause in [20s, 2s, 9s] {
    recorder.wait(pause)
    _ = recorder.roll()
    recorder.wait(1s)
    _ = recorder.stop()
  }

  expect recorder.pieces(1) == [piece(15, 21, on_card(1))]
  expect recorder.pieces(2) == [piece(21, 24, on_card(1))]
  expect recorder.pieces(3) == [piece(28, 34, on_card(1))]
}

test "arming a track restarts the prerecord, and disarming one doesn't" {
  var recorder = mono_recorder([60 * mono_second])
  for tracks in ["1,2,3", "1,2", "1,2"] {
    recorder.wait(1s)
    recorder.arm_tracks(tracks)
  }

  _ = recorder.roll()
  expect recorder.pieces(1) == [piece(1, 3, :in_buffer)]
}

test "a track that's armed by mistake and disarmed again doesn't shorten the prerecord" {
  var recorder = mono_recorder([60 * mono_second])
  recorder.wait(1m)
  for tracks in ["1,2", "1"] { recorder.arm_tracks(tracks) }
  _ = recorder.roll()
  expect recorder.pieces(1) == [piece(55, 60, :in_buffer)]
}

// ## A full buffer

test "nothing is lost until the buffer is over its 30 seconds" {
  var recorder = mono_recorder([mono_second])
  _ = recorder.roll()
  recorder.wait(31s)
  expect recorder.pieces(1) == [piece(0, 1, on_card(1)), piece(1, 31, :in_buffer)]
  recorder.wait(1s)
  expect recorder.pieces(1)
    == [piece(0, 1, on_card(1)), piece(1, 2, :lost(:no_card)), piece(2, 32, :in_buffer)]
}

test "takes share the buffer, and the oldest sound goes first" {
  var recorder = mono_recorder([mono_second])
  _ = recorder.roll()
  recorder.wait(10s)
  _ = recorder.stop()
  _ = recorder.slots.insert_new(:b, mono_second)
  _ = recorder.roll()
  recorder.slots.break_card(:b)
  recorder.wait(32s)
  expect recorder.pieces(1) == [piece(0, 1, on_card(1)), piece(1, 10, :lost(:no_card))]
  expect recorder.pieces(2) == [piece(10, 12, :lost(:no_card)), piece(12, 42, :in_buffer)]
}

test "a narrower take doesn't jump the queue with the bytes that a wider one can't use" {
  var recorder = mono_recorder([60 * mono_second])
  recorder.slots.set_speed(:a, 200)
  recorder.arm_tracks("1,2,3,4,5,6,7,8")
  _ = recorder.roll()
  recorder.wait(1s)
  _ = recorder.stop()
  recorder.arm_tracks("1")
  _ = recorder.roll()
  recorder.wait(1s)
  expect recorder.pieces(1) == [piece(0, 1, :in_buffer)]
  expect recorder.pieces(2) == [piece(1, 2, :in_buffer)]
}

test "a prerecord doesn't push out the last take while a fresh card is catching up" {
  var recorder = mono_recorder([8 * mono_second])
  recorder.arm_tracks("1,2,3,4,5,6,7,8")
  _ = recorder.roll()
  recorder.wait(30s)
  _ = recorder.stop()
  recorder.wait(1m)

  _ = recorder.slots.insert_new(:b, 1_000_000_000)
  recorder.slots.set_speed(:b, each(20_000_000, 8 * mono_second))
  _ = recorder.roll()
  expect recorder.reel.buffered() == 34 * second
  recorder.wait(10s)
  _ = recorder.stop()
  recorder.wait(1m)
  expect recorder.pieces(1) == [piece(0, 1, on_card(1)), piece(1, 30, on_card(2))]
  expect recorder.pieces(2) == [piece(85, 100, on_card(2))]
}

// ## Slow cards

test "a stalled card gives way to a faster one, whether or not the take has stopped" {
  var recorder = mono_recorder([600 * mono_second, 600 * mono_second])
  _ = recorder.roll()
  recorder.wait(1s)
  recorder.slots.set_speed(:a, 0)
  recorder.wait(9s)
  _ = recorder.stop()
  recorder.wait(11s)
  expect recorder.pieces(1) == [piece(0, 1, on_card(1)), piece(1, 10, :in_buffer)]
  recorder.wait(100ms)
  expect recorder.pieces(1) == [piece(0, 1, on_card(1)), piece(1, 10, on_card(2))]
}

test "a card keeps up at exactly the speed of the sound, and not a byte a second less" {
  (stalled, other) = each((Slot.a, Slot.b), (Slot.b, Slot.a))
  shortfall = each(0, 1)
  var recorder = mono_recorder([])
  _ = recorder.slots.insert_new(stalled, 1_000_000_000_000)
  _ = recorder.roll()
  recorder.wait(1s)
  recorder.slots.set_speed(stalled, 0)
  recorder.wait(30s)

  _ = recorder.slots.insert_new(other, 1_000_000_000_000)
  recorder.slots.set_speed(other, mono_second - shortfall)
  recorder.wait(1m)
  expect recorder.lost() == if shortfall == 0 { 0 } else { 5 * second + 1 }
}

test "keeping up with the armed tracks isn't enough while a wider take is buffered" {
  var recorder = mono_recorder([1_000_000_000, 1_000_000_000])
  recorder.slots.set_speed(:a, 0)
  recorder.slots.set_speed(:b, mono_second)
  recorder.arm_tracks("1,2,3,4")
  _ = recorder.roll()
  recorder.wait(20s)
  _ = recorder.stop()
  recorder.arm_tracks("1")
  _ = recorder.roll()
  recorder.wait(2m)
  expect recorder.pieces(1).any(each => each.place == :lost(:slow_card))

  // The last span that's given up runs on into the next take, and from then on the card keeps up.
  expect recorder.pieces(2).map(each => each.place) == [:lost(:slow_card), on_card(2), :in_buffer]
  expect recorder.pieces(2)[0].to < 25 * second
}

test "one prerecord after another doesn't stretch the buffer any further" {
  prerecord: PrerecordSeconds = each(10, 30)
  var recorder = mono_recorder([1_000_000_000])
  recorder.set_prerecord(prerecord)
  recorder.slots.set_speed(:a, 0)
  _ = recorder.roll()
  recorder.wait(30s)
  for _ in 0..3 {
    _ = recorder.stop()
    recorder.slots.set_speed(:a, 0)
    recorder.wait(1s * prerecord)
    recorder.slots.set_speed(:a, mono_second)
    _ = recorder.roll()
    recorder.wait(1s)
    expect 30 * second < recorder.reel.buffered() <= (30 + prerecord) * second
  }
}

test "a card at half speed loses a few long spans, and not many short ones" {
  var recorder = mono_recorder([600 * mono_second, 600 * mono_second])
  for slot in Slot.all { recorder.slots.set_speed(slot, mono_second / 2) }
  _ = recorder.roll()
  recorder.wait(75s)
  expect recorder.pieces(1) == [
    Piece { from: 0, to: 1_442_400, place: on_card(1) },
    Piece { from: 1_442_400, to: 1_684_800, place: :lost(:slow_card) },
    Piece { from: 1_684_800, to: 1_927_200, place: on_card(1) },
    Piece { from: 1_927_200, to: 2_169_600, place: :lost(:slow_card) },
    Piece { from: 2_169_600, to: 2_284_800, place: on_card(1) },
    Piece { from: 2_284_800, to: 75 * second, place: :in_buffer },
  ]
}

test "an overflow costs 5 more seconds once a card is fast enough to write a single sample" {
  (speed, lost) = each((0, 4_800), (29, 4_800), (30, 4_799 + 5 * second))
  var recorder = mono_recorder([60 * mono_second])
  recorder.slots.set_speed(:a, 0)
  _ = recorder.roll()
  recorder.wait(30s)
  recorder.slots.set_speed(:a, speed)
  recorder.wait(100ms)
  expect recorder.lost() == lost
}

test "a write that fills the only card doesn't cost 5 more seconds" {
  var recorder = mono_recorder([300])
  recorder.slots.set_speed(:a, 0)
  _ = recorder.roll()
  recorder.wait(30s)
  recorder.slots.set_speed(:a, mono_second)
  recorder.wait(100ms)
  expect recorder.pieces(1)[1] == Piece { from: 100, to: 4_800, place: :lost(:no_card) }
}

test "a write that fills the only card costs a stretched buffer just what it fell short by" {
  (room, lost) = each((4_799, 1), (4_800, 0), (4_801, 0))
  var recorder = mono_recorder([3 * room])
  _ = recorder.roll()
  recorder.stretch_buffer(30)
  recorder.slots.set_speed(:a, 20_000_000)
  recorder.wait(100ms)
  expect recorder.slots.target() is none and recorder.lost() == lost
}

// ## Mirroring

// One track is armed, and cards of these sizes and speeds are mirrored in slots A and B.
fn mirrored_recorder(capacities: [Bytes], speeds: [Bytes]) -> Recorder {
  var recorder = mono_recorder(capacities)
  recorder.set_mirroring(true)
  for index, speed in speeds { recorder.slots.set_speed(Slot.all[index], speed) }
  recorder
}

test "a stalled mirror is waited for until sound is over 20 seconds old" {
  var recorder = mirrored_recorder([1_000_000_000, 1_000_000_000], [0, 20_000_000])
  _ = recorder.roll()
  recorder.wait(20s)
  expect recorder.pieces(1) == [piece(0, 20, :in_buffer)]
  recorder.wait(100ms)
  expect recorder.pieces(1)[0].place == on_card(2)
}

test "a card that's sitting out takes over, at its full speed, when the faster one fills" {
  var recorder = mirrored_recorder([3_000, 1_000_000_000], [20_000_000, 0])
  _ = recorder.roll()
  recorder.wait(20s)
  recorder.slots.set_speed(:b, mono_second / 2)
  recorder.wait(100ms)
  expect recorder.pieces(1)[..2] == [
    Piece { from: 0, to: 1_000, place: on_card(1) },
    Piece { from: 1_000, to: 3_400, place: on_card(2) },
  ]
}

test "mirrors' speeds are compared at each write, until one has emptied the buffer" {
  var recorder = mirrored_recorder([1_000_000_000, 1_000_000_000], [0, 0])
  _ = recorder.roll()
  recorder.wait(21s)
  for (a, b) in [(5, 1), (1, 5), (1, 1), (5, 1)] {
    recorder.slots.set_speed(:a, a * mono_second / 2)
    recorder.slots.set_speed(:b, b * mono_second / 2)
    recorder.wait(2s)
  }

  expect recorder.pieces(1) == [
    piece(0, 5, on_card(1)),
    piece(5, 10, on_card(2)),
    piece(10, 11, on_both()),
    piece(11, 16, on_card(1)),
    piece(16, 29, :in_buffer),
  ]
}

test "a card rejoins as soon as it's fast enough, and is waited for if it slows again" {
  var recorder = mirrored_recorder([1_000_000_000, 1_000_000_000], [0, 0])
  _ = recorder.roll()
  recorder.wait(21s)
  recorder.slots.set_speed(:a, 5 * mono_second)
  for speed in [0, mono_second, 0] {
    recorder.slots.set_speed(:b, speed)
    recorder.wait(1s)
  }

  expect recorder.pieces(1)
    == [piece(0, 5, on_card(1)), piece(5, 6, on_both()), piece(6, 24, :in_buffer)]
}

test "a card sits out past STOP, and is back for a take that's rolled from idle" {
  var recorder = mirrored_recorder([1_000_000_000, 1_000_000_000], [2 * mono_second, 0])
  _ = recorder.roll()
  recorder.wait(21s)
  _ = recorder.stop()
  recorder.slots.set_speed(:b, mono_second / 2)
  recorder.wait(39s)
  _ = recorder.roll()
  recorder.wait(10s)
  expect recorder.pieces(1) == [piece(0, 21, on_card(1))]
  expect recorder.pieces(2) == [piece(55, 60, on_both()), piece(60, 70, :in_buffer)]
}

test "two slow cards of equal speed lose just what one would" {
  var mirrored = mirrored_recorder([1_000_000_000, 1_000_000_000], [72_000, 72_000])
  var single = copy mirrored
  single.set_mirroring(false)
  _ = mirrored.roll()
  _ = single.roll()
  mirrored.wait(75s)
  single.wait(75s)
  expect single.lost() > 0
  expect mirrored.pieces(1) == single.pieces(1)
    .map(each => if each.place == on_card(1) { Piece { ..each, place: on_both() } } else { each })
}

// ## Mirroring a long prerecord

// A mirrored take has just been rolled from idle, at 60 seconds.
fn long_prerecord(seconds: PrerecordSeconds, capacities: [Bytes], speeds: [Bytes]) -> Recorder {
  var recorder = mirrored_recorder(capacities, speeds)
  recorder.set_prerecord(seconds)
  recorder.wait(1m)
  _ = recorder.roll()
  recorder
}

test "a prerecord of any length goes whole to two cards that keep up" {
  seconds: PrerecordSeconds = each(0..=30)
  (a, b) = each((20_000_000, mono_second), (2 * mono_second, 20_000_000))
  var recorder = long_prerecord(seconds, [1_000_000_000, 1_000_000_000], [a, b])
  recorder.wait(1m)
  _ = recorder.stop()
  recorder.wait(1m)
  expect recorder.pieces(1) == [piece(60 - seconds, 120, on_both())]
}

test "a prerecord that's cut short at about 20 seconds goes to both cards, wherever a write falls" {
  var recorder = mirrored_recorder([1_000_000_000, 1_000_000_000], [20_000_000, mono_second])
  recorder.set_prerecord(30)
  start = each(0, 1, 4_799)
  recorder.arm_tracks("none")
  recorder.advance_to(start)
  recorder.arm_tracks("1")
  recorder.advance_to(start + 20 * second + each(-4_801, -4_800, -4_799, -1, 0, 1))
  _ = recorder.roll()
  recorder.wait(1m)
  expect recorder.pieces(1).map(each => each.place) == [on_both(), :in_buffer]
}

test "a take that rolls while a long prerecord drains goes to both cards" {
  var recorder = long_prerecord(30, [1_000_000_000, 1_000_000_000], [20_000_000, mono_second])
  _ = recorder.stop()
  recorder.wait(1s)
  _ = recorder.roll()
  recorder.wait(1m)
  expect recorder.pieces(1) == [piece(30, 60, on_both())]
  expect recorder.pieces(2) == [piece(60, 91, on_both()), piece(91, 121, :in_buffer)]
}

test "a mirror with room for exactly a long take gets all of it" {
  var recorder = long_prerecord(30, [1_000_000_000, 40 * mono_second], [20_000_000, mono_second])
  recorder.wait(10s)
  _ = recorder.stop()
  recorder.wait(1m)
  expect recorder.pieces(1) == [piece(30, 70, on_both())]
}

test "a mirror that's a byte short of the room gets all but the last sample" {
  var recorder =
    long_prerecord(30, [1_000_000_000, 40 * mono_second - 1], [20_000_000, mono_second])
  recorder.wait(10s)
  _ = recorder.stop()
  recorder.wait(1m)
  expect recorder.pieces(1) == [
    Piece { from: 30 * second, to: 70 * second - 1, place: on_both() },
    Piece { from: 70 * second - 1, to: 70 * second, place: on_card(1) },
  ]
}

test "a mirror that's a byte short of the speed sits out a long prerecord" {
  var recorder = long_prerecord(30, [1_000_000_000, 1_000_000_000], [20_000_000, mono_second - 1])
  recorder.wait(300ms)
  expect recorder.pieces(1) == [Piece { from: 30 * second, to: 2_894_400, place: on_card(1) }]
}

test "a mirror that stalls behind a long prerecord sits out at once, and costs no sound" {
  var recorder = long_prerecord(30, [1_000_000_000, 1_000_000_000], [20_000_000, mono_second])
  recorder.wait(5s)
  recorder.slots.set_speed(:b, 0)
  recorder.wait(300ms)
  expect recorder.pieces(1)
    == [piece(30, 35, on_both()), Piece { from: 35 * second, to: 3_134_400, place: on_card(1) }]
}

test "a mirror that's too slow for a wider take sits out, whether that take rolls or has stopped" {
  var recorder = long_prerecord(30, [1_000_000_000, 1_000_000_000], [20_000_000, mono_second])
  _ = recorder.stop()
  recorder.arm_tracks("1,2")
  _ = recorder.roll()
  recorder.wait(50ms)
  if each(false, true) { _ = recorder.stop() }
  recorder.wait(1s)
  expect recorder.pieces(1) == [piece(30, 60, on_card(1))]
}

test "a prerecord's length counts as waiting for a card that's too slow" {
  seconds: PrerecordSeconds = each(10, 15, 20, 25)
  var recorder = long_prerecord(seconds, [1_000_000_000, 1_000_000_000], [0, 0])
  recorder.wait(1s * (26 - seconds))
  recorder.slots.set_speed(:a, 20_000_000)
  recorder.slots.set_speed(:b, mono_second - 1)
  recorder.wait(200ms)
  expect recorder.pieces(1).map(each => each.place) == [on_card(1)]
}

test "with mirroring off, a long prerecord moves to the faster card" {
  var recorder = mono_recorder([1_000_000_000, 1_000_000_000])
  recorder.slots.set_speed(:a, mono_second)
  recorder.set_prerecord(30)
  recorder.wait(1m)
  _ = recorder.roll()
  recorder.wait(1s)
  expect recorder.pieces(1) == [piece(30, 61, on_card(2))]
}

// ## Remaining time

test "the remaining time allows for the prerecord, and for a wider take that's still buffered" {
  var recorder = mono_recorder([100 * mono_second + 23])
  recorder.slots.set_speed(:a, 0)
  recorder.arm_tracks("1,2,3,4")
  expect recorder.remaining() == 20 * second
  _ = recorder.roll()
  recorder.wait(10s)
  expect recorder.remaining() == 15 * second
  _ = recorder.stop()
  recorder.arm_tracks("1")
  expect recorder.remaining() == 55 * second
}

test "a take as long as the remaining time fits on the cards" (
  first: u32,
  second_card: u32,
  tracks: Tracks,
) {
  var recorder = mono_recorder([first % 10_000_000, second_card % 10_000_000])
  recorder.arm(tracks)
  recorder.wait(1m)
  promised = recorder.remaining()
  if promised == 0 { return }

  _ = recorder.roll()
  recorder.advance_to(recorder.now + promised)
  _ = recorder.stop()
  recorder.wait(1s)
  expect recorder.pieces(1).all(each => each.place is :on_cards(_))
}

// ## Quotas

test "only so many takes can wait in the buffer" {
  var recorder = mono_recorder([60 * mono_second])
  recorder.slots.set_speed(:a, 0)
  for _ in 0..100 {
    _ = recorder.roll()
    recorder.wait(10ms)
    _ = recorder.stop()
  }

  expect recorder.roll() fails :too_many_draining
  recorder.slots.set_speed(:a, 10 * mono_second)
  recorder.wait(100ms)
  expect recorder.roll() == 101
}

test "a full log refuses takes and marks, but the take that's rolling carries on" {
  var recorder = mono_recorder([60 * mono_second])
  for _ in 0..199 {
    _ = recorder.roll()
    for _ in 0..999 { _ = recorder.mark("") }
    _ = recorder.stop()
  }

  _ = recorder.roll()
  recorder.wait(1s)
  for _ in 0..998 { _ = recorder.mark("") }
  expect recorder.mark("") fails :log_full
  recorder.wait(1s)
  expect recorder.stop() == 200 and recorder.pieces(200) == [piece(0, 2, on_card(1))]
  expect recorder.roll() fails :log_full
}

test "a take stops by itself at 50,000 pieces" {
  var recorder = mono_recorder([1_000_000 * mono_second])
  recorder.slots.set_speed(:a, mono_second / 10)
  _ = recorder.roll()
  recorder.wait(48h)
  expect not recorder.reel.is_busy() and recorder.pieces(1).size == 50_001
}

test "a slow mirror doesn't make a take stop by itself while the other card keeps up" {
  var recorder = mirrored_recorder([1_000_000_000_000, 1_000_000_000_000], [20_000_000, 1_000])
  _ = recorder.roll()
  recorder.wait(7 * 24h)
  expect recorder.reel.rolling is not none and recorder.lost() == 0
  expect recorder.pieces(1).size == 49_000 and recorder.pieces(1).last()?.place == on_card(1)

  // The slow card rejoins once it's fast enough, or with the next take.
  recorder.slots.set_speed(:b, mono_second - 1)
  recorder.wait(1s)
  expect recorder.pieces(1).size == 49_000
  recorder.slots.set_speed(:b, mono_second)
  recorder.wait(1s)
  expect recorder.pieces(1).last()?.place == on_both()
  _ = recorder.stop()
  recorder.slots.set_speed(:b, 1_000)
  _ = recorder.roll()
  recorder.wait(1s)
  expect recorder.pieces(2)[0].place == on_both()
}

test "a mirrored take still stops by itself if neither card keeps up" {
  var recorder = mirrored_recorder([1_000_000_000_000, 1_000_000_000_000], [14_400, 1_000])
  _ = recorder.roll()
  recorder.wait(48h)

  // Its last piece is a saved one, which grows as it drains.
  expect not recorder.reel.is_busy() and recorder.pieces(1).size == 50_000
}

// ## Generated shoots
// These check the rules from the crew's side, after any sequence of commands and faults.

table Arming | word: Str {
  mono       | "1"
  stereo     | "1,2"
  five       | "2,3,4,5,6"
  eight      | "1,2,3,4,5,6,7,8"
}

table Capacity | bytes: Bytes {
  crumb        | 30
  tiny         | 100_001
  small        | 3_000_007
  large        | 90_000_000
}

table Speed | bytes: Bytes {
  stalled   | 0
  crawling  | 50_000
  stereo    | 288_000
  fast      | 20_000_000
}

table Pause | count: Int {
  sample    | 1
  short     | 7_001
  medium    | 400_000
  long      | 1_200_000
  longest   | 3_000_000
}

type Step =
  | arm(Arming)
  | prerecord(PrerecordSeconds)
  | mirror(Bool)
  | roll
  | stop
  | wait(Pause)
  | swap(Slot, Capacity)
  | eject(Slot)
  | reinsert_first(Slot)
  | erase(Slot)
  | break_card(Slot)
  | destroy(Slot)
  | set_speed(Slot, Speed)

// A step that's refused is as much a part of a shoot as one that isn't.
fn Recorder.attempt(edit self, step: Step) {
  @apply(step) catch _ {}
}

fn Recorder.apply(edit self, step: Step) {
  match step {
    :arm(arming) => @arm_tracks(arming.word)
    :prerecord(seconds) => @set_prerecord(seconds)
    :mirror(is_on) => @set_mirroring(is_on)
    :roll => _ = @roll()
    :stop => _ = @stop()
    :wait(pause) => @advance_to(@now + pause.count)
    :swap(slot, capacity) => {
      if @slots.card_in(slot) is not none { _ = @slots.eject(slot) }
      _ = @slots.insert_new(slot, capacity.bytes)
    }
    :eject(slot) => _ = @slots.eject(slot)
    :reinsert_first(slot) => @slots.reinsert(slot, 1)
    :erase(slot) => if @card_number(slot) is some(number) { @erase(number) }
    :break_card(slot) => @slots.break_card(slot)
    :destroy(slot) => if @card_number(slot) is some(number) { @slots.destroy(number) }
    :set_speed(slot, speed) => @slots.set_speed(slot, speed.bytes)
  }
}

fn Recorder.card_number(self, slot: Slot) -> Int? { @slots.card_in(slot)?.number }

// Generated steps seldom get a take going by themselves, so a shoot starts in the middle of one.
// Each shoot is tried with mirroring off and on.
fn rolling_recorder(capacities: [Bytes], speed: Speed) -> Recorder {
  var recorder = mono_recorder(capacities)
  recorder.arm_tracks("1,2")
  recorder.set_mirroring(each(false, true))
  recorder.slots.set_speed(:a, speed.bytes)
  _ = recorder.roll()
  recorder
}

fn Recorder.all_takes(self) -> List<Take> {
  List.filled_by(@reel.count(), index => @reel.get(index + 1) else panic("a take is missing"))
}

// How many of its samples are in such a place.
fn Take.count_samples(self, matches: fn(Place) -> Bool) -> Int {
  @pieces().sum(piece => if matches(piece.place) { piece.to - piece.from } else { 0 })
}

// Every copy that was made, whatever has become of it.
fn Place.volumes(self) -> List<Volume> {
  :on_cards(copies) = self else return []
  if copies.second is some(other) { [copies.first, other] } else { [copies.first] }
}

fn Recorder.lost(self) -> Int {
  @all_takes().sum(recording => recording.count_samples(place => place is :lost(_)))
}

// Each card is charged for just the pieces that are listed on it.
fn expect_cards_match_pieces(recorder: Recorder) {
  var listed = List.filled(recorder.slots.card_count, 0)
  for recording in recorder.all_takes() {
    armed_count = recording.tracks.text().split(',').count()
    for each in recording.pieces() {
      for volume in each.place.volumes() {
        if recorder.slots.fate_of(volume) is :erased { continue }
        listed[volume.card - 1] += (each.to - each.from) * armed_count * 3
      }
    }
  }

  for index, bytes in listed { expect recorder.slots.card(index + 1)?.used == bytes }
}

// No take goes missing, and what was listed as saved or lost stays listed that way.
fn expect_history_kept(earlier: Recorder, later: Recorder) {
  for recording in earlier.all_takes() {
    pieces = later.pieces(recording.number)
    for index, was in recording.pieces() {
      if was.place is :in_buffer { continue }
      expect pieces[index].from == was.from and pieces[index].to >= was.to
      expect pieces[index].place == was.place
    }
  }
}

test "the log and the cards agree after every step" (speed: Speed, steps: List<Step>) {
  var recorder = rolling_recorder([9_000_001, 5_000_000], speed)
  for step in steps {
    earlier = recorder
    recorder.attempt(step)
    expect_cards_match_pieces(recorder)
    expect_history_kept(earlier, recorder)
  }
}

test "takes come out the same, however often anyone looks" (speed: Speed, steps: List<Step>) {
  var ignored = rolling_recorder([9_000_001, 5_000_000], speed)
  var watched = copy ignored
  for step in steps {
    ignored.attempt(step)
    if step is not :wait(_) { watched.attempt(step) }
    while watched.now < ignored.now { watched.advance_to(min(watched.now + 3_331, ignored.now)) }
  }

  expect watched.all_takes() == ignored.all_takes()
}

fn Step.slot(self) -> Slot? {
  match self {
    :swap(slot, _) | :set_speed(slot, _) | :destroy(slot) => slot
    :eject(slot) | :reinsert_first(slot) | :erase(slot) | :break_card(slot) => slot
    :arm(_) | :prerecord(_) | :mirror(_) | :roll | :stop | :wait(_) => none
  }
}

// For one stretch of a shoot, one slot has a card that just keeps up, and anything may befall the
// other.
data Stretch { reliable: Slot, steps: List<Step> }
type Stretches = List<Stretch> where it.size <= 6

test "nothing is lost while either slot keeps up, though they change places" (
  speed: Speed,
  stretches: Stretches,
) {
  var recorder = rolling_recorder([9_000_001, 5_000_000], speed)
  for stretch in stretches {
    recorder.attempt(:eject(stretch.reliable))
    _ = recorder.slots.insert_new(stretch.reliable, 1_000_000_000_000)
    recorder.slots.set_speed(stretch.reliable, 8 * mono_second)
    for step in stretch.steps {
      is_harmless = step.slot() != stretch.reliable or step is :erase(_) | :reinsert_first(_)
      if is_harmless { recorder.attempt(step) }
    }
  }

  recorder.attempt(:stop)
  recorder.wait(1m)
  expect recorder.lost() == 0 and recorder.reel.buffered() == 0
}

test "only a prerecord takes the buffer past 30 seconds, and only by its own length" (
  speed: Speed,
  steps: List<Step>,
) {
  var recorder = rolling_recorder([9_000_001, 5_000_000], speed)
  prerecord: PrerecordSeconds = each(0, 10, 30)
  for step in steps {
    recorder.set_prerecord(prerecord)
    recorder.attempt(step)
    since_write = recorder.now % stated.write_interval
    expect recorder.reel.buffered() <= (30 + prerecord) * second + since_write
  }
}

// The cards stall until the rolling take has left 30 seconds in the buffer, and then another take
// rolls with this prerecord.
fn Recorder.stretch_buffer(edit self, prerecord: PrerecordSeconds) {
  for slot in Slot.all { @attempt(:set_speed(slot, :stalled)) }
  @set_prerecord(prerecord)
  @wait(30s)
  _ = @stop()
  @wait(30s)
  _ = @roll()
}

fn Recorder.written(self) -> Int {
  @all_takes().sum(recording => recording.count_samples(place => place is :on_cards(_)))
}

test "a write loses what's beyond 30 seconds, or what it fell short by if that's less" (
  prerecord: PrerecordSeconds,
  speed: Speed,
  steps: List<Step>,
) {
  var recorder = rolling_recorder([9_000_001, 5_000_000], :stalled)
  recorder.stretch_buffer(prerecord)
  for step in [Step.set_speed(:a, speed)] + steps {
    recorder.attempt(step)
    earlier = recorder
    recorder.advance_to((recorder.now / stated.write_interval + 1) * stated.write_interval)

    saved = recorder.written() - earlier.written()
    lost = recorder.lost() - earlier.lost()
    due = min(recorder.reel.buffered() + lost - stated.full_buffer, stated.write_interval - saved)
    may_shred =
      saved > 0 and recorder.reel.rolling is not none and recorder.slots.target() is not none
    expect lost == if due <= 0 { 0 } else if may_shred { due + stated.extra_loss } else { due }
  }
}

test "a stall costs no more sound than it lasts, after any shoot" (
  prerecord: PrerecordSeconds,
  speed: Speed,
  steps: List<Step>,
  stall: Pause,
) {
  var recorder = rolling_recorder([9_000_001, 5_000_000], :stalled)
  recorder.stretch_buffer(prerecord)
  for step in [Step.set_speed(:a, speed)] + steps {
    recorder.attempt(step)
    var stalled = copy recorder
    for slot in Slot.all { stalled.attempt(:set_speed(slot, :stalled)) }
    stalled.attempt(:wait(stall))
    missed_writes = stalled.now / stated.write_interval - recorder.now / stated.write_interval
    expect stalled.lost() - recorder.lost() <= missed_writes * stated.write_interval
  }
}

test "a card that's filling up can't be erased" (speed: Speed, steps: List<Step>) {
  var recorder = rolling_recorder([9_000_001, 5_000_000], speed)
  for step in steps {
    recorder.attempt(step)
    earlier = recorder
    recorder.wait(100ms)
    if not recorder.reel.is_busy() { continue }
    for slot in Slot.all {
      inserted = recorder.slots.card_in(slot) else continue
      if inserted.used != earlier.slots.card_in(slot)?.used
          and inserted.free() >= stated.widest_sample {
        expect recorder.erase(inserted.number) fails :card_being_written
      }
    }
  }
}

// How many of a take's samples are listed on a card, whether or not they've been erased since.
fn Recorder.written_to(self, card_number: Int, take_number: Int) -> Int {
  recording = @reel.get(take_number) else return 0
  recording.count_samples(place => place.volumes().any(volume => volume.card == card_number))
}

fn Recorder.is_done(self, number: Int) -> Bool {
  @reel.rolling?.number != number and @reel.get(number)?.buffered() == 0
}

// This goes by the listings, and not by what a card remembers.
test "a card is protected by just the unfinished sound that hasn't been out of the recorder" (
  speed: Speed,
  steps: List<Step>,
) {
  var recorder = rolling_recorder([1_000_001, 5_000_000], speed)
  var copied = Map<(Int, Int), Int>()  // What each card had of each take when it was last out.
  for step in [Step.wait(:medium)] + steps {
    recorder.attempt(step)
    take_numbers = recorder.all_takes().map(recording => recording.number)
    for number in 1..=recorder.slots.card_count {
      slot = recorder.slots.slot_of(number) else {
        for each in take_numbers { copied[(number, each)] = recorder.written_to(number, each) }
        continue
      }

      if recorder.is_being_written(slot) { continue }
      if recorder.slots.card(number)?.has_failed == true { continue }
      is_protected = take_numbers.any(
        each => not recorder.is_done(each)
          and recorder.written_to(number, each) > (copied.get((number, each)) else 0)
      )

      var trial = copy recorder
      if is_protected {
        expect trial.erase(number) fails :take_not_done
      } else {
        trial.erase(number)
      }
    }
  }
}

test "the remaining time can be recorded after any shoot" (speed: Speed, steps: List<Step>) {
  var recorder = rolling_recorder([40_000_001, 5_000_000], speed)
  for step in steps { recorder.attempt(step) }

  // The promise is about space, so the cards have to be fast.
  for slot in Slot.all {
    if recorder.slots.card_in(slot) is not none { recorder.slots.set_speed(slot, 1_000_000_000) }
  }

  recorder.wait(100ms)
  promised = recorder.remaining()
  if promised == 0 { return }

  lost = recorder.lost()
  recorder.attempt(:roll)
  recorder.advance_to(recorder.now + promised)
  _ = recorder.stop()
  recorder.wait(1m)
  expect recorder.lost() == lost and recorder.reel.buffered() == 0
}

test "a take from idle is whole on two cards that keep up, whatever came before" (
  speed: Speed,
  before: List<Step>,
  during: List<Step>,
) {
  var recorder = rolling_recorder([9_000_001, 5_000_000], speed)
  for step in before { recorder.attempt(step) }
  recorder.attempt(:stop)
  for (slot, bytes_per_second) in [(Slot.a, 8 * mono_second), (Slot.b, 20_000_000)] {
    recorder.attempt(:eject(slot))
    _ = recorder.slots.insert_new(slot, 1_000_000_000_000)
    recorder.slots.set_speed(slot, bytes_per_second)
  }

  recorder.arm_tracks("1,2,3,4,5,6,7,8")
  recorder.wait(1m)
  recorder.set_mirroring(true)
  first = recorder.roll()
  for step in during {
    if step.slot() is none and step is not :mirror(_) { recorder.attempt(step) }
  }

  recorder.attempt(:stop)
  recorder.wait(1m)
  for recording in recorder.all_takes()[first - 1..] {
    expect recording.count_samples(place => place.volumes().size != 2) == 0
  }
}

// The least speed at which a card is fast enough. This goes by the listings.
fn Recorder.speed_needed(self) -> Bytes {
  unfinished = @all_takes().filter(recording => not @is_done(recording.number))
  144_000 * (unfinished.map(recording => recording.tracks.text().split(',').count()).max() else 0)
}

test "a mirror that only just keeps up is written all of every take, whatever befalls the other" (
  prerecord: PrerecordSeconds,
  steps: List<Step>,
) {
  (reliable, number) = each((Slot.a, 1), (Slot.b, 2))
  var recorder = long_prerecord(prerecord, [1_000_000_000_000, 1_000_000_000_000], [])
  for step in steps + [Step.stop, Step.wait(:longest)] {
    recorder.slots.set_speed(reliable, recorder.speed_needed())
    if step.slot() != reliable and step is not :mirror(_) { recorder.attempt(step) }
  }

  for recording in recorder.all_takes() {
    expect recorder.written_to(number, recording.number) == recording.end - recording.start
  }
}

// The cards that a listing gives for a piece if it's saved, lowest number first.
fn Recorder.saved_on(self, place: Place) -> List<Int> {
  :on_cards(copies) = place else return []
  standing = @slots.standing_of(copies)
  if standing.fate is not :saved { return [] }
  Place.on_cards(standing.named).volumes().map(volume => Int(volume.card))
}

// This goes by what befell each card, and not by what the card remembers.
test "sound is saved on the cards that took it, until each is erased or destroyed" (
  speed: Speed,
  steps: List<Step>,
) {
  var recorder = rolling_recorder([9_000_001, 5_000_000], speed)
  var wiped_until = Map<Int, Int>()  // For each card, the oldest sample that it could still hold.
  for step in [Step.wait(:medium)] + steps {
    recorder.apply(step) catch _ { continue }
    if step is :erase(slot) | :destroy(slot) and recorder.card_number(slot) is some(number) {
      wiped_until[number] = recorder.reel.oldest_buffered() else recorder.reel.last_stop
    }

    for each in recorder.all_takes().flat_map(recording => recording.pieces()) {
      written_to = each.place.volumes().map(volume => Int(volume.card))
      expect recorder.saved_on(each.place)
        == written_to.filter(number => each.from >= (wiped_until.get(number) else 0))
    }
  }
}

test "two cards that keep up get all of the mirrored time, after any prerecord" (
  seconds: PrerecordSeconds,
  room: u16,
) {
  (a, b) = each((mono_second, 20_000_000), (20_000_000, mono_second))
  var recorder = mirrored_recorder([1_000_000_000, 31 * mono_second + 100 * Int(room)], [a, b])
  recorder.set_prerecord(seconds)
  recorder.wait(1m)
  end = recorder.now + recorder.mirror_remaining()
  _ = recorder.roll()
  recorder.advance_to(end)
  _ = recorder.stop()
  recorder.wait(1m)
  expect recorder.pieces(1) == [Piece { from: (60 - seconds) * second, to: end, place: on_both() }]
}

test "a mirrored take can run for the remaining time, and is whole on both for the mirrored time" (
  first: u32,
  second_card: u32,
  tracks: Tracks,
) {
  var recorder = mirrored_recorder([first % 10_000_000, second_card % 10_000_000], [])
  recorder.arm(tracks)
  recorder.wait(1m)
  (promised, copy_count) = each((recorder.remaining(), 1), (recorder.mirror_remaining(), 2))
  if promised == 0 { return }

  _ = recorder.roll()
  recorder.advance_to(recorder.now + promised)
  _ = recorder.stop()
  recorder.wait(1s)
  expect recorder.pieces(1).all(each => each.place.volumes().size >= copy_count)
}
