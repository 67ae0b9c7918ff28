// What a write saves and gives up, when cards stall, are slow or are mirrored.

import ../card { Bytes }
import ../takes { Piece, on_both, on_card }

fn Recorder.written(self) -> Int {
  @all_takes().sum(recording => count_samples(recording, place => place is :on_cards(_)))
}

// The least speed at which a card is fast enough. This goes by the listings.
fn Recorder.speed_needed(self) -> Bytes {
  unfinished = @all_takes().filter(recording => not @is_done(recording.number))
  144_000 * (unfinished.map(recording => recording.tracks.text().split(',').count()).max() else 0)
}

// For one stretch of a shoot, one slot has a card that just keeps up, and anything may befall the
// other.
data Stretch { reliable: Slot, steps: List<Step> }
type Stretches = List<Stretch> where it.size <= 6

// ## The buffer

test "nothing is lost until the buffer is over its 30 seconds" {
  var recorder = mono_recorder([mono_second])
  _ = recorder.roll()
  recorder.wait(31s)
  expect recorder.pieces(1) == [piece(0, 1, on_card(1)), piece(1, 31, :in_buffer)]
  recorder.wait(1s)
  expect recorder.pieces(1)
    == [piece(0, 1, on_card(1)), piece(1, 2, :lost(:no_card)), piece(2, 32, :in_buffer)]
}

test "takes share the buffer, and the oldest sound goes first" {
  var recorder = mono_recorder([mono_second])
  _ = recorder.roll()
  recorder.wait(10s)
  _ = recorder.stop()
  _ = recorder.slots.insert_new(:b, mono_second)
  _ = recorder.roll()
  recorder.slots.break_card(:b)
  recorder.wait(32s)
  expect recorder.pieces(1) == [piece(0, 1, on_card(1)), piece(1, 10, :lost(:no_card))]
  expect recorder.pieces(2) == [piece(10, 12, :lost(:no_card)), piece(12, 42, :in_buffer)]
}

test "a narrower take doesn't jump the queue with the bytes that a wider one can't use" {
  var recorder = mono_recorder([60 * mono_second])
  recorder.slots.set_speed(:a, 200)
  recorder.arm_tracks("1,2,3,4,5,6,7,8")
  _ = recorder.roll()
  recorder.wait(1s)
  _ = recorder.stop()
  recorder.arm_tracks("1")
  _ = recorder.roll()
  recorder.wait(1s)
  expect recorder.pieces(1) == [piece(0, 1, :in_buffer)]
  expect recorder.pieces(2) == [piece(1, 2, :in_buffer)]
}

test "one prerecord after another doesn't stretch the buffer any further" {
  prerecord: PrerecordSeconds = each(10, 30)
  var recorder = mono_recorder([1_000_000_000])
  recorder.set_prerecord(prerecord)
  recorder.slots.set_speed(:a, 0)
  _ = recorder.roll()
  recorder.wait(30s)
  for _ in 0..3 {
    _ = recorder.stop()
    recorder.slots.set_speed(:a, 0)
    recorder.wait(1s * prerecord)
    recorder.slots.set_speed(:a, mono_second)
    _ = recorder.roll()
    recorder.wait(1s)
    expect 30 * second < recorder.reel.buffered() <= (30 + prerecord) * second
  }
}

test "only a prerecord takes the buffer past 30 seconds, and only by its own length" (
  speed: Speed,
  steps: List<Step>,
) {
  var recorder = rolling_recorder([9_000_001, 5_000_000], speed)
  prerecord: PrerecordSeconds = each(0, 10, 30)
  for step in steps {
    recorder.set_prerecord(prerecord)
    recorder.attempt(step)
    since_write = recorder.now % stated.write_interval
    expect recorder.reel.buffered() <= (30 + prerecord) * second + since_write
  }
}

// ## Keeping up

test "a stalled card gives way to a faster one, whether or not the take has stopped" {
  var recorder = mono_recorder([600 * mono_second, 600 * mono_second])
  _ = recorder.roll()
  recorder.wait(1s)
  recorder.slots.set_speed(:a, 0)
  recorder.wait(9s)
  _ = recorder.stop()
  recorder.wait(11s)
  expect recorder.pieces(1) == [piece(0, 1, on_card(1)), piece(1, 10, :in_buffer)]
  recorder.wait(100ms)
  expect recorder.pieces(1) == [piece(0, 1, on_card(1)), piece(1, 10, on_card(2))]
}

test "with mirroring off, a long prerecord moves to the faster card" {
  var recorder = mono_recorder([1_000_000_000, 1_000_000_000])
  recorder.slots.set_speed(:a, mono_second)
  recorder.set_prerecord(30)
  recorder.wait(1m)
  _ = recorder.roll()
  recorder.wait(1s)
  expect recorder.pieces(1) == [piece(30, 61, on_card(2))]
}

test "a card keeps up at exactly the speed of the sound, and not a byte a second less" {
  (stalled, other) = each((Slot.a, Slot.b), (Slot.b, Slot.a))
  shortfall = each(0, 1)
  var recorder = mono_recorder([])
  _ = recorder.slots.insert_new(stalled, 1_000_000_000_000)
  _ = recorder.roll()
  recorder.wait(1s)
  recorder.slots.set_speed(stalled, 0)
  recorder.wait(30s)

  _ = recorder.slots.insert_new(other, 1_000_000_000_000)
  recorder.slots.set_speed(other, mono_second - shortfall)
  recorder.wait(1m)
  expect recorder.lost() == if shortfall == 0 { 0 } else { 5 * second + 1 }
}

test "keeping up with the armed tracks isn't enough while a wider take is buffered" {
  var recorder = mono_recorder([1_000_000_000, 1_000_000_000])
  recorder.slots.set_speed(:a, 0)
  recorder.slots.set_speed(:b, mono_second)
  recorder.arm_tracks("1,2,3,4")
  _ = recorder.roll()
  recorder.wait(20s)
  _ = recorder.stop()
  recorder.arm_tracks("1")
  _ = recorder.roll()
  recorder.wait(2m)
  expect recorder.pieces(1).any(each => each.place == :lost(:slow_card))

  // The last span that's given up runs on into the next take, and from then on the card keeps up.
  expect recorder.pieces(2).map(each => each.place) == [:lost(:slow_card), on_card(2), :in_buffer]
  expect recorder.pieces(2)[0].to < 25 * second
}

test "a prerecord doesn't push out the last take while a fresh card is catching up" {
  var recorder = mono_recorder([8 * mono_second])
  recorder.arm_tracks("1,2,3,4,5,6,7,8")
  _ = recorder.roll()
  recorder.wait(30s)
  _ = recorder.stop()
  recorder.wait(1m)

  _ = recorder.slots.insert_new(:b, 1_000_000_000)
  recorder.slots.set_speed(:b, each(20_000_000, 8 * mono_second))
  _ = recorder.roll()
  expect recorder.reel.buffered() == 34 * second
  recorder.wait(10s)
  _ = recorder.stop()
  recorder.wait(1m)
  expect recorder.pieces(1) == [piece(0, 1, on_card(1)), piece(1, 30, on_card(2))]
  expect recorder.pieces(2) == [piece(85, 100, on_card(2))]
}

test "nothing is lost while either slot keeps up, though they change places" (
  speed: Speed,
  stretches: Stretches,
) {
  var recorder = rolling_recorder([9_000_001, 5_000_000], speed)
  for stretch in stretches {
    recorder.attempt(:eject(stretch.reliable))
    _ = recorder.slots.insert_new(stretch.reliable, 1_000_000_000_000)
    recorder.slots.set_speed(stretch.reliable, 8 * mono_second)
    for step in stretch.steps {
      is_harmless = step.slot() != stretch.reliable or step is :erase(_) | :reinsert_first(_)
      if is_harmless { recorder.attempt(step) }
    }
  }

  recorder.attempt(:stop)
  recorder.wait(1m)
  expect recorder.lost() == 0 and recorder.reel.buffered() == 0
}

// ## How much is lost

test "a card at half speed loses a few long spans, and not many short ones" {
  var recorder = mono_recorder([600 * mono_second, 600 * mono_second])
  for slot in Slot.all { recorder.slots.set_speed(slot, mono_second / 2) }
  _ = recorder.roll()
  recorder.wait(75s)
  expect recorder.pieces(1) == [
    Piece { from: 0, to: 1_442_400, place: on_card(1) },
    Piece { from: 1_442_400, to: 1_684_800, place: :lost(:slow_card) },
    Piece { from: 1_684_800, to: 1_927_200, place: on_card(1) },
    Piece { from: 1_927_200, to: 2_169_600, place: :lost(:slow_card) },
    Piece { from: 2_169_600, to: 2_284_800, place: on_card(1) },
    Piece { from: 2_284_800, to: 75 * second, place: :in_buffer },
  ]
}

test "an overflow costs 5 more seconds once a card is fast enough to write a single sample" {
  (speed, lost) = each((0, 4_800), (29, 4_800), (30, 4_799 + 5 * second))
  var recorder = mono_recorder([60 * mono_second])
  recorder.slots.set_speed(:a, 0)
  _ = recorder.roll()
  recorder.wait(30s)
  recorder.slots.set_speed(:a, speed)
  recorder.wait(100ms)
  expect recorder.lost() == lost
}

test "a write that fills the only card doesn't cost 5 more seconds" {
  var recorder = mono_recorder([300])
  recorder.slots.set_speed(:a, 0)
  _ = recorder.roll()
  recorder.wait(30s)
  recorder.slots.set_speed(:a, mono_second)
  recorder.wait(100ms)
  expect recorder.pieces(1)[1] == Piece { from: 100, to: 4_800, place: :lost(:no_card) }
}

test "a write that fills the only card costs a stretched buffer just what it fell short by" {
  (room, lost) = each((4_799, 1), (4_800, 0), (4_801, 0))
  var recorder = mono_recorder([3 * room])
  _ = recorder.roll()
  recorder.stretch_buffer(30)
  recorder.slots.set_speed(:a, 20_000_000)
  recorder.wait(100ms)
  expect recorder.slots.target() is none and recorder.lost() == lost
}

test "a write loses what's beyond 30 seconds, or what it fell short by if that's less" (
  prerecord: PrerecordSeconds,
  speed: Speed,
  steps: List<Step>,
) {
  var recorder = rolling_recorder([9_000_001, 5_000_000], :stalled)
  recorder.stretch_buffer(prerecord)
  for step in [Step.set_speed(:a, speed)] + steps {
    recorder.attempt(step)
    earlier = recorder
    recorder.advance_to((recorder.now / stated.write_interval + 1) * stated.write_interval)

    saved = recorder.written() - earlier.written()
    lost = recorder.lost() - earlier.lost()
    due = min(recorder.reel.buffered() + lost - stated.full_buffer, stated.write_interval - saved)
    may_shred =
      saved > 0 and recorder.reel.rolling is not none and recorder.slots.target() is not none
    expect lost == if due <= 0 { 0 } else if may_shred { due + stated.extra_loss } else { due }
  }
}

test "a stall costs no more sound than it lasts, after any shoot" (
  prerecord: PrerecordSeconds,
  speed: Speed,
  steps: List<Step>,
  stall: Pause,
) {
  var recorder = rolling_recorder([9_000_001, 5_000_000], :stalled)
  recorder.stretch_buffer(prerecord)
  for step in [Step.set_speed(:a, speed)] + steps {
    recorder.attempt(step)
    var stalled = copy recorder
    for slot in Slot.all { stalled.attempt(:set_speed(slot, :stalled)) }
    stalled.attempt(:wait(stall))
    missed_writes = stalled.now / stated.write_interval - recorder.now / stated.write_interval
    expect stalled.lost() - recorder.lost() <= missed_writes * stated.write_interval
  }
}

// ## Mirrors that keep up

test "a prerecord of any length goes whole to two cards that keep up" {
  seconds: PrerecordSeconds = each(0..=30)
  (a, b) = each((20_000_000, mono_second), (2 * mono_second, 20_000_000))
  var recorder = long_prerecord(seconds, [1_000_000_000, 1_000_000_000], [a, b])
  recorder.wait(1m)
  _ = recorder.stop()
  recorder.wait(1m)
  expect recorder.pieces(1) == [piece(60 - seconds, 120, on_both())]
}

test "a prerecord that's cut short at about 20 seconds goes to both cards, wherever a write falls" {
  var recorder = mirrored_recorder([1_000_000_000, 1_000_000_000], [20_000_000, mono_second])
  recorder.set_prerecord(30)
  start = each(0, 1, 4_799)
  recorder.arm_tracks("none")
  recorder.advance_to(start)
  recorder.arm_tracks("1")
  recorder.advance_to(start + 20 * second + each(-4_801, -4_800, -4_799, -1, 0, 1))
  _ = recorder.roll()
  recorder.wait(1m)
  expect recorder.pieces(1).map(each => each.place) == [on_both(), :in_buffer]
}

test "a take that rolls while a long prerecord drains goes to both cards" {
  var recorder = long_prerecord(30, [1_000_000_000, 1_000_000_000], [20_000_000, mono_second])
  _ = recorder.stop()
  recorder.wait(1s)
  _ = recorder.roll()
  recorder.wait(1m)
  expect recorder.pieces(1) == [piece(30, 60, on_both())]
  expect recorder.pieces(2) == [piece(60, 91, on_both()), piece(91, 121, :in_buffer)]
}

test "a mirror with room for exactly a long take gets all of it" {
  var recorder = long_prerecord(30, [1_000_000_000, 40 * mono_second], [20_000_000, mono_second])
  recorder.wait(10s)
  _ = recorder.stop()
  recorder.wait(1m)
  expect recorder.pieces(1) == [piece(30, 70, on_both())]
}

test "a mirror that's a byte short of the room gets all but the last sample" {
  var recorder =
    long_prerecord(30, [1_000_000_000, 40 * mono_second - 1], [20_000_000, mono_second])
  recorder.wait(10s)
  _ = recorder.stop()
  recorder.wait(1m)
  expect recorder.pieces(1) == [
    Piece { from: 30 * second, to: 70 * second - 1, place: on_both() },
    Piece { from: 70 * second - 1, to: 70 * second, place: on_card(1) },
  ]
}

test "a take from idle is whole on two cards that keep up, whatever came before" (
  speed: Speed,
  before: List<Step>,
  during: List<Step>,
) {
  var recorder = rolling_recorder([9_000_001, 5_000_000], speed)
  for step in before { recorder.attempt(step) }
  recorder.attempt(:stop)
  for (slot, bytes_per_second) in [(Slot.a, 8 * mono_second), (Slot.b, 20_000_000)] {
    recorder.attempt(:eject(slot))
    _ = recorder.slots.insert_new(slot, 1_000_000_000_000)
    recorder.slots.set_speed(slot, bytes_per_second)
  }

  recorder.arm_tracks("1,2,3,4,5,6,7,8")
  recorder.wait(1m)
  recorder.set_mirroring(true)
  first = recorder.roll()
  for step in during {
    if step.slot() is none and step is not :mirror(_) { recorder.attempt(step) }
  }

  recorder.attempt(:stop)
  recorder.wait(1m)
  for recording in recorder.all_takes()[first - 1..] {
    expect count_samples(recording, place => volumes_of(place).size != 2) == 0
  }
}

test "a mirror that only just keeps up is written all of every take, whatever befalls the other" (
  prerecord: PrerecordSeconds,
  steps: List<Step>,
) {
  (reliable, number) = each((Slot.a, 1), (Slot.b, 2))
  var recorder = long_prerecord(prerecord, [1_000_000_000_000, 1_000_000_000_000], [])
  for step in steps + [Step.stop, Step.wait(:longest)] {
    recorder.slots.set_speed(reliable, recorder.speed_needed())
    if step.slot() != reliable and step is not :mirror(_) { recorder.attempt(step) }
  }

  for recording in recorder.all_takes() {
    expect recorder.written_to(number, recording.number) == recording.end - recording.start
  }
}

test "two cards that keep up get all of the mirrored time, after any prerecord" (
  seconds: PrerecordSeconds,
  room: u16,
) {
  (a, b) = each((mono_second, 20_000_000), (20_000_000, mono_second))
  var recorder = mirrored_recorder([1_000_000_000, 31 * mono_second + 100 * Int(room)], [a, b])
  recorder.set_prerecord(seconds)
  recorder.wait(1m)
  end = recorder.now + recorder.mirror_remaining()
  _ = recorder.roll()
  recorder.advance_to(end)
  _ = recorder.stop()
  recorder.wait(1m)
  expect recorder.pieces(1) == [Piece { from: (60 - seconds) * second, to: end, place: on_both() }]
}

test "a mirrored take can run for the remaining time, and is whole on both for the mirrored time" (
  first: u32,
  second_card: u32,
  tracks: Tracks,
) {
  var recorder = mirrored_recorder([first % 10_000_000, second_card % 10_000_000], [])
  recorder.arm(tracks)
  recorder.wait(1m)
  (promised, copy_count) = each((recorder.remaining(), 1), (recorder.mirror_remaining(), 2))
  if promised == 0 { return }

  _ = recorder.roll()
  recorder.advance_to(recorder.now + promised)
  _ = recorder.stop()
  recorder.wait(1s)
  expect recorder.pieces(1).all(each => volumes_of(each.place).size >= copy_count)
}

// ## Mirrors that don't

test "a stalled mirror is waited for until sound is over 20 seconds old" {
  var recorder = mirrored_recorder([1_000_000_000, 1_000_000_000], [0, 20_000_000])
  _ = recorder.roll()
  recorder.wait(20s)
  expect recorder.pieces(1) == [piece(0, 20, :in_buffer)]
  recorder.wait(100ms)
  expect recorder.pieces(1)[0].place == on_card(2)
}

test "a prerecord's length counts as waiting for a card that's too slow" {
  seconds: PrerecordSeconds = each(10, 15, 20, 25)
  var recorder = long_prerecord(seconds, [1_000_000_000, 1_000_000_000], [0, 0])
  recorder.wait(1s * (26 - seconds))
  recorder.slots.set_speed(:a, 20_000_000)
  recorder.slots.set_speed(:b, mono_second - 1)
  recorder.wait(200ms)
  expect recorder.pieces(1).map(each => each.place) == [on_card(1)]
}

test "a mirror that's a byte short of the speed sits out a long prerecord" {
  var recorder = long_prerecord(30, [1_000_000_000, 1_000_000_000], [20_000_000, mono_second - 1])
  recorder.wait(300ms)
  expect recorder.pieces(1) == [Piece { from: 30 * second, to: 2_894_400, place: on_card(1) }]
}

test "a mirror that stalls behind a long prerecord sits out at once, and costs no sound" {
  var recorder = long_prerecord(30, [1_000_000_000, 1_000_000_000], [20_000_000, mono_second])
  recorder.wait(5s)
  recorder.slots.set_speed(:b, 0)
  recorder.wait(300ms)
  expect recorder.pieces(1)
    == [piece(30, 35, on_both()), Piece { from: 35 * second, to: 3_134_400, place: on_card(1) }]
}

test "a mirror that's too slow for a wider take sits out, whether that take rolls or has stopped" {
  var recorder = long_prerecord(30, [1_000_000_000, 1_000_000_000], [20_000_000, mono_second])
  _ = recorder.stop()
  recorder.arm_tracks("1,2")
  _ = recorder.roll()
  recorder.wait(50ms)
  if each(false, true) { _ = recorder.stop() }
  recorder.wait(1s)
  expect recorder.pieces(1) == [piece(30, 60, on_card(1))]
}

test "a card that's sitting out takes over, at its full speed, when the faster one fills" {
  var recorder = mirrored_recorder([3_000, 1_000_000_000], [20_000_000, 0])
  _ = recorder.roll()
  recorder.wait(20s)
  recorder.slots.set_speed(:b, mono_second / 2)
  recorder.wait(100ms)
  expect recorder.pieces(1)[..2] == [
    Piece { from: 0, to: 1_000, place: on_card(1) },
    Piece { from: 1_000, to: 3_400, place: on_card(2) },
  ]
}

test "mirrors' speeds are compared at each write, until one has emptied the buffer" {
  var recorder = mirrored_recorder([1_000_000_000, 1_000_000_000], [0, 0])
  _ = recorder.roll()
  recorder.wait(21s)
  for (a, b) in [(5, 1), (1, 5), (1, 1), (5, 1)] {
    recorder.slots.set_speed(:a, a * mono_second / 2)
    recorder.slots.set_speed(:b, b * mono_second / 2)
    recorder.wait(2s)
  }

  expect recorder.pieces(1) == [
    piece(0, 5, on_card(1)),
    piece(5, 10, on_card(2)),
    piece(10, 11, on_both()),
    piece(11, 16, on_card(1)),
    piece(16, 29, :in_buffer),
  ]
}

test "a card rejoins as soon as it's fast enough, and is waited for if it slows again" {
  var recorder = mirrored_recorder([1_000_000_000, 1_000_000_000], [0, 0])
  _ = recorder.roll()
  recorder.wait(21s)
  recorder.slots.set_speed(:a, 5 * mono_second)
  for speed in [0, mono_second, 0] {
    recorder.slots.set_speed(:b, speed)
    recorder.wait(1s)
  }

  expect recorder.pieces(1)
    == [piece(0, 5, on_card(1)), piece(5, 6, on_both()), piece(6, 24, :in_buffer)]
}

test "a card sits out past STOP, and is back for a take that's rolled from idle" {
  var recorder = mirrored_recorder([1_000_000_000, 1_000_000_000], [2 * mono_second, 0])
  _ = recorder.roll()
  recorder.wait(21s)
  _ = recorder.stop()
  recorder.slots.set_speed(:b, mono_second / 2)
  recorder.wait(39s)
  _ = recorder.roll()
  recorder.wait(10s)
  expect recorder.pieces(1) == [piece(0, 21, on_card(1))]
  expect recorder.pieces(2) == [piece(55, 60, on_both()), piece(60, 70, :in_buffer)]
}

test "two slow cards of equal speed lose just what one would" {
  var mirrored = mirrored_recorder([1_000_000_000, 1_000_000_000], [72_000, 72_000])
  var single = copy mirrored
  single.set_mirroring(false)
  _ = mirrored.roll()
  _ = single.roll()
  mirrored.wait(75s)
  single.wait(75s)
  expect single.lost() > 0
  expect mirrored.pieces(1) == single.pieces(1)
    .map(each => if each.place == on_card(1) { Piece { ..each, place: on_both() } } else { each })
}

test "a slow mirror doesn't make a take stop by itself while the other card keeps up" {
  var recorder = mirrored_recorder([1_000_000_000_000, 1_000_000_000_000], [20_000_000, 1_000])
  _ = recorder.roll()
  recorder.wait(7 * 24h)
  expect recorder.reel.rolling is not none and recorder.lost() == 0
  expect recorder.pieces(1).size == 49_000 and recorder.pieces(1).last()?.place == on_card(1)

  // The slow card rejoins once it's fast enough, or with the next take.
  recorder.slots.set_speed(:b, mono_second - 1)
  recorder.wait(1s)
  expect recorder.pieces(1).size == 49_000
  recorder.slots.set_speed(:b, mono_second)
  recorder.wait(1s)
  expect recorder.pieces(1).last()?.place == on_both()
  _ = recorder.stop()
  recorder.slots.set_speed(:b, 1_000)
  _ = recorder.roll()
  recorder.wait(1s)
  expect recorder.pieces(2)[0].place == on_both()
}

test "a mirrored take still stops by itself if neither card keeps up" {
  var recorder = mirrored_recorder([1_000_000_000_000, 1_000_000_000_000], [14_400, 1_000])
  _ = recorder.roll()
  recorder.wait(48h)

  // Its last piece is a saved one, which grows as it drains.
  expect not recorder.reel.is_busy() and recorder.pieces(1).size == 50_000
}
