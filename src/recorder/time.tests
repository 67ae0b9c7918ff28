// How a take is accounted for as time passes and its cards change.

import ../takes { Piece, on_card }

// Each card is charged for just the pieces that are listed on it.
fn expect_cards_match_pieces(recorder: Recorder) {
  var listed = List.filled(recorder.slots.card_count, 0)
  for recording in recorder.all_takes() {
    armed_count = recording.tracks.text().split(',').count()
    for each in recording.pieces() {
      for volume in volumes_of(each.place) {
        if recorder.slots.fate_of(volume) is :erased { continue }
        listed[volume.card - 1] += (each.to - each.from) * armed_count * 3
      }
    }
  }

  for index, bytes in listed { expect recorder.slots.card(index + 1)?.used == bytes }
}

// No take goes missing, and what was listed as saved or lost stays listed that way.
fn expect_history_kept(earlier: Recorder, later: Recorder) {
  for recording in earlier.all_takes() {
    pieces = later.pieces(recording.number)
    for index, was in recording.pieces() {
      if was.place is :in_buffer { continue }
      expect pieces[index].from == was.from and pieces[index].to >= was.to
      expect pieces[index].place == was.place
    }
  }
}

test "a take continues on the second card at the sample where the first one fills" {
  var recorder = mono_recorder([3 * 100_001 + 2, 60 * mono_second])
  _ = recorder.roll()
  recorder.wait(10s)
  expect recorder.pieces(1) == [
    Piece { from: 0, to: 100_001, place: on_card(1) },
    Piece { from: 100_001, to: 10 * second, place: on_card(2) },
  ]
}

test "a take stays on the second card until it fills, though the first was replaced" {
  var recorder = mono_recorder([2 * mono_second, 5 * mono_second])
  _ = recorder.roll()
  recorder.wait(3s)
  _ = recorder.slots.eject(:a)
  _ = recorder.slots.insert_new(:a, 60 * mono_second)
  recorder.wait(7s)
  expect recorder.pieces(1)
    == [piece(0, 2, on_card(1)), piece(2, 7, on_card(2)), piece(7, 10, on_card(3))]
}

test "the buffer bridges a swap of the only card, even after the take has stopped" {
  var recorder = mono_recorder([60 * mono_second])
  _ = recorder.roll()
  recorder.wait(2s)
  _ = recorder.slots.eject(:a)
  recorder.wait(8s)
  _ = recorder.stop()
  recorder.wait(1h)
  expect recorder.pieces(1) == [piece(0, 2, on_card(1)), piece(2, 10, :in_buffer)]

  _ = recorder.slots.insert_new(:b, 60 * mono_second)
  recorder.wait(100ms)
  expect recorder.pieces(1) == [piece(0, 2, on_card(1)), piece(2, 10, on_card(2))]
  expect not recorder.reel.is_busy()
}

test "the log and the cards agree after every step" (speed: Speed, steps: List<Step>) {
  var recorder = rolling_recorder([9_000_001, 5_000_000], speed)
  for step in steps {
    earlier = recorder
    recorder.attempt(step)
    expect_cards_match_pieces(recorder)
    expect_history_kept(earlier, recorder)
  }
}

test "takes come out the same, however often anyone looks" (speed: Speed, steps: List<Step>) {
  var ignored = rolling_recorder([9_000_001, 5_000_000], speed)
  var watched = copy ignored
  for step in steps {
    ignored.attempt(step)
    if step is not :wait(_) { watched.attempt(step) }
    while watched.now < ignored.now { watched.advance_to(min(watched.now + 3_331, ignored.now)) }
  }

  expect watched.all_takes() == ignored.all_takes()
}
