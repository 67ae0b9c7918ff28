import ./card { Card, Volume }

fn unerased(number: Int) -> Volume { Volume { card: u16(number), erasures: 0 } }

pub fn on_card(number: Int) -> Place { :on_cards(Copies { first: unerased(number) }) }

// On cards 1 and 2.
pub fn on_both() -> Place {
  :on_cards(Copies { first: unerased(1), second: unerased(2) })
}

// A stereo take, whose samples are 6 bytes each.
fn stereo_take(start: Sample, end: Sample) -> Take {
  stereo = tracks.parse("1,2") else panic("bad tracks")
  var recording = Take(1, stereo, Generator.at_power_on(), start, start)
  recording.record_until(end)
  recording
}

fn Take.write_bytes(edit self, edit card: Card, allowed: Bytes) {
  var budget: Bytes = allowed
  var cards = Destination { card }
  _ = @write_to(edit cards, edit budget)
  card = cards.card
}

test "an empty take has no pieces" { expect stereo_take(5, 5).pieces().is_empty() }

test "writes to one card make one piece, and a sample is never split between cards" {
  var recording = stereo_take(100, 200), first = Card(1, 65), second = Card(2, 1000)
  recording.write_bytes(edit first, 20)
  recording.write_bytes(edit first, 1000)
  recording.write_bytes(edit second, 5)
  recording.write_bytes(edit second, 30)
  expect first.free() == 5 and second.used == 30
  expect recording.pieces() == [
    Piece { from: 100, to: 110, place: on_card(1) },
    Piece { from: 110, to: 115, place: on_card(2) },
    Piece { from: 115, to: 200, place: :in_buffer },
  ]
}

test "two cards take the samples that both have room for, as one piece in either order" {
  var recording = stereo_take(100, 200), budget: Bytes = 20
  var cards = Destination { card: Card(1, 65), mirror: Card(2, 1000) }
  expect recording.write_to(edit cards, edit budget) == 3

  cards = Destination { card: cards.mirror else panic("no mirror"), mirror: cards.card }
  budget = 1000
  expect recording.write_to(edit cards, edit budget) == 7
  expect cards.card.used == 60 and cards.mirror?.used == 60 and budget == 1000 - 42
  expect recording.pieces() == [
    Piece { from: 100, to: 110, place: on_both() },
    Piece { from: 110, to: 200, place: :in_buffer },
  ]
}

test "a take has a quota of marks" {
  var recording = stereo_take(0, 1)
  for number in 1..=max_marks { expect recording.mark("") == number }
  expect recording.mark("") fails :too_many_marks
}
