// The wording of replies.
import ./card { Card }
import ./recorder { Recorder }
import ./refusal { Refusal }
import ./samples { Sample }
import ./slots { Slot, Standing }
import ./takes { Piece, Take }

const takes_per_page = 1_000

pub type Reply = ok | fields(Text) | listing(List<Text>)

pub fn status(recorder: Recorder) -> Reply {
  fields: List<Text> = [
    "state={state_name(recorder)}",
    "take={recorder.reel.count()}",
    "sample={recorder.now}",
    "timecode={recorder.generator.timecode_at(recorder.now)}",
    "rate={recorder.generator.rate().label}",
    "tracks={recorder.tracks}",
    "prerecord={recorder.prerecord_seconds}",
    "writing={slots_being_written(recorder)}",
    "buffered={recorder.reel.buffered()}",
    "remaining={recorder.remaining()}",
    "remaining_time={samples.as_time(recorder.remaining())}",
    "mirror={if recorder.slots.is_mirroring { "on" } else { "off" }}",
    "mirror_remaining={recorder.mirror_remaining()}",
  ]

  :fields(fields.join(" "))
}

fn state_name(recorder: Recorder) -> Str {
  if recorder.reel.rolling is not none { return "rolling" }
  if recorder.reel.is_busy() { "draining" } else { "idle" }
}

fn slots_being_written(recorder: Recorder) -> Text {
  written = Slot.all.filter(slot => recorder.is_being_written(slot))
  if written.is_empty() { "none" } else { written.map(slot => slot.label).join(",") }
}

// ## Takes

pub fn take_number(number: Int) -> Reply { :fields("take={number}") }

pub fn new_mark(recorder: Recorder, number: Int) -> Reply {
  recording = recorder.reel.rolling else panic("only a rolling take can be marked")
  :fields("take={recording.number} {mark_fields(recording, number)}")
}

fn mark_fields(recording: Take, number: Int) -> Text {
  sample = recording.marks[number - 1].sample
  "mark={number} sample={sample} timecode={recording.generator.timecode_at(sample)}"
}

pub fn takes_after(recorder: Recorder, after: Size) -> Reply {
  var lines = List<Text>()
  for number in after + 1..=min(after + takes_per_page, recorder.reel.count()) {
    recording = recorder.reel.get(number) else panic("takes are numbered without gaps")
    lines.push(take_line(recorder, recording))
  }

  :listing(lines)
}

pub fn take_details(recorder: Recorder, number: Int) -> Reply {
  recording = recorder.reel.get(number) else fail Refusal.no_such_take
  var lines: List<Text> = [take_line(recorder, recording)]
  for piece in recording.pieces() { lines.push(piece_line(recorder, recording, piece)) }
  for index, mark in recording.marks {
    lines.push("marked {mark_fields(recording, index + 1)} note={mark.note}")
  }

  :listing(lines)
}

fn take_line(recorder: Recorder, recording: Take) -> Text {
  totals = add_up(recorder, recording)
  fields: List<Text> = [
    "take={recording.number}",
    "state={take_state_name(recorder, recording)}",
    span_fields(recording, recording.start, recording.end),
    "rolled_at={recording.rolled_at}",
    "rate={recording.generator.rate().label}",
    "tracks={recording.tracks}",
    "lost={totals.lost}",
    "erased={totals.erased}",
    "mirrored={totals.mirrored}",
    "destroyed={totals.destroyed}",
  ]

  fields.join(" ")
}

type Totals { lost: Int = 0, erased: Int = 0, mirrored: Int = 0, destroyed: Int = 0 }

fn add_up(recorder: Recorder, recording: Take) -> Totals {
  var totals = Totals {}
  for piece in recording.pieces() {
    count = piece.to - piece.from
    match piece.place {
      :on_cards(copies) => {
        Standing { fate, named } = recorder.slots.standing_of(copies)
        match fate {
          :saved => if named.second is not none { totals.mirrored += count }
          :erased => totals.erased += count
          :destroyed => totals.destroyed += count
        }
      }
      :in_buffer => {}
      :lost(_) => totals.lost += count
    }
  }

  totals
}

fn take_state_name(recorder: Recorder, recording: Take) -> Str {
  if recorder.reel.rolling?.number == recording.number { return "rolling" }
  if recording.buffered() > 0 { "draining" } else { "done" }
}

fn piece_line(recorder: Recorder, recording: Take, piece: Piece) -> Text {
  span = span_fields(recording, piece.from, piece.to)
  match piece.place {
    :on_cards(copies) => {
      Standing { fate, named } = recorder.slots.standing_of(copies)
      "{fate.name} {span} card={named}"
    }
    :in_buffer => "buffered {span}"
    :lost(loss) => "lost {span} reason={loss.name}"
  }
}

// Like `to`, the out point is just past the span, so it's also the next span's in point.
fn span_fields(recording: Take, from: Sample, to: Sample) -> Text {
  generator = recording.generator
  "from={from} to={to} in={generator.timecode_at(from)} out={generator.timecode_at(to)}"
}

// ## Cards

pub fn card_number(number: Int) -> Reply { :fields("card={number}") }

pub fn cards(recorder: Recorder) -> Reply {
  :listing(List.filled_by(recorder.slots.card_count, index => card_line(recorder, index + 1)))
}

fn card_line(recorder: Recorder, number: Int) -> Text {
  card = recorder.slots.card(number) else panic("a card is never forgotten")
  slot = recorder.slots.slot_of(number)?.label else "none"
  state = card_state_name(card)
  "card={number} slot={slot} state={state} capacity={card.capacity} free={card.free()}"
}

fn card_state_name(card: Card) -> Str {
  if card.is_destroyed { return "destroyed" }
  if card.has_failed { "failed" } else if card.is_writable() { "ready" } else { "full" }
}
