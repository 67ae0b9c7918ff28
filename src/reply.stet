// The wording of replies.
import ./recorder { Recorder }

pub type Reply = ok | fields(Text) | listing(List<Text>)

pub fn status(recorder: Recorder) -> Reply {
  fields: List<Text> = [
    "state={state_name(recorder)}",
    "take={recorder.reel.count()}",
    "sample={recorder.now}",
    "timecode={recorder.generator.timecode_at(recorder.now)}",
    "rate={recorder.generator.rate().label}",
    "tracks={recorder.tracks}",
    "writing={recorder.slot_being_written()?.label else "none"}",
    "buffered={recorder.reel.buffered()}",
  ]

  :fields(fields.join(" "))
}

fn state_name(recorder: Recorder) -> Str {
  if recorder.reel.rolling is not none { return "rolling" }
  if recorder.reel.is_busy() { "draining" } else { "idle" }
}

pub fn take_number(number: Int) -> Reply { :fields("take={number}") }

pub fn card_number(number: Int) -> Reply { :fields("card={number}") }

pub fn cards(recorder: Recorder) -> Reply {
  :listing(List.filled_by(recorder.slots.card_count, index => card_line(recorder, index + 1)))
}

fn card_line(recorder: Recorder, number: Int) -> Text {
  card = recorder.slots.card(number) else panic("a card is never forgotten")
  slot = recorder.slots.slot_of(number)?.label else "none"
  "card={number} slot={slot} capacity={card.capacity} free={card.free()}"
}
