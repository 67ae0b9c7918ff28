// The wording of replies.
import ./recorder { Recorder }

pub type Reply = ok | fields(Text)

pub fn status(recorder: Recorder) -> Reply {
  fields: List<Text> = [
    "sample={recorder.now}",
    "timecode={recorder.generator.timecode_at(recorder.now)}",
    "rate={recorder.generator.rate().label}",
    "tracks={recorder.tracks}",
  ]

  :fields(fields.join(" "))
}
