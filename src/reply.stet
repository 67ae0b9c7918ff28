// The wording of replies.
import ./recorder { Recorder }

pub type Reply = ok | fields(Text)

pub fn status(recorder: Recorder) -> Reply {
  :fields("sample={recorder.now} tracks={recorder.tracks}")
}
