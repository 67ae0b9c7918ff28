// The wording of replies.
import ./recorder { Recorder }

pub type Reply = ok | fields(Text)

pub fn status(recorder: Recorder) -> Reply { :fields("tracks={recorder.tracks}") }
