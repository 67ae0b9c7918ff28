// The recorder and its rules.
import ./tracks { Tracks }

pub type Recorder { pub readonly tracks: Tracks = Tracks.empty() }

pub fn Recorder.new() -> Recorder { Recorder {} }

// Arms exactly these tracks.
pub fn Recorder.arm(edit self, tracks: Tracks) { @tracks = tracks }
