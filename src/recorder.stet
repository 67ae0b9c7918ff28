// The recorder and its rules.
import ./samples { Sample }
import ./tracks { Tracks }

pub type Recorder {
  pub readonly now: Sample = 0,  // The next sample that the microphones will deliver.
  pub readonly tracks: Tracks = Tracks.empty(),
}

pub fn Recorder.new() -> Recorder { Recorder {} }

// Arms exactly these tracks.
pub fn Recorder.arm(edit self, tracks: Tracks) { @tracks = tracks }

pub fn Recorder.advance_to(edit self, to: Sample) {
  require to >= @now

  @now = to
}
