// The recorder and its rules.
import ./samples { Sample }
import ./slots { Slots }
import ./timecode { Generator, Timecode }
import ./tracks { Tracks }

pub type Recorder {
  pub readonly now: Sample = 0,  // The next sample that the microphones will deliver.
  pub readonly tracks: Tracks = Tracks.empty(),
  pub readonly generator: Generator = Generator.at_power_on(),
  pub slots: Slots = Slots(),
}

pub fn Recorder.new() -> Recorder { Recorder {} }

// Arms exactly these tracks.
pub fn Recorder.arm(edit self, tracks: Tracks) { @tracks = tracks }

pub fn Recorder.set_clock(edit self, timecode: Timecode) {
  @generator = Generator { set_at: @now, set_to: timecode }
}

pub fn Recorder.advance_to(edit self, to: Sample) {
  require to >= @now

  @now = to
}
