// SMPTE timecode, and the generator that gives each sample one.
import ./samples { Sample }

// At 29.97 a frame isn't a whole number of samples, but five frames are. Drop-frame timecode skips
// the first `dropped` labels of every minute that isn't a multiple of ten.
pub table Rate | label: Str | frames_per_second: Int | samples_per_five_frames: Int | dropped: Int {
  film_ntsc    | "23.976"   | 24                     | 10_010                       | 0
  film         | "24"       | 24                     | 10_000                       | 0
  pal          | "25"       | 25                     | 9_600                        | 0
  ntsc         | "29.97"    | 30                     | 8_008                        | 0
  ntsc_drop    | "29.97df"  | 30                     | 8_008                        | 2
  thirty       | "30"       | 30                     | 8_000                        | 0
}

pub fn parse_rate(word: Str) -> Rate? { Rate.all.first_where(rate => rate.label == word) }

fn Rate.frames_per_ten_minutes(self) -> Int { 600 * @frames_per_second - 9 * @dropped }

pub fn Rate.frames_per_day(self) -> Int { 144 * @frames_per_ten_minutes() }

// `minute` counts from midnight.
fn is_label(rate: Rate, minute: Int, second: Int, frame: Int) -> Bool {
  is_dropped = minute % 10 != 0 and second == 0 and frame < rate.dropped
  0 <= minute < 1440 and 0 <= second < 60 and 0 <= frame < rate.frames_per_second and not is_dropped
}

pub type Timecode { pub readonly rate: Rate, minute: Int, second: Int, frame: Int }
  claim is_label(@rate, @minute, @second, @frame)

// How many frames there are between midnight and this one.
pub fn Timecode.frame_of_day(self) -> Int {
  claim 0 <= result < @rate.frames_per_day()

  labels = (@minute * 60 + @second) * @rate.frames_per_second + @frame
  labels - @rate.dropped * (@minute - @minute / 10)
}

pub fn of_frame(rate: Rate, frame_of_day: Int) -> Timecode {
  require 0 <= frame_of_day < rate.frames_per_day()

  // So no two frames of a day share a timecode.
  claim result.rate == rate and result.frame_of_day() == frame_of_day

  per_short_minute = 60 * rate.frames_per_second - rate.dropped
  in_ten_minutes = frame_of_day % rate.frames_per_ten_minutes()
  minutes = max(in_ten_minutes - rate.dropped, 0) / per_short_minute
  in_minute = in_ten_minutes - minutes * per_short_minute
  Timecode {
    rate,
    minute: frame_of_day / rate.frames_per_ten_minutes() * 10 + minutes,
    second: in_minute / rate.frames_per_second,
    frame: in_minute % rate.frames_per_second,
  }
}

// Reads HH:MM:SS:FF. Drop-frame timecode may also be written HH:MM:SS;FF.
pub fn parse(word: Str, rate: Rate) -> Timecode? {
  if word.size != 11 or word[2] != ':' or word[5] != ':' { return none }
  if word[8] != ':' and word[8] != rate.separator() { return none }
  [hour, minute, second, frame] =
    [0, 3, 6, 9].filter_map(at => word.bytes[at..at + 2].parse_digits(10)) else return none
  minute_of_day = hour * 60 + minute
  if minute >= 60 or not is_label(rate, minute_of_day, second, frame) { return none }
  Timecode { rate, minute: minute_of_day, second, frame }
}

fn Rate.separator(self) -> u8 {
  if @dropped > 0 { ';' } else { ':' }
}

pub Timecode is Shown {
  fn text(self) -> Text {
    time = [@minute / 60, @minute % 60, @second].map(number => number.zero_pad(2)).join(":")
    "{time}{Char(@rate.separator())}{@frame.zero_pad(2)}"
  }
}

// A free-running timecode clock. The frame `set_to` begins exactly at the sample `set_at`.
pub data Generator { set_at: Sample, set_to: Timecode }

pub fn Generator.at_power_on() -> Generator { Generator { set_at: 0, set_to: of_frame(:pal, 0) } }

pub fn Generator.rate(self) -> Rate { @set_to.rate }

// The frame that holds a sample, which may be from before the generator was set.
pub fn Generator.timecode_at(self, sample: Sample) -> Timecode {
  rate = @rate()
  elapsed = ((sample - @set_at) * 5).floor_div(rate.samples_per_five_frames)
  of_frame(rate, (@set_to.frame_of_day() + elapsed).floor_mod(rate.frames_per_day()))
}

pub proof fn never_jumps(generator: Generator, sample: Sample, next: Sample) {
  require next == sample + 1

  spec frame = generator.timecode_at(sample).frame_of_day()
  spec following = if frame + 1 == generator.rate().frames_per_day() { 0 } else { frame + 1 }
  claim generator.timecode_at(next).frame_of_day() == frame
    or generator.timecode_at(next).frame_of_day() == following
}
