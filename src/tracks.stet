// Which of the recorder's tracks are armed.
import ./stated

pub const track_count = 8
const bytes_per_track = 3  // Samples have 24 bits.

pub const max_sample_size = track_count * bytes_per_track

type TrackNumber = Int where 1 <= it <= track_count

// Track 1 is at index 0.
pub type Tracks { is_armed: [Bool; track_count] }

pub fn Tracks.empty() -> Tracks { Tracks { is_armed: [false; track_count] } }

pub fn Tracks.has(self, track: Int) -> Bool { 1 <= track <= track_count and @is_armed[track - 1] }

// The bytes that one sample takes, across all of these tracks.
pub fn Tracks.sample_size(self) -> Int {
  claim 0 <= result <= max_sample_size
  claim result
    == stated.bytes_per_track * range_list(1, stated.track_count + 1).count(track => @has(track))

  @is_armed.count(is_armed => is_armed) * bytes_per_track
}

// Reads "none", or a list such as "1,2,5".
pub fn parse(word: Str) -> Tracks? {
  var tracks = Tracks.empty()
  if word == "none" { return tracks }
  for item in word.split(',') {
    number = try TrackNumber.of(try item.parse_digits(10))
    tracks.is_armed[number - 1] = true
  }

  tracks
}

pub Tracks is Shown {
  fn text(self) -> Text {
    var numbers = List<Text>()
    for index, is_armed in @is_armed {
      if is_armed { numbers.push("{index + 1}") }
    }

    if numbers.is_empty() { "none" } else { numbers.join(",") }
  }
}

expect parse("8,1,1")?.text() == "1,8"
expect parse("8,1,1")?.sample_size() == 6
expect parse(each("", "0", "9", "1,", "-1", "1,none")) is none

test "tracks read back as they're shown" (tracks: Tracks) { expect parse(tracks.text()) == tracks }
