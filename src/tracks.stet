// Which of the recorder's tracks are armed.

const track_count = 8

type TrackNumber = Int where 1 <= it <= track_count

// Track 1 is at index 0.
pub type Tracks { is_armed: [Bool; 8] }

pub fn Tracks.empty() -> Tracks { Tracks { is_armed: [false; 8] } }

// Reads "none", or a list such as "1,2,5".
pub fn parse(word: Str) -> Tracks? {
  var tracks = Tracks.empty()
  if word == "none" { return tracks }
  for item in word.split(',') {
    number = try TrackNumber.of(try item.parse_digits(10))
    tracks.is_armed[number - 1] = true
  }

  tracks
}

pub Tracks is Shown {
  fn text(self) -> Text {
    var numbers = List<Text>()
    for index, is_armed in @is_armed {
      if is_armed { numbers.push("{index + 1}") }
    }

    if numbers.is_empty() { "none" } else { numbers.join(",") }
  }
}

expect parse("8,1,1")?.text() == "1,8"
expect parse(each("", "0", "9", "1,", "-1", "1,none")) is none

test "tracks read back as they're shown" (tracks: Tracks) { expect parse(tracks.text()) == tracks }
