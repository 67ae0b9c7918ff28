// The recorder measures all time in samples.

pub const per_second = 48_000

// A position, counted in samples since the server started. The range lasts over 700 years.
pub type Sample = Int where 0 <= it <= 1 << 50

// How many whole samples fit in a duration.
pub fn in_duration(duration: Duration) -> Int {
  duration.seconds() * per_second + duration.micros() % 1_000_000 * per_second / 1_000_000
}

// Shows a length as HH:MM:SS, rounded down so that it never promises too much.
pub fn as_time(count: Size) -> Text {
  seconds = count / per_second
  [seconds / 3600, seconds / 60 % 60, seconds % 60].map(number => number.zero_pad(2)).join(":")
}

expect as_time(47_999) == "00:00:00" and as_time(in_duration(123h + 4m + 5s)) == "123:04:05"
expect in_duration(1.5s) == 72_000
expect in_duration(20us) == 0 and in_duration(21us) == 1
