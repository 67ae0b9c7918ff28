// The recorder measures all time in samples.

pub const per_second = 48_000

// A position, counted in samples since the server started. The range lasts over 700 years.
pub type Sample = Int where 0 <= it <= 1 << 50

// How many whole samples fit in a duration.
pub fn in_duration(duration: Duration) -> Int {
  duration.seconds() * per_second + duration.micros() % 1_000_000 * per_second / 1_000_000
}

expect in_duration(1.5s) == 72_000
expect in_duration(20us) == 0 and in_duration(21us) == 1
