// Turns the machine's time into the recorder's. A simulation can skip ahead, or hold time still.
import ./refusal { Refusal }
import ./samples { Sample }

// Skipping stops at a century, which leaves the rest of Sample's range for time that really passes.
const max_skipped = 100 * 365 * 86_400 * samples.per_second

// One skip is at most a day, so that working through it doesn't hold up the other clients.
pub type Skip = Int where 0 <= it <= 86_400 * samples.per_second

// `started` is none if time only moves when it's skipped.
pub type Timeline { started: MonotonicTime?, skipped: Sample = 0 }

pub fn Timeline.real(started: MonotonicTime) -> Timeline { Timeline { started } }

pub fn Timeline.manual() -> Timeline { Timeline { started: none } }

pub fn Timeline.position(self, now: MonotonicTime) -> Sample {
  started = @started else return @skipped
  @skipped + samples.in_duration(now - started)
}

pub fn Timeline.skip(edit self, count: Skip) {
  if @skipped + count > max_skipped { fail Refusal.end_of_time }
  @skipped += count
}

test "skipping stops at a century" {
  var timeline = Timeline { started: none, skipped: max_skipped - 1 }
  timeline.skip(1)
  expect timeline.skip(1) fails :end_of_time
}
