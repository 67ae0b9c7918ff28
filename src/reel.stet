// All of the takes, in order. The newest ones still have sound in the buffer, which is written to
// the cards oldest first.
import shared_state { Table, Visitor }
import ./card { Bytes }
import ./copies { Destination }
import ./refusal { Refusal }
import ./samples { Sample }
import ./stated
import ./takes { Loss, Note, Take }
import ./timecode { Generator }
import ./tracks { Tracks }

const max_entries = 200_000
const max_draining = 100

// Takes are numbered from 1, and move from `rolling` to `draining` to `finished`. Finished takes
// never change, and are in a Table so that each command doesn't copy them.
pub type Reel {
  finished: Table<Int, Take> = Table(),
  finished_count: Size = 0,
  finished_entries: Int = 0,
  pub readonly draining: List<Take> = [],
  pub readonly rolling: Take? = none,
  pub readonly last_stop: Sample = 0,
}
  // No sample is in two takes. Within `finished` and `draining`, each ends before the next starts.
  claim every i: Int, j: Int {
    if i < j and @finished.get(i) is some(earlier) and @finished.get(j) is some(later) {
      earlier.end <= later.start
    }
  }
  claim every j in 0..@draining.size {
    every i in 0..j { @draining[i].end <= @draining[j].start }
  }

  // The same goes from one stage to the next.
  claim every number: Int {
    if @finished.get(number) is some(earlier) {
      number <= @finished_count
        and earlier.end <= @last_stop
        and every later in @draining { earlier.end <= later.start }
    }
  }
  claim every earlier in @draining { earlier.end <= @last_stop }
  claim if @rolling is some(later) { @last_stop <= later.start }

  // Takes are numbered without gaps.
  claim every number in 1..=@finished_count { @finished.get(number)?.number == number }
  claim every i, recording in @draining { recording.number == @finished_count + i + 1 }
  claim if @rolling is some(recording) { recording.number == @finished_count + @draining.size + 1 }

  // A take isn't finished while any of its sound is in the buffer.
  claim every number: Int {
    if @finished.get(number) is some(recording) { recording.settled == recording.end }
  }

  // `last_stop` is exactly where the latest of the stopped takes ended.
  claim @last_stop == (@listed(@finished_count + @draining.size)?.end else 0)

  claim every method { @keeps_takes(old self) }

// Every take is still listed under its number, with all the pieces that had left the buffer.
pub spec fn Reel.keeps_takes(self, before: Reel) -> Bool {
  every number: Int {
    if before.listed(number) is some(was) { @listed(number) is some(now) and now.continues(was) }
  }
}

// The take that was rolling still is, or else has reached its quota of pieces.
pub spec fn Reel.rolls_on(self, before: Reel) -> Bool {
  was = before.rolling else return true
  @rolling?.number == was.number or @listed(was.number)?.is_too_fragmented() == true
}

pub spec fn Reel.listed(self, number: Int) -> Take? {
  index = number - @finished_count - 1
  if number < 1 { return none }
  if index < 0 { return @finished.get(number) }
  if index < @draining.size { return @draining[index] }
  if index == @draining.size { @rolling } else { none }
}

pub fn Reel.new() -> Reel { Reel {} }

pub fn Reel.visit_tables(edit self, edit visitor: Visitor) { @finished.visit(edit visitor) }

pub fn Reel.count(self) -> Int { @finished_count + @draining.size + Int(@rolling is not none) }

pub fn Reel.get(self, number: Int) -> read Take? {
  claim result == @listed(number)
  claim if 1 <= number <= @count() { result?.number == number } else { result is none }

  if number < 1 or number > @count() { return none }
  if number <= @finished_count { return @finished.get(number) }
  if @draining.get(number - @finished_count - 1) is some(recording) { return recording }
  if @rolling is some(recording) { recording } else { none }
}

// Whether this take and all those before it are done. Takes finish in order.
pub fn Reel.is_done_through(self, number: Int) -> Bool {
  claim result
    == (number <= @count()
      and (@draining.is_empty() or number < @draining[0].number)
      and (@rolling is not some(recording) or number < recording.number))

  number <= @finished_count
}

// Whether there's sound to write, now or as it arrives.
pub fn Reel.is_busy(self) -> Bool {
  claim if @rolling is not none or @space_needed() > 0 { result }

  @rolling is not none or not @draining.is_empty()
}

// How many samples are in the buffer.
pub fn Reel.buffered(self) -> Int {
  claim result == @samples_waiting() and result <= @space_needed()

  @draining.sum(recording => recording.buffered()) + (@rolling?.buffered() else 0)
}

// This is quicker than counting it, when many takes are waiting.
pub fn Reel.has_buffered_sound(self) -> Bool {
  claim result == (@samples_waiting() > 0)

  @draining.any(recording => recording.buffered() > 0) or (@rolling?.buffered() else 0) > 0
}

pub spec fn Reel.samples_waiting(self) -> Int {
  claim 0 <= result <= @space_needed()

  // The buffer can't hold more sound than has arrived since its oldest sample.
  claim if @oldest_buffered() is some(oldest) {
    result <= (@rolling?.end else @last_stop) - oldest
  } else {
    result == 0
  }

  proof fits_in_its_span(@draining)

  samples_in(@draining) + (@rolling?.buffered() else 0)
}

// How many samples have left the buffer since `before`, written or lost, if no take has rolled.
pub spec fn Reel.samples_gone_since(self, before: Reel) -> Int {
  arrived = (@rolling?.end else @last_stop) - (before.rolling?.end else before.last_stop)
  before.samples_waiting() + arrived - @samples_waiting()
}

spec fn samples_in(recordings: [Take]) -> Int {
  claim result >= 0

  recordings.sum(recording => recording.buffered())
}

proof fn fits_in_its_span(recordings: [Take]) {
  require every i in 1..recordings.size { recordings[i - 1].end <= recordings[i].start }

  claim if recordings.last() is some(last) {
    samples_in(recordings) <= last.end - recordings[0].settled
  }

  if recordings.size > 1 { fits_in_its_span(recordings[..recordings.size - 1]) }
}

// The space that the buffered samples need. Each take has its own tracks.
pub spec fn Reel.space_needed(self) -> Int {
  claim result >= 0

  space_for(@draining) + (@rolling?.space_needed() else 0)
}

spec fn space_for(recordings: [Take]) -> Int {
  recordings.sum(recording => recording.space_needed())
}

// The largest sample of any take that's rolling or draining, in bytes.
pub spec fn Reel.widest_sample(self) -> Int {
  max(widest_of(@draining), @rolling?.tracks.sample_size() else 0)
}

spec fn widest_of(recordings: [Take]) -> Int {
  claim 0 <= result <= stated.widest_sample
  claim every recording in recordings { width_of(recording) <= result }
  claim result == 0 or any recording in recordings { width_of(recording) == result }

  last = recordings.last() else return 0
  max(widest_of(recordings[..recordings.size - 1]), width_of(last))
}

// A stopped take with no sound to write is done, even while it's in line behind one that isn't.
spec fn width_of(stopped: Take) -> Int {
  if stopped.buffered() > 0 { stopped.tracks.sample_size() } else { 0 }
}

pub fn Reel.buffered_bytes(self) -> Int {
  claim result == @space_needed()

  @draining.sum(recording => recording.buffered_bytes()) + (@rolling?.buffered_bytes() else 0)
}

// Whether a card of this speed can keep up with every take that's rolling or draining.
pub fn Reel.is_fast_enough(self, bytes_per_second: Bytes) -> Bool {
  claim result == (bytes_per_second >= stated.second * @widest_sample())

  widest = bytes_per_second / samples.per_second
  (@rolling?.tracks.sample_size() else 0) <= widest
    and @draining.all(stopped => stopped.buffered() == 0 or stopped.tracks.sample_size() <= widest)
}

pub fn Reel.oldest_buffered(self) -> Sample? { @draining.first()?.settled else @rolling?.settled }

fn Reel.is_log_full(self) -> Bool {
  unfinished =
    @draining.sum(recording => recording.entry_count()) + (@rolling?.entry_count() else 0)
  @finished_entries + unfinished >= max_entries
}

// Which of the server's quotas, if any, rules out another take.
pub fn Reel.exceeded_quota(self) -> Refusal? {
  if @is_log_full() {
    :log_full
  } else if @draining.size >= max_draining {
    :too_many_draining
  } else {
    none
  }
}

// Returns the new take's number.
pub fn Reel.roll(
  edit self,
  tracks: Tracks,
  generator: Generator,
  start: Sample,
  now: Sample,
) -> Int {
  proved require @rolling is none and tracks.sample_size() > 0 and @last_stop <= start <= now

  number = @count() + 1
  @rolling = Take(number, tracks, generator, start, now)
  number
}

pub fn Reel.record_until(edit self, end: Sample) {
  if edit @rolling is some(recording) { recording.record_until(end) }
}

// Returns the mark's number within its take.
pub fn Reel.mark(edit self, note: Note) -> Int {
  if @is_log_full() { fail Refusal.log_full }
  edit recording = @rolling else fail Refusal.not_rolling
  recording.mark(note)
}

// Returns the number of the take that was rolling.
pub fn Reel.stop(edit self) -> Int {
  proved require @rolling is not none

  claim @space_needed() == (old self).space_needed() and @samples_gone_since(old self) == 0
  claim @widest_sample() <= (old self).widest_sample()

  recording = @rolling.take() else panic("a take is rolling")
  number = recording.number
  @last_stop = recording.end
  @draining.push(recording)
  @finish_drained()
  number
}

// The take that's rolling, if any, is the same one and has reached the same sample.
pub spec fn Reel.keeps_recording(self, before: Reel) -> Bool {
  @rolling?.number == before.rolling?.number
    and @rolling?.end == before.rolling?.end
    and @rolling?.tracks == before.rolling?.tracks
    and @last_stop == before.last_stop
}

// This many samples have left the buffer, and the takes are otherwise as they were.
pub spec fn Reel.has_written(self, count: Int, before: Reel) -> Bool {
  @keeps_recording(before)
    and @keeps_takes(before)
    and @samples_waiting() == before.samples_waiting() - count
    and 0 <= count <= before.space_needed() - @space_needed()
    and @widest_sample() <= before.widest_sample()
}

// Writes up to `allowed` bytes to each of the cards, and returns how many samples that was.
pub fn Reel.write_to(edit self, edit cards: Destination, allowed: Bytes) -> Int {
  spec widest = (old self).widest_sample()
  claim cards.has_taken((old self).space_needed() - @space_needed(), old cards)
  claim result <= (old self).space_needed() - @space_needed() <= min(allowed, result * widest)
  claim @keeps_recording(old self)

  // Each card remembers every take whose sound it got.
  claim every number: Int {
    if @listed(number)?.settled != (old self).listed(number)?.settled { cards.remembers(number) }
  }

  // It writes until the buffer is empty, a card is full or another sample might not be allowed.
  claim @space_needed() == 0
    or cards.free() < stated.widest_sample
    or allowed < (result + 1) * widest
  claim result >= 0 and @samples_waiting() == (old self).samples_waiting() - result
  claim @widest_sample() <= widest

  var budget: Bytes = allowed, written = 0
  for index, edit recording in @draining {
    invariant space_for(@draining) - budget == space_for(old @draining) - allowed
    invariant samples_in(@draining) + written == samples_in(old @draining)
    invariant cards.has_taken(allowed - budget, old cards)
    invariant 0 <= written <= allowed - budget <= written * widest
    invariant space_for(@draining[..index]) == 0
    invariant every i, now in @draining {
      now.settled == (old @draining)[i].settled or cards.remembers(now.number)
    }

    written += recording.write_to(edit cards, edit budget)
    if recording.buffered() > 0 { break }
  }

  prove allowed - budget <= written * widest
  prove space_for(@draining) == 0 or min(budget, cards.free()) < widest
  prove samples_in(@draining) + written == samples_in(old @draining)
  @finish_drained()
  if @draining.is_empty() and edit @rolling is some(recording) {
    written += recording.write_to(edit cards, edit budget)
  }

  written
}

// Gives up the oldest `count` samples in the buffer.
pub fn Reel.lose(edit self, count: Size, loss: Loss) {
  claim @samples_waiting() == max((old self).samples_waiting() - count, 0)
  claim @space_needed() <= (old self).space_needed()
  claim @keeps_recording(old self) and @widest_sample() <= (old self).widest_sample()

  var left: Size = count
  for index, edit recording in @draining {
    invariant samples_in(@draining) - left == samples_in(old @draining) - count
    invariant left == 0 or samples_in(@draining[..index]) == 0

    recording.lose(edit left, loss)
  }

  prove left == 0 or samples_in(@draining) == 0
  if edit @rolling is some(recording) { recording.lose(edit left, loss) }
  prove @samples_waiting() == max((old self).samples_waiting() - count, 0)
  @finish_drained()
}

fn Reel.finish_drained(edit self) {
  claim @space_needed() == (old self).space_needed()
  claim @widest_sample() <= (old self).widest_sample()
  claim samples_in(@draining) == samples_in(old @draining)
  claim @draining.is_empty() == (space_for(old @draining) == 0)
  claim every number: Int {
    @listed(number)?.settled == (old self).listed(number)?.settled
  }

  while @draining.size > 0 and @draining[0].buffered() == 0 {
    invariant space_for(@draining) == space_for(old @draining)
    invariant widest_of(@draining) <= widest_of(old @draining)
    invariant every number: Int {
      @listed(number)?.settled == (old self).listed(number)?.settled
    }

    @finished_count += 1
    @finished_entries += @draining[0].entry_count()
    @finished.put(@finished_count, @draining.remove(0))
  }
}
