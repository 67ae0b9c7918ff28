// What happens to the sound as time passes.
part of recorder

// The buffer is written out at fixed positions, so what happens to a take doesn't depend on how
// often anyone looks at the recorder.
const write_interval = samples.per_second / card.writes_per_second

// Each claim here is a rule that the crew relies on.
pub fn Recorder.advance_to(edit self, to: Sample) {
  require to >= @now

  claim @now == to

  // Within the time that was shown, nothing is lost for want of space, and the rest still fits.
  spec is_promised =
    (old @reel).rolling is not none and old @now < to <= old @now + (old self).remaining()
  claim before Reel.lose(_, _, loss) { not (is_promised and loss is :no_card) }
  claim if is_promised { @spare_space() >= 0 }

  // That carries over from one call to the next, and on past STOP. The spare space only falls by
  // the sound that arrives.
  spec arriving = (old self).bytes_arriving_by(to)
  claim @has_used_at_most(arriving, old self)

  // No sound is lost while the cards can keep up, and none for want of space while there is some.
  claim before Reel.lose(_, _, loss) { (old self).may_lose(loss, arriving) }

  // A mirrored card that can keep up is written all the sound, whatever the other card does.
  claim before Slots.write_to(_, recipients, waiting, _) {
    (old self).may_write_to(recipients, waiting, arriving)
  }

  // If no card takes anything, each write that was missed costs 100 ms of sound at most.
  claim @stall_costs_at_most(writes_between(old @now, to), old self)

  while @reel.is_busy() {
    invariant @reel.keeps_takes(old @reel) and @reel.rolls_on(old @reel)

    // The rules hold of the writes so far.
    invariant @stall_costs_at_most(writes_between(old @now, @now), old self)
    invariant @has_used_at_most(arriving - @bytes_arriving_by(to), old self)

    next_write = (@now / write_interval + 1) * write_interval
    if next_write > to { break }
    prove @bytes_arriving_by(next_write) <= @bytes_arriving_by(to)
    @write_at(next_write)
  }

  @listen_until(to)
}

// Records up to the moment of a write, makes it, and stops a take that now has too many pieces.
fn Recorder.write_at(edit self, sample: Sample) {
  require sample >= @now

  // These are steps toward the rules of `advance_to`.
  spec arriving = (old self).bytes_arriving_by(sample)
  claim @now == sample and (old @reel.rolling is not none or @reel.rolling is none)
  claim @has_used_at_most(arriving, old self) and @stall_costs_at_most(1, old self)
  claim before Reel.lose(_, _, loss) { (old self).may_lose(loss, arriving) }
  claim before Slots.write_to(_, recipients, waiting, _) {
    (old self).may_write_to(recipients, waiting, arriving)
  }

  @listen_until(sample)
  @write_buffer()
  @stop_if_too_fragmented()
}

fn Recorder.stop_if_too_fragmented(edit self) {
  // These are steps toward the rules of `advance_to`.
  claim @has_used_at_most(0, old self) and @reel.samples_gone_since(old @reel) == 0

  if @reel.rolling is some(recording) and recording.is_too_fragmented() { _ = @reel.stop() }
}

fn Recorder.listen_until(edit self, to: Sample) {
  require to >= @now

  // These are steps toward the rules of `advance_to`.
  spec arriving = (old self).bytes_arriving_by(to)
  claim @spare_space() >= (old self).spare_space() - arriving
  claim @spare_fast_space() == (old self).spare_fast_space() - arriving
  claim @reel.samples_gone_since(old @reel) == 0
  claim every slot: Slot {
    @spare_fast_mirror_space_in(slot) == (old self).spare_fast_mirror_space_in(slot) - arriving
  }

  @now = to
  @reel.record_until(to)
}

// ## Terms for claims

spec fn Recorder.bytes_arriving_by(self, sample: Int) -> Int {
  if @reel.rolling is none { 0 } else { (sample - @now) * @tracks.sample_size() }
}

spec fn writes_between(from: Int, to: Int) -> Int {
  to / stated.write_interval - from / stated.write_interval
}

// The spare space on just the cards that work, and are fast enough for every take in the buffer.
// With mirroring on, one of them has it alone. The cards can keep up for as long as it lasts. That
// asks nothing of the other card, or of which is being written.
spec fn Recorder.spare_fast_space(self) -> Int {
  @slots.fast_space(@reel.widest_sample()) - @reel.space_needed()
}

// The same, for one mirrored card by itself.
spec fn Recorder.spare_fast_mirror_space_in(self, slot: Slot) -> Int {
  // So while one mirror can keep up, the cards can, and no sound is lost.
  claim result <= @spare_fast_space()

  @slots.fast_mirror_space_in(slot, @reel.widest_sample()) - @reel.space_needed()
}

// No kind of spare space has fallen by more than this many bytes.
spec fn Recorder.has_used_at_most(self, bytes: Int, before: Recorder) -> Bool {
  @spare_space() >= before.spare_space() - bytes
    and @spare_fast_space() >= before.spare_fast_space() - bytes
    and every slot: Slot {
      @spare_fast_mirror_space_in(slot) >= before.spare_fast_mirror_space_in(slot) - bytes
    }
}

// The cards can't keep up with the bytes that are arriving. If the reason given is `no_card`, they
// don't have the space at any speed.
spec fn Recorder.may_lose(self, loss: Loss, arriving: Int) -> Bool {
  @spare_fast_space() < arriving and (loss is not :no_card or @spare_space() < arriving)
}

// No mirror that can keep up is left out, unless there's nothing to write.
spec fn Recorder.may_write_to(self, recipients: Recipients, waiting: Reel, arriving: Int) -> Bool {
  waiting.space_needed() == 0 or every slot: Slot {
    recipients.has(slot) or @spare_fast_mirror_space_in(slot) < arriving
  }
}

// Either a card has taken some sound, or no more has left the buffer than this many writes' worth.
spec fn Recorder.stall_costs_at_most(self, writes: Int, before: Recorder) -> Bool {
  @slots.took_sound_since(before.slots)
    or (@slots.took_nothing_since(before.slots)
      and @reel.samples_gone_since(before.reel) <= writes * stated.write_interval)
}
