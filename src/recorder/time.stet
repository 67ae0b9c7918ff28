// What happens to the sound as time passes.
part of recorder

// The buffer is written out at fixed positions, so what happens to a take doesn't depend on how
// often anyone looks at the recorder.
const write_interval = samples.per_second / card.writes_per_second

// What it means that the cards can keep up. Those that work, and are fast enough for every take in
// the buffer, have room for all that's in it and all that will arrive by then. With mirroring on,
// one of them has that room alone. It asks nothing of the other card, or of which is being written.
spec fn Recorder.can_keep_up_until(self, sample: Int) -> Bool {
  @spare_fast_space() >= @bytes_arriving_by(sample)
}

spec fn Recorder.bytes_arriving_by(self, sample: Int) -> Int {
  if @reel.rolling is none { 0 } else { (sample - @now) * @tracks.sample_size() }
}

spec fn Recorder.spare_fast_space(self) -> Int {
  @slots.fast_space(@reel.widest_sample()) - @reel.space_needed()
}

// The same, for one mirrored card by itself.
spec fn Recorder.spare_fast_mirror_space_in(self, slot: Slot) -> Int {
  @slots.fast_mirror_space_in(slot, @reel.widest_sample()) - @reel.space_needed()
}

pub fn Recorder.advance_to(edit self, to: Sample) {
  require to >= @now

  claim @now == to

  // Within the time that was shown, nothing is lost for want of space, and the rest still fits.
  spec is_promised =
    (old @reel).rolling is not none and old @now < to <= old @now + (old self).remaining()
  claim before Reel.lose(_, _, loss) { not (is_promised and loss is :no_card) }
  claim if is_promised { @spare_space() >= 0 }

  // That carries over from one call to the next, and on past STOP. The spare space only falls by
  // the sound that arrives, and while there is some, nothing is lost for want of space.
  spec arriving = (old self).bytes_arriving_by(to)
  spec fits = (old self).spare_space() >= arriving
  claim @spare_space() >= (old self).spare_space() - arriving
  claim before Reel.lose(_, _, loss) { not (fits and loss is :no_card) }

  // While the cards can keep up, no sound is lost for any reason.
  spec keeps_up = (old self).can_keep_up_until(to)
  claim before Take.lose(_, _, _) { not keeps_up }

  // A mirrored card that can keep up gets all the sound that leaves the buffer, whatever the other
  // card does. None is lost, and none is written to the other alone.
  claim before Take.lose(_, _, _) {
    every slot: Slot { (old self).spare_fast_mirror_space_in(slot) < arriving }
  }

  claim before Slots.write_to(_, recipients, waiting, _) {
    waiting.space_needed() == 0 or every slot: Slot {
      recipients.has(slot) or (old self).spare_fast_mirror_space_in(slot) < arriving
    }
  }

  // If no card takes anything, each write that was missed costs 100 ms of sound at most.
  claim if @slots.pooled_space() == (old @slots).pooled_space() {
    @reel.samples_gone_since(old @reel)
      <= stated.write_interval * (to / stated.write_interval - old @now / stated.write_interval)
  }

  while @reel.is_busy() {
    invariant @now <= to and @tracks == old @tracks
    invariant @reel.keeps_takes(old @reel) and @reel.rolls_on(old @reel)
    invariant @spare_space() - @bytes_arriving_by(to) >= (old self).spare_space() - arriving
    invariant if keeps_up { @can_keep_up_until(to) }
    invariant every slot: Slot {
      @spare_fast_mirror_space_in(slot) - @bytes_arriving_by(to)
        >= (old self).spare_fast_mirror_space_in(slot) - arriving
    }

    invariant @slots.pooled_space() <= (old @slots).pooled_space()
    invariant if @slots.pooled_space() == (old @slots).pooled_space() {
      @reel.samples_gone_since(old @reel)
        <= stated.write_interval * (@now / stated.write_interval - old @now / stated.write_interval)
    }

    next_write = (@now / write_interval + 1) * write_interval
    if next_write > to { break }
    @write_at(next_write)
  }

  @listen_until(to)
}

// Records up to the moment of a write, makes it, and stops a take that now has too many pieces.
fn Recorder.write_at(edit self, sample: Sample) {
  require sample >= @now

  spec arriving = (old self).bytes_arriving_by(sample)
  claim @now == sample and (old @reel.rolling is not none or @reel.rolling is none)
  claim @spare_space() >= (old self).spare_space() - arriving
  claim @spare_fast_space() >= (old self).spare_fast_space() - arriving
  claim before Reel.lose(_, _, loss) { loss is not :no_card or (old self).spare_space() < arriving }
  claim before Take.lose(_, _, _) { (old self).spare_fast_space() < arriving }
  claim @slots.pooled_space() <= (old @slots).pooled_space()
  claim if @slots.pooled_space() == (old @slots).pooled_space() {
    @reel.samples_gone_since(old @reel) <= stated.write_interval
  }

  claim every slot: Slot {
    @spare_fast_mirror_space_in(slot) >= (old self).spare_fast_mirror_space_in(slot) - arriving
  }

  claim before Slots.write_to(_, recipients, waiting, _) {
    waiting.space_needed() == 0 or every slot: Slot {
      recipients.has(slot) or (old self).spare_fast_mirror_space_in(slot) < arriving
    }
  }

  @listen_until(sample)
  prove @reel.samples_gone_since(old @reel) == 0
  @write_buffer()
  prove if @slots.pooled_space() == (old @slots).pooled_space() {
    @reel.samples_gone_since(old @reel) <= stated.write_interval
  }

  prove @now == sample and (old @reel.rolling is not none or @reel.rolling is none)
  if @reel.rolling is some(recording) and recording.is_too_fragmented() { _ = @reel.stop() }
}

fn Recorder.listen_until(edit self, to: Sample) {
  require to >= @now

  claim @spare_space() >= (old self).spare_space() - (old self).bytes_arriving_by(to)
  claim @spare_fast_space() == (old self).spare_fast_space() - (old self).bytes_arriving_by(to)
  claim @reel.samples_gone_since(old @reel) == 0
  claim every slot: Slot {
    @spare_fast_mirror_space_in(slot)
      == (old self).spare_fast_mirror_space_in(slot) - (old self).bytes_arriving_by(to)
  }

  @now = to
  @reel.record_until(to)
}
