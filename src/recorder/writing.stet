// One write from the buffer: which cards get it, and what's given up if it falls short.
part of recorder

// A write that falls short loses sound while the buffer holds more than this on each track.
// A prerecord can stretch the buffer to twice as much.
const overflow_threshold = 30 * samples.per_second

// Once sound has waited this long for a slow card, a faster one in the other slot takes over.
// With mirroring on, it's then written alone until it has emptied the buffer, or both cards are
// fast enough.
const patience = 20 * samples.per_second

// When a slow card lets the buffer overflow, this much more is given up. Otherwise every later
// write would overflow too, and the take would be shredded into useless slivers. That can't happen
// if the card writes nothing, or no more sound is coming.
const slow_card_relief = 5 * samples.per_second

fn Recorder.write_buffer(edit self) {
  // It only gives up what's beyond 30 seconds, or what the write fell short by if that's less.
  // 5 more seconds go if it saved sound while a take rolls.
  claim before Reel.lose(losing, count, loss) {
    saved = (old @reel).samples_waiting() - losing.samples_waiting()
    due = min(losing.samples_waiting() - stated.full_buffer, stated.write_interval - saved)
    may_shred = saved > 0 and losing.rolling is not none and loss is :slow_card
    due > 0 and count == due + (if may_shred { stated.extra_loss } else { 0 })
  }

  // A buffer that's over 30 seconds always makes room for the next 100 ms.
  claim @reel.samples_waiting()
    <= max((old @reel).samples_waiting() - stated.write_interval, stated.full_buffer)

  // If no card took anything, or no take is rolling, a loss leaves a full buffer behind.
  claim if Reel.lose called and (@reel.rolling is none or @slots.took_nothing_since(old @slots)) {
    @reel.samples_waiting() >= stated.full_buffer
  }

  // The rest are steps toward the rules of `advance_to`.
  claim @reel.keeps_recording(old @reel)
  claim @has_used_at_most(0, old self) and @stall_costs_at_most(1, old self)
  claim before Reel.lose(_, _, loss) { (old self).may_lose(loss, 0) }
  claim before Slots.write_to(_, recipients, waiting, _) {
    (old self).may_write_to(recipients, waiting, 0)
  }

  written = @write_to_cards()
  @give_up_overflow(written)
}

// A prerecord can take the buffer past the threshold at a stroke. That's no fault of the cards, so
// a write costs no more than it fell short by.
fn Recorder.give_up_overflow(edit self, written: Int) {
  // What `write_to_cards` says of the cards still holds afterward.
  claim identical(@slots, old @slots) and @is_catching_up == old @is_catching_up

  shortfall = write_interval - written
  if shortfall <= 0 { return }
  overflow = min(@reel.buffered() - overflow_threshold, shortfall)
  if overflow <= 0 { return }
  if @slots.target() is none {
    @reel.lose(overflow, :no_card)
  } else {
    relief = if @reel.rolling is not none and written > 0 { slow_card_relief } else { 0 }
    @reel.lose(overflow + relief, :slow_card)
  }
}

// ## Which cards are written

// Returns how many samples were written.
fn Recorder.write_to_cards(edit self) -> Int {
  // A mirrored card that's fast enough never sits out. The other only takes sound alone once that
  // card is full.
  spec widest = (old @reel).widest_sample()
  claim if (old @slots).are_both_fast(widest) { not @is_catching_up }
  claim before Slots.write_to(cards, recipients, waiting, _) {
    waiting.space_needed() == 0 or every slot: Slot {
      recipients.has(slot)
        or (cards.fast_mirror_space_in(slot, widest) == 0
          and (old self).spare_fast_mirror_space_in(slot) < 0)
    }
  }

  // A card that has just taken sound counts as being written, until it's full or there's no more.
  claim every slot: Slot {
    if @slots.card_in(slot) is some(inserted) and (old @slots).card_in(slot) != inserted {
      @is_being_written(slot) or inserted.free() < stated.widest_sample or not @reel.is_busy()
    }
  }

  // The rest are steps toward the rules of `write_buffer`.
  claim @reel.has_written(result, old @reel) and @has_used_at_most(0, old self)
  claim @slots.took_sound_since(old @slots)
    or (@slots.took_nothing_since(old @slots) and result == 0)
  claim if (old self).spare_fast_space() >= 0 and @reel.samples_waiting() > stated.full_buffer {
    result >= stated.write_interval
  }

  only_faster = @needs_faster_card()
  if only_faster { @slots.prefer_faster() }

  // Patience runs out before the buffer does, so by then it's the turn of a card that keeps up.
  prove if @reel.samples_waiting() > overflow_threshold and @spare_fast_space() >= 0 {
    (only_faster and @slots.is_target_fast(widest))
      or (not only_faster and @slots.are_both_fast(widest))
  }

  written = @slots.write_from(edit @reel, only_faster)
  @is_catching_up = @slots.is_mirroring and only_faster and @reel.has_buffered_sound()
  written
}

// Whether the next write has to go to the faster card, if there is one. A slower mirror then sits
// out. Speed is asked about last, since that goes through every take in the buffer, and a long wait
// makes nearly a million writes.
fn Recorder.needs_faster_card(self) -> Bool {
  (@is_catching_up or @has_run_out_of_patience() or @must_save_pieces())
    and not @slots.are_both_fast_enough_for(@reel)
}

fn Recorder.has_run_out_of_patience(self) -> Bool {
  @reel.oldest_buffered() is some(oldest) and @now - oldest > patience
}

// A slow mirror makes two pieces each time that it rejoins and drops out. Left to go on, it would
// stop a take that the other card can keep up with.
fn Recorder.must_save_pieces(self) -> Bool {
  @reel.rolling is some(recording) and recording.is_short_of_pieces() and @slots.mirrors_two_cards()
}
