// Carries out a command. Nothing here waits, so each command takes effect all at once.
import ./protocol { Command }
import ./recorder { Recorder }
import ./reply { Reply }
import ./state { State }

pub fn run(edit state: State, command: Command, now: MonotonicTime) -> Reply {
  // Only ERASE erases, and it's judged by what the recorder is writing at that very moment.
  claim before Recorder.erase(erasing, number) {
    command == :erase(number) and erasing.now == (old state).timeline.position(now)
  }

  state.catch_up(now)
  carry_out(edit state, command, now)
}

fn carry_out(edit state: State, command: Command, now: MonotonicTime) -> Reply {
  // A command that's refused changes nothing.
  claim if fails { identical(state, old state) }

  // No command drops a take from the list, or rewrites one of its pieces.
  claim state.recorder.reel.keeps_takes((old state).recorder.reel)

  // Space only goes to new sound, or with a card that's ejected, fails or is destroyed, or to
  // the second copy once mirroring is on.
  claim if command is not :roll | :wait(_) | :eject(_) | :break_card(_) | :destroy(_)
      and command != :set_mirroring(true) {
    state.recorder.spare_space() >= (old state).recorder.spare_space()
  }

  edit recorder = state.recorder
  match command {
    :status => return reply.status(recorder)
    :arm(tracks) => recorder.arm(tracks)
    :set_prerecord(seconds) => recorder.set_prerecord(seconds)
    :set_clock(timecode) => recorder.set_clock(timecode)
    :set_mirroring(is_on) => recorder.set_mirroring(is_on)
    :roll => return reply.take_number(recorder.roll())
    :mark(note) => {
      number = recorder.mark(note)
      return reply.new_mark(recorder, number)
    }
    :stop => return reply.take_number(recorder.stop())
    :list_takes(after) => return reply.takes_after(recorder, after)
    :show_take(number) => return reply.take_details(recorder, number)
    :insert_new(slot, capacity) =>
      return reply.card_number(recorder.slots.insert_new(slot, capacity))
    :reinsert(slot, number) => {
      recorder.slots.reinsert(slot, number)
      return reply.card_number(number)
    }
    :eject(slot) => return reply.card_number(recorder.slots.eject(slot))
    :erase(number) => recorder.erase(number)
    :list_cards => return reply.cards(recorder)
    :break_card(slot) => recorder.slots.break_card(slot)
    :destroy(number) => recorder.slots.destroy(number)
    :set_speed(slot, speed) => recorder.slots.set_speed(slot, speed)
    :wait(count) => {
      state.timeline.skip(count)
      state.catch_up(now)
    }
  }

  :ok
}
