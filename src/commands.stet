// Carries out a command. Nothing here waits, so each command takes effect all at once.
import ./protocol { Command }
import ./reply { Reply }
import ./state { State }

pub fn run(edit state: State, command: Command, now: MonotonicTime) -> Reply {
  state.catch_up(now)
  edit recorder = state.recorder
  match command {
    :status => return reply.status(recorder)
    :arm(tracks) => recorder.arm(tracks)
    :set_clock(timecode) => recorder.set_clock(timecode)
    :wait(count) => {
      state.timeline.skip(count)
      state.catch_up(now)
    }
  }

  :ok
}
