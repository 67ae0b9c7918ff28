// The state that all connections share. A change runs on a draft, so if it fails or panics, the
// state stays as it was and the other connections carry on.
import shared_state { SharedState, Visitor }
import tasks
import ./recorder { Recorder }
import ./timeline { Timeline }

pub shared port Shared = SharedState<State>

pub type State { pub recorder: Recorder, pub timeline: Timeline }

fn State.visit_tables(edit self, edit visitor: Visitor) { @recorder.visit_tables(edit visitor) }

pub fn new(timeline: Timeline) -> SharedState<State> {
  shared_state.new(State { recorder: Recorder(), timeline }, State.visit_tables)
}

// Has the recorder do all that it would have done since it was last looked at.
pub fn State.catch_up(edit self, now: MonotonicTime) {
  @recorder.advance_to(@timeline.position(now))
}

// Catches up now and then, so that a command after weeks of silence doesn't have to do it all.
pub fn keep_up() {
  while tasks.sleep(10m) is :woke {
    tasks.isolated(
      () => shared_state.change(Shared, (state, _) => state.catch_up(Clock.monotonic()))
    ) catch why {
      Log.line("the recorder couldn't catch up: {why}")
    }
  }
}
