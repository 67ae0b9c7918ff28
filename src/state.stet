// The state that all connections share. A change runs on a draft, so if it fails or panics, the
// state stays as it was and the other connections carry on.
import shared_state { SharedState, Visitor }
import ./recorder { Recorder }
import ./timeline { Timeline }

pub shared port Shared = SharedState<State>

pub type State { pub recorder: Recorder, pub timeline: Timeline }

fn State.visit_tables(edit self, edit visitor: Visitor) { @recorder.visit_tables(edit visitor) }

pub fn new(timeline: Timeline) -> SharedState<State> {
  shared_state.new(State { recorder: Recorder(), timeline }, State.visit_tables)
}

// Has the recorder do all that it would have done since it was last looked at.
pub fn State.catch_up(edit self, now: MonotonicTime) {
  @recorder.advance_to(@timeline.position(now))
}
