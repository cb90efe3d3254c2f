// The stored data, and the rules that every change to it has to follow.
import server/saved_state
import server/store
import ./values { Badge, RequestId }
import ./verdict { Verdict }

// One use of the keypad. `sent` is by the keypad's clock, and `at` is by the server's.
pub data Visit { request: RequestId, badge: Badge, sent: Moment, at: Moment, verdict: Verdict }

pub type State {
  pub readonly visits: store.Table<Int, Visit> = store.Table(),  // numbered from 1
  visit_count: Int = 0,
}

pub State is store.Tables

pub const database = saved_state.Database<State>.new()

pub fn State.new() -> State { State {} }

pub State is saved_state.Stored {
  fn rules(_before: State, _after: State, edit _tx: saved_state.Tx) {}
}

pub fn State.add_visit(edit self, take visit: Visit) {
  @visit_count += 1
  @visits.insert(@visit_count, visit)
}
