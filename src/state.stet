// The stored data, and the rules that every change to it has to follow.
import server/saved_state
import server/store
import ./values { Badge, RequestId }
import ./verdict { Verdict }

const visits_to_keep = 100_000

// One use of the keypad. `sent` is by the keypad's clock, and `at` is by the server's.
pub data Visit { request: RequestId, badge: Badge, sent: Moment, at: Moment, verdict: Verdict }

data VisitIndexes { request: store.Index<(RequestId, Badge)> }

VisitIndexes is store.Indexes<Int, Visit> {
  fn add_keys(edit self, _number: Int, visit: Visit) {
    @request.add_unique((visit.request, visit.badge))
  }
}

pub type State {
  // These are numbered from 1.
  pub readonly visits: store.Table<Int, Visit, store.InMemory, VisitIndexes> = store.Table(),
  visit_count: Int = 0,
}

pub State is store.Tables

pub const database = saved_state.Database<State>.new()

pub fn State.new() -> State { State {} }

pub State is saved_state.Stored {
  fn rules(_before: State, _after: State, edit _tx: saved_state.Tx) {}
}

// Returns the visit that an earlier copy of this request recorded.
pub fn State.earlier_visit(self, request: RequestId, badge: Badge) -> Visit? {
  (_, visit) = try @visits.find(it => it.request, (request, badge))
  visit
}

// Makes room by forgetting the oldest visits, but never one whose request could still be replayed.
pub fn State.add_visit(edit self, take visit: Visit, keep: Size = visits_to_keep) {
  now = visit.at
  @visit_count += 1
  @visits.insert(@visit_count, visit)
  for (number, oldest) in @visits.all().limit(max(@visits.size() - keep, 0)).to_list() {
    if not values.is_fresh(oldest.sent, now) { @visits.remove(number) }
  }
}
