// The stored data, and the rules that every change to it has to follow.
import time { Date }
import server/saved_state
import server/store
import ./absences { Absences }
import ./badges { Badges }
import ./invitations { Invitations }
import ./schedule { Schedule }
import ./swaps { Swaps }
import ./values { Badge, HoldSeconds, Id, RequestId, usual_hold }
import ./verdict { Verdict }
import ./wire { Request }

const visits_to_keep = 100_000
const receipts_to_keep = 10_000

// A burst can leave thousands too many. A change that copied them all would be stopped when memory
// is short, and so would every one after it.
const max_to_forget = 4

// One use of the keypad. `sent` is by the keypad's clock, and `at` is by the server's.
pub data Visit {
  request: RequestId,
  badge: Badge,
  sent: Moment,
  at: Moment,
  verdict: Verdict,
  hold: HoldSeconds = usual_hold,  // A repeat goes by this, whatever the badge's is by then.
}

data VisitIndexes { request: store.Index<(RequestId, Badge)> }

VisitIndexes is store.Indexes<Int, Visit> {
  fn add_keys(edit self, _number: Int, visit: Visit) {
    @request.add_unique((visit.request, visit.badge))
  }
}

// The answer that a command got, for when its request comes again.
data Receipt { request: Request, answer: Text }

data ReceiptIndexes { request: store.Index<(Text, RequestId, Text)> }

ReceiptIndexes is store.Indexes<Int, Receipt> {
  fn add_keys(edit self, _number: Int, receipt: Receipt) {
    @request.add_unique(receipt_key(receipt.request))
  }
}

fn receipt_key(request: Request) -> (Text, RequestId, Text) {
  (request.sender.name, request.id, request.command)
}

// Visits and receipts are each numbered from 1.
pub type State {
  pub badges: Badges = Badges.new(),
  pub schedule: Schedule = Schedule.new(),
  pub swaps: Swaps = Swaps.new(),
  pub invitations: Invitations = Invitations.new(),
  pub absences: Absences = Absences.new(),
  pub readonly visits: store.Table<Int, Visit, store.InMemory, VisitIndexes> = store.Table(),
  visit_count: Int = 0,
  receipts: store.Table<Int, Receipt, store.InMemory, ReceiptIndexes> = store.Table(),
  receipt_count: Int = 0,
}

pub State is store.Tables

pub const database = saved_state.Database<State>.new()

pub fn State.new() -> State { State {} }

pub State is saved_state.Stored {
  // This runs after every change, and nothing is saved if a rule is broken.
  fn rules(before: State, after: State, edit tx: saved_state.Tx) {
    stays_revoked =
      after.badges.issued.all_old_rows(before.badges.issued, row => not row.is_revoked)
    kept_stays_revoked = tx.keeps_rule("a revoked badge stays revoked", stays_revoked)
    proved require kept_stays_revoked

    // So the owner approves what he was shown, however much later he does it.
    swaps_are_fixed = after.swaps.last_id >= before.swaps.last_id
      and after.swaps.pending.all_changes(
        before.swaps.pending,
        (id, _, swap) => swap is none or before.swaps.last_id < id <= after.swaps.last_id,
      )
    kept_swaps_are_fixed =
      tx.keeps_rule("a swap's number never comes to mean another", swaps_are_fixed)
    proved require kept_swaps_are_fixed

    repeats_are_known = after.receipts.all_old_rows(
      before.receipts,
      row => not values.is_fresh(row.request.sent, tx.now),
    ) and after.visits.all_old_rows(before.visits, row => not values.is_fresh(row.sent, tx.now))
    kept_repeats_are_known =
      tx.keeps_rule("a request is remembered while it's fresh", repeats_are_known)
    proved require kept_repeats_are_known

    if not tx.skips_proof {
      proved require if before.is_possible() { after.is_possible() }
    }
  }
}

pub spec type Part = badges | schedule | swaps | invitations | absences | visits | receipts

// Whether all but those parts are just as they were.
pub spec fn State.differs_only_in(self, was: State, parts: [Part]) -> Bool {
  (parts.has(:badges) or identical(@badges, was.badges))
    and (parts.has(:schedule) or identical(@schedule, was.schedule))
    and (parts.has(:swaps) or identical(@swaps, was.swaps))
    and (parts.has(:invitations) or identical(@invitations, was.invitations))
    and (parts.has(:absences) or identical(@absences, was.absences))
    and (parts.has(:visits) or identical(@visits, was.visits))
    and (parts.has(:receipts) or identical(@receipts, was.receipts))
}

// Shifts are numbered in turn, nobody has come for a later number, and only a badge that was issued
// can have arrived. A new server starts out so and every change keeps it so, which the claims about
// finished rows rest on.
pub spec fn State.is_possible(self) -> Bool {
  (every id: Id {
    if @schedule.shifts.row(id) is not none or @schedule.dropped.row(id) is not none {
      id <= @schedule.last_id
    }
  })
    and every id: Id, date: Date {
      events = @schedule.events_of(id, date)
      (if @schedule.came.row((id, date)) is not none { id <= @schedule.last_id })
        and (if events.arrived is some(badge) { @badges.issued.row(badge) is not none })
        and (if events.covered is some(badge) { @badges.issued.row(badge) is not none })
    }
}

pub proof fn new_state_is_possible() { claim State {}.is_possible() }

spec fn State.visits_for(self, request: RequestId, badge: Badge) -> Int {
  @visits.rows_with(it => it.request, (request, badge)).size()
}

// Returns the visit that an earlier copy of this request recorded.
pub fn State.earlier_visit(self, request: RequestId, badge: Badge) -> Visit? {
  claim (result is not none) == any number: Int {
    @visits.row(number) is some(row) and row.request == request and row.badge == badge
  }

  (_, visit) = try @visits.find(it => it.request, (request, badge))
  visit
}

// Makes room by forgetting the oldest visits, but never one whose request could still be replayed.
pub fn State.add_visit(edit self, visit: Visit, keep: Size = visits_to_keep) {
  proved require @visits_for(visit.request, visit.badge) == 0
  claim @earlier_visit(visit.request, visit.badge) is some(kept)
    and kept.sent == visit.sent
    and kept.hold == visit.hold

  surplus = (@visits.size() + 1 - keep).clamp(0, max_to_forget)
  for (number, oldest) in @visits.all().limit(surplus).to_list() {
    if not values.is_fresh(oldest.sent, visit.at) { @visits.remove(number) }
  }

  @visit_count += 1
  @visits.insert(@visit_count, visit)
}

// A copy may have a later timestamp.
spec fn Receipt.is_for(self, request: Request) -> Bool {
  @request.sender == request.sender
    and @request.id == request.id
    and @request.command == request.command
}

pub spec fn State.has_answered(self, request: Request) -> Bool {
  any number: Int { @receipts.row(number) is some(row) and row.is_for(request) }
}

pub fn State.earlier_answer(self, request: Request) -> Text? {
  claim (result is not none) == @has_answered(request)

  (_, receipt) = try @receipts.find(it => it.request, receipt_key(request))
  receipt.answer
}

pub spec fn State.has_fresh_receipts_of(self, was: State, now: Moment) -> Bool {
  every number: Int {
    if was.receipts.row(number) is some(row) and values.is_fresh(row.request.sent, now) {
      identical(@receipts.row(number), was.receipts.row(number))
    }
  }
}

pub spec fn State.adds_only_receipt_for(self, was: State, request: Request) -> Bool {
  every number: Int {
    if @receipts.row(number) is some(row) {
      row.request == request or identical(@receipts.row(number), was.receipts.row(number))
    }
  }
}

// This makes room as `add_visit` does.
pub fn State.add_receipt(
  edit self,
  request: Request,
  answer: Str,
  now: Moment,
  keep: Size = receipts_to_keep,
) {
  proved require @receipts.rows_with(it => it.request, receipt_key(request)).size() == 0
  claim @earlier_answer(request) == answer
  claim @has_fresh_receipts_of(old self, now) and @adds_only_receipt_for(old self, request)

  surplus = (@receipts.size() + 1 - keep).clamp(0, max_to_forget)
  for (number, oldest) in @receipts.all().limit(surplus).to_list() {
    if not values.is_fresh(oldest.request.sent, now) { @receipts.remove(number) }
  }

  @receipt_count += 1
  @receipts.insert(@receipt_count, Receipt { request, answer })
}
