import ./desk { Desk }

fn visit_at(seconds: Int) -> Visit {
  at = Moment.from_seconds(seconds)
  Visit { request: "request{seconds}", badge: 1, sent: at, at, verdict: :owner }
}

test "the oldest visits are forgotten, but not while they could be replayed" {
  var state = State.new()
  for seconds in [0, 1, 2, 10] { state.add_visit(visit_at(seconds), keep: 2) }
  expect state.visits.all().keys() == [1, 2, 3, 4]

  state.add_visit(visit_at(11), keep: 2)
  expect state.visits.all().keys() == [2, 3, 4, 5]

  state.add_visit(visit_at(99), keep: 2)
  expect state.visits.all().keys() == [5, 6]
}

test "the oldest receipts are forgotten, but not while they could be replayed" {
  var state = State.new()
  for seconds in [0, 1, 2, 11] {
    sent = Moment.from_seconds(seconds)
    state.add_receipt(
      Request { sender: :owner, id: "request{seconds}", sent, command: "" },
      "OK",
      sent,
      keep: 1,
    )
  }

  expect state.receipts.all().keys() == [2, 3, 4]
}

test "what a burst leaves behind is forgotten a little at a time" {
  var state = State.new()
  for i in 0..200 {
    sent = Moment.from_seconds(if i < 100 { 0 } else { 60 * i })
    request: RequestId = "request{i}"
    state.add_visit(Visit { request, badge: 1, sent, at: sent, verdict: :owner }, keep: 10)
    state.add_receipt(
      Request { sender: :staff, id: request, sent, command: "" },
      "OK",
      sent,
      keep: 10,
    )
    if i == 100 {
      expect state.visits.size() == 97 and state.receipts.size() == 97
    }
  }

  expect state.visits.size() == 10 and state.receipts.size() == 10
}

test "no change may forget a request that could still be replayed" {
  var before = State.new(), tx = saved_state.fake_tx("", Moment.epoch())
  after = copy before
  if each(true, false) {
    before.add_visit(visit_at(0))
  } else {
    request = Request { sender: :owner, id: "12345678", sent: Moment.epoch(), command: "" }
    before.add_receipt(request, "OK", Moment.epoch())
  }

  saved_state.run_rules(before, after, edit tx)
  expect tx.broken_rule is not none
}

test "no change may put another swap under a number that the owner has been shown" {
  (shown, other) = (with_swap_to("Bo"), with_swap_to("Cy"))
  var tx = saved_state.fake_tx("", Moment.epoch()), after = copy shown
  after.swaps = other.swaps
  saved_state.run_rules(shown, after, edit tx)
  expect tx.broken_rule is not none
}

fn with_swap_to(name: Str) -> State {
  Desk(["SHIFT Ann mon 08:00 16:00", "SWAP 1 2027-03-01 {name}"]).state
}

test "no change may bring back a revoked badge" {
  var before = State.new(), tx = saved_state.fake_tx("", Moment.epoch())
  before.badges.issue(11, "Ann")
  after = copy before
  before.badges.revoke(11, now: 0)
  saved_state.run_rules(before, after, edit tx)
  expect tx.broken_rule is not none
}
