// The times here are UTC, which is London's time until March 28 and from October 31.
import ./desk { Desk, moment }

fn expect_admitted(edit desk: Desk, cases: [(Str, Str)]) {
  for (when, names) in cases { expect (when, desk.admitted_at(when)) == (when, names) }
}

test "a shift admits its assistant from 15 minutes before it until it ends, every week" {
  var desk = Desk(["SHIFT Ann mon,wed 08:00 16:00", "SHIFT Bo mon 16:00 22:00"])
  expect_admitted(edit desk, [
    ("03-01T07:44:59", ""),
    ("03-01T07:45:00", "Ann"),
    ("03-01T15:59:59", "Ann Bo"),
    ("03-01T16:00:00", "Bo"),
    ("03-02T12:00:00", ""),
    ("03-03T12:00:00", "Ann"),
    ("03-08T12:00:00", "Ann"),
  ])
  desk.ok("DROP 1")
  expect desk.admitted_at("03-08T12:00:00") == ""
}

test "a shift can cross midnight and the end of the week, or last a whole day" {
  var desk = Desk(["SHIFT Ann sun 22:00 07:00", "SHIFT Bo tue 00:00 00:00"])
  expect_admitted(edit desk, [
    ("03-01T06:59:59", "Ann"),
    ("03-01T07:00:00", ""),
    ("03-01T23:45:00", "Bo"),
    ("03-02T23:59:59", "Bo"),
    ("03-03T00:00:00", ""),
    ("03-07T03:00:00", ""),
    ("03-07T23:00:00", "Ann"),
  ])
}

test "shifts follow the wall clock, and leave no gap when it changes" {
  var desk = Desk(["SHIFT Ann sat 22:00 01:30", "SHIFT Bo sun 01:30 07:00"])
  expect_admitted(edit desk, [
    ("03-28T00:44:59", "Ann"),
    ("03-28T00:59:59", "Ann Bo"),
    ("03-28T01:00:00", "Bo"),  // The clocks jump from 01:00 to 02:00.
    ("03-28T05:59:59", "Bo"),
    ("03-28T06:00:00", ""),
    ("10-31T00:29:59", "Ann Bo"),
    ("10-31T00:30:00", "Bo"),  // This is the first of two times that they show 01:30.
    ("10-31T01:10:00", "Bo"),
    ("10-31T06:59:59", "Bo"),
    ("10-31T07:00:00", ""),
  ])
}

test "a revoked badge is refused during its holder's shift, and a replacement works" {
  var desk = Desk(["SHIFT Ann mon 00:00 08:00", "REVOKE 11", "BADGE 21 Ann"])
  expect desk.knock(11) == :refuse(:revoked("Ann"))
  expect desk.knock(21) == :admit(desk.now + 30s, :on_shift("Ann"))
}

fn night_with_backups() -> Desk { Desk(["SHIFT Ann mon 23:30 07:00", "BACKUPS 1 20 Cy Bo Di"]) }

fn arrive_at(edit desk: Desk, when: Str, badge: Badge) -> Verdict {
  desk.now = moment(when)
  :admit(_, verdict) = desk.knock(badge) else panic("{badge} wasn't admitted at {when}")
  verdict
}

test "while nobody has arrived, the backups become eligible in turn" {
  var desk = night_with_backups()
  expect_admitted(edit desk, [
    ("03-01T23:49:59", "Ann"),
    ("03-01T23:50:00", "Ann Cy"),
    ("03-02T00:09:59", "Ann Cy"),
    ("03-02T00:10:00", "Ann Bo Cy"),
    ("03-02T06:59:59", "Ann Bo Cy Di"),
    ("03-02T07:00:00", ""),
  ])
  desk.ok("BACKUPS 1")
  expect desk.admitted_at("03-02T06:00:00") == "Ann"
}

test "the assistant's arrival calls off the backups, for that night only" {
  var desk = night_with_backups()
  expect arrive_at(edit desk, "03-01T23:15:00", 11) == :on_shift("Ann")
  expect_admitted(edit desk, [("03-02T03:00:00", "Ann"), ("03-09T03:00:00", "Ann Bo Cy Di")])
}

test "being refused for coming too early isn't an arrival" {
  var desk = night_with_backups()
  desk.now = moment("03-01T23:00:00")
  expect desk.knock(11) == :refuse(:not_due("Ann"))
  expect desk.admitted_at("03-01T23:50:00") == "Ann Cy"
}

test "a backup who comes has the shift, and the late assistant still gets in" {
  var desk = night_with_backups()
  expect arrive_at(edit desk, "03-02T00:10:00", 12) == :covering("Bo", "Ann")
  expect desk.admitted_at("03-02T01:00:00") == "Ann Bo"
  expect arrive_at(edit desk, "03-02T02:00:00", 11) == :on_shift("Ann")
  expect_admitted(edit desk, [("03-02T03:00:00", "Ann Bo"), ("03-02T07:00:00", "")])
}

test "no turn is wasted on a revoked backup, or on the absent assistant" {
  var desk = Desk(["SHIFT Ann mon 08:00 16:00", "BACKUPS 1 10 Ann Bo Cy Di", "REVOKE 12"])
  expect desk.admitted_at("03-01T08:10:00") == "Ann Cy"
}

test "sending away whoever came opens the shift to the other backups" {
  var desk = night_with_backups()
  _ = arrive_at(edit desk, "03-01T23:30:00", 11)
  desk.ok("REVOKE 11")
  expect arrive_at(edit desk, "03-02T01:00:00", 12) == :covering("Bo", "Ann")
  desk.ok("BACKUPS 1 20 Cy Di")
  expect desk.admitted_at("03-02T01:00:00") == "Cy Di"
}

test "one person doesn't fill two places in a shift that needs three" {
  var desk = Desk()
  for name in ["Ann", "Bo", "Cy"] { desk.ok("SHIFT {name} mon 08:00 16:00") }
  desk.ok("BACKUPS 1 10 Cy Di Ed")
  desk.ok("BACKUPS 2 10 Cy Di Ed")
  expect arrive_at(edit desk, "03-01T09:00:00", 13) == :on_shift("Cy")
  expect arrive_at(edit desk, "03-01T09:00:00", 14) == :covering("Di", "Ann")
  expect arrive_at(edit desk, "03-01T09:01:00", 14) == :covering("Di", "Ann")
  expect arrive_at(edit desk, "03-01T09:02:00", 15) == :covering("Ed", "Bo")
}

test "a swap changes who gets in only once it's approved, and only on its date" {
  var desk =
    Desk(["SHIFT Ann mon 22:00 07:00", "SWAP 1 2027-03-01 Bo", "SWAP 1 2027-03-01 Cy", "DECLINE 2"])
  expect desk.admitted_at("03-02T03:00:00") == "Ann"
  expect desk.send("APPROVE 2") == "ERR missing"
  desk.ok("APPROVE 1")
  expect_admitted(edit desk, [("03-02T03:00:00", "Bo"), ("03-09T03:00:00", "Ann")])
}

test "a trade exchanges two duties, and each keeps its backups" {
  var desk = Desk(["SHIFT Ann mon 08:00 16:00", "SHIFT Bo tue 08:00 16:00", "BACKUPS 1 10 Bo Cy"])
  for line in ["SWAP 1 2027-03-01 2 2027-03-02", "APPROVE 1"] { desk.ok(line) }
  expect_admitted(edit desk, [
    ("03-01T08:00:00", "Bo"),
    ("03-02T08:10:00", "Ann"),
    ("03-01T08:10:00", "Bo Cy"),
  ])
  expect arrive_at(edit desk, "03-01T08:10:00", 13) == :covering("Cy", "Bo")
}

test "after a swap during a shift, it's the new assistant who has to arrive" {
  var desk = night_with_backups()
  _ = arrive_at(edit desk, "03-01T23:30:00", 11)
  for line in ["SWAP 1 2027-03-01 Ed", "APPROVE 1"] { desk.ok(line) }
  expect desk.admitted_at("03-01T23:50:00") == "Cy Ed"

  _ = arrive_at(edit desk, "03-01T23:50:00", 13)
  for line in ["SWAP 1 2027-03-01 Cy", "APPROVE 2"] { desk.ok(line) }
  expect desk.admitted_at("03-02T03:00:00") == "Cy"
}

test "an invitation admits its guest for just its period, unless it's withdrawn" {
  var desk = Desk(["INVITE Ed 2027-06-01T22:00 2027-06-02T09:00"])
  expect_admitted(edit desk, [
    ("06-01T20:59:59", ""),
    ("06-01T21:00:00", "Ed"),
    ("06-02T07:59:59", "Ed"),
    ("06-02T08:00:00", ""),
  ])
  expect arrive_at(edit desk, "06-02T07:00:00", 15) == :invited("Ed")
  desk.ok("UNINVITE 1")
  expect desk.admitted_at("06-02T07:00:00") == ""
}

test "a guest doesn't call off the backups, and can't use a revoked badge" {
  var desk = night_with_backups()
  desk.ok("INVITE Ed 2027-03-01T23:00 2027-03-02T09:00")
  expect arrive_at(edit desk, "03-01T23:40:00", 15) == :invited("Ed")
  desk.ok("REVOKE 15")
  expect desk.admitted_at("03-01T23:50:00") == "Ann Cy"
}

test "an assistant who hands a shift over and takes it back has to arrive again" {
  var desk = night_with_backups()
  _ = arrive_at(edit desk, "03-01T23:30:00", 11)
  for line in ["SWAP 1 2027-03-01 Ed", "APPROVE 1", "SWAP 1 2027-03-01 Ann", "APPROVE 2"] {
    desk.ok(line)
  }

  expect desk.admitted_at("03-01T23:50:00") == "Ann Cy"
}

test "a backup who was sent away doesn't call off the others when he's put back on the list" {
  var desk = night_with_backups()
  _ = arrive_at(edit desk, "03-01T23:50:00", 13)
  for line in ["BACKUPS 1 20 Bo Di", "BACKUPS 1 20 Cy Bo Di"] { desk.ok(line) }
  expect desk.admitted_at("03-02T01:00:00") == "Ann Bo Cy Di"
  expect desk.send("LIST 2027-03-01") == "OK\n1 Ann 2027-03-01T23:30 2027-03-02T07:00 earlier Cy"
}

test "a backup who was sent away has to arrive again if he's given the shift" {
  var desk = night_with_backups()
  _ = arrive_at(edit desk, "03-01T23:50:00", 13)
  for line in ["BACKUPS 1 20 Bo Di", "SWAP 1 2027-03-01 Cy", "APPROVE 1"] { desk.ok(line) }
  expect desk.admitted_at("03-02T01:00:00") == "Bo Cy Di"
}

test "a backup who takes a shift over and then hands it on no longer calls off the others" {
  var desk = night_with_backups()
  _ = arrive_at(edit desk, "03-01T23:50:00", 13)
  for line in ["SWAP 1 2027-03-01 Cy", "APPROVE 1", "SWAP 1 2027-03-01 Ed", "APPROVE 2"] {
    desk.ok(line)
  }

  expect desk.admitted_at("03-02T01:00:00") == "Bo Cy Di Ed"
}

test "while the owner is away, only his invitations admit anyone else" {
  var desk = night_with_backups()
  desk.ok("AWAY 2027-03-02T01:00 2027-03-09T02:00")
  desk.ok("AWAY 2027-03-09T01:00 2027-03-09T03:00")
  desk.ok("INVITE Ed 2027-03-02T02:00 2027-03-02T03:00")
  _ = arrive_at(edit desk, "03-01T23:50:00", 13)
  expect_admitted(edit desk, [
    ("03-02T00:59:59", "Ann Cy"),
    ("03-02T01:00:00", ""),
    ("03-02T02:00:00", "Ed"),
    ("03-08T23:15:00", ""),
    ("03-09T02:59:59", ""),
  ])
  expect desk.knock(1) is :admit(_, :owner)
  expect arrive_at(edit desk, "03-09T03:00:00", 11) == :on_shift("Ann")
}

test "once the owner is back, whoever had come has to come again, and the turns start afresh" {
  var desk = night_with_backups()
  for badge in each([11], [13], [13, 11]) { _ = arrive_at(edit desk, "03-01T23:50:00", badge) }
  is_early = each(false, true)
  desk.ok("AWAY 2027-03-02T01:00 2027-03-02T0{if is_early { 6 } else { 2 }}:00")
  desk.now = moment("03-02T02:00:00")
  if is_early { desk.ok("BACK 1") }
  expect_admitted(edit desk, [
    ("03-02T02:19:59", "Ann"),
    ("03-02T02:20:00", "Ann Cy"),
    ("03-02T02:40:00", "Ann Bo Cy"),
    ("03-08T23:50:00", "Ann Cy"),
  ])

  // Her new arrival doesn't bring back Cy's.
  _ = arrive_at(edit desk, "03-02T03:00:00", 11)
  expect desk.admitted_at("03-02T03:00:00") == "Ann"
}

test "a cover from before an absence isn't an arrival if the shift is handed to them after it" {
  var desk = night_with_backups()
  _ = arrive_at(edit desk, "03-01T23:50:00", 13)
  desk.ok("AWAY 2027-03-02T01:00 2027-03-02T02:00")
  desk.now = moment(each("03-02T01:30:00", "03-02T02:00:00"))
  for line in ["SWAP 1 2027-03-01 Cy", "APPROVE 1"] { desk.ok(line) }
  expect desk.admitted_at("03-02T02:20:00") == "Bo Cy"
}

// The store's time stands still for up to a minute if the clock is set back.
test "arrivals and returns count in their order, even in the same millisecond" {
  var desk = night_with_backups()
  for absence in 1..=2 {
    _ = arrive_at(edit desk, "03-02T01:00:00", 11)
    expect desk.admitted_at("03-02T02:00:00") == "Ann"
    desk.now = moment("03-02T01:00:00")
    for line in ["AWAY 2027-03-02T01:00 2027-03-03T00:00", "BACK {absence}"] { desk.ok(line) }
    expect desk.admitted_at("03-02T01:20:00") == "Ann Cy"
  }
}

test "the turns count from the last return while the clocks repeat an hour" {
  var desk = Desk(["SHIFT Ann sat 22:00 07:00", "BACKUPS 1 15 Bo"])
  for _ in 0..2 { desk.ok("AWAY 2027-10-30T23:00 2027-10-31T06:00") }
  for (when, line) in [("10-31T01:05:00", "BACK 2"), ("10-31T01:30:00", "BACK 1")] {
    expect desk.admitted_at(when) == ""
    desk.ok(line)
  }

  expect_admitted(edit desk, [("10-31T01:44:59", "Ann"), ("10-31T01:45:00", "Ann Bo")])
}
