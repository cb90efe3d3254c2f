import ./desk { Desk, moment }

fn expect_rejections(edit desk: Desk, cases: [(Str, Str)]) {
  for (line, rejection) in cases { expect (line, desk.send(line)) == (line, "ERR {rejection}") }
}

test "a command with too few or too many arguments is malformed, and any other word is unknown" {
  var desk = Desk()
  for word in [
    "CHECK", "BADGE", "REVOKE", "HOLD", "SHIFT", "DROP", "BACKUPS", "CANCEL", "RESTORE", "HOURS",
    "SWAP", "APPROVE", "DECLINE", "INVITE", "UNINVITE", "AWAY", "BACK", "LIST",
  ] {
    expect_rejections(edit desk, [
      (word, "malformed"),
      ("{word} 1 1 1 1 1", "malformed"),
      ("{word.lower_ascii()} 1", "unknown"),
    ])
  }
}

test "a badge is issued once, to someone who has no other" {
  var desk = Desk(["REVOKE 12", "REVOKE 12", "BADGE 22 Bo", "BADGE 23 Zoë"])
  expect_rejections(edit desk, [
    ("", "unknown"),
    ("OPEN", "unknown"),
    ("BADGE 30", "malformed"),
    ("BADGE -30 Flo", "malformed"),
    ("BADGE 1000000000000000000 Flo", "malformed"),
    ("BADGE 30 {"o".repeat(41)}", "malformed"),
    ("BADGE 30 Fl\0o", "malformed"),
    ("BADGE 11 Flo", "taken"),
    ("BADGE 012 Flo", "taken"),
    ("BADGE 30 Bo", "has_badge"),
    ("BADGE 1 Flo", "own_badge"),
    ("REVOKE 1", "own_badge"),
    ("REVOKE 30", "missing"),
  ])
}

test "HOLD takes 10 to 300 whole seconds, for the owner's badge or one that works" {
  var desk = Desk(["REVOKE 12", "HOLD 1 10", "HOLD 01 300", "HOLD 11 300", "HOLD 13 010"])
  expect_rejections(edit desk, [
    ("HOLD", "malformed"),
    ("HOLD 11", "malformed"),
    ("HOLD 11 9", "malformed"),
    ("HOLD 1 301", "malformed"),
    ("HOLD 11 60.5", "malformed"),
    ("HOLD 11 +60", "malformed"),
    ("HOLD 11 60 60", "malformed"),
    ("HOLD Ann 60", "malformed"),
    ("HOLD 99 0", "malformed"),
    ("HOLD 12 60", "missing"),
    ("HOLD 99 60", "missing"),
  ])
}

test "a shift needs a badge holder, weekdays or a date, and two times" {
  var desk = Desk(["REVOKE 12"])
  expect_rejections(edit desk, [
    ("SHIFT ann mon 08:00 16:00", "no_badge"),
    ("SHIFT Bo mon 08:00 16:00", "no_badge"),
    ("SHIFT Ann mon, 08:00 16:00", "malformed"),
    ("SHIFT Ann monday 08:00 16:00", "malformed"),
    ("SHIFT Ann mon 08:00 24:00", "malformed"),
    ("SHIFT Ann mon 08:00:30 16:00", "malformed"),
    ("SHIFT Bo 2027-02-28 08:00 16:00", "no_badge"),
    ("SHIFT Ann 2027-02-30 08:00 16:00", "malformed"),
    ("SHIFT Ann mon,2027-03-02 08:00 16:00", "malformed"),
    ("SHIFT Ann 2027-02-28 08:00 00:00", "period"),
    ("SHIFT Ann 9999-12-31 22:00 07:00", "period"),
    ("DROP 1", "missing"),
  ])
  expect desk.send("SHIFT Ann mon 08:00 16:00") == "OK 1"
  expect desk.send("DROP 1") == "OK"
  expect desk.send("SHIFT Ann mon 08:00 16:00") == "OK 2"
}

test "backups are different badge holders, with a wait of a minute or more" {
  var desk = Desk(["SHIFT Ann mon 08:00 16:00"]), crowd = ""
  for badge in 100..=120 {
    desk.ok("BADGE {badge} P{badge}")
    crowd.add(" P{badge}")
  }

  expect_rejections(edit desk, [
    ("BACKUPS 2 15 Bo", "missing"),
    ("BACKUPS 1 15 Flo", "no_badge"),
    ("BACKUPS 1 15 Bo Bo", "malformed"),
    ("BACKUPS 1 0 Bo", "malformed"),
    ("BACKUPS 1 Bo Cy", "malformed"),
    ("BACKUPS 1 15", "malformed"),
    ("BACKUPS 1 15{crowd}", "full"),
  ])
}

test "a swap is for a duty that isn't over, and to somebody else who has a badge" {
  var desk = Desk(["SHIFT Ann sun,mon 08:00 16:00", "SHIFT Bo fri 22:00 07:00", "REVOKE 13"])
  expect_rejections(edit desk, [
    ("SWAP 9 2027-03-01 Bo", "no_duty"),
    ("SWAP 1 2027-03-02 Bo", "no_duty"),
    ("SWAP 1 2027-02-28 Bo", "no_duty"),
    ("SWAP 2 9999-12-31 Ann", "no_duty"),
    ("SWAP 1 2027-03-01 2 2027-03-06", "no_duty"),
    ("SWAP 1 2027-02-30 Bo", "malformed"),
    ("SWAP 1 2027-03-01 Ann", "same"),
    ("SWAP 1 2027-03-01 1 2027-03-08", "same"),
    ("SWAP 1 2027-03-01 Cy", "no_badge"),
    ("APPROVE 1", "missing"),
    ("DECLINE 1", "missing"),
  ])
}

test "a swap can't be approved once it no longer means what it did" {
  var desk = Desk(["SHIFT Ann mon 08:00 16:00", "SHIFT Bo tue 08:00 16:00"])
  for swap in [
    "2 2027-03-02 Cy",
    "1 2027-03-01 2 2027-03-02",
    "1 2027-03-01 Di",
    "1 2027-03-01 Ed",
  ] {
    desk.ok("SWAP {swap}")
  }

  for line in ["APPROVE 1", "REVOKE 14"] { desk.ok(line) }
  expect_rejections(edit desk, [
    ("APPROVE 1", "missing"),
    ("APPROVE 2", "outdated"),
    ("APPROVE 3", "no_badge"),
  ])
  expect desk.admitted_at("03-01T12:00:00") == "Ann"  // Half of the trade didn't happen either.

  desk.now = moment("03-01T16:00:00")
  expect desk.send("APPROVE 4") == "ERR no_duty"
  desk.ok("SWAP 1 2027-03-08 Bo")
  expect desk.state.swaps.pending.all().keys() == [5]
}

test "a date can only be changed if its shift begins on it, and it isn't over" {
  var desk = Desk(["SHIFT Ann sun,mon 08:00 16:00", "SHIFT Bo fri 22:00 07:00"])
  for line in ["SHIFT Cy mon 08:00 16:00", "DROP 3"] { desk.ok(line) }
  word = each("CANCEL", "RESTORE", "HOURS")
  for slot in ["9 2027-03-01", "3 2027-03-01", "1 2027-03-02", "1 2027-02-28", "2 9999-12-31"] {
    expect_rejections(edit desk, [("{word} {slot}", "no_duty")])
  }

  expect_rejections(edit desk, [("{word} 1", "malformed"), ("{word} 1 2027-02-30", "malformed")])
}

test "a date's hours are two times that haven't both passed" {
  var desk = Desk(["SHIFT Ann mon,fri 08:00 16:00"])
  desk.now = moment("03-01T12:00:00")
  expect_rejections(edit desk, [
    ("HOURS 1 2027-03-01 08:00", "malformed"),
    ("HOURS 1 2027-03-01 08:00 24:00", "malformed"),
    ("HOURS 1 2027-03-01 08:00 12:00", "period"),
    ("HOURS 1 9999-12-31 22:00 07:00", "period"),
    ("HOURS 1 2027-03-02 08:00 12:00", "no_duty"),
  ])
}

test "a swap waits, and can be approved, until its date's new hours are over" {
  var desk = Desk(["SHIFT Ann mon,tue 08:00 16:00", "SWAP 1 2027-03-01 Bo", "SWAP 1 2027-03-02 Bo"])
  for line in ["HOURS 1 2027-03-01 08:00 18:00", "HOURS 1 2027-03-02 08:00 10:00"] { desk.ok(line) }
  desk.now = moment("03-01T17:00:00")
  expect desk.send("LIST swaps").lines().size == 3
  desk.ok("APPROVE 1")
  expect desk.admitted_at("03-01T17:00:00") == "Bo"

  desk.now = moment("03-02T10:00:00")
  expect desk.send("LIST swaps") == "OK" and desk.send("APPROVE 2") == "ERR no_duty"
}

test "no swap of a cancelled date is proposed or approved, but those that wait go on waiting" {
  var desk = Desk(["SHIFT Ann mon 08:00 16:00", "SHIFT Bo tue 08:00 16:00"])
  for swap in ["1 2027-03-01 2 2027-03-02", "2 2027-03-02 Di", "1 2027-03-01 Cy"] {
    desk.ok("SWAP {swap}")
  }

  for line in ["APPROVE 3", "CANCEL 2 2027-03-02", "SWAP 2 2027-03-09 Di"] { desk.ok(line) }
  expect_rejections(edit desk, [
    ("SWAP 2 2027-03-02 Ed", "no_duty"),
    ("SWAP 1 2027-03-01 2 2027-03-02", "no_duty"),
    ("APPROVE 1", "no_duty"),
    ("APPROVE 2", "no_duty"),
  ])
  for line in ["RESTORE 2 2027-03-02", "APPROVE 2"] { desk.ok(line) }
}

test "an invitation is for a badge holder, and a period that isn't over" {
  var desk = Desk()
  expect_rejections(edit desk, [
    ("INVITE Flo 2027-03-01T10:00 2027-03-01T11:00", "no_badge"),
    ("INVITE Ed 2027-03-01T10:00 2027-03-01T10:00", "period"),
    ("INVITE Ed 2027-02-28T10:00 2027-03-01T00:00", "period"),
    ("INVITE Ed 2027-03-01 2027-03-02", "malformed"),
    ("INVITE Ed 2027-03-01T10:00", "malformed"),
    ("UNINVITE 1", "missing"),
  ])
  expect desk.send("INVITE Ed 0000-01-01T00:00 9999-12-31T23:59") == "OK 1"
}

test "an absence is for a period that isn't over, and BACK is for one that isn't either" {
  var desk = Desk()
  expect_rejections(edit desk, [
    ("AWAY 2027-03-01T10:00 2027-03-01T10:00", "period"),
    ("AWAY 2027-02-28T10:00 2027-03-01T00:00", "period"),
    ("AWAY 2027-03-28T01:15 2027-03-28T02:00", "period"),  // The clocks skip all of that.
    ("AWAY 2027-03-01 2027-03-02", "malformed"),
    ("AWAY 2027-03-01T10:00", "malformed"),
    ("BACK", "malformed"),
    ("BACK 1", "missing"),
  ])
  for hour in ["00", "01", "09"] { desk.ok("AWAY 2027-03-01T{hour}:00 2027-03-01T{hour}:30") }
  desk.now = moment("03-01T00:30:00")
  desk.ok("BACK 3")
  desk.now = moment("03-01T01:00:00")
  desk.ok("BACK 2")
  expect_rejections(edit desk, [
    ("BACK 1", "missing"),
    ("BACK 2", "missing"),
    ("BACK 3", "missing"),
  ])
  expect desk.send("AWAY 0000-01-01T00:00 9999-12-31T23:59") == "OK 4"
}

// Each `_` stands for an argument.
const forms: [Str] = [
  "BADGE _ Flo",
  "BADGE 30 _",
  "REVOKE _",
  "HOLD _ 60",
  "HOLD 1 _",
  "SHIFT Bo _ 08:00 16:00",
  "SHIFT Bo fri _ _",
  "DROP _",
  "BACKUPS 1 _ Bo",
  "BACKUPS _ 5 _",
  "CANCEL 1 _",
  "RESTORE _ _",
  "HOURS 1 _",
  "HOURS 1 _ 22:00 07:00",
  "HOURS 1 2027-03-01 _ _",
  "SWAP 1 _ Bo",
  "SWAP 1 _ 2 _",
  "APPROVE _",
  "DECLINE _",
  "INVITE Ed _ _",
  "UNINVITE _",
  "AWAY _ 9999-12-31T23:59",
  "AWAY 0000-01-01T00:00 _",
  "LIST away _",
  "BACK _",
  "LIST _",
  "LIST visits _",
  "LIST 2027-03-01 _",
  "CHECK _",
  "_",
]

const odd_words: [Str] = [
  "", "0", "-1", "11", "1440", "9223372036854775807", "9223372036854775808", "00:00", "23:59",
  "0000-01-01", "9999-12-31", "0000-01-01T00:00", "9999-12-31T23:59", "2027-03-28T01:30", "é:é",
  ",",
]

test "no odd argument causes a panic, or shuts the owner out" (text: Text) {
  var desk = Desk(
    ["SHIFT Ann mon,fri,sat 22:00 07:00", "SHIFT Cy fri,sat 00:00 12:00"],
    zone_name: "Pacific/Apia",
  )
  for form in forms {
    for word in odd_words { _ = desk.send(form.replace("_", word)) }
    _ = desk.send(form.replace("_", text))
  }

  expect desk.send("LIST invitations").starts_with("OK")
  expect desk.knock(1) is :admit(_, :owner)
}
