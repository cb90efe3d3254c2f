// The times here are UTC, which is London's time until March 28 and from October 31.
import tzdata
import ./desk { Desk, moment }

// Ann and Bo come for shift 1 on Monday, and Bo is first.
fn worked_monday() -> Desk {
  var desk = Desk(["SHIFT Ann mon 08:00 16:00", "BACKUPS 1 15 Bo"])
  desk.now = moment("03-01T09:00:00")
  for badge in [12, 11] { _ = desk.knock(badge) }
  desk
}

const as_worked = "OK\n1 Ann 2027-03-01T08:00 2027-03-01T16:00 arrived covered by Bo"

// Each of these would change that row while its shift is under way.
const changes: [Str] = [
  "REVOKE 11",
  "REVOKE 12",
  "BACKUPS 1",
  "DROP 1",
  "SHIFT Cy mon 08:00 16:00",
  "AWAY 2027-03-01T00:00 2027-03-01T23:00",
]

test "a change counts in a shift's last millisecond, and not once it has ended" {
  var desk = worked_monday()
  is_over = each(false, true)
  desk.now = moment("03-01T16:00:00") - if is_over { 0ms } else { 1ms }
  desk.ok(changes[each(0..changes.size)])
  desk.now = moment("03-02T00:00:00")
  expect (desk.send("LIST 2027-03-01") == as_worked) == is_over
}

test "a row follows the owner until its date's new hours end, and not its usual ones" {
  var desk = worked_monday()
  (ends, is_over) = each(("12:00", true), ("20:00", false))
  desk.ok("HOURS 1 2027-03-01 08:00 {ends}")
  desk.now = moment(if is_over { "03-01T13:00:00" } else { "03-01T17:00:00" })
  desk.ok(changes[each(0..4)])
  desk.now = moment("03-02T00:00:00")
  expect (desk.send("LIST 2027-03-01") == as_worked.replace("16:00", ends)) == is_over
}

test "a return takes away a shift's arrivals in its last millisecond, and not once it has ended" {
  var desk = worked_monday()
  desk.ok("AWAY 2027-03-01T12:00 2027-03-02T00:00")
  is_over = each(false, true)
  desk.now = moment("03-01T16:00:00") - if is_over { 0ms } else { 1ms }
  desk.ok("BACK 1")
  row = if is_over {
    as_worked
  } else {
    "OK\n1 Ann 2027-03-01T08:00 2027-03-01T16:00 earlier Bo Ann"
  }

  expect desk.send("LIST 2027-03-01") == "{row} away"

  desk.home.zone =
    tzdata.load(each("Europe/London", "America/New_York", "Asia/Tokyo")) else panic("not a zone")
  desk.now = moment("03-03T00:00:00")
  expect desk.send("LIST 2027-03-01") == "{row} away"
}

test "a row is only away if an absence takes in some of its hours, and it isn't cancelled" {
  var desk =
    Desk(["SHIFT Ann sun 00:00 02:00", "SHIFT Bo sun 01:15 07:00", "SHIFT Cy sun 00:00 07:00"])

  // The clocks skip from 01:00 to 02:00, so the first two shifts meet at 02:00.
  (period, away) =
    each(("00:30 _01:45", [1, 3]), ("01:30 _03:00", [2, 3]), ("07:00 _08:00", [0, 0]))
  desk.ok("AWAY _{period}".replace("_", "2027-03-28T"))
  for i, row in desk.send("LIST 2027-03-28").lines() {
    expect row.ends_with(" away") == (i > 0 and away.has(i))
  }

  desk.ok("CANCEL 3 2027-03-28")
  expect desk.send("LIST 2027-03-28").ends_with("T07:00 cancelled")
}

test "an arrival or a cover that had stopped counting doesn't come back later" {
  var desk = worked_monday()
  for line in ["REVOKE 11", "BACKUPS 1 15 Cy"] { desk.ok(line) }
  desk.now = moment("03-01T16:00:00")
  for line in ["REVOKE 11", "BADGE 21 Ann", "BACKUPS 1 15 Bo", "BACKUPS 1 15 Bo Cy", "DROP 1"] {
    desk.ok(line)
    expect desk.send("LIST 2027-03-01")
      == "OK\n1 Ann 2027-03-01T08:00 2027-03-01T16:00 earlier Bo Ann"
  }
}

test "a shift stays over while the clocks repeat the hour in which it ended" {
  var desk = Desk(["SHIFT Ann sat 22:00 01:30"])
  desk.now = moment("10-30T21:00:00")
  _ = desk.knock(11)
  desk.now = moment("10-31T01:10:00")  // This is the second time that they show 01:10.
  for line in ["SHIFT Bo sat 22:00 01:30", "REVOKE 11", "DROP 1"] { desk.ok(line) }
  expect desk.send("LIST 2027-10-30") == "OK\n1 Ann 2027-10-30T22:00 2027-10-31T01:30 arrived"
}

test "a finished row stays if the server is given another zone" {
  var desk = worked_monday()
  desk.now = moment("03-01T16:00:00")
  for line in changes { desk.ok(line) }
  desk.home.zone = tzdata.load(each("America/New_York", "Asia/Tokyo")) else panic("not a zone")
  expect desk.send("LIST 2027-03-01") == as_worked
}

test "after the clock is set back, a change counts for the shifts that it says aren't over" {
  var desk = worked_monday()
  desk.now = moment("12-01T00:00:00")
  desk.ok("BACKUPS 1 15 Cy")
  desk.now = moment("03-08T09:00:00")
  desk.ok("BACKUPS 1 15 Di")
  _ = desk.knock(14)
  expect desk.send("LIST 2027-03-01") == as_worked
  expect desk.send("LIST 2027-03-08") == "OK\n1 Ann 2027-03-08T08:00 2027-03-08T16:00 covered by Di"
}

test "a shift that's listed for the past lets nobody in and takes no commands, once it's dropped" {
  var desk = worked_monday()
  desk.ok("SWAP 1 2027-03-08 Cy")
  desk.now = moment("03-02T00:00:00")
  desk.ok("DROP 1")
  expect desk.send("LIST 2027-03-01") == as_worked
  for when in ["03-08T09:00:00", "03-01T09:00:00"] {
    expect desk.admitted_at(when) == ""
    expect desk.send("BACKUPS 1") == "ERR missing" and desk.send("APPROVE 1") == "ERR no_duty"
    expect desk.send("SWAP 1 2027-03-01 Cy") == "ERR no_duty"
  }
}

test "a badge whose arrival is still listed opens nothing once it's revoked" {
  var desk = worked_monday()
  desk.now = moment("03-02T00:00:00")
  for line in ["REVOKE 11", "REVOKE 12"] { desk.ok(line) }
  expect desk.send("LIST 2027-03-01") == as_worked
  expect desk.admitted_at(each("03-08T09:00:00", "03-01T09:00:00")) == ""
}

test "a row names the first ten who came earlier, each once, and none that it shows as there" {
  names = List.filled_by(14, i => "P{i}".pad_end(40, 'x'))
  var desk = Desk(["SHIFT Ann mon 08:00 16:00"])
  desk.now = moment("03-01T09:00:00")
  for i, name in names { desk.ok("BADGE {100 + i} {name}") }
  for number, i in List.filled_by(14, i => i) + [3, 0] {
    desk.ok("SWAP 1 2027-03-01 {names[i]}")
    desk.ok("APPROVE {number + 1}")
    expect desk.knock(100 + i) is :admit(_, _)
  }

  row = "OK\n1 {names[0]} 2027-03-01T08:00 2027-03-01T16:00"
  expect desk.send("LIST 2027-03-01") == "{row} arrived earlier {names[1..11].join(" ")}"
  desk.ok("DROP 1")
  expect desk.send("LIST 2027-03-01") == "{row} earlier {names[..10].join(" ")} cancelled"
}

test "a date that someone came for keeps its row if its shift is dropped before that day begins" {
  var desk = Desk(["SHIFT Ann tue 00:00 08:00"])
  desk.now = moment("03-01T23:50:00")
  _ = desk.knock(11)
  desk.now = moment(each("03-01T23:55:00", "02-20T00:00:00"))  // The clock may have been set back.
  desk.ok("DROP 1")
  expect desk.send("LIST 2027-03-02")
    == "OK\n1 Ann 2027-03-02T00:00 2027-03-02T08:00 earlier Ann cancelled"
  expect desk.send("LIST 2027-03-09") == "OK"
}
