import tzdata
import ./desk { Desk, moment }

test "each listing shows what was entered, in the home's time" {
  var desk = Desk([
    "REVOKE 14",
    "SHIFT Ann tue,mon,tue 22:00 07:00",
    "SHIFT Bo tue 07:00 15:00",
    "BACKUPS 1 20 Cy Bo",
    "SWAP 1 2027-06-01 2 2027-06-08",
    "SWAP 1 2027-03-01 Ed",
    "INVITE Ed 2027-06-02T14:00 2027-06-02T15:30",
    "INVITE Ed 2027-03-02T14:00 2027-03-02T15:30",
  ])
  desk.now = moment("06-01T21:30:00")
  for badge in [13, 11, 99] { _ = desk.knock(badge) }

  expect desk.send("LIST badges 12") == "OK\n13 Cy working\n14 Di revoked\n15 Ed working"
  expect desk.send("LIST shifts") == """
    OK
    1 Ann mon,tue 22:00 07:00 backups 20 Cy Bo
    2 Bo tue 07:00 15:00
    """
  expect desk.send("LIST 2027-06-01") == """
    OK
    1 Ann 2027-06-01T22:00 2027-06-02T07:00 arrived covered by Cy
    2 Bo 2027-06-01T07:00 2027-06-01T15:00
    """
  expect desk.send("LIST swaps")
    == "OK\n1 shift 1 on 2027-06-01 from Ann to Bo, shift 2 on 2027-06-08 from Bo to Ann"
  expect desk.send("LIST invitations") == "OK\n1 Ed 2027-06-02T14:00 2027-06-02T15:30"
  expect desk.send("LIST visits") == """
    OK
    3 2027-06-01T22:30 refused Someone tried an unknown badge.
    2 2027-06-01T22:30 admitted Ann is here for the shift.
    1 2027-06-01T22:30 admitted Cy is here to cover for Ann.
    """
}

test "a working badge's time is listed unless it's 30, and the owner's has no row" {
  var desk = Desk(["HOLD 1 120", "HOLD 11 90", "HOLD 12 300", "HOLD 13 10", "HOLD 14 60"])
  for line in ["HOLD 14 30", "REVOKE 11", "BADGE 21 Ann"] { desk.ok(line) }
  expect desk.send("LIST badges") == """
    OK
    11 Ann revoked
    12 Bo working hold 300
    13 Cy working hold 10
    14 Di working
    15 Ed working
    21 Ann working
    """
}

// Follows MORE to the end, and returns the rows' numbers.
fn all_pages(edit desk: Desk, what: Str) -> List<Int> {
  var numbers = List<Int>(), after = ""
  loop {
    answer = desk.send("LIST {what} {after}")
    expect answer.size <= wire.max_answer_size
    for line in answer.lines()[1..] {
      if line.cut(' ').0.to_int() is some(number) { numbers.push(number) }
    }

    after = answer.cut_text("\nMORE ").1 else return numbers
  }
}

test "a long listing comes in pages that each fit in a datagram, with no row lost" {
  var desk = Desk()
  long_names = List.filled_by(21, i => "{i}".pad_end(40, 'x'))
  for i, name in long_names { desk.ok("BADGE {100 + i} {name}") }
  for id in 1..=120 {
    desk.ok("SHIFT {long_names[0]} mon,tue,wed,thu,fri,sat,sun 08:00 16:00")
    desk.ok("BACKUPS {id} 1440 {long_names[1..].join(" ")}")
    desk.ok("SWAP {id} 2027-03-01 Bo")
    desk.ok("INVITE Bo 2027-03-01T10:00 2027-03-01T11:00")
    _ = desk.knock(1)
  }

  numbers = List.filled_by(120, i => i + 1)
  for what in ["shifts", "2027-03-01", "swaps", "invitations"] {
    expect all_pages(edit desk, what) == numbers
  }

  expect all_pages(edit desk, "visits") == numbers.reversed()
  expect all_pages(edit desk, "badges").size == 26
}

test "dropped shifts keep their places in a date's pages, and leave room for new ones" {
  var desk = Desk()
  for _ in 0..1_000 { desk.ok("SHIFT Ann mon 08:00 16:00") }
  expect desk.send("SHIFT Bo mon 16:00 22:00") == "ERR full"

  desk.now = moment("03-01T16:00:00")
  for id in 1..=1_000 by 10 {
    desk.ok("DROP {id}")
    desk.ok("SHIFT Bo mon 16:00 22:00")
  }

  expect desk.send("SHIFT Bo mon 16:00 22:00") == "ERR full"
  expect all_pages(edit desk, "2027-03-01") == List.filled_by(1_100, i => i + 1)
  expect all_pages(edit desk, "2027-03-08") == all_pages(edit desk, "shifts")
}

test "an extra shift takes up room until its hours are over, and keeps its row afterwards" {
  var desk = Desk()
  for _ in 0..1_000 { desk.ok("SHIFT Ann 2027-03-01 08:00 16:00") }
  for line in [
    "HOURS 1 2027-03-01 08:00 12:00",
    "HOURS 2 2027-03-01 08:00 20:00",
    "CANCEL 3 2027-03-01",
  ] {
    desk.ok(line)
  }

  adding = "SHIFT Bo tue 08:00 16:00"
  expect desk.send(adding) == "ERR full"

  desk.now = moment("03-01T12:00:00")
  expect desk.send(adding) == "OK 1001" and desk.send(adding) == "ERR full"

  desk.now = moment("03-01T16:00:00")
  rows = desk.send("LIST 2027-03-01")
  expect all_pages(edit desk, "shifts") == [2, 1_001]
  for _ in 0..998 { desk.ok(adding) }
  expect desk.send(adding) == "ERR full" and desk.send("LIST 2027-03-01") == rows
  expect all_pages(edit desk, "2027-03-01").size == 1_000
}

test "there's room for 1,000 unfinished absences, which are listed by number" {
  var desk = Desk()
  for i in 0..1_000 {
    desk.ok("AWAY 2027-03-01T08:00 {if i < 999 { 9999 - i } else { 2027 }}-03-01T09:00")
  }

  adding = "AWAY 2027-03-02T08:00 2027-03-02T09:00"
  expect desk.send(adding) == "ERR full"
  expect all_pages(edit desk, "away") == List.filled_by(1_000, i => i + 1)

  desk.now = moment("03-01T09:00:00")
  desk.ok("BACK 1")
  for answer in ["OK 1001", "OK 1002", "ERR full"] { expect desk.send(adding) == answer }
  expect all_pages(edit desk, "away") == List.filled_by(998, i => i + 2) + [1_001, 1_002]
}

test "an absence is listed from now if it has begun, even as the clocks change" {
  var desk = Desk(["AWAY 2027-03-28T01:30 2027-10-31T01:30"])
  expect desk.send("LIST away") == "OK\n1 2027-03-28T02:00 2027-10-31T01:30"
  desk.now = moment("10-31T01:10:00")  // This is the second time that they show 01:10.
  desk.ok("AWAY 2027-10-31T01:20 2027-10-31T02:00")
  expect desk.send("LIST away") == "OK\n2 2027-10-31T01:10 2027-10-31T02:00"
}

test "a standing invitation is listed with the end that was given, west of UTC too" {
  var desk = Desk(zone_name: "America/New_York")
  expect desk.send("INVITE Ann 2027-01-01T00:00 9999-12-31T23:59") == "OK 1"
  expect desk.send("LIST invitations") == "OK\n1 Ann 2027-01-01T00:00 9999-12-31T23:59"
}

test "in every zone, the calendar's first and last days are listed with the times that were given" {
  for zone_name in tzdata.names() {
    var desk = Desk(["SHIFT Ann fri 00:00 23:59"], zone_name)
    for hour in [0, 12, 23] {
      period = "0000-01-01T{hour.zero_pad(2)}:00 9999-12-31T{hour.zero_pad(2)}:59"
      desk.ok("INVITE Ann {period}")
      expect (zone_name, desk.send("LIST invitations").ends_with(period)) == (zone_name, true)
    }

    expect (zone_name, desk.send("LIST 9999-12-31"))
      == (zone_name, "OK\n1 Ann 9999-12-31T00:00 9999-12-31T23:59")

    last_day = "9999-12-31T00:00 9999-12-31T23:59"
    desk.ok("AWAY {last_day}")
    expect (zone_name, desk.send("LIST away")) == (zone_name, "OK\n1 {last_day}")
  }
}
