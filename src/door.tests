// The times here are UTC, which is London's time until March 28 and from October 31.
import ./desk { Desk }

fn expect_admitted(edit desk: Desk, cases: [(Str, Str)]) {
  for (when, names) in cases { expect (when, desk.admitted_at(when)) == (when, names) }
}

test "a shift admits its assistant from 15 minutes before it until it ends, every week" {
  var desk = Desk(["SHIFT Ann mon,wed 08:00 16:00", "SHIFT Bo mon 16:00 22:00"])
  expect_admitted(edit desk, [
    ("03-01T07:44:59", ""),
    ("03-01T07:45:00", "Ann"),
    ("03-01T15:59:59", "Ann Bo"),
    ("03-01T16:00:00", "Bo"),
    ("03-02T12:00:00", ""),
    ("03-03T12:00:00", "Ann"),
    ("03-08T12:00:00", "Ann"),
  ])
  desk.ok("DROP 1")
  expect desk.admitted_at("03-08T12:00:00") == ""
}

test "a shift can cross midnight and the end of the week, or last a whole day" {
  var desk = Desk(["SHIFT Ann sun 22:00 07:00", "SHIFT Bo tue 00:00 00:00"])
  expect_admitted(edit desk, [
    ("03-01T06:59:59", "Ann"),
    ("03-01T07:00:00", ""),
    ("03-01T23:45:00", "Bo"),
    ("03-02T23:59:59", "Bo"),
    ("03-03T00:00:00", ""),
    ("03-07T03:00:00", ""),
    ("03-07T23:00:00", "Ann"),
  ])
}

test "shifts follow the wall clock, and leave no gap when it changes" {
  var desk = Desk(["SHIFT Ann sat 22:00 01:30", "SHIFT Bo sun 01:30 07:00"])
  expect_admitted(edit desk, [
    ("03-28T00:44:59", "Ann"),
    ("03-28T00:59:59", "Ann Bo"),
    ("03-28T01:00:00", "Bo"),  // The clocks jump from 01:00 to 02:00.
    ("03-28T05:59:59", "Bo"),
    ("03-28T06:00:00", ""),
    ("10-31T00:29:59", "Ann Bo"),
    ("10-31T00:30:00", "Bo"),  // This is the first of two times that they show 01:30.
    ("10-31T01:10:00", "Bo"),
    ("10-31T06:59:59", "Bo"),
    ("10-31T07:00:00", ""),
  ])
}

test "a revoked badge is refused during its holder's shift, and a replacement works" {
  var desk = Desk(["SHIFT Ann mon 00:00 08:00", "REVOKE 11", "BADGE 21 Ann"])
  expect desk.knock(11) == :refuse(:revoked("Ann"))
  expect desk.knock(21) == :admit(desk.now + 30s, :on_shift("Ann"))
}
