import ./desk { Desk }

fn expect_rejections(edit desk: Desk, cases: [(Str, Str)]) {
  for (line, rejection) in cases { expect (line, desk.send(line)) == (line, "ERR {rejection}") }
}

test "a badge is issued once, to someone who has no other" {
  var desk = Desk(["REVOKE 12", "REVOKE 12", "BADGE 22 Bo", "BADGE 23 Zoë"])
  expect_rejections(edit desk, [
    ("", "unknown"),
    ("OPEN", "unknown"),
    ("BADGE 30", "malformed"),
    ("BADGE -30 Flo", "malformed"),
    ("BADGE 1000000000000000000 Flo", "malformed"),
    ("BADGE 30 {"o".repeat(41)}", "malformed"),
    ("BADGE 30 Fl\0o", "malformed"),
    ("BADGE 11 Flo", "taken"),
    ("BADGE 012 Flo", "taken"),
    ("BADGE 30 Bo", "has_badge"),
    ("BADGE 1 Flo", "own_badge"),
    ("REVOKE 1", "own_badge"),
    ("REVOKE 30", "missing"),
  ])
}
