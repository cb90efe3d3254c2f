// The record of the past. A row names whoever came for its shift, even once their arrival has
// stopped counting, and stays as it is when that shift is over.
import server/scenarios { move_clock, power_loss, start }
import ./household {
  Person, expect_admitted, expect_refused, expect_row, for_ann, on_shift, with_household,
}
import ./scene { expect_answers, knock, order, owner, set_clock, with_server }

with scenarios

const hours = "2027-01-11T09:00 2027-01-11T17:00"

test "someone who came before the owner went out is named as earlier, through a power failure" {
  with_household(() => {
    expect_admitted("01-11T09:00:00", :ann, on_shift)
    set_clock("01-11T10:00:00")
    expect owner("AWAY 2027-01-11T13:00 2027-01-11T15:00") == "OK 1"
    set_clock("01-11T15:05:00")
    expect_row("11", "1 Ann {hours} earlier Ann away")
    expect_admitted("01-11T15:15:00", :bo, for_ann)
    set_clock("01-11T18:00:00")
    for _ in 0..2 {
      expect_row("11", "1 Ann {hours} covered by Bo earlier Ann away")
      power_loss()
      start([])
    }
  })
}

test "someone whose badge is replaced is named as earlier, unless they show the new one" {
  with_household(() => {
    expect_admitted("01-11T09:00:00", :ann, on_shift)
    set_clock("01-11T16:50:00")
    order(["REVOKE 1001", "BADGE 1004 Ann"])
    shows_it = each(false, true)
    set_clock("01-11T16:55:00")
    if shows_it { expect knock(1004) == "ADMIT Ann is here for the shift." }
    set_clock("01-11T18:00:00")
    expect_row("11", "1 Ann {hours} {if shows_it { "arrived" } else { "earlier Ann" }}")
  })
}

fn with_both_there(steps: fn()) {
  with_household(() => {
    expect_admitted("01-11T09:20:00", :bo, for_ann)
    expect_admitted("01-11T09:40:00", :ann, on_shift)
    set_clock("01-11T16:50:00")
    steps()
  })
}

test "a date that someone came for keeps its row if it's cancelled or its shift is dropped" {
  with_both_there(() => {
    line = each("DROP 1", "CANCEL 1 2027-01-11")
    order([line])
    for when in ["01-11T16:55:00", "01-11T18:00:00"] {
      for who in Person.all { expect_refused(when, who) }
      expect_row("11", "1 Ann {hours} earlier Bo Ann cancelled")
      if line == "DROP 1" {
        expect owner("LIST 2027-01-12") == "OK" and owner("LIST shifts") == "OK"
      }
    }
  })
}

test "someone whose shift is handed over is named as earlier" {
  with_both_there(() => {
    expect owner("SWAP 1 2027-01-11 Cy") == "OK 1"
    order(["APPROVE 1"])
    for when in ["01-11T16:55:00", "01-11T18:00:00"] {
      expect_refused(when, :ann)
      expect_row("11", "1 Cy {hours} covered by Bo earlier Ann")
    }
  })
}

test "who came last week doesn't change when next week does, or after a power failure" {
  with_server(() => {
    set_clock("02-01T09:00:00")
    order(["BADGE 11 Ann", "BADGE 12 Bo", "BADGE 13 Cy", "BADGE 14 Di"])
    expect owner("SHIFT Ann mon,tue 22:00 07:00") == "OK 1"
    order(["BACKUPS 1 15 Bo Cy"])
    set_clock("02-01T22:00:00")
    expect knock(11).starts_with("ADMIT")
    set_clock("02-02T22:20:00")
    expect knock(12).starts_with("ADMIT")

    set_clock("02-03T12:00:00")
    order(["REVOKE 11", "BADGE 21 Ann"])
    worked = "OK\n1 Ann 2027-02-01T22:00 2027-02-02T07:00 arrived"
    expect owner("LIST 2027-02-01") == worked

    order(["BACKUPS 1 15 Cy Di", "REVOKE 12"])
    covered_by_bo = "OK\n1 Ann 2027-02-02T22:00 2027-02-03T07:00 covered by Bo"
    expect owner("LIST 2027-02-02") == covered_by_bo

    set_clock("02-08T22:00:00")
    expect knock(21).starts_with("ADMIT")
    set_clock("02-08T23:00:00")
    order(["REVOKE 21", "BADGE 31 Ann"])
    expect owner("LIST 2027-02-08") == "OK\n1 Ann 2027-02-08T22:00 2027-02-09T07:00 earlier Ann"
    set_clock("02-08T23:05:00")
    expect knock(14) == "ADMIT Di is here to cover for Ann."
    set_clock("02-09T07:00:00")
    order(["BACKUPS 1"])
    covered_by_di = "OK\n1 Ann 2027-02-08T22:00 2027-02-09T07:00 covered by Di earlier Ann"
    expect owner("LIST 2027-02-08") == covered_by_di

    expect_answers("owner", [("SWAP 1 2027-02-09 Cy", "OK 1"), ("APPROVE 1", "OK")])
    set_clock("02-15T23:00:00")
    order(["DROP 1"])
    missed = "OK\n1 Cy 2027-02-09T22:00 2027-02-10T07:00"
    expect owner("LIST 2027-02-09") == missed
    expect owner("LIST 2027-02-15") == "OK" and owner("LIST shifts") == "OK"
    expect knock(31) == "REFUSE Ann is at the door, but isn't due now."
    expect owner("DROP 1").starts_with("ERR missing")

    set_clock("02-16T06:59:00")
    expect owner("SHIFT Ann mon,tue 21:00 07:00") == "OK 2"
    set_clock("02-16T07:00:00")
    expect owner("SHIFT Di mon 22:00 07:00") == "OK 3"
    expect owner("LIST 2027-02-15") == "OK\n2 Ann 2027-02-15T21:00 2027-02-16T07:00"
    expect owner("LIST 2027-01-25") == "OK"

    power_loss()
    start([])
    for later in [0s, 24h * 731] {
      move_clock(later)
      order(["BACKUPS 2 15 Cy"])
      expect owner("LIST 2027-02-01") == worked
      expect owner("LIST 2027-02-02") == covered_by_bo
      expect owner("LIST 2027-02-08") == covered_by_di
      expect owner("LIST 2027-02-09") == missed
    }
  })
}

test "a date that keeps its row through a DROP can't be restored, changed or swapped" {
  with_household(() => {
    expect_admitted("01-11T10:00:00", :ann, on_shift)
    order(["DROP 1"])
    for line in ["RESTORE 1 2027-01-11", "HOURS 1 2027-01-11 09:00 18:00", "SWAP 1 2027-01-11 Bo"] {
      expect owner(line) == "ERR no_duty that shift doesn't begin on that date, or it's over"
    }

    expect knock(1001) == "REFUSE Ann is at the door, but isn't due now."
    expect_row("11", "1 Ann {hours} earlier Ann cancelled")
  })
}
