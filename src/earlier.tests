// A row names whoever came for its shift, even once their arrival has stopped counting.
import server/scenarios { power_loss, start }
import ./household {
  Person, expect_admitted, expect_refused, expect_row, for_ann, on_shift, with_household,
}
import ./scene { knock, order, owner, set_clock }

with scenarios

const hours = "2027-01-11T09:00 2027-01-11T17:00"

test "someone who came before the owner went out is named as earlier, through a power failure" {
  with_household(() => {
    expect_admitted("01-11T09:00:00", :ann, on_shift)
    set_clock("01-11T10:00:00")
    expect owner("AWAY 2027-01-11T13:00 2027-01-11T15:00") == "OK 1"
    set_clock("01-11T15:05:00")
    expect_row("11", "1 Ann {hours} earlier Ann away")
    expect_admitted("01-11T15:15:00", :bo, for_ann)
    set_clock("01-11T18:00:00")
    for _ in 0..2 {
      expect_row("11", "1 Ann {hours} covered by Bo earlier Ann away")
      power_loss()
      start([])
    }
  })
}

test "someone whose badge is replaced is named as earlier, unless they show the new one" {
  with_household(() => {
    expect_admitted("01-11T09:00:00", :ann, on_shift)
    set_clock("01-11T16:50:00")
    order(["REVOKE 1001", "BADGE 1004 Ann"])
    shows_it = each(false, true)
    set_clock("01-11T16:55:00")
    if shows_it { expect knock(1004) == "ADMIT Ann is here for the shift." }
    set_clock("01-11T18:00:00")
    expect_row("11", "1 Ann {hours} {if shows_it { "arrived" } else { "earlier Ann" }}")
  })
}

fn with_both_there(steps: fn()) {
  with_household(() => {
    expect_admitted("01-11T09:20:00", :bo, for_ann)
    expect_admitted("01-11T09:40:00", :ann, on_shift)
    set_clock("01-11T16:50:00")
    steps()
  })
}

test "a date that someone came for keeps its row if it's cancelled or its shift is dropped" {
  with_both_there(() => {
    line = each("DROP 1", "CANCEL 1 2027-01-11")
    order([line])
    for when in ["01-11T16:55:00", "01-11T18:00:00"] {
      for who in Person.all { expect_refused(when, who) }
      expect_row("11", "1 Ann {hours} earlier Bo Ann cancelled")
      if line == "DROP 1" {
        expect owner("LIST 2027-01-12") == "OK" and owner("LIST shifts") == "OK"
      }
    }
  })
}

test "someone whose shift is handed over is named as earlier" {
  with_both_there(() => {
    expect owner("SWAP 1 2027-01-11 Cy") == "OK 1"
    order(["APPROVE 1"])
    for when in ["01-11T16:55:00", "01-11T18:00:00"] {
      expect_refused(when, :ann)
      expect_row("11", "1 Cy {hours} covered by Bo earlier Ann")
    }
  })
}
