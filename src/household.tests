// The household that the owner's own cases start from, and the steps that they share. The times are
// in January 2027, in London.
import ./scene { knock, order, owner, set_clock, with_server }

pub table Person | badge: Int | called: Str {
  ann            | 1001       | "Ann"
  bo             | 1002       | "Bo"
  cy             | 1003       | "Cy"
}

pub fn expect_refused(when: Str, who: Person) {
  set_clock(when)
  expect (when, knock(who.badge))
    == (when, "REFUSE {who.called} is at the door, but isn't due now.")
}

pub fn expect_admitted(when: Str, who: Person, reason: Str) {
  set_clock(when)
  expect (when, knock(who.badge)) == (when, "ADMIT {who.called} is here{reason}.")
}

pub const on_shift = " for the shift"
pub const for_ann = " to cover for Ann"

pub fn expect_row(day: Str, row: Str) { expect owner("LIST 2027-01-{day}") == "OK\n{row}" }

// Saves the household on Monday the 4th, and then moves the clock. Nobody has come yet.
pub fn with_household(at: Str = "01-11T08:00:00", steps: fn()) {
  with_server(() => {
    set_clock("01-04T08:00:00")
    order(["BADGE 1001 Ann", "BADGE 1002 Bo", "BADGE 1003 Cy"])
    expect owner("SHIFT Ann mon,tue 09:00 17:00") == "OK 1"
    order(["BACKUPS 1 15 Bo Cy"])
    set_clock(at)
    steps()
  })
}
