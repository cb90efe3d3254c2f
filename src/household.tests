// The household that the owner's own cases start from, and the steps that they share. The times are
// in January 2027, in London.
import time
import server/scenarios { checkpoint, move_clock }
import ./main
import ./scene { knock, owner, request, send }

// Takes a day of the month and a time, as in "11T09:00:00".
pub fn set_clock(when: Str) {
  moment = time.parse("2027-01-{when}Z") else panic("not a time")
  move_clock(moment - Moment.from_ms(checkpoint().at))
}

pub fn expect_answers(sender: Str, cases: [(Str, Str)]) {
  for (line, answer) in cases { expect (line, send(request(sender, line))) == (line, answer) }
}

pub fn order(lines: [Str]) {
  for line in lines { expect (line, owner(line)) == (line, "OK") }
}

pub table Person | badge: Int | called: Str {
  ann            | 1001       | "Ann"
  bo             | 1002       | "Bo"
  cy             | 1003       | "Cy"
}

pub fn expect_refused(when: Str, who: Person) {
  set_clock(when)
  expect (when, knock(who.badge))
    == (when, "REFUSE {who.called} is at the door, but isn't due now.")
}

pub fn expect_admitted(when: Str, who: Person, reason: Str) {
  set_clock(when)
  expect (when, knock(who.badge)) == (when, "ADMIT {who.called} is here{reason}.")
}

pub const on_shift = " for the shift"
pub const for_ann = " to cover for Ann"

pub fn expect_row(day: Str, row: Str) { expect owner("LIST 2027-01-{day}") == "OK\n{row}" }

// It's 08:00 on Monday the 11th, and the owner's badge is 4711.
pub fn with_household(steps: fn()) {
  settings = scene.settings.map(each => each.replace("OWNER_BADGE=1", "OWNER_BADGE=4711"))
  scenarios.run(main.main, settings: settings.map(each => each[..]), () => {
    set_clock("04T08:00:00")
    order(["BADGE 1001 Ann", "BADGE 1002 Bo", "BADGE 1003 Cy"])
    expect owner("SHIFT Ann mon,tue 09:00 17:00") == "OK 1"
    order(["BACKUPS 1 15 Bo Cy"])
    set_clock("11T08:00:00")
    steps()
  })
}
