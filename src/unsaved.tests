// What the owner is told, and who gets in, when something couldn't be saved.
import time
import server/scenarios { checkpoint, move_clock, set_disk_fault, wait }
import ./main
import ./scene { knock, owner, warning }

with scenarios

// Moves the date to this time on Monday 2027-01-11.
fn set_clock(when: Str) {
  moment = time.parse("2027-01-11T{when}:00Z") else panic("not a time")
  move_clock(moment - Moment.from_ms(checkpoint().at))
}

// It's 09:00, and Ann's shift is beginning. The owner's badge is 4711.
fn with_household(steps: fn()) {
  settings = scene.settings.map(each => each.replace("OWNER_BADGE=1", "OWNER_BADGE=4711"))
  scenarios.run(main.main, settings: settings.map(each => each[..]), () => {
    set_clock("08:00")
    for line in [
      "BADGE 1001 Ann",
      "BADGE 1002 Bo",
      "BADGE 1003 Cy",
      "SHIFT Ann mon 09:00 17:00",
      "BACKUPS 1 15 Bo Cy",
    ] {
      expect owner(line).starts_with("OK")
    }

    set_clock("09:00")
    steps()
  })
}

test "the speaker says that a visit wasn't saved, until the disk works again" {
  with_household(() => {
    set_disk_fault(each(:full, :error))
    expect knock(1001) == "ADMIT Ann is here for the shift. The door can't save its records."
    set_disk_fault(:ok)
    expect knock(1001) == "ADMIT Ann is here for the shift."
  })
}

test "a visit that's saved after its warning is listed without it" {
  with_household(() => {
    set_disk_fault(:slow(5s))
    since = checkpoint()
    expect knock(1001) == "ADMIT Ann is here for the shift.{warning}"
    expect 2_000 <= checkpoint().at - since.at < 2_200
    wait(10s)
    expect owner("LIST visits") == "OK\n1 2027-01-11T09:00 admitted Ann is here for the shift."
  })
}
