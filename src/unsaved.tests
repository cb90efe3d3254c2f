// What the owner is told, and who gets in, when something couldn't be saved.
import tasks
import time
import server/scenarios { checkpoint, move_clock, set_disk_fault, wait }
import ./main
import ./scene { knock, owner, request, send, warning }

with scenarios

// Moves the date to this time on Monday 2027-01-11.
fn set_clock(when: Str) {
  moment = time.parse("2027-01-11T{when}:00Z") else panic("not a time")
  move_clock(moment - Moment.from_ms(checkpoint().at))
}

// It's 09:00, and Ann's shift is beginning. The owner's badge is 4711.
fn with_household(steps: fn()) {
  settings = scene.settings.map(each => each.replace("OWNER_BADGE=1", "OWNER_BADGE=4711"))
  scenarios.run(main.main, settings: settings.map(each => each[..]), () => {
    set_clock("08:00")
    for line in [
      "BADGE 1001 Ann",
      "BADGE 1002 Bo",
      "BADGE 1003 Cy",
      "SHIFT Ann mon 09:00 17:00",
      "BACKUPS 1 15 Bo Cy",
    ] {
      expect owner(line).starts_with("OK")
    }

    set_clock("09:00")
    steps()
  })
}

test "the speaker says that a visit wasn't saved, until the disk works again" {
  with_household(() => {
    set_disk_fault(each(:full, :error))
    expect knock(1001) == "ADMIT Ann is here for the shift. The door can't save its records."
    set_disk_fault(:ok)
    expect knock(1001) == "ADMIT Ann is here for the shift."
  })
}

test "a visit that's saved after its warning is listed without it" {
  with_household(() => {
    set_disk_fault(:slow(5s))
    since = checkpoint()
    expect knock(1001) == "ADMIT Ann is here for the shift.{warning}"
    expect 2_000 <= checkpoint().at - since.at < 2_200
    wait(10s)
    expect owner("LIST visits") == "OK\n1 2027-01-11T09:00 admitted Ann is here for the shift."
  })
}

fn visit_count() -> Int { owner("LIST visits").lines().size - 1 }

// A visit that's behind a command has to wait for two syncs.
test "whatever the disk does, an answer has the warning exactly when its visit isn't listed" {
  fault: scenarios.DiskFault = each(:ok, :full, :error, :slow(500ms), :slow(1500ms), :slow(5s))
  (is_repeat, is_behind) = (each(false, true), each(false, true))
  with_household(() => {
    expect owner("REVOKE 1003") == "OK"
    for (badge, usual) in [
      (4711, "ADMIT _ Welcome home."),
      (1001, "ADMIT _ Ann is here for the shift."),
      (1002, "REFUSE Bo is at the door, but isn't due now."),
      (1003, "REFUSE Someone tried Cy's revoked badge."),
      (9999, "REFUSE Someone tried an unknown badge."),
    ] {
      (count, until) = (visit_count(), scene.now_seconds() + 30)
      knocking = request("keypad", "CHECK {badge}")
      if is_repeat { _ = send(knocking) }

      set_disk_fault(fault, optional: true)
      tasks.all(
        () => if is_behind { _ = owner("DECLINE 9") },
        () => {
          wait(10ms)
          answer = send(knocking)
          ending = if visit_count() > count { "" } else { warning }
          expect answer == usual.replace("_", "{until}") + ending
        },
      )
      set_disk_fault(:ok)
      wait(5s)
    }
  })
}

test "a keypad whose clock is wrong is just told the time, whatever the disk does" {
  with_household(() => {
    set_disk_fault(each(:full, :error, :slow(5s)))
    expect owner("DECLINE 9").starts_with("ERR unsaved")
    now = scene.now_seconds()
    expect send(request("keypad", "CHECK 4711", skew: -60)) == "CLOCK {now}"
  })
}
