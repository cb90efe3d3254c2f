// Each badge's unlocking time, through the real main.
import tasks
import server/scenarios { power_loss, send_sigterm, set_disk_fault, start, wait }
import ./desk { moment }
import ./household { with_household }
import ./rejection { Rejection }
import ./scene { key_of, order, owner, request, send, set_clock, signed, stopped, warning }

with scenarios

const ten_o_clock = "01-11T10:00:00"  // This is 1799661600 in Unix time.

// Sends a check that has just this timestamp, at that time.
fn show(badge: Int, at: Str = ten_o_clock, id: Str = "") -> Text {
  sent = moment(at).seconds()
  if scene.now_seconds() < sent { set_clock(at) }
  chosen_id: Text = if id.is_empty() { scene.new_id() } else { id }
  send(signed(key_of("keypad"), "keypad {chosen_id} {sent} CHECK {badge}"))
}

test "the owner's time is his alone, and survives a power failure" {
  with_household(at: ten_o_clock, () => {
    order(["HOLD 4711 120"])
    expect show(4711) == "ADMIT 1799661720 Welcome home."
    expect show(1001) == "ADMIT 1799661630 Ann is here for the shift."
    power_loss()
    start([])
    expect show(4711, at: "01-11T11:00:00") == "ADMIT 1799665320 Welcome home."
  })
}

test "a backup and a guest get their own times" {
  with_household(at: ten_o_clock, () => {
    order(["HOLD 1002 300", "HOLD 1003 10"])
    expect owner("LIST badges")
      == "OK\n1001 Ann working\n1002 Bo working hold 300\n1003 Cy working hold 10"
    expect show(1002) == "ADMIT 1799661900 Bo is here to cover for Ann."
    expect owner("INVITE Cy 2027-01-11T10:00 2027-01-11T11:00") == "OK 1"
    expect show(1003) == "ADMIT 1799661610 Cy is here, as invited."
    order(["HOLD 1003 30"])
    expect owner("LIST badges").ends_with("\n1003 Cy working")
  })
}

test "a HOLD that's badly written, of no badge or from anyone else changes nothing" {
  with_household(at: ten_o_clock, () => {
    for line in ["HOLD 1001 9", "HOLD 1001 301", "HOLD 1001 60.5", "HOLD 1001"] {
      expect owner(line) == Rejection.malformed.line()
    }

    expect owner("HOLD 9999 60") == Rejection.missing.line()
    for sender in ["staff", "keypad"] {
      expect send(request(sender, "HOLD 1001 60")) == Rejection.forbidden.line()
    }

    expect show(1001) == "ADMIT 1799661630 Ann is here for the shift."
  })
}

test "a revoked badge has no time, and its replacement starts at 30" {
  with_household(at: ten_o_clock, () => {
    order(["HOLD 1001 90", "REVOKE 1001"])
    expect owner("LIST badges").lines()[1] == "1001 Ann revoked"
    expect owner("HOLD 1001 60") == Rejection.missing.line()
    order(["BADGE 1004 Ann"])
    expect show(1004) == "ADMIT 1799661630 Ann is here for the shift."
  })
}

test "a long time isn't cut short by the shift's end, and lets nobody in after it" {
  with_household(at: ten_o_clock, () => {
    order(["HOLD 1001 300"])
    expect show(1001, at: "01-11T16:59:59") == "ADMIT 1799687099 Ann is here for the shift."
    expect show(1001, at: "01-11T17:00:00") == "REFUSE Ann is at the door, but isn't due now."
  })
}

test "the owner's time goes with him to a new number, and doesn't stay with the old one" {
  with_household(at: ten_o_clock, () => {
    order(["HOLD 4711 120"])
    send_sigterm()
    start(["OWNER_BADGE=5822"])
    expect show(5822) == "ADMIT 1799661720 Welcome home."
    order(["BADGE 4711 Di"])
    expect owner("INVITE Di 2027-01-11T10:00 2027-01-11T11:00") == "OK 1"
    expect show(4711) == "ADMIT 1799661630 Di is here, as invited."
  })
}

test "on a full disk, the door goes by the time that was saved" {
  with_household(at: ten_o_clock, () => {
    order(["HOLD 4711 120"])
    set_disk_fault(:full)
    expect owner("HOLD 4711 200") == Rejection.unsaved.line()
    expect show(4711, at: "01-11T10:00:05") == "ADMIT 1799661725 Welcome home.{warning}"
  })
}

test "a repeat of a saved visit gets the first answer after any HOLD, and after a power failure" {
  with_household(at: ten_o_clock, () => {
    badge = each(4711, 1001)
    order(["HOLD {badge} 60"])
    first = show(badge, id: "12345678")
    expect first.starts_with("ADMIT 1799661660 ")
    order(["HOLD {badge} {each(10, 300)}"])
    expect show(badge, id: "12345678") == first

    power_loss()
    start([])
    expect show(badge, at: "01-11T10:00:05", id: "12345678") == first
  })
}

test "a HOLD can shorten the repeat of a visit that wasn't saved, but not lengthen it" {
  with_household(at: ten_o_clock, () => {
    (hold, until) = each((10, 1_799_661_610), (300, 1_799_661_660))
    order(["HOLD 4711 60"])
    set_disk_fault(each(:full, :error))
    expect show(4711, id: "12345678") == "ADMIT 1799661660 Welcome home.{warning}"
    set_disk_fault(:ok)
    order(["HOLD 4711 {hold}"])
    expect show(4711, at: "01-11T10:00:03", id: "12345678") == "ADMIT {until} Welcome home."

    order(["HOLD 4711 200"])
    power_loss()
    start([])
    expect show(4711, at: "01-11T10:00:05", id: "12345678") == "ADMIT {until} Welcome home."
  })
}

test "copies on either side of a HOLD have one unlocking time, however slow the disk is" {
  with_household(at: ten_o_clock, () => {
    set_disk_fault(:slow(each(300ms, 1500ms, 5s)))
    hold_at = each(0ms, 150ms)
    (_, replies) = tasks.all(
      () => {
        wait(hold_at)
        owner("HOLD 1001 300")
      },
      () => tasks.map([100ms, 400ms, 1800ms, 5500ms], at => {
        wait(at)
        show(1001, id: "12345678")
      }),
    )
    set_disk_fault(:ok)
    wait(10s)
    for reply in replies + [show(1001, id: "12345678")] {
      expect reply.trim_suffix(warning) == "ADMIT 1799661630 Ann is here for the shift."
    }

    expect show(1001, at: "01-11T10:01:00") == "ADMIT 1799661960 Ann is here for the shift."
  })
}

test "a HOLD that races with its badge's REVOKE doesn't bring it back, or pass to another" {
  with_household(at: ten_o_clock, () => {
    lines = ["HOLD 1001 300", "REVOKE 1001", "HOLD 1002 10"]
    replies = simulate(only: [], () => tasks.map(lines, line => owner(line)))
    expect replies[0] == "OK" or replies[0] == Rejection.missing.line()
    expect owner("LIST badges") == "OK\n1001 Ann revoked\n1002 Bo working hold 10\n1003 Cy working"
  })
}

test "a badge whose REVOKE isn't saved yet can't be given a time" {
  with_household(at: ten_o_clock, () => {
    set_disk_fault(:full)
    expect owner("REVOKE 1001") == stopped
    set_disk_fault(:ok)
    expect owner("HOLD 1001 60") == Rejection.missing.line()
  })
}

test "whatever fails, a confirmed HOLD is kept, and the door goes by what's listed" {
  with_household(at: ten_o_clock, () => {
    reply = simulate(() => owner("HOLD 1001 90"))
    is_set = owner("LIST badges").contains("1001 Ann working hold 90")
    expect is_set or reply != "OK"
    expect show(1001, at: "01-11T11:00:00")
      == "ADMIT {if is_set { 1_799_665_290 } else { 1_799_665_230 }} Ann is here for the shift."
  })
}
