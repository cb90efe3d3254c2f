// Shifts, cover, swaps and absences, through the real main. The times here are London's.
import tasks
import server/scenarios { move_clock, power_loss, set_disk_fault, start }
import ./household {
  Person, expect_admitted, expect_refused, expect_row, for_ann, on_shift, with_household,
}
import ./rejection { Rejection }
import ./scene { expect_answers, knock, order, owner, request, send, set_clock, with_server }

with scenarios

const cancelled = "ERR no_duty that date is cancelled"

test "a swap of a cancelled date is turned down for that reason, until it's restored or over" {
  with_household(() => {
    no_duty = "ERR no_duty that shift doesn't begin on that date, or it's over"
    set_clock("01-11T10:00:00")
    expect owner("SWAP 1 2027-01-12 Bo") == "OK 1" and owner("CANCEL 1 2027-01-12") == "OK"
    expect owner("APPROVE 1") == cancelled
    expect_answers("staff", [
      ("SWAP 1 2027-01-12 Cy", cancelled),
      ("SWAP 1 2027-01-12 1 2027-01-18", cancelled),
      ("SWAP 1 2027-01-18 1 2027-01-12", cancelled),
      ("SWAP 1 2027-01-13 Cy", no_duty),
    ])
    order(["RESTORE 1 2027-01-12", "APPROVE 1"])

    expect owner("SWAP 1 2027-01-11 Bo") == "OK 2" and owner("CANCEL 1 2027-01-11") == "OK"
    for (when, answer) in [("01-11T16:59:00", cancelled), ("01-11T17:00:00", no_duty)] {
      set_clock(when)
      expect_answers("owner", [("SWAP 1 2027-01-11 Cy", answer), ("APPROVE 2", answer)])
    }
  })
}

test "a cancelled date admits nobody, and is restored with its approved swap" {
  with_household(() => {
    expect_answers("owner", [
      ("SWAP 1 2027-01-11 Cy", "OK 1"),
      ("APPROVE 1", "OK"),
      ("SWAP 1 2027-01-11 Bo", "OK 2"),
      ("CANCEL 1 2027-01-11", "OK"),
      ("CANCEL 1 2027-01-11", "OK"),
      ("APPROVE 2", cancelled),
      ("LIST swaps", "OK\n2 shift 1 on 2027-01-11 from Cy to Bo"),
    ])
    power_loss()
    start([])
    for who in Person.all { expect_refused("01-11T10:00:00", who) }
    expect_row("11", "1 Cy 2027-01-11T09:00 2027-01-11T17:00 cancelled")
    expect_row("12", "1 Ann 2027-01-12T09:00 2027-01-12T17:00")
    order(["RESTORE 1 2027-01-11"])
    expect_admitted("01-11T10:01:00", :cy, on_shift)
  })
}

test "an arrival doesn't come back with its date, and a date that's over can't be changed" {
  with_household(() => {
    expect_admitted("01-11T09:00:00", :ann, on_shift)
    set_clock("01-11T10:00:00")
    order(["CANCEL 1 2027-01-11", "RESTORE 1 2027-01-11"])
    expect_admitted("01-11T10:00:01", :cy, for_ann)
    set_clock("01-11T17:00:00")
    expect owner("CANCEL 1 2027-01-11") == Rejection.no_duty.line()
    expect owner("HOURS 1 2027-01-11 09:00 18:00") == Rejection.no_duty.line()
    expect_row("11", "1 Ann 2027-01-11T09:00 2027-01-11T17:00 covered by Cy earlier Ann")
  })
}

test "the early minutes, the backups' turns and the end all follow a date's new hours" {
  with_household(() => {
    order(["HOURS 1 2027-01-11 20:00 02:00"])
    expect_refused("01-11T09:00:00", :ann)
    expect_refused("01-11T19:44:59", :ann)
    expect_refused("01-11T20:14:59", :bo)
    expect_admitted("01-11T20:15:00", :bo, for_ann)

    set_clock("01-12T01:00:00")
    expect owner("HOURS 1 2027-01-11") == Rejection.period.line()
    order(["HOURS 1 2027-01-11 20:00 03:00"])
    expect_admitted("01-12T02:59:59", :bo, for_ann)
    expect_refused("01-12T03:00:00", :bo)
    expect_row("11", "1 Ann 2027-01-11T20:00 2027-01-12T03:00 covered by Bo")
  })
}

test "an arrival is kept unless the new start is more than 15 minutes ahead" {
  with_household(() => {
    expect_admitted("01-11T08:50:00", :ann, on_shift)
    set_clock("01-11T08:55:00")
    order(["HOURS 1 2027-01-11 09:10 17:00"])
    expect_row("11", "1 Ann 2027-01-11T09:10 2027-01-11T17:00 arrived")
    order(["HOURS 1 2027-01-11 09:11 17:00", "HOURS 1 2027-01-11"])
    expect_row("11", "1 Ann 2027-01-11T09:00 2027-01-11T17:00 earlier Ann")
    expect_admitted("01-11T09:15:00", :bo, for_ann)
  })
}

test "an extra shift works like any other on its date, and then counts as dropped" {
  with_household(() => {
    weekly = "OK\n1 Ann mon,tue 09:00 17:00 backups 15 Bo Cy"
    expect_answers("owner", [
      ("SHIFT Bo 2027-01-10 09:00 17:00", Rejection.period.line()),
      ("SHIFT Bo 2027-01-13 22:00 07:00", "OK 2"),
      ("BACKUPS 2 10 Cy", "OK"),
      ("LIST shifts", "{weekly}\n2 Bo 2027-01-13 22:00 07:00 backups 10 Cy"),
    ])
    expect_admitted("01-13T22:10:00", :cy, " to cover for Bo")

    set_clock("01-14T07:00:00")
    expect_answers("owner", [
      ("LIST shifts", weekly),
      ("DROP 2", Rejection.missing.line()),
      ("BACKUPS 2", Rejection.missing.line()),
    ])
    expect_row("13", "2 Bo 2027-01-13T22:00 2027-01-14T07:00 covered by Cy")
    expect_refused("01-20T22:00:00", :bo)
  })
}

test "while the owner is away, only he and his guests get in, and the turns count from his return" {
  with_household(() => {
    expect owner("AWAY 2027-01-11T10:00 2027-01-12T12:00") == "OK 1"
    expect owner("INVITE Cy 2027-01-11T11:00 2027-01-11T12:00") == "OK 1"
    expect_admitted("01-11T09:00:00", :ann, on_shift)
    set_clock("01-11T09:30:00")
    power_loss()
    start([])

    expect_refused("01-11T10:00:00", :ann)
    expect_refused("01-11T11:00:00", :bo)
    expect_admitted("01-11T11:00:01", :cy, ", as invited")
    expect knock(4711) == "ADMIT Welcome home."

    expect_refused("01-12T11:59:59", :ann)
    expect_refused("01-12T12:14:59", :bo)
    expect_refused("01-12T12:29:59", :cy)
    expect_admitted("01-12T12:30:00", :cy, for_ann)
    expect_row("11", "1 Ann 2027-01-11T09:00 2027-01-11T17:00 arrived away")
    expect_row("12", "1 Ann 2027-01-12T09:00 2027-01-12T17:00 covered by Cy away")
  })
}

test "an absence begins no earlier than now, and ends when the owner says that he's back" {
  with_household(() => {
    expect_admitted("01-11T09:00:00", :ann, on_shift)
    set_clock("01-11T10:00:00")
    expect owner("AWAY 2027-01-04T00:00 9999-12-31T23:59") == "OK 1"
    expect owner("LIST away") == "OK\n1 2027-01-11T10:00 9999-12-31T23:59"
    expect_row("05", "1 Ann 2027-01-05T09:00 2027-01-05T17:00")

    set_clock("01-11T14:00:00")
    expect_answers("owner", [
      ("BACK 1", "OK"),
      ("BACK 1", Rejection.missing.line()),
      ("LIST away", "OK"),
    ])
    expect_row("11", "1 Ann 2027-01-11T09:00 2027-01-11T17:00 earlier Ann away")
    expect_row("12", "1 Ann 2027-01-12T09:00 2027-01-12T17:00")
    expect_refused("01-11T14:14:59", :bo)
    expect_admitted("01-11T14:15:00", :bo, for_ann)
  })
}

test "absences overlap or are withdrawn, and the staff can only go on swapping" {
  with_household(() => {
    expect_answers("owner", [
      ("AWAY 2027-01-11T08:30 2027-01-11T10:00", "OK 1"),
      ("AWAY 2027-01-11T09:30 2027-01-11T11:00", "OK 2"),
      ("AWAY 2027-01-12T08:00 2027-01-12T18:00", "OK 3"),
      ("BACK 3", "OK"),
    ])
    forbidden = Rejection.forbidden.line()
    expect_answers("staff", [
      ("BACK 1", forbidden),
      ("CANCEL 1 2027-01-12", forbidden),
      ("LIST away", forbidden),
      ("SWAP 1 2027-01-11 Cy", "OK 1"),
    ])
    expect_refused("01-11T10:30:00", :ann)
    expect_refused("01-11T11:14:59", :bo)
    expect_admitted("01-11T11:15:00", :bo, for_ann)
    expect_row("12", "1 Ann 2027-01-12T09:00 2027-01-12T17:00")

    set_clock("01-11T11:30:00")
    set_disk_fault(:error, optional: true)
    set_clock("01-11T12:00:00")
    expect send(request("owner", "REVOKE 1003", skew: -3_600)).starts_with("CLOCK")
  })
}

test "AWAY and BACK count at once, whatever the disk does, when the clock has just stepped back" {
  is_back = each(false, true)
  with_household(() => {
    expect_admitted("01-11T10:00:00", :ann, on_shift)
    move_clock(-50s)

    // These have the store's time, which a CLOCK reply would have told their sender.
    expect send(request("owner", away, skew: 50)) == "OK 1"
    if is_back { expect send(request("owner", "BACK 1", skew: 50)) == "OK" }
    expect (owner("LIST away") == "OK") == is_back
    expect owner("LIST 2027-01-11").contains("arrived") != is_back

    set_disk_fault(each(:ok, :full, :error, :slow(5s)), optional: true)
    _ = send(request("owner", "DECLINE 9", skew: 50))
    expect knock(1001).starts_with("ADMIT") == is_back
  })
}

const away = "AWAY 2027-01-11T08:00 2027-01-12T12:00"

test "a repeated check keeps its first answer, and a repeated command doesn't run again" {
  (line, answer, undoing) =
    each(("CANCEL 1 2027-01-11", "OK", "RESTORE 1 2027-01-11"), (away, "OK 1", "BACK 1"))
  with_household(() => {
    set_clock("01-11T09:00:00")
    (knocking, shutting) = (request("keypad", "CHECK 1001"), request("owner", line))
    first = send(knocking)
    expect first.starts_with("ADMIT") and send(shutting) == answer
    expect send(knocking) == first and knock(1001).starts_with("REFUSE")
    order([undoing])
    expect send(shutting) == answer and knock(1001).starts_with("ADMIT")
  })
}

test "only the owner can change the rota" {
  with_household(() => {
    for line in [
      "CANCEL 1 2027-01-11",
      "RESTORE 1 2027-01-11",
      "HOURS 1 2027-01-11",
      "SHIFT Bo 2027-01-13 22:00 07:00",
      away,
      "BACK 1",
      "LIST away",
    ] {
      for sender in ["staff", "keypad"] {
        expect_answers(sender, [(line, Rejection.forbidden.line())])
      }
    }
  })
}

test "when two backups come at once, one of them gets the shift" {
  with_server(() => {
    order(["BADGE 11 Ann", "BADGE 12 Bo", "BADGE 13 Cy"])
    expect owner("SHIFT Ann mon 08:00 16:00") == "OK 1"
    order(["BACKUPS 1 15 Bo Cy"])

    replies = simulate(only: [], () => tasks.map([12, 13], badge => knock(badge)))
    expect replies.count(reply => reply.ends_with("is here to cover for Ann.")) == 1
    expect replies.count(reply => reply.starts_with("REFUSE")) == 1
  })
}

test "UNINVITE withdraws just the invitation that it names" {
  with_household(at: "01-11T10:00:00", () => {
    period = "2027-01-11T18:00 2027-01-11T20:00"
    expect_answers("owner", [
      ("INVITE Bo {period}", "OK 1"),
      ("INVITE Cy {period}", "OK 2"),
      ("INVITE Ann {period}", "OK 3"),
      ("UNINVITE 2", "OK"),
      ("LIST invitations", "OK\n1 Bo {period}\n3 Ann {period}"),
    ])
    for who in [Person.bo, :ann] { expect_admitted("01-11T19:00:00", who, ", as invited") }
    expect_refused("01-11T19:00:00", :cy)
  })
}

test "a backup who's invited during their turn is the cover until the shift ends" {
  with_household(at: "01-11T10:00:00", () => {
    expect owner("INVITE Cy 2027-01-11T10:00 2027-01-11T10:30") == "OK 1"
    expect knock(1003) == "ADMIT Cy is here to cover for Ann."
    expect_refused("01-11T16:00:00", :bo)
    expect_admitted("01-11T16:00:00", :cy, for_ann)
  })
}

test "a backup who's covering keeps their arrival if the start is put off a little, but has to wait" {
  with_household(() => {
    expect_admitted("01-11T10:00:00", :bo, for_ann)
    order(["HOURS 1 2027-01-11 10:10 17:00"])
    expect_refused("01-11T10:05:00", :bo)
    expect_row("11", "1 Ann 2027-01-11T10:10 2027-01-11T17:00 covered by Bo")
    expect_admitted("01-11T10:10:00", :bo, for_ann)
  })
}

test "an extra shift is listed with its usual hours, whatever has happened to its date" {
  with_household(at: "01-11T10:00:00", () => {
    expect_answers("owner", [
      ("SHIFT Bo 2027-01-13 22:00 07:00", "OK 2"),
      ("HOURS 2 2027-01-13 20:00 06:00", "OK"),
      ("CANCEL 2 2027-01-13", "OK"),
      ("LIST shifts 1", "OK\n2 Bo 2027-01-13 22:00 07:00"),
    ])
    expect_row("13", "2 Bo 2027-01-13T20:00 2027-01-14T06:00 cancelled")
  })
}
