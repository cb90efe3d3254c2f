// What the owner is told, and who gets in, when something couldn't be saved.
import random
import tasks
import server/scenarios { checkpoint, power_loss, send_sigterm, set_disk_fault, start, wait }
import ./household { with_household }
import ./rejection { Rejection }
import ./scene { expect_answers, knock, owner, request, send, set_clock, stopped, warning }

with scenarios

const nine_o_clock = "01-11T09:00:00"  // Ann's shift is beginning.

test "the speaker says that a visit wasn't saved, until the disk works again" {
  with_household(at: nine_o_clock, () => {
    set_disk_fault(each(:full, :error))
    expect knock(1001) == "ADMIT Ann is here for the shift. The door can't save its records."
    set_disk_fault(:ok)
    expect knock(1001) == "ADMIT Ann is here for the shift."
  })
}

test "a visit that's saved after its warning is listed without it" {
  with_household(at: nine_o_clock, () => {
    set_disk_fault(:slow(5s))
    since = checkpoint()
    expect knock(1001) == "ADMIT Ann is here for the shift.{warning}"
    expect 2_000 <= checkpoint().at - since.at < 2_200
    wait(10s)
    expect owner("LIST visits") == "OK\n1 2027-01-11T09:00 admitted Ann is here for the shift."
  })
}

fn visit_count() -> Int { owner("LIST visits").lines().size - 1 }

// A visit that's behind a command has to wait for two syncs.
test "whatever the disk does, an answer has the warning exactly when its visit isn't listed" {
  fault: scenarios.DiskFault = each(:ok, :full, :error, :slow(500ms), :slow(1500ms), :slow(5s))
  (is_repeat, is_behind) = (each(false, true), each(false, true))
  with_household(at: nine_o_clock, () => {
    expect owner("REVOKE 1003") == "OK"
    for (badge, usual) in [
      (4711, "ADMIT _ Welcome home."),
      (1001, "ADMIT _ Ann is here for the shift."),
      (1002, "REFUSE Bo is at the door, but isn't due now."),
      (1003, "REFUSE Someone tried Cy's revoked badge."),
      (9999, "REFUSE Someone tried an unknown badge."),
    ] {
      (count, until) = (visit_count(), scene.now_seconds() + 30)
      knocking = request("keypad", "CHECK {badge}")
      if is_repeat { _ = send(knocking) }

      set_disk_fault(fault, optional: true)
      tasks.all(
        () => if is_behind { _ = owner("DECLINE 9") },
        () => {
          wait(10ms)
          answer = send(knocking)
          ending = if visit_count() > count { "" } else { warning }
          expect answer == usual.replace("_", "{until}") + ending
        },
      )
      set_disk_fault(:ok)
      wait(5s)
    }
  })
}

test "a keypad whose clock is wrong is just told the time, whatever the disk does" {
  with_household(at: nine_o_clock, () => {
    set_disk_fault(each(:full, :error, :slow(5s)))
    expect owner("DECLINE 9").starts_with("ERR unsaved")
    now = scene.now_seconds()
    expect send(request("keypad", "CHECK 4711", skew: -60)) == "CLOCK {now}"
  })
}

const refusal = "REFUSE Someone tried Ann's revoked badge."

test "a badge that's revoked on a bad disk stops at once, and that's saved when the disk works" {
  with_household(at: nine_o_clock, () => {
    arriving = request("keypad", "CHECK 1001")
    expect send(arriving).ends_with("Ann is here for the shift.")
    set_clock("01-11T09:30:00")
    set_disk_fault(each(:full, :error))
    set_clock("01-11T10:00:00")
    reply = owner("REVOKE 1001")
    expect knock(1001) == refusal + warning
    expect reply == stopped and send(arriving) == refusal
    expect owner("LIST badges").contains("1001 Ann working")

    wait(1m)
    expect knock(1002) == "ADMIT Bo is here to cover for Ann.{warning}"
    expect knock(4711) == "ADMIT Welcome home.{warning}"

    wait(4m)
    set_disk_fault(:ok)
    wait(1m)
    power_loss()
    start([])
    expect owner("LIST badges").contains("1001 Ann revoked")
    expect knock(1001) == refusal
  })
}

test "a REVOKE that a good disk would have turned down stops nothing, now or later" {
  with_household(at: nine_o_clock, () => {
    fault: scenarios.DiskFault = each(:full, :error)
    set_clock("01-11T09:30:00")
    set_disk_fault(fault)
    set_clock("01-11T10:00:00")
    unsaved = Rejection.unsaved.line()
    expect send(request("staff", "REVOKE 1002")) == Rejection.forbidden.line()
    expect owner("REVOKE 4711") == unsaved and owner("REVOKE 2000") == unsaved
    clock = "CLOCK {scene.now_seconds()}"
    expect send(request("owner", "REVOKE 1003", skew: -3_600)) == clock
    for badge in [4711, 1002, 1003] { expect knock(badge).starts_with("ADMIT") }

    wait(5m)
    set_disk_fault(:ok)
    expect owner("BADGE 2000 Di") == "OK"
    wait(5m)
    expect owner("LIST badges")
      == "OK\n1001 Ann working\n1002 Bo working\n1003 Cy working\n2000 Di working"
  })
}

test "a stale REVOKE is told the time at once, whatever the disk does, unless it's a repeat" {
  with_household(at: nine_o_clock, () => {
    expect send(request("owner", "REVOKE 1002", id: "12345678")) == "OK"
    set_disk_fault(each(:full, :error, :slow(5s)))
    expect owner("DECLINE 9").starts_with("ERR unsaved")

    (skew, since) = (each(-3_600, 3_600), checkpoint())
    clock = "CLOCK {scene.now_seconds()}"
    expect send(request("owner", "REVOKE 1001", id: "87654321", skew)) == clock
    expect checkpoint().at - since.at < 500
    expect send(request("owner", "REVOKE 1002", id: "12345678", skew)) == "OK"
    expect knock(1001).starts_with("ADMIT")

    expect send(request("owner", "REVOKE 1001", id: "87654321")) == stopped
    expect knock(1001).starts_with(refusal)
  })
}

test "a REVOKE that's only saved after its holder's shift has ended leaves that row as it was" {
  with_household(at: nine_o_clock, () => {
    expect knock(1001) == "ADMIT Ann is here for the shift."
    set_clock("01-11T16:00:00")
    set_disk_fault(each(:full, :error))
    set_clock("01-11T16:30:00")
    expect owner("REVOKE 1001") == stopped

    row = "OK\n1 Ann 2027-01-11T09:00 2027-01-11T17:00 arrived"
    set_clock("01-11T17:30:00")
    expect owner("LIST 2027-01-11") == row
    set_clock("01-11T18:00:00")
    set_disk_fault(:ok)
    wait(1m)
    set_clock("01-11T18:30:00")
    expect owner("LIST 2027-01-11") == row and owner("LIST badges").contains("1001 Ann revoked")
  })
}

test "a check that's waiting for the disk is refused if its REVOKE comes meanwhile" {
  with_household(at: nine_o_clock, () => {
    set_disk_fault(:slow(each(1s, 5s)))
    (answer, _) = tasks.all(
      () => knock(1001),
      () => {
        wait(500ms)
        owner("REVOKE 1001")
      },
    )
    expect answer.trim_suffix(warning) == refusal
    wait(15s)

    // Her visit was already being written, so it stays, though it no longer counts.
    expect owner("LIST 2027-01-11") == "OK\n1 Ann 2027-01-11T09:00 2027-01-11T17:00 earlier Ann"
  })
}

test "a badge that's revoked while it's still on its way to the disk never works" {
  with_household(at: nine_o_clock, () => {
    expect owner("REVOKE 1001") == "OK"
    set_disk_fault(:slow(5s))
    expect owner("BADGE 2000 Ann") == Rejection.unsaved.line()
    expect owner("REVOKE 2000").starts_with("ERR unsaved")
    for _ in 0..8 { expect knock(2000).starts_with("REFUSE") }
    expect owner("LIST badges").contains("2000 Ann revoked")
  })
}

test "each copy of a REVOKE gets what's true of it by then, however late it comes" {
  with_household(at: nine_o_clock, () => {
    (revoking, mistaken) = (request("owner", "REVOKE 1001"), request("owner", "REVOKE 2000"))
    fault: scenarios.DiskFault = each(:full, :error)
    set_disk_fault(fault)
    expect send(revoking) == stopped and send(mistaken) == Rejection.unsaved.line()
    wait(each(0s, 1m))
    expect send(revoking) == stopped

    set_disk_fault(:ok)
    expect owner("BADGE 2000 Di") == "OK"
    expect send(revoking) == "OK" and send(mistaken) == Rejection.missing.line()
    expect owner("LIST badges").contains("2000 Di working")

    set_disk_fault(fault)
    expect owner("REVOKE 1002") == stopped and send(revoking) == "OK"
  })
}

test "a command that's saved comes after the REVOKEs that were waiting, and no other waits" {
  with_household(at: nine_o_clock, () => {
    proposing = request("staff", "SWAP 1 2027-01-11 Bo")
    expect send(proposing) == "OK 1"
    set_disk_fault(:full)
    expect owner("REVOKE 1002") == stopped
    expect owner("DROP 1") == Rejection.unsaved.line()
    expect send(proposing) == "OK 1"
    expect send(request("owner", "DROP 1", skew: -60)).starts_with("CLOCK")

    set_disk_fault(:ok)
    expect owner("APPROVE 1") == Rejection.no_badge.line()
    expect owner("BADGE 2002 Bo") == "OK"
    wait(1m)
    expect knock(1001) == "ADMIT Ann is here for the shift."
  })
}

test "the server stops promptly with a REVOKE that it can't save" {
  with_household(at: nine_o_clock, () => {
    set_disk_fault(each(:full, :error))
    expect owner("REVOKE 1001") == stopped
    wait(12s)
    since = checkpoint()
    send_sigterm()
    expect since.exit_codes() == [1] and checkpoint().at - since.at < 1000
  })
}

table Act       | sender: Str | line: Str       | skew: Int {
  owner_comes   | "keypad"    | "CHECK 4711"    | 0
  ann_comes     | "keypad"    | "CHECK 1001"    | 0
  bo_comes      | "keypad"    | "CHECK 1002"    | 0
  cy_comes      | "keypad"    | "CHECK 2000"    | 0
  revoke_ann    | "owner"     | "REVOKE 1001"   | 0
  revoke_cy     | "owner"     | "REVOKE 2000"   | 0
  issue_to_cy   | "owner"     | "BADGE 2000 Cy" | 0
  revoke_own    | "owner"     | "REVOKE 4711"   | 0
  revoke_stale  | "owner"     | "REVOKE 1002"   | -60
  staff_revoke  | "staff"     | "REVOKE 1002"   | 0
  keypad_revoke | "keypad"    | "REVOKE 1002"   | 0
}

fn place_of(acts: [Act], act: Act) -> Int { acts.find(act) else panic("each act is there") }

// Ann, Bo and Cy are all on shift, but Cy has no working badge until she's issued 2000.
test "whatever the disk does, a badge stops as its REVOKE arrives and stays so, and no other does" {
  var rng = random.new(u64(each(0..60)))
  var acts = copy Act.all[..]
  for _ in 0..3 { acts.extend([Act.ann_comes, Act.cy_comes]) }
  rng.shuffle(edit acts)
  faults: List<scenarios.DiskFault> = [:ok, :full, :error, :slow(700ms), :slow(1500ms), :slow(4s)]
  disks = List.filled_by(3, _ => faults[rng.below(faults.size)])
  gap = 300ms * (1 + rng.below(2))

  ann_revoked_at = gap * place_of(acts, :revoke_ann)
  cy_revoked_at = gap * place_of(acts, :revoke_cy)
  is_cy_revoked = place_of(acts, :issue_to_cy) < place_of(acts, :revoke_cy)
  with_household(at: nine_o_clock, () => {
    expect_answers("owner", [
      ("SHIFT Bo mon 09:00 17:00", "OK 2"),
      ("SHIFT Cy mon 09:00 17:00", "OK 3"),
      ("REVOKE 1003", "OK"),
    ])

    began = checkpoint().at
    tasks.each_index(acts.size, i => {
      wait(gap * i)
      if i % 6 == 0 { set_disk_fault(disks[i / 6], optional: true) }
      act = acts[i]
      answer = send(request(act.sender, act.line, skew: act.skew))

      // The scene hands over a reply up to 200 ms after it was sent.
      answered = max(gap * i, Duration.from_ms(checkpoint().at - began) - 200ms)
      match act {
        :owner_comes | :bo_comes => expect answer.starts_with("ADMIT")
        :ann_comes => expect answer.starts_with(refusal) or answered < ann_revoked_at
        :cy_comes =>
          expect answer.starts_with("REFUSE") or not is_cy_revoked or answered < cy_revoked_at
        :revoke_ann => expect answer == "OK" or answer == stopped
        :revoke_cy | :issue_to_cy => expect answer != stopped or is_cy_revoked
        :revoke_stale => expect answer.starts_with("CLOCK")
        :revoke_own | :staff_revoke | :keypad_revoke =>
          expect answer.starts_with("CLOCK") or (answer.starts_with("ERR") and answer != stopped)
      }
    })

    set_disk_fault(:ok)
    wait(1m)
    power_loss()
    start([])
    badges = "OK\n1001 Ann revoked\n1002 Bo working\n1003 Cy revoked"
    expect owner("LIST badges")
        .trim_suffix("\n2000 Cy {if is_cy_revoked { "revoked" } else { "working" }}")
      == badges
  })
}
