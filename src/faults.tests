// What the server does when its disk or its power fails.
import random
import tasks
import server/scenarios {
  checkpoint, move_clock, power_loss, send_sigterm, set_disk_fault, start, stored_rows, wait,
}
import ./household { with_household }
import ./scene {
  expect_answers, knock, now_seconds, order, owner, request, send, set_clock, warning, with_server,
}

with scenarios

// Ann is on shift, and Bo is no longer her backup. Cy has a shift too, but her badge is revoked.
fn with_only_ann_due(steps: fn()) {
  with_household(at: "01-11T09:00:00", () => {
    expect owner("SHIFT Cy mon 09:00 17:00") == "OK 2"
    order(["BACKUPS 1", "REVOKE 1003"])
    steps()
  })
}

fn expect_warned_answers() {
  expect knock(4711) == "ADMIT Welcome home.{warning}"
  expect knock(1001) == "ADMIT Ann is here for the shift.{warning}"
  expect knock(1002) == "REFUSE Bo is at the door, but isn't due now.{warning}"
  expect knock(1003) == "REFUSE Someone tried Cy's revoked badge.{warning}"
}

test "the door follows the same rules when the disk is full or broken" {
  with_only_ann_due(() => {
    set_disk_fault(each(:full, :error))
    for _ in 0..5 {
      expect_warned_answers()
      wait(20s)
    }
  })
}

test "the door works after a power failure, even if the disk is full" {
  with_only_ann_due(() => {
    power_loss()
    set_disk_fault(:full)
    start([])
    expect_warned_answers()
  })
}

// A minute after it starts, the store rewrites its files, and in a scene that blocks every core. So
// it's test/stuck_disk.py that asks the door to answer meanwhile.
test "the door doesn't wait for a slow disk to save a visit" {
  with_only_ann_due(() => {
    set_disk_fault(:slow(60s))
    for _ in 0..2 {
      expect_warned_answers()
      wait(20s)
    }

    wait(5m)
    expect_warned_answers()
  })
}

// The command is waiting for the disk when the badge is shown, and is saved well after the answer.
fn knock_behind(command: Str, badge: Int) -> Text {
  set_disk_fault(:slow(5s))
  (_, answer) = tasks.all(
    () => owner(command),
    () => {
      wait(200ms)
      knock(badge)
    },
  )
  set_disk_fault(:ok)
  wait(10s)
  answer
}

test "someone who was refused while the disk was slow hasn't arrived" {
  with_only_ann_due(() => {
    expect owner("SWAP 1 2027-01-11 Bo") == "OK 1"
    expect knock_behind("APPROVE 1", 1002).starts_with("REFUSE")
    expect owner("LIST 2027-01-11").lines()[1] == "1 Bo 2027-01-11T09:00 2027-01-11T17:00"
  })
}

test "a check that's still waiting for the disk is refused once its REVOKE has been confirmed" {
  with_only_ann_due(() => {
    set_disk_fault(:slow(1s))
    (revoked, answer) = tasks.all(
      () => owner("REVOKE 1001"),
      () => {
        wait(200ms)
        knock_behind("BADGE 1004 Di", 1001)
      },
    )
    expect revoked == "OK" and answer == "REFUSE Someone tried Ann's revoked badge.{warning}"
  })
}

test "the door answers a check that's behind a command that the disk has failed to save" {
  with_only_ann_due(() => {
    set_disk_fault(each(:full, :error))
    gap = each(0ms, 1ms, 500ms)
    replies = tasks.map_index(2, i => {
      wait(gap * i)
      if i == 0 { owner("DROP 1") } else { knock(1001) }
    })

    expect replies[0].starts_with("ERR unsaved")
    expect replies[1] == "ADMIT Ann is here for the shift.{warning}"
  })
}

test "someone who was let in while the disk was slow isn't listed as refused" {
  with_only_ann_due(() => {
    expect knock_behind("DROP 1", 1001).starts_with("ADMIT")
    expect not owner("LIST visits").contains("refused")
  })
}

table Act     | sender: Str | line: Str {
  ann         | "keypad"    | "CHECK 1001"
  bo          | "keypad"    | "CHECK 1002"
  di          | "keypad"    | "CHECK 1004"
  approve     | "owner"     | "APPROVE 1"
  revoke      | "owner"     | "REVOKE 1001"
  drop        | "owner"     | "DROP 1"
  set_backups | "owner"     | "BACKUPS 1 1 Di"
  invite      | "owner"     | "INVITE Di 2027-01-11T08:00 2027-01-11T09:01"
}

// Di's turn comes, and her invitation ends, at 09:01, which is in the middle of these acts.
test "however slow the disk is, a visit is only listed with the answer that the door gave" {
  sync = each(100ms, 1500ms, 5s)
  var rng = random.new(u64(each(0..12)))
  acts = List.filled_by(8, _ => (100ms * rng.below(40), Act.all[rng.below(Act.all.size)]))
  with_only_ann_due(() => {
    expect_answers("owner", [
      ("BADGE 1004 Di", "OK"),
      ("SHIFT Ann mon 08:59 17:00", "OK 3"),
      ("BACKUPS 3 1 Bo Di", "OK"),
      ("SWAP 1 2027-01-11 Bo", "OK 1"),
    ])
    set_clock("01-11T09:00:57")
    set_disk_fault(:slow(sync))
    var answers = tasks.map(acts, ((at, act)) => {
      wait(at)
      send(request(act.sender, act.line))
    })

    expect not answers.has("")
    set_disk_fault(:ok)
    wait(10s)
    visits = owner("LIST visits").lines()[1..].map(row => row.words().list()[3..].join(" "))
    expect sync > 100ms or visits.size == acts.count(((_, act)) => act.sender == "keypad")
    for announcement in visits {
      told = answers.find_where(answer => answer.trim_suffix(warning).ends_with(announcement))
        else overtaken_check(acts, answers, announcement)
      expect (announcement, told is not none) == (announcement, true)
      if told is some(i) { answers[i] = "" }
    }
  })
}

// A REVOKE shuts Ann out even if her visit is being written as it comes, which can't be called
// back.
fn overtaken_check(acts: [(Duration, Act)], answers: [Text], announcement: Str) -> Int? {
  if not announcement.starts_with("Ann is") { return none }
  (revoked_at, _) = try acts.filter(((_, act)) => act is :revoke).min_by(((at, _)) => at)
  for i, (at, _) in acts {
    if at <= revoked_at and answers[i].starts_with("REFUSE Someone tried Ann's") { return i }
  }

  none
}

test "a visit that couldn't be saved still has one unlocking time" {
  with_only_ann_due(() => {
    set_disk_fault(:full)
    knocking = request("keypad", "CHECK 1001")
    first = send(knocking)
    set_disk_fault(:ok)
    wait(3s)
    expect first.starts_with("ADMIT") and send(knocking) + warning == first
  })
}

// The reply is lost, so the keypad asks until it's told the time, and then asks with that time.
test "a later timestamp doesn't extend the unlocking time of a visit that couldn't be saved" {
  with_only_ann_due(() => {
    set_disk_fault(each(:full, :error))
    knocking = request("keypad", "CHECK 1001", id: "12345678")
    first = send(knocking)
    expect first.starts_with("ADMIT")
    wait(11s)
    expect send(knocking).starts_with("CLOCK")
    expect send(request("keypad", "CHECK 1001", id: "12345678")) == first
  })
}

test "the copy that's saved at last keeps the first one's unlocking time, through a power failure" {
  with_only_ann_due(() => {
    set_disk_fault(:full)
    first = send(request("keypad", "CHECK 1001", id: "12345678"))
    set_disk_fault(:ok)
    wait(5s)
    expect first.starts_with("ADMIT") and stored_rows("visits").is_empty()
    expect send(request("keypad", "CHECK 1001", id: "12345678")) + warning == first

    power_loss()
    start([])
    expect send(request("keypad", "CHECK 1001", id: "12345678")) + warning == first
    expect stored_rows("visits").size == 1
  })
}

test "copies with different timestamps have one unlocking time while they wait for a slow disk" {
  with_only_ann_due(() => {
    set_disk_fault(:slow(20s))
    replies = tasks.map([0, 1, 3], seconds => {
      wait(1s * seconds)
      send(request("keypad", "CHECK 1001", id: "12345678"))
    })

    expect replies[0].starts_with("ADMIT") and replies.all(reply => reply == replies[0])
  })
}

test "a visit that couldn't be saved doesn't unlock for longer when the clocks are set back" {
  with_only_ann_due(() => {
    set_disk_fault(:full)
    knocking = request("keypad", "CHECK 4711", id: "12345678")
    expect send(knocking).starts_with("ADMIT")
    move_clock(-1h)
    expect send(knocking).starts_with("CLOCK")
    until = now_seconds() + 30
    expect send(request("keypad", "CHECK 4711", id: "12345678"))
      == "ADMIT {until} Welcome home.{warning}"
  })
}

test "the owner is told when a command couldn't be saved, and can send it again" {
  with_only_ann_due(() => {
    set_disk_fault(:full)
    expect owner("BADGE 1004 Di").starts_with("ERR unsaved")
    set_disk_fault(:ok)
    expect owner("BADGE 1004 Di") == "OK"
  })
}

test "a shutdown lets a command that has begun finish" {
  with_only_ann_due(() => {
    set_disk_fault(:slow(500ms))
    since = checkpoint()
    (reply, _) = tasks.all(
      () => owner("REVOKE 1001"),
      () => {
        wait(100ms)
        send_sigterm()
      },
    )
    expect reply == "OK" and since.exit_codes() == [0]
  })
}

test "whatever fails, a confirmed revocation holds, and the owner gets in" {
  with_only_ann_due(() => {
    reply = simulate(() => owner("REVOKE 1001"))
    if reply == "OK" {
      expect knock(1001) == "REFUSE Someone tried Ann's revoked badge."
    }

    expect knock(4711) == "ADMIT Welcome home."
  })
}

test "whatever fails, a retransmitted check is at most one arrival, with one unlocking time" {
  with_only_ann_due(() => {
    knocking = request("keypad", "CHECK 1001")
    replies = simulate(() => tasks.map_index(2, _ => send(knocking))) + [send(knocking)]
    admissions =
      replies.filter(reply => reply.starts_with("ADMIT")).map(reply => reply.trim_suffix(warning))
    expect admissions.all(reply => reply == admissions[0])
    expect replies.all(
      reply => reply == "" or reply.starts_with("ADMIT") or reply.starts_with("CLOCK")
    )
    expect stored_rows("visits").size <= 1
    if replies.any(reply => reply.ends_with("shift.")) { expect stored_rows("visits").size == 1 }
  })
}

test "whatever fails, a retransmitted command runs at most once" {
  with_only_ann_due(() => {
    adding = request("owner", "SHIFT Bo tue 08:00 16:00")
    replies = simulate(() => tasks.map_index(2, _ => send(adding))) + [send(adding)]
    added = owner("LIST shifts").count("Bo tue")
    expect added <= 1
    expect replies.all(reply => not reply.starts_with("OK") or (reply == "OK 3" and added == 1))
  })
}

test "whatever fails, a swap is approved whole or not at all, and a confirmed one is kept" {
  with_only_ann_due(() => {
    expect owner("SHIFT Bo tue 08:00 16:00") == "OK 3"
    expect owner("SWAP 1 2027-01-11 3 2027-01-12") == "OK 1"
    reply = simulate(() => owner("APPROVE 1"))

    was_approved = owner("LIST swaps") == "OK"
    expect was_approved or reply != "OK"
    expect knock(1002).starts_with("ADMIT") == was_approved
    expect owner("LIST 2027-01-12").contains("3 Ann") == was_approved
  })
}

test "whatever fails, a confirmed CANCEL or AWAY holds, and ends an arrival that races with it" {
  (line, undoing) = each(
    ("CANCEL 1 2027-01-11", "RESTORE 1 2027-01-11"),
    ("AWAY 2027-01-11T00:00 2027-01-12T00:00", "BACK 1"),
  )
  with_only_ann_due(() => {
    replies =
      simulate(() => tasks.map_index(3, i => if i == 1 { owner(line) } else { knock(1001) }))
    if replies[1].starts_with("OK") {
      expect knock(1001) == "REFUSE Ann is at the door, but isn't due now."
      expect owner(undoing) == "OK" and not owner("LIST 2027-01-11").contains("arrived")
    }

    expect knock(4711) == "ADMIT Welcome home."
  })
}

test "a revoked badge is announced as revoked, even after a power failure" {
  with_server(() => {
    expect owner("BADGE 11 Ann") == "OK"
    expect knock(11) == "REFUSE Ann is at the door, but isn't due now."
    expect owner("REVOKE 11") == "OK"
    power_loss()
    start([])
    expect knock(11) == "REFUSE Someone tried Ann's revoked badge."
  })
}
