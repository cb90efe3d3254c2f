// These tests run the real main on a simulated network, disk and clock. Each begins on Monday
// 2027-03-01, just after 09:00 UTC.
import tasks
import server/scenarios {
  checkpoint, move_clock, power_loss, run_command, send_sigterm, start, stored_rows, wait,
}
import ./rejection { Rejection }
import ./scene {
  expect_answers, key_of, knock, now_seconds, order, owner, request, send, set_clock, signed,
  with_server,
}

with scenarios

test "the owner's badge opens the door for 30 seconds, and a stranger's doesn't" {
  with_server(() => {
    until = now_seconds() + 30
    expect send(request("keypad", "CHECK 0004711")) == "ADMIT {until} Welcome home."
    expect knock(999) == "REFUSE Someone tried an unknown badge."
    expect stored_rows("visits").size == 2
  })
}

test "a datagram that isn't properly signed gets no reply, and leaves no record" {
  with_server(() => {
    body = "keypad 12345678 {now_seconds()} CHECK 4711"
    good = signed(key_of("keypad"), body)
    expect send(signed(key_of("burglar"), body)) == ""
    for datagram in [body, " " + body, good.datagram + "1", good.datagram[2..]] {
      expect send(scene.Signed { ..good, datagram }) == ""
    }

    expect stored_rows("visits").is_empty()
  })
}

test "a shutdown is prompt and clean" {
  with_server(() => {
    since = checkpoint()
    send_sigterm()
    expect since.exit_codes() == [0] and checkpoint().at - since.at < 1000
  })
}

test "a retransmitted request is one arrival with one unlocking time, even after a power failure" {
  with_server(() => {
    knocking = request("keypad", "CHECK 4711", id: "12345678")
    first = send(knocking)
    expect first.starts_with("ADMIT")
    wait(5s)
    expect send(knocking) == first
    expect send(request("keypad", "CHECK 4711", id: "12345678")) == first  // with a later timestamp

    power_loss()
    start([])
    wait(1h)
    expect send(knocking) == first
    expect stored_rows("visits").size == 1
  })
}

test "copies of a request that arrive at once are one arrival" {
  with_server(() => {
    knocking = request("keypad", "CHECK 4711")
    replies = simulate(only: [], () => tasks.map_index(3, _ => send(knocking)))
    expect replies[0].starts_with("ADMIT") and replies.all(reply => reply == replies[0])
    expect stored_rows("visits").size == 1
  })
}

test "an ID that's used again doesn't lend one badge's answer to another" {
  with_server(() => {
    expect send(request("keypad", "CHECK 4711", id: "12345678")).starts_with("ADMIT")
    expect send(request("keypad", "CHECK 2", id: "12345678")).starts_with("REFUSE")
  })
}

test "a keypad whose clock is wrong is told the time, and can then ask again" {
  with_server(() => {
    for skew in [-now_seconds(), -11, 12] {
      now = now_seconds()
      expect send(request("keypad", "CHECK 4711", id: "12345678", skew)) == "CLOCK {now}"
    }

    expect stored_rows("visits").is_empty()
    expect send(request("keypad", "CHECK 4711", id: "12345678", skew: -9)).starts_with("ADMIT")
  })
}

// The store's time stands still through such a step, and the machine's doesn't.
test "the owner gets his 30 seconds just after the server's clock is stepped back" {
  with_server(() => {
    expect knock(4711) == "ADMIT Welcome home."
    step = each(5, 15, 50)
    move_clock(-1s * step)
    var sent = now_seconds() + each(0, step)
    ask = "keypad 12345678 _ CHECK 4711"
    var reply = send(signed(key_of("keypad"), ask.replace("_", "{sent}")))
    if reply.strip_prefix("CLOCK ") is some(told) {
      sent = told.to_int() else panic("not a time")
      reply = send(signed(key_of("keypad"), ask.replace("_", "{sent}")))
    }

    expect reply == "ADMIT {sent + 30} Welcome home."
  })
}

test "a repeat doesn't leave the door unlocked for an hour when the clocks are set back by one" {
  with_server(() => {
    knocking = request("keypad", "CHECK 4711", id: "12345678")
    expect send(knocking).starts_with("ADMIT")
    move_clock(-1h)
    expect send(knocking).starts_with("CLOCK")
    until = now_seconds() + 30
    expect send(request("keypad", "CHECK 4711", id: "12345678")) == "ADMIT {until} Welcome home."
    expect stored_rows("visits").size == 1
  })
}

test "a keypad that loses the time between two copies is told it, and then gets the first answer" {
  with_server(() => {
    first = send(request("keypad", "CHECK 4711", id: "12345678"))
    now = now_seconds()
    expect send(request("keypad", "CHECK 4711", id: "12345678", skew: -now)) == "CLOCK {now}"
    expect first.starts_with("ADMIT")
    expect send(request("keypad", "CHECK 4711", id: "12345678")) == first
  })
}

test "a revoked badge is announced as revoked, even after a power failure" {
  with_server(() => {
    expect owner("BADGE 11 Ann") == "OK"
    expect knock(11) == "REFUSE Ann is at the door, but isn't due now."
    expect owner("REVOKE 11") == "OK"
    power_loss()
    start([])
    expect knock(11) == "REFUSE Someone tried Ann's revoked badge."
  })
}

test "the keypad's key can't give orders" {
  with_server(() => {
    expect send(request("keypad", "BADGE 66 Burglar")).starts_with("ERR forbidden")
    expect send(signed(key_of("keypad"), "owner 12345678 {now_seconds()} BADGE 66 Burglar")) == ""
    expect knock(66) == "REFUSE Someone tried an unknown badge."
  })
}

test "a retransmitted command gets its first answer, and a stale one isn't run" {
  with_server(() => {
    (revoking, issuing) = (request("owner", "REVOKE 11"), request("owner", "BADGE 11 Ann"))
    expect send(revoking).starts_with("ERR missing")
    expect send(issuing) == "OK" and send(issuing) == "OK"
    expect send(revoking).starts_with("ERR missing")
    expect send(request("owner", "REVOKE 11", skew: -60)).starts_with("CLOCK")
    expect knock(11) == "REFUSE Ann is at the door, but isn't due now."
  })
}

test "copies of a command run once, whether they come together, restamped or after a power failure" {
  with_server(() => {
    expect owner("BADGE 11 Ann") == "OK"
    line = "SHIFT Ann mon 08:00 16:00"
    replies = simulate(only: [], () => {
      tasks.map([0, 0, 3], skew => send(request("owner", line, id: "12345678", skew)))
    })

    expect replies == ["OK 1", "OK 1", "OK 1"]

    power_loss()
    start([])
    wait(1h)
    expect send(request("owner", line, id: "12345678")) == "OK 1"
    expect owner("LIST shifts") == "OK\n1 Ann mon 08:00 16:00"
  })
}

test "the server won't start with a weak key, a shared key or no badge for the owner" {
  scenarios.run(main, autostart: false, settings: scene.settings, () => {
    for setting in [
      "KEYPAD_KEY=twenty-bytes-is-weak",
      "OWNER_KEY=",
      "OWNER_KEY={key_of("keypad")}",
      "STAFF_KEY={key_of("owner")}",
      "STAFF_KEY={key_of("keypad")}",
      "OWNER_BADGE=",
    ] {
      expect run_command("{setting} serve --zone UTC --listen 127.0.0.1:8090").exit_code == 2
    }
  })
}

test "a retransmission is refused if its badge was revoked meanwhile" {
  with_server(() => {
    expect owner("BADGE 11 Ann") == "OK" and owner("SHIFT Ann mon 08:00 16:00") == "OK 1"
    knocking = request("keypad", "CHECK 11")
    expect send(knocking).ends_with("Ann is here for the shift.")
    expect owner("REVOKE 11") == "OK"
    expect send(knocking) == "REFUSE Someone tried Ann's revoked badge."
  })
}

test "when two backups come at once, one of them gets the shift" {
  with_server(() => {
    order(["BADGE 11 Ann", "BADGE 12 Bo", "BADGE 13 Cy"])
    expect owner("SHIFT Ann mon 08:00 16:00") == "OK 1"
    order(["BACKUPS 1 15 Bo Cy"])

    replies = simulate(only: [], () => tasks.map([12, 13], badge => knock(badge)))
    expect replies.count(reply => reply.ends_with("is here to cover for Ann.")) == 1
    expect replies.count(reply => reply.starts_with("REFUSE")) == 1
  })
}

test "the staff can propose a swap, and only the owner can approve it" {
  with_server(() => {
    order(["BADGE 11 Ann", "BADGE 12 Bo"])
    expect owner("SHIFT Ann mon 08:00 16:00") == "OK 1"

    expect send(request("staff", "SWAP 1 2027-03-01 Bo")) == "OK 1"
    for line in ["APPROVE 1", "DECLINE 1", "CHECK 4711", "SHIFT Bo mon 08:00 16:00", "REVOKE 11"] {
      expect send(request("staff", line)).starts_with("ERR forbidden")
    }

    expect knock(12).starts_with("REFUSE")
    expect owner("APPROVE 1") == "OK"
    expect knock(12) == "ADMIT Bo is here for the shift."
    expect knock(11) == "REFUSE Ann is at the door, but isn't due now."
  })
}

test "only the owner can see badge numbers and visits, and only with a fresh request" {
  with_server(() => {
    expect owner("BADGE 11 Ann") == "OK"
    for what in ["badges", "visits", "invitations", "2027-03-01"] {
      expect send(request("staff", "LIST {what}")).starts_with("ERR forbidden")
    }

    expect send(request("keypad", "LIST shifts")).starts_with("ERR forbidden")
    expect send(request("staff", "LIST shifts")) == "OK"

    listing = request("owner", "LIST badges")
    expect send(listing) == "OK\n11 Ann working"
    wait(11s)
    expect send(listing).starts_with("CLOCK")
  })
}

test "the staff get the same replies whatever the badge numbers, guests, visits and absences are" {
  with_server(() => {
    first = each(11, 70_011)
    order([
      "BADGE {first} Ann",
      "BADGE {first + 1} Bo",
      "BADGE {first + 2} Cy",
      "REVOKE {first + 2}",
    ])
    expect_answers("owner", [
      ("SHIFT Ann mon 08:00 16:00", "OK 1"),
      ("SHIFT Bo tue 08:00 16:00", "OK 2"),
      ("BACKUPS 1 15 Bo", "OK"),
    ])
    if each(false, true) {
      expect owner("INVITE Bo 2027-03-01T08:00 2027-03-01T16:00") == "OK 1"
      for badge in [4711, first + 1, first] { expect knock(badge).starts_with("ADMIT") }
    }

    if each(false, true) {
      expect_answers("owner", [
        ("AWAY 2027-03-01T08:00 2027-03-09T00:00", "OK 1"),
        ("AWAY 2027-03-01T08:00 2027-03-02T00:00", "OK 2"),
        ("BACK 2", "OK"),
      ])
    }

    (forbidden, no_badge) = (Rejection.forbidden.line(), Rejection.no_badge.line())
    expect_answers("staff", [
      ("SWAP 1 2027-03-01 Bo", "OK 1"),
      ("SWAP 1 2027-03-01 Ann", Rejection.same.line()),
      ("SWAP 1 2027-03-02 Bo", Rejection.no_duty.line()),
      ("SWAP 1 2027-03-01 Cy", no_badge),
      ("SWAP 1 2027-03-01 11", no_badge),
      ("SWAP 2 2027-03-02 2 2027-03-09", Rejection.same.line()),
      ("LIST swaps", "OK\n1 shift 1 on 2027-03-01 from Ann to Bo"),
      ("LIST shifts", "OK\n1 Ann mon 08:00 16:00 backups 15 Bo\n2 Bo tue 08:00 16:00"),
      ("CHECK 11", forbidden),
      ("BADGE 11 Flo", forbidden),
      ("REVOKE 11", forbidden),
      ("UNINVITE 1", forbidden),
      ("LIST badges 11", forbidden),
      ("LIST invitations", forbidden),
      ("BACK 1", forbidden),
      ("LIST away", forbidden),
      ("LIST visits", forbidden),
      ("LIST 2027-03-01", forbidden),
    ])
  })
}

// Sends 150 requests at once, and returns how many are answered.
fn answered_of_burst(sender: Str, line: Str) -> Int {
  tasks.map_index(150, _ => send(request(sender, line))).count(reply => reply != "")
}

test "whatever the staff send, they get only their share of the server, and take nobody else's" {
  with_server(() => {
    order(["BADGE 11 Ann", "BADGE 12 Bo"])
    expect owner("SHIFT Ann mon 08:00 16:00") == "OK 1"
    line = each(
      "SWAP 1 2027-03-01 Bo",
      "SWAP 9 2027-03-01 Bo",
      "LIST swaps",
      "LIST shifts",
      "CHECK 4711",
      "?",
    )
    answered = tasks.map(
      [("staff", line), ("keypad", "CHECK 4711"), ("owner", "REVOKE 12")],
      ((sender, sent)) => answered_of_burst(sender, sent),
    )
    expect answered == [100, 150, 150]
    expect stored_rows("receipts").size <= 3 + 100 + 150

    // They can then go on at ten a second.
    for _ in 0..100 {
      expect send(request("staff", "LIST shifts")).starts_with("OK")
    }
  })
}

test "the owner can change his badge, but not to one that was someone else's" {
  with_server(() => {
    expect owner("BADGE 11 Ann") == "OK" and owner("REVOKE 11") == "OK"
    send_sigterm()
    expect run_command("OWNER_BADGE=11 serve --zone UTC --listen 127.0.0.1:8090").exit_code == 2

    start(["OWNER_BADGE=2"])
    expect knock(2) == "ADMIT Welcome home." and knock(4711).starts_with("REFUSE")
  })
}

test "a signed request with a bad ID or timestamp is ignored" {
  with_server(() => {
    for header in [
      "short 1",
      "1234567é 1",
      "12345678 -1",
      "12345678 9223372036854775807",
      "12345678",
    ] {
      expect send(signed(key_of("keypad"), "keypad {header} CHECK 4711")) == ""
    }

    expect knock(4711) == "ADMIT Welcome home."
  })
}

test "who came last week doesn't change when next week does, or after a power failure" {
  with_server(() => {
    set_clock("02-01T09:00:00")
    order(["BADGE 11 Ann", "BADGE 12 Bo", "BADGE 13 Cy", "BADGE 14 Di"])
    expect owner("SHIFT Ann mon,tue 22:00 07:00") == "OK 1"
    order(["BACKUPS 1 15 Bo Cy"])
    set_clock("02-01T22:00:00")
    expect knock(11).starts_with("ADMIT")
    set_clock("02-02T22:20:00")
    expect knock(12).starts_with("ADMIT")

    set_clock("02-03T12:00:00")
    order(["REVOKE 11", "BADGE 21 Ann"])
    worked = "OK\n1 Ann 2027-02-01T22:00 2027-02-02T07:00 arrived"
    expect owner("LIST 2027-02-01") == worked

    order(["BACKUPS 1 15 Cy Di", "REVOKE 12"])
    covered_by_bo = "OK\n1 Ann 2027-02-02T22:00 2027-02-03T07:00 covered by Bo"
    expect owner("LIST 2027-02-02") == covered_by_bo

    set_clock("02-08T22:00:00")
    expect knock(21).starts_with("ADMIT")
    set_clock("02-08T23:00:00")
    order(["REVOKE 21", "BADGE 31 Ann"])
    expect owner("LIST 2027-02-08") == "OK\n1 Ann 2027-02-08T22:00 2027-02-09T07:00 earlier Ann"
    set_clock("02-08T23:05:00")
    expect knock(14) == "ADMIT Di is here to cover for Ann."
    set_clock("02-09T07:00:00")
    order(["BACKUPS 1"])
    covered_by_di = "OK\n1 Ann 2027-02-08T22:00 2027-02-09T07:00 covered by Di earlier Ann"
    expect owner("LIST 2027-02-08") == covered_by_di

    expect_answers("owner", [("SWAP 1 2027-02-09 Cy", "OK 1"), ("APPROVE 1", "OK")])
    set_clock("02-15T23:00:00")
    order(["DROP 1"])
    missed = "OK\n1 Cy 2027-02-09T22:00 2027-02-10T07:00"
    expect owner("LIST 2027-02-09") == missed
    expect owner("LIST 2027-02-15") == "OK" and owner("LIST shifts") == "OK"
    expect knock(31) == "REFUSE Ann is at the door, but isn't due now."
    expect owner("DROP 1").starts_with("ERR missing")

    set_clock("02-16T06:59:00")
    expect owner("SHIFT Ann mon,tue 21:00 07:00") == "OK 2"
    set_clock("02-16T07:00:00")
    expect owner("SHIFT Di mon 22:00 07:00") == "OK 3"
    expect owner("LIST 2027-02-15") == "OK\n2 Ann 2027-02-15T21:00 2027-02-16T07:00"
    expect owner("LIST 2027-01-25") == "OK"

    power_loss()
    start([])
    for later in [0s, 24h * 731] {
      move_clock(later)
      order(["BACKUPS 2 15 Cy"])
      expect owner("LIST 2027-02-01") == worked
      expect owner("LIST 2027-02-02") == covered_by_bo
      expect owner("LIST 2027-02-08") == covered_by_di
      expect owner("LIST 2027-02-09") == missed
    }
  })
}

// The build from before changes were dated wrote these files, on Thursday 2027-01-07. Ann came, Cy
// covered for Bo, and Di came and then had her badge revoked. Ed has Ann's shift a week later.
const old_data = embed "../test/old-data/"

fn expect_old_listings() {
  for (date, rows) in [
    ("2026-01-08", ["1 Ann _", "2 Bo _", "3 Di _"]),
    ("2027-01-07", ["1 Ann _ arrived", "2 Bo _ covered by Cy", "3 Di _"]),
    ("2027-01-14", ["1 Ed _", "2 Bo _", "3 Di _"]),
  ] {
    expect owner("LIST {date}")
      == "OK\n" + rows.join("\n").replace("_", "{date}T09:00 {date}T11:07")
  }
}

fn with_old_data(steps: fn()) {
  paths = old_data.map(file => "data/{file.0}")
  files = List.filled_by(paths.size, i => (paths[i][..], old_data[i].1))
  scenarios.run(main, settings: scene.settings, files: files, steps)
}

test "older data lists what its own build listed, and its finished rows then stay" {
  with_old_data(() => {
    expect_old_listings()
    order(["REVOKE 11", "REVOKE 14", "BACKUPS 2", "DROP 1", "DROP 2"])
    expect_answers("owner", [
      ("SHIFT Ed thu 09:00 17:00", "OK 5"),
      ("AWAY 2026-01-01T00:00 2027-04-01T00:00", "OK 1"),
      ("BACK 1", "OK"),
    ])
    start([])
    expect_old_listings()
  })
}

test "an arrival that an older build saved counts until the owner has been away and come back" {
  with_old_data(() => {
    set_clock("01-07T11:00:00")
    expect owner("AWAY 2027-01-07T11:01 2027-01-07T11:02") == "OK 1"
    expect owner("LIST 2027-01-07").contains("11:07 arrived away\n")
    set_clock("01-07T11:02:00")
    expect owner("LIST 2027-01-07").count("11:07 away") == 3
  })
}

test "every badge in older data starts at 30 seconds, and can be given another time" {
  with_old_data(() => {
    set_clock("01-07T11:00:00")
    expect not owner("LIST badges").contains("hold")
    for (badge, announcement) in [(4711, "Welcome home."), (11, "Ann is here for the shift.")] {
      expect knock(badge) == "ADMIT {announcement}"
      order(["HOLD {badge} 120"])
      start([])
      until = now_seconds() + 120
      expect send(request("keypad", "CHECK {badge}")) == "ADMIT {until} {announcement}"
    }
  })
}

test "a date with an arrival that an older build saved keeps its row if its shift is dropped" {
  with_old_data(() => {
    set_clock("01-07T11:00:00")
    order(["DROP 1", "DROP 2"])
    expect owner("LIST 2027-01-07") == "OK\n1 Ann _ cancelled\n2 Bo _ cancelled\n3 Di _".replace(
      "_",
      "2027-01-07T09:00 2027-01-07T11:07",
    )
  })
}
