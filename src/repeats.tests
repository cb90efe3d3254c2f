// Requests that come more than once, or with the wrong time.
import tasks
import server/scenarios { move_clock, power_loss, start, stored_rows, wait }
import ./scene { key_of, knock, now_seconds, owner, request, send, signed, with_server }

with scenarios

test "a retransmitted request is one arrival with one unlocking time, even after a power failure" {
  with_server(() => {
    knocking = request("keypad", "CHECK 4711", id: "12345678")
    first = send(knocking)
    expect first.starts_with("ADMIT")
    wait(5s)
    expect send(knocking) == first
    expect send(request("keypad", "CHECK 4711", id: "12345678")) == first  // with a later timestamp

    power_loss()
    start([])
    wait(1h)
    expect send(knocking) == first
    expect stored_rows("visits").size == 1
  })
}

test "copies of a request that arrive at once are one arrival" {
  with_server(() => {
    knocking = request("keypad", "CHECK 4711")
    replies = simulate(only: [], () => tasks.map_index(3, _ => send(knocking)))
    expect replies[0].starts_with("ADMIT") and replies.all(reply => reply == replies[0])
    expect stored_rows("visits").size == 1
  })
}

test "an ID that's used again doesn't lend one badge's answer to another" {
  with_server(() => {
    expect send(request("keypad", "CHECK 4711", id: "12345678")).starts_with("ADMIT")
    expect send(request("keypad", "CHECK 2", id: "12345678")).starts_with("REFUSE")
  })
}

test "a retransmission is refused if its badge was revoked meanwhile" {
  with_server(() => {
    expect owner("BADGE 11 Ann") == "OK" and owner("SHIFT Ann mon 08:00 16:00") == "OK 1"
    knocking = request("keypad", "CHECK 11")
    expect send(knocking).ends_with("Ann is here for the shift.")
    expect owner("REVOKE 11") == "OK"
    expect send(knocking) == "REFUSE Someone tried Ann's revoked badge."
  })
}

test "a keypad whose clock is wrong is told the time, and can then ask again" {
  with_server(() => {
    for skew in [-now_seconds(), -11, 12] {
      now = now_seconds()
      expect send(request("keypad", "CHECK 4711", id: "12345678", skew)) == "CLOCK {now}"
    }

    expect stored_rows("visits").is_empty()
    expect send(request("keypad", "CHECK 4711", id: "12345678", skew: -9)).starts_with("ADMIT")
  })
}

// The store's time stands still through such a step, and the machine's doesn't.
test "the owner gets his 30 seconds just after the server's clock is stepped back" {
  with_server(() => {
    expect knock(4711) == "ADMIT Welcome home."
    step = each(5, 15, 50)
    move_clock(-1s * step)
    var sent = now_seconds() + each(0, step)
    ask = "keypad 12345678 _ CHECK 4711"
    var reply = send(signed(key_of("keypad"), ask.replace("_", "{sent}")))
    if reply.strip_prefix("CLOCK ") is some(told) {
      sent = told.to_int() else panic("not a time")
      reply = send(signed(key_of("keypad"), ask.replace("_", "{sent}")))
    }

    expect reply == "ADMIT {sent + 30} Welcome home."
  })
}

test "a repeat doesn't leave the door unlocked for an hour when the clocks are set back by one" {
  with_server(() => {
    knocking = request("keypad", "CHECK 4711", id: "12345678")
    expect send(knocking).starts_with("ADMIT")
    move_clock(-1h)
    expect send(knocking).starts_with("CLOCK")
    until = now_seconds() + 30
    expect send(request("keypad", "CHECK 4711", id: "12345678")) == "ADMIT {until} Welcome home."
    expect stored_rows("visits").size == 1
  })
}

test "a keypad that loses the time between two copies is told it, and then gets the first answer" {
  with_server(() => {
    first = send(request("keypad", "CHECK 4711", id: "12345678"))
    now = now_seconds()
    expect send(request("keypad", "CHECK 4711", id: "12345678", skew: -now)) == "CLOCK {now}"
    expect first.starts_with("ADMIT")
    expect send(request("keypad", "CHECK 4711", id: "12345678")) == first
  })
}

test "a retransmitted command gets its first answer, and a stale one isn't run" {
  with_server(() => {
    (revoking, issuing) = (request("owner", "REVOKE 11"), request("owner", "BADGE 11 Ann"))
    expect send(revoking).starts_with("ERR missing")
    expect send(issuing) == "OK" and send(issuing) == "OK"
    expect send(revoking).starts_with("ERR missing")
    expect send(request("owner", "REVOKE 11", skew: -60)).starts_with("CLOCK")
    expect knock(11) == "REFUSE Ann is at the door, but isn't due now."
  })
}

test "copies of a command run once, whether they come together, restamped or after a power failure" {
  with_server(() => {
    expect owner("BADGE 11 Ann") == "OK"
    line = "SHIFT Ann mon 08:00 16:00"
    replies = simulate(only: [], () => {
      tasks.map([0, 0, 3], skew => send(request("owner", line, id: "12345678", skew)))
    })

    expect replies == ["OK 1", "OK 1", "OK 1"]

    power_loss()
    start([])
    wait(1h)
    expect send(request("owner", line, id: "12345678")) == "OK 1"
    expect owner("LIST shifts") == "OK\n1 Ann mon 08:00 16:00"
  })
}
