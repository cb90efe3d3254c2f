// Signatures, what each sender's key allows, and the staff's pace.
import tasks
import server/scenarios { stored_rows }
import ./scene { key_of, knock, now_seconds, order, owner, request, send, signed, with_server }

with scenarios

test "a datagram that isn't properly signed gets no reply, and leaves no record" {
  with_server(() => {
    body = "keypad 12345678 {now_seconds()} CHECK 4711"
    good = signed(key_of("keypad"), body)
    expect send(signed(key_of("burglar"), body)) == ""
    for datagram in [body, " " + body, good.datagram + "1", good.datagram[2..]] {
      expect send(scene.Signed { ..good, datagram }) == ""
    }

    expect stored_rows("visits").is_empty()
  })
}

test "a signed request with a bad ID or timestamp is ignored" {
  with_server(() => {
    for header in [
      "short 1",
      "1234567é 1",
      "12345678 -1",
      "12345678 9223372036854775807",
      "12345678",
    ] {
      expect send(signed(key_of("keypad"), "keypad {header} CHECK 4711")) == ""
    }

    expect knock(4711) == "ADMIT Welcome home."
  })
}

test "the keypad's key can't give orders" {
  with_server(() => {
    expect send(request("keypad", "BADGE 66 Burglar")).starts_with("ERR forbidden")
    expect send(signed(key_of("keypad"), "owner 12345678 {now_seconds()} BADGE 66 Burglar")) == ""
    expect knock(66) == "REFUSE Someone tried an unknown badge."
  })
}

test "the staff can propose a swap, and only the owner can approve it" {
  with_server(() => {
    order(["BADGE 11 Ann", "BADGE 12 Bo"])
    expect owner("SHIFT Ann mon 08:00 16:00") == "OK 1"

    expect send(request("staff", "SWAP 1 2027-03-01 Bo")) == "OK 1"
    for line in ["APPROVE 1", "DECLINE 1", "CHECK 4711", "SHIFT Bo mon 08:00 16:00", "REVOKE 11"] {
      expect send(request("staff", line)).starts_with("ERR forbidden")
    }

    expect knock(12).starts_with("REFUSE")
    expect owner("APPROVE 1") == "OK"
    expect knock(12) == "ADMIT Bo is here for the shift."
    expect knock(11) == "REFUSE Ann is at the door, but isn't due now."
  })
}

// Sends 150 requests at once, and returns how many are answered.
fn answered_of_burst(sender: Str, line: Str) -> Int {
  tasks.map_index(150, _ => send(request(sender, line))).count(reply => reply != "")
}

test "whatever the staff send, they get only their share of the server, and take nobody else's" {
  with_server(() => {
    order(["BADGE 11 Ann", "BADGE 12 Bo"])
    expect owner("SHIFT Ann mon 08:00 16:00") == "OK 1"
    line = each(
      "SWAP 1 2027-03-01 Bo",
      "SWAP 9 2027-03-01 Bo",
      "LIST swaps",
      "LIST shifts",
      "CHECK 4711",
      "?",
    )
    answered = tasks.map(
      [("staff", line), ("keypad", "CHECK 4711"), ("owner", "REVOKE 12")],
      ((sender, sent)) => answered_of_burst(sender, sent),
    )
    expect answered == [100, 150, 150]
    expect stored_rows("receipts").size <= 3 + 100 + 150

    // They can then go on at ten a second.
    for _ in 0..100 {
      expect send(request("staff", "LIST shifts")).starts_with("OK")
    }
  })
}
