// These tests run the real main on a simulated network, disk and clock. Each begins on Monday
// 2027-03-01, just after 09:00 UTC.
import server/scenarios { checkpoint, send_sigterm, stored_rows }
import ./scene { key_of, knock, now_seconds, request, send, signed }

with scenarios

fn with_server(steps: fn()) { scenarios.run(main, settings: scene.settings, steps) }

test "the owner's badge opens the door for 30 seconds, and a stranger's doesn't" {
  with_server(() => {
    until = now_seconds() + 30
    expect send(request("keypad", "CHECK 0001")) == "ADMIT {until} Welcome home."
    expect knock(999) == "REFUSE Someone tried an unknown badge."
    expect stored_rows("visits").size == 2
  })
}

test "a datagram that isn't properly signed gets no reply, and leaves no record" {
  with_server(() => {
    body = "keypad 12345678 {now_seconds()} CHECK 1"
    good = signed(key_of("keypad"), body)
    expect send(signed(key_of("burglar"), body)) == ""
    for datagram in [body, " " + body, good.datagram + "1", good.datagram[2..]] {
      expect send(scene.Signed { ..good, datagram }) == ""
    }

    expect stored_rows("visits").is_empty()
  })
}

test "a shutdown is prompt and clean" {
  with_server(() => {
    since = checkpoint()
    send_sigterm()
    expect since.exit_codes() == [0] and checkpoint().at - since.at < 1000
  })
}
