// Sends one command, as a keypad or a phone should: it signs it, repeats it until a reply comes,
// and corrects its timestamp if the server asks.
import codec
import io
import net
import settings
import tasks
import ./wire { Request, Sender }

const max_attempts = 8
const reply_timeout = 1s

// Prints the answer. The exit code is 0 for OK or ADMIT, and otherwise 1.
pub fn run(server: settings.Peer, sender: Sender, command: Str) -> u8 {
  wire.check_key(sender)
  :ok(socket) =
    Udp.connect(server.host, server.port) else return io.report(1, "can't reach the server")
  var request = Request { sender, id: codec.hex(Random.bytes(16)), sent: Clock.now(), command }
  var earlier = List<wire.Sealed>()
  for _ in 0..max_attempts {
    sealed = wire.seal_request(request)
    if sealed.datagram().size > wire.max_datagram_size {
      return io.report(2, "the command is too long")
    }

    _ = Udp.write(socket, sealed.datagram())  // A failed write is tried again like a lost one.
    answer = wait_for_answer(socket, sealed, earlier) else continue
    if wire.parse_clock_line(answer) is some(now) {
      earlier.push(sealed)
      request.sent = now
      continue
    }

    Console.print(answer)
    return if answer.starts_with("OK") or answer.starts_with("ADMIT") { 0 } else { 1 }
  }

  io.report(1, "no answer: check the address and the key. The command may or may not have been run")
}

// `earlier` is the copies whose timestamps have been corrected since. One may still get an answer.
fn wait_for_answer(socket: net.Socket, sealed: wire.Sealed, earlier: [wire.Sealed]) -> Text? {
  deadline = Clock.monotonic() + reply_timeout
  loop {
    datagram = try receive(socket, deadline)
    if sealed.open_reply(datagram) is some(answer) { return answer }
    for each in earlier {
      if each.open_reply(datagram) is some(answer) and wire.parse_clock_line(answer) is none {
        return answer
      }
    }
  }
}

// The deadline covers only this wait, or it could cancel the check of a reply that came in time.
fn receive(socket: net.Socket, deadline: MonotonicTime) -> List<u8>? {
  tasks.limit_waits(deadline - Clock.monotonic(), () => {
    loop {
      var bytes = List<u8>()
      match Udp.receive(socket, edit bytes, wire.max_datagram_size) {
        :ok(_, _) => return some(bytes)
        :refused => {}  // The server may be restarting.
        :timed_out | :closed | :canceled | :malformed => return none
      }
    }
  })
}
