// What every scene shares. A scene runs the real main on a simulated network, disk and clock, and
// begins on Monday 2027-03-01, just after 09:00 UTC. The owner's badge is 4711.
//
// The requests here are written from README.md's protocol, and not with the server's own code.
import codec
import sha256
import server/scenarios { checkpoint, move_clock, udp_connect_to, write_bytes }
import ./desk { moment }
import ./main

pub const settings: [Str] = [
  "OWNER_BADGE=4711",
  "KEYPAD_KEY=keypad-0123456789abcdef0123456789abcdef",
  "OWNER_KEY=owner-0123456789abcdef0123456789abcdef",
  "STAFF_KEY=staff-0123456789abcdef0123456789abcdef",
  "serve",
  "--zone",
  "Europe/London",
  "--listen",
  "127.0.0.1:8090",
]

// Starts a server that has no data yet.
pub fn with_server(steps: fn()) { scenarios.run(main.main, settings: settings, steps) }

// Takes a UTC time in 2027, as in "01-11T09:00:00".
pub fn set_clock(when: Str) { move_clock(moment(when) - Moment.from_ms(checkpoint().at)) }

pub fn key_of(sender: Str) -> Text { "{sender}-0123456789abcdef0123456789abcdef" }

pub fn signature(key: Str, message: Str) -> Text { codec.hex(sha256.hmac_bytes(key, message)) }

pub fn now_seconds() -> Int { checkpoint().at / 1000 }

pub fn new_id() -> Text { codec.hex(Random.bytes(16)) }

pub data Signed { key: Text, signature: Text, datagram: Text }

pub fn signed(key: Str, body: Str) -> Signed {
  Signed { key, signature: signature(key, body), datagram: "{signature(key, body)} {body}" }
}

pub fn request(sender: Str, command: Str, id: Str = "", skew: Int = 0) -> Signed {
  chosen_id: Text = if id.is_empty() { new_id() } else { id }
  signed(key_of(sender), "{sender} {chosen_id} {now_seconds() + skew} {command}")
}

// Sends from a port of its own, and checks the reply's signature. Returns "" if there's no reply.
pub fn send(signed_request: Signed) -> Text {
  client = new_id()
  udp_connect_to(client, 8090)
  reply = write_bytes(client, signed_request.datagram, 5s).bytes().utf8_lossy()
  (given, rest) = reply.cut(' ')
  answer = rest else return reply
  expect given == signature(signed_request.key, "{signed_request.signature} {answer}")
  answer
}

// Shows a badge, and returns the answer without its unlocking time.
pub fn knock(badge: Int) -> Text {
  until = now_seconds() + 30
  send(request("keypad", "CHECK {badge}")).replace("ADMIT {until} ", "ADMIT ")
}

pub fn owner(command: Str) -> Text { send(request("owner", command)) }

pub fn expect_answers(sender: Str, cases: [(Str, Str)]) {
  for (line, answer) in cases { expect (line, send(request(sender, line))) == (line, answer) }
}

// Sends the owner's commands, each of which has to get a bare OK.
pub fn order(lines: [Str]) {
  for line in lines { expect (line, owner(line)) == (line, "OK") }
}

// The answer to a REVOKE that hasn't been saved.
pub const stopped = "ERR unsaved that badge is stopped, but a restart may forget it"

// The end of an announcement whose visit hasn't been saved.
pub const warning = " The door can't save its records."
