// A keypad for the scenes, written from README.md's protocol and not with the server's own code.
import codec
import sha256
import server/scenarios { checkpoint, udp_connect_to, write_bytes }

pub const settings: [Str] = [
  "OWNER_BADGE=1",
  "KEYPAD_KEY=keypad-0123456789abcdef0123456789abcdef",
  "OWNER_KEY=owner-0123456789abcdef0123456789abcdef",
  "STAFF_KEY=staff-0123456789abcdef0123456789abcdef",
  "serve",
  "--zone",
  "Europe/London",
  "--listen",
  "127.0.0.1:8090",
]

pub fn key_of(sender: Str) -> Text { "{sender}-0123456789abcdef0123456789abcdef" }

pub fn signature(key: Str, message: Str) -> Text { codec.hex(sha256.hmac_bytes(key, message)) }

pub fn now_seconds() -> Int { checkpoint().at / 1000 }

pub fn new_id() -> Text { codec.hex(Random.bytes(16)) }

pub data Signed { key: Text, signature: Text, datagram: Text }

pub fn signed(key: Str, body: Str) -> Signed {
  Signed { key, signature: signature(key, body), datagram: "{signature(key, body)} {body}" }
}

pub fn request(sender: Str, command: Str, id: Str = "", skew: Int = 0) -> Signed {
  chosen_id: Text = if id.is_empty() { new_id() } else { id }
  signed(key_of(sender), "{sender} {chosen_id} {now_seconds() + skew} {command}")
}

// Sends from a port of its own, and checks the reply's signature. Returns "" if there's no reply.
pub fn send(signed_request: Signed) -> Text {
  client = new_id()
  udp_connect_to(client, 8090)
  reply = write_bytes(client, signed_request.datagram, 5s).bytes().utf8_lossy()
  (given, rest) = reply.cut(' ')
  answer = rest else return reply
  expect given == signature(signed_request.key, "{signed_request.signature} {answer}")
  answer
}

// Shows a badge, and returns the answer without its unlocking time.
pub fn knock(badge: Int) -> Text {
  until = now_seconds() + 30
  send(request("keypad", "CHECK {badge}")).replace("ADMIT {until} ", "ADMIT ")
}

pub fn owner(command: Str) -> Text { send(request("owner", command)) }

// The end of an announcement whose visit hasn't been saved.
pub const warning = " The door can't save its records."
