// Signed datagrams. Anyone on the network can send one, so nothing is believed without a signature.
//
//     request:  SIGNATURE SENDER ID TIME COMMAND
//     reply:    SIGNATURE ANSWER
import codec
import keys
import settings
import ./values { RequestId }

pub const max_datagram_size = 1_200                 // This crosses any network in one piece.
pub const max_answer_size = max_datagram_size - 97  // An HMAC takes up to 96 digits and a space.
const min_key_size = 32

pub table Sender | key_name: Literal {
  keypad         | "KEYPAD_KEY"
  owner          | "OWNER_KEY"
  staff          | "STAFF_KEY"
}

pub data Request { sender: Sender, id: RequestId, sent: Moment, command: Text }

// A request whose signature has been checked. Only this module can make one.
pub type Verified { pub readonly request: Request, signature: Text }

pub data CannotSign {}

fn key_of(sender: Sender) -> keys.Key? {
  match sender {
    :keypad => Keys.get_signing_key("KEYPAD_KEY")
    :owner => Keys.get_signing_key("OWNER_KEY")
    :staff => Keys.get_signing_key("STAFF_KEY")
  }
}

pub fn check_key(sender: Sender) {
  if key_of(sender) is some(key) and keys.has_min_size(key, min_key_size) { return }
  fail settings.invalid(sender.key_name, "needs at least {min_key_size} bytes")
}

// Fails unless the keys are fit to serve with.
pub fn check_keys() {
  check_key(:keypad)
  check_key(:owner)
  if have_same_key(:keypad, :owner) { fail settings.invalid("OWNER_KEY", "is also KEYPAD_KEY") }

  if key_of(:staff) is none { return }  // The owner may prefer to enter every swap himself.
  check_key(:staff)
  if have_same_key(:staff, :owner) or have_same_key(:staff, :keypad) {
    fail settings.invalid("STAFF_KEY", "is also another key")
  }
}

fn have_same_key(first: Sender, second: Sender) -> Bool {
  is_signed_by(first, "probe", sign(second, "probe"))
}

fn sign(sender: Sender, message: Str) -> Text {
  key = key_of(sender) else fail CannotSign {}
  :ok(signature) = Keys.sign(key, message) else fail CannotSign {}
  codec.hex(signature)
}

fn is_signed_by(sender: Sender, message: Str, signature: Str) -> Bool {
  key = key_of(sender) else return false
  given = codec.from_hex(signature) else return false
  keys.verify(key, message, given) is not none
}

fn first_word(text: Str) -> (Str, Str)? {
  (word, rest) = text.cut(' ')
  (word, try rest)
}

fn parse_request(text: Str) -> Request? {
  (sender, after_sender) = try first_word(text)
  (id, after_id) = try first_word(after_sender)
  (seconds, command) = try first_word(after_id)
  Request {
    sender: try Sender.from_name(sender),
    id: try RequestId.of(id),
    sent: try Moment.checked_from_seconds(try seconds.parse_digits(10)),
    command,
  }
}

// Returns none unless the datagram is a request that was signed with its sender's key.
pub fn open_request(datagram: [u8]) -> Verified? {
  (signature, body) = try first_word(try datagram.utf8())
  request = try parse_request(body)
  if not is_signed_by(request.sender, body, signature) { return none }
  Verified { request, signature }
}

// A reply's signature covers the request's too, so it can't be passed off as the reply to another.
pub fn Verified.seal_reply(self, answer: Str) -> Text {
  "{sign(@request.sender, @signature + " " + answer)} {answer}"
}

// The answer to a request whose timestamp is too far from the server's clock.
pub fn clock_line(now: Moment) -> Text { "CLOCK {now.seconds()}" }

// ## The client's side

pub type Sealed { sender: Sender, signature: Text, body: Text }

pub fn seal_request(request: Request) -> Sealed {
  body = "{request.sender.name} {request.id} {request.sent.seconds()} {request.command}"
  Sealed { sender: request.sender, signature: sign(request.sender, body), body }
}

pub fn Sealed.datagram(self) -> Text { "{@signature} {@body}" }

// Returns none unless the datagram is the server's reply to this request.
pub fn Sealed.open_reply(self, datagram: [u8]) -> Text? {
  (signature, answer) = try first_word(try datagram.utf8())
  if is_signed_by(@sender, @signature + " " + answer, signature) { answer } else { none }
}

pub fn parse_clock_line(answer: Str) -> Moment? {
  Moment.checked_from_seconds(try (try answer.strip_prefix("CLOCK ")).parse_digits(10))
}
