// The small values that requests carry. Each is checked once, where it's read.

const max_clock_skew = 10s

// Leading zeros make no difference, so a revoked badge has no second spelling.
pub type Badge = Int where 0 <= it <= 999_999_999_999_999_999

// The number that the server gave to something of the owner's, such as a shift.
pub type Id = Int

pub type WaitMinutes = Int where 1 <= it <= 24 * 60

// How long the door stays unlocked for a badge.
pub type HoldSeconds = Int where 10 <= it <= 300

pub const usual_hold: HoldSeconds = 30

// A person's name is one word, which the speaker reads out.
pub type Name = Text where is_name(it)

fn is_name(text: Str) -> Bool {
  1 <= text.size <= 40
    and text.char_list().all(c => not c.is_space() and not c.is_unsafe_to_print())
}

// The sender picks this at random, and keeps it when it sends the request again.
pub type RequestId = Text where is_request_id(it)

fn is_request_id(text: Str) -> Bool {
  8 <= text.size <= 64 and text.bytes.all(c => c.is_letter() or c.is_digit())
}

pub fn parse_badge(word: Str) -> Badge? { Badge.of(try word.parse_digits(10)) }

// Whether a request's timestamp is close enough to the server's clock to act on.
pub fn is_fresh(sent: Moment, now: Moment) -> Bool {
  claim result == (now - 10s <= sent <= now + 10s)

  now - max_clock_skew <= sent <= now + max_clock_skew
}

pub fn is_in_future(sent: Moment, now: Moment) -> Bool { sent > now + max_clock_skew }
