// Why a command wasn't confirmed. The sender gets "ERR", the word and the explanation.
pub table Rejection | word: Str   | explanation: Str {
  unknown           | "unknown"   | "there's no such command"
  malformed         | "malformed" | "an argument is missing, left over or badly written"
  forbidden         | "forbidden" | "your key doesn't allow that"
  missing           | "missing"   | "there's nothing with that number"
  no_badge          | "no_badge"  | "nobody with that name has a working badge"
  taken             | "taken"     | "that badge has been issued before"
  has_badge         | "has_badge" | "that person already has a working badge"
  own_badge         | "own_badge" | "that's the owner's badge"
  no_duty           | "no_duty"   | "that shift doesn't begin on that date, or it's over"
  cancelled         | "no_duty"   | "that date is cancelled"
  same              | "same"      | "that person has that shift already"
  outdated          | "outdated"  | "that shift has changed hands since the swap was proposed"
  period            | "period"    | "that period has to end after it begins, and in the future"
  unsaved           | "unsaved"   | "that may not have been saved, so check and try again"
  stopped           | "unsaved"   | "that badge is stopped, but a restart may forget it"
  full              | "full"      | "there's no room for more of those"
}

pub fn Rejection.line(self) -> Text { "ERR {@word} {@explanation}" }
