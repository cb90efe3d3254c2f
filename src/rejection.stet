// Why a command was rejected. The sender gets "ERR", a word and the explanation.
pub table Rejection | explanation: Str {
  unknown           | "there's no such command"
  malformed         | "an argument is missing, left over or badly written"
  forbidden         | "your key doesn't allow that"
  missing           | "there's nothing with that number"
  no_badge          | "nobody with that name has a working badge"
  taken             | "that badge has been issued before"
  has_badge         | "that person already has a working badge"
  own_badge         | "that's the owner's badge"
  no_duty           | "that shift doesn't begin on that date, or it's over"
  cancelled         | "that date is cancelled"
  same              | "that person has that shift already"
  outdated          | "that shift has changed hands since the swap was proposed"
  period            | "that period has to end after it begins, and in the future"
  unsaved           | "that may not have been saved, so check and try again"
  full              | "there's no room for more of those"
}

pub fn Rejection.word(self) -> Str {
  if self is :cancelled { Rejection.no_duty.name } else { @name }
}

pub fn Rejection.line(self) -> Text { "ERR {@word()} {@explanation}" }
