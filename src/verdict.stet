// What was decided about a badge, and how that's said indoors.
import ./values { Name }

pub type Verdict = owner | not_due(Name) | revoked(Name) | unknown

pub fn Verdict.admits(self) -> Bool {
  match self {
    :owner => true
    :not_due(_) | :revoked(_) | :unknown => false
  }
}

pub fn Verdict.announcement(self) -> Text {
  match self {
    :owner => "Welcome home."
    :not_due(name) => "{name} is at the door, but isn't due now."
    :revoked(name) => "Someone tried {name}'s revoked badge."
    :unknown => "Someone tried an unknown badge."
  }
}
