// What was decided about a badge, and how that's said indoors.
import ./values { Name }

pub type Verdict =
  | owner
  | on_shift(Name)
  | covering(name: Name, absent: Name)
  | invited(Name)
  | not_due(Name)
  | revoked(Name)
  | unknown

pub fn Verdict.admits(self) -> Bool {
  match self {
    :owner | :on_shift(_) | :covering(_, _) | :invited(_) => true
    :not_due(_) | :revoked(_) | :unknown => false
  }
}

pub fn Verdict.announcement(self) -> Text {
  match self {
    :owner => "Welcome home."
    :on_shift(name) => "{name} is here for the shift."
    :covering(name, absent) => "{name} is here to cover for {absent}."
    :invited(name) => "{name} is here, as invited."
    :not_due(name) => "{name} is at the door, but isn't due now."
    :revoked(name) => "Someone tried {name}'s revoked badge."
    :unknown => "Someone tried an unknown badge."
  }
}
