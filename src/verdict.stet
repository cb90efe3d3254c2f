// What was decided about a badge, and how that's said indoors.

pub type Verdict = owner | unknown

pub fn Verdict.admits(self) -> Bool {
  match self {
    :owner => true
    :unknown => false
  }
}

pub fn Verdict.announcement(self) -> Text {
  match self {
    :owner => "Welcome home."
    :unknown => "Someone tried an unknown badge."
  }
}
