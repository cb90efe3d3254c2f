// Answers the keypad.
import ./state { State, Visit }
import ./values { Badge, RequestId }
import ./verdict { Verdict }

const unlock_time = 30s

// The settings that the server was started with.
pub data Home { owner_badge: Badge }

// A badge that was shown at the keypad.
pub data Knock { request: RequestId, badge: Badge, sent: Moment }

pub type Answer = admit(until: Moment, verdict: Verdict) | refuse(verdict: Verdict)

pub fn Answer.line(self) -> Text {
  match self {
    :admit(until, verdict) => "ADMIT {until.seconds()} {verdict.announcement()}"
    :refuse(verdict) => "REFUSE {verdict.announcement()}"
  }
}

// The unlocking time is counted from the keypad's own timestamp, so no delay can lengthen it.
fn answer_with(verdict: Verdict, sent: Moment) -> Answer {
  if verdict.admits() { :admit(sent + unlock_time, verdict) } else { :refuse(verdict) }
}

// Decides whether to open the door, and records the visit.
pub fn check(edit state: State, home: Home, knock: Knock, now: Moment) -> Answer {
  Knock { request, badge, sent } = knock
  verdict: Verdict = if badge == home.owner_badge { :owner } else { :unknown }
  state.add_visit(Visit { request, badge, sent, at: now, verdict })
  answer_with(verdict, sent)
}
