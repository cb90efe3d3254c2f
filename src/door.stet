// Answers the keypad.
import ./state { State, Visit }
import ./values { Badge, RequestId }
import ./verdict { Verdict }
import ./wire

const unlock_time = 30s

// The settings that the server was started with.
pub data Home { owner_badge: Badge }

// A badge that was shown at the keypad.
pub data Knock { request: RequestId, badge: Badge, sent: Moment }

pub type Answer =
  | admit(until: Moment, verdict: Verdict)
  | refuse(verdict: Verdict)
  | set_clock(now: Moment)  // Nothing was decided. The keypad corrects its clock and asks again.

pub fn Answer.line(self) -> Text {
  match self {
    :admit(until, verdict) => "ADMIT {until.seconds()} {verdict.announcement()}"
    :refuse(verdict) => "REFUSE {verdict.announcement()}"
    :set_clock(now) => wire.clock_line(now)
  }
}

// The unlocking time is counted from the keypad's own timestamp, so no delay can lengthen it.
fn answer_with(verdict: Verdict, sent: Moment) -> Answer {
  if verdict.admits() { :admit(sent + unlock_time, verdict) } else { :refuse(verdict) }
}

fn judge(state: State, home: Home, badge: Badge) -> Verdict {
  if badge == home.owner_badge { return :owner }
  issued = state.badges.issued.get(badge) else return :unknown
  if issued.is_revoked { return :revoked(issued.holder) }
  :not_due(issued.holder)
}

// Decides whether to open the door, and records the visit. A repeat gets the first answer.
pub fn check(edit state: State, home: Home, knock: Knock, now: Moment) -> Answer {
  Knock { request, badge, sent } = knock
  if state.earlier_visit(request, badge) is some(visit) {
    return answer_with(visit.verdict, visit.sent)
  }

  if not values.is_fresh(sent, now) { return :set_clock(now) }
  verdict = judge(state, home, badge)
  state.add_visit(Visit { request, badge, sent, at: now, verdict })
  answer_with(verdict, sent)
}
