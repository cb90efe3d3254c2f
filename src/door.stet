// Answers the keypad.
import zone { Zone }
import ./state { State, Visit }
import ./values { Badge, RequestId }
import ./verdict { Verdict }
import ./wire

const unlock_time = 30s

// The settings that the server was started with.
pub data Home { owner_badge: Badge, zone: Zone }

// A badge that was shown at the keypad.
pub data Knock { request: RequestId, badge: Badge, sent: Moment }

pub type Answer =
  | admit(until: Moment, verdict: Verdict)
  | refuse(verdict: Verdict)
  | set_clock(now: Moment)  // Nothing was decided. The keypad corrects its clock and asks again.

pub fn Answer.line(self) -> Text {
  match self {
    :admit(until, verdict) => "ADMIT {until.seconds()} {verdict.announcement()}"
    :refuse(verdict) => "REFUSE {verdict.announcement()}"
    :set_clock(now) => wire.clock_line(now)
  }
}

// The unlocking time is counted from the keypad's own timestamp, so no delay can lengthen it.
fn answer_with(verdict: Verdict, sent: Moment) -> Answer {
  if verdict.admits() { :admit(sent + unlock_time, verdict) } else { :refuse(verdict) }
}

fn judge(state: State, home: Home, badge: Badge, now: Moment) -> Verdict {
  if badge == home.owner_badge { return :owner }
  issued = state.badges.issued.get(badge) else return :unknown
  if issued.is_revoked { return :revoked(issued.holder) }
  name = issued.holder
  duties = state.schedule.duties_around(home.zone, now)
  if duties.any(duty => duty.is_worked_by(name, now)) { :on_shift(name) } else { :not_due(name) }
}

// Decides whether to open the door, and records the visit. A repeat gets the first answer.
pub fn check(edit state: State, home: Home, knock: Knock, now: Moment) -> Answer {
  Knock { request, badge, sent } = knock
  if state.earlier_visit(request, badge) is some(visit) {
    // A badge may have been revoked since the first copy, whose answer may have been lost.
    if judge(state, home, badge, now) is :revoked(name) { return :refuse(:revoked(name)) }
    return answer_with(visit.verdict, visit.sent)
  }

  if not values.is_fresh(sent, now) { return :set_clock(now) }
  verdict = judge(state, home, badge, now)
  state.add_visit(Visit { request, badge, sent, at: now, verdict })
  answer_with(verdict, sent)
}
