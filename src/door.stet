// Answers the keypad.
import time { Date }
import zone { Zone }
import ./absences { Return }
import ./calendar
import ./duty { Duty, duty_to_cover }
import ./knocks { Knock, Knocks }
import ./schedule { Events, Schedule }
import ./state { State, Visit }
import ./timesheet { entry, has_named_row, if_over }
import ./values { Badge, HoldSeconds, Id, Name, RequestId }
import ./verdict { Verdict }
import ./wire

// The settings that the server was started with.
pub data Home { owner_badge: Badge, zone: Zone }

pub type Answer =
  | admit(until: Moment, verdict: Verdict)
  | refuse(verdict: Verdict)
  | set_clock(now: Moment)  // Nothing was decided. The keypad corrects its clock and asks again.

pub fn Answer.line(self, is_saved: Bool) -> Text {
  warning = if is_saved { "" } else { " The door can't save its records." }
  match self {
    :admit(until, verdict) => "ADMIT {until.seconds()} {verdict.announcement()}{warning}"
    :refuse(verdict) => "REFUSE {verdict.announcement()}{warning}"
    :set_clock(now) => wire.clock_line(now)
  }
}

// The unlocking time is counted from the keypad's own timestamp, so no delay can lengthen it.
fn answer_with(verdict: Verdict, sent: Moment, hold: HoldSeconds) -> Answer {
  if verdict.admits() { :admit(sent + 1s * hold, verdict) } else { :refuse(verdict) }
}

// Only `:not_due` leaves anything for the schedule to decide.
fn judge_badge_alone(state: State, home: Home, badge: Badge) -> Verdict {
  if badge == home.owner_badge { return :owner }
  issued = state.badges.issued.get(badge) else return :unknown
  if issued.is_revoked { :revoked(issued.holder) } else { :not_due(issued.holder) }
}

spec fn is_away(state: State, home: Home, now: Moment) -> Bool {
  state.absences.is_away(calendar.reached(home.zone, now))
}

spec fn last_return(state: State, home: Home, now: Moment) -> Return? {
  state.absences.last_return(calendar.reached(home.zone, now))
}

spec fn duty_at(state: State, home: Home, id: Id, date: Date, now: Moment) -> Duty? {
  state.schedule.duty(state.badges, home.zone, id, date, last_return(state, home, now))
}

// Whether they're invited, or the owner is at home and any shift on any date admits them.
spec fn is_due(state: State, home: Home, name: Name, now: Moment) -> Bool {
  state.invitations.admit(name, now)
    or (not is_away(state, home, now) and any id: Id, date: Date {
      duty_at(state, home, id, date, now) is some(duty) and duty.admits(name, now)
    })
}

// Whether each date is as it was, except that one which admitted this person may have their badge
// as its arrival or its cover, and their name after those that it had.
spec fn is_at_most_an_arrival(
  was: State,
  after: Schedule,
  home: Home,
  badge: Badge,
  name: Name,
  now: Moment,
) -> Bool {
  back = last_return(was, home, now)
  after.differs_only_in_arrivals(was.schedule) and every id: Id, date: Date {
    before = was.schedule.events_of(id, date)
    events = after.events_of(id, date)
    has_same_names = identical(after.came.row((id, date)), was.schedule.came.row((id, date)))
    (events == before and has_same_names)
      or (duty_at(was, home, id, date, now) is some(duty)
        and duty.admits(name, now)
        and (has_same_names or after.has_noted(was.schedule, id, date, name))
        and events
          == if name == duty.assistant {
            Events { ..before.after(back), arrived: badge, since: back }
          } else {
            Events { ..before.after(back), covered: badge, since: back }
          })
  }
}

// Decides about the holder of a working badge, and notes their arrival on the duties they came for.
fn arrive(edit state: State, home: Home, badge: Badge, name: Name, now: Moment) -> Verdict {
  claim if result.admits() { is_due(old state, home, name, now) }
  claim if is_due(old state, home, name, now) and calendar.is_ordinary(home.zone, now) {
    result.admits()
  }

  claim result.admits() or identical(state.schedule, old state.schedule)
  claim is_at_most_an_arrival(old state, state.schedule, home, badge, name, now)

  // An assistant arrives for each of their own duties, and anyone else whom a duty admits is cover.
  claim every id: Id, date: Date {
    if calendar.is_ordinary(home.zone, now)
        and duty_at(old state, home, id, date, now) returns some(duty)
        and duty.admits(name, now)
        and not is_away(old state, home, now) {
      if name == duty.assistant {
        result is :on_shift(_)
          and state.schedule.events_of(id, date).arrived == badge
          and state.schedule.who_came(id, date).has(name)
      } else {
        result is :on_shift(_) | :covering(_, _)
      }
    }
  }

  // A backup who's let in is noted as the cover of a duty that admitted them.
  claim if result is :covering(_, absent) {
    any id: Id, date: Date {
      duty_at(old state, home, id, date, now) is some(duty)
        and duty.admits(name, now)
        and duty.assistant == absent
        and state.schedule.events_of(id, date).covered == badge
        and state.schedule.who_came(id, date).has(name)
    }
  }

  wall_time = calendar.reached(home.zone, now)
  back = state.absences.last_return(wall_time)
  duties: List<Duty> = if state.absences.is_away(wall_time) {
    []
  } else {
    state.schedule.duties_admitting(state.badges, home.zone, back, name, now)
  }

  // Without this, the proof that only someone who's due gets in needs the longer search.
  prove if not duties.is_empty() {
    not is_away(state, home, now)
      and duty_at(state, home, duties[0].shift, duties[0].date, now) == duties[0]
      and duties[0].admits(name, now)
      and is_due(state, home, name, now)
  }

  own_duties = duties.filter(duty => duty.is_worked_by(name, now))
  prove every duty in duties { own_duties.has(duty) == (name == duty.assistant) }
  for done, duty in own_duties {
    invariant done > 0 or identical(state.schedule, (old state).schedule)
    invariant is_at_most_an_arrival(old state, state.schedule, home, badge, name, now)
    invariant every i in 0..done {
      state.schedule.events_of(own_duties[i].shift, own_duties[i].date).arrived == badge
        and state.schedule.who_came(own_duties[i].shift, own_duties[i].date).has(name)
    }

    state.schedule.record_arrival(duty, badge, back)
  }

  if not own_duties.is_empty() { return :on_shift(name) }

  if duty_to_cover(duties, name, now) is some(duty) {
    prove name != duty.assistant and duty.admits(name, now)
    prove duty_at(old state, home, duty.shift, duty.date, now) == duty
    state.schedule.record_cover(duty, badge, name, back)
    prove state.schedule.events_of(duty.shift, duty.date).covered == badge
    return :covering(name, duty.assistant)
  }

  if state.invitations.admit(name, now) { :invited(name) } else { :not_due(name) }
}

// Decides whether to open the door, and records the visit. A repeat gets the first answer.
pub fn check(edit state: State, home: Home, knock: Knock, now: Moment) -> Answer {
  spec is_owner = knock.badge == home.owner_badge
  spec issued = old state.badges.issued.row(knock.badge)
  spec earlier = old state.earlier_visit(knock.request, knock.badge)
  spec hold = 1s * (earlier?.hold else knock.hold)
  spec is_in_time = knock.heard - 10s <= knock.sent <= knock.heard + 10s

  // The owner is never refused. At worst, the keypad is told to correct its clock.
  claim if is_owner {
    result is :admit(_, :owner) or (result is :set_clock(_) and not is_in_time)
  }

  // A request that's stale decides nothing, and the keypad is told a time that would have done.
  claim if earlier is none and not is_in_time {
    result == :set_clock(knock.heard) and identical(state, old state)
  }

  // A badge that's revoked, or was never issued, doesn't get in, even with an old request.
  claim if not is_owner and result is :admit(_, _) { issued is some(row) and not row.is_revoked }

  // Anyone else gets in exactly when they're due.
  claim if not is_owner
      and earlier is none
      and is_in_time
      and issued is some(row)
      and not row.is_revoked {
    if is_due(old state, home, row.holder, now) {
      result is :admit(_, _) or not calendar.is_ordinary(home.zone, now)
    } else {
      result is :refuse(_)
    }
  }

  // While the owner is away, it takes an invitation, and that's nobody's arrival.
  claim if not is_owner
      and earlier is none
      and is_away(old state, home, now)
      and result is :admit(_, verdict) {
    issued is some(row)
      and (old state).invitations.admit(row.holder, now)
      and verdict == :invited(row.holder)
      and identical(state.schedule, old state.schedule)
  }

  // A check changes no badge, swap, invitation or absence, and in the schedule only notes who came.
  claim state.differs_only_in(old state, [:schedule, :visits])
  claim identical(state.schedule, old state.schedule)
    or (result is :admit(_, _)
      and issued is some(row)
      and is_at_most_an_arrival(old state, state.schedule, home, knock.badge, row.holder, now))

  // An assistant who's let in has arrived for their duty, which calls off its backups.
  claim if not is_owner and earlier is none and result is :admit(_, _) and issued is some(row) {
    every id: Id, date: Date {
      if calendar.is_ordinary(home.zone, now)
          and duty_at(old state, home, id, date, now) returns some(duty)
          and duty.is_worked_by(row.holder, now)
          and not is_away(old state, home, now) {
        state.badges.works_for(state.schedule.events_of(id, date).arrived, duty.assistant)
          and state.schedule.who_came(id, date).has(duty.assistant)
      }
    }
  }

  // No check changes, adds or removes the row of a shift that's over.
  claim every id: Id, date: Date {
    if entry(old state.schedule, old state.badges, id, date) returns before
        and entry(state.schedule, state.badges, id, date) returns after {
      if_over(after, home.zone, now) == if_over(before, home.zone, now)
    }
  }

  // Nor does it take away a row that someone came for.
  claim every id: Id, date: Date {
    if has_named_row(old state.schedule, id, date) { has_named_row(state.schedule, id, date) }
  }

  claim if (old state).is_possible() { state.is_possible() }

  // Once a request has been decided, any later copy of it is known to be a repeat.
  claim if earlier is none and result is not :set_clock(_) {
    state.earlier_visit(knock.request, knock.badge) is some(visit)
      and visit.sent == knock.first_sent
      and visit.hold == knock.hold
  }

  // A repeat records nothing, and the door locks once the first copy's hold has run from when it
  // was sent.
  claim if earlier is not none { identical(state, old state) }
  claim if result is :admit(until, _) {
    (earlier?.sent else knock.first_sent) is some(first) and until == min(first, knock.sent) + hold
  }

  // A repeat is answered however late it comes, unless a clock has gone back.
  claim if earlier is some(visit) and result is :set_clock(_) {
    not is_in_time and (visit.sent > knock.sent or visit.sent > knock.heard + 10s)
  }

  // However the clocks have been set, no answer unlocks for longer, by the keypad's or the
  // server's.
  claim if result is :admit(until, _) {
    until <= knock.sent + hold and until <= knock.heard + hold + 10s
  }

  Knock { request, badge, .. } = knock
  by_badge = judge_badge_alone(state, home, badge)
  if state.earlier_visit(request, badge) is some(visit) {
    // If a clock has been set back since, the first time could be hours ahead of the keypad's.
    is_ahead = visit.sent > knock.sent or values.is_in_future(visit.sent, knock.heard)
    if is_ahead and knock.first_sent is none { return :set_clock(knock.heard) }

    // The badge may have been revoked since the first copy, whose answer may have been lost.
    repeated = if by_badge is :not_due(_) { visit.verdict } else { by_badge }
    return answer_with(repeated, min(visit.sent, knock.sent), visit.hold)
  }

  first_sent = knock.first_sent else return :set_clock(knock.heard)
  verdict = if by_badge is :not_due(name) {
    arrive(edit state, home, badge, name, now)
  } else {
    by_badge
  }

  state.add_visit(Visit { request, badge, sent: first_sent, at: now, verdict, hold: knock.hold })
  answer_with(verdict, first_sent, knock.hold)
}

// Whoever came for a duty before an absence ended keeps nobody out once it has. Its first backup
// gets in after one wait, by `somebody_can_cover`.
pub proof fn earlier_arrivals_keep_nobody_out(
  state: State,
  home: Home,
  absence: Id,
  id: Id,
  date: Date,
  now: Moment,
) {
  claim if state.absences.given.row(absence)?.until.wall is some(end)
      and end <= calendar.reached(home.zone, now)
      and (if state.schedule.events_of(id, date).since is some(earlier) { earlier.at.wall < end })
      and state.absences.last_return(calendar.reached(home.zone, now)) returns back
      and state.schedule.duty(state.badges, home.zone, id, date, back) returns some(duty) {
    not duty.has_arrived and duty.cover is none
  }
}

// One copy of a request: its timestamp, the server's time as it's heard and as it's decided, and
// its badge's hold by then.
pub data Attempt { sent: Moment, heard: Moment, decided: Moment, hold: HoldSeconds }

// Whether or not a visit is saved, a second copy of its request unlocks for no longer than the
// first. Nothing calls this: it's a rule about two checks, for the prover.
pub fn repeat_never_extends(
  edit state: State,
  edit knocks: Knocks,
  home: Home,
  request: RequestId,
  badge: Badge,
  first: Attempt,
  second: Attempt,
  is_saved: Bool,
) -> Bool fails nothing {
  claim result

  is_new = knocks.first_copy(request, badge) is none and state.earlier_visit(request, badge) is none
  if not is_new { return true }

  var draft = copy state
  first_knock = knocks.hear(request, badge, first.hold, first.sent, first.heard)
  if check(edit draft, home, first_knock, first.decided) is :set_clock(_) { return true }
  if is_saved { state = draft }

  second_knock = knocks.hear(request, badge, second.hold, second.sent, second.heard)
  :admit(until, _) = check(edit state, home, second_knock, second.decided) else return true
  until <= first.sent + 1s * first.hold
}
