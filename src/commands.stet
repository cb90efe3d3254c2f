// The commands that change something. Each makes all of its checks before its first edit.
import time { Date }
import ./absences { Return }
import ./calendar
import ./door { Home }
import ./effects
import ./invitations { Invitation }
import ./protocol { Command }
import ./rejection { Rejection }
import ./schedule
import ./state { State }
import ./timesheet { Entry, entry, has_named_row, if_over }
import ./values { Id }
import ./wire { Request }

// Runs a command, unless an earlier copy of its request already has. A rejection is remembered
// too, or a late copy could succeed after its sender was told that it had failed. Its timestamp is
// judged by `heard`, and it takes effect `now`.
pub fn run_once(
  edit state: State,
  home: Home,
  request: Request,
  command: Command,
  heard: Moment,
  now: Moment,
) -> Text {
  spec earlier = (old state).earlier_answer(request)
  spec is_new = earlier is none and heard - 10s <= request.sent <= heard + 10s

  // A new request's command is run once, and no other is run at all.
  claim run.calls.size == if is_new { 1 } else { 0 }
  claim before run(_, given_home, given, at) {
    identical(given_home, home) and given == command and at == now
  }

  claim if not is_new { identical(state, old state) }

  // Its answer is kept, whatever that was, and each repeat gets it.
  claim if is_new { state.earlier_answer(request) == result }
  claim if earlier is some(answer) { result == answer }
  claim state.has_fresh_receipts_of(old state, now)
  claim state.adds_only_receipt_for(old state, request)

  if state.earlier_answer(request) is some(answer) { return answer }
  if not values.is_fresh(request.sent, heard) { return wire.clock_line(heard) }
  answer = run(edit state, home, command, now) catch rejection { rejection.line() }
  state.add_receipt(request, answer, now)
  answer
}

pub fn run(edit state: State, home: Home, command: Command, now: Moment) -> Text fails Rejection {
  spec was = old state
  spec reached = calendar.reached(home.zone, now)

  // ## Every command

  // A rejected command changes nothing at all.
  claim if fails { identical(state, was) }

  // An accepted one does its own job, and no other's.
  claim state.differs_only_in(was, effects.parts_changed_by(command))
  claim if succeeds { effects.is_carried_out(command, was, state, home, now) }
  claim if succeeds { effects.on_events(command, was, state, home, now) }
  claim if succeeds { effects.on_amendments(command, was, state) }
  claim if succeeds { effects.on_holds(command, was, state, home) }

  // A swap's number keeps its meaning, and sound data stays sound.
  claim state.swaps.follows(was.swaps)
  claim if was.is_possible() { state.is_possible() } by {
    cases command  // Without this, the proof only just passes.
  }

  // No command changes, adds or removes the row of a shift that's over.
  claim every id: Id, date: Date {
    if entry(was.schedule, was.badges, id, date) returns before
        and entry(state.schedule, state.badges, id, date) returns after
        and was.is_possible() {
      if_over(after, home.zone, now) == if_over(before, home.zone, now)
    }
  }

  // Nor does it change what the owner's absences make of such a row.
  claim every row: Entry {
    if calendar.moment_of(home.zone, row.ends) <= now
        and row.summary(was.absences, home.zone, reached) returns before
        and row.summary(state.absences, home.zone, reached) returns after {
      after == before
    }
  } by {
    timesheet.summary_is_settled(row, was.absences, state.absences, home.zone, reached)
  }

  // Whatever the owner does, a row that someone came for stays, with the same names.
  claim identical(state.schedule.came, was.schedule.came)
  claim every id: Id, date: Date {
    if has_named_row(was.schedule, id, date) and was.is_possible() {
      has_named_row(state.schedule, id, date)
    }
  }

  // It takes a badge at the door to call off the backups. No command makes anyone count as having
  // come, even if they once did.
  claim every id: Id, date: Date, back: Return? {
    if was.schedule.duty(was.badges, home.zone, id, date, back) returns some(before)
        and state.schedule.duty(state.badges, home.zone, id, date, back) returns some(after)
        and now < before.ends
        and was.is_possible() {
      after.adds_no_arrival(before)
    }
  } by {
    // No command changes both the badges and the schedule, so each can be taken by itself.
    prove if identical(state.schedule, was.schedule)
        and was.schedule.duty(was.badges, home.zone, id, date, back) returns some(before)
        and state.schedule.duty(state.badges, home.zone, id, date, back) returns some(after)
        and now < before.ends
        and was.is_possible() {
      after.adds_no_arrival(before)
    }

    prove if not identical(state.schedule, was.schedule) { identical(state.badges, was.badges) }
  }

  // That goes for a cancelled date too, so RESTORE finds nobody there.
  claim every id: Id, date: Date {
    (before, after) = (was.schedule.events_of(id, date), state.schedule.events_of(id, date))
    (after.arrived is none or after.arrived == before.arrived)
      and (after.covered is none or after.covered == before.covered)
  }

  // ## REVOKE and HOLD

  // A badge that's been issued can always be revoked, unless it's the owner's.
  claim if command is :revoke(badge)
      and badge != home.owner_badge
      and was.badges.issued.row(badge) is not none {
    succeeds and result == "OK" and state.badges.issued.row(badge)?.is_revoked == true
  }

  // HOLD goes through for the owner's badge or one that works.
  claim if command is :set_hold(badge, _) {
    succeeds == (badge == home.owner_badge or was.badges.issued.row(badge)?.is_revoked == false)
  }

  // It lets nobody in or out: each duty is just as it was, with the same people and turns.
  claim every id: Id, date: Date, back: Return? {
    if command is :set_hold(_, _)
        and was.schedule.duty(was.badges, home.zone, id, date, back) returns before
        and state.schedule.duty(state.badges, home.zone, id, date, back) returns after {
      after == before
    }
  } by {
    schedule.duty_ignores_holds(state.schedule, state.badges, was.badges, home.zone, id, date, back)
  }

  wall_time = calendar.reached(home.zone, now)
  match command {
    :issue(badge, _) | :revoke(badge) if badge == home.owner_badge => fail Rejection.own_badge
    :issue(badge, holder) => state.badges.issue(badge, holder)
    :revoke(badge) => state.badges.revoke(badge, wall_time)
    :set_hold(badge, hold) => state.badges.set_hold(home.owner_badge, badge, hold)
    :add_shift(shift) => {
      state.badges.check_has_working_badge(shift.assistant)
      return "OK {state.schedule.add(shift, wall_time)}"
    }
    :drop_shift(id) => state.schedule.drop(id, wall_time)
    :set_backups(id, backups) => {
      for name in backups.names { state.badges.check_has_working_badge(name) }
      state.schedule.set_backups(state.badges, id, backups, wall_time)
    }
    :cancel(slot) => state.schedule.cancel(slot.shift, slot.date, wall_time)
    :restore(slot) => state.schedule.restore(slot.shift, slot.date, wall_time)
    :set_hours(slot, hours) =>
      state.schedule.set_hours(home.zone, slot.shift, slot.date, hours, now)
    :propose(proposal) => {
      id = state.swaps.propose(state.schedule, state.badges, home.zone, proposal, now)
      return "OK {id}"
    }
    :approve(id) => state.swaps.approve(edit state.schedule, state.badges, home.zone, id, now)
    :decline(id) => state.swaps.decline(id)
    :invite(guest, from, until) => {
      state.badges.check_has_working_badge(guest)
      invitation = Invitation {
        guest,
        from: calendar.moment_of(home.zone, from),
        until: calendar.moment_of(home.zone, until),
      }

      return "OK {state.invitations.add(invitation, now)}"
    }
    :uninvite(id) => state.invitations.withdraw(id)
    :go_away(from, until) => return "OK {state.absences.add(home.zone, from, until, now)}"
    :come_back(id) => state.absences.end(home.zone, id, now)
  }

  "OK"
}
