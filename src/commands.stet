// The commands that change something. Each makes all of its checks before its first edit.
import time { Date }
import ./absences { Return }
import ./calendar
import ./door { Home }
import ./invitations { Invitation }
import ./protocol { Command }
import ./rejection { Rejection }
import ./schedule { Amendment, Shift }
import ./state { Part, State }
import ./swaps { Slot }
import ./timesheet { Entry, entry, has_named_row, if_over }
import ./values { Badge, Id }
import ./wire { Request }

// Runs a command, unless an earlier copy of its request already has. A rejection is remembered
// too, or a late copy could succeed after its sender was told that it had failed. Its timestamp is
// judged by `heard`, and it takes effect `now`.
pub fn run_once(
  edit state: State,
  home: Home,
  request: Request,
  command: Command,
  heard: Moment,
  now: Moment,
) -> Text {
  spec earlier = (old state).earlier_answer(request)
  spec is_new = earlier is none and heard - 10s <= request.sent <= heard + 10s

  // A new request's command is run once, and no other is run at all.
  claim run.calls.size == if is_new { 1 } else { 0 }
  claim before run(_, given_home, given, at) {
    identical(given_home, home) and given == command and at == now
  }

  claim if not is_new { identical(state, old state) }

  // Its answer is kept, whatever that was, and each repeat gets it.
  claim if is_new { state.earlier_answer(request) == result }
  claim if earlier is some(answer) { result == answer }
  claim state.has_fresh_receipts_of(old state, now)
  claim state.adds_only_receipt_for(old state, request)

  if state.earlier_answer(request) is some(answer) { return answer }
  if not values.is_fresh(request.sent, heard) { return wire.clock_line(heard) }
  answer = run(edit state, home, command, now) catch rejection { rejection.line() }
  state.add_receipt(request, answer, now)
  answer
}

// The date whose arrivals a command ends: one that it cancels, or starts over 15 minutes from now.
spec fn emptied_slot(after: State, home: Home, command: Command, now: Moment) -> Slot? {
  match command {
    :cancel(slot) => slot
    :set_hours(slot, _) => {
      (starts, _) = try after.schedule.hours_of(slot.shift, slot.date)
      if calendar.moment_of(home.zone, starts) > now + 15m { slot } else { none }
    }
    else => none
  }
}

// Proposing or declining a swap changes nothing that the door reads.
spec fn parts_changed_by(command: Command) -> [Part] {
  match command {
    :issue(_, _) | :revoke(_) | :set_hold(_, _) => [:badges]
    :add_shift(_) | :drop_shift(_) | :set_backups(_, _) => [:schedule]
    :cancel(_) | :restore(_) | :set_hours(_, _) => [:schedule]
    :propose(_) | :decline(_) => [:swaps]
    :approve(_) => [:swaps, :schedule]
    :invite(_, _, _) | :uninvite(_) => [:invitations]
    :go_away(_, _) | :come_back(_) => [:absences]
  }
}

pub fn run(edit state: State, home: Home, command: Command, now: Moment) -> Text fails Rejection {
  // It keeps to its own parts of the state.
  claim state.differs_only_in(old state, parts_changed_by(command))

  // A proposal is kept as it was made, under the latest number.
  claim if succeeds and command is :propose(proposal) {
    state.swaps.pending.row(state.swaps.last_id) is some(swap) and swap.is_as_proposed(proposal)
  }

  // An approval carries out the swap with that number, and no other command hands over a duty.
  claim if succeeds and command is :approve(id) {
    old state.swaps.pending.row(id) is some(swap)
      and swap.was_carried_out(old state.schedule, state.schedule, state.badges)
  } else if command is :set_backups(_, _) {
    state.schedule.has_at_most_lost_cover(old state.schedule)
  } else if succeeds and emptied_slot(state, home, command, now) is some(slot) {
    state.schedule.has_forgotten_arrivals(old state.schedule, slot.shift, slot.date)
  } else {
    identical(state.schedule.events, old state.schedule.events)
  }

  claim state.swaps.follows(old state.swaps)

  // A swap that was declined can't be approved.
  claim if succeeds and command is :decline(id) { state.swaps.pending.row(id) is none }

  // No command changes, adds or removes the row of a shift that's over.
  claim every id: Id, date: Date {
    if entry(old state.schedule, old state.badges, id, date) returns before
        and entry(state.schedule, state.badges, id, date) returns after
        and (old state).is_possible() {
      if_over(after, home.zone, now) == if_over(before, home.zone, now)
    }
  }

  // Nor does it change what the owner's absences make of such a row.
  claim every row: Entry {
    if calendar.moment_of(home.zone, row.ends) <= now
        and row.summary(
          old state.absences,
          home.zone,
          calendar.reached(home.zone, now),
        ) returns before
        and row.summary(state.absences, home.zone, calendar.reached(home.zone, now)) returns after {
      after == before
    }
  } by {
    timesheet.summary_is_settled(
      row,
      old state.absences,
      state.absences,
      home.zone,
      calendar.reached(home.zone, now),
    )
  }

  // Whatever the owner does, a row that someone came for stays, with the same names.
  claim identical(state.schedule.came, old state.schedule.came)
  claim every id: Id, date: Date {
    if has_named_row(old state.schedule, id, date) and (old state).is_possible() {
      has_named_row(state.schedule, id, date)
    }
  }

  // It takes a badge at the door to call off the backups. No command makes anyone count as having
  // come, even if they once did.
  claim every id: Id, date: Date, back: Return? {
    if (old state).schedule.duty((old state).badges, home.zone, id, date, back) returns some(before)
        and state.schedule.duty(state.badges, home.zone, id, date, back) returns some(after)
        and now < before.ends
        and (old state).is_possible() {
      after.adds_no_arrival(before)
    }
  } by {
    // No command changes both the badges and the schedule, so each can be taken by itself.
    prove if identical(state.schedule, old state.schedule)
        and (old state).schedule.duty((old state).badges, home.zone, id, date, back) returns some(
          before
        )
        and state.schedule.duty(state.badges, home.zone, id, date, back) returns some(after)
        and now < before.ends
        and (old state).is_possible() {
      after.adds_no_arrival(before)
    }

    prove if not identical(state.schedule, old state.schedule) {
      identical(state.badges, old state.badges)
    }
  }

  // That goes for a cancelled date too, so RESTORE finds nobody there.
  claim every id: Id, date: Date {
    (before, after) = ((old state).schedule.events_of(id, date), state.schedule.events_of(id, date))
    (after.arrived is none or after.arrived == before.arrived)
      and (after.covered is none or after.covered == before.covered)
  }

  claim if (old state).is_possible() { state.is_possible() } by {
    cases command  // Without this, the proof only just passes.
  }

  // A shift, its backups and an invitation are kept as the owner gave them.
  claim if succeeds and command is :add_shift(shift) {
    state.schedule.shifts.row(state.schedule.last_id) is some(kept)
      and kept == Shift { ..shift, added: kept.added }
  }

  claim if succeeds and command is :set_backups(id, backups) {
    state.schedule.shifts.row(id)?.backups == backups
  }

  claim if succeeds and command is :invite(guest, from, until) {
    state.invitations.given.row(state.invitations.last_id) == Invitation {
      guest,
      from: calendar.moment_of(home.zone, from),
      until: calendar.moment_of(home.zone, until),
    }
  }

  claim if succeeds and command is :uninvite(id) { state.invitations.given.row(id) is none }

  // CANCEL, RESTORE and HOURS each set one thing about one date, and no other command does.
  claim if succeeds and command is :cancel(slot) | :restore(slot) | :set_hours(slot, _) {
    was = (old state).schedule.amendment_of(slot.shift, slot.date)
    state.schedule.amendments.differs_only_at(
      old state.schedule.amendments,
      (slot.shift, slot.date),
    )
      and state.schedule.amendment_of(slot.shift, slot.date)
        == if command is :set_hours(_, hours) {
          Amendment { ..was, hours }
        } else {
          Amendment { ..was, is_cancelled: command is :cancel(_) }
        }
  } else {
    identical(state.schedule.amendments, old state.schedule.amendments)
  }

  // AWAY adds one absence, BACK ends or withdraws one, and no other command changes any.
  claim if succeeds and command is :go_away(from, until) {
    state.absences.has_added(old state.absences, home.zone, from, until, now)
  } else if succeeds and command is :come_back(id) {
    state.absences.has_ended(old state.absences, id, calendar.stamp_of(home.zone, now))
  } else {
    identical(state.absences, old state.absences)
  }

  // HOLD sets one badge's time, and no other command changes any.
  claim every badge: Badge {
    state.badges.hold_of(home.owner_badge, badge)
      == if succeeds and command is :set_hold(named, hold) and named == badge {
        hold
      } else {
        (old state).badges.hold_of(home.owner_badge, badge)
      }
  }

  // It goes through for the owner's badge or one that works, and changes nothing but that time.
  claim if command is :set_hold(badge, _) {
    succeeds
        == (badge == home.owner_badge or old state.badges.issued.row(badge)?.is_revoked == false)
      and state.badges.differs_only_in_holds(old state.badges)
  }

  // So it lets nobody in or out: each duty is just as it was, with the same people and turns.
  claim every id: Id, date: Date, back: Return? {
    if command is :set_hold(_, _)
        and (old state).schedule.duty((old state).badges, home.zone, id, date, back) returns before
        and state.schedule.duty(state.badges, home.zone, id, date, back) returns after {
      after == before
    }
  } by {
    schedule.duty_ignores_holds(
      state.schedule,
      state.badges,
      old state.badges,
      home.zone,
      id,
      date,
      back,
    )
  }

  // A dropped shift leaves the schedule that the door reads.
  claim if succeeds and command is :drop_shift(id) { state.schedule.shifts.row(id) is none }

  // A rejected command changes nothing at all.
  claim if fails { identical(state, old state) }

  // A badge that's been issued can always be revoked, unless it's the owner's.
  claim if command is :revoke(badge)
      and badge != home.owner_badge
      and old state.badges.issued.row(badge) is not none {
    succeeds and result == "OK" and state.badges.issued.row(badge)?.is_revoked == true
  }

  // That changes nothing else, and issues no badge.
  claim if command is :revoke(badge) {
    state.badges.owner_hold == old state.badges.owner_hold
      and state.badges.issued.row(badge)?.hold == old state.badges.issued.row(badge)?.hold
      and state.badges.issued.differs_only_at(old state.badges.issued, badge)
      and (old state.badges.issued.row(badge)?.is_revoked != true
        or identical(state.badges, old state.badges))
      and (fails or (badge != home.owner_badge and old state.badges.issued.row(badge) is not none))
  }

  wall_time = calendar.reached(home.zone, now)
  match command {
    :issue(badge, _) | :revoke(badge) if badge == home.owner_badge => fail Rejection.own_badge
    :issue(badge, holder) => state.badges.issue(badge, holder)
    :revoke(badge) => state.badges.revoke(badge, wall_time)
    :set_hold(badge, hold) => state.badges.set_hold(home.owner_badge, badge, hold)
    :add_shift(shift) => {
      state.badges.check_has_working_badge(shift.assistant)
      return "OK {state.schedule.add(shift, wall_time)}"
    }
    :drop_shift(id) => state.schedule.drop(id, wall_time)
    :set_backups(id, backups) => {
      for name in backups.names { state.badges.check_has_working_badge(name) }
      state.schedule.set_backups(state.badges, id, backups, wall_time)
    }
    :cancel(slot) => state.schedule.cancel(slot.shift, slot.date, wall_time)
    :restore(slot) => state.schedule.restore(slot.shift, slot.date, wall_time)
    :set_hours(slot, hours) =>
      state.schedule.set_hours(home.zone, slot.shift, slot.date, hours, now)
    :propose(proposal) => {
      id = state.swaps.propose(state.schedule, state.badges, home.zone, proposal, now)
      return "OK {id}"
    }
    :approve(id) => state.swaps.approve(edit state.schedule, state.badges, home.zone, id, now)
    :decline(id) => state.swaps.decline(id)
    :invite(guest, from, until) => {
      state.badges.check_has_working_badge(guest)
      invitation = Invitation {
        guest,
        from: calendar.moment_of(home.zone, from),
        until: calendar.moment_of(home.zone, until),
      }

      return "OK {state.invitations.add(invitation, now)}"
    }
    :uninvite(id) => state.invitations.withdraw(id)
    :go_away(from, until) => return "OK {state.absences.add(home.zone, from, until, now)}"
    :come_back(id) => state.absences.end(home.zone, id, now)
  }

  "OK"
}
