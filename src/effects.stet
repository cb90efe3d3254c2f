// What each command does when it's accepted. These are the terms of the claims on `commands.run`.
// They never run, and have to stay apart from the code that they check.
import ./calendar
import ./door { Home }
import ./invitations { Invitation }
import ./protocol { Command }
import ./schedule { Amendment, Shift }
import ./state { Part, State }
import ./swaps { Slot }
import ./values { Badge }

// Proposing or declining a swap changes nothing that the door reads.
pub spec fn parts_changed_by(command: Command) -> [Part] {
  match command {
    :issue(_, _) | :revoke(_) | :set_hold(_, _) => [:badges]
    :add_shift(_) | :drop_shift(_) | :set_backups(_, _) => [:schedule]
    :cancel(_) | :restore(_) | :set_hours(_, _) => [:schedule]
    :propose(_) | :decline(_) => [:swaps]
    :approve(_) => [:swaps, :schedule]
    :invite(_, _, _) | :uninvite(_) => [:invitations]
    :go_away(_, _) | :come_back(_) => [:absences]
  }
}

// Whether it did what it was asked to.
pub spec fn is_carried_out(
  command: Command,
  was: State,
  after: State,
  home: Home,
  now: Moment,
) -> Bool {
  match command {
    :issue(_, _) => true  // This one is only tested.
    :revoke(badge) => badge != home.owner_badge and revokes_only(badge, was, after)
    :set_hold(_, _) => after.badges.differs_only_in_holds(was.badges)
    :add_shift(shift) => after.schedule.shifts.row(after.schedule.last_id) is some(kept)
      and kept == Shift { ..shift, added: kept.added }
    :drop_shift(id) => after.schedule.shifts.row(id) is none
    :set_backups(id, backups) => after.schedule.shifts.row(id)?.backups == backups
    :cancel(_) | :restore(_) | :set_hours(_, _) => true  // `on_amendments` has these.
    :propose(proposal) =>
      after.swaps.pending.row(after.swaps.last_id) is some(swap) and swap.is_as_proposed(proposal)
    :approve(id) => was.swaps.pending.row(id) is some(swap)
      and swap.was_carried_out(was.schedule, after.schedule, after.badges)
    :decline(id) => after.swaps.pending.row(id) is none
    :invite(guest, from, until) => after.invitations.given.row(after.invitations.last_id)
      == Invitation {
        guest,
        from: calendar.moment_of(home.zone, from),
        until: calendar.moment_of(home.zone, until),
      }
    :uninvite(id) => after.invitations.given.row(id) is none
    :go_away(from, until) => after.absences.has_added(was.absences, home.zone, from, until, now)
    :come_back(id) => if calendar.stamp_of(home.zone, now) returns present {
      after.absences.has_ended(was.absences, id, present)
    }
  }
}

// Whether that badge had been issued, and no other has changed. A second REVOKE changes nothing.
spec fn revokes_only(badge: Badge, was: State, after: State) -> Bool {
  was.badges.issued.row(badge) is some(before)
    and after.badges.issued.row(badge)?.hold == before.hold
    and after.badges.issued.differs_only_at(was.badges.issued, badge)
    and after.badges.owner_hold == was.badges.owner_hold
    and (not before.is_revoked or identical(after.badges, was.badges))
}

// Only APPROVE hands over a duty, as `is_carried_out` says. Besides that, only BACKUPS, CANCEL and
// HOURS wipe an arrival.
pub spec fn on_events(command: Command, was: State, after: State, home: Home, now: Moment) -> Bool {
  if command is :approve(_) { return true }
  if command is :set_backups(_, _) { return after.schedule.has_at_most_lost_cover(was.schedule) }
  if emptied_slot(after, home, command, now) is some(slot) {
    after.schedule.has_forgotten_arrivals(was.schedule, slot.shift, slot.date)
  } else {
    identical(after.schedule.events, was.schedule.events)
  }
}

// The date whose arrivals a command ends: one that it cancels, or starts over 15 minutes from now.
spec fn emptied_slot(after: State, home: Home, command: Command, now: Moment) -> Slot? {
  match command {
    :cancel(slot) => slot
    :set_hours(slot, _) => {
      (starts, _) = try after.schedule.hours_of(slot.shift, slot.date)
      if calendar.moment_of(home.zone, starts) > now + 15m { slot } else { none }
    }
    else => none
  }
}

// CANCEL, RESTORE and HOURS each set one thing about one date, and no other command does.
pub spec fn on_amendments(command: Command, was: State, after: State) -> Bool {
  if command is :cancel(slot) | :restore(slot) | :set_hours(slot, _) {
    before = was.schedule.amendment_of(slot.shift, slot.date)
    after.schedule.amendments.differs_only_at(was.schedule.amendments, (slot.shift, slot.date))
      and after.schedule.amendment_of(slot.shift, slot.date)
        == if command is :set_hours(_, hours) {
          Amendment { ..before, hours }
        } else {
          Amendment { ..before, is_cancelled: command is :cancel(_) }
        }
  } else {
    identical(after.schedule.amendments, was.schedule.amendments)
  }
}

// HOLD sets one badge's time, and no other command changes any.
pub spec fn on_holds(command: Command, was: State, after: State, home: Home) -> Bool {
  every badge: Badge {
    after.badges.hold_of(home.owner_badge, badge)
      == if command is :set_hold(named, hold) and named == badge {
        hold
      } else {
        was.badges.hold_of(home.owner_badge, badge)
      }
  }
}
