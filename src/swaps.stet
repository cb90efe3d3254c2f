// Swaps that are waiting for the owner. The door never reads these, and only `approve` is given a
// Schedule that it can edit.
import time { Date }
import zone { Zone }
import server/store
import ./absences { Return }
import ./badges { Badges }
import ./calendar { WallTime }
import ./duty { Duty }
import ./rejection { Rejection }
import ./schedule { Events, Schedule }
import ./values { Id, Name }

const max_pending = 1_000

pub data Slot { shift: Id, date: Date }

pub type Proposal = give(slot: Slot, to: Name) | trade(first: Slot, second: Slot)

pub data Handover { slot: Slot, from: Name, to: Name }

// A trade has two handovers, which happen together or not at all.
pub data Swap { handovers: List<Handover> }

pub type Swaps {
  pub readonly pending: store.Table<Id, Swap> = store.Table(),
  pub readonly last_id: Id = 0,
}

pub Swaps is store.Tables

pub fn Swaps.new() -> Swaps { Swaps {} }

// Fails if there's no such duty, or it's over or cancelled. Swaps take no account of absences,
// since the staff mustn't learn of those.
fn duty_to_swap(
  schedule: Schedule,
  badges: Badges,
  home_zone: Zone,
  slot: Slot,
  now: WallTime,
) -> Duty {
  schedule.check_unfinished(slot.shift, slot.date, now)
  schedule.duty(badges, home_zone, slot.shift, slot.date, none) else fail Rejection.cancelled
}

// Whose a duty is, if there is one and it isn't over.
spec fn holder_of(
  schedule: Schedule,
  badges: Badges,
  home_zone: Zone,
  slot: Slot,
  now: Moment,
) -> Name? {
  duty = try schedule.duty(badges, home_zone, slot.shift, slot.date, none)
  if now < duty.ends { duty.assistant } else { none }
}

// Whether a reason for turning down a swap of this date is true of it.
spec fn Slot.has_fault(
  self,
  reason: Rejection,
  schedule: Schedule,
  home_zone: Zone,
  now: Moment,
) -> Bool {
  is_unfinished = schedule.hours_of(@shift, @date) is some((_, ends))
    and now < calendar.moment_of(home_zone, ends)
  match reason {
    :no_duty => not is_unfinished
    :cancelled => is_unfinished and schedule.amendment_of(@shift, @date).is_cancelled
    else => true
  }
}

// Whether it has the dates and the people that the proposal names, and nothing more.
pub spec fn Swap.is_as_proposed(self, proposal: Proposal) -> Bool {
  match (proposal, @handovers[..]) {
    (:give(slot, to), [only]) => only.slot == slot and only.to == to
    (:trade(first, second), [one, other]) => first != second
      and one.slot == first
      and other.slot == second
      and one.to == other.from
      and other.to == one.from
    else => false
  }
}

// Whether each of its duties is still to finish and in the same hands, and its taker could come.
pub spec fn Swap.is_current(
  self,
  schedule: Schedule,
  badges: Badges,
  home_zone: Zone,
  now: Moment,
) -> Bool {
  every each in @handovers {
    holder_of(schedule, badges, home_zone, each.slot, now) == each.from
      and badges.has_working_badge(each.to)
  }
}

// Whether each of its dates has gone to the person named, with nobody there but a backup who was
// covering, and nothing else has changed. No swap that's as proposed names a duty twice.
pub spec fn Swap.was_carried_out(self, was: Schedule, after: Schedule, badges: Badges) -> Bool {
  names_a_duty_twice = any i in 0..@handovers.size {
    any j in 0..i { @handovers[i].slot == @handovers[j].slot }
  }

  after.differs_only_in_events(was)
    and (names_a_duty_twice or every each in @handovers {
      covered = was.covering_badge(badges, each.slot.shift, each.slot.date)
      after.events_of(each.slot.shift, each.slot.date) == Events {
        swapped_to: each.to,
        covered,
        since: was.events_of(each.slot.shift, each.slot.date).since,
      }
    })
    and every shift: Id, date: Date {
      after.events.row((shift, date)) == was.events.row((shift, date))
        or any each in @handovers { each.slot == Slot { shift, date } }
    }
}

// Whether any of its duties is over or gone. The staff can see this, so it reads no badges.
pub fn Swap.has_lapsed(self, schedule: Schedule, now: WallTime) -> Bool {
  @handovers.any(each => not schedule.is_unfinished(each.slot.shift, each.slot.date, now))
}

// Whether swaps have only been removed, or added under new numbers.
pub spec fn Swaps.follows(self, was: Swaps) -> Bool {
  @last_id >= was.last_id and every id: Id {
    @pending.row(id) is none
      or identical(@pending.row(id), was.pending.row(id))
      or was.last_id < id <= @last_id
  }
}

pub fn Swaps.propose(
  edit self,
  schedule: Schedule,
  badges: Badges,
  home_zone: Zone,
  proposal: Proposal,
  now: Moment,
) -> Id {
  claim @follows(old self)
  claim if fails { identical(self, old self) }

  // What awaits approval under the new number is what was proposed, and could be approved now.
  claim if succeeds {
    result == @last_id
      and result > old @last_id
      and @pending.row(result) is some(swap)
      and swap.is_as_proposed(proposal)
      and swap.is_current(schedule, badges, home_zone, now)
  }

  // What a rejection says of a date is true of one that the proposal names.
  claim if fails reason {
    match proposal {
      :give(slot, _) => slot.has_fault(reason, schedule, home_zone, now)
      :trade(first, second) => first.has_fault(reason, schedule, home_zone, now)
        or second.has_fault(reason, schedule, home_zone, now)
    }
  }

  wall_time = calendar.reached(home_zone, now)
  handovers: List<Handover> = match proposal {
    :give(slot, to) => {
      duty = duty_to_swap(schedule, badges, home_zone, slot, wall_time)
      [Handover { slot, from: duty.assistant, to }]
    }
    :trade(first, second) => {
      one = duty_to_swap(schedule, badges, home_zone, first, wall_time)
      other = duty_to_swap(schedule, badges, home_zone, second, wall_time)
      [
        Handover { slot: first, from: one.assistant, to: other.assistant },
        Handover { slot: second, from: other.assistant, to: one.assistant },
      ]
    }
  }

  for done, handover in handovers {
    invariant every i in 0..done {
      handovers[i].from != handovers[i].to and badges.has_working_badge(handovers[i].to)
    }

    if handover.from == handover.to { fail Rejection.same }
    badges.check_has_working_badge(handover.to)
  }

  proposed = Swap { handovers }
  prove proposed.is_as_proposed(proposal)

  lapsed = @pending.all().to_list().filter(((_, swap)) => swap.has_lapsed(schedule, wall_time))
  if @pending.size() - lapsed.size >= max_pending { fail Rejection.full }
  for (id, _) in lapsed { @pending.remove(id) }

  @last_id += 1
  @pending.insert(@last_id, proposed)
  @last_id
}

// The schedule may have changed since the proposal, and then the owner would be approving something
// other than what he was shown.
pub fn Swaps.approve(
  edit self,
  edit schedule: Schedule,
  badges: Badges,
  home_zone: Zone,
  id: Id,
  now: Moment,
) {
  claim @follows(old self)
  claim if fails {
    identical(schedule, old schedule) and identical(self, old self)
  }

  // It goes through exactly when it still means what it did.
  claim succeeds
    == (old @pending.row(id) is some(swap)
      and swap.is_current(old schedule, badges, home_zone, now))

  // What a rejection says of a date is true of one of the swap's.
  claim if fails reason and old @pending.row(id) is some(swap) {
    any each in swap.handovers { each.slot.has_fault(reason, old schedule, home_zone, now) }
  }

  // Then all of it happens, and only once.
  claim if succeeds {
    old @pending.row(id) is some(swap)
      and swap.was_carried_out(old schedule, schedule, badges)
      and @pending.row(id) is none
  }

  // All that it changes in the schedule is duties that aren't over.
  claim schedule.differs_only_in_events(old schedule)
  claim every shift: Id, date: Date {
    schedule.events.row((shift, date)) == (old schedule).events.row((shift, date))
      or holder_of(old schedule, badges, home_zone, Slot { shift, date }, now) is not none
  }

  // Nobody counts as having come for a duty because it changed hands.
  claim every shift: Id, date: Date, back: Return? {
    if (old schedule).duty(badges, home_zone, shift, date, back) returns some(before)
        and schedule.duty(badges, home_zone, shift, date, back) returns some(after) {
      after.adds_no_arrival(before)
    }
  }

  // It records no badge that wasn't there already.
  claim every shift: Id, date: Date {
    (before, after) = ((old schedule).events_of(shift, date), schedule.events_of(shift, date))
    (after.arrived is none or after.arrived == before.arrived)
      and (after.covered is none or after.covered == before.covered)
  }

  swap = @pending.get(id) else fail Rejection.missing
  wall_time = calendar.reached(home_zone, now)

  // This is the answer for a trade even if its other half has changed hands.
  if swap.handovers.first_where(
    each => schedule.amendment_of(each.slot.shift, each.slot.date).is_cancelled
  ) is some(cancelled) {
    schedule.check_unfinished(cancelled.slot.shift, cancelled.slot.date, wall_time)
    fail Rejection.cancelled
  }

  for done, Handover { slot, from, to } in swap.handovers {
    invariant every i in 0..done {
      each = swap.handovers[i]
      holder_of(schedule, badges, home_zone, each.slot, now) == each.from
        and badges.has_working_badge(each.to)
    }

    duty = duty_to_swap(schedule, badges, home_zone, slot, wall_time)
    if duty.assistant != from { fail Rejection.outdated }
    badges.check_has_working_badge(to)
  }

  for done, Handover { slot, to, .. } in swap.handovers {
    // Without this, the proof needs the longer search.
    invariant Swap { handovers: swap.handovers[..done] }.was_carried_out(
      old schedule,
      schedule,
      badges,
    )
    invariant every shift: Id, date: Date {
      events = schedule.events_of(shift, date)
      events == (old schedule).events_of(shift, date)
        or (events.arrived is none
          and events.since == (old schedule).events_of(shift, date).since
          and (events.covered is none
            or events.covered == (old schedule).covering_badge(badges, shift, date)))
    }

    schedule.hand_over(badges, slot.shift, slot.date, to)
  }

  @pending.remove(id)
}

pub fn Swaps.decline(edit self, id: Id) {
  if not @pending.has(id) { fail Rejection.missing }
  @pending.remove(id)
}
