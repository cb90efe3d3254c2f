// Swaps that are waiting for the owner. The door never reads these, and only `approve` is given a
// Schedule that it can edit.
import time { Date }
import zone { Zone }
import server/store
import ./badges { Badges }
import ./duty { Duty }
import ./rejection { Rejection }
import ./schedule { Schedule }
import ./values { Id, Name }

const max_pending = 1_000

pub data Slot { shift: Id, date: Date }

pub type Proposal = give(slot: Slot, to: Name) | trade(first: Slot, second: Slot)

pub data Handover { slot: Slot, from: Name, to: Name }

// A trade has two handovers, which happen together or not at all.
pub data Swap { handovers: List<Handover> }

pub type Swaps { pub readonly pending: store.Table<Id, Swap> = store.Table(), last_id: Id = 0 }

pub Swaps is store.Tables

pub fn Swaps.new() -> Swaps { Swaps {} }

// Returns none if there's no such duty, or it's over.
fn unfinished_duty(
  schedule: Schedule,
  badges: Badges,
  home_zone: Zone,
  slot: Slot,
  now: Moment,
) -> Duty? {
  duty = try schedule.duty(badges, home_zone, slot.shift, slot.date)
  if now < duty.ends { duty } else { none }
}

pub fn Swap.has_lapsed(
  self,
  schedule: Schedule,
  badges: Badges,
  home_zone: Zone,
  now: Moment,
) -> Bool {
  @handovers.any(each => unfinished_duty(schedule, badges, home_zone, each.slot, now) is none)
}

pub fn Swaps.propose(
  edit self,
  schedule: Schedule,
  badges: Badges,
  home_zone: Zone,
  proposal: Proposal,
  now: Moment,
) -> Id {
  handovers: List<Handover> = match proposal {
    :give(slot, to) => {
      duty = unfinished_duty(schedule, badges, home_zone, slot, now) else fail Rejection.no_duty
      [Handover { slot, from: duty.assistant, to }]
    }
    :trade(first, second) => {
      one = unfinished_duty(schedule, badges, home_zone, first, now) else fail Rejection.no_duty
      other = unfinished_duty(schedule, badges, home_zone, second, now) else fail Rejection.no_duty
      [
        Handover { slot: first, from: one.assistant, to: other.assistant },
        Handover { slot: second, from: other.assistant, to: one.assistant },
      ]
    }
  }

  for handover in handovers {
    if handover.from == handover.to { fail Rejection.same }
    badges.check_has_working_badge(handover.to)
  }

  lapsed = @pending.all()
    .to_list()
    .filter(((_, swap)) => swap.has_lapsed(schedule, badges, home_zone, now))
  if @pending.size() - lapsed.size >= max_pending { fail Rejection.full }
  for (id, _) in lapsed { @pending.remove(id) }
  @last_id += 1
  @pending.insert(@last_id, Swap { handovers })
  @last_id
}

// The schedule may have changed since the proposal, and then the owner would be approving something
// other than what he was shown.
pub fn Swaps.approve(
  edit self,
  edit schedule: Schedule,
  badges: Badges,
  home_zone: Zone,
  id: Id,
  now: Moment,
) {
  claim if fails {
    identical(schedule, old schedule) and identical(self, old self)
  }

  // All that it changes in the schedule is duties that aren't over.
  claim schedule.differs_only_in_events(old schedule)
  claim every shift: Id, date: Date {
    schedule.events.row((shift, date)) == (old schedule).events.row((shift, date))
      or unfinished_duty(old schedule, badges, home_zone, Slot { shift, date }, now) is not none
  }

  swap = @pending.get(id) else fail Rejection.missing
  for done, Handover { slot, from, to } in swap.handovers {
    invariant every i in 0..done {
      unfinished_duty(schedule, badges, home_zone, swap.handovers[i].slot, now) is not none
    }

    duty = unfinished_duty(schedule, badges, home_zone, slot, now) else fail Rejection.no_duty
    if duty.assistant != from { fail Rejection.outdated }
    badges.check_has_working_badge(to)
  }

  for Handover { slot, to, .. } in swap.handovers { schedule.hand_over(slot.shift, slot.date, to) }
  @pending.remove(id)
}

pub fn Swaps.decline(edit self, id: Id) {
  if not @pending.has(id) { fail Rejection.missing }
  @pending.remove(id)
}
