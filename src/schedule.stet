// The weekly shifts, and the duties that they come to on each date.
import time { Date, TimeOfDay }
import zone { LocalTime, Zone }
import server/store
import ./badges { Badges }
import ./calendar { Weekday }
import ./duty { Duty }
import ./rejection { Rejection }
import ./values { Badge, Id, Name, WaitMinutes }

const max_shifts = 1_000
const max_backups = 20

pub data Backups { names: List<Name> = [], wait: WaitMinutes = 15 }

// It begins on each of `days`. Unless `ends` is after `starts`, it ends on the next day.
pub data Shift {
  assistant: Name,
  days: List<Weekday>,
  starts: TimeOfDay,
  ends: TimeOfDay,
  backups: Backups = Backups {},
}

// What has happened to one duty. An arrival names a badge and not a person, so that it stops
// counting if that badge is revoked.
pub data Events { swapped_to: Name? = none, arrived: Badge? = none, covered: Badge? = none }

pub type Schedule {
  pub readonly shifts: store.Table<Id, Shift> = store.Table(),
  pub readonly events: store.Table<(Id, Date), Events> = store.Table(),
  last_id: Id = 0,
}

pub Schedule is store.Tables

pub fn Schedule.new() -> Schedule { Schedule {} }

pub fn Schedule.add(edit self, take shift: Shift) -> Id {
  if @shifts.size() >= max_shifts { fail Rejection.full }
  @last_id += 1
  @shifts.insert(@last_id, shift)
  @last_id
}

pub fn Schedule.drop(edit self, id: Id) {
  if not @shifts.has(id) { fail Rejection.missing }
  @shifts.remove(id)
  for key in @events.all().under(id).keys() { @events.remove(key) }
}

pub fn Schedule.set_backups(edit self, id: Id, backups: Backups) {
  if backups.names.size > max_backups { fail Rejection.full }
  if not @shifts.update(id, shift => { shift.backups = backups }) { fail Rejection.missing }
}

pub fn Schedule.hand_over(edit self, id: Id, date: Date, to: Name) {
  @events.put((id, date), Events { ..@events_of(id, date), swapped_to: to, arrived: none })
}

pub fn Schedule.record_arrival(edit self, duty: Duty, badge: Badge) {
  @events.put((duty.shift, duty.date), Events {
    ..@events_of(duty.shift, duty.date),
    arrived: badge,
  })
}

pub fn Schedule.record_cover(edit self, duty: Duty, badge: Badge) {
  @events.put((duty.shift, duty.date), Events {
    ..@events_of(duty.shift, duty.date),
    covered: badge,
  })
}

fn Schedule.events_of(self, id: Id, date: Date) -> Events { @events.get((id, date)) else Events {} }

// Returns none if the shift doesn't begin on that date.
pub fn Schedule.duty(self, badges: Badges, home_zone: Zone, id: Id, date: Date) -> Duty? {
  shift = try @shifts.get(id)
  if not shift.days.has(calendar.weekday_of(date)) { return none }
  is_overnight = shift.ends.ms_since_midnight() <= shift.starts.ms_since_midnight()
  end_date = if is_overnight { try date.plus_days(1) } else { date }
  events = @events_of(id, date)
  assistant = events.swapped_to else shift.assistant
  backups = shift.backups.names.filter(name => name != assistant and badges.has_working_badge(name))
  coverer = badges.working_holder(events.covered)
  Duty {
    shift: id,
    date,
    starts: calendar.moment_of(home_zone, LocalTime { date, time: shift.starts }),
    ends: calendar.moment_of(home_zone, LocalTime { date: end_date, time: shift.ends }),
    assistant,
    // A backup who came may have been given the duty since.
    has_arrived: badges.working_holder(events.arrived) == assistant or coverer == assistant,
    backups,
    wait: shift.backups.wait,
    cover: if coverer is some(name) and backups.has(name) { name } else { none },
  }
}

pub fn Schedule.duties_on(self, badges: Badges, home_zone: Zone, date: Date) -> List<Duty> {
  @shifts.all().keys().filter_map(id => @duty(badges, home_zone, id, date))
}

// These include every duty that could let someone in now.
pub fn Schedule.duties_around(self, badges: Badges, home_zone: Zone, now: Moment) -> List<Duty> {
  calendar.dates_around(home_zone, now).flat_map(date => @duties_on(badges, home_zone, date))
}
