// The shifts, and the duties that they come to on each date.
part schedule/arrivals, schedule/duties

import time { Date, TimeOfDay }
import zone { LocalTime, Zone }
import server/store
import ./absences { Return, has_returned_since }
import ./badges { Badges }
import ./calendar { WallTime, Weekday }
import ./duty { Duty, early_arrival }
import ./rejection { Rejection }
import ./timesheet { entry, if_ended }
import ./values { Badge, Id, Name, WaitMinutes }

const max_shifts = 1_000
const max_backups = 20

pub data Backups { names: List<Name> = [], wait: WaitMinutes = 15 }

// A weekly shift begins on each of `days`. An extra one has none, and begins on `date` alone.
// Unless `ends` is after `starts`, it ends on the next day.
pub data Shift {
  assistant: Name,
  days: List<Weekday>,
  starts: TimeOfDay,
  ends: TimeOfDay,
  backups: Backups = Backups {},
  added: WallTime? = none,  // Older data doesn't say, and then it counts as always there.
  date: Date? = none,
}

pub data Hours { starts: TimeOfDay, ends: TimeOfDay }

// Returns when it starts and ends, or none if it doesn't begin on that date. `changed` takes the
// place of its usual hours.
pub fn Shift.hours_on(self, date: Date, changed: Hours?) -> (LocalTime, LocalTime)? {
  spec is_its_day = @days.has(calendar.weekday_of(date)) or @date == date

  // It's there on its weekdays or its date, short of the calendar's last day, and on no others.
  claim if result is not none { is_its_day }
  claim if date.year < 9999 and is_its_day { result is not none }

  // It starts on that date, and ends the next time that the clocks come to `ends`.
  claim if result is some((starts, ends)) {
    starts == LocalTime { date, time: changed?.starts else @starts }
      and ends.time == (changed?.ends else @ends)
      and 0 < calendar.wall_time(ends) - calendar.wall_time(starts) <= 24h.ms()
  }

  if @date != date and not @days.has(calendar.weekday_of(date)) { return none }
  (starts, ends) = (changed?.starts else @starts, changed?.ends else @ends)
  is_overnight = ends.ms_since_midnight() <= starts.ms_since_midnight()
  end_date = if is_overnight { try date.plus_days(1) } else { date }
  (LocalTime { date, time: starts }, LocalTime { date: end_date, time: ends })
}

// `kept` is its unfinished dates that someone had come for, which are listed as cancelled.
pub data Dropped { shift: Shift, at: WallTime, kept: List<Date> = [] }

// No date that begins after this has a row. Someone may have come before their shift's day began.
pub fn Dropped.rows_until(self) -> WallTime {
  claim @at <= result and every date in @kept { calendar.midnight(date) <= result }

  max(@at, @kept.map(date => calendar.midnight(date)).max() else @at)
}

pub data DroppedIndexes { rows_until: store.Index<WallTime> }

DroppedIndexes is store.Indexes<Id, Dropped> {
  fn add_keys(edit self, _id: Id, dropped: Dropped) { @rows_until.add(dropped.rows_until()) }
}

// How the owner has changed one date of a shift.
pub data Amendment { is_cancelled: Bool = false, hours: Hours? = none }

pub type Schedule {
  pub readonly shifts: store.Table<Id, Shift> = store.Table(),
  pub readonly events: store.Table<(Id, Date), Events> = store.Table(),
  pub readonly amendments: store.Table<(Id, Date), Amendment> = store.Table(),
  pub readonly last_id: Id = 0,

  // These are only for listing the past. Former backups are kept under the time they were replaced.
  pub readonly dropped: store.Table<Id, Dropped, store.InMemory, DroppedIndexes> = store.Table(),
  former_backups: store.Table<(Id, WallTime), Backups> = store.Table(),
  pub readonly came: store.Table<(Id, Date), List<Name>> = store.Table(),
}

pub Schedule is store.Tables

pub fn Schedule.new() -> Schedule { Schedule {} }

pub fn Schedule.add(edit self, take shift: Shift, now: WallTime) -> Id {
  claim if fails { identical(self, old self) }

  // It only ever makes room by taking out an extra shift that's over.
  claim every id: Id {
    if old @shifts.row(id) is some(was) and not identical(@shifts.row(id), old @shifts.row(id)) {
      was.date is some(date)
        and (old self).hours_of(id, date) is some((_, ends))
        and calendar.wall_time(ends) <= now
    }
  }

  if shift.date is some(date) {
    (_, ends) = shift.hours_on(date, none) else fail Rejection.period
    if is_over(ends, now) { fail Rejection.period }
  }

  if @shifts.size() >= max_shifts {
    spent = @shifts.all().keys().first_where(id => @is_spent(id, now)) else fail Rejection.full
    @retire(spent, now)
  }

  @last_id += 1
  @shifts.insert(@last_id, Shift { ..shift, added: now })
  @last_id
}

pub fn Schedule.drop(edit self, id: Id, now: WallTime) {
  if @is_spent(id, now) { fail Rejection.missing }
  @retire(id, now)
}

fn Schedule.retire(edit self, id: Id, now: WallTime) {
  claim succeeds == (old @shifts.row(id) is not none)
  claim if fails { identical(self, old self) }
  claim identical(self, Schedule { ..old self, shifts: @shifts, dropped: @dropped })
  claim @shifts.differs_only_at(old @shifts, id) and @dropped.differs_only_at(old @dropped, id)
  claim @shifts.row(id) is none
  claim if succeeds {
    @dropped.row(id) is some(gone)
      and identical(some(gone.shift), old @shifts.row(id))
      and gone.at == now
      and every date: Date {
        gone.kept.has(date) == (old self).is_unfinished_and_attended(id, date, now)
      }
  }

  shift = @shifts.get(id) else fail Rejection.missing
  named = dates_where(@came, id, date => @is_unfinished_and_attended(id, date, now))

  // An older build saved arrivals without their names.
  unnamed = dates_where(
    @events,
    id,
    date => @is_unfinished_and_attended(id, date, now) and not named.has(date),
  )
  @shifts.remove(id)
  @dropped.insert(id, Dropped { shift, at: now, kept: named + unnamed })
}

// Whether someone has come for a date that isn't over.
fn Schedule.is_unfinished_and_attended(self, id: Id, date: Date, now: WallTime) -> Bool {
  events = @events_of(id, date)
  @is_unfinished(id, date, now)
    and (@came.has((id, date)) or events.arrived is not none or events.covered is not none)
}

// Whether only one date has changed, which wasn't over and still isn't, and nobody has come for it.
pub spec fn Schedule.has_amended(self, was: Schedule, id: Id, date: Date, now: WallTime) -> Bool {
  identical(self, Schedule { ..was, events: @events, amendments: @amendments })
    and @amendments.differs_only_at(was.amendments, (id, date))
    and (identical(@events, was.events) or @has_forgotten_arrivals(was, id, date))
    and was.is_unfinished(id, date, now)
    and @is_unfinished(id, date, now)
}

pub fn Schedule.cancel(edit self, id: Id, date: Date, now: WallTime) {
  claim succeeds == (old self).is_unfinished(id, date, now)
  claim if succeeds { @has_amended(old self, id, date, now) } else { identical(self, old self) }
  claim if succeeds {
    @amendment_of(id, date) == Amendment { ..(old self).amendment_of(id, date), is_cancelled: true }
  }

  @check_unfinished(id, date, now)
  @forget_arrivals(id, date)
  @amendments.put((id, date), Amendment { ..@amendment_of(id, date), is_cancelled: true })
}

pub fn Schedule.restore(edit self, id: Id, date: Date, now: WallTime) {
  claim succeeds == (old self).is_unfinished(id, date, now)
  claim if succeeds { @has_amended(old self, id, date, now) } else { identical(self, old self) }
  claim if succeeds {
    @amendment_of(id, date)
      == Amendment { ..(old self).amendment_of(id, date), is_cancelled: false }
  }

  @check_unfinished(id, date, now)
  @amendments.put((id, date), Amendment { ..@amendment_of(id, date), is_cancelled: false })
}

// With none, it puts back the usual hours.
pub fn Schedule.set_hours(
  edit self,
  home_zone: Zone,
  id: Id,
  date: Date,
  hours: Hours?,
  now: Moment,
) {
  claim if succeeds {
    @has_amended(old self, id, date, calendar.reached(home_zone, now))
  } else {
    identical(self, old self)
  }

  claim if succeeds {
    @amendment_of(id, date) == Amendment { ..(old self).amendment_of(id, date), hours }
  }

  wall_time = calendar.reached(home_zone, now)
  @check_unfinished(id, date, wall_time)
  (starts, ends) = @shifts.get(id)?.hours_on(date, hours) else fail Rejection.period
  if is_over(ends, wall_time) { fail Rejection.period }
  if now < calendar.moment_of(home_zone, starts) - early_arrival { @forget_arrivals(id, date) }
  @amendments.put((id, date), Amendment { ..@amendment_of(id, date), hours })
}

pub fn Schedule.set_backups(edit self, badges: Badges, id: Id, backups: Backups, now: WallTime) {
  claim if fails { identical(self, old self) }
  claim if succeeds {
    old @shifts.row(id) is some(was)
      and @shifts.row(id) == Shift { ..was, backups }
      and @shifts.differs_only_at(old @shifts, id)
  }

  // A backup who was taken off the list doesn't count as having come if they're put back on it.
  claim @has_at_most_lost_cover(old self)
  claim every home_zone: Zone, each: Id, date: Date, back: Return? {
    if (old self).duty(badges, home_zone, each, date, back) returns some(before)
        and @duty(badges, home_zone, each, date, back) returns some(after)
        and (old self).hours_of(each, date) is some((_, ends))
        and now < calendar.wall_time(ends) {
      after.adds_no_arrival(before)
    }
  }

  // Whoever is there still counts, unless it's as a backup who has now been taken off the list.
  claim every home_zone: Zone, each: Id, date: Date, back: Return? {
    if (old self).duty(badges, home_zone, each, date, back) returns some(before)
        and @duty(badges, home_zone, each, date, back) returns some(after) {
      after.has_arrived == before.has_arrived
        and (if before.cover is some(name) and after.backups.has(name) { after.cover == name })
    }
  }

  // It makes no difference to a shift that has ended.
  claim every each: Id, date: Date {
    if_ended(entry(self, badges, each, date), now)
      == if_ended(entry(old self, badges, each, date), now)
  } by {
    if succeeds {
      replacing_backups(old self, self, id, now, badges, each, date)
    }
  }

  if backups.names.size > max_backups { fail Rejection.full }
  if @is_spent(id, now) { fail Rejection.missing }
  shift = @shifts.get(id) else fail Rejection.missing
  former = @backups_until(id, now) else shift.backups
  @forget_delisted_covers(badges, id, now)

  // If the clock has been set back, this also replaces the changes that seem to come after it.
  for key in @former_backups.all().under(id).after((id, now)).keys() {
    invariant every each: Id, at: WallTime {
      if each != id or at <= now {
        @former_backups.row((each, at)) == (old self).former_backups.row((each, at))
      }
    }

    @former_backups.remove(key)
  }

  @former_backups.put((id, now), former)
  @shifts.put(id, Shift { ..shift, backups })
}

// Searches a shift's dates in a table. It copies no others, so that it still fits when memory is
// short.
fn dates_where<V: Copy + Owned>(
  table: store.Table<(Id, Date), V>,
  id: Id,
  is_wanted: pure fn(Date) -> Bool,
) -> List<Date> {
  claim every date: Date {
    result.has(date) == (table.row((id, date)) is not none and is_wanted(date))
  }

  var dates = List<Date>()
  for row in table.all().under(id) {
    invariant every date: Date {
      dates.has(date)
        == (table.row((id, date)) is not none
          and is_wanted(date)
          and not _rest.rows_left().has((id, date)))
    }

    (_, date) = row.key()
    if is_wanted(date) { dates.push(date) }
  }

  dates
}

// Returns the backups that a shift had just before `end`, or none if it still has them.
pub fn Schedule.backups_until(self, id: Id, end: WallTime) -> Backups? {
  @former_backups.get((id, try @next_replacement(id, end)))
}

// Returns the first time, from `end` on, that a shift's backups were replaced.
fn Schedule.next_replacement(self, id: Id, end: WallTime) -> WallTime? {
  claim if result is some(first) {
    end <= first and @former_backups.row((id, first)) is not none
  }

  claim every at: WallTime {
    if end <= at and @former_backups.row((id, at)) is not none {
      result is some(first) and first <= at
    }
  }

  for row in @former_backups.all().under(id).from((id, end)) { return row.key().1 }
  none
}

fn Schedule.note_name(edit self, id: Id, date: Date, name: Name) {
  claim identical(self, Schedule { ..old self, came: @came })
  claim @came.differs_only_at(old @came, (id, date))
  claim @who_came(id, date).has(name)
  claim if (old self).who_came(id, date).has(name) {
    identical(@came, old @came)
  } else {
    @has_noted(old self, id, date, name)
  }

  names = @who_came(id, date)
  if not names.has(name) { @came.put((id, date), names + [name]) }
}

// Whether this name is new for that date, and follows those that it had.
pub spec fn Schedule.has_noted(self, was: Schedule, id: Id, date: Date, name: Name) -> Bool {
  not was.who_came(id, date).has(name) and @who_came(id, date) == was.who_came(id, date) + [name]
}

// Returns everyone who was ever let in for that date, in the order that they first came.
pub fn Schedule.who_came(self, id: Id, date: Date) -> List<Name> { @came.get((id, date)) else [] }

pub fn Schedule.amendment_of(self, id: Id, date: Date) -> Amendment {
  @amendments.get((id, date)) else Amendment {}
}

// Returns when a shift that's in the schedule starts and ends on that date, even if it's cancelled.
pub fn Schedule.hours_of(self, id: Id, date: Date) -> (LocalTime, LocalTime)? {
  (try @shifts.get(id)).hours_on(date, @amendment_of(id, date).hours)
}

// Every command and listing goes by this. The door ends a duty by its moment, and
// `calendar.reached` claims that the two agree.
fn is_over(ends: LocalTime, now: WallTime) -> Bool { calendar.wall_time(ends) <= now }

// Whether the shift begins on that date and isn't over, though it may be cancelled.
pub fn Schedule.is_unfinished(self, id: Id, date: Date, now: WallTime) -> Bool {
  @hours_of(id, date) is some((_, ends)) and not is_over(ends, now)
}

pub fn Schedule.check_unfinished(self, id: Id, date: Date, now: WallTime) {
  if not @is_unfinished(id, date, now) { fail Rejection.no_duty }
}

// Whether it's an extra shift that's over. That counts as dropped, but stays in `shifts` until its
// room is needed.
pub fn Schedule.is_spent(self, id: Id, now: WallTime) -> Bool {
  date = @shifts.get(id)?.date else return false
  @hours_of(id, date) is some((_, ends)) and is_over(ends, now)
}

// A row that had ended finds either the entry that it found before, or the new one, which has the
// same backups.
proof fn replacing_backups(
  was: Schedule,
  after: Schedule,
  id: Id,
  now: WallTime,
  badges: Badges,
  each: Id,
  date: Date,
) {
  require after.has_forgotten_delisted_covers(was, badges, id, now),
    identical(after.dropped, was.dropped)
  require identical(after.amendments, was.amendments), identical(after.came, was.came)
  require after.shifts.differs_only_at(was.shifts, id)
  require was.shifts.row(id) is some(shift)
    and after.shifts.row(id) is some(changed)
    and changed == Shift { ..shift, backups: changed.backups }
    and after.former_backups.row((id, now)) == (was.backups_until(id, now) else shift.backups)
  require every other: Id, at: WallTime {
    if other != id or at < now {
      after.former_backups.row((other, at)) == was.former_backups.row((other, at))
    }
  }

  claim if_ended(entry(after, badges, each, date), now)
    == if_ended(entry(was, badges, each, date), now)
}
