// The shifts, their hours on each date, and whether a date is over. The parts have the owner's
// changes (rota), who has come (arrivals), whom a date admits (duties), and the record that only
// listings read (past).
part schedule/arrivals, schedule/duties, schedule/past, schedule/rota

import time { Date, TimeOfDay }
import zone { LocalTime, Zone }
import server/store
import ./absences { Return, has_returned_since }
import ./badges { Badges }
import ./calendar { WallTime, Weekday }
import ./duty { Duty, early_arrival }
import ./rejection { Rejection }
import ./timesheet { entry, if_ended }
import ./values { Badge, Id, Name, WaitMinutes }

pub data Backups { names: List<Name> = [], wait: WaitMinutes = 15 }

// A weekly shift begins on each of `days`. An extra one has none, and begins on `date` alone.
// They're separate fields because that's how they're saved, so make one by `weekly` or `extra`.
// Unless `ends` is after `starts`, it ends on the next day.
pub data Shift {
  assistant: Name,
  days: List<Weekday>,
  starts: TimeOfDay,
  ends: TimeOfDay,
  backups: Backups = Backups {},
  added: WallTime? = none,  // Older data doesn't say, and then it counts as always there.
  date: Date? = none,
}

pub data Hours { starts: TimeOfDay, ends: TimeOfDay }

pub fn Shift.weekly(take assistant: Name, take days: List<Weekday>, hours: Hours) -> Shift {
  Shift { assistant, days, starts: hours.starts, ends: hours.ends }
}

pub fn Shift.extra(take assistant: Name, date: Date, hours: Hours) -> Shift {
  Shift { assistant, days: [], date, starts: hours.starts, ends: hours.ends }
}

// Returns when it starts and ends, or none if it doesn't begin on that date. `changed` takes the
// place of its usual hours.
pub fn Shift.hours_on(self, date: Date, changed: Hours?) -> (LocalTime, LocalTime)? {
  spec is_its_day = @days.has(calendar.weekday_of(date)) or @date == date

  // It's there on its weekdays or its date, short of the calendar's last day, and on no others.
  claim if result is not none { is_its_day }
  claim if date.year < 9999 and is_its_day { result is not none }

  // It starts on that date, and ends the next time that the clocks come to `ends`.
  claim if result is some((starts, ends)) {
    starts == LocalTime { date, time: changed?.starts else @starts }
      and ends.time == (changed?.ends else @ends)
      and 0 < calendar.wall_time(ends) - calendar.wall_time(starts) <= 24h.ms()
  }

  if @date != date and not @days.has(calendar.weekday_of(date)) { return none }
  (starts, ends) = (changed?.starts else @starts, changed?.ends else @ends)
  is_overnight = ends.ms_since_midnight() <= starts.ms_since_midnight()
  end_date = if is_overnight { try date.plus_days(1) } else { date }
  (LocalTime { date, time: starts }, LocalTime { date: end_date, time: ends })
}

// How the owner has changed one date of a shift.
pub data Amendment { is_cancelled: Bool = false, hours: Hours? = none }

pub type Schedule {
  pub readonly shifts: store.Table<Id, Shift> = store.Table(),
  pub readonly events: store.Table<(Id, Date), Events> = store.Table(),
  pub readonly amendments: store.Table<(Id, Date), Amendment> = store.Table(),
  pub readonly last_id: Id = 0,

  // These are only for listing the past. Former backups are kept under the time they were replaced.
  pub readonly dropped: store.Table<Id, Dropped, store.InMemory, DroppedIndexes> = store.Table(),
  former_backups: store.Table<(Id, WallTime), Backups> = store.Table(),
  pub readonly came: store.Table<(Id, Date), List<Name>> = store.Table(),
}

pub Schedule is store.Tables

pub fn Schedule.new() -> Schedule { Schedule {} }

pub fn Schedule.amendment_of(self, id: Id, date: Date) -> Amendment {
  @amendments.get((id, date)) else Amendment {}
}

// Returns when a shift that's in the schedule starts and ends on that date, even if it's cancelled.
pub fn Schedule.hours_of(self, id: Id, date: Date) -> (LocalTime, LocalTime)? {
  (try @shifts.get(id)).hours_on(date, @amendment_of(id, date).hours)
}

// The rota and the swaps all go by this. The door ends a duty by its moment instead, and
// `calendar.reached` claims that the two agree.
fn is_over(ends: LocalTime, now: WallTime) -> Bool { calendar.wall_time(ends) <= now }

// Whether the shift begins on that date and isn't over, though it may be cancelled.
pub fn Schedule.is_unfinished(self, id: Id, date: Date, now: WallTime) -> Bool {
  // The claims on CANCEL, RESTORE and HOURS share this function with their code.
  claim result == (@hours_of(id, date) is some((_, ends)) and now < calendar.wall_time(ends))

  @hours_of(id, date) is some((_, ends)) and not is_over(ends, now)
}

pub fn Schedule.check_unfinished(self, id: Id, date: Date, now: WallTime) {
  if not @is_unfinished(id, date, now) { fail Rejection.no_duty }
}

// Whether it's an extra shift that's over. That counts as dropped, but stays in `shifts` until its
// room is needed.
pub fn Schedule.is_spent(self, id: Id, now: WallTime) -> Bool {
  date = @shifts.get(id)?.date else return false
  @hours_of(id, date) is some((_, ends)) and is_over(ends, now)
}

// Searches a shift's dates in a table. It copies no others, so that it still fits when memory is
// short.
fn dates_where<V: Copy + Owned>(
  table: store.Table<(Id, Date), V>,
  id: Id,
  is_wanted: pure fn(Date) -> Bool,
) -> List<Date> {
  claim every date: Date {
    result.has(date) == (table.row((id, date)) is not none and is_wanted(date))
  }

  var dates = List<Date>()
  for row in table.all().under(id) {
    invariant every date: Date {
      dates.has(date)
        == (table.row((id, date)) is not none
          and is_wanted(date)
          and not _rest.rows_left().has((id, date)))
    }

    (_, date) = row.key()
    if is_wanted(date) { dates.push(date) }
  }

  dates
}
