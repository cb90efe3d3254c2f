// The weekly shifts, and the duties that they come to on each date.
import time { Date, TimeOfDay }
import zone { LocalTime, Zone }
import server/store
import ./calendar { Weekday }
import ./duty { Duty }
import ./rejection { Rejection }
import ./values { Id, Name }

const max_shifts = 1_000

// It begins on each of `days`. Unless `ends` is after `starts`, it ends on the next day.
pub data Shift { assistant: Name, days: List<Weekday>, starts: TimeOfDay, ends: TimeOfDay }

pub type Schedule { pub readonly shifts: store.Table<Id, Shift> = store.Table(), last_id: Id = 0 }

pub Schedule is store.Tables

pub fn Schedule.new() -> Schedule { Schedule {} }

pub fn Schedule.add(edit self, take shift: Shift) -> Id {
  if @shifts.size() >= max_shifts { fail Rejection.full }
  @last_id += 1
  @shifts.insert(@last_id, shift)
  @last_id
}

pub fn Schedule.drop(edit self, id: Id) {
  if not @shifts.has(id) { fail Rejection.missing }
  @shifts.remove(id)
}

// Returns none if the shift doesn't begin on that date.
pub fn Schedule.duty(self, home_zone: Zone, id: Id, date: Date) -> Duty? {
  shift = try @shifts.get(id)
  if not shift.days.has(calendar.weekday_of(date)) { return none }
  is_overnight = shift.ends.ms_since_midnight() <= shift.starts.ms_since_midnight()
  end_date = if is_overnight { try date.plus_days(1) } else { date }
  Duty {
    shift: id,
    date,
    starts: calendar.moment_of(home_zone, LocalTime { date, time: shift.starts }),
    ends: calendar.moment_of(home_zone, LocalTime { date: end_date, time: shift.ends }),
    assistant: shift.assistant,
  }
}

pub fn Schedule.duties_on(self, home_zone: Zone, date: Date) -> List<Duty> {
  @shifts.all().keys().filter_map(id => @duty(home_zone, id, date))
}

// These include every duty that could let someone in now.
pub fn Schedule.duties_around(self, home_zone: Zone, now: Moment) -> List<Duty> {
  calendar.dates_around(home_zone, now).flat_map(date => @duties_on(home_zone, date))
}
