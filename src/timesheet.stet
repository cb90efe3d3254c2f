// Who came for each shift on a date. A row takes in only the changes that were made before its
// shift ended, so it follows the owner until then, and stays as it is afterwards.
import time { Date }
import zone { LocalTime }
import ./badges { Badges }
import ./calendar
import ./schedule { Attendance, Schedule, Shift }
import ./values { Id }

pub data Entry { shift: Id, starts: LocalTime, ends: LocalTime, attendance: Attendance }

// Returns none unless the shift begins on that date, and was in the schedule as it ended.
pub fn entry(schedule: Schedule, badges: Badges, id: Id, date: Date) -> Entry? {
  dropped = schedule.dropped.get(id)
  shift = try (dropped?.shift else schedule.shifts.get(id))
  (starts, ends) = try shift.hours_on(date)
  end = calendar.wall_time(ends)
  if shift.added is some(at) and end <= at { return none }
  if dropped?.at is some(at) and at < end { return none }

  backups = schedule.backups_until(id, end) else shift.backups
  attendance = schedule.events_of(id, date)
    .attendance(shift.assistant, backups, badge => badges.holder_until(badge, end))
  Entry { shift: id, starts, ends, attendance }
}

// These are in the order of their shifts' numbers.
pub fn entries_on(schedule: Schedule, badges: Badges, date: Date) -> List<Entry> {
  ids = schedule.dropped.all().keys() + schedule.shifts.all().keys()
  ids.sorted().filter_map(id => entry(schedule, badges, id, date))
}
