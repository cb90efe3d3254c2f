// Who came for each shift on a date. A row takes in only the changes that were made before its
// shift ended, so it follows the owner until then, and stays as it is afterwards.
import time { Date }
import zone { LocalTime, Zone }
import ./absences { Absences, Return, has_returned_since }
import ./badges { Badges }
import ./calendar { WallTime }
import ./schedule { Amendment, Attendance, Schedule, Shift }
import ./values { Id, Name }

const max_earlier = 10

pub data Entry {
  shift: Id,
  starts: LocalTime,
  ends: LocalTime,
  attendance: Attendance,
  is_cancelled: Bool,
  since: Return?,    // the owner's last return before anyone came
  came: List<Name>,  // whether or not their arrivals still count
}

// A row as it's listed. `earlier` is those who came, and whom `attendance` doesn't show.
pub data Summary { attendance: Attendance, earlier: List<Name>, is_away: Bool }

// Takes in the owner's absences. One that ends after the shift, or with it, leaves its arrivals.
pub fn Entry.summary(self, absences: Absences, home_zone: Zone, now: WallTime) -> Summary {
  // Short of ten names, everyone who came is there to be seen.
  claim every name in @came {
    (result.attendance.has_arrived and result.attendance.assistant == name)
      or result.attendance.cover == name
      or result.earlier.has(name)
      or result.earlier.size == 10
  }

  // It names as earlier nobody who didn't come, or who still counts.
  claim result.earlier.size <= 10 and every name in result.earlier {
    @came.has(name)
      and result.attendance.cover != name
      and not (result.attendance.has_arrived and result.attendance.assistant == name)
  }

  first = calendar.reached(home_zone, calendar.moment_of(home_zone, @starts))
  last = calendar.reached(home_zone, calendar.moment_of(home_zone, @ends) - 1us)
  attendance = if has_returned_since(@since, absences.last_return(min(last, now))) {
    Attendance { ..@attendance, has_arrived: false, cover: none }
  } else {
    @attendance
  }

  Summary {
    attendance,
    earlier: @came.filter(name => not attendance.shows(name)).first_items(max_earlier),
    is_away: absences.is_away_within(first, last),
  }
}

// Returns none unless the shift begins on that date, and was in the schedule as it ended or as
// someone came for it.
pub fn entry(schedule: Schedule, badges: Badges, id: Id, date: Date) -> Entry? {
  dropped = if schedule.shifts.has(id) { none } else { schedule.dropped.get(id) }
  shift = try (schedule.shifts.get(id) else dropped?.shift)
  Amendment { is_cancelled, hours } = schedule.amendment_of(id, date)
  (starts, ends) = try shift.hours_on(date, hours)
  end = calendar.wall_time(ends)
  if shift.added is some(at) and end <= at and not schedule.came.has((id, date)) { return none }
  is_cut_short = dropped?.at is some(at) and at < end
  if is_cut_short and dropped?.kept.has(date) != true { return none }

  backups = schedule.backups_until(id, end) else shift.backups
  events = schedule.events_of(id, date)
  attendance = events.attendance(shift.assistant, backups, badge => if is_cut_short {
    none
  } else {
    badges.holder_until(badge, end)
  })

  Entry {
    shift: id,
    starts,
    ends,
    attendance,
    is_cancelled: is_cancelled or is_cut_short,
    since: events.since,
    came: schedule.who_came(id, date),
  }
}

// These are in the order of their shifts' numbers.
pub fn entries_on(schedule: Schedule, badges: Badges, date: Date) -> List<Entry> {
  // It has every row for that date, and no others.
  claim every id: Id {
    if entry(schedule, badges, id, date) returns some(row) { result.has(row) }
  }

  claim every row in result { entry(schedule, badges, row.shift, date) == row }

  shifts_since(schedule, calendar.midnight(date))
    .filter_map(id => entry(schedule, badges, id, date))
}

// Dropped shifts pile up, and those whose rows stop before a date have none for it.
fn shifts_since(schedule: Schedule, since: WallTime) -> List<Id> {
  claim every id: Id {
    if schedule.shifts.row(id) is not none
        or (schedule.dropped.row(id) is some(gone) and since <= gone.rows_until()) {
      result.has(id)
    }
  }

  ids = schedule.dropped.all_by(it => it.rows_until).from(since).keys()
    + schedule.shifts.all().keys()
  ids.sorted()
}

pub spec fn if_ended(row: Entry?, reached: WallTime) -> Entry? {
  if row is some(found) and calendar.wall_time(found.ends) <= reached { row } else { none }
}

pub spec fn if_over(row: Entry?, home_zone: Zone, now: Moment) -> Entry? {
  if row is some(found) and calendar.moment_of(home_zone, found.ends) <= now { row } else { none }
}

// Whether a date has names, and a row to show them in. It's far quicker to prove this of a command
// than to follow `entry`, and `row_has_names` shows that they agree.
pub spec fn has_named_row(schedule: Schedule, id: Id, date: Date) -> Bool {
  hours = schedule.amendment_of(id, date).hours
  schedule.came.row((id, date)) is not none
    and if schedule.shifts.row(id) is some(shift) {
      shift.hours_on(date, hours) is not none
    } else {
      schedule.dropped.row(id) is some(gone)
        and gone.shift.hours_on(date, hours) is some((_, ends))
        and (calendar.wall_time(ends) <= gone.at or gone.kept.has(date))
    }
}

pub proof fn row_has_names(
  schedule: Schedule,
  badges: Badges,
  home_zone: Zone,
  id: Id,
  date: Date,
  back: Return?,
) {
  claim if has_named_row(schedule, id, date) and entry(schedule, badges, id, date) returns row {
    row is some(found) and found.came == schedule.who_came(id, date)
  }

  // A date that can let someone in has such a row as soon as they've come.
  claim if schedule.duty(badges, home_zone, id, date, back) returns some(_)
      and not schedule.who_came(id, date).is_empty() {
    has_named_row(schedule, id, date)
  }
}

// What the absences make of a shift that's over depends only on their past.
pub proof fn summary_is_settled(
  row: Entry,
  was: Absences,
  after: Absences,
  home_zone: Zone,
  now: WallTime,
) {
  claim if after.has_same_past(was, now)
      and calendar.wall_time(row.ends) <= now
      and row.summary(was, home_zone, now) returns before
      and row.summary(after, home_zone, now) returns later {
    later == before
  }

  last = calendar.reached(home_zone, calendar.moment_of(home_zone, row.ends) - 1us)
  prove if calendar.wall_time(row.ends) <= now { last < now }
}
