// Turns the home's wall-clock times into moments.
import time { Date }
import zone { LocalTime, Zone }

pub type Weekday = mon | tue | wed | thu | fri | sat | sun

pub fn weekday_of(date: Date) -> Weekday { Weekday.all[date.weekday() - 1] }

// Returns the first moment at which the home's clocks show this time or a later one. So when the
// clocks change, a shift still begins exactly as the one before it ends.
pub fn moment_of(home_zone: Zone, wall: LocalTime) -> Moment {
  match home_zone.to_moment(wall) {
    :unique(moment) | :ambiguous(moment, _) => moment
    :skipped(before, _) => home_zone.next_change(before) else panic("the clocks jump after this")
  }
}

// Returns yesterday, today and tomorrow. An overnight shift began yesterday, and someone who's
// early just before midnight has come for tomorrow's.
pub fn dates_around(home_zone: Zone, now: Moment) -> List<Date> {
  today = home_zone.to_local(now).date
  [-1, 0, 1].filter_map(days => today.plus_days(days))
}
