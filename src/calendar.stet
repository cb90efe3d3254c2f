// Turns the home's wall-clock times into moments.
import time { Date }
import zone { LocalTime, Zone }

pub type Weekday = mon | tue | wed | thu | fri | sat | sun

pub fn weekday_of(date: Date) -> Weekday { Weekday.all[date.weekday() - 1] }

// Returns the first moment at which the home's clocks show this time or a later one. So when the
// clocks change, a shift still begins exactly as the one before it ends.
pub fn moment_of(home_zone: Zone, wall: LocalTime) -> Moment {
  match home_zone.to_moment(wall) {
    :unique(moment) | :ambiguous(moment, _) => moment
    :skipped(before, _) => home_zone.next_change(before) else panic("the clocks jump after this")
  }
}

// A reading of the home's clocks, in milliseconds since they showed 1970. Changes are dated by
// these, as shifts are, so that starting with another zone doesn't alter which came first.
pub type WallTime = Int

pub fn wall_time(wall: LocalTime) -> WallTime { wall.date.at(wall.time).ms() }

// Returns the latest time that the home's clocks have shown. It stands still while they repeat an
// hour, so that a shift which has ended stays ended.
pub fn reached(home_zone: Zone, now: Moment) -> WallTime {
  wall = home_zone.to_local(now)
  if home_zone.to_moment(wall) is :ambiguous(first, second) and now >= second {
    change = home_zone.next_change(first) else panic("the clocks go back after this")
    return wall_time(home_zone.to_local(change - 1ms))
  }

  wall_time(wall)
}

// Returns yesterday, today and tomorrow. An overnight shift began yesterday, and someone who's
// early just before midnight has come for tomorrow's.
pub fn dates_around(home_zone: Zone, now: Moment) -> List<Date> {
  today = home_zone.to_local(now).date
  [-1, 0, 1].filter_map(days => today.plus_days(days))
}
