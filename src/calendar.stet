// Turns the home's wall-clock times into moments.
import time { Date, TimeOfDay }
import zone { LocalTime, Zone }

const max_offset = 8 * 24h  // No Zone is this far from UTC.

pub type Weekday = mon | tue | wed | thu | fri | sat | sun

pub fn weekday_of(date: Date) -> Weekday {
  // The first day of 1970 was a Thursday.
  claim Int(result) == (time.epoch_day(date) + Int(Weekday.thu)).floor_mod(7)

  Weekday.all[date.weekday() - 1]
}

// What the home's clocks show at a moment, in microseconds since they showed 1970.
pub spec fn shown(home_zone: Zone, moment: Moment) -> Int {
  moment.micros() + 1_000_000 * home_zone.offset_at(moment).seconds
}

fn reading(home_zone: Zone, moment: Moment) -> Int {
  moment.micros() + 1_000_000 * home_zone.offset_at(moment).seconds
}

// Returns the first moment at which the home's clocks show this time or a later one. So when the
// clocks change, a shift still begins exactly as the one before it ends.
pub fn moment_of(home_zone: Zone, wall: LocalTime) -> Moment {
  claim never panics
  claim terminates
  claim shown(home_zone, result) >= 1_000 * wall_time(wall)
  claim every earlier: Moment {
    if earlier < result { shown(home_zone, earlier) < 1_000 * wall_time(wall) }
  }

  in_utc = wall.date.at(wall.time)
  var from = in_utc - max_offset
  loop {
    decreases (1 << 59) - from.micros()
    invariant every earlier: Moment {
      if earlier < from { shown(home_zone, earlier) < in_utc.micros() }
    }

    moment = max(from, in_utc - 1s * home_zone.offset_at(from).seconds)
    change = home_zone.next_change(from) else return moment
    if moment < change { return moment }
    from = change
  }
}

// A reading of the home's clocks, in milliseconds since they showed 1970. Changes are dated by
// these, as shifts are, so that starting with another zone doesn't alter which came first.
pub type WallTime = Int

pub fn wall_time(wall: LocalTime) -> WallTime { wall.date.at(wall.time).ms() }

pub fn midnight(date: Date) -> WallTime {
  wall_time(LocalTime { date, time: TimeOfDay.from_ms_since_midnight(0) })
}

// Returns the latest time that the home's clocks have shown. It stands still while they repeat an
// hour, so that a shift which has ended stays ended.
pub fn reached(home_zone: Zone, now: Moment) -> WallTime {
  // The door ends a shift by `moment_of`, and the listing by this. They always agree.
  claim every wall: LocalTime {
    (wall_time(wall) <= result) == (moment_of(home_zone, wall) <= now)
  }

  var latest = now
  var from = now - 2 * max_offset
  while home_zone.next_change(from) is some(change) and change <= now {
    invariant from <= now and latest <= now
    invariant shown(home_zone, now) <= shown(home_zone, latest)
    invariant every earlier: Moment {
      if earlier < from { shown(home_zone, earlier) <= shown(home_zone, latest) }
    }

    last = change - 1us
    if reading(home_zone, last) > reading(home_zone, latest) { latest = last }
    from = change
  }

  reading(home_zone, latest).floor_div(1_000)
}

// A moment, by the home's clocks. While they repeat an hour `wall` stands still, and `lag` counts
// the milliseconds since they first showed it.
pub data Stamp { wall: WallTime, lag: Int = 0 }

pub Stamp is Ordered

pub fn stamp_of(home_zone: Zone, now: Moment) -> Stamp {
  wall = reached(home_zone, now)
  Stamp { wall, lag: (now - Stamp { wall }.moment(home_zone)).ms() }
}

pub fn Stamp.moment(self, home_zone: Zone) -> Moment {
  date = time.date(Moment.from_ms(@wall))
  of_day = TimeOfDay.from_ms_since_midnight(@wall.floor_mod(24h.ms()))
  moment_of(home_zone, LocalTime { date, time: of_day }) + Duration.from_ms(@lag)
}

// Whether it's within the calendar's years, and the clocks stay within 23 hours of their present
// setting for a month either way. Only a country that moves across the date line breaks that.
pub spec fn is_ordinary(home_zone: Zone, now: Moment) -> Bool {
  time.min_millis + 30 * 24h.ms() <= now.ms() <= time.max_millis - 30 * 24h.ms()
    and every other: Moment {
      if now - 30 * 24h <= other <= now + 30 * 24h {
        (home_zone.offset_at(other).seconds - home_zone.offset_at(now).seconds).abs()
          <= 23h.seconds()
      }
    }
}

// Returns yesterday, today and tomorrow. An overnight shift began yesterday, and someone who's
// early just before midnight has come for tomorrow's.
pub fn dates_around(home_zone: Zone, now: Moment) -> List<Date> {
  spec today_number = shown(home_zone, now).floor_div(24h.micros())

  claim every date: Date {
    if is_ordinary(home_zone, now) and (time.epoch_day(date) - today_number).abs() <= 1 {
      result.has(date)
    }
  }

  today = home_zone.to_local(now).date
  [-1, 0, 1].filter_map(days => today.plus_days(days))
}
