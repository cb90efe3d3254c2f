// The duties that the shifts come to on each date. These are what the door decides from.
part of schedule

// Returns none if the shift doesn't begin on that date, or that date is cancelled. `back` is the
// owner's last return, which only bears on who has come and on the backups' turns.
pub fn Schedule.duty(
  self,
  badges: Badges,
  home_zone: Zone,
  id: Id,
  date: Date,
  back: Return?,
) -> Duty? {
  spec happened = @events.row((id, date)) else Events {}
  spec still_counts = not has_returned_since(happened.since, back)
  spec amended = @amendments.row((id, date)) else Amendment {}

  claim (result is not none)
    == (@shifts.row(id) is some(shift)
      and shift.hours_on(date, amended.hours) is not none
      and not amended.is_cancelled)

  // It has that date's hours, by the home's clocks.
  claim if result is some(duty)
      and @shifts.row(id)?.hours_on(date, amended.hours) is some((starts, ends)) {
    duty.shift == id
      and duty.date == date
      and duty.starts == calendar.moment_of(home_zone, starts)
      and duty.ends == calendar.moment_of(home_zone, ends)
      and duty.returned == back?.at.moment(home_zone)
  }

  // It's the usual assistant's, unless that date has been handed over.
  claim if result is some(duty) {
    duty.assistant == (happened.swapped_to else @shifts.row(id)?.assistant)
  }

  // Its backups are those that the owner chose who could come, in his order.
  claim if result is some(duty) and @shifts.row(id)?.backups is some(chosen) {
    duty.wait == chosen.wait
      and duty.backups
        == chosen.names.filter(name => name != duty.assistant and badges.has_working_badge(name))
  }

  // Someone has come only if a badge of theirs was shown for it since the owner came back, and
  // still works.
  claim if result is some(duty) {
    duty.has_arrived
      == (still_counts
        and (badges.works_for(happened.arrived, duty.assistant)
          or badges.works_for(happened.covered, duty.assistant)))
  }

  claim if result is some(duty) {
    every name: Name {
      (duty.cover == name)
        == (still_counts and badges.works_for(happened.covered, name) and duty.backups.has(name))
    }
  }

  shift = try @shifts.get(id)
  amendment = @amendment_of(id, date)
  if amendment.is_cancelled { return none }
  (starts, ends) = try shift.hours_on(date, amendment.hours)
  Attendance { assistant, has_arrived, cover } = @events_of(id, date)
    .after(back)
    .attendance(shift.assistant, shift.backups, badge => badges.working_holder(badge))
  Duty {
    shift: id,
    date,
    starts: calendar.moment_of(home_zone, starts),
    ends: calendar.moment_of(home_zone, ends),
    assistant,
    has_arrived,
    backups: shift.backups.names.filter(
      name => name != assistant and badges.has_working_badge(name)
    ),
    wait: shift.backups.wait,
    cover,
    returned: back?.at.moment(home_zone),
  }
}

// Returns the duties that let this person in now. It keeps no others, so that a check still fits
// when memory is short.
pub fn Schedule.duties_admitting(
  self,
  badges: Badges,
  home_zone: Zone,
  back: Return?,
  name: Name,
  now: Moment,
) -> List<Duty> {
  // Each is a real duty that admits them, so a dropped shift has none.
  claim every duty in result {
    @duty(badges, home_zone, duty.shift, duty.date, back) == duty and duty.admits(name, now)
  }

  // None is missed, whatever its date.
  claim every id: Id, date: Date {
    if calendar.is_ordinary(home_zone, now)
        and @duty(badges, home_zone, id, date, back) returns some(duty)
        and duty.admits(name, now) {
      result.has(duty)
    }
  } by {
    begins_within_a_day(self, badges, home_zone, id, date, back, now)
    prove if calendar.is_ordinary(home_zone, now)
        and @duty(badges, home_zone, id, date, back) returns some(duty)
        and duty.admits(name, now) {
      calendar.dates_around(home_zone, now).has(date)
    }
  }

  calendar.dates_around(home_zone, now)
    .flat_map(date => @duties_on(badges, home_zone, back, date, name, now))
}

fn Schedule.duties_on(
  self,
  badges: Badges,
  home_zone: Zone,
  back: Return?,
  date: Date,
  name: Name,
  now: Moment,
) -> List<Duty> {
  claim every duty in result {
    @duty(badges, home_zone, duty.shift, duty.date, back) == duty and duty.admits(name, now)
  }

  claim every id: Id {
    if @duty(badges, home_zone, id, date, back) returns some(duty) and duty.admits(name, now) {
      result.has(duty)
    }
  }

  @shifts.all().keys().filter_map(id => {
    duty = try @duty(badges, home_zone, id, date, back)
    if duty.admits(name, now) { duty } else { none }
  })
}

// A duty that's under way, or about to be, is yesterday's, today's or tomorrow's.
proof fn begins_within_a_day(
  schedule: Schedule,
  badges: Badges,
  home_zone: Zone,
  id: Id,
  date: Date,
  back: Return?,
  now: Moment,
) {
  claim if calendar.is_ordinary(home_zone, now)
      and schedule.duty(badges, home_zone, id, date, back) returns some(duty)
      and duty.starts - 15m <= now < duty.ends {
    (time.epoch_day(date) - calendar.shown(home_zone, now).floor_div(24h.micros())).abs() <= 1
  }
}

pub proof fn duty_ignores_holds(
  schedule: Schedule,
  badges: Badges,
  was: Badges,
  home_zone: Zone,
  id: Id,
  date: Date,
  back: Return?,
) {
  claim if badges.differs_only_in_holds(was)
      and schedule.duty(was, home_zone, id, date, back) returns before
      and schedule.duty(badges, home_zone, id, date, back) returns after {
    after == before
  }

  prove if badges.differs_only_in_holds(was) {
    every badge: Badge?, name: Name { badges.works_for(badge, name) == was.works_for(badge, name) }
  }

  prove if badges.differs_only_in_holds(was) {
    every name: Name {
      badges.has_working_badge(name) == was.has_working_badge(name)
    }
  }
}

// Being named as having come changes nothing about whom a duty admits.
pub proof fn duty_ignores_names(
  schedule: Schedule,
  came: store.Table<(Id, Date), List<Name>>,
  badges: Badges,
  home_zone: Zone,
  id: Id,
  date: Date,
  back: Return?,
) {
  claim if schedule.duty(badges, home_zone, id, date, back) returns before
      and Schedule { ..schedule, came }.duty(badges, home_zone, id, date, back) returns after {
    after == before
  }
}
