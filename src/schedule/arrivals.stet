// Whose each date is, and whose arrival still counts for it and so calls off its backups.
part of schedule

// What has happened to one duty. An arrival names a badge and not a person, so that it stops
// counting if that badge is revoked.
pub data Events {
  swapped_to: Name? = none,
  arrived: Badge? = none,
  covered: Badge? = none,
  since: Return? = none,  // the owner's last return before those arrivals
}

// Returns what still counts when `back` is the owner's last return. Nothing is saved as an absence
// ends, so this is how the arrivals before it stop counting.
pub fn Events.after(self, back: Return?) -> Events {
  if has_returned_since(@since, back) {
    Events { ..self, arrived: none, covered: none }
  } else {
    self
  }
}

// Whose a duty is, and who came for it.
pub data Attendance { assistant: Name, has_arrived: Bool, cover: Name? }

pub fn Attendance.shows(self, name: Name) -> Bool {
  (@has_arrived and @assistant == name) or @cover == name
}

// `holder` says whose a badge is, or returns none if it doesn't count.
pub fn Events.attendance(
  self,
  usual_assistant: Name,
  backups: Backups,
  holder: fn(Badge?) -> Name?,
) -> Attendance {
  assistant = @swapped_to else usual_assistant
  coverer = holder(@covered)
  Attendance {
    assistant,
    // A backup who came may have been given the duty since.
    has_arrived: holder(@arrived) == assistant or coverer == assistant,
    cover: if coverer is some(name) and name != assistant and backups.names.has(name) {
      name
    } else {
      none
    },
  }
}

pub fn Schedule.events_of(self, id: Id, date: Date) -> Events {
  @events.get((id, date)) else Events {}
}

pub spec fn Schedule.differs_only_in_events(self, was: Schedule) -> Bool {
  identical(self, Schedule { ..was, events: @events })
}

pub spec fn Schedule.differs_only_in_arrivals(self, was: Schedule) -> Bool {
  identical(self, Schedule { ..was, events: @events, came: @came })
}

pub fn Schedule.record_arrival(edit self, duty: Duty, badge: Badge, back: Return?) {
  events = @events_of(duty.shift, duty.date).after(back)
  @events.put((duty.shift, duty.date), Events { ..events, arrived: badge, since: back })
  @note_name(duty.shift, duty.date, duty.assistant)
}

pub fn Schedule.record_cover(edit self, duty: Duty, badge: Badge, name: Name, back: Return?) {
  events = @events_of(duty.shift, duty.date).after(back)
  @events.put((duty.shift, duty.date), Events { ..events, covered: badge, since: back })
  @note_name(duty.shift, duty.date, name)
}

// Returns the badge of the backup who came, unless they've left the list or been given the duty.
pub fn Schedule.covering_badge(self, badges: Badges, id: Id, date: Date) -> Badge? {
  claim every home_zone: Zone {
    if @duty(badges, home_zone, id, date, none) returns some(duty) {
      result == if duty.cover is none { none } else { @events_of(id, date).covered }
    }
  }

  shift = try @shifts.get(id)
  events = @events_of(id, date)
  attendance =
    events.attendance(shift.assistant, shift.backups, badge => badges.working_holder(badge))
  if attendance.cover is none { none } else { events.covered }
}

// Of those who came for it, only a backup who's still covering counts afterwards.
pub fn Schedule.hand_over(edit self, badges: Badges, id: Id, date: Date, to: Name) {
  @events.put((id, date), Events {
    ..@events_of(id, date),
    swapped_to: to,
    arrived: none,
    covered: @covering_badge(badges, id, date),
  })
}

// Whether nobody has come for that date any more, and its swap and all other events are as they
// were.
pub spec fn Schedule.has_forgotten_arrivals(self, was: Schedule, id: Id, date: Date) -> Bool {
  @events.differs_only_at(was.events, (id, date))
    and @events_of(id, date) == Events { ..was.events_of(id, date), arrived: none, covered: none }
}

fn Schedule.forget_arrivals(edit self, id: Id, date: Date) {
  @events.put((id, date), Events { ..@events_of(id, date), arrived: none, covered: none })
}

// Whether a duty that isn't over was covered by someone who has been taken off its list since.
fn Schedule.has_delisted_cover(self, badges: Badges, id: Id, date: Date, now: WallTime) -> Bool {
  if not @is_unfinished(id, date, now) { return false }
  shift = @shifts.get(id) else return false
  events = @events_of(id, date)
  badges.working_holder(events.covered) is some(name)
    and name != (events.swapped_to else shift.assistant)
    and not shift.backups.names.has(name)
}

spec fn Schedule.has_forgotten_delisted_covers(
  self,
  was: Schedule,
  badges: Badges,
  id: Id,
  now: WallTime,
) -> Bool {
  every each: Id, date: Date {
    before = was.events_of(each, date)
    is_forgotten = each == id and was.has_delisted_cover(badges, id, date, now)
    @events_of(each, date) == if is_forgotten { Events { ..before, covered: none } } else { before }
  }
}

pub spec fn Schedule.has_at_most_lost_cover(self, was: Schedule) -> Bool {
  every id: Id, date: Date {
    before = was.events_of(id, date)
    @events_of(id, date) == before or @events_of(id, date) == Events { ..before, covered: none }
  }
}

// Otherwise they would call off the other backups again, if they were put back on the list.
fn Schedule.forget_delisted_covers(edit self, badges: Badges, id: Id, now: WallTime) {
  claim @differs_only_in_events(old self)
  claim @has_forgotten_delisted_covers(old self, badges, id, now)

  dates = dates_where(@events, id, date => @has_delisted_cover(badges, id, date, now))
  for done, date in dates {
    invariant every each: Id, day: Date {
      before = (old self).events_of(each, day)
      is_done = each == id and dates[..done].has(day)
      @events_of(each, day) == if is_done { Events { ..before, covered: none } } else { before }
    }

    @events.put((id, date), Events { ..@events_of(id, date), covered: none })
  }
}
