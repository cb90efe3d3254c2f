// The record of the past: dropped shifts, former backups, and the names of those who came. It's
// kept for the rows that timesheet.stet lists, and never decides who gets in.
part of schedule

// `kept` is its unfinished dates that someone had come for, which are listed as cancelled.
pub data Dropped { shift: Shift, at: WallTime, kept: List<Date> = [] }

// No date that begins after this has a row. Someone may have come before their shift's day began.
pub fn Dropped.rows_until(self) -> WallTime {
  claim @at <= result and every date in @kept { calendar.midnight(date) <= result }

  max(@at, @kept.map(date => calendar.midnight(date)).max() else @at)
}

pub data DroppedIndexes { rows_until: store.Index<WallTime> }

DroppedIndexes is store.Indexes<Id, Dropped> {
  fn add_keys(edit self, _id: Id, dropped: Dropped) { @rows_until.add(dropped.rows_until()) }
}

// The shift still has to be in the schedule, or none of its dates would be unfinished.
fn Schedule.note_dropped(edit self, id: Id, take shift: Shift, now: WallTime) {
  named = dates_where(@came, id, date => @is_unfinished_and_attended(id, date, now))

  // An older build saved arrivals without their names.
  unnamed = dates_where(
    @events,
    id,
    date => @is_unfinished_and_attended(id, date, now) and not named.has(date),
  )
  @dropped.insert(id, Dropped { shift, at: now, kept: named + unnamed })
}

// Whether someone has come for a date that isn't over.
fn Schedule.is_unfinished_and_attended(self, id: Id, date: Date, now: WallTime) -> Bool {
  events = @events_of(id, date)
  @is_unfinished(id, date, now)
    and (@came.has((id, date)) or events.arrived is not none or events.covered is not none)
}

fn Schedule.note_replaced_backups(edit self, id: Id, replaced: Backups, now: WallTime) {
  claim identical(self, Schedule { ..old self, former_backups: @former_backups })
  claim @has_noted_backups(old self, id, (old self).backups_until(id, now) else replaced, now)

  former = @backups_until(id, now) else replaced

  // If the clock has been set back, this also replaces the changes that seem to come after it.
  for key in @former_backups.all().under(id).after((id, now)).keys() {
    invariant every each: Id, at: WallTime {
      if each != id or at <= now {
        @former_backups.row((each, at)) == (old self).former_backups.row((each, at))
      }
    }

    @former_backups.remove(key)
  }

  @former_backups.put((id, now), former)
}

// Whether these are kept as the shift's backups until now, and the earlier records are untouched.
spec fn Schedule.has_noted_backups(
  self,
  was: Schedule,
  id: Id,
  former: Backups,
  now: WallTime,
) -> Bool {
  @former_backups.row((id, now)) == former and every other: Id, at: WallTime {
    if other != id or at < now {
      @former_backups.row((other, at)) == was.former_backups.row((other, at))
    }
  }
}

// Returns the backups that a shift had just before `end`, or none if it still has them.
pub fn Schedule.backups_until(self, id: Id, end: WallTime) -> Backups? {
  @former_backups.get((id, try @next_replacement(id, end)))
}

// Returns the first time, from `end` on, that a shift's backups were replaced.
fn Schedule.next_replacement(self, id: Id, end: WallTime) -> WallTime? {
  claim if result is some(first) {
    end <= first and @former_backups.row((id, first)) is not none
  }

  claim every at: WallTime {
    if end <= at and @former_backups.row((id, at)) is not none {
      result is some(first) and first <= at
    }
  }

  for row in @former_backups.all().under(id).from((id, end)) { return row.key().1 }
  none
}

fn Schedule.note_name(edit self, id: Id, date: Date, name: Name) {
  claim identical(self, Schedule { ..old self, came: @came })
  claim @came.differs_only_at(old @came, (id, date))
  claim @who_came(id, date).has(name)
  claim if (old self).who_came(id, date).has(name) {
    identical(@came, old @came)
  } else {
    @has_noted(old self, id, date, name)
  }

  names = @who_came(id, date)
  if not names.has(name) { @came.put((id, date), names + [name]) }
}

// Whether this name is new for that date, and follows those that it had.
pub spec fn Schedule.has_noted(self, was: Schedule, id: Id, date: Date, name: Name) -> Bool {
  not was.who_came(id, date).has(name) and @who_came(id, date) == was.who_came(id, date) + [name]
}

// Returns everyone who was ever let in for that date, in the order that they first came.
pub fn Schedule.who_came(self, id: Id, date: Date) -> List<Name> { @came.get((id, date)) else [] }

// A row that had ended finds either the record that it found before, or the new one, which has the
// same backups.
proof fn finds_same_backups(
  was: Schedule,
  after: Schedule,
  id: Id,
  replaced: Backups,
  now: WallTime,
  each: Id,
  end: WallTime,
) {
  require after.has_noted_backups(was, id, was.backups_until(id, now) else replaced, now)
  claim if each != id {
    after.backups_until(each, end) == was.backups_until(each, end)
  } else if end <= now {
    after.backups_until(id, end) == (was.backups_until(id, end) else replaced)
  }
}

// So that row is just as it was.
proof fn replacing_backups(
  was: Schedule,
  after: Schedule,
  id: Id,
  now: WallTime,
  badges: Badges,
  each: Id,
  date: Date,
) {
  require after.has_forgotten_delisted_covers(was, badges, id, now),
    identical(after.dropped, was.dropped)
  require identical(after.amendments, was.amendments), identical(after.came, was.came)
  require after.shifts.differs_only_at(was.shifts, id)
  require was.shifts.row(id) is some(shift)
    and after.shifts.row(id) is some(changed)
    and changed == Shift { ..shift, backups: changed.backups }
    and after.has_noted_backups(was, id, was.backups_until(id, now) else shift.backups, now)

  claim if_ended(entry(after, badges, each, date), now)
    == if_ended(entry(was, badges, each, date), now)

  listed = was.shifts.row(each) else was.dropped.row(each)?.shift
  if was.shifts.row(id)?.backups is some(replaced)
      and listed?.hours_on(date, was.amendment_of(each, date).hours) is some((_, ends)) {
    finds_same_backups(was, after, id, replaced, now, each, calendar.wall_time(ends))
  }
}
