// The owner's changes to his shifts, their backups and their single dates.
part of schedule

const max_shifts = 1_000
const max_backups = 20

pub fn Schedule.add(edit self, take shift: Shift, now: WallTime) -> Id {
  claim if fails { identical(self, old self) }

  // It only ever makes room by taking out an extra shift that's over.
  claim every id: Id {
    if old @shifts.row(id) is some(was) and not identical(@shifts.row(id), old @shifts.row(id)) {
      was.date is some(date)
        and (old self).hours_of(id, date) is some((_, ends))
        and calendar.wall_time(ends) <= now
    }
  }

  if shift.date is some(date) {
    (_, ends) = shift.hours_on(date, none) else fail Rejection.period
    if is_over(ends, now) { fail Rejection.period }
  }

  if @shifts.size() >= max_shifts {
    spent = @shifts.all().keys().first_where(id => @is_spent(id, now)) else fail Rejection.full
    @retire(spent, now)
  }

  @last_id += 1
  @shifts.insert(@last_id, Shift { ..shift, added: now })
  @last_id
}

pub fn Schedule.drop(edit self, id: Id, now: WallTime) {
  if @is_spent(id, now) { fail Rejection.missing }
  @retire(id, now)
}

fn Schedule.retire(edit self, id: Id, now: WallTime) {
  claim succeeds == (old @shifts.row(id) is not none)
  claim if fails { identical(self, old self) }
  claim identical(self, Schedule { ..old self, shifts: @shifts, dropped: @dropped })
  claim @shifts.differs_only_at(old @shifts, id) and @dropped.differs_only_at(old @dropped, id)
  claim @shifts.row(id) is none
  claim if succeeds {
    @dropped.row(id) is some(gone)
      and identical(some(gone.shift), old @shifts.row(id))
      and gone.at == now
      and every date: Date {
        gone.kept.has(date) == (old self).is_unfinished_and_attended(id, date, now)
      }
  }

  shift = @shifts.get(id) else fail Rejection.missing
  @note_dropped(id, shift, now)
  @shifts.remove(id)
}

pub fn Schedule.set_backups(edit self, badges: Badges, id: Id, backups: Backups, now: WallTime) {
  claim if fails { identical(self, old self) }
  claim if succeeds {
    old @shifts.row(id) is some(was)
      and @shifts.row(id) == Shift { ..was, backups }
      and @shifts.differs_only_at(old @shifts, id)
  }

  // A backup who was taken off the list doesn't count as having come if they're put back on it.
  claim @has_at_most_lost_cover(old self)
  claim every home_zone: Zone, each: Id, date: Date, back: Return? {
    if (old self).duty(badges, home_zone, each, date, back) returns some(before)
        and @duty(badges, home_zone, each, date, back) returns some(after)
        and (old self).hours_of(each, date) is some((_, ends))
        and now < calendar.wall_time(ends) {
      after.adds_no_arrival(before)
    }
  }

  // Whoever is there still counts, unless it's as a backup who has now been taken off the list.
  claim every home_zone: Zone, each: Id, date: Date, back: Return? {
    if (old self).duty(badges, home_zone, each, date, back) returns some(before)
        and @duty(badges, home_zone, each, date, back) returns some(after) {
      after.has_arrived == before.has_arrived
        and (if before.cover is some(name) and after.backups.has(name) { after.cover == name })
    }
  }

  // It makes no difference to a shift that has ended.
  claim every each: Id, date: Date {
    if_ended(entry(self, badges, each, date), now)
      == if_ended(entry(old self, badges, each, date), now)
  } by {
    if succeeds {
      replacing_backups(old self, self, id, now, badges, each, date)
    }
  }

  if backups.names.size > max_backups { fail Rejection.full }
  if @is_spent(id, now) { fail Rejection.missing }
  shift = @shifts.get(id) else fail Rejection.missing
  @forget_delisted_covers(badges, id, now)
  @note_replaced_backups(id, shift.backups, now)
  @shifts.put(id, Shift { ..shift, backups })
}

// Whether only one date has changed, which wasn't over and still isn't, and nobody has come for it.
pub spec fn Schedule.has_amended(self, was: Schedule, id: Id, date: Date, now: WallTime) -> Bool {
  identical(self, Schedule { ..was, events: @events, amendments: @amendments })
    and @amendments.differs_only_at(was.amendments, (id, date))
    and (identical(@events, was.events) or @has_forgotten_arrivals(was, id, date))
    and was.is_unfinished(id, date, now)
    and @is_unfinished(id, date, now)
}

pub fn Schedule.cancel(edit self, id: Id, date: Date, now: WallTime) {
  claim succeeds == (old self).is_unfinished(id, date, now)
  claim if succeeds { @has_amended(old self, id, date, now) } else { identical(self, old self) }
  claim if succeeds {
    @amendment_of(id, date) == Amendment { ..(old self).amendment_of(id, date), is_cancelled: true }
  }

  @check_unfinished(id, date, now)
  @forget_arrivals(id, date)
  @amendments.put((id, date), Amendment { ..@amendment_of(id, date), is_cancelled: true })
}

pub fn Schedule.restore(edit self, id: Id, date: Date, now: WallTime) {
  claim succeeds == (old self).is_unfinished(id, date, now)
  claim if succeeds { @has_amended(old self, id, date, now) } else { identical(self, old self) }
  claim if succeeds {
    @amendment_of(id, date)
      == Amendment { ..(old self).amendment_of(id, date), is_cancelled: false }
  }

  @check_unfinished(id, date, now)
  @amendments.put((id, date), Amendment { ..@amendment_of(id, date), is_cancelled: false })
}

// With none, it puts back the usual hours.
pub fn Schedule.set_hours(
  edit self,
  home_zone: Zone,
  id: Id,
  date: Date,
  hours: Hours?,
  now: Moment,
) {
  claim if succeeds {
    @has_amended(old self, id, date, calendar.reached(home_zone, now))
  } else {
    identical(self, old self)
  }

  claim if succeeds {
    @amendment_of(id, date) == Amendment { ..(old self).amendment_of(id, date), hours }
  }

  wall_time = calendar.reached(home_zone, now)
  @check_unfinished(id, date, wall_time)
  (starts, ends) = @shifts.get(id)?.hours_on(date, hours) else fail Rejection.period
  if is_over(ends, wall_time) { fail Rejection.period }
  if now < calendar.moment_of(home_zone, starts) - early_arrival { @forget_arrivals(id, date) }
  @amendments.put((id, date), Amendment { ..@amendment_of(id, date), hours })
}
