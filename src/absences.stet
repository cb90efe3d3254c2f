// Periods in which the owner is away. Finished ones are kept, since the rows of the past show them.
import zone { LocalTime, Zone }
import server/store
import ./calendar { Stamp, WallTime }
import ./rejection { Rejection }
import ./values { Id }

const max_unfinished = 1_000

// These go by the home's clocks, as shifts do, so that another zone doesn't move one past the
// other.
pub data Absence { from: Stamp, until: Stamp }

// The end of an absence. Its number tells apart those that end in the same millisecond.
pub data Return { at: Stamp, absence: Id }

pub Return is Ordered

// Whether the owner has come back again since `earlier`. None is the time before his first return.
pub fn has_returned_since(earlier: Return?, latest: Return?) -> Bool {
  // So whoever has come since his last return, or when he has never been away, still counts.
  claim if latest is none or earlier == latest { not result }

  last = latest else return false
  first = earlier else return true
  first < last
}

data AbsenceIndexes { until: store.Index<WallTime> }

AbsenceIndexes is store.Indexes<Id, Absence> {
  fn add_keys(edit self, _id: Id, absence: Absence) { @until.add(absence.until.wall) }
}

pub type Absences {
  pub readonly given: store.Table<Id, Absence, store.InMemory, AbsenceIndexes> = store.Table(),
  pub readonly last_id: Id = 0,
  changed_at: Moment? = none,
}

pub Absences is store.Tables

pub fn Absences.new() -> Absences { Absences {} }

// The store's time stands still through a step back of up to a minute, so an AWAY or a BACK can be
// dated ahead of the clock. Whatever reads the clock goes by this, or it would miss that command.
pub fn Absences.catch_up(self, now: Moment) -> Moment {
  if @changed_at is some(at) and now < at <= now + 1m { at } else { now }
}

pub fn Absences.is_away(self, now: WallTime) -> Bool {
  claim result == any id: Id {
    @given.row(id) is some(each) and each.from.wall <= now < each.until.wall
  }

  @is_away_within(now, now)
}

// Whether the owner is away at any time from `first` through `last`.
pub fn Absences.is_away_within(self, first: WallTime, last: WallTime) -> Bool {
  claim result
    == (first <= last and any id: Id {
      @given.row(id) is some(each)
        and each.from != each.until
        and each.from.wall <= last
        and first < each.until.wall
    })

  if last < first { return false }
  for row in @given.all_by(it => it.until).after(first) {
    Absence { from, until } = row.value()
    if from != until and from.wall <= last { return true }
  }

  false
}

// Returns the last of the absences' ends that have been reached.
pub fn Absences.last_return(self, now: WallTime) -> Return? {
  claim if result is some(last) {
    last.at.wall <= now and @given.row(last.absence)?.until == last.at
  }

  claim every id: Id {
    if @given.row(id) is some(each) and each.until.wall <= now {
      result is some(last) and Return { at: each.until, absence: id } <= last
    }
  }

  ending = @given.all_with_key(it => it.until, try @last_end(now)).to_list()
  ending.map(((id, each)) => Return { at: each.until, absence: id }).max()
}

fn Absences.last_end(self, now: WallTime) -> WallTime? {
  claim if result is some(last) {
    last <= now and any id: Id { @given.row(id)?.until.wall == last }
  }

  claim every id: Id {
    if @given.row(id) is some(each) and each.until.wall <= now {
      result is some(last) and each.until.wall <= last
    }
  }

  @given.all_by(it => it.until).through(now).reversed().limit(1).values().first()?.until.wall
}

// These are in the order of their numbers.
pub fn Absences.unfinished(self, now: WallTime) -> List<(Id, Absence)> {
  @given.all_by(it => it.until).after(now).to_list().sorted_by(((id, _)) => id)
}

// Whether it has gained just that period, less any of it that's past, under a new number.
pub spec fn Absences.has_added(
  self,
  was: Absences,
  home_zone: Zone,
  from: LocalTime,
  until: LocalTime,
  now: Moment,
) -> Bool {
  is_past = calendar.moment_of(home_zone, from) <= now
  was.given.row(@last_id) is none
    and @given.differs_only_at(was.given, @last_id)
    and @given.row(@last_id) is some(added)
    and added.from.wall
      == (if is_past { calendar.reached(home_zone, now) } else { calendar.wall_time(from) })
    and added.until == Stamp { wall: calendar.wall_time(until) }
    and calendar.reached(home_zone, now) < added.until.wall
}

// Whether just that absence, which was unfinished, has been withdrawn or has ended now.
pub spec fn Absences.has_ended(self, was: Absences, id: Id, now: Stamp) -> Bool {
  @given.differs_only_at(was.given, id)
    and was.given.row(id) is some(absence)
    and now.wall < absence.until.wall
    and if absence.from.wall <= now.wall {
      @given.row(id) == Absence { ..absence, until: now }
    } else {
      @given.row(id) is none
    }
}

pub fn Absences.add(
  edit self,
  home_zone: Zone,
  from: LocalTime,
  until: LocalTime,
  now: Moment,
) -> Id {
  claim @has_same_past(old self, calendar.reached(home_zone, now))
  claim if succeeds {
    @has_added(old self, home_zone, from, until, now)
  } else {
    identical(self, old self)
  }

  (begins, ends) = (calendar.moment_of(home_zone, from), calendar.moment_of(home_zone, until))
  if ends <= begins or ends <= now { fail Rejection.period }
  present = calendar.stamp_of(home_zone, now)
  if @given.all_by(it => it.until).after(present.wall).count() >= max_unfinished {
    fail Rejection.full
  }

  @changed_at = now
  @last_id += 1
  @given.insert(@last_id, Absence {
    from: if begins <= now { present } else { Stamp { wall: calendar.wall_time(from) } },
    until: Stamp { wall: calendar.wall_time(until) },
  })

  @last_id
}

// Ends it now, or withdraws it if it hasn't begun.
pub fn Absences.end(edit self, home_zone: Zone, id: Id, now: Moment) {
  claim @has_same_past(old self, calendar.reached(home_zone, now))
  claim if succeeds {
    @has_ended(old self, id, calendar.stamp_of(home_zone, now))
  } else {
    identical(self, old self)
  }

  present = calendar.stamp_of(home_zone, now)
  absence = @given.get(id) else fail Rejection.missing
  if absence.until.wall <= present.wall { fail Rejection.missing }

  @changed_at = now
  if present.wall < absence.from.wall {
    @given.remove(id)
  } else {
    @given.put(id, Absence { ..absence, until: present })
  }
}

// Whether each absence that began or ended before `now` is the same in `other`, up to `now`.
spec fn Absences.has_past_in(self, other: Absences, now: WallTime) -> Bool {
  every id: Id {
    if @given.row(id) is some(each) and each.until.wall < now {
      other.given.row(id) == each
    } else if @given.row(id) is some(each) and each.from.wall < now {
      other.given.row(id) is some(same) and same.from == each.from and same.until.wall >= now
    }
  }
}

pub spec fn Absences.has_same_past(self, was: Absences, now: WallTime) -> Bool {
  @has_past_in(was, now) and was.has_past_in(self, now)
}
