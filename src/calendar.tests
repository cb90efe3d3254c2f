import tzdata

// The door ends a shift by `moment_of`, and the listing by `reached`. Lord Howe's clocks change by
// half an hour, and Santiago's at midnight.
test "a time has been reached from its moment on, even as the clocks change" {
  name = each("Europe/London", "Australia/Lord_Howe", "America/Santiago")
  home_zone = tzdata.load(name) else panic("not a zone")
  var change = Moment.from_seconds(1_800_000_000)
  for _ in 0..2 {
    change = home_zone.next_change(change) else panic("the clocks change twice a year")
    for wall_step in -12..=12 {
      wall = home_zone.to_local(change).plus(10m * wall_step) else panic("not a time")
      for step in -12..=12 {
        for now in [change + 10m * step - 1ms, change + 10m * step] {
          expect (wall_time(wall) <= reached(home_zone, now)) == (moment_of(home_zone, wall) <= now)
        }
      }
    }
  }
}

test "in every zone, a skipped time means the jump, and a repeated one means the first" {
  for name in tzdata.names() {
    home_zone = tzdata.load(name) else panic("not a zone")
    var change = Moment.from_seconds(1_800_000_000)
    for _ in 0..2 {
      change = home_zone.next_change(change) else break
      for step in -8..=8 {
        wall = home_zone.to_local(change).plus(15m * step) else panic("not a time")
        expect moment_of(home_zone, wall) == match home_zone.to_moment(wall) {
          :unique(moment) | :ambiguous(moment, _) => moment
          :skipped(_, _) => change
        }
      }
    }
  }
}

// The proof that no duty is missed takes this for granted, in `is_ordinary`.
test "no zone's clocks are due to move by 23 hours" {
  for name in tzdata.names() {
    home_zone = tzdata.load(name) else panic("not a zone")
    var at = Moment.from_seconds(1_700_000_000)
    var offsets: List<Int> = [home_zone.offset_at(at).seconds]
    for _ in 0..60 {
      at = home_zone.next_change(at) else break
      offsets.push(home_zone.offset_at(at).seconds)
    }

    expect offsets.all(one => offsets.all(other => one - other <= 23h.seconds()))
  }
}
