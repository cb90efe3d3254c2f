// A duty is one shift on one date. These are the rules for who it lets in.
import time { Date }
import ./values { Id, Name, WaitMinutes }

pub const early_arrival = 15m

pub data Duty {
  shift: Id,
  date: Date,
  starts: Moment,
  ends: Moment,
  assistant: Name,
  has_arrived: Bool,
  backups: List<Name>,  // those who could come, in the owner's order
  wait: WaitMinutes,    // before the first backup's turn, and between turns
  cover: Name?,         // the backup who came
  returned: Moment?,    // when the owner last came back from being away
}

fn Duty.turns_from(self) -> Moment { max(@starts, @returned else @starts) }

pub fn Duty.is_worked_by(self, name: Name, now: Moment) -> Bool {
  @assistant == name and @starts - early_arrival <= now < @ends
}

pub fn Duty.is_covered_by(self, name: Name, now: Moment) -> Bool {
  @cover == name and @backups.has(name) and @starts <= now < @ends
}

// A backup's turn lasts until somebody comes, since they may be on their way when the next begins.
pub fn Duty.is_open_to(self, name: Name, now: Moment) -> Bool {
  spec from = if @returned is some(back) and back > @starts { back } else { @starts }

  // The first backup's turn comes after one wait, the second's after two, and so on.
  claim result
    == (not @has_arrived
      and @cover is none
      and now < @ends
      and any i in 0..@backups.size { @backups[i] == name and now >= from + 1m * @wait * (i + 1) })

  if @has_arrived or @cover is not none { return false }
  place = @backups.find(name) else return false
  @turns_from() + 1m * @wait * (place + 1) <= now < @ends
}

pub fn Duty.admits(self, name: Name, now: Moment) -> Bool {
  // Its assistant gets in from 15 minutes before it until it ends.
  claim if name == @assistant and @starts - 15m <= now < @ends { result }

  // So does the backup who came, while it lasts.
  claim if name == @cover and @backups.has(name) and @starts <= now < @ends { result }

  // It lets nobody in at any other time.
  claim if result { @starts - 15m <= now < @ends }

  // Anyone else is a backup, who either came or has a turn.
  claim if result and name != @assistant {
    @backups.has(name) and @starts <= now and (name == @cover or @is_open_to(name, now))
  }

  claim if @is_open_to(name, now) { result }

  @is_worked_by(name, now) or @is_covered_by(name, now) or @is_open_to(name, now)
}

// Whether all who count as having come for it already did. Only a backup who was covering can have
// changed places, by becoming its assistant.
pub spec fn Duty.adds_no_arrival(self, was: Duty) -> Bool {
  (@cover is none or @cover == was.cover)
    and (not @has_arrived
      or (was.has_arrived and was.assistant == @assistant)
      or was.cover == @assistant)
}

// Nobody gets in ahead of a backup whom the owner would rather have.
pub proof fn nobody_jumps_the_line(duty: Duty, name: Name, earlier: Size, now: Moment) {
  claim if duty.is_open_to(name, now)
      and duty.backups.find(name) is some(place)
      and earlier < place {
    duty.is_open_to(duty.backups[earlier], now)
  }
}

// The owner isn't left alone: from the end of the first wait, somebody can come and cover.
pub proof fn somebody_can_cover(duty: Duty, now: Moment) {
  require not duty.has_arrived, duty.cover is none, duty.backups.size > 0
  claim if duty.turns_from() + 1m * duty.wait <= now < duty.ends {
    duty.is_open_to(duty.backups[0], now)
  }
}

// One person can't stand in for two, so a backup who's already covering stays with that duty.
pub fn duty_to_cover(duties: [Duty], name: Name, now: Moment) -> Duty? {
  claim (result is not none)
    == duties.any(duty => duty.is_covered_by(name, now) or duty.is_open_to(name, now))
  claim if result is some(duty) {
    duties.has(duty) and duty.backups.has(name) and duty.starts <= now < duty.ends
  }

  claim if duties.any(duty => duty.is_covered_by(name, now)) {
    result is some(duty) and duty.is_covered_by(name, now)
  }

  duties.first_where(duty => duty.is_covered_by(name, now))
    else duties.first_where(duty => duty.is_open_to(name, now))
}
