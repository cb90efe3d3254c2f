// A duty is one shift on one date. These are the rules for who it lets in.
import time { Date }
import ./values { Id, Name, WaitMinutes }

const early_arrival = 15m

pub data Duty {
  shift: Id,
  date: Date,
  starts: Moment,
  ends: Moment,
  assistant: Name,
  has_arrived: Bool,
  backups: List<Name>,  // those who could come, in the owner's order
  wait: WaitMinutes,    // before the first backup's turn, and between turns
  cover: Name?,         // the backup who came
}

pub fn Duty.is_worked_by(self, name: Name, now: Moment) -> Bool {
  @assistant == name and @starts - early_arrival <= now < @ends
}

pub fn Duty.is_covered_by(self, name: Name, now: Moment) -> Bool {
  @cover == name and @backups.has(name) and @starts <= now < @ends
}

// A backup's turn lasts until somebody comes, since they may be on their way when the next begins.
pub fn Duty.is_open_to(self, name: Name, now: Moment) -> Bool {
  if @has_arrived or @cover is not none { return false }
  place = @backups.find(name) else return false
  @starts + 1m * @wait * (place + 1) <= now < @ends
}

// One person can't stand in for two, so a backup who's already covering stays with that duty.
pub fn duty_to_cover(duties: [Duty], name: Name, now: Moment) -> Duty? {
  duties.first_where(duty => duty.is_covered_by(name, now))
    else duties.first_where(duty => duty.is_open_to(name, now))
}
