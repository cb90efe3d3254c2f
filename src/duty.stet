// A duty is one shift on one date. These are the rules for who it lets in.
import time { Date }
import ./values { Id, Name }

const early_arrival = 15m

pub data Duty { shift: Id, date: Date, starts: Moment, ends: Moment, assistant: Name }

pub fn Duty.is_worked_by(self, name: Name, now: Moment) -> Bool {
  @assistant == name and @starts - early_arrival <= now < @ends
}
