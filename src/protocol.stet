// Parses a request's command, and says who may send it. README.md lists the commands.
import time { Date, TimeOfDay }
import zone { LocalTime }
import ./calendar { Weekday }
import ./rejection { Rejection }
import ./schedule { Backups, Hours, Shift }
import ./swaps { Proposal, Slot }
import ./values { Badge, HoldSeconds, Id, Name, WaitMinutes }
import ./wire { Sender }

pub type Action = check(Badge) | change(Command) | list(listing: Listing, after: Int?)

pub type Listing = badges | shifts | day(Date) | swaps | invitations | absences | visits

pub type Command =
  | issue(badge: Badge, holder: Name)
  | revoke(badge: Badge)
  | set_hold(badge: Badge, hold: HoldSeconds)
  | add_shift(Shift)
  | drop_shift(Id)
  | set_backups(shift: Id, backups: Backups)
  | cancel(Slot)
  | restore(Slot)
  | set_hours(slot: Slot, hours: Hours?)
  | propose(Proposal)
  | approve(Id)
  | decline(Id)
  | invite(guest: Name, from: LocalTime, until: LocalTime)
  | uninvite(Id)
  | go_away(from: LocalTime, until: LocalTime)
  | come_back(Id)

pub table may_send(sender: Sender, action: Action) -> Bool {
  :keypad | :check(_)                             => true
  :owner  | :change(_) or :list(_, _)             => true
  :staff  | :change(:propose(_))                  => true
  :staff  | :list(:shifts, _) or :list(:swaps, _) => true
  _       | _                                     => false
}

// Whoever has the keypad's key or the staff's can do no more than propose a swap.
claim every sender: Sender, command: Command {
  if may_send(sender, :change(command)) { sender is :owner or command is :propose(_) }
}

pub fn parse(command: Str) -> Action {
  words = command.words().list()
  match words[..] {
    ["CHECK", badge] => :check(parse_badge(badge))
    ["BADGE", badge, name] => :change(:issue(parse_badge(badge), parse_name(name)))
    ["REVOKE", badge] => :change(:revoke(parse_badge(badge)))
    ["HOLD", badge, seconds] => :change(:set_hold(parse_badge(badge), parse_hold(seconds)))
    ["SHIFT", name, days, starts, ends] => :change(:add_shift(Shift {
      assistant: parse_name(name),
      days: if Date.parse(days) is none { parse_days(days) } else { [] },
      date: Date.parse(days),
      starts: parse_time(starts),
      ends: parse_time(ends),
    }))
    ["DROP", shift] => :change(:drop_shift(parse_id(shift)))
    ["BACKUPS", shift] => :change(:set_backups(parse_id(shift), Backups {}))
    ["BACKUPS", shift, wait, _, ..] =>
      :change(:set_backups(parse_id(shift), parse_backups(wait, words[3..])))
    ["CANCEL", shift, date] => :change(:cancel(parse_slot(shift, date)))
    ["RESTORE", shift, date] => :change(:restore(parse_slot(shift, date)))
    ["HOURS", shift, date] => :change(:set_hours(parse_slot(shift, date), none))
    ["HOURS", shift, date, starts, ends] => :change(:set_hours(parse_slot(shift, date), Hours {
      starts: parse_time(starts),
      ends: parse_time(ends),
    }))
    ["SWAP", shift, date, to] => :change(:propose(:give(parse_slot(shift, date), parse_name(to))))
    ["SWAP", shift, date, other_shift, other_date] =>
      :change(:propose(:trade(parse_slot(shift, date), parse_slot(other_shift, other_date))))
    ["APPROVE", swap] => :change(:approve(parse_id(swap)))
    ["DECLINE", swap] => :change(:decline(parse_id(swap)))
    ["INVITE", guest, from, until] =>
      :change(:invite(parse_name(guest), parse_local_time(from), parse_local_time(until)))
    ["UNINVITE", invitation] => :change(:uninvite(parse_id(invitation)))
    ["AWAY", from, until] => :change(:go_away(parse_local_time(from), parse_local_time(until)))
    ["BACK", absence] => :change(:come_back(parse_id(absence)))
    ["LIST", "badges", ..] => :list(:badges, parse_after(words[2..]))
    ["LIST", "shifts", ..] => :list(:shifts, parse_after(words[2..]))
    ["LIST", "swaps", ..] => :list(:swaps, parse_after(words[2..]))
    ["LIST", "invitations", ..] => :list(:invitations, parse_after(words[2..]))
    ["LIST", "away", ..] => :list(:absences, parse_after(words[2..]))
    ["LIST", "visits", ..] => :list(:visits, parse_after(words[2..]))
    ["LIST", date, ..] => :list(:day(parse_date(date)), parse_after(words[2..]))
    [word, ..] if is_command(word) => fail Rejection.malformed
    else => fail Rejection.unknown
  }
}

fn is_command(word: Str) -> Bool {
  word is "CHECK" | "BADGE" | "REVOKE" | "SHIFT" | "DROP" | "BACKUPS" | "SWAP" | "APPROVE"
    | "DECLINE" | "INVITE" | "UNINVITE" | "LIST" | "CANCEL" | "RESTORE" | "HOURS" | "AWAY" | "BACK"
    | "HOLD"
}

fn parse_badge(word: Str) -> Badge { values.parse_badge(word) else fail Rejection.malformed }

fn parse_name(word: Str) -> Name { Name.of(word) else fail Rejection.malformed }

fn parse_id(word: Str) -> Id { word.parse_digits(10) else fail Rejection.malformed }

fn parse_hold(word: Str) -> HoldSeconds {
  seconds = word.parse_digits(10) else fail Rejection.malformed
  HoldSeconds.of(seconds) else fail Rejection.malformed
}

// Returns each day once, from Monday on.
fn parse_days(word: Str) -> List<Weekday> {
  days = word.split(',').list().map(name => Weekday.from_name(name) else fail Rejection.malformed)
  Weekday.all.filter(day => days.has(day))
}

fn parse_time(word: Str) -> TimeOfDay {
  if word.size != "HH:MM".size { fail Rejection.malformed }
  TimeOfDay.parse(word) else fail Rejection.malformed
}

fn parse_backups(wait: Str, names: [Str]) -> Backups {
  if Set.of(names).size != names.size { fail Rejection.malformed }
  minutes = wait.parse_digits(10) else fail Rejection.malformed
  Backups {
    names: names.map(name => parse_name(name)),
    wait: WaitMinutes.of(minutes) else fail Rejection.malformed,
  }
}

fn parse_date(word: Str) -> Date { Date.parse(word) else fail Rejection.malformed }

fn parse_slot(shift: Str, date: Str) -> Slot {
  Slot { shift: parse_id(shift), date: parse_date(date) }
}

fn parse_local_time(word: Str) -> LocalTime {
  (date, time_of_day) = word.cut('T')
  LocalTime { date: parse_date(date), time: parse_time(time_of_day else fail Rejection.malformed) }
}

fn parse_after(words: [Str]) -> Int? {
  match words {
    [] => none
    [number] => parse_id(number)
    else => fail Rejection.malformed
  }
}
