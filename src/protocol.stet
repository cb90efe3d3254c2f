// Parses a request's command, and says who may send it. README.md lists the commands.
import time { Date, TimeOfDay }
import zone { LocalTime }
import ./calendar { Weekday }
import ./rejection { Rejection }
import ./schedule { Backups, Hours, Shift }
import ./swaps { Proposal, Slot }
import ./values { Badge, HoldSeconds, Id, Name, WaitMinutes }
import ./wire { Sender }

pub type Action = check(Badge) | change(Command) | list(listing: Listing, after: Int?)

pub type Listing = badges | shifts | day(Date) | swaps | invitations | absences | visits

pub type Command =
  | issue(badge: Badge, holder: Name)
  | revoke(badge: Badge)
  | set_hold(badge: Badge, hold: HoldSeconds)
  | add_shift(Shift)
  | drop_shift(Id)
  | set_backups(shift: Id, backups: Backups)
  | cancel(Slot)
  | restore(Slot)
  | set_hours(slot: Slot, hours: Hours?)
  | propose(Proposal)
  | approve(Id)
  | decline(Id)
  | invite(guest: Name, from: LocalTime, until: LocalTime)
  | uninvite(Id)
  | go_away(from: LocalTime, until: LocalTime)
  | come_back(Id)

pub table may_send(sender: Sender, action: Action) -> Bool {
  :keypad | :check(_)                             => true
  :owner  | :change(_) or :list(_, _)             => true
  :staff  | :change(:propose(_))                  => true
  :staff  | :list(:shifts, _) or :list(:swaps, _) => true
  _       | _                                     => false
}

// Whoever has the keypad's key or the staff's can do no more than propose a swap.
claim every sender: Sender, command: Command {
  if may_send(sender, :change(command)) { sender is :owner or command is :propose(_) }
}

// The first word alone picks an arm, so any fault in a known command's arguments is `malformed`.
pub fn parse(command: Str) -> Action {
  words = command.words().list()
  verb = words.first() else fail Rejection.unknown
  arguments = words[1..]
  match verb {
    "CHECK" => :check(parse_badge(sole(arguments)))
    "BADGE" => :change(parse_issue(arguments))
    "REVOKE" => :change(:revoke(parse_badge(sole(arguments))))
    "HOLD" => :change(parse_set_hold(arguments))
    "SHIFT" => :change(:add_shift(parse_shift(arguments)))
    "DROP" => :change(:drop_shift(parse_id(sole(arguments))))
    "BACKUPS" => :change(parse_set_backups(arguments))
    "CANCEL" => :change(:cancel(parse_slot(arguments)))
    "RESTORE" => :change(:restore(parse_slot(arguments)))
    "HOURS" => :change(parse_set_hours(arguments))
    "SWAP" => :change(:propose(parse_proposal(arguments)))
    "APPROVE" => :change(:approve(parse_id(sole(arguments))))
    "DECLINE" => :change(:decline(parse_id(sole(arguments))))
    "INVITE" => :change(parse_invite(arguments))
    "UNINVITE" => :change(:uninvite(parse_id(sole(arguments))))
    "AWAY" => :change(parse_go_away(arguments))
    "BACK" => :change(:come_back(parse_id(sole(arguments))))
    "LIST" => parse_list(arguments)
    else => fail Rejection.unknown
  }
}

// ## A command's arguments

fn sole(arguments: [Str]) -> Str {
  [word] = arguments else fail Rejection.malformed
  word
}

fn parse_issue(arguments: [Str]) -> Command {
  [badge, holder] = arguments else fail Rejection.malformed
  :issue(parse_badge(badge), parse_name(holder))
}

fn parse_set_hold(arguments: [Str]) -> Command {
  [badge, seconds] = arguments else fail Rejection.malformed
  :set_hold(parse_badge(badge), parse_hold(seconds))
}

fn parse_shift(arguments: [Str]) -> Shift {
  [name, when, starts, ends] = arguments else fail Rejection.malformed
  (assistant, hours) = (parse_name(name), parse_hours(starts, ends))
  if Date.parse(when) is some(date) { return Shift.extra(assistant, date, hours) }
  Shift.weekly(assistant, parse_days(when), hours)
}

fn parse_set_backups(arguments: [Str]) -> Command {
  match arguments {
    [shift] => :set_backups(parse_id(shift), Backups {})
    [shift, wait, _, ..] => :set_backups(parse_id(shift), parse_backups(wait, arguments[2..]))
    else => fail Rejection.malformed
  }
}

fn parse_backups(wait: Str, names: [Str]) -> Backups {
  if Set.of(names).size != names.size { fail Rejection.malformed }
  minutes = wait.parse_digits(10) else fail Rejection.malformed
  Backups {
    names: names.map(name => parse_name(name)),
    wait: WaitMinutes.of(minutes) else fail Rejection.malformed,
  }
}

fn parse_slot(arguments: [Str]) -> Slot {
  [shift, date] = arguments else fail Rejection.malformed
  Slot { shift: parse_id(shift), date: parse_date(date) }
}

fn parse_set_hours(arguments: [Str]) -> Command {
  match arguments {
    [_, _] => :set_hours(parse_slot(arguments), none)
    [_, _, starts, ends] => :set_hours(parse_slot(arguments[..2]), parse_hours(starts, ends))
    else => fail Rejection.malformed
  }
}

fn parse_hours(starts: Str, ends: Str) -> Hours {
  Hours { starts: parse_time(starts), ends: parse_time(ends) }
}

fn parse_proposal(arguments: [Str]) -> Proposal {
  match arguments {
    [_, _, to] => :give(parse_slot(arguments[..2]), parse_name(to))
    [_, _, _, _] => :trade(parse_slot(arguments[..2]), parse_slot(arguments[2..]))
    else => fail Rejection.malformed
  }
}

fn parse_invite(arguments: [Str]) -> Command {
  [guest, from, until] = arguments else fail Rejection.malformed
  :invite(parse_name(guest), parse_local_time(from), parse_local_time(until))
}

fn parse_go_away(arguments: [Str]) -> Command {
  [from, until] = arguments else fail Rejection.malformed
  :go_away(parse_local_time(from), parse_local_time(until))
}

fn parse_list(arguments: [Str]) -> Action {
  match arguments {
    [what] => :list(parse_listing(what), none)
    [what, after] => :list(parse_listing(what), parse_id(after))
    else => fail Rejection.malformed
  }
}

// ## Single words

fn parse_listing(word: Str) -> Listing {
  match word {
    "badges" => :badges
    "shifts" => :shifts
    "swaps" => :swaps
    "invitations" => :invitations
    "away" => :absences
    "visits" => :visits
    else => :day(parse_date(word))
  }
}

fn parse_badge(word: Str) -> Badge { values.parse_badge(word) else fail Rejection.malformed }

fn parse_name(word: Str) -> Name { Name.of(word) else fail Rejection.malformed }

fn parse_id(word: Str) -> Id { word.parse_digits(10) else fail Rejection.malformed }

fn parse_hold(word: Str) -> HoldSeconds {
  seconds = word.parse_digits(10) else fail Rejection.malformed
  HoldSeconds.of(seconds) else fail Rejection.malformed
}

// Returns each day once, from Monday on.
fn parse_days(word: Str) -> List<Weekday> {
  days = word.split(',').list().map(name => Weekday.from_name(name) else fail Rejection.malformed)
  Weekday.all.filter(day => days.has(day))
}

fn parse_time(word: Str) -> TimeOfDay {
  if word.size != "HH:MM".size { fail Rejection.malformed }
  TimeOfDay.parse(word) else fail Rejection.malformed
}

fn parse_date(word: Str) -> Date { Date.parse(word) else fail Rejection.malformed }

fn parse_local_time(word: Str) -> LocalTime {
  (date, time_of_day) = word.cut('T')
  LocalTime { date: parse_date(date), time: parse_time(time_of_day else fail Rejection.malformed) }
}
