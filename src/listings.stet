// The commands that only read. A listing is "OK" and then a line for each row. If it doesn't fit in
// a datagram, its last line is "MORE" and the number to ask for the rest with.
import time { Date, TimeOfDay }
import zone
import ./absences { Absence, Absences }
import ./badges { Badges, Issued }
import ./calendar { WallTime }
import ./door { Home }
import ./invitations { Invitation, Invitations }
import ./protocol { Listing }
import ./schedule { Schedule, Shift }
import ./state { State, Visit }
import ./swaps { Swap, Swaps }
import ./timesheet { Entry, Summary }
import ./values { Badge, usual_hold }
import ./wire

const max_rows_size = wire.max_answer_size - "OK\nMORE {Int.max_value()}".size

// There are too many visits to hand them all to `page`. Each one's line is longer than this text.
const more_visits_than_fit = max_rows_size / "\n1 YYYY-MM-DDTHH:MM refused".size + 1

// Lists the rows that come after the one with this number.
pub fn run(state: State, home: Home, listing: Listing, after: Int?, now: Moment) -> Text {
  wall_time = calendar.reached(home.zone, now)

  // This depends on the absences, so no listing for the staff may use it.
  caught_up = calendar.reached(home.zone, state.absences.catch_up(now))
  match listing {
    :badges => list_badges(state.badges, after)
    :shifts => list_shifts(state.schedule, after, wall_time)
    :day(date) => list_day(state, home, date, after, caught_up)
    :swaps => list_swaps(state.swaps, state.schedule, after, wall_time)
    :invitations => list_invitations(state.invitations, home, after, now)
    :absences => list_absences(state.absences, home, after, caught_up)
    :visits => list_visits(state, home, after)
  }
}

// What the staff may list is the same in any other household that has the same schedule and swaps,
// whatever its badges, invitations, absences and visits. Nothing calls this: it's for the prover.
pub fn staff_see_no_secrets(
  state: State,
  edit other: State,
  home: Home,
  other_owner_badge: Badge,
  listing: Listing,
  after: Int?,
  now: Moment,
) -> Bool fails nothing {
  claim result

  if not protocol.may_send(:staff, :list(listing, after)) { return true }
  other.schedule = copy state.schedule
  other.swaps = copy state.swaps
  other_home = Home { ..home, owner_badge: other_owner_badge }
  run(state, home, listing, after, now) == run(other, other_home, listing, after, now)
}

// Lists as many of the numbered rows as fit. It only writes MORE on finding one that doesn't, so
// give it either all that are left or more than can fit, or the rest would seem not to be there.
fn page<Number: Shown, Row>(rows: [(Number, Row)], describe: pure fn(Row) -> Text) -> Text {
  var lines = ""
  for i, (number, row) in rows {
    line = "\n{number} {describe(row)}"

    // The limits on names and backups keep one row within a page.
    if i > 0 and lines.size + line.size > max_rows_size { return "OK{lines}\nMORE {rows[i - 1].0}" }

    lines.add(line)
  }

  "OK{lines}"
}

fn list_badges(badges: Badges, after: Int?) -> Text {
  page(badges.issued.all().after(after).to_list(), describe_badge)
}

fn describe_badge(issued: Issued) -> Text {
  if issued.is_revoked { return "{issued.holder} revoked" }
  if issued.hold == usual_hold { return "{issued.holder} working" }
  "{issued.holder} working hold {issued.hold}"
}

fn list_shifts(schedule: Schedule, after: Int?, now: WallTime) -> Text {
  rows = schedule.shifts.all()
    .after(after)
    .to_list()
    .filter(((id, shift)) => shift.date is none or not schedule.is_spent(id, now))
  page(rows, describe_shift)
}

fn describe_shift(shift: Shift) -> Text {
  days = if shift.date is some(date) { "{date}" } else { shift.days.map(day => day.name).join(",") }
  text = "{shift.assistant} {days} {clock_face(shift.starts)} {clock_face(shift.ends)}"
  if shift.backups.names.is_empty() { return text }
  "{text} backups {shift.backups.wait} {shift.backups.names.join(" ")}"
}

fn list_day(state: State, home: Home, date: Date, after: Int?, now: WallTime) -> Text {
  rows = timesheet.entries_on(state.schedule, state.badges, date)
    .filter_map(entry => if entry.shift > (after else 0) { (entry.shift, entry) } else { none })
  page(rows, entry => describe_entry(home, entry, entry.summary(state.absences, home.zone, now)))
}

fn describe_entry(home: Home, entry: Entry, summary: Summary) -> Text {
  starts = calendar.moment_of(home.zone, entry.starts)
  ends = calendar.moment_of(home.zone, entry.ends)
  var text = "{summary.attendance.assistant} {local(home, starts)} {local(home, ends)}"
  if summary.attendance.has_arrived { text.add(" arrived") }
  if summary.attendance.cover is some(name) { text.add(" covered by {name}") }
  if not summary.earlier.is_empty() { text.add(" earlier {summary.earlier.join(" ")}") }
  if entry.is_cancelled { text.add(" cancelled") } else if summary.is_away { text.add(" away") }
  text
}

fn list_swaps(swaps: Swaps, schedule: Schedule, after: Int?, now: WallTime) -> Text {
  rows = swaps.pending.all()
    .after(after)
    .to_list()
    .filter(((_, swap)) => not swap.has_lapsed(schedule, now))
  page(rows, describe_swap)
}

fn describe_swap(swap: Swap) -> Text {
  swap.handovers
    .map(each => "shift {each.slot.shift} on {each.slot.date} from {each.from} to {each.to}")
    .join(", ")
}

fn list_invitations(invitations: Invitations, home: Home, after: Int?, now: Moment) -> Text {
  rows = invitations.given.all().after(after).to_list().filter(((_, each)) => now < each.until)
  page(rows, invitation => describe_invitation(home, invitation))
}

fn describe_invitation(home: Home, invitation: Invitation) -> Text {
  "{invitation.guest} {local(home, invitation.from)} {local(home, invitation.until)}"
}

fn list_absences(absences: Absences, home: Home, after: Int?, now: WallTime) -> Text {
  rows = absences.unfinished(now).filter(((id, _)) => id > (after else 0))
  page(rows, absence => describe_absence(home, absence))
}

fn describe_absence(home: Home, absence: Absence) -> Text {
  "{local(home, absence.from.moment(home.zone))} {local(home, absence.until.moment(home.zone))}"
}

// The latest comes first.
fn list_visits(state: State, home: Home, after: Int?) -> Text {
  rows = state.visits.all().before(after).reversed().limit(more_visits_than_fit).to_list()
  page(rows, visit => describe_visit(home, visit))
}

fn describe_visit(home: Home, visit: Visit) -> Text {
  outcome = if visit.verdict.admits() { "admitted" } else { "refused" }
  "{local(home, visit.at)} {outcome} {visit.verdict.announcement()}"
}

// `Zone.format` would first clamp the moment to the years 0 to 9999 in UTC, and not in the home.
fn local(home: Home, moment: Moment) -> Text {
  zone.format("%Y-%m-%dT%H:%M", moment + 1s * home.zone.offset_at(moment).seconds)
}

fn clock_face(of_day: TimeOfDay) -> Text { "{of_day.hour.zero_pad(2)}:{of_day.minute.zero_pad(2)}" }
