// The commands that only read. A listing is "OK" and then a line for each row. If it doesn't fit in
// a datagram, its last line is "MORE" and the number to ask for the rest with.
import time { Date, TimeOfDay }
import zone
import ./badges { Issued }
import ./calendar
import ./door { Home }
import ./protocol { Listing }
import ./schedule { Shift }
import ./state { State }
import ./swaps { Swap }
import ./timesheet { Entry, Summary }
import ./values { Badge, usual_hold }
import ./wire

const max_rows_size = wire.max_answer_size - "OK\nMORE {Int.max_value()}".size
const max_rows_in_a_page = 50  // Fewer visits than this fit, and fewer of a date's rows.

// `number` begins the row's line.
data Row { number: Int, text: Text }

// Lists the rows that come after the one with this number.
pub fn run(state: State, home: Home, listing: Listing, after: Int?, now: Moment) -> Text {
  wall_time = calendar.reached(home.zone, now)

  // This depends on the absences, so no listing for the staff may use it.
  caught_up = calendar.reached(home.zone, state.absences.catch_up(now))
  page(match listing {
    :badges => state.badges.issued.all()
      .after(after)
      .to_list()
      .map(((number, issued)) => Row { number, text: describe_badge(issued) })
    :shifts => state.schedule.shifts.all()
      .after(after)
      .to_list()
      .filter(
        ((number, shift)) => shift.date is none or not state.schedule.is_spent(number, wall_time)
      )
      .map(((number, shift)) => Row { number, text: describe_shift(shift) })
    :day(date) => timesheet.entries_on(state.schedule, state.badges, date)
      .filter(entry => entry.shift > (after else 0))
      .first_items(max_rows_in_a_page)
      .map(entry => {
        summary = entry.summary(state.absences, home.zone, caught_up)
        Row { number: entry.shift, text: describe_entry(home, entry, summary) }
      })
    :swaps => state.swaps.pending.all()
      .after(after)
      .to_list()
      .filter(((_, swap)) => not swap.has_lapsed(state.schedule, wall_time))
      .map(((number, swap)) => Row { number, text: describe_swap(swap) })
    :invitations => state.invitations.given.all()
      .after(after)
      .to_list()
      .filter(((_, invitation)) => now < invitation.until)
      .map(((number, invitation)) => {
        period = "{local(home, invitation.from)} {local(home, invitation.until)}"
        Row { number, text: "{invitation.guest} {period}" }
      })
    :absences => state.absences.unfinished(caught_up)
      .filter(((number, _)) => number > (after else 0))
      .map(((number, absence)) => {
        (from, until) = (absence.from.moment(home.zone), absence.until.moment(home.zone))
        Row { number, text: "{local(home, from)} {local(home, until)}" }
      })
    :visits => state.visits.all()
      .before(after)
      .reversed()
      .limit(max_rows_in_a_page)
      .to_list()
      .map(((number, visit)) => {
        outcome = if visit.verdict.admits() { "admitted" } else { "refused" }
        Row { number, text: "{local(home, visit.at)} {outcome} {visit.verdict.announcement()}" }
      })
  })
}

// What the staff may list is the same in any other household that has the same schedule and swaps,
// whatever its badges, invitations, absences and visits. Nothing calls this: it's for the prover.
pub fn staff_see_no_secrets(
  state: State,
  edit other: State,
  home: Home,
  other_owner_badge: Badge,
  listing: Listing,
  after: Int?,
  now: Moment,
) -> Bool fails nothing {
  claim result

  if not protocol.may_send(:staff, :list(listing, after)) { return true }
  other.schedule = copy state.schedule
  other.swaps = copy state.swaps
  other_home = Home { ..home, owner_badge: other_owner_badge }
  run(state, home, listing, after, now) == run(other, other_home, listing, after, now)
}

fn page(rows: [Row]) -> Text {
  var lines = ""
  for i, row in rows {
    line = "\n{row.number} {row.text}"

    // The limits on names and backups keep one row within a page.
    if i > 0 and lines.size + line.size > max_rows_size {
      return "OK{lines}\nMORE {rows[i - 1].number}"
    }

    lines.add(line)
  }

  "OK{lines}"
}

// `Zone.format` would first clamp the moment to the years 0 to 9999 in UTC, and not in the home.
fn local(home: Home, moment: Moment) -> Text {
  zone.format("%Y-%m-%dT%H:%M", moment + 1s * home.zone.offset_at(moment).seconds)
}

fn clock_face(of_day: TimeOfDay) -> Text { "{of_day.hour.zero_pad(2)}:{of_day.minute.zero_pad(2)}" }

fn describe_badge(issued: Issued) -> Text {
  if issued.is_revoked { return "{issued.holder} revoked" }
  if issued.hold == usual_hold { return "{issued.holder} working" }
  "{issued.holder} working hold {issued.hold}"
}

fn describe_shift(shift: Shift) -> Text {
  days = if shift.date is some(date) { "{date}" } else { shift.days.map(day => day.name).join(",") }
  text = "{shift.assistant} {days} {clock_face(shift.starts)} {clock_face(shift.ends)}"
  if shift.backups.names.is_empty() { return text }
  "{text} backups {shift.backups.wait} {shift.backups.names.join(" ")}"
}

fn describe_entry(home: Home, entry: Entry, summary: Summary) -> Text {
  starts = calendar.moment_of(home.zone, entry.starts)
  ends = calendar.moment_of(home.zone, entry.ends)
  var text = "{summary.attendance.assistant} {local(home, starts)} {local(home, ends)}"
  if summary.attendance.has_arrived { text.add(" arrived") }
  if summary.attendance.cover is some(name) { text.add(" covered by {name}") }
  if not summary.earlier.is_empty() { text.add(" earlier {summary.earlier.join(" ")}") }
  if entry.is_cancelled { text.add(" cancelled") } else if summary.is_away { text.add(" away") }
  text
}

fn describe_swap(swap: Swap) -> Text {
  swap.handovers
    .map(each => "shift {each.slot.shift} on {each.slot.date} from {each.from} to {each.to}")
    .join(", ")
}
