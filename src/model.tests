// Compares the door and `LIST date` with a plain model of README.md's rules, over random weeks. The
// model counts minutes and days from a Monday's midnight, and calls none of the program's code.
import random
import time
import ./desk { Desk, moment }

const people: [Str] = ["Ann", "Bo", "Cy", "Di", "Ed"]
const weekdays: [Str] = ["mon", "tue", "wed", "thu", "fri", "sat", "sun"]
const day = 24 * 60

// `begins` is that Monday's midnight in UTC. On the Sunday after it, the clocks jump by `jump`
// minutes when they reach `at`.
table Week     | zone_name: Str        | monday: Str | begins: Str      | at: Int | jump: Int {
  steady       | "Asia/Kolkata"        | "03-01"     | "02-28T18:30:00" | 0       | 0
  spring       | "Europe/London"       | "03-22"     | "03-22T00:00:00" | 60      | 60
  autumn       | "Europe/London"       | "10-25"     | "10-24T23:00:00" | 120     | -60
  no_midnight  | "America/Santiago"    | "08-30"     | "08-30T04:00:00" | 0       | 60
  long_evening | "America/Santiago"    | "03-29"     | "03-29T03:00:00" | 0       | -60
  half_hour    | "Australia/Lord_Howe" | "09-27"     | "09-26T13:30:00" | 120     | 30
}

fn Week.change(self) -> Int { 6 * day + @at }

// What the clocks show once this many minutes have passed.
fn Week.shown(self, minute: Int) -> Int {
  if minute < @change() { minute } else { minute + @jump }
}

// The first minute at which they show this time or a later one.
fn Week.first_showing(self, wall: Int) -> Int {
  var minute = wall - 60
  while @shown(minute) < wall { minute += 1 }
  minute
}

fn Week.date_text(self, date: Int) -> Text {
  "{time.date(moment("{@monday}T00:00:00") + 24h * date)}"
}

fn Week.local_text(self, wall: Int) -> Text { "{@date_text(wall / day)}T{clock_text(wall)}" }

fn clock_text(wall: Int) -> Text { "{(wall % day / 60).zero_pad(2)}:{(wall % 60).zero_pad(2)}" }

data Card { holder: Text, works: Bool = true }

// One shift on one day. The model lists them all ahead of time.
data Slot {
  shift: Int,
  date: Int,
  starts: Int,
  ends: Int,
  assistant: Text,
  backups: List<Text> = [],
  wait: Int = 0,
  arrived: Int = 0,  // a badge, or else 0
  covered: Int = 0,
  came: List<Text> = [],  // everyone who was let in for it, in order. Nothing takes one off.
  is_cancelled: Bool = false,
  is_extra: Bool = false,
  usual: (Int, Int),  // what the clocks show as it starts and ends
}

data Row { date: Int, shift: Int, line: Text }

data Model {
  week: Week,
  now: Int = 0,
  cards: Map<Int, Card> =
    Map.of(people, name => (11 + (people.find(name) else 0), Card { holder: name })),
  // how long the door unlocks, for the badges that were given a time
  seconds: Map<Int, Int> = Map(),
  shift_count: Int = 0,
  slots: List<Slot> = [],
  swaps: List<List<(Slot, Text)>> = [],  // each slot as it was, and who wants it
  settled: Set<Int> = Set(),
  trades: Int = 0,  // how many were approved
  invitations: List<(Text, Int, Int)> = [],
  absences: List<(Int, Int)> = [],  // A withdrawn one is (0, 0).
  returned: Int = -day,
  finished: List<Row> = [],  // each is written down as its shift ends or is dropped, for good
}

fn Model.has_card(self, name: Str) -> Bool {
  @cards.any((_, card) => card.works and card.holder == name)
}

fn Model.holds(self, name: Str, badge: Int) -> Bool { @cards.get(badge) == Card { holder: name } }

// Returns how the announcement ends if the holder gets in, and otherwise none.
fn Model.knock(edit self, badge: Int) -> Text? {
  if badge == 1 { return "Welcome home." }
  card = try @cards.get(badge)
  if not card.works { return none }
  (name, now) = (copy card.holder, @now)

  is_invited = @invitations.any(((guest, from, until)) => guest == name and from <= now < until)
  as_guest: Text? = if is_invited { "{name} is here, as invited." } else { none }
  if @absences.any(((from, until)) => from <= now < until) { return as_guest }

  var is_on_shift = false
  for edit slot in @slots {
    if slot.assistant == name and not slot.is_cancelled and slot.starts - 15 <= now < slot.ends {
      slot.arrived = badge
      slot.came.push_unique(name)
      is_on_shift = true
    }
  }

  if is_on_shift { return "{name} is here for the shift." }

  var kept = List<Int>(), open = List<Int>()
  for i, slot in @slots {
    if slot.is_cancelled or now < slot.starts or now >= slot.ends { continue }
    queue = slot.backups.filter(backup => backup != slot.assistant and @has_card(backup))
    is_attended = @holds(slot.assistant, slot.arrived)
      or @holds(slot.assistant, slot.covered)
      or queue.any(backup => @holds(backup, slot.covered))
    if queue.has(name) and slot.covered == badge { kept.push(i) }
    waited = now - max(slot.starts, @returned)
    if not is_attended and queue.first_items(waited / max(slot.wait, 1)).has(name) { open.push(i) }
  }

  choices = if kept.is_empty() { open } else { kept }
  if choices.min_by(i => (@slots[i].date, @slots[i].shift)) is some(i) {
    @slots[i].covered = badge
    @slots[i].came.push_unique(name)
    return "{name} is here to cover for {@slots[i].assistant}."
  }

  as_guest
}

fn Model.row(self, slot: Slot) -> Row {
  hours = [slot.starts, slot.ends].map(minute => @week.local_text(@week.shown(minute)))
  var line = "{slot.shift} {slot.assistant} {hours.join(" ")}"
  var shown = List<Text>()
  if @holds(slot.assistant, slot.arrived) or @holds(slot.assistant, slot.covered) {
    line.add(" arrived")
    shown.push(slot.assistant)
  }

  for name in slot.backups {
    if name != slot.assistant and @holds(name, slot.covered) {
      line.add(" covered by {name}")
      shown.push(name)
    }
  }

  // There are only five people, so this never comes to ten.
  earlier = slot.came.filter(name => not shown.has(name))
  if not earlier.is_empty() { line.add(" earlier {earlier.join(" ")}") }

  is_away = @absences.any(((from, until)) => max(from, slot.starts) < min(until, slot.ends))
  if slot.is_cancelled { line.add(" cancelled") } else if is_away { line.add(" away") }
  Row { date: slot.date, shift: slot.shift, line }
}

fn Model.wait(edit self, minutes: Int) {
  (from, to) = (@now, @now + minutes)
  for end in @absences.map(((_, until)) => until).filter(until => from < until <= to).sorted() {
    @pass(end - @now)
    @come_home()
  }

  @pass(to - @now)
}

fn Model.come_home(edit self) {
  now = @now
  @returned = now
  for edit slot in @slots {
    if now < slot.ends { slot = Slot { ..slot, arrived: 0, covered: 0 } }
  }
}

fn Model.pass(edit self, minutes: Int) {
  ending = @slots.filter(slot => @now < slot.ends <= @now + minutes).map(slot => @row(slot))
  @finished.append(ending)
  @now += minutes
}

fn Model.listing(self, date: Int) -> Text {
  unfinished = @slots.filter(slot => slot.date == date and @now < slot.ends).map(slot => @row(slot))
  rows = @finished.filter(row => row.date == date) + unfinished
  "OK" + rows.sorted_by(row => row.shift).map(row => "\n{row.line}").join("")
}

fn Model.nearby(self) -> List<Slot> {
  @slots.filter(slot => slot.ends > @now - 60 and slot.starts < @now + 6 * 60)
}

// Makes a random change in the model, and returns its command and whether that should be accepted.
fn Model.change(edit self, edit rng: random.Rng) -> (Text, Bool) {
  (name, now, wall) = (people[rng.below(5)], @now, @week.shown(@now))
  nearby = @nearby()
  match (rng.below(15), rng.choice(nearby)) {
    (0, _) => {
      badge = 11 + rng.below(@cards.size)
      @cards[badge] = Card { holder: @cards.get(badge)?.holder else "", works: false }
      ("REVOKE {badge}", true)
    }
    (1 | 2 | 3, _) => {
      (badge, is_allowed) = (11 + @cards.size, not @has_card(name))
      if is_allowed { @cards[badge] = Card { holder: name } }
      ("BADGE {badge} {name}", is_allowed)
    }
    (4, _) => {
      (from, until) = (wall + 5 * rng.below(30), wall + 5 * rng.below(60))
      (begins, ends) = (@week.first_showing(from), @week.first_showing(until))
      is_allowed = @has_card(name) and begins < ends and now < ends
      if is_allowed { @invitations.push((name, begins, ends)) }
      ("INVITE {name} {@week.local_text(from)} {@week.local_text(until)}", is_allowed)
    }
    (5 | 6, some(near)) => @set_backups(edit rng, near)
    (7 | 8, some(near)) => {
      is_allowed =
        now < near.ends and not near.is_cancelled and near.assistant != name and @has_card(name)
      if is_allowed { @propose([(near, name)]) }
      ("SWAP {near.shift} {@week.date_text(near.date)} {name}", is_allowed)
    }
    (9 | 12, _) if not @swaps.is_empty() => @approve(max(@swaps.size - rng.below(3), 1))
    (13, some(near)) =>
      @trade(near, rng.choice(if rng.below(2) == 0 { nearby } else { @slots }) else near)
    (14, _) if not @swaps.is_empty() and rng.below(2) == 0 =>
      @decline(max(@swaps.size - rng.below(3), 1))
    (10, some(near)) if rng.below(2) == 0 => {
      kept = @slots
        .filter(slot => slot.shift == near.shift and now < slot.ends and not slot.came.is_empty())
        .map(slot => @row(Slot { ..slot, is_cancelled: true, arrived: 0, covered: 0 }))
      @finished.append(kept)
      @slots.retain(slot => slot.shift != near.shift)
      ("DROP {near.shift}", not @is_gone(near))
    }
    else => {
      first = max(wall + 15 * (rng.below(12) - 4), 0)

      // On the eve of the change, shifts end in or near the hour that's skipped or repeated.
      to_change = @week.change() + 15 * (rng.below(11) - 5) - first
      @add_shift(
        name,
        first,
        if 0 < to_change <= day { to_change } else { 15 * (1 + rng.below(96)) },
      )
    }
  }
}

fn Model.set_backups(edit self, edit rng: random.Rng, near: Slot) -> (Text, Bool) {
  var backups = people.map(each => Text(each))
  rng.shuffle(edit backups)
  backups.truncate(1 + rng.below(3))
  wait = 5 + 5 * rng.below(6)
  is_allowed = backups.all(each => @has_card(each)) and not @is_gone(near)
  cards = copy @cards
  for edit slot in @slots {
    if not is_allowed or slot.shift != near.shift { continue }
    came = cards.get(slot.covered)?.holder else ""
    if came != slot.assistant and not backups.has(came) { slot.covered = 0 }
    slot = Slot { ..slot, backups, wait }
  }

  ("BACKUPS {near.shift} {wait} {backups.join(" ")}", is_allowed)
}

// The owner's badge is 1, and the number after the last card hasn't been issued.
fn Model.set_seconds(edit self, edit rng: random.Rng) -> (Text, Bool) {
  badge = if rng.below(8) == 0 { 1 } else { 11 + @cards.size - rng.below(7) }
  seconds = [9, 10, 30, 300, 301, 10 + rng.below(291)][rng.below(6)]
  is_allowed = 10 <= seconds <= 300 and (badge == 1 or @cards.get(badge)?.works == true)
  if is_allowed { @seconds[badge] = seconds }
  ("HOLD {badge} {seconds}", is_allowed)
}

// Makes a random change that an ordinary week doesn't have.
fn Model.disrupt(edit self, edit rng: random.Rng) -> (Text, Bool) {
  nearby = @nearby()
  match (rng.below(14), rng.choice(nearby)) {
    (0, some(near)) => @set_cancelled(near, true)
    (1, some(near)) =>
      @set_cancelled(nearby.first_where(slot => slot.is_cancelled) else near, false)
    (2, some(near)) => @set_hours(near, none)
    (3 | 4, some(near)) => {
      first = (@week.shown(@now) + 5 * (rng.below(24) - 16)).clamp(
        near.date * day,
        (near.date + 1) * day - 5,
      )
      @set_hours(
        near,
        (first, first + 5 * (1 + rng.below(if rng.below(2) == 0 { 36 } else { 288 }))),
      )
    }
    // Otherwise few of these shifts would have anyone to cover them.
    (5..=8, some(near)) => @set_backups(edit rng, near)
    (9 | 10, _) => {
      from = max(@week.shown(@now) + 5 * (rng.below(24) - 8), 0)
      @go_away(from, from + 5 * rng.below(30))
    }
    (11, _) if not @absences.is_empty() => @come_back(max(@absences.size - rng.below(2), 1))
    else => {
      first = max(@week.shown(@now) + 15 * (rng.below(12) - 6), 0)
      @add_extra_shift(people[rng.below(5)], first, 15 * (1 + rng.below(24)))
    }
  }
}

// A new proposal clears away those that can no longer be approved because a slot is over or gone.
fn Model.propose(edit self, take swap: List<(Slot, Text)>) {
  for i, earlier in copy @swaps {
    if not earlier.all(((was, _)) => @place_of(was) is some(at) and @now < @slots[at].ends) {
      @settled.add(i + 1)
    }
  }

  @swaps.push(swap)
}

fn Model.trade(edit self, one: Slot, other: Slot) -> (Text, Bool) {
  is_allowed = one.assistant != other.assistant
    and [one, other].all(
      slot => @now < slot.ends and not slot.is_cancelled and @has_card(slot.assistant)
    )
  if is_allowed { @propose([(one, other.assistant), (other, one.assistant)]) }
  named = [one, other].map(slot => "{slot.shift} {@week.date_text(slot.date)}")
  ("SWAP {named.join(" ")}", is_allowed)
}

fn Model.approve(edit self, id: Int) -> (Text, Bool) {
  refusal = ("APPROVE {id}", false)
  if @settled.has(id) { return refusal }
  var slots = copy @slots
  for (was, to) in @swaps[id - 1] {
    i = slots.find_where(slot => slot.shift == was.shift and slot.date == was.date)
      else return refusal
    if slots[i].is_cancelled { return refusal }
    if @now >= slots[i].ends or not @has_card(to) or slots[i].assistant != was.assistant {
      return refusal
    }

    if @holds(was.assistant, slots[i].covered) { slots[i].covered = 0 }
    slots[i] = Slot { ..slots[i], assistant: to, arrived: 0 }
  }

  @slots = slots
  if @swaps[id - 1].size == 2 { @trades += 1 }
  @settled.add(id)
  ("APPROVE {id}", true)
}

fn Model.decline(edit self, id: Int) -> (Text, Bool) { ("DECLINE {id}", @settled.add(id)) }

fn Model.is_gone(self, slot: Slot) -> Bool { slot.is_extra and slot.ends <= @now }

fn Model.place_of(self, wanted: Slot) -> Int? {
  @slots.find_where(slot => slot.shift == wanted.shift and slot.date == wanted.date)
}

fn Model.set_cancelled(edit self, slot: Slot, is_cancelled: Bool) -> (Text, Bool) {
  line =
    "{if is_cancelled { "CANCEL" } else { "RESTORE" }} {slot.shift} {@week.date_text(slot.date)}"
  if slot.ends <= @now { return (line, false) }
  i = @place_of(slot) else panic("it's one of the slots")
  @slots[i].is_cancelled = is_cancelled
  if is_cancelled { @slots[i] = Slot { ..@slots[i], arrived: 0, covered: 0 } }
  (line, true)
}

fn Model.set_hours(edit self, slot: Slot, hours: (Int, Int)?) -> (Text, Bool) {
  (first, last) = hours else slot.usual
  times = if hours is none { "" } else { " {clock_text(first)} {clock_text(last)}" }
  line = "HOURS {slot.shift} {@week.date_text(slot.date)}{times}"
  (starts, ends) = (@week.first_showing(first), @week.first_showing(last))
  if slot.ends <= @now or ends <= @now { return (line, false) }
  i = @place_of(slot) else panic("it's one of the slots")
  @slots[i] = Slot { ..slot, starts, ends }
  if starts - @now > 15 { @slots[i] = Slot { ..@slots[i], arrived: 0, covered: 0 } }
  (line, true)
}

fn Model.go_away(edit self, from: Int, until: Int) -> (Text, Bool) {
  (begins, ends) = (@week.first_showing(from), @week.first_showing(until))
  is_allowed = begins < ends and @now < ends
  if is_allowed { @absences.push((max(begins, @now), ends)) }
  ("AWAY {@week.local_text(from)} {@week.local_text(until)}", is_allowed)
}

fn Model.come_back(edit self, id: Int) -> (Text, Bool) {
  (from, until) = @absences[id - 1]
  if until <= @now { return ("BACK {id}", false) }
  @absences[id - 1] = if @now < from { (0, 0) } else { (from, @now) }
  if from <= @now { @come_home() }
  ("BACK {id}", true)
}

fn Model.add_shift(edit self, name: Str, first: Int, length: Int) -> (Text, Bool) {
  line = "SHIFT {name} {weekdays[first / day % 7]} {clock_text(first)} {clock_text(first + length)}"
  if not @has_card(name) { return (line, false) }
  @shift_count += 1
  for week in 0..3 { @slots.push(@new_slot(name, first + week * 7 * day, length)) }
  (line, true)
}

fn Model.add_extra_shift(edit self, name: Str, first: Int, length: Int) -> (Text, Bool) {
  line =
    "SHIFT {name} {@week.date_text(first / day)} {clock_text(first)} {clock_text(first + length)}"
  if not @has_card(name) or @week.first_showing(first + length) <= @now { return (line, false) }
  @shift_count += 1
  @slots.push(Slot { ..@new_slot(name, first, length), is_extra: true })
  (line, true)
}

fn Model.new_slot(self, name: Str, first: Int, length: Int) -> Slot {
  Slot {
    shift: @shift_count,
    date: first / day,
    starts: @week.first_showing(first),
    ends: @week.first_showing(first + length),
    assistant: name,
    usual: (first, first + length),
  }
}

fn expect_listings(edit desk: Desk, model: Model, first: Int, last: Int) {
  for date in first..=last {
    expect desk.send("LIST {model.week.date_text(date)}") == model.listing(date)
  }
}

// No long pause skips the night that the clocks change, and the hours around that are busy.
fn pause(edit rng: random.Rng, since_change: Int) -> Int {
  if since_change.abs() <= 90 { return 5 * rng.below(2) }
  if since_change.abs() > 16 * 60 and rng.below(30) == 0 { 12 * 60 } else { 5 * rng.below(6) }
}

data Admission { minute: Int, announcement: Text }

// What happened in a run, to show that it tried enough.
data Story { admissions: List<Admission>, trades: Int, finished: List<Row> }

fn compare(week: Week, seed: u64, is_disrupted: Bool = false) -> Story {
  var rng = random.new(seed), desk = Desk(zone_name: week.zone_name), model = Model { week }
  var admissions = List<Admission>(), hold_rng = random.new(~seed)
  while model.now < 9 * day {
    expect_listings(edit desk, model, max(model.now / day - 1, 0), model.now / day + 1)
    model.wait(pause(edit rng, model.now - week.change()))
    desk.now = moment(week.begins) + 1m * model.now
    if hold_rng.below(10) == 0 {
      (line, is_allowed) = model.set_seconds(edit hold_rng)
      expect (line, desk.send(line) == "OK") == (line, is_allowed)
    }

    if rng.below(2) == 0 {
      is_disruption = is_disrupted and rng.below(3) == 0
      (line, is_allowed) = if is_disruption {
        model.disrupt(edit rng)
      } else {
        model.change(edit rng)
      }

      expect (line, desk.send(line).starts_with("OK")) == (line, is_allowed)
      continue
    }

    badge = if rng.below(20) == 0 { 1 } else { 11 + model.cards.size - rng.below(7) }
    answer = desk.send("CHECK {badge}")
    if model.knock(badge) is some(announcement) {
      until = desk.now.seconds() + (model.seconds.get(badge) else 30)
      expect answer == "ADMIT {until} {announcement}"
      admissions.push(Admission { minute: model.now, announcement })
    } else {
      expect answer.starts_with("REFUSE")
    }
  }

  expect_listings(edit desk, model, 0, 20)
  Story { admissions, trades: model.trades, finished: model.finished }
}

test "the door and the list of who came agree with a plain model" (week: Week, seed: u64) {
  _ = compare(week, seed)
}

test "the model's random weeks have trades, and let people in for every reason and as the clocks change" {
  week = each(Week.all)
  stories = List.filled_by(10, seed => compare(week, u64(seed)))
  expect stories.sum(story => story.trades) >= 10

  admissions = stories.flat_map(story => story.admissions)
  for reason in ["home", "for the shift", "to cover", "as invited"] {
    expect admissions.count(admission => admission.announcement.contains(reason)) >= 10
  }

  expect admissions.count(admission => (admission.minute - week.change()).abs() <= 60) >= 10
}

test "they agree in weeks that aren't ordinary too" (week: Week, seed: u64) {
  _ = compare(week, seed, is_disrupted: true)
}

test "those weeks leave every kind of row" {
  week = each(Week.all)
  rows = List
    .filled_by(10, seed => compare(week, u64(seed), is_disrupted: true))
    .flat_map(story => story.finished)
  for ending in ["arrived", "covered by", "cancelled", "away", "arrived away", "earlier"] {
    expect (ending, rows.count(row => row.line.contains(ending)) >= 10) == (ending, true)
  }
}
