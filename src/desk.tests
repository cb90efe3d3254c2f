// Sends commands and badges straight to a State, with no network, disk or clock.
import time
import tzdata
import ./commands
import ./door { Home }
import ./knocks { Knocks }
import ./listings
import ./protocol
import ./state { State }
import ./values { Badge }

const names: [Str] = ["Ann", "Bo", "Cy", "Di", "Ed"]

pub type Desk { pub state: State = State.new(), pub home: Home, pub now: Moment, knocks: Int = 0 }

// Ann, Bo, Cy, Di and Ed have badges 11 to 15, and the owner has 1. It's Monday at midnight.
pub fn Desk.new(lines: [Str] = [], zone_name: Str = "Europe/London") -> Desk {
  zone = tzdata.load(zone_name) else panic("not a zone")
  var desk = Desk { home: Home { owner_badge: 1, zone }, now: moment("03-01T00:00:00") }
  for i, name in names { desk.ok("BADGE {11 + i} {name}") }
  for line in lines { desk.ok(line) }
  desk
}

// Reads a UTC time in 2027.
pub fn moment(text: Str) -> Moment { time.parse("2027-{text}Z") else panic("not a time") }

// A rejection is returned without its explanation.
pub fn Desk.send(edit self, line: Str) -> Text {
  @run(line) catch rejection { "ERR {rejection.word}" }
}

fn Desk.run(edit self, line: Str) -> Text {
  match protocol.parse(line) {
    :check(badge) => @knock(badge).line(is_saved: true)
    :change(command) => commands.run(edit @state, @home, command, @now)
    :list(listing, after) => listings.run(@state, @home, listing, after, @now)
  }
}

pub fn Desk.ok(edit self, line: Str) { expect @send(line).starts_with("OK") }

pub fn Desk.knock(edit self, badge: Badge) -> door.Answer {
  @knocks += 1
  var heard = Knocks.new()
  hold = @state.badges.hold_of(@home.owner_badge, badge)
  door.check(edit @state, @home, heard.hear("request{@knocks}", badge, hold, @now, @now), @now)
}

// Moves the clock, and returns who would get in then, without anyone arriving.
pub fn Desk.admitted_at(edit self, when: Str) -> Text {
  @now = moment(when)
  var admitted = List<Str>()
  for i, name in names {
    var trial = copy self
    if trial.knock(11 + i) is :admit(_, _) { admitted.push(name) }
  }

  admitted.join(" ")
}
