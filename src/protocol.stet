// Parses a request's command, and says who may send it. README.md lists the commands.
import ./rejection { Rejection }
import ./values { Badge, Name }
import ./wire { Sender }

pub type Action = check(Badge) | change(Command)

pub type Command = issue(badge: Badge, holder: Name) | revoke(badge: Badge)

pub table may_send(sender: Sender, action: Action) -> Bool {
  :keypad | :check(_)  => true
  :owner  | :change(_) => true
  _       | _          => false
}

pub fn parse(command: Str) -> Action {
  match command.words().list()[..] {
    ["CHECK", badge] => :check(parse_badge(badge))
    ["BADGE", badge, name] => :change(:issue(parse_badge(badge), parse_name(name)))
    ["REVOKE", badge] => :change(:revoke(parse_badge(badge)))
    [word, ..] if is_command(word) => fail Rejection.malformed
    else => fail Rejection.unknown
  }
}

fn is_command(word: Str) -> Bool { word is "CHECK" | "BADGE" | "REVOKE" }

fn parse_badge(word: Str) -> Badge { values.parse_badge(word) else fail Rejection.malformed }

fn parse_name(word: Str) -> Name { Name.of(word) else fail Rejection.malformed }
