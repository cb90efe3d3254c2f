// The owner's REVOKEs, from when they're heard until they're saved. Checks and commands run them
// first, so each has the effect that a good disk would have given it. That includes those that are
// turned down, since a badge may be on its way to the disk, or be issued later.
import ./commands
import ./door { Home }
import ./knocks { Knock }
import ./protocol { Command }
import ./state { State }
import ./values { Badge, RequestId }
import ./wire { Request }

pub const stopped_line = "ERR unsaved that badge is stopped, but a restart may forget it"

pub data Revocation { request: Request, badge: Badge, heard: Moment }

// It's dated `now` and not when it was heard, or it could change the row of a shift that's over.
pub fn Revocation.run(self, edit state: State, home: Home, now: Moment) -> Text {
  commands.run_once(edit state, home, @request, :revoke(@badge), @heard, now)
}

pub type Revocations { unsaved: Map<(RequestId, Text), Revocation> = Map() }

pub fn Revocations.new() -> Revocations { Revocations {} }

// Remembers a REVOKE unless it's stale. If it's a repeat of one that's waiting, returns that one.
pub fn Revocations.hear(edit self, request: Request, badge: Badge, now: Moment) -> Revocation {
  if @unsaved.get((request.id, request.command)) is some(first) { return first }
  revocation = Revocation { request, badge, heard: now }
  if values.is_fresh(request.sent, now) { @unsaved[(request.id, request.command)] = revocation }
  revocation
}

pub fn Revocations.waiting(self) -> List<Revocation> { @unsaved.values() }

pub fn Revocations.forget(edit self, request: Request) {
  @unsaved.swap_remove((request.id, request.command))
}

// One that the state already has an answer for isn't run again.
fn run_all(edit state: State, home: Home, waiting: [Revocation], now: Moment) {
  claim state.has_fresh_receipts_of(old state, now)

  for revocation in waiting {
    invariant state.has_fresh_receipts_of(old state, now)

    _ = revocation.run(edit state, home, now)
  }
}

pub fn check_behind(
  edit state: State,
  home: Home,
  waiting: [Revocation],
  knock: Knock,
  now: Moment,
) -> door.Answer {
  run_all(edit state, home, waiting, now)
  door.check(edit state, home, knock, now)
}

pub fn run_behind(
  edit state: State,
  home: Home,
  waiting: [Revocation],
  request: Request,
  command: Command,
  now: Moment,
) -> Text {
  // A repeat or a stale request has to write nothing, or a full disk would change its answer.
  is_new = state.earlier_answer(request) is none and values.is_fresh(request.sent, now)
  if is_new { run_all(edit state, home, waiting, now) }
  commands.run_once(edit state, home, request, command, heard: now, now)
}
