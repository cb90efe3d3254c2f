// Receives datagrams, and answers each in a task of its own.
import net
import tasks
import server/saved_state
import ./allowance { Allowance }
import ./door { Home }
import ./knocks { Knock, Knocks }
import ./listings
import ./protocol
import ./rejection { Rejection }
import ./revocations { Revocation, Revocations }
import ./saver
import ./state { State }
import ./values { Badge }
import ./wire { Request }

const save_timeout = 2s
const retry_interval = 5s
const retry_timeout = 7s  // With `save_timeout`, this lets a stop on a hung disk end within 10s.
const max_retries_at_once = 20  // These share a sync.

shared port Keypad = Knocks { hear }
shared port Pace = Allowance { spend }
shared port Unsaved = Revocations { hear, waiting, forget }

data Datagram { peer: net.Peer, bytes: List<u8> }

// Someone who is waiting for a reply.
type Caller { socket: read net.Socket, peer: net.Peer, verified: wire.Verified }

// Stops when it's canceled, or if the socket fails. Returns the REVOKEs that it couldn't save then.
pub fn run(socket: net.Socket, home: Home) -> List<Revocation> {
  // A call on the disk or the store can block its core, and then nobody would be answered.
  claim never uses files
  claim never uses saved_state.Store

  with Keypad = Knocks.new(), Pace = Allowance.new(Clock.monotonic()), Unsaved = Revocations.new() {
    tasks.cancel_when(() => answer_requests(socket, home), keep_saving_revocations)
    tasks.uncanceled(forever, save_revocations)
    Unsaved.waiting().filter(revocation => not is_saved(revocation))
  }
}

fn answer_requests(socket: net.Socket, home: Home) {
  tasks.workers<Datagram>(
    limits: tasks.request_limits,
    () => next_datagram(socket),
    // A shutdown lets the requests that have begun finish. None waits for over `save_timeout`.
    datagram => tasks.uncanceled(forever, () => handle(socket, home, datagram)),
  )
}

fn next_datagram(socket: net.Socket) -> tasks.Next<Datagram> {
  var bytes = List<u8>()
  match Udp.receive(socket, edit bytes, wire.max_datagram_size) {
    :ok(_, peer) => :ok(Datagram { peer, bytes })
    :refused | :timed_out => :not_yet
    :closed | :canceled | :malformed => :done
  }
}

fn handle(socket: net.Socket, home: Home, datagram: Datagram) {
  opened = wire.open_request(datagram.bytes) catch e {
    return Log.line("can't check a signature: {e}")
  }

  // A stranger gets no reply, so the server can't be used to flood someone else.
  verified = opened else return

  // This is dropped as if it were lost, so a client that's merely fast sends it again.
  if not Pace.spend(verified.request.sender, Clock.monotonic()) { return }
  respond(Caller { socket, peer: datagram.peer, verified }, home)
}

fn Caller.reply(self, answer: Str) {
  datagram = @verified.seal_reply(answer) catch _ { return Log.line("can't sign a reply") }
  _ = Udp.reply(@socket, @peer, datagram)  // If this is lost, the sender asks again.
}

fn respond(caller: Caller, home: Home) {
  // No command is run unless its sender may send it.
  claim before change(_, _, command) {
    protocol.may_send(caller.verified.request.sender, :change(command))
  }

  claim before revoke(_, _, _, _) { caller.verified.request.sender is :owner }

  // Nor is a listing made, and only the keypad can ask for the door to open.
  claim before listings.run(_, _, listing, after, _) {
    protocol.may_send(caller.verified.request.sender, :list(listing, after))
  }

  claim before check(_, _, _) { caller.verified.request.sender is :keypad }

  request = caller.verified.request
  action = protocol.parse(request.command) catch rejection { return caller.reply(rejection.line()) }
  if not protocol.may_send(request.sender, action) {
    return caller.reply(Rejection.forbidden.line())
  }

  match action {
    :check(badge) => {
      hold = saver.saved().badges.hold_of(home.owner_badge, badge)
      check(caller, home, Keypad.hear(request.id, badge, hold, request.sent, Clock.now()))
    }
    :change(:revoke(badge)) => revoke(caller, home, request, badge)
    :change(command) => change(caller, request, command)
    :list(listing, after) => {
      now = Clock.now()
      if not values.is_fresh(request.sent, now) { return caller.reply(wire.clock_line(now)) }
      caller.reply(listings.run(saver.saved(), home, listing, after, now))
    }
  }
}

// A bad disk mustn't leave the owner outside or without care. So if the visit can't be saved soon,
// the door goes by what's saved already, and his REVOKEs. The visit may still reach the disk after
// that, so it's only written if it agrees. If it doesn't, it waits for the changes ahead of it, and
// starts again.
fn check(caller: Caller, home: Home, knock: Knock) {
  deadline = Clock.monotonic() + save_timeout
  var now = saver.saved().absences.catch_up(knock.heard)
  loop {
    waiting = Unsaved.waiting()
    expected = dry_run(saver.saved(), home, waiting, knock, now)
    :start_again(at) = saver.save(:check(waiting, knock, expected), deadline)
      else return caller.reply(final_line(home, knock, expected, now))
    now = at
  }
}

// While a check waited for the disk, its badge may have been revoked, or another copy been saved.
fn final_line(home: Home, knock: Knock, decided: door.Answer, now: Moment) -> Text {
  saved = saver.saved()
  latest = dry_run(saved, home, Unsaved.waiting(), knock, now)
  answer = if latest is :refuse(:revoked(_)) { latest } else { decided }
  answer.line(is_saved: saved.earlier_visit(knock.request, knock.badge) is not none)
}

// Decides from what's saved and the REVOKEs that are waiting, and records nothing.
fn dry_run(
  saved: State,
  home: Home,
  waiting: [Revocation],
  knock: Knock,
  now: Moment,
) -> door.Answer {
  var draft = copy saved

  // allow(lost-edit): Only the answer is wanted.
  revocations.check_behind(edit draft, home, waiting, knock, now)
}

fn change(caller: Caller, request: Request, command: protocol.Command) {
  outcome =
    saver.save(:command(Unsaved.waiting(), request, command), Clock.monotonic() + save_timeout)
  caller.reply(if outcome is :answered(line) { line } else { Rejection.unsaved.line() })
}

fn revoke(caller: Caller, home: Home, request: Request, badge: Badge) {
  revocation = Unsaved.hear(request, badge, Clock.now())

  // This doesn't go by way of the disk, or its sender might never learn why the badge still works.
  if not values.is_fresh(revocation.request.sent, revocation.heard) and not is_saved(revocation) {
    return caller.reply(wire.clock_line(revocation.heard))
  }

  outcome = save_revocation(revocation, save_timeout)
  caller.reply(if outcome is :answered(line) { line } else { unconfirmed_line(home, revocation) })
}

fn save_revocation(revocation: Revocation, timeout: Duration) -> saver.Outcome {
  outcome = saver.save(:revoke(revocation), Clock.monotonic() + timeout)
  if is_saved(revocation) { Unsaved.forget(revocation.request) }
  outcome
}

fn is_saved(revocation: Revocation) -> Bool {
  saver.saved().earlier_answer(revocation.request) is not none
}

fn unconfirmed_line(home: Home, revocation: Revocation) -> Text {
  var draft = copy saver.saved().value

  // allow(lost-edit): Only the answer is wanted.
  answer = revocation.run(edit draft, home, Clock.now())
  if answer != "OK" { return Rejection.unsaved.line() }
  if is_saved(revocation) { answer } else { revocations.stopped_line }
}

data NotSaved {}

// Each has a change of its own, which is small enough for the reserve when memory is full. It gives
// up at the first that can't be saved.
fn save_revocations() {
  tasks.isolated(() => {
    _ = tasks.map(Unsaved.waiting(), max_tasks: max_retries_at_once, revocation => {
      _ = save_revocation(revocation, retry_timeout)
      if not is_saved(revocation) { fail NotSaved {} }
    })
  }) catch _ {
    Log.line("can't save a REVOKE yet")
  }
}

fn keep_saving_revocations() {
  while tasks.sleep(retry_interval) is :woke { save_revocations() }
}
