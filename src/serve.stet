// Receives datagrams, and answers each in a task of its own.
import io
import net
import tasks
import server/saved_state
import ./allowance { Allowance }
import ./door { Home }
import ./knocks { Knock, Knocks }
import ./listings
import ./protocol
import ./rejection { Rejection }
import ./revocations { Revocation }
import ./revoker { Revocations, Unsaved }
import ./saver
import ./state { State }
import ./values
import ./wire { Request }

shared port Keypad = Knocks { hear }
shared port Pace = Allowance { spend }

data Datagram { peer: net.Peer, bytes: List<u8> }

// Someone who is waiting for a reply.
type Caller { socket: read net.Socket, peer: net.Peer, verified: wire.Verified }

// Stops when it's canceled, or if the socket fails. Returns the server's exit code.
pub fn run(socket: net.Socket, home: Home) -> u8 {
  // A call on the disk or the store can block its core, and then nobody would be answered.
  claim never uses files
  claim never uses saved_state.Store

  with Keypad = Knocks.new(), Pace = Allowance.new(Clock.monotonic()), Unsaved = Revocations.new() {
    tasks.cancel_when(() => answer_requests(socket, home), revoker.keep_retrying)
    are_all_saved = revoker.finish()
    if not tasks.is_canceled() { return io.report(1, "the socket failed") }
    if are_all_saved { return 0 }
    io.report(1, "a REVOKE wasn't saved, so look at LIST badges after the restart")
  }
}

fn answer_requests(socket: net.Socket, home: Home) {
  tasks.workers<Datagram>(
    limits: tasks.request_limits,
    () => next_datagram(socket),
    // A shutdown lets the requests that have begun finish. None waits for over `saver.max_wait`.
    datagram => tasks.uncanceled(forever, () => handle(socket, home, datagram)),
  )
}

fn next_datagram(socket: net.Socket) -> tasks.Next<Datagram> {
  var bytes = List<u8>()
  match Udp.receive(socket, edit bytes, wire.max_datagram_size) {
    :ok(_, peer) => :ok(Datagram { peer, bytes })
    :refused | :timed_out => :not_yet
    :closed | :canceled | :malformed => :done
  }
}

fn handle(socket: net.Socket, home: Home, datagram: Datagram) {
  opened = wire.open_request(datagram.bytes) catch e {
    return Log.line("can't check a signature: {e}")
  }

  // A stranger gets no reply, so the server can't be used to flood someone else.
  verified = opened else return

  // This is dropped as if it were lost, so a client that's merely fast sends it again.
  if not Pace.spend(verified.request.sender, Clock.monotonic()) { return }
  respond(Caller { socket, peer: datagram.peer, verified }, home)
}

fn Caller.reply(self, answer: Str) {
  datagram = @verified.seal_reply(answer) catch _ { return Log.line("can't sign a reply") }
  _ = Udp.reply(@socket, @peer, datagram)  // If this is lost, the sender asks again.
}

fn respond(caller: Caller, home: Home) {
  // No command is run unless its sender may send it.
  claim before change(_, _, command) {
    protocol.may_send(caller.verified.request.sender, :change(command))
  }

  claim before revoker.revoke(_, _, _) { caller.verified.request.sender is :owner }

  // Nor is a listing made, and only the keypad can ask for the door to open.
  claim before listings.run(_, _, listing, after, _) {
    protocol.may_send(caller.verified.request.sender, :list(listing, after))
  }

  claim before check(_, _, _) { caller.verified.request.sender is :keypad }

  request = caller.verified.request
  action = protocol.parse(request.command) catch rejection { return caller.reply(rejection.line()) }
  if not protocol.may_send(request.sender, action) {
    return caller.reply(Rejection.forbidden.line())
  }

  match action {
    :check(badge) => {
      hold = saver.saved().badges.hold_of(home.owner_badge, badge)
      check(caller, home, Keypad.hear(request.id, badge, hold, request.sent, Clock.now()))
    }
    :change(:revoke(badge)) => caller.reply(revoker.revoke(home, request, badge))
    :change(command) => change(caller, request, command)
    :list(listing, after) => {
      now = Clock.now()
      if not values.is_fresh(request.sent, now) { return caller.reply(wire.clock_line(now)) }
      caller.reply(listings.run(saver.saved(), home, listing, after, now))
    }
  }
}

// A bad disk mustn't leave the owner outside or without care. So if the visit can't be saved soon,
// the door goes by what's saved already, and his REVOKEs. The visit may still reach the disk after
// that, so it's only written if it agrees. If it doesn't, it waits for the changes ahead of it, and
// starts again.
fn check(caller: Caller, home: Home, knock: Knock) {
  deadline = Clock.monotonic() + saver.max_wait
  var now = saver.saved().absences.catch_up(knock.heard)
  loop {
    waiting = Unsaved.waiting()
    expected = dry_run(saver.saved(), home, waiting, knock, now)
    match saver.save_check(waiting, knock, expected, deadline) {
      :stands => return caller.reply(final_line(home, knock, expected, now))
      :start_again(at) => now = at
    }
  }
}

// While a check waited for the disk, its badge may have been revoked, or another copy been saved.
fn final_line(home: Home, knock: Knock, decided: door.Answer, now: Moment) -> Text {
  saved = saver.saved()
  latest = dry_run(saved, home, Unsaved.waiting(), knock, now)
  answer = if latest is :refuse(:revoked(_)) { latest } else { decided }
  answer.line(is_saved: saved.earlier_visit(knock.request, knock.badge) is not none)
}

// Decides from what's saved and the REVOKEs that are waiting, and records nothing.
fn dry_run(
  saved: State,
  home: Home,
  waiting: [Revocation],
  knock: Knock,
  now: Moment,
) -> door.Answer {
  var draft = copy saved

  // allow(lost-edit): Only the answer is wanted.
  revocations.check_after_revokes(edit draft, home, waiting, knock, now)
}

fn change(caller: Caller, request: Request, command: protocol.Command) {
  caller.reply(
    saver.save_command(Unsaved.waiting(), request, command) else Rejection.unsaved.line()
  )
}
