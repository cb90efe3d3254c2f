// Receives datagrams, and answers each in a task of its own.
import net
import tasks
import server/rules
import server/saved_state
import ./allowance { Allowance }
import ./commands
import ./door { Home }
import ./knocks { Knock, Knocks }
import ./listings
import ./protocol
import ./rejection { Rejection }
import ./state { State, database }
import ./values
import ./wire { Request }

const save_timeout = 2s

shared port Keypad = Knocks { hear }
shared port Pace = Allowance { spend }

data Datagram { peer: net.Peer, bytes: List<u8> }

// Someone who is waiting for a reply.
type Caller { socket: read net.Socket, peer: net.Peer, verified: wire.Verified }

// Returns when it's canceled, or if the socket fails.
pub fn run(socket: net.Socket, home: Home) {
  with Keypad = Knocks.new(), Pace = Allowance.new(Clock.monotonic()) {
    tasks.workers<Datagram>(
      limits: tasks.request_limits,
      () => next_datagram(socket),
      // A shutdown lets the requests that have begun finish.
      datagram => tasks.uncanceled(save_timeout * 2, () => handle(socket, home, datagram)),
    )
  }
}

fn next_datagram(socket: net.Socket) -> tasks.Next<Datagram> {
  var bytes = List<u8>()
  match Udp.receive(socket, edit bytes, wire.max_datagram_size) {
    :ok(_, peer) => :ok(Datagram { peer, bytes })
    :refused | :timed_out => :not_yet
    :closed | :canceled | :malformed => :done
  }
}

fn handle(socket: net.Socket, home: Home, datagram: Datagram) {
  opened = wire.open_request(datagram.bytes) catch e {
    return Log.line("can't check a signature: {e}")
  }

  // A stranger gets no reply, so the server can't be used to flood someone else.
  verified = opened else return

  // This is dropped as if it were lost, so a client that's merely fast sends it again.
  if not Pace.spend(verified.request.sender, Clock.monotonic()) { return }
  respond(Caller { socket, peer: datagram.peer, verified }, home)
}

fn Caller.reply(self, answer: Str) {
  datagram = @verified.seal_reply(answer) catch _ { return Log.line("can't sign a reply") }
  _ = Udp.reply(@socket, @peer, datagram)  // If this is lost, the sender asks again.
}

fn respond(caller: Caller, home: Home) {
  // No command is run unless its sender may send it.
  claim before change(_, _, _, command) {
    protocol.may_send(caller.verified.request.sender, :change(command))
  }

  // Nor is a listing made, and only the keypad can ask for the door to open.
  claim before listings.run(_, _, listing, after, _) {
    protocol.may_send(caller.verified.request.sender, :list(listing, after))
  }

  claim before check(_, _, _) { caller.verified.request.sender is :keypad }

  request = caller.verified.request
  action = protocol.parse(request.command) catch rejection { return caller.reply(rejection.line()) }
  if not protocol.may_send(request.sender, action) {
    return caller.reply(Rejection.forbidden.line())
  }

  match action {
    :check(badge) => check(caller, home, Keypad.hear(request.id, badge, request.sent, Clock.now()))
    :change(command) => change(caller, home, request, command)
    :list(listing, after) => {
      now = Clock.now()
      if not values.is_fresh(request.sent, now) { return caller.reply(wire.clock_line(now)) }
      caller.reply(listings.run(database.state(), home, listing, after, now))
    }
  }
}

// A bad disk mustn't leave the owner outside or without care. So if the visit can't be saved soon,
// the door goes by what's saved already. The visit may still reach the disk after that, so it's
// only written if it agrees. If it doesn't, it waits for the changes ahead of it, and starts again.
fn check(caller: Caller, home: Home, knock: Knock) {
  deadline = Clock.monotonic() + save_timeout
  var now = knock.heard
  loop {
    expected = dry_run(home, knock, now)
    again_at = save_and_reply(
      caller,
      deadline,
      (state, tx) => {
        if door.check(edit state, home, knock, tx.now) == expected {
          return :reply(expected.line(is_saved: true))
        }

        tx.rollback()
        :start_again(tx.now)
      },
      if_unsaved: () => {
        // A REVOKE that was ahead of it may have been confirmed while it waited.
        latest = dry_run(home, knock, now)
        answer = if latest is :refuse(:revoked(_)) { latest } else { expected }

        // An earlier copy may have saved the visit.
        answer.line(
          is_saved: database.state().earlier_visit(knock.request, knock.badge) is not none
        )
      },
    )
    now = again_at else return
  }
}

// Decides from what's saved, and records nothing.
fn dry_run(home: Home, knock: Knock, now: Moment) -> door.Answer {
  var draft = copy database.state().value

  // allow(lost-edit): Only the answer is wanted.
  door.check(edit draft, home, knock, now)
}

fn change(caller: Caller, home: Home, request: Request, command: protocol.Command) {
  _ = save_and_reply(
    caller,
    Clock.monotonic() + save_timeout,
    (state, tx) => {
      // These can shut someone out, so the record that they leave mustn't hold them up.
      if command is :revoke(_) | :drop_shift(_) | :set_backups(_, _) { tx.allow_when_full() }
      :reply(commands.run_once(edit state, home, request, command, tx.now))
    },
    if_unsaved: () => Rejection.unsaved.line(),
  )
}

type Outcome = reply(Text) | start_again(at: Moment)

// Replies once the change is on disk, unless it has to start again, and then returns its time. A
// change that's being written can't be interrupted, so it takes a second task to reply when the
// disk is stuck.
fn save_and_reply(
  caller: Caller,
  deadline: MonotonicTime,
  make_edit: saved_state.Edit<State, Outcome>,
  if_unsaved: concurrent fn() -> Text,
) -> Moment? {
  tasks.cancel_when(
    () => {
      outcome = database.change(rules.no_caller(), make_edit) catch e {
        Log.line("can't save a request: {e}")
        Outcome.reply(if_unsaved())
      }

      if tasks.is_canceled() { return none }
      match outcome {
        :reply(answer) => caller.reply(answer)
        :start_again(at) => return some(at)
      }

      none
    },
    () => {
      if tasks.sleep(deadline - Clock.monotonic()) is :woke {
        Log.line("the disk is slow, so a request is answered before it's saved")
        caller.reply(if_unsaved())
      }
    },
  )
}
