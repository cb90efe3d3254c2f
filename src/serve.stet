// Receives datagrams, and answers each in a task of its own.
import net
import tasks
import server/rules
import ./commands
import ./door { Home, Knock }
import ./listings
import ./protocol
import ./rejection { Rejection }
import ./state { database }
import ./values
import ./wire { Request }

data Datagram { peer: net.Peer, bytes: List<u8> }

// Returns when it's canceled, or if the socket fails.
pub fn run(socket: net.Socket, home: Home) {
  tasks.workers<Datagram>(
    limits: tasks.request_limits,
    () => next_datagram(socket),
    datagram => handle(socket, home, datagram) catch e { Log.line("can't answer a request: {e}") },
  )
}

fn next_datagram(socket: net.Socket) -> tasks.Next<Datagram> {
  var bytes = List<u8>()
  match Udp.receive(socket, edit bytes, wire.max_datagram_size) {
    :ok(_, peer) => :ok(Datagram { peer, bytes })
    :refused | :timed_out => :not_yet
    :closed | :canceled | :malformed => :done
  }
}

fn handle(socket: net.Socket, home: Home, datagram: Datagram) {
  // A stranger gets no reply, so the server can't be used to flood someone else.
  verified = wire.open_request(datagram.bytes) else return
  reply = verified.seal_reply(respond(home, verified.request))
  _ = Udp.reply(socket, datagram.peer, reply)  // If this is lost, the sender asks again.
}

fn respond(home: Home, request: Request) -> Text {
  action = protocol.parse(request.command) catch rejection { return rejection.line() }
  if not protocol.may_send(request.sender, action) { return Rejection.forbidden.line() }
  match action {
    :check(badge) => check(home, Knock { request: request.id, badge, sent: request.sent }).line()
    :change(command) => change(home, request, command)
    :list(listing, after) => {
      now = Clock.now()
      if not values.is_fresh(request.sent, now) { return wire.clock_line(now) }
      listings.run(database.state(), home, listing, after, now)
    }
  }
}

fn check(home: Home, knock: Knock) -> door.Answer {
  database.change(rules.no_caller(), (state, tx) => door.check(edit state, home, knock, tx.now))
}

fn change(home: Home, request: Request, command: protocol.Command) -> Text {
  database.change(rules.no_caller(), (state, tx) => {
    commands.run_once(edit state, home, request, command, tx.now)
  })
}
