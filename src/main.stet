// Tells a home keypad whether to admit a visitor. README.md has the protocol.
import cli
import cores
import net
import serving
import settings
import system
import tasks
import tzdata
import server/saved_state
import ./client
import ./commands
import ./door { Home }
import ./listings
import ./saver
import ./schedule
import ./serve
import ./swaps
import ./state { database }
import ./timesheet
import ./values
import ./wire

// A duty changes hands only when a swap is approved.
claim never uses schedule.Schedule.hand_over except [swaps.Swaps.approve]

// No command gets round the check for a repeat.
claim never uses commands.run except [commands.run_once]

// The record of the past is only ever listed.
claim never uses timesheet.entry except [listings.run]

type Mode =
  | serve(ServeOptions)                     // run the server
  | send(command: List<Text>, SendOptions)  // send it one command

Mode is cli.Cli

data SendOptions {
  to: settings.Peer,             // the server
  sender: wire.Sender = :owner,  // whose key to sign with
}

SendOptions is cli.Cli { sender as "--as" }

data ServeOptions is cli.Cli {
  listen: net.Address,  // where to receive datagrams
  zone: Text,           // the home's time zone, such as Europe/London
  data: cli.File?,      // the folder to save in (data by default)
}

fn read_home(zone_name: Str) -> Home {
  owner_badge = settings.parsed("OWNER_BADGE", values.parse_badge, "a badge number")
    else fail settings.invalid("OWNER_BADGE", "isn't set")
  zone = tzdata.load(zone_name) else fail settings.invalid("--zone", "isn't a time zone's name")
  Home { owner_badge, zone }
}

fn listen(address: net.Address, home: Home) -> u8 {
  _serving = serving.begin()
  socket = net.listen_udp(address.host, address.port)
  Console.line("listening on {address}")
  tasks.cancel_when(() => serve.run(socket, home), () => { _ = Signal.wait_for_term() })
}

fn run_door(address: net.Address, home: Home) {
  code = listen(address, home)

  // Closing the store would wait for the disk, and what's saved is safe without that.
  if code != 0 { tasks.quit(code) }
  saver.close()
}

// The door and the store each have a core, so that the door never waits for the disk.
type Core = door | store

fn run_server(address: net.Address, home: Home) {
  with saver.Handoff = saver.Jobs.new(database.state()) {
    cores.each(Core.all.size, i => match Core.all[i] {
      :door => run_door(address, home)
      :store => database.upkeep().run(() => saver.run(home))
    })
  }
}

// The exit code is 2 for a bad setting, 3 if the data is in use, 4 if it's damaged, and 1 for any
// other failure.
fn main() -> u8 {
  match cli.read<Mode>("doorcheck") {
    :send(command, options) => client.run(options.to, options.sender, command.join(" "))
    :serve(options) => {
      system.private_file_modes()  // The data has badge numbers in it.
      home = read_home(options.zone)
      wire.check_keys()
      data: Path = options.data?.path() else "data"
      with saved_state.Store = database.open_in(data) {
        // Otherwise a badge that was revoked would work again, and could never be stopped.
        if database.state().badges.issued.has(home.owner_badge) {
          fail settings.invalid("OWNER_BADGE", "was issued to someone else")
        }

        run_server(options.listen, home)
        0
      }
    }
  }
}
