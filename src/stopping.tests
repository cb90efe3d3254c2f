// What a clean stop does with the REVOKEs that are waiting.
import server/scenarios { checkpoint, power_loss, send_sigterm, set_disk_fault, start }
import ./household { Person, set_clock, with_household }
import ./scene { knock, owner }

with scenarios

const stopped = "ERR unsaved that badge is stopped, but a restart may forget it"

data Stop { code: Int, named: List<Person> }

// Sends SIGTERM, and returns the exit code and who is named on standard error.
fn stop() -> Stop {
  since = checkpoint()
  send_sigterm()
  expect checkpoint().at - since.at < 10_000 and since.exit_codes().size == 1
  Stop {
    code: since.exit_codes()[0],
    named: Person.all.filter(who => since.was_logged(who.called)),
  }
}

test "a clean stop saves a REVOKE if the disk has just recovered" {
  with_household(() => {
    set_clock("11T10:00:00")
    set_disk_fault(each(:full, :error))
    expect owner("REVOKE 1001") == stopped
    set_disk_fault(:ok)
    expect stop() == Stop { code: 0, named: [] }

    power_loss()
    start([])
    expect owner("LIST badges").contains("1001 Ann revoked")
    expect knock(1001) == "REFUSE Someone tried Ann's revoked badge."
  })
}

test "if the REVOKE still can't be saved, the server stops with 1, and names its holder" {
  with_household(() => {
    set_clock("11T10:00:00")
    set_disk_fault(each(:full, :error, :slow(24h)))
    expect owner("REVOKE 1001") == stopped
    expect stop() == Stop { code: 1, named: [:ann] }
  })
}
