// A clean stop, and what it does with the REVOKEs that are waiting.
import random
import tasks
import server/scenarios { checkpoint, power_loss, send_sigterm, set_disk_fault, start, wait }
import ./household { Person, with_household }
import ./scene { knock, owner, set_clock, stopped, with_server }

with scenarios

data Stop { code: Int, named: List<Person> }

// Sends SIGTERM, and returns the exit code and who is named on standard error.
fn stop() -> Stop {
  since = checkpoint()
  send_sigterm()
  expect checkpoint().at - since.at < 10_000 and since.exit_codes().size == 1
  Stop {
    code: since.exit_codes()[0],
    named: Person.all.filter(who => since.was_logged(who.called)),
  }
}

test "a clean stop saves a REVOKE if the disk has just recovered" {
  with_household(() => {
    set_clock("01-11T10:00:00")
    set_disk_fault(each(:full, :error))
    expect owner("REVOKE 1001") == stopped
    set_disk_fault(:ok)
    expect stop() == Stop { code: 0, named: [] }

    power_loss()
    start([])
    expect owner("LIST badges").contains("1001 Ann revoked")
    expect knock(1001) == "REFUSE Someone tried Ann's revoked badge."
  })
}

test "if the REVOKE still can't be saved, the server stops with 1, and names its holder" {
  with_household(() => {
    set_clock("01-11T10:00:00")
    set_disk_fault(each(:full, :error, :slow(24h)))
    expect owner("REVOKE 1001") == stopped
    expect stop() == Stop { code: 1, named: [:ann] }
  })
}

test "a stop with an unsaved REVOKE of a number that was never issued exits with 1, and names nobody" {
  with_household(at: "01-11T10:00:00", () => {
    set_disk_fault(each(:full, :error))
    expect owner("REVOKE 2000")
      == "ERR unsaved that may not have been saved, so check and try again"
    since = checkpoint()
    expect stop() == Stop { code: 1, named: [] }
    expect since.was_logged("a REVOKE wasn't saved, so look at LIST badges after the restart")
  })
}

const disks: List<scenarios.DiskFault> = [:ok, :full, :error, :slow(700ms), :slow(3s), :slow(24h)]

// Some REVOKEs are sent twice under different IDs, and some are still under way at the stop.
test "whatever the disk does, a stopped badge stays so after a clean stop, or its holder is named" {
  var rng = random.new(u64(each(0..80)))
  revokes = List.filled_by(4, _ => (100ms * rng.below(80), Person.all[rng.below(3)]))
  (first, last) = (disks[rng.below(disks.size)], disks[rng.below(disks.size)])
  (changes_at, stops_after) = (100ms * rng.below(80), 100ms * rng.below(10))
  with_household(() => {
    set_disk_fault(first, optional: true)
    (outcome, answers) = tasks.all(
      () => {
        wait(changes_at)
        set_disk_fault(last, optional: true)
        wait(stops_after)
        stop()
      },
      () => tasks.map(revokes, ((at, who)) => {
        wait(at)
        (who, owner("REVOKE {who.badge}"))
      }),
    )

    set_disk_fault(:ok)
    power_loss()
    start([])
    badges = owner("LIST badges")
    for who in Person.all {
      told = answers.filter(((each_one, _)) => each_one == who).map(((_, answer)) => answer)
      is_named = outcome.named.has(who)
      if told.has("OK") or told.has(stopped) {
        expect badges.contains("{who.called} revoked") or is_named
      }

      if is_named {
        expect outcome.code == 1 and told.has(stopped) and not told.has("OK")
      }
    }

    if last is :ok and first != :slow(24h) { expect outcome == Stop { code: 0, named: [] } }
  })
}

test "a shutdown is prompt and clean" {
  with_server(() => {
    since = checkpoint()
    send_sigterm()
    expect since.exit_codes() == [0] and checkpoint().at - since.at < 1000
  })
}
