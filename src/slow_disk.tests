// However slow or stuck the disk is, checks and REVOKEs are answered in time. In a scene, a sync
// that blocks one core blocks them all, so the store's rewrites are left to test/ and slow/.
import server/scenarios { checkpoint, set_disk_fault, start, wait }
import ./household { with_household }
import ./scene { knock, owner, set_clock, stopped, warning }

with scenarios

// Restarts the server at 10:00 and has it save a visit. Its disk goes bad 5 seconds later.
fn with_bad_disk(fault: scenarios.DiskFault, steps: fn()) {
  with_household(() => {
    set_clock("01-11T10:00:00")
    start([])
    expect knock(4711) == "ADMIT Welcome home."
    wait(5s)
    set_disk_fault(fault)
    steps()
  })
}

fn in_time(ask: fn() -> Text) -> Text {
  since = checkpoint()
  answer = ask()
  expect checkpoint().at - since.at < 3_000
  answer
}

test "a REVOKE at 74 seconds stops its badge, with 3-second syncs" {
  with_bad_disk(:slow(3s), () => {
    wait(69s)
    expect in_time(() => owner("REVOKE 1001")) == stopped
    expect in_time(() => knock(1001)).starts_with("REFUSE Someone tried Ann's revoked badge.")
  })
}

test "the owner gets in for as long as every sync hangs" {
  with_bad_disk(:slow(24h), () => {
    for pause in [5s, 50s, 36s, 9h] {
      wait(pause)
      expect in_time(() => knock(4711)) == "ADMIT Welcome home.{warning}"
    }
  })
}
