// Sees each REVOKE through to the disk. It keeps those that aren't saved yet, tries them again, and
// reports any that are left when the server stops. revocations.stet has what they do meanwhile.
import tasks
import ./door { Home }
import ./rejection { Rejection }
import ./revocations { Revocation }
import ./saver
import ./values { Badge, RequestId }
import ./wire { Request }

const retry_interval = 5s
const retry_timeout = 7s  // With `saver.max_wait`, this lets a stop on a hung disk end within 10s.
const max_retries_at_once = 20  // These share a sync.

pub shared port Unsaved = Revocations { hear, waiting, forget }

pub type Revocations { unsaved: Map<(RequestId, Text), Revocation> = Map() }

pub fn Revocations.new() -> Revocations { Revocations {} }

// Remembers a REVOKE unless it's stale. If it's a repeat of one that's waiting, returns that one.
fn Revocations.hear(edit self, request: Request, badge: Badge, now: Moment) -> Revocation {
  if @unsaved.get((request.id, request.command)) is some(first) { return first }
  revocation = Revocation { request, badge, heard: now }
  if values.is_fresh(request.sent, now) { @unsaved[(request.id, request.command)] = revocation }
  revocation
}

fn Revocations.waiting(self) -> List<Revocation> { @unsaved.values() }

fn Revocations.forget(edit self, request: Request) {
  @unsaved.swap_remove((request.id, request.command))
}

// Stops the badge at once, tries to save that, and returns the answer.
pub fn revoke(home: Home, request: Request, badge: Badge) -> Text {
  revocation = Unsaved.hear(request, badge, Clock.now())

  // This doesn't go by way of the disk, or its sender might never learn why the badge still works.
  if not values.is_fresh(revocation.request.sent, revocation.heard) and not is_saved(revocation) {
    return wire.clock_line(revocation.heard)
  }

  save(revocation, saver.max_wait) else unconfirmed_line(home, revocation)
}

fn save(revocation: Revocation, timeout: Duration) -> Text? {
  answer = saver.save_revocation(revocation, timeout)
  if is_saved(revocation) { Unsaved.forget(revocation.request) }
  answer
}

fn is_saved(revocation: Revocation) -> Bool {
  saver.saved().earlier_answer(revocation.request) is not none
}

fn unconfirmed_line(home: Home, revocation: Revocation) -> Text {
  var draft = copy saver.saved().value

  // allow(lost-edit): Only the answer is wanted.
  answer = revocation.run(edit draft, home, Clock.now())
  if answer != "OK" { return Rejection.unsaved.line() }
  if is_saved(revocation) { answer } else { Rejection.stopped.line() }
}

// Returns when it's canceled.
pub fn keep_retrying() {
  while tasks.sleep(retry_interval) is :woke { retry_all() }
}

// Makes a last try as the server stops, and logs whose badges may work again. Returns whether every
// REVOKE was saved.
pub fn finish() -> Bool {
  tasks.uncanceled(forever, retry_all)
  unsaved = Unsaved.waiting().filter(revocation => not is_saved(revocation))
  for holder in revocations.holders_stopped_by(unsaved, saver.saved().badges) {
    Log.line("the badge of {holder} may work again")
  }

  unsaved.is_empty()
}

data NotSaved {}

// Each has a change of its own, which is small enough for the reserve when memory is full. It gives
// up at the first that can't be saved.
fn retry_all() {
  tasks.isolated(() => {
    _ = tasks.map(Unsaved.waiting(), max_tasks: max_retries_at_once, revocation => {
      _ = save(revocation, retry_timeout)
      if not is_saved(revocation) { fail NotSaved {} }
    })
  }) catch _ {
    Log.line("can't save a REVOKE yet")
  }
}
