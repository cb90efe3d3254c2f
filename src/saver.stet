// Makes every change to the store. Some of the store's calls on the disk block their whole core, as
// when it rewrites its files. So this has a core of its own, and the door's core only hands it
// changes and reads what it has saved.
import tasks
import server/rules
import server/saved_state
import server/store
import ./door { Home }
import ./knocks { Knock }
import ./protocol { Command }
import ./revocations { Revocation }
import ./state { State, database }
import ./wire { Request }

// No request waits longer than this for the disk.
pub const max_wait = 2s

// `waiting` is the REVOKEs to run first. A REVOKE needs none, as their order makes no difference.
type Change =
  | check(waiting: List<Revocation>, knock: Knock, expected: door.Answer)
  | command(waiting: List<Revocation>, request: Request, command: Command)
  | revoke(Revocation)

// Whether the answer that a check was expected to get can be sent.
pub type CheckOutcome =
  | stands                   // It can, whether or not its visit was saved in time.
  | start_again(at: Moment)  // By that time it would have had another, so nothing was written.

// What the store's core hands back. Each `save_` function unwraps its own kind.
type Report =
  | checked(CheckOutcome)
  | answered(Text)
  | unsaved  // If it was being written, it may still reach the disk.

data Job { number: Int, change: Frozen<Change>, deadline: MonotonicTime }

// All that the two cores share. Jobs are numbered from 1, and taken in that order.
pub type Jobs {
  saved: Frozen<State>,
  added: Int = 0,
  taken: Int = 0,
  queued: Map<Int, Job> = Map(),
  reports: Map<Int, Report?> = Map(),  // for each job that a task is still waiting for
  is_closed: Bool = false,
}

pub locked port Handoff = Jobs {
  latest,
  publish,
  add,
  has_news,
  next,
  finish,
  report,
  withdraw,
  close,
}

const news = tasks.Notify.new()
const finished = tasks.Notify.new()

// However a task ends, it leaves nothing to pile up behind a disk that has hung.
unique type Ticket { number: Int } cleanup Handoff.withdraw(number)

pub fn Jobs.new(saved: Frozen<State>) -> Jobs { Jobs { saved } }

fn Jobs.latest(self) -> Frozen<State> { @saved }

fn Jobs.publish(edit self, saved: Frozen<State>) { @saved = saved }

fn Jobs.add(edit self, change: Frozen<Change>, deadline: MonotonicTime) -> Ticket {
  @added += 1
  @queued[@added] = Job { number: @added, change, deadline }
  @reports[@added] = none
  news.wake_all()
  Ticket { number: @added }
}

fn Jobs.has_news(self) -> Bool { @is_closed or not @queued.is_empty() }

fn Jobs.next(edit self) -> tasks.Next<Job> {
  while @taken < @added {
    @taken += 1
    if @queued.swap_remove(@taken) is some(job) { return :ok(job) }
  }

  if @is_closed { :done } else { :not_yet }
}

fn Jobs.finish(edit self, number: Int, report: Report) {
  if @reports.has(number) { @reports[number] = report }
  finished.derive(number).wake_all()
}

fn Jobs.report(self, number: Int) -> Report? { try @reports.get(number) }

fn Jobs.withdraw(edit self, number: Int) {
  @queued.swap_remove(number)
  @reports.swap_remove(number)
}

fn Jobs.close(edit self) {
  @is_closed = true
  news.wake_all()
}

// ## The door's core

// Returns the State that's on the disk. It has any change that has been reported as saved.
pub fn saved() -> Frozen<State> { Handoff.latest() }

// Saves the visit, but only if it gets the answer that's expected.
pub fn save_check(
  take waiting: List<Revocation>,
  knock: Knock,
  expected: door.Answer,
  deadline: MonotonicTime,
) -> CheckOutcome {
  :checked(outcome) = save(:check(waiting, knock, expected), deadline) else return :stands
  outcome
}

// Returns the command's answer, or none if it wasn't saved in time.
pub fn save_command(take waiting: List<Revocation>, request: Request, command: Command) -> Text? {
  answer_to(:command(waiting, request, command), max_wait)
}

// Returns the REVOKE's answer, or none if it wasn't saved in time.
pub fn save_revocation(revocation: Revocation, timeout: Duration) -> Text? {
  answer_to(:revoke(revocation), timeout)
}

fn answer_to(take change: Change, timeout: Duration) -> Text? {
  :answered(line) = save(change, Clock.monotonic() + timeout) else return none
  line
}

// Returns by the deadline, whatever the disk does. Changes are made in the order of these calls.
fn save(take change: Change, deadline: MonotonicTime) -> Report {
  ticket = Handoff.add(Frozen.of(change), deadline)
  _ = finished.derive(ticket.number)
    .wait_until(deadline - Clock.monotonic(), () => Handoff.report(ticket.number) is not none)
  if Handoff.report(ticket.number) is some(report) { return report }
  if not tasks.is_canceled() {
    Log.line("the disk is slow, so a request wasn't saved in time")
  }

  :unsaved
}

pub fn close() { Handoff.close() }

// ## The store's core

// Returns after `close`, or when it's canceled.
pub fn run(home: Home) {
  tasks.cancel_when(
    () => tasks.workers<Job>(
      limits: tasks.request_limits,
      () => if news.wait_until(forever, () => Handoff.has_news()) { Handoff.next() } else { :done },
      job => carry_out(home, job),
    ),
    publish_every_sync,
  )
}

// The store finishes saving a change by itself if its task is stopped, as when memory is short.
fn publish_every_sync() {
  while store.on_sync.wait() is :woke { Handoff.publish(database.state()) }
}

// A change that's past its deadline isn't written, but one that's being written goes on.
fn carry_out(home: Home, job: Job) {
  report = tasks.limit_waits(job.deadline - Clock.monotonic(), () => {
    database.change(rules.no_caller(), (state, tx) => apply(edit state, edit tx, home, job.change))
  }) catch e {
    Log.line("can't save a request: {e}")
    Report.unsaved
  }

  Handoff.publish(database.state())
  Handoff.finish(job.number, report)
}

fn apply(edit state: State, edit tx: saved_state.Tx, home: Home, change: Change) -> Report {
  match change {
    :check(waiting, knock, expected) => {
      if revocations.check_after_revokes(edit state, home, waiting, knock, tx.now) == expected {
        return :checked(:stands)
      }

      tx.rollback()
      :checked(:start_again(tx.now))
    }
    :command(waiting, request, command) => {
      if asks_for_reserve(command) { tx.allow_when_full() }
      :answered(revocations.run_after_revokes(edit state, home, waiting, request, command, tx.now))
    }
    :revoke(revocation) => {
      if asks_for_reserve(:revoke(revocation.badge)) { tx.allow_when_full() }
      :answered(revocation.run(edit state, home, tx.now))
    }
  }
}

// When memory is full, the store refuses a change that adds data, unless it asks for the reserve.
fn asks_for_reserve(command: Command) -> Bool {
  match command {
    // These shut someone out or undo that, so the record that they leave mustn't hold them up.
    :revoke(_) | :drop_shift(_) | :set_backups(_, _) => true
    :cancel(_) | :restore(_) | :go_away(_, _) | :come_back(_) => true

    // This has to work then too, but needn't ask. It removes a row and keeps no record of it, and
    // the store lets a removal use the reserve unasked. test/full_memory.py checks that.
    :uninvite(_) => false

    :issue(_, _) | :set_hold(_, _) | :add_shift(_) | :set_hours(_, _) | :invite(_, _, _) => false
    :propose(_) | :approve(_) | :decline(_) => false
  }
}
