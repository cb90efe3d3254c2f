// What a REVOKE does while revoker.stet is waiting to save it. Checks and commands run the waiting
// ones first, so each has the effect that a good disk would have given it. That includes those that
// are turned down, since a badge may be on its way to the disk, or be issued later.
import ./badges { Badges }
import ./commands
import ./door { Home }
import ./knocks { Knock }
import ./protocol { Command }
import ./state { State }
import ./values { Badge, Name }
import ./wire { Request }

pub data Revocation { request: Request, badge: Badge, heard: Moment }

// Whether it came in time, and names a badge that was issued and isn't the owner's.
spec fn Revocation.is_valid(self, state: State, home: Home) -> Bool {
  @heard - 10s <= @request.sent <= @heard + 10s
    and @badge != home.owner_badge
    and state.badges.issued.row(@badge) is not none
}

spec fn Revocation.is_due(self, state: State, home: Home) -> Bool {
  @is_valid(state, home) and not state.has_answered(@request)
}

spec fn Revocation.is_done(self, state: State) -> Bool {
  state.badges.issued.row(@badge)?.is_revoked == true
}

// Whether it has at most gained some revocations and their receipts, as the store's rules allow.
spec fn has_only_revoked(state: State, was: State, now: Moment) -> Bool {
  state.differs_only_in(was, [:badges, :receipts])
    and state.has_fresh_receipts_of(was, now)
    and state.badges.owner_hold == was.badges.owner_hold
    and every badge: Badge {
      (before, after) = (was.badges.issued.row(badge), state.badges.issued.row(badge))
      identical(after, before)
        or (before?.is_revoked == false
          and after?.is_revoked == true
          and after?.hold == before?.hold)
    }
}

// This holds of any that the server has parsed, since a badge is read from its command.
spec fn same_commands_name_same_badges(waiting: [Revocation]) -> Bool {
  every one in waiting {
    every other in waiting {
      if one.request.command == other.request.command { one.badge == other.badge }
    }
  }
}

// It's dated `now` and not when it was heard, or it could change the row of a shift that's over.
pub fn Revocation.run(self, edit state: State, home: Home, now: Moment) -> Text {
  claim has_only_revoked(state, old state, now)
  claim if @is_due(old state, home) { result == "OK" and @is_done(state) }
  claim every badge: Badge {
    state.badges.issued.row(badge) == old state.badges.issued.row(badge)
      or (badge == @badge and @is_due(old state, home) and @is_done(state))
  }

  commands.run_once(edit state, home, @request, :revoke(@badge), @heard, now)
}

// Returns those whose badges would work again if these were forgotten.
pub fn holders_stopped_by(unsaved: [Revocation], saved: Badges) -> Set<Name> {
  claim every name: Name {
    result.has(name) == any each in unsaved { saved.works_for(each.badge, name) }
  }

  Set.of(unsaved.filter_map(revocation => saved.working_holder(revocation.badge)))
}

// One that the state already has an answer for isn't run again.
fn run_all(edit state: State, home: Home, waiting: [Revocation], now: Moment) {
  claim has_only_revoked(state, old state, now)
  claim every each in waiting {
    if same_commands_name_same_badges(waiting) and each.is_due(old state, home) {
      each.is_done(state)
    }
  }

  // One that's stale, of the owner's badge or of a number that wasn't issued stops nothing.
  claim every badge: Badge {
    state.badges.issued.row(badge) == old state.badges.issued.row(badge) or any each in waiting {
      each.badge == badge and each.is_valid(old state, home) and each.is_done(state)
    }
  }

  for done, revocation in waiting {
    invariant has_only_revoked(state, old state, now)
    invariant every i in 0..waiting.size {
      if same_commands_name_same_badges(waiting) and waiting[i].is_due(old state, home) {
        waiting[i].is_done(state) or (i >= done and waiting[i].is_due(state, home))
      }
    }

    _ = revocation.run(edit state, home, now)
  }
}

pub fn check_after_revokes(
  edit state: State,
  home: Home,
  waiting: [Revocation],
  knock: Knock,
  now: Moment,
) -> door.Answer {
  // A badge whose REVOKE is waiting doesn't get in, even with an old request.
  claim every each in waiting {
    if same_commands_name_same_badges(waiting)
        and each.badge == knock.badge
        and each.is_due(old state, home) {
      result is not :admit(_, _)
    }
  }

  // Whatever is waiting, the owner isn't refused.
  claim if knock.badge == home.owner_badge { result is not :refuse(_) }

  run_all(edit state, home, waiting, now)
  door.check(edit state, home, knock, now)
}

pub fn run_after_revokes(
  edit state: State,
  home: Home,
  waiting: [Revocation],
  request: Request,
  command: Command,
  now: Moment,
) -> Text {
  // A repeat or a stale request has to write nothing, or a full disk would change its answer.
  is_new = state.earlier_answer(request) is none and values.is_fresh(request.sent, now)
  if is_new { run_all(edit state, home, waiting, now) }
  commands.run_once(edit state, home, request, command, heard: now, now)
}
