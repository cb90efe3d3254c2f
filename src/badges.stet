// Who holds each badge. A person has at most one that works, so revoking it shuts them out.
import server/store
import ./calendar { WallTime }
import ./rejection { Rejection }
import ./values { Badge, HoldSeconds, Name, usual_hold }

const max_badges = 10_000

// A revoked badge keeps its row, so that its number is never issued again.
pub data Issued {
  holder: Name,
  is_revoked: Bool = false,
  revoked_at: WallTime? = none,  // Older data doesn't say, and then it counts as always revoked.
  hold: HoldSeconds = usual_hold,
}

data BadgeIndexes { working: store.Index<Text> }

BadgeIndexes is store.Indexes<Badge, Issued> {
  fn add_keys(edit self, _badge: Badge, issued: Issued) {
    if not issued.is_revoked { @working.add_unique(issued.holder) }
  }
}

pub type Badges {
  pub readonly issued: store.Table<Badge, Issued, store.InMemory, BadgeIndexes> = store.Table(),
  pub readonly owner_hold: HoldSeconds = usual_hold,  // This stays with him if his number changes.
}

pub Badges is store.Tables

pub fn Badges.new() -> Badges { Badges {} }

// Whether there's a badge, it's this person's, and it works.
pub spec fn Badges.works_for(self, badge: Badge?, name: Name) -> Bool {
  badge is some(number)
    and @issued.row(number) is some(row)
    and row.holder == name
    and not row.is_revoked
}

// Returns none unless there's a badge, and it works.
pub fn Badges.working_holder(self, badge: Badge?) -> Name? {
  issued = try @issued.get(try badge)
  if issued.is_revoked { none } else { issued.holder }
}

// Returns none unless there's a badge, and it wasn't revoked before `end`.
pub fn Badges.holder_until(self, badge: Badge?, end: WallTime) -> Name? {
  issued = try @issued.get(try badge)
  has_lasted = not issued.is_revoked or (issued.revoked_at is some(at) and end <= at)
  if has_lasted { issued.holder } else { none }
}

pub fn Badges.has_working_badge(self, name: Name) -> Bool {
  claim result == any badge: Badge { @works_for(badge, name) }

  @issued.count_by(it => it.working, name) > 0
}

pub fn Badges.check_has_working_badge(self, name: Name) {
  if not @has_working_badge(name) { fail Rejection.no_badge }
}

pub fn Badges.issue(edit self, badge: Badge, holder: Name) {
  if @issued.has(badge) { fail Rejection.taken }
  if @has_working_badge(holder) { fail Rejection.has_badge }
  if @issued.size() >= max_badges { fail Rejection.full }
  @issued.insert(badge, Issued { holder })
}

pub fn Badges.revoke(edit self, badge: Badge, now: WallTime) {
  issued = @issued.get(badge) else fail Rejection.missing
  if issued.is_revoked { return }
  @issued.put(badge, Issued { ..issued, is_revoked: true, revoked_at: now })
}

pub fn Badges.hold_of(self, owner_badge: Badge, badge: Badge) -> HoldSeconds {
  // A number that hasn't been issued has 30 seconds, so that's what a new badge starts with.
  claim if badge != owner_badge and @issued.row(badge) is none { result == 30 }

  if badge == owner_badge { @owner_hold } else { @issued.get(badge)?.hold else usual_hold }
}

// Whether the same people have the same badges, and the same ones are revoked.
pub spec fn Badges.differs_only_in_holds(self, was: Badges) -> Bool {
  every badge: Badge {
    if was.issued.row(badge) is some(before) {
      @issued.row(badge) is some(after) and after == Issued { ..before, hold: after.hold }
    } else {
      @issued.row(badge) is none
    }
  }
}

pub fn Badges.set_hold(edit self, owner_badge: Badge, badge: Badge, hold: HoldSeconds) {
  if badge == owner_badge {
    @owner_hold = hold
    return
  }

  issued = @issued.get(badge) else fail Rejection.missing
  if issued.is_revoked { fail Rejection.missing }
  @issued.put(badge, Issued { ..issued, hold })
}
