// Periods in which a badge holder may come in, whatever the shifts are.
import server/store
import ./rejection { Rejection }
import ./values { Id, Name }

const max_invitations = 1_000

pub data Invitation { guest: Name, from: Moment, until: Moment }

pub type Invitations {
  pub readonly given: store.Table<Id, Invitation> = store.Table(),
  pub readonly last_id: Id = 0,
}

pub Invitations is store.Tables

pub fn Invitations.new() -> Invitations { Invitations {} }

pub fn Invitations.admit(self, name: Name, now: Moment) -> Bool {
  claim result == any id: Id {
    @given.row(id) is some(each) and each.guest == name and each.from <= now < each.until
  }

  @given.all().values().any(each => each.guest == name and each.from <= now < each.until)
}

pub fn Invitations.add(edit self, take invitation: Invitation, now: Moment) -> Id {
  claim if succeeds { @given.row(@last_id) == old invitation } else { identical(self, old self) }

  if invitation.until <= invitation.from or invitation.until <= now { fail Rejection.period }
  ended = @given.all().to_list().filter(((_, each)) => each.until <= now)
  if @given.size() - ended.size >= max_invitations { fail Rejection.full }
  for (id, _) in ended { @given.remove(id) }
  @last_id += 1
  @given.insert(@last_id, invitation)
  @last_id
}

pub fn Invitations.withdraw(edit self, id: Id) {
  if not @given.has(id) { fail Rejection.missing }
  @given.remove(id)
}
