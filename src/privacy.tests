// What the staff and the keypad mustn't learn.
import server/scenarios { wait }
import ./rejection { Rejection }
import ./scene { expect_answers, knock, order, owner, request, send, with_server }

with scenarios

test "only the owner can see badge numbers and visits, and only with a fresh request" {
  with_server(() => {
    expect owner("BADGE 11 Ann") == "OK"
    for what in ["badges", "visits", "invitations", "2027-03-01"] {
      expect send(request("staff", "LIST {what}")).starts_with("ERR forbidden")
    }

    expect send(request("keypad", "LIST shifts")).starts_with("ERR forbidden")
    expect send(request("staff", "LIST shifts")) == "OK"

    listing = request("owner", "LIST badges")
    expect send(listing) == "OK\n11 Ann working"
    wait(11s)
    expect send(listing).starts_with("CLOCK")
  })
}

test "the staff get the same replies whatever the badge numbers, guests, visits and absences are" {
  with_server(() => {
    first = each(11, 70_011)
    order([
      "BADGE {first} Ann",
      "BADGE {first + 1} Bo",
      "BADGE {first + 2} Cy",
      "REVOKE {first + 2}",
    ])
    expect_answers("owner", [
      ("SHIFT Ann mon 08:00 16:00", "OK 1"),
      ("SHIFT Bo tue 08:00 16:00", "OK 2"),
      ("BACKUPS 1 15 Bo", "OK"),
    ])
    if each(false, true) {
      expect owner("INVITE Bo 2027-03-01T08:00 2027-03-01T16:00") == "OK 1"
      for badge in [4711, first + 1, first] { expect knock(badge).starts_with("ADMIT") }
    }

    if each(false, true) {
      expect_answers("owner", [
        ("AWAY 2027-03-01T08:00 2027-03-09T00:00", "OK 1"),
        ("AWAY 2027-03-01T08:00 2027-03-02T00:00", "OK 2"),
        ("BACK 2", "OK"),
      ])
    }

    (forbidden, no_badge) = (Rejection.forbidden.line(), Rejection.no_badge.line())
    expect_answers("staff", [
      ("SWAP 1 2027-03-01 Bo", "OK 1"),
      ("SWAP 1 2027-03-01 Ann", Rejection.same.line()),
      ("SWAP 1 2027-03-02 Bo", Rejection.no_duty.line()),
      ("SWAP 1 2027-03-01 Cy", no_badge),
      ("SWAP 1 2027-03-01 11", no_badge),
      ("SWAP 2 2027-03-02 2 2027-03-09", Rejection.same.line()),
      ("LIST swaps", "OK\n1 shift 1 on 2027-03-01 from Ann to Bo"),
      ("LIST shifts", "OK\n1 Ann mon 08:00 16:00 backups 15 Bo\n2 Bo tue 08:00 16:00"),
      ("CHECK 11", forbidden),
      ("BADGE 11 Flo", forbidden),
      ("REVOKE 11", forbidden),
      ("UNINVITE 1", forbidden),
      ("LIST badges 11", forbidden),
      ("LIST invitations", forbidden),
      ("BACK 1", forbidden),
      ("LIST away", forbidden),
      ("LIST visits", forbidden),
      ("LIST 2027-03-01", forbidden),
    ])
  })
}
