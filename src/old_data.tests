// Data that an older build saved.
import server/scenarios { start }
import ./main
import ./scene { expect_answers, knock, now_seconds, order, owner, request, send, set_clock }

with scenarios

// The build from before changes were dated wrote these files, on Thursday 2027-01-07. Ann came, Cy
// covered for Bo, and Di came and then had her badge revoked. Ed has Ann's shift a week later.
const old_data = embed "../test/old-data/"

fn expect_old_listings() {
  for (date, rows) in [
    ("2026-01-08", ["1 Ann _", "2 Bo _", "3 Di _"]),
    ("2027-01-07", ["1 Ann _ arrived", "2 Bo _ covered by Cy", "3 Di _"]),
    ("2027-01-14", ["1 Ed _", "2 Bo _", "3 Di _"]),
  ] {
    expect owner("LIST {date}")
      == "OK\n" + rows.join("\n").replace("_", "{date}T09:00 {date}T11:07")
  }
}

fn with_old_data(steps: fn()) {
  paths = old_data.map(file => "data/{file.0}")
  files = List.filled_by(paths.size, i => (paths[i][..], old_data[i].1))
  scenarios.run(main.main, settings: scene.settings, files: files, steps)
}

test "older data lists what its own build listed, and its finished rows then stay" {
  with_old_data(() => {
    expect_old_listings()
    order(["REVOKE 11", "REVOKE 14", "BACKUPS 2", "DROP 1", "DROP 2"])
    expect_answers("owner", [
      ("SHIFT Ed thu 09:00 17:00", "OK 5"),
      ("AWAY 2026-01-01T00:00 2027-04-01T00:00", "OK 1"),
      ("BACK 1", "OK"),
    ])
    start([])
    expect_old_listings()
  })
}

test "an arrival that an older build saved counts until the owner has been away and come back" {
  with_old_data(() => {
    set_clock("01-07T11:00:00")
    expect owner("AWAY 2027-01-07T11:01 2027-01-07T11:02") == "OK 1"
    expect owner("LIST 2027-01-07").contains("11:07 arrived away\n")
    set_clock("01-07T11:02:00")
    expect owner("LIST 2027-01-07").count("11:07 away") == 3
  })
}

test "every badge in older data starts at 30 seconds, and can be given another time" {
  with_old_data(() => {
    set_clock("01-07T11:00:00")
    expect not owner("LIST badges").contains("hold")
    for (badge, announcement) in [(4711, "Welcome home."), (11, "Ann is here for the shift.")] {
      expect knock(badge) == "ADMIT {announcement}"
      order(["HOLD {badge} 120"])
      start([])
      until = now_seconds() + 120
      expect send(request("keypad", "CHECK {badge}")) == "ADMIT {until} {announcement}"
    }
  })
}

test "a date with an arrival that an older build saved keeps its row if its shift is dropped" {
  with_old_data(() => {
    set_clock("01-07T11:00:00")
    order(["DROP 1", "DROP 2"])
    expect owner("LIST 2027-01-07") == "OK\n1 Ann _ cancelled\n2 Bo _ cancelled\n3 Di _".replace(
      "_",
      "2027-01-07T09:00 2027-01-07T11:07",
    )
  })
}
