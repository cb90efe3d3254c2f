// Starting the server, and its settings.
import server/scenarios { run_command, send_sigterm, start, stored_rows }
import ./household { with_household }
import ./scene { key_of, knock, now_seconds, owner, request, send, with_server }

with scenarios

test "the owner's badge opens the door for 30 seconds, and a stranger's doesn't" {
  with_server(() => {
    until = now_seconds() + 30
    expect send(request("keypad", "CHECK 0004711")) == "ADMIT {until} Welcome home."
    expect knock(999) == "REFUSE Someone tried an unknown badge."
    expect stored_rows("visits").size == 2
  })
}

test "the server won't start with a weak key, a shared key or no badge for the owner" {
  scenarios.run(main, autostart: false, settings: scene.settings, () => {
    for setting in [
      "KEYPAD_KEY=twenty-bytes-is-weak",
      "OWNER_KEY=",
      "OWNER_KEY={key_of("keypad")}",
      "STAFF_KEY={key_of("owner")}",
      "STAFF_KEY={key_of("keypad")}",
      "OWNER_BADGE=",
    ] {
      expect run_command("{setting} serve --zone UTC --listen 127.0.0.1:8090").exit_code == 2
    }
  })
}

test "the owner can change his badge, but not to one that was someone else's" {
  with_server(() => {
    expect owner("BADGE 11 Ann") == "OK" and owner("REVOKE 11") == "OK"
    send_sigterm()
    expect run_command("OWNER_BADGE=11 serve --zone UTC --listen 127.0.0.1:8090").exit_code == 2

    start(["OWNER_BADGE=2"])
    expect knock(2) == "ADMIT Welcome home." and knock(4711).starts_with("REFUSE")
  })
}

test "with no STAFF_KEY, the staff get no reply, and the owner can still propose a swap" {
  with_household(at: "01-11T10:00:00", () => {
    start(["STAFF_KEY="])
    expect send(request("staff", "LIST shifts")) == ""
    expect owner("SWAP 1 2027-01-12 Bo") == "OK 1"
  })
}

test "a second server on the same data exits with 3, or 2 for a bad zone, and the first goes on" {
  with_household(at: "01-11T10:00:00", () => {
    for (zone, code) in [("Europe/London", 3), ("Europe/Nowhere", 2)] {
      expect run_command("serve --zone {zone} --listen 127.0.0.1:8091").exit_code == code
    }

    expect knock(4711) == "ADMIT Welcome home."
  })
}
