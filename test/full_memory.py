#!/usr/bin/env python3
"""Fills the built server's memory, and checks that the owner can still shut people out and let them
back in, and is told when a visit isn't saved."""
import datetime

from harness import (
    WARNING, client, exchange, expect_all, failing_writes, revoke_unsaved, seal, start,
    wait_until_revoked,
)

EVERY_DAY = "mon,tue,wed,thu,fri,sat,sun 00:00 00:00"
CROWD = [f"P{i}".ljust(40, "x") for i in range(20)]


def ask_once(commands):
    return exchange("owner", [seal("owner", each) for each in commands], retry_unsaved=False)


def has_no_room_for(commands):
    return all(answer.startswith("ERR unsaved") for answer in ask_once(commands))


def fill_memory():
    """Adds to the record of the past, until there's no room even to remember a short command."""
    large = [f"BACKUPS {shift} 1440 {' '.join(CROWD)}" for shift in range(3, 28)]
    for _ in range(2_000):
        if has_no_room_for(large) and has_no_room_for(["DECLINE 9"] * 25):
            return
    raise SystemExit("memory never filled")


def expect_door(*admitted):
    for badge in (1, 11, 12, 13):
        expect_all("keypad", [f"CHECK {badge}"], "ADMIT" if badge in admitted else "REFUSE")


def latest_visit():
    rows = ask_once(["LIST visits"])[0].splitlines()[1:]
    return int(rows[0].split()[0]) if rows else 0


def is_warned_of(badge):
    """Shows a badge many times at once, as `fill_memory` sends, since one visit may still fit.
    Checks that just the visits with no warning are listed."""
    latest = latest_visit()
    answers = exchange("keypad", [seal("keypad", f"CHECK {badge}") for _ in range(25)])
    warnings = sum(answer.endswith(WARNING) for answer in answers)
    assert latest_visit() - latest == len(answers) - warnings, answers
    return warnings > 0


# With much less, the scripts' build, which is larger, has its tasks stopped before its store is full.
server = start(STET_MEMORY="64MiB")
try:
    for command in (
        "BADGE 11 Ann",
        "BADGE 12 Bo",
        "BADGE 13 Cy",
        *(f"BADGE {100 + i} {name}" for i, name in enumerate(CROWD)),
        f"SHIFT Ann {EVERY_DAY}",
        f"SHIFT Bo {EVERY_DAY}",
        *[f"SHIFT {CROWD[0]} {EVERY_DAY}"] * 25,
        "BACKUPS 1 15 Bo",
        "INVITE Cy 2000-01-01T00:00 9999-12-31T23:59",
    ):
        expect_all("owner", [command], "OK")

    # Di's shift runs for a day from now, so midnight can't end it during the test.
    now = datetime.datetime.now(datetime.timezone.utc)
    for command in (
        "BADGE 14 Di",
        f"SHIFT Di {now:%F %H:%M %H:%M}",
        "AWAY 2000-01-01T00:00 9999-12-31T23:59",
        f"CANCEL 28 {now:%F}",
    ):
        expect_all("owner", [command], "OK")

    for command in ("BACK 1", f"RESTORE 28 {now:%F}"):
        expect_all("keypad", ["CHECK 14"], "REFUSE")
        fill_memory()
        assert ask_once([command]) == ["OK"], command
    [answer] = exchange("keypad", [seal("keypad", "CHECK 14")])
    assert answer.startswith("ADMIT") and "Di is here for the shift." in answer, answer
    expect_all("owner", ["DROP 28"], "OK")

    later = datetime.date.today() + datetime.timedelta(days=7)
    for command, admitted in (
        ("UNINVITE 1", (1, 11, 12)),
        ("BACKUPS 1", (1, 11, 12)),
        (f"CANCEL 1 {later}", (1, 11, 12)),
        ("REVOKE 11", (1, 12)),
        ("DROP 2", (1,)),
    ):
        fill_memory()
        assert ask_once([command]) == ["OK"], command
        expect_door(*admitted)

    expect_all("keypad", ["CHECK 100"], "ADMIT")
    fill_memory()
    assert ask_once(["AWAY 2000-01-01T00:00 9999-12-31T23:59"]) == ["OK 2"]
    expect_all("keypad", ["CHECK 100"], "REFUSE")

    fill_memory()
    for badge in (1, 11, 12, 99):
        assert any(is_warned_of(badge) for _ in range(2_000)), "every visit was saved"

    with failing_writes(server):
        revoke_unsaved(range(100, 120))
        expect_all("keypad", ["CHECK 100"], "REFUSE Someone tried")
    wait_until_revoked(range(100, 120))

    server.kill()
    server.wait()
    server = start()
    assert client("BACK", "2") == "OK\n" and " cancelled\n" in client("LIST", str(later))
    expect_door(1)
    assert not is_warned_of(1)
    assert client("LIST", "shifts").startswith(f"OK\n1 Ann {EVERY_DAY}\n3 ")
finally:
    server.kill()
