#!/usr/bin/env python3
"""Fills the built server's memory, and checks that the owner can still shut people out, and is told
when a visit isn't saved."""
from harness import client, exchange, expect_all, seal, start

EVERY_DAY = "mon,tue,wed,thu,fri,sat,sun 00:00 00:00"
CROWD = [f"P{i}".ljust(40, "x") for i in range(20)]
WARNING = " The door can't save its records."


def ask_once(commands):
    return exchange("owner", [seal("owner", each) for each in commands], retry_unsaved=False)


def has_no_room_for(commands):
    return all(answer.startswith("ERR unsaved") for answer in ask_once(commands))


def fill_memory():
    """Adds to the record of the past, until there's no room even to remember a short command."""
    large = [f"BACKUPS {shift} 1440 {' '.join(CROWD)}" for shift in range(3, 28)]
    for _ in range(2_000):
        if has_no_room_for(large) and has_no_room_for(["DECLINE 9"] * 25):
            return
    raise SystemExit("memory never filled")


def expect_door(*admitted):
    for badge in (1, 11, 12, 13):
        expect_all("keypad", [f"CHECK {badge}"], "ADMIT" if badge in admitted else "REFUSE")


def is_warned_of(badge):
    """Shows a badge, and checks that the answer has the warning exactly if it isn't listed."""
    visits = client("LIST", "visits")
    [answer] = exchange("keypad", [seal("keypad", f"CHECK {badge}")])
    assert answer.endswith(WARNING) == (client("LIST", "visits") == visits), answer
    return answer.endswith(WARNING)


server = start(STET_MEMORY="36MiB")
try:
    for command in (
        "BADGE 11 Ann",
        "BADGE 12 Bo",
        "BADGE 13 Cy",
        *(f"BADGE {100 + i} {name}" for i, name in enumerate(CROWD)),
        f"SHIFT Ann {EVERY_DAY}",
        f"SHIFT Bo {EVERY_DAY}",
        *[f"SHIFT {CROWD[0]} {EVERY_DAY}"] * 25,
        "BACKUPS 1 15 Bo",
        "INVITE Cy 2000-01-01T00:00 9999-12-31T23:59",
    ):
        expect_all("owner", [command], "OK")

    for command, admitted in (
        ("UNINVITE 1", (1, 11, 12)),
        ("BACKUPS 1", (1, 11, 12)),
        ("REVOKE 11", (1, 12)),
        ("DROP 2", (1,)),
    ):
        fill_memory()
        assert ask_once([command]) == ["OK"], command
        expect_door(*admitted)

    fill_memory()
    assert any([is_warned_of(badge) for badge in (1, 11, 12, 99) * 5]), "every visit was saved"

    server.kill()
    server.wait()
    server = start()
    expect_door(1)
    assert not is_warned_of(1)
    assert client("LIST", "shifts").startswith(f"OK\n1 Ann {EVERY_DAY}\n3 ")
finally:
    server.kill()
