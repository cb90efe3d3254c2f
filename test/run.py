#!/usr/bin/env python3
"""Runs the built server on real sockets, with every table full, under junk, and through a kill."""
import datetime
import os
import socket
import time

from harness import PORT, client, exchange, expect_all, seal, start

VISITS = int(os.environ.get("VISITS", 2_000))  # Pass over 100,000 to fill the list of visits too.
ABSENCES = int(os.environ.get("ABSENCES", 2_000))  # These are finished ones, which have no limit.


def fill(command, count):
    expect_all("owner", [command(i) for i in range(count)], "OK")
    expect_all("owner", [command(count)], "ERR full")


def name(i):
    return f"P{i}".ljust(40, "x")


server = start()
try:
    fill(lambda i: f"BADGE {100 + i} {name(i)}", 10_000)
    expect_all("owner", [f"HOLD {100 + i} 300" for i in range(10_000)], "OK")
    expect_all("keypad", [f"CHECK {2 + i % 90}" for i in range(VISITS)], "REFUSE")

    later = datetime.date.today() + datetime.timedelta(days=7)
    backups = " ".join(name(i) for i in range(1, 21))
    every_day = f"SHIFT {name(0)} mon,tue,wed,thu,fri,sat,sun 00:00 00:00"
    fill(lambda _: every_day, 1_000)
    expect_all("owner", [f"DROP {1 + i}" for i in range(1_000)], "OK")
    fill(lambda _: every_day, 1_000)
    expect_all("owner", [f"BACKUPS {1_001 + i} 1440 {backups}" for i in range(1_000)], "OK")
    fill(lambda i: f"INVITE {name(100 + i)} 2000-01-01T00:00 9999-12-31T23:59", 1_000)
    fill(lambda i: f"SWAP {1_001 + i % 1_000} {later} {name(1)}", 1_000)
    for command in ("HOURS {} {} 22:00 07:00", "CANCEL {} {}", "RESTORE {} {}"):
        expect_all("owner", [command.format(1_001 + i, later) for i in range(1_000)], "OK")

    for first in range(1, ABSENCES, 1_000):
        expect_all("owner", ["AWAY 2000-01-01T00:00 9999-12-31T23:59"] * 1_000, "OK")
        expect_all("keypad", ["CHECK 100"], "REFUSE")
        expect_all("owner", [f"BACK {first + i}" for i in range(1_000)], "OK")
    fill(lambda _: "AWAY 9999-01-01T00:00 9999-12-31T23:59", 1_000)

    for what in ("badges", "shifts", "swaps", "invitations", "away", "visits", later):
        began = time.monotonic()
        assert "\nMORE " in client("LIST", str(what)), what
        print(f"LIST {what} was answered in {time.monotonic() - began:.2f} s")

    with socket.socket(socket.AF_INET, socket.SOCK_DGRAM) as stranger:
        forged = b"0" * 64 + seal("keypad", "CHECK 1")[64:].encode()
        for i in range(20_000):
            stranger.sendto(forged if i % 2 else os.urandom(i * 3), ("127.0.0.1", PORT))

    for badge, beginning in ((1, "ADMIT"), (100, "ADMIT"), (200, "ADMIT"), (5_000, "REFUSE")):
        began = time.monotonic()
        assert client("--as", "keypad", "CHECK", str(badge)).startswith(beginning), badge
        print(f"badge {badge} was answered in {time.monotonic() - began:.2f} s")

    knock = [seal("keypad", "CHECK 201")]
    first = exchange("keypad", knock)
    assert first[0].startswith(f"ADMIT {int(knock[0].split()[3]) + 300} ")
    assert client("HOLD", "201", "10") == "OK\n" and client("REVOKE", "100") == "OK\n"
    visits = client("LIST", "visits")
    server.kill()
    server.wait()

    server = start()
    assert exchange("keypad", knock) == first and client("LIST", "visits") == visits
    assert client("--as", "keypad", "CHECK", "100").startswith("REFUSE")
    server.terminate()
    assert server.wait(10) == 0
finally:
    server.kill()
