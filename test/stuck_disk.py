#!/usr/bin/env python3
"""Hangs each kind of call that the built server makes on its disk, and checks that the door and the
owner's REVOKEs are still answered in time, and that a REVOKE is saved once the disk is back."""
import concurrent.futures

from harness import (
    STOPPED, WARNING, ask_in_time, bad_calls, exchange, expect_all, seal, start, wait_until_revoked,
)

# An ordinary change makes only the first three. The others come as the store rewrites its files.
CALLS = ("pwrite64", "fdatasync", "statx", "fsync", "ftruncate")


def save_until_stuck():
    """Saves long commands, which soon brings on a rewrite. Each has to be answered too."""
    for _ in range(1_000):
        commands = [seal("owner", "DECLINE" + " " * 1_000 + "9") for _ in range(25)]
        if any(each.startswith("ERR unsaved") for each in exchange("owner", commands, False)):
            return
    raise SystemExit("the store never made that call")


server = start()
try:
    for badge, call in enumerate(CALLS, 100):
        expect_all("owner", [f"BADGE {badge} {call}"], "OK")
        expect_all("owner", [f"INVITE {call} 2000-01-01T00:00 9999-12-31T23:59"], "OK")
        with bad_calls(server, call, "delay_enter=1000s"):
            save_until_stuck()
            with concurrent.futures.ThreadPoolExecutor() as pool:
                owner, guest = pool.map(ask_in_time, ["keypad"] * 2, ["CHECK 1", f"CHECK {badge}"])
            assert owner.startswith("ADMIT") and guest.startswith("ADMIT"), (call, owner, guest)
            assert ask_in_time("owner", f"REVOKE {badge}") == STOPPED, call
            refusal = f"REFUSE Someone tried {call}'s revoked badge.{WARNING}"
            assert ask_in_time("keypad", f"CHECK {badge}") == refusal, call
        wait_until_revoked([badge])
finally:
    server.kill()
