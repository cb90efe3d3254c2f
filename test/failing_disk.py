#!/usr/bin/env python3
"""Revokes every badge while the built server can't write, and checks that each is stopped at once
and saved once it can."""
import time

from harness import (
    WARNING, client, expect_all, failing_writes, revoke_unsaved, start, wait_until_revoked,
)

BADGES = range(100, 10_100)
TRIED = "Someone tried P100's revoked badge."

server = start()
try:
    expect_all("owner", [f"BADGE {badge} P{badge}" for badge in BADGES], "OK")
    expect_all("owner", ["SHIFT P100 mon,tue,wed,thu,fri,sat,sun 00:00 00:00"], "OK")
    expect_all("keypad", ["CHECK 100"], "ADMIT")

    with failing_writes(server):
        revoke_unsaved(BADGES)
        for badge, ending in ((1, "Welcome home."), (100, TRIED)):
            began = time.monotonic()
            assert client("--as", "keypad", "CHECK", str(badge)).endswith(f"{ending}{WARNING}\n")
            print(f"badge {badge} was answered in {time.monotonic() - began:.2f} s")
        assert "revoked" not in client("LIST", "badges")

    wait_until_revoked(BADGES)
    server.kill()
    server.wait()

    server = start()
    assert client("--as", "keypad", "CHECK", "100") == f"REFUSE {TRIED}\n"
finally:
    server.kill()
