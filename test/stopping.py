#!/usr/bin/env python3
"""Stops the built server while REVOKEs are waiting, up to one for every badge, and checks that it
saves them or names their holders."""
import re
import tempfile
import time

from harness import bad_calls, client, expect_all, failing_writes, revoke_unsaved, start


def name(badge):
    return f"P{badge}".ljust(40, "x")


def restart():
    global server, log
    log = tempfile.TemporaryFile("a+")
    server = start(stderr=log)


def expect_exit(code, named):
    assert server.wait(10) == code
    log.seek(0)
    assert sorted(re.findall(r"P\d+x+", log.read())) == sorted(name(badge) for badge in named)


def is_revoked(badge):
    return client("LIST", "badges", str(badge - 1)).splitlines()[1].endswith(" revoked")


restart()
try:
    badges = range(100, 10_100)
    expect_all("owner", [f"BADGE {badge} {name(badge)}" for badge in badges], "OK")

    with bad_calls(server, "pwrite64", "error=ENOSPC"):
        revoke_unsaved(badges[10:])
        server.terminate()
        expect_exit(1, badges[10:])

    restart()
    with failing_writes(server):
        revoke_unsaved(badges[10:1_000])
    server.terminate()
    expect_exit(0, [])

    restart()
    assert all(is_revoked(badge) for badge in badges[10:1_000:33]) and not is_revoked(100)
    with bad_calls(server, "fsync,fdatasync", "error=EIO"):
        revoke_unsaved([100])
    server.terminate()
    expect_exit(0, [])

    restart()
    assert is_revoked(100)
    with bad_calls(server, "pwrite64", "delay_enter=1000s"):
        revoke_unsaved([101, 102])
        server.terminate()
        time.sleep(10)  # strace holds on to the hung thread, so the exit only shows afterwards.
    expect_exit(1, [101, 102])
finally:
    server.kill()
