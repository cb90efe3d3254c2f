#!/usr/bin/env python3
"""Asks the built server things on a slow or hung disk as the store rewrites its files, a minute after
it starts. This takes about five minutes. Run it in an empty folder, with PROGRAM and PORT set."""
import concurrent.futures
import contextlib
import os
import shutil
import sys
import time

sys.path.insert(0, os.path.join(os.path.dirname(os.path.abspath(__file__)), "..", "test"))
from harness import STOPPED, WARNING, ask_in_time, bad_calls, expect_all, start


@contextlib.contextmanager
def syncs_taking(delay):
    """Starts a server whose disk is that slow from 5 seconds on. Yields a way to wait for its age."""
    os.mkdir("data")
    server, began = start(OWNER_BADGE="4711"), time.monotonic()

    def wait_until(age):
        time.sleep(max(began + age - time.monotonic(), 0))

    try:
        expect_all("owner", ["BADGE 1001 Ann"], "OK")
        expect_all("owner", ["SHIFT Ann mon,tue,wed,thu,fri,sat,sun 00:00 00:00"], "OK")
        wait_until(5)
        with bad_calls(server, "fsync,fdatasync", f"delay_enter={delay}"):
            yield wait_until
    finally:
        server.kill()
        server.wait()
        shutil.rmtree("data")


with syncs_taking("1s") as wait_until, concurrent.futures.ThreadPoolExecutor(19) as pool:
    checks = []
    for age in range(57, 76):
        wait_until(age)
        checks.append(pool.submit(ask_in_time, "keypad", "CHECK 4711"))
    assert all(check.result().startswith("ADMIT") for check in checks)

with syncs_taking("3s") as wait_until:
    wait_until(74)
    assert ask_in_time("owner", "REVOKE 1001") == STOPPED
    assert ask_in_time("keypad", "CHECK 1001").startswith("REFUSE Someone tried Ann's revoked")

with syncs_taking("1000s") as wait_until:
    for age in (10, 62, 100):
        wait_until(age)
        answer = ask_in_time("keypad", "CHECK 4711")
        assert answer.endswith(f" Welcome home.{WARNING}"), answer
