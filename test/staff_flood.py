#!/usr/bin/env python3
"""Floods the built server with the staff's key, and checks that the owner and the door go on."""
import contextlib
import datetime
import socket
import threading
import time

from harness import PORT, client, exchange, expect_all, seal, start

RATE = 10_000  # datagrams a second
ANN, BO = "Ann".ljust(40, "x"), "Bo".ljust(40, "x")


@contextlib.contextmanager
def flood(command):
    """Begins five seconds before the block, and goes on until it ends, or for a minute."""
    done = threading.Event()

    def send():
        began, count = time.monotonic(), 0
        with socket.socket(socket.AF_INET, socket.SOCK_DGRAM) as link:
            while not done.wait(0.002) and (elapsed := time.monotonic() - began) < 60:
                for _ in range(min(int(elapsed * RATE) - count, 50)):
                    link.sendto(seal("staff", command).encode(), ("127.0.0.1", PORT))
                    count += 1

    sender = threading.Thread(target=send)
    sender.start()
    try:
        time.sleep(5)
        yield
    finally:
        done.set()
        sender.join()


def count_swaps_as_staff():
    count, after = 0, ""
    while True:
        [page] = exchange("staff", [seal("staff", f"LIST swaps {after}")])
        count += page.count(" shift ")
        _, has_more, after = page.partition("\nMORE ")
        if not has_more:
            return count


server = start(STET_MEMORY="48MiB")
try:
    later = datetime.date.today() + datetime.timedelta(days=7)
    expect_all("owner", [f"BADGE 11 {ANN}", f"BADGE 12 {BO}"], "OK")
    expect_all("owner", [f"SHIFT {ANN} mon,tue,wed,thu,fri,sat,sun 00:00 00:00"], "OK")

    # Each of these is rejected, and its answer is kept for a repeat.
    with flood(f"SWAP 9 {later} {' ' * 1_000} Cy"):
        pass
    expect_all("keypad", ["CHECK 11"], "ADMIT")
    assert "is here for the shift" in client("LIST", "visits"), "the visit wasn't saved"

    expect_all("owner", [f"SWAP 1 {later} {BO}"] * 1_000, "OK")
    with flood("LIST swaps"):
        for _ in range(10):
            assert client("--as", "keypad", "CHECK", "1").startswith("ADMIT"), "he's locked out"
        assert client("REVOKE", "11") == "OK\n", "the badge wasn't revoked"

    assert count_swaps_as_staff() == 1_000
finally:
    server.kill()
