#!/usr/bin/env python3
"""Checks that the built `send` prints an answer that comes just as it would have asked again. A scene
can't show that, since checking a signature takes no time there."""
import concurrent.futures
import contextlib
import random
import socket
import subprocess
import time

from harness import ENV, PORT, PROGRAM, expect_all, start

MISSING = "ERR missing there's nothing with that number"


def expect_relayed(words, delay, answer):
    """Passes on only the first request and its reply, which arrives that many seconds after it."""
    with contextlib.ExitStack() as stack:
        front, back = (stack.enter_context(socket.socket(type=socket.SOCK_DGRAM)) for _ in range(2))
        front.bind(("127.0.0.1", 0))
        for link in front, back:
            link.settimeout(10)
        command = [PROGRAM, "send", "--to", f"127.0.0.1:{front.getsockname()[1]}", *words.split()]
        client = subprocess.Popen(command, env=ENV, stdout=subprocess.PIPE, text=True)
        request, peer = front.recvfrom(65_536)
        due = time.monotonic() + delay
        back.sendto(request, ("127.0.0.1", PORT))
        reply = back.recv(65_536)
        time.sleep(max(due - time.monotonic(), 0))
        front.sendto(reply, peer)
        printed = client.communicate()[0]
        code = 0 if answer.startswith("OK") else 1
        assert (printed, client.returncode) == (f"{answer}\n", code), (delay, printed)


server = start()
try:
    expect_all("owner", ["BADGE 1001 Ann"], "OK")
    expect_all("owner", ["SHIFT Ann mon,tue 09:00 17:00"], "OK 1")
    for number in range(2, 22):
        expect_relayed("SHIFT Ann mon 09:00 17:00", 1, f"OK {number}")

    # It sends eight copies, a second apart. Half of these come within a millisecond of one.
    delays = [second + random.uniform(-0.001, 0.001) for second in range(1, 8) for _ in range(6)]
    delays += [random.uniform(0, 7) for _ in delays]
    with concurrent.futures.ThreadPoolExecutor(len(delays)) as pool:
        runs = []
        for delay in delays:
            case = random.choice((("HOLD 1001 30", "OK"), ("DROP 99", MISSING)))
            runs.append(pool.submit(expect_relayed, case[0], delay, case[1]))
            time.sleep(0.02)
        for run in runs:
            run.result()
finally:
    server.kill()
