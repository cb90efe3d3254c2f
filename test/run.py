#!/usr/bin/env python3
"""Runs the built server on real sockets, with every table full, under junk, and through a kill."""
import datetime
import hmac
import os
import socket
import subprocess
import time

PROGRAM, PORT = os.environ["PROGRAM"], int(os.environ["PORT"])
VISITS = int(os.environ.get("VISITS", 2_000))  # Pass over 100,000 to fill the list of visits too.
ADDRESS = f"127.0.0.1:{PORT}"
KEYS = {sender: os.urandom(32).hex() for sender in ("keypad", "owner")}
ENV = {**os.environ, "OWNER_BADGE": "1", **{f"{s.upper()}_KEY": k for s, k in KEYS.items()}}


def start():
    command = [PROGRAM, "serve", "--listen", ADDRESS, "--zone", "UTC"]
    server = subprocess.Popen(command, env=ENV, stdout=subprocess.PIPE)
    if not server.stdout.readline().startswith(b"listening"):
        raise SystemExit("the server didn't start")
    return server


def sign(sender, message):
    return hmac.new(KEYS[sender].encode(), message.encode(), "sha256").hexdigest()


def seal(sender, command):
    body = f"{sender} {os.urandom(16).hex()} {int(time.time())} {command}"
    return f"{sign(sender, body)} {body}"


def exchange(sender, datagrams):
    """Sends them together, repeats those that get no reply, and returns the answers in order."""
    answers = {}
    with socket.socket(socket.AF_INET, socket.SOCK_DGRAM) as link:
        link.settimeout(3)
        for _ in range(5):
            waiting = [each for each in datagrams if each not in answers]
            for each in waiting:
                link.sendto(each.encode(), ("127.0.0.1", PORT))
            try:
                while waiting:
                    reply = link.recv(65_536)
                    assert len(reply) <= 1_200
                    signature, answer = reply.decode().split(" ", 1)
                    for each in waiting:
                        if signature == sign(sender, f"{each[:64]} {answer}"):
                            # A slow disk isn't this test's business, so that's asked again.
                            if not answer.startswith("ERR unsaved"):
                                answers[each] = answer
                                waiting.remove(each)
                            break
                return [answers[each] for each in datagrams]
            except TimeoutError:
                pass
    raise SystemExit("the server didn't answer")


def expect_all(sender, commands, beginning):
    for at in range(0, len(commands), 25):
        for answer in exchange(sender, [seal(sender, each) for each in commands[at : at + 25]]):
            assert answer.startswith(beginning), (commands[at], answer)


def fill(command, count):
    expect_all("owner", [command(i) for i in range(count)], "OK")
    expect_all("owner", [command(count)], "ERR full")


def name(i):
    return f"P{i}".ljust(40, "x")


def client(*words):
    command = [PROGRAM, "send", "--to", ADDRESS, *words]
    return subprocess.run(command, env=ENV, stdout=subprocess.PIPE, text=True).stdout


server = start()
try:
    fill(lambda i: f"BADGE {100 + i} {name(i)}", 10_000)
    expect_all("keypad", [f"CHECK {2 + i % 90}" for i in range(VISITS)], "REFUSE")

    later = datetime.date.today() + datetime.timedelta(days=7)
    backups = " ".join(name(i) for i in range(1, 21))
    every_day = f"SHIFT {name(0)} mon,tue,wed,thu,fri,sat,sun 00:00 00:00"
    fill(lambda _: every_day, 1_000)
    expect_all("owner", [f"DROP {1 + i}" for i in range(1_000)], "OK")
    fill(lambda _: every_day, 1_000)
    expect_all("owner", [f"BACKUPS {1_001 + i} 1440 {backups}" for i in range(1_000)], "OK")
    fill(lambda i: f"INVITE {name(100 + i)} 2000-01-01T00:00 9999-12-31T23:59", 1_000)
    fill(lambda i: f"SWAP {1_001 + i % 1_000} {later} {name(1)}", 1_000)
    for what in ("badges", "shifts", "swaps", "invitations", "visits", later):
        assert "\nMORE " in client("LIST", str(what)), what

    with socket.socket(socket.AF_INET, socket.SOCK_DGRAM) as stranger:
        forged = b"0" * 64 + seal("keypad", "CHECK 1")[64:].encode()
        for i in range(20_000):
            stranger.sendto(forged if i % 2 else os.urandom(i * 3), ("127.0.0.1", PORT))

    for badge, beginning in ((1, "ADMIT"), (100, "ADMIT"), (200, "ADMIT"), (5_000, "REFUSE")):
        began = time.monotonic()
        assert client("--as", "keypad", "CHECK", str(badge)).startswith(beginning), badge
        print(f"badge {badge} was answered in {time.monotonic() - began:.2f} s")

    knock = [seal("keypad", "CHECK 201")]
    first = exchange("keypad", knock)
    assert first[0].startswith("ADMIT") and client("REVOKE", "100") == "OK\n"
    visits = client("LIST", "visits")
    server.kill()
    server.wait()

    server = start()
    assert exchange("keypad", knock) == first and client("LIST", "visits") == visits
    assert client("--as", "keypad", "CHECK", "100").startswith("REFUSE")
    server.terminate()
    assert server.wait(10) == 0
finally:
    server.kill()
