"""Starts the built server and talks to it, for the scripts in this folder."""
import contextlib
import hmac
import os
import resource
import shutil
import socket
import subprocess
import sys
import time

PROGRAM, PORT = os.environ["PROGRAM"], int(os.environ["PORT"])
ADDRESS = f"127.0.0.1:{PORT}"
KEYS = {sender: os.urandom(32).hex() for sender in ("keypad", "owner", "staff")}
ENV = {**os.environ, "OWNER_BADGE": "1", **{f"{s.upper()}_KEY": k for s, k in KEYS.items()}}

STOPPED = "ERR unsaved that badge is stopped, but a restart may forget it"
WARNING = " The door can't save its records."


def start(stderr=None, **settings):
    command = [PROGRAM, "serve", "--listen", ADDRESS, "--zone", "UTC"]
    env = {**ENV, **settings}
    server = subprocess.Popen(command, env=env, stdout=subprocess.PIPE, stderr=stderr)
    if not server.stdout.readline().startswith(b"listening"):
        raise SystemExit("the server didn't start")
    return server


@contextlib.contextmanager
def failing_writes(server):
    usual = resource.prlimit(server.pid, resource.RLIMIT_FSIZE)
    resource.prlimit(server.pid, resource.RLIMIT_FSIZE, (0, usual[1]))
    yield
    resource.prlimit(server.pid, resource.RLIMIT_FSIZE, usual)


def skip(reason):
    if "SKIP_FILE" not in os.environ:
        raise SystemExit(reason)
    with open(os.environ["SKIP_FILE"], "w") as file:
        file.write(reason)
    sys.exit()


@contextlib.contextmanager
def bad_calls(server, calls, fault):
    """Has strace spoil those system calls, with a fault such as delay_enter=3s or error=EIO."""
    if not shutil.which("strace"):
        skip("this needs strace")
    options = ["-f", "-o", os.devnull, "-e", f"trace={calls}", "-e", f"inject={calls}:{fault}"]
    tracer = subprocess.Popen(["strace", *options, "-p", str(server.pid)], stderr=subprocess.PIPE)
    try:
        if b" attached" not in tracer.stderr.readline():
            skip("strace can't attach to the server")
        yield
    finally:
        tracer.kill()
        tracer.wait()


def sign(sender, message):
    return hmac.new(KEYS[sender].encode(), message.encode(), "sha256").hexdigest()


def seal(sender, command):
    body = f"{sender} {os.urandom(16).hex()} {int(time.time())} {command}"
    return f"{sign(sender, body)} {body}"


def exchange(sender, datagrams, retry_unsaved=True):
    """Sends them together, repeats those that get no reply, and returns the answers in order."""
    answers = {}
    with socket.socket(socket.AF_INET, socket.SOCK_DGRAM) as link:
        link.settimeout(3)
        for _ in range(5):
            waiting = [each for each in datagrams if each not in answers]
            for each in waiting:
                link.sendto(each.encode(), ("127.0.0.1", PORT))
            try:
                while waiting:
                    reply = link.recv(65_536)
                    assert len(reply) <= 1_200
                    signature, answer = reply.decode().split(" ", 1)
                    for each in waiting:
                        if signature == sign(sender, f"{each[:64]} {answer}"):
                            # A slow disk isn't these tests' business, so that's asked again.
                            if not (retry_unsaved and answer.startswith("ERR unsaved")):
                                answers[each] = answer
                                waiting.remove(each)
                            break
                return [answers[each] for each in datagrams]
            except TimeoutError:
                pass
    raise SystemExit("the server didn't answer")


def ask_in_time(sender, command):
    """Sends it just once, and returns the answer, which has to come within 3 seconds."""
    datagram = seal(sender, command)
    with socket.socket(socket.AF_INET, socket.SOCK_DGRAM) as link:
        link.settimeout(3)
        link.sendto(datagram.encode(), ("127.0.0.1", PORT))
        try:
            signature, answer = link.recv(65_536).decode().split(" ", 1)
        except TimeoutError:
            raise AssertionError(f"{command} got no answer in 3 seconds") from None
    assert signature == sign(sender, f"{datagram[:64]} {answer}")
    return answer


def expect_all(sender, commands, beginning):
    for at in range(0, len(commands), 25):
        for answer in exchange(sender, [seal(sender, each) for each in commands[at : at + 25]]):
            assert answer.startswith(beginning), (commands[at], answer)


def client(*words):
    command = [PROGRAM, "send", "--to", ADDRESS, *words]
    return subprocess.run(command, env=ENV, stdout=subprocess.PIPE, text=True).stdout


def revoke_unsaved(badges):
    """Revokes them while the server can't save. Each has to be answered as stopped."""
    for at in range(0, len(badges), 100):
        revokes = [seal("owner", f"REVOKE {badge}") for badge in badges[at : at + 100]]
        assert exchange("owner", revokes, retry_unsaved=False) == [STOPPED] * len(revokes)


def wait_until_revoked(badges):
    """Allows a minute for them all to be listed as revoked. A listing doesn't save anything."""
    deadline, left = time.monotonic() + 60, set(badges)
    while left:
        assert time.monotonic() < deadline, f"badge {min(left)} wasn't saved as revoked"
        [page] = exchange("owner", [seal("owner", f"LIST badges {min(left) - 1}")])
        revoked = {int(row.split()[0]) for row in page.splitlines() if row.endswith(" revoked")}
        if min(left) not in revoked:
            time.sleep(0.2)
        left -= revoked
