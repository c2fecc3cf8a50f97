#!/usr/bin/env python3
# Has one client take every connection that the built daemon has room for, and then runs a clerk.
import contextlib
import subprocess
import time
from concurrent.futures import ThreadPoolExecutor

from harness import PROGRAM, connect, running_daemon

MAX_FILES = 128
REQUEST = b"sale\ta\tMarie\tcod\t41.5\tOlsen\t180\n"

# Each point of the protocol at which a client can stop, and what it has sent by then.
STOPS = {
    "silent": b"",
    "first-request": REQUEST[:10],
    "unread-reply": REQUEST,
    "unread-refusal": b"nonsense\n",
    "later-request": REQUEST + REQUEST[:10],
    "endless-line": b"x" * 5000,
}


def connect_and_send(market, sent):
    connection = connect(market)
    with contextlib.suppress(ConnectionError):  # A full daemon hangs up.
        connection.sendall(sent)
    time.sleep(0.005)  # The daemon reads this before the next one comes.
    return connection


def check_clerk_gets_in(market, sent):
    with running_daemon(market, max_files=MAX_FILES), contextlib.ExitStack() as held:
        for _ in range(MAX_FILES):
            held.enter_context(connect_and_send(market, sent))

        # The time limit is well short of the 60 s after which any silent client is cut off.
        clerk = subprocess.run(
            [PROGRAM, "clerk", market, f"{market}-desk"],
            input="Freja, hake, 7, Berg, 30\n",
            capture_output=True,
            text=True,
            timeout=30,
        )
        assert clerk.returncode == 0 and "confirmed #" in clerk.stdout, clerk


with ThreadPoolExecutor(len(STOPS)) as pool:
    checks = {stop: pool.submit(check_clerk_gets_in, stop, sent) for stop, sent in STOPS.items()}

failures = {stop: check.exception() for stop, check in checks.items() if check.exception()}
assert not failures, failures
