# What the Python scripts share: the built program, its daemon, and a connection to that.
import contextlib
import os
import socket
import subprocess
import time
from pathlib import Path

PROGRAM = os.environ["PROGRAM"]


def read_log(market="market"):
    return Path(f"{market}.log").read_text(encoding="utf-8")


def wait_for_log(text, seconds, count=1, market="market"):
    deadline = time.monotonic() + seconds
    while read_log(market).count(text) < count:
        assert time.monotonic() < deadline, read_log(market)
        time.sleep(0.01)


# Gives the daemon once it's ready, and kills it at the end.
@contextlib.contextmanager
def running_daemon(market="market", ready_within=60, max_files=None):
    command = [PROGRAM, "serve", market]
    if max_files:
        command = ["sh", "-c", f'ulimit -n {max_files} && exec "$@"', "sh", *command]

    with open(f"{market}.log", "w") as log, subprocess.Popen(command, stderr=log) as daemon:
        try:
            wait_for_log("ready", ready_within, market=market)
            yield daemon
        finally:
            daemon.kill()


def connect(market="market"):
    connection = socket.socket(socket.AF_UNIX)
    connection.connect(f"{market}/socket")
    connection.settimeout(60)
    return connection
