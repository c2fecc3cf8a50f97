#!/usr/bin/env python3
# Tries the built daemon with a client that stops reading, writes that really fail, and a crowd.
import os
import resource
import shutil
import subprocess
import time

from harness import PROGRAM, connect, running_daemon

CLIENTS = 200
ROUNDS = int(os.environ.get("ROUNDS", 250))


class Client:
    def __init__(self):
        self.socket = connect()
        self.replies = self.socket.makefile(encoding="utf-8")

    def send(self, id, name="Marie"):
        self.socket.sendall(f"sale\t{id}\t{name}\t{name}\t41.5\t{name}\t180\n".encode())

    def reply(self):
        return self.replies.readline().rstrip("\n")

    def sell(self, id, name="Marie"):
        self.send(id, name)
        return self.reply()


def check_client_that_stops_reading():
    deaf = Client()
    deaf.socket.settimeout(1)
    try:
        while True:
            deaf.socket.sendall(b"nonsense\n" * 1000)
    except TimeoutError:
        pass  # The buffers are full both ways.

    assert Client().sell("a") == "confirmed\t1"
    deaf.socket.settimeout(60)
    try:
        while True:
            deaf.socket.sendall(b"nonsense\n" * 1000)
    except ConnectionError:
        pass  # The daemon has cut it off.


def check_failed_write(daemon):
    client = Client()
    limit = resource.prlimit(daemon.pid, resource.RLIMIT_FSIZE)
    room = os.path.getsize("market/ledger") + 30
    resource.prlimit(daemon.pid, resource.RLIMIT_FSIZE, (room, limit[1]))
    assert client.sell("b") == "failed\tthe ledger can't be written"
    resource.prlimit(daemon.pid, resource.RLIMIT_FSIZE, limit)
    assert client.sell("b") == "confirmed\t2"


def check_longest_entry():
    assert Client().sell("c" * 64, "ø" * 100) == "confirmed\t3"


# Returns the id that each number was confirmed for.
def check_crowd():
    clients = [Client() for _ in range(CLIENTS)]
    confirmed = {}
    began = time.monotonic()
    for round in range(ROUNDS):
        for at, client in enumerate(clients):
            client.send(f"{round}-{at}")
        for at, client in enumerate(clients):
            word, number = client.reply().split("\t")
            assert word == "confirmed"
            confirmed[int(number)] = f"{round}-{at}"

    assert len(confirmed) == CLIENTS * ROUNDS
    print(f"{len(confirmed)} sales in {time.monotonic() - began:.1f} s")
    return confirmed


def check_books(confirmed):
    with open("market/ledger", encoding="utf-8") as ledger:
        records = [line.split("\t") for line in ledger.readlines()[2:]]

    assert {int(record[0]): record[3] for record in records[3:]} == confirmed
    assert int(records[-1][1]) < len(records) / 2, "flushes weren't shared"
    assert Client().sell(records[-1][3]) == f"already\t{len(records)}"
    listing = subprocess.run([PROGRAM, "list", "market"], capture_output=True, check=True)
    assert listing.stdout.count(b"\n") == len(records) + 1


def check_restore(count):
    shutil.copy("market/ledger", "backup")
    os.truncate("market/ledger", 1000)
    command = [PROGRAM, "restore", "market", "backup"]

    # There's room for the kept copy, but not for the restored ledger.
    def limit_size():
        resource.setrlimit(resource.RLIMIT_FSIZE, (2000, 2000))

    failed = subprocess.run(command, capture_output=True, preexec_fn=limit_size)
    assert (failed.returncode, failed.stdout) == (1, b""), failed
    assert os.path.getsize("market/ledger") == 1000 and not os.path.exists("market/ledger.replaced")
    assert subprocess.check_output(command, text=True).startswith(f"entries restored: {count}\n")


# The backup has the first three entries, and all the rest are carried over.
def check_carry_over(count):
    with open("market/ledger", "r+b") as ledger:
        whole = ledger.read()
        ledger.seek(100)
        ledger.write(bytes(200))

    printed = subprocess.run([PROGRAM, "restore", "market", "early"], capture_output=True, text=True)
    assert printed.stdout.startswith(f"entries restored: {count}\n") and not printed.stderr, printed
    with open("market/ledger", "rb") as ledger:
        assert ledger.read() == whole


with running_daemon() as daemon:
    check_client_that_stops_reading()
    check_failed_write(daemon)
    check_longest_entry()
    shutil.copy("market/ledger", "early")
    confirmed = check_crowd()

with running_daemon():
    check_books(confirmed)

check_restore(len(confirmed) + 3)
check_carry_over(len(confirmed) + 3)
with running_daemon():
    check_books(confirmed)
