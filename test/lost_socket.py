#!/usr/bin/env python3
# Takes the built daemon's socket away, with stalled clients connected, or so that it can't return.
import contextlib
import os
import socket

from harness import connect, read_log, running_daemon, wait_for_log

SOCKET = "market/socket"


def connect_and_send(sent):
    connection = connect()
    connection.settimeout(0.2)
    with contextlib.suppress(TimeoutError):  # The buffers are full both ways.
        connection.sendall(sent)
    connection.settimeout(60)
    return connection


with running_daemon(ready_within=5) as daemon:
    stalls = [b"", b"sale\ta\tMarie\tcod\t41.5\tOlsen\t18", b"x\n" * 500_000]
    for number, sent in enumerate(stalls, 1):
        with connect_and_send(sent):
            os.remove(SOCKET)
            wait_for_log("listening again", seconds=5, count=number)

        with connect_and_send(f"sale\t{number}\tMarie\tcod\t1\tOlsen\t2\n".encode()) as client:
            assert client.makefile().readline() == f"confirmed\t{number}\n"

    daemon.terminate()
    assert daemon.wait(10) == 0

# It doesn't take the name from another program that's listening there.
with running_daemon(ready_within=5) as daemon, socket.socket(socket.AF_UNIX) as other:
    with connect_and_send(b"hello\n") as client:
        assert client.makefile().readline().startswith("refused")

    other.bind("market/other")
    other.listen()
    os.rename("market/other", SOCKET)
    assert daemon.wait(5) == 1 and "in use" in read_log(), read_log()

with running_daemon(ready_within=5) as daemon:
    os.rename("market", "moved")
    assert daemon.wait(5) == 1 and "folder doesn't exist" in read_log(), read_log()
