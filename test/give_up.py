#!/usr/bin/env python3
# Follows README.md's steps for giving up later entries, by running the very commands that it shows.
import os
import re
import shutil
import subprocess
from pathlib import Path

from harness import PROGRAM, running_daemon

README = (Path(__file__).resolve().parent.parent / "README.md").read_text(encoding="utf-8")
SECTION = README.split("### Giving up later entries\n")[1].split("\n#")[0]
STEPS = re.findall(r"\n\n((?: {4,}\S.*\n)+)", SECTION)
clients = []


def run(*arguments):
    return subprocess.run([PROGRAM, *arguments], input="", capture_output=True, text=True, timeout=60)


# Types a line while no daemon answers, and leaves the client running.
def leave_waiting(desk, line):
    pipes = {"stdin": subprocess.PIPE, "stdout": subprocess.PIPE, "stderr": subprocess.STDOUT}
    client = subprocess.Popen([PROGRAM, "clerk", "market", desk], text=True, **pipes)
    clients.append(client)
    print(line, file=client.stdin, flush=True)
    assert any("saved" in shown for shown in client.stdout), "it was never saved"


def stop_clients():
    while clients:
        clients[-1].kill()
        clients.pop().wait()


# If `stays_waiting`, the desk is left as by a client that was stopped before the answer came.
def confirm(line, stays_waiting=False):
    leave_waiting("ann", line)
    stop_clients()
    waiting = {path: path.read_bytes() for path in Path("ann").glob("*.waiting")}
    with running_daemon():
        assert run("clerk", "market", "ann").returncode == 0

    for path, contents in waiting.items() if stays_waiting else []:
        path.write_bytes(contents)


# Returns what the steps print. The operator stops the clients if told that a desk is in use.
def follow_steps():
    shown = ""
    for step in STEPS:
        shown += subprocess.run(["sh", "-c", step], stdout=subprocess.PIPE, text=True, timeout=60).stdout
        if "still in use: bob" in shown:
            stop_clients()

    return shown


# `places` has a word of each waiting entry, and the ledgers that should be shown to have its id.
def check_given_up(history, places):
    assert run("restore", "market", "backup").returncode == 1
    shown = follow_steps()
    with running_daemon():
        for desk in ["bob", "ann"]:
            run("clerk", "market", desk)

        assert run("history", "market").stdout == history, run("history", "market").stdout

    for word, ledgers in places.items():
        [id] = re.findall(rf"\.waiting:([\w-]+)\t.*{word}", shown)
        assert re.findall(rf"^(\S*ledger):.*\t{id}\t", shown, re.M) == ledgers, shown


def damage_ledger():
    ledger = Path("market/ledger")
    ledger.write_text(ledger.read_text().replace("Freja", "Freya"))


def take_backup():
    shutil.copy("market/ledger", "backup")
    return run("history", "market").stdout


def check_waiting_void():
    confirm("Marie, cod, 415, Olsen, 180")
    confirm("Havbris, ling, 12, Berg, 95")
    confirm("correct 1, Marie, cod, 41.5, Olsen, 180")
    history = take_backup()
    confirm("Freja, cod, 10, Dahl, 20")
    damage_ledger()
    leave_waiting("ann", "void 4")
    leave_waiting("bob", "Sol, hake, 5, Duarte, 30")
    stop_clients()
    check_given_up(history, {"void\t4": [], "Duarte": []})


# An entry may be in the backup, be damaged or intact after it, or never have been sent. Bob's
# client is still running.
def check_every_kind_of_waiting_entry():
    confirm("Marie, cod, 415, Olsen, 180", stays_waiting=True)
    history = take_backup()
    confirm("Freja, cod, 10, Dahl, 20", stays_waiting=True)
    confirm("correct 2, Havbris, ling, 12, Berg, 95", stays_waiting=True)
    damage_ledger()
    leave_waiting("bob", "void 1")
    restored, old = "market/ledger", "given-up/market/ledger"
    check_given_up(history, {"Olsen": [restored, old], "Dahl": [old], "Berg": [old], "void": []})


for check in [check_every_kind_of_waiting_entry, check_waiting_void]:
    os.makedirs(f"{check.__name__}/out")
    os.chdir(check.__name__)
    os.symlink(PROGRAM, "out/fishledger")
    try:
        check()
    finally:
        stop_clients()

    os.chdir("..")
