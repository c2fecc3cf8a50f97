#!/usr/bin/env python3
# Follows README.md's steps for giving up later entries, by running the very commands that it shows.
import os
import re
import shutil
import subprocess
from pathlib import Path

PROGRAM = os.environ["PROGRAM"]
README = (Path(__file__).resolve().parent.parent / "README.md").read_text(encoding="utf-8")
SECTION = README.split("### Giving up later entries\n")[1].split("\n#")[0]
STEPS = re.findall(r"\n\n((?: {4,}\S.*\n)+)", SECTION)
running = []


def run(*arguments, typed=""):
    command = [PROGRAM, *arguments]
    return subprocess.run(command, input=typed, capture_output=True, text=True, timeout=60)


def start(*arguments):
    pipes = {"stdin": subprocess.PIPE, "stdout": subprocess.PIPE, "stderr": subprocess.STDOUT}
    running.append(subprocess.Popen([PROGRAM, *arguments], text=True, **pipes))
    return running[-1]


def wait_for(process, word):
    assert any(word in line for line in process.stdout), f"it never said {word}"


def stop_all():
    while running:
        running[-1].kill()
        running.pop().wait()


def start_daemon():
    wait_for(start("serve", "market"), "ready")


def confirm(*lines):
    start_daemon()
    assert run("clerk", "market", "ann", typed="".join(f"{line}\n" for line in lines)).returncode == 0
    stop_all()


# Types a line while no daemon answers, and leaves the client running.
def leave_waiting(desk, line):
    client = start("clerk", "market", desk)
    print(line, file=client.stdin, flush=True)
    wait_for(client, "saved")


def follow(step):
    return subprocess.run(["sh", "-c", step], capture_output=True, text=True, timeout=60).stdout


def check_steps():
    confirm(
        "Marie, cod, 415, Olsen, 180",
        "Havbris, ling, 12, Berg, 95",
        "correct 1, Marie, cod, 41.5, Olsen, 180",
    )
    shutil.copy("market/ledger", "backup")
    history = run("history", "market").stdout
    confirm("Freja, cod, 10, Dahl, 20")
    ledger = Path("market/ledger")
    ledger.write_text(ledger.read_text().replace("Freja", "Freya"))
    leave_waiting("ann", "void 4")
    leave_waiting("bob", "Sol, hake, 5, Duarte, 30")
    stop_all()
    assert run("restore", "market", "backup").returncode == 1

    shown = "".join(follow(step) for step in STEPS)
    start_daemon()
    for desk in ["bob", "ann"]:
        run("clerk", "market", desk)

    assert run("history", "market").stdout == history, run("history", "market").stdout
    assert "\tvoid\t4\t" in shown and "\tSol\thake\t5.000\tDuarte\t30.00\t" in shown, shown


os.mkdir("out")
os.symlink(PROGRAM, "out/fishledger")
try:
    check_steps()
finally:
    stop_all()
