#!/usr/bin/env python3
# Runs README.md's example in one shell, from a sale to a restore, and expects just what it shows.
import contextlib
import os
import re
import signal
import subprocess
import textwrap
from pathlib import Path

from harness import PROGRAM

README = (Path(__file__).resolve().parent.parent / "README.md").read_text(encoding="utf-8")
EXAMPLE = README.split("### Giving up later entries\n")[0]

# On a busy machine, the daemon may need more than the second that the example gives it.
script = "set -e; sleep() { until test -S market/socket; do command sleep 0.1; done; }\n"
expected = ""
for is_output, block in re.findall(r"(That prints:)?\n\n((?: {4}\S.*\n)+)", EXAMPLE):
    if is_output:
        expected += textwrap.dedent(block)
    else:
        script += block

os.mkdir("out")
os.symlink(PROGRAM, "out/fishledger")
with subprocess.Popen(["sh", "-c", script], stdout=subprocess.PIPE, text=True, start_new_session=True) as shell:
    try:
        printed, _ = shell.communicate(timeout=60)
    finally:
        with contextlib.suppress(ProcessLookupError):  # The example has stopped its daemon.
            os.killpg(shell.pid, signal.SIGKILL)

assert shell.returncode == 0 and printed == expected and "entries restored" in printed, printed
