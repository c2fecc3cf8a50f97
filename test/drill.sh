#!/bin/sh
# Runs the crash drill with real processes, and checks its ledger without the program's help.
set -eu

"$PROGRAM" drill hall --sales 1000 --kills 40 > report || { cat report; exit 1; }
grep -qx 'The books balance.' report
test "$(tail -n +3 hall/ledger | wc -l)" = 1000
test "$(tail -n +3 hall/ledger | cut -f 4 | sort -u | wc -l)" = 1000
test -z "$(ls hall/desk-*/ | grep waiting)"
