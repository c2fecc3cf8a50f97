#!/bin/sh
# Runs the crash drill with real processes, and checks its ledger without the program's help.
set -eu

"$PROGRAM" drill hall --sales 1000 --kills 40 > report || { cat report; exit 1; }
grep -qx 'The books balance.' report
tail -n +3 hall/ledger > entries
test "$(awk -F '\t' 'NF == 10' entries | wc -l)" = 1000
test -z "$(cut -f 4 entries | sort | uniq -d)"

# The other lines are changes, and no two of them replace the same entry.
awk -F '\t' 'NF != 10' entries > changes
test "$(cut -f 5 changes | sort -u | paste -s -d ' ')" = 'correct void'
test -z "$(cut -f 6 changes | sort | uniq -d)"
test -z "$(ls hall/desk-*/ | grep waiting)"
