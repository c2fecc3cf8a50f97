#!/bin/sh
# Tests the built program, $PROGRAM, with real files, sockets and signals. It runs in an empty folder.
set -eu

# Runs a command, saves what it prints in the files out and err, and checks its exit code.
expect_exit() {
  expected_code=$1
  shift
  code=0
  "$@" > out 2> err || code=$?
  if [ "$code" != "$expected_code" ]; then
    echo "$*: expected exit code $expected_code, but got $code: $(cat err)"
    exit 1
  fi
}

expect_text() {
  grep -qF -- "$2" "$1" || { echo "expected '$2' in $1, but got: $(cat "$1")"; exit 1; }
}

wait_for_text() {
  for _ in $(seq 300); do
    if grep -qsF -- "$2" "$1"; then return; fi
    sleep 0.1
  done
  expect_text "$1" "$2"
}

start_daemon() {
  rm -f log
  "$PROGRAM" serve market 2> log &
  daemon=$!
  wait_for_text log ready
}

trap 'kill -KILL $daemon 2> /dev/null || true' EXIT

start_daemon
expect_exit 3 "$PROGRAM" serve market
mkdir linked
ln market/ledger linked/ledger
expect_exit 3 timeout 10 "$PROGRAM" serve linked

# A kill leaves neither the lock nor the socket in the way.
kill -KILL $daemon
wait $daemon || true
printf 'half a li' >> market/ledger

# A clerk saves its sales while the daemon is away, and sends them when it returns.
printf 'Marie, cod, 41.5, Olsen, 180\nMarie, cod, 41.5, Olsen, 180\n' > typed
timeout 60 "$PROGRAM" clerk market desk < typed > shown &
clerk=$!
wait_for_text shown 'not confirmed yet'
start_daemon
expect_text log 'trimmed an unfinished write of 9 bytes'
wait $clerk
expect_text shown 'confirmed #2: 41.500 kg of cod from Marie to Olsen at 180.00'
expect_exit 0 "$PROGRAM" list market
test "$(grep -c ',Marie,cod,41.500,Olsen,180.00$' out)" = 2

# An entry that's set aside while nothing can be printed is told of by the next run, and no later one.
echo rubbish > desk/0000000001.waiting
expect_exit 1 sh -c '"$PROGRAM" clerk market desk < /dev/null > /dev/full'
expect_exit 1 "$PROGRAM" clerk market desk < /dev/null
expect_text out "damaged: an entry can't be read, and is kept in desk/0000000001.set-aside"
expect_exit 0 "$PROGRAM" clerk market desk < /dev/null
test ! -s out

# With the mark from before it put back, a sale is taken up just as it was.
head -n 2 market/ledger > old_header
echo 'Havbris, ling, 12, Berg, 95' | expect_exit 0 timeout 60 "$PROGRAM" clerk market desk
kill -KILL $daemon
wait $daemon || true
cp market/ledger whole
cat old_header 1<> market/ledger
start_daemon
expect_text log 'kept 1 sale from after the mark'
cmp whole market/ledger

kill -TERM $daemon
wait $daemon

# Even in the last sale, damage isn't taken for an unfinished write.
sed -i '$s/95.00/45.00/' market/ledger
cp market/ledger damaged
expect_exit 4 timeout 10 "$PROGRAM" serve market
expect_text err 'damaged at line 5'
cmp damaged market/ledger

# A refused restore changes nothing, and doesn't even make a missing market.
mkfifo pipe
head -n 4 whole | tail -n 2 | cat old_header - > stale
expect_exit 4 "$PROGRAM" restore new/market damaged
expect_text err 'the backup is damaged at line 5'
for backup in nowhere no/where pipe desk market/ledger stale; do
  expect_exit 1 timeout 10 "$PROGRAM" restore market $backup
  test ! -s out
done
expect_text err "lacks the ledger's entry #3"
cmp damaged market/ledger
test ! -e market/ledger.replaced
test ! -e new

expect_exit 0 "$PROGRAM" restore new/market whole
cmp whole new/market/ledger
expect_exit 0 "$PROGRAM" restore market whole
printf 'entries restored: 3\nthe old ledger is kept in market/ledger.replaced\n' | cmp - out
cmp damaged market/ledger.replaced
cmp whole market/ledger

# A restore that can't print its count says that it's done.
mkdir unheard
cp damaged unheard/ledger
expect_exit 1 sh -c '"$PROGRAM" restore unheard whole > /dev/full'
expect_text err "restored, but couldn't print that"
cmp whole unheard/ledger
cmp damaged unheard/ledger.replaced

# A name is taken even by a link that leads out of the market.
ln -s ../damaged market/ledger.2.replaced
expect_exit 0 "$PROGRAM" restore market whole
expect_text out 'kept in market/ledger.3.replaced'
start_daemon
expect_exit 3 "$PROGRAM" restore market whole
