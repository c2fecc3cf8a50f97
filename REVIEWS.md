# Reviews

## 2027-01-06, of cd23e40

### What I tried
All with the built program. These found nothing:
- 411 kills and failed system calls during a restore, and 60 races of four restores.
- A ledger that's cut, or has a byte changed, added or removed, at every place after its header, each
  with a current backup and an older one.
- Links, pipes and folders as the backup or at a kept copy's name, and a restore beside a running
  daemon, also with its ledger or its market moved away.
- 4,000 random sales and changes from 20 clients, with retries, against a model of the totals.
- Odd names and numbers, the limits' edges, a cut-off request, a client that doesn't read, the books
  piped into a clerk, and three drills.
- A million entries, half of them one chain of corrections. `restore` and each listing took 2.1 s or less.

I didn't try power cuts, or a second user.

### Bugs, worst first
Each begins as the ticket's cases do. A new `market` confirms `sale a Marie cod 415 Olsen 180`,
`sale b Havbris ling 12 Berg 95` and `correct k 1 Marie cod 41.5 Olsen 180`, and its ledger is copied to
`backup`. C is `sale c Freja cod 10 Dahl 20`. The daemon is stopped for each restore.

1. **A restore succeeds, and the bills then lack a confirmed sale.**
   - Input: C is confirmed as #4, and the ledger is copied to `busy` between C's line and its mark. A
     loop of real `cp` hit that at the first try. This makes the same file:
     `{ head -n 2 backup; tail -n +3 market/ledger; } > busy`. Run `restore market busy`, and then
     `totals market buyers`.
   - Right: the row `Dahl,1,10.000,200.00` and the sum 8810.00, as before the restore, or else a refusal
     or a warning. README.md says that a restore which would drop a confirmed sale is refused, and that
     the books can be printed with no daemon.
   - Seen: `entries restored: 3`, and then no Dahl and the sum 8610.00. Both exit with 0, with no warning.
     `history` lacks #4 too. It's back after the daemon's next start. NOTES.md says that a start may
     have more entries than were counted, but not that the bills are short until then.

2. **README.md's way to mend a ledger from an older backup fails on ordinary damage.**
   - Input: confirm 30 more sales, take `backup` again, and confirm #34. Zero a sector that lies wholly
     within the backup's entries: `dd if=/dev/zero of=market/ledger bs=512 seek=1 count=1 conv=notrunc`.
     The restore is refused and points to "Backups", so run the two `mended` commands there.
   - Right: `entries restored: 34`. README.md offers this "where the damage is in entries that the
     backup has", and #34's line is intact.
   - Seen: exit code 4, `the backup is damaged at line 36 (byte 2537): the file ends before its confirmed
     sales do`. The only other way that README.md gives is to give the later sales up.
   - It also ends with 4 if the only damage is an `x` for #2's newline, or if the backup ends with an
     unfinished write, as in the ticket's case 6.

3. **An exact copy of the ledger is refused, for lacking an entry that was never confirmed.**
   - Input: after the mark, put a batch of #4 and #5 whose first 20 bytes are zeros, as a power cut may
     leave it. Copy that ledger to `backup`. Change `Havbris` to `Havbriz` in the ledger, and restore.
   - Right: `entries restored: 3`. The ticket says that an unfinished last write isn't damage, the backup
     has every confirmed entry, and a daemon on those bytes trims both lines as never confirmed.
   - Seen: exit code 1, `the backup lacks the ledger's entry #5 … Use a later backup`, though the backup
     has that very line. The `mended` commands get the same refusal. NOTES.md's "all the intact lines"
     describes this, but then no backup that the market ever had can be restored.

4. **A restore overwrites an earlier kept copy through a link.**
   - Input: restore twice, remove market/ledger.replaced, and run `ln -sf ledger.2.replaced market/ledger`.
     Change `Havbris` to `Havbriz` in ledger.2.replaced, and restore again.
   - Right: a refusal, with ledger.2.replaced unchanged. Rule 17 says that an earlier kept copy is never
     altered, and NOTES.md that a link's file is replaced "unless that's a kept copy".
   - Seen: it succeeds, and ledger.2.replaced has the backup's bytes. Its old ones aren't lost, but are
     in a new ledger.replaced.

### For the owner to decide
README.md or NOTES.md names each of these gaps, at least in part. I tried them, and they can hurt.
- **Giving later entries up can void the wrong sale, or count one twice.** C is #4, and the ledger is
  damaged. Ann's desk has `void 4` waiting, and Bob's has a sale to Duarte. After README.md's
  `mv -T market market.old` and restore, Duarte's sale became #4 and Ann's void removed it, while C,
  entered again, stayed on the bill. And when C itself was still waiting on a desk, entering it again as
  told recorded it twice. NOTES.md says to let the clients finish first, but no daemon starts on a
  damaged ledger, and "Backups" doesn't mention the desks. What should become of waiting entries?
- **If the old ledger can't be read, an older backup is accepted with no warning.** After C, I gave the
  ledger CR LF line ends, as an editor may. `backup` was restored, and #4 was given out again, though C
  and the mark were plain to see in the kept copy. An emptied ledger does the same, and a missing one
  takes the older backup even beside a kept copy that has C. Should it say that it couldn't compare?
- **A damaged line is only compared by size.** A market whose one sale had a changed byte, and whose mark
  was intact, took another market's longer backup. README.md's limit says that this needs a lost mark too.
- **A refusal isn't remembered.** `void v 4` was refused, C became #4, and the same request then voided C.
  So a mistyped number can void someone else's sale, if a crash swallows the first reply.

A missing ledger at startup, an unreadable mark, a line changed under a running daemon and a sale pasted
after a blank line all behave as README.md says. The owner settled those in the ticket of 6c8e81e.

NOTES.md says that a restore follows a ledger that's a symbolic link. That only holds within the market's
folder. If the link leads out of it, `restore`, `serve` and `list` all say `access is denied`.

## 2027-01-07, of 1ebe5c7

The code is the same as in the review above, so its four bugs still stand. That one was mostly about
restores. This one is about the clerk's client, the running daemon, the drill and taking backups.

### What I tried
All with the built program. Apart from what's listed below, these found nothing:
- 234 kills and failed system calls in a clerk's client, each followed by a restart. 423 in a daemon,
  from a start that has lines to keep, through sales, changes and retries.
- 320 files that a power cut could leave of one batch, with sectors lost or the end missing. After the
  retries, the totals were exact each time.
- 300 restarts of the daemon under six clerks and 18,000 sales, while `history` ran 5,615 times. It never
  reported damage, or took back a row.
- Flushes that take 12 s, with the socket deleted or SIGTERM sent meanwhile. A file size limit, and a
  failed batch with more connections open than the daemon has room for.
- Closed and full standard streams, a desk that's moved or removed while in use, a desk in the market's
  folder, 40,000 entries saved on one desk, and odd or linked paths for the market.
- 41 odd typed lines, and 300 requests sent at once on one connection.
- Ten drills, with up to 600 clerks, 50,000 lots or 1,500 kills. Four more were stopped by signals, and
  left no process behind.

I didn't try a real power cut, or a second user.

### Bug
It begins as the ticket's cases do, with #1 corrected by #3, but the daemon is left running.

1. **A client that's stopped as it sets an entry aside never tells the clerk, then or later.**
   - Input: run `clerk market ann`, and type `correct 1, Marie, cod, 4.15, Olsen, 180`, which the daemon
     refuses. Press Ctrl-C just as ann/0000000001.set-aside appears, and then run the client again with no
     input. To have time for that, slow its disk with `strace -fo trace -e inject=fsync:delay_enter=500ms`.
     Without strace, a SIGINT, SIGHUP or SIGTERM within 5 ms of `saved:` hit it in 20 of 600 tries.
   - Right: one of the two runs prints `refused: …` and where the entry is kept. NOTES.md says that "the
     clerk is told where", and README.md that she's told which entry is the latest. A confirmation does
     survive a stop, by being shown again.
   - Seen: the first run prints only `saved: correct #1 to 4.150 kg …`. The second prints nothing and exits
     with 0, as if all were confirmed. Olsen is still billed for 41.500 kg.
   - A sale can go missing in the same way. Save `Freja, cod, 10, Dahl, 20` with no daemon, stop the client,
     change a byte of its file on the desk, and stop the next run as above. No run says `damaged`, the one
     after exits with 0, and the sale that was shown as saved is on no bill.
   - The refusal is lost too if the desk's flush fails at that moment, or the write to standard output
     does. That run reports the system's error and exits with 1, but doesn't say that anything was refused.

### For the owner to decide
- **README.md's backup command can replace the only good backup with one that can't be restored.** It
  always writes to `backup`, and nothing checks the copy. I took a backup, changed `Havbris` to `Havbriz`
  in place under the running daemon, confirmed another sale, and took the backup again, with exit code 0.
  At the next start, `serve` and `restore` both exited with 4. Should "Backups" use a new name each time,
  and show how to check a copy?
- **A copy of a busy ledger is often refused, though every line in it is intact.** README.md says that it
  "may count as damaged". With six clerks fed at full speed, that was 13 of 40 copies of a ledger of 100,000
  entries, and none of 40 at a few thousand. It only shows at the restore, as `more than one batch follows
  the mark`, and README.md gives no way on from there. Should `restore` take such a copy?
- **A client that floods the socket can delay a clerk by seconds,** though rule 7 says that none can hold up
  the others. One sent `x` without a newline for a second, hung up, and did that again. A clerk's ten sales
  then took 4.1 s instead of 0.06 s, in three of four tries, and up to 9.1 s with three such clients. Nothing
  was lost, and a connection that was already open was answered at once. It looks like the server library's
  way of holding off new callers, so I don't count it as a bug. Is it within rule 7?
- **Names that look the same get separate bills.** README.md says that names match exactly. `Olsen` with a
  no-break or zero-width space after it, as pasted text may have, got a row of its own. So did each of
  Unicode's two spellings of `Åse`. The sums were right, but a bill made from one row is short. Should such
  names be matched, or refused?
- **A private ledger comes back readable by all, if it was lost.** With the ledger and `backup` at mode 600,
  I removed the ledger and restored under umask 022, and it had mode 644. NOTES.md only speaks of the old
  ledger's permissions. Should it take the backup's when there's no old one?
