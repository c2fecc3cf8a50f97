# Reviews

## 2027-01-06, of cd23e40

### What I tried
All with the built program. These found nothing:
- 411 kills and failed system calls during a restore, and 60 races of four restores.
- A ledger that's cut, or has a byte changed, added or removed, at every place after its header, each
  with a current backup and an older one.
- Links, pipes and folders as the backup or at a kept copy's name, and a restore beside a running
  daemon, also with its ledger or its market moved away.
- 4,000 random sales and changes from 20 clients, with retries, against a model of the totals.
- Odd names and numbers, the limits' edges, a cut-off request, a client that doesn't read, the books
  piped into a clerk, and three drills.
- A million entries, half of them one chain of corrections. `restore` and each listing took 2.1 s or less.

I didn't try power cuts, or a second user.

### Bugs, worst first
Each begins as the ticket's cases do. A new `market` confirms `sale a Marie cod 415 Olsen 180`,
`sale b Havbris ling 12 Berg 95` and `correct k 1 Marie cod 41.5 Olsen 180`, and its ledger is copied to
`backup`. C is `sale c Freja cod 10 Dahl 20`. The daemon is stopped for each restore.

1. **A restore succeeds, and the bills then lack a confirmed sale.**
   - Input: C is confirmed as #4, and the ledger is copied to `busy` between C's line and its mark. A
     loop of real `cp` hit that at the first try. This makes the same file:
     `{ head -n 2 backup; tail -n +3 market/ledger; } > busy`. Run `restore market busy`, and then
     `totals market buyers`.
   - Right: the row `Dahl,1,10.000,200.00` and the sum 8810.00, as before the restore, or else a refusal
     or a warning. README.md says that a restore which would drop a confirmed sale is refused, and that
     the books can be printed with no daemon.
   - Seen: `entries restored: 3`, and then no Dahl and the sum 8610.00. Both exit with 0, with no warning.
     `history` lacks #4 too. It's back after the daemon's next start. NOTES.md says that a start may
     have more entries than were counted, but not that the bills are short until then.

2. **README.md's way to mend a ledger from an older backup fails on ordinary damage.**
   - Input: confirm 30 more sales, take `backup` again, and confirm #34. Zero a sector that lies wholly
     within the backup's entries: `dd if=/dev/zero of=market/ledger bs=512 seek=1 count=1 conv=notrunc`.
     The restore is refused and points to "Backups", so run the two `mended` commands there.
   - Right: `entries restored: 34`. README.md offers this "where the damage is in entries that the
     backup has", and #34's line is intact.
   - Seen: exit code 4, `the backup is damaged at line 36 (byte 2537): the file ends before its confirmed
     sales do`. The only other way that README.md gives is to give the later sales up.
   - It also ends with 4 if the only damage is an `x` for #2's newline, or if the backup ends with an
     unfinished write, as in the ticket's case 6.

3. **An exact copy of the ledger is refused, for lacking an entry that was never confirmed.**
   - Input: after the mark, put a batch of #4 and #5 whose first 20 bytes are zeros, as a power cut may
     leave it. Copy that ledger to `backup`. Change `Havbris` to `Havbriz` in the ledger, and restore.
   - Right: `entries restored: 3`. The ticket says that an unfinished last write isn't damage, the backup
     has every confirmed entry, and a daemon on those bytes trims both lines as never confirmed.
   - Seen: exit code 1, `the backup lacks the ledger's entry #5 … Use a later backup`, though the backup
     has that very line. The `mended` commands get the same refusal. NOTES.md's "all the intact lines"
     describes this, but then no backup that the market ever had can be restored.

4. **A restore overwrites an earlier kept copy through a link.**
   - Input: restore twice, remove market/ledger.replaced, and run `ln -sf ledger.2.replaced market/ledger`.
     Change `Havbris` to `Havbriz` in ledger.2.replaced, and restore again.
   - Right: a refusal, with ledger.2.replaced unchanged. Rule 17 says that an earlier kept copy is never
     altered, and NOTES.md that a link's file is replaced "unless that's a kept copy".
   - Seen: it succeeds, and ledger.2.replaced has the backup's bytes. Its old ones aren't lost, but are
     in a new ledger.replaced.

### For the owner to decide
README.md or NOTES.md names each of these gaps, at least in part. I tried them, and they can hurt.
- **Giving later entries up can void the wrong sale, or count one twice.** C is #4, and the ledger is
  damaged. Ann's desk has `void 4` waiting, and Bob's has a sale to Duarte. After README.md's
  `mv -T market market.old` and restore, Duarte's sale became #4 and Ann's void removed it, while C,
  entered again, stayed on the bill. And when C itself was still waiting on a desk, entering it again as
  told recorded it twice. NOTES.md says to let the clients finish first, but no daemon starts on a
  damaged ledger, and "Backups" doesn't mention the desks. What should become of waiting entries?
- **If the old ledger can't be read, an older backup is accepted with no warning.** After C, I gave the
  ledger CR LF line ends, as an editor may. `backup` was restored, and #4 was given out again, though C
  and the mark were plain to see in the kept copy. An emptied ledger does the same, and a missing one
  takes the older backup even beside a kept copy that has C. Should it say that it couldn't compare?
- **A damaged line is only compared by size.** A market whose one sale had a changed byte, and whose mark
  was intact, took another market's longer backup. README.md's limit says that this needs a lost mark too.
- **A refusal isn't remembered.** `void v 4` was refused, C became #4, and the same request then voided C.
  So a mistyped number can void someone else's sale, if a crash swallows the first reply.

A missing ledger at startup, an unreadable mark, a line changed under a running daemon and a sale pasted
after a blank line all behave as README.md says. The owner settled those in the ticket of 6c8e81e.

NOTES.md says that a restore follows a ledger that's a symbolic link. That only holds within the market's
folder. If the link leads out of it, `restore`, `serve` and `list` all say `access is denied`.
