# Notes

## Open questions about the spec
There are none.

## Rules that must always hold
An entry is a sale or a change, and a change is a correction or a void.

1. Nobody is given an entry's number until the entry is on the disk, so a failed flush confirms nothing.
   From then on it's always in the ledger under that number. A restart never throws away an intact entry
   that directly continues the ledger, since it may have been confirmed.
2. A retry is recorded once, even after a crash, and two real sales with identical details both count.
3. Recovery trims only an unfinished last write. Damage before that stops the daemon with an explanation,
   and leaves the file as it is.
4. An entry that a clerk saw saved is sent again until the daemon answers it, and is in the end shown as
   confirmed or as set aside. One that was shown as refused is never sent again.
5. Only one daemon writes a ledger, and no client can hold up the others.
6. A line that was cut off never becomes an entry.
7. A change replaces its sale's latest entry, and never rewrites or removes it. No entry is replaced twice,
   whatever is retried, raced or cut short by a crash, and a void is never voided.
8. A sale counts at most once, as its latest entry has it. Totals are exact, and the buyers' and the
   boats' add up to the same sums.
9. A restore loses nothing. It leaves the old ledger or the restored one, never a mixture, and only reports
   success once the restored ledger and a kept copy of the old one are on the disk. It never alters the
   backup or an earlier kept copy. It has no option to drop a confirmed entry, and never succeeds without
   a warning while the books lack one that the old ledger had confirmed. README.md's limits give the two
   exceptions: a line that's past reading, even the last, is only compared by size and brings no warning,
   and a kept copy can be overwritten if the ledger is a link to it.

## Other rules that a user would notice
### Entries
- A weight is above 0, with up to 3 decimal places. A price is 0 or more, with up to 2. A number that needs
  more is refused, and never rounded. So is one with an exponent, such as `1e3`. `+5`, `.5`, `5.`, `007`
  and `41.5000` are accepted.
- A name is 1 to 200 bytes of printable text. An id is 1 to 64 letters, digits and dashes. A request over
  1,024 bytes is refused.
- A change's N is from 1 to 9,223,372,036,854,775,807, and may have zeros in front. A clerk may put `#`
  before it, but a request may not.
- A typed `correct` or `void` may be in any case, with spaces or tabs around it. A line that begins with
  either word and then a digit or `#` is never a sale, so a boat called `void 1` needs quotes.
- An id that's taken is refused first, then an N that's missing or replaced, and then a second void. A
  refusal isn't remembered, so a refused change that's sent again is judged anew.
- A correction that alters no detail is recorded like any other.
- An entry's time is when the daemon wrote it, in UTC.

### The clerk's client
- One clerk's entries are recorded in the order they were typed, one at a time.
- It tries again 50 ms after finding no daemon, and 1 s after `failed`. It waits 10 s for an answer. At the
  end of its input, it waits until every entry is answered.
- After a stop, it shows its unanswered entries as `waiting`. It may then show a confirmation for a second
  time, with the same number.
- A last line without a newline is neither saved nor sent. Unless it's blank, the client says so.
- An entry that's refused, or damaged on the desk, is set aside there as N.set-aside, or if that's taken as
  N.2.set-aside and so on. An empty file with `.untold` added to that name stays until the clerk has been
  told where. A later run that finds one tells the clerk, though not the daemon's reason. A run that's
  stopped before it has moved a refused entry leaves it waiting, and it's sent again.
- It exits with 1, once the other entries are answered, if a line was mistyped or cut off, or if it told of
  an entry that was set aside. It says why and exits with 1 at once if it can't save an entry, open one
  that's waiting, or make or remove a `.untold` file.
- It ignores files on the desk that aren't its own.

### The daemon
- After a failed write or flush, it answers `failed` and stays up. Before the next batch it trims the failed
  one, or exits with 4 if an entry that it confirmed is no longer there.
- A start takes up the next batch's entries from after the mark, with their numbers and times, and logs how
  many. They end at the first line that isn't whole and intact, is from another batch, lacks the next
  number, repeats an id, or is a change that would be refused. If it can't save or rewrite them, as on a
  full disk, it says why and exits with 1, and they're still there for the next start.
- A start removes a ledger.keeping that doesn't continue the ledger beside it.
- After the mark, more than one batch counts as damage. So does a second mark, or a first line that's an
  intact entry but not the next one. `list`, `history` and `totals` report the same damage as the daemon.
- If the mark can't be read but every line is whole, the daemon rewrites the mark. An unfinished line after
  such a mark counts as damage.
- It logs that it has started a new ledger. Retries are only recognized within one ledger, so let the
  clients finish before you move it, or else move their desks aside too.
- A client is cut off if it reads nothing for 5 s while a reply is stuck, or is silent for 60 s. When the
  daemon has no room for a new connection, it cuts off one that has been silent for 5 s.
- If its socket is deleted, moved or replaced, it closes its connections, listens there again within 5 s,
  and logs that. It replaces a dead socket at that name, but not a live one or any other file. If it can't
  listen, it says why and exits with 1.

### The books and the drill
- A name that a spreadsheet would run as a formula gets a `'` in front. `totals` matches names without it,
  and sorts them in byte order.
- `--from` and `--to` take digits, from 1. If `--from` is above `--to`, no sale is in the range.
- The drill makes a change for every five lots, and every third change has a rival. Its seed repeats the
  lots, but which entries are changed depends on the timing.

### Restores
- The backup is judged before a restore looks for a daemon or makes the market's folder. It has to be a
  regular file, and not the market's own ledger, even through a hard or symbolic link.
- A ledger is damaged if a daemon wouldn't start on it. So one whose mark alone is torn needs a backup with
  all that a start would take up, as any undamaged one does.
- Two files agree on an entry if its number, id and details match, and the backup's time is then the one
  saved. They disagree if the ledger's mark doesn't fall at the end of one of the restored lines, or if the
  damaged line before it shows another time, entry and checksum.
- A line is carried over even if it was moved, or the newline before it is gone. One that begins beyond the
  mark's size, right after damage, never stands in for a confirmed entry, since a failed write may have
  left it.
- If what follows a damaged ledger's mark is damage too, none of its intact lines is left out. Nor is one in
  its ledger.keeping. After a mark that's out of date, a broken last line may have been confirmed, so the
  backup has to cover it.
- The restored ledger has the entries that a start would take up from after the backup's mark, and those in
  ledger.keeping that continue them, even if there was no ledger. Its mark covers them all, and it has no
  unfinished write. ledger.keeping is left for the next start to remove.
- The warning about a mark that can't be read comes even if every line is whole. It comes before the ledger
  is replaced, and the restore fails with 1 if it can't be printed.
- If the ledger is a symbolic link, a restore replaces the file that it leads to. It refuses if that's a
  kept copy, but only looks at those up to the first name that's free.
- The restored ledger has the old one's permissions, and the kept copy has them less the umask.
- A restore that fails removes its kept copy if the ledger wasn't replaced. One that's killed, or whose
  disk goes on failing, may leave it, and the next restore then makes another. One that can't print its
  count says that it has restored, and exits with 1.
