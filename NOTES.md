# Notes

## Open questions about the spec
- **Should a restore warn whenever the ledger's last confirmed line is past reading?** Such a line can only
  be compared with the backup's by size. If the backup has another entry of just that size there, as another
  market's might, the restore succeeds with no warning, against rule 18. The ticket only asks for a warning
  when the mark can't be read, so README.md gives this as a limit.

## Rules that must always hold
A change, which is a void or a correction, is an entry as a sale is. All that this page says of a sale's
entry holds for a change too, except that a change has to keep rules 11 and 12 to be recorded.

1. A sale that a clerk saw confirmed is always in the ledger, under the number that the clerk saw.
2. A failed flush confirms nothing.
3. A retry is recorded once, even after a crash.
4. Two real sales with identical details both count.
5. Recovery trims only an unfinished last write. Damage before that stops the daemon with an
   explanation, and leaves the file as it is.
6. An entry that a clerk saw saved is sent again until the daemon answers it.
7. Only one daemon writes a ledger, and no client can hold up the others.
8. A restart never throws away an intact sale that directly continues the ledger, and its retry is
   still recorded once.
9. Nobody is given a sale's number until that sale is really on the disk.
10. A line that was cut off never becomes a sale.
11. A change replaces an earlier entry, which is its sale's latest. No entry is replaced twice,
    whatever is retried, raced or cut short by a crash.
12. A void is never voided.
13. A sale counts at most once, as its latest recorded entry has it.
14. A change never rewrites or removes an earlier entry.
15. Totals are exact, and the buyers' totals and the boats' totals add up to the same sums.
16. A restore that fails or is cut short leaves the ledger as it was or the restored one, never a mixture.
    It only reports success once the restored ledger and the kept copy are on the disk.
17. A restore never alters the backup or an earlier kept copy, and never loses the ledger that it replaces.
18. A restore never drops a confirmed entry that it can know of, and has no option to. It never reports
    success, without a warning, while the books lack an entry that the ledger it replaced had confirmed.
19. Every entry that a clerk saw saved is, in the end, shown as confirmed or as set aside. One that was
    shown as refused is never sent again.

## Other rules that a user would notice
- A weight is in kilograms, above 0, with up to 3 decimal places. A price is 0 or more, with up to 2.
  A number that needs more is refused, and never rounded. So is one with an exponent, such as `1e3`,
  whether it's typed or sent to the socket. `+5`, `.5`, `5.`, `007` and `41.5000` are accepted.
- A name is 1 to 200 bytes of printable text. A clerk puts quotes around one that has a comma.
- An id is 1 to 64 letters, digits and dashes. A request over 1,024 bytes is refused.
- A change's N may have zeros in front. One that's 0, or above 9,223,372,036,854,775,807, is malformed.
  At the socket it has no `#`. A typed change may have spaces or tabs before its word, and after it.
- An id that's taken is refused first, then an N that's missing or replaced, and then a second void.
  The first is worded `that id belongs to a sale with other details`, even if a change has the id.
  A refusal isn't remembered, so a refused change that's sent again is judged anew.
- A correction that alters no detail is recorded like any other.
- A sale's time is when the daemon wrote it, in UTC, and not when the clerk typed it.
- One clerk's sales are recorded in the order they were typed, one at a time.
- A client tries again 50 ms after finding no daemon, and 1 s after `failed`. It waits 10 s for an
  answer. At the end of its input, it waits until every entry is answered.
- A client that's stopped keeps its entries, and shows them as `waiting` at its next start. It may
  then show a confirmation for a second time, with the same number.
- An entry that's damaged on the desk, or that the daemon refuses, is kept there as N.set-aside, or
  if that's taken as N.2.set-aside and so on, and the clerk is told where. That, or a mistyped line,
  makes the client exit with 1 once the other entries are confirmed.
- An empty file with `.untold` added to that name stays until the clerk has been told. A later run that
  finds one says what was set aside, but not the daemon's reason. A run that's stopped before it has moved
  a refused entry leaves it waiting, and it's sent again. One that can't make or remove that file says why,
  and exits with 1.
- A client that can't save an entry, or can't open one that's waiting, stops at once. It ignores
  files on the desk that aren't its own.
- After a failed write or flush, the daemon answers `failed` and stays up. Before the next batch it
  trims the failed one, or exits with 4 if a sale that it confirmed is no longer there.
- A start that can't save or rewrite the sales that it has to keep, as on a full disk, says why and
  exits with 1. They're still there for the next start.
- The sales that a start keeps end at a line from an earlier batch, even if it has the next number.
  A ledger.keeping that doesn't continue the ledger beside it is removed.
- If the mark can't be read but every line is whole, the daemon keeps them all and rewrites the mark.
  It can't tell then whether whole lines are missing from the end. An unfinished line after such a
  mark counts as damage. That can happen if a disk loses a cut that it had flushed, and then garbles
  the mark in a power cut.
- If more than one batch follows the mark, as in a copy of a busy ledger, that counts as damage. So
  does a second mark, or a whole sale right after the mark that isn't the next one. `list` reports
  the same damage as the daemon, after printing the sales before it.
- If the ledger is missing at startup, the daemon starts a new one and logs that. Retries are only
  recognized within one ledger, so let the clients finish before you move it. If they can't, move their
  desks aside too, as README.md's steps for giving up later entries do.
- A client is cut off if it reads nothing for 5 s while a reply is stuck, or is silent for 60 s.
  When the daemon has no room for a new connection, it cuts off one that has been silent for 5 s.
- A daemon that has lost its socket closes its open connections as it listens again, and their clients
  send again. It replaces a dead socket at that name, but not a live one or any other file.
- The drill makes a change for every five lots, and every third change has a rival. Its seed repeats
  the lots, but which entries are changed depends on the timing.
- An explanation of damage counts changes among its intact sales.
- In `list`, `history` and `totals`, a name that a spreadsheet would run as a formula gets a `'` in
  front. `totals` matches and sorts names without it.
- `--from` and `--to` take digits, from 1. If `--from` is above `--to`, no sale is in the range.
- For a restore, a ledger is damaged if a daemon wouldn't start on it. So one whose mark alone is torn
  needs a backup with all that a start would keep, as any undamaged one does.
- Two files agree on an entry if its number, id and details match. The backup's time is then the one kept.
  They disagree if the ledger's mark doesn't fall at the end of one of the restored lines, or if the damaged
  line before it shows another time, entry and checksum.
- A line is carried over even if it was moved, or the newline before it is gone. One that begins beyond the
  mark's size, right after damage, never stands in for a confirmed entry, since a failed write may have
  left it.
- If what follows a damaged ledger's mark is damage too, none of its intact lines is left out. After a mark
  that's out of date, a broken last line may have been confirmed, so the backup has to cover it.
- With a damaged ledger, each intact line in ledger.keeping has to be in the restored one too.
- The restored ledger has the entries that a start would keep from after the backup's mark, and those in
  ledger.keeping that continue them, even if there was no ledger. Its mark covers them all, and it has no
  unfinished write. ledger.keeping is left for the next start to remove.
- A restore warns whenever the old ledger's mark can't be read, even if all its lines are whole, since
  some may be gone from the end. It warns before it replaces the ledger, and fails with 1 if it can't.
- A restore judges the backup before it looks for a daemon or makes the market's folder. BACKUP has to be
  a regular file. A link to the ledger, hard or symbolic, counts as the market's own ledger.
- If the ledger is a symbolic link, a restore replaces the file that it leads to, unless that's a kept copy.
- The restored ledger has the old one's permissions, and the kept copy has them less the umask.
- A restore that fails removes its kept copy if the ledger wasn't replaced. One that's killed, or whose
  disk goes on failing, may leave it, and the next restore then makes another.
