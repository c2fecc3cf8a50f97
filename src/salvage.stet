// Compares the ledger that a restore replaces with the new one, and carries over the later entries
// of a damaged one. What may have been confirmed ends up in the draft, or the restore is refused.
import ./draft { Draft }
import ./layout { header_size }
import ./recovery
import ./remains { Line }
import ./start { Start }

// The ledger may have confirmed an entry with this number, and the draft has none or another.
pub data WouldLose { number: Int }

// The ledger is damaged and has no mark to read, and the bytes that it has over the restored one
// may have been entries.
pub data LongerWithoutMark {}

// `contents` and `spare` are the old ledger's.
pub fn complete(take from_backup: Draft, contents: [u8], spare: [u8]) -> Draft {
  // The backup's entries and lines are only ever added to.
  claim if succeeds {
    (old from_backup).whole.book.entries.is_prefix_of(result.whole.book.entries)
      and (old from_backup).lines.is_prefix_of(result.lines)
  }

  // An undamaged ledger is only replaced if the backup has each confirmed entry under its number.
  claim if succeeds and recovery.recover(contents) returns found {
    found.book.entries.is_prefix_of((old from_backup).whole.book.entries)
  }

  // A damaged one is only replaced by as many bytes as it may have confirmed.
  claim if succeeds and recovery.recover(contents) fails _ {
    result.whole.size >= (layout.read_mark(contents) else contents.size)
  }

  // Nor does it lose an intact line, but for those of an unfinished write after a mark.
  claim if succeeds and recovery.recover(contents) fails _ {
    remains.has_intact_lines(result.whole.book, spare, spare.size)
      and match layout.read_mark(contents) {
        none => remains.has_intact_lines(result.whole.book, contents, contents.size)
        some(_) => any Tail.find(_, _, _, _) returned tail {
          end = tail.unfinished_at
          remains.has_intact_lines(result.whole.book, contents[..end], end)
        }
      }
  }

  var draft = from_backup
  confirmed = recovery.recover(contents) catch _ {
    match layout.read_mark(contents) {
      some(mark) => salvage_to_mark(edit draft, contents, mark, spare)
      none => salvage_all(edit draft, contents, spare)
    }

    check_has_intact(draft, spare)
    return draft
  }

  start = Start.plan(contents, confirmed, spare)
  for at, entry in start.whole.book.entries {
    invariant start.whole.book.entries[..at].is_prefix_of(draft.whole.book.entries)

    if draft.whole.book.entries.get(at) != entry { fail WouldLose { number: at + 1 } }
  }

  draft
}

// Without a mark, any of the bytes may have been confirmed.
fn salvage_all(edit draft: Draft, contents: [u8], spare: [u8]) {
  carry_over(edit draft, remains.intact_lines(contents) + remains.intact_lines(spare))
  if contents.size > draft.whole.size { fail LongerWithoutMark {} }
  check_has_intact(draft, contents)
}

// The mark says how long the confirmed lines are, even those that are damaged or gone.
fn salvage_to_mark(edit draft: Draft, contents: [u8], mark: Size, spare: [u8]) {
  require mark >= header_size

  // The confirmed lines come first, since the tail can only be judged as a start would judge it
  // once they stand whole before it.
  lines = remains.intact_lines(contents)
  mend_confirmed(edit draft, contents, lines, mark, spare)
  carry_tail(edit draft, contents, lines, mark)

  // A damaged line is the weakest evidence, so it only decides if the intact ones showed no loss.
  check_last_confirmed(draft, contents, mark)
}

// Brings the draft up to the mark, which has to fall at the end of one of its lines.
fn mend_confirmed(edit draft: Draft, contents: [u8], lines: [Line], mark: Size, spare: [u8]) {
  require mark >= header_size

  // The spare's lines were written after the ledger's, so they can only continue them.
  carry_over(edit draft, maybe_confirmed(lines, mark), until_size: mark)
  carry_over(edit draft, remains.intact_lines(spare))
  if draft.has_line_end_at(mark) { return }

  // It's refused either way, but an intact line that disagrees tells better which entry is lost.
  check_has_intact(draft, contents.first_items(mark))
  fail WouldLose { number: draft.count_within(mark) + 1 }
}

// Bytes that were added may have pushed confirmed lines past the mark. But there, one that follows
// damage could be left from a failed write, and mustn't stand in for the confirmed one.
fn maybe_confirmed(lines: [Line], mark: Size) -> List<Line> {
  var sure = List<Line>()
  for index, line in lines {
    if line.at < mark or (index > 0 and lines[index - 1].end() == line.at) { sure.push(line) }
  }

  sure
}

// Adds what follows the mark, but for an unfinished write. The draft is then as full as it will
// get, so every intact line before that write has to be in it.
fn carry_tail(edit draft: Draft, contents: [u8], lines: [Line], mark: Size) {
  tail = Tail.find(draft, contents, lines, mark)
  carry_over(edit draft, lines.filter(line => line.end() <= tail.unfinished_at))
  check_has_intact(draft, contents[..tail.unfinished_at])
  if tail.size_needed is some(size) and size > draft.whole.size {
    fail WouldLose { number: draft.next_number() }
  }
}

// What follows the mark.
data Tail {
  unfinished_at: Size,        // the ledger's bytes from here on are an unfinished write
  size_needed: Size? = none,  // the draft's size that covers a broken line which may be confirmed
}

// Asks what a start would make of the tail, if the draft's lines stood before it.
fn Tail.find(draft: Draft, contents: [u8], lines: [Line], mark: Size) -> Tail {
  require header_size <= mark <= draft.whole.size

  // Damage may have moved the tail, so a line on either side of its start is surer than the mark.
  count = draft.count_within(mark)
  start = match lines.first_where(line => count <= line.number <= count + 1) {
    some(line) => if line.number == count { line.end() } else { line.at }
    none => min(mark, contents.size)
  }

  tail = contents[start..]
  if tail.is_empty() { return Tail { unfinished_at: start } }
  mended = concat([layout.title, layout.mark_line(mark), draft.lines[..mark - header_size], tail])
  confirmed = recovery.recover(mended) catch damage {
    // If the mark is out of date, even a broken last line may have been confirmed.
    is_end_in_doubt = damage.flaw is :stale_mark and lines.last()?.end() != contents.size
    return Tail {
      unfinished_at: contents.size,
      size_needed: if is_end_in_doubt { mended.size } else { none },
    }
  }

  Tail { unfinished_at: start + confirmed.continuation(tail).lines.size }
}

// Files that agree on the last confirmed entry have the same history, so that line is worth a look
// even if it's damaged. Any other damaged line is only compared by size.
fn check_last_confirmed(draft: Draft, contents: [u8], mark: Size) {
  if mark > contents.size { return }
  restored = last_line(draft.lines[..mark - header_size])
  if layout.was_other_record(last_line(contents[..mark]), restored) {
    fail WouldLose { number: draft.count_within(mark) }
  }
}

// The last line of some bytes, without its last byte, which is its newline unless that's damaged.
fn last_line(bytes: [u8]) -> [u8] {
  (before, after) = bytes.first_items(max(bytes.size - 1, 0)).cut_last('\n')
  after else before
}

// Adds those of the lines that continue the draft, in whatever order they stand.
fn carry_over(edit draft: Draft, lines: [Line], until_size: Size? = none) {
  claim (old draft.whole.book.entries).is_prefix_of(draft.whole.book.entries)
  claim (old draft.lines).is_prefix_of(draft.lines)

  next = draft.next_number()
  for line in lines.filter(line => line.number >= next).sorted_by(line => line.number) {
    if until_size is some(size) and draft.whole.size >= size { break }
    draft.add_if_next(line.bytes)
  }
}

// A line from after a gap is refused under the gap's number, since that's the entry that's lost.
fn check_has_intact(draft: Draft, bytes: [u8]) {
  claim if succeeds {
    remains.has_intact_lines(draft.whole.book, bytes, bytes.size)
  }

  if remains.first_intact_outside(bytes, draft.whole.book) is some(number) {
    fail WouldLose { number: min(number, draft.next_number()) }
  }
}
