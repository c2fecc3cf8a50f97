// The ledger that a restore puts together in memory. Its mark covers all of its lines, so the books
// show every entry with no daemon to start first.
import ./confirmed { Confirmed, Continuation }
import ./layout { Record, header_size }
import ./recovery
import ./start { Start }

pub type Draft { pub readonly whole: Confirmed, pub readonly lines: List<u8> }
  claim @whole.is_spelled_by(@lines)

// Begins with the entries that a daemon would start with, from this backup and this spare.
pub fn Draft.of_backup(contents: [u8], take confirmed: Confirmed, spare: [u8]) -> Draft {
  proved require header_size <= confirmed.size <= contents.size
  proved require confirmed.is_spelled_by(contents[header_size..confirmed.size])
  claim (old confirmed).book.entries.is_prefix_of(result.whole.book.entries)
  claim contents[header_size..old confirmed.size].is_prefix_of(result.lines)

  Start { mark, continuation, whole } = take Start.plan(contents, confirmed, spare)
  var draft = Draft { whole, lines: concat([contents[header_size..mark], continuation.lines]) }

  // Once the mark is past the backup's last batch, a start would go on to a later one in the spare.
  draft.extend(draft.whole.continuation(spare))
  draft
}

fn Draft.extend(edit self, next: Continuation) {
  proved require next.follows(@whole.book)
  claim @whole.book.entries == old @whole.book.entries + next.entries
  claim @lines == old @lines + next.lines

  proof layout.lines_join(@lines, next.lines, 1, @whole.book.entries, next.entries)
  @whole.extend(next)
  @lines.extend(next.lines)
}

// Adds a line if it's intact, and its entry can be the next one.
pub fn Draft.add_if_next(edit self, line: [u8]) {
  require line.find('\n') == line.size - 1
  claim (old @whole.book.entries).is_prefix_of(@whole.book.entries)
  claim (old @lines).is_prefix_of(@lines)

  record = Record.read(line) else return
  spec earlier = @whole.book.entries
  if recovery.admit_next(edit @whole.book, record) is not none { return }
  proof layout.lines_join(@lines, line, 1, earlier, [record.entry])
  @whole.last_batch = record.batch
  @whole.size += line.size
  @lines.extend(line)
}

pub fn Draft.next_number(self) -> Int { @whole.book.entries.size + 1 }

// Whether a mark of this size would cover whole lines.
pub fn Draft.has_line_end_at(self, size: Size) -> Bool {
  size == header_size or @lines.get(size - header_size - 1) == '\n'
}

// How many entries a mark of this size would cover.
pub fn Draft.count_within(self, size: Size) -> Int {
  require size >= header_size

  @lines.first_items(size - header_size).count(byte => byte == '\n')
}

pub fn Draft.contents(self) -> List<u8> {
  // It's a ledger of just these entries, with nothing after its mark.
  claim recovery.is_ledger_of(result, @whole.book) and layout.read_mark(result) == result.size
  claim result[header_size..] == @lines

  concat([layout.title, layout.mark_line(@whole.size), @lines])
}
