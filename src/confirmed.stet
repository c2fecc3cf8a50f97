// The confirmed part of a ledger, and the rule for which lines after its mark continue it.
import ./book { Book, Sequel, can_all_follow, can_follow }
import ./layout { Record, header_size }
import ./sale { Entry }
import ./whole_lines { first_line }

// What the first `size` bytes of a ledger hold.
pub data Confirmed { book: Book, last_batch: Size, size: Size }

// Entries that directly continue a ledger, and their lines.
pub data Continuation { entries: List<Entry>, lines: List<u8> }

// Whether these are the bytes between the header and `size`: a line for each of the book's entries.
pub spec fn Confirmed.is_spelled_by(self, lines: [u8]) -> Bool {
  @size == header_size + lines.size and layout.spells(lines, 1, @book.entries)
}

// Returns the next batch's entries that `tail` begins with.
pub fn Confirmed.continuation(self, tail: [u8]) -> Continuation {
  claim result.lines.is_prefix_of(tail) and result.follows(@book)

  // It only stops at a line that isn't whole and intact, or can't be the next entry.
  claim if first_line(tail[result.lines.size..]) is some(line) and Record.read(line) is some(next) {
    next.batch != @last_batch + 1
      or next.number != @book.entries.size + result.entries.size + 1
      or not can_follow(@book.entries + result.entries, next.entry)
  }

  first = @book.entries.size + 1
  var sequel = Sequel.new(), at: Size = 0
  loop {
    // Each pass takes one line, for one more entry.
    invariant at <= tail.size and layout.spells(tail[..at], first, sequel.entries)
    invariant can_all_follow(@book.entries, sequel.entries)

    line = first_line(tail[at..]) else break
    record = Record.read(line) else break
    if record.batch != @last_batch + 1 or record.number != first + sequel.entries.size { break }
    proof layout.one_line_spells(line, record.number, record.entry)
    proof layout.lines_join(tail[..at], line, first, sequel.entries, [record.entry])
    if not sequel.add(@book, record.entry) { break }
    at += line.size
  }

  Continuation { entries: sequel.entries, lines: tail[..at] }
}

// Whether the lines are just these entries, which the book would record under its next numbers.
pub spec fn Continuation.follows(self, book: Book) -> Bool {
  layout.spells(@lines, book.entries.size + 1, @entries) and can_all_follow(book.entries, @entries)
}

// Counts a continuation as confirmed, as it is once the mark has been moved past its lines.
pub fn Confirmed.extend(edit self, next: Continuation) {
  proved require next.follows(@book)
  claim @book.entries == old @book.entries + next.entries and @size == old @size + next.lines.size

  if next.entries.is_empty() { return }
  @book.join(next.entries)
  @last_batch += 1
  @size += next.lines.size
}
