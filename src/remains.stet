// What's left of a damaged file: the records that a restore can still find in it, whatever lies
// between them.
import ./book { Book }
import ./layout { Record }
import ./whole_lines { WholeLines, first_line }

// An intact entry's line, which begins at byte `at` of a file that may be damaged.
pub data Line { at: Size, bytes: [u8], number: Size }

pub fn Line.end(self) -> Size { @at + @bytes.size }

// Whether the book has the entry of each intact line that begins before `end`, under its number.
pub spec fn has_intact_lines(book: Book, bytes: [u8], end: Int) -> Bool {
  end <= bytes.size <= 1 << 48 and every at in 0..end {
    if (at == 0 or bytes[at - 1] == '\n')
        and first_line(bytes[at..]) is some(line)
        and Record.read(line) is some(record) {
      book.entries.get(record.number - 1) == record.entry
    }
  }
}

// The number of the first undamaged record that the book doesn't have under that number.
pub fn first_intact_outside(bytes: [u8], book: Book) -> Int? {
  claim if result is none { has_intact_lines(book, bytes, bytes.size) }

  for (_, line) in WholeLines(bytes) {
    invariant _rest.bytes == bytes and has_intact_lines(book, bytes, _rest.at)

    if record_ending(line) is some((_, record))
        and book.entries.get(record.number - 1) != record.entry {
      return record.number
    }
  }

  none
}

// The lines of the undamaged records, even one that has lost the newline before it.
pub fn intact_lines(bytes: [u8]) -> List<Line> {
  var lines = List<Line>()
  for (at, line) in WholeLines(bytes) {
    if record_ending(line) is some((start, record)) {
      lines.push(Line { at: at + start, bytes: line[start..], number: record.number })
    }
  }

  lines
}

// The record that a line ends with, and where it starts. That's partway through the line if damage
// took the newline before it.
fn record_ending(line: [u8]) -> (Size, Record)? {
  claim if Record.read(line) is some(record) { result == (0, record) }

  if Record.read(line) is some(record) { return (0, record) }
  for start in max(line.size - layout.max_line_size, 1)..line.size {
    if line[start].is_digit() and Record.read(line[start..]) is some(record) {
      return (start, record)
    }
  }

  none
}
