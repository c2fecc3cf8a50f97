// Reads a ledger's bytes, and tells an unfinished last write from damage.
//
// The two can look just the same, so the mark decides, and not their looks. All that's before it
// has to be perfect. What's after it may be trimmed, but for the entries that continue the ledger.
import ./book { Book, can_follow }
import ./confirmed { Confirmed }
import ./layout { Record, header_size }
import ./whole_lines { WholeLines, first_line }

// A ledger as far as it can be read, which is up to the mark unless there's damage before that.
pub data Reading { intact: Confirmed, damage: Damage? }

// What's printed says "sale" for any entry, here and in `Damage.describe`.
pub table Flaw | text: Str {
  no_title     | "it doesn't begin as a ledger of format 1 does"
  cut_short    | "the file ends before its confirmed sales do"
  bad_record   | "the line doesn't match its checksum, or isn't a sale"
  out_of_order | "the sale's number isn't the next one, so lines were moved or removed"
  repeated_id  | "the sale has the id of an earlier one"
  bad_change   | "the change replaces an entry that's missing or was replaced, or it voids a void"
  stale_mark   | "more than one batch follows the mark on line 2, so it's out of date"
  foreign_tail | "what follows the confirmed sales isn't their next batch, so it was added later"
}

pub data Damage { flaw: Flaw, offset: Size, line: Int, intact_before: Int, intact_after: Int }

pub fn Damage.explain(self) -> Text {
  @describe("ledger")
    + " To keep this file and put a backup in its place, run: fishledger restore MARKET BACKUP"
}

pub fn Damage.describe(self, file: Str) -> Text {
  "the {file} is damaged at line {@line} (byte {@offset}): {@flaw.text}. "
    + "Intact sales: {@intact_before} before that, and {@intact_after} from there on. "
    + "Nothing was changed."
}

// Whether the confirmed part of a file holds just these entries. It may end with anything.
pub spec fn is_ledger_of(contents: [u8], book: Book) -> Bool {
  if contents.size > 1 << 48 { return false }
  size = layout.read_mark(contents) else contents.size
  contents.starts_with(layout.title)
    and header_size <= size <= contents.size
    and layout.spells(contents[header_size..size], 1, book.entries)
}

// Reads the entries up to the mark, or up to the first damage, and passes each one to `visit`.
//
// A power cut can tear the mark itself. That's only written when every line is whole and on the
// disk, so without a mark the whole file has to be perfect, and all of it counts.
pub fn read_confirmed(contents: [u8], visit: fn(Record)) -> Reading {
  claim if result.damage is none {
    result.intact.size == (layout.read_mark(contents) else contents.size)
  }

  claim if result.damage is none { header_size <= result.intact.size <= contents.size }

  // The book is what the lines say, with none skipped, and an undamaged ledger is never refused.
  claim if result.damage is none { is_ledger_of(contents, result.intact.book) }
  claim every written: Book {
    if is_ledger_of(contents, written) {
      result.damage is none and result.intact.book.entries == written.entries
    }
  }

  if not contents.starts_with(layout.title) { return unreadable(contents, 0, :no_title) }
  if contents.size < header_size { return unreadable(contents, contents.size, :cut_short) }
  size = layout.read_mark(contents) else contents.size

  var book = Book.new(), last_batch: Size = 0, at: Size = header_size, flaw: Flaw? = none
  while at < size {
    invariant flaw is none and header_size <= at <= size and at <= contents.size

    // The book has an entry for each line so far, and they're the first of those that were written.
    invariant layout.spells(contents[header_size..at], 1, book.entries)
    invariant every written: Book {
      if is_ledger_of(contents, written) {
        done = book.entries.size
        done <= written.entries.size
          and book.entries == written.entries[..done]
          and layout.spells(contents[at..size], done + 1, written.entries[done..])
      }
    }

    line = first_line(contents[at..min(size, contents.size)]) else {
      flaw = if size > contents.size { :cut_short } else { :bad_record }
      break
    }

    record = Record.read(line) else {
      flaw = :bad_record
      break
    }

    spec earlier = book.entries
    proof layout.one_line_spells(line, record.number, record.entry)

    flaw = admit_next(edit book, record)
    if flaw is not none { break }
    proof layout.lines_join(contents[header_size..at], line, 1, earlier, [record.entry])
    visit(record)
    last_batch = record.batch
    at += line.size
  }

  Reading {
    intact: Confirmed { book, last_batch, size: at },
    damage: flaw.map(found => damage_at(contents, at, found)),
  }
}

fn unreadable(contents: [u8], offset: Size, flaw: Flaw) -> Reading {
  Reading {
    intact: Confirmed { book: Book.new(), last_batch: 0, size: 0 },
    damage: damage_at(contents, offset, flaw),
  }
}

// Adds the record to the book, or returns why it can't be the next one.
pub fn admit_next(edit book: Book, record: Record) -> Flaw? {
  claim (result is none)
    == (record.number == old book.entries.size + 1 and can_follow(old book.entries, record.entry))
  claim book.entries
    == if result is none { old book.entries + [record.entry] } else { old book.entries }

  if record.number != book.entries.size + 1 { return :out_of_order }
  match book.admit(record.entry) {
    :recorded(_) => none
    :repeated(_) | :conflict => :repeated_id
    :refused(_) => :bad_change
  }
}

// Returns the entries up to the mark, unless there's damage before it or after it.
pub fn recover(contents: [u8]) -> Confirmed fails Damage {
  claim if succeeds {
    result.size == (layout.read_mark(contents) else contents.size)
  }

  claim if succeeds { header_size <= result.size <= contents.size }
  claim if succeeds { is_ledger_of(contents, result.book) }

  // It reads back the book that was written. Only whole lines after the mark can stop that.
  claim every written: Book {
    if is_ledger_of(contents, written) {
      if succeeds {
        result.book.entries == written.entries
      } else {
        fails Damage { flaw: :stale_mark | :foreign_tail, .. }
          and layout.read_mark(contents) is some(size)
          and contents[size..].has('\n')
      }
    }
  }

  Reading { intact, damage } = take read_confirmed(contents, _ => {})
  if damage is some(found) { fail found }
  check_tail(contents, intact)
  intact
}

// Fails if what follows the mark is more than an unfinished write.
pub fn check_tail(contents: [u8], confirmed: Confirmed) fails Damage {
  require confirmed.size <= contents.size
  claim if fails {
    fails Damage { flaw: :stale_mark | :foreign_tail, .. } and contents[confirmed.size..].has('\n')
  }

  // No crash leaves two unconfirmed batches, but a copy that was made of a busy ledger may have
  // them, and then the entries of the first were confirmed.
  rest = contents[confirmed.size..]
  if has_batch_after(rest, confirmed.last_batch + 1) {
    fail damage_at(contents, confirmed.size, :stale_mark)
  }

  if is_foreign(rest, confirmed) { fail damage_at(contents, confirmed.size, :foreign_tail) }
}

fn has_batch_after(rest: [u8], batch: Int) -> Bool {
  claim if result { rest.has('\n') }

  for (_, line) in WholeLines(rest) {
    if Record.read(line) is some(record) and record.batch > batch { return true }
  }

  false
}

// Whether what follows the mark has a mark of its own, or begins with an entry that isn't the next.
// An entry further on shows nothing, since a failed write may expose a block that a cut had freed.
fn is_foreign(rest: [u8], confirmed: Confirmed) -> Bool {
  claim if result { rest.has('\n') }

  first = first_line(rest) else return false
  if WholeLines(rest).any(((_, line)) => layout.is_mark(line)) { return true }
  record = Record.read(first) else return false
  record.number != confirmed.book.entries.size + 1 or record.batch != confirmed.last_batch + 1
}

fn damage_at(contents: [u8], offset: Size, flaw: Flaw) -> Damage {
  Damage {
    flaw,
    offset,
    line: count_lines(contents[..offset]) + 1,
    intact_before: count_intact(contents[..offset]),
    intact_after: count_intact(contents[offset..]),
  }
}

// Counts the lines that are a record as they stand. Unlike a restore, it doesn't look inside a line
// for a record that has lost the newline before it.
fn count_intact(bytes: [u8]) -> Int {
  var count = 0
  for (_, line) in WholeLines(bytes) {
    if Record.read(line) is not none { count += 1 }
  }

  count
}

fn count_lines(bytes: [u8]) -> Int { bytes.count(byte => byte == '\n') }
