// The bytes of the ledger file. It's text, so that a person can read it after a disaster:
//
//     fish auction ledger, format 1
//     confirmed to byte 00000000000000000187  CHECKSUM
//     NUMBER  BATCH  TIME  ID  BOAT  SPECIES  WEIGHT  BUYER  PRICE  CHECKSUM
//     NUMBER  BATCH  TIME  ID  correct  N  BOAT  SPECIES  WEIGHT  BUYER  PRICE  CHECKSUM
//     NUMBER  BATCH  TIME  ID  void  N  CHECKSUM
//
// The second line is the mark, which is the only part that's ever overwritten. It moves past a
// batch once that batch is on the disk, and before any of its entries is confirmed.
part proofs/layout

import time
import ./checked_line
import ./sale { Entry }

pub const title = "fish auction ledger, format 1\n"
const mark_label = "confirmed to byte "
const mark_digits = 20
pub const header_size = title.size + mark_label.size + mark_digits + checked_line.overhead

// No record's line is longer.
pub const max_line_size = 1024

// The entries of one batch were written together, and have the same `batch` and `time`.
pub data Record { number: Size, batch: Size, time: Moment, entry: Entry }

pub fn empty_ledger() -> Text { title + mark_line(header_size) }

pub fn mark_line(confirmed_size: Size) -> Text {
  claim result.size == header_size - title.size
  claim every contents: List<u8> {
    if confirmed_size >= header_size and appears_at(contents, result, title.size) {
      read_mark(contents) == confirmed_size
    }
  }

  proof number_reads_back(confirmed_size, mark_digits)
  checked_line.write(mark_label + confirmed_size.zero_pad(mark_digits))
}

// Returns how much of the file has been confirmed, or none if the mark can't be read.
pub fn read_mark(contents: [u8]) -> Size? {
  claim if result is some(size) { size >= header_size }

  line = try checked_line.read(try contents.slice(title.size, header_size))
  size = try read_count(try line.strip_prefix(mark_label))
  if size >= header_size { size } else { none }
}

// `line` includes its newline.
pub fn is_mark(line: [u8]) -> Bool {
  checked_line.read(line) is some(text) and text.starts_with(mark_label)
}

// Whether a line is read as this entry, under this number.
pub spec fn reads_as(line: [u8], number: Int, entry: Entry) -> Bool {
  line.size <= 1 << 48
    and Record.read(line) is some(record)
    and record.number == number
    and record.entry == entry
}

// Whether these bytes are a line for each entry and nothing else, in order, numbered from `first`.
pub spec fn spells(lines: [u8], first: Int, entries: [Entry]) -> Bool {
  entry = entries.first() else return lines.is_empty()
  end = lines.find('\n') else return false
  reads_as(lines[..end + 1], first, entry) and spells(lines[end + 1..], first + 1, entries[1..])
}

pub fn Record.line(self) -> Text {
  claim result.bytes.find('\n') == result.size - 1
  claim Record.read(result) is some(back) and back.batch == @batch
  claim reads_as(result, @number, @entry)

  fields = @entry.to_fields()
  proof number_reads_back(@number, 0)
  proof number_reads_back(@batch, 0)
  proof any_time_reads_back(@time)
  proof columns_split_apart(decimal(@number), decimal(@batch), time.format(@time), fields)
  checked_line.write("{@number}\t{@batch}\t{time.format(@time)}\t{fields}")
}

// The lines of a batch, whose first entry has the number `first`.
pub fn batch_lines(entries: [Entry], first: Size, batch: Size, time: Moment) -> Text {
  claim spells(result, first, entries)

  var lines = ""
  for at, entry in entries {
    // Each pass adds one line, for one more entry.
    invariant spells(lines, first, entries[..at])

    line = Record { number: first + at, batch, time, entry }.line()
    proof one_line_spells(line, first + at, entry)
    proof lines_join(lines, line, first, entries[..at], [entry])
    lines.add(line)
  }

  lines
}

// `line` includes its newline.
pub fn Record.read(line: [u8]) -> Record? {
  claim never panics
  claim terminates

  fields = (try checked_line.read(line)).split('\t').list()
  [number, batch, written, ..] = fields else return none
  Record {
    number: try read_count(number),
    batch: try read_count(batch),
    time: try time.parse(written),
    entry: Entry.from_fields(fields[3..]) catch _ { return none },
  }
}

// A record's line, split up without checking anything, so that a damaged one can be looked at.
data Columns { number: [u8], time: [u8], entry: List<[u8]>, checksum: [u8] }

fn Columns.of(line: [u8]) -> Columns? {
  fields = line.split('\t').list()
  [number, _batch, written, _id, _, ..] = fields else return none
  last = fields.size - 1
  Columns { number, time: written, entry: fields[3..last], checksum: fields[last] }
}

// Whether a damaged line still shows that it was another record than this intact one, under the
// same number. Damage is unlikely to have changed its entry and its checksum, and made up another
// time too.
pub fn was_other_record(damaged: [u8], intact: [u8]) -> Bool {
  (some(found), some(known)) = (Columns.of(damaged), Columns.of(intact)) else return false
  has_time = found.time.utf8() is some(written) and time.parse(written) is not none
  found.number == known.number
    and has_time
    and found.time != known.time
    and found.entry != known.entry
    and found.checksum != known.checksum
}

fn read_count(digits: Str) -> Size? { Size.of(try digits.parse_digits(10)) }
