// Reads the ledger without its lock, so that it works while the daemon runs.
import csv
import io
import time
import ./book { Book, Standing }
import ./layout { Record }
import ./ledger
import ./recovery { Damage, Reading }
import ./sale { Sale }
import ./totals { Party, Range, Row }

// Reads the confirmed entries that come before any damage, and passes each one to `visit`.
pub fn read_ledger(market: Path, visit: fn(Record)) -> Reading {
  claim never uses files except [files.read]

  // The mark is read first. The daemon never changes the entries that it covers.
  file = io.open(ledger.path_in(market))
  header = read_header(file)
  contents = header + file.reader(at: header.size).read_all()
  has_mark_moved = read_header(file) != header
  var reading = recovery.read_confirmed(contents, visit)

  // If a daemon moved the mark meanwhile, several of its batches may follow the old mark.
  if reading.damage is none and not has_mark_moved {
    recovery.check_tail(contents, reading.intact) catch damage { reading.damage = damage }
  }

  reading
}

// Passes each confirmed entry to `visit`, and returns their book. It fails if it comes to damage.
pub fn read_book(market: Path, visit: fn(Record)) -> Book {
  claim never uses files except [files.read]

  Reading { intact, damage } = take read_ledger(market, visit)
  if damage is some(found) { fail found }
  take intact.book
}

fn read_header(file: io.File) -> List<u8> { file.reader(max_bytes: layout.header_size).read_all() }

// Prints the sales that count as CSV. If there's damage, it prints them as they stood before it,
// and then fails.
pub fn print_sales(market: Path) {
  var times = List<Moment>(), writer = new_writer(["number", "time"] + detail_columns)
  reading = read_ledger(market, record => times.push(record.time))
  for standing in reading.intact.book.standing() {
    Standing { number, sale } = standing
    writer.write_row(["{number}", time.format(times[number - 1])] + cells_of(sale))
  }

  print_up_to(reading.damage, writer.take_text())
}

// Prints every confirmed entry as CSV. If there's damage, it prints those before it and then fails.
pub fn print_history(market: Path) {
  var writer = new_writer(["number", "time", "action", "replaces"] + detail_columns)
  reading = read_ledger(market, record => writer.write_row(history_cells(record)))
  print_up_to(reading.damage, writer.take_text())
}

fn history_cells(record: Record) -> List<Text> {
  action = record.entry.action
  replaces = if action.replaces() is some(number) { "{number}" } else { "" }
  details = if action.details() is some(sale) {
    cells_of(sale)
  } else {
    detail_columns.map(_ => Text(""))
  }

  ["{record.number}", time.format(record.time), action.kind().name, replaces] + details
}

// Prints nothing if there's damage, since part of a bill could pass for all of it.
pub fn print_totals(market: Path, party: Party, range: Range) {
  io.write_stdout(totals_text(read_book(market, _ => {}), party, range))
}

pub fn totals_text(book: Book, party: Party, range: Range) -> Text {
  rows = totals.by_name(book.standing().filter(sale => range.has(sale.number)), party)
  var writer = new_writer(["name", "sales", "weight", "amount"])
  for row in rows { writer.write_row(row.cells()) }
  writer.write_row(Row { name: "", total: totals.sum_of(rows) }.cells())
  writer.take_text()
}

fn print_up_to(damage: Damage?, text: Str) {
  io.write_stdout(text)
  if damage is some(found) { fail found }
}

const detail_columns: List<Text> = ["boat", "species", "weight", "buyer", "price"]

fn new_writer(columns: [Text]) -> csv.Writer {
  var writer = csv.Writer.for_people(',', line_ending: :lf)
  writer.write_row(columns)
  writer
}

fn cells_of(sale: Sale) -> List<Text> {
  [sale.boat, sale.species, "{sale.weight}", sale.buyer, "{sale.price}"]
}
