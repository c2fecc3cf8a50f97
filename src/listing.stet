// Reads the ledger without its lock, so that it works while the daemon runs.
import csv
import io
import time
import ./layout { Record }
import ./ledger
import ./recovery

// Passes each confirmed sale to `visit`, and fails if it comes to damage.
pub fn each_record(market: Path, visit: fn(Record)) {
  claim never uses files except [files.read]

  // The mark is read first. The daemon never changes the sales that it covers.
  file = io.open(ledger.path_in(market))
  header = read_header(file)
  contents = header + file.reader(at: header.size).read_all()
  has_mark_moved = read_header(file) != header
  confirmed = recovery.read_confirmed(contents, visit)

  // If a daemon moved the mark meanwhile, several of its batches may follow the old mark.
  if not has_mark_moved { recovery.check_tail(contents, confirmed) }
}

fn read_header(file: io.File) -> List<u8> { file.reader(max_bytes: layout.header_size).read_all() }

// Prints the confirmed sales as CSV. If there's damage, it prints those before it and then fails.
pub fn print(market: Path) {
  var writer = csv.Writer.for_people(',', line_ending: :lf)
  writer.write_row(["number", "time", "boat", "species", "weight", "buyer", "price"])
  each_record(market, record => writer.write_row(cells_of(record))) catch recovery.Damage(damage) {
    io.write_stdout(writer.take_text())
    fail damage
  }

  io.write_stdout(writer.take_text())
}

fn cells_of(record: Record) -> List<Text> {
  sale = record.entry.sale
  [
    "{record.number}",
    time.format(record.time),
    sale.boat,
    sale.species,
    "{sale.weight}",
    sale.buyer,
    "{sale.price}",
  ]
}
