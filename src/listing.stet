// Reads the ledger without its lock, so that it works while the daemon runs.
import csv
import io
import system
import time
import ./layout { Record }
import ./ledger
import ./recovery

// Passes each confirmed sale to `visit`, and fails if it comes to damage.
pub fn each_record(market: Path, visit: fn(Record)) {
  claim never uses files except [files.read]

  // The mark is read first. The daemon never changes the sales that it covers.
  file = io.open(ledger.path_in(market))
  var contents = file.reader(max_bytes: layout.header_size).read_all()
  end = layout.read_mark(contents) else system.no_limit
  contents.append(file.reader(at: contents.size, max_bytes: end - contents.size).read_all())
  _ = recovery.read_confirmed(contents, visit)
}

// Prints the confirmed sales as CSV. If there's damage, it prints those before it and then fails.
pub fn print(market: Path) {
  var writer = csv.Writer.for_people(',', line_ending: :lf)
  writer.write_row(["number", "time", "boat", "species", "weight", "buyer", "price"])
  each_record(market, record => writer.write_row(cells_of(record))) catch recovery.Damage(damage) {
    io.write_stdout(writer.take_text())
    fail damage
  }

  io.write_stdout(writer.take_text())
}

fn cells_of(record: Record) -> List<Text> {
  sale = record.entry.sale
  [
    "{record.number}",
    time.format(record.time),
    sale.boat,
    sale.species,
    "{sale.weight}",
    sale.buyer,
    "{sale.price}",
  ]
}
