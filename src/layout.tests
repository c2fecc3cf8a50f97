import ./sale { Sale }
import ./samples { cod, cod_entry }

test "a mark reads back, and always takes the same room" (size: Size) {
  header = title + mark_line(size)
  expect header.size == header_size
  expect read_mark(header) == if size >= header_size { size } else { none }
}

test "a record reads back" (number: Size, batch: Size, seconds: u32, entry: Entry) {
  record = Record { number, batch, time: Moment.from_seconds(seconds), entry }
  expect Record.read(record.line()) == record
}

test "the longest record fits in the longest line" {
  (name, most) = (sale.Name("n".repeat(200)), Int.max_value())
  largest = Sale.from_fields([name, name, "9223372036854775.807", name, "92233720368547758.07"])
  entry = Entry { id: sale.Id("i".repeat(64)), action: :correct(most, largest) }
  record = Record { number: 1 << 56, batch: 1 << 56, time: Moment.epoch() + 1us, entry }
  expect record.line().size <= max_line_size
}

// Ledgers that are already on disk depend on these bytes.
test "the layout doesn't change" {
  record = Record { number: 7, batch: 3, time: Moment.epoch(), entry: cod_entry("a1") }
  expect empty_ledger()
    == "fish auction ledger, format 1\nconfirmed to byte 00000000000000000078\t9e30ff4a\n"
  expect record.line()
    == "7\t3\t1970-01-01T00:00:00.000Z\ta1\tMarie\tcod\t41.500\tOlsen\t180.00\tce6032a2\n"
}

test "the layout of a change doesn't change" {
  (action, spelled) = each<(sale.Action, Text)>(
    (:correct(2, cod), "correct\t2\tMarie\tcod\t41.500\tOlsen\t180.00"),
    (:void(2), "void\t2"),
  )

  record = Record { number: 7, batch: 3, time: Moment.epoch(), entry: Entry { id: "a1", action } }
  expect record.line() == checked_line.write("7\t3\t1970-01-01T00:00:00.000Z\ta1\t{spelled}")
}

test "a damaged line was another record only if its time, its entry and its checksum all differ" {
  intact = "7\t3\t2027-01-06T05:30:00.000Z\ta\tvoid\t2\t11111111"
  other = "7\t3\t2027-01-06T05:31:00.000Z\ta\tvoid\t4\t22222222"
  expect was_other_record(other, intact)
  for (from, to) in [
    ("7\t3", "8\t3"),
    ("05:31", "05:30"),
    ("05:31", "05:3x"),
    ("void\t4", "void\t2"),
    ("22222222", "11111111"),
    ("\ta\tvoid\t4", ""),
  ] {
    expect not was_other_record(other.replace(from, to), intact)
  }
}
