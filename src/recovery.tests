import ./sale { Entry }
import ./samples { cod_entry }

fn line_of(number: Size, batch: Size, id: sale.Id) -> Text {
  Record { number, batch, time: Moment.epoch(), entry: cod_entry(id) }.line()
}

// A ledger in which all of these lines are confirmed.
fn ledger_of(lines: [Text]) -> List<u8> {
  records = lines.join("")
  concat([layout.title, layout.mark_line(header_size + records.size), records])
}

fn three_sales() -> List<u8> {
  ledger_of([line_of(1, 1, "a"), line_of(2, 2, "b"), line_of(3, 2, "c")])
}

fn ids_in(contents: [u8]) -> Text {
  recover(contents).book.entries.map(entry => Text(entry.id)).join(" ")
}

test "a whole ledger is read" {
  expect ids_in(layout.empty_ledger()) == ""
  expect ids_in(three_sales()) == "a b c"
  expect recover(three_sales()).last_batch == 2
}

test "an unfinished write isn't damage, wherever it stopped and whatever hole it has" {
  unfinished = line_of(4, 3, "d") + line_of(5, 3, "e")
  for at in 0..=unfinished.size {
    for tail in [copy unfinished.bytes[..at], List.filled(at, u8(0)) + unfinished.bytes[at..]] {
      expect recover(three_sales() + tail).size == three_sales().size
      expect ids_in(three_sales() + tail) == "a b c"
    }
  }
}

test "stray bytes after the mark aren't damage" (tail: List<u8>) {
  expect recover(three_sales() + tail).size == three_sales().size
}

test "a flipped bit is damage, even in the last sale, unless it only tore the mark" {
  for at in 0..three_sales().size {
    for bit in 0..8 {
      var contents = three_sales()
      contents[at] ^= u8(1 << bit)
      if layout.title.size <= at < header_size {
        expect ids_in(contents) == "a b c"
      } else {
        expect recover(contents) fails damage and damage.line == count_lines(contents[..at]) + 1
      }
    }
  }
}

test "a ledger that has lost its end is damaged, even if it ends with a whole line" {
  for size in 0..three_sales().size {
    expect recover(three_sales()[..size]) fails damage
      and damage.flaw == if size < layout.title.size { :no_title } else { :cut_short }
  }
}

test "without a mark, nothing is trimmed" {
  var contents = three_sales() + line_of(4, 3, "d").bytes[..20]
  contents[header_size - 2] = 0
  expect recover(contents) fails Damage { flaw: :bad_record, line: 6, .. }
}

test "lines that were removed, moved or repeated are damage" {
  (a, b) = (line_of(1, 1, "a"), line_of(2, 2, "b"))
  expect recover(ledger_of([b])) fails Damage { flaw: :out_of_order, line: 3, .. }
  expect recover(ledger_of([b, a])) fails Damage { flaw: :out_of_order, line: 3, .. }
  expect recover(ledger_of([a, line_of(2, 2, "a")])) fails Damage { flaw: :repeated_id, .. }
}

test "two batches after the mark are more than a last write" {
  expect recover(concat([three_sales(), line_of(4, 3, "d"), line_of(5, 4, "e")])) fails Damage {
    flaw: :stale_mark,
    intact_before: 3,
    intact_after: 2,
    ..,
  }
}

test "a second ledger that's joined to the end isn't an unfinished write" {
  second = ledger_of([line_of(1, 1, "x"), line_of(2, 2, "y")])
  between = each("", "4\t3\t19", layout.title)
  expect recover(concat([three_sales(), between, second])) fails Damage {
    flaw: :foreign_tail,
    line: 6,
    intact_after: 2,
    ..,
  }
}

// For each sale of a ledger, whether the next one is in a new batch.
type Breaks = List<Bool> where it.size <= 8

fn lines_with(breaks: [Bool], id_prefix: Str) -> List<Text> {
  List.filled_by(breaks.size, at => {
    id = sale.Id.of("{id_prefix}{at}") else panic("that's an id")
    line_of(at + 1, 1 + breaks[..at].count(is_break => is_break), id)
  })
}

test "another ledger is never trimmed, even after an unfinished write" (
  ours: Breaks,
  theirs: Breaks,
  unfinished: List<u8>,
) {
  joined =
    concat([ledger_of(lines_with(ours, "a")), unfinished, ledger_of(lines_with(theirs, "x"))])
  expect recover(joined) fails Damage { .. }
}

test "whole lines at the end are damage unless they could be the next batch" (
  ours: Breaks,
  theirs: Breaks,
  skipped: u8,
) {
  ledger = ledger_of(lines_with(ours, "a"))
  added = copy lines_with(theirs, "x")[Int(skipped) % (theirs.size + 1)..]
  next_batch = recover(ledger).last_batch + 1
  is_next_batch = added == List.filled_by(added.size, at => {
    line_of(ours.size + 1 + at, next_batch, sale.Id("x{ours.size + at}"))
  })

  if is_next_batch {
    expect recover(ledger + added.join("").bytes).size == ledger.size
  } else {
    expect recover(ledger + added.join("").bytes) fails Damage { .. }
  }
}

test "the explanation says where the damage is, and what's at stake" {
  first = line_of(1, 1, "a")
  contents = ledger_of([first, line_of(2, 2, "b").replace("cod", "eel"), line_of(3, 3, "c")])
  expect recover(contents) fails damage
    and damage.explain().starts_with(
      "the ledger is damaged at line 4 (byte {header_size + first.size}): the line doesn't match its "
        + "checksum, or isn't a sale. Intact sales: 1 before that, and 1 from there on."
    )
}

// Voids of these entries, in a third batch.
fn voids_of(numbers: [sale.Number]) -> Text {
  entries = List.filled_by(numbers.size, at => {
    Entry { id: sale.Id("v{at}"), action: :void(numbers[at]) }
  })

  layout.batch_lines(entries, 4, 3, Moment.epoch())
}

test "a change that breaks the rules is damage before the mark, and ends the continuation after it" {
  // The second void names an entry that was replaced, a void, itself, or a later entry.
  batch = voids_of([1, each<sale.Number>(1, 4, 5, 6), 2])
  sales = three_sales()[header_size..].utf8_lossy()
  expect recover(ledger_of([sales, batch])) fails Damage { flaw: :bad_change, line: 7, .. }

  continuation = recover(three_sales() + batch.bytes).continuation(batch)
  expect continuation.lines == voids_of([1]).bytes
}
