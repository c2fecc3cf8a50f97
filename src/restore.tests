import system { FakeDisk, FakeLog }
import ./book { Verdict }
import ./sale { Entry, Sale }

with Fs, Disk, FileInfo, FileControl = FakeDisk.new(), Log = FakeLog.new()

// Starts a daemon, which records a sale for each of these ids in one batch.
fn sell(ids: Str, market: Path = "market") -> List<Verdict> {
  cod = Sale { boat: "Marie", species: "cod", weight: 40, buyer: "Olsen", price: 180 }
  var running = ledger.Ledger.open(market)
  running.record(ids.words().map(id => Entry { id: sale.Id(id), action: :sale(cod) }))
}

// Returns the ledger's bytes after these sales.
fn ledger_after(ids: Str) -> List<u8> {
  _ = sell(ids)
  io.read("market/ledger")
}

fn with_mark_of(earlier: [u8], later: [u8]) -> List<u8> { concat([earlier, later[earlier.size..]]) }

test "wherever a ledger is damaged, a backup is restored just if it has every confirmed sale" {
  io.save("stale", ledger_after("a"))
  whole = ledger_after("b")
  io.save("backup", whole)

  at = each(0..whole.size)
  var damaged = copy whole
  if at >= layout.header_size and each(false, true) {
    damaged.truncate(at)
  } else {
    damaged[at] ^= 1
  }

  io.save("market/ledger", damaged)

  expect run("market", "stale") fails WouldLose { number: 2 }
  expect io.list_names("market") == ["ledger"]
  expect run("market", "backup").entry_count == 2
  expect io.read("market/ledger") == whole and io.read("market/ledger.replaced") == damaged
}

test "another market's backup is refused, unless the ledger has no entry yet" {
  _ = sell("x a b", "other") + sell("a")
  expect run("market", "other/ledger") fails WouldLose { number: 1 }
  io.save("market/ledger", each(layout.empty_ledger(), Text(""), "rubbish\n".repeat(100)))
  expect run("market", "other/ledger").entry_count == 3
}

test "sales after the ledger's mark aren't given up, but an unfinished write is" {
  first = ledger_after("a")
  io.save("backup", first)
  for later in [ledger_after("b"), ledger_after("c")] {
    io.save("market/ledger", with_mark_of(first, later))
    expect run("market", "backup") fails WouldLose { number: 2 }
  }

  io.save("market/ledger", first + "2\t2\t20".bytes)
  expect run("market", "backup").entry_count == 1
}

test "sales after the backup's mark aren't counted, and the next start keeps them" {
  first = ledger_after("a")
  io.save("backup", with_mark_of(first, ledger_after("b")))
  expect run("market", "backup").entry_count == 1
  expect sell("c b") == [:recorded(3), :repeated(2)]
}

test "the sales in the spare outlast a restore, which is refused if they can't follow the backup" {
  io.save("stale", ledger_after("a"))
  before_cut = ledger_after("b")
  io.save("backup", before_cut)
  io.save("market/ledger.keeping", ledger_after("c")[before_cut.size..])
  io.save("market/ledger", each(before_cut, []))

  expect run("market", "stale") fails WouldLose { .. }
  expect run("market", "backup").entry_count == 2
  expect sell("d c") == [:recorded(4), :repeated(3)]
}
