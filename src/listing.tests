import system { FakeDisk, FakeLog }
import ./mishaps { Mishap, befall, every_version }

with Fs, Disk, FileInfo, FileControl = FakeDisk.new(), Log = FakeLog.new()

type Outcome = entries(Int) | damaged(recovery.Damage)

fn listed() -> Outcome {
  var count = 0
  book = read_book("market", _ => { count += 1 }) catch recovery.Damage(found) {
    return :damaged(found)
  }

  expect book.entries.size == count
  :entries(count)
}

test "whatever befalls a ledger, the listing finds the entries or the damage that a daemon would" (
  mishaps: List<Mishap>,
) {
  versions = every_version()
  var contents = io.read("market/ledger")
  for mishap in mishaps { befall(edit contents, mishap, versions) }

  io.save("market/ledger", contents)
  recovered = Outcome.entries(recovery.recover(contents).book.entries.size) catch damage {
    :damaged(damage)
  }

  expect listed() == recovered
}
