import system { FakeDisk, FakeLog }
import ./ledger { Ledger }
import ./samples { cod_entry }

with Fs, Disk, FileInfo, FileControl = FakeDisk.new(), Log = FakeLog.new()

// Records a batch of one sale.
fn sell(edit running: Ledger, number: Int) { _ = running.record([cod_entry("{number}")]) }

type Outcome = sales(Int) | damaged(recovery.Damage)

fn listed() -> Outcome {
  var count = 0
  book = read_book("market", _ => { count += 1 }) catch recovery.Damage(found) {
    return :damaged(found)
  }

  expect book.entries.size == count
  :sales(count)
}

// A version is the ledger as it was after that many batches.
type Version = u8 where it <= 4
type Mishap = old_header(Version) | joined(Version) | added(List<u8>) | cut(u16) | flipped(u16)

test "whatever befalls a ledger, the listing finds the sales or the damage that a daemon would" (
  mishaps: List<Mishap>,
) {
  var running = Ledger.open("market"), versions: List<List<u8>> = [io.read("market/ledger")]
  for number in 1..=4 {
    sell(edit running, number)
    versions.push(io.read("market/ledger"))
  }

  var contents = io.read("market/ledger")
  for mishap in mishaps {
    match mishap {
      :old_header(version) => {
        contents = concat([
          versions[version][..layout.header_size],
          contents[min(layout.header_size, contents.size)..],
        ])
      }
      :joined(version) => contents.extend(versions[version])
      :added(bytes) => contents.extend(bytes)
      :cut(size) => contents.truncate(Int(size))
      :flipped(at) => if not contents.is_empty() { contents[Int(at) % contents.size] ^= 1 }
    }
  }

  io.save("market/ledger", contents)
  recovered = Outcome.sales(recovery.recover(contents).book.entries.size) catch damage {
    :damaged(damage)
  }

  expect listed() == recovered
}
