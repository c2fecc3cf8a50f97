import file_trees
import system { FakeDisk, FakeLog }
import tasks
import unix { FakeStderr }
import ./listing
import ./mishaps { Corruption, Version, corrupt, every_version, ledger_after, sell }
import ./sale { Entry }
import ./salvage { LongerWithoutMark, WouldLose }

with Fs, Disk, FileInfo, FileControl = FakeDisk.new(), Log = FakeLog.new()
with Stderr = FakeStderr {}

fn with_mark_of(earlier: [u8], later: [u8]) -> List<u8> { concat([earlier, later[earlier.size..]]) }

test "wherever a ledger is damaged, it's restored just if one file or the other has each sale" {
  set_time_limit(120s)
  stale = ledger_after("a")
  io.save("stale", stale)
  whole = ledger_after("b")
  io.save("backup", whole)

  at = each(0..whole.size)
  var damaged = copy whole
  if at >= layout.header_size and each(false, true) {
    damaged.truncate(at)
  } else {
    damaged[at] ^= 1
  }

  io.save("market/ledger", damaged)

  // A torn mark alone isn't damage, since a daemon starts with it.
  is_mark_torn = damaged.size == whole.size and layout.title.size <= at < layout.header_size
  if damaged.size == whole.size and at < stale.size and not is_mark_torn {
    expect run("market", "stale").entry_count == 2
  } else {
    expect run("market", "stale") fails WouldLose { number: 2 }
    expect io.list_names("market") == ["ledger"]
    expect run("market", "backup").entry_count == 2
  }

  expect was_warned() == is_mark_torn
  expect io.read("market/ledger") == whole and io.read("market/ledger.replaced") == damaged
}

test "another market's backup is refused, unless the ledger has no entry yet" {
  _ = sell("x a b", "other") + sell("a")
  expect run("market", "other/ledger") fails WouldLose { number: 1 }
  io.save("market/ledger", each(layout.empty_ledger(), Text(""), "rubbish\n"))
  expect run("market", "other/ledger").entry_count == 3
}

test "a damaged ledger with no mark is replaced, with a warning, just if it's no longer" {
  whole = ledger_after("a")
  io.save("backup", whole)
  io.save("market/ledger", "x".repeat(whole.size + 1))
  expect run("market", "backup") fails LongerWithoutMark {}
  expect not was_warned()

  io.save("market/ledger", "x".repeat(whole.size))
  expect run("market", "backup").entry_count == 1 and was_warned()
}

test "a restore that can't give its warning changes nothing" {
  io.save("backup", ledger_after("a"))
  io.save("market/ledger", "")
  Stderr.fails = true
  expect run("market", "backup") fails io.Error { .. }
  expect io.list_names("market") == ["ledger"] and io.read("market/ledger") == []
}

test "sales after the ledger's mark aren't given up, but an unfinished write is" {
  first = ledger_after("a")
  io.save("backup", first)
  io.save("market/ledger", with_mark_of(first, ledger_after("b")))
  expect run("market", "backup") fails WouldLose { number: 2 }

  io.save("market/ledger", first + "2\t2\t20".bytes)
  expect run("market", "backup").entry_count == 1
}

// Damages the line of the sale with this id, and keeps its size.
fn spoil(contents: [u8], id: Str) -> List<u8> { contents.replace("\t{id}\tMarie", "\t{id}\tMaria") }

test "after a mark that's out of date, every sale is carried over, and a broken one is a refusal" {
  first = ledger_after("a")
  _ = sell("b") + sell("c")
  whole = ledger_after("d")
  stale = with_mark_of(first, whole)
  io.save("backup", first)
  for (broken, number) in [
    (spoil(stale, "b"), 2),
    (spoil(stale, "d"), 4),
    (copy stale[..stale.size - 1], 4),
  ] {
    io.save("market/ledger", broken)
    expect run("market", "backup") fails WouldLose { number: named } and named == number
  }

  io.save("market/ledger", stale)
  expect run("market", "backup").entry_count == 4 and io.read("market/ledger") == whole

  io.save("backup", whole)
  io.save("market/ledger", spoil(stale, "d"))
  expect run("market", "backup").entry_count == 4 and not was_warned()
}

test "a torn batch that both files end with is left out, though a line of it is intact" {
  first = ledger_after("a")
  torn = spoil(with_mark_of(first, ledger_after("b c")), "b")
  io.save("backup", torn)
  io.save("market/ledger", spoil(torn, "a"))
  expect run("market", "backup").entry_count == 1 and io.read("market/ledger") == first
}

test "lines that were moved or repeated are put back in order" {
  io.save("backup", ledger_after("a"))
  whole = ledger_after("b c")
  lines = whole.utf8_lossy().lines().map(line => "{line}\n")
  order = each<List<Int>>(
    [0, 1, 2, 4, 3],
    [0, 1, 4, 3, 2],
    [0, 1, 2, 2, 2, 3, 4],
    [0, 1, 2, 3, 4, 4],
    [0, 1, 2, 3, 4, 0, 1, 2, 3, 4],
  )
  io.save("market/ledger", order.map(at => lines[at]).join(""))
  expect run("market", "backup").entry_count == 3 and io.read("market/ledger") == whole
}

test "a damaged ledger is refused if a line or its mark shows that the backup is another market's" {
  _ = sell("a x c", "other") + sell("a long-id", "longer")
  whole = ledger_after("a b")
  io.save("market/ledger", each(spoil(whole, "a"), whole.replace("\n2\t", "x2\t")))
  expect run("market", "other/ledger") fails WouldLose { number: 2 }
  io.save("market/ledger", spoil(whole, "b"))
  expect run("market", "longer/ledger") fails WouldLose { number: 2 }
}

test "a damaged last line isn't replaced by another entry of the same size" {
  _ = sell("a x c", "other")
  _ = tasks.sleep(1s)
  start = ledger_after("a").size
  var damaged = ledger_after("b")
  expect io.read("other/ledger")[damaged.size - 1] == '\n'

  // Any byte after the id is changed, short of the newline.
  after_id = start + (damaged[start..].find_bytes("Marie") else panic("it's a sale"))
  damaged[each(after_id..damaged.size - 1)] ^= 1
  io.save("market/ledger", damaged)
  expect run("market", "other/ledger") fails WouldLose { number: 2 }
}

test "a line after the mark doesn't stand in for a confirmed one that's damaged" {
  first = ledger_after("a")
  io.save("backup", first)
  never_confirmed = ledger_after("x")[first.size..]
  io.save("market/ledger", first)
  io.save("market/ledger", spoil(ledger_after("b"), "b") + never_confirmed)
  expect run("market", "backup") fails WouldLose { number: 2 }
}

test "the spare's sales are carried over after a damaged ledger's" {
  io.save("backup", ledger_after("a"))
  before_cut = ledger_after("b")
  whole = ledger_after("c")
  io.save("market/ledger.keeping", whole[before_cut.size..])
  io.save("market/ledger", spoil(each(before_cut, spoil(whole, "c")), "a"))
  expect run("market", "backup").entry_count == 3 and io.read("market/ledger") == whole
}

test "sales after the backup's mark are counted, and the next start has them" {
  first = ledger_after("a")
  io.save("backup", with_mark_of(first, ledger_after("b")))
  expect run("market", "backup").entry_count == 2
  expect sell("c b") == [:recorded(3), :repeated(2)]
}

test "the sales in the spare outlast a restore, which is refused if they can't follow the backup" {
  io.save("stale", ledger_after("a"))
  before_cut = ledger_after("b")
  io.save("backup", before_cut)
  io.save("market/ledger.keeping", ledger_after("c")[before_cut.size..])
  io.save("market/ledger", each(before_cut, []))

  expect run("market", "stale") fails WouldLose { .. }
  expect run("market", "backup").entry_count == 3
  expect sell("d c") == [:recorded(4), :repeated(3)]
}

test "a spare may continue a busy backup's last batch, even with no ledger" {
  (first, second) = (ledger_after("a"), ledger_after("b"))
  whole = ledger_after("c")
  io.save("backup", with_mark_of(first, second))
  io.save("market/ledger.keeping", whole[second.size..])
  io.remove("market/ledger")
  expect run("market", "backup").entry_count == 3 and io.read("market/ledger") == whole
}

// Returns the backup's bytes, and the ledger's.
fn back_up_and_damage() -> (List<u8>, List<u8>) {
  whole = ledger_after("a b c")
  damaged = whole.replace("\tb\t", "\tx\t")
  io.save("backup", whole)
  io.save("market/ledger", damaged)
  (whole, damaged)
}

fn try_restore() -> Bool {
  _ = run("market", "backup") catch io.Error(_) { return false }
  true
}

test "whichever call fails, there's a kept copy just if the ledger was replaced" {
  (whole, damaged) = back_up_and_damage()
  calls = each(0..=120)
  Fs.failing_calls = [calls]
  has_succeeded = try_restore()
  if calls == 120 { expect not Fs.failing_calls.is_empty() }  // So no call was left out.
  Fs.failing_calls = []

  if has_succeeded { Disk.restart(0) }
  if has_succeeded or io.read("market/ledger") != damaged {
    expect io.read("market/ledger") == whole and io.read("market/ledger.replaced") == damaged
  } else {
    // A save that fails just after it made its hidden file leaves that behind, still empty.
    for entry in io.list("market") {
      expect entry.name == "ledger"
        or (file_trees.is_unfinished(entry.name) and entry.stat.size == 0)
    }
  }

  expect run("market", "backup").entry_count == 3
}

test "wherever the power fails, the old ledger is in place or kept, and no other file changes" {
  (whole, damaged) = back_up_and_damage()
  io.save("market/ledger.replaced", "earlier")
  Fs.garbles_torn_writes = true
  changes = each(0..=24)
  Disk.power_loss_after = changes
  has_succeeded = try_restore()
  if changes == 24 { expect has_succeeded }  // So no change was left out.

  Disk.restart(each(0..10))
  if has_succeeded or io.read("market/ledger") != damaged {
    expect io.read("market/ledger") == whole and io.read("market/ledger.2.replaced") == damaged
  }

  expect run("market", "backup").entry_count == 3
  expect io.read("backup") == whole and io.read_text("market/ledger.replaced") == "earlier"
}

test "a link to the ledger is no backup, and a daemon that holds it by one keeps a restore out" {
  io.save("backup", ledger_after("a"))
  io.make_folders("other")
  file_details.make_hard_link("market/ledger", "other/ledger")
  file_details.make_symlink("market/ledger", "link")
  expect run("market", each<Path>("other/ledger", "link")) fails OwnLedger {}

  _daemon = ledger.Ledger.open("other")
  expect run("market", "backup") fails ledger.InUse {}
}

test "a kept copy can be the backup, and is never written through a link" {
  (whole, damaged) = back_up_and_damage()
  io.rename("backup", "market/ledger.replaced")
  _ = run("market", "market/ledger.replaced")
  expect io.read("market/ledger") == whole and io.read("market/ledger.replaced") == whole

  io.remove("market/ledger")
  file_details.make_symlink("ledger.2.replaced", "market/ledger")
  expect run("market", "market/ledger.replaced") fails LinkToKeptCopy {}
  expect io.read("market/ledger.2.replaced") == damaged
}

test "a private ledger stays private and writable, whatever the backup's mode" {
  _ = back_up_and_damage()
  file_details.chmod("backup", 0o444)
  file_details.chmod("market/ledger", 0o600)
  _ = run("market", "backup")
  for name in ["ledger", "ledger.replaced"] {
    expect file_details.metadata("market/{name}", true) is some(file)
      and (file.mode & 0o777) == 0o600
  }
}

fn entries_in_books() -> List<Entry> {
  listing.read_book("market", _ => {}).entries
}

fn was_warned() -> Bool { Stderr.bytes.contains("later entries may be missing") }

type Corruptions = List<Corruption> where it.size <= 4

fn corrupted(whole: [u8], corruptions: [Corruption]) -> List<u8> {
  var bytes = copy whole
  for corruption in corruptions { corrupt(edit bytes, corruption) }
  bytes
}

test "whatever befalls a ledger, a restore that gives no warning has every confirmed entry" (
  version: Version,
  corruptions: Corruptions,
) {
  versions = every_version()
  confirmed = entries_in_books()
  found = corrupted(versions[4], corruptions)
  io.save("backup", versions[version])
  io.save("market/ledger", found)

  _ = run("market", "backup") catch _ {
    expect io.list_names("market") == ["ledger"] and io.read("market/ledger") == found
    return
  }

  expect was_warned() or entries_in_books() == confirmed
  expect io.read("market/ledger.replaced") == found
}

// A copy that was begun at one version, and has this much of the next batch.
data BusyCopy { version: Version, later_bytes: u8 }

test "straight after a restore, the books and the count are what a daemon starts with" (
  busy: BusyCopy,
  spare_batch: Version,
  old_ledger: Version?,
) {
  versions = every_version()
  (earlier, later) = (versions[busy.version], versions[min(busy.version + 1, 4)])
  io.save("backup", with_mark_of(earlier, later).first_items(earlier.size + busy.later_bytes))
  if spare_batch > 0 {
    io.save("market/ledger.keeping", versions[spare_batch][versions[spare_batch - 1].size..])
  }

  match old_ledger {
    some(version) => io.save("market/ledger", versions[version])
    none => io.remove("market/ledger")
  }

  restored = run("market", "backup") catch WouldLose(_) { return }
  shown = entries_in_books()
  expect shown == ledger.Ledger.open("market").book().entries and restored.entry_count == shown.size
}

// Part of a batch, which may begin with a hole, as a power cut can leave it.
data Unfinished { size: u8, hole: u8 }

test "whatever befalls the part that a backup has, the restored ledger is as if nothing had" (
  version: Version,
  corruptions: Corruptions,
  unfinished: Unfinished,
) {
  versions = every_version()
  (backup, confirmed) = (versions[min(version, 3)], versions[3])
  var tail = copy versions[4][confirmed.size..].first_items(unfinished.size)

  // If bytes are gone, only an intact line can show where the confirmed ones end.
  if backup != confirmed {
    for at in 0..min(Int(unfinished.hole), tail.size) { tail[at] = 0 }
  }

  io.save("market/ledger", confirmed + tail)
  expected = ledger_after("")
  front = corrupted(confirmed[..backup.size], corruptions)
  found = concat([front, confirmed[backup.size..], tail])
  io.save("backup", backup)
  io.save("market/ledger", found)
  has_mark = layout.read_mark(found) is not none
  if not is_damaged(found) or (not has_mark and not tail.is_empty()) { return }

  // A line that was pushed past the mark may be taken for one that was never confirmed.
  if has_mark and backup != confirmed and front.size >= confirmed.size { return }

  if has_mark or found.size <= expected.size {
    _ = run("market", "backup")
    expect io.read("market/ledger") == expected and was_warned() == not has_mark
  } else {
    expect run("market", "backup") fails LongerWithoutMark {}
  }
}

fn is_damaged(contents: [u8]) -> Bool {
  _ = recovery.recover(contents) catch _ { return true }
  false
}
