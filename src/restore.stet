// Makes a copy of a backup the market's ledger, and keeps the ledger that was there.
import file_details
import io
import ./layout
import ./ledger { Start }
import ./recovery

// The backup is the very file that it would replace.
pub data OwnLedger {}

// The ledger is a symbolic link to an earlier kept copy, which a save would replace.
pub data LinkToKeptCopy {}

// The ledger has an entry with this number, and the backup has none or another.
pub data WouldLose { number: Int }

// `kept` is where the old ledger is, if there was one.
pub data Restored { entry_count: Size, kept: Path? }

// Any damage that this fails with is the backup's.
pub fn run(market: Path, backup: Path) -> Restored {
  path = ledger.path_in(market)
  if io.is_same_file(backup, path) { fail OwnLedger {} }

  // The backup is read once, so the bytes that are judged are the ones that are saved.
  contents = file_details.open_regular_file(backup).read_all()
  confirmed = recovery.recover(contents)
  entry_count = confirmed.book.entries.size

  _folder_lock = ledger.lock_folder(market)
  if not io.exists(path) {
    io.save_new(path, contents)
    return Restored { entry_count, kept: none }
  }

  old_file = ledger.lock_file(market)
  spare = ledger.read_spare(market)
  next = ledger.foresee_start(contents, confirmed, spare)
  if first_lost(old_file.read_all(), spare, next) is some(number) { fail WouldLose { number } }

  kept = free_name(market)
  keep_and_replace(path, old_file, kept, contents)
  Restored { entry_count, kept }
}

// The old ledger is copied and not moved, since a daemon that found none would start again at #1.
fn keep_and_replace(path: Path, old_file: io.File, kept: Path, contents: [u8]) {
  {
    file_details.copy_new(path, kept)
    io.save(path, contents)
  } catch e {
    // Either call may have failed at its last flush, when its file was already in place.
    if e.reason is not :exists and is_still_at(path, old_file) {
      io.remove(kept) catch _ {}  // The first failure is the one to report.
    }

    fail e
  }
}

// Returns false if it can't tell.
fn is_still_at(path: Path, file: io.File) -> Bool {
  {
    file_details.metadata(path, true) is some(now)
      and now.is_same_file(file_details.metadata_of(file))
  } catch _ {
    false
  }
}

// The first entry of the old ledger that may have been confirmed, and that the next start lacks.
fn first_lost(contents: [u8], spare: [u8], next: Start) -> Int? {
  confirmed = recovery.recover(contents) catch _ {
    return first_lost_of_damaged(contents, spare, next)
  }

  for at, entry in ledger.foresee_start(contents, confirmed, spare).book.entries {
    if next.book.entries.get(at) != entry { return at + 1 }
  }

  none
}

fn first_lost_of_damaged(contents: [u8], spare: [u8], next: Start) -> Int? {
  if recovery.first_intact_outside(contents, next.book) is some(number) { return number }
  if recovery.first_intact_outside(spare, next.book) is some(number) { return number }

  // The mark still tells of a confirmed entry whose own line is damaged or gone.
  confirmed_size = try layout.read_mark(contents)
  if confirmed_size > next.size { next.book.entries.size + 1 } else { none }
}

// The first name for a kept copy that isn't taken.
fn free_name(market: Path) -> Path {
  var name: Path = "{market}/ledger.replaced", attempt = 1
  while io.exists(name) {
    if io.is_within(ledger.path_in(market), name) { fail LinkToKeptCopy {} }
    attempt += 1
    name = "{market}/ledger.{attempt}.replaced"
  }

  name
}
