// Makes a copy of a backup the market's ledger, and keeps the ledger that was there.
import file_details
import io
import ./ledger
import ./recovery

// The backup is the very file that it would replace.
pub data OwnLedger {}

// `kept` is where the old ledger is, if there was one.
pub data Restored { entry_count: Size, kept: Path? }

// Any damage that this fails with is the backup's.
pub fn run(market: Path, backup: Path) -> Restored {
  path = ledger.path_in(market)
  if io.is_same_file(backup, path) { fail OwnLedger {} }

  // The backup is read once, so the bytes that are judged are the ones that are saved.
  contents = file_details.open_regular_file(backup).read_all()
  entry_count = recovery.recover(contents).book.entries.size

  _folder_lock = ledger.lock_folder(market)
  if not io.exists(path) {
    io.save_new(path, contents)
    return Restored { entry_count, kept: none }
  }

  // The old ledger is copied and not moved, since a daemon that found none would start again at #1.
  _old_file = ledger.lock_file(market)
  kept = free_name(market)
  file_details.copy_new(path, kept)
  io.save(path, contents)
  Restored { entry_count, kept }
}

// The first name for a kept copy that isn't taken.
fn free_name(market: Path) -> Path {
  var name: Path = "{market}/ledger.replaced", attempt = 1
  while io.exists(name) {
    attempt += 1
    name = "{market}/ledger.{attempt}.replaced"
  }

  name
}
