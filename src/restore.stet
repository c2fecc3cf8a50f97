// Makes a copy of a backup the market's ledger, and keeps the ledger that was there.
import file_details
import io
import ./layout
import ./ledger { Start }
import ./recovery

// The backup is the very file that it would replace.
pub data OwnLedger {}

// The ledger has an entry with this number, and the backup has none or another.
pub data WouldLose { number: Int }

// `kept` is where the old ledger is, if there was one.
pub data Restored { entry_count: Size, kept: Path? }

// Any damage that this fails with is the backup's.
pub fn run(market: Path, backup: Path) -> Restored {
  path = ledger.path_in(market)
  if io.is_same_file(backup, path) { fail OwnLedger {} }

  // The backup is read once, so the bytes that are judged are the ones that are saved.
  contents = file_details.open_regular_file(backup).read_all()
  confirmed = recovery.recover(contents)
  entry_count = confirmed.book.entries.size

  _folder_lock = ledger.lock_folder(market)
  if not io.exists(path) {
    io.save_new(path, contents)
    return Restored { entry_count, kept: none }
  }

  old_file = ledger.lock_file(market)
  spare = ledger.read_spare(market)
  next = ledger.foresee_start(contents, confirmed, spare)
  if first_lost(old_file.read_all(), spare, next) is some(number) { fail WouldLose { number } }

  // The old ledger is copied and not moved, since a daemon that found none would start again at #1.
  kept = free_name(market)
  file_details.copy_new(path, kept)
  io.save(path, contents)
  Restored { entry_count, kept }
}

// The first entry of the old ledger that may have been confirmed, and that the next start lacks.
fn first_lost(contents: [u8], spare: [u8], next: Start) -> Int? {
  confirmed = recovery.recover(contents) catch _ {
    return first_lost_of_damaged(contents, spare, next)
  }

  for at, entry in ledger.foresee_start(contents, confirmed, spare).book.entries {
    if next.book.entries.get(at) != entry { return at + 1 }
  }

  none
}

fn first_lost_of_damaged(contents: [u8], spare: [u8], next: Start) -> Int? {
  if recovery.first_intact_outside(contents, next.book) is some(number) { return number }
  if recovery.first_intact_outside(spare, next.book) is some(number) { return number }

  // The mark still tells of a confirmed entry whose own line is damaged or gone.
  confirmed_size = try layout.read_mark(contents)
  if confirmed_size > next.size { next.book.entries.size + 1 } else { none }
}

// The first name for a kept copy that isn't taken.
fn free_name(market: Path) -> Path {
  var name: Path = "{market}/ledger.replaced", attempt = 1
  while io.exists(name) {
    attempt += 1
    name = "{market}/ledger.{attempt}.replaced"
  }

  name
}
