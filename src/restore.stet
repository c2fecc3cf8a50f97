// Makes the market's ledger anew from a backup, and keeps the ledger that was there.
import file_details
import io
import unix { Stderr }
import ./draft { Draft }
import ./layout { header_size }
import ./ledger
import ./recovery
import ./salvage

// The backup is the very file that it would replace.
pub data OwnLedger {}

// The ledger is a symbolic link to an earlier kept copy, which a save would replace.
pub data LinkToKeptCopy {}

// `kept_copy` is where the old ledger is, if there was one.
pub data Restored { entry_count: Size, kept_copy: Path? }

// Any damage that this fails with is the backup's.
pub fn run(market: Path, backup: Path) -> Restored {
  // Only the ledger is saved, under the folder's lock. It begins with an undamaged backup's
  // confirmed lines, byte for byte.
  claim before io.save_new(saved, bytes, _) { may_save(market, backup, saved, bytes) }
  claim before keep_and_replace(saved, _, _, bytes) { may_save(market, backup, saved, bytes) }

  // An old ledger is locked too, and is only replaced by one that lacks none of its entries.
  claim before keep_and_replace(_, file, _, bytes) {
    io.File.lock(file, _, false) returned _
      and any salvage.complete(_, found, spare) returned draft {
        io.File.read_all(file, _) returned found
          and ledger.read_spare(market) returned spare
          and recovery.is_ledger_of(bytes, draft.whole.book)
      }
  }

  // Only a mark can show that no entry is gone from the end, so without one there's a warning.
  claim before keep_and_replace(_, file, _, _) {
    any io.File.read_all(read_from, _) returned found {
      read_from == file and (layout.read_mark(found) is not none or warn_of_lost_mark returned _)
    }
  }

  claim if succeeds {
    match result.kept_copy {
      some(kept_copy) => keep_and_replace(_, _, kept_copy, _) returned _
      none => io.save_new returned _
    }
  }

  // A refusal comes before any file is written.
  claim if fails and not (fails io.Error { .. }) {
    io.save_new never called and keep_and_replace never called
  }

  claim never uses files except [
    files.read,
    io.make_folders,
    io.lock,
    io.open_to_write,
    io.File.lock,
    io.save_new,
    keep_and_replace,
  ]

  path = ledger.path_in(market)
  if io.is_same_file(backup, path) { fail OwnLedger {} }

  // The backup is read once, so the bytes that are judged are the ones that are saved.
  contents = file_details.open_regular_file(backup).read_all()
  confirmed = recovery.recover(contents)

  _folder_lock = ledger.lock_folder(market)
  spare = ledger.read_spare(market)
  from_backup = Draft.of_backup(contents, confirmed, spare)
  if not io.exists(path) {
    io.save_new(path, from_backup.contents())
    return Restored { entry_count: from_backup.whole.book.entries.size, kept_copy: none }
  }

  old_file = ledger.lock_file(market)
  old_contents = old_file.read_all()
  draft = salvage.complete(from_backup, old_contents, spare)

  earlier = earlier_copies(market)
  if is_link_to_any(path, earlier) { fail LinkToKeptCopy {} }
  kept_copy = kept_copy_in(market, earlier.size + 1)

  if layout.read_mark(old_contents) is none { warn_of_lost_mark() }
  keep_and_replace(path, old_file, kept_copy, draft.contents())
  Restored { entry_count: draft.whole.book.entries.size, kept_copy }
}

spec fn may_save(market: Path, backup: Path, saved: Path, bytes: [u8]) -> Bool {
  saved == ledger.path_in(market)
    and io.is_same_file(backup, saved) returned false
    and io.lock(_, _, false) returned _
    and layout.read_mark(bytes) == bytes.size
    and any file_details.open_regular_file(opened) returned file {
      opened == backup and any recovery.recover(contents) returned confirmed {
        io.File.read_all(file, _) returned contents
          and contents[header_size..confirmed.size].is_prefix_of(bytes[header_size..])
          and any Draft.contents(draft) returned _ {
            recovery.is_ledger_of(bytes, draft.whole.book)
              and confirmed.book.entries.is_prefix_of(draft.whole.book.entries)
          }
      }
    }
}

// This comes before the ledger is replaced, since a second try would find nothing to warn of.
fn warn_of_lost_mark() {
  claim if succeeds { Stderr.write returned :done }

  warning =
    "fishledger: warning: the old ledger's mark can't be read, so later entries may be missing"
  if Stderr.write("{warning}\n") is :failed(reason) {
    fail io.Error { path: "standard error", reason }
  }
}

// The old ledger is copied and not moved, since a daemon that found none would start again at #1.
fn keep_and_replace(path: Path, old_file: io.File, kept_copy: Path, contents: [u8]) {
  // The ledger is replaced in one durable step, and only once its copy is durable.
  claim before io.save(saved, _, _) {
    saved == path and file_details.copy_new(path, kept_copy, true) returned _
  }

  claim if succeeds {
    io.save(path, contents, true) returned _ and io.remove never called
  }

  // The copy only goes if it's this restore's own, and the old ledger was seen to be in place after
  // the failure.
  claim before io.remove(removed, _) {
    removed == kept_copy
      and not (file_details.copy_new failed io.Error { reason: :exists, .. })
      and is_still_at(path, old_file) returned true
  }

  claim before io.save(_, _, _) { is_still_at never called }
  claim never uses files except [files.read, file_details.copy_new, io.save, io.remove]

  {
    file_details.copy_new(path, kept_copy)
    io.save(path, contents)
  } catch e {
    // Either call may have failed at its last flush, when its file was already in place.
    if e.reason is not :exists and is_still_at(path, old_file) {
      io.remove(kept_copy) catch _ {}  // The first failure is the one to report.
    }

    fail e
  }
}

// Returns false if it can't tell.
fn is_still_at(path: Path, file: io.File) -> Bool {
  {
    file_details.metadata(path, true) is some(now)
      and now.is_same_file(file_details.metadata_of(file))
  } catch _ {
    false
  }
}

// The name of the first kept copy, the second, and so on.
fn kept_copy_in(market: Path, ordinal: Int) -> Path {
  if ordinal == 1 { "{market}/ledger.replaced" } else { "{market}/ledger.{ordinal}.replaced" }
}

// The kept copies that come before the first name that's free.
fn earlier_copies(market: Path) -> List<Path> {
  var copies = List<Path>()
  loop {
    next = kept_copy_in(market, copies.size + 1)
    if not io.exists(next) { return copies }
    copies.push(next)
  }
}

fn is_link_to_any(path: Path, targets: [Path]) -> Bool {
  io.stat_no_follow(path)?.kind is not some(:file)
    and targets.any(target => io.is_within(path, target))
}
