// The ledger file: its lock, its recovery, and the flushes that make a batch durable.
import file_details
import io
import system
import unix
import ./book { Book, Verdict }
import ./confirmed { Confirmed }
import ./layout
import ./recovery
import ./sale { Entry }
import ./start { Start }

// Another daemon holds the lock.
pub data InUse {}

// Something else removed, replaced or resized the file, so what's written to it may be lost.
pub data Disturbed {}

pub type Ledger {
  path: Path,
  folder_lock: io.Lock,
  locked_file: io.File,  // This stays open when a recovery replaces the writer's handle.
  identity: unix.Metadata,
  writer: Writer,
  confirmed_count: Size,  // how many of the writer's entries a clerk may have been told of
  // After a failure, the writer may be ahead of the disk, so the next batch begins with a recovery.
  needs_recovery: Bool = false,
}
  claim @confirmed_count <= @writer.entries().size
  claim if not @needs_recovery {
    @writer.is_in_step() and @confirmed_count == @writer.entries().size
  }

// An open file, and what it holds.
type Writer {
  file: io.File,
  written: Confirmed,
  lines: ProofOnly<List<u8>>,  // what follows the header: all that was recovered or appended
}

fn Writer.entries(self) -> [Entry] { @written.book.entries }

// Only a failed batch puts the book ahead of the file.
spec fn Writer.is_in_step(self) -> Bool { @written.is_spelled_by(@lines) }

pub fn Ledger.book(self) -> read Book { @writer.written.book }

fn Ledger.confirmed(self) -> [Entry] { @writer.entries()[..@confirmed_count] }

// Whether the ledger's flushed lines have this entry under this number.
pub spec fn Ledger.holds(self, number: Int, entry: Entry) -> Bool {
  not @needs_recovery and @writer.entries().get(number - 1) == entry
}

// A restart finds the writer's very book in a file that has its mark and its lines, whatever an
// unfinished write left after them. `recovery.recover` claims the rest.
pub proof fn a_restart_finds_the_book(ledger: Ledger, contents: [u8]) {
  require contents.size <= 1 << 48  // No list can hold more.
  claim if not ledger.needs_recovery {
    written = ledger.writer.written
    bytes = layout.title.bytes + layout.mark_line(written.size) + ledger.writer.lines
    if bytes.is_prefix_of(contents) { recovery.is_ledger_of(contents, written.book) }
  }
}

pub fn path_in(market: Path) -> Path { "{market}/ledger" }

// Where a starting daemon has a spare copy of the continuation, until the mark covers it.
fn spare_in(market: Path) -> Path { "{market}/ledger.keeping" }

pub fn read_spare(market: Path) -> List<u8> {
  io.read(spare_in(market)) catch io.Error { reason: :missing, .. } { [] }
}

// Makes the market's folder if it's missing. The system releases this lock and the file's however
// the process ends, so neither is ever left stale.
pub fn lock_folder(market: Path) -> io.Lock {
  io.make_folders(market)
  io.lock("{market}/", 0s) catch io.Error { reason: :busy, .. } { fail InUse {} }
}

pub fn lock_file(market: Path) -> io.File {
  file = io.open_to_write(path_in(market), create: false)
  file.lock(0s) catch io.Error { reason: :busy, .. } { fail InUse {} }
  file
}

// Locks and recovers the ledger in the market's folder, and creates it if there's none.
pub fn Ledger.open(market: Path) -> Ledger {
  // Nothing is created or recovered without the lock.
  claim before io.save_new(_, _, _) { io.lock returned _ }
  claim before io.lock(_, _, shared) { not shared }
  claim before Writer.start(_) { io.lock returned _ }

  // The file itself is locked too, since it may have a name in another folder.
  claim before Writer.start(started) {
    any io.open_to_write(opened, _, _) returned file {
      opened == path_in(started) and io.File.lock(file, _, false) returned _
    }
  }

  // The ledger's name is on the disk before any entry is confirmed into it.
  claim if succeeds { io.sync_parent(path_in(market)) returned _ }

  // An existing ledger is only changed by recovery.
  claim never uses files except [
    files.read,
    io.make_folders,
    io.lock,
    io.open_to_write,
    io.File.lock,
    io.save_new,
    io.sync_parent,
    Writer.start,
  ]

  folder_lock = lock_folder(market)

  // A new ledger appears whole, so a file that lacks its header is always damage.
  path = path_in(market)
  if not io.exists(path) {
    io.save_new(path, layout.empty_ledger())
    Log.line("started a new ledger")
  }

  io.sync_parent(path)  // An earlier run may have been killed before its new name was durable.

  locked_file = lock_file(market)
  identity = file_details.metadata_of(locked_file)

  writer = Writer.start(market)
  Ledger {
    path,
    folder_lock,
    locked_file,
    identity,
    confirmed_count: writer.entries().size,
    writer,
  }
}

// Makes the batch's new entries durable together, and only then returns what to tell each clerk.
pub fn Ledger.record(edit self, batch: [Entry]) -> List<Verdict> {
  claim if succeeds {
    result.size == batch.size and Writer.record(_, batch) returned result
  }

  // Each verdict is borne out by the book that the file's lines spell.
  claim if succeeds {
    not @needs_recovery
      and every at, entry in batch { @writer.written.book.bears_out(entry, result[at]) }
  }

  // A confirmed entry keeps its number, whether or not this batch or an earlier one failed.
  claim (old self).confirmed().is_prefix_of(@confirmed())

  claim if succeeds { io.File.write_at never failed and io.File.sync never failed }
  claim if succeeds {
    after io.File.write_at(_, _, _) returned _ { io.File.sync returned _ }
  }

  // The file is looked at before it's written, and again after the last flush.
  claim before io.File.write_at(_, _, _) { Ledger.check_undisturbed returned _ }
  claim if succeeds {
    after io.File.sync(_) returned _ { Ledger.check_undisturbed returned _ }
  }

  claim never uses files except [files.read, Writer.recover, Writer.record]

  @check_undisturbed()
  if @needs_recovery { @writer = Writer.recover(@path, @confirmed()) }

  @needs_recovery = true  // This stays set if the batch fails.
  verdicts = @writer.record(batch)
  (@confirmed_count, @needs_recovery) = (@writer.entries().size, false)
  @check_undisturbed()
  verdicts
}

fn Ledger.check_undisturbed(self) {
  claim if succeeds {
    any file_details.metadata(path, _) returned some(now) {
      path == @path
        and now.is_same_file(@identity)
        and (@needs_recovery or now.size == @writer.written.size)
    }
  }

  now = file_details.metadata(@path, true) else fail Disturbed {}
  if not now.is_same_file(@identity) { fail Disturbed {} }
  if not @needs_recovery and now.size != @writer.written.size { fail Disturbed {} }
}

// Recovers the ledger at startup, and makes it hold what `Start.plan` says.
//
// The continuation's flush may have failed. Then its lines read back without being on the disk, and
// only get there if they're cut off and written anew. The spare holds them meanwhile.
fn Writer.start(market: Path) -> Writer {
  // The file is only cut at its mark, if it's undamaged, and once the continuation is in the spare.
  claim before trim(_, contents, size) {
    io.File.read_all returned contents
      and any Start.plan(of, confirmed, _) returned start {
        lines = start.continuation.lines
        of == contents
          and recovery.recover(contents) returned confirmed
          and size == confirmed.size
          and (lines.is_empty() or io.save_private(spare_in(market), lines) returned _)
      }
  }

  // It's back in the ledger, in one write, before the spare goes and before anyone is answered.
  claim before append(_, _, _) { trim returned _ }
  claim append.calls.size <= 1
  claim before io.remove(path, _) { path == spare_in(market) and is_continuation_written() }
  claim if succeeds { is_continuation_written() }
  claim if succeeds { move_mark(_, result.written.size) returned _ }

  // The daemon begins with the entries before the mark, then the continuation's, and no others.
  claim if succeeds {
    result.is_in_step()
      and any Start.plan(contents, confirmed, _) returned start {
        recovery.recover(contents) returned confirmed
          and result.entries() == confirmed.book.entries + start.continuation.entries
          and result.lines == contents[layout.header_size..start.mark] + start.continuation.lines
      }
  }

  claim never uses files except [
    files.read,
    io.open_to_write,
    io.save_private,
    io.remove,
    trim,
    append,
  ]

  file = io.open_to_write(path_in(market), create: false)
  contents = file.read_all()
  Start { mark, continuation, whole } =
    take Start.plan(contents, recovery.recover(contents), read_spare(market))
  spare = spare_in(market)
  if not continuation.lines.is_empty() { io.save_private(spare, continuation.lines) }

  trim(file, contents, mark)
  if not continuation.lines.is_empty() {
    // These are the very lines that were found, so their entries keep their numbers and times.
    append(file, mark, continuation.lines)
    log_continuation(continuation.entries)
  }

  log_trimmed(contents.size - whole.size)
  if io.exists(spare) { io.remove(spare) }
  spec lines = contents[layout.header_size..mark] + continuation.lines
  Writer { file, written: whole, lines: proof_only(lines) }
}

spec fn is_continuation_written() -> Bool {
  any Start.plan(_, _, _) returned start {
    start.continuation.lines.is_empty()
      or append(_, start.mark, start.continuation.lines) returned _
  }
}

fn log_continuation(entries: [Entry]) {
  count = if entries.all(entry => entry.action is :sale(_)) {
    entries.size.with_noun("sale")
  } else {
    entries.size.with_noun("entry", "entries")
  }

  Log.line("kept {system.unquoted_line(count)} from after the mark")
}

// Recovers the ledger after this daemon's own failed batch, and trims what that left after the
// mark. `known` has the entries that are known to have been confirmed.
fn Writer.recover(path: Path, known: [Entry]) -> Writer {
  // The file is only changed if it's undamaged, and has every one of those entries.
  claim before trim(_, contents, size) {
    io.File.read_all returned contents and any recovery.recover(of) returned confirmed {
      of == contents and size == confirmed.size and known.is_prefix_of(confirmed.book.entries)
    }
  }

  claim never uses files except [files.read, io.open_to_write, trim]
  claim if succeeds { result.is_in_step() and known.is_prefix_of(result.entries()) }

  // The writer has the lines that were really read, and a flushed mark covers them.
  claim if succeeds {
    move_mark(_, result.written.size) returned _ and any io.File.read_all(_, _) returned found {
      result.written.size <= found.size
        and result.lines == found[layout.header_size..result.written.size]
    }
  }

  file = io.open_to_write(path, create: false)
  contents = file.read_all()
  confirmed = recovery.recover(contents)
  if confirmed.book.entries.first_items(known.size) != known { fail Disturbed {} }

  trim(file, contents, confirmed.size)
  log_trimmed(contents.size - confirmed.size)
  spec lines = contents[layout.header_size..confirmed.size]
  Writer { file, written: confirmed, lines: proof_only(lines) }
}

fn log_trimmed(size: Int) {
  if size > 0 {
    Log.line("trimmed an unfinished write of {size} bytes, which was never confirmed")
  }
}

// Cuts a file that has these contents at its mark, which is `mark` bytes in.
fn trim(file: io.File, contents: [u8], mark: Size) {
  claim before io.File.resize(_, size) { size == mark }
  claim before move_mark(_, size) { last io.File.resize(_, size) returned _ }
  claim never uses files except [io.File.resize, io.File.sync, move_mark]

  // The cut is on the disk before the mark is touched. If a power cut then tears the mark, there's
  // no unfinished line left that could be taken for damage.
  claim before io.File.write_at(_, _, _) {
    io.File.resize returned _ and after io.File.resize(_, _) returned _ { io.File.sync returned _ }
  }

  // A retry is only answered from entries that a flushed mark covers.
  claim if succeeds { move_mark(_, mark) returned _ }

  // These steps are needed even if the file looks right. After a kill or a failed flush, a cut or a
  // mark may read back from memory and not be on the disk, and a retry is about to rely on them.
  file.resize(mark)
  file.sync()
  move_mark(file, mark)

  if layout.read_mark(contents) is none { Log.line("rewrote the mark, which couldn't be read") }
}

fn Writer.record(edit self, batch: [Entry]) -> List<Verdict> {
  proved require @is_in_step()
  claim if succeeds {
    result.size == batch.size
      and every at, entry in batch { @written.book.bears_out(entry, result[at]) }
  }

  // The file gains the book's new entries, in one write at its end, and nothing else.
  claim if succeeds { @is_in_step() }
  claim (old self).entries().is_prefix_of(@entries())
  claim every entry in @entries()[(old self).entries().size..] { batch.has(entry) }
  claim append.calls.size <= 1
  claim never uses files except [append]
  claim if succeeds and @entries().size > (old self).entries().size {
    any append(_, at, bytes) returned _ { at == old @written.size and @lines == old @lines + bytes }
  }

  claim if succeeds and @entries().size == (old self).entries().size {
    append never called and @lines == old @lines
  }

  // No confirmed entry is ever overwritten, even by a batch that fails.
  claim before io.File.write_at(_, at, bytes) {
    at >= old @written.size or at + bytes.size <= layout.header_size
  }

  first_new = @entries().size
  verdicts = @written.book.admit_all(batch)
  if @entries().size == first_new { return verdicts }

  @written.last_batch += 1
  added = @entries()[first_new..]
  lines = layout.batch_lines(added, first_new + 1, @written.last_batch, Clock.now())
  append(@file, @written.size, lines)
  proof layout.lines_join(@lines, lines, 1, (old self).entries(), added)
  @written.size += lines.size
  @lines = proof_only(@lines + lines)
  verdicts
}

fn append(file: io.File, at: Size, lines: [u8]) {
  // The mark never covers bytes that aren't on the disk yet.
  claim before move_mark(_, size) {
    size == at + lines.size
      and io.File.write_at(_, at, lines) returned _
      and after io.File.write_at(_, _, _) returned _ { io.File.sync returned _ }
  }

  claim if succeeds { move_mark returned _ }

  // The lines and the mark are all that it writes.
  claim io.File.write_at.calls.size <= 2
  claim never uses files except [io.File.write_at, io.File.sync]

  file.write_at(at, lines)
  file.sync()
  move_mark(file, at + lines.size)
}

// This has a flush of its own. In a shared one, the mark could reach the disk before the entries
// did.
fn move_mark(file: io.File, size: Size) {
  claim if succeeds {
    any io.File.write_at(_, at, line) returned _ {
      at == layout.title.size and line == layout.mark_line(size).bytes
    }
  }

  claim if succeeds {
    after io.File.write_at(_, _, _) returned _ { io.File.sync returned _ }
  }

  claim io.File.write_at.calls.size <= 1
  claim never uses files except [io.File.write_at, io.File.sync]

  file.write_at(layout.title.size, layout.mark_line(size))
  file.sync()
}
