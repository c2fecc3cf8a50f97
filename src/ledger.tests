import system { FakeDisk, FakeLog }
import ./sale { Sale }

with Fs, Disk, FileInfo, FileControl = FakeDisk.new(), Log = FakeLog.new()

// Its line is long enough for a few sales to cross one of the disk's blocks.
fn long_sale(price: sale.Price) -> Sale {
  name = sale.Name.of("n".repeat(200)) else panic("that's a name")
  Sale { boat: name, species: name, weight: 40, buyer: name, price }
}

fn lot(id: sale.Id) -> Entry { Entry { id, action: :sale(long_sale(180)) } }

fn lots(ids: Str) -> List<Entry> {
  ids.words().map(id => lot(sale.Id.of(id) else panic("that's an id")))
}

fn run_once(ids: Str) -> List<Verdict> {
  var ledger = Ledger.open("market")
  ledger.record(lots(ids))
}

test "sales outlast a power cut, and a retry is recognized after it" {
  expect run_once("a b") == [:recorded(1), :recorded(2)]
  Disk.restart(each(0..10))
  expect run_once("b c") == [:repeated(2), :recorded(3)]
}

test "a batch takes one write and one flush, and its mark another" {
  var ledger = Ledger.open("market")
  changes = Fs.changes_tried
  _ = ledger.record(lots("a b c d e"))
  expect Fs.changes_tried == changes + 4
}

test "a second daemon is kept out" {
  _first = Ledger.open("market")
  expect Ledger.open("market") fails InUse {}
}

test "a second daemon is kept out of a ledger that it reaches by a hard link" {
  _first = Ledger.open("market")
  io.make_folders("other")
  file_details.make_hard_link("market/ledger", "other/ledger")
  expect Ledger.open("other") fails InUse {}
}

type Route = same_folder | linked_folder | moved_folder | linked_file | moved_file

// Returns a market's folder in which the ledger of "market" is found.
fn reach_by(route: Route) -> Path {
  if route is :linked_file | :moved_file { io.make_folders("other") }
  match route {
    :same_folder => return "market"
    :linked_folder => file_details.make_symlink("market", "other")
    :moved_folder => io.rename("market", "other")
    :linked_file => file_details.make_hard_link("market/ledger", "other/ledger")
    :moved_file => io.rename("market/ledger", "other/ledger")
  }

  "other"
}

test "however a ledger is reached, it has one daemon at a time, even after a failed batch" {
  var first = Ledger.open("market")
  _ = first.record(lots("a"))
  has_failed = each(false, true)
  if has_failed {
    Fs.failing_changes = [1]
    expect first.record(lots("b")) fails io.Error { .. }
  }

  market = reach_by(each(Route.all))
  found = io.read(path_in(market))
  expect Ledger.open(market) fails InUse {}
  expect io.read(path_in(market)) == found

  _ = take first
  var second = Ledger.open(market)
  expect second.record(lots("a b"))
    == [:repeated(1), if has_failed { :repeated(2) } else { :recorded(2) }]
}

test "an unfinished write is trimmed" {
  _ = run_once("a")
  whole = io.read("market/ledger")
  io.save("market/ledger", whole + "2\t2\t2027".bytes)
  _ = Ledger.open("market")
  expect io.read("market/ledger") == whole
  expect Log.lines.any(line => line.contains("trimmed an unfinished write of 8 bytes"))
}

test "a damaged ledger is left as it is" {
  _ = run_once("a b")
  damaged = io.read("market/ledger").replace("\ta\t", "\tx\t") + "unfinished".bytes
  io.save("market/ledger", damaged)
  expect Ledger.open("market") fails recovery.Damage { line: 3, .. }
  expect io.read("market/ledger") == damaged
}

test "a failed write or flush confirms nothing, and the retry is durable" {
  var ledger = Ledger.open("market")
  _ = ledger.record(lots("a"))
  Fs.failing_changes = [each(0..4)]
  expect ledger.record(lots("b c d e f g h")) fails io.Error { .. }

  // The failed bytes still read back, so a restart mustn't take them for saved either.
  if each(false, true) {
    _ = take ledger
    ledger = Ledger.open("market")
  }

  expect ledger.record(lots("b c d e f g h"))[6] is :recorded(8) | :repeated(8)
  _ = take ledger
  Disk.restart(each(0..4))
  expect run_once("a b h") == [:repeated(1), :repeated(2), :repeated(8)]
}

test "a failed write is trimmed, even if it shows old lines from a block that was freed" {
  Fs.shows_freed_blocks = true
  var ledger = Ledger.open("market")
  crowd = lots("a b c d e f g h i j k l m n")
  Fs.failing_changes = [1]
  expect ledger.record(crowd) fails io.Error { .. }
  expect ledger.record(lots("z")) == [:recorded(1)]

  Fs.failing_changes = [1]
  expect ledger.record(crowd) fails io.Error { .. }
  Fs.drop_cache()
  expect ledger.record(lots("z a")) == [:repeated(1), :recorded(2)]
}

test "wherever the power fails, the ledger opens again with all that was confirmed" {
  Fs.garbles_torn_writes = each(false, true)
  changes = each(0..=36)
  Disk.power_loss_after = changes
  has_first = (run_once("a b") catch _ { [] }).size > 0
  has_second = has_first and (run_once("c d e f g h") catch _ { [] }).size > 0
  if changes == 36 { expect has_second }  // So no change was left out.

  Disk.restart(each(0..10))
  verdicts = run_once("a b c d e f g h")
  for at, verdict in verdicts {
    was_confirmed = if at < 2 { has_first } else { has_second }
    expect verdict == :repeated(at + 1) or (verdict == :recorded(at + 1) and not was_confirmed)
  }
}

type Meddling = removed | replaced | cut | added_to

test "nothing is confirmed into a file that's been meddled with" {
  var ledger = Ledger.open("market")
  _ = ledger.record(lots("a"))
  match each(Meddling.all) {
    :removed => io.remove("market/ledger")
    :replaced => io.save("market/ledger", io.read("market/ledger"))
    :cut => io.open_to_write("market/ledger").resize(layout.header_size)
    :added_to => io.open_to_write("market/ledger").add("a note\n")
  }

  expect ledger.record(lots(each("a", "b"))) fails Disturbed {}
}

test "an older copy that's put back after a failure isn't taken for the ledger" {
  var ledger = Ledger.open("market")
  _ = ledger.record(lots("a"))
  Fs.failing_changes = [0]
  expect ledger.record(lots("b")) fails io.Error { .. }
  overwrite_ledger(layout.empty_ledger())
  expect ledger.record(lots("b")) fails Disturbed {}
}

// Changes the bytes and keeps the file, as cp does.
fn overwrite_ledger(contents: [u8]) {
  file = io.open_to_write("market/ledger")
  file.resize(0)
  file.add(contents)
}

fn other_ledger_with(entries: [Entry]) -> List<u8> {
  var other = Ledger.open("other")
  _ = other.record(entries)
  io.read("other/ledger")
}

test "a longer ledger that's copied in after a failure isn't taken for this one" {
  var ledger = Ledger.open("market")
  _ = ledger.record(lots("a"))
  Fs.failing_changes = [0]
  expect ledger.record(lots("b")) fails io.Error { .. }
  overwrite_ledger(other_ledger_with(lots("x y z")))
  expect ledger.record(lots("a")) fails Disturbed {}
}

test "after any failure, a ledger is taken up again just if it has every confirmed sale" {
  var ledger = Ledger.open("market")
  _ = ledger.record(lots("a b"))
  for _ in 0..each(1, 2) {
    Fs.failing_changes = [each(0..4)]
    expect ledger.record(lots("c")) fails io.Error { .. }
  }

  repriced = Entry { id: "b", action: :sale(long_sale(130)) }
  first =
    each(lots("a b"), lots("b a"), lots("x b"), lots("a x"), lots("a") + [repriced], lots("a"))
  contents = other_ledger_with(first + lots(each("", "c", "y c")))
  overwrite_ledger(contents)
  if first == lots("a b") {
    expect ledger.record(lots("a b")) == [:repeated(1), :repeated(2)]
  } else {
    expect ledger.record(lots("a b")) fails Disturbed {}
  }

  expect io.read("market/ledger") == contents
}

test "a torn mark is rewritten, and no sale is lost" {
  _ = run_once("a b")
  whole = io.read("market/ledger")
  io.open_to_write("market/ledger").write_at(layout.header_size - 6, [0, 0, 0])
  expect run_once("a b") == [:repeated(1), :repeated(2)]
  expect io.read("market/ledger") == whole
  expect Log.lines.any(line => line.contains("rewrote the mark"))
}

test "wherever the power fails during recovery, the ledger opens again" {
  _ = run_once("a b")
  whole = io.read("market/ledger")
  io.save("market/ledger", whole + "3\t2\t2027".bytes)

  Fs.garbles_torn_writes = true
  changes = each(0..=8)
  Disk.power_loss_after = changes
  has_opened = {
    _ = Ledger.open("market")
    true
  } catch _ {
    false
  }

  if changes == 8 { expect has_opened }  // So no change was left out.

  Disk.restart(each(0..40))
  expect run_once("a b") == [:repeated(1), :repeated(2)]
  expect io.read("market/ledger") == whole
}

test "sales outlast a power cut in a ledger whose creator was killed before its name was durable" {
  io.make_folders("market")
  file = io.create_new("market/ledger", replacing: none)
  file.add(layout.empty_ledger())
  file.sync()
  _ = take file

  expect run_once("a") == [:recorded(1)]
  Disk.restart(each(0..10))
  expect run_once("a") == [:repeated(1)]
}

type Change = u8 where it < 10
type Fault = nothing | failed_change(Change) | power_cut(Change, seed: u8)
type Aftermath = goes_on | forgets_cache | killed | rebooted(seed: u8)

// With only eight ids, a batch often has retries in it.
data Step { ids: List<Lot>, fault: Fault, aftermath: Aftermath }
type Lot = u8 where it < 8
type Steps = List<Step> where it.size <= 12 and it.all(step => step.ids.size <= 8)

// Records a batch as the daemon would, after opening the ledger if it has to.
fn try_batch(edit running: Ledger?, batch: [Entry]) -> List<Verdict> {
  if running is none { running = Ledger.open("market") }
  edit ledger = running else panic("it was just opened")
  ledger.record(batch)
}

// Two sales, and rival changes to the first three entries.
fn rival(id: Lot) -> Entry {
  name = sale.Id("{id}")
  if id < 2 { return lot(name) }
  number = sale.Number(Int(id) / 2)
  Entry {
    id: name,
    action: if id % 2 == 0 { :void(number) } else { :correct(number, long_sale(1)) },
  }
}

// Takes the steps and cuts the power, and returns the number that each id was confirmed under.
fn take_steps(steps: [Step], has_changes: Bool = false) -> Map<sale.Id, Int> {
  var running: Ledger? = Ledger.open("market"), told = Map<sale.Id, Int>()
  for step in steps {
    match step.fault {
      :nothing => {}
      :failed_change(after) => Fs.failing_changes = [Int(after)]
      :power_cut(after, _) => Disk.power_loss_after = Int(after)
    }

    batch = step.ids.map(id => if has_changes { rival(id) } else { lot(sale.Id("{id}")) })
    verdicts = try_batch(edit running, batch) catch io.Error(_) { [] }
    if step.fault is :nothing { expect verdicts.size == batch.size }
    for at, verdict in verdicts {
      if told.get(batch[at].id) is some(earlier) { expect verdict == :repeated(earlier) }
      if verdict is :refused(_) and batch[at].action is not :sale(_) { continue }
      :recorded(number) | :repeated(number) = verdict else panic("no id has two entries")
      told[batch[at].id] = number
    }

    Fs.failing_changes = []
    if step.fault is :power_cut(_, seed) {
      running = none
      Disk.restart(seed)
    }

    match step.aftermath {
      :goes_on => {}
      :forgets_cache => Fs.drop_cache()
      :killed => running = none
      :rebooted(seed) => {
        running = none
        Disk.restart(seed)
      }
    }
  }

  running = none
  Disk.restart(0)
  told
}

type DiskKind = plain | garbles | loses_cuts

fn use_disk(disk: DiskKind) {
  Fs.garbles_torn_writes = disk is :garbles
  Fs.shows_freed_blocks = disk is not :plain
  Fs.truncate_always_writes = disk is not :loses_cuts
}

test "through any run of faults, a sale keeps the number that it was confirmed under" (
  steps: Steps,
  disk: DiskKind,
) {
  use_disk(disk)
  told = take_steps(steps)
  _ = Ledger.open("market")
  ids = io.read_text("market/ledger").lines()[2..].map(line => Text(line.split('\t').list()[3]))
  expect Set.of(ids).size == ids.size
  for id, number in told { expect ids.get(number - 1) == id }
}

test "through any run of faults, a change keeps its number, and no entry is replaced twice" (
  steps: Steps,
  disk: DiskKind,
) {
  use_disk(disk)
  told = take_steps(steps, has_changes: true)
  _ = Ledger.open("market")
  records = io.read_text("market/ledger")
    .lines()[2..]
    .map(line => { line.split('\t').map(field => Text(field)) })

  for id, number in told { expect records[number - 1][3] == id }
  replaced = records.filter(fields => fields[4] is "void" | "correct").map(fields => fields[5])
  expect Set.of(replaced).size == replaced.size
}

// This disk loses a cut that it has flushed, which no read can show, and then garbles the mark. The
// unfinished write comes back with no mark to tell it from damage, so it mustn't be trimmed.
test "a disk that loses a cut and also garbles the mark stops the daemon, and nothing is trimmed" {
  Fs.garbles_torn_writes = true
  Fs.truncate_always_writes = false
  _ = take_steps([
    Step { ids: [0], fault: :power_cut(1, 46), aftermath: :killed },
    Step { ids: [], fault: :failed_change(3), aftermath: :killed },
    Step { ids: [], fault: :power_cut(5, 15), aftermath: :killed },
  ])

  found = io.read("market/ledger")
  expect layout.read_mark(found) is none and found.size > layout.header_size
  expect Ledger.open("market") fails recovery.Damage { flaw: :bad_record, .. }
  expect io.read("market/ledger") == found
}

// What may have become of a line in the batch after the mark.
type LineFate =
  | intact
  | flipped(at: u16)
  | cut(at: u16)
  | skipped_number
  | repeated_number
  | repeated_id(of: u8)
  | earlier_batch

type Fates = List<LineFate> where it.size <= 4

// The line of a sale in batch 2, in a ledger where each sale has its number for an id.
fn line_after(fate: LineFate, number: Size) -> List<u8> {
  var record = layout.Record { number, batch: 2, time: Moment.epoch(), entry: lots("{number}")[0] }
  match fate {
    :skipped_number => record.number += 1
    :repeated_number => record.number -= 1
    :repeated_id(of) => record.entry = lots("{1 + Int(of) % (number - 1)}")[0]
    :earlier_batch => record.batch = 1
    :intact | :flipped(_) | :cut(_) => {}
  }

  var line = record.line().into_bytes()
  if fate is :flipped(at) { line[Int(at) % line.size] ^= 1 }
  if fate is :cut(at) { line.truncate(1 + Int(at) % (line.size - 1)) }
  line
}

test "a restart takes up just the sales that directly continue the ledger" (later: Fates) {
  _ = run_once("1")
  fates = [LineFate.intact] + later
  lines = List.filled_by(fates.size, at => line_after(fates[at], at + 2))
  count = fates.find_where(fate => fate is not :intact) else fates.size
  records = io.read("market/ledger")[layout.header_size..] + lines[..count].join([])
  io.open_to_write("market/ledger").add(lines.join([]))

  _ = Ledger.open("market")
  Disk.restart(0)
  expect io.read("market/ledger")
    == concat([layout.title, layout.mark_line(layout.header_size + records.size), records])
  expect run_once("{count + 1} {count + 2}") == [:repeated(count + 1), :recorded(count + 2)]
}

// Starts a daemon, which meets a fault and is killed. Returns whether it had opened the ledger.
fn start_with(fault: StartFault, after: Int) -> Bool {
  match fault {
    :failed_change | :failed_and_forgotten => Fs.failing_changes = [after]
    :power_cut(_) => Disk.power_loss_after = after
  }

  has_opened = (run_once("a") catch io.Error(_) { [] }).size > 0
  Fs.failing_changes = []
  Fs.lose_added_bytes()
  if fault is :failed_and_forgotten { Fs.drop_cache() }
  if fault is :power_cut(seed) { Disk.restart(seed) }
  has_opened
}

type StartFault = failed_change | failed_and_forgotten | power_cut(seed: u8)

const changes_in_a_start = 20
type StartChange = u8 where it <= changes_in_a_start
type BadStarts = List<(StartFault, StartChange)> where it.size <= 4

// Confirms two batches, and puts back the first one's mark. Returns the ledger as it should be.
fn restore_older_mark() -> List<u8> {
  _ = run_once("a")
  header = copy io.read("market/ledger")[..layout.header_size]
  _ = run_once("b c d e f g h")
  whole = io.read("market/ledger")
  io.save("market/ledger", header + whole[layout.header_size..])
  whole
}

fn expect_restart_to_give(whole: [u8]) {
  expect run_once("b h") == [:repeated(2), :repeated(8)]
  Disk.restart(0)
  expect io.read("market/ledger") == whole and io.list_names("market") == ["ledger"]
}

test "wherever a restart is stopped, the next one still has the sales after the mark" {
  whole = restore_older_mark()
  Fs.garbles_torn_writes = true
  fault = each<StartFault>(:failed_change, :failed_and_forgotten, :power_cut(0), :power_cut(7))
  changes = each(0..=changes_in_a_start)
  has_opened = start_with(fault, changes)
  if changes == changes_in_a_start { expect has_opened }  // So no change was left out.

  expect_restart_to_give(whole)
}

test "through any run of failed starts, the sales after the mark are taken up" (starts: BadStarts) {
  whole = restore_older_mark()
  Fs.garbles_torn_writes = true
  Fs.shows_freed_blocks = true
  for (fault, changes) in starts { _ = start_with(fault, changes) }
  expect_restart_to_give(whole)
}

// Writing these lines again where they are wouldn't save them, since they begin a new block.
test "sales that a restart takes up outlast a power cut, though their own flush had failed" {
  var ledger = Ledger.open("market")
  _ = ledger.record(lots("a"))
  Fs.failing_syncs = 1
  expect ledger.record(lots("b c d e f g h")) fails io.Error { .. }
  _ = take ledger

  found = io.read("market/ledger")
  _ = start_with(:failed_change, each(0..=changes_in_a_start))
  expect_restart_to_give(concat([
    layout.title,
    layout.mark_line(found.size),
    found[layout.header_size..],
  ]))
}

test "a ledger whose sales were taken up is still one file, with one daemon" {
  whole = restore_older_mark()
  other = reach_by(:linked_file)
  _first = Ledger.open("market")
  expect Ledger.open(other) fails InUse {}
  expect io.read(path_in(other)) == whole
}
