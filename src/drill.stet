// The crash drill. It runs a real daemon and real clerks as child processes, kills the daemon again
// and again during a made-up auction, and then audits the books.
import children
import exec { any_argument }
import file_details
import io
import random
import streams
import system
import tasks
import ./auction { Answer, Notebook }
import ./layout { Record }
import ./ledger
import ./listing
import ./sale { Number }
import ./totals

pub type Count = Int where 1 <= it <= 1_000_000_000
pub data Plan { sales: Count, clerks: Count, kills: u32, seed: Int }

// The drill couldn't be carried through.
pub data Broken { reason: Text }

// How long the drill waits for any sign of life.
const patience = 60s

// A flush can be over sooner than the shortest sleep, so the drill watches for one in a busy loop.
const max_looks = 20_000

// A change is made for this many lots. The first, and every third after it, has a rival.
const lots_per_change = 5

const torn_record = "9\t9\t2027-01-06T05:30:00.000Z\ttorn\tMarie\tcod\t41.500\tOlsen\t180.00"

type Role = daemon | clerk(Size)

type Clerk {
  notebook: Notebook = Notebook {},
  lines: streams.LineReader = streams.LineReader.new(system.no_limit),
}

type Drill {
  folder: Path,
  rng: random.Rng,  // This only makes up the lots, so they don't depend on the timing.
  change_rng: random.Rng,
  clerks: List<Clerk>,
  processes: children.Children<Role> = children.Children<Role>.new(system.no_limit),
  daemon_log: List<u8> = [],
  running: Set<Role> = Set(),
  lots: Int = 0,
  changes: Int = 0,  // not counting their rivals
  rivals: Int = 0,
  answered: Int = 0,
  confirmed: List<Number> = [],  // in the order that the clerks saw them
  recognized_retries: Int = 0,
}

// Prints a report, and returns whether the books balance.
pub fn run(folder: Path, plan: Plan) -> Bool {
  // The folder has to be new, so that the drill can never touch a real ledger.
  file_details.make_folder(folder, 0o777)
  Console.print(
    "Drill with seed {plan.seed}: {plan.sales} sales, {plan.clerks} clerks, {plan.kills} kills"
  )

  var drill = Drill {
    folder,
    rng: random.new(plan.seed),
    change_rng: random.new(~plan.seed),
    clerks: List.filled_by(plan.clerks, _ => Clerk {}),
  }

  for clerk in 0..plan.clerks {
    desk: Path = "{folder}/desk-{clerk + 1}"
    drill.start(:clerk(clerk), "/proc/self/exe clerk {any_argument(folder)} {any_argument(desk)}")
  }

  for round in 1..=Int(plan.kills) {
    drill.start_daemon()
    drill.enter_lots_up_to(plan.sales * round / (Int(plan.kills) + 1))
    drill.crash_daemon()
  }

  drill.start_daemon()
  drill.enter_lots_up_to(plan.sales)
  drill.close_auction()
  drill.report()
}

fn Drill.start(edit self, role: Role, command: Command) {
  options = exec.Start {
    input: :pipe,
    output: :pipe,
    error: :same_as_output,
    group: :new_group,
    input_permit: exec.any_input(),
  }

  if not @processes.add(role, exec.start(command, options)) { panic("a role has one process") }
  @running.add(role)
}

fn Drill.start_daemon(edit self) {
  @start(:daemon, "/proc/self/exe serve {any_argument(@folder)}")
}

fn Drill.enter_lots_up_to(edit self, total: Int) {
  while @lots < total {
    clerk = @rng.below(@clerks.size)
    line = @clerks[clerk].notebook.enter_lot(edit @rng)
    @type_at(clerk, line)
    @lots += 1
    @enter_changes_due()
  }
}

// A change needs a number, so there are none until something has been confirmed.
fn Drill.enter_changes_due(edit self) {
  while @changes * lots_per_change < @lots and not @confirmed.is_empty() {
    // Favoring recent entries gives changes of changes, and tries at those already replaced.
    choices = if @change_rng.below(4) == 0 { @confirmed.last_items(10) } else { @confirmed[..] }
    number = choices[@change_rng.below(choices.size)]
    clerk = @change_rng.below(@clerks.size)
    @enter_change(clerk, number)
    if @changes % 3 == 0 {
      @enter_change((clerk + 1) % @clerks.size, number)
      @rivals += 1
    }

    @changes += 1
  }
}

fn Drill.enter_change(edit self, clerk: Size, number: Number) {
  line = @clerks[clerk].notebook.enter_change(number, edit @change_rng)
  @type_at(clerk, line)
}

fn Drill.type_at(edit self, clerk: Size, line: Str) {
  if @processes.send(:clerk(clerk), line) is not :queued {
    fail Broken { reason: "clerk {clerk + 1} stopped taking entries" }
  }
}

fn Drill.unanswered(self) -> Int { @lots + @changes + @rivals - @answered }

// Some kills come while the daemon starts and recovers. Most are aimed at the moment after a write,
// since a blind one would seldom fall between a flush and its confirmations.
fn Drill.crash_daemon(edit self) {
  path = ledger.path_in(@folder)
  if Random.below(5) == 0 or @unanswered() <= 0 {
    _ = tasks.sleep(1us * Random.below(10_000))
  } else {
    target = @answered + 1 + Random.below((@unanswered() + 1) / 2)
    while @answered < target { @follow_processes() }
    wait_for_write(path)
  }

  @kill_daemon()

  // A kill almost never stops a write halfway, as a power cut does, so the drill plays that too.
  if Random.below(4) == 0 and io.exists(path) {
    io.open_to_write(path).add(torn_record.bytes[..1 + Random.below(torn_record.size)])
  }
}

// Returns just after the daemon has written a batch, or else a mark. It gives up if none comes
// soon.
fn wait_for_write(path: Path) {
  file = io.open(path)
  (size, header) = (file.size(), file.read_exact(0, layout.header_size))
  aims_at_mark = Random.below(2) == 0
  for _ in 0..max_looks {
    if aims_at_mark {
      if file.read_exact(0, layout.header_size) != header { return }
    } else if file.size() != size {
      return
    }
  }
}

fn Drill.kill_daemon(edit self) {
  if @processes.child(:daemon) is some(child) and Exec.signal(child, :kill, false) is :failed(e) {
    fail Broken { reason: "the daemon couldn't be killed: {e}" }
  }

  while @running.has(:daemon) { @follow_processes() }
}

// Lets the clerks finish, and then kills the daemon, so that it has no chance to tidy up.
fn Drill.close_auction(edit self) {
  while @unanswered() > 0 { @follow_processes() }
  @enter_changes_due()
  for clerk in 0..@clerks.size { @processes.close(:clerk(clerk)) }
  while @running.any(role => role is :clerk(_)) { @follow_processes() }
  @kill_daemon()
}

// Waits for news from any process, and handles it.
fn Drill.follow_processes(edit self) {
  if tasks.within(patience, () => @processes.wait()) is :cut_short(_) {
    fail Broken { reason: "nothing has happened for {patience}" }
  }

  while @processes.next() is some(event) {
    match take event {
      :output(:daemon, bytes) => @daemon_log.append(bytes)
      :output(:clerk(clerk), bytes) => @read_clerk(clerk, bytes)
      :exited(role, result) => @note_exit(role, result.status)
      :error(_, _) | :writable(_) => {}
    }
  }
}

fn Drill.read_clerk(edit self, clerk: Size, take bytes: List<u8>) {
  while @clerks[clerk].lines.next_from_buffer(edit bytes, false) catch _ {
    panic("lines have no limit")
  } {
    line = @clerks[clerk].lines.line().utf8_lossy()
    if line.starts_with("saved:") or line.starts_with("not confirmed yet:") { continue }
    answer = Answer.read(line) else fail Broken { reason: "clerk {clerk + 1} said: {line}" }
    if answer is :confirmed(given, _) and Number.of(given) is some(number) {
      @confirmed.push(number)
    }

    @clerks[clerk].notebook.answers.push(answer)
    @answered += 1
    if line.contains("(from an earlier try)") { @recognized_retries += 1 }
  }
}

fn Drill.note_exit(edit self, role: Role, status: exec.ExitStatus) {
  @running.swap_remove(role)
  match role {
    :daemon => if status is not :killed(9) {
      last_words = @daemon_log.utf8_lossy().lines().last() else "nothing"
      fail Broken { reason: "the daemon ended by itself ({status}), and last said: {last_words}" }
    }
    :clerk(clerk) => {
      was_refused = @clerks[clerk].notebook.answers.any(answer => answer is :refused(_))
      if status != :exited(if was_refused { 1 } else { 0 }) {
        fail Broken { reason: "clerk {clerk + 1} ended badly ({status})" }
      }
    }
  }
}

fn Drill.report(self) -> Bool {
  var records = List<Record>()
  book = listing.read_book(@folder, record => records.push(record))
  notebooks = @clerks.map(clerk => clerk.notebook)
  actions = records.map(record => record.entry.action)
  var findings = auction.audit(notebooks, actions)
  for party in totals.Party.all {
    expected = auction.expected_totals(actions, sale => if party is :buyers {
      sale.buyer
    } else {
      sale.boat
    })

    if listing.totals_text(book, party, totals.Range { from: none, to: none }) != expected {
      findings.push("the totals of the {party.name} aren't those of the ledger's sales")
    }
  }

  answers = notebooks.flat_map(notebook => notebook.answers)
  sales = actions.count(action => action is :sale(_))
  for (label, count) in [
    ("sales entered", @lots),
    ("just like the one before", notebooks.sum(notebook => notebook.count_twins())),
    ("sales confirmed", answers.count(answer => answer is :confirmed(_, none))),
    ("changes entered", @changes + @rivals),
    ("rivals of another", @rivals),
    ("changes confirmed", answers.count(answer => answer is :confirmed(_, some(_)))),
    ("changes refused", answers.count(answer => answer is :refused(_))),
    ("retries recognized", @recognized_retries),
    ("unfinished writes trimmed", @daemon_log.utf8_lossy().count("trimmed an unfinished write")),
    ("sales in the ledger", sales),
    ("changes in the ledger", records.size - sales),
    ("batches in the ledger", Set.of(records.map(record => record.batch)).size),
  ] {
    Console.print("  {label.pad_end(26)}{count.with_commas().pad_start(9)}")
  }

  for finding in findings { Console.print("WRONG: {finding}") }
  Console.print(if findings.is_empty() { "The books balance." } else { "The books DON'T balance." })
  findings.is_empty()
}
