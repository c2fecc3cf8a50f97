// What the tests in this folder share. They run the real main on a simulated machine.
import net
import streams
import tasks
import server/scenarios {
  CommandResult, becomes_true, main_host, power_loss, read_file, run_command, start_command, wait,
  write_file,
}
import /src/main

pub fn with_machine(scene: fn()) { scenarios.run(main.main, autostart: false, scene) }

pub fn with_daemon(scene: fn()) {
  with_machine(() => {
    main_host().start_service("serve market")
    scene()
  })
}

// Unlike a service, this daemon isn't started again when it ends.
pub fn start_daemon() -> scenarios.HostProcess {
  process = start_command("serve market")
  expect becomes_true(5s, () => process.stderr().contains("ready"))
  process
}

pub fn stop(process: scenarios.HostProcess) {
  process.signal(:term)
  expect process.wait_for_exit(5s) == 0
}

pub fn restart_after_power_loss() {
  power_loss()
  main_host().start()
  wait(1s)
}

pub const sale_a = "sale\ta\tMarie\tcod\t415\tOlsen\t180\n"
pub const ling_b = "sale\tb\tHavbris\tling\t12\tBerg\t95\n"
pub const correct_k = "correct\tk\t1\tMarie\tcod\t41.5\tOlsen\t180\n"
pub const sale_c = "sale\tc\tFreja\tcod\t10\tDahl\t20\n"
pub const void_v = "void\tv\t1\n"

pub fn request(id: Str) -> Text { "sale\t{id}\tMarie\tcod\t41.5\tOlsen\t180\n" }

// Sends lines on a new connection, and returns the first replies, or "no answer".
pub fn ask(lines: Str, count: Int = 1) -> Text {
  main_host().run_function(() => tasks.limit_waits(1m, () => {
    exchange(lines, count) catch _ { "no answer" }
  }))
}

fn exchange(lines: Str, count: Int) -> Text {
  connection = net.connect_at("market/socket")
  connection.add(lines)
  var reader = streams.LineReader.new(1024), replies = List<Text>()
  for _ in 0..count {
    if not connection.next_line(edit reader) { return "no answer" }
    replies.push(reader.line().utf8_lossy())
  }

  replies.join("\n")
}

pub fn sell(id: Str) -> Text { ask(request(id)) }

// A daemon starts, confirms these requests one at a time, and is stopped.
pub fn confirm(requests: [Str]) {
  process = start_daemon()
  for sent in requests { expect ask(sent).starts_with("confirmed") }
  stop(process)
}

pub fn ledger_text() -> Text { read_file("market/ledger") else panic("there's a ledger") }

// One field of each entry in the ledger file.
pub fn column(index: Int) -> List<Text> {
  ledger_text()
    .lines()[2..]
    .map(line => Text(line.split('\t').get(index) else panic("the line is whole")))
}

pub fn recorded_ids() -> List<Text> { column(3) }

pub fn time_of(number: Int) -> Text { column(2)[number - 1] }

// Returns what the ledger then holds.
pub fn damage_ledger(from: Str = "Havbris", to: Str = "Havbriz") -> Text {
  write_file("market/ledger", ledger_text().replace(from, to))
  ledger_text()
}

// A daemon confirms two sales and a correction, and is stopped. Its ledger is copied to "backup".
pub fn with_backup(scene: fn()) {
  with_machine(() => {
    confirm([sale_a, ling_b, correct_k])
    write_file("backup", ledger_text())
    scene()
  })
}

pub const typed_cod = "Marie, cod, 41.5, Olsen, 180\n"
pub const shown_cod = "41.500 kg of cod from Marie to Olsen at 180.00"

pub const two_sales_put_right = [
  "Marie, cod, 415, Olsen, 180",
  "Havbris, ling, 12, Berg, 95",
  "correct 1, Marie, cod, 41.5, Olsen, 180",
  "VOID #2",
]

// Types these lines at a desk.
pub fn enter(desk: Str, lines: [Str]) -> CommandResult {
  run_command("clerk market {desk}", input: "{lines.join("\n")}\n")
}

pub fn lines_starting(output: Str, word: Str) -> List<Text> {
  output.lines().filter(line => line.starts_with(word)).map(line => Text(line))
}

pub fn number_shown(line: Str) -> Int {
  line.trim_prefix("confirmed #").cut(':').0.cut(' ').0.to_int() else panic("it has a number")
}

// What a command prints after its header. It has to succeed.
pub fn rows_of(command: Str) -> List<Text> {
  result = run_command(command)
  expect result.exit_code == 0 and result.stderr == ""
  result.stdout.lines()[1..].map(line => Text(line))
}
