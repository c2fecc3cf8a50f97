// These tests run the drill and its children on a simulated machine. test/drill.sh uses real ones.
import server/scenarios { read_file, run_command, write_file }
import ./main

with scenarios

test "the books balance after a drill" {
  scenarios.run(main.main, autostart: false, other_programs: _ => main.main(), () => {
    result = run_command("drill hall --sales 30 --clerks 3 --kills 5 --seed {each(1..=4)}")
    expect result.exit_code == 0 and result.stdout.ends_with("The books balance.\n")
    history = run_command("history hall").stdout
    expect history.count(",sale,") == 30 and history.lines().size > 31
    expect count_in(result.stdout, "changes entered") == 8
    expect count_in(result.stdout, "changes refused") >= 2  // A change or its rival always is.
  })
}

fn count_in(report: Str, label: Str) -> Int {
  rest = report.cut_text(label).1 else panic("the report has that line")
  rest.cut('\n').0.trim().to_int() else panic("it ends with a count")
}

test "even the smallest drill has rival changes" {
  scenarios.run(main.main, autostart: false, other_programs: _ => main.main(), () => {
    result = run_command("drill hall --sales 1 --clerks 1 --kills {each(0, 3)} --seed 1")
    expect result.exit_code == 0 and count_in(result.stdout, "changes confirmed") == 1
    expect count_in(result.stdout, "changes refused") == 1
  })
}

test "the drill won't use a folder that exists" {
  scenarios.run(main.main, autostart: false, () => {
    write_file("market/ledger", "precious")
    expect run_command("drill market").exit_code == 1 and read_file("market/ledger") == "precious"
  })
}

// A faulty daemon, which loses its ledger whenever it's restarted.
fn forgetful_main() -> u8 {
  if Env.args()[0] == "serve" {
    io.remove("hall/ledger") catch e { panic("{e}") }
  }

  main.main()
}

test "the drill catches a daemon that loses sales" {
  scenarios.run(main.main, autostart: false, other_programs: _ => forgetful_main(), () => {
    result = run_command("drill hall --sales 30 --clerks 3 --kills 5 --seed 1")
    expect result.exit_code == 1 and result.stdout.contains("WRONG: #1 stands for")
    expect result.stdout.ends_with("The books DON'T balance.\n")
  })
}
