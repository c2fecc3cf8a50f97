// These tests run the drill and its children on a simulated machine. test/drill.sh uses real ones.
import server/scenarios { read_file, run_command, write_file }
import ./main

with scenarios

test "the books balance after a drill" {
  scenarios.run(main.main, autostart: false, other_programs: _ => main.main(), () => {
    result = run_command("drill hall --sales 30 --clerks 3 --kills 5 --seed {each(1..=4)}")
    expect result.exit_code == 0 and result.stdout.ends_with("The books balance.\n")
    expect run_command("list hall").stdout.lines().size == 31
  })
}

test "the drill won't use a folder that exists" {
  scenarios.run(main.main, autostart: false, () => {
    write_file("market/ledger", "precious")
    expect run_command("drill market").exit_code == 1 and read_file("market/ledger") == "precious"
  })
}

// A faulty daemon, which loses its ledger whenever it's restarted.
fn forgetful_main() -> u8 {
  if Env.args()[0] == "serve" {
    io.remove("hall/ledger") catch e { panic("{e}") }
  }

  main.main()
}

test "the drill catches a daemon that loses sales" {
  scenarios.run(main.main, autostart: false, other_programs: _ => forgetful_main(), () => {
    result = run_command("drill hall --sales 30 --clerks 3 --kills 5 --seed 1")
    expect result.exit_code == 1 and result.stdout.contains("WRONG: #1 stands for")
    expect result.stdout.ends_with("The books DON'T balance.\n")
  })
}
