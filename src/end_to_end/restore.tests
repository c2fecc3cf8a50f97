// The `restore` command. src/restore.tests tries many more kinds of damage.
import file_details
import io
import sim
import server/scenarios {
  CommandResult, main_host, read_file, run_command, start_command, wait, write_file,
}
import /src/layout
import ./machine {
  ask, confirm, correct_k, damage_ledger, ledger_text, ling_b, recorded_ids,
  restart_after_power_loss, rows_of, sale_a, sale_c, start_daemon, stop, with_backup,
}

with scenarios

const restore_command = "restore market backup"

fn restored_three(kept: Str = "ledger.replaced") -> CommandResult {
  CommandResult { stdout: "entries restored: 3\nthe old ledger is kept in market/{kept}\n" }
}

fn expect_refusal(command: Str, exit_code: Int, reason: Str) {
  (found, backup) = (ledger_text(), read_file("backup"))
  result = run_command(command)
  expect result.exit_code == exit_code and result.stdout == "" and result.stderr.contains(reason)
  expect ledger_text() == found and read_file("backup") == backup
  expect read_file("market/ledger.replaced") is none
}

fn expect_warning(result: CommandResult, stdout: Str) {
  expect result.exit_code == 0 and result.stdout == stdout
  expect result.stderr.lines() is [line] and line.contains("later entries may be missing")
}

test "a damaged ledger is restored twice, and each old one is kept" {
  with_backup(() => {
    (whole, history) = (ledger_text(), run_command("history market"))
    first = damage_ledger()
    stopped = run_command("serve market")
    expect stopped.exit_code == 4 and stopped.stderr.contains("fishledger restore MARKET BACKUP")
    expect run_command(restore_command) == restored_three()
    expect read_file("market/ledger.replaced") == first and read_file("backup") == whole
    expect run_command("history market") == history
    expect rows_of("totals market buyers")
      == ["Berg,1,12.000,1140.00", "Olsen,1,41.500,7470.00", ",2,53.500,8610.00"]

    second = damage_ledger("Berg", "Borg")
    expect run_command(restore_command) == restored_three("ledger.2.replaced")
    expect read_file("market/ledger.replaced") == first
    expect read_file("market/ledger.2.replaced") == second
    _ = start_daemon()
    expect ask(correct_k) == "already\t3\tMarie\tcod\t415.000\tOlsen\t180.00"
    expect ask(sale_c) == "confirmed\t4"
  })
}

test "a market that has no ledger, or doesn't exist, is restored" {
  with_backup(() => {
    listing = run_command("list market")
    lost = each<Path>("market", "market/ledger")
    main_host().run_function(() => io.remove_tree(lost))
    expect run_command(restore_command) == CommandResult { stdout: "entries restored: 3\n" }
    restart_after_power_loss()
    expect run_command("list market") == listing
  })
}

test "a backup may end with an unfinished write" {
  with_backup(() => {
    write_file("backup", ledger_text() + "4\t4\t20")
    _ = damage_ledger()
    expect run_command(restore_command) == restored_three()
    _ = start_daemon()
    expect ask(sale_c) == "confirmed\t4"
  })
}

test "the books have a busy backup's last batch straight after the restore" {
  with_backup(() => {
    header = ledger_text()[..layout.header_size]
    confirm([sale_c])
    busy = header + ledger_text()[layout.header_size..]
    write_file("busy", busy)

    (market, kept) =
      each(("market", "the old ledger is kept in market/ledger.replaced\n"), ("new", ""))
    expect run_command("restore {market} busy")
      == CommandResult { stdout: "entries restored: 4\n{kept}" }
    expect rows_of("history {market}").size == 4 and read_file("busy") == busy
    expect rows_of("totals {market} buyers") == [
      "Berg,1,12.000,1140.00", "Dahl,1,10.000,200.00", "Olsen,1,41.500,7470.00",
      ",3,63.500,8810.00",
    ]
  })
}

test "a backup that has the same entries at other times is restored with its own times" {
  with_backup(() => {
    history = run_command("history market")
    main_host().run_function(() => io.rename("market", "first"))
    wait(1s)
    confirm([sale_a, ling_b, correct_k])
    main_host().run_function(() => {
      io.rename("market", "other")
      io.rename("first", "market")
    })

    expect run_command("restore market other/ledger") == restored_three()
    expect run_command("history market") == run_command("history other")
    expect run_command("history market") != history
  })
}

test "a ledger that's a symbolic link stays one, and its kept copy is a plain file" {
  with_backup(() => {
    damaged = damage_ledger()
    main_host().run_function(() => {
      io.rename("market/ledger", "market/real")
      file_details.make_symlink("real", "market/ledger")
    })

    expect run_command(restore_command) == restored_three()
    expect read_file("market/real") == read_file("backup")
    expect read_file("market/ledger.replaced") == damaged
    main_host().run_function(() => {
      expect io.stat_no_follow("market/ledger")?.kind is some(:link)
      expect io.stat_no_follow("market/ledger.replaced")?.kind is some(:file)
    })
  })
}

test "a backup that's damaged, missing or the ledger itself is refused" {
  with_backup(() => {
    write_file("backup", ledger_text().replace("Havbris", "Havbriz"))
    expect_refusal(restore_command, 4, "the backup is damaged at line 4")
    write_file("backup", ledger_text().repeat(2))
    expect_refusal(restore_command, 4, "the backup is damaged at line 6")
    write_file("backup", "")
    expect_refusal(restore_command, 4, "the backup is damaged at line 1")
    expect_refusal("restore market nowhere", 1, "no such file")
    expect_refusal("restore market market", 1, "folder")
    expect_refusal("restore market market/ledger", 1, "the market's own ledger")
    expect_refusal("restore market", 2, "BACKUP")
  })
}

test "a damaged ledger with no mark to read isn't replaced by a shorter one" {
  with_backup(() => {
    confirm([sale_c])
    for (from, to) in each<List<(Text, Text)>>(
      [("\n", "\r\n")],
      [("confirmed", "confirmes"), ("Freja", "Freya")],
    ) {
      _ = damage_ledger(from, to)
    }

    expect_refusal(restore_command, 1, "mark can't be read, and it's longer than")
  })
}

test "an emptied ledger is restored with a warning" {
  with_backup(() => {
    confirm([sale_c])
    write_file("market/ledger", "")
    expect_warning(run_command(restore_command), restored_three().stdout)
    expect read_file("market/ledger.replaced") == "" and read_file("backup") == ledger_text()
  })
}

// "backup" has 33 entries, and the ledger has a 34th.
fn with_one_later_sale(scene: fn()) {
  with_backup(() => {
    process = start_daemon()
    for number in 4..=33 {
      expect ask("sale\ts{number}\tFreja\tcod\t1\tDahl\t20\n") == "confirmed\t{number}"
    }

    write_file("backup", ledger_text())
    expect ask(sale_c) == "confirmed\t34"
    stop(process)
    scene()
  })
}

fn zero_sector(at: Int) {
  text = ledger_text()
  write_file("market/ledger", concat([text[..at], List.filled(512, u8(0)), text[at + 512..]]))
}

type Harm = second_sector | lost_newline | unfinished_backup | first_sector

test "a sale from after the backup is carried over from a damaged ledger" {
  with_one_later_sale(() => {
    history = run_command("history market")
    harm = each(Harm.all)
    match harm {
      :second_sector | :unfinished_backup => zero_sector(512)
      :lost_newline => _ = damage_ledger("\n3\t3\t", "x3\t3\t")
      :first_sector => zero_sector(0)
    }

    backup = (read_file("backup") else panic("there's a backup"))
      + if harm is :unfinished_backup { "34\t34\t20" } else { "" }
    write_file("backup", backup)
    damaged = ledger_text()

    result = run_command(restore_command)
    stdout = "entries restored: 34\nthe old ledger is kept in market/ledger.replaced\n"
    if harm is :first_sector {
      expect_warning(result, stdout)
    } else {
      expect result == CommandResult { stdout }
    }

    expect read_file("market/ledger.replaced") == damaged and read_file("backup") == backup
    expect run_command("history market") == history
    expect rows_of("totals market buyers") == [
      "Berg,1,12.000,1140.00", "Dahl,31,40.000,800.00", "Olsen,1,41.500,7470.00",
      ",33,93.500,9410.00",
    ]

    _ = start_daemon()
    expect ask(sale_c) == "already\t34"
      and ask("sale\td\tSol\thake\t5\tDuarte\t30\n") == "confirmed\t35"
  })
}

test "later changes are carried over too, and an unfinished write is left out" {
  with_backup(() => {
    confirm([sale_c, "void\tv\t2\n", "correct\tn\t4\tFreja\tcod\t11\tDahl\t20\n"])
    history = run_command("history market")
    write_file("market/ledger", damage_ledger() + "7\t7\t20")
    expect run_command(restore_command) == CommandResult {
      stdout: "entries restored: 6\nthe old ledger is kept in market/ledger.replaced\n",
    }

    expect run_command("history market") == history
    expect rows_of("totals market buyers")
      == ["Dahl,1,11.000,220.00", "Olsen,1,41.500,7470.00", ",2,52.500,7690.00"]
    _ = start_daemon()
    expect ask("void\tw\t2\n") == "refused\t#2 was replaced, and the latest is #5"
  })
}

test "an older backup is refused if the later sale is damaged, or if nothing is" {
  with_one_later_sale(() => {
    if each(false, true) {
      zero_sector(512)
      _ = damage_ledger("\tc\tFreja", "\tc\tFreya")
    }

    expect_refusal(restore_command, 1, "the backup lacks the ledger's entry #34")
  })
}

test "wherever a restore is killed or its disk fails, nothing is lost, and the next one works" {
  with_backup(() => {
    whole = ledger_text()
    damaged = damage_ledger()
    result = simulate(() => run_command(restore_command))
    if result.exit_code == 0 or ledger_text() != damaged {
      expect ledger_text() == whole and read_file("market/ledger.replaced") == damaged
    }

    is_kept = read_file("market/ledger.replaced") is not none
    expect run_command(restore_command)
      == restored_three(if is_kept { "ledger.2.replaced" } else { "ledger.replaced" })
    restart_after_power_loss()
    expect ledger_text() == whole and read_file("backup") == whole
    expect read_file("market/ledger.replaced") == damaged
  })
}

test "wherever a restore is stopped, the sale that it carries over is in the ledger" {
  with_backup(() => {
    confirm([sale_c])
    whole = ledger_text()
    damaged = damage_ledger()
    result = simulate(() => run_command(restore_command))
    restart_after_power_loss()  // This may undo a restore whose last flush failed.
    if result.exit_code != 0 and ledger_text() == damaged {
      expect run_command(restore_command).exit_code == 0
    }

    expect ledger_text() == whole and read_file("market/ledger.replaced") == damaged
    expect run_command(restore_command).exit_code == 1  // The ledger is no longer damaged.
  })
}

test "a restore leaves a running daemon alone" {
  with_backup(() => {
    _ = start_daemon()
    expect_refusal(restore_command, 3, "holds this ledger")
    expect ask(sale_c) == "confirmed\t4"
  })
}

// Runs `rival` just before each of a restore's file operations in turn, and last of all after it.
fn during_restore(rival: concurrent fn() -> Bool) -> (CommandResult, Bool) {
  operation = each(1..=100)
  (result, other) =
    sim.pause_at_file_operation(operation, 1m, () => run_command(restore_command), _ => rival())
  if operation == 100 { expect other is none }  // So no operation was left out.
  (result, other else rival())
}

test "a daemon that starts during a restore is kept out, or else keeps its sale" {
  with_backup(() => {
    (result, has_sold) = during_restore(() => {
      code = start_command("serve market").wait_for_exit(1s)
      code != 3 and ask(sale_c) == "confirmed\t4"
    })

    expect result == restored_three() or (result.exit_code == 3 and has_sold)
    expect recorded_ids().join(" ") == if has_sold { "a b k c" } else { "a b k" }
  })
}

test "of two restores at once, each one that succeeds has a kept copy of its own" {
  with_backup(() => {
    whole = ledger_text()
    damaged = damage_ledger()
    (result, has_both) = during_restore(() => {
      code = run_command(restore_command).exit_code
      expect code is 0 | 3
      code == 0
    })

    expect result.exit_code == 0 and ledger_text() == whole
    expect read_file("market/ledger.replaced") == damaged
    expect (read_file("market/ledger.2.replaced") == whole) == has_both
  })
}
