// What a starting daemon makes of the ledger that it finds.
import server/scenarios { CommandResult, main_host, read_file, run_command, wait, write_file }
import /src/layout
import /src/protocol
import ./machine {
  ask, column, damage_ledger, ledger_text, ling_b, recorded_ids, restart_after_power_loss, rows_of,
  sale_a, sell, start_daemon, stop, time_of, void_v, with_backup, with_daemon, with_machine,
}

with scenarios

test "damage stops the daemon with an explanation" {
  with_daemon(() => {
    _ = sell("a") + sell("b")
    main_host().kill()
    damaged = ledger_text().replace("\ta\t", "\tx\t")
    write_file("market/ledger", damaged)
    result = run_command("serve market")
    expect result.exit_code == 4 and result.stderr.contains("damaged at line 3 (byte 78)")
    expect read_file("market/ledger") == damaged
  })
}

test "the explanation counts changes as intact, but not an entry that lost the newline before it" {
  with_backup(() => {
    (from, to, intact) = each(("415.000", "416.000", 2), ("\n2\t2\t", "x2\t2\t", 1))
    _ = damage_ledger(from, to)
    result = run_command("serve market")
    expect result.exit_code == 4
      and result.stderr.contains(
        "damaged at line 3 (byte 78): the line doesn't match its checksum, or isn't a sale. "
          + "Intact sales: 0 before that, and {intact} from there on."
      )
  })
}

const hake_c = "sale\tc\tMarie\thake\t3\tDahl\t50\n"
const hake_d = "sale\td\tMarie\thake\t3\tDahl\t50\n"

// Records "a" and then each request, stops the daemon, and puts back the mark as it was after "a".
fn restore_first_mark_after(requests: [Str]) {
  process = start_daemon()
  expect sell("a") == "confirmed\t1"
  old_mark = ledger_text().lines()[1]
  for at, line in requests { expect ask(line) == "confirmed\t{at + 2}" }
  stop(process)
  write_file("market/ledger", ledger_text().replace(ledger_text().lines()[1], old_mark))
}

test "a confirmed sale is taken up when the mark from before it is put back" {
  with_machine(() => {
    restore_first_mark_after([ling_b])
    time_of_b = column(2)[1]
    wait(1m)

    log = start_daemon().stderr()
    expect ask(hake_c) == "confirmed\t3" and ask(ling_b) == "already\t2"
    expect log.contains("kept 1 sale ") and not log.contains("trimmed")
    listing = run_command("list market").stdout
    expect listing.lines().size == 4
    expect listing.lines()[2] == "2,{time_of_b},Havbris,ling,12.000,Berg,95.00"
  })
}

test "a batch after the mark is taken up as far as it's intact" {
  with_machine(() => {
    restore_first_mark_after([])
    entries = [ling_b, hake_c, hake_d].map(line => protocol.read_request(line.trim_suffix("\n")))
    batch = layout.batch_lines(entries, 2, 2, Clock.now())
    tail = each(
      batch.replace("c\tMarie\thake\t3.000\tDahl", "c\tMarie\thake\t3.000\tDahm"),
      batch.lines()[..2].join("\n"),
    )
    write_file("market/ledger", ledger_text() + tail)

    log = start_daemon().stderr()
    expect recorded_ids() == ["a", "b"] and log.contains("kept 1 sale ")
    expect log.contains("unfinished write of {tail.size - batch.lines()[0].size - 1} bytes")
    expect ask(hake_d + hake_c + ling_b, 3) == "confirmed\t3\nconfirmed\t4\nalready\t2"
  })
}

test "a mark from two batches ago stops the daemon" {
  with_machine(() => {
    restore_first_mark_after([ling_b, hake_c])
    found = ledger_text()
    expect run_command("serve market").exit_code == 4 and ledger_text() == found
  })
}

test "a sale whose flush failed is really on the disk once a restart has taken it up" {
  with_machine(() => {
    first = start_daemon()
    expect sell("a") == "confirmed\t1"
    main_host().edit_disk(disk => { disk.failing_syncs = 1 })
    expect ask(ling_b) == "failed\tthe ledger can't be written"
    if each(false, true) { main_host().edit_disk(disk => disk.lose_added_bytes()) }
    expect recorded_ids() == ["a", "b"] and main_host().edit_disk(disk => disk.has_lost_writes())
    first.signal(:kill)

    _ = start_daemon()
    expect ask(ling_b) == "already\t2"
    restart_after_power_loss()
    _ = start_daemon()
    expect ask(ling_b) == "already\t2"
  })
}

test "a change after the mark is taken up, and one that's damaged stops the daemon" {
  with_machine(() => {
    first = start_daemon()
    expect ask(sale_a) == "confirmed\t1"
    old_mark = ledger_text().lines()[1]
    expect ask(void_v) == "confirmed\t2\tMarie\tcod\t415.000\tOlsen\t180.00"
    stop(first)
    write_file("market/ledger", ledger_text().replace(ledger_text().lines()[1], old_mark))

    second = start_daemon()
    expect second.stderr().contains("kept 1 entry ")
    expect ask(void_v) == "already\t2\tMarie\tcod\t415.000\tOlsen\t180.00"
    expect rows_of("list market") == []
    stop(second)

    damaged = ledger_text().replace("\tvoid\t", "\tvoix\t")
    write_file("market/ledger", damaged)
    expect run_command("serve market").exit_code == 4 and ledger_text() == damaged
    listing = run_command("list market")
    expect listing.exit_code == 4
    expect listing.stdout.lines()[1..] == ["1,{time_of(1)},Marie,cod,415.000,Olsen,180.00"]
    history = run_command("history market")
    expect history.exit_code == 4 and history.stderr == listing.stderr
    expect history.stdout.lines()[1..] == ["1,{time_of(1)},sale,,Marie,cod,415.000,Olsen,180.00"]
    expect run_command("totals market buyers")
      == CommandResult { exit_code: 4, stderr: listing.stderr }
  })
}
