// What `list`, `history` and `totals` print.
import sim
import server/scenarios { CommandResult, main_host, run_command, write_file }
import ./machine {
  ask, enter, ledger_text, lines_starting, rows_of, sell, start_daemon, time_of,
  two_sales_put_right, with_daemon, with_machine,
}

with scenarios

// The listing's rows, without the column of times.
fn without_times(listing: Str) -> List<Text> {
  listing.lines().map(line => {
    (number, some(rest)) = line.cut(',') else panic("a row has several cells")
    "{number},{rest.cut(',').1 else panic("a row has several cells")}"
  })
}

test "the listing shows the confirmed sales while the daemon runs" {
  with_daemon(() => {
    _ = sell("a") + ask("sale\tb\t=Freja\thake\t7\tBerg, Lund & Co\t0.5\n")
    listing = run_command("list market")
    expect listing.exit_code == 0 and listing.stdout.contains(",2027-03-01T09:00:")
    expect without_times(listing.stdout) == [
      "number,boat,species,weight,buyer,price",
      "1,Marie,cod,41.500,Olsen,180.00",
      `"2","'=Freja","hake","7.000","Berg, Lund & Co","0.50"`,  // A spreadsheet won't run this.
    ]
  })
}

test "the listing leaves out an unfinished write, and stops at damage" {
  with_daemon(() => {
    _ = sell("a") + sell("b")
    main_host().kill()
    whole = ledger_text()
    listing = run_command("list market")
    write_file("market/ledger", whole + "3\t3\t20")
    expect run_command("list market") == listing

    write_file("market/ledger", whole.replace("\tb\t", "\tx\t"))
    result = run_command("list market")
    expect result.exit_code == 4 and result.stderr.contains("damaged at line 4")
    expect result.stdout.lines() == listing.stdout.lines()[..2]
    expect run_command("list elsewhere").exit_code == 1
  })
}

test "the listing reports a mark that's out of date, as the daemon does" {
  with_daemon(() => {
    _ = sell("a")
    old_mark = ledger_text().lines()[1]
    _ = sell("b") + sell("c")
    main_host().kill()
    whole = ledger_text()
    write_file("market/ledger", whole.replace(whole.lines()[1], old_mark))
    result = run_command("list market")
    expect result.exit_code == 4 and result.stdout.lines().size == 2
    expect result.stderr == run_command("serve market").stderr
  })
}

test "batches that are recorded during a listing aren't taken for damage" {
  with_daemon(() => {
    _ = sell("a")
    operation = each(1..=12)
    (listing, replies) = sim.pause_at_file_operation(
      operation,
      1m,
      () => run_command("list market"),
      _ => sell("b") + sell("c"),
    )

    if operation == 12 { expect replies is none }  // So no operation was left out.
    expect listing.exit_code == 0 and listing.stdout.lines().size is 2 | 4
  })
}

test "the listing shows every sale if the mark is torn" {
  with_daemon(() => {
    _ = sell("a") + sell("b")
    main_host().kill()
    listing = run_command("list market")
    whole = ledger_text()
    write_file("market/ledger", whole.replace("confirmed to", "confirmed ??"))
    expect run_command("list market") == listing and listing.stdout.lines().size == 3
  })
}

test "the history has every entry, with or without a daemon" {
  with_daemon(() => {
    _ = enter("ann", two_sales_put_right)
    if each(false, true) { main_host().kill() }
    expect run_command("history market").stdout.lines()[0]
      == "number,time,action,replaces,boat,species,weight,buyer,price"
    expect rows_of("history market") == [
      "1,{time_of(1)},sale,,Marie,cod,415.000,Olsen,180.00",
      "2,{time_of(2)},sale,,Havbris,ling,12.000,Berg,95.00",
      "3,{time_of(3)},correct,1,Marie,cod,41.500,Olsen,180.00",
      "4,{time_of(4)},void,2,,,,,",
    ]
    expect run_command("history elsewhere") is CommandResult { exit_code: 1, stdout: "", .. }
  })
}

test "the totals follow the changes, for all sales or for a range of first numbers" {
  with_daemon(() => {
    expect enter("ann", [
      "Marie, cod, 0.5, Olsen, 2.25",
      "Marie, cod, 0.5, Olsen, 2.25",
      "Havbris, ling, 12, Berg, 95",
      "Marie, hake, 3.333, berg, 1.01",
      "Freja, cod, 10, Dahl, 20",
      "correct 3, Havbris, ling, 12, Olsen, 90",
      "void 5",
    ]).exit_code == 0
    if each(false, true) { main_host().kill() }

    expect run_command("totals market buyers").stdout.lines()[0] == "name,sales,weight,amount"
    expect rows_of("totals market buyers")
      == ["Olsen,3,13.000,1082.26", "berg,1,3.333,3.37", ",4,16.333,1085.63"]
    expect rows_of("totals market boats")
      == ["Havbris,1,12.000,1080.00", "Marie,3,4.333,5.63", ",4,16.333,1085.63"]
    expect rows_of("totals market buyers --from 2 --to 3")
      == ["Olsen,2,12.500,1081.13", ",2,12.500,1081.13"]
    expect rows_of("totals market boats --to 1") == ["Marie,1,0.500,1.13", ",1,0.500,1.13"]
    for range in ["--from 5", "--from 3 --to 2"] {
      expect rows_of("totals market buyers {range}") == [",0,0.000,0.00"]
    }

    for wrong in ["species", "", "buyers --from 0", "buyers --to x"] {
      expect run_command("totals market {wrong}").exit_code == 2
    }
  })
}

test "a name can't run as a formula in the totals or the history" {
  with_daemon(() => {
    _ = enter("ann", ["=Freja, cod, 1, Olsen, 2"])
    expect rows_of("totals market boats") == [`"'=Freja","1","1.000","2.00"`, ",1,1.000,2.00"]
    expect rows_of("history market")[0].contains(`"'=Freja"`)
  })
}

// These bytes are what the program wrote and printed before it had changes.
test "a ledger and a desk from before there were changes still work, with the largest sales" {
  big = "Marie\tcod\t9223372036854775.807\tOlsen\t92233720368547758.07"
  ledger = [
    "fish auction ledger, format 1",
    "confirmed to byte 00000000000000000350\td9825718",
    "1\t1\t2027-01-06T14:22:47.758633Z\tf1c0f264-a82c-46f9-a948-2d06f849e79c\t{big}\t5050d359",
    "2\t2\t2027-01-06T14:22:47.762985Z\t8f005e6c-6977-4055-9105-e3a6814c03c2\t{big}\td923a177",
  ]
  waiting = "99fae436-94ce-452e-a8df-364877c22177\tMarie\tcod\t1.000\tBerg\t2.00\t3a70fb48\n"
  with_machine(() => {
    write_file("market/ledger", "{ledger.join("\n")}\n")
    write_file("desk/0000000001.waiting", waiting)
    expect run_command("list market").stdout.lines() == [
      "number,time,boat,species,weight,buyer,price",
      "1,2027-01-06T14:22:47.758633Z,Marie,cod,9223372036854775.807,Olsen,92233720368547758.07",
      "2,2027-01-06T14:22:47.762985Z,Marie,cod,9223372036854775.807,Olsen,92233720368547758.07",
    ]
    expect rows_of("totals market buyers")[0]
      == "Olsen,2,18446744073709551.614,1701411834604692316947938155684650.02"

    _ = start_daemon()
    result = enter("desk", ["void 1"])
    expect result.exit_code == 0
      and lines_starting(result.stdout, "confirmed") is [third, fourth]
      and third == "confirmed #3: 1.000 kg of cod from Marie to Berg at 2.00"
      and fourth.starts_with("confirmed #4: void #1 (was 9223372036854775.807 kg")
  })
}
