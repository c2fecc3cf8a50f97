// These tests run the real main on a simulated machine.
import io
import net
import sim
import streams
import tasks
import server/scenarios {
  CommandResult, becomes_true, main_host, read_file, run_command, set_disk_fault, start_command,
  wait, write_file,
}
import ./checked_line
import ./layout
import ./sale
import ./end_to_end/machine {
  ask, column, confirm, correct_k, damage_ledger, enter, ledger_text, lines_starting, number_shown,
  recorded_ids, request, restart_after_power_loss, rows_of, sale_c, sell, shown_cod, start_daemon,
  stop, time_of, two_sales_put_right, typed_cod, with_backup, with_daemon, with_machine,
}

with scenarios

// The listing's rows, without the column of times.
fn without_times(listing: Str) -> List<Text> {
  listing.lines().map(line => {
    (number, some(rest)) = line.cut(',') else panic("a row has several cells")
    "{number},{rest.cut(',').1 else panic("a row has several cells")}"
  })
}

test "the listing shows the confirmed sales while the daemon runs" {
  with_daemon(() => {
    _ = sell("a") + ask("sale\tb\t=Freja\thake\t7\tBerg, Lund & Co\t0.5\n")
    listing = run_command("list market")
    expect listing.exit_code == 0 and listing.stdout.contains(",2027-03-01T09:00:")
    expect without_times(listing.stdout) == [
      "number,boat,species,weight,buyer,price",
      "1,Marie,cod,41.500,Olsen,180.00",
      `"2","'=Freja","hake","7.000","Berg, Lund & Co","0.50"`,  // A spreadsheet won't run this.
    ]
  })
}

test "the listing leaves out an unfinished write, and stops at damage" {
  with_daemon(() => {
    _ = sell("a") + sell("b")
    main_host().kill()
    whole = ledger_text()
    listing = run_command("list market")
    write_file("market/ledger", whole + "3\t3\t20")
    expect run_command("list market") == listing

    write_file("market/ledger", whole.replace("\tb\t", "\tx\t"))
    result = run_command("list market")
    expect result.exit_code == 4 and result.stderr.contains("damaged at line 4")
    expect result.stdout.lines() == listing.stdout.lines()[..2]
    expect run_command("list elsewhere").exit_code == 1
  })
}

test "the listing reports a mark that's out of date, as the daemon does" {
  with_daemon(() => {
    _ = sell("a")
    old_mark = ledger_text().lines()[1]
    _ = sell("b") + sell("c")
    main_host().kill()
    whole = ledger_text()
    write_file("market/ledger", whole.replace(whole.lines()[1], old_mark))
    result = run_command("list market")
    expect result.exit_code == 4 and result.stdout.lines().size == 2
    expect result.stderr == run_command("serve market").stderr
  })
}

test "batches that are recorded during a listing aren't taken for damage" {
  with_daemon(() => {
    _ = sell("a")
    operation = each(1..=12)
    (listing, replies) = sim.pause_at_file_operation(
      operation,
      1m,
      () => run_command("list market"),
      _ => sell("b") + sell("c"),
    )

    if operation == 12 { expect replies is none }  // So no operation was left out.
    expect listing.exit_code == 0 and listing.stdout.lines().size is 2 | 4
  })
}

test "the listing shows every sale if the mark is torn" {
  with_daemon(() => {
    _ = sell("a") + sell("b")
    main_host().kill()
    listing = run_command("list market")
    whole = ledger_text()
    write_file("market/ledger", whole.replace("confirmed to", "confirmed ??"))
    expect run_command("list market") == listing and listing.stdout.lines().size == 3
  })
}

test "a clerk's identical sales both count, and a mistyped one is pointed out" {
  with_daemon(() => {
    expect run_command("clerk market desk", input: typed_cod)
      == CommandResult { stdout: "saved: {shown_cod}\nconfirmed #1: {shown_cod}\n" }
    result = run_command("clerk market desk", input: "\nMarie, cod\n{typed_cod}")
    expect result.exit_code == 1
    expect result.stdout.lines() == [
      "not saved: expected boat, species, weight, buyer, price",
      "saved: {shown_cod}",
      "confirmed #2: {shown_cod}",
    ]
  })
}

test "a clerk goes on entering sales while the daemon is away" {
  with_machine(() => {
    client = start_command("clerk market desk", piped_input: (typed_cod + typed_cod).bytes)
    wait(1m)
    expect lines_starting(client.stdout(), "saved").size == 2
    expect lines_starting(client.stdout(), "not confirmed yet").size == 1
    expect not client.stdout().contains("confirmed #")
    expect run_command("clerk market desk").exit_code == 3

    main_host().start_service("serve market")
    client.close_input()
    expect client.wait_for_exit(1s) == 0
    expect lines_starting(client.stdout(), "confirmed")
      == ["confirmed #1: {shown_cod}", "confirmed #2: {shown_cod}"]
  })
}

test "a clerk that was killed before the answer came learns that the sale was recorded" {
  with_daemon(() => {
    set_disk_fault(:slow(2s))
    client = start_command("clerk market desk", piped_input: typed_cod.bytes)
    expect becomes_true(30s, () => recorded_ids().size == 1)  // It's written, and being flushed.
    client.signal(:kill)
    set_disk_fault(:ok)
    expect run_command("clerk market desk").stdout
      == "waiting: {shown_cod}\nconfirmed #1 (from an earlier try): {shown_cod}\n"
    expect run_command("clerk market desk") == CommandResult {} and recorded_ids().size == 1
  })
}

test "a clerk's new sales are saved beside the waiting ones, and recorded after them" {
  with_machine(() => {
    for boats in [["Ada", "Bo"], ["Cy", "Di"]] {
      typed = boats.map(boat => "{boat}, cod, 1, Olsen, 2\n").join("")
      client = start_command("clerk market desk", piped_input: typed.bytes)
      wait(1s)
      expect lines_starting(client.stdout(), "saved").size == 2
      client.signal(:kill)
    }

    main_host().start_service("serve market")
    expect run_command("clerk market desk").exit_code == 0
    expect column(4) == ["Ada", "Bo", "Cy", "Di"]
  })
}

test "a clerk exits with 1 for a damaged entry alone, or a refused one alone" {
  with_daemon(() => {
    _ = sell("a")
    write_file(
      "desk/0000000001.waiting",
      each(Text("rubbish"), checked_line.write("a\tFreja\teel\t1\tBerg\t2")),
    )
    expect run_command("clerk market desk").exit_code == 1
    expect run_command("clerk market desk") == CommandResult {}
  })
}

test "a clerk keeps trying while the ledger can't be written" {
  with_daemon(() => {
    main_host().edit_disk(disk => { disk.denied = ["market/ledger"] })
    client = start_command("clerk market desk", piped_input: typed_cod.bytes)
    wait(5s)
    expect client.stdout().contains("not confirmed yet: the ledger can't be written")

    // It tries once a second.
    expect 5 <= scenarios.server_log(0).count(line => line.contains("confirmed nothing")) <= 6
    main_host().edit_disk(disk => { disk.denied = [] })
    wait(2s)
    expect lines_starting(client.stdout(), "confirmed") == ["confirmed #1: {shown_cod}"]
  })
}

test "an entry that can't be saved isn't sent" {
  with_daemon(() => {
    expect run_command("clerk market desk") == CommandResult {}
    set_disk_fault(:full)
    result = run_command("clerk market desk", input: typed_cod)
    expect result.exit_code == 1 and result.stdout == "" and result.stderr.contains("couldn't save")
  })
}

test "a damaged or refused entry is set aside, and doesn't hold up the rest" {
  with_daemon(() => {
    _ = sell("a")
    write_file("desk/0000000001.waiting", "rubbish")
    write_file("desk/0000000002.waiting", checked_line.write("a\tFreja\teel\t1\tBerg\t2"))
    result = run_command("clerk market desk", input: typed_cod)
    expect result.exit_code == 1
    for word in ["damaged", "refused", "confirmed #2"] {
      expect lines_starting(result.stdout, word).size == 1
    }

    expect read_file("desk/0000000001.set-aside") == "rubbish"
    expect read_file("desk/0000000002.set-aside") is not none
  })
}

test "whatever fails, each entry that a clerk saw saved is recorded once" {
  with_daemon(() => {
    boats = ["Ada", "Bo"]
    clients = simulate(() => tasks.map(boats, boat => {
      client = start_command(
        "clerk market {boat}",
        piped_input: "{boat}, cod, 1, Olsen, 2\n".repeat(2).bytes,
      )
      client.close_input()
      _ = client.wait_for_exit(20s)
      client
    }))

    for client in clients { _ = client.wait_for_exit(1m) }
    later = boats.map(boat => run_command("clerk market {boat}"))
    restart_after_power_loss()
    for at, boat in boats {
      expect later[at].exit_code == 0
      output = clients[at].stdout() + later[at].stdout
      saved = lines_starting(output, "saved").size

      // A crash may come between saving an entry and saying so.
      recorded = column(4).count(name => name == boat)
      expect saved <= recorded <= min(saved + 1, 2)
      shown = Set.of(lines_starting(output, "confirmed").map(line => number_shown(line)))
      expect shown.size == recorded and shown.all(number => column(4)[number - 1] == boat)
    }
  })
}

test "a clerk says why it can't reach the daemon" {
  with_machine(() => {
    client = start_command("clerk wrong-folder desk", piped_input: typed_cod.bytes)
    wait(1s)
    expect client.stdout().lines()[1].contains("wrong-folder/socket")
  })
}

test "a clerk whose answer is overdue sends again, and the sale is recorded once" {
  with_daemon(() => {
    set_disk_fault(:stalled("market/ledger"))
    client = start_command("clerk market desk", piped_input: typed_cod.bytes)
    wait(25s)
    expect lines_starting(client.stdout(), "not confirmed yet").size == 1
    set_disk_fault(:ok)
    client.close_input()
    expect client.wait_for_exit(1m) == 0 and recorded_ids().size == 1
    expect lines_starting(client.stdout(), "confirmed").map(line => number_shown(line)) == [1]
  })
}

// Stands in for a daemon that sends these bytes to one client and hangs up, and returns the
// request.
fn answer_once_with(reply: Str) -> Text {
  main_host().run_function(() => {
    io.make_folders("market")
    server = net.listen_at("market/socket")
    :ok(connection) = server.next_client() else panic("the clerk connects")
    var lines = streams.LineReader.new(1024)
    expect connection.next_line(edit lines)
    connection.add(reply)
    lines.line().utf8_lossy()
  })
}

test "a reply that's cut off or garbled confirms nothing, and the same entry is sent again" {
  with_machine(() => {
    client = start_command("clerk market desk", piped_input: typed_cod.bytes)
    client.close_input()
    sent = answer_once_with(
      each("", "confirmed\t12", "confirmed\n", "confirmed\t\n", "sold\t1\n", "confirmed\t1\tvoid\n")
    )
    expect answer_once_with("confirmed\t123\n") == sent
    expect client.wait_for_exit(1s) == 0
    expect lines_starting(client.stdout(), "confirmed") == ["confirmed #123: {shown_cod}"]
  })
}

test "a saved entry is sent after a restart, even beside a file with a huge number for a name" {
  scenarios.run(main, autostart: false, files: [("desk/4294967295.txt", "a note")], () => {
    client = start_command("clerk market desk", piped_input: typed_cod.bytes)
    wait(1s)
    expect client.stdout().starts_with("saved: {shown_cod}\n")
    client.signal(:kill)

    main_host().start_service("serve market")
    expect run_command("clerk market desk")
      == CommandResult { stdout: "waiting: {shown_cod}\nconfirmed #1: {shown_cod}\n" }
  })
}

const cut_off_warning = "not saved: the last line has no newline, so it may be cut off"

test "a clerk's last line that's cut off isn't a sale at a lower price" {
  with_daemon(() => {
    result = run_command("clerk market desk", input: typed_cod + "Marie, cod, 41.5, Olsen, 18")
    expect result.exit_code == 1
    expect result.stdout.lines().sorted()
      == ["confirmed #1: {shown_cod}", cut_off_warning, "saved: {shown_cod}"]
    expect run_command("clerk market desk") == CommandResult {} and recorded_ids().size == 1
  })
}

test "a blank last line needs no newline" {
  with_daemon(() => {
    expect run_command("clerk market desk", input: typed_cod + "  ")
      == CommandResult { stdout: "saved: {shown_cod}\nconfirmed #1: {shown_cod}\n" }
  })
}

test "wherever a clerk's feed dies, just its whole lines become sales" {
  with_daemon(() => {
    byte_order_mark = "\u{feff}"
    first = "{byte_order_mark}Å,b,1,c,25\r\n"
    feed = "{first} \nD,e,1,f,\"30\"\n"
    size = each(0..=feed.size)
    result = run_command("clerk market desk", input: feed.bytes[..size])
    expect run_command("clerk market desk") == CommandResult {}

    count = [first.size, feed.size].count(end => end <= size)
    prices: List<Text> = ["25.00", "30.00"]
    expect column(8) == prices[..count]
    is_cut_off = not [0, byte_order_mark.size, feed.size].has(size)
      and not (first.size <= size <= first.size + 2)
    expect lines_starting(result.stdout, "not saved").join("\n")
      == if is_cut_off { cut_off_warning } else { "" }
    expect result.exit_code == if is_cut_off { 1 } else { 0 }
  })
}

test "a weight or a price with an exponent is refused, typed or sent" {
  with_daemon(() => {
    for (weight, price) in [("1e3", "180"), ("4E1", "180"), ("15e-1", "180"), ("41.5", "1e4")] {
      problem = if price == "180" { sale.Problem.bad_weight } else { :bad_price }
      expect run_command("clerk market desk", input: "Marie, cod, {weight}, Olsen, {price}\n")
        == CommandResult { exit_code: 1, stdout: "not saved: {problem.message}\n" }
      expect ask("sale\ta\tMarie\tcod\t{weight}\tOlsen\t{price}\n") == "refused\t{problem.message}"
    }

    expect recorded_ids() == []
  })
}

test "other spellings of a weight are recorded, typed or sent" {
  with_daemon(() => {
    (weight, recorded) = each(
      ("+5", "5.000"),
      (".5", "0.500"),
      ("5.", "5.000"),
      ("007", "7.000"),
      ("41.5000", "41.500"),
    )
    _ = run_command("clerk market desk", input: typed_cod.replace("41.5", weight))
    _ = ask(request("a").replace("41.5", weight))
    expect column(6).join(" ") == "{recorded} {recorded}"
  })
}

test "an entry that's set aside doesn't replace an earlier one" {
  with_machine(() => {
    write_file("desk/0000000001.set-aside", "first")
    write_file("desk/0000000001.waiting", "second")
    result = run_command("clerk market desk")
    expect result.exit_code == 1 and run_command("clerk market desk") == CommandResult {}

    named = result.stdout.trim().cut_text("is kept in ").1 else panic("the clerk is told where")
    expect read_file("desk/0000000001.set-aside") == "first" and read_file(named) == "second"
  })
}

test "a clerk corrects one sale and voids another, and is shown what they were" {
  with_daemon(() => {
    result = enter("ann", two_sales_put_right)
    expect result.exit_code == 0
    expect lines_starting(result.stdout, "saved")[2..]
      == ["saved: correct #1 to {shown_cod}", "saved: void #2"]
    expect lines_starting(result.stdout, "confirmed")[2..] == [
      "confirmed #3: correct #1 to {shown_cod} (was 415.000 kg of cod from Marie to Olsen at 180.00)",
      "confirmed #4: void #2 (was 12.000 kg of ling from Havbris to Berg at 95.00)",
    ]
    expect rows_of("list market") == ["1,{time_of(1)},Marie,cod,41.500,Olsen,180.00"]
  })
}

test "another clerk brings a void sale back, and its refused changes are set aside" {
  with_daemon(() => {
    _ = enter("ann", two_sales_put_right)
    wait(1m)
    result = enter("bo", [
      "void 1",
      "void 4",
      "void 9",
      "correct 4, Havbris, ling, 12, Dahl, 95",
      "void 2",
    ])
    expect result.exit_code == 1
    expect result.stdout.lines().filter(line => not line.starts_with("saved")) == [
      "refused: void #1: #1 was replaced, and the latest is #3. It's kept in bo/0000000001.set-aside",
      "refused: void #4: #4 is already void. It's kept in bo/0000000002.set-aside",
      "refused: void #9: there is no #9. It's kept in bo/0000000003.set-aside",
      "confirmed #5: correct #4 to 12.000 kg of ling from Havbris to Dahl at 95.00 (was void)",
      "refused: void #2: #2 was replaced, and the latest is #5. It's kept in bo/0000000005.set-aside",
    ]
    for place in [1, 2, 3, 5] {
      expect read_file("bo/000000000{place}.set-aside") is not none
    }

    expect rows_of("list market") == [
      "1,{time_of(1)},Marie,cod,41.500,Olsen,180.00",
      "2,{time_of(2)},Havbris,ling,12.000,Dahl,95.00",
    ]
  })
}

test "a malformed change isn't saved, and a boat may be called void" {
  with_daemon(() => {
    _ = sell("a")
    for typed in [
      "void\n",
      "void 0\n",
      "void 1.5\n",
      "void 1, cod, 1, Olsen, 1\n",
      "correct 1, cod, 41.5, Olsen, 180\n",
      "correct 1 Marie, cod, 41.5, Olsen, 180\n",
      "correct 1, Marie, cod, 1e3, Olsen, 180\n",
      "void 1",
    ] {
      result = run_command("clerk market desk", input: typed)
      expect result.exit_code == 1
      expect result.stdout.lines() is [line] and line.starts_with("not saved: ")
    }

    expect enter("desk", ["Void Star, cod, 1, Olsen, 1", `"void 1", cod, 1, Olsen, 1`]).exit_code
      == 0
    expect column(4) == ["Marie", "Void Star", "void 1"]
  })
}

test "a change waits on the desk, and a clerk that was killed learns what it replaced" {
  with_daemon(() => {
    _ = sell("a")
    set_disk_fault(:slow(2s))
    client = start_command("clerk market desk", piped_input: "void 1\n".bytes)
    expect becomes_true(30s, () => recorded_ids().size == 2)  // It's written, and being flushed.
    client.signal(:kill)
    set_disk_fault(:ok)
    expect run_command("clerk market desk") == CommandResult {
      stdout: "waiting: void #1\nconfirmed #2 (from an earlier try): void #1 (was {shown_cod})\n",
    }
  })
}

test "the history has every entry, with or without a daemon" {
  with_daemon(() => {
    _ = enter("ann", two_sales_put_right)
    if each(false, true) { main_host().kill() }
    expect run_command("history market").stdout.lines()[0]
      == "number,time,action,replaces,boat,species,weight,buyer,price"
    expect rows_of("history market") == [
      "1,{time_of(1)},sale,,Marie,cod,415.000,Olsen,180.00",
      "2,{time_of(2)},sale,,Havbris,ling,12.000,Berg,95.00",
      "3,{time_of(3)},correct,1,Marie,cod,41.500,Olsen,180.00",
      "4,{time_of(4)},void,2,,,,,",
    ]
    expect run_command("history elsewhere") is CommandResult { exit_code: 1, stdout: "", .. }
  })
}

test "the totals follow the changes, for all sales or for a range of first numbers" {
  with_daemon(() => {
    expect enter("ann", [
      "Marie, cod, 0.5, Olsen, 2.25",
      "Marie, cod, 0.5, Olsen, 2.25",
      "Havbris, ling, 12, Berg, 95",
      "Marie, hake, 3.333, berg, 1.01",
      "Freja, cod, 10, Dahl, 20",
      "correct 3, Havbris, ling, 12, Olsen, 90",
      "void 5",
    ]).exit_code == 0
    if each(false, true) { main_host().kill() }

    expect run_command("totals market buyers").stdout.lines()[0] == "name,sales,weight,amount"
    expect rows_of("totals market buyers")
      == ["Olsen,3,13.000,1082.26", "berg,1,3.333,3.37", ",4,16.333,1085.63"]
    expect rows_of("totals market boats")
      == ["Havbris,1,12.000,1080.00", "Marie,3,4.333,5.63", ",4,16.333,1085.63"]
    expect rows_of("totals market buyers --from 2 --to 3")
      == ["Olsen,2,12.500,1081.13", ",2,12.500,1081.13"]
    expect rows_of("totals market boats --to 1") == ["Marie,1,0.500,1.13", ",1,0.500,1.13"]
    for range in ["--from 5", "--from 3 --to 2"] {
      expect rows_of("totals market buyers {range}") == [",0,0.000,0.00"]
    }

    for wrong in ["species", "", "buyers --from 0", "buyers --to x"] {
      expect run_command("totals market {wrong}").exit_code == 2
    }
  })
}

test "a name can't run as a formula in the totals or the history" {
  with_daemon(() => {
    _ = enter("ann", ["=Freja, cod, 1, Olsen, 2"])
    expect rows_of("totals market boats") == [`"'=Freja","1","1.000","2.00"`, ",1,1.000,2.00"]
    expect rows_of("history market")[0].contains(`"'=Freja"`)
  })
}

// These bytes are what the program wrote and printed before it had changes.
test "a ledger and a desk from before there were changes still work, with the largest sales" {
  big = "Marie\tcod\t9223372036854775.807\tOlsen\t92233720368547758.07"
  ledger = [
    "fish auction ledger, format 1",
    "confirmed to byte 00000000000000000350\td9825718",
    "1\t1\t2027-01-06T14:22:47.758633Z\tf1c0f264-a82c-46f9-a948-2d06f849e79c\t{big}\t5050d359",
    "2\t2\t2027-01-06T14:22:47.762985Z\t8f005e6c-6977-4055-9105-e3a6814c03c2\t{big}\td923a177",
  ]
  waiting = "99fae436-94ce-452e-a8df-364877c22177\tMarie\tcod\t1.000\tBerg\t2.00\t3a70fb48\n"
  with_machine(() => {
    write_file("market/ledger", "{ledger.join("\n")}\n")
    write_file("desk/0000000001.waiting", waiting)
    expect run_command("list market").stdout.lines() == [
      "number,time,boat,species,weight,buyer,price",
      "1,2027-01-06T14:22:47.758633Z,Marie,cod,9223372036854775.807,Olsen,92233720368547758.07",
      "2,2027-01-06T14:22:47.762985Z,Marie,cod,9223372036854775.807,Olsen,92233720368547758.07",
    ]
    expect rows_of("totals market buyers")[0]
      == "Olsen,2,18446744073709551.614,1701411834604692316947938155684650.02"

    _ = start_daemon()
    result = enter("desk", ["void 1"])
    expect result.exit_code == 0
      and lines_starting(result.stdout, "confirmed") is [third, fourth]
      and third == "confirmed #3: 1.000 kg of cod from Marie to Berg at 2.00"
      and fourth.starts_with("confirmed #4: void #1 (was 9223372036854775.807 kg")
  })
}

const restore_command = "restore market backup"

fn restored_three(kept: Str = "ledger.replaced") -> CommandResult {
  CommandResult { stdout: "entries restored: 3\nthe old ledger is kept in market/{kept}\n" }
}

fn expect_refusal(command: Str, exit_code: Int, reason: Str) {
  (found, backup) = (ledger_text(), read_file("backup"))
  result = run_command(command)
  expect result.exit_code == exit_code and result.stdout == "" and result.stderr.contains(reason)
  expect ledger_text() == found and read_file("backup") == backup
  expect read_file("market/ledger.replaced") is none
}

test "a damaged ledger is restored twice, and each old one is kept" {
  with_backup(() => {
    (whole, history) = (ledger_text(), run_command("history market"))
    first = damage_ledger()
    stopped = run_command("serve market")
    expect stopped.exit_code == 4 and stopped.stderr.contains("fishledger restore MARKET BACKUP")
    expect run_command(restore_command) == restored_three()
    expect read_file("market/ledger.replaced") == first and read_file("backup") == whole
    expect run_command("history market") == history
    expect rows_of("totals market buyers")
      == ["Berg,1,12.000,1140.00", "Olsen,1,41.500,7470.00", ",2,53.500,8610.00"]

    second = damage_ledger("Berg", "Borg")
    expect run_command(restore_command) == restored_three("ledger.2.replaced")
    expect read_file("market/ledger.replaced") == first
    expect read_file("market/ledger.2.replaced") == second
    _ = start_daemon()
    expect ask(correct_k) == "already\t3\tMarie\tcod\t415.000\tOlsen\t180.00"
    expect ask(sale_c) == "confirmed\t4"
  })
}

test "a market that has no ledger, or doesn't exist, is restored" {
  with_backup(() => {
    listing = run_command("list market")
    lost = each<Path>("market", "market/ledger")
    main_host().run_function(() => io.remove_tree(lost))
    expect run_command(restore_command) == CommandResult { stdout: "entries restored: 3\n" }
    restart_after_power_loss()
    expect run_command("list market") == listing
  })
}

test "a restore leaves a running daemon alone" {
  with_backup(() => {
    _ = start_daemon()
    expect_refusal(restore_command, 3, "holds this ledger")
    expect ask(sale_c) == "confirmed\t4"
  })
}

test "a backup that's damaged, missing or the ledger itself is refused" {
  with_backup(() => {
    write_file("backup", ledger_text().replace("Havbris", "Havbriz"))
    expect_refusal(restore_command, 4, "the backup is damaged at line 4")
    write_file("backup", ledger_text().repeat(2))
    expect_refusal(restore_command, 4, "the backup is damaged at line 6")
    write_file("backup", "")
    expect_refusal(restore_command, 4, "the backup is damaged at line 1")
    expect_refusal("restore market nowhere", 1, "no such file")
    expect_refusal("restore market market", 1, "folder")
    expect_refusal("restore market market/ledger", 1, "the market's own ledger")
    expect_refusal("restore market", 2, "BACKUP")
  })
}

test "a backup may end with an unfinished write" {
  with_backup(() => {
    write_file("backup", ledger_text() + "4\t4\t20")
    _ = damage_ledger()
    expect run_command(restore_command) == restored_three()
    _ = start_daemon()
    expect ask(sale_c) == "confirmed\t4"
  })
}

test "wherever a restore is killed or its disk fails, nothing is lost, and the next one works" {
  with_backup(() => {
    whole = ledger_text()
    damaged = damage_ledger()
    result = simulate(() => run_command(restore_command))
    if result.exit_code == 0 or ledger_text() != damaged {
      expect ledger_text() == whole and read_file("market/ledger.replaced") == damaged
    }

    is_kept = read_file("market/ledger.replaced") is not none
    expect run_command(restore_command)
      == restored_three(if is_kept { "ledger.2.replaced" } else { "ledger.replaced" })
    restart_after_power_loss()
    expect ledger_text() == whole and read_file("backup") == whole
    expect read_file("market/ledger.replaced") == damaged
  })
}

// Runs `rival` just before each of a restore's file operations in turn, and last of all after it.
fn during_restore(rival: concurrent fn() -> Bool) -> (CommandResult, Bool) {
  operation = each(1..=100)
  (result, other) =
    sim.pause_at_file_operation(operation, 1m, () => run_command(restore_command), _ => rival())
  if operation == 100 { expect other is none }  // So no operation was left out.
  (result, other else rival())
}

test "a daemon that starts during a restore is kept out, or else keeps its sale" {
  with_backup(() => {
    (result, has_sold) = during_restore(() => {
      code = start_command("serve market").wait_for_exit(1s)
      code != 3 and ask(sale_c) == "confirmed\t4"
    })

    expect result == restored_three() or (result.exit_code == 3 and has_sold)
    expect recorded_ids().join(" ") == if has_sold { "a b k c" } else { "a b k" }
  })
}

test "of two restores at once, each one that succeeds has a kept copy of its own" {
  with_backup(() => {
    whole = ledger_text()
    damaged = damage_ledger()
    (result, has_both) = during_restore(() => {
      code = run_command(restore_command).exit_code
      expect code is 0 | 3
      code == 0
    })

    expect result.exit_code == 0 and ledger_text() == whole
    expect read_file("market/ledger.replaced") == damaged
    expect (read_file("market/ledger.2.replaced") == whole) == has_both
  })
}

test "a damaged ledger with no mark to read isn't replaced by a shorter one" {
  with_backup(() => {
    confirm([sale_c])
    for (from, to) in each<List<(Text, Text)>>(
      [("\n", "\r\n")],
      [("confirmed", "confirmes"), ("Freja", "Freya")],
    ) {
      _ = damage_ledger(from, to)
    }

    expect_refusal(restore_command, 1, "mark can't be read, and it's longer than")
  })
}

fn expect_warning(result: CommandResult, stdout: Str) {
  expect result.exit_code == 0 and result.stdout == stdout
  expect result.stderr.lines() is [line] and line.contains("later entries may be missing")
}

test "an emptied ledger is restored with a warning" {
  with_backup(() => {
    confirm([sale_c])
    write_file("market/ledger", "")
    expect_warning(run_command(restore_command), restored_three().stdout)
    expect read_file("market/ledger.replaced") == "" and read_file("backup") == ledger_text()
  })
}

test "the books have a busy backup's last batch straight after the restore" {
  with_backup(() => {
    header = ledger_text()[..layout.header_size]
    confirm([sale_c])
    busy = header + ledger_text()[layout.header_size..]
    write_file("busy", busy)

    (market, kept) =
      each(("market", "the old ledger is kept in market/ledger.replaced\n"), ("new", ""))
    expect run_command("restore {market} busy")
      == CommandResult { stdout: "entries restored: 4\n{kept}" }
    expect rows_of("history {market}").size == 4 and read_file("busy") == busy
    expect rows_of("totals {market} buyers") == [
      "Berg,1,12.000,1140.00", "Dahl,1,10.000,200.00", "Olsen,1,41.500,7470.00",
      ",3,63.500,8810.00",
    ]
  })
}

// "backup" has 33 entries, and the ledger has a 34th.
fn with_one_later_sale(scene: fn()) {
  with_backup(() => {
    process = start_daemon()
    for number in 4..=33 {
      expect ask("sale\ts{number}\tFreja\tcod\t1\tDahl\t20\n") == "confirmed\t{number}"
    }

    write_file("backup", ledger_text())
    expect ask(sale_c) == "confirmed\t34"
    stop(process)
    scene()
  })
}

fn zero_sector(at: Int) {
  text = ledger_text()
  write_file("market/ledger", concat([text[..at], List.filled(512, u8(0)), text[at + 512..]]))
}

type Harm = second_sector | lost_newline | unfinished_backup | first_sector

test "a sale from after the backup is carried over from a damaged ledger" {
  with_one_later_sale(() => {
    history = run_command("history market")
    harm = each(Harm.all)
    match harm {
      :second_sector | :unfinished_backup => zero_sector(512)
      :lost_newline => _ = damage_ledger("\n3\t3\t", "x3\t3\t")
      :first_sector => zero_sector(0)
    }

    backup = (read_file("backup") else panic("there's a backup"))
      + if harm is :unfinished_backup { "34\t34\t20" } else { "" }
    write_file("backup", backup)
    damaged = ledger_text()

    result = run_command(restore_command)
    stdout = "entries restored: 34\nthe old ledger is kept in market/ledger.replaced\n"
    if harm is :first_sector {
      expect_warning(result, stdout)
    } else {
      expect result == CommandResult { stdout }
    }

    expect read_file("market/ledger.replaced") == damaged and read_file("backup") == backup
    expect run_command("history market") == history
    expect rows_of("totals market buyers") == [
      "Berg,1,12.000,1140.00", "Dahl,31,40.000,800.00", "Olsen,1,41.500,7470.00",
      ",33,93.500,9410.00",
    ]

    _ = start_daemon()
    expect ask(sale_c) == "already\t34"
      and ask("sale\td\tSol\thake\t5\tDuarte\t30\n") == "confirmed\t35"
  })
}

test "an older backup is refused if the later sale is damaged, or if nothing is" {
  with_one_later_sale(() => {
    if each(false, true) {
      zero_sector(512)
      _ = damage_ledger("\tc\tFreja", "\tc\tFreya")
    }

    expect_refusal(restore_command, 1, "the backup lacks the ledger's entry #34")
  })
}

test "wherever a restore is stopped, the sale that it carries over is in the ledger" {
  with_backup(() => {
    confirm([sale_c])
    whole = ledger_text()
    damaged = damage_ledger()
    result = simulate(() => run_command(restore_command))
    restart_after_power_loss()  // This may undo a restore whose last flush failed.
    if result.exit_code != 0 and ledger_text() == damaged {
      expect run_command(restore_command).exit_code == 0
    }

    expect ledger_text() == whole and read_file("market/ledger.replaced") == damaged
    expect run_command(restore_command).exit_code == 1  // The ledger is no longer damaged.
  })
}

const typed_stale_correction = "correct 1, Marie, cod, 4.15, Olsen, 180\n"
const first_set_aside = "ann/0000000001.set-aside"

fn tells_of_correction(output: Str) -> Bool {
  output.lines().any(line => {
    (line.starts_with("refused: ") or line.starts_with("set aside: "))
      and line.contains(": correct #1 to 4.150 kg of cod")
      and line.ends_with("kept in {first_set_aside}")
  })
}

// Ann's client has ended, after printing this. The daemon is running.
fn expect_told_of_correction(first_output: Str, has_ended_itself: Bool) {
  second = run_command("clerk market ann")
  if not tells_of_correction(first_output) {
    expect tells_of_correction(second.stdout) and second.exit_code == 1
  } else if has_ended_itself {
    expect second == CommandResult {}
  } else {
    expect not second.stdout.contains("waiting: ")
  }

  expect read_file(first_set_aside) is some(kept) and kept.contains("\t4.150\t")
  expect run_command("clerk market ann") == CommandResult {} and recorded_ids().size == 3
}

test "wherever a client is killed, its clerk is told of a refused correction" {
  with_backup(() => {
    client = start_command("clerk market ann", piped_input: typed_stale_correction.bytes)
    wait(1s)
    client.signal(:kill)
    _ = start_daemon()

    operation = each(1..=80)
    next = start_command("clerk market ann")
    next.close_input()
    (_, killed) = sim.pause_at_file_operation(
      operation,
      1m,
      () => next.wait_for_exit(1m),
      _ => next.signal(:kill),
    )
    if operation == 80 { expect killed is none }  // So no operation was left out.
    expect_told_of_correction(next.stdout(), killed is none)
  })
}

test "a refusal that can't be printed is told by the next run" {
  with_backup(() => {
    client = start_command("clerk market ann", piped_input: typed_stale_correction.bytes)
    wait(1s)
    client.close_output()
    _ = start_daemon()
    expect client.wait_for_exit(1m) == 1
    expect_told_of_correction(client.stdout(), true)
  })
}

test "damage on the desk that can't be printed is told by the next run" {
  with_machine(() => {
    client = start_command("clerk market ann", piped_input: "Freja, cod, 10, Dahl, 20\n".bytes)
    wait(1s)
    client.signal(:kill)
    saved = read_file("ann/0000000001.waiting") else panic("it's saved")
    write_file("ann/0000000001.waiting", saved.replace("Freja", "Freya"))

    unheard = start_command("clerk market ann")
    unheard.close_output()
    expect unheard.wait_for_exit(1m) == 1
    expect run_command("clerk market ann") == CommandResult {
      exit_code: 1,
      stdout: "damaged: an entry can't be read, and is kept in {first_set_aside}\n",
    }

    expect run_command("clerk market ann") == CommandResult {}
    expect read_file(first_set_aside) == saved.replace("Freja", "Freya")
  })
}

test "whichever flush fails, a clerk is told of a refused correction, and only by one run" {
  with_backup(() => {
    _ = start_daemon()
    flushes = each(0..=16)
    set_disk_fault(:error_after(flushes), optional: true)
    first = run_command("clerk market ann", input: typed_stale_correction)
    set_disk_fault(:ok)
    if flushes == 16 { expect first.stderr == "" }  // So no flush was left out.
    expect first.exit_code == 1
    if first.stdout.starts_with("saved: ") { expect_told_of_correction(first.stdout, true) }
  })
}

test "whatever fails, each entry that a clerk saw saved is shown as confirmed or as set aside" {
  with_daemon(() => {
    write_file("ann/0000000001.waiting", "rubbish")
    first = simulate(() => {
      client = start_command("clerk market ann", piped_input: "void 9\n{typed_cod}".bytes)
      client.close_input()
      _ = client.wait_for_exit(20s)
      client
    })

    _ = first.wait_for_exit(1m)
    second = run_command("clerk market ann")
    output = first.stdout() + second.stdout
    expect output.contains("damaged: an entry can't be read, and is kept in {first_set_aside}\n")
    answers =
      ["confirmed #", "refused: ", "set aside: "].flat_map(word => lines_starting(output, word))
    for line in lines_starting(output, "saved: ") {
      expect answers.any(answer => answer.contains(line.trim_prefix("saved")))
    }

    if first.stdout().contains("refused: ") { expect not second.stdout.contains("waiting: void") }
    expect second.exit_code == if second.stdout.contains("kept in ") { 1 } else { 0 }
    expect run_command("clerk market ann") == CommandResult {}
  })
}
