// A clerk's client: what it reads, how it retries, and what it sets aside.
import io
import net
import sim
import streams
import tasks
import server/scenarios {
  CommandResult, becomes_true, main_host, read_file, run_command, set_disk_fault, start_command,
  wait, write_file,
}
import /src/checked_line
import /src/main
import /src/sale
import ./machine {
  ask, column, enter, lines_starting, number_shown, recorded_ids, request, restart_after_power_loss,
  rows_of, sell, shown_cod, start_daemon, time_of, two_sales_put_right, typed_cod, with_backup,
  with_daemon, with_machine,
}

with scenarios

test "a clerk's identical sales both count, and a mistyped one is pointed out" {
  with_daemon(() => {
    expect run_command("clerk market desk", input: typed_cod)
      == CommandResult { stdout: "saved: {shown_cod}\nconfirmed #1: {shown_cod}\n" }
    result = run_command("clerk market desk", input: "\nMarie, cod\n{typed_cod}")
    expect result.exit_code == 1
    expect result.stdout.lines() == [
      "not saved: expected boat, species, weight, buyer, price",
      "saved: {shown_cod}",
      "confirmed #2: {shown_cod}",
    ]
  })
}

test "a clerk corrects one sale and voids another, and is shown what they were" {
  with_daemon(() => {
    result = enter("ann", two_sales_put_right)
    expect result.exit_code == 0
    expect lines_starting(result.stdout, "saved")[2..]
      == ["saved: correct #1 to {shown_cod}", "saved: void #2"]
    expect lines_starting(result.stdout, "confirmed")[2..] == [
      "confirmed #3: correct #1 to {shown_cod} (was 415.000 kg of cod from Marie to Olsen at 180.00)",
      "confirmed #4: void #2 (was 12.000 kg of ling from Havbris to Berg at 95.00)",
    ]
    expect rows_of("list market") == ["1,{time_of(1)},Marie,cod,41.500,Olsen,180.00"]
  })
}

test "another clerk brings a void sale back, and its refused changes are set aside" {
  with_daemon(() => {
    _ = enter("ann", two_sales_put_right)
    wait(1m)
    result = enter("bo", [
      "void 1",
      "void 4",
      "void 9",
      "correct 4, Havbris, ling, 12, Dahl, 95",
      "void 2",
    ])
    expect result.exit_code == 1
    expect result.stdout.lines().filter(line => not line.starts_with("saved")) == [
      "refused: void #1: #1 was replaced, and the latest is #3. It's kept in bo/0000000001.set-aside",
      "refused: void #4: #4 is already void. It's kept in bo/0000000002.set-aside",
      "refused: void #9: there is no #9. It's kept in bo/0000000003.set-aside",
      "confirmed #5: correct #4 to 12.000 kg of ling from Havbris to Dahl at 95.00 (was void)",
      "refused: void #2: #2 was replaced, and the latest is #5. It's kept in bo/0000000005.set-aside",
    ]
    for place in [1, 2, 3, 5] {
      expect read_file("bo/000000000{place}.set-aside") is not none
    }

    expect rows_of("list market") == [
      "1,{time_of(1)},Marie,cod,41.500,Olsen,180.00",
      "2,{time_of(2)},Havbris,ling,12.000,Dahl,95.00",
    ]
  })
}

test "a malformed change isn't saved, and a boat may be called void" {
  with_daemon(() => {
    _ = sell("a")
    for typed in [
      "void\n",
      "void 0\n",
      "void 1.5\n",
      "void 1, cod, 1, Olsen, 1\n",
      "correct 1, cod, 41.5, Olsen, 180\n",
      "correct 1 Marie, cod, 41.5, Olsen, 180\n",
      "correct 1, Marie, cod, 1e3, Olsen, 180\n",
      "void 1",
    ] {
      result = run_command("clerk market desk", input: typed)
      expect result.exit_code == 1
      expect result.stdout.lines() is [line] and line.starts_with("not saved: ")
    }

    expect enter("desk", ["Void Star, cod, 1, Olsen, 1", `"void 1", cod, 1, Olsen, 1`]).exit_code
      == 0
    expect column(4) == ["Marie", "Void Star", "void 1"]
  })
}

test "a weight or a price with an exponent is refused, typed or sent" {
  with_daemon(() => {
    for (weight, price) in [("1e3", "180"), ("4E1", "180"), ("15e-1", "180"), ("41.5", "1e4")] {
      problem = if price == "180" { sale.Problem.bad_weight } else { :bad_price }
      expect run_command("clerk market desk", input: "Marie, cod, {weight}, Olsen, {price}\n")
        == CommandResult { exit_code: 1, stdout: "not saved: {problem.message}\n" }
      expect ask("sale\ta\tMarie\tcod\t{weight}\tOlsen\t{price}\n") == "refused\t{problem.message}"
    }

    expect recorded_ids() == []
  })
}

test "other spellings of a weight are recorded, typed or sent" {
  with_daemon(() => {
    (weight, recorded) = each(
      ("+5", "5.000"),
      (".5", "0.500"),
      ("5.", "5.000"),
      ("007", "7.000"),
      ("41.5000", "41.500"),
    )
    _ = run_command("clerk market desk", input: typed_cod.replace("41.5", weight))
    _ = ask(request("a").replace("41.5", weight))
    expect column(6).join(" ") == "{recorded} {recorded}"
  })
}

const cut_off_warning = "not saved: the last line has no newline, so it may be cut off"

test "a clerk's last line that's cut off isn't a sale at a lower price" {
  with_daemon(() => {
    result = run_command("clerk market desk", input: typed_cod + "Marie, cod, 41.5, Olsen, 18")
    expect result.exit_code == 1
    expect result.stdout.lines().sorted()
      == ["confirmed #1: {shown_cod}", cut_off_warning, "saved: {shown_cod}"]
    expect run_command("clerk market desk") == CommandResult {} and recorded_ids().size == 1
  })
}

test "a blank last line needs no newline" {
  with_daemon(() => {
    expect run_command("clerk market desk", input: typed_cod + "  ")
      == CommandResult { stdout: "saved: {shown_cod}\nconfirmed #1: {shown_cod}\n" }
  })
}

test "wherever a clerk's feed dies, just its whole lines become sales" {
  with_daemon(() => {
    byte_order_mark = "\u{feff}"
    first = "{byte_order_mark}Å,b,1,c,25\r\n"
    feed = "{first} \nD,e,1,f,\"30\"\n"
    size = each(0..=feed.size)
    result = run_command("clerk market desk", input: feed.bytes[..size])
    expect run_command("clerk market desk") == CommandResult {}

    count = [first.size, feed.size].count(end => end <= size)
    prices: List<Text> = ["25.00", "30.00"]
    expect column(8) == prices[..count]
    is_cut_off = not [0, byte_order_mark.size, feed.size].has(size)
      and not (first.size <= size <= first.size + 2)
    expect lines_starting(result.stdout, "not saved").join("\n")
      == if is_cut_off { cut_off_warning } else { "" }
    expect result.exit_code == if is_cut_off { 1 } else { 0 }
  })
}

test "a clerk goes on entering sales while the daemon is away" {
  with_machine(() => {
    client = start_command("clerk market desk", piped_input: (typed_cod + typed_cod).bytes)
    wait(1m)
    expect lines_starting(client.stdout(), "saved").size == 2
    expect lines_starting(client.stdout(), "not confirmed yet").size == 1
    expect not client.stdout().contains("confirmed #")
    expect run_command("clerk market desk").exit_code == 3

    main_host().start_service("serve market")
    client.close_input()
    expect client.wait_for_exit(1s) == 0
    expect lines_starting(client.stdout(), "confirmed")
      == ["confirmed #1: {shown_cod}", "confirmed #2: {shown_cod}"]
  })
}

test "a clerk says why it can't reach the daemon" {
  with_machine(() => {
    client = start_command("clerk wrong-folder desk", piped_input: typed_cod.bytes)
    wait(1s)
    expect client.stdout().lines()[1].contains("wrong-folder/socket")
  })
}

test "a clerk keeps trying while the ledger can't be written" {
  with_daemon(() => {
    main_host().edit_disk(disk => { disk.denied = ["market/ledger"] })
    client = start_command("clerk market desk", piped_input: typed_cod.bytes)
    wait(5s)
    expect client.stdout().contains("not confirmed yet: the ledger can't be written")

    // It tries once a second.
    expect 5 <= scenarios.server_log(0).count(line => line.contains("confirmed nothing")) <= 6
    main_host().edit_disk(disk => { disk.denied = [] })
    wait(2s)
    expect lines_starting(client.stdout(), "confirmed") == ["confirmed #1: {shown_cod}"]
  })
}

test "a clerk whose answer is overdue sends again, and the sale is recorded once" {
  with_daemon(() => {
    set_disk_fault(:stalled("market/ledger"))
    client = start_command("clerk market desk", piped_input: typed_cod.bytes)
    wait(25s)
    expect lines_starting(client.stdout(), "not confirmed yet").size == 1
    set_disk_fault(:ok)
    client.close_input()
    expect client.wait_for_exit(1m) == 0 and recorded_ids().size == 1
    expect lines_starting(client.stdout(), "confirmed").map(line => number_shown(line)) == [1]
  })
}

// Stands in for a daemon that sends these bytes to one client and hangs up, and returns the
// request.
fn answer_once_with(reply: Str) -> Text {
  main_host().run_function(() => {
    io.make_folders("market")
    server = net.listen_at("market/socket")
    :ok(connection) = server.next_client() else panic("the clerk connects")
    var lines = streams.LineReader.new(1024)
    expect connection.next_line(edit lines)
    connection.add(reply)
    lines.line().utf8_lossy()
  })
}

test "a reply that's cut off or garbled confirms nothing, and the same entry is sent again" {
  with_machine(() => {
    client = start_command("clerk market desk", piped_input: typed_cod.bytes)
    client.close_input()
    sent = answer_once_with(
      each("", "confirmed\t12", "confirmed\n", "confirmed\t\n", "sold\t1\n", "confirmed\t1\tvoid\n")
    )
    expect answer_once_with("confirmed\t123\n") == sent
    expect client.wait_for_exit(1s) == 0
    expect lines_starting(client.stdout(), "confirmed") == ["confirmed #123: {shown_cod}"]
  })
}

test "a clerk that was killed before the answer came learns that the sale was recorded" {
  with_daemon(() => {
    set_disk_fault(:slow(2s))
    client = start_command("clerk market desk", piped_input: typed_cod.bytes)
    expect becomes_true(30s, () => recorded_ids().size == 1)  // It's written, and being flushed.
    client.signal(:kill)
    set_disk_fault(:ok)
    expect run_command("clerk market desk").stdout
      == "waiting: {shown_cod}\nconfirmed #1 (from an earlier try): {shown_cod}\n"
    expect run_command("clerk market desk") == CommandResult {} and recorded_ids().size == 1
  })
}

test "a change waits on the desk, and a clerk that was killed learns what it replaced" {
  with_daemon(() => {
    _ = sell("a")
    set_disk_fault(:slow(2s))
    client = start_command("clerk market desk", piped_input: "void 1\n".bytes)
    expect becomes_true(30s, () => recorded_ids().size == 2)  // It's written, and being flushed.
    client.signal(:kill)
    set_disk_fault(:ok)
    expect run_command("clerk market desk") == CommandResult {
      stdout: "waiting: void #1\nconfirmed #2 (from an earlier try): void #1 (was {shown_cod})\n",
    }
  })
}

test "a clerk's new sales are saved beside the waiting ones, and recorded after them" {
  with_machine(() => {
    for boats in [["Ada", "Bo"], ["Cy", "Di"]] {
      typed = boats.map(boat => "{boat}, cod, 1, Olsen, 2\n").join("")
      client = start_command("clerk market desk", piped_input: typed.bytes)
      wait(1s)
      expect lines_starting(client.stdout(), "saved").size == 2
      client.signal(:kill)
    }

    main_host().start_service("serve market")
    expect run_command("clerk market desk").exit_code == 0
    expect column(4) == ["Ada", "Bo", "Cy", "Di"]
  })
}

test "a saved entry is sent after a restart, even beside a file with a huge number for a name" {
  scenarios.run(main.main, autostart: false, files: [("desk/4294967295.txt", "a note")], () => {
    client = start_command("clerk market desk", piped_input: typed_cod.bytes)
    wait(1s)
    expect client.stdout().starts_with("saved: {shown_cod}\n")
    client.signal(:kill)

    main_host().start_service("serve market")
    expect run_command("clerk market desk")
      == CommandResult { stdout: "waiting: {shown_cod}\nconfirmed #1: {shown_cod}\n" }
  })
}

test "an entry that can't be saved isn't sent" {
  with_daemon(() => {
    expect run_command("clerk market desk") == CommandResult {}
    set_disk_fault(:full)
    result = run_command("clerk market desk", input: typed_cod)
    expect result.exit_code == 1 and result.stdout == "" and result.stderr.contains("couldn't save")
  })
}

test "whatever fails, each entry that a clerk saw saved is recorded once" {
  with_daemon(() => {
    boats = ["Ada", "Bo"]
    clients = simulate(() => tasks.map(boats, boat => {
      client = start_command(
        "clerk market {boat}",
        piped_input: "{boat}, cod, 1, Olsen, 2\n".repeat(2).bytes,
      )
      client.close_input()
      _ = client.wait_for_exit(20s)
      client
    }))

    for client in clients { _ = client.wait_for_exit(1m) }
    later = boats.map(boat => run_command("clerk market {boat}"))
    restart_after_power_loss()
    for at, boat in boats {
      expect later[at].exit_code == 0
      output = clients[at].stdout() + later[at].stdout
      saved = lines_starting(output, "saved").size

      // A crash may come between saving an entry and saying so.
      recorded = column(4).count(name => name == boat)
      expect saved <= recorded <= min(saved + 1, 2)
      shown = Set.of(lines_starting(output, "confirmed").map(line => number_shown(line)))
      expect shown.size == recorded and shown.all(number => column(4)[number - 1] == boat)
    }
  })
}

test "a clerk exits with 1 for a damaged entry alone, or a refused one alone" {
  with_daemon(() => {
    _ = sell("a")
    write_file(
      "desk/0000000001.waiting",
      each(Text("rubbish"), checked_line.write("a\tFreja\teel\t1\tBerg\t2")),
    )
    expect run_command("clerk market desk").exit_code == 1
    expect run_command("clerk market desk") == CommandResult {}
  })
}

test "a damaged or refused entry is set aside, and doesn't hold up the rest" {
  with_daemon(() => {
    _ = sell("a")
    write_file("desk/0000000001.waiting", "rubbish")
    write_file("desk/0000000002.waiting", checked_line.write("a\tFreja\teel\t1\tBerg\t2"))
    result = run_command("clerk market desk", input: typed_cod)
    expect result.exit_code == 1
    for word in ["damaged", "refused", "confirmed #2"] {
      expect lines_starting(result.stdout, word).size == 1
    }

    expect read_file("desk/0000000001.set-aside") == "rubbish"
    expect read_file("desk/0000000002.set-aside") is not none
  })
}

test "an entry that's set aside doesn't replace an earlier one" {
  with_machine(() => {
    write_file("desk/0000000001.set-aside", "first")
    write_file("desk/0000000001.waiting", "second")
    result = run_command("clerk market desk")
    expect result.exit_code == 1 and run_command("clerk market desk") == CommandResult {}

    named = result.stdout.trim().cut_text("is kept in ").1 else panic("the clerk is told where")
    expect read_file("desk/0000000001.set-aside") == "first" and read_file(named) == "second"
  })
}

test "an entry that's set aside under a second name is told of again while it has a flag" {
  with_backup(() => {
    client = start_command("clerk market ann", piped_input: "void 9\n".bytes)
    wait(1s)
    client.signal(:kill)
    write_file("ann/0000000001.set-aside", "first")
    _ = start_daemon()
    whereabouts = "It's kept in ann/0000000001.2.set-aside"
    expect run_command("clerk market ann") == CommandResult {
      exit_code: 1,
      stdout: "waiting: void #9\nrefused: void #9: there is no #9. {whereabouts}\n",
    }

    write_file("ann/0000000001.2.set-aside.untold", "")
    result = enter("ann", ["Freja, cod, 10, Dahl, 20"])
    expect result.exit_code == 1
      and result.stdout.lines() == [
        "set aside: void #9: the daemon refused it. {whereabouts}",
        "saved: 10.000 kg of cod from Freja to Dahl at 20.00",
        "confirmed #4: 10.000 kg of cod from Freja to Dahl at 20.00",
      ]
    expect run_command("clerk market ann") == CommandResult {}
    expect read_file("ann/0000000001.set-aside") == "first"
  })
}

const typed_stale_correction = "correct 1, Marie, cod, 4.15, Olsen, 180\n"
const first_set_aside = "ann/0000000001.set-aside"

fn tells_of_correction(output: Str) -> Bool {
  output.lines().any(line => {
    (line.starts_with("refused: ") or line.starts_with("set aside: "))
      and line.contains(": correct #1 to 4.150 kg of cod")
      and line.ends_with("kept in {first_set_aside}")
  })
}

// Ann's client has ended, after printing this. The daemon is running.
fn expect_told_of_correction(first_output: Str, has_ended_itself: Bool) {
  second = run_command("clerk market ann")
  if not tells_of_correction(first_output) {
    expect tells_of_correction(second.stdout) and second.exit_code == 1
  } else if has_ended_itself {
    expect second == CommandResult {}
  } else {
    expect not second.stdout.contains("waiting: ")
  }

  expect read_file(first_set_aside) is some(aside) and aside.contains("\t4.150\t")
  expect run_command("clerk market ann") == CommandResult {} and recorded_ids().size == 3
}

test "wherever a client is killed, its clerk is told of a refused correction" {
  with_backup(() => {
    client = start_command("clerk market ann", piped_input: typed_stale_correction.bytes)
    wait(1s)
    client.signal(:kill)
    _ = start_daemon()

    operation = each(1..=80)
    next = start_command("clerk market ann")
    next.close_input()
    (_, killed) = sim.pause_at_file_operation(
      operation,
      1m,
      () => next.wait_for_exit(1m),
      _ => next.signal(:kill),
    )
    if operation == 80 { expect killed is none }  // So no operation was left out.
    expect_told_of_correction(next.stdout(), killed is none)
  })
}

test "a refusal that can't be printed is told by the next run" {
  with_backup(() => {
    client = start_command("clerk market ann", piped_input: typed_stale_correction.bytes)
    wait(1s)
    client.close_output()
    _ = start_daemon()
    expect client.wait_for_exit(1m) == 1
    expect_told_of_correction(client.stdout(), true)
  })
}

test "damage on the desk that can't be printed is told by the next run" {
  with_machine(() => {
    client = start_command("clerk market ann", piped_input: "Freja, cod, 10, Dahl, 20\n".bytes)
    wait(1s)
    client.signal(:kill)
    saved = read_file("ann/0000000001.waiting") else panic("it's saved")
    write_file("ann/0000000001.waiting", saved.replace("Freja", "Freya"))

    unheard = start_command("clerk market ann")
    unheard.close_output()
    expect unheard.wait_for_exit(1m) == 1
    expect run_command("clerk market ann") == CommandResult {
      exit_code: 1,
      stdout: "damaged: an entry can't be read, and is kept in {first_set_aside}\n",
    }

    expect run_command("clerk market ann") == CommandResult {}
    expect read_file(first_set_aside) == saved.replace("Freja", "Freya")
  })
}

test "whichever flush fails, a clerk is told of a refused correction, and only by one run" {
  with_backup(() => {
    _ = start_daemon()
    flushes = each(0..=16)
    set_disk_fault(:error_after(flushes), optional: true)
    first = run_command("clerk market ann", input: typed_stale_correction)
    set_disk_fault(:ok)
    if flushes == 16 { expect first.stderr == "" }  // So no flush was left out.
    expect first.exit_code == 1
    if first.stdout.starts_with("saved: ") { expect_told_of_correction(first.stdout, true) }
  })
}

test "whatever fails, each entry that a clerk saw saved is shown as confirmed or as set aside" {
  with_daemon(() => {
    write_file("ann/0000000001.waiting", "rubbish")
    first = simulate(() => {
      client = start_command("clerk market ann", piped_input: "void 9\n{typed_cod}".bytes)
      client.close_input()
      _ = client.wait_for_exit(20s)
      client
    })

    _ = first.wait_for_exit(1m)
    second = run_command("clerk market ann")
    output = first.stdout() + second.stdout
    expect output.contains("damaged: an entry can't be read, and is kept in {first_set_aside}\n")
    answers =
      ["confirmed #", "refused: ", "set aside: "].flat_map(word => lines_starting(output, word))
    for line in lines_starting(output, "saved: ") {
      expect answers.any(answer => answer.contains(line.trim_prefix("saved")))
    }

    if first.stdout().contains("refused: ") { expect not second.stdout.contains("waiting: void") }
    expect second.exit_code == if second.stdout.contains("kept in ") { 1 } else { 0 }
    expect run_command("clerk market ann") == CommandResult {}
  })
}
