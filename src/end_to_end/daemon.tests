// What the daemon answers, and how it treats its clients and its socket.
import io
import net
import sim
import streams
import tasks
import server/scenarios {
  becomes_true, main_host, run_command, set_disk_fault, start_command, wait, write_file,
}
import /src/main
import ./machine {
  ask, column, correct_k, ledger_text, lines_starting, number_shown, recorded_ids, request,
  restart_after_power_loss, rows_of, sale_a, sale_c, sell, shown_cod, start_daemon, stop, time_of,
  typed_cod, void_v, with_backup, with_daemon, with_machine,
}

with scenarios

fn number_in(reply: Str) -> Int? {
  ["confirmed" | "already", number] = reply.split('\t').list() else return none
  number.to_int()
}

fn number_of(id: Str) -> Int {
  (recorded_ids().find(id) else panic("{id} is in the ledger")) + 1
}

test "a retry is recorded once, and two sales with the same details both count" {
  with_daemon(() => {
    expect sell("a") == "confirmed\t1" and sell("b") == "confirmed\t2"
    restart_after_power_loss()
    expect sell("a") == "already\t1" and recorded_ids() == ["a", "b"]
  })
}

test "clerks who send at once share a flush, even a sale and its own retry" {
  with_daemon(() => {
    set_disk_fault(:slow(100ms))
    ids = ["a", "b", "c", "d", "e", "e"]
    replies = tasks.map(ids, id => sell(id))
    expect recorded_ids().sorted() == ["a", "b", "c", "d", "e"]
    expect replies.count(reply => reply.starts_with("already")) == 1
    for at, reply in replies { expect number_in(reply) == number_of(ids[at]) }
    expect column(1).last() is "1" | "2"
  })
}

test "each client in a batch gets its own verdict, even if another has hung up" {
  with_daemon(() => {
    expect sell("a") == "confirmed\t1"
    requests = [
      request("gone"),
      request("b"),
      request("a").replace("cod", "eel"),
      request("a"),
      request("c"),
    ]
    sim.set_max_delay(0ms)  // A task that's resumed late would miss the batch.
    replies = simulate(only: [], () => tasks.map_index(requests.size, at => {
      ask(requests[at], if at == 0 { 0 } else { 1 })
    }))

    expect column(1) == ["1", "2", "2", "2"]
    expect replies[1..] == [
      "confirmed\t{number_of("b")}",
      "refused\tthat id belongs to a sale with other details",
      "already\t1",
      "confirmed\t{number_of("c")}",
    ]
  })
}

test "a failing disk confirms nothing, and the daemon carries on once it works" {
  with_daemon(() => {
    expect sell("a") == "confirmed\t1"
    set_disk_fault(each(:full, :error, :error_after(1)))
    for _ in 0..2 { expect sell("b") == "failed\tthe ledger can't be written" }
    set_disk_fault(:ok)
    expect number_in(sell("b")) == 2
    restart_after_power_loss()
    expect recorded_ids() == ["a", "b"]
  })
}

test "whatever fails, a confirmed sale keeps its number, and each sale is recorded once" {
  with_daemon(() => {
    ids: List<Text> = ["a", "b", "c"]
    replies = simulate(() => tasks.map(ids[..2], id => sell(id)) + [sell("c")])
    wait(10s)
    retries = ids.map(id => sell(id))
    restart_after_power_loss()
    expect recorded_ids().sorted() == ids
    for at, id in ids {
      expect number_in(retries[at]) == number_of(id)
      if number_in(replies[at]) is some(number) { expect retries[at] == "already\t{number}" }
    }
  })
}

// Sends requests on connections of their own, so that they come in one batch, in this order.
fn ask_together(requests: [Str]) -> List<Text> {
  main_host().run_function(() => {
    connections = requests.map(_ => net.connect_at("market/socket"))
    _ = tasks.sleep(100ms)  // The daemon is now waiting for each of them.
    for at, line in requests { connections[at].add(line) }
    connections.map(connection => {
      var reader = streams.LineReader.new(1024)
      expect connection.next_line(edit reader)
      reader.line().utf8_lossy()
    })
  })
}

test "a retry gets its first reply again, even once its entry was replaced" {
  with_machine(() => {
    first = start_daemon()
    exchanges = [
      (sale_a, "1"),
      (correct_k, "2\tMarie\tcod\t415.000\tOlsen\t180.00"),
      ("void\tw\t2\n", "3\tMarie\tcod\t41.500\tOlsen\t180.00"),
    ]
    for (sent, receipt) in exchanges { expect ask(sent) == "confirmed\t{receipt}" }
    first.signal(:kill)

    _ = start_daemon()
    for (sent, receipt) in exchanges { expect ask(sent) == "already\t{receipt}" }
    expect rows_of("list market") == []
    for sent in [
      "correct\tk\t3\tMarie\tcod\t41.5\tOlsen\t180\n",
      "correct\ta\t3\tMarie\tcod\t415\tOlsen\t180\n",
      "sale\tk\tMarie\tcod\t41.5\tOlsen\t180\n",
    ] {
      expect ask(sent) == "refused\tthat id belongs to a sale with other details"
    }

    expect ask("sale\tb\tMarie\tcod\t415\tOlsen\t180\n") == "confirmed\t4"
    expect ask("correct\tx\t3\tMarie\tcod\t4\tOlsen\t180\n") == "confirmed\t5\tvoid"
  })
}

test "a refused change is judged anew, and a correction needn't alter anything" {
  with_backup(() => {
    _ = start_daemon()
    expect ask("void\tv\t4\n") == "refused\tthere is no #4" and ask(sale_c) == "confirmed\t4"
    expect ask("void\tv\t004\n") == "confirmed\t5\tFreja\tcod\t10.000\tDahl\t20.00"
    expect ask("correct\tn\t2\tHavbris\tling\t12\tBerg\t95\n")
      == "confirmed\t6\tHavbris\tling\t12.000\tBerg\t95.00"
    expect rows_of("totals market buyers")
      == ["Berg,1,12.000,1140.00", "Olsen,1,41.500,7470.00", ",2,53.500,8610.00"]
  })
}

test "of two rival changes in one batch, the first is recorded" {
  with_daemon(() => {
    expect ask(sale_a) == "confirmed\t1"
    expect ask_together([void_v, correct_k, "sale\tb\tBo\teel\t1\tBerg\t2\n"]) == [
      "confirmed\t2\tMarie\tcod\t415.000\tOlsen\t180.00",
      "refused\t#1 was replaced, and the latest is #2",
      "confirmed\t3",
    ]
    expect column(1) == ["1", "2", "2"]
  })
}

test "a change whose flush failed has replaced nothing, and has refused no rival" {
  with_daemon(() => {
    expect ask(sale_a) == "confirmed\t1"
    main_host().edit_disk(disk => { disk.failing_syncs = 1 })
    failed = "failed\tthe ledger can't be written"
    expect ask_together([void_v, correct_k]) == [failed, failed]
    expect ask(correct_k) == "confirmed\t2\tMarie\tcod\t415.000\tOlsen\t180.00"
    expect ask(void_v) == "refused\t#1 was replaced, and the latest is #2"
    expect rows_of("list market") == ["1,{time_of(1)},Marie,cod,41.500,Olsen,180.00"]
  })
}

test "whatever fails, just one of two rival changes is recorded, and it's the one confirmed" {
  with_daemon(() => {
    expect ask(sale_a) == "confirmed\t1"
    rivals = [void_v, correct_k]
    replies = simulate(() => tasks.map(rivals, rival => ask(rival)))
    wait(10s)
    retries = rivals.map(rival => ask(rival))
    restart_after_power_loss()

    winner = if recorded_ids() == ["a", "v"] { 0 } else { 1 }
    expect recorded_ids() == ["a", ["v", "k"][winner]]
    expect retries[winner].ends_with("\t2\tMarie\tcod\t415.000\tOlsen\t180.00")
    expect retries[1 - winner] == "refused\t#1 was replaced, and the latest is #2"
    expect not replies[winner].starts_with("refused")
    expect not replies[1 - winner].starts_with("confirmed")
    if replies[winner].starts_with("confirmed") { expect retries[winner].starts_with("already") }
  })
}

test "a bad request is refused, and the connection goes on" {
  with_daemon(() => {
    lines = request("a")
      + request("a").replace("cod", "eel")
      + "hello\n{"x".repeat(5000)}\n"
      + request("b")
    expect ask(lines, 5).lines() == [
      "confirmed\t1",
      "refused\tthat id belongs to a sale with other details",
      "refused\texpected boat, species, weight, buyer, price",
      "refused\tthe line is too long",
      "confirmed\t2",
    ]
  })
}

test "a request that's cut off isn't a sale at a lower price" {
  with_daemon(() => {
    _ = ask(request("a").trim_suffix("0\n"), 0)
    wait(1s)
    expect recorded_ids() == []
  })
}

test "wherever a request is cut off, it isn't a sale" {
  with_daemon(() => {
    line = request("a").replace("\n", "\r\n")
    for size in 0..line.size { _ = ask(line[..size], 0) }
    wait(1s)
    expect recorded_ids() == [] and ask(line) == "confirmed\t1"
  })
}

test "the longest entry is accepted" {
  with_daemon(() => {
    name = "n".repeat(200)
    fields = ["i".repeat(64), name, name, "9223372036854775.807", name, "92233720368547758.07"]
    expect ask("sale\t{fields.join("\t")}\n") == "confirmed\t1"
  })
}

// Sends these bytes over and over without reading, and returns how long the daemon put up with it.
fn time_until_cut_off(flood: Str) -> Duration {
  main_host().run_function(() => {
    (connection, began) = (net.connect_at("market/socket"), Clock.monotonic())
    _ = tasks.limit_waits(10m, () => {
      if flood.is_empty() {
        _ = connection.next() catch _ { none }
      }

      while not flood.is_empty() {
        connection.add(flood) catch _ { break }
      }
    })

    Clock.monotonic() - began
  })
}

test "a client that stops reading, or says nothing, is cut off and holds up no other" {
  with_daemon(() => {
    (flood, limit) = each(("nonsense\n".repeat(1000), 5s), (Text(""), 60s))
    (lasted, _) = tasks.all(
      () => time_until_cut_off(flood),
      () => {
        wait(1s)
        began = Clock.monotonic()
        expect sell("a") == "confirmed\t1" and Clock.monotonic() - began < 100ms
      },
    )
    expect limit <= lasted <= limit + 2s
  })
}

test "SIGTERM lets a batch finish" {
  with_machine(() => {
    process = start_command("serve market")
    wait(1s)
    set_disk_fault(:slow(200ms))
    (reply, _) = tasks.all(
      () => sell("a"),
      () => {
        wait(100ms)
        process.signal(:term)
      },
    )
    expect reply == "confirmed\t1" and process.wait_for_exit(1s) == 0
  })
}

test "a second daemon leaves the first one alone" {
  with_daemon(() => {
    second = run_command("serve market")
    expect second.exit_code == 3 and second.stderr.contains("another daemon holds the lock")
    expect sell("a") == "confirmed\t1"
  })
}

test "the daemon stops if its ledger is taken away" {
  with_daemon(() => {
    scenarios.remove_file("market/ledger")
    expect number_in(sell("a")) is none
    wait(10s)
    expect main_host().take_service_exit_codes() == [4]
  })
}

type Meddling = removed | moved | replaced | cut

fn meddle(meddling: Meddling, backup: Str) {
  if meddling is :removed { scenarios.remove_file("market/ledger") }
  if meddling is :moved | :replaced {
    main_host().run_function(() => io.rename("market/ledger", "market/old", durable: false))
  }

  if meddling is :replaced | :cut { write_file("market/ledger", backup) }
}

test "nothing is confirmed into a ledger that's meddled with during either flush of a batch" {
  with_daemon(() => {
    expect sell("a") == "confirmed\t1"
    backup = ledger_text()
    (meddling, delay) = (each(Meddling.all), each(100ms, 300ms))
    set_disk_fault(:slow(200ms))
    (reply, _) = tasks.all(
      () => sell("b"),
      () => {
        wait(delay)
        expect recorded_ids() == ["a", "b"]
        meddle(meddling, backup)
      },
    )

    stopping = "failed\tthe daemon is stopping"
    if meddling is :removed {
      // The flush itself fails then, so the daemon only stops at the next batch.
      expect reply == "failed\tthe ledger can't be written" and sell("b") == stopping
    } else {
      expect reply == stopping
    }

    wait(500ms)  // The machine starts the daemon again after a second.
    expect main_host().take_service_exit_codes() == [4]
  })
}

test "the daemon exits if it can't listen" {
  scenarios.run(main.main, autostart: false, files: [("market/socket", "not a socket")], () => {
    result = run_command("serve market")
    expect result.exit_code == 1 and result.stderr.contains("can't listen on the socket")
  })
}

type SocketLoss = deleted | moved | replaced_by_dead_one

fn lose_socket(loss: SocketLoss) {
  main_host().run_function(() => match loss {
    :deleted => io.remove("market/socket", durable: false)
    :moved => io.rename("market/socket", "market/moved", durable: false)
    :replaced_by_dead_one => {
      _ = net.listen_at("market/dead")
      io.rename("market/dead", "market/socket", durable: false)
    }
  })
}

test "the daemon listens again when its socket is deleted" {
  with_machine(() => {
    process = start_daemon()
    expect sell("a") == "confirmed\t1"
    lose_socket(:deleted)

    client = start_command("clerk market desk", piped_input: typed_cod.bytes)
    expect becomes_true(6s, () => client.stdout().contains("confirmed #2: {shown_cod}"))
    expect process.stderr().contains("listening again")
    expect run_command("serve market").exit_code == 3
    stop(process)
  })
}

test "however often and whenever its socket is lost, the daemon is back within 5 s" {
  with_machine(() => {
    process = start_daemon()
    loss = each(SocketLoss.all)
    for at, delay in [0ms, 700ms, 1m] {
      wait(delay)
      lose_socket(loss)
      expect becomes_true(5s, () => sell("{at}") == "confirmed\t{at + 1}")
      expect process.stderr().count("listening again") == at + 1
    }

    lose_socket(loss)
    wait(each(0ms, 1s))
    stop(process)
  })
}

test "sales that are being flushed when the socket is lost are confirmed, and recorded once" {
  with_machine(() => {
    process = start_daemon()
    set_disk_fault(:slow(2s))
    clients =
      ["ann", "bo"].map(name => start_command("clerk market {name}", piped_input: typed_cod.bytes))
    expect becomes_true(1m, () => recorded_ids().size > 0)
    lose_socket(:deleted)
    expect becomes_true(5s, () => process.stderr().contains("listening again"))

    for client in clients { client.close_input() }
    for client in clients { expect client.wait_for_exit(1m) == 0 }
    shown = clients.flat_map(client => lines_starting(client.stdout(), "confirmed"))
    expect shown.map(line => number_shown(line)).sorted() == [1, 2] and recorded_ids().size == 2
  })
}

test "a daemon that can't listen again says why, and exits with 1" {
  with_machine(() => {
    process = start_daemon()
    lose_socket(:deleted)
    write_file(each("market/socket", "market/socket/note"), "a note")
    expect process.wait_for_exit(5s) == 1
    expect process.stderr().contains("can't listen on the socket")
  })
}
