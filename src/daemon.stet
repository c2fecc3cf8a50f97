// The daemon. Each client has a task, which hands its entries to the one task that owns the ledger.
// That task never touches a socket, so a client that stops reading can't hold it up.
import io
import net
import tasks
import server/listener
import server/mailbox
import ./book { Verdict }
import ./ledger { Ledger }
import ./protocol { Reply }
import ./sale { Entry }

// How long the first entry of a batch waits for others. It's far too short for a clerk to notice.
const gather_time = 2ms

const options = listener.Options {
  files_per_connection: 0,
  write_timeout: 5s,  // A client that's cut off loses nothing, since it sends its entry again.
}

pub data CannotListen {}

shared port Waiting = mailbox.Mailbox<Entry, Reply>

// Runs until SIGTERM, or until the ledger can't be trusted any more.
pub fn serve(market: Path) {
  var ledger = Ledger.open(market)
  with Waiting = mailbox.new() {
    (_, has_listened) = tasks.all(() => write_batches(edit ledger), () => listen(market))
    if not has_listened { fail CannotListen {} }
  }
}

fn write_batches(edit ledger: Ledger) {
  while mailbox.receive(Waiting) is some(first) {
    _ = tasks.sleep(gather_time)
    var calls: List<(mailbox.Ticket, Entry)> = [first]
    while Waiting.try_receive() is some(call) { calls.push(call) }

    replies = settle(edit ledger, calls.map(call => call.1))
    for at, reply in replies { Waiting.reply(calls[at].0, reply) }
  }
}

// Records a batch, and returns the reply to each entry. The daemon outlasts a full or failing disk.
fn settle(edit ledger: Ledger, batch: [Entry]) -> List<Reply> {
  claim if succeeds { result.size == batch.size }

  // A failed flush confirms nothing.
  claim if succeeds and (io.File.sync failed _ or io.File.write_at failed _) {
    every reply in result { reply is :failed(_) }
  }

  verdicts = ledger.record(batch) catch io.Error(e) {
    Log.line("confirmed nothing of a batch of {batch.size}: {e}")
    return List.filled(batch.size, Reply.failed("the ledger can't be written"))
  }

  verdicts.map(reply_for)
}

fn reply_for(verdict: Verdict) -> Reply {
  match verdict {
    :recorded(number) => :confirmed(number)
    :repeated(number) => :already(number)
    :conflict => :refused("that id belongs to a sale with other details")
  }
}

fn listen(market: Path) -> Bool {
  socket = protocol.socket_in(market)
  has_listened = listener.serve(
    net.socket_at(socket),
    0,
    options,
    _ => Log.line("ready"),
    connection => answer_client(edit connection),
    (_, _) => {},  // A client needs no goodbye. Whatever it wasn't answered, it sends again.
  )

  Waiting.close()  // This ends `write_batches`, once it has finished the batch in hand.
  has_listened
}

fn answer_client(edit connection: listener.Connection) fails listener.EndReason {
  loop {
    connection.mark_idle()
    line = connection.read_line(protocol.max_line_bytes) catch :too_long {
      connection.skip_line()
      connection.send(Reply.refused("the line is too long").line())
      continue
    }

    connection.send(answer(line).line())
    connection.flush()
  }
}

fn answer(line: [u8]) -> Reply {
  entry = protocol.read_request(line) catch problem { return :refused(problem.message) }
  mailbox.call(Waiting, entry) catch _ { :failed("the daemon is stopping") }
}
