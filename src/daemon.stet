// The daemon. Each client has a task, which hands its entries to the one task that owns the ledger.
// That task never touches a socket, so a client that stops reading can't hold it up.
import file_details
import io
import net
import tasks
import unix
import server/listener
import server/mailbox
import ./book { Book, Verdict }
import ./ledger { Ledger }
import ./protocol { Reply }
import ./sale { Entry }

// How long the first entry of a batch waits for others. It's far too short for a clerk to notice.
const gather_time = 2ms

const socket_check_interval = 1s
const socket_lost = tasks.Notify.new()

const options = listener.Options {
  files_per_connection: 0,
  write_timeout: 5s,  // A client that's cut off loses nothing, since it sends its entry again.
  evict_when_full: :any_idle,  // Connections that were left open make room for a clerk.
}

pub data CannotListen {}

type Call = (mailbox.Ticket, Entry)

shared port Waiting = mailbox.Mailbox<Entry, Reply>

// Runs until SIGTERM, or until it can't listen or can't trust the ledger any more.
pub fn serve(market: Path) {
  claim never uses files except [files.read, Ledger.open, Ledger.record]

  var ledger = Ledger.open(market)
  with Waiting = mailbox.new() {
    (_, has_listened) = tasks.all(() => write_batches(edit ledger), () => listen(market))
    if not has_listened { fail CannotListen {} }
  }
}

fn write_batches(edit ledger: Ledger) {
  // Each entry stays with the ticket that it came with, and only `answer_batch` replies.
  claim before answer_batch(_, calls) {
    every call in calls { was_received(call) }
  }

  claim never uses Waiting.reply except [answer_batch]

  while mailbox.receive(Waiting) is some(first) {
    _ = tasks.sleep(gather_time)
    var calls: List<Call> = [first]
    while Waiting.try_receive() is some(call) { calls.push(call) }
    answer_batch(edit ledger, calls)
  }
}

spec fn was_received(call: Call) -> Bool {
  (any mailbox.receive<Entry, Reply>(_) returned some(got) { got == call })
    or (any Waiting.try_receive() returned some(got) { got == call })
}

fn answer_batch(edit ledger: Ledger, calls: [Call]) {
  // The replies go out in the order of the calls, each to its own caller, once the batch is
  // settled.
  claim before Waiting.reply(ticket, reply) {
    at = Waiting.reply.calls.size
    at < calls.size and ticket == calls[at].0 and any settle(_, batch) returned replies {
      at < batch.size and at < replies.size and batch[at] == calls[at].1 and reply == replies[at]
    }
  }

  claim if succeeds { Waiting.reply.calls.size == calls.size }

  replies = settle(edit ledger, calls.map(call => call.1))
  for at, reply in replies { Waiting.reply(calls[at].0, reply) }
}

// Records a batch, and returns the reply to each entry. The daemon outlasts a full or failing disk.
fn settle(edit ledger: Ledger, batch: [Entry]) -> List<Reply> {
  claim if succeeds { result.size == batch.size }

  // A failed flush confirms nothing.
  claim if succeeds and (io.File.sync failed _ or io.File.write_at failed _) {
    every reply in result { reply is :failed(_) }
  }

  // Each reply is the verdict on the entry in the same place, or else the whole batch failed.
  claim if succeeds {
    (any Ledger.record(_, recorded) returned verdicts {
      recorded == batch
        and verdicts.size == result.size
        and every at, reply in result { tells(reply, verdicts[at]) }
    }) or (Ledger.record failed _ and every reply in result { reply is :failed(_) })
  }

  // Nobody is given a number unless the ledger has their very entry under it, and a change is
  // told what it really replaced.
  claim if succeeds {
    every at, reply in result {
      if reply is :confirmed(number, was) | :already(number, was) {
        ledger.holds(number, batch[at]) and was == ledger.book().replaced_by(number)
      }
    }
  }

  verdicts = ledger.record(batch) catch io.Error(e) {
    Log.line("confirmed nothing of a batch of {batch.size}: {e}")
    return List.filled(batch.size, Reply.failed("the ledger can't be written"))
  }

  verdicts.map(verdict => reply_for(verdict, ledger.book()))
}

spec fn tells(reply: Reply, verdict: Verdict) -> Bool {
  match reply {
    :confirmed(number, _) => verdict == :recorded(number)
    :already(number, _) => verdict == :repeated(number)
    :refused(_) => verdict is :conflict | :refused(_)
    :failed(_) => false
  }
}

fn reply_for(verdict: Verdict, book: Book) -> Reply {
  claim tells(result, verdict)

  match verdict {
    :recorded(number) => :confirmed(number, book.replaced_by(number))
    :repeated(number) => :already(number, book.replaced_by(number))
    :conflict => :refused("that id belongs to a sale with other details")
    :refused(:missing(number)) => :refused("there is no #{number}")
    :refused(:replaced(number, latest)) => {
      :refused("#{number} was replaced, and the latest is #{latest}")
    }
    :refused(:already_void(number)) => :refused("#{number} is already void")
  }
}

// Returns false if it couldn't listen, at first or after the socket was lost.
fn listen(market: Path) -> Bool {
  socket = protocol.socket_in(market)
  var has_listened = listen_until_lost(socket, "ready")
  while has_listened and not listener.is_stopping() and not tasks.is_canceled() {
    Log.line("the socket was removed or replaced")
    has_listened = listen_until_lost(socket, "listening again")
  }

  Waiting.close()  // This ends `write_batches`, once it has finished the batch in hand.
  has_listened
}

fn listen_until_lost(socket: Path, announcement: LogLine) -> Bool {
  tasks.cancel_on_wake(
    socket_lost,
    () => listener.serve(
      net.socket_at(socket),
      0,
      options,
      _ => Log.line(announcement),
      connection => answer_client(edit connection),
      (_, _) => {},  // A client needs no goodbye. Whatever it wasn't answered, it sends again.
      background: () => watch_socket(socket),
    ),
  )
}

// Wakes `socket_lost` once the name no longer leads to the socket that was just made.
fn watch_socket(socket: Path) {
  // The first look only learns which file that is, so a socket that never lasts can't cause a spin.
  var ours: unix.Metadata? = file_details.metadata(socket, true) catch _ { none }
  while tasks.sleep(socket_check_interval) is :woke and not listener.is_stopping() {
    // A look that fails shows nothing, and the daemon has to outlast a failing disk.
    found = file_details.metadata(socket, true) catch _ { continue }
    if found is some(now) and now.kind is :socket and now.is_same_file(ours else now) {
      ours = now
    } else {
      socket_lost.wake_all()
    }
  }
}

spec fn is_last_line_answered() -> Bool {
  after listener.Connection.read_line(_, _) returned _ { answer returned _ }
}

fn answer_client(edit connection: listener.Connection) fails listener.EndReason {
  // A client is only sent the answer to the line that it sent last, or that line's refusal.
  claim before answer(line) {
    last listener.Connection.read_line returned received and received == line
  }

  claim before listener.Connection.send(_, sent) {
    (last answer returned reply and sent == reply.line().bytes and is_last_line_answered())
      or (listener.Connection.read_line failed :too_long and sent.starts_with("refused\t"))
  }

  loop {
    connection.mark_idle()
    line = connection.read_line(protocol.max_line_bytes) catch :too_long {
      connection.skip_line()
      connection.send(Reply.refused("the line is too long").line())
      continue
    }

    connection.send(answer(line).line())
    connection.flush()
  }
}

fn answer(line: [u8]) -> Reply {
  // A request is only refused here if it can't be read. Any other verdict is the ledger's.
  claim if protocol.read_request(line) returns entry {
    (any mailbox.call<Entry, Reply>(_, asked, _) returned reply {
      asked == entry and reply == result
    }) or (mailbox.call failed _ and result is :failed(_))
  }

  claim if protocol.read_request(line) fails _ {
    result is :refused(_) and mailbox.call never called
  }

  entry = protocol.read_request(line) catch problem { return :refused(problem.message) }
  mailbox.call(Waiting, entry) catch _ { :failed("the daemon is stopping") }
}
