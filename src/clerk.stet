// A clerk's client. One task saves what's typed and another sends it, so the clerk can go on
// typing while the daemon is away.
import error
import io
import net
import queue
import streams
import system
import tasks
import uuid
import ./desk { Aside, Desk, Saved }
import ./protocol { Reply }
import ./sale { Action, Entry, Id, Replaced, byte_order_mark }

const answer_timeout = 10s

// Finding that the daemon is away costs it nothing, but each try on a failing disk is a recovery.
const pause_without_answer = 50ms
const pause_after_failure = 1s

// The entry may or may not be on the desk.
pub data CannotSave { cause: io.Error }

// Another task has failed, and will say why.
pub data Stopped {}

// Why an entry was set aside. The daemon's reason isn't saved, so a later run doesn't have it.
type Cause = refused(Action, reason: Text) | refused_earlier(Action) | damaged

shared port Unsent = queue.Queue<Saved> { handle }

fn unsent(take request: queue.Request<Saved>) -> queue.Response<Saved> { Unsent.handle(request) }

// Runs until the input has ended and every entry is answered. Returns whether all were confirmed.
pub fn run(market: Path, folder: Path) -> Bool {
  // All that an earlier run left waiting is in the queue, before anything new is.
  claim before take_entries(_, _) {
    any Desk.leftovers(_) returned found {
      every saved in found.waiting { enqueue(saved) returned _ }
    }
  }

  // An entry only leaves the desk if it's answered, or if it can't be read.
  claim never uses Desk.forget except [deliver]
  claim never uses files except [
    files.read,
    Desk.open,
    Desk.save,
    Desk.forget,
    Desk.set_aside,
    tell,
  ]

  // The clerk hears of all that an earlier run left untold, and the run then counts as a failure.
  claim if succeeds {
    any Desk.untold(_) returned found {
      (found.is_empty() or not result)
        and every untold in found { tell(untold.aside, _) returned _ }
    }
  }

  desk = Desk.open(folder)
  leftovers = desk.leftovers()
  for place in leftovers.damaged { _ = desk.set_aside(place) }
  has_told = tell_untold(desk)

  with Unsent = queue.Queue<Saved>.new(system.no_limit) {
    for at, saved in leftovers.waiting {
      invariant every earlier in leftovers.waiting[..at] { enqueue(earlier) returned _ }

      say("waiting: {saved.entry.action.describe()}")
      enqueue(saved)
    }

    (all_saved, all_confirmed) =
      tasks.all(() => take_entries(desk, leftovers.last_place), () => send_entries(market, desk))
    all_saved and all_confirmed and not has_told
  }
}

// Tells of each entry that was set aside without the clerk hearing of it, and returns whether there
// were any.
fn tell_untold(desk: Desk) -> Bool {
  claim if succeeds {
    any Desk.untold(_) returned found {
      result == not found.is_empty() and every untold in found { tell(untold.aside, _) returned _ }
    }
  }

  all_untold = desk.untold()
  for at, untold in all_untold {
    invariant every earlier in all_untold[..at] { tell(earlier.aside, _) returned _ }

    tell(untold.aside, match untold.entry {
      some(entry) => :refused_earlier(entry.action)
      none => :damaged
    })
  }

  not all_untold.is_empty()
}

// Returns whether every line was an entry.
fn take_entries(desk: Desk, last_place: Int) -> Bool {
  // Nothing is sent before it's saved with its id, or a restart could send it under another.
  claim before enqueue(sent) { Desk.save(_, sent) returned _ }

  // What's saved is what was just typed, under an id that was drawn for it alone.
  claim before Desk.save(_, saved) {
    last read_action returned saved.entry.action
      and last new_id returned saved.entry.id
      and new_id.calls.size == Desk.save.calls.size + 1
  }

  // A line that was cut off never becomes an entry.
  claim before read_action(line) { line.ends_with("\n") and last next_line returned some(line) }

  // An entry is only shown as saved once it is, and each one that's saved is queued.
  claim before show_saved(shown) {
    last Desk.save(_, saved) returned _ and saved.entry.action == shown
  }

  claim if succeeds {
    after Desk.save(_, saved) returned _ { enqueue(saved) returned _ }
  }

  var input = io.stdin(), lines = streams.LineReader.new(system.no_limit)
  var place = last_place, all_saved = true
  while next_line(edit input, edit lines) is some(line) {
    if line.trim().is_empty() { continue }
    if not line.ends_with("\n") {
      say("not saved: the last line has no newline, so it may be cut off")
      all_saved = false
      break
    }

    action = read_action(line) catch problem {
      say("not saved: {problem.message}")
      all_saved = false
      continue
    }

    place += 1
    saved = Saved { place, entry: Entry { id: new_id(), action } }
    desk.save(saved) catch cause { fail CannotSave { cause } }
    show_saved(action)
    enqueue(saved)
  }

  queue.close(unsent)
  all_saved
}

// Returns the line with its ending, which `Reader.read_line` would hide.
fn next_line(edit input: io.Reader, edit lines: streams.LineReader) -> List<u8>? {
  has_line = lines.next(() => input.next()) catch streams.LineTooLong(_) {
    panic("lines have no limit")
  }

  if not has_line { return none }
  line = lines.line_with_ending()
  if lines.number == 1 { line.strip_prefix(byte_order_mark) else line } else { line }
}

fn read_action(line: [u8]) -> Action {
  text = line.utf8() else fail sale.Problem.bad_name
  Action.from_typed(text.trim_suffix("\n").trim_suffix("\r"))
}

fn new_id() -> Id {
  Id.of("{uuid.v4(Random.bytes(16))}") else panic("a UUID is an id")
}

fn enqueue(saved: Saved) {
  if not queue.put(unsent, saved) { fail Stopped {} }
}

// Returns whether every entry was confirmed.
fn send_entries(market: Path, desk: Desk) -> Bool {
  claim if succeeds {
    after queue.pop<Saved>(_) returned :ok(saved) { deliver(_, _, saved) returned _ }
  }

  claim never uses files except [deliver]

  var all_confirmed = true
  while queue.pop(unsent) is :ok(saved) {
    if not deliver(market, desk, saved) { all_confirmed = false }
  }

  all_confirmed
}

// Sends an entry until the daemon confirms or refuses it, and returns whether it was confirmed.
fn deliver(market: Path, desk: Desk, saved: Saved) -> Bool {
  // An entry is only forgotten, or shown as confirmed, once the daemon has confirmed that entry.
  claim before Desk.forget(_, place) { place == saved.place and show_confirmed returned _ }
  claim before show_confirmed(entry, number, was, _) {
    entry == saved.entry and any ask(_, asked) returned reply {
      asked == entry and (reply == :confirmed(number, was) or reply == :already(number, was))
    }
  }

  // It's only given up on if the daemon has refused it, and never for a failure or for silence.
  claim before Desk.set_aside(_, place) {
    place == saved.place and last ask(_, saved.entry) returned :refused(_)
  }

  claim if succeeds {
    if result {
      Desk.forget returned _
    } else {
      any Desk.set_aside(_, _) returned aside { tell(aside, _) returned _ }
    }
  }

  // It's no longer waiting by the time that it's shown as refused.
  claim before tell(aside, _) { Desk.set_aside(_, saved.place) returned aside }

  var has_warned = false
  loop {
    reply = ask(market, saved.entry) catch e {
      socket = protocol.socket_in(market).display()
      wait_to_retry("no answer at {socket} ({e})", pause_without_answer, edit has_warned)
      continue
    }

    match reply {
      :confirmed(number, was) | :already(number, was) => {
        show_confirmed(saved.entry, number, was, reply is :already(_, _))
        desk.forget(saved.place)
        return true
      }
      :refused(reason) => {
        aside = desk.set_aside(saved.place)
        tell(aside, :refused(saved.entry.action, reason))
        return false
      }
      :failed(reason) => wait_to_retry(reason, pause_after_failure, edit has_warned)
    }
  }
}

// Says why an entry was set aside, and where it is.
fn tell(aside: Aside, cause: Cause) {
  // Its flag only goes once the line is out.
  claim before Aside.mark_told(told) { told.flag == aside.flag and io.write_stdout returned _ }
  claim if succeeds { Aside.mark_told returned _ }
  claim never uses files except [Aside.mark_told]

  file = aside.file.display()
  say(match cause {
    :refused(action, reason) => "refused: {action.describe()}: {reason}. It's kept in {file}"
    :refused_earlier(action) => {
      "set aside: {action.describe()}: the daemon refused it. It's kept in {file}"
    }
    :damaged => "damaged: an entry can't be read, and is kept in {file}"
  })

  as_cleanup(() => aside.mark_told())  // The other task may have failed meanwhile.
}

fn wait_to_retry(trouble: Str, pause: Duration, edit has_warned: Bool) {
  if not has_warned {
    say("not confirmed yet: {trouble}. Saved entries will be sent again.")
  }

  has_warned = true
  if tasks.sleep(pause) is not :woke { fail Stopped {} }
}

// If this fails, the entry may or may not have been recorded. Each try has its own connection, so a
// late answer can't be taken for another entry's.
fn ask(market: Path, entry: Entry) -> Reply {
  claim before net.Conn.add(_, sent) { sent == protocol.request_line(entry).bytes }
  claim if succeeds { net.Conn.add returned _ and Reply.read returned some(result) }

  // A reply is only read once a whole line has arrived.
  claim before Reply.read(_) {
    last net.Conn.next_line(allow_unfinished_line: false) returned true
  }

  tasks.limit_waits(answer_timeout, () => {
    connection = net.connect_at(protocol.socket_in(market))
    connection.add(protocol.request_line(entry))
    var lines = streams.LineReader.new(protocol.max_line_bytes)
    if not connection.next_line(edit lines) { fail error.other("it hung up") }
    reply = Reply.read(lines.line()) else fail error.other("its reply can't be read")
    if not reply.suits(entry) { fail error.other("its reply can't be read") }
    reply
  })
}

fn show_saved(action: Action) { say("saved: {action.describe()}") }

fn show_confirmed(entry: Entry, number: Int, was: Replaced?, was_already_recorded: Bool) {
  note = if was_already_recorded { " (from an earlier try)" } else { "" }
  before = if was is some(replaced) { " (was {replaced.describe()})" } else { "" }
  say("confirmed #{number}{note}: {entry.action.describe()}{before}")
}

fn say(line: Str) { io.write_stdout("{line}\n") }
