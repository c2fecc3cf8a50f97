// What's said on the socket. A client sends one line for each entry, and gets one line back.
import ./sale { Action, Entry, Kind, Problem, Replaced, Sale }

// This is more than the longest entry takes.
pub const max_line_bytes = 1024

// Only the reply to a change has `was`.
pub type Reply =
  | confirmed(number: Int, was: Replaced?)  // the entry is durable
  | already(number: Int, was: Replaced?)    // the same, thanks to an earlier try
  | failed(reason: Text)                    // nothing is confirmed, so send it again later
  | refused(reason: Text)                   // it will never be recorded as it is

pub fn socket_in(market: Path) -> Path { "{market}/socket" }

pub fn request_line(entry: Entry) -> Text {
  // It's one line, from which the daemon reads the very same entry.
  claim result.bytes.find('\n') == result.size - 1
  claim read_request(result.bytes[..result.size - 1]) == entry

  "{entry.action.kind().name}\t{entry.id}\t{entry.action.to_operands()}\n"
}

pub fn read_request(line: [u8]) -> Entry {
  fields = (line.utf8() else fail Problem.bad_shape).split('\t').list()
  [word, id, ..] = fields else fail Problem.bad_shape
  kind = Kind.from_name(word) else fail Problem.bad_shape
  Entry { id: sale.read_id(id), action: Action.from_operands(kind, fields[2..]) }
}

pub fn Reply.line(self) -> Text {
  claim result.ends_with("\n") and Reply.read(result.bytes[..result.size - 1]) == self

  match self {
    :confirmed(number, was) => "confirmed\t{write_receipt(number, was)}\n"
    :already(number, was) => "already\t{write_receipt(number, was)}\n"
    :failed(reason) => "failed\t{reason}\n"
    :refused(reason) => "refused\t{reason}\n"
  }
}

pub fn Reply.read(line: [u8]) -> Reply? {
  (word, some(rest)) = (try line.utf8()).cut('\t') else return none
  match word {
    "confirmed" | "already" => {
      (number, was) = try read_receipt(rest)
      if word == "confirmed" { :confirmed(number, was) } else { :already(number, was) }
    }
    "failed" => :failed(rest)
    "refused" => :refused(rest)
    else => none
  }
}

// Whether the reply has the form that this kind of entry gets.
pub fn Reply.suits(self, entry: Entry) -> Bool {
  :confirmed(_, was) | :already(_, was) = self else return true
  (was is none) == (entry.action is :sale(_))
}

fn write_receipt(number: Int, was: Replaced?) -> Text {
  claim read_receipt(result) == (number, was)

  match was {
    none => "{number}"
    some(:void) => "{number}\tvoid"
    some(:details(sale)) => "{number}\t{sale.to_fields()}"
  }
}

fn read_receipt(text: Str) -> (Int, Replaced?)? {
  (digits, rest) = text.cut('\t')
  number = try digits.to_int()
  fields = rest else return (number, none)
  if fields == "void" { return (number, :void) }
  (number, :details(Sale.from_fields(fields.split('\t').list()) catch _ { return none }))
}

test "a request fits the limit, and reads back" (entry: Entry) {
  line = request_line(entry)
  expect line.size <= max_line_bytes and read_request(line.trim_suffix("\n")) == entry
}

test "a reply reads back" (reply: Reply) {
  if reply is :confirmed(_, _) | :already(_, _) { expect reply.line().size <= max_line_bytes }
  expect Reply.read(reply.line().trim_suffix("\n")) == reply
}

test "a request is only read as what its first word says" {
  for (request, problem) in [
    ("sale a void 1", Problem.bad_shape),
    ("sale a correct 1 Marie cod 1 Olsen 2", :bad_shape),
    ("sale a 1 Marie cod 1 Olsen 2", :bad_shape),
    ("VOID a 1", :bad_shape),
    ("void a", :bad_void),
    ("void a 1 Marie cod 1 Olsen 2", :bad_void),
    ("void a! 1", :bad_id),
    ("void a #1", :bad_number),
    ("void a +1", :bad_number),
    ("void a 0", :bad_number),
    ("void a 9223372036854775808", :bad_number),
    ("correct a Marie cod 1 Olsen 2", :bad_correction),
    ("correct a 1 Marie cod 1e3 Olsen 2", :bad_weight),
  ] {
    expect read_request(request.replace(" ", "\t")) fails found and found == problem
  }
}
