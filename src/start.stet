// What a daemon starts with. The daemon makes it so on the disk, and a restore only asks what it
// would be.
//
// The entries that continue the ledger after its mark are taken up, since they were confirmed if
// someone has put an older mark back.
import ./confirmed { Confirmed, Continuation }
import ./layout { header_size }

pub data Start {
  mark: Size,                  // where the confirmed lines end
  continuation: Continuation,  // what's taken up after them
  whole: Confirmed,            // the ledger with both
}

// `confirmed` is what recovery found in `contents`, and `spare` is what ledger.keeping holds.
pub fn Start.plan(contents: [u8], take confirmed: Confirmed, spare: [u8]) -> Start {
  proved require header_size <= confirmed.size <= contents.size
  proved require confirmed.is_spelled_by(contents[header_size..confirmed.size])
  claim result.mark == old confirmed.size and result.continuation.follows(old confirmed.book)

  // Whatever the spare holds, no entry that continues the ledger is given up for it.
  claim (old confirmed).continuation(contents[result.mark..]).lines
    .is_prefix_of(result.continuation.lines)

  // It has the entries before the mark, then those of the continuation, and no others.
  claim result.whole.book.entries == old confirmed.book.entries + result.continuation.entries
  claim result.whole.is_spelled_by(contents[header_size..result.mark] + result.continuation.lines)

  // The spare has more than the ledger's tail if a start was stopped after its cut.
  mark = confirmed.size
  (in_tail, in_spare) = (confirmed.continuation(contents[mark..]), confirmed.continuation(spare))
  continuation = if in_spare.lines.starts_with(in_tail.lines) { in_spare } else { in_tail }

  proof layout.lines_join(
    contents[header_size..mark],
    continuation.lines,
    1,
    confirmed.book.entries,
    continuation.entries,
  )
  var whole = confirmed
  whole.extend(continuation)
  Start { mark, continuation, whole }
}
