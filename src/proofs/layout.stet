// Why a record's line reads back.
part of layout

// This covers a clock that's far off too, since `time.format` clamps it to the years 0 to 9999.
proof fn any_time_reads_back(moment: Moment) {
  claim time.is_valid_timestamp(time.format(moment))

  (seconds, nanos) = time.seconds_and_nanos(moment)
  time.timestamp_round_trip(seconds, zero_padded(nanos, 9)[..3], 0)
  time.timestamp_round_trip(seconds, zero_padded(nanos, 9)[..6], 0)
}

proof fn columns_split_apart(number: [u8], batch: [u8], written: [u8], rest: [u8]) {
  require not number.has('\t'), not batch.has('\t'), not written.has('\t')
  claim (number + "\t" + batch + "\t" + written + "\t" + rest).parts('\t')
    == [number, batch, written] + rest.parts('\t')
}

pub proof fn one_line_spells(line: [u8], number: Int, entry: Entry) {
  require line.find('\n') == line.size - 1, reads_as(line, number, entry)
  claim spells(line, number, [entry])
}

// Lines that are added to a ledger add their entries to its book, and change no earlier one.
pub proof fn lines_join(front: [u8], back: [u8], first: Int, earlier: [Entry], later: [Entry]) {
  require spells(front, first, earlier), spells(back, first + earlier.size, later)
  claim spells(front + back, first, earlier + later)

  if earlier.size > 0 and front.find('\n') is some(end) {
    lines_join(front[end + 1..], back, first + 1, earlier[1..], later)
  }
}
