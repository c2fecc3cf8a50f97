// Why a record's line reads back.
part of layout

// This covers a clock that's far off too, since `time.format` clamps it to the years 0 to 9999.
proof fn any_time_reads_back(moment: Moment) {
  claim time.is_valid_timestamp(time.format(moment))

  (seconds, nanos) = time.seconds_and_nanos(moment)
  time.fraction_digits_give_nanos(nanos)
  time.timestamp_round_trip(seconds, zero_padded(nanos, 9)[..3], 0)
  time.timestamp_round_trip(seconds, zero_padded(nanos, 9)[..6], 0)
}

proof fn columns_split_apart(number: [u8], batch: [u8], written: [u8], rest: [u8]) {
  require not number.has('\t'), not batch.has('\t'), not written.has('\t')
  claim (number + "\t" + batch + "\t" + written + "\t" + rest).parts('\t')
    == [number, batch, written] + rest.parts('\t')

  parts_join(number, '\t', batch)
  parts_join(number + "\t" + batch, '\t', written)
  parts_join(number + "\t" + batch + "\t" + written, '\t', rest)
}
