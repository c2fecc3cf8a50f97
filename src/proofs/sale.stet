// Why an entry's fields can't run into each other, or into the next line.
part of sale

proof fn fields_split_apart(entry: Entry) {
  claim entry.spelled().parts('\t') == entry.fields()
  claim not entry.spelled().has('\n')

  Sale { boat, species, weight, buyer, price } = entry.action.details()
  prove is_one_field(boat) and is_one_field(species) and is_one_field(buyer)
  prove is_one_field(entry.id)
  f = entry.fields()
  six_fields(f[0], f[1], f[2], f[3], f[4], f[5])
}

proof fn six_fields(a: [u8], b: [u8], c: [u8], d: [u8], e: [u8], f: [u8]) {
  require is_one_field(a), is_one_field(b), is_one_field(c)
  require is_one_field(d), is_one_field(e), is_one_field(f)
  claim (a + "\t" + b + "\t" + c + "\t" + d + "\t" + e + "\t" + f).parts('\t') == [a, b, c, d, e, f]
  claim not (a + "\t" + b + "\t" + c + "\t" + d + "\t" + e + "\t" + f).has('\n')

  parts_join(a + "\t" + b, '\t', c)  // The prover finds the other joins by itself.
}
