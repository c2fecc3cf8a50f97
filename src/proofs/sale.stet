// Why an entry's fields can't run into each other, or into the next line.
part of sale

spec fn is_one_field(text: [u8]) -> Bool { not text.has('\t') and not text.has('\n') }

proof fn fields_split_apart(sale: Sale) {
  spec f = sale.fields()
  claim splits_into(f[0] + "\t" + f[1] + "\t" + f[2] + "\t" + f[3] + "\t" + f[4], f)

  prove is_one_field(sale.boat) and is_one_field(sale.species) and is_one_field(sale.buyer)
  five_fields(f[0], f[1], f[2], f[3], f[4])
}

proof fn five_fields(a: [u8], b: [u8], c: [u8], d: [u8], e: [u8]) {
  require is_one_field(a), is_one_field(b), is_one_field(c), is_one_field(d), is_one_field(e)
  claim splits_into(a + "\t" + b + "\t" + c + "\t" + d + "\t" + e, [a, b, c, d, e])

  parts_join(a + "\t" + b, '\t', c)  // The prover finds the other joins by itself.
}
