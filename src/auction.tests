const cod_sale = Sale { boat: "Marie", species: "cod", weight: 41.5, buyer: "Olsen", price: 180 }
const cod = Action.sale(cod_sale)
const hake = Action.sale(Sale { ..cod_sale, species: "hake" })

// The first clerk sold two identical lots of cod, and the second some hake.
fn notebooks(first: List<Int>, second: List<Int>) -> List<Notebook> {
  [
    Notebook { entered: [cod, cod], confirmed: first },
    Notebook { entered: [hake], confirmed: second },
  ]
}

test "books that balance have no findings" {
  expect audit(notebooks([1, 3], [2]), [cod, hake, cod]) == []
}

test "the audit finds a confirmed sale that was lost" {
  expect audit(notebooks([1, 3], [2]), [cod, hake]) == ["#3 was confirmed, but isn't in the ledger"]
}

test "the audit finds a retry that was recorded twice" {
  expect audit(notebooks([1, 3], [4]), [cod, hake, cod, hake])
    == ["#2 is in the ledger, but no clerk saw it confirmed"]
}

test "the audit finds identical sales that were taken for one" {
  expect audit(notebooks([1, 1], [2]), [cod, hake]) == ["#1 stands for 2 sales"]
}

test "the audit finds a sale that was changed" {
  expect audit(notebooks([1, 3], [2]), [cod, cod, cod])
    == ["#2 isn't the sale that clerk 2 entered"]
}

test "the audit finds a sale that was never confirmed" {
  expect audit(notebooks([1, 2], []), [cod, cod])
    == ["clerk 2 entered 1 sales, and saw 0 confirmed"]
}

test "made-up lots can be typed, and some are twins" {
  var rng = random.new(1), notebook = Notebook {}
  for at in 0..100 {
    expect Action.from_typed(notebook.enter_lot(edit rng)) == notebook.entered[at]
  }

  expect 10 <= notebook.count_twins() <= 30
}
