import ./sale { Kilograms, Money, Name, Price, Weight }
import ./samples { cod }

fn lot(buyer: Name, weight: Weight, price: Price) -> Sale { Sale { ..cod, weight, buyer, price } }

// The rows, and then their sums.
fn lines_for(sales: [Sale], party: Party) -> List<Text> {
  rows = by_name(sales.map(sale => Standing { number: 1, sale }), party)
  (rows + [Row { name: "", total: sum_of(rows) }]).map(row => row.cells().join(","))
}

test "each amount is rounded half up before it's added" {
  sales = [lot("a", 0.001, 4.99), lot("b", 0.001, 5), lot("b", 0.001, 25), lot("c", 7, 0)]
  expect lines_for(sales, :buyers)
    == ["a,1,0.001,0.00", "b,2,0.002,0.04", "c,1,7.000,0.00", ",4,7.003,0.04"]
}

test "names match exactly, and are in byte order" {
  names: List<Name> = ["Ås", "berg", "Berg ", "=Berg", "Zahl", "Berg", "10", "9", "Berg"]
  expect lines_for(names.map(name => lot(name, 1, 1)), :buyers).map(line => Text(line.cut(',').0))
    == ["10", "9", "=Berg", "Berg", "Berg ", "Zahl", "berg", "Ås", ""]
}

test "totals are exact beyond 128 bits" {
  largest =
    lot("Olsen", Weight(Kilograms.units(Int.max_value())), Price(Money.units(Int.max_value())))
  expect lines_for(List.filled(10_000, largest), :boats)[0]
    == "Marie,10000,92233720368547758070.000,8507059173023461584739690778423250100.00"
}

test "the buyers and the boats add up to the same sums" (sales: List<Sale>) {
  expect lines_for(sales, :buyers).last() == lines_for(sales, :boats).last()
}

test "a number is written as a Decimal would be" (units: u32) {
  expect with_places(Integer.from_int(units), 2) == "{Money.units(units)}"
  expect with_places(Integer.from_int(units), 3) == "{Kilograms.units(units)}"
}
