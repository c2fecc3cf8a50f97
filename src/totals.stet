// What each buyer owes, and what each boat is due. Just one amount can outgrow an Int, and a few
// thousand an i128, so the sums have no limit.
import big { Integer }
import cli
import ./book { Standing }
import ./sale { Number, Sale }

pub type Party = buyers | boats

// The first numbers of the sales to count, ends included.
pub data Range {
  from: Number?,  // only count the sales whose first number is this or more
  to: Number?,    // only count the sales whose first number is this or less
}

pub Range is cli.Cli

// The weight is in grams, and the amount in hundredths.
pub data Total { sales: Int, weight: Integer, amount: Integer }

pub data Row { name: Text, total: Total }

pub fn Range.has(self, number: Int) -> Bool { (@from else number) <= number <= (@to else number) }

// Whether a number of hundredths is the sale's weight times its price, rounded half up.
spec fn is_amount_of(amount: Int, sale: Sale) -> Bool {
  exact = sale.weight.units * sale.price.units
  1000 * amount - 500 <= exact < 1000 * amount + 500
}

spec fn amount_of(sale: Sale) -> Int {
  claim is_amount_of(result, sale)

  (sale.weight.units * sale.price.units + 500) / 1000
}

pub spec fn Total.is_sum_of(self, sales: [Standing]) -> Bool {
  @sales == sales.size
    and @weight.value() == sales.sum(standing => standing.sale.weight.units)
    and @amount.value() == sales.sum(standing => amount_of(standing.sale))
}

spec fn add_up_to(totals: [Total], sales: [Standing]) -> Bool {
  totals.sum(total => total.sales) == sales.size
    and totals.sum(total => total.weight.value())
      == sales.sum(standing => standing.sale.weight.units)
    and totals.sum(total => total.amount.value()) == sales.sum(standing => amount_of(standing.sale))
}

spec fn sales_of(name: Str, party: Party, sales: [Standing]) -> [Standing] {
  sales.filter(standing => is_named(name, party, standing.sale))
}

spec fn is_named(name: Str, party: Party, sale: Sale) -> Bool {
  name == if party is :buyers { sale.buyer } else { sale.boat }
}

fn Party.name_in(self, sale: Sale) -> Str {
  match self {
    :buyers => sale.buyer
    :boats => sale.boat
  }
}

fn Total.zero() -> Total {
  Total { sales: 0, weight: Integer.from_int(0), amount: Integer.from_int(0) }
}

fn Total.of(sale: Sale) -> Total {
  claim result.sales == 1
    and result.weight.value() == sale.weight.units
    and result.amount.value() == amount_of(sale)

  // Neither factor is negative, so adding half a hundredth and dividing rounds half up.
  amount = (i128(sale.weight.units) * sale.price.units + 500) / 1000
  Total { sales: 1, weight: Integer.from_int(sale.weight.units), amount: Integer.from_i128(amount) }
}

fn Total.plus(self, other: Total) -> Total {
  Total {
    sales: @sales + other.sales,
    weight: @weight.add(other.weight),
    amount: @amount.add(other.amount),
  }
}

// Returns a row for each name, in byte order.
pub fn by_name(sales: [Standing], party: Party) -> List<Row> {
  // Each row has the exact sums of that name's sales, and no sale is in two rows or in none.
  claim every row in result { row.total.is_sum_of(sales_of(row.name, party, sales)) }
  claim add_up_to(result.map(row => row.total), sales)
  claim every at in 1..result.size { result[at - 1].name < result[at].name }

  var totals = Map<Text, Total>()
  for at, standing in sales {
    invariant add_up_to(totals.values(), sales[..at])
    invariant every name: Text {
      if totals.get(name) is some(found) {
        found.is_sum_of(sales_of(name, party, sales[..at]))
      } else {
        sales_of(name, party, sales[..at]).is_empty()
      }
    }

    prove every name: Text {
      added = if is_named(name, party, standing.sale) { [standing] } else { [] }
      sales_of(name, party, sales[..at + 1]) == sales_of(name, party, sales[..at]) + added
    }

    edit total = totals.get_or_insert(party.name_in(standing.sale), Total.zero())
    spec named = party.name_in(standing.sale)
    prove total.is_sum_of(sales_of(named, party, sales[..at]))
    total = total.plus(Total.of(standing.sale))
    prove total.is_sum_of(sales_of(named, party, sales[..at]) + [standing])
    prove total.is_sum_of(sales_of(named, party, sales[..at + 1]))
  }

  totals.map((name, total) => Row { name, total }).sorted_by(row => row.name[..])
}

pub fn sum_of(rows: [Row]) -> Total {
  claim result.sales == rows.sum(row => row.total.sales)
  claim result.weight.value() == rows.sum(row => row.total.weight.value())
  claim result.amount.value() == rows.sum(row => row.total.amount.value())

  var sum = Total.zero()
  for row in rows { sum = sum.plus(row.total) }
  sum
}

pub fn Row.cells(self) -> List<Text> {
  [@name, "{@total.sales}", with_places(@total.weight, 3), with_places(@total.amount, 2)]
}

fn with_places(units: Integer, places: Size) -> Text {
  require not units.negative, places is 2 | 3
  claim result == fixed_point_text(units.value(), places)

  scale = Integer.from_int(Int(10).pow(places))
  split = units.div_rem_floor(scale) else panic("the scale isn't 0")
  fraction = split.remainder.to_int() else panic("it's less than the scale")
  "{split.quotient.decimal()}.{fraction.zero_pad(places)}"
}

pub proof fn buyers_and_boats_add_up_to_the_same(sales: List<Standing>) {
  claim sum_of(by_name(sales, :buyers)).is_sum_of(sales)
  claim sum_of(by_name(sales, :boats)).is_sum_of(sales)
}
