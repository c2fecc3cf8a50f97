// What each buyer owes, and what each boat is due. Just one amount can outgrow an Int, and a few
// thousand an i128, so the sums have no limit.
import big { Integer }
import cli
import ./book { Standing }
import ./sale { Number, Sale }

pub type Party = buyers | boats

// The first numbers of the sales to count, ends included.
pub data Range {
  from: Number?,  // only count the sales whose first number is this or more
  to: Number?,    // only count the sales whose first number is this or less
}

pub Range is cli.Cli

// The weight is in grams, and the amount in hundredths.
pub data Total { sales: Int, weight: Integer, amount: Integer }

pub data Row { name: Text, total: Total }

pub fn Range.has(self, number: Int) -> Bool { (@from else number) <= number <= (@to else number) }

fn Party.name_in(self, sale: Sale) -> Str {
  match self {
    :buyers => sale.buyer
    :boats => sale.boat
  }
}

fn Total.zero() -> Total {
  Total { sales: 0, weight: Integer.from_int(0), amount: Integer.from_int(0) }
}

fn Total.of(sale: Sale) -> Total {
  // Neither factor is negative, so adding half a hundredth and dividing rounds half up.
  amount = (i128(sale.weight.units) * sale.price.units + 500) / 1000
  Total { sales: 1, weight: Integer.from_int(sale.weight.units), amount: Integer.from_i128(amount) }
}

fn Total.plus(self, other: Total) -> Total {
  Total {
    sales: @sales + other.sales,
    weight: @weight.add(other.weight),
    amount: @amount.add(other.amount),
  }
}

// Returns a row for each name, in byte order.
pub fn by_name(sales: [Standing], party: Party) -> List<Row> {
  var totals = Map<Text, Total>()
  for standing in sales {
    edit total = totals.get_or_insert(party.name_in(standing.sale), Total.zero())
    total = total.plus(Total.of(standing.sale))
  }

  totals.map((name, total) => Row { name, total }).sorted_by(row => row.name[..])
}

pub fn sum_of(rows: [Row]) -> Total {
  var sum = Total.zero()
  for row in rows { sum = sum.plus(row.total) }
  sum
}

pub fn Row.cells(self) -> List<Text> {
  [@name, "{@total.sales}", with_places(@total.weight, 3), with_places(@total.amount, 2)]
}

fn with_places(units: Integer, places: Size) -> Text {
  require not units.negative

  digits = units.decimal().pad_start(places + 1, '0')
  "{digits[..digits.size - places]}.{digits[digits.size - places..]}"
}
