// A sale, and the entry that carries one from a clerk to the ledger. The socket, the ledger and a
// clerk's desk all spell an entry in the same way, as fields with tabs between them.
part proofs/sale

import csv

const max_name_bytes = 200
const max_id_bytes = 64

// A name has no tab or line break, so it can't pass for another field or another record.
pub type Name = Text where is_name(it)
pub type Kilograms = Decimal(3)
pub type Money = Decimal(2)
pub type Weight = Kilograms where it > 0
pub type Price = Money where it >= 0

pub data Sale { boat: Name, species: Name, weight: Weight, buyer: Name, price: Price }

// A client gives each entry a new id before it saves it, and sends that id with every retry. It's
// all that tells a retry from a second sale with the same details.
pub type Id = Text where is_id(it)

// What a clerk enters.
pub type Action = sale(Sale)

pub data Entry { id: Id, action: Action }

pub table Problem | message: Str {
  bad_shape       | "expected boat, species, weight, buyer, price"
  bad_id          | "an id is 1 to 64 letters, digits and dashes"
  bad_name        | "a name is 1 to 200 bytes of printable text"
  bad_weight      | "the weight is a number of kilograms above 0, with at most 3 decimal places"
  bad_price       | "the price is a number from 0 up, with at most 2 decimal places"
}

fn is_name(text: Str) -> Bool {
  not text.is_blank()
    and text.size <= max_name_bytes
    and not text.has('\t')
    and not text.has('\n')
    and not text.chars.any(char => char.is_unsafe_to_print())
}

fn is_id(text: Str) -> Bool {
  1 <= text.size <= max_id_bytes
    and text.bytes.all(byte => byte.is_letter() or byte.is_digit() or byte == '-')
}

fn read_name(text: Str) -> Name { Name.of(text) else fail Problem.bad_name }

fn read_weight(text: Str) -> Weight? {
  if has_exponent(text) { none } else { Weight.of(try Kilograms.read(text)) }
}

fn read_price(text: Str) -> Price? {
  if has_exponent(text) { none } else { Price.of(try Money.read(text)) }
}

// A Decimal would read 1e3 as 1000, but from a clerk it's a slip of the finger.
fn has_exponent(number: Str) -> Bool { number.has('e') or number.has('E') }

fn Sale.from_fields(fields: [Str]) -> Sale {
  [boat, species, weight, buyer, price] = fields else fail Problem.bad_shape
  Sale {
    boat: read_name(boat),
    species: read_name(species),
    weight: read_weight(weight) else fail Problem.bad_weight,
    buyer: read_name(buyer),
    price: read_price(price) else fail Problem.bad_price,
  }
}

// Reads a line as a clerk types it, with commas between the fields and quotes around a name that
// has a comma in it.
pub fn Sale.from_typed(line: Str) -> Sale {
  leniency = csv.Leniency { trim_around_quotes: true }
  rows = csv.rows(csv.repair(line, ',', leniency), ',') catch _ { fail Problem.bad_shape }
  [cells] = rows else fail Problem.bad_shape
  Sale.from_fields(cells.map(cell => cell.trim()))
}

pub fn Sale.describe(self) -> Text {
  "{@weight} kg of {@species} from {@boat} to {@buyer} at {@price}"
}

pub fn Action.from_typed(line: Str) -> Action { :sale(Sale.from_typed(line)) }

pub fn Action.describe(self) -> Text {
  match self {
    :sale(sale) => sale.describe()
  }
}

// What the sale's details are after this.
pub fn Action.details(self) -> read Sale {
  match self {
    :sale(sale) => sale
  }
}

spec fn is_one_field(text: [u8]) -> Bool { not text.has('\t') and not text.has('\n') }

pub spec fn Entry.fields(self) -> [[u8]] {
  Sale { boat, species, weight, buyer, price } = @action.details()
  [@id, boat, species, fixed_point_text(weight.units, 3), buyer, fixed_point_text(price.units, 2)]
}

pub spec fn Entry.spelled(self) -> [u8] {
  f = @fields()
  f[0] + "\t" + f[1] + "\t" + f[2] + "\t" + f[3] + "\t" + f[4] + "\t" + f[5]
}

pub fn Entry.from_fields(fields: [Str]) -> Entry {
  claim every entry: Entry {
    if fields == entry.fields() { succeeds and result == entry }
  }

  id = fields.first() else fail Problem.bad_shape
  Entry { id: Id.of(id) else fail Problem.bad_id, action: :sale(Sale.from_fields(fields[1..])) }
}

pub fn Entry.to_fields(self) -> Text {
  claim result == @spelled()
  claim result.bytes.parts('\t') == @fields() and not result.has('\n') by {
    fields_split_apart(self)
  }

  Sale { boat, species, weight, buyer, price } = @action.details()
  "{@id}\t{boat}\t{species}\t{weight}\t{buyer}\t{price}"
}
