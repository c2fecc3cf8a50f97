// A sale, a change to one, and the entry that carries either from a clerk to the ledger. The ledger
// and a clerk's desk spell an entry in the same way, as fields with tabs between them:
//
//     ID  BOAT  SPECIES  WEIGHT  BUYER  PRICE
//     ID  correct  N  BOAT  SPECIES  WEIGHT  BUYER  PRICE
//     ID  void  N
//
// A boat may be called void, so it's the number of fields that tells a sale from a change.
part proofs/sale

import csv

const max_name_bytes = 200
const max_id_bytes = 64
pub const byte_order_mark = "\u{feff}"

// A name has no tab or line break, so it can't pass for another field or another record.
pub type Name = Text where is_name(it)
pub type Kilograms = Decimal(3)
pub type Money = Decimal(2)
pub type Weight = Kilograms where it > 0
pub type Price = Money where it >= 0

pub data Sale { boat: Name, species: Name, weight: Weight, buyer: Name, price: Price }

// A client gives each entry a new id before it saves it, and sends that id with every retry. It's
// all that tells a retry from a second sale with the same details.
pub type Id = Text where is_id(it)

// An entry's number in the ledger.
pub type Number = Int where it >= 1

// What a clerk enters. A correction or a void is a change, which replaces an earlier entry.
pub type Action = sale(Sale) | correct(replaces: Number, Sale) | void(replaces: Number)
pub type Kind = sale | correct | void

// What a change took the place of.
pub type Replaced = details(Sale) | void

pub data Entry { id: Id, action: Action }

pub table Problem | message: Str {
  bad_shape       | "expected boat, species, weight, buyer, price"
  bad_id          | "an id is 1 to 64 letters, digits and dashes"
  bad_name        | "a name is 1 to 200 bytes of printable text"
  bad_weight      | "the weight is a number of kilograms above 0, with at most 3 decimal places"
  bad_price       | "the price is a number from 0 up, with at most 2 decimal places"
  bad_correction  | "expected correct N, boat, species, weight, buyer, price"
  bad_void        | "expected void N"
  bad_number      | "the entry to replace is a whole number from 1"
}

fn is_name(text: Str) -> Bool {
  not text.is_blank()
    and text.size <= max_name_bytes
    and not text.has('\t')
    and not text.has('\n')
    and not text.chars.any(char => char.is_unsafe_to_print())
}

fn is_id(text: Str) -> Bool {
  1 <= text.size <= max_id_bytes
    and text.bytes.all(byte => byte.is_letter() or byte.is_digit() or byte == '-')
}

pub fn read_id(text: Str) -> Id { Id.of(text) else fail Problem.bad_id }

fn read_number(digits: Str) -> Number {
  number = digits.parse_digits(10) else fail Problem.bad_number
  Number.of(number) else fail Problem.bad_number
}

fn read_name(text: Str) -> Name { Name.of(text) else fail Problem.bad_name }

fn read_weight(text: Str) -> Weight? {
  if has_exponent(text) { none } else { Weight.of(try Kilograms.read(text)) }
}

fn read_price(text: Str) -> Price? {
  if has_exponent(text) { none } else { Price.of(try Money.read(text)) }
}

// A Decimal would read 1e3 as 1000, but from a clerk it's a slip of the finger.
fn has_exponent(number: Str) -> Bool { number.has('e') or number.has('E') }

pub spec fn Sale.fields(self) -> [[u8]] {
  [@boat, @species, fixed_point_text(@weight.units, 3), @buyer, fixed_point_text(@price.units, 2)]
}

// Whether a text is part of one line, and has just these fields.
pub spec fn splits_into(text: [u8], fields: [[u8]]) -> Bool {
  text.parts('\t') == fields and not text.has('\n')
}

pub fn Sale.to_fields(self) -> Text {
  claim splits_into(result, @fields()) by { fields_split_apart(self) }

  "{@boat}\t{@species}\t{@weight}\t{@buyer}\t{@price}"
}

pub fn Sale.from_fields(fields: [Str]) -> Sale {
  claim every sale: Sale {
    if fields == sale.fields() { succeeds and result == sale }
  }

  [boat, species, weight, buyer, price] = fields else fail Problem.bad_shape
  Sale {
    boat: read_name(boat),
    species: read_name(species),
    weight: read_weight(weight) else fail Problem.bad_weight,
    buyer: read_name(buyer),
    price: read_price(price) else fail Problem.bad_price,
  }
}

// Splits a line as a clerk types it, with commas between the fields and quotes around a name that
// has a comma in it.
fn typed_fields(line: Str) -> List<Text> {
  leniency = csv.Leniency { trim_around_quotes: true }
  rows = csv.rows(csv.repair(line, ',', leniency), ',') catch _ { fail Problem.bad_shape }
  [cells] = rows else fail Problem.bad_shape
  cells.map(cell => Text(cell.trim()))
}

pub fn Sale.from_typed(line: Str) -> Sale {
  fields = typed_fields(line)
  Sale.from_fields(fields.map(field => field[..]))
}

pub fn Sale.describe(self) -> Text {
  "{@weight} kg of {@species} from {@boat} to {@buyer} at {@price}"
}

pub fn Action.from_typed(line: Str) -> Action {
  (kind, rest) = change_in(line) else return :sale(Sale.from_typed(line))
  fields = typed_fields(rest)
  var operands = fields.map(field => field[..])
  operands[0] = fields[0].trim_prefix("#")
  Action.from_operands(kind, operands)
}

// If a line begins as a change does, returns its kind and the rest, from the number on.
fn change_in(line: Str) -> (Kind, Str)? {
  // What a boat's name may have in front of it mustn't turn a change into a sale.
  text = line.trim_prefix(byte_order_mark).trim_start()
  word = try text.words().first()
  kind = try Kind.from_name(word.lower_ascii())
  rest = text[word.size..].trim_start()
  if kind is not :sale and rest.get(0) is some('0'..='9' | '#') { (kind, rest) } else { none }
}

pub fn Action.describe(self) -> Text {
  match self {
    :sale(sale) => sale.describe()
    :correct(number, sale) => "correct #{number} to {sale.describe()}"
    :void(number) => "void #{number}"
  }
}

pub fn Action.kind(self) -> Kind {
  match self {
    :sale(_) => :sale
    :correct(_, _) => :correct
    :void(_) => :void
  }
}

pub fn Action.replaces(self) -> Number? {
  match self {
    :sale(_) => none
    :correct(number, _) | :void(number) => number
  }
}

// The sale's details as this has them, or none for a void.
pub fn Action.details(self) -> read Sale? {
  match self {
    :sale(sale) | :correct(_, sale) => sale
    :void(_) => none
  }
}

pub fn Action.as_replaced(self) -> Replaced {
  if @details() is some(sale) { :details(sale) } else { :void }
}

pub fn Replaced.describe(self) -> Text {
  match self {
    :details(sale) => sale.describe()
    :void => "void"
  }
}

// The fields that an action has beside its kind.
pub spec fn Action.operands(self) -> [[u8]] {
  match self {
    :sale(sale) => sale.fields()
    :correct(number, sale) => [decimal(number)] + sale.fields()
    :void(number) => [decimal(number)]
  }
}

pub fn Action.to_operands(self) -> Text {
  claim splits_into(result, @operands())

  match self {
    :sale(sale) => sale.to_fields()
    :correct(number, sale) => "{number}\t{sale.to_fields()}"
    :void(number) => "{number}"
  }
}

pub fn Action.from_operands(kind: Kind, operands: [Str]) -> Action {
  claim every action: Action {
    if kind == action.kind() and operands == action.operands() { succeeds and result == action }
  }

  match kind {
    :sale => :sale(Sale.from_fields(operands))
    :correct => {
      [number, _, _, _, _, _] = operands else fail Problem.bad_correction
      :correct(read_number(number), Sale.from_fields(operands[1..]))
    }
    :void => {
      [number] = operands else fail Problem.bad_void
      :void(read_number(number))
    }
  }
}

pub spec fn Entry.fields(self) -> [[u8]] {
  match @action {
    :sale(_) => [@id] + @action.operands()
    :correct(_, _) => [@id, "correct"] + @action.operands()
    :void(_) => [@id, "void"] + @action.operands()
  }
}

pub fn Entry.from_fields(fields: [Str]) -> Entry {
  claim every entry: Entry {
    if fields == entry.fields() { succeeds and result == entry }
  }

  id = read_id(fields.first() else fail Problem.bad_shape)
  action = match fields {
    [_, "correct", _, _, _, _, _, _] => Action.from_operands(:correct, fields[2..])
    [_, "void", _] => Action.from_operands(:void, fields[2..])
    else => Action.from_operands(:sale, fields[1..])
  }

  Entry { id, action }
}

pub fn Entry.to_fields(self) -> Text {
  claim splits_into(result, @fields())

  operands = @action.to_operands()
  if @action is :sale(_) { "{@id}\t{operands}" } else { "{@id}\t{@action.kind().name}\t{operands}" }
}
