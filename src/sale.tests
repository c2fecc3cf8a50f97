import ./samples { cod }

test "a typed line is read" {
  expect Sale.from_typed(" Marie, cod,41.5 , Olsen, 180") == cod
  expect Sale.from_typed(`Søstjernen, sea bass, 0.001, "Berg, Lund & Co", 0`) == Sale {
    boat: "Søstjernen",
    species: "sea bass",
    weight: 0.001,
    buyer: "Berg, Lund & Co",
    price: 0,
  }

  expect cod.describe() == "41.500 kg of cod from Marie to Olsen at 180.00"
}

test "a decimal comma is refused, and doesn't shift the fields" {
  expect Sale.from_typed("Marie, cod, 41,5, Olsen, 180") fails :bad_shape
  expect Sale.from_typed("Marie, cod, 41, Olsen, 180,50") fails :bad_shape
}

test "a missing field or an open quote is refused" {
  expect Sale.from_typed(
    each("", "Marie, cod, 41.5, Olsen", `"Marie, cod, 1, Olsen, 2`)
  ) fails :bad_shape
}

test "a bad name is refused" {
  name = each("", " ", "a\tb", "a\u{1b}[2J", "x".repeat(201))
  expect Sale.from_typed("{name}, cod, 1, Olsen, 2") fails :bad_name
}

test "a number is never rounded or guessed" {
  weight = each("0", "-1", "1.0005", "heavy", "", "99999999999999999999")
  expect Sale.from_typed("Marie, cod, {weight}, Olsen, 2") fails :bad_weight
  price = each("-0.01", "1.005", "$2", "", "99999999999999999999")
  expect Sale.from_typed("Marie, cod, 1, Olsen, {price}") fails :bad_price
}

test "a bad id is refused" {
  id = each("", "a b", "../a", "x".repeat(65))
  expect Entry.from_fields([id, "Marie", "cod", "1", "Olsen", "2"]) fails :bad_id
}

test "an entry reads back from one line" (entry: Entry) {
  line = entry.to_fields()
  expect not line.has('\n') and not line.has('\r')
  expect Entry.from_fields(line.split('\t').list()) == entry
}

// A plain model of a number: a sign, and digits with one point among them, where the sign and the
// point are optional. Returns it in units of the last place, or none if it would need rounding.
fn plain_units(text: Str, places: Size) -> Int? {
  (sign, unsigned) = if text.strip_prefix("-") is some(rest) {
    (-1, rest)
  } else {
    (1, text.trim_prefix("+"))
  }

  (whole, after_point) = unsigned.cut('.')
  fraction = after_point else ""
  scaled = (try "{whole}{fraction}".parse_digits(10)) * Int(10).pow(places)
  divisor = Int(10).pow(fraction.size)
  if scaled % divisor == 0 { sign * scaled / divisor } else { none }
}

// Every text of at most `size` of these keys.
fn texts_of(keys: Str, size: Size) -> List<Text> {
  var texts: List<Text> = [""]
  if size == 0 { return texts }
  for rest in texts_of(keys, size - 1) {
    for key in keys.chars { texts.push("{key}{rest}") }
  }

  texts
}

test "a weight or a price is worth just what its digits say, and anything else is refused" {
  for text in texts_of("017.+-eE_x", 5) {
    weighed = ["a", "Marie", "cod", text[..], "Olsen", "2"]
    if plain_units(text, 3) is some(units) and units > 0 {
      expect Entry.from_fields(weighed).action is :sale(sale) and sale.weight.units == units
    } else {
      expect Entry.from_fields(weighed) fails :bad_weight
    }

    priced = ["a", "Marie", "cod", "1", "Olsen", text[..]]
    if plain_units(text, 2) is some(units) and units >= 0 {
      expect Entry.from_fields(priced).action is :sale(sale) and sale.price.units == units
    } else {
      expect Entry.from_fields(priced) fails :bad_price
    }
  }
}

test "a sale from a boat that's named as a change is, reads back as a sale" {
  boat = each<Name>("void", "correct")
  entry = Entry { id: "a", action: :sale(Sale { ..cod, boat, species: "1" }) }
  expect Entry.from_fields(entry.to_fields().split('\t').list()) == entry
}

test "a typed change is read, in any case and with or without #" {
  (front, number) = (each("", "  ", "\u{feff}"), each("12", "#12", "  012 ", "\t#12"))
  expect Action.from_typed("{front}{each("void", "VoId")} {number}") == :void(12)
  expect Action.from_typed("{front}CORRECT {number}, Marie, cod, 41.5, Olsen, 180")
    == :correct(12, cod)
}

test "a correction's details are read as a sale's are" {
  details = each(
    ` "Berg, Lund & Co" ,cod,.5,Olsen,0`,
    "void 1, cod, 1, #2, 3",
    "Marie, cod, 0, Olsen, 1",
    "Marie, cod, 1, Olsen, 1.005",
    " , cod, 1, Olsen, 1",
  )

  sale = Sale.from_typed(details) catch problem {
    expect Action.from_typed("correct 1,{details}") fails found and found == problem
    return
  }

  expect Action.from_typed("correct 1,{details}") == :correct(1, sale)
}

test "a line that begins as a change does is never a sale" (middle: Text) {
  start = "{each("void", " Correct")}{each(" ", "   ")}{each("0", "7", "#")}"
  action = Action.from_typed("{start}{middle}, cod, 1, Olsen, 1") catch _ { return }
  expect action is not :sale(_)
}

test "a change whose number isn't a whole one from 1 is refused" {
  number = each("0", "#", "# 1", "##1", "1 2", "1.0", "1e1", "9223372036854775808")
  expect Action.from_typed("void {number}") fails :bad_number
}

test "any other line is a sale, whatever its boat is called" {
  boat = each<Name>("void", "Void Star", "void1", "voided 1", "correct -1", "sale 1")
  expect Action.from_typed("{boat}, cod, 41.5, Olsen, 180") == :sale(Sale { ..cod, boat })
}
