import ./sale { Sale }

fn cod_from(boat: sale.Name) -> Sale {
  Sale { boat, species: "cod", weight: 40, buyer: "Olsen", price: 180 }
}

fn lot(id: Id, boat: sale.Name) -> Entry { Entry { id, action: :sale(cod_from(boat)) } }

test "a retry is recorded once, and two sales with the same details both count" {
  var book = Book.new()
  expect book.admit_all([lot("a", "Marie"), lot("b", "Marie"), lot("a", "Marie")])
    == [:recorded(1), :recorded(2), :repeated(1)]
  expect book.admit(lot("b", "Marie")) == :repeated(2)
  expect book.entries == [lot("a", "Marie"), lot("b", "Marie")]
}

test "an id can't be used for another sale" {
  var book = Book.new()
  expect book.admit_all([lot("a", "Marie"), lot("a", "Freja")]) == [:recorded(1), :conflict]
  expect book.entries == [lot("a", "Marie")]
}

test "a sequel takes an id that's new both to the book and to itself" {
  var book = Book.new(), sequel = Sequel.new()
  _ = book.admit(lot("a", "Marie"))
  expect not sequel.add(book, lot("a", "Marie")) and sequel.add(book, lot("b", "Marie"))
  expect not sequel.add(book, lot("b", "Freja")) and sequel.entries == [lot("b", "Marie")]
}

fn correct(id: Id, number: Number, boat: sale.Name) -> Entry {
  Entry { id, action: :correct(number, cod_from(boat)) }
}

fn void(id: Id, number: Number) -> Entry { Entry { id, action: :void(number) } }

fn Book.boats(self) -> Text {
  @standing().map(standing => "{standing.number} {standing.sale.boat}").join(", ")
}

test "a change replaces its sale's latest entry, and a refused one takes no number" {
  var book = Book.new()
  _ = book.admit_all([lot("a", "Marie"), lot("b", "Bo"), correct("c", 1, "Freja"), void("d", 2)])
  expect book.boats() == "1 Freja"
  expect book.admit_all([
    void("e", 1),
    void("f", 4),
    void("g", 5),
    correct("h", 4, "Cy"),
    void("i", 2),
    void("j", 4),
  ])
    == [
      :refused(:replaced(1, 3)),
      :refused(:already_void(4)),
      :refused(:missing(5)),
      :recorded(5),
      :refused(:replaced(2, 5)),
      :refused(:replaced(4, 5)),
    ]

  expect book.admit_all([void("d", 2), lot("b", "Bo"), void("a", 3)])
    == [:repeated(4), :repeated(2), :conflict]
  expect book.boats() == "1 Freja, 2 Cy"
}
