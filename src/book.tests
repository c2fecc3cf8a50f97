import ./sale { Sale }

fn cod_from(boat: sale.Name) -> Sale {
  Sale { boat, species: "cod", weight: 40, buyer: "Olsen", price: 180 }
}

fn lot(id: Id, boat: sale.Name) -> Entry { Entry { id, action: :sale(cod_from(boat)) } }

test "a retry is recorded once, and two sales with the same details both count" {
  var book = Book.new()
  expect book.admit_all([lot("a", "Marie"), lot("b", "Marie"), lot("a", "Marie")])
    == [:recorded(1), :recorded(2), :repeated(1)]
  expect book.admit(lot("b", "Marie")) == :repeated(2)
  expect book.entries == [lot("a", "Marie"), lot("b", "Marie")]
}

test "an id can't be used for another sale" {
  var book = Book.new()
  expect book.admit_all([lot("a", "Marie"), lot("a", "Freja")]) == [:recorded(1), :conflict]
  expect book.entries == [lot("a", "Marie")]
}

test "a sequel takes an id that's new both to the book and to itself" {
  var book = Book.new(), sequel = Sequel.new()
  _ = book.admit(lot("a", "Marie"))
  expect not sequel.add(book, lot("a", "Marie")) and sequel.add(book, lot("b", "Marie"))
  expect not sequel.add(book, lot("b", "Freja")) and sequel.entries == [lot("b", "Marie")]
}
