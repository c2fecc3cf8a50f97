import ./sale { Sale }
import ./samples { cod }

fn lot(id: Id, boat: sale.Name) -> Entry { Entry { id, action: :sale(Sale { ..cod, boat }) } }

test "a retry is recorded once, and two sales with the same details both count" {
  var book = Book.new()
  expect book.admit_all([lot("a", "Marie"), lot("b", "Marie"), lot("a", "Marie")])
    == [:recorded(1), :recorded(2), :repeated(1)]
  expect book.admit(lot("b", "Marie")) == :repeated(2)
  expect book.entries == [lot("a", "Marie"), lot("b", "Marie")]
}

test "an id can't be used for another sale" {
  var book = Book.new()
  expect book.admit_all([lot("a", "Marie"), lot("a", "Freja")]) == [:recorded(1), :conflict]
  expect book.entries == [lot("a", "Marie")]
}

test "a sequel takes an id that's new both to the book and to itself" {
  var book = Book.new(), sequel = Sequel.new()
  _ = book.admit(lot("a", "Marie"))
  expect not sequel.add(book, lot("a", "Marie")) and sequel.add(book, lot("b", "Marie"))
  expect not sequel.add(book, lot("b", "Freja")) and sequel.entries == [lot("b", "Marie")]
}

fn correct(id: Id, number: Number, boat: sale.Name) -> Entry {
  Entry { id, action: :correct(number, Sale { ..cod, boat }) }
}

fn void(id: Id, number: Number) -> Entry { Entry { id, action: :void(number) } }

fn Book.boats(self) -> Text {
  @standing().map(standing => "{standing.number} {standing.sale.boat}").join(", ")
}

test "a change replaces its sale's latest entry, and a refused one takes no number" {
  var book = Book.new()
  _ = book.admit_all([lot("a", "Marie"), lot("b", "Bo"), correct("c", 1, "Freja"), void("d", 2)])
  expect book.boats() == "1 Freja"
  expect book.admit_all([
    void("e", 1),
    void("f", 4),
    void("g", 5),
    correct("h", 4, "Cy"),
    void("i", 2),
    void("j", 4),
  ])
    == [
      :refused(:replaced(1, 3)),
      :refused(:already_void(4)),
      :refused(:missing(5)),
      :recorded(5),
      :refused(:replaced(2, 5)),
      :refused(:replaced(4, 5)),
    ]

  expect book.admit_all([void("d", 2), lot("b", "Bo"), void("a", 3)])
    == [:repeated(4), :repeated(2), :conflict]
  expect book.boats() == "1 Freja, 2 Cy"
}

// A plain model, from the ticket's words. It keeps the numbers of each sale's entries in a list.
type Model { entries: List<Entry> = [], sales: List<List<Int>> = [] }

fn Model.admit(edit self, entry: Entry) -> Verdict {
  if @entries.find_where(other => other.id == entry.id) is some(place) {
    return if @entries[place] == entry { :repeated(place + 1) } else { :conflict }
  }

  match entry.action {
    :sale(_) => @sales.push([@entries.size + 1])
    :correct(named, _) | :void(named) => {
      at = @sales.find_where(numbers => numbers.has(named)) else return :refused(:missing(named))
      latest = @sales[at][@sales[at].size - 1]
      if latest != named { return :refused(:replaced(named, latest)) }
      if entry.action is :void(_) and @entries[named - 1].action is :void(_) {
        return :refused(:already_void(named))
      }

      @sales[at].push(@entries.size + 1)
    }
  }

  @entries.push(entry)
  :recorded(@entries.size)
}

fn Model.boats(self) -> Text {
  @sales
    .filter_map(numbers => match @entries[numbers[numbers.size - 1] - 1].action {
      :sale(sale) | :correct(_, sale) => some("{numbers[0]} {sale.boat}")
      :void(_) => none
    })
    .join(", ")
}

// A change names an entry by how far back it is, so that most name one that's there.
data Try { id: u8, kind: sale.Kind, back: u8 }

fn Try.after(self, count: Size) -> Entry {
  (id, named) = (Id("{@id % 32}"), Number(count + 1 - Int(@back) % min(count + 1, 5)))
  match @kind {
    :sale => lot(id, sale.Name("boat {@id}"))
    :correct => correct(id, named, sale.Name("boat {@id}"))
    :void => void(id, named)
  }
}

test "the book judges entries as a plain model does, and so does a sequel" (
  earlier: List<Try>,
  later: List<Try>,
) {
  var book = Book.new(), model = Model {}, sequel = Sequel.new()
  for attempt in earlier {
    entry = attempt.after(model.entries.size)
    expect book.admit(entry) == model.admit(entry) and book.boats() == model.boats()
  }

  for attempt in later {
    entry = attempt.after(model.entries.size)
    expect sequel.add(book, entry) == (model.admit(entry) is :recorded(_))
  }

  book.join(sequel.entries)
  expect book.entries == model.entries and book.boats() == model.boats()
}
