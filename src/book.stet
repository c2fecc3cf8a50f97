// The entries that have been recorded, the rule that tells a retry from a new one, and the rule for
// what a change may replace.
import ./sale { Action, Entry, Id, Number, Replaced, Sale }

// An entry's number is its place in `entries`, counting from 1. A sale and its changes share the
// sale's own number as their *first*.
pub type Book {
  pub readonly entries: List<Entry> = [],
  places: Map<Id, Size> = Map(),
  firsts: Map<Int, Int> = Map(),   // for each change
  latests: Map<Int, Int> = Map(),  // for each sale that has been changed, by its first number
}
  claim every place, entry in @entries { @places.get(entry.id) == place }
  claim every id, place in @places { place < @entries.size and @entries[place].id == id }

  // Each entry kept the rules when it was recorded.
  claim every place, entry in @entries { can_follow(@entries[..place], entry) }

  // A sale is its own first, and a change has the first of the entry that it replaces.
  claim every number, _ in @firsts { 1 <= number <= @entries.size }
  claim every place, entry in @entries {
    @firsts.get(place + 1) == entry.action.replaces().map(named => follow(@firsts, named))
  }

  // A sale's latest is the last of its entries, and the only one that hasn't been replaced.
  claim every first, _ in @latests { 1 <= first <= @entries.size }
  claim every number in 1..=@entries.size {
    first = follow(@firsts, number)
    latest = follow(@latests, first)
    1 <= first <= number <= latest <= @entries.size
      and @entries[first - 1].action is :sale(_)
      and follow(@firsts, latest) == first
      and is_replaced(@entries, number) == (number != latest)
  }

pub type Verdict =
  | recorded(number: Int)  // a new entry
  | repeated(number: Int)  // a retry of an entry that's in the book
  | conflict               // the id belongs to an entry with other details
  | refused(Refusal)       // a new change, which can't replace the entry that it names

pub type Refusal =
  | missing(number: Int)
  | replaced(number: Int, latest: Int)
  | already_void(number: Int)

// A sale that isn't void, with its first number and its latest details.
pub data Standing { number: Int, sale: read Sale }

pub fn Book.new() -> Book { Book {} }

pub spec fn has_id(entries: [Entry], id: Str) -> Bool {
  any entry in entries { entry.id == id }
}

pub spec fn is_replaced(entries: [Entry], number: Int) -> Bool {
  any entry in entries { entry.action.replaces() == number }
}

// Whether an entry may be recorded right after these ones.
pub spec fn can_follow(entries: [Entry], entry: Entry) -> Bool {
  if has_id(entries, entry.id) { return false }
  number = entry.action.replaces() else return true
  number <= entries.size
    and not is_replaced(entries, number)
    and not (entry.action is :void(_) and entries[number - 1].action is :void(_))
}

pub spec fn can_all_follow(entries: [Entry], later: [Entry]) -> Bool {
  every at, entry in later { can_follow(entries + later[..at], entry) }
}

fn follow(links: Map<Int, Int>, number: Int) -> Int { links.get(number) else number }

fn Book.first_of(self, number: Int) -> Int { follow(@firsts, number) }

// The number of the latest entry for the sale that this entry is about.
fn Book.latest_of(self, number: Int) -> Int { follow(@latests, @first_of(number)) }

// Whether the book bears out what a clerk is told about an entry.
pub spec fn Book.bears_out(self, entry: Entry, verdict: Verdict) -> Bool {
  match verdict {
    :recorded(number) | :repeated(number) => {
      1 <= number <= @entries.size and @entries[number - 1] == entry
    }
    :conflict => any other in @entries { other.id == entry.id and other.action != entry.action }
    :refused(:missing(number)) => entry.action.replaces() == number
    :refused(:replaced(number, latest)) => {
      entry.action.replaces() == number
        and number < latest <= @entries.size
        and is_replaced(@entries, number)
    }
    :refused(:already_void(number)) => {
      entry.action is :void(named)
        and named == number
        and @entries.get(number - 1)?.action is some(:void(_))
    }
  }
}

pub fn Book.admit(edit self, entry: Entry) -> Verdict {
  claim @bears_out(entry, result)

  // A sale with a new id counts, whatever its details, and so does a change that keeps the rules.
  // Nothing else changes the book.
  claim (result is :recorded(_)) == can_follow(old @entries, entry)
  claim @entries == if result is :recorded(_) { old @entries + [entry] } else { old @entries }

  // A retry is always recognized, even if its entry has been replaced since.
  claim (result is :repeated(_)) == (old @entries).has(entry)

  // A refusal's reason is true.
  claim if result is :refused(:missing(number)) { number > @entries.size }
  claim if result is :refused(:replaced(number, latest)) { latest == @latest_of(number) }

  if @places.get(entry.id) is some(place) {
    return if @entries[place].action == entry.action { :repeated(place + 1) } else { :conflict }
  }

  number = @entries.size + 1
  if entry.action.replaces() is some(replaced) {
    objection = refusal(entry.action, replaced, @entries.get(replaced - 1), @latest_of(replaced))
    if objection is some(reason) { return :refused(reason) }
    first = @first_of(replaced)
    @firsts[number] = first
    @latests[first] = number
  }

  @places[entry.id] = @entries.size
  @entries.push(entry)
  :recorded(number)
}

// Returns why a change can't replace the entry with this number, or none if it can. `named` is that
// entry, if there is one, and `latest` is the number of its sale's latest.
fn refusal(change: Action, number: Number, named: read Entry?, latest: Int) -> Refusal? {
  entry = named else return :missing(number)
  if latest != number { return :replaced(number, latest) }
  if change is :void(_) and entry.action is :void(_) { :already_void(number) } else { none }
}

// Admits a batch in order, so that a retry is recognized even beside its first try, and a change is
// judged after the entries before it.
pub fn Book.admit_all(edit self, batch: [Entry]) -> List<Verdict> {
  claim result.size == batch.size
  claim every at, entry in batch { @bears_out(entry, result[at]) }

  // No earlier entry is lost, changed or renumbered, and none is made up.
  claim @entries.size >= old @entries.size and @entries[..old @entries.size] == old @entries
  claim every entry in @entries[old @entries.size..] { batch.has(entry) }

  // Each entry is judged against just the ones that were recorded before it.
  claim @entries.size == old @entries.size + count_recorded(result)
  claim every at, entry in batch {
    earlier = @entries[..old @entries.size + count_recorded(result[..at])]
    (result[at] is :recorded(_)) == can_follow(earlier, entry)
      and (result[at] is :repeated(_)) == earlier.has(entry)
  }

  var verdicts = List<Verdict>()
  for entry in batch { verdicts.push(@admit(entry)) }
  verdicts
}

spec fn count_recorded(verdicts: [Verdict]) -> Int {
  verdicts.count(verdict => verdict is :recorded(_))
}

pub fn Book.join(edit self, later: [Entry]) {
  proved require can_all_follow(@entries, later)
  claim @entries == old @entries + later

  for entry in later { _ = @admit(entry) }
}

// What the entry with this number took the place of, or none if it's a sale.
pub fn Book.replaced_by(self, number: Int) -> Replaced? {
  require 1 <= number <= @entries.size
  claim match @entries[number - 1].action {
    :sale(_) => result is none
    :correct(named, _) | :void(named) => match @entries[named - 1].action {
      :sale(sale) | :correct(_, sale) => result is some(:details(was)) and was == sale
      :void(_) => result is some(:void)
    }
  }

  replaced = try @entries[number - 1].action.replaces()
  @entries[replaced - 1].action.as_replaced()
}

// The sales that count, in the order that they were first recorded.
pub fn Book.standing(self) -> List<Standing> {
  // No sale counts twice, and each one counts as its latest entry has it.
  claim every at in 1..result.size { result[at - 1].number < result[at].number }
  claim every standing in result { @stands_as(standing.number, standing.sale) }

  // Only a void sale is left out.
  claim every place, entry in @entries {
    if entry.action is :sale(_) and @entries[@latest_of(place + 1) - 1].action is not :void(_) {
      any standing in result { standing.number == place + 1 }
    }
  }

  var sales = List<Standing>()
  for place, entry in @entries {
    if entry.action is not :sale(_) { continue }
    latest = @entries[@latest_of(place + 1) - 1]
    if latest.action.details() is some(sale) { sales.push(Standing { number: place + 1, sale }) }
  }

  sales
}

// Whether this is a sale's first number, and its latest entry has these details.
spec fn Book.stands_as(self, number: Int, sale: Sale) -> Bool {
  1 <= number <= @entries.size
    and @entries[number - 1].action is :sale(_)
    and @entries[@latest_of(number) - 1].action is :sale(latest) | :correct(_, latest)
    and latest == sale
}

// Entries that could be joined to a book. Trying them on a copy of it would double its memory.
pub type Sequel {
  pub readonly entries: List<Entry> = [],
  ids: Set<Id> = Set(),
  replaced: Set<Int> = Set(),
}
  claim every entry in @entries { @ids.has(entry.id) }
  claim every id in @ids { has_id(@entries, id) }
  claim every number: Int { @replaced.has(number) == is_replaced(@entries, number) }

pub fn Sequel.new() -> Sequel { Sequel {} }

// Adds the entry if the book would record it after the ones that are here, and says whether it did.
pub fn Sequel.add(edit self, book: Book, entry: Entry) -> Bool {
  claim result == can_follow(book.entries + old @entries, entry)
  claim @entries == if result { old @entries + [entry] } else { old @entries }

  if book.places.has(entry.id) or @ids.has(entry.id) { return false }
  if entry.action.replaces() is some(number) {
    // The book doesn't know of the changes that are here.
    if @replaced.has(number) { return false }
    (named, latest) = (@entry_at(book, number), book.latest_of(number))
    if refusal(entry.action, number, named, latest) is not none { return false }
    @replaced.add(number)
  }

  @ids.add(entry.id)
  @entries.push(entry)
  true
}

// The entry that would have this number, once the sequel is joined to the book.
fn Sequel.entry_at(self, book: Book, number: Number) -> read Entry? {
  book.entries.get(number - 1) else @entries.get(number - book.entries.size - 1)
}

pub proof fn no_entry_is_recorded_twice(book: Book, first: Size, second: Size) {
  require first < second < book.entries.size
  claim book.entries[first].id != book.entries[second].id
}

pub proof fn no_entry_is_replaced_twice(book: Book, first: Size, second: Size) {
  require first < second < book.entries.size
  claim if book.entries[first].action.replaces() is some(number) {
    book.entries[second].action.replaces() != number
  }
}
