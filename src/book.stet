// The sales that have been recorded, and the rule that tells a retry from a new sale.
import ./sale { Entry, Id }

// A sale's number is its place in `entries`, counting from 1.
pub type Book { pub readonly entries: List<Entry> = [], places: Map<Id, Size> = Map() }
  claim every place, entry in @entries { @places.get(entry.id) == place }
  claim every id, place in @places { place < @entries.size and @entries[place].id == id }

pub type Verdict =
  | recorded(number: Int)  // a new sale
  | repeated(number: Int)  // a retry of a sale that's in the book
  | conflict               // the id belongs to a sale with other details

pub fn Book.new() -> Book { Book {} }

pub spec fn has_id(entries: [Entry], id: Str) -> Bool {
  any entry in entries { entry.id == id }
}

// Whether an entry may be recorded right after these ones.
pub spec fn can_follow(entries: [Entry], entry: Entry) -> Bool { not has_id(entries, entry.id) }

pub spec fn can_all_follow(entries: [Entry], later: [Entry]) -> Bool {
  every at, entry in later { can_follow(entries + later[..at], entry) }
}

// Whether the book bears out what a clerk is told about an entry.
pub spec fn Book.bears_out(self, entry: Entry, verdict: Verdict) -> Bool {
  match verdict {
    :recorded(number) | :repeated(number) => {
      1 <= number <= @entries.size and @entries[number - 1] == entry
    }
    :conflict => any other in @entries { other.id == entry.id and other.action != entry.action }
  }
}

pub fn Book.admit(edit self, entry: Entry) -> Verdict {
  claim @bears_out(entry, result)

  // An entry with a new id counts, whatever its details, and nothing else changes the book.
  claim (result is :recorded(_)) == can_follow(old @entries, entry)
  claim @entries == if result is :recorded(_) { old @entries + [entry] } else { old @entries }

  if @places.get(entry.id) is some(place) {
    return if @entries[place].action == entry.action { :repeated(place + 1) } else { :conflict }
  }

  @places[entry.id] = @entries.size
  @entries.push(entry)
  :recorded(@entries.size)
}

// Admits a batch in order, so that a retry is recognized even beside its first try.
pub fn Book.admit_all(edit self, batch: [Entry]) -> List<Verdict> {
  claim result.size == batch.size
  claim every at, entry in batch { @bears_out(entry, result[at]) }

  // No earlier sale is lost, changed or renumbered, and none is made up.
  claim @entries.size >= old @entries.size and @entries[..old @entries.size] == old @entries
  claim every entry in @entries[old @entries.size..] { batch.has(entry) }

  var verdicts = List<Verdict>()
  for entry in batch { verdicts.push(@admit(entry)) }
  verdicts
}

pub fn Book.join(edit self, later: [Entry]) {
  proved require can_all_follow(@entries, later)
  claim @entries == old @entries + later

  for entry in later { _ = @admit(entry) }
}

// Entries that could be joined to a book. Trying them on a copy of it would double its memory.
pub type Sequel { pub readonly entries: List<Entry> = [], ids: Set<Id> = Set() }
  claim every entry in @entries { @ids.has(entry.id) }
  claim every id in @ids { has_id(@entries, id) }

pub fn Sequel.new() -> Sequel { Sequel {} }

// Adds the entry if the book would record it after the ones that are here, and says whether it did.
pub fn Sequel.add(edit self, book: Book, entry: Entry) -> Bool {
  claim result == can_follow(book.entries + old @entries, entry)
  claim @entries == if result { old @entries + [entry] } else { old @entries }

  if book.places.has(entry.id) or @ids.has(entry.id) { return false }
  @ids.add(entry.id)
  @entries.push(entry)
  true
}

pub proof fn no_entry_is_recorded_twice(book: Book, first: Size, second: Size) {
  require first < second < book.entries.size
  claim book.entries[first].id != book.entries[second].id
}
