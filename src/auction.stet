// A made-up auction for the drill, and the check of its books.
import random
import ./sale { Action, Kilograms, Money, Name, Number, Price, Sale, Weight }

const boats: List<Name> = [
  "Marie", "Freja", "Northern Star", "Søstjernen", "Girl Rona", "Guillemot",
]

const catches: List<Name> = ["cod", "haddock", "hake", "monkfish", "plaice", "turbot", "sea bass"]
const buyers: List<Name> = ["Olsen", "Harbour Grill", "MacLeod", "Duarte", "The Smokehouse"]

// What a clerk's client said of an entry. `was` is how it described what a change replaced.
pub type Answer = confirmed(number: Int, was: Text?) | refused(reason: Text)

// What one clerk typed, and the answer that it saw to each entry, in the same order.
pub type Notebook { pub entered: List<Action> = [], pub answers: List<Answer> = [] }

// Makes up the clerk's next lot, and returns the line to type. One in five is just like the last,
// as when a buyer takes several boxes.
pub fn Notebook.enter_lot(edit self, edit rng: random.Rng) -> Text {
  previous = @entered.last_where(action => action is :sale(_))
  lot = if previous is some(:sale(last)) and rng.below(5) == 0 {
    copy last
  } else {
    new_lot(edit rng)
  }

  @entered.push(:sale(lot))
  "{as_typed(lot)}\n"
}

// Makes up a void or a correction of this entry, and returns the line to type.
pub fn Notebook.enter_change(edit self, number: Number, edit rng: random.Rng) -> Text {
  if rng.below(3) == 0 {
    @entered.push(:void(number))
    return "void {number}\n"
  }

  // Unlike a made-up lot's, this weight gives an amount that needs rounding.
  lot = Sale { ..new_lot(edit rng), weight: Weight(Kilograms.units(1 + rng.below(60_000))) }
  @entered.push(:correct(number, lot))
  "correct {number}, {as_typed(lot)}\n"
}

fn as_typed(lot: Sale) -> Text {
  "{lot.boat}, {lot.species}, {lot.weight}, {lot.buyer}, {lot.price}"
}

// Reads a client's line that confirms or refuses an entry. No made-up name has a colon or a
// bracket.
pub fn Answer.read(line: Str) -> Answer? {
  if line.strip_prefix("refused: ") is some(rest) {
    return :refused((try rest.cut_text(": ").1).cut_text(". It's kept in ").0)
  }

  number = try (try line.strip_prefix("confirmed #")).cut(':').0.cut(' ').0.to_int()
  :confirmed(number, line.cut_text(" (was ").1.map(was => Text(was.trim_suffix(")"))))
}

fn new_lot(edit rng: random.Rng) -> Sale {
  Sale {
    boat: boats[rng.below(boats.size)],
    species: catches[rng.below(catches.size)],
    weight: Weight(Kilograms.units(100 * (10 + rng.below(600)))),
    buyer: buyers[rng.below(buyers.size)],
    price: Price(Money.units(50 * (20 + rng.below(900)))),
  }
}

// Counts the sales that have the same details as their clerk's last one.
pub fn Notebook.count_twins(self) -> Int {
  sales = @entered.filter(action => action is :sale(_))
  var twins = 0
  for at in 1..sales.size {
    if sales[at] == sales[at - 1] { twins += 1 }
  }

  twins
}

// Compares the ledger's entries, in order, with what the clerks typed and saw, and returns each
// discrepancy. It pays no heed to ids, so it doesn't share the daemon's idea of a retry.
pub fn audit(notebooks: [Notebook], ledger: [Action]) -> List<Text> {
  var findings = List<Text>(), times_confirmed = List.filled(ledger.size, 0)
  for clerk, notebook in notebooks {
    (entered, answered) = (notebook.entered.size, notebook.answers.size)
    if entered != answered {
      findings.push("clerk {clerk + 1} made {entered} entries, and saw {answered} answered")
    }

    for at, answer in notebook.answers {
      typed = notebook.entered.get(at)
      match answer {
        :refused(reason) => if not (typed is some(action) and is_fair(reason, action, ledger)) {
          findings.push("clerk {clerk + 1} was wrongly refused: {reason}")
        }
        :confirmed(number, was) => {
          recorded = ledger.get(number - 1) else {
            findings.push("#{number} was confirmed, but isn't in the ledger")
            continue
          }

          times_confirmed[number - 1] += 1
          if typed != recorded {
            findings.push("#{number} isn't the sale that clerk {clerk + 1} entered")
          } else if was != replaced_by(recorded, ledger)?.as_replaced().describe() {
            findings.push("#{number} didn't replace what clerk {clerk + 1} was shown")
          }
        }
      }
    }
  }

  for place, times in times_confirmed {
    if times == 0 {
      findings.push("#{place + 1} is in the ledger, but no clerk saw it confirmed")
    }

    if times > 1 { findings.push("#{place + 1} stands for {times} sales") }
  }

  findings + audit_changes(ledger)
}

fn replaced_by(action: Action, ledger: [Action]) -> read Action? {
  ledger.get((try action.replaces()) - 1)
}

// The drill only changes entries that were confirmed, so none is ever missing.
fn is_fair(reason: Str, action: Action, ledger: [Action]) -> Bool {
  named = action.replaces() else return false
  if reason == "#{named} is already void" { return is_second_void(action, ledger) }
  digits = reason.strip_prefix("#{named} was replaced, and the latest is #") else return false

  // That entry has to lead back to the one that was named.
  var number = digits.parse_digits(10) else return false
  while ledger.get(number - 1)?.replaces() is some(earlier) and earlier < number {
    if earlier == named { return true }
    number = earlier
  }

  false
}

fn is_second_void(action: Action, ledger: [Action]) -> Bool {
  action is :void(_) and replaced_by(action, ledger) is some(:void(_))
}

fn audit_changes(ledger: [Action]) -> List<Text> {
  var findings = List<Text>(), replaced = Set<Number>()
  for place, action in ledger {
    named = action.replaces() else continue
    if named > place {
      findings.push("#{place + 1} replaces #{named}, which isn't before it")
    }

    if replaced.has(named) { findings.push("#{named} was replaced twice") }
    if is_second_void(action, ledger) { findings.push("#{place + 1} voids a void") }
    replaced.add(named)
  }

  findings
}

data Bill { sales: Int = 0, weight: Kilograms = 0, amount: Money = 0 }

fn Bill.add(edit self, sale: Sale) {
  @sales += 1
  @weight += sale.weight
  @amount += Money(sale.price).mul(Kilograms(sale.weight), :half_up) else panic("lots are small")
}

fn Bill.line(self, name: Str) -> Text { "{name},{@sales},{@weight},{@amount}\n" }

// What `totals` has to print for made-up lots, worked out without the book and its arithmetic.
pub fn expected_totals(ledger: [Action], name_of: fn(Sale) -> Text) -> Text {
  replaced = Set.of(ledger.filter_map(action => action.replaces()).map(number => Int(number)))
  var bills = Map<Text, Bill>(), sum = Bill {}
  for place, action in ledger {
    if action.details() is some(sale) and not replaced.has(place + 1) {
      bills.get_or_insert(name_of(sale), Bill {}).add(sale)
      sum.add(sale)
    }
  }

  lines = bills.keys().sorted().map(name => bills[name].line(name))
  "name,sales,weight,amount\n{lines.join("")}{sum.line("")}"
}
