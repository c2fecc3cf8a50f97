// A made-up auction for the drill, and the check of its books.
import random
import ./sale { Action, Kilograms, Money, Name, Price, Sale, Weight }

const boats: List<Name> = [
  "Marie", "Freja", "Northern Star", "Søstjernen", "Girl Rona", "Guillemot",
]

const catches: List<Name> = ["cod", "haddock", "hake", "monkfish", "plaice", "turbot", "sea bass"]
const buyers: List<Name> = ["Olsen", "Harbour Grill", "MacLeod", "Duarte", "The Smokehouse"]

// What one clerk typed, and the number that it saw each sale confirmed under, in the same order.
pub type Notebook { pub entered: List<Action> = [], pub confirmed: List<Int> = [] }

// Makes up the clerk's next lot, and returns the line to type. One in five is just like the last,
// as when a buyer takes several boxes.
pub fn Notebook.enter_lot(edit self, edit rng: random.Rng) -> Text {
  lot = if @entered.last() is some(:sale(last)) and rng.below(5) == 0 {
    copy last
  } else {
    new_lot(edit rng)
  }

  @entered.push(:sale(lot))
  "{lot.boat}, {lot.species}, {lot.weight}, {lot.buyer}, {lot.price}\n"
}

fn new_lot(edit rng: random.Rng) -> Sale {
  Sale {
    boat: boats[rng.below(boats.size)],
    species: catches[rng.below(catches.size)],
    weight: Weight(Kilograms.units(100 * (10 + rng.below(600)))),
    buyer: buyers[rng.below(buyers.size)],
    price: Price(Money.units(50 * (20 + rng.below(900)))),
  }
}

// Counts the sales that have the same details as their clerk's last one.
pub fn Notebook.count_twins(self) -> Int {
  var twins = 0
  for at in 1..@entered.size {
    if @entered[at] == @entered[at - 1] { twins += 1 }
  }

  twins
}

// Compares the ledger's sales, in order, with what the clerks typed and saw, and returns each
// discrepancy. It pays no heed to ids, so it doesn't share the daemon's idea of a retry.
pub fn audit(notebooks: [Notebook], ledger: [Action]) -> List<Text> {
  var findings = List<Text>(), times_confirmed = List.filled(ledger.size, 0)
  for clerk, notebook in notebooks {
    (entered, confirmed) = (notebook.entered.size, notebook.confirmed.size)
    if entered != confirmed {
      findings.push("clerk {clerk + 1} entered {entered} sales, and saw {confirmed} confirmed")
    }

    for at, number in notebook.confirmed {
      if not 1 <= number <= ledger.size {
        findings.push("#{number} was confirmed, but isn't in the ledger")
        continue
      }

      times_confirmed[number - 1] += 1
      if notebook.entered.get(at) != ledger[number - 1] {
        findings.push("#{number} isn't the sale that clerk {clerk + 1} entered")
      }
    }
  }

  for place, times in times_confirmed {
    if times == 0 {
      findings.push("#{place + 1} is in the ledger, but no clerk saw it confirmed")
    }

    if times > 1 { findings.push("#{place + 1} stands for {times} sales") }
  }

  findings
}
