import ./samples

const cod = Action.sale(samples.cod)
const hake = Action.sale(Sale { ..samples.cod, species: "hake" })

// The first clerk sold two identical lots of cod, and the second some hake.
fn notebooks(first: List<Int>, second: List<Int>) -> List<Notebook> {
  [
    Notebook { entered: [cod, cod], answers: first.map(number => Answer.confirmed(number, none)) },
    Notebook { entered: [hake], answers: second.map(number => Answer.confirmed(number, none)) },
  ]
}

test "books that balance have no findings" {
  expect audit(notebooks([1, 3], [2]), [cod, hake, cod]) == []
}

test "the audit finds a confirmed sale that was lost" {
  expect audit(notebooks([1, 3], [2]), [cod, hake]) == ["#3 was confirmed, but isn't in the ledger"]
}

test "the audit finds a retry that was recorded twice" {
  expect audit(notebooks([1, 3], [4]), [cod, hake, cod, hake])
    == ["#2 is in the ledger, but no clerk saw it confirmed"]
}

test "the audit finds identical sales that were taken for one" {
  expect audit(notebooks([1, 1], [2]), [cod, hake]) == ["#1 stands for 2 sales"]
}

test "the audit finds a sale that was changed" {
  expect audit(notebooks([1, 3], [2]), [cod, cod, cod])
    == ["#2 isn't the sale that clerk 2 entered"]
}

test "the audit finds a sale that was never confirmed" {
  expect audit(notebooks([1, 2], []), [cod, cod]) == ["clerk 2 made 1 entries, and saw 0 answered"]
}

test "made-up lots can be typed, and some are twins" {
  var rng = random.new(1), notebook = Notebook {}
  for at in 0..100 {
    expect Action.from_typed(notebook.enter_lot(edit rng)) == notebook.entered[at]
  }

  expect 10 <= notebook.count_twins() <= 30
}

const was_cod = "41.500 kg of cod from Marie to Olsen at 180.00"
const lighter = Sale { ..samples.cod, weight: 0.005, price: 1 }

// One clerk sells two lots and voids the first. The other has this change, with this answer.
fn audit_rival(change: Action, answer: Answer, recorded: [Action] = []) -> List<Text> {
  first = Notebook {
    entered: [cod, hake, :void(1)],
    answers: [:confirmed(1, none), :confirmed(2, none), :confirmed(3, was_cod)],
  }

  audit([first, Notebook { entered: [change], answers: [answer] }], first.entered + recorded)
}

test "changes that keep the rules, and fair refusals, have no findings" {
  expect audit_rival(:correct(3, lighter), :confirmed(4, "void"), [:correct(3, lighter)]) == []
  expect audit_rival(:void(1), :refused("#1 was replaced, and the latest is #3")) == []
  expect audit_rival(:void(3), :refused("#3 is already void")) == []
}

test "the audit finds a change that should have been refused" {
  expect audit_rival(:void(1), :confirmed(4, was_cod), [:void(1)]) == ["#1 was replaced twice"]
  expect audit_rival(:void(3), :confirmed(4, "void"), [:void(3)]) == ["#4 voids a void"]
  expect audit_rival(:void(5), :confirmed(4, none), [:void(5)])
    == ["#4 replaces #5, which isn't before it"]
}

test "the audit finds a change that shouldn't have been refused" {
  (change, reason) = each<(Action, Text)>(
    (:void(2), "#2 was replaced, and the latest is #3"),
    (:void(2), "#2 is already void"),
    (:void(2), "there is no #2"),
    (:correct(3, lighter), "#3 is already void"),
    (cod, "#1 was replaced, and the latest is #3"),
  )

  expect audit_rival(change, :refused(reason)) == ["clerk 2 was wrongly refused: {reason}"]
}

test "the audit finds a clerk who was shown the wrong details" {
  expect audit_rival(:void(2), :confirmed(4, was_cod), [:void(2)])
    == ["#4 didn't replace what clerk 2 was shown"]
}

test "the expected totals have each sale as its latest entry does" {
  expect expected_totals([cod, hake, cod, :void(1), :correct(2, lighter)], sale => sale.buyer)
    == "name,sales,weight,amount\nOlsen,2,41.505,7470.01\n,2,41.505,7470.01\n"
}

test "made-up changes can be typed, and some are voids" {
  var rng = random.new(1), notebook = Notebook {}
  for at in 0..100 {
    expect Action.from_typed(notebook.enter_change(7, edit rng)) == notebook.entered[at]
  }

  expect 20 <= notebook.entered.count(action => action == :void(7)) <= 50
}
