import ./goods { Good }
import ./stock { Carton }

const yorks = Customer { name: "Yorks", patience: 12, refuses: [], meals: [:pancakes, :pancakes] }

// Serves a customer at a counter with plenty of each of `goods`, and returns the packs sold.
fn Diary.visit(edit self, customer: Customer, goods: [Good]) -> Int {
  var stock = Stock()
  stock.receive(goods.map(good => Carton { good, packs: 5 }))
  @serve(edit stock, customer)
  Good.all.sum(good => stock.sold.of(good))
}

test "a grudge grows by 3 for a lost meal and 1 for a swap, and a good meal takes 1 off" {
  var diary = Diary {}
  expect diary.visit(yorks, Good.all) == 6
  expect diary.visit(yorks, []) == 0
  expect diary.visit(yorks, [:flour, :eggs, :milk_powder]) == 6
  expect diary.visit(yorks, Good.all) == 6
  expect diary.visits.filter_map(visit => visit.grudge) == [0, 6, 8, 6]
}

test "a family whose patience has run out stays away, and what it wanted is still written down" {
  var diary = Diary {}
  for _ in 0..2 { _ = diary.visit(yorks, []) }
  for _ in 0..9 { expect diary.visit(yorks, Good.all) == 0 }
  expect diary.visits[1].errands is not none and diary.visits[2].errands is none
  expect diary.visits[10].customer.meals == [:pancakes, :pancakes]
}

test "a family that's one short of its patience still comes" {
  var diary = Diary { grudges: Map.of_pairs([("Yorks", 11), ("Singhs", 99)]) }
  expect diary.visit(yorks, Good.all) == 6
}

test "travelers hold no grudge" {
  var diary = Diary {}
  truckie = Customer { ..yorks, name: "A truckie", patience: none }
  for _ in 0..9 { _ = diary.visit(truckie, []) }
  expect diary.visit(truckie, Good.all) == 6 and diary.grudges.is_empty()
}

test "a customer goes without sooner than take a substitute that they refuse" {
  var diary = Diary {}
  fussy = Customer { ..yorks, refuses: [:milk_powder] }
  expect diary.visit(fussy, [:flour, :eggs, :milk_powder]) == 0
  expect diary.grudge("Yorks") == 6
}
