import ./stock { Carton }

// Shops for spag bol at a counter with one pack of each of `goods`, and returns what was sold.
fn spag_bol_from(goods: [Good], refuses: [Good]) -> (Outcome, List<Good>) {
  var stock = Stock()
  stock.receive(goods.map(good => Carton { good, packs: 1 }))
  errand = shop_for(edit stock, :spag_bol, refuses)
  (errand.outcome(), Good.all.filter(good => stock.sold.of(good) > 0))
}

test "a customer takes their first choices" {
  expect spag_bol_from(Good.all, []) == (:as_wanted, [:tomatoes, :pasta, :mince])
}

test "a customer settles for the best substitute that they accept" {
  goods: List<Good> = [:pasta, :tomatoes, :tinned_beef, :sausages]
  expect spag_bol_from(goods, []) == (:swapped, [:tomatoes, :pasta, :sausages])
  expect spag_bol_from(goods, [:sausages]) == (:swapped, [:tomatoes, :pasta, :tinned_beef])
  expect spag_bol_from(goods, [:sausages, :tinned_beef]) == (:gave_up, [])
}

test "one missing ingredient loses the sale of the others" {
  expect spag_bol_from([:pasta, :mince], []) == (:gave_up, [])
  expect spag_bol_from([], []) == (:gave_up, [])
}

test "a good that's refused as a substitute is still bought where the meal calls for it" {
  expect spag_bol_from(Good.all, Good.all) == (:as_wanted, [:tomatoes, :pasta, :mince])
}

test "no meal needs one last pack twice" (missing: List<Good>, meal: Meal) {
  var stock = Stock()
  stock.receive(Good.all.filter(it => not missing.has(it)).map(good => Carton { good, packs: 1 }))
  for _ in 0..3 { _ = shop_for(edit stock, meal, []) }
  expect shop_for(edit stock, meal, []).outcome() == :gave_up
}
