import ./counter { Counter }
import ./district { Customer, District }
import ./stock { Carton, Stock }

// The Yorks come for pancakes, once for each list of what's in stock.
fn diary_of(shelves: [List<Good>]) -> Diary {
  yorks = Customer { name: "Yorks", patience: 12, refuses: [], meals: [:pancakes, :pancakes] }
  var diary = Diary {}
  for days_before, goods in shelves {
    var stock = Stock()
    for _ in 0..days_before { stock.end_day() }
    stock.receive(goods.map(good => Carton { good, packs: 2 }))
    diary.serve(edit stock, yorks)
  }

  diary
}

const all_three: List<Good> = [:flour, :eggs, :milk]
const with_powder: List<Good> = [:flour, :eggs, :milk_powder]

// Their grudge goes 2, 0, 2, 8, 14, and then they stay home.
fn sorry_diary() -> Diary {
  diary_of([with_powder, all_three, with_powder, [:milk], [:flour, :milk], all_three])
}

test "each errand has a story" {
  expect sorry_diary().visits[1..4].map(visit => story(errands_in([visit])[0])) == [
    "Got everything for pancakes.",
    "Made do for pancakes, with milk powder for milk.",
    "Gave up on pancakes: no flour or eggs.",
  ]
}

test "a family's reason for leaving goes back to when it was last content" {
  why = "In 3 visits they gave up on 4 meals for want of eggs and flour, "
    + "and made do without milk in 2 meals."
  expect departures(sorry_diary()) == [Departure { family: "Yorks", last_day: 5, why }]
  expect departures(diary_of([with_powder, []])).is_empty()
}

test "substitutes alone can wear a family out" {
  expect departures(diary_of(List.filled(6, with_powder))).map(it => it.why)
    == ["In 6 visits they made do without milk in 12 meals."]
}

test "demand counts what was wanted, whatever came of it" {
  diary = sorry_diary()
  expect meal_counts(diary.visits)
    == MealCounts { wanted: 12, as_wanted: 2, swapped: 4, gave_up: 4, stayed_away: 2 }
  goods = demand(diary)
  expect goods[:milk] == Demand { wanted: 12, bought: 2, swapped: 4, put_back: 4, stayed_away: 2 }
  expect goods[:eggs] == Demand { wanted: 12, bought: 6, missing: 4, stayed_away: 2 }
  expect goods[:milk_powder] == Demand { sold_as_substitute: 4 }
}

type Level = Int where 0 <= it <= 7

// Tops every good up to `level` for three fortnights.
fn play(seed: i128, level: Level) -> (Counter, Diary) {
  var counter = Counter("Dingo Flat", "ann"), diary = Diary {}
  for _ in 0..3 {
    counter.place_order(Good.all.map(good => Carton {
      good,
      packs: level - counter.stock.on_hand(good),
    }))

    counter.trade_fortnight(District(seed, 3), edit diary)
  }

  (counter, diary)
}

test "demand adds up, matches the register, and doesn't depend on the stock" (
  seed: i128,
  level: Level,
) {
  (counter, diary) = play(seed, level)
  (_, bare_diary) = play(seed, 0)
  bare = demand(bare_diary)
  for good, it in demand(diary) {
    expect it.wanted == it.bought + it.swapped + it.missing + it.put_back + it.stayed_away
    expect it.bought + it.sold_as_substitute == counter.stock.sold.of(good)
    expect it.wanted == bare[good].wanted
  }

  expect departures(bare_diary).size == 8
}
