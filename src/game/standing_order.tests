fn stock_of(packs: [(Good, Packs)]) -> Stock {
  var stock = Stock()
  stock.receive(packs.map(it => Carton { good: it.0, packs: it.1 }))
  stock
}

fn brought(stock: Stock, levels: [(Good, Packs)]) -> List<(Good, Packs)> {
  standing = StandingOrder { levels: Map.of_pairs(levels), wait: true }
  standing.top_up(stock).map(carton => (carton.good, carton.packs))
}

test "each good is brought up to its level, counting old stock, and one that's over it gets none" {
  var stock = stock_of([(:milk, 2), (:tea, 12), (:rice, 5)])
  for _ in 0..8 { stock.end_day() }  // It's the milk's last day.
  expect brought(stock, [(:tea, 10), (:chips, 3), (:milk, 6), (:eggs, 0)])
    == [(:milk, 4), (:chips, 3)]
  expect brought(stock, []).is_empty()
}

test "a tie goes to the first in the catalog, whatever the order of the levels" {
  expect brought(stock_of([(:tea, 297)]), [(:rice, 10), (:pasta, 10)]) == [(:pasta, 2), (:rice, 1)]

  // A third of 3 is just as much as a third of 6.
  expect brought(stock_of([(:tea, 296), (:pasta, 2), (:rice, 1)]), [(:rice, 3), (:pasta, 6)])
    == [(:pasta, 1)]
}

test "fractions that are a hair apart aren't a tie" {
  // 148/149 is less than 149/150, by about 0.00004.
  stock = stock_of([(:pasta, 149), (:rice, 148), (:tea, 2)])
  expect brought(stock, [(:pasta, 150), (:rice, 149)]) == [(:rice, 1)]
}

test "room that's too small for the emptiest good goes to the next" {
  stock = stock_of([(:tea, 290), (:rice, 8)])
  expect brought(stock, [(:potatoes, 5), (:rice, 12)]) == [(:rice, 2)]
}

// NOTES.md's rule for sharing out room, word for word. Each pack is really delivered, so keep this
// apart from `top_up`.
fn share_out_slowly(edit stock: Stock, levels: Map<Good, Packs>) {
  loop {
    open = Good.all.filter(good => {
      stock.on_hand(good) < (levels.get(good) else 0)
        and stock.has_room([Carton { good, packs: 1 }], good.storage)
    })

    // Two fractions with such small parts are only the same float if they're equal.
    good = open.min_by(it => F64(stock.on_hand(it)) / F64(levels[it])) else return
    stock.receive([Carton { good, packs: 1 }])
  }
}

type Few = Int where 0 <= it <= 12
type Gap = Int where 0 <= it <= 40

test "a top-up agrees with delivering one pack at a time, on a counter that's nearly full" (
  goods: List<(Good, Few, Few)>,
  shelf_gap: Gap,
  freezer_gap: Gap,
) {
  var stock = Stock(), levels = Map<Good, Packs>()
  for (good, on_hand, level) in goods {
    levels[good] = level
    carton = Carton { good, packs: on_hand / 2 }
    if stock.has_room([carton], good.storage) { stock.receive([carton]) }
  }

  for (good, gap) in [(Good.tea, shelf_gap), (Good.mince, freezer_gap)] {
    stock.receive([Carton { good, packs: max(stock.free_slots(good.storage) - gap, 0) }])
  }

  var slow = copy stock
  share_out_slowly(edit slow, levels)
  stock.receive(StandingOrder { levels, wait: true }.top_up(stock))
  for good in Good.all { expect stock.on_hand(good) == slow.on_hand(good) }
}
