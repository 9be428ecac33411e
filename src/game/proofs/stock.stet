// Lemmas about what trading leaves of a stock.
part of stock

proof fn one_sold(lots: [Lot], earlier: [Lot], at: Int, day: Int) {
  require 0 <= at < earlier.size and earlier[at].packs > 0
  require earlier[..at].all(it => it.packs_of(earlier[at].good) == 0)
  require identical(lots, earlier.with_item_at(at, Lot {
    ..earlier[at],
    packs: earlier[at].packs - 1,
  }))

  claim are_newest_of(lots, earlier, day)

  if at > 0 { one_sold(lots[1..], earlier[1..], at - 1, day) }
}

proof fn stale_dropped(lots: [Lot], today: Int, day: Int) {
  require day >= today
  claim are_newest_of(
    lots.filter(lot => lot.packs > 0 and today < lot.arrived + lot.good.keeps_days),
    lots,
    day,
  )

  if lots.size > 0 { stale_dropped(lots[1..], today, day) }
}

proof fn newest_of_newest(a: [Lot], b: [Lot], c: [Lot], day: Int) {
  require are_newest_of(a, b, day) and are_newest_of(b, c, day)
  claim are_newest_of(a, c, day)
  decreases c.size

  if c.size > 0 {
    if are_newest_of(b, c[1..], day) {
      newest_of_newest(a, b, c[1..], day)
    } else if are_newest_of(a, b[1..], day) {
      newest_of_newest(a, b[1..], c[1..], day)
    } else {
      newest_of_newest(a[1..], b[1..], c[1..], day)
    }
  }
}

// Since the oldest packs go first, how many are left of each good decides which they are.
proof fn newest_go_by_counts(a: [Lot], b: [Lot], earlier: [Lot], day: Int) {
  require are_newest_of(a, earlier, day) and are_newest_of(b, earlier, day)
  require every lot in a { lot.packs > 0 and day < lot.arrived + lot.good.keeps_days }
  require every lot in b { lot.packs > 0 and day < lot.arrived + lot.good.keeps_days }
  require every good: Good { keeping(a, good, day) == keeping(b, good, day) }
  claim identical(a, b)
  decreases earlier.size

  if earlier.size > 0 {
    prove keeping(a, earlier[0].good, day) == keeping(b, earlier[0].good, day)
    prove are_newest_of(a, earlier[1..], day) == are_newest_of(b, earlier[1..], day)
    if are_newest_of(a, earlier[1..], day) {
      newest_go_by_counts(a, b, earlier[1..], day)
    } else {
      prove a[0].packs == b[0].packs
      newest_go_by_counts(a[1..], b[1..], earlier[1..], day)
    }
  }
}

pub proof fn no_trading(stock: Stock) {
  claim stock.is_after_trading(stock)

  prove every day: Int { are_newest_of(stock.lots, stock.lots, day) }
}

pub proof fn more_trading(a: Stock, b: Stock, c: Stock) {
  about a.is_after_trading(b), b.is_after_trading(c)

  require a.is_after_trading(b) and b.is_after_trading(c)

  claim a.is_after_trading(c)

  prove every day: Int {
    if day >= a.today { are_newest_of(a.lots, c.lots, day) }
  } by {
    newest_of_newest(a.lots, b.lots, c.lots, day)
  }
}

// However two copies of a stock have traded, they only differ by the totals in their books.
pub proof fn trading_leaves_only_totals(a: Stock, b: Stock, earlier: Stock) {
  require a.is_after_trading(earlier) and b.is_after_trading(earlier)
  require a.is_tidy() and b.is_tidy() and a.today == b.today
  require every good: Good {
    a.sold.of(good) == b.sold.of(good) and a.on_hand(good) == b.on_hand(good)
  }

  claim identical(a, b)

  prove identical(a.delivered, b.delivered)
  prove every good in Good.all { a.spoiled.of(good) == b.spoiled.of(good) }
  prove every good: Good {
    Good.all[Int(good)] == good and a.spoiled.of(good) == b.spoiled.of(good)
  }

  tally.tidied_alike(a.sold, b.sold)
  tally.tidied_alike(a.spoiled, b.spoiled)
  prove every good: Good {
    keeping(a.lots, good, a.today) == a.lots.sum(lot => lot.packs_of(good))
  }

  prove every good: Good {
    keeping(b.lots, good, a.today) == b.lots.sum(lot => lot.packs_of(good))
  }

  newest_go_by_counts(a.lots, b.lots, earlier.lots, a.today)
}
