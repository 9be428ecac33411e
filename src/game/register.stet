// The totals that a player is shown. They come from the stock's books alone.
import ./goods { Dollars, Good }
import ./stock { Stock }

// What became of one good over some stretch of the season, in packs.
pub data Totals {
  good: Good,
  carried_in: Int,
  delivered: Int,
  sold: Int,
  spoiled: Int,
  on_hand: Int,
}

pub fn Totals.takings(self) -> Dollars { @good.price * @sold }
pub fn Totals.cost(self) -> Dollars { @good.cost * @delivered }

pub fn totals_between(opening: Stock, closing: Stock) -> List<Totals> {
  claim every line in result {
    line.carried_in + line.delivered == line.sold + line.spoiled + line.on_hand
  }

  // There's a line for each good, and each figure comes from its own book.
  claim result.map(line => line.good) == Good.all
  claim every line in result {
    line.delivered == closing.delivered.of(line.good) - opening.delivered.of(line.good)
      and line.sold == closing.sold.of(line.good) - opening.sold.of(line.good)
      and line.on_hand == closing.on_hand(line.good)
      and line.carried_in == opening.on_hand(line.good)
  }

  Good.all.map(good => Totals {
    good,
    carried_in: opening.on_hand(good),
    delivered: closing.delivered.of(good) - opening.delivered.of(good),
    sold: closing.sold.of(good) - opening.sold.of(good),
    spoiled: closing.spoiled.of(good) - opening.spoiled.of(good),
    on_hand: closing.on_hand(good),
  })
}

// A fortnight's totals, which carry on from the `last` one's. `opening` is the stock as the truck
// arrives, so whatever it lacks of the last one's was thrown out in between.
pub fn fortnight_totals(last: [Totals], opening: Stock, closing: Stock) -> List<Totals> {
  // No pack goes missing, within a fortnight or between two.
  claim result.map(line => line.good) == Good.all
  claim every line in result {
    line.carried_in == left_on_hand(last, line.good)
      and line.carried_in + line.delivered == line.sold + line.spoiled + line.on_hand
  }

  // Throwing out is never taken for a sale or a delivery.
  claim every line in result {
    line.delivered == closing.delivered.of(line.good) - opening.delivered.of(line.good)
      and line.sold == closing.sold.of(line.good) - opening.sold.of(line.good)
      and line.on_hand == closing.on_hand(line.good)
  }

  totals_between(opening, closing).map(line => {
    carried_in = left_on_hand(last, line.good)
    thrown_out = carried_in - line.carried_in
    Totals { ..line, carried_in, spoiled: line.spoiled + thrown_out }
  })
}

fn left_on_hand(totals: [Totals], good: Good) -> Int {
  claim every line in totals {
    if line.good == good and totals.count(it => it.good == good) == 1 { result == line.on_hand }
  }

  totals.first_where(line => line.good == good)?.on_hand else 0
}
