// The totals that a player is shown. They come from the stock's books alone.
import ./goods { Dollars, Good }
import ./stock { Stock }

// What became of one good over some stretch of the season, in packs.
pub data Totals {
  good: Good,
  carried_in: Int,
  delivered: Int,
  sold: Int,
  spoiled: Int,
  on_hand: Int,
}

pub fn Totals.takings(self) -> Dollars { @good.price * @sold }
pub fn Totals.cost(self) -> Dollars { @good.cost * @delivered }

pub fn totals_between(opening: Stock, closing: Stock) -> List<Totals> {
  claim every line in result {
    line.carried_in + line.delivered == line.sold + line.spoiled + line.on_hand
  }

  // There's a line for each good, and each figure comes from its own book.
  claim result.map(line => line.good) == Good.all
  claim every line in result {
    line.delivered == closing.delivered.of(line.good) - opening.delivered.of(line.good)
      and line.sold == closing.sold.of(line.good) - opening.sold.of(line.good)
      and line.on_hand == closing.on_hand(line.good)
      and line.carried_in == opening.on_hand(line.good)
  }

  Good.all.map(good => Totals {
    good,
    carried_in: opening.on_hand(good),
    delivered: closing.delivered.of(good) - opening.delivered.of(good),
    sold: closing.sold.of(good) - opening.sold.of(good),
    spoiled: closing.spoiled.of(good) - opening.spoiled.of(good),
    on_hand: closing.on_hand(good),
  })
}
