// A counter's goods, and the books that account for them. Only this module can change either.
part proofs/stock

import server/store
import ./goods { Good, Storage }
import ./tally { Tally }

pub type Packs = Int where 0 <= it <= 1000  // That's more of any good than a counter can hold.

// Packs of one good that travel on the same truck.
pub data Carton { good: Good, packs: Packs }

// What's left of a carton, and the day that it was delivered.
data Lot { good: Good, packs: Packs, arrived: Size }

pub type Stock {
  pub readonly today: Size = 1,  // The day of the season.
  lots: List<Lot> = [],          // The oldest comes first.
  pub readonly delivered: Tally = Tally(),
  pub readonly sold: Tally = Tally(),
  pub readonly spoiled: Tally = Tally(),
}
  // Goods delivered always equal goods sold, spoiled and still on hand.
  claim every good in Good.all {
    @delivered.of(good) == @sold.of(good) + @spoiled.of(good) + @lots.sum(lot => lot.packs_of(good))
  }
  // Everything fits.
  claim every storage in Storage.all { @lots.sum(lot => lot.slots_in(storage)) <= storage.capacity }
  // Nothing on hand has spoiled.
  claim every lot in @lots { @today - lot.arrived < lot.good.keeps_days }

pub Stock is store.Row, Equal

pub fn Carton.packs_of(self, good: Good) -> Packs {
  if @good == good { @packs } else { 0 }
}

fn Lot.packs_of(self, good: Good) -> Packs {
  if @good == good { @packs } else { 0 }
}

fn Lot.slots_in(self, storage: Storage) -> Int {
  // "Everything fits" is measured by this, so it has to count the room that the catalog gives.
  claim result == if @good.storage == storage { @packs * @good.slots } else { 0 }

  @packs * @good.slots_in(storage)
}

pub fn slots_needed(cartons: [Carton], storage: Storage) -> Int {
  cartons.sum(carton => carton.packs * carton.good.slots_in(storage))
}

pub fn Stock.new() -> Stock { Stock {} }

pub fn Stock.on_hand(self, good: Good) -> Int { @lots.sum(lot => lot.packs_of(good)) }

pub fn Stock.free_slots(self, storage: Storage) -> Int {
  storage.capacity - @lots.sum(lot => lot.slots_in(storage))
}

pub fn Stock.has_room(self, cartons: [Carton], storage: Storage) -> Bool {
  slots_needed(cartons, storage) <= @free_slots(storage)
}

pub fn Stock.receive(edit self, cartons: [Carton]) {
  require @has_room(cartons, :shelf) and @has_room(cartons, :freezer)

  // Each carton is dated today, and no older lot is.
  claim @lots
    == old @lots + cartons.map(it => Lot { good: it.good, packs: it.packs, arrived: @today })

  claim every good: Good {
    @delivered.of(good) == (old @delivered).of(good) + cartons.sum(it => it.packs_of(good))
  }

  for at, carton in cartons {
    invariant every storage: Storage {
      @lots.sum(lot => lot.slots_in(storage))
        == (old @lots).sum(lot => lot.slots_in(storage))
          + cartons[..at].sum(it => it.packs * it.good.slots_in(storage))
    }

    @lots.push(Lot { good: carton.good, packs: carton.packs, arrived: @today })
    @delivered.add(carton.good, carton.packs)
  }
}

// Sells the oldest pack.
pub fn Stock.sell(edit self, good: Good) {
  proved require @on_hand(good) > 0
  claim never panics except [Tally.add]
  claim every other: Good {
    @sold.of(other) == (old @sold).of(other) + if other == good { 1 } else { 0 }
  }

  claim every other: Good {
    @on_hand(other) == (old self).on_hand(other) - if other == good { 1 } else { 0 }
  }

  // No lot's date changes, and none of this good was ahead of the one that it came from.
  claim @lots.size == old @lots.size and every at, lot in @lots {
    lot.good == (old @lots)[at].good
      and lot.arrived == (old @lots)[at].arrived
      and (lot.packs == (old @lots)[at].packs
        or (old @lots)[..at].all(it => it.packs_of(good) == 0))
  }

  // The stock keeps no other trace of the sale.
  claim @is_after_trading(old self)

  edit oldest = @lots.first_where(lot => lot.packs_of(good) > 0)
    else panic("only a good that's on hand is sold")
  oldest.packs -= 1
  @sold.add(good, 1)
  spec sold_at = (old @lots).find_where(lot => lot.packs_of(good) > 0) else 0
  prove every day: Int { are_newest_of(@lots, old @lots, day) } by {
    one_sold(@lots, old @lots, sold_at, day)
  }
}

// Throws out a good's oldest packs. The books count them as spoiled.
pub fn Stock.throw_out(edit self, good: Good, packs: Packs) {
  proved require packs <= @on_hand(good)
  claim every other: Good {
    @on_hand(other) == (old self).on_hand(other) - if other == good { packs } else { 0 }
  }

  claim every storage: Storage {
    @free_slots(storage) == (old self).free_slots(storage) + packs * good.slots_in(storage)
  }

  // A lot only loses packs once none of this good is ahead of it.
  claim @is_after_throwing_out(old self) and every at, lot in @lots {
    lot.packs == (old @lots)[at].packs or @lots[..at].all(it => it.packs_of(good) == 0)
  }

  var left = packs
  for at in 0..@lots.size {
    invariant @lots.size == old @lots.size and @lots[at..] == (old @lots)[at..]
    invariant 0 <= left <= (old @lots)[at..].sum(it => it.packs_of(good))
    invariant left == 0 or @lots[..at].all(it => it.packs_of(good) == 0)
    invariant every other: Good {
      @lots.sum(it => it.packs_of(other))
        == (old @lots).sum(it => it.packs_of(other)) - if other == good { packs - left } else { 0 }
    }

    invariant every storage: Storage {
      @lots.sum(it => it.slots_in(storage))
        == (old @lots).sum(it => it.slots_in(storage)) - (packs - left) * good.slots_in(storage)
    }

    invariant every i, lot in @lots {
      was = (old @lots)[i]
      lot.good == was.good
        and lot.arrived == was.arrived
        and lot.packs <= was.packs
        and (lot.packs == was.packs or @lots[..i].all(it => it.packs_of(good) == 0))
    }

    taken = min(left, @lots[at].packs_of(good))
    @lots[at].packs -= taken
    left -= taken
  }

  @spoiled.add(good, packs)
}

// Whether it's the earlier stock, but for packs that were thrown out.
pub fn Stock.is_after_throwing_out(self, earlier: Stock) -> Bool {
  @today == earlier.today
    and @delivered == earlier.delivered
    and @sold == earlier.sold
    and @lots.size == earlier.lots.size
    and every at, lot in @lots {
      was = earlier.lots[at]
      lot.good == was.good and lot.arrived == was.arrived and lot.packs <= was.packs
    }
}

// Moves on to tomorrow. What won't keep until then goes off, and counts as spoiled.
pub fn Stock.end_day(edit self) {
  // All that still keeps stays, with its date.
  claim @today == old @today + 1
  claim @lots
    == (old @lots).filter(lot => lot.packs > 0 and @today < lot.arrived + lot.good.keeps_days)
  claim @is_after_trading(old self)

  @today += 1
  var kept = List<Lot>()
  for at, lot in @lots {
    invariant every good: Good {
      @spoiled.of(good) + kept.sum(it => it.packs_of(good))
        == (old @spoiled).of(good) + @lots[..at].sum(it => it.packs_of(good))
    }

    invariant every storage: Storage {
      kept.sum(it => it.slots_in(storage)) <= @lots[..at].sum(it => it.slots_in(storage))
    }

    if @today - lot.arrived >= lot.good.keeps_days {
      @spoiled.add(lot.good, lot.packs)
    } else if lot.packs > 0 {
      kept.push(lot)
    }
  }

  @lots = kept
  prove every day: Int {
    if day >= @today { are_newest_of(@lots, old @lots, day) }
  } by {
    stale_dropped(old @lots, @today, day)
  }
}

// Ends a fortnight's trading, so that the books don't tell which goods sold or spoiled first.
pub fn Stock.close_books(edit self) {
  claim identical(self, Stock { ..old self, sold: @sold, spoiled: @spoiled })
  claim every good: Good {
    @sold.of(good) == (old @sold).of(good) and @spoiled.of(good) == (old @spoiled).of(good)
  }

  claim if (old self).has_no_empty_lot() { @is_tidy() }
  claim @is_after_trading(old self)

  @sold = @sold.tidied()
  @spoiled = @spoiled.tidied()
  proof tally.tidied_alike(@sold, old @sold)
  proof tally.tidied_alike(@spoiled, old @spoiled)
  proof no_trading(old self)
}

pub spec fn Stock.has_no_empty_lot(self) -> Bool {
  every lot in @lots { lot.packs > 0 }
}

// Whether it has no empty lot, and its books hold nothing but their counts.
pub spec fn Stock.is_tidy(self) -> Bool {
  opaque
  @has_no_empty_lot()
    and identical(@sold, @sold.tidied())
    and identical(@spoiled, @spoiled.tidied())
}

// Whether this came from an earlier stock by sales and the passing of days, which take each good's
// oldest packs, count them in the books, and change nothing else.
pub spec fn Stock.is_after_trading(self, earlier: Stock) -> Bool {
  opaque
  identical(self, Stock { ..earlier, today: @today, lots: @lots, sold: @sold, spoiled: @spoiled })
    and @today >= earlier.today
    and every day: Int {
      if day >= @today { are_newest_of(@lots, earlier.lots, day) }
    }
}

// Whether these are some of the earlier lots, which differ only in having fewer packs. Where a lot
// still has any, no later one of its good has lost a pack that would have kept until `day`.
spec fn are_newest_of(lots: [Lot], earlier: [Lot], day: Int) -> Bool {
  claim if result {
    every good: Good { 0 <= keeping(lots, good, day) <= keeping(earlier, good, day) }
  }

  decreases earlier.size

  if earlier.size == 0 { return lots.size == 0 }
  if are_newest_of(lots, earlier[1..], day) { return true }
  good = earlier[0].good
  lots.size > 0
    and identical(lots[0], Lot { ..earlier[0], packs: lots[0].packs })
    and lots[0].packs <= earlier[0].packs
    and (lots[0].packs == 0 or keeping(lots[1..], good, day) == keeping(earlier[1..], good, day))
    and are_newest_of(lots[1..], earlier[1..], day)
}

// How many packs of a good would keep until `day`.
spec fn keeping(lots: [Lot], good: Good, day: Int) -> Int {
  lots.sum(lot => if day < lot.arrived + lot.good.keeps_days { lot.packs_of(good) } else { 0 })
}
