// One player's grocery counter. Its player may see all of it.
part proofs/counter

import server/store
import ./diary { Diary }
import ./district { District, days_per_fortnight }
import ./goods { Dollars, Good, Storage }
import ./register { Totals }
import ./standing_order { StandingOrder }
import ./stock { Carton, Packs, Stock, slots_needed }

pub type Counter {
  pub readonly name: Text,
  pub readonly keeper: Text,
  pub readonly stock: Stock = Stock(),
  pub readonly order: List<Carton>? = none,  // By hand, for the next truck.
  pub readonly standing_order: StandingOrder? = none,
  pub readonly fortnights: List<Fortnight> = [],  // One for each truck so far.
  pub readonly has_left: Bool = false,  // Its player has gone, and it trades on without them.
}
  // An order that was accepted will fit when the truck comes.
  claim if @order is some(cartons) {
    @stock.has_room(cartons, :shelf) and @stock.has_room(cartons, :freezer)
  }
  // Nothing more is delivered to a player who has left.
  claim if @has_left { @order is none and @standing_order is none }

pub Counter is store.Row { fortnights as "reports" }  // That's its name in saved data.
pub Counter is Equal

pub data Fortnight { totals: List<Totals>, from_standing_order: Bool }

// Before there were standing orders, just the totals were saved.
pub Fortnight is store.Row {
  version = 2
  fn upgrade(take totals: List<Totals>) -> Fortnight {
    Fortnight { totals, from_standing_order: false }
  }
}

pub data NoRoom { storage: Storage, needed: Int, free: Int }
pub data NotOnHand { good: Good, on_hand: Int }

pub fn Counter.new(name: Str, keeper: Str) -> Counter { Counter { name, keeper } }

// Replaces any earlier order for the same truck.
pub fn Counter.place_order(edit self, cartons: [Carton]) {
  require not @has_left
  claim succeeds == every storage: Storage { @stock.has_room(cartons, storage) }
  claim if succeeds {
    @order is some(placed) and placed == cartons
  } else {
    identical(self, old self)
  }

  check_room(@stock, cartons)
  @order = copy cartons
}

fn check_room(stock: Stock, cartons: [Carton]) {
  for storage in Storage.all {
    if not stock.has_room(cartons, storage) {
      fail NoRoom {
        storage,
        needed: slots_needed(cartons, storage),
        free: stock.free_slots(storage),
      }
    }
  }
}

pub fn Counter.withdraw_order(edit self) { @order = none }

// Replaces any earlier one. Its levels have to fit an empty counter, whatever is on hand now.
pub fn Counter.set_standing_order(edit self, standing: StandingOrder) {
  require not @has_left
  claim if fails { identical(self, old self) }

  check_room(Stock(), standing.levels.map((good, packs) => Carton { good, packs }))
  @standing_order = standing
}

pub fn Counter.remove_standing_order(edit self) { @standing_order = none }

pub spec fn Counter.differs_only_in_orders(self, earlier: Counter) -> Bool {
  identical(self, Counter { ..earlier, order: @order, standing_order: @standing_order })
}

// Throws out all of these packs, or else none of them.
pub fn Counter.throw_out(edit self, packs: Map<Good, Packs>) {
  claim succeeds == every good: Good { (packs.get(good) else 0) <= (old @stock).on_hand(good) }
  claim if fails { identical(self, old self) }
  claim if succeeds {
    every good: Good {
      @stock.on_hand(good) == (old @stock).on_hand(good) - (packs.get(good) else 0)
    }
  }

  // Its orders and its past fortnights stay as they were, and so does its profit.
  claim @is_after_throwing_out(old self) and @profit() == (old self).profit()

  for good in Good.all {
    on_hand = @stock.on_hand(good)
    if (packs.get(good) else 0) > on_hand { fail NotOnHand { good, on_hand } }
  }

  for done, good in Good.all {
    invariant @stock.is_after_throwing_out(old @stock)
    invariant every other: Good {
      @stock.on_hand(other)
        == (old @stock).on_hand(other) - if Int(other) < done { packs.get(other) else 0 } else { 0 }
    }

    invariant every storage: Storage {
      @stock.free_slots(storage) >= (old @stock).free_slots(storage)
    }

    if packs.get(good) is some(unwanted) { @stock.throw_out(good, unwanted) }
  }
}

// Whether it's the earlier counter, but for packs that were thrown out.
pub spec fn Counter.is_after_throwing_out(self, earlier: Counter) -> Bool {
  identical(self, Counter { ..earlier, stock: @stock })
    and @stock.is_after_throwing_out(earlier.stock)
}

// Whether the next truck may go without waiting for its player.
pub fn Counter.has_ordered(self) -> Bool {
  @order is not none or (@standing_order is some(standing) and not standing.wait)
}

// What the next truck brings. An order by hand comes first, even if it's empty.
pub fn Counter.next_delivery(self) -> List<Carton> {
  if @order is some(cartons) { return cartons }
  if @standing_order is some(standing) { standing.top_up(@stock) } else { [] }
}

pub fn Counter.leave(edit self) {
  @order = none
  @standing_order = none
  @has_left = true
}

const former_keeper = "A former keeper"

// Its player's account is gone, so it keeps neither of their names.
pub fn Counter.disown(edit self) {
  @leave()
  @name = former_keeper
  @keeper = former_keeper
}

// Unloads the truck, and serves two weeks of customers.
pub fn Counter.trade_fortnight(edit self, district: District, edit diary: Diary) {
  // The truck brings just what was ordered. This doesn't ask `next_delivery`, as the next claim
  // does.
  claim every good: Good {
    @stock.delivered.of(good) - (old @stock).delivered.of(good)
      == if old @order is some(cartons) {
        cartons.sum(it => it.packs_of(good))
      } else if old @standing_order is some(standing) {
        standing.top_up(old @stock).sum(it => it.packs_of(good))
      } else {
        0
      }
  }

  // Fourteen days pass, any order by hand is used up, and the counter keeps nothing of its
  // customers but the register's totals.
  claim @is_fortnight_after(old self)

  // The diary is only added to, and the register rings up just the whole meals that are in it.
  claim (old diary).visits.is_prefix_of(diary.visits)
  claim every good: Good {
    sales_not_in(diary, @stock, good) == sales_not_in(old diary, old @stock, good)
  }

  opening = @stock
  from_standing_order = @order is none and @standing_order is not none
  @stock = @stock_after_truck()
  @order = none
  spec unloaded = @stock
  proof stock.no_trading(unloaded)
  for day in 0..days_per_fortnight {
    invariant @stock.is_after_trading(unloaded) and (day == 0 or @stock.has_no_empty_lot())
    invariant every good: Good {
      sales_not_in(diary, @stock, good) == sales_not_in(old diary, opening, good)
    }

    for customer in district.customers(@stock.today) {
      invariant @stock.is_after_trading(unloaded)

      diary.serve(edit @stock, customer)
    }

    @stock.end_day()
  }

  @stock.close_books()
  totals = register.fortnight_totals(@last_totals(), opening, @stock)
  @fortnights.push(Fortnight { totals, from_standing_order })
}

fn Counter.stock_after_truck(self) -> Stock {
  var unloaded = @stock
  unloaded.receive(@next_delivery())
  unloaded
}

// Whether it's the earlier counter, changed only by its truck, a fortnight's sales and their
// totals.
pub spec fn Counter.is_fortnight_after(self, was: Counter) -> Bool {
  opaque
  latest = Fortnight {
    totals: register.fortnight_totals(was.last_totals(), was.stock, @stock),
    from_standing_order: was.order is none and was.standing_order is not none,
  }

  identical(self, Counter { ..was, stock: @stock, order: none, fortnights: @fortnights })
    and @fortnights == was.fortnights + [latest]
    and @stock.is_after_trading(was.stock_after_truck())
    and @stock.is_tidy()
    and @stock.today == was.stock.today + 14
    and latest.totals.size == Good.all.size
    and every good: Good {
      line = latest.totals[Int(good)]
      line.good == good
        and line.sold == @stock.sold.of(good) - was.stock.sold.of(good)
        and line.on_hand == @stock.on_hand(good)
    }
}

// Whether their latest fortnights sold, or ended with, different numbers of some good.
pub spec fn registers_differ(a: Counter, b: Counter) -> Bool {
  a.fortnights.last() is some(ours)
    and b.fortnights.last() is some(theirs)
    and any first in ours.totals {
      any second in theirs.totals {
        first.good == second.good and (first.sold != second.sold or first.on_hand != second.on_hand)
      }
    }
}

fn Counter.last_totals(self) -> List<Totals> {
  claim if @fortnights.size > 0 {
    result == @fortnights[@fortnights.size - 1].totals
  } else {
    result == []
  }

  @fortnights.last()?.totals else []
}

spec fn sales_not_in(diary: Diary, stock: Stock, good: Good) -> Int {
  stock.sold.of(good) - diary.visits.sum(visit => visit.packs_bought(good))
}

pub fn Counter.season_totals(self) -> List<Totals> { register.totals_between(Stock(), @stock) }

// Goods that are still on hand count for nothing.
pub fn Counter.profit(self) -> Dollars {
  @season_totals().sum(line => line.takings() - line.cost())
}
