// What a player wants kept in stock, and what the supplier sends to keep it there.
import ./goods { Good, Storage }
import ./stock { Carton, Packs, Stock, slots_needed }

// A level is how many packs to have on hand once the truck is unloaded. With `wait`, the player
// still wants their turn to order by hand.
pub data StandingOrder { levels: Map<Good, Packs>, wait: Bool }

pub fn StandingOrder.level(self, good: Good) -> Packs { @levels.get(good) else 0 }

// `held` counts what's on hand, and what the good has been given so far.
data Need { good: Good, level: Packs, held: Packs }

// What a truck would bring to this stock, in the catalog's order. A meal needs all its ingredients,
// so the room is shared out a pack at a time.
pub fn StandingOrder.top_up(self, stock: Stock) -> List<Carton> {
  claim never panics
  claim terminates
  claim stock.has_room(result, :shelf) and stock.has_room(result, :freezer)
  claim every carton in result { carton.packs > 0 }

  // It takes no good above its level.
  claim every good: Good {
    stock.on_hand(good) + packs_in(result, good) <= max(@level(good), stock.on_hand(good))
  }

  // It only leaves a good short if another pack of it won't fit.
  claim every good: Good {
    if stock.on_hand(good) + packs_in(result, good) < @level(good) {
      slots_needed(result, good.storage) + good.slots > stock.free_slots(good.storage)
    }
  }

  var cartons = Good.all.map(good => Carton { good, packs: 0 })
  var needs = Good.all.map(good => Need { good, level: @level(good), held: stock.on_hand(good) })
  var free = Storage.all.map(storage => stock.free_slots(storage))
  while neediest(needs, free) is some(at) {
    invariant cartons.size == Good.all.size and needs.size == Good.all.size
    invariant every i, need in needs {
      need.good == Good.all[i]
        and cartons[i].good == need.good
        and need.level == @level(need.good)
        and 0 <= cartons[i].packs <= need.held
        and need.held <= max(need.level, stock.on_hand(need.good))
    }

    invariant every good: Good {
      needs[Int(good)].held == stock.on_hand(good) + packs_in(cartons, good)
    }

    invariant free.size == Storage.all.size and every storage: Storage {
      0 <= free[Int(storage)] == stock.free_slots(storage) - slots_needed(cartons, storage)
    }

    decreases free.sum()

    good = needs[at].good
    cartons[at].packs += 1
    needs[at].held += 1
    free[Int(good.storage)] -= good.slots
  }

  cartons.filter(carton => carton.packs > 0)
}

pub spec fn packs_in(cartons: [Carton], good: Good) -> Int { cartons.sum(it => it.packs_of(good)) }

// The position of the good that gets the next pack. `free` has the free slots in each Storage.
fn neediest(needs: [Need], free: [Int]) -> Int? {
  require free.size == Storage.all.size
  claim (result is none) == needs.all(need => not need.can_take_a_pack(free))
  claim if result is some(at) { 0 <= at < needs.size and needs[at].can_take_a_pack(free) }

  // No other that could take it has a smaller fraction of its level, and no earlier one ties.
  claim if result is some(at) {
    every other, need in needs {
      if need.can_take_a_pack(free) {
        needs[at].held * need.level + (if other < at { 1 } else { 0 })
          <= need.held * needs[at].level
      }
    }
  }

  var chosen: Int? = none
  for at, need in needs {
    if not need.can_take_a_pack(free) { continue }
    if chosen is some(best) and not need.is_emptier_than(needs[best]) { continue }
    chosen = at
  }

  chosen
}

fn Need.can_take_a_pack(self, free: [Int]) -> Bool {
  @held < @level and @good.slots <= free[Int(@good.storage)]
}

// Compares the fractions of their levels that they hold, with no rounding.
fn Need.is_emptier_than(self, other: Need) -> Bool { @held * other.level < other.held * @level }
