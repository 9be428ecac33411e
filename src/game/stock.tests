fn Stock.deliver(edit self, good: Good, packs: Packs) { @receive([Carton { good, packs }]) }

fn Stock.wait(edit self, days: Int) {
  for _ in 0..days { @end_day() }
}

test "bread is on sale for six days, and then goes off" {
  var stock = Stock()
  stock.deliver(:bread, 3)
  stock.wait(5)
  stock.sell(:bread)
  expect stock.on_hand(:bread) == 2 and stock.spoiled.of(:bread) == 0
  stock.wait(1)
  expect stock.on_hand(:bread) == 0 and stock.spoiled.of(:bread) == 2
  expect stock.free_slots(:shelf) == 300
}

test "the shelves and the freezer fill separately, to the last slot" {
  var stock = Stock()
  stock.deliver(:ice_cream, 49)
  stock.deliver(:chips, 1)
  expect stock.has_room([Carton { good: :mince, packs: 1 }], :freezer)
  expect not stock.has_room([Carton { good: :steak, packs: 1 }], :freezer)
  expect stock.has_room([Carton { good: :potatoes, packs: 100 }], :shelf)
  expect not stock.has_room([Carton { good: :rice, packs: 301 }], :shelf)
}

test "what's thrown out comes from the oldest lots, and counts as spoiled" {
  var stock = Stock()
  for _ in 0..3 {
    stock.deliver(:milk, 1)
    stock.deliver(:bread, 3)
    stock.wait(1)
  }

  stock.throw_out(:bread, 4)
  expect stock.on_hand(:bread) == 5 and stock.spoiled.of(:bread) == 4
  expect stock.on_hand(:milk) == 3 and stock.free_slots(:shelf) == 284
  stock.wait(3)
  expect stock.on_hand(:bread) == 5  // None of the first day's was left to go off.
  stock.wait(1)
  expect stock.on_hand(:bread) == 3
}

test "stock that has sold, aged or been replaced hasn't just had packs thrown out" {
  var earlier = Stock()
  earlier.deliver(:rice, 2)
  var later = copy earlier
  later.throw_out(:rice, 1)
  expect later.is_after_throwing_out(earlier)

  match each(0..3) {
    0 => later.sell(:rice)
    1 => later.wait(1)
    else => later.deliver(:rice, 1)
  }

  expect not later.is_after_throwing_out(earlier)
}

type Few = Int where 0 <= it <= 7
type Step = deliver(Bool, Few) | sell(Bool) | throw_out(Bool, Few) | wait(Few)

test "stock agrees with a plain list of dated packs, which go oldest first" (steps: List<Step>) {
  var stock = Stock(), days_left = List<(Good, Int)>(), binned = List<Good>()
  for step in steps {
    match step {
      :deliver(is_bread, packs) => if days_left.size + packs <= 150 {
        (good, days) = if is_bread { (Good.bread, 6) } else { (Good.milk, 9) }
        stock.deliver(good, packs)
        for _ in 0..packs { days_left.push((good, days)) }
      }
      :sell(is_bread) => {
        good = if is_bread { Good.bread } else { Good.milk }
        if days_left.find_where(pack => pack.0 == good) is some(oldest) {
          stock.sell(good)
          _ = days_left.remove(oldest)
        }
      }
      :throw_out(is_bread, most) => {
        good = if is_bread { Good.bread } else { Good.milk }
        packs = min(most, stock.on_hand(good))
        stock.throw_out(good, packs)
        for _ in 0..packs {
          oldest = days_left.find_where(pack => pack.0 == good) else panic("it was on hand")
          binned.push(days_left.remove(oldest).0)
        }
      }
      :wait(days) => {
        stock.wait(days)
        for edit pack in days_left { pack.1 -= days }
        binned += days_left.filter(pack => pack.1 <= 0).map(pack => pack.0)
        days_left.retain(pack => pack.1 > 0)
      }
    }

    for good in [Good.bread, Good.milk] {
      expect stock.on_hand(good) == days_left.count(pack => pack.0 == good)
      expect stock.spoiled.of(good) == binned.count(pack => pack == good)
    }
  }
}
