fn carton(good: Good, packs: Int) -> Carton { Carton { good, packs } }

test "an order has to fit beside what's on hand, and one that doesn't leaves the last in place" {
  var counter = Counter("Dingo Flat", "ann"), diary = Diary {}
  counter.place_order([carton(:mince, 110)])
  counter.trade_fortnight(District(1, 6), edit diary)  // Mince alone makes no meal.

  counter.place_order([carton(:steak, 20)])
  expect counter.place_order([carton(:steak, 20), carton(:bacon, 1)]) fails NoRoom {
    storage: :freezer,
    needed: 41,
    free: 40,
  }

  expect counter.order is some(order) and order == [carton(:steak, 20)]
}

test "profit is the takings less the cost of all that was delivered" {
  var counter = Counter("Dingo Flat", "ann"), diary = Diary {}
  counter.place_order([carton(:tinned_peaches, 3), carton(:ice_cream, 1), carton(:lettuce, 2)])
  for _ in 0..2 { counter.trade_fortnight(District(1, 6), edit diary) }
  expect counter.stock.sold.of(:ice_cream) == 1 and counter.stock.spoiled.of(:lettuce) == 2
  expect counter.profit() == 1.50  // 5.00 + 14.00 - 7.50 - 6.00 - 4.00
}

fn standing(levels: [(Good, Packs)]) -> StandingOrder {
  StandingOrder { levels: Map.of_pairs(levels), wait: true }
}

test "a standing order serves each truck that has no order by hand, even if it brings nothing" {
  var counter = Counter("Dingo Flat", "ann"), diary = Diary {}
  counter.place_order([carton(:tea, 3)])
  counter.set_standing_order(standing([(:tea, 10)]))
  for _ in 0..3 { counter.trade_fortnight(District(1, 6), edit diary) }  // Tea alone makes no meal.

  counter.set_standing_order(standing([(:tea, 20)]))
  counter.place_order([])
  counter.trade_fortnight(District(1, 6), edit diary)
  counter.remove_standing_order()
  counter.trade_fortnight(District(1, 6), edit diary)

  expect counter.fortnights.map(
    it => (it.totals.sum(line => line.delivered), it.from_standing_order)
  ) == [(3, false), (7, true), (0, true), (0, false), (0, false)]
}

test "levels have to fit an empty counter, whatever is on hand" {
  var counter = Counter("Dingo Flat", "ann"), diary = Diary {}
  counter.place_order([carton(:rice, 300)])
  counter.trade_fortnight(District(1, 6), edit diary)

  counter.set_standing_order(standing([(:tea, 298), (:milk, 1)]))
  expect counter.set_standing_order(standing([(:tea, 299), (:milk, 1)])) fails NoRoom {
    storage: :shelf,
    needed: 301,
    free: 300,
  }

  expect counter.standing_order == standing([(:tea, 298), (:milk, 1)])
}

test "all of the packs that are named are thrown out, or else none" {
  var counter = Counter("Dingo Flat", "ann"), diary = Diary {}
  counter.place_order([carton(:tea, 10), carton(:pasta, 5), carton(:chips, 2)])
  counter.trade_fortnight(District(1, 6), edit diary)  // These make no meal.

  before = copy counter
  expect counter.throw_out(Map.of_pairs([
    (Good.chips, 3),
    (:pasta, 5),
    (:tea, 11),
  ])) fails NotOnHand { good: :tea, on_hand: 10 }

  expect counter == before

  counter.throw_out(Map.of_pairs([(Good.tea, 4), (:pasta, 5), (:milk, 0)]))
  expect [Good.tea, :pasta, :chips].map(good => counter.stock.on_hand(good)) == [6, 0, 2]
  expect counter.profit() == before.profit() and counter.fortnights == before.fortnights
}

type Modest = Int where 0 <= it <= 25

test "what's thrown out is spoiled in the next fortnight, beside what goes off" {
  var counter = Counter("Dingo Flat", "ann"), diary = Diary {}
  counter.place_order([carton(:eggs, 10)])
  counter.trade_fortnight(District(1, 6), edit diary)  // Eggs alone make no meal.
  for packs in [3, 1] { counter.throw_out(Map.of_pairs([(Good.eggs, packs)])) }
  counter.place_order([carton(:eggs, 2)])
  for _ in 0..2 { counter.trade_fortnight(District(1, 6), edit diary) }

  eggs = counter.fortnights.flat_map(it => it.totals).filter(line => line.good == :eggs)
  expect eggs.map(it => (it.carried_in, it.delivered, it.spoiled, it.on_hand))
    == [(0, 10, 0, 10), (10, 2, 10, 2), (2, 0, 2, 0)]
}

test "a season's fortnights account for every pack, whatever is thrown out" (
  seed: i128,
  throw_outs: [List<(Good, Modest)>; 3],
) {
  district = District(seed, 3)
  var counter = Counter("Dingo Flat", "ann"), diary = Diary {}
  counter.set_standing_order(standing(Good.all.map(good => (good, 11))))
  for throw_out in throw_outs {
    for (good, most) in throw_out {
      counter.throw_out(Map.of_pairs([(good, min(most, counter.stock.on_hand(good)))]))
    }

    counter.trade_fortnight(district, edit diary)
  }

  for good in Good.all {
    lines = counter.fortnights.flat_map(it => it.totals).filter(line => line.good == good)
    expect lines.map(it => it.carried_in) == [0, lines[0].on_hand, lines[1].on_hand]
    expect lines.sum(it => it.delivered) == lines.sum(it => it.sold + it.spoiled) + lines[2].on_hand
    expect lines.sum(it => it.spoiled) == counter.stock.spoiled.of(good)
  }
}

test "the register agrees with the diary in each fortnight" (
  seed: i128,
  extras: [List<(Good, Modest)>; 2],
) {
  district = District(seed, 2)
  var counter = Counter("Dingo Flat", "ann"), diary = Diary {}
  for fortnight, extra in extras {
    order =
      Good.all.map(good => carton(good, 3)) + extra.map(((good, packs)) => carton(good, packs))
    counter.place_order(order) catch NoRoom(_) {}
    earlier_visits = diary.visits.size
    counter.trade_fortnight(district, edit diary)

    errands = diary.visits[earlier_visits..].flat_map(visit => visit.errands else [])
    bought =
      errands.filter(it => it.lines.all(line => line.found is not none)).flat_map(it => it.lines)
    expect counter.stock.today == fortnight * 14 + 15
    for totals in counter.fortnights[fortnight].totals {
      expect totals.sold == bought.count(line => line.found == totals.good)
    }
  }
}

test "the diary has each of the district's customers once, on their own day" (seed: i128) {
  district = District(seed, 2)
  var counter = Counter("Dingo Flat", "ann"), diary = Diary {}
  for _ in 0..2 { counter.trade_fortnight(district, edit diary) }
  due = List.filled_by(28, at => district.customers(at + 1).map(customer => (at + 1, customer)))
  expect diary.visits.map(visit => (visit.day, visit.customer)) == due.flat_map(day => day)
}

test "a fortnight's customers find bread on its first six days, and none after" (seed: i128) {
  var counter = Counter("Dingo Flat", "ann"), diary = Diary {}
  counter.place_order([carton(:bread, 100), carton(:baked_beans, 100)])
  counter.trade_fortnight(District(seed, 1), edit diary)
  for visit in diary.visits {
    for line in (visit.errands else []).flat_map(errand => errand.lines) {
      if line.wanted == :bread { expect (line.found is not none) == (visit.day <= 6) }
    }
  }
}
