// Plays a season on the real server, opens its record, and works out every reply again with a plain
// model. The model is written from NOTES.md and reads only JSON, so keep it apart from game/.
import json { Json }
import random { Rng }
import server/scenarios { TestClient, anonymous }
import ./scenes { Hosted, host_season, sign_up, with_server }

type Money = Decimal(2)

data Catalog is Json { goods: List<Good>, meals: List<Meal> }
data Good { good: Text, storage: Text, slots: Int, keeps_days: Int, cost: Money, price: Money }
data Meal { meal: Text, ingredients: List<Ingredient> }
data Ingredient { wanted: Text, substitutes: List<Text> }

// It's read strictly, so a counter can show nothing that the model doesn't know of.
data Counter is Json {
  season: Text,
  name: Text,
  free_shelf_slots: Int,
  free_freezer_slots: Int,
  on_hand: Map<Text, Int>,
  standing_order: StandingOrder?,
  profit: Money,
  fortnights: List<Fortnight>,
}

data Fortnight {
  truck: Int,
  from_standing_order: Bool,
  takings: Money,
  cost: Money,
  goods: Map<Text, Totals>,
}

data Shown is Json { standing_order: StandingOrder }

data StandingOrder {
  levels: Map<Text, Int>,
  wait: Bool = true,
  packs: Map<Text, Int>,
  short: Map<Text, Int>,
}

data Totals {
  carried_in: Int,
  delivered: Int,
  sold: Int,
  spoiled: Int,
  on_hand: Int,
  takings: Money,
}

data Record is Json { standings: List<Standing>, families: List<Family>, rush_fortnight: Int }
data Family { name: Text, weekday: Int, refuses: List<Text>, patience: Int }

data Standing {
  rank: Int,
  player: Text,
  keeper: Text,
  left: Bool,
  profit: Money,
  meals: Map<Text, Int>,
  stopped_coming: List<Departure>,
}

data Departure { family: Text, last_day: Int }

data Diary is Json { visits: List<Visit> }

data Visit {
  day: Int,
  customer: Text,
  wanted: List<Text>,
  refuses: List<Text>,
  stayed_away: Bool,
  errands: List<Errand>,
  grudge: Int?,
}

data Errand { meal: Text, outcome: Text, ingredients: List<Line> }
data Line { wanted: Text, found: Text? }

// What a player asked for, and the status of the reply.
data Order { packs: Map<Text, Int>, status: Int }

// What a player did for one truck: an order by hand, or else the standing order that they were
// shown.
type Turn = by_hand(Order) | standing(StandingOrder)

// What a player asked to throw out before a truck, the truck that they named if any, and the status
// of the reply. If that's 200, `shown` is the counter in it.
data ThrowOut { truck: Int, named: Int?, packs: Map<Text, Int>, status: Int, shown: Counter? }

data Pack { good: Good, last_day: Int }

type Model {
  catalog: Catalog,
  families: List<Family>,
  packs: List<Pack> = [],  // The oldest comes first.
  sold: List<Text> = [],   // In this fortnight.
  grudges: Map<Text, Int> = Map(),
  departures: List<Departure> = [],
}

fn Model.on_hand(self, good: Str) -> Int { @packs.count(pack => pack.good.good == good) }

fn Model.slots_used(self, storage: Str) -> Int {
  @packs.sum(pack => if pack.good.storage == storage { pack.good.slots } else { 0 })
}

// A counter shows the packs that it has now, in the catalog's order, and the room that they leave.
fn Model.check_stock(self, shown: Counter) {
  held = @catalog.goods.map(it => (it.good, @on_hand(it.good))).filter(it => it.1 > 0)
  expect shown.on_hand.entry_list().map(it => (it.key, it.value)) == held
  expect shown.free_shelf_slots == 300 - @slots_used("shelf")
  expect shown.free_freezer_slots == 150 - @slots_used("freezer")
}

// Returns false, and delivers nothing, if the order doesn't fit.
fn Model.deliver(edit self, order: Map<Text, Int>, day: Int) -> Bool {
  earlier = @packs.size
  @packs += @catalog.goods.flat_map(good => {
    List.filled(order[good.good], Pack { good, last_day: day + good.keeps_days - 1 })
  })

  fits = @slots_used("shelf") <= 300 and @slots_used("freezer") <= 150
  if not fits { @packs.truncate(earlier) }
  fits
}

// Returns the goods of the packs that went, which is none if there's too little of any, or if
// another truck is named.
fn Model.throw_out(edit self, request: ThrowOut) -> List<Text> {
  is_allowed = request.packs.all((good, packs) => packs <= @on_hand(good))
    and (request.named is none or request.named == request.truck)
  expect request.status == if is_allowed { 200 } else { 409 }
  if not is_allowed { return [] }

  unwanted = request.packs.entry_list().flat_map(it => List.filled(it.value, it.key))
  for good in unwanted { @remove_oldest(good) }
  @check_stock(request.shown else panic("it was allowed"))
  unwanted
}

fn Model.remove_oldest(edit self, good: Str) {
  _ = @packs.remove(@packs.find_where(pack => pack.good.good == good) else panic("it's on hand"))
}

// What a standing order with these levels should show.
fn Model.plan(self, levels: Map<Text, Int>) -> StandingOrder {
  var held = Map.of(@catalog.goods, it => (it.good, @on_hand(it.good)))
  var free =
    Map.of_pairs([("shelf", 300 - @slots_used("shelf")), ("freezer", 150 - @slots_used("freezer"))])
  var packs = Map<Text, Int>()
  loop {
    open =
      @catalog.goods.filter(it => held[it.good] < levels[it.good] and it.slots <= free[it.storage])

    // Two fractions with such small parts are only the same float if they're equal.
    next = open.min_by(it => F64(held[it.good]) / F64(levels[it.good])) else break
    held[next.good] += 1
    free[next.storage] -= next.slots
    packs.increment(next.good)
  }

  short = Map.of(@catalog.goods, it => (it.good, levels[it.good] - held[it.good]))
  StandingOrder { levels, packs, short: short.filter((_, lacking) => lacking > 0) }
}

fn Model.shop(edit self, meal: Str, refuses: [Text]) -> Errand {
  recipe = @catalog.meals.first_where(it => it.meal == meal) else panic("it's in the catalog")
  ingredients = recipe.ingredients.map(it => {
    choices = [it.wanted] + it.substitutes.filter(good => not refuses.has(good))
    Line { wanted: it.wanted, found: choices.first_where(good => @on_hand(good) > 0) }
  })

  basket = ingredients.filter_map(line => line.found)
  if basket.size < ingredients.size { return Errand { meal, outcome: "gave_up", ingredients } }
  for good in basket {
    @remove_oldest(good)
    @sold.push(good)
  }

  is_as_wanted = basket == ingredients.map(line => line.wanted)
  Errand { meal, outcome: if is_as_wanted { "as_wanted" } else { "swapped" }, ingredients }
}

// Takes who came and what they wanted from `visit`, and works out the rest of it.
fn Model.serve(edit self, visit: Visit) -> Visit {
  family = @families.first_where(it => it.name == visit.customer) else {
    errands = visit.wanted.map(meal => @shop(meal, visit.refuses))
    return Visit { ..visit, stayed_away: false, errands, grudge: none }
  }

  expect visit.refuses == family.refuses and (visit.day - family.weekday) % 7 == 0
  var grudge = @grudges.get(family.name) else 0
  if grudge >= family.patience {
    return Visit { ..visit, stayed_away: true, errands: [], grudge }
  }

  errands = visit.wanted.map(meal => @shop(meal, family.refuses))
  grudge = max(
    0,
    grudge
      + 3 * tally(errands, "gave_up")
      + tally(errands, "swapped")
      - tally(errands, "as_wanted"),
  )
  @grudges[family.name] = grudge
  if grudge >= family.patience {
    @departures.push(Departure { family: family.name, last_day: visit.day })
  }

  Visit { ..visit, stayed_away: false, errands, grudge }
}

fn tally(errands: [Errand], outcome: Str) -> Int { errands.count(it => it.outcome == outcome) }

fn Model.trade(
  edit self,
  truck: Int,
  throw_outs: [ThrowOut],
  turn: Turn,
  visits: [Visit],
) -> Fortnight {
  carried_in = @packs.map(pack => pack.good.good)
  var binned = List<Text>()
  for request in throw_outs.filter(it => it.truck == truck) { binned += @throw_out(request) }

  order = match turn {
    :by_hand(placed) => placed
    :standing(shown) => {
      expect shown == @plan(shown.levels)
      packs = Map.of(@catalog.goods, it => (it.good, shown.packs.get(it.good) else 0))
      Order { packs, status: 200 }
    }
  }

  first_day = truck * 14 - 13
  fits = @deliver(order.packs, first_day)
  expect order.status == if fits { 200 } else { 409 }

  @sold.clear()
  for day in first_day..first_day + 14 {
    for visit in visits.filter(it => it.day == day) { expect @serve(visit) == visit }
    binned += @packs.filter(pack => pack.last_day == day).map(pack => pack.good.good)
    @packs.retain(pack => pack.last_day > day)
  }

  var fortnight = Fortnight {
    truck,
    from_standing_order: turn is :standing(_),
    takings: 0,
    cost: 0,
    goods: Map(),
  }

  for Good { good, cost, price, .. } in @catalog.goods {
    totals = Totals {
      carried_in: carried_in.count(it => it == good),
      delivered: if fits { order.packs[good] } else { 0 },
      sold: @sold.count(it => it == good),
      spoiled: binned.count(it => it == good),
      on_hand: @on_hand(good),
      takings: price * @sold.count(it => it == good),
    }

    fortnight.takings += totals.takings
    fortnight.cost += cost * totals.delivered
    if totals.carried_in > 0 or totals.delivered > 0 { fortnight.goods[good] = totals }
  }

  fortnight
}

fn check_counter(
  edit model: Model,
  throw_outs: [ThrowOut],
  turns: [Turn],
  visits: [Visit],
  counter: Counter?,  // A player who has left can't read theirs.
  standing: Standing,
) {
  var traded = List<Fortnight>()
  for at, turn in turns { traded.push(model.trade(at + 1, throw_outs, turn, visits)) }

  profit = traded.sum(it => it.takings - it.cost)
  if counter is some(seen) {
    expect seen.fortnights == traded and seen.profit == profit
    model.check_stock(seen)
  }

  expect standing.left == (counter is none)
  expect standing.profit == profit and standing.stopped_coming == model.departures
  errands = visits.flat_map(visit => visit.errands)
  for outcome in ["as_wanted", "swapped", "gave_up"] {
    expect standing.meals[outcome] == tally(errands, outcome)
  }

  expect standing.meals["wanted"] == visits.sum(visit => visit.wanted.size)
  expect standing.meals["stayed_away"]
    == visits.filter(it => it.stayed_away).sum(it => it.wanted.size)
}

const fortnights = 4

// Orders up to `most` packs of each good.
fn order_at_random(
  edit rng: Rng,
  season: Hosted,
  player: TestClient,
  truck: Int,
  catalog: Catalog,
  most: Int,
) -> Order {
  packs = Map.of(catalog.goods, it => (it.good, rng.between(0, most)))
  Order { packs, status: season.order(player, truck, json.encode(packs)).status() }
}

// Asks four times to throw out up to four packs each of two goods. One request names a past truck.
fn throw_out_at_random(
  edit rng: Rng,
  season: Hosted,
  player: TestClient,
  truck: Int,
  catalog: Catalog,
) -> List<ThrowOut> {
  named_trucks: List<Int?> = [none, truck, truck - 1, none]
  named_trucks.map(named => {
    var packs = Map<Text, Int>()
    for _ in 0..2 {
      good = rng.choice(catalog.goods) else panic("the catalog has goods")
      packs[good.good] = rng.between(0, 4)
    }

    reply = season.throw_out(player, json.encode(packs), json.encode(named))
    shown = if reply.status() == 200 { some(json.decode_strict<Counter>(reply.body)) } else { none }
    ThrowOut { truck, named, packs, status: reply.status(), shown }
  })
}

// Sets uneven levels that all but fill an empty counter.
fn set_levels_at_random(edit rng: Rng, season: Hosted, player: TestClient, catalog: Catalog) {
  var levels = Map.of(catalog.goods, it => (it.good, 0))
  var free = Map.of_pairs([("shelf", 300), ("freezer", 150)])
  for _ in 0..100 {
    good = rng.choice(catalog.goods) else panic("the catalog has goods")
    packs = min(rng.between(1, 20), free[good.storage] / good.slots)
    levels[good.good] += packs
    free[good.storage] -= packs * good.slots
  }

  expect season.set_standing_order(player, json.encode(levels)).status() == 200
}

test "every register, visit and standing agrees with a plain model" with scenarios {
  set_time_limit(120s)
  var rng = random.new(each(1, 2, 3))
  with_server(() => {
    catalog = json.decode<Catalog>(anonymous().get("/catalog").body)
    names: List<Text> = ["ann", "bo", "cy", "di", "ed"]
    players = names.map(name => sign_up(name))
    dry = host_season(players[0], fortnights)
    for player in players { _ = dry.join(player) }

    // Ann runs short of everything, and Cy runs out of room. Di leaves with her second order
    // waiting, so her counter gets nothing more. Ed has a standing order, whose levels change once,
    // so that his old stock is in the way. Bo and Ed throw some stock out before each truck.
    nothing = Order { packs: Map.of(catalog.goods, it => (it.good, 0)), status: 200 }
    var turns = List.filled(5, List<Turn>()), throw_outs = List.filled(5, List<ThrowOut>())
    for truck in 1..=fortnights {
      for at in [1, 4] {
        throw_outs[at] += throw_out_at_random(edit rng, dry, players[at], truck, catalog)
      }

      for at, most in [4, 12, 22] {
        turns[at].push(:by_hand(order_at_random(edit rng, dry, players[at], truck, catalog, most)))
      }

      if truck <= 2 {
        order = order_at_random(edit rng, dry, players[3], truck, catalog, 8)
        expect order.status == 200
        if truck == 1 { turns[3].push(:by_hand(order)) }
      }

      if truck == 2 { expect dry.leave(players[3]).status() == 204 }

      if truck >= 2 { turns[3].push(:by_hand(nothing)) }

      if truck is 1 | 3 { set_levels_at_random(edit rng, dry, players[4], catalog) }
      turns[4].push(:standing(json.decode<Shown>(dry.counter(players[4]).body).standing_order))

      expect dry.force(players[0], truck).status() == 200
    }

    _ = dry.open_record(players[0])
    record = json.decode<Record>(dry.record(players[1]).body)
    expect record.standings.map(it => it.keeper).sorted() == names
    expect record.standings.map(it => -it.profit).is_sorted()

    var all_visits = List<Visit>()
    for standing in record.standings {
      expect standing.rank == 1 + record.standings.count(it => it.profit > standing.profit)
      at = names.find(standing.keeper) else panic("they played")
      own = dry.counter(players[at])
      counter = if standing.keeper == "di" {
        none
      } else {
        some(json.decode_strict<Counter>(own.body))
      }

      visits = json.decode<Diary>(dry.diary(players[1], standing.player).body).visits
      var model = Model { catalog, families: record.families }
      check_counter(edit model, throw_outs[at], turns[at], visits, counter, standing)
      check_crowds(record, visits)
      all_visits += visits
    }

    // The season has to reach every case, or agreeing would show little.
    errands = all_visits.flat_map(visit => visit.errands)
    expect ["as_wanted", "swapped", "gave_up"].all(outcome => tally(errands, outcome) > 0)
    expect all_visits.any(visit => visit.stayed_away)
    expect turns[2].any(turn => turn is :by_hand(order) and order.status == 409)
    expect turns[4].any(turn => turn is :standing(shown) and not shown.short.is_empty())
    later = (throw_outs[1] + throw_outs[4]).filter(
      request => request.truck > 1 and request.packs.values().sum() > 0
    )
    in_time = later.filter(request => request.named != request.truck - 1)
    expect [200, 409].all(status => in_time.any(request => request.status == status))
  })
}

// The people in a diary are the ones that the record describes.
fn check_crowds(record: Record, visits: [Visit]) {
  for family in record.families {
    expect visits.count(visit => visit.customer == family.name) == fortnights * 2
  }

  for day in 1..=fortnights * 14 {
    rush = if day.ceil_div(14) == record.rush_fortnight { 1 } else { 0 }
    expect rush <= visits.count(visit => visit.day == day and visit.grudge is none) <= rush + 3
  }
}
