// What a player is shown of their own counter, here and in the reply to each change that they make.
import json { Json }
import server/http { Request, SignedIn }
import server/verbs { Verbs }
import ../access
import ../game/counter { Fortnight }
import ../game/goods { Dollars, Good }
import ../game/register { Totals }
import ../game/season { Season }
import ../game/standing_order { StandingOrder, packs_in }
import ../game/stock { Packs, Stock }
import ../state { State, database }

pub fn add_routes(edit router: http.Router<Text>) {
  router.read("GET /seasons/:id/counter", handle_show_counter)
}

pub data CounterReply is Json {
  season: Text,
  name: Text,
  free_shelf_slots: Int,
  free_freezer_slots: Int,
  on_hand: Map<Good, Int>,
  order: Map<Good, Packs>?,
  standing_order: StandingOrderReply?,
  profit: Dollars,
  fortnights: List<FortnightReply>,
}

fn goods_on_hand(stock: Stock) -> Map<Good, Int> {
  claim every good: Good { (result.get(good) else 0) == stock.on_hand(good) }

  var on_hand = Map<Good, Int>()
  for at, good in Good.all {
    invariant every other: Good {
      (on_hand.get(other) else 0) == if Int(other) < at { stock.on_hand(other) } else { 0 }
    }

    packs = stock.on_hand(good)
    if packs > 0 { on_hand[good] = packs }
  }

  on_hand
}

data StandingOrderReply {
  levels: Map<Good, Packs>,
  wait: Bool,
  packs: Map<Good, Int> = Map(),
  short: Map<Good, Int> = Map(),
}

fn standing_order_reply(
  standing: StandingOrder,
  stock: Stock,
  season: Season,
) -> StandingOrderReply {
  claim every good: Good {
    (result.packs.get(good) else 0)
      == if season.next_truck() is none { 0 } else { packs_in(standing.top_up(stock), good) }
  }

  var reply = StandingOrderReply { levels: standing.levels, wait: standing.wait }
  if season.next_truck() is none { return reply }

  cartons = standing.top_up(stock)
  for at, good in Good.all {
    invariant every other: Good {
      (reply.packs.get(other) else 0) == if Int(other) < at { packs_in(cartons, other) } else { 0 }
    }

    packs = cartons.sum(carton => carton.packs_of(good))
    short = standing.level(good) - stock.on_hand(good) - packs
    if packs > 0 { reply.packs[good] = packs }
    if short > 0 { reply.short[good] = short }
  }

  reply
}

data FortnightReply {
  truck: Int,
  from_standing_order: Bool,
  takings: Dollars,
  cost: Dollars,
  goods: Map<Good, TotalsReply>,
}

data TotalsReply {
  carried_in: Int,
  delivered: Int,
  sold: Int,
  spoiled: Int,
  on_hand: Int,
  takings: Dollars,
}

// Leaves out the goods that the counter didn't stock.
fn fortnight_reply(truck: Int, fortnight: Fortnight) -> FortnightReply {
  Fortnight { totals: lines, from_standing_order } = fortnight
  stocked = lines.filter(line => line.carried_in + line.delivered > 0)
  goods = Map.of(stocked, line => {
    Totals { good, carried_in, delivered, sold, spoiled, on_hand } = line
    (good, TotalsReply { carried_in, delivered, sold, spoiled, on_hand, takings: line.takings() })
  })

  FortnightReply {
    truck,
    from_standing_order,
    takings: lines.sum(it => it.takings()),
    cost: lines.sum(it => it.cost()),
    goods,
  }
}

pub fn counter_reply(state: State, user: Str, id: Str) -> CounterReply {
  // With no order by hand, the next truck brings just the `packs` that are shown, or else nothing.
  claim if succeeds and result.order is none {
    state.season_at(id) is some(season)
      and state.own_counter_at((id, user)) is some(kept)
      and if season.next_truck() is not none {
        every good: Good {
          packs_in(kept.next_delivery(), good)
            == if result.standing_order is some(shown) { shown.packs.get(good) else 0 } else { 0 }
        }
      }
  }

  claim if succeeds { result.season == id }

  // It shows the packs of each good that the saved counter has now.
  claim if succeeds {
    state.own_counter_at((id, user)) is some(kept) and every good: Good {
      (result.on_hand.get(good) else 0) == kept.stock.on_hand(good)
    }
  }

  viewer = access.viewer_for(state, user, id)
  own = access.own_counter(state, viewer)
  CounterReply {
    season: id,
    name: own.name,
    free_shelf_slots: own.stock.free_slots(:shelf),
    free_freezer_slots: own.stock.free_slots(:freezer),
    on_hand: goods_on_hand(own.stock),
    order: own.order.map(cartons => Map.of(cartons, carton => (carton.good, carton.packs))),
    standing_order: own.standing_order.map(
      it => standing_order_reply(it, own.stock, viewer.season)
    ),
    profit: own.profit(),
    fortnights: List.filled_by(
      own.fortnights.size,
      at => fortnight_reply(at + 1, own.fortnights[at]),
    ),
  }
}

fn handle_show_counter(caller: SignedIn<Text>, request: Request, id: Str) -> CounterReply {
  database.read(request, state => counter_reply(state, caller.id, id))
}
