// A player's own counter.
import error
import json { Json }
import server/http { Created, Reply, Request, Response, SignedIn }
import server/private_rows { Private, read_as }
import server/verbs { Verbs }
import ../access
import ../game/counter { Counter, Fortnight }
import ../game/goods { Dollars, Good }
import ../game/register { Totals }
import ../game/season { NewName, Season, is_plain, max_players }
import ../game/standing_order { StandingOrder, packs_in }
import ../game/stock { Carton, Packs, Stock }
import ../state { State, database, is_untouched }

pub fn add_routes(edit router: http.Router<Text>) {
  router.write("POST /counters", join)
  router.read("GET /seasons/:id/counter", show)
  router.write("DELETE /seasons/:id/counter", leave)
  router.write("PUT /seasons/:id/orders/:truck", place_order)
  router.write("DELETE /seasons/:id/orders/:truck", withdraw_order)
  router.write("PUT /seasons/:id/standing-order", set_standing_order)
  router.write("DELETE /seasons/:id/standing-order", remove_standing_order)
  router.write("POST /seasons/:id/throw-out", throw_out)
}

pub data CounterReply is Json {
  season: Text,
  name: Text,
  free_shelf_slots: Int,
  free_freezer_slots: Int,
  on_hand: Map<Good, Int>,
  order: Map<Good, Packs>?,
  standing_order: StandingOrderReply?,
  profit: Dollars,
  fortnights: List<Report>,
}

fn goods_on_hand(stock: Stock) -> Map<Good, Int> {
  claim every good: Good { (result.get(good) else 0) == stock.on_hand(good) }

  var on_hand = Map<Good, Int>()
  for at, good in Good.all {
    invariant every other: Good {
      (on_hand.get(other) else 0) == if Int(other) < at { stock.on_hand(other) } else { 0 }
    }

    packs = stock.on_hand(good)
    if packs > 0 { on_hand[good] = packs }
  }

  on_hand
}

data StandingOrderReply {
  levels: Map<Good, Packs>,
  wait: Bool,
  packs: Map<Good, Int> = Map(),
  short: Map<Good, Int> = Map(),
}

fn standing_order_reply(
  standing: StandingOrder,
  stock: Stock,
  season: Season,
) -> StandingOrderReply {
  claim every good: Good {
    (result.packs.get(good) else 0)
      == if season.next_truck() is none { 0 } else { packs_in(standing.top_up(stock), good) }
  }

  var reply = StandingOrderReply { levels: standing.levels, wait: standing.wait }
  if season.next_truck() is none { return reply }

  cartons = standing.top_up(stock)
  for at, good in Good.all {
    invariant every other: Good {
      (reply.packs.get(other) else 0) == if Int(other) < at { packs_in(cartons, other) } else { 0 }
    }

    packs = cartons.sum(carton => carton.packs_of(good))
    short = standing.level(good) - stock.on_hand(good) - packs
    if packs > 0 { reply.packs[good] = packs }
    if short > 0 { reply.short[good] = short }
  }

  reply
}

data Report {
  truck: Int,
  from_standing_order: Bool,
  takings: Dollars,
  cost: Dollars,
  goods: Map<Good, ReportLine>,
}

data ReportLine {
  carried_in: Int,
  delivered: Int,
  sold: Int,
  spoiled: Int,
  on_hand: Int,
  takings: Dollars,
}

// Leaves out the goods that the counter didn't stock.
fn report(truck: Int, fortnight: Fortnight) -> Report {
  Fortnight { totals: lines, from_standing_order } = fortnight
  stocked = lines.filter(line => line.carried_in + line.delivered > 0)
  goods = Map.of(stocked, line => {
    Totals { good, carried_in, delivered, sold, spoiled, on_hand } = line
    (good, ReportLine { carried_in, delivered, sold, spoiled, on_hand, takings: line.takings() })
  })

  Report {
    truck,
    from_standing_order,
    takings: lines.sum(it => it.takings()),
    cost: lines.sum(it => it.cost()),
    goods,
  }
}

pub fn counter_reply(state: State, user: Str, id: Str) -> CounterReply {
  // With no order by hand, the next truck brings just the `packs` that are shown, or else nothing.
  claim if succeeds and result.order is none {
    state.seasons.row(id) is some(hosted)
      and hosted.read(read_as(hosted.owner)) is some(season)
      and state.counters.row((id, user)) is some(row)
      and row.read(read_as(user)) is some(kept)
      and if season.next_truck() is not none {
        every good: Good {
          packs_in(kept.next_delivery(), good)
            == if result.standing_order is some(shown) { shown.packs.get(good) else 0 } else { 0 }
        }
      }
  }

  claim if succeeds { result.season == id }

  // It shows the packs of each good that the saved counter has now.
  claim if succeeds {
    state.counters.row((id, user)) is some(row)
      and row.read(read_as(user)) is some(kept)
      and every good: Good {
        (result.on_hand.get(good) else 0) == kept.stock.on_hand(good)
      }
  }

  viewer = access.viewer_for(state, user, id)
  own = access.own_counter(state, viewer)
  CounterReply {
    season: id,
    name: own.name,
    free_shelf_slots: own.stock.free_slots(:shelf),
    free_freezer_slots: own.stock.free_slots(:freezer),
    on_hand: goods_on_hand(own.stock),
    order: own.order.map(cartons => Map.of(cartons, carton => (carton.good, carton.packs))),
    standing_order: own.standing_order.map(
      it => standing_order_reply(it, own.stock, viewer.season)
    ),
    profit: own.profit(),
    fortnights: List.filled_by(own.reports.size, at => report(at + 1, own.reports[at])),
  }
}

fn show(caller: SignedIn<Text>, request: Request, id: Str) -> CounterReply {
  database.read(request, state => counter_reply(state, caller.id, id))
}

pub data NewCounter is Json { invite: Text, name: NewName }

pub fn join_season(edit state: State, user: Str, keeper: Str, new: NewCounter) -> CounterReply {
  claim if succeeds {
    state.counters.row((result.season, user)) is some(row)
      and row.read(read_as(user)) is some(opened)
      and is_plain(opened.name)
  }

  // Nobody gets a counter in any season but by the invite that it has now.
  claim every key: (Text, Text) {
    if state.counters.has(key) and not (old state).counters.has(key) {
      (old state).seasons.row(key.0) is some(hosted)
        and hosted.read(read_as(hosted.owner)) is some(season)
        and season.invite == new.invite
    }
  }

  (id, invited) = access.invited_season(state, new.invite)
  invited.check_is_gathering()

  if state.counters.has((id, user)) {
    fail error.conflict("you already have a counter in this season", code: "already_playing")
  }

  if state.counters.count_under(id) >= max_players {
    fail error.conflict("this season has no room for another player", code: "season_full")
  }

  state.counters.insert((id, user), Private(user, Counter(new.name, keeper)))
  prove state.counters.row((id, user)) is some(row)
    and row.read(read_as(user)) is some(opened)
    and is_plain(opened.name)
  counter_reply(state, user, id)
}

fn join(caller: SignedIn<Text>, request: Request, new: NewCounter) -> Response {
  database.write(request, caller, (state, tx) => {
    keeper = error.found(tx.members.get(tx.user_id)).name
    Created(join_season(edit state, tx.user_id, keeper, new)).respond()
  })
}

pub fn leave_season(edit state: State, user: Str, id: Str) {
  viewer = access.viewer_for(state, user, id)
  _ = access.own_counter(state, viewer)  // The host may have none.
  state.leave_counter(viewer.counter_key())
}

fn leave(caller: SignedIn<Text>, request: Request, id: Str) -> Response {
  database.write(request, caller, (state, tx) => {
    leave_season(edit state, tx.user_id, id)
    http.empty(204)
  })
}

// Whether nothing has changed among the counters but this one's orders.
spec fn has_only_ordered(before: State, after: State, key: (Text, Text)) -> Bool {
  after.counters.differs_only_at(before.counters, key)
    and before.counters.row(key) is some(old_row)
    and after.counters.row(key) is some(new_row)
    and new_row.owner == old_row.owner
    and old_row.read(read_as(old_row.owner)) is some(was)
    and new_row.read(read_as(new_row.owner)) is some(now)
    and now.differs_only_in_orders(was)
}

pub fn take_order(
  edit state: State,
  user: Str,
  id: Str,
  truck: Int,
  cartons: [Carton],
) -> CounterReply {
  claim if succeeds { has_only_ordered(old state, state, (id, user)) }

  viewer = access.viewer_for(state, user, id)
  var own = access.own_counter(state, viewer)
  viewer.season.check_is_next(truck)
  own.place_order(cartons) catch e {
    fail error.conflict(
      "that needs {e.needed} {e.storage} slots, and {e.free} are free",
      code: "no_room",
    )
  }

  state.counters.put(viewer.counter_key(), Private(user, own))
  counter_reply(state, user, id)
}

data Order is Json { packs: Map<Good, Packs> }

fn place_order(
  caller: SignedIn<Text>,
  request: Request,
  id: Str,
  truck: Int,
  order: Order,
) -> Response {
  cartons = order.packs.map((good, packs) => Carton { good, packs })
  database.write(request, caller, (state, tx) => {
    http.json_of(200, take_order(edit state, tx.user_id, id, truck, cartons))
  })
}

pub fn drop_order(edit state: State, user: Str, id: Str, truck: Int) {
  viewer = access.viewer_for(state, user, id)
  var own = access.own_counter(state, viewer)
  viewer.season.check_is_next(truck)
  own.withdraw_order()
  state.counters.put(viewer.counter_key(), Private(user, own))
}

fn withdraw_order(caller: SignedIn<Text>, request: Request, id: Str, truck: Int) -> Response {
  database.write(request, caller, (state, tx) => {
    drop_order(edit state, tx.user_id, id, truck)
    http.empty(204)
  })
}

pub fn take_standing_order(
  edit state: State,
  user: Str,
  id: Str,
  standing: StandingOrder,
) -> CounterReply {
  claim if succeeds { has_only_ordered(old state, state, (id, user)) }

  viewer = access.viewer_for(state, user, id)
  var own = access.own_counter(state, viewer)
  _ = viewer.season.check_has_next()
  own.set_standing_order(standing) catch e {
    fail error.conflict(
      "those levels need {e.needed} {e.storage} slots, and an empty counter has {e.free}",
      code: "no_room",
    )
  }

  state.counters.put(viewer.counter_key(), Private(user, own))
  counter_reply(state, user, id)
}

data NewStandingOrder is Json { levels: Map<Good, Packs>, wait: Bool = true }

fn set_standing_order(
  caller: SignedIn<Text>,
  request: Request,
  id: Str,
  new: NewStandingOrder,
) -> Response {
  standing = StandingOrder { levels: new.levels, wait: new.wait }
  database.write(request, caller, (state, tx) => {
    http.json_of(200, take_standing_order(edit state, tx.user_id, id, standing))
  })
}

pub fn drop_standing_order(edit state: State, user: Str, id: Str) {
  viewer = access.viewer_for(state, user, id)
  var own = access.own_counter(state, viewer)
  _ = viewer.season.check_has_next()
  own.end_standing_order()
  state.counters.put(viewer.counter_key(), Private(user, own))
}

fn remove_standing_order(caller: SignedIn<Text>, request: Request, id: Str) -> Response {
  database.write(request, caller, (state, tx) => {
    drop_standing_order(edit state, tx.user_id, id)
    http.empty(204)
  })
}

pub fn take_to_tip(
  edit state: State,
  user: Str,
  id: Str,
  packs: Map<Good, Packs>,
  next_truck: Int?,
) -> CounterReply {
  // A request that names any truck but the next is refused, and throws nothing out.
  claim if next_truck is some(named)
      and (old state).seasons.row(id) is some(hosted)
      and hosted.read(read_as(hosted.owner)) is some(season)
      and named != season.trucks_sent + 1 {
    fails and identical(state.counters, old state.counters)
  }

  // Nobody else's counter changes.
  claim every key: (Text, Text) {
    (key.0 == id and key.1 == user) or is_untouched(old state, state, key)
  }

  // What's saved is less just the packs that were named.
  claim if succeeds {
    (old state).counters.row((id, user)) is some(old_row)
      and old_row.read(read_as(user)) is some(was)
      and state.counters.row((id, user)) is some(new_row)
      and new_row.read(read_as(user)) is some(now)
      and now.is_left_of(was)
      and every good: Good {
        now.stock.on_hand(good) == was.stock.on_hand(good) - (packs.get(good) else 0)
      }
  }

  viewer = access.viewer_for(state, user, id)
  var own = access.own_counter(state, viewer)
  _ = viewer.season.check_has_next()
  if next_truck is some(truck) { viewer.season.check_is_next(truck) }
  own.throw_out(packs) catch e {
    fail error.conflict("you have {e.on_hand} {e.good} on hand", code: "not_on_hand")
  }

  state.counters.put(viewer.counter_key(), Private(user, own))
  counter_reply(state, user, id)
}

data Unwanted is Json { packs: Map<Good, Packs>, next_truck: Int? }

fn throw_out(caller: SignedIn<Text>, request: Request, id: Str, unwanted: Unwanted) -> Response {
  database.write(request, caller, (state, tx) => {
    http.json_of(200, take_to_tip(edit state, tx.user_id, id, unwanted.packs, unwanted.next_truck))
  })
}
