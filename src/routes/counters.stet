// A player's own counter.
import error
import json { Json }
import server/http { Created, Reply, Request, Response, SignedIn }
import server/private_rows { Private, read_as }
import server/verbs { Verbs }
import ../access
import ../game/counter { Counter }
import ../game/goods { Dollars, Good }
import ../game/register { Totals }
import ../game/season { NewName, is_plain, max_players }
import ../game/stock { Carton, Packs }
import ../state { State, database }

pub fn add_routes(edit router: http.Router<Text>) {
  router.write("POST /counters", join)
  router.read("GET /seasons/:id/counter", show)
  router.write("DELETE /seasons/:id/counter", leave)
  router.write("PUT /seasons/:id/orders/:truck", place_order)
  router.write("DELETE /seasons/:id/orders/:truck", withdraw_order)
}

pub data CounterReply is Json {
  season: Text,
  name: Text,
  free_shelf_slots: Int,
  free_freezer_slots: Int,
  order: Map<Good, Packs>?,
  profit: Dollars,
  fortnights: List<Report>,
}

data Report { truck: Int, takings: Dollars, cost: Dollars, goods: Map<Good, ReportLine> }

data ReportLine {
  carried_in: Int,
  delivered: Int,
  sold: Int,
  spoiled: Int,
  on_hand: Int,
  takings: Dollars,
}

// Leaves out the goods that the counter didn't stock.
fn report(truck: Int, lines: [Totals]) -> Report {
  stocked = lines.filter(line => line.carried_in + line.delivered > 0)
  goods = Map.of(stocked, line => {
    Totals { good, carried_in, delivered, sold, spoiled, on_hand } = line
    (good, ReportLine { carried_in, delivered, sold, spoiled, on_hand, takings: line.takings() })
  })

  Report { truck, takings: lines.sum(it => it.takings()), cost: lines.sum(it => it.cost()), goods }
}

pub fn counter_reply(state: State, user: Str, id: Str) -> CounterReply {
  own = access.own_counter(state, access.viewer_for(state, user, id))
  CounterReply {
    season: id,
    name: own.name,
    free_shelf_slots: own.stock.free_slots(:shelf),
    free_freezer_slots: own.stock.free_slots(:freezer),
    order: own.order.map(cartons => Map.of(cartons, carton => (carton.good, carton.packs))),
    profit: own.profit(),
    fortnights: List.filled_by(own.reports.size, at => report(at + 1, own.reports[at].totals)),
  }
}

fn show(caller: SignedIn<Text>, request: Request, id: Str) -> CounterReply {
  database.read(request, state => counter_reply(state, caller.id, id))
}

pub data NewCounter is Json { invite: Text, name: NewName }

pub fn join_season(edit state: State, user: Str, keeper: Str, new: NewCounter) -> CounterReply {
  claim if succeeds {
    state.counters.row((result.season, user)) is some(row)
      and row.read(read_as(user)) is some(opened)
      and is_plain(opened.name)
  }

  (id, invited) = access.invited_season(state, new.invite)
  invited.check_is_gathering()

  if state.counters.has((id, user)) {
    fail error.conflict("you already have a counter in this season", code: "already_playing")
  }

  if state.counters.count_under(id) >= max_players {
    fail error.conflict("this season has no room for another player", code: "season_full")
  }

  state.counters.insert((id, user), Private(user, Counter(new.name, keeper)))
  counter_reply(state, user, id)
}

fn join(caller: SignedIn<Text>, request: Request, new: NewCounter) -> Response {
  database.write(request, caller, (state, tx) => {
    keeper = error.found(tx.members.get(tx.user_id)).name
    Created(join_season(edit state, tx.user_id, keeper, new)).respond()
  })
}

pub fn leave_season(edit state: State, user: Str, id: Str) {
  viewer = access.viewer_for(state, user, id)
  _ = access.own_counter(state, viewer)  // The host may have none.
  state.leave_counter(viewer.counter_key())
}

fn leave(caller: SignedIn<Text>, request: Request, id: Str) -> Response {
  database.write(request, caller, (state, tx) => {
    leave_season(edit state, tx.user_id, id)
    http.empty(204)
  })
}

pub fn take_order(
  edit state: State,
  user: Str,
  id: Str,
  truck: Int,
  cartons: [Carton],
) -> CounterReply {
  viewer = access.viewer_for(state, user, id)
  var own = access.own_counter(state, viewer)
  viewer.season.check_is_next(truck)
  own.place_order(cartons) catch e {
    fail error.conflict(
      "that needs {e.needed} {e.storage} slots, and {e.free} are free",
      code: "no_room",
    )
  }

  state.counters.put(viewer.counter_key(), Private(user, own))
  counter_reply(state, user, id)
}

data Order is Json { packs: Map<Good, Packs> }

fn place_order(
  caller: SignedIn<Text>,
  request: Request,
  id: Str,
  truck: Int,
  order: Order,
) -> Response {
  cartons = order.packs.map((good, packs) => Carton { good, packs })
  database.write(request, caller, (state, tx) => {
    http.json_of(200, take_order(edit state, tx.user_id, id, truck, cartons))
  })
}

pub fn drop_order(edit state: State, user: Str, id: Str, truck: Int) {
  viewer = access.viewer_for(state, user, id)
  var own = access.own_counter(state, viewer)
  viewer.season.check_is_next(truck)
  own.withdraw_order()
  state.counters.put(viewer.counter_key(), Private(user, own))
}

fn withdraw_order(caller: SignedIn<Text>, request: Request, id: Str, truck: Int) -> Response {
  database.write(request, caller, (state, tx) => {
    drop_order(edit state, tx.user_id, id, truck)
    http.empty(204)
  })
}
