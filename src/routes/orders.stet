// Ordering by hand, for the next truck.
import error
import json { Json }
import server/http { Request, Response, SignedIn }
import server/verbs { Verbs }
import ../access
import ../game/goods { Good }
import ../game/stock { Carton, Packs }
import ../state { State, database }
import ./counters { CounterReply, counter_reply }

pub fn add_routes(edit router: http.Router<Text>) {
  router.write("PUT /seasons/:id/orders/:truck", handle_place_order)
  router.write("DELETE /seasons/:id/orders/:truck", handle_withdraw_order)
}

// Whether nothing has changed among the counters but this one's orders.
pub spec fn has_only_ordered(before: State, after: State, key: (Text, Text)) -> Bool {
  after.counters.differs_only_at(before.counters, key)
    and before.own_counter_at(key) is some(was)
    and after.own_counter_at(key) is some(now)
    and now.differs_only_in_orders(was)
}

pub fn place_order(
  edit state: State,
  user: Str,
  id: Str,
  truck: Int,
  cartons: [Carton],
) -> CounterReply {
  claim if succeeds { has_only_ordered(old state, state, (id, user)) }

  access.change_own_counter(edit state, user, id, (own, season) => {
    season.check_is_next(truck)
    own.place_order(cartons) catch e {
      fail error.conflict(
        "that needs {e.needed} {e.storage} slots, and {e.free} are free",
        code: "no_room",
      )
    }
  })

  counter_reply(state, user, id)
}

data Order is Json { packs: Map<Good, Packs> }

fn handle_place_order(
  caller: SignedIn<Text>,
  request: Request,
  id: Str,
  truck: Int,
  order: Order,
) -> Response {
  cartons = order.packs.map((good, packs) => Carton { good, packs })
  database.write(request, caller, (state, tx) => {
    http.json_of(200, place_order(edit state, tx.user_id, id, truck, cartons))
  })
}

pub fn withdraw_order(edit state: State, user: Str, id: Str, truck: Int) {
  claim if succeeds { has_only_ordered(old state, state, (id, user)) }

  access.change_own_counter(edit state, user, id, (own, season) => {
    season.check_is_next(truck)
    own.withdraw_order()
  })
}

fn handle_withdraw_order(
  caller: SignedIn<Text>,
  request: Request,
  id: Str,
  truck: Int,
) -> Response {
  database.write(request, caller, (state, tx) => {
    withdraw_order(edit state, tx.user_id, id, truck)
    http.empty(204)
  })
}
