// Standing orders, which serve each truck that has no order by hand.
import error
import json { Json }
import server/http { Request, Response, SignedIn }
import server/verbs { Verbs }
import ../access
import ../game/goods { Good }
import ../game/standing_order { StandingOrder }
import ../game/stock { Packs }
import ../state { State, database }
import ./counters { CounterReply, counter_reply }
import ./orders { has_only_ordered }

pub fn add_routes(edit router: http.Router<Text>) {
  router.write("PUT /seasons/:id/standing-order", handle_set_standing_order)
  router.write("DELETE /seasons/:id/standing-order", handle_remove_standing_order)
}

pub fn set_standing_order(
  edit state: State,
  user: Str,
  id: Str,
  standing: StandingOrder,
) -> CounterReply {
  claim if succeeds { has_only_ordered(old state, state, (id, user)) }

  access.change_own_counter(edit state, user, id, (own, season) => {
    _ = season.check_has_next()
    own.set_standing_order(standing) catch e {
      fail error.conflict(
        "those levels need {e.needed} {e.storage} slots, and an empty counter has {e.free}",
        code: "no_room",
      )
    }
  })

  counter_reply(state, user, id)
}

data NewStandingOrder is Json { levels: Map<Good, Packs>, wait: Bool = true }

fn handle_set_standing_order(
  caller: SignedIn<Text>,
  request: Request,
  id: Str,
  new: NewStandingOrder,
) -> Response {
  standing = StandingOrder { levels: new.levels, wait: new.wait }
  database.write(request, caller, (state, tx) => {
    http.json_of(200, set_standing_order(edit state, tx.user_id, id, standing))
  })
}

pub fn remove_standing_order(edit state: State, user: Str, id: Str) {
  claim if succeeds { has_only_ordered(old state, state, (id, user)) }

  access.change_own_counter(edit state, user, id, (own, season) => {
    _ = season.check_has_next()
    own.remove_standing_order()
  })
}

fn handle_remove_standing_order(caller: SignedIn<Text>, request: Request, id: Str) -> Response {
  database.write(request, caller, (state, tx) => {
    remove_standing_order(edit state, tx.user_id, id)
    http.empty(204)
  })
}
