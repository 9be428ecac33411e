// Throwing out stock between trucks, to make room.
import error
import json { Json }
import server/http { Request, Response, SignedIn }
import server/verbs { Verbs }
import ../access
import ../game/goods { Good }
import ../game/stock { Packs }
import ../state { State, database, is_untouched }
import ./counters { CounterReply, counter_reply }

pub fn add_routes(edit router: http.Router<Text>) {
  router.write("POST /seasons/:id/throw-out", handle_throw_out)
}

pub fn throw_out(
  edit state: State,
  user: Str,
  id: Str,
  packs: Map<Good, Packs>,
  next_truck: Int?,
) -> CounterReply {
  // A request that names any truck but the next is refused, and throws nothing out.
  claim if next_truck is some(named)
      and (old state).season_at(id) is some(season)
      and named != season.trucks_sent + 1 {
    fails and identical(state.counters, old state.counters)
  }

  // Nobody else's counter changes.
  claim every key: (Text, Text) {
    (key.0 == id and key.1 == user) or is_untouched(old state, state, key)
  }

  // What's saved is less just the packs that were named.
  claim if succeeds {
    (old state).own_counter_at((id, user)) is some(was)
      and state.own_counter_at((id, user)) is some(now)
      and now.is_after_throwing_out(was)
      and every good: Good {
        now.stock.on_hand(good) == was.stock.on_hand(good) - (packs.get(good) else 0)
      }
  }

  access.change_own_counter(edit state, user, id, (own, season) => {
    _ = season.check_has_next()
    if next_truck is some(truck) { season.check_is_next(truck) }
    own.throw_out(packs) catch e {
      fail error.conflict("you have {e.on_hand} {e.good} on hand", code: "not_on_hand")
    }
  })

  counter_reply(state, user, id)
}

data ThrowOut is Json { packs: Map<Good, Packs>, next_truck: Int? }

fn handle_throw_out(caller: SignedIn<Text>, request: Request, id: Str, body: ThrowOut) -> Response {
  database.write(request, caller, (state, tx) => {
    http.json_of(200, throw_out(edit state, tx.user_id, id, body.packs, body.next_truck))
  })
}
