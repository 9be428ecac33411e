// Sending the truck, which plays out a fortnight at every counter.
import error
import server/http { Request, Response, SignedIn }
import server/private_rows { Private }
import server/verbs { Verbs }
import ../access
import ../game/season { Season }
import ../hidden
import ../state { State, database }
import ./seasons

pub fn add_routes(edit router: http.Router<Text>) {
  router.write("POST /seasons/:id/trucks/:truck", handle_send_truck)
}

// With `force`, the truck goes without the orders that haven't come in.
pub fn send_truck(edit state: State, user: Str, id: Str, truck: Int, force: Bool) {
  viewer = access.viewer_for(state, user, id)
  viewer.check_is_host()
  viewer.season.check_is_next(truck)

  players = access.players(state, viewer)
  if players.is_empty() and viewer.season.phase() is :gathering {
    fail error.conflict("the season has no players", code: "no_players")
  }

  if not force and players.any(player => not player.has_ordered and not player.left) {
    fail error.conflict("not every player has ordered", code: "orders_missing")
  }

  hidden.trade_fortnight(edit state, id)
  state.seasons.put(id, Private(user, Season { ..viewer.season, trucks_sent: truck }))
}

data Dispatch is http.Query { force: Bool = false }

fn handle_send_truck(
  caller: SignedIn<Text>,
  request: Request,
  id: Str,
  truck: Int,
  dispatch: Dispatch,
) -> Response {
  database.write(request, caller, (state, tx) => {
    send_truck(edit state, tx.user_id, id, truck, dispatch.force)
    http.json_of(200, seasons.season_reply(state, tx.user_id, id))
  })
}
