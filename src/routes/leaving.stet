// Leaving a season. A player who deletes their account leaves by `State.remove_member` instead.
import server/http { Request, Response, SignedIn }
import server/verbs { Verbs }
import ../access
import ../state { State, database }

pub fn add_routes(edit router: http.Router<Text>) {
  router.write("DELETE /seasons/:id/counter", handle_leave_season)
}

pub fn leave_season(edit state: State, user: Str, id: Str) {
  viewer = access.viewer_for(state, user, id)
  _ = access.own_counter(state, viewer)  // The host may have none.
  state.leave_counter(viewer.counter_key())
}

fn handle_leave_season(caller: SignedIn<Text>, request: Request, id: Str) -> Response {
  database.write(request, caller, (state, tx) => {
    leave_season(edit state, tx.user_id, id)
    http.empty(204)
  })
}
