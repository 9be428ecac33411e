// A player's own counter.
import error
import json { Json }
import server/http { Created, Reply, Request, Response, SignedIn }
import server/private_rows { Private }
import server/verbs { Verbs }
import ../access
import ../game/counter { Counter }
import ../game/season { Name }
import ../state { State, database }

const max_players = 30

pub fn add_routes(edit router: http.Router<Text>) {
  router.write("POST /counters", join)
  router.read("GET /seasons/:id/counter", show)
}

pub data CounterReply is Json {
  season: Text,
  name: Text,
  free_shelf_slots: Int,
  free_freezer_slots: Int,
}

pub fn counter_reply(state: State, user: Str, id: Str) -> CounterReply {
  own = access.own_counter(state, access.viewer_for(state, user, id))
  CounterReply {
    season: id,
    name: own.name,
    free_shelf_slots: own.stock.free_slots(:shelf),
    free_freezer_slots: own.stock.free_slots(:freezer),
  }
}

fn show(caller: SignedIn<Text>, request: Request, id: Str) -> CounterReply {
  database.read(request, state => counter_reply(state, caller.id, id))
}

data NewCounter is Json { invite: Text, name: Name }

fn join(caller: SignedIn<Text>, request: Request, new: NewCounter) -> Response {
  database.write(request, caller, (state, tx) => {
    (id, invited) = access.invited_season(state, new.invite)
    if invited.phase() is not :gathering {
      fail error.conflict("the first truck has already come", code: "season_started")
    }

    if state.counters.has((id, tx.user_id)) {
      fail error.conflict("you already have a counter in this season", code: "already_playing")
    }

    if state.counters.count_under(id) >= max_players {
      fail error.conflict("this season has no room for another player", code: "season_full")
    }

    keeper = error.found(tx.members.get(tx.user_id)).name
    state.counters.insert((id, tx.user_id), Private(tx.user_id, Counter(new.name, keeper)))
    Created(counter_reply(state, tx.user_id, id)).respond()
  })
}
