// A season's invite: joining by it, replacing it, and turning a player away, which replaces it too.
import codec
import error
import json { Json }
import server/http { Created, Reply, Request, Response, SignedIn }
import server/private_rows { Private }
import server/verbs { Verbs }
import ../access
import ../game/counter { Counter }
import ../game/season { NewName, Season, is_plain, max_players }
import ../game/stock { Stock }
import ../state { State, database }
import ./counters { CounterReply, counter_reply }
import ./seasons { season_reply }

pub fn add_routes(edit router: http.Router<Text>) {
  router.write("POST /counters", handle_join_season)
  router.write("POST /seasons/:id/invite", handle_replace_invite)
  router.write("DELETE /seasons/:id/players/:player", handle_turn_away)
}

pub fn new_invite() -> Text { codec.hex(Random.bytes(16)) }

pub data NewCounter is Json { invite: Text, name: NewName }

pub fn join_season(edit state: State, user: Str, keeper: Str, new: NewCounter) -> CounterReply {
  // The rules on saved data need to know this much of the new counter.
  claim if succeeds {
    state.own_counter_at((result.season, user)) is some(opened)
      and is_plain(opened.name)
      and identical(opened.stock, Stock())
  }

  // Nobody gets a counter in any season but by the invite that it has now.
  claim every key: (Text, Text) {
    if state.counters.has(key) and not (old state).counters.has(key) {
      (old state).season_at(key.0) is some(season) and season.invite == new.invite
    }
  }

  (id, invited) = access.invited_season(state, new.invite)
  invited.check_is_gathering()

  if state.counters.has((id, user)) {
    fail error.conflict("you already have a counter in this season", code: "already_playing")
  }

  if state.counters.count_under(id) >= max_players {
    fail error.conflict("this season has no room for another player", code: "season_full")
  }

  state.counters.insert((id, user), Private(user, Counter(new.name, keeper)))
  prove state.own_counter_at((id, user)) is some(opened)
    and is_plain(opened.name)
    and identical(opened.stock, Stock())
  counter_reply(state, user, id)
}

fn handle_join_season(caller: SignedIn<Text>, request: Request, new: NewCounter) -> Response {
  database.write(request, caller, (state, tx) => {
    keeper = error.found(tx.members.get(tx.user_id)).name
    Created(join_season(edit state, tx.user_id, keeper, new)).respond()
  })
}

pub fn replace_invite(edit state: State, user: Str, id: Str, invite: Str) {
  // The invite is replaced, and the players and their orders stay.
  claim identical(state.counters, old state.counters)
  claim if succeeds {
    state.season_at(id) is some(season) and season.invite == invite
  }

  viewer = access.viewer_for(state, user, id)
  viewer.check_is_host()
  viewer.season.check_is_gathering()
  state.seasons.put(id, Private(user, Season { ..viewer.season, invite }))
}

fn handle_replace_invite(caller: SignedIn<Text>, request: Request, id: Str) -> Response {
  database.write(request, caller, (state, tx) => {
    replace_invite(edit state, tx.user_id, id, new_invite())
    http.json_of(200, season_reply(state, tx.user_id, id))
  })
}

// The season gets a new invite, or the player could come straight back by the old one. A refusal
// saves nothing, so the invite then stays.
pub fn turn_away(edit state: State, user: Str, id: Str, player: Str, invite: Str) {
  replace_invite(edit state, user, id, invite)
  if not state.counters.has((id, player)) { fail error.not_found() }
  state.remove_counter((id, player))
}

fn handle_turn_away(caller: SignedIn<Text>, request: Request, id: Str, player: Str) -> Response {
  database.write(request, caller, (state, tx) => {
    turn_away(edit state, tx.user_id, id, player, new_invite())
    http.empty(204)
  })
}
