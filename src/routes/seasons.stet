// Hosting a season, and seeing how far along it is.
import codec
import error
import json { Json }
import server/http { Created, Reply, Request, Response, SignedIn }
import server/private_rows { Private, read_as }
import server/verbs { Verbs }
import ../access { Player }
import ../game/season { Fortnights, NewName, Phase, Season }
import ../hidden
import ../state { State, database }

pub fn add_routes(edit router: http.Router<Text>) {
  router.write("POST /seasons", create)
  router.read("GET /seasons", list)
  router.read("GET /seasons/:id", show)
  router.write("DELETE /seasons/:id", delete)
  router.write("POST /seasons/:id/invite", replace_invite)
  router.write("DELETE /seasons/:id/players/:player", remove_player)
}

pub data SeasonReply is Json {
  id: Text,
  title: Text,
  invite: Text?,
  fortnights: Int,
  phase: Phase,
  next_truck: Int?,
  players: List<Player>,
}

pub fn season_reply(state: State, user: Str, id: Str) -> SeasonReply {
  viewer = access.viewer_for(state, user, id)
  SeasonReply {
    id,
    title: viewer.season.title,
    invite: if viewer.is_host { viewer.season.invite } else { none },
    fortnights: viewer.season.fortnights,
    phase: viewer.season.phase(),
    next_truck: viewer.season.next_truck(),
    players: access.players(state, viewer),
  }
}

fn show(caller: SignedIn<Text>, request: Request, id: Str) -> SeasonReply {
  database.read(request, state => season_reply(state, caller.id, id))
}

pub data SeasonsReply is Json { seasons: List<SeasonReply> }

// The quotas in state.stet keep this short enough to need no pages.
pub fn seasons_reply(state: State, user: Str) -> SeasonsReply {
  SeasonsReply { seasons: state.seasons_of(user).map(id => season_reply(state, user, id)) }
}

fn list(caller: SignedIn<Text>, request: Request) -> SeasonsReply {
  database.read(request, state => seasons_reply(state, caller.id))
}

pub data NewSeason is Json { title: NewName, fortnights: Fortnights = 6 }

pub fn add_season(
  edit state: State,
  user: Str,
  id: Str,
  invite: Str,
  new: NewSeason,
) -> SeasonReply {
  season = Season { title: new.title, invite, fortnights: new.fortnights }
  state.seasons.insert(id, Private(user, season))
  season_reply(state, user, id)
}

fn new_invite() -> Text { codec.hex(Random.bytes(16)) }

fn create(caller: SignedIn<Text>, request: Request, new: NewSeason) -> Response {
  database.write(request, caller, (state, tx) => {
    id = tx.new_id()
    hidden.add_district(edit state, id, new.fortnights)
    Created(add_season(edit state, tx.user_id, id, new_invite(), new)).respond()
  })
}

pub fn delete_season(edit state: State, user: Str, id: Str) {
  access.viewer_for(state, user, id).check_is_host()
  state.remove_season(id)
}

fn delete(caller: SignedIn<Text>, request: Request, id: Str) -> Response {
  database.write(request, caller, (state, tx) => {
    delete_season(edit state, tx.user_id, id)
    http.empty(204)
  })
}

pub fn change_invite(edit state: State, user: Str, id: Str, invite: Str) -> SeasonReply {
  // The invite is replaced, and the players and their orders stay.
  claim identical(state.counters, old state.counters)
  claim if succeeds {
    state.seasons.row(id) is some(row)
      and row.read(read_as(row.owner)) is some(season)
      and season.invite == invite
  }

  viewer = access.viewer_for(state, user, id)
  viewer.check_is_host()
  viewer.season.check_is_gathering()
  state.seasons.put(id, Private(user, Season { ..viewer.season, invite }))
  season_reply(state, user, id)
}

fn replace_invite(caller: SignedIn<Text>, request: Request, id: Str) -> Response {
  database.write(request, caller, (state, tx) => {
    http.json_of(200, change_invite(edit state, tx.user_id, id, new_invite()))
  })
}

// The season gets a new invite, or the player could come straight back by the old one.
pub fn turn_away(edit state: State, user: Str, id: Str, player: Str, invite: Str) {
  viewer = access.viewer_for(state, user, id)
  viewer.check_is_host()
  viewer.season.check_is_gathering()
  if not state.counters.has((id, player)) { fail error.not_found() }

  state.remove_counter((id, player))
  state.seasons.put(id, Private(user, Season { ..viewer.season, invite }))
}

fn remove_player(caller: SignedIn<Text>, request: Request, id: Str, player: Str) -> Response {
  database.write(request, caller, (state, tx) => {
    turn_away(edit state, tx.user_id, id, player, new_invite())
    http.empty(204)
  })
}
