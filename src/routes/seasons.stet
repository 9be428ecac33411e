// Hosting a season, and seeing how far along it is.
import json { Json }
import server/http { Created, Reply, Request, Response, SignedIn }
import server/private_rows { Private }
import server/verbs { Verbs }
import ../access { Player }
import ../game/season { Fortnights, NewName, Phase, Season }
import ../hidden
import ../state { State, database }
import ./invites { new_invite }

pub fn add_routes(edit router: http.Router<Text>) {
  router.write("POST /seasons", handle_add_season)
  router.read("GET /seasons", handle_show_seasons)
  router.read("GET /seasons/:id", handle_show_season)
  router.write("DELETE /seasons/:id", handle_delete_season)
}

pub data SeasonReply is Json {
  id: Text,
  title: Text,
  invite: Text?,
  fortnights: Int,
  phase: Phase,
  next_truck: Int?,
  players: List<Player>,
}

pub fn season_reply(state: State, user: Str, id: Str) -> SeasonReply {
  viewer = access.viewer_for(state, user, id)
  SeasonReply {
    id,
    title: viewer.season.title,
    invite: if viewer.is_host { viewer.season.invite } else { none },
    fortnights: viewer.season.fortnights,
    phase: viewer.season.phase(),
    next_truck: viewer.season.next_truck(),
    players: access.players(state, viewer),
  }
}

fn handle_show_season(caller: SignedIn<Text>, request: Request, id: Str) -> SeasonReply {
  database.read(request, state => season_reply(state, caller.id, id))
}

pub data SeasonsReply is Json { seasons: List<SeasonReply> }

// The quotas in state.stet keep this short enough to need no pages.
pub fn seasons_reply(state: State, user: Str) -> SeasonsReply {
  SeasonsReply { seasons: state.seasons_of(user).map(id => season_reply(state, user, id)) }
}

fn handle_show_seasons(caller: SignedIn<Text>, request: Request) -> SeasonsReply {
  database.read(request, state => seasons_reply(state, caller.id))
}

pub data NewSeason is Json { title: NewName, fortnights: Fortnights = 6 }

pub fn add_season(
  edit state: State,
  user: Str,
  id: Str,
  invite: Str,
  new: NewSeason,
) -> SeasonReply {
  season = Season { title: new.title, invite, fortnights: new.fortnights }
  state.seasons.insert(id, Private(user, season))
  season_reply(state, user, id)
}

fn handle_add_season(caller: SignedIn<Text>, request: Request, new: NewSeason) -> Response {
  database.write(request, caller, (state, tx) => {
    id = tx.new_id()
    hidden.add_district(edit state, id, new.fortnights)
    Created(add_season(edit state, tx.user_id, id, new_invite(), new)).respond()
  })
}

pub fn delete_season(edit state: State, user: Str, id: Str) {
  access.viewer_for(state, user, id).check_is_host()
  state.remove_season(id)
}

fn handle_delete_season(caller: SignedIn<Text>, request: Request, id: Str) -> Response {
  database.write(request, caller, (state, tx) => {
    delete_season(edit state, tx.user_id, id)
    http.empty(204)
  })
}
