// Who may see and do what. Handlers look inside rows only through these functions.
import error
import server/private_rows { Private, read_as }
import ./game/counter { Counter }
import ./game/season { Season }
import ./rows { unseal }
import ./state { State }

// A season's host, or one of its players who hasn't left.
pub check Viewer {
  user: Text,
  pub readonly season_id: Text,
  pub readonly season: Season,
  pub readonly is_host: Bool,
}

// Anyone else gets 404, as if the season didn't exist.
pub fn viewer_for(state: State, user: Str, season_id: Str) -> Viewer {
  claim succeeds
    == (state.seasons.row(season_id) is some(row)
      and (row.owner == user
        or (state.own_counter_at((season_id, user)) is some(counter) and not counter.has_left)))

  stored = error.found(state.seasons.get(season_id))
  is_host = stored.owner == user
  if not is_host and kept_counter(state, user, season_id) is none { fail error.not_found() }
  Viewer { user, season_id, season: unseal(stored), is_host }
}

pub fn Viewer.check_is_host(self) {
  if not @is_host {
    fail error.forbidden("only the host may do that", code: "host_only")
  }
}

pub fn Viewer.counter_key(self) -> (Text, Text) { (@season_id, @user) }

// Returns the season's id too.
pub fn invited_season(state: State, invite: Str) -> (Text, Season) {
  claim if succeeds {
    state.season_at(result.0) is some(season)
      and identical(season, result.1)
      and season.invite == invite
  }

  (id, stored) = error.found(state.seasons.find(it => it.invite, invite))
  (id, unseal(stored))
}

pub fn own_counter(state: State, viewer: Viewer) -> Counter {
  error.found(kept_counter(state, viewer.user, viewer.season_id))
}

// Finds a player's counter, lets `change` edit it, and saves it unless that fails.
pub inline fn change_own_counter(
  edit state: State,
  user: Str,
  season_id: Str,
  change: fn(edit Counter, Season) fails error.Error,
) {
  viewer = viewer_for(state, user, season_id)
  var own = own_counter(state, viewer)
  change(edit own, viewer.season)
  state.counters.put(viewer.counter_key(), Private(user, own))
}

// A counter that its player has left is no longer theirs to see or change.
fn kept_counter(state: State, user: Str, season_id: Str) -> Counter? {
  stored = try state.counters.get((season_id, user))
  counter = try stored.read(read_as(user))
  if counter.has_left { none } else { counter }
}

// The part of a counter that everyone in its season may see.
pub data Player { id: Text, keeper: Text, counter: Text, has_ordered: Bool, left: Bool }

pub fn players(state: State, viewer: Viewer) -> List<Player> {
  state.counters.all().under(viewer.season_id).values().map(stored => {
    seen = unseal(stored)
    Player {
      id: stored.owner,
      keeper: seen.keeper,
      counter: seen.name,
      has_ordered: viewer.season.next_truck() is not none and seen.has_ordered(),
      left: seen.has_left,
    }
  })
}
