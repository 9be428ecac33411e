// Helpers for the tests that run the real server on a simulated network, disk and clock.
import json { Json }
import server/scenarios { Reply, TestClient, anonymous, as_user }
import ./main

pub fn with_server(scenario: fn()) { scenarios.run(main.main, scenario) }

pub fn sign_up(name: Str) -> TestClient {
  as_user(name).with_login(anonymous().post("/join", "name={name}&password={name}+password", :form))
}

pub fn log_in(name: Str) -> TestClient {
  as_user(name)
    .with_login(anonymous().post("/login", "name={name}&password={name}+password", :form))
}

// A refusal's status and code, as in "409 season_full".
pub fn refusal(reply: Reply) -> Text { "{reply.status()} {reply.text_at("error")}" }

pub data Hosted { path: Text, invite: Text }

pub fn host_season(host: TestClient, fortnights: Int, title: Str = "The Dry") -> Hosted {
  reply =
    host.post("/seasons", json.object().put("title", title).put("fortnights", fortnights).finish())
  Hosted { path: "/seasons/{reply.text_at("id")}", invite: reply.text_at("invite") }
}

// Hal hosts a season, and doesn't play. Ann has joined it.
pub fn hal_and_ann(fortnights: Int) -> (TestClient, TestClient, Hosted) {
  (hal, ann) = (sign_up("hal"), sign_up("ann"))
  dry = host_season(hal, fortnights)
  expect dry.join(ann).status() == 201
  (hal, ann, dry)
}

pub data Player { id: Text, keeper: Text, counter: Text, has_ordered: Bool, left: Bool }
data Roll is Json { players: List<Player> }

// The players in any reply that shows a season.
pub fn players_in(season: Reply) -> List<Player> { json.decode<Roll>(season.body).players }

pub fn keepers_in(season: Reply) -> List<Text> { players_in(season).map(it => it.keeper).sorted() }

pub fn Hosted.show(self, reader: TestClient) -> Reply { reader.get(@path) }

pub fn Hosted.player(self, reader: TestClient, keeper: Str) -> Player {
  players_in(@show(reader)).first_where(it => it.keeper == keeper) else panic("they play in it")
}

pub fn Hosted.join(self, player: TestClient, name: Str = "Dingo Flat") -> Reply {
  player.post("/counters", json.object().put("invite", @invite).put("name", name).finish())
}

pub fn Hosted.replace_invite(self, host: TestClient) -> Reply { host.post("{@path}/invite", "") }

// `packs` is a JSON object, such as {"bread":2}.
pub fn Hosted.order(self, player: TestClient, truck: Int, packs: Str) -> Reply {
  player.put("{@path}/orders/{truck}", "\{\"packs\":{packs}}")
}

pub fn Hosted.withdraw(self, player: TestClient, truck: Int) -> Reply {
  player.delete("{@path}/orders/{truck}")
}

// Sets a standing order. `levels` is a JSON object too, and `wait` is left out if it's none.
pub fn Hosted.set_standing_order(
  self,
  player: TestClient,
  levels: Str,
  wait: Bool? = none,
) -> Reply {
  rest = if wait is some(given) { ",\"wait\":{given}" } else { "" }
  player.put("{@path}/standing-order", "\{\"levels\":{levels}{rest}}")
}

pub fn Hosted.remove_standing_order(self, player: TestClient) -> Reply {
  player.delete("{@path}/standing-order")
}

// `next_truck` is any JSON, and is left out if it's none.
pub fn Hosted.throw_out(self, player: TestClient, packs: Str, next_truck: Str? = none) -> Reply {
  rest = if next_truck is some(given) { ",\"next_truck\":{given}" } else { "" }
  player.post("{@path}/throw-out", "\{\"packs\":{packs}{rest}}")
}

pub fn Hosted.counter(self, player: TestClient) -> Reply { player.get("{@path}/counter") }

pub fn Hosted.force(self, host: TestClient, truck: Int) -> Reply {
  host.post("{@path}/trucks/{truck}?force=true", "")
}

pub fn Hosted.send(self, host: TestClient, truck: Int) -> Reply {
  host.post("{@path}/trucks/{truck}", "")
}

pub fn Hosted.leave(self, player: TestClient) -> Reply { player.delete("{@path}/counter") }

pub fn Hosted.turn_away(self, host: TestClient, player_id: Str) -> Reply {
  host.delete("{@path}/players/{player_id}")
}

pub fn Hosted.open_record(self, host: TestClient) -> Reply { host.post("{@path}/record", "") }

pub fn Hosted.record(self, reader: TestClient) -> Reply { reader.get("{@path}/record") }

pub fn Hosted.diary(self, reader: TestClient, player_id: Str) -> Reply {
  reader.get("{@path}/record/{player_id}")
}
