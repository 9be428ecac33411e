// One member sends order after order, each under a new idempotency key, to a server that has little
// memory. Another player's retry still has to get its reply.
import exec
import json
import web
import ./served { Catalog, Order, Season, sign_up, start }

// Plays all but the last fortnight of the longest season, so that a counter's reply is about 27 KB.
fn play_long_season(player: web.Client) -> Season {
  catalog = player.get_json<Catalog>("/catalog")
  season = player.post_json<Season>("/seasons", `{"title":"The Dry","fortnights":13}`)
  counter = json.object().put("invite", season.invite).put("name", "Dingo Flat").finish()
  _ = player.post("/counters", :bytes("application/json", counter))

  one_of_each = Order { packs: Map.of(catalog.goods, entry => (entry.good, 1)) }
  for truck in 1..=12 {
    if not is_taken(player, season, truck, one_of_each, "truck{truck}") { panic("ordering failed") }
    _ = player.post("/seasons/{season.id}/trucks/{truck}", :empty)
  }

  season
}

fn is_taken(player: web.Client, season: Season, truck: Int, order: Order, key: Str) -> Bool {
  body = json.encode(order)
  player.send("/seasons/{season.id}/orders/{truck}", web.Request {
    method: "PUT",
    headers: [("idempotency-key", key)],
    body: :bytes("application/json", body),
  }).status() == 200
}

fn main() {
  server = start([exec.EnvVar { name: "STET_MEMORY", value: "256M" }])
  (ann, bo) = (sign_up("ann"), sign_up("bo"))
  (anns, bos) = (play_long_season(ann), play_long_season(bo))
  nothing = Order { packs: Map() }

  // If all of these replies were kept, they'd take over half of the memory.
  for i in 0..6000 {
    if not is_taken(bo, bos, 13, nothing, "flood{i}") { break }
  }

  if not is_taken(ann, anns, 13, nothing, "last") { panic("Ann can't order") }
  if not is_taken(ann, anns, 13, nothing, "last") { panic("Ann's retry lost its reply") }
  _ = exec.stop(server, :term, 10s)
}
