// Plays the largest season on the built server, with a crash halfway through. Half of the players
// top up their stock by hand, and the rest by a standing order, so they all have to tie. Before
// the last truck, each throws out all that they have.
import exec
import json { Json }
import tasks
import unix
import web
import ./served { Catalog, Order, Season, sign_up, start }

const players = 30
const fortnights = 13
const level = 11  // This many packs of every good all but fill the freezer.

data Counter is Json {
  free_shelf_slots: Int,
  free_freezer_slots: Int,
  on_hand: Map<Text, Int>,
  fortnights: List<Fortnight>,
}

data ThrowOut is Json { packs: Map<Text, Int>, next_truck: Int }
data Fortnight { goods: Map<Text, Totals> }
data Totals { delivered: Int, sold: Int, spoiled: Int, on_hand: Int }
data StandingOrder is Json { levels: Map<Text, Int>, wait: Bool }
data Record is Json { standings: List<Standing> }
data Standing { player: Text, rank: Int }
data Diary is Json { demand: Map<Text, Demand> }
data Demand { bought: Int, sold_as_substitute: Int }

// Returns false if the season is full.
fn join(player: web.Client, season: Season) -> Bool {
  body = json.object().put("invite", season.invite).put("name", "🦘".repeat(80)).finish()
  request = web.Request { method: "POST", body: :bytes("application/json", body) }
  match player.send("/counters", request).status() {
    some(201) => true
    some(409) => false
    else => panic("joining failed")
  }
}

fn top_up(player: web.Client, season: Season, truck: Int, catalog: Catalog) {
  var packs = Map.of(catalog.goods, entry => (entry.good, level))
  for good, held in player.get_json<Counter>("/seasons/{season.id}/counter").on_hand {
    packs[good] -= held
  }

  order = json.encode(Order { packs })
  request = web.Request { method: "PUT", body: :bytes("application/json", order) }
  _ = player.request("/seasons/{season.id}/orders/{truck}", request)
}

// Empties the counter, and fills it again by hand unless a standing order will.
fn start_afresh(player: web.Client, season: Season, catalog: Catalog, is_by_hand: Bool) {
  packs = player.get_json<Counter>("/seasons/{season.id}/counter").on_hand
  body = json.encode(ThrowOut { packs, next_truck: fortnights })
  emptied = player.post_json<Counter>("/seasons/{season.id}/throw-out", body)
  if emptied.free_shelf_slots + emptied.free_freezer_slots != 450 { panic("some stock is left") }
  if is_by_hand { top_up(player, season, fortnights, catalog) }
}

fn set_standing_order(player: web.Client, season: Season, catalog: Catalog) {
  levels = Map.of(catalog.goods, entry => (entry.good, level))
  standing = json.encode(StandingOrder { levels, wait: false })
  request = web.Request { method: "PUT", body: :bytes("application/json", standing) }
  _ = player.request("/seasons/{season.id}/standing-order", request)
}

fn check_record(player: web.Client, season: Season) {
  standings = player.get_json<Record>("/seasons/{season.id}/record").standings
  if standings.count(it => it.rank == 1) != players { panic("equal orders didn't tie") }

  traded = player.get_json<Counter>("/seasons/{season.id}/counter").fortnights
  if traded.size != fortnights { panic("a fortnight is lost") }

  diary = player.get_json<Diary>("/seasons/{season.id}/record/{standings[0].player}")
  for good, demand in diary.demand {
    lines = traded.map(fortnight => fortnight.goods[good])
    sold = lines.sum(it => it.sold)
    if sold != demand.bought + demand.sold_as_substitute { panic("the record and register differ") }
    if lines.sum(it => it.delivered)
        != sold + lines.sum(it => it.spoiled) + lines[fortnights - 1].on_hand {
      panic("the books don't balance")
    }
  }
}

fn main() {
  var server = start()
  host = sign_up("host")
  catalog = host.get_json<Catalog>("/catalog")
  plan = json.object().put("title", "🦘".repeat(80)).put("fortnights", fortnights).finish()
  season = host.post_json<Season>("/seasons", plan)

  // Too many ask at once for a place.
  hopefuls = List.filled_by(players + 2, i => sign_up("player{i}"))
  admitted = tasks
    .map_index(hopefuls.size, i => if join(hopefuls[i], season) { some(i) } else { none })
    .filter_map(place => place)
  if admitted.size != players { panic("the wrong number of players got in") }

  _ = host.post("/seasons/{season.id}/invite", :empty)
  replaced = host.get_json<Season>("/seasons/{season.id}")
  if replaced.invite == season.invite { panic("the invite wasn't replaced") }

  (by_hand, away) = (admitted[..players / 2], admitted[players / 2..])
  _ = tasks.map(away, i => set_standing_order(hopefuls[i], season, catalog))
  for truck in 1..=fortnights {
    _ = tasks.map(by_hand, i => top_up(hopefuls[i], season, truck, catalog))
    if truck == fortnights {
      _ = tasks.map(admitted, i => start_afresh(hopefuls[i], season, catalog, by_hand.has(i)))
    }

    if truck == 7 {
      _ = exec.stop(server, :kill, 0s)
      server = start()
    }

    _ = host.post("/seasons/{season.id}/trucks/{truck}", :empty)
  }

  _ = host.post("/seasons/{season.id}/record", :empty)
  check_record(hopefuls[admitted[0]], season)

  // On Windows, :term is a kill.
  stopped = exec.stop(server, :term, 10s)
  if stopped is not :exited(0) and Process.system() is not :windows {
    panic("the server didn't stop cleanly")
  }
}
