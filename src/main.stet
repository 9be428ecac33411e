// The Roadhouse Shelves, a shopkeeping game. game/ plays it, routes/ has the HTTP API, state.stet
// has the stored data, and rules/ has the rules that `State.rules` holds each change to. AGENTS.md
// says how things are named.
//
// What must never happen, and what stops it:
// - A customer buys part of a meal, or a substitute that they refuse. Every sale goes through
//   `Diary.serve`, whose claims rule that out.
// - Goods go missing, overfill a counter or are sold spoiled. The claims on `Stock` rule those out.
// - More or less is thrown out than a player named, or it drops out of their totals. The claims on
//   `Counter.throw_out` and `register.fortnight_totals` rule those out.
// - A late throw-out takes what a truck has just brought. If it names its truck, the claim on
//   `throwing_out.throw_out` rules that out.
// - Someone else throws out a player's stock. `State.rules` refuses that between trucks, and the
//   claim on `throwing_out.throw_out` rules it out for the one function that may throw any out.
// - Demand gets out before the record is open. It's kept by hidden.stet, and privacy.stet proves
//   that no reply or refusal depends on it. The claim below keeps routes within that proof,
//   and the claim on `State.rules` does as much for a refusal that comes as a change is saved.
// - A counter keeps or shows more of its customers than its register's totals.
//   `privacy.counter_keeps_only_totals` proves that it doesn't.
// - One season's record gives away another's customers. `add_district` is proved to draw a new
//   seed.
// - Someone joins by an invite that has been replaced. The claims on `invites.join_season` and
//   `invites.replace_invite` rule that out, and a claim below lets nothing else make a counter.
// - A truck brings the wrong goods, misses a counter, comes twice, or isn't sent by the host. The
//   claims on `Counter.trade_fortnight` and `State.rules` refuse those.
// - A standing order overstocks a good, wastes room, or brings other than what its player was
//   shown. The claims on `StandingOrder.top_up` and `counter_reply` rule those out.
// - Someone else sees or changes a standing order. access.stet only gives a rival `has_ordered`,
//   and `State.rules` refuses the change.
// - A family that was never let down stops coming. The claims on `Diary.serve` rule that out.
// - An open record changes its winner, or someone else takes a player out of a season that has
//   started. `State.rules` refuses those.
// - A title or a counter's name takes over another player's screen. `NewName` refuses it as it's
//   read, and `State.rules` as it's saved.
// - One member fills the server's memory. `State.rules` limits their seasons and counters, and
//   `main` limits the replies that are kept for their retries.

import cores
import settings
import system
import server/auth
import server/config
import server/http
import server/members
import server/private_rows
import server/saved_state
import ./game/counter
import ./game/stock
import ./privacy
import ./routes/accounts
import ./routes/catalog
import ./routes/counters
import ./routes/invites
import ./routes/leaving
import ./routes/orders
import ./routes/records
import ./routes/seasons
import ./routes/standing_orders
import ./routes/throwing_out
import ./routes/trucks
import ./state { State, database }

// Only these look inside a stored row. Give a new one a case in privacy.stet before you list it.
claim never uses private_rows.read_as except [
  seasons.seasons_reply,
  seasons.season_reply,
  seasons.add_season,
  seasons.delete_season,
  invites.join_season,
  invites.replace_invite,
  invites.turn_away,
  counters.counter_reply,
  leaving.leave_season,
  orders.place_order,
  orders.withdraw_order,
  standing_orders.set_standing_order,
  standing_orders.remove_standing_order,
  throwing_out.throw_out,
  trucks.send_truck,
  records.record_reply,
  records.diary_reply,
  records.open_record,
  State.disown_counter,
  state.guard_invariants,
]

// An index can refuse a change, or be counted, so no hidden row may be read for one.
claim never uses private_rows.Private.read_for_index except [
  state.SeasonIndexes.add_keys,
  state.CounterIndexes.add_keys,
]

// The rules can't tell what a truck's fortnight spoiled from what was thrown out under cover of it.
claim never uses stock.Stock.throw_out except [throwing_out.throw_out]

// The rules can't see which invite a request gave.
claim never uses counter.Counter.new except [invites.join_season]

// A rule anywhere else would escape the claim on this one.
claim never uses saved_state.Tx.guard_rule except [State.rules]

fn add_routes(edit router: http.Router<Text>) {
  accounts.add_routes(edit router)
  catalog.add_routes(edit router)
  seasons.add_routes(edit router)
  invites.add_routes(edit router)
  counters.add_routes(edit router)
  leaving.add_routes(edit router)
  orders.add_routes(edit router)
  standing_orders.add_routes(edit router)
  throwing_out.add_routes(edit router)
  trucks.add_routes(edit router)
  records.add_routes(edit router)
  router.health("/healthz", () => true)
}

fn sign_in(request: http.SignInRequest) -> auth.SignIn<Text> {
  members.identify_caller(request, database.members())
}

// HOSTS lists the names that the server answers to, and DATA is the folder for its data.
fn main() {
  system.private_file_modes()  // so that this machine's other users can't read what it saves
  host = settings.host("HOST") else "127.0.0.1"
  port = settings.port("PORT") else 8080
  http_config = http.Config {
    max_body: 65_536,
    logged_params: ["id"],  // The log shows each write's :id, so it mustn't be a secret.
  }

  // Each key holds its reply in memory for a day, and a counter's can be 30 KB.
  store_options = saved_state.Options { max_idempotency_keys_per_caller: 2_000 }

  // Check the settings first, since opening the data may upgrade it, and that can't be undone.
  http_config.validate(host)
  with saved_state.Store = database.open(store_options) {
    cores.each(config.core_count(port), _ => {
      http.serve(
        host,
        port,
        http_config,
        sign_in,
        http.coded_errors,
        add_routes,
        store: database.upkeep(),
      )
    })
  }
}
