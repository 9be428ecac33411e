// The stored data, and the rules that it follows. Rows are kept in memory, and each change is
// synced to a log on disk before its response is sent.
part rules/counters, rules/hidden_rows, rules/in_step, rules/leaving, rules/seasons

import server/private_rows { Private }
import server/saved_state { Tx }
import server/store
import ./game/counter { Counter }
import ./game/diary { Diary }
import ./game/district { District }
import ./game/goods { Good }
import ./game/season { Season, is_plain, max_players }
import ./game/stock { Stock }
import ./rows { unseal }

// Any module can find, count, save and remove a `Private` row, but can only look inside one through
// access.stet or hidden.stet. The rules below read rows too, and show them to nobody.
pub type State {
  // A season's owner is its host.
  pub seasons: store.Table<Text, Private<Season>, store.InMemory, SeasonIndexes> = store.Table(),
  // By season and player. A counter's owner is its player.
  pub counters: store.Table<(Text, Text), Private<Counter>, store.InMemory, CounterIndexes> =
    store.Table(),
  // The hidden demand, by season, and by season and player.
  pub districts: store.Table<Text, Private<District>> = store.Table(),
  pub diaries: store.Table<(Text, Text), Private<Diary>> = store.Table(),
}

pub State is store.Tables

pub data SeasonIndexes { host: store.Index<Text>, invite: store.Index<Text> }

pub SeasonIndexes is store.Indexes<Text, Private<Season>> {
  fn add_keys(edit self, _id: Text, season: Private<Season>) {
    @host.add(season.owner)
    @invite.add_unique(season.read_for_index(@invite).invite)
  }
}

// `playing` leaves out the counters that their players have left.
pub data CounterIndexes { player: store.Index<Text>, playing: store.Index<Text> }

pub CounterIndexes is store.Indexes<(Text, Text), Private<Counter>> {
  fn add_keys(edit self, key: (Text, Text), counter: Private<Counter>) {
    @player.add(key.1)
    if not counter.read_for_index(@playing).has_left { @playing.add(key.1) }
  }
}

pub const database = saved_state.Database<State>.new()

// These two let a claim speak of what's inside a row. They're never built, so no code can call
// them.
pub spec fn State.season_at(self, id: Str) -> Season? { unseal(try @seasons.row(id)) }

// It's none unless the row belongs to the key's player.
pub spec fn State.own_counter_at(self, key: (Text, Text)) -> Counter? {
  row = try @counters.row(key)
  if row.owner == key.1 { unseal(row) } else { none }
}

// The ids of the seasons that a member hosts or plays in, oldest first.
pub fn State.seasons_of(self, user: Str) -> List<Text> {
  var ids = @seasons.all_with_key(it => it.host, user).keys()
  for (id, _) in @counters.all_with_key(it => it.playing, user).keys() { ids.push_unique(id) }
  ids.sorted()
}

pub fn State.remove_season(edit self, id: Str) {
  // A new table won't compile until it's listed here.
  State { seasons: _, counters: _, districts: _, diaries: _ } = self
  @seasons.remove(id)
  _ = @counters.remove_range(:under(id))
  @districts.remove(id)
  _ = @diaries.remove_range(:under(id))
}

pub fn State.remove_counter(edit self, key: (Text, Text)) {
  @counters.remove(key)
  @diaries.remove(key)
}

pub fn State.leave_counter(edit self, key: (Text, Text)) {
  @retire_counter(key, counter => counter.leave())
}

// Leaves it for a player whose account is gone.
pub fn State.disown_counter(edit self, key: (Text, Text)) {
  @retire_counter(key, counter => counter.disown())
}

// Before the first truck, this removes the counter. From then on it's marked, and stays for the
// record.
fn State.retire_counter(edit self, key: (Text, Text), mark: fn(edit Counter)) {
  if not @has_started(key.0) { return @remove_counter(key) }

  stored = @counters.get(key) else panic("its player has this counter")
  var counter = unseal(stored)
  mark(edit counter)
  @counters.put(key, Private(stored.owner, counter))
}

// Leaves a removed member's counters, and deletes the seasons that they hosted. The library calls
// it as that member.
pub fn State.remove_member(edit self, edit tx: Tx, _member_id: Str) {
  @disown_counters(tx.user_id)
  for id in @seasons.all_with_key(it => it.host, tx.user_id).keys() { @remove_season(id) }
}

fn State.disown_counters(edit self, player: Str) {
  // Every one of theirs is disowned, even if they had already left it, and no other counter is.
  claim every key: (Text, Text) {
    if key.1 == player and (old self).counters.has(key) {
      is_disowned(old self, self, key)
    } else {
      is_untouched(old self, self, key)
    }
  }

  keys = @counters.all_with_key(it => it.player, player).keys()
  for done, key in keys {
    invariant every other: (Text, Text) {
      if keys[..done].has(other) {
        is_disowned(old self, self, other)
      } else {
        is_untouched(old self, self, other)
      }
    }

    spec earlier = self
    prove is_untouched(old self, self, key)
    @disown_counter(key)
    prove is_disowned(old self, self, key)
    prove every other: (Text, Text) { other == key or is_untouched(earlier, self, other) }
  }
}

spec fn is_disowned(before: State, after: State, key: (Text, Text)) -> Bool {
  if not before.has_started(key.0) {
    return after.counters.row(key) is none and after.diaries.row(key) is none
  }

  before.counters.row(key) is some(was)
    and after.counters.row(key) is some(now)
    and now.owner == was.owner
    and unseal(now).has_left
    and unseal(now).name == "A former keeper"
    and unseal(now).keeper == "A former keeper"
    and unseal(now).stock == unseal(was).stock
    and unseal(now).fortnights == unseal(was).fortnights
    and identical(after.diaries.row(key), before.diaries.row(key))
}

pub spec fn is_untouched(before: State, after: State, key: (Text, Text)) -> Bool {
  identical(after.counters.row(key), before.counters.row(key))
    and identical(after.diaries.row(key), before.diaries.row(key))
}

fn State.has_started(self, id: Str) -> Bool {
  unseal(@seasons.get(id) else return false).trucks_sent > 0
}

pub State is saved_state.Stored {
  keeps_members = true

  // This runs after every change, whichever route made it. If a rule is broken, nothing is saved.
  fn rules(before: State, after: State, edit tx: Tx) {
    // No refusal gives demand away: whether a change is refused, and in what words, is decided by
    // the two counts alone. Every route meets the `if`, by the `proved require` lines below.
    claim if after.is_valid() and no_rule_broke() {
      identical(
        tx,
        after_quotas(
          old tx,
          hosting: after.seasons.count_by(it => it.host, (old tx).user_id),
          playing: after.counters.count_by(it => it.playing, (old tx).user_id),
        ),
      )
    }

    if not tx.skips_proof {
      proved require if before.is_valid() { after.is_valid() }
    }

    guard_invariants(before, after, edit tx)
    guard_quotas(
      edit tx,
      hosting: after.seasons.count_by(it => it.host, tx.user_id),
      playing: after.counters.count_by(it => it.playing, tx.user_id),
    )
  }
}

// The rules that look inside rows. They stop a bug, and no request may be able to break one. Each
// is a function in rules/, which is `inline` so that its proof can follow a route's loops.
fn guard_invariants(before: State, after: State, edit tx: Tx) {
  claim if after.is_valid() and no_rule_broke() { identical(tx, old tx) }

  // A panic would be a refusal too. These are the store's checks of its own workings.
  claim never panics except [
    store.panic_rule_is_inconsistent,
    store.panic_row_holds_nan,
    store.panic_key_has_wrong_type,
    store.panic_too_many_rows,
    store.Range.bounds,
  ]

  // A new table won't compile until it's listed here.
  State { seasons: _, counters: _, districts: _, diaries: _ } = after
  guard_seasons(before, after, edit tx)
  guard_counters(before, after, edit tx)
  guard_hidden_rows(before, after, edit tx)

  // These have to stay here. A function only passes its helpers' `proved require` lines on to the
  // routes if it has one of its own.
  has_customers = customers_come_and_go_with_season(before, after)
  is_in_step = counter_trades_once_for_each_truck(before, after)
  tx.guard_rule("a season's customers come and go with it", has_customers)
  tx.guard_rule("each counter trades once for each of its season's trucks", is_in_step)
  if not tx.skips_proof {
    proved require if before.is_valid() { has_customers and is_in_step }
  }

  guard_leaving(before, after, edit tx)
}

// Whether each rule that this call gave to `keeps_rule` held.
spec fn no_rule_broke() -> Bool {
  every Tx.keeps_rule(_, _, holds) returned _ { holds }
}

// The only rules that a request may break, and it then gets 409. Pass this nothing that demand can
// change, such as a counter's stock, or a refusal could give demand away.
fn guard_quotas(edit tx: Tx, hosting: Int, playing: Int) {
  tx.guard_rule(
    "a member hosts at most 20 seasons",
    hosting <= 20,
    message: "You already host 20 seasons. Delete one first.",
  )

  tx.guard_rule(
    "a member plays in at most 100 seasons",
    playing <= 100,
    message: "You already play in 100 seasons. Leave one first.",
  )
}

// For the claim on `State.rules`, which can't make a call that edits.
fn after_quotas(take tx: Tx, hosting: Int, playing: Int) -> Tx {
  guard_quotas(edit tx, hosting, playing)
  tx
}
