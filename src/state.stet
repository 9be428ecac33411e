// The stored data, and the rules that it follows. Rows are kept in memory, and each change is
// synced to a log on disk before its response is sent.
import server/private_rows { Private }
import server/saved_state { Tx }
import server/store
import ./game/counter { Counter }
import ./game/diary { Diary }
import ./game/district { District }
import ./game/goods { Good }
import ./game/season { Season, is_plain, max_players }
import ./game/stock { Stock }
import ./rows { unseal }

// Any module can find, count, save and remove a `Private` row, but can only look inside one through
// access.stet or hidden.stet. The rules below read rows too, and show them to nobody.
pub type State {
  // A season's owner is its host.
  pub seasons: store.Table<Text, Private<Season>, store.InMemory, SeasonIndexes> = store.Table(),
  // By season and player. A counter's owner is its player.
  pub counters: store.Table<(Text, Text), Private<Counter>, store.InMemory, CounterIndexes> =
    store.Table(),
  // The hidden demand, by season, and by season and player.
  pub districts: store.Table<Text, Private<District>> = store.Table(),
  pub diaries: store.Table<(Text, Text), Private<Diary>> = store.Table(),
}

pub State is store.Tables

pub data SeasonIndexes { host: store.Index<Text>, invite: store.Index<Text> }

pub SeasonIndexes is store.Indexes<Text, Private<Season>> {
  fn add_keys(edit self, _id: Text, season: Private<Season>) {
    @host.add(season.owner)
    @invite.add_unique(season.read_for_index(@invite).invite)
  }
}

// `playing` leaves out the counters that their players have left.
pub data CounterIndexes { player: store.Index<Text>, playing: store.Index<Text> }

pub CounterIndexes is store.Indexes<(Text, Text), Private<Counter>> {
  fn add_keys(edit self, key: (Text, Text), counter: Private<Counter>) {
    @player.add(key.1)
    if not counter.read_for_index(@playing).has_left { @playing.add(key.1) }
  }
}

pub const database = saved_state.Database<State>.new()

// These two let a claim speak of what's inside a row. They're never built, so no code can call
// them.
pub spec fn State.season_at(self, id: Str) -> Season? { unseal(try @seasons.row(id)) }

// It's none unless the row belongs to the key's player.
pub spec fn State.own_counter_at(self, key: (Text, Text)) -> Counter? {
  row = try @counters.row(key)
  if row.owner == key.1 { unseal(row) } else { none }
}

// The ids of the seasons that a member hosts or plays in, oldest first.
pub fn State.seasons_of(self, user: Str) -> List<Text> {
  var ids = @seasons.all_with_key(it => it.host, user).keys()
  for (id, _) in @counters.all_with_key(it => it.playing, user).keys() { ids.push_unique(id) }
  ids.sorted()
}

pub fn State.remove_season(edit self, id: Str) {
  // A new table won't compile until it's listed here.
  State { seasons: _, counters: _, districts: _, diaries: _ } = self
  @seasons.remove(id)
  _ = @counters.remove_range(:under(id))
  @districts.remove(id)
  _ = @diaries.remove_range(:under(id))
}

pub fn State.remove_counter(edit self, key: (Text, Text)) {
  @counters.remove(key)
  @diaries.remove(key)
}

pub fn State.leave_counter(edit self, key: (Text, Text)) {
  @retire_counter(key, counter => counter.leave())
}

// Leaves it for a player whose account is gone.
pub fn State.disown_counter(edit self, key: (Text, Text)) {
  @retire_counter(key, counter => counter.disown())
}

// Before the first truck, this removes the counter. From then on it's marked, and stays for the
// record.
fn State.retire_counter(edit self, key: (Text, Text), mark: fn(edit Counter)) {
  if not @has_started(key.0) { return @remove_counter(key) }

  stored = @counters.get(key) else panic("its player has this counter")
  var counter = copy unseal(stored)
  mark(edit counter)
  @counters.put(key, Private(stored.owner, counter))
}

// Leaves a removed member's counters, and deletes the seasons that they hosted. The library calls
// it as that member.
pub fn State.remove_member(edit self, edit tx: Tx, _member_id: Str) {
  @disown_counters(tx.user_id)
  for id in @seasons.all_with_key(it => it.host, tx.user_id).keys() { @remove_season(id) }
}

fn State.disown_counters(edit self, player: Str) {
  // Every one of theirs is disowned, even if they had already left it, and no other counter is.
  claim every key: (Text, Text) {
    if key.1 == player and (old self).counters.has(key) {
      is_disowned(old self, self, key)
    } else {
      is_untouched(old self, self, key)
    }
  }

  keys = @counters.all_with_key(it => it.player, player).keys()
  for done, key in keys {
    invariant every other: (Text, Text) {
      if keys[..done].has(other) {
        is_disowned(old self, self, other)
      } else {
        is_untouched(old self, self, other)
      }
    }

    spec earlier = self
    prove is_untouched(old self, self, key)
    @disown_counter(key)
    prove is_disowned(old self, self, key)
    prove every other: (Text, Text) { other == key or is_untouched(earlier, self, other) }
  }
}

spec fn is_disowned(before: State, after: State, key: (Text, Text)) -> Bool {
  if not before.has_started(key.0) {
    return after.counters.row(key) is none and after.diaries.row(key) is none
  }

  before.counters.row(key) is some(was)
    and after.counters.row(key) is some(now)
    and now.owner == was.owner
    and unseal(now).has_left
    and unseal(now).name == "A former keeper"
    and unseal(now).keeper == "A former keeper"
    and unseal(now).stock == unseal(was).stock
    and unseal(now).fortnights == unseal(was).fortnights
    and identical(after.diaries.row(key), before.diaries.row(key))
}

pub spec fn is_untouched(before: State, after: State, key: (Text, Text)) -> Bool {
  identical(after.counters.row(key), before.counters.row(key))
    and identical(after.diaries.row(key), before.diaries.row(key))
}

// A counter has traded once for each of its season's trucks, and has a diary if it has traded.
fn State.is_in_step(self, key: (Text, Text)) -> Bool {
  counter = @counters.get(key) else return not @diaries.has(key)
  season = @seasons.get(key.0) else return false
  trucks = unseal(season).trucks_sent
  unseal(counter).fortnights.size == trucks and @diaries.has(key) == (trucks > 0)
}

fn State.fortnights_traded(self, key: (Text, Text)) -> Int {
  unseal(@counters.get(key) else return 0).fortnights.size
}

fn State.has_started(self, id: Str) -> Bool {
  unseal(@seasons.get(id) else return false).trucks_sent > 0
}

fn State.has_truck_to_come(self, id: Str) -> Bool {
  unseal(@seasons.get(id) else return false).next_truck() is not none
}

pub fn got_its_order(was: Counter, now: Counter) -> Bool {
  due = was.next_delivery()
  now.order is none and Good.all.all(good => {
    i128(now.stock.delivered.of(good)) - i128(was.stock.delivered.of(good))
      == due.sum(carton => carton.packs_of(good))
  })
}

// Every change is proved to keep this true.
spec fn State.is_valid(self) -> Bool {
  every key: (Text, Text) { @is_in_step(key) }
    and every id: Text { @districts.has(id) == @seasons.has(id) }
}

pub proof fn new_state_is_valid() { claim State {}.is_valid() }

pub State is saved_state.Stored {
  keeps_members = true

  // This runs after every change, whichever route made it. If a rule is broken, nothing is saved.
  fn rules(before: State, after: State, edit tx: Tx) {
    // No refusal gives demand away: whether a change is refused, and in what words, is decided by
    // the two counts alone. Every route meets the `if`, by the `proved require` lines below.
    claim if after.is_valid() and every Tx.keeps_rule(_, _, holds) returned _ { holds } {
      identical(
        tx,
        after_quotas(
          old tx,
          hosting: after.seasons.count_by(it => it.host, (old tx).user_id),
          playing: after.counters.count_by(it => it.playing, (old tx).user_id),
        ),
      )
    }

    if not tx.skips_proof {
      proved require if before.is_valid() { after.is_valid() }
    }

    guard_invariants(before, after, edit tx)
    guard_quotas(
      edit tx,
      hosting: after.seasons.count_by(it => it.host, tx.user_id),
      playing: after.counters.count_by(it => it.playing, tx.user_id),
    )
  }
}

// The rules that look inside rows. They stop a bug, and no request may be able to break one.
fn guard_invariants(before: State, after: State, edit tx: Tx) {
  claim if after.is_valid() and every Tx.keeps_rule(_, _, holds) returned _ { holds } {
    identical(tx, old tx)
  }

  // A panic would be a refusal too. These are the store's checks of its own workings.
  claim never panics except [
    store.panic_rule_is_inconsistent,
    store.panic_row_holds_nan,
    store.panic_key_has_wrong_type,
    store.panic_too_many_rows,
    store.Range.bounds,
  ]

  // A new table won't compile until it's listed here.
  State { seasons, counters, districts, diaries } = after

  only_host = seasons.all_old_rows(before.seasons, row => row.owner == tx.user_id)
    and seasons.all_new_values(before.seasons, row => row.owner, host => host == tx.user_id)
  kept_only_host = tx.keeps_rule("only its host can change a season", only_host)
  proved require kept_only_host

  in_order = seasons.all_changes(before.seasons, (_, old_row, new_row) => {
    (some(was), some(now)) = (old_row, new_row) else return true
    (earlier, later) = (unseal(was), unseal(now))
    later.fortnights == earlier.fortnights
      and earlier.trucks_sent <= later.trucks_sent <= earlier.trucks_sent + 1
  })

  kept_in_order = tx.keeps_rule("a season moves on one truck at a time", in_order)
  proved require kept_in_order

  player_or_host = counters.all_changes(before.counters, ((id, player), _, _) => {
    player == tx.user_id or before.seasons.get(id)?.owner == tx.user_id
  })

  kept_player_or_host =
    tx.keeps_rule("only its player or its host can change a counter", player_or_host)
  proved require kept_player_or_host

  // The host may change a counter, but only by sending a truck or removing it.
  by_its_player = counters.all_changes(before.counters, ((_, player), old_row, new_row) => {
    now = new_row else return true
    was = old_row else return player == tx.user_id and now.owner == player
    now.owner == was.owner
      and (player == tx.user_id or unseal(now).fortnights.size > unseal(was).fortnights.size)
  })

  kept_by_its_player =
    tx.keeps_rule("only its player opens a counter, or orders for it", by_its_player)
  proved require kept_by_its_player

  // Not even with a truck may the host change one.
  own_standing_order = counters.all_changes(before.counters, ((_, player), old_row, new_row) => {
    (some(was), some(now)) = (old_row, new_row) else return true
    player == tx.user_id or unseal(now).standing_order == unseal(was).standing_order
  })

  kept_own_standing_order =
    tx.keeps_rule("only its player changes a standing order", own_standing_order)
  proved require kept_own_standing_order

  has_place = counters.all_changes(before.counters, ((id, _), old_row, _) => {
    old_row is not none or counters.count_under(id) <= max_players
  })

  kept_has_place = tx.keeps_rule("nobody joins a full season", has_place)
  proved require kept_has_place

  as_ordered = counters.all_changes(before.counters, ((id, player), old_row, new_row) => {
    now = unseal(new_row else return true)
    was = unseal(old_row else return now.stock == Stock())
    if now.fortnights.size > was.fortnights.size { return got_its_order(was, now) }
    may_throw_out = player == tx.user_id and not was.has_left and before.has_truck_to_come(id)
    now.fortnights == was.fortnights
      and (now.stock == was.stock or (may_throw_out and now.stock.is_after_throwing_out(was.stock)))
  })

  kept_as_ordered = tx.keeps_rule(
    "stock only changes by a truck's order, or as its player throws it out",
    as_ordered,
  )
  proved require kept_as_ordered

  only_added_to = diaries.all_changes(before.diaries, (key, old_row, new_row) => {
    (some(was), some(now)) = (old_row, new_row) else return true
    earlier = unseal(was).visits
    after.fortnights_traded(key) > before.fortnights_traded(key)
      and unseal(now).visits.first_items(earlier.size) == earlier
  })

  kept_only_added_to =
    tx.keeps_rule("a diary is only added to, as its counter trades", only_added_to)
  proved require kept_only_added_to

  is_settled = districts.all_changes(before.districts, (_, was, now) => was is none or now is none)
  kept_settled = tx.keeps_rule("a season's customers are drawn only once", is_settled)
  proved require kept_settled

  // Without this, one change could remove them and the next draw them again.
  has_district = districts.all_changes(
    before.districts,
    (id, _, _) => districts.has(id) == seasons.has(id),
  ) and seasons.all_changes(before.seasons, (id, _, _) => districts.has(id) == seasons.has(id))
  tx.guard_rule("a season's customers come and go with it", has_district)

  in_step = counters.all_changes(before.counters, (key, _, _) => after.is_in_step(key))
    and diaries.all_changes(before.diaries, (key, _, _) => after.is_in_step(key))
    and seasons.all_changes(before.seasons, (id, _, _) => {
      counters.keys_in(:under(id)).all(key => after.is_in_step(key))
    })

  tx.guard_rule("each counter trades once for each of its season's trucks", in_step)

  if not tx.skips_proof {
    proved require if before.is_valid() { has_district and in_step }
  }

  // A profit is worked out from the counter's stock, and a rank from the season's profits.
  is_final = counters.all_changes(before.counters, ((id, _), old_row, new_row) => {
    was_open = before.seasons.get(id) is some(season) and unseal(season).is_record_open
    if not was_open or not seasons.has(id) { return true }
    old_row is some(was) and new_row is some(now) and unseal(now).stock == unseal(was).stock
  })

  kept_final = tx.keeps_rule("an open record keeps its counters and their profits", is_final)
  proved require kept_final

  stays = counters.all_changes(before.counters, ((id, _), _, new_row) => {
    new_row is not none or not seasons.has(id) or not before.has_started(id)
  })

  kept_stays = tx.keeps_rule("from the first truck, a counter lasts as long as its season", stays)
  proved require kept_stays

  by_choice = counters.all_changes(before.counters, ((_, player), old_row, new_row) => {
    (some(was), some(now)) = (old_row, new_row) else return true
    unseal(now).has_left == unseal(was).has_left or (unseal(now).has_left and player == tx.user_id)
  })

  kept_by_choice = tx.keeps_rule("only its player leaves a counter, and for good", by_choice)
  proved require kept_by_choice

  // A name that's already saved isn't looked at, so its season still plays.
  plain_names = seasons.all_new_values(before.seasons, row => unseal(row).title, it => is_plain(it))
    and counters.all_new_values(before.counters, row => unseal(row).name, it => is_plain(it))
  kept_plain_names = tx.keeps_rule("no new title or name can control a screen", plain_names)
  proved require kept_plain_names
}

// The only rules that a request may break, and it then gets 409. Pass this nothing that demand can
// change, such as a counter's stock, or a refusal could give demand away.
fn guard_quotas(edit tx: Tx, hosting: Int, playing: Int) {
  tx.guard_rule(
    "a member hosts at most 20 seasons",
    hosting <= 20,
    message: "You already host 20 seasons. Delete one first.",
  )

  tx.guard_rule(
    "a member plays in at most 100 seasons",
    playing <= 100,
    message: "You already play in 100 seasons. Leave one first.",
  )
}

// For the claim on `State.rules`, which can't make a call that edits.
fn after_quotas(take tx: Tx, hosting: Int, playing: Int) -> Tx {
  guard_quotas(edit tx, hosting, playing)
  tx
}
