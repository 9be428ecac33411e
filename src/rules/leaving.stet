// What becomes of a counter once its season has started, whoever leaves.
part of state

fn guard_leaving(before: State, after: State, edit tx: Tx) {
  claim if no_rule_broke() { identical(tx, old tx) }

  kept_final_profits = tx.keeps_rule(
    "an open record keeps its counters and their profits",
    open_record_keeps_profits(before, after),
  )
  proved require kept_final_profits

  kept_started_counters = tx.keeps_rule(
    "from the first truck, a counter lasts as long as its season",
    started_season_keeps_counters(before, after),
  )
  proved require kept_started_counters

  kept_own_leaving = tx.keeps_rule(
    "only its player leaves a counter, and for good",
    only_player_leaves_counter(before, after, tx.user_id),
  )
  proved require kept_own_leaving
}

// A profit is worked out from the counter's stock, and a rank from the season's profits.
inline fn open_record_keeps_profits(before: State, after: State) -> Bool {
  after.counters.all_changes(before.counters, ((id, _), old_row, new_row) => {
    was_open = before.seasons.get(id) is some(season) and unseal(season).is_record_open
    if not was_open or not after.seasons.has(id) { return true }
    old_row is some(was) and new_row is some(now) and unseal(now).stock == unseal(was).stock
  })
}

inline fn started_season_keeps_counters(before: State, after: State) -> Bool {
  after.counters.all_changes(before.counters, ((id, _), _, new_row) => {
    new_row is not none or not after.seasons.has(id) or not before.has_started(id)
  })
}

inline fn only_player_leaves_counter(before: State, after: State, user: Str) -> Bool {
  after.counters.all_changes(before.counters, ((_, player), old_row, new_row) => {
    (some(was), some(now)) = (old_row, new_row) else return true
    unseal(now).has_left == unseal(was).has_left or (unseal(now).has_left and player == user)
  })
}
