// How a season may change, and the names that it shows to its players.
part of state

fn guard_seasons(before: State, after: State, edit tx: Tx) {
  claim if no_rule_broke() { identical(tx, old tx) }

  kept_host_only = tx.keeps_rule(
    "only its host can change a season",
    only_host_changes_season(before, after, tx.user_id),
  )
  proved require kept_host_only

  kept_truck_order = tx.keeps_rule(
    "a season moves on one truck at a time",
    season_moves_one_truck_at_a_time(before, after),
  )
  proved require kept_truck_order

  kept_plain_names =
    tx.keeps_rule("no new title or name can control a screen", new_names_are_plain(before, after))
  proved require kept_plain_names
}

inline fn only_host_changes_season(before: State, after: State, user: Str) -> Bool {
  after.seasons.all_old_rows(before.seasons, row => row.owner == user)
    and after.seasons.all_new_values(before.seasons, row => row.owner, host => host == user)
}

inline fn season_moves_one_truck_at_a_time(before: State, after: State) -> Bool {
  after.seasons.all_changes(before.seasons, (_, old_row, new_row) => {
    (some(was), some(now)) = (old_row, new_row) else return true
    (earlier, later) = (unseal(was), unseal(now))
    later.fortnights == earlier.fortnights
      and earlier.trucks_sent <= later.trucks_sent <= earlier.trucks_sent + 1
  })
}

// A name that's already saved isn't looked at, so its season still plays.
inline fn new_names_are_plain(before: State, after: State) -> Bool {
  after.seasons.all_new_values(before.seasons, row => unseal(row).title, it => is_plain(it))
    and after.counters.all_new_values(before.counters, row => unseal(row).name, it => is_plain(it))
}
