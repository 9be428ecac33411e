// Who may open or change a counter, and how.
part of state

fn guard_counters(before: State, after: State, edit tx: Tx) {
  claim if no_rule_broke() { identical(tx, old tx) }

  kept_strangers_out = tx.keeps_rule(
    "only its player or its host can change a counter",
    only_player_or_host_changes_counter(before, after, tx.user_id),
  )
  proved require kept_strangers_out

  kept_own_orders = tx.keeps_rule(
    "only its player opens a counter, or orders for it",
    only_player_opens_or_orders(before, after, tx.user_id),
  )
  proved require kept_own_orders

  kept_own_standing_order = tx.keeps_rule(
    "only its player changes a standing order",
    only_player_changes_standing_order(before, after, tx.user_id),
  )
  proved require kept_own_standing_order

  kept_player_limit =
    tx.keeps_rule("nobody joins a full season", nobody_joins_full_season(before, after))
  proved require kept_player_limit

  kept_stock_as_ordered = tx.keeps_rule(
    "stock only changes by a truck's order, or as its player throws it out",
    only_truck_or_throw_out_changes_stock(before, after, tx.user_id),
  )
  proved require kept_stock_as_ordered
}

inline fn only_player_or_host_changes_counter(before: State, after: State, user: Str) -> Bool {
  after.counters.all_changes(before.counters, ((id, player), _, _) => {
    player == user or before.seasons.get(id)?.owner == user
  })
}

// The host may change a counter, but only by sending a truck or removing it.
inline fn only_player_opens_or_orders(before: State, after: State, user: Str) -> Bool {
  after.counters.all_changes(before.counters, ((_, player), old_row, new_row) => {
    now = new_row else return true
    was = old_row else return player == user and now.owner == player
    now.owner == was.owner
      and (player == user or unseal(now).fortnights.size > unseal(was).fortnights.size)
  })
}

// Not even with a truck may the host change one.
inline fn only_player_changes_standing_order(before: State, after: State, user: Str) -> Bool {
  after.counters.all_changes(before.counters, ((_, player), old_row, new_row) => {
    (some(was), some(now)) = (old_row, new_row) else return true
    player == user or unseal(now).standing_order == unseal(was).standing_order
  })
}

inline fn nobody_joins_full_season(before: State, after: State) -> Bool {
  after.counters.all_changes(before.counters, ((id, _), old_row, _) => {
    old_row is not none or after.counters.count_under(id) <= max_players
  })
}

inline fn only_truck_or_throw_out_changes_stock(before: State, after: State, user: Str) -> Bool {
  after.counters.all_changes(before.counters, ((id, player), old_row, new_row) => {
    now = unseal(new_row else return true)
    was = unseal(old_row else return now.stock == Stock())
    if now.fortnights.size > was.fortnights.size { return got_its_order(was, now) }
    may_throw_out = player == user and not was.has_left and before.has_truck_to_come(id)
    now.fortnights == was.fortnights
      and (now.stock == was.stock or (may_throw_out and now.stock.is_after_throwing_out(was.stock)))
  })
}

fn State.has_truck_to_come(self, id: Str) -> Bool {
  unseal(@seasons.get(id) else return false).next_truck() is not none
}

pub fn got_its_order(was: Counter, now: Counter) -> Bool {
  due = was.next_delivery()
  now.order is none and Good.all.all(good => {
    i128(now.stock.delivered.of(good)) - i128(was.stock.delivered.of(good))
      == due.sum(carton => carton.packs_of(good))
  })
}
