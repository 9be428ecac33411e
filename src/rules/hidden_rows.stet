// How the rows that hold a season's demand may change.
part of state

fn guard_hidden_rows(before: State, after: State, edit tx: Tx) {
  claim if no_rule_broke() { identical(tx, old tx) }

  kept_past_visits = tx.keeps_rule(
    "a diary is only added to, as its counter trades",
    diary_is_only_added_to(before, after),
  )
  proved require kept_past_visits

  kept_first_draw = tx.keeps_rule(
    "a season's customers are drawn only once",
    customers_are_drawn_once(before, after),
  )
  proved require kept_first_draw
}

inline fn diary_is_only_added_to(before: State, after: State) -> Bool {
  after.diaries.all_changes(before.diaries, (key, old_row, new_row) => {
    (some(was), some(now)) = (old_row, new_row) else return true
    earlier = unseal(was).visits
    after.fortnights_traded(key) > before.fortnights_traded(key)
      and unseal(now).visits.first_items(earlier.size) == earlier
  })
}

inline fn customers_are_drawn_once(before: State, after: State) -> Bool {
  after.districts.all_changes(before.districts, (_, was, now) => was is none or now is none)
}

fn State.fortnights_traded(self, key: (Text, Text)) -> Int {
  unseal(@counters.get(key) else return 0).fortnights.size
}
