// How the tables keep in step with each other.
part of state

// Every change is proved to keep this true.
spec fn State.is_valid(self) -> Bool {
  every key: (Text, Text) { @is_in_step(key) }
    and every id: Text { @districts.has(id) == @seasons.has(id) }
}

pub proof fn new_state_is_valid() { claim State {}.is_valid() }

// Without this, one change could remove the customers and the next draw them again.
inline fn customers_come_and_go_with_season(before: State, after: State) -> Bool {
  after.districts.all_changes(before.districts, (id, _, _) => after.is_paired(id))
    and after.seasons.all_changes(before.seasons, (id, _, _) => after.is_paired(id))
}

inline fn counter_trades_once_for_each_truck(before: State, after: State) -> Bool {
  after.counters.all_changes(before.counters, (key, _, _) => after.is_in_step(key))
    and after.diaries.all_changes(before.diaries, (key, _, _) => after.is_in_step(key))
    and after.seasons.all_changes(before.seasons, (id, _, _) => {
      after.counters.keys_in(:under(id)).all(key => after.is_in_step(key))
    })
}

// There's both a season and a district with this id, or else neither.
fn State.is_paired(self, id: Str) -> Bool { @districts.has(id) == @seasons.has(id) }

// A counter has traded once for each of its season's trucks, and has a diary if it has traded.
fn State.is_in_step(self, key: (Text, Text)) -> Bool {
  counter = @counters.get(key) else return not @diaries.has(key)
  season = @seasons.get(key.0) else return false
  trucks = unseal(season).trucks_sent
  unseal(counter).fortnights.size == trucks and @diaries.has(key) == (trucks > 0)
}
