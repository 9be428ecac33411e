// The rows that hold a season's demand: its district, and each counter's diary. No other module
// looks inside them.
import server/private_rows { Private, read_as }
import ./game/diary { Diary }
import ./game/district { District }
import ./state { State }

// Their owner. No member has this id.
const nobody = "nobody"

pub fn add_district(edit state: State, season_id: Str, fortnights: Int) {
  // Nobody gets to choose the seed, or they could learn its customers from an earlier season.
  seed = Random.bytes(8).le64(0) else panic("there are eight bytes")
  state.districts.insert(season_id, Private(nobody, District(seed, fortnights)))
}

// Plays a fortnight at each of a season's counters.
pub fn trade_fortnight(edit state: State, season_id: Str) {
  district = unseal(state.districts.get(season_id) else panic("every season has a district"))
  for (key, stored) in state.counters.all().under(season_id).to_list() {
    var counter = unseal(stored)
    var diary = if state.diaries.get(key) is some(kept) { unseal(kept) } else { Diary {} }
    counter.trade_fortnight(district, edit diary)
    state.counters.put(key, Private(stored.owner, counter))
    state.diaries.put(key, Private(nobody, diary))
  }
}

fn unseal<T: Copy + Owned>(stored: Private<T>) -> T {
  stored.read(read_as(stored.owner)) else panic("a row's owner can read it")
}
