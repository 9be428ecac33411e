// The rows that hold a season's demand: its district, and each counter's diary. No other module
// looks inside them.
import error
import server/private_rows { Private }
import ./access { Viewer }
import ./game/counter { Counter }
import ./game/diary { Diary }
import ./game/district { District }
import ./rows { unseal }
import ./state { State, got_its_order, is_untouched }

// Their owner. No member has this id.
const nobody = "nobody"

pub fn add_district(edit state: State, season_id: Str, fortnights: Int) {
  // The seed is 64 fresh random bits. If it could be chosen or guessed, one season's record would
  // give away the customers of another.
  claim any Random.bytes(_) returned bytes {
    state.districts.row(season_id) is some(row)
      and row.owner == nobody
      and bytes.le64(0) is some(seed)
      and unseal(row) == District(seed, fortnights)
  }

  seed = Random.bytes(8).le64(0) else panic("there are eight bytes")
  state.districts.insert(season_id, Private(nobody, District(seed, fortnights)))
}

// Plays a fortnight at each of a season's counters.
pub fn trade_fortnight(edit state: State, season_id: Str) {
  // Every one of them trades, once, and no other counter does.
  claim every key: (Text, Text) {
    if key.0 == season_id and (old state).counters.has(key) {
      has_traded(old state, state, key)
    } else {
      is_untouched(old state, state, key)
    }
  }

  district = district_of(state, season_id)
  keys = state.counters.keys_in(:under(season_id))
  for done, key in keys {
    invariant every other: (Text, Text) {
      if keys[..done].has(other) {
        has_traded(old state, state, other)
      } else {
        is_untouched(old state, state, other)
      }
    }

    stored = state.counters.get(key) else panic("its key was just listed")
    var counter = unseal(stored)
    var diary = if state.diaries.get(key) is some(kept) { unseal(kept) } else { Diary {} }
    prove is_untouched(old state, state, key)
    counter.trade_fortnight(district, edit diary)
    prove got_its_order(unseal(stored), counter)
    prove was_supplied(unseal(stored), counter)
    state.counters.put(key, Private(stored.owner, counter))
    state.diaries.put(key, Private(nobody, diary))
    prove has_traded(old state, state, key)
  }
}

spec fn has_traded(before: State, after: State, key: (Text, Text)) -> Bool {
  before.counters.row(key) is some(was)
    and after.counters.row(key) is some(now)
    and now.owner == was.owner
    and unseal(now).is_fortnight_after(unseal(was))
    // These two follow from that, but the proofs of the rules on saved data need them spelled out.
    and unseal(now).fortnights.size == unseal(was).fortnights.size + 1
    and was_supplied(unseal(was), unseal(now))
    and after.diaries.row(key) is some(diary)
    and if before.diaries.row(key) is some(kept) {
      unseal(kept).visits.is_prefix_of(unseal(diary).visits)
    }
}

// The other rules' proofs get lost in the sharing out, if they can see it.
spec fn was_supplied(was: Counter, now: Counter) -> Bool {
  opaque
  got_its_order(was, now)
}

// Permission to read all of one season. It's the only way for a hidden row to get out of this
// module.
pub check OpenRecord { season_id: Text }

pub fn record_for(viewer: Viewer) -> OpenRecord {
  claim succeeds == viewer.season.is_record_open
  claim if succeeds {
    result.season_id == viewer.season_id and viewer.season.trucks_sent == viewer.season.fortnights
  }

  if not viewer.season.is_record_open {
    fail error.forbidden(
      "the host opens the record when the season has ended",
      code: "record_closed",
    )
  }

  OpenRecord { season_id: viewer.season_id }
}

pub fn OpenRecord.district(self, state: State) -> District { district_of(state, @season_id) }

pub fn OpenRecord.diary(self, state: State, player: Str) -> Diary? {
  unseal(try state.diaries.get((@season_id, player)))
}

// Each comes with its player's id.
pub fn OpenRecord.counters(self, state: State) -> List<(Text, Counter)> {
  state.counters.all().under(@season_id).values().map(stored => (stored.owner, unseal(stored)))
}

fn district_of(state: State, season_id: Str) -> District {
  unseal(state.districts.get(season_id) else panic("every season has a district"))
}
