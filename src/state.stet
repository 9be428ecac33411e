// The stored data, and the rules that it follows. Rows are kept in memory, and each change is
// synced to a log on disk before its response is sent.
import server/private_rows { Private }
import server/saved_state { Tx }
import server/store
import ./game/season { Season }

// Any module can find, count, save and remove a `Private` row, but can only look inside one through
// access.stet.
pub type State {
  // A season's owner is its host.
  pub seasons: store.Table<Text, Private<Season>, store.InMemory, SeasonIndexes> = store.Table(),
}

pub State is store.Tables

pub data SeasonIndexes { host: store.Index<Text> }

pub SeasonIndexes is store.Indexes<Text, Private<Season>> {
  fn add_keys(edit self, _id: Text, season: Private<Season>) { @host.add(season.owner) }
}

pub const database = saved_state.Database<State>.new()

// Deletes the seasons that a removed member hosted. The library calls it as that member.
pub fn State.remove_member(edit self, edit tx: Tx, _member_id: Str) {
  State { seasons: _ } = self  // A new table won't compile until it's listed here.
  for id in @seasons.all_with_key(it => it.host, tx.user_id).keys() { @seasons.remove(id) }
}

pub State is saved_state.Stored {
  keeps_members = true

  // This runs after every change, whichever route made it. If a rule is broken, nothing is saved.
  fn rules(before: State, after: State, edit tx: Tx) {
    State { seasons } = after  // A new table won't compile until it's listed here.

    only_host = seasons.all_old_rows(before.seasons, row => row.owner == tx.user_id)
      and seasons.all_new_values(before.seasons, row => row.owner, host => host == tx.user_id)
    tx.guard_rule("only its host can change a season", only_host)

    // A rule with a message is one that a request may break, and it then gets 409.
    tx.guard_rule(
      "a member hosts at most 20 seasons",
      seasons.count_by(it => it.host, tx.user_id) <= 20,
      message: "You already host 20 seasons. Delete one first.",
    )
  }
}
