// Proves that no reply gives away a season's demand before its record is open. Nothing calls this
// code. The claim at the top of main.stet stops a route from reading rows in any other way.
import error
import server/private_rows { Private, read_as }
import ./game/counter { Counter, registers_differ }
import ./game/diary { Diary }
import ./game/district { District }
import ./game/goods { Good }
import ./game/standing_order { StandingOrder }
import ./game/stock { Carton, Packs }
import ./routes/counters { CounterReply }
import ./routes/invites { NewCounter }
import ./routes/leaving
import ./routes/orders
import ./routes/records { DiaryReply, RecordReply }
import ./routes/seasons { NewSeason, SeasonReply, SeasonsReply }
import ./routes/standing_orders
import ./routes/throwing_out
import ./routes/trucks
import ./state { State }

// Each route about a season has a case in one of these two, apart from the one that sends a truck.
// `disown_counter` is what deleting an account does in each season that it played in.
pub type Question = seasons | season | counter | record | diary(player: Text)

pub type Write =
  | add_season(invite: Text, new: NewSeason)
  | join_season(keeper: Text, new: NewCounter)
  | place_order(truck: Int, cartons: List<Carton>)
  | withdraw_order(truck: Int)
  | set_standing_order(StandingOrder)
  | remove_standing_order
  | throw_out(packs: Map<Good, Packs>, next_truck: Int?)
  | leave_season
  | disown_counter
  | replace_invite(invite: Text)
  | turn_away(player: Text, invite: Text)
  | open_record
  | delete_season

type Answer =
  | seasons(SeasonsReply)
  | season(SeasonReply)
  | counter(CounterReply)
  | record(RecordReply)
  | diary(DiaryReply)
  | done
  | refused(error.Error)

fn reply_to(state: State, user: Str, id: Str, question: Question) -> Answer {
  match question {
    :seasons => :seasons(seasons.seasons_reply(state, user))
    :season => :season(seasons.season_reply(state, user, id))
    :counter => :counter(counters.counter_reply(state, user, id))
    :record => :record(records.record_reply(state, user, id))
    :diary(player) => :diary(records.diary_reply(state, user, id, player))
  }
}

fn answer(state: State, user: Str, id: Str, question: Question) -> Answer {
  reply_to(state, user, id, question) catch refusal { :refused(refusal) }
}

fn carry_out(edit state: State, user: Str, id: Str, write: Write) -> Answer {
  match write {
    :add_season(invite, new) =>
      return :season(seasons.add_season(edit state, user, id, invite, new))
    :join_season(keeper, new) => return :counter(invites.join_season(edit state, user, keeper, new))
    :place_order(truck, cartons) =>
      return :counter(orders.place_order(edit state, user, id, truck, cartons))
    :withdraw_order(truck) => orders.withdraw_order(edit state, user, id, truck)
    :set_standing_order(standing) =>
      return :counter(standing_orders.set_standing_order(edit state, user, id, standing))
    :remove_standing_order => standing_orders.remove_standing_order(edit state, user, id)
    :throw_out(packs, next_truck) =>
      return :counter(throwing_out.throw_out(edit state, user, id, packs, next_truck))
    :leave_season => leaving.leave_season(edit state, user, id)
    :disown_counter => state.disown_counter((id, user))
    :replace_invite(invite) => {
      invites.replace_invite(edit state, user, id, invite)
      return :season(seasons.season_reply(state, user, id))
    }
    :turn_away(player, invite) => invites.turn_away(edit state, user, id, player, invite)
    :open_record => return :season(records.open_record(edit state, user, id))
    :delete_season => seasons.delete_season(edit state, user, id)
  }

  :done
}

fn outcome(edit state: State, user: Str, id: Str, write: Write) -> Answer {
  carry_out(edit state, user, id, write) catch refusal { :refused(refusal) }
}

// Afterward, `twin` differs from `state` in nothing but its demand, which may be anything.
fn make_twin(state: State, edit twin: State) {
  // A new table won't compile until it's listed here, as hidden or not.
  State { seasons: seasons_seen, counters: counters_seen, districts: _, diaries: _ } = state
  twin.seasons = copy seasons_seen
  twin.counters = copy counters_seen
}

// Any other customers and diaries would get everyone the same answers, the host included. The one
// exception is a season's record, once every truck has come and the host has opened it.
pub fn demand_changes_no_reply(
  state: State,
  edit twin: State,
  user: Str,
  id: Str,
  question: Question,
) -> ProofOnly<Bool> fails nothing {
  claim result

  // This doesn't ask hidden.stet, or a mistake there would change the rule along with the code.
  is_open = state.seasons.get(id) is some(row)
    and row.read(read_as(row.owner)) is some(season)
    and season.is_record_open
    and season.trucks_sent == season.fortnights
  if is_open and question is :record | :diary(_) { return proof_only(true) }

  make_twin(state, edit twin)
  first = answer(state, user, id, question)
  second = answer(twin, user, id, question)
  proof_only(identical(first, second))
}

// Nor does a write's reply or refusal depend on them, or what it saves where players can see.
pub fn demand_changes_no_write(
  edit state: State,
  edit twin: State,
  user: Str,
  id: Str,
  write: Write,
) -> ProofOnly<Bool> fails nothing {
  claim result

  if write is :join_season(keeper, new) {
    return demand_changes_no_join(edit state, edit twin, user, id, keeper, new)
  }

  make_twin(state, edit twin)
  first = outcome(edit state, user, id, write)
  second = outcome(edit twin, user, id, write)
  prove identical(state.seasons, twin.seasons) by { cases write }
  prove if write is :disown_counter { identical(state.counters, twin.counters) }
  prove identical(state.counters, twin.counters) by { cases write }
  prove identical(first, second) by { cases write }
  proof_only(identical(first, second) and look_alike(state, twin))
}

// This case is too long to prove along with the others.
fn demand_changes_no_join(
  edit state: State,
  edit twin: State,
  user: Str,
  id: Str,
  keeper: Text,
  new: NewCounter,
) -> ProofOnly<Bool> fails nothing {
  claim result

  make_twin(state, edit twin)
  first = outcome(edit state, user, id, :join_season(keeper, new))
  second = outcome(edit twin, user, id, :join_season(keeper, new))
  prove identical(state.counters, twin.counters)
  proof_only(identical(first, second) and look_alike(state, twin))
}

spec fn look_alike(state: State, twin: State) -> Bool {
  identical(state.seasons, twin.seasons) and identical(state.counters, twin.counters)
}

fn truck_refusal(edit state: State, user: Str, id: Str, truck: Int, force: Bool) -> error.Error? {
  trucks.send_truck(edit state, user, id, truck, force) catch refusal { return refusal }
  none
}

// Whether a truck is refused, and what becomes of its season, don't depend on the demand.
pub fn demand_stops_no_truck(
  edit state: State,
  edit twin: State,
  user: Str,
  id: Str,
  truck: Int,
  force: Bool,
) -> ProofOnly<Bool> fails nothing {
  claim result

  make_twin(state, edit twin)
  first = truck_refusal(edit state, user, id, truck, force)
  second = truck_refusal(edit twin, user, id, truck, force)
  proof_only(identical(first, second) and identical(state.seasons, twin.seasons))
}

// A truck does let demand change a counter, but only by its register's totals. If other customers
// had bought as many of each good, and as many were left, it would be saved exactly as it is.
pub fn counter_keeps_only_totals(
  edit state: State,
  edit twin: State,
  user: Str,
  id: Str,
  truck: Int,
  force: Bool,
  key: (Text, Text),
) -> ProofOnly<Bool> fails nothing {
  claim result

  make_twin(state, edit twin)
  spec before = counter_at(state, key)
  refusal = truck_refusal(edit state, user, id, truck, force)
  twins_refusal = truck_refusal(edit twin, user, id, truck, force)
  prove (refusal is none) == (twins_refusal is none)
  spec has_traded = refusal is none and key.0 == id and before is not none
  prove has_traded or identical(state.counters.row(key), twin.counters.row(key))
  prove if has_traded {
    before is some(was) and counter_at(state, key) is some(ours) and ours.is_fortnight_after(was)
  }

  // The twin's counter started as the same one.
  prove if has_traded {
    before is some(was) and counter_at(twin, key) is some(theirs) and theirs.is_fortnight_after(was)
  }

  prove every was: Counter, ours: Counter, theirs: Counter {
    if ours.is_fortnight_after(was) and theirs.is_fortnight_after(was) {
      registers_differ(ours, theirs) or identical(ours, theirs)
    }
  } by {
    counter.fortnight_leaves_only_totals(ours, theirs, was)
  }

  proof_only(
    identical(state.counters.row(key), twin.counters.row(key))
      or (has_traded
        and counter_at(state, key) is some(ours)
        and counter_at(twin, key) is some(theirs)
        and registers_differ(ours, theirs))
  )
}

spec fn counter_at(state: State, key: (Text, Text)) -> Counter? {
  row = try state.counters.row(key)
  row.read(read_as(row.owner))
}

// What a player is shown of their counter doesn't come from any other, which may have sold more.
pub fn reply_is_of_one_counter(
  edit state: State,
  user: Str,
  id: Str,
  other_key: (Text, Text),
  other: Private<Counter>,
) -> ProofOnly<Bool> fails nothing {
  claim result

  if other_key.0 == id and other_key.1 == user { return proof_only(true) }

  before = answer(state, user, id, :counter)
  state.counters.put(other_key, other)
  after = answer(state, user, id, :counter)
  proof_only(identical(before, after))
}

// An open record shows nothing of any other season's customers or diaries.
pub fn record_is_of_one_season(
  edit state: State,
  user: Str,
  id: Str,
  question: Question,
  other_key: (Text, Text),
  district: Private<District>,
  diary: Private<Diary>,
) -> ProofOnly<Bool> fails nothing {
  claim result

  if other_key.0 == id { return proof_only(true) }

  before = answer(state, user, id, question)
  state.districts.put(other_key.0, district)
  state.diaries.put(other_key, diary)
  after = answer(state, user, id, question)
  proof_only(identical(before, after))
}
