// These tests break each rule in `State.rules` on purpose. The routes never do, so nothing else
// would notice if a rule were weakened or removed.

import ./game/counter { NoRoom }
import ./game/standing_order { StandingOrder }
import ./game/stock { Carton }

const bo_in_dry: (Text, Text) = ("dry", "bo")
const bo_in_new: (Text, Text) = ("new", "bo")
const bo_in_open: (Text, Text) = ("open", "bo")

// Returns the first rule that `user_id` would break by this edit, or "" if there's none. It starts
// from a State in which Ann hosts the season "dry", and Bo has traded in it for one fortnight. He
// also plays in two of Eve's: "new" has had no truck, and "open" has opened its record.
fn broken_rule(user_id: Str, make_edit: fn(edit State)) -> Text {
  var before = State {}
  add_season(edit before, "dry", "ann")
  add_counter(edit before, "dry", "bo")
  trade(edit before, bo_in_dry)
  add_season(edit before, "new", "eve", trucks_sent: 0)
  add_counter(edit before, "new", "bo")
  add_season(edit before, "open", "eve", fortnights: 1, is_record_open: true)
  add_counter(edit before, "open", "bo")
  trade(edit before, bo_in_open)
  for i in 0..101 { add_season(edit before, "new{i}", "dee", trucks_sent: 0) }
  var after = copy before
  make_edit(edit after)
  rule_broken_between(before, after, user_id)
}

// The same, for a change from any State to another.
fn rule_broken_between(before: State, after: State, user_id: Str) -> Text {
  var tx = saved_state.fake_tx(user_id, Moment.epoch())
  saved_state.run_rules(before, after, edit tx)
  if tx.broken_rule is some(rule) { "{rule.text()}" } else { "" }
}

fn add_season(
  edit state: State,
  id: Str,
  host: Str,
  trucks_sent: Size = 1,
  fortnights: Int = 4,
  is_record_open: Bool = false,
) {
  state.seasons.put(id, Private(host, Season {
    title: "The Dry",
    invite: id,
    fortnights,
    trucks_sent,
    is_record_open,
  }))

  if not state.districts.has(id) { state.districts.put(id, Private("nobody", District(1, 4))) }
}

fn add_counter(edit state: State, id: Str, player: Str) {
  state.counters.put((id, player), Private(player, Counter("Dingo Flat", player)))
}

// Plays a fortnight at one counter, and leaves its season as it is.
fn trade(edit state: State, key: (Text, Text)) {
  var counter = unseal(state.counters.get(key) else panic("there's no such counter"))
  var diary = state.diaries.get(key).map(row => unseal(row)) else Diary {}
  counter.trade_fortnight(District(1, 4), edit diary)
  state.counters.put(key, Private(key.1, counter))
  state.diaries.put(key, Private("nobody", diary))
}

test "only its host can change a season" {
  rule = "only its host can change a season"
  expect broken_rule("ann", state => state.remove_season("dry")) == ""
  expect broken_rule("bo", state => state.remove_season("dry")) == rule
  expect broken_rule("bo", state => add_season(edit state, "dry", "bo")) == rule
  expect broken_rule("bo", state => add_season(edit state, "wet", "ann")) == rule
}

test "a season moves on one truck at a time" {
  rule = "a season moves on one truck at a time"
  trucks_sent = each(0..=4)
  broken = broken_rule("ann", state => {
    add_season(edit state, "dry", "ann", trucks_sent)
    for _ in 1..trucks_sent { trade(edit state, bo_in_dry) }
  })

  expect broken == if trucks_sent is 1 | 2 { "" } else { rule }
  expect broken_rule("ann", state => add_season(edit state, "dry", "ann", fortnights: 1)) == rule
}

test "only its player or its host can change a counter" {
  user = each("eve", "bo", "cy")
  expect broken_rule(user, state => state.remove_counter(bo_in_new))
    == if user == "cy" { "only its player or its host can change a counter" } else { "" }
}

test "a season's customers are drawn only once" {
  redrawn = Private("nobody", District(2, 4))
  expect broken_rule("ann", state => state.districts.put("dry", redrawn))
    == "a season's customers are drawn only once"
}

test "a season's customers come and go with it" {
  rule = "a season's customers come and go with it"
  expect broken_rule("ann", state => state.districts.remove("dry")) == rule
  expect broken_rule("dee", state => state.seasons.remove("new0")) == rule
}

// Edits Bo's counter in "dry".
fn change_counter(edit state: State, change: fn(edit Counter) fails NoRoom) {
  var counter = unseal(state.counters.get(bo_in_dry) else panic("Bo has a counter"))
  change(edit counter) catch _ { panic("the order fits") }
  state.counters.put(bo_in_dry, Private("bo", counter))
}

fn order_rice(edit state: State) {
  change_counter(edit state, counter => counter.place_order([Carton { good: :rice, packs: 1 }]))
}

test "only its player opens a counter, or orders for it" {
  rule = "only its player opens a counter, or orders for it"
  expect broken_rule("bo", state => order_rice(edit state)) == ""
  expect broken_rule("ann", state => order_rice(edit state)) == rule
  expect broken_rule("dee", state => add_counter(edit state, "new0", "cy")) == rule

  anns = Private("ann", Counter("Dingo Flat", "bo"))
  expect broken_rule("bo", state => state.counters.put(("new0", "bo"), anns)) == rule
  expect broken_rule("bo", state => state.counters.put(bo_in_dry, anns)) == rule
}

fn keep_rice_stocked(edit state: State) {
  standing = StandingOrder { levels: Map.of_pairs([(Good.rice, 5)]), wait: true }
  change_counter(edit state, counter => counter.set_standing_order(standing))
}

test "only its player changes a standing order" {
  expect broken_rule("bo", state => keep_rice_stocked(edit state)) == ""

  // The host gives Bo one under cover of a truck.
  expect broken_rule("ann", state => {
    trade(edit state, bo_in_dry)
    add_season(edit state, "dry", "ann", trucks_sent: 2)
    keep_rice_stocked(edit state)
  }) == "only its player changes a standing order"
}

test "a truck can't pass over a standing order" {
  is_passed_over = each(false, true)
  var before = State {}
  add_season(edit before, "dry", "ann", trucks_sent: 0)
  add_counter(edit before, "dry", "bo")
  keep_rice_stocked(edit before)

  var after = copy before
  if is_passed_over {
    change_counter(edit after, counter => counter.place_order([]))
  }

  trade(edit after, bo_in_dry)
  add_season(edit after, "dry", "ann")
  expect rule_broken_between(before, after, "ann")
    == if is_passed_over {
      "stock only changes by a truck's order, or as its player throws it out"
    } else {
      ""
    }
}

test "stock only changes by a truck's order, or as its player throws it out" {
  rule = "stock only changes by a truck's order, or as its player throws it out"

  // The host slips something onto Bo's truck.
  expect broken_rule("ann", state => {
    order_rice(edit state)
    trade(edit state, bo_in_dry)
    add_season(edit state, "dry", "ann", trucks_sent: 2)
  }) == rule

  // Bo plays his first fortnight again, with another order.
  expect broken_rule("bo", state => {
    add_counter(edit state, "dry", "bo")
    order_rice(edit state)
    trade(edit state, bo_in_dry)
  }) == rule

  // Cy opens a counter that has already traded.
  expect broken_rule("cy", state => {
    add_counter(edit state, "dry", "cy")
    trade(edit state, ("dry", "cy"))
  }) == rule
}

test "only its player throws out stock, while they play and a truck is still to come" {
  (user, fortnights, has_left, rule) = each(
    ("bo", 2, false, ""),
    ("ann", 2, false, "only its player opens a counter, or orders for it"),
    ("cy", 2, false, "only its player or its host can change a counter"),
    ("bo", 1, false, "stock only changes by a truck's order, or as its player throws it out"),
    ("bo", 2, true, "stock only changes by a truck's order, or as its player throws it out"),
  )

  var before = with_rice(fortnights)
  if has_left { before.leave_counter(bo_in_dry) }
  var after = copy before
  throw_out_rice(edit after)
  expect rule_broken_between(before, after, user) == rule
}

test "what's thrown out can't be put back" {
  stocked = with_rice(2)
  var emptied = copy stocked
  throw_out_rice(edit emptied)
  expect rule_broken_between(emptied, stocked, "bo")
    == "stock only changes by a truck's order, or as its player throws it out"
}

// Ann hosts "dry", whose first truck has brought Bo a pack of rice.
fn with_rice(fortnights: Int) -> State {
  var state = State {}
  add_season(edit state, "dry", "ann", fortnights: fortnights)
  add_counter(edit state, "dry", "bo")
  order_rice(edit state)
  trade(edit state, bo_in_dry)
  state
}

fn throw_out_rice(edit state: State) {
  change_counter(edit state, counter => {
    counter.throw_out(Map.of_pairs([(Good.rice, 1)])) catch _ { panic("Bo has rice") }
  })
}

test "a diary is only added to, as its counter trades" {
  rule = "a diary is only added to, as its counter trades"
  expect broken_rule("ann", state => {
    state.diaries.remove(bo_in_dry)
    trade(edit state, bo_in_dry)
    add_season(edit state, "dry", "ann", trucks_sent: 2)
  }) == rule

  expect broken_rule("bo", state => {
    diary = unseal(state.diaries.get(bo_in_dry) else panic("Bo has traded"))
    state.diaries.put(bo_in_dry, Private("nobody", Diary { ..diary, grudges: Map() }))
  }) == rule
}

test "each counter trades once for each of its season's trucks" {
  rule = "each counter trades once for each of its season's trucks"
  fortnights = each(0..=2)
  is_sent = each(false, true)
  broken = broken_rule("ann", state => {
    if is_sent { add_season(edit state, "dry", "ann", trucks_sent: 2) }
    for _ in 0..fortnights { trade(edit state, bo_in_dry) }
  })

  expect broken == if fortnights == (if is_sent { 1 } else { 0 }) { "" } else { rule }
}

test "no counter joins late or outlasts its season, and its diary comes and goes with it" {
  rule = "each counter trades once for each of its season's trucks"
  expect broken_rule("cy", state => add_counter(edit state, "new0", "cy")) == ""
  expect broken_rule("cy", state => add_counter(edit state, "dry", "cy")) == rule
  expect broken_rule("cy", state => add_counter(edit state, "nowhere", "cy")) == rule
  expect broken_rule("ann", state => {
    state.seasons.remove("dry")
    state.districts.remove("dry")
  }) == rule

  expect broken_rule("bo", state => state.counters.remove(bo_in_dry)) == rule
  expect broken_rule("bo", state => state.diaries.remove(bo_in_dry)) == rule
}

test "an open record keeps its counters and their profits" {
  expect broken_rule(each("eve", "bo"), state => state.remove_counter(bo_in_open))
    == "an open record keeps its counters and their profits"
  expect broken_rule("eve", state => state.remove_season("open")) == ""
}

test "from the first truck, a counter lasts as long as its season" {
  expect broken_rule(each("ann", "bo"), state => state.remove_counter(bo_in_dry))
    == "from the first truck, a counter lasts as long as its season"
}

test "only its player leaves a counter, and for good" {
  rule = "only its player leaves a counter, and for good"
  expect broken_rule("bo", state => state.leave_counter(bo_in_dry)) == ""

  // The host puts Bo out under cover of a truck.
  expect broken_rule("ann", state => {
    trade(edit state, bo_in_dry)
    add_season(edit state, "dry", "ann", trucks_sent: 2)
    state.leave_counter(bo_in_dry)
  }) == rule

  // Bo leaves, and then comes back.
  var playing = State {}
  add_season(edit playing, "dry", "ann")
  add_counter(edit playing, "dry", "bo")
  trade(edit playing, bo_in_dry)
  var gone = copy playing
  gone.leave_counter(bo_in_dry)
  expect rule_broken_between(gone, playing, "bo") == rule
}

test "no new title or name can control a screen" {
  (name, rule) =
    each(("Dingo", ""), ("Dingo\u{1b}[2J", "no new title or name can control a screen"))
  season = Private("eve", Season { title: name, invite: "new", fortnights: 4 })
  expect broken_rule("eve", state => state.seasons.put("new", season)) == rule
  player = each("bo", "cy")  // Bo renames his counter, and Cy opens one.
  counter = Private(player, Counter(name, player))
  expect broken_rule(player, state => state.counters.put(("new", player), counter)) == rule
}

test "nobody joins a full season" {
  players = each(29, 30)
  var before = State {}
  add_season(edit before, "dry", "ann", trucks_sent: 0)
  for i in 0..players { add_counter(edit before, "dry", "player{i}") }

  var after = copy before
  add_counter(edit after, "dry", "cy")
  expect rule_broken_between(before, after, "cy")
    == if players == 29 { "" } else { "nobody joins a full season" }
}

test "a member hosts at most 20 seasons" {
  expect broken_rule("ann", state => for i in 1..20 { add_season(edit state, "{i}", "ann") }) == ""
  expect broken_rule("ann", state => for i in 1..21 { add_season(edit state, "{i}", "ann") })
    == "You already host 20 seasons. Delete one first."
}

test "a member plays in at most 100 seasons" {
  expect broken_rule("cy", state => for i in 0..100 { add_counter(edit state, "new{i}", "cy") })
    == ""
  expect broken_rule("cy", state => for i in 0..101 { add_counter(edit state, "new{i}", "cy") })
    == "You already play in 100 seasons. Leave one first."
}

test "a removed member's seasons are deleted, and so are their counters that have had no truck" {
  var state = State {}, tx = saved_state.fake_tx("ann", Moment.epoch())
  for (id, host) in [("dry", "ann"), ("new", "bo"), ("wet", "bo")] {
    add_season(edit state, id, host, trucks_sent: if id == "new" { 0 } else { 1 })
    for player in ["ann", "bo"] { add_counter(edit state, id, player) }
  }

  state.remove_member(edit tx, "ann")
  expect state.seasons.all().keys() == ["new", "wet"]
  expect state.counters.all().keys() == [("new", "bo"), ("wet", "ann"), ("wet", "bo")]
  expect state.counters.all().values().map(it => (unseal(it).keeper, unseal(it).has_left))
    == [("bo", false), ("A former keeper", true), ("bo", false)]
}
