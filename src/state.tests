// These tests break each rule in `State.rules` on purpose. The routes never do, so nothing else
// would notice if a rule were weakened or removed.

// Returns whether the rules let `user_id` make this edit, starting from a State in which Ann hosts
// the season "dry", and Bo plays in it.
fn is_allowed(user_id: Str, make_edit: fn(edit State)) -> Bool {
  var before = State {}
  add_season(edit before, "dry", "ann")
  add_counter(edit before, "dry", "bo")
  before.districts.put("dry", Private("nobody", District(1, 4)))
  var after = copy before, tx = saved_state.fake_tx(user_id, Moment.epoch())
  make_edit(edit after)
  saved_state.run_rules(before, after, edit tx)
  tx.broken_rule is none
}

fn add_season(edit state: State, id: Str, host: Str, trucks_sent: Size = 1, fortnights: Int = 4) {
  state.seasons.put(id, Private(host, Season {
    title: "The Dry",
    invite: id,
    fortnights,
    trucks_sent,
  }))
}

fn add_counter(edit state: State, id: Str, player: Str) {
  state.counters.put((id, player), Private(player, Counter("Dingo Flat", player)))
}

test "only its host can change a season" {
  expect is_allowed("ann", state => state.seasons.remove("dry"))
  expect not is_allowed("bo", state => state.seasons.remove("dry"))
  expect not is_allowed("bo", state => add_season(edit state, "dry", "bo"))
  expect not is_allowed("bo", state => add_season(edit state, "wet", "ann"))
}

test "a season moves on one truck at a time" {
  trucks_sent = each(0..=4)
  expect is_allowed("ann", state => add_season(edit state, "dry", "ann", trucks_sent))
    == (trucks_sent is 1 | 2)
  expect not is_allowed("ann", state => add_season(edit state, "dry", "ann", fortnights: 1))
}

test "only its player or its host can change a counter" {
  user = each("ann", "bo", "cy")
  expect is_allowed(user, state => state.remove_counter(("dry", "bo"))) == (user != "cy")
}

test "a season's customers are drawn only once" {
  expect not is_allowed(
    "ann",
    state => state.districts.put("dry", Private("nobody", District(2, 4))),
  )
}

test "a member hosts at most 20 seasons" {
  expect is_allowed("ann", state => for i in 1..20 { add_season(edit state, "{i}", "ann") })
  expect not is_allowed("ann", state => for i in 1..21 { add_season(edit state, "{i}", "ann") })
}

test "a member plays in at most 100 seasons" {
  expect is_allowed("cy", state => for i in 0..100 { add_counter(edit state, "{i}", "cy") })
  expect not is_allowed("cy", state => for i in 0..101 { add_counter(edit state, "{i}", "cy") })
}

test "a removed member's seasons and counters are deleted, and nobody else's are" {
  var state = State {}, tx = saved_state.fake_tx("ann", Moment.epoch())
  for (id, host) in [("dry", "ann"), ("wet", "bo")] {
    add_season(edit state, id, host)
    for player in ["ann", "bo"] { add_counter(edit state, id, player) }
  }

  state.remove_member(edit tx, "ann")
  expect state.seasons.all().keys() == ["wet"]
  expect state.counters.all().keys() == [("wet", "bo")]
}
