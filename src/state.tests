// These tests break each rule in `State.rules` on purpose. The routes never do, so nothing else
// would notice if a rule were weakened or removed.

// Returns whether the rules let `user_id` make this edit, starting from a State in which Ann hosts
// the season "dry".
fn is_allowed(user_id: Str, make_edit: fn(edit State)) -> Bool {
  var before = State {}
  add_season(edit before, "dry", "ann")
  var after = copy before, tx = saved_state.fake_tx(user_id, Moment.epoch())
  make_edit(edit after)
  saved_state.run_rules(before, after, edit tx)
  tx.broken_rule is none
}

fn add_season(edit state: State, id: Str, host: Str) {
  state.seasons.put(id, Private(host, Season { title: "The Dry", invite: "code", fortnights: 2 }))
}

fn add_counter(edit state: State, id: Str, player: Str) {
  state.counters.put((id, player), Private(player, Counter("Dingo Flat", player)))
}

test "only its host can change a season" {
  expect is_allowed("ann", state => state.seasons.remove("dry"))
  expect not is_allowed("bo", state => state.seasons.remove("dry"))
  expect not is_allowed("bo", state => add_season(edit state, "dry", "bo"))
  expect not is_allowed("bo", state => add_season(edit state, "wet", "ann"))
}

test "a member hosts at most 20 seasons" {
  expect is_allowed("ann", state => for i in 1..20 { add_season(edit state, "{i}", "ann") })
  expect not is_allowed("ann", state => for i in 1..21 { add_season(edit state, "{i}", "ann") })
}

test "a member plays in at most 100 seasons" {
  expect is_allowed("cy", state => for i in 0..100 { add_counter(edit state, "{i}", "cy") })
  expect not is_allowed("cy", state => for i in 0..101 { add_counter(edit state, "{i}", "cy") })
}

test "a removed member's seasons and counters are deleted, and nobody else's are" {
  var state = State {}, tx = saved_state.fake_tx("ann", Moment.epoch())
  for (id, host) in [("dry", "ann"), ("wet", "bo")] {
    add_season(edit state, id, host)
    for player in ["ann", "bo"] { add_counter(edit state, id, player) }
  }

  state.remove_member(edit tx, "ann")
  expect state.seasons.all().keys() == ["wet"]
  expect state.counters.all().keys() == [("wet", "bo")]
}
