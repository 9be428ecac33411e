// The proofs stop at the handlers, so this compares what the real server sends.
import server/scenarios { Reply, TestClient }
import ./scenes { Hosted, host_season, sign_up, with_server }

// Each caller tries each route, in ways that are refused or that leave the counter as it was.
fn probe(season: Hosted, callers: [TestClient], truck: Int) -> List<Reply> {
  path = season.path
  player = callers[0].get(path).text_at("players.0.id")
  callers.flat_map(caller => [
    caller.get(path),
    caller.get("{path}/counter"),
    caller.get("{path}/record"),
    caller.get("{path}/record/{player}"),
    caller.delete("{path}/players/nobody"),
    season.send(caller, truck),  // Bo hasn't ordered yet.
    season.send(caller, truck + 1),
    season.order(caller, truck, `{"rice":301}`),
    season.order(caller, truck, `{"mince":151}`),
    season.order(caller, truck + 1, `{}`),
    season.set_levels(caller, `{"rice":301}`),
    season.set_levels(caller, `{"rice":9,"lettuce":145}`),
    season.remove_levels(caller),
    season.throw_out(caller, `{"rice":0}`),
    season.throw_out(caller, `{"rice":301}`),
    season.throw_out(caller, `{"rice":0}`, "{truck}"),
    season.throw_out(caller, `{"rice":1}`, "{truck + 1}"),
    season.withdraw(caller, truck),
    season.withdraw(caller, truck + 1),
  ])
}

// Plays a season at a counter that can make no meal, so that its register never depends on who
// came. Returns every reply until the record opens, without the season's id and invite.
fn transcript(host: TestClient, player: TestClient, stranger: TestClient) -> List<Text> {
  dry = host_season(host, 3)
  callers = [host, stranger, player]
  var replies: List<Reply> = [dry.join(player), dry.join(player)]
  for truck in 1..=3 {
    replies += probe(dry, callers, truck)
    replies += callers.map(caller => caller.post("{dry.path}/record", ""))
    replies.push(dry.order(player, truck, `{"lettuce":4,"rice":2}`))
    replies.push(dry.send(host, truck))
    replies += callers.map(caller => caller.get("/seasons"))
  }

  replies += probe(dry, callers, 4)
  replies += [dry.join(stranger), player.delete(dry.path), host.post("{dry.path}/record", "")]
  replies += [player.delete("{dry.path}/counter"), host.delete(dry.path)]
  id = dry.path.trim_prefix("/seasons/")
  replies.map(it => "{it.status()} {it.body.replace(id, "ID").replace(dry.invite, "INVITE")}")
}

test "seasons with different customers get the same replies, if their registers agree"
    with scenarios {
  with_server(() => {
    (ann, bo, cy) = (sign_up("ann"), sign_up("bo"), sign_up("cy"))
    first = transcript(ann, bo, cy)
    expect first.any(it => it.contains("no_room")) and first.any(it => it.contains("record_open"))
    for _ in 0..2 {
      for at, reply in transcript(ann, bo, cy) { expect reply == first[at] }
    }
  })
}

test "an order is taken though every family has a grudge against the counter" with scenarios {
  with_server(() => {
    (hal, ann) = (sign_up("hal"), sign_up("ann"))
    dry = host_season(hal, 2)
    _ = dry.join(ann)
    _ = dry.order(ann, 1, `{}`)
    expect dry.send(hal, 1).status() == 200
    expect dry.order(ann, 2, `{"tea":77}`).status() == 200

    // Only space limits an order.
    for packs in 0..=301 {
      expect dry.order(ann, 2, "\{\"tea\":{packs}}").status()
        == if packs <= 300 { 200 } else { 409 }
    }
  })
}
