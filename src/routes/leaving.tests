// What becomes of a counter whose player leaves its season, or deletes their account.
import json { Json }
import tasks
import server/scenarios {
  TestClient, anonymous, as_user, becomes_true, kill, start, stored_rows, wait,
}
import ../game/goods { Dollars }
import ../scenes { Hosted, hal_and_ann, host_season, players_in, refusal, sign_up, with_server }

with scenarios

data Record is Json { standings: List<Standing> }
data Standing { rank: Int, keeper: Text, counter: Text, profit: Dollars, left: Bool }

fn standings(reader: TestClient, season: Hosted) -> List<Text> {
  record = season.record(reader)
  expect record.int_at("standings.size") == 2
  json.decode<Record>(record.body).standings.map(it => {
    "{it.rank} {it.keeper} ({it.counter}) {it.profit}{if it.left { " left" } else { "" }}"
  })
}

test "an open record keeps its winner when she leaves, and when she deletes her account" {
  with_server(() => {
    (hal, ann, bob) = (sign_up("hal"), sign_up("ann"), sign_up("bob"))
    dry = host_season(hal, 1)
    for player in [ann, bob] { _ = dry.join(player) }
    _ = dry.order(ann, 1, `{"tea":10}`)
    _ = dry.order(bob, 1, `{"tea":20}`)
    _ = dry.send(hal, 1)
    _ = dry.open_record(hal)
    anns_id = dry.record(bob).text_at("standings.0.player")
    visits = dry.diary(bob, anns_id)
    expect visits.int_at("visits.size") > 0
    second = "2 bob (Dingo Flat) -60.00"
    expect standings(bob, dry) == ["1 ann (Dingo Flat) -30.00", second]

    expect dry.leave(ann).status() == 204
    for _ in 0..2 {
      expect dry.record(ann).status() == 404 and dry.diary(ann, anns_id).status() == 404
      expect standings(bob, dry) == ["1 ann (Dingo Flat) -30.00 left", second]
      expect dry.diary(bob, anns_id).body == visits.body
      kill()
      start([])
    }

    expect ann.delete("/me").status() == 204
    expect becomes_true(1m, () => dry.record(bob).text_at("standings.0.keeper") != "ann")
    expect standings(bob, dry) == ["1 A former keeper (A former keeper) -30.00 left", second]
    expect dry.diary(bob, anns_id).body == visits.body
  })
}

test "a season ends though everyone leaves midway, and no truck waits for them" {
  with_server(() => {
    (hal, ann, bob) = (sign_up("hal"), sign_up("ann"), sign_up("bob"))
    dry = host_season(hal, 3)
    for player in [ann, bob] {
      _ = dry.join(player)
      _ = dry.order(player, 1, `{"tea":10}`)
    }

    _ = dry.send(hal, 1)
    expect dry.order(ann, 2, `{"tea":5}`).status() == 200
    expect dry.leave(ann).status() == 204
    _ = dry.order(bob, 2, `{}`)
    expect dry.send(hal, 2).status() == 200
    expect dry.leave(bob).status() == 204
    expect dry.send(hal, 3).status() == 200

    _ = dry.open_record(hal)
    expect standings(hal, dry).sorted()
      == ["1 ann (Dingo Flat) -30.00 left", "1 bob (Dingo Flat) -30.00 left"]
  })
}

// Each counter in `players`, as "keeper (counter)", and then whether it has ordered or left.
fn roll_call(reader: TestClient, season: Hosted) -> List<Text> {
  players_in(season.show(reader))
    .map(it => {
      marks = (if it.has_ordered { " ordered" } else { "" }) + if it.left { " left" } else { "" }
      "{it.keeper} ({it.counter}){marks}"
    })
    .sorted()
}

test "a player who goes loses their counter before the first truck, and their order after it" {
  (trucks, deletes_account) = (each(0, 1), each(false, true))
  with_server(() => {
    (hal, ann, bob) = (sign_up("hal"), sign_up("ann"), sign_up("bob"))
    dry = host_season(hal, 3)
    for player in [ann, bob] { _ = dry.join(player) }
    if trucks == 1 { _ = dry.force(hal, 1) }
    _ = dry.order(ann, trucks + 1, `{"tea":5}`)
    expect roll_call(bob, dry) == ["ann (Dingo Flat) ordered", "bob (Dingo Flat)"]

    gone = if deletes_account { ann.delete("/me") } else { dry.leave(ann) }
    expect gone.status() == 204
    wait(1m)
    anns = if deletes_account { "A former keeper (A former keeper)" } else { "ann (Dingo Flat)" }
    expect roll_call(bob, dry)
      == if trucks == 0 { ["bob (Dingo Flat)"] } else { ["{anns} left", "bob (Dingo Flat)"] }
    expect refusal(dry.send(hal, trucks + 1)) == "409 orders_missing"  // It still waits for Bob.

    // Nor does a new account with her name get the counter.
    outsider = if deletes_account { sign_up("ann") } else { ann }
    expect outsider.get("/seasons").int_at("seasons.size") == 0
    for page in ["", "/counter", "/record"] { expect outsider.get(dry.path + page).status() == 404 }

    expect dry.order(outsider, trucks + 1, `{}`).status() == 404
    expect dry.join(outsider).status() == if trucks == 0 { 201 } else { 409 }
  })
}

test "only `left` marks a deleted account's counter, and a kept reply still has its name" {
  with_server(() => {
    (hal, bob, former) = (sign_up("hal"), sign_up("bob"), "A former keeper")
    account = json.object().put("name", former).put("password", "a long password").finish()
    namesake = as_user("namesake").with_login(anonymous().post("/join", account))
    dry = host_season(hal, 4)
    expect dry.join(bob, "Bob Smith").status() == 201 and dry.join(namesake, former).status() == 201
    bobs_id = dry.player(hal, "bob").id
    careful = hal.with_header("idempotency-key", "k")
    first = dry.force(careful, 1)
    expect first.status() == 200 and bob.delete("/me").status() == 204

    players = players_in(dry.show(hal))
    expect players.size == 2 and players.all(it => it.keeper == former and it.counter == former)
    expect players.filter(it => it.left).map(it => it.id) == [bobs_id]
    repeat = dry.force(careful, 1)
    expect repeat.status() == 200 and repeat.body == first.body and repeat.contains("Bob Smith")
  })
}

test "a player who leaves is shut out, though their counter and diary stay, and no longer holds up the truck" {
  with_server(() => {
    (ann, bo) = (sign_up("ann"), sign_up("bo"))
    dry = host_season(ann, 2)
    for player in [ann, bo] { _ = dry.join(player) }
    _ = dry.force(ann, 1)

    expect dry.leave(bo).status() == 204
    expect dry.leave(bo).status() == 404 and dry.show(bo).status() == 404
    expect refusal(dry.join(bo)) == "409 season_started"
    expect stored_rows("counters").size == 2 and stored_rows("diaries").size == 2
    _ = dry.order(ann, 2, `{}`)
    expect dry.send(ann, 2).status() == 200
  })
}

test "a host who leaves their counter still hosts, but can't read it or order for it" {
  with_server(() => {
    hal = sign_up("hal")
    dry = host_season(hal, 2)
    expect dry.leave(hal).status() == 404
    _ = dry.join(hal)
    _ = dry.force(hal, 1)
    expect dry.leave(hal).status() == 204

    expect [dry.counter(hal), dry.leave(hal), dry.order(hal, 2, `{}`)].all(it => it.status() == 404)
    expect hal.get("/seasons").text_at("seasons.0.invite") == dry.invite
    expect dry.send(hal, 2).status() == 200 and dry.open_record(hal).status() == 200
    expect dry.record(hal).json_at("standings.0.left") == "true"
  })
}

test "a season that a player has left doesn't count toward their 100" {
  with_server(() => {
    ann = sign_up("ann")
    hosts = List.filled_by(6, i => sign_up("host{i}"))
    seasons = List.filled_by(102, i => host_season(hosts[i / 20], 2))
    for season in seasons[..100] { expect season.join(ann).status() == 201 }
    expect seasons[0].force(hosts[0], 1).status() == 200
    expect seasons[100].join(ann).status() == 409

    expect seasons[0].leave(ann).status() == 204
    expect seasons[100].join(ann).status() == 201 and seasons[101].join(ann).status() == 409
  })
}

test "a player who leaves as the first truck comes is either gone, or kept with their delivery" {
  with_server(() => {
    (hal, ann, dry) = hal_and_ann(1)
    _ = dry.order(ann, 1, `{"tea":10}`)
    statuses = simulate(only: [], () => tasks.map_index(2, i => {
      if i == 0 { dry.leave(ann).status() } else { dry.send(hal, 1).status() }
    }))

    if statuses == [204, 409] {
      expect roll_call(hal, dry).is_empty()
    } else {
      expect statuses == [204, 200] and roll_call(hal, dry) == ["ann (Dingo Flat) left"]
      _ = dry.open_record(hal)
      expect dry.record(hal).json_at("standings.0.profit") == "-30.00"
    }
  })
}
