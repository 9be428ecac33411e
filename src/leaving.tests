// What becomes of a counter whose player leaves its season, or deletes their account.
import json { Json }
import server/scenarios { TestClient, becomes_true, kill, start }
import ./game/goods { Dollars }
import ./scenes { Hosted, host_season, sign_up, with_server }

with scenarios

data Record is Json { standings: List<Standing> }
data Standing { rank: Int, keeper: Text, counter: Text, profit: Dollars, left: Bool = false }

fn standings(reader: TestClient, season: Hosted) -> List<Text> {
  record = reader.get("{season.path}/record")
  expect record.int_at("standings.size") == 2
  json.decode<Record>(record.body).standings.map(it => {
    "{it.rank} {it.keeper} ({it.counter}) {it.profit}{if it.left { " left" } else { "" }}"
  })
}

test "an open record keeps its winner when she leaves, and when she deletes her account" {
  with_server(() => {
    (hal, ann, bob) = (sign_up("hal"), sign_up("ann"), sign_up("bob"))
    dry = host_season(hal, 1)
    for player in [ann, bob] { _ = dry.join(player) }
    _ = dry.order(ann, 1, `{"tea":10}`)
    _ = dry.order(bob, 1, `{"tea":20}`)
    _ = dry.send(hal, 1)
    record = "{dry.path}/record"
    _ = hal.post(record, "")
    anns_page = "{record}/{bob.get(record).text_at("standings.0.player")}"
    visits = bob.get(anns_page)
    expect visits.int_at("visits.size") > 0
    second = "2 bob (Dingo Flat) -60.00"
    expect standings(bob, dry) == ["1 ann (Dingo Flat) -30.00", second]

    expect ann.delete("{dry.path}/counter").status() == 204
    for _ in 0..2 {
      expect ann.get(record).status() == 404 and ann.get(anns_page).status() == 404
      expect standings(bob, dry) == ["1 ann (Dingo Flat) -30.00 left", second]
      expect bob.get(anns_page).body == visits.body
      kill()
      start([])
    }

    expect ann.delete("/me").status() == 204
    expect becomes_true(1m, () => bob.get(record).text_at("standings.0.keeper") != "ann")
    expect standings(bob, dry) == ["1 A former keeper (A former keeper) -30.00 left", second]
    expect bob.get(anns_page).body == visits.body
  })
}

test "a season ends though everyone leaves midway, and no truck waits for them" {
  with_server(() => {
    (hal, ann, bob) = (sign_up("hal"), sign_up("ann"), sign_up("bob"))
    dry = host_season(hal, 3)
    for player in [ann, bob] {
      _ = dry.join(player)
      _ = dry.order(player, 1, `{"tea":10}`)
    }

    _ = dry.send(hal, 1)
    expect dry.order(ann, 2, `{"tea":5}`).status() == 200
    expect ann.delete("{dry.path}/counter").status() == 204
    _ = dry.order(bob, 2, `{}`)
    expect dry.send(hal, 2).status() == 200
    expect bob.delete("{dry.path}/counter").status() == 204
    expect dry.send(hal, 3).status() == 200

    _ = hal.post("{dry.path}/record", "")
    expect standings(hal, dry).sorted()
      == ["1 ann (Dingo Flat) -30.00 left", "1 bob (Dingo Flat) -30.00 left"]
  })
}
