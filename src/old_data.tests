// old_data/ is a data folder that a scene wrote before leavers were kept, and before names were
// checked for control characters. Hal hosts two seasons of two fortnights. In each, Ann ordered 10
// tea and the first truck came. She still plays in "The\nDry", and she left "The Wet".
//
// old_order/ was written before there were standing orders. Hal hosts a season of three fortnights,
// whose first truck brought Ann and Bob 10 tea each. Ann has ordered 4 pasta for the second.
import server/scenarios
import ./main
import ./scenes { Hosted, log_in }

with scenarios

const saved_files = embed "old_data/"
const saved_with_order = embed "old_order/"

fn with_old_data(scene: fn()) { with_folder(saved_files, scene) }

fn with_folder(folder: [(Str, [u8])], scene: fn()) {
  files = folder.map(((name, bytes)) => ("data/{name}", bytes))
  scenarios.run(main.main, files: files.map(it => (it.0[..], it.1)), scene)
}

fn saved_season(at: Int) -> Hosted {
  listed = log_in("hal").get("/seasons")
  Hosted {
    path: "/seasons/{listed.text_at("seasons.{at}.id")}",
    invite: listed.text_at("seasons.{at}.invite"),
  }
}

test "a season that was saved with a newline in its title still opens and plays" {
  with_old_data(() => {
    (hal, ann, dry) = (log_in("hal"), log_in("ann"), saved_season(0))
    seen = ann.get("/seasons")
    expect seen.text_at("seasons.0.title") == "The\nDry"
    expect seen.text_at("seasons.0.players.0.counter") == "Dingo\u{1b}[2J"
    expect seen.json_at("seasons.0.players.0.left") == "false"

    expect dry.order(ann, 2, `{"tea":5}`).status() == 200
    expect dry.send(hal, 2).text_at("title") == "The\nDry"
    expect dry.open_record(hal).status() == 200
    expect dry.leave(ann).status() == 204
    expect dry.record(hal).json_at("standings.0.profit") == "-45.00"
  })
}

test "a season that was saved with nobody left in it can end" {
  with_old_data(() => {
    (hal, wet) = (log_in("hal"), saved_season(1))
    expect wet.send(hal, 2).status() == 200
    expect wet.open_record(hal).status() == 200
    expect wet.record(hal).int_at("standings.size") == 0
  })
}

test "a season that was saved before standing orders still opens, and keeps its waiting order" {
  with_folder(saved_with_order, () => {
    (hal, ann, bob, dry) = (log_in("hal"), log_in("ann"), log_in("bob"), saved_season(0))
    for player in [ann, bob] {
      seen = dry.counter(player)
      expect not seen.contains(`"standing_order"`)
      expect seen.json_at("fortnights.0.from_standing_order") == "false"
      expect seen.int_at("fortnights.0.goods.tea.delivered") == 10
      expect dry.set_standing_order(player, `{"tea":12}`).status() == 200
    }

    expect dry.force(hal, 2).status() == 200
    scenarios.kill()
    scenarios.start([])
    (anns, bobs) = (dry.counter(ann), dry.counter(bob))
    expect anns.int_at("fortnights.1.goods.pasta.delivered") == 4
    expect anns.json_at("profit") == "-36.00"
      and bobs.int_at("fortnights.1.goods.tea.delivered") == 2
    expect [anns, bobs].map(it => it.json_at("fortnights.1.from_standing_order"))
      == ["false", "true"]
  })
}
