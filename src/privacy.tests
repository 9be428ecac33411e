// The proofs stop at the handlers, so this compares what the real server sends.
import json
import server/scenarios { Reply, TestClient, stored_rows }
import ./game/goods { Dollars }
import ./scenes { Hosted, hal_and_ann, host_season, players_in, sign_up, with_server }

// Each caller tries each route, in ways that are refused or that leave the counter as it was.
fn probe(season: Hosted, callers: [TestClient], truck: Int) -> List<Reply> {
  player = players_in(season.show(callers[0]))[0].id
  callers.flat_map(caller => [
    season.show(caller),
    season.counter(caller),
    season.record(caller),
    season.diary(caller, player),
    season.turn_away(caller, "nobody"),
    season.send(caller, truck),  // Bo hasn't ordered yet.
    season.send(caller, truck + 1),
    season.order(caller, truck, `{"rice":301}`),
    season.order(caller, truck, `{"mince":151}`),
    season.order(caller, truck + 1, `{}`),
    season.set_standing_order(caller, `{"rice":301}`),
    season.set_standing_order(caller, `{"rice":9,"lettuce":145}`),
    season.remove_standing_order(caller),
    season.throw_out(caller, `{"rice":0}`),
    season.throw_out(caller, `{"rice":301}`),
    season.throw_out(caller, `{"rice":0}`, "{truck}"),
    season.throw_out(caller, `{"rice":1}`, "{truck + 1}"),
    season.withdraw(caller, truck),
    season.withdraw(caller, truck + 1),
  ])
}

// Plays a season at a counter that can make no meal, so that its register never depends on who
// came. Returns every reply until the record opens, without the season's id and invite.
fn transcript(host: TestClient, player: TestClient, stranger: TestClient) -> List<Text> {
  dry = host_season(host, 3)
  callers = [host, stranger, player]
  var replies: List<Reply> = [dry.join(player), dry.join(player)]
  for truck in 1..=3 {
    replies += probe(dry, callers, truck)
    replies += callers.map(caller => dry.open_record(caller))
    replies.push(dry.order(player, truck, `{"lettuce":4,"rice":2}`))
    replies.push(dry.send(host, truck))
    replies += callers.map(caller => caller.get("/seasons"))
  }

  replies += probe(dry, callers, 4)
  replies += [dry.join(stranger), player.delete(dry.path), dry.open_record(host)]
  replies += [dry.leave(player), host.delete(dry.path)]
  id = dry.path.trim_prefix("/seasons/")
  replies.map(it => "{it.status()} {it.body.replace(id, "ID").replace(dry.invite, "INVITE")}")
}

test "seasons with different customers get the same replies, if their registers agree"
    with scenarios {
  with_server(() => {
    (ann, bo, cy) = (sign_up("ann"), sign_up("bo"), sign_up("cy"))
    first = transcript(ann, bo, cy)
    expect first.any(it => it.contains("no_room")) and first.any(it => it.contains("record_open"))
    for _ in 0..2 {
      for at, reply in transcript(ann, bo, cy) { expect reply == first[at] }
    }
  })
}

// Every meal that these make has a swap, and they all keep for a fortnight. They're in the
// catalog's order.
const pantry: List<Good> = [:potatoes, :onions, :pasta, :tinned_beef, :tinned_tomatoes]

// Returns the player's counter, after a first truck that brings this many packs of each of those.
fn open_pantry(host: TestClient, player: TestClient, packs: Int) -> Reply {
  dry = host_season(host, 4)
  _ = dry.join(player)
  _ = dry.order(player, 1, "\{{pantry.map(good => "\"{good}\":{packs}").join(",")}}")
  expect dry.send(host, 1).status() == 200
  dry.counter(player)
}

fn sales(counter: Reply) -> List<Int> {
  pantry.map(good => counter.int_at("fortnights.0.goods.{good}.sold"))
}

test "all that a counter shows follows from its order, the catalog and how many of each good sold"
    with scenarios {
  with_server(() => {
    seen = open_pantry(sign_up("hal"), sign_up("ann"), 40)
    expect sales(seen).sum() > 0

    var on_hand = json.object(), goods = json.object(), free_slots = 300
    var takings: Dollars = 0, cost: Dollars = 0
    for at, sold in sales(seen) {
      good = pantry[at]
      if sold < 40 { on_hand = on_hand.put(good.name, 40 - sold) }
      goods = goods.object(
        good.name,
        json.object()
          .put("carried_in", 0)
          .put("delivered", 40)
          .put("sold", sold)
          .put("spoiled", 0)
          .put("on_hand", 40 - sold)
          .put("takings", good.price * sold),
      )
      free_slots -= (40 - sold) * good.slots
      takings += good.price * sold
      cost += good.cost * 40
    }

    fortnight = json.object()
      .put("truck", 1)
      .put("from_standing_order", false)
      .put("takings", takings)
      .put("cost", cost)
      .object("goods", goods)
      .finish()
    expect seen.body
      == json.object()
        .put("season", seen.text_at("season"))
        .put("name", "Dingo Flat")
        .put("free_shelf_slots", free_slots)
        .put("free_freezer_slots", 150)
        .object("on_hand", on_hand)
        .put("profit", takings - cost)
        .put("fortnights", [json.decode<json.RawJson>(fortnight)])
        .finish()
  })
}

test "counters that sell alike to different customers are shown alike, and saved alike"
    with scenarios {
  with_server(() => {
    (hal, ann) = (sign_up("hal"), sign_up("ann"))
    var first_with = Map<List<Int>, (Text, Text)>()
    for _ in 0..20 {
      seen = open_pantry(hal, ann, 2)  // With so few packs, many seasons sell alike.
      id = seen.text_at("season")
      saved =
        stored_rows("counters").first_where(row => row.key.contains(id)) else panic("it's saved")
      shown = seen.body.replace(id, "ID")
      first = first_with.get_or_insert(sales(seen), (shown, saved.value))
      expect shown == first.0
      expect saved.value == first.1
    }

    expect first_with.size <= 10 and first_with.any((sold, _) => sold.sum() > 0)
  })
}

test "an order is taken though every family has a grudge against the counter" with scenarios {
  with_server(() => {
    (hal, ann, dry) = hal_and_ann(2)
    _ = dry.order(ann, 1, `{}`)
    expect dry.send(hal, 1).status() == 200
    expect dry.order(ann, 2, `{"tea":77}`).status() == 200

    // Only space limits an order.
    for packs in 0..=301 {
      expect dry.order(ann, 2, "\{\"tea\":{packs}}").status()
        == if packs <= 300 { 200 } else { 409 }
    }
  })
}
