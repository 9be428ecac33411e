// Throwing out stock, on the real server. The goods that a counter stocks here make no meal, so
// nothing sells.
import tasks
import server/scenarios { Reply, TestClient, kill, start }
import ../scenes { Hosted, hal_and_ann, host_season, refusal, sign_up, with_server }

with scenarios

// As `hal_and_ann`, once the first truck has brought her these packs.
fn stocked(packs: Str, fortnights: Int = 4) -> (TestClient, TestClient, Hosted) {
  (hal, ann, dry) = hal_and_ann(fortnights)
  expect dry.order(ann, 1, packs).status() == 200 and dry.send(hal, 1).status() == 200
  (hal, ann, dry)
}

fn shelf_and_profit(counter: Reply) -> Text {
  "{counter.int_at("free_shelf_slots")} {counter.json_at("profit")}"
}

test "throwing out makes room for the next order, and changes no profit or past fortnight" {
  with_server(() => {
    (hal, ann, dry) = stocked(`{"tea":300}`)
    past = dry.counter(ann).json_at("fortnights")
    expect refusal(dry.order(ann, 2, `{"pasta":10}`)) == "409 no_room"
    expect dry.throw_out(ann, `{"tea":200}`).status() == 200
    emptied = dry.throw_out(ann, `{"tea":80}`)
    expect emptied.status() == 200 and shelf_and_profit(emptied) == "280 -900.00"
    expect emptied.json_at("fortnights") == past

    kill()
    start([])
    expect dry.counter(ann).body == emptied.body
    expect dry.order(ann, 2, `{"pasta":10}`).status() == 200 and dry.send(hal, 2).status() == 200
    seen = dry.counter(ann)
    expect shelf_and_profit(seen) == "270 -915.00"
    expect seen.json_at("fortnights.1.goods.tea")
      == `{"carried_in":300,"delivered":0,"sold":0,"spoiled":280,"on_hand":20,"takings":0.00}`
  })
}

test "a standing order goes by the stock that's left, even if it brings the same good back" {
  with_server(() => {
    (hal, ann, dry) = stocked(`{"tea":296}`)
    kept = `{"levels":{"tea":20,"milk":6},"wait":true,`
    expect dry.set_standing_order(ann, `{"tea":20,"milk":6}`).json_at("standing_order")
      == kept + `"packs":{"milk":2},"short":{"milk":4}}`
    expect dry.throw_out(ann, `{"tea":286}`).json_at("standing_order")
      == kept + `"packs":{"milk":6,"tea":10},"short":{}}`
    expect not dry.player(ann, "ann").has_ordered

    expect dry.force(hal, 2).status() == 200
    expect dry.counter(ann).json_at("fortnights.1.cost") == "45.00"
  })
}

test "the oldest packs go first" {
  with_server(() => {
    (hal, ann, dry) = stocked(`{"ice_cream":10}`)
    _ = dry.order(ann, 2, `{"ice_cream":10}`)
    _ = dry.send(hal, 2)
    expect dry.counter(ann).int_at("free_freezer_slots") == 90
    expect dry.throw_out(ann, `{"ice_cream":6}`).int_at("free_freezer_slots") == 108

    _ = dry.force(hal, 3)
    seen = dry.counter(ann)
    expect seen.int_at("free_freezer_slots") == 120
    expect seen.int_at("fortnights.2.goods.ice_cream.spoiled") == 10
  })
}

test "a refusal throws nothing out, and nor do zeros" {
  with_server(() => {
    (hal, ann, dry) = hal_and_ann(4)
    early = dry.throw_out(ann, `{"tea":1}`)
    expect refusal(early) == "409 not_on_hand"
    expect early.text_at("message") == "you have 0 tea on hand"
    expect dry.throw_out(ann, `{}`).status() == 200

    _ = dry.order(ann, 1, `{"tea":10,"pasta":5}`)
    _ = dry.send(hal, 1)
    before = dry.counter(ann)
    for packs in [`{"tea":4,"pasta":6}`, `{"tea":1000,"pasta":6}`] {
      refused = dry.throw_out(ann, packs)
      expect refusal(refused) == "409 not_on_hand"
      expect refused.text_at("message") == "you have 5 pasta on hand"
    }

    expect refusal(dry.throw_out(ann, `{"pasta":5,"tea":11}`)) == "409 not_on_hand"
    for (good, packs) in [("beer", "1"), ("tea", "-1"), ("tea", "1.5"), ("tea", "1001")] {
      refused = dry.throw_out(ann, "\{\"{good}\":{packs}}")
      expect refused.status() == 400 and refused.text_at("field") == "packs.{good}"
    }

    expect ann.post("{dry.path}/throw-out", `{}`).status() == 400
    for packs in [`{}`, `{"milk":0}`] { expect dry.throw_out(ann, packs).status() == 200 }
    expect dry.counter(ann).body == before.body and before.int_at("free_shelf_slots") == 285
  })
}

test "an order by hand stays, nobody else is told, and nobody else can throw stock out" {
  with_server(() => {
    (hal, ann, bob, eve) = (sign_up("hal"), sign_up("ann"), sign_up("bob"), sign_up("eve"))
    dry = host_season(hal, 4)
    for player in [ann, bob] {
      _ = dry.join(player)
      _ = dry.order(player, 1, `{"tea":10}`)
    }

    _ = dry.send(hal, 1)
    _ = dry.order(ann, 2, `{"pasta":4}`)
    pages: List<Text> = [dry.path, "{dry.path}/counter", "/seasons"]
    others = [bob, hal].map(other => pages.map(page => other.get(page).body))
    emptied = dry.throw_out(ann, `{"tea":10}`)
    expect emptied.int_at("free_shelf_slots") == 300 and emptied.json_at("order") == `{"pasta":4}`
    expect dry.player(ann, "ann").has_ordered
    expect [bob, hal].map(other => pages.map(page => other.get(page).body)) == others

    expect dry.leave(bob).status() == 204
    for other in [hal, eve, bob] {
      expect dry.throw_out(other, `{"tea":1}`).status() == 404
      expect dry.throw_out(other, `{"beer":1}`).status() == 400
    }

    // Though no tea was left for it, the next fortnight says where it went.
    expect dry.send(hal, 2).status() == 200
    expect dry.counter(ann).json_at("fortnights.1.goods.tea")
      == `{"carried_in":10,"delivered":0,"sold":0,"spoiled":10,"on_hand":0,"takings":0.00}`
  })
}

test "nothing is thrown out after the last truck" {
  with_server(() => {
    (hal, ann, dry) = stocked(`{"tea":10}`, fortnights: 1)
    if each(false, true) { expect dry.open_record(hal).status() == 200 }
    for packs in [`{"tea":1}`, `{"tea":11}`, `{}`] {
      expect refusal(dry.throw_out(ann, packs)) == "409 season_ended"
    }

    expect dry.throw_out(hal, `{"tea":1}`).status() == 404
    expect dry.counter(ann).int_at("free_shelf_slots") == 290
  })
}

test "a throw-out that comes too late for its truck leaves the goods that the truck brought" {
  with_server(() => {
    (hal, ann, dry) = stocked(`{"eggs":20}`)
    _ = dry.order(ann, 2, `{"eggs":20}`)
    _ = dry.send(hal, 2)
    before = dry.counter(ann)
    expect before.int_at("fortnights.1.goods.eggs.spoiled") == 20
    for (packs, truck) in [(`{"eggs":20}`, "2"), (`{"eggs":21}`, "2"), (`{}`, "4")] {
      refused = dry.throw_out(ann, packs, truck)
      expect refusal(refused) == "409 wrong_truck"
      expect refused.body == dry.order(ann, 2, `{}`).body
    }

    expect dry.counter(ann).body == before.body and before.int_at("free_shelf_slots") == 280
    expect refusal(dry.throw_out(ann, `{"eggs":21}`, "3")) == "409 not_on_hand"
    expect dry.throw_out(ann, `{"eggs":5}`, "3").status() == 200
    expect dry.throw_out(ann, `{"eggs":5}`).json_at("on_hand") == `{"eggs":10}`
    expect dry.throw_out(ann, `{"eggs":5}`, "null").json_at("on_hand") == `{"eggs":5}`
  })
}

test "a throw-out's truck has to be a whole number, and comes after the other refusals" {
  with_server(() => {
    (hal, ann, dry) = stocked(`{"tea":10}`, fortnights: 1)
    expect refusal(dry.throw_out(ann, `{"tea":1}`, "1")) == "409 season_ended"
    expect refusal(dry.throw_out(hal, `{"tea":1}`, "1")) == "404 not_found"
    for truck in ["1.5", `"1"`, "true", "[1]", `{}`] {
      refused = dry.throw_out(ann, `{"tea":1}`, truck)
      expect refused.status() == 400 and refused.text_at("field") == "next_truck"
    }

    expect dry.counter(ann).json_at("on_hand") == `{"tea":10}`
    expect ann.put("{dry.path}/orders/1", `{"packs":{},"next_truck":1}`).status() == 400
  })
}

test "a throw-out's truck may be written as 2.0, but has no exponent and fits in 64 bits" {
  with_server(() => {
    (_, ann, dry) = stocked(`{"tea":3}`)
    for truck in ["0", "-1"] {
      expect refusal(dry.throw_out(ann, `{"tea":1}`, truck)) == "409 wrong_truck"
    }

    for truck in ["2e0", "9223372036854775808"] {
      refused = dry.throw_out(ann, `{"tea":1}`, truck)
      expect refused.status() == 400 and refused.text_at("field") == "next_truck"
    }

    accepted = dry.throw_out(ann, `{"tea":1}`, "2.0")
    expect accepted.status() == 200 and accepted.json_at("on_hand") == `{"tea":2}`
  })
}

test "a retry under the same key throws nothing more out, even after a power failure" {
  with_server(() => {
    (_, ann, dry) = stocked(`{"tea":10}`)
    careful = ann.with_header("idempotency-key", "k")
    first = dry.throw_out(careful, `{"tea":4}`)
    scenarios.power_loss()
    start([])
    expect dry.throw_out(careful, `{"tea":4}`).body == first.body
    expect dry.counter(ann).int_at("free_shelf_slots") == 294
  })
}

test "requests that race each other and a truck throw no pack out twice" {
  with_server(() => {
    (hal, ann, dry) = stocked(`{"tea":10,"pasta":10}`)
    replies = simulate(only: [], () => tasks.map_index(4, i => {
      if i == 0 { dry.force(hal, 2) } else { dry.throw_out(ann, `{"pasta":1,"tea":4}`) }
    }))

    expect replies.map(it => it.status()).sorted() == [200, 200, 200, 409]
    in_time = replies[1..].count(it => it.status() == 200 and it.int_at("fortnights.size") == 1)
    _ = dry.force(hal, 3)
    seen = dry.counter(ann)
    expect seen.int_at("free_shelf_slots") == 290
    expect [1, 2].map(at => seen.int_at("fortnights.{at}.goods.tea.spoiled"))
      == [4 * in_time, 8 - 4 * in_time]
  })
}

test "a throw-out that races the truck that it names never takes what that truck brought" {
  with_server(() => {
    (hal, ann, dry) = stocked(`{"eggs":20}`)
    _ = dry.order(ann, 2, `{"eggs":20}`)
    replies = simulate(only: [], () => tasks.map_index(2, i => {
      if i == 0 { dry.send(hal, 2) } else { dry.throw_out(ann, `{"eggs":20}`, "2") }
    }))

    if replies[1].status() == 200 {
      expect replies[1].int_at("fortnights.size") == 1
    } else {
      expect refusal(replies[1]) == "409 wrong_truck"
    }

    expect replies[0].status() == 200 and dry.counter(ann).int_at("free_shelf_slots") == 280
  })
}
