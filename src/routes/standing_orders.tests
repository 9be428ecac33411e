// Standing orders, on the real server. The goods that a counter stocks here make no meal, so
// nothing sells.
import tasks
import server/scenarios { Reply, TestClient, kill, start }
import server/two_worlds
import ../scenes { Hosted, hal_and_ann, host_season, players_in, refusal, sign_up, with_server }

with scenarios

fn packs_and_short(counter: Reply) -> Text {
  "{counter.json_at("standing_order.packs")} short {counter.json_at("standing_order.short")}"
}

// A truck's cost, and whether it went by the standing order.
fn bill(counter: Reply, truck: Int) -> Text {
  at = "fortnights.{truck - 1}"
  "{counter.json_at("{at}.cost")} {counter.json_at("{at}.from_standing_order")}"
}

test "a standing order tops up each forced truck, until an order by hand takes its place" {
  with_server(() => {
    (hal, ann, dry) = hal_and_ann(3)
    set = dry.set_standing_order(ann, `{"tea":10,"milk":6}`)
    expect set.status() == 200 and set.body == dry.counter(ann).body
    expect not set.contains(`"order"`)
    expect set.json_at("standing_order")
      == `{"levels":{"tea":10,"milk":6},"wait":true,"packs":{"milk":6,"tea":10},"short":{}}`
    expect not dry.player(ann, "ann").has_ordered
      and refusal(dry.send(hal, 1)) == "409 orders_missing"

    expect dry.force(hal, 1).status() == 200
    expect bill(dry.counter(ann), 1) == "45.00 true"
    for _ in 0..2 {
      expect packs_and_short(dry.counter(ann)) == `{"milk":6} short {}`  // The milk has spoiled.
      kill()
      start([])
    }

    expect dry.force(hal, 2).status() == 200
    expect bill(dry.counter(ann), 2) == "15.00 true"
    expect dry.counter(ann).json_at("profit") == "-60.00"

    expect packs_and_short(dry.order(ann, 3, `{"pasta":4}`)) == `{"milk":6} short {}`
    expect dry.send(hal, 3).status() == 200
    ended = dry.counter(ann)
    expect bill(ended, 3) == "6.00 false" and ended.json_at("profit") == "-66.00"
    expect ended.int_at("fortnights.2.goods.pasta.delivered") == 4
    expect ended.json_at("standing_order")
      == `{"levels":{"tea":10,"milk":6},"wait":true,"packs":{},"short":{}}`

    for levels in [`{"tea":1}`, `{"tea":301}`] {
      expect refusal(dry.set_standing_order(ann, levels)) == "409 season_ended"
    }

    expect refusal(dry.remove_standing_order(ann)) == "409 season_ended"
    expect dry.set_standing_order(hal, `{}`).status() == 404
      and dry.remove_standing_order(hal).status() == 404
    expect dry.counter(ann).body == ended.body
  })
}

test "too little room is shared out, and the truck brings just what was shown" {
  with_server(() => {
    (hal, ann, dry) = hal_and_ann(3)
    _ = dry.order(ann, 1, `{"tea":280,"pasta":4}`)
    _ = dry.send(hal, 1)
    set = dry.set_standing_order(ann, `{"tea":10,"milk":10,"potatoes":4,"pasta":20,"ice_cream":5}`)
    short = ` short {"milk":6,"potatoes":2,"pasta":14}`
    expect set.status() == 200 and set.int_at("free_shelf_slots") == 16
    expect packs_and_short(set) == `{"milk":4,"potatoes":2,"pasta":2,"ice_cream":5}` + short

    _ = dry.force(hal, 2)
    seen = dry.counter(ann)
    expect ["milk", "potatoes", "pasta", "ice_cream", "tea"].map(
      good => seen.int_at("fortnights.1.goods.{good}.delivered")
    ) == [4, 2, 2, 5, 0]
    expect bill(seen, 2) == "49.00 true" and packs_and_short(seen) == `{"milk":4}` + short
  })
}

test "a tie goes by the catalog, and a good that won't fit doesn't hold up the rest" {
  with_server(() => {
    (hal, ann, dry) = hal_and_ann(2)
    _ = dry.order(ann, 1, `{"tea":295,"chips":74}`)
    _ = dry.send(hal, 1)
    set = dry.set_standing_order(ann, `{"rice":10,"pasta":10,"ice_cream":2,"frozen_veg":3}`)
    expect packs_and_short(set)
      == `{"pasta":3,"rice":2,"frozen_veg":2} short {"pasta":7,"rice":8,"frozen_veg":1,"ice_cream":2}`

    _ = dry.force(hal, 2)
    expect packs_and_short(dry.counter(ann)) == `{} short {}`
  })
}

test "a standing order replaces the last, may be empty, and can be removed twice" {
  with_server(() => {
    (hal, ann, dry) = hal_and_ann(2)
    _ = dry.set_standing_order(ann, `{"tea":10,"milk":6}`, wait: false)
    expect dry.set_standing_order(ann, `{"tea":0,"rice":1}`).json_at("standing_order")
      == `{"levels":{"tea":0,"rice":1},"wait":true,"packs":{"rice":1},"short":{}}`
    expect dry.set_standing_order(ann, `{}`).status() == 200
    _ = dry.force(hal, 1)

    _ = dry.set_standing_order(ann, `{"tea":10}`)
    for _ in 0..2 { expect dry.remove_standing_order(ann).status() == 204 }
    _ = dry.force(hal, 2)
    expect [1, 2].map(truck => bill(dry.counter(ann), truck)) == ["0.00 true", "0.00 false"]
  })
}

test "a refusal leaves a standing order as it was, and nobody else can see or change it" {
  with_server(() => {
    (hal, ann, dry) = hal_and_ann(2)
    (bob, eve) = (sign_up("bob"), sign_up("eve"))
    _ = dry.join(bob)
    pages: List<Text> = [dry.path, "{dry.path}/counter", "/seasons"]
    bobs = pages.map(page => bob.get(page).body)
    set = dry.set_standing_order(ann, `{"tea":300,"ice_cream":50}`)
    expect set.status() == 200

    for levels in [`{"tea":301}`, `{"ice_cream":51}`, `{"tea":1000}`] {
      expect refusal(dry.set_standing_order(ann, levels)) == "409 no_room"
    }

    for (good, level) in [("beer", "1"), ("tea", "-1"), ("tea", "1.5"), ("tea", "1001")] {
      refused = dry.set_standing_order(ann, "\{\"{good}\":{level}}")
      expect refused.status() == 400 and refused.text_at("field") == "levels.{good}"
    }

    for body in [`{"wait":false}`, `{"levels":{},"wait":"no"}`] {
      expect ann.put("{dry.path}/standing-order", body).status() == 400
    }

    for other in [hal, eve] {
      replies = [
        dry.set_standing_order(other, `{}`),
        dry.remove_standing_order(other),
        dry.withdraw(other, 1),
      ]
      expect replies.all(reply => reply.status() == 404)
    }

    expect pages.map(page => bob.get(page).body) == bobs
    expect dry.remove_standing_order(bob).status() == 204 and dry.counter(ann).body == set.body
  })
}

test "with `wait` false no truck waits, and an order by hand still comes first" {
  with_server(() => {
    (hal, ann, dry) = hal_and_ann(3)
    _ = dry.set_standing_order(ann, `{"tea":10,"milk":6}`, wait: false)
    expect dry.player(ann, "ann").has_ordered
    expect dry.order(ann, 1, `{"tea":50}`).status() == 200
    expect refusal(dry.withdraw(ann, 2)) == "409 wrong_truck"
    for _ in 0..2 { expect dry.withdraw(ann, 1).status() == 204 }

    expect dry.send(hal, 1).status() == 200
    expect bill(dry.counter(ann), 1) == "45.00 true" and dry.player(ann, "ann").has_ordered

    _ = dry.order(ann, 2, `{}`)
    expect dry.send(hal, 2).status() == 200 and bill(dry.counter(ann), 2) == "0.00 false"

    expect dry.remove_standing_order(ann).status() == 204
    expect not dry.counter(ann).contains(`"standing_order"`)
    expect refusal(dry.send(hal, 3)) == "409 orders_missing"
  })
}

test "a truck still waits for everyone else, and nobody has ordered after the last" {
  with_server(() => {
    (hal, ann, dry) = hal_and_ann(1)
    bob = sign_up("bob")
    _ = dry.join(bob)
    _ = dry.set_standing_order(ann, `{}`, wait: false)
    expect refusal(dry.send(hal, 1)) == "409 orders_missing"

    _ = dry.set_standing_order(bob, `{}`, wait: false)
    ended = dry.send(hal, 1)
    expect ended.status() == 200 and not ended.contains(`"has_ordered":true`)
  })
}

test "leaving, being removed and deleting an account each end a standing order" {
  deletes_account = each(false, true)
  with_server(() => {
    (hal, ann, dry) = hal_and_ann(2)
    bob = sign_up("bob")
    _ = dry.join(bob)
    for player in [ann, bob] {
      _ = dry.set_standing_order(player, `{"milk":6}`, wait: false)
    }

    expect players_in(dry.show(hal))[1].keeper == "bob"
    expect dry.turn_away(hal, dry.player(hal, "bob").id).status() == 204
    rejoined = Hosted { ..dry, invite: dry.show(hal).text_at("invite") }.join(bob)
    expect rejoined.status() == 201 and not rejoined.contains(`"standing_order"`)
    _ = dry.set_standing_order(bob, `{"milk":6}`, wait: false)
    expect dry.send(hal, 1).status() == 200

    gone = if deletes_account { ann.delete("/me") } else { dry.leave(ann) }
    expect gone.status() == 204
    if not deletes_account {
      expect dry.set_standing_order(ann, `{}`).status() == 404
        and dry.remove_standing_order(ann).status() == 404
    }

    expect not players_in(dry.show(hal))[0].has_ordered and dry.send(hal, 2).status() == 200
    _ = dry.open_record(hal)
    record = dry.record(hal)
    expect record.json_at("standings.0.left") == "true"
    expect record.text_at("standings.1.keeper") == "bob"
    expect [0, 1].map(at => record.int_at("standings.{at}.rank")) == [1, 2]
    expect [0, 1].map(at => record.json_at("standings.{at}.profit")) == ["-15.00", "-30.00"]
  })
}

test "once an account's deletion is answered, the very next truck brings it nothing" {
  with_server(() => {
    (hal, ann, dry) = hal_and_ann(2)
    _ = dry.set_standing_order(ann, `{"milk":6}`, wait: false)
    _ = dry.send(hal, 1)
    scenarios.set_disk_fault(:slow(50ms))
    statuses = simulate(only: [], () => [ann.delete("/me").status(), dry.send(hal, 2).status()])
    expect statuses == [204, 200]

    _ = dry.open_record(hal)
    expect dry.record(hal).json_at("standings.0.profit") == "-15.00"
  })
}

test "a truck that races a withdrawal and new levels brings what the counter last showed" {
  with_server(() => {
    (hal, ann, dry) = hal_and_ann(2)
    _ = dry.set_standing_order(ann, `{"tea":2}`, wait: false)
    _ = dry.order(ann, 1, `{"tea":50}`)
    replies = simulate(only: [], () => tasks.map_index(3, i => match i {
      0 => dry.send(hal, 1)
      1 => dry.withdraw(ann, 1)
      else => dry.set_standing_order(ann, `{"tea":9}`, wait: false)
    }))

    expect replies[0].status() == 200 and replies[2].status() == 200
    was_set_in_time = replies[2].int_at("fortnights.size") == 0
    expect bill(dry.counter(ann), 1) == match (replies[1].status(), was_set_in_time) {
      (409, _) => "150.00 false"
      (204, true) => "27.00 true"
      (204, false) => "6.00 true"
      else => panic("a withdrawal is in time or too late")
    }
  })
}

test "others can't tell what a player's levels are, even by sending trucks" {
  set_time_limit(5m)
  two_worlds.run(
    with_server,
    worlds => {
      (hal, ann, dry) = hal_and_ann(2)
      bob = sign_up("bob")
      _ = dry.join(bob)
      spare = host_season(hal, 2)
      _ = spare.join(ann)
      _ = spare.turn_away(hal, spare.player(hal, "ann").id)
      for outsider in [hal, bob] {
        _ = dry.set_standing_order(outsider, `{"tea":9,"rice":1}`)
        _ = dry.order(outsider, 1, `{"tea":9}`)
        _ = dry.throw_out(outsider, `{"tea":0}`)
        _ = dry.throw_out(outsider, `{"tea":9}`)
      }

      _ = worlds.secretly_either(
        owner: ann,
        outsiders: [hal, bob],
        () => dry.set_standing_order(ann, `{"bread":5}`, wait: false),
        () => dry.set_standing_order(ann, `{"tea":9,"flour":9,"milk":9}`, wait: false),
      )
    },
    // The record is meant to tell each counter's profit.
    except: ["POST /seasons/:id/record"],
  )
}
