import tasks
import server/scenarios
import ../scenes { host_season, refusal, sign_up, with_server }

with scenarios

test "the host sends each truck in turn, once everyone has ordered" {
  with_server(() => {
    (ann, bo, cy) = (sign_up("ann"), sign_up("bo"), sign_up("cy"))
    dry = host_season(ann, 2)
    expect refusal(dry.send(ann, 1)) == "409 no_players"
    _ = dry.join(bo)
    expect refusal(dry.send(ann, 1)) == "409 orders_missing"
    _ = dry.order(bo, 1, `{"rice":7}`)
    expect refusal(dry.send(bo, 1)) == "403 host_only"
    expect refusal(dry.send(ann, 2)) == "409 wrong_truck"
    expect dry.send(ann, 1).text_at("phase") == "trading"

    expect refusal(dry.join(cy)) == "409 season_started"
    expect refusal(dry.order(bo, 1, `{}`)) == "409 wrong_truck"
    expect refusal(dry.send(ann, 2)) == "409 orders_missing"
    expect dry.force(ann, 2).text_at("phase") == "ended"
    expect dry.counter(bo).int_at("fortnights.1.goods.rice.delivered") == 0

    expect refusal(dry.order(bo, 3, `{}`)) == "409 season_ended"
    expect refusal(dry.send(ann, 3)) == "409 season_ended"
  })
}

test "one missing order holds up the truck, and a forced truck brings that player nothing" {
  with_server(() => {
    (ann, bo) = (sign_up("ann"), sign_up("bo"))
    dry = host_season(ann, 2)
    for player in [ann, bo] { _ = dry.join(player) }
    _ = dry.order(ann, 1, `{"rice":7}`)
    expect refusal(dry.send(ann, 1)) == "409 orders_missing"
    expect dry.force(ann, 1).status() == 200
    expect [ann, bo].map(it => dry.counter(it).int_at("free_shelf_slots")) == [293, 300]
  })
}

test "players who order alike meet the same customers, and do alike" {
  with_server(() => {
    (ann, bo) = (sign_up("ann"), sign_up("bo"))
    dry = host_season(ann, 2)
    for player in [ann, bo] {
      _ = dry.join(player)
      _ = dry.order(player, 1, `{"tea":40,"flour":60,"milk":40,"eggs":40}`)
    }

    _ = dry.send(ann, 1)
    seen = dry.counter(ann)
    expect seen.int_at("fortnights.0.goods.flour.sold") > 0
    expect dry.counter(bo).body == seen.body
  })
}

test "an order that races two sendings of the truck is delivered once, or refused" {
  with_server(() => {
    (ann, bo) = (sign_up("ann"), sign_up("bo"))
    dry = host_season(ann, 3)
    _ = dry.join(bo)
    _ = dry.order(bo, 1, `{"rice":1}`)
    statuses = simulate(only: [], () => tasks.map_index(3, i => {
      if i == 0 { dry.order(bo, 1, `{"rice":9}`).status() } else { dry.send(ann, 1).status() }
    }))

    seen = dry.counter(bo)
    expect statuses[1..].sorted() == [200, 409] and seen.int_at("fortnights.size") == 1
    expect (statuses[0], seen.int_at("fortnights.0.goods.rice.delivered")) is (200, 9) | (409, 1)
    expect not seen.contains(`"order"`)
  })
}

test "whatever fails, a truck reaches every counter or none, and a retry doesn't deliver twice" {
  with_server(() => {
    (ann, bo) = (sign_up("ann"), sign_up("bo"))
    dry = host_season(ann, 3)
    for player in [ann, bo] {
      _ = dry.join(player)
      _ = dry.order(player, 1, `{"rice":5}`)
    }

    reply = simulate(() => dry.send(ann, 1))
    sent = dry.show(ann).int_at("next_truck") - 1
    if reply.end is :status(200) { expect sent == 1 }
    for player in [ann, bo] { expect dry.counter(player).int_at("fortnights.size") == sent }

    expect dry.send(ann, 1).status() == if sent == 1 { 409 } else { 200 }
    expect dry.counter(bo).int_at("free_shelf_slots") == 295
  })
}
