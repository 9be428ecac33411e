import server/scenarios
import server/two_worlds
import ../scenes { hal_and_ann, host_season, refusal, sign_up, with_server }

with scenarios

test "a new order replaces the last, unless it's refused" {
  with_server(() => {
    ann = sign_up("ann")
    dry = host_season(ann, 2)
    expect dry.order(ann, 1, `{}`).status() == 404
    _ = dry.join(ann)
    expect dry.order(ann, 1, `{"bread":5}`).status() == 200
    expect dry.order(ann, 1, `{"rice":300,"steak":75}`).status() == 200

    too_much = dry.order(ann, 1, `{"steak":75,"mince":1}`)
    expect refusal(too_much) == "409 no_room"
    expect too_much.text_at("message") == "that needs 151 freezer slots, and 150 are free"
    expect refusal(dry.order(ann, 2, `{}`)) == "409 wrong_truck"
    for packs in [`{"caviar":1}`, `{"rice":-1}`, `{"rice":1.5}`, `{"rice":9223372036854775807}`] {
      expect dry.order(ann, 1, packs).status() == 400
    }

    expect dry.counter(ann).json_at("order") == `{"rice":300,"steak":75}`
  })
}

test "the wrong truck is refused before a lack of room, and the shelves before the freezer" {
  with_server(() => {
    (_, ann, dry) = hal_and_ann(4)
    too_much = `{"ice_cream":51,"tea":301}`
    expect refusal(dry.order(ann, 2, too_much)) == "409 wrong_truck"

    (by_hand, standing) = (dry.order(ann, 1, too_much), dry.set_standing_order(ann, too_much))
    expect refusal(by_hand) == "409 no_room" and refusal(standing) == "409 no_room"
    expect by_hand.text_at("message") == "that needs 301 shelf slots, and 300 are free"
    expect standing.text_at("message")
      == "those levels need 301 shelf slots, and an empty counter has 300"

    seen = dry.counter(ann)
    expect seen.status() == 200
    expect not seen.contains(`"order"`) and not seen.contains(`"standing_order"`)
  })
}

test "an order is shown just as it was sent, and a zero in it brings nothing" {
  with_server(() => {
    (hal, ann, dry) = hal_and_ann(4)
    packs = `{"tea":3,"milk":0,"pasta":2}`
    expect dry.order(ann, 1, packs).json_at("order") == packs
    expect dry.counter(ann).json_at("order") == packs

    expect dry.send(hal, 1).status() == 200
    seen = dry.counter(ann)
    expect seen.json_at("on_hand") == `{"pasta":2,"tea":3}`
    expect seen.json_at("fortnights.0.cost") == "12.00" and not seen.contains("milk")
  })
}

test "a withdrawn order isn't delivered, and the truck waits for its player again" {
  with_server(() => {
    (hal, ann) = (sign_up("hal"), sign_up("ann"))
    dry = host_season(hal, 2)
    unordered = dry.join(ann)
    _ = dry.order(ann, 1, `{"tea":50}`)
    for _ in 0..2 { expect dry.withdraw(ann, 1).status() == 204 }

    expect dry.counter(ann).body == unordered.body
    expect refusal(dry.send(hal, 1)) == "409 orders_missing"
    _ = dry.force(hal, 1)
    expect dry.counter(ann).json_at("fortnights.0.cost") == "0.00"
  })
}

test "a withdrawal is refused just as an order is, and then leaves the order in place" {
  with_server(() => {
    (hal, ann, bob, eve) = (sign_up("hal"), sign_up("ann"), sign_up("bob"), sign_up("eve"))
    dry = host_season(hal, 2)
    for player in [ann, bob] { _ = dry.join(player) }
    _ = dry.force(hal, 1)
    _ = dry.leave(bob)
    _ = dry.order(ann, 2, `{"tea":5}`)

    for truck in [0, 1, 3] {
      expect refusal(dry.withdraw(ann, truck)) == "409 wrong_truck"
    }

    for truck in 2..=3 {
      for other in [hal, bob, eve] { expect dry.withdraw(other, truck).status() == 404 }
    }

    expect dry.send(hal, 2).status() == 200
    expect dry.counter(ann).int_at("fortnights.1.goods.tea.delivered") == 5
    for truck in 2..=3 {
      expect refusal(dry.withdraw(ann, truck)) == "409 season_ended"
    }

    for other in [hal, bob, eve] { expect dry.withdraw(other, 3).status() == 404 }
  })
}

test "others can tell that a player has ordered, but not what" {
  set_time_limit(5m)
  two_worlds.run(
    with_server,
    worlds => {
      (ann, bo, cy) = (sign_up("ann"), sign_up("bo"), sign_up("cy"))
      dry = host_season(ann, 13)
      for player in [bo, cy] { _ = dry.join(player) }
      for outsider in [ann, cy] { _ = dry.set_standing_order(outsider, `{"tea":9,"rice":1}`) }
      _ = worlds.secretly_either(
        owner: bo,
        outsiders: [ann, cy],
        () => dry.order(bo, 1, `{"bread":5}`),
        () => dry.order(bo, 1, `{"tea":9,"flour":9,"milk":9}`),
      )
    },
    except: ["POST /seasons/:id/record"],
  )  // Opening the record is meant to tell.
}
