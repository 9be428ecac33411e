import server/scenarios { stored_rows }
import server/two_worlds
import ../scenes { Hosted, host_season, refusal, sign_up, with_server }

with scenarios

test "a player joins once, with the invite that only the host is shown" {
  with_server(() => {
    (ann, bo) = (sign_up("ann"), sign_up("bo"))
    dry = host_season(ann, 2)
    expect Hosted { ..dry, invite: "" }.join(bo).status() == 404
    expect dry.show(bo).status() == 404 and bo.get("/seasons").int_at("seasons.size") == 0

    expect dry.join(bo).status() == 201
    expect refusal(dry.join(bo)) == "409 already_playing"
    expect dry.counter(bo).int_at("free_freezer_slots") == 150
    expect bo.get("/seasons").text_at("seasons.0.title") == "The Dry"
    expect dry.player(ann, "bo").counter == "Dingo Flat"
    expect dry.show(ann).contains(dry.invite) and not dry.show(bo).contains(dry.invite)
  })
}

test "a season takes 30 players, and another once one has left" {
  with_server(() => {
    ann = sign_up("ann")
    dry = host_season(ann, 2)
    players = List.filled_by(30, i => sign_up("player{i}"))
    for player in players { expect dry.join(player).status() == 201 }
    expect refusal(dry.join(ann)) == "409 season_full"

    expect dry.leave(players[0]).status() == 204
    expect dry.join(ann).status() == 201
  })
}

test "an invite has 128 bits, and is like no other" {
  with_server(() => {
    ann = sign_up("ann")
    invites = List.filled_by(4, _ => host_season(ann, 2).invite)
    expect invites.all(invite => invite.size == 32)
    for at in 0..32 by 8 {
      expect Set.of(invites.map(it => copy it[at..at + 8])).size == 4
    }
  })
}

test "a title or a counter's name has at most 80 characters" {
  with_server(() => {
    ann = sign_up("ann")
    (longest, too_long) = ("é".repeat(80), "e".repeat(81))
    expect ann.post("/seasons", json.object().put("title", too_long).finish()).status() == 400
    dry = host_season(ann, 2, longest)
    expect dry.join(ann, too_long).status() == 400 and dry.join(ann, longest).status() == 201
  })
}

test "the host has no counter unless they join too" {
  with_server(() => {
    ann = sign_up("ann")
    dry = host_season(ann, 2)
    expect dry.counter(ann).status() == 404
    expect dry.join(ann).status() == 201
    expect ann.get("/seasons").int_at("seasons.size") == 1
  })
}

test "a player who leaves is shut out, though their counter and diary stay, and no longer holds up the truck" {
  with_server(() => {
    (ann, bo) = (sign_up("ann"), sign_up("bo"))
    dry = host_season(ann, 2)
    for player in [ann, bo] { _ = dry.join(player) }
    _ = dry.force(ann, 1)

    expect dry.leave(bo).status() == 204
    expect dry.leave(bo).status() == 404 and dry.show(bo).status() == 404
    expect refusal(dry.join(bo)) == "409 season_started"
    expect stored_rows("counters").size == 2 and stored_rows("diaries").size == 2
    _ = dry.order(ann, 2, `{}`)
    expect dry.send(ann, 2).status() == 200
  })
}

test "a new order replaces the last, unless it's refused" {
  with_server(() => {
    ann = sign_up("ann")
    dry = host_season(ann, 2)
    expect dry.order(ann, 1, `{}`).status() == 404
    _ = dry.join(ann)
    expect dry.order(ann, 1, `{"bread":5}`).status() == 200
    expect dry.order(ann, 1, `{"rice":300,"steak":75}`).status() == 200

    too_much = dry.order(ann, 1, `{"steak":75,"mince":1}`)
    expect refusal(too_much) == "409 no_room"
    expect too_much.text_at("message") == "that needs 151 freezer slots, and 150 are free"
    expect refusal(dry.order(ann, 2, `{}`)) == "409 wrong_truck"
    for packs in [`{"caviar":1}`, `{"rice":-1}`, `{"rice":1.5}`, `{"rice":9223372036854775807}`] {
      expect dry.order(ann, 1, packs).status() == 400
    }

    expect dry.counter(ann).json_at("order") == `{"rice":300,"steak":75}`
  })
}

test "a withdrawn order isn't delivered, and the truck waits for its player again" {
  with_server(() => {
    (hal, ann) = (sign_up("hal"), sign_up("ann"))
    dry = host_season(hal, 2)
    unordered = dry.join(ann)
    _ = dry.order(ann, 1, `{"tea":50}`)
    for _ in 0..2 { expect dry.withdraw(ann, 1).status() == 204 }

    expect dry.counter(ann).body == unordered.body
    expect refusal(dry.send(hal, 1)) == "409 orders_missing"
    _ = dry.force(hal, 1)
    expect dry.counter(ann).json_at("fortnights.0.cost") == "0.00"
  })
}

test "a withdrawal is refused just as an order is, and then leaves the order in place" {
  with_server(() => {
    (hal, ann, bob, eve) = (sign_up("hal"), sign_up("ann"), sign_up("bob"), sign_up("eve"))
    dry = host_season(hal, 2)
    for player in [ann, bob] { _ = dry.join(player) }
    _ = dry.force(hal, 1)
    _ = dry.leave(bob)
    _ = dry.order(ann, 2, `{"tea":5}`)

    for truck in [0, 1, 3] {
      expect refusal(dry.withdraw(ann, truck)) == "409 wrong_truck"
    }

    for truck in 2..=3 {
      for other in [hal, bob, eve] { expect dry.withdraw(other, truck).status() == 404 }
    }

    expect dry.send(hal, 2).status() == 200
    expect dry.counter(ann).int_at("fortnights.1.goods.tea.delivered") == 5
    for truck in 2..=3 {
      expect refusal(dry.withdraw(ann, truck)) == "409 season_ended"
    }

    for other in [hal, bob, eve] { expect dry.withdraw(other, 3).status() == 404 }
  })
}

test "others can tell that a player has ordered, but not what" {
  set_time_limit(5m)
  two_worlds.run(
    with_server,
    worlds => {
      (ann, bo, cy) = (sign_up("ann"), sign_up("bo"), sign_up("cy"))
      dry = host_season(ann, 13)
      for player in [bo, cy] { _ = dry.join(player) }
      for outsider in [ann, cy] { _ = dry.set_levels(outsider, `{"tea":9,"rice":1}`) }
      _ = worlds.secretly_either(
        owner: bo,
        outsiders: [ann, cy],
        () => dry.order(bo, 1, `{"bread":5}`),
        () => dry.order(bo, 1, `{"tea":9,"flour":9,"milk":9}`),
      )
    },
    except: ["POST /seasons/:id/record"],
  )  // Opening the record is meant to tell.
}
