import tasks
import server/scenarios { TestClient, stored_rows }
import ../scenes { Hosted, host_season, keepers_in, refusal, sign_up, with_server }

with scenarios

test "a player who is turned away loses their order, and can only rejoin by the new invite" {
  with_server(() => {
    (hal, ann, bob) = (sign_up("hal"), sign_up("ann"), sign_up("bob"))
    (dry, wet) = (host_season(hal, 2), host_season(hal, 2))
    for player in [ann, bob] { _ = dry.join(player) }
    _ = wet.join(bob)
    _ = dry.order(bob, 1, `{"tea":10}`)

    expect dry.turn_away(hal, dry.player(hal, "bob").id).status() == 204
    expect keepers_in(dry.show(hal)) == ["ann"] and keepers_in(wet.show(hal)) == ["bob"]
    invite = dry.show(hal).text_at("invite")
    expect invite != dry.invite and invite.size == 32 and not dry.show(ann).contains(invite)
    expect dry.show(bob).status() == 404 and dry.join(bob).status() == 404

    rejoined = Hosted { ..dry, invite }.join(bob)
    expect rejoined.status() == 201 and not rejoined.contains(`"order"`)
    expect dry.leave(ann).status() == 204
    expect keepers_in(dry.show(hal)) == ["bob"] and not dry.player(hal, "bob").has_ordered
  })
}

test "the host may remove their own counter, and gets another invite each time" {
  with_server(() => {
    hal = sign_up("hal")
    var dry = host_season(hal, 2), invites = Set.of([dry.invite])
    for _ in 0..2 {
      expect dry.join(hal).status() == 201
      expect dry.turn_away(hal, dry.player(hal, "hal").id).status() == 204
      expect keepers_in(dry.show(hal)).is_empty()
      dry.invite = dry.show(hal).text_at("invite")
      invites.add(dry.invite)
    }

    expect invites.size == 3
  })
}

test "only the host turns a player away, before the first truck, and a refusal changes nothing" {
  with_server(() => {
    (hal, ann, bob, stranger) = (sign_up("hal"), sign_up("ann"), sign_up("bob"), sign_up("cy"))
    dry = host_season(hal, 2)
    for player in [ann, bob] { _ = dry.join(player) }
    bobs_id = dry.player(hal, "bob").id
    for has_started in [false, true] {
      if has_started { expect dry.force(hal, 1).status() == 200 }

      before = dry.show(hal).body
      for player in [bobs_id, "nobody", "x".repeat(4000)] {
        expect refusal(dry.turn_away(stranger, player)) == "404 not_found"
        for caller in [ann, bob] {
          expect refusal(dry.turn_away(caller, player)) == "403 host_only"
        }

        if has_started {
          expect refusal(dry.turn_away(hal, player)) == "409 season_started"
        } else if player != bobs_id {
          expect refusal(dry.turn_away(hal, player)) == "404 not_found"
        }
      }

      expect dry.show(hal).body == before
      expect keepers_in(dry.show(hal)) == ["ann", "bob"] and before.contains(dry.invite)
    }

    // A player who has left is a stranger.
    _ = dry.leave(ann)
    expect refusal(dry.turn_away(ann, bobs_id)) == "404 not_found"
  })
}

test "a player who is turned away as the first truck comes is either gone, or gets their order" {
  with_server(() => {
    (hal, ann, bob) = (sign_up("hal"), sign_up("ann"), sign_up("bob"))
    dry = host_season(hal, 2)
    for player in [ann, bob] {
      _ = dry.join(player)
      _ = dry.order(player, 1, `{"tea":10}`)
    }

    bobs_id = dry.player(hal, "bob").id
    statuses = simulate(only: [], () => tasks.map_index(3, i => match i {
      0 => dry.turn_away(hal, bobs_id).status()
      1 => dry.send(hal, 1).status()
      else => dry.join(bob).status()
    }))

    if statuses[0] == 204 {
      expect keepers_in(dry.show(hal)) == ["ann"] and stored_rows("diaries").size == 1
    } else {
      expect statuses == [409, 200, 409] and dry.show(hal).text_at("invite") == dry.invite
      expect dry.counter(bob).int_at("fortnights.0.goods.tea.delivered") == 10
    }
  })
}
