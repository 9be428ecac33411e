// Joining by an invite, replacing it, and turning a player away, on the real server.
import tasks
import server/scenarios { kill, start, stored_rows }
import ../scenes { Hosted, host_season, keepers_in, players_in, refusal, sign_up, with_server }

with scenarios

test "a player joins once, with the invite that only the host is shown" {
  with_server(() => {
    (ann, bo) = (sign_up("ann"), sign_up("bo"))
    dry = host_season(ann, 2)
    expect Hosted { ..dry, invite: "" }.join(bo).status() == 404
    expect dry.show(bo).status() == 404 and bo.get("/seasons").int_at("seasons.size") == 0

    expect dry.join(bo).status() == 201
    expect refusal(dry.join(bo)) == "409 already_playing"
    expect dry.counter(bo).int_at("free_freezer_slots") == 150
    expect bo.get("/seasons").text_at("seasons.0.title") == "The Dry"
    expect dry.player(ann, "bo").counter == "Dingo Flat"
    expect dry.show(ann).contains(dry.invite) and not dry.show(bo).contains(dry.invite)
  })
}

test "a season takes 30 players, and another once one has left" {
  with_server(() => {
    ann = sign_up("ann")
    dry = host_season(ann, 2)
    players = List.filled_by(30, i => sign_up("player{i}"))
    for player in players { expect dry.join(player).status() == 201 }
    expect refusal(dry.join(ann)) == "409 season_full"

    expect dry.leave(players[0]).status() == 204
    expect dry.join(ann).status() == 201
  })
}

test "a full season tells a player that they already play, and a started one that it has started" {
  with_server(() => {
    (hal, latecomer) = (sign_up("hal"), sign_up("bob"))
    dry = host_season(hal, 4)
    players = List.filled_by(30, i => sign_up("player{i}"))
    for player in players { expect dry.join(player).status() == 201 }
    expect refusal(dry.join(players[0])) == "409 already_playing"
    expect refusal(dry.join(latecomer)) == "409 season_full"

    expect dry.force(hal, 1).status() == 200
    for member in [players[0], latecomer] {
      expect refusal(dry.join(member)) == "409 season_started"
    }
  })
}

test "an invite has 128 bits, and is like no other" {
  with_server(() => {
    ann = sign_up("ann")
    invites = List.filled_by(4, _ => host_season(ann, 2).invite)
    expect invites.all(invite => invite.size == 32)
    for at in 0..32 by 8 {
      expect Set.of(invites.map(it => copy it[at..at + 8])).size == 4
    }
  })
}

test "a replaced invite lets nobody in, even after a crash, and players and their orders stay" {
  with_server(() => {
    (hal, ann, bob) = (sign_up("hal"), sign_up("ann"), sign_up("bob"))
    dry = host_season(hal, 4)
    _ = dry.join(ann)
    _ = dry.order(ann, 1, `{"tea":10}`)
    anns_view = dry.show(ann).body

    replaced = dry.replace_invite(hal)
    expect dry.join(bob).status() == 404
    expect replaced.status() == 200 and replaced.body == dry.show(hal).body
    expect replaced.text_at("invite") != dry.invite
    expect players_in(replaced).map(it => it.has_ordered) == [true]
    expect dry.show(ann).body == anns_view

    kill()
    start([])
    expect refusal(dry.join(bob)) == "404 not_found"
    expect dry.join(bob).body == Hosted { ..dry, invite: "unknown" }.join(bob).body
    expect dry.send(hal, 1).status() == 200
    expect dry.counter(ann).int_at("fortnights.0.goods.tea.delivered") == 10
  })
}

test "an invite is replaced once for each idempotency key" {
  with_server(() => {
    (hal, bob) = (sign_up("hal"), sign_up("bob"))
    dry = host_season(hal, 4)
    careful = hal.with_header("idempotency-key", "k")
    (first, repeat) = (dry.replace_invite(careful), dry.replace_invite(careful))
    expect first.status() == 200 and repeat.status() == 200 and repeat.body == first.body
    expect dry.join(bob).status() == 404
    expect Hosted { ..dry, invite: first.text_at("invite") }.join(bob).status() == 201
  })
}

test "a player who steps out before she's removed can be kept out, though nobody plays" {
  with_server(() => {
    (hal, mal, bob) = (sign_up("hal"), sign_up("mal"), sign_up("bob"))
    dry = host_season(hal, 4)
    _ = dry.join(mal)
    mals_id = dry.player(hal, "mal").id
    expect dry.leave(mal).status() == 204
    expect dry.turn_away(hal, mals_id).status() == 404

    replies = List.filled_by(2, _ => dry.replace_invite(hal))
    expect dry.join(mal).status() == 404
    expect replies.map(it => it.status()) == [200, 200]
    later = replies.map(it => Hosted { ..dry, invite: it.text_at("invite") })
    expect later[0].join(mal).status() == 404 and later[1].join(bob).status() == 201
  })
}

test "only the host replaces the invite, before the first truck, and a refusal leaves it" {
  with_server(() => {
    (hal, ann, stranger) = (sign_up("hal"), sign_up("ann"), sign_up("cy"))
    dry = host_season(hal, 4)
    _ = dry.join(ann)
    for has_started in [false, true] {
      if has_started {
        expect dry.force(hal, 1).status() == 200
        expect refusal(dry.replace_invite(hal)) == "409 season_started"
      }

      expect refusal(dry.replace_invite(stranger)) == "404 not_found"
      expect refusal(dry.replace_invite(ann)) == "403 host_only"
      expect dry.show(hal).text_at("invite") == dry.invite
    }
  })
}

test "a player who joins as the invite is replaced is either in the host's reply, or kept out" {
  with_server(() => {
    (hal, ann, bob) = (sign_up("hal"), sign_up("ann"), sign_up("bob"))
    dry = host_season(hal, 4)
    replies = simulate(only: [], () => tasks.map_index(3, i => match i {
      0 => dry.join(ann)
      1 => dry.replace_invite(hal)
      else => dry.join(bob)
    }))

    checked = keepers_in(replies[1])
    expect replies[0].status() == if checked.has("ann") { 201 } else { 404 }
    expect replies[2].status() == if checked.has("bob") { 201 } else { 404 }
    expect keepers_in(dry.show(hal)) == checked
  })
}

test "a player who is turned away loses their order, and can only rejoin by the new invite" {
  with_server(() => {
    (hal, ann, bob) = (sign_up("hal"), sign_up("ann"), sign_up("bob"))
    (dry, wet) = (host_season(hal, 2), host_season(hal, 2))
    for player in [ann, bob] { _ = dry.join(player) }
    _ = wet.join(bob)
    _ = dry.order(bob, 1, `{"tea":10}`)

    expect dry.turn_away(hal, dry.player(hal, "bob").id).status() == 204
    expect keepers_in(dry.show(hal)) == ["ann"] and keepers_in(wet.show(hal)) == ["bob"]
    invite = dry.show(hal).text_at("invite")
    expect invite != dry.invite and invite.size == 32 and not dry.show(ann).contains(invite)
    expect dry.show(bob).status() == 404 and dry.join(bob).status() == 404

    rejoined = Hosted { ..dry, invite }.join(bob)
    expect rejoined.status() == 201 and not rejoined.contains(`"order"`)
    expect dry.leave(ann).status() == 204
    expect keepers_in(dry.show(hal)) == ["bob"] and not dry.player(hal, "bob").has_ordered
  })
}

test "the host may remove their own counter, and gets another invite each time" {
  with_server(() => {
    hal = sign_up("hal")
    var dry = host_season(hal, 2), invites = Set.of([dry.invite])
    for _ in 0..2 {
      expect dry.join(hal).status() == 201
      expect dry.turn_away(hal, dry.player(hal, "hal").id).status() == 204
      expect keepers_in(dry.show(hal)).is_empty()
      dry.invite = dry.show(hal).text_at("invite")
      invites.add(dry.invite)
    }

    expect invites.size == 3
  })
}

test "only the host turns a player away, before the first truck, and a refusal changes nothing" {
  with_server(() => {
    (hal, ann, bob, stranger) = (sign_up("hal"), sign_up("ann"), sign_up("bob"), sign_up("cy"))
    dry = host_season(hal, 2)
    for player in [ann, bob] { _ = dry.join(player) }
    bobs_id = dry.player(hal, "bob").id
    for has_started in [false, true] {
      if has_started { expect dry.force(hal, 1).status() == 200 }

      before = dry.show(hal).body
      for player in [bobs_id, "nobody", "x".repeat(4000)] {
        expect refusal(dry.turn_away(stranger, player)) == "404 not_found"
        for caller in [ann, bob] {
          expect refusal(dry.turn_away(caller, player)) == "403 host_only"
        }

        if has_started {
          expect refusal(dry.turn_away(hal, player)) == "409 season_started"
        } else if player != bobs_id {
          expect refusal(dry.turn_away(hal, player)) == "404 not_found"
        }
      }

      expect dry.show(hal).body == before
      expect keepers_in(dry.show(hal)) == ["ann", "bob"] and before.contains(dry.invite)
    }

    // A player who has left is a stranger.
    _ = dry.leave(ann)
    expect refusal(dry.turn_away(ann, bobs_id)) == "404 not_found"
  })
}

test "a player who is turned away as the first truck comes is either gone, or gets their order" {
  with_server(() => {
    (hal, ann, bob) = (sign_up("hal"), sign_up("ann"), sign_up("bob"))
    dry = host_season(hal, 2)
    for player in [ann, bob] {
      _ = dry.join(player)
      _ = dry.order(player, 1, `{"tea":10}`)
    }

    bobs_id = dry.player(hal, "bob").id
    statuses = simulate(only: [], () => tasks.map_index(3, i => match i {
      0 => dry.turn_away(hal, bobs_id).status()
      1 => dry.send(hal, 1).status()
      else => dry.join(bob).status()
    }))

    if statuses[0] == 204 {
      expect keepers_in(dry.show(hal)) == ["ann"] and stored_rows("diaries").size == 1
    } else {
      expect statuses == [409, 200, 409] and dry.show(hal).text_at("invite") == dry.invite
      expect dry.counter(bob).int_at("fortnights.0.goods.tea.delivered") == 10
    }
  })
}

type Guest = ann | bob
type Move = join(Guest) | leave(Guest) | turn_away(Guest) | replace | restart

test "whoever comes and goes, only the invite that the host was last given lets anyone in" (
  moves: [Move; 8],
) {
  set_time_limit(120s)
  with_server(() => {
    (hal, guests) = (sign_up("hal"), Guest.all.map(guest => sign_up(guest.name)))
    var dry = host_season(hal, 4), replaced = List<Hosted>()
    var playing = Set<Text>(), ids = List.filled(guests.size, Text("unknown"))
    for move in moves {
      var is_replaced = false
      match move {
        :join(guest) => {
          expect dry.join(guests[Int(guest)]).status()
            == if playing.has(guest.name) { 409 } else { 201 }
          playing.add(guest.name)
          ids[Int(guest)] = dry.player(hal, guest.name).id
        }
        :leave(guest) => {
          _ = dry.leave(guests[Int(guest)])
          playing.retain(name => name != guest.name)
        }
        :turn_away(guest) => {
          _ = dry.turn_away(hal, ids[Int(guest)])
          is_replaced = playing.has(guest.name)
          playing.retain(name => name != guest.name)
        }
        :replace => {
          _ = dry.replace_invite(hal)
          is_replaced = true
        }
        :restart => {
          kill()
          start([])
        }
      }

      if is_replaced {
        replaced.push(dry)
        dry.invite = dry.show(hal).text_at("invite")
      }

      for guest in guests {
        for earlier in replaced { expect earlier.join(guest).status() == 404 }
        expect not guest.get("/seasons").contains(dry.invite)
      }

      seen = dry.show(hal)
      expect keepers_in(seen) == playing.keys().sorted() and seen.text_at("invite") == dry.invite
    }
  })
}
