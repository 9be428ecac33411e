// Replacing a season's invite, on the real server. Hal hosts, and doesn't play.
import tasks
import server/scenarios { TestClient, kill, start }
import ./scenes { Hosted, host_season, keepers_in, players_in, refusal, sign_up, with_server }

with scenarios

test "a replaced invite lets nobody in, even after a crash, and players and their orders stay" {
  with_server(() => {
    (hal, ann, bob) = (sign_up("hal"), sign_up("ann"), sign_up("bob"))
    dry = host_season(hal, 4)
    _ = dry.join(ann)
    _ = dry.order(ann, 1, `{"tea":10}`)
    anns_view = dry.show(ann).body

    replaced = dry.replace_invite(hal)
    expect dry.join(bob).status() == 404
    expect replaced.status() == 200 and replaced.body == dry.show(hal).body
    expect replaced.text_at("invite") != dry.invite
    expect players_in(replaced).map(it => it.has_ordered) == [true]
    expect dry.show(ann).body == anns_view

    kill()
    start([])
    expect refusal(dry.join(bob)) == "404 not_found"
    expect dry.join(bob).body == Hosted { ..dry, invite: "unknown" }.join(bob).body
    expect dry.send(hal, 1).status() == 200
    expect dry.counter(ann).int_at("fortnights.0.goods.tea.delivered") == 10
  })
}

test "a player who steps out before she's removed can be kept out, though nobody plays" {
  with_server(() => {
    (hal, mal, bob) = (sign_up("hal"), sign_up("mal"), sign_up("bob"))
    dry = host_season(hal, 4)
    _ = dry.join(mal)
    mals_id = dry.player(hal, "mal").id
    expect dry.leave(mal).status() == 204
    expect dry.turn_away(hal, mals_id).status() == 404

    replies = List.filled_by(2, _ => dry.replace_invite(hal))
    expect dry.join(mal).status() == 404
    expect replies.map(it => it.status()) == [200, 200]
    later = replies.map(it => Hosted { ..dry, invite: it.text_at("invite") })
    expect later[0].join(mal).status() == 404 and later[1].join(bob).status() == 201
  })
}

test "only the host replaces the invite, before the first truck, and a refusal leaves it" {
  with_server(() => {
    (hal, ann, stranger) = (sign_up("hal"), sign_up("ann"), sign_up("cy"))
    dry = host_season(hal, 4)
    _ = dry.join(ann)
    for has_started in [false, true] {
      if has_started {
        expect dry.force(hal, 1).status() == 200
        expect refusal(dry.replace_invite(hal)) == "409 season_started"
      }

      expect refusal(dry.replace_invite(stranger)) == "404 not_found"
      expect refusal(dry.replace_invite(ann)) == "403 host_only"
      expect dry.show(hal).text_at("invite") == dry.invite
    }
  })
}

test "a player who joins as the invite is replaced is either in the host's reply, or kept out" {
  with_server(() => {
    (hal, ann, bob) = (sign_up("hal"), sign_up("ann"), sign_up("bob"))
    dry = host_season(hal, 4)
    replies = simulate(only: [], () => tasks.map_index(3, i => match i {
      0 => dry.join(ann)
      1 => dry.replace_invite(hal)
      else => dry.join(bob)
    }))

    checked = keepers_in(replies[1])
    expect replies[0].status() == if checked.has("ann") { 201 } else { 404 }
    expect replies[2].status() == if checked.has("bob") { 201 } else { 404 }
    expect keepers_in(dry.show(hal)) == checked
  })
}

type Guest = ann | bob
type Move = join(Guest) | leave(Guest) | turn_away(Guest) | replace | restart

test "whoever comes and goes, only the invite that the host was last given lets anyone in" (
  moves: [Move; 8],
) {
  set_time_limit(120s)
  with_server(() => {
    (hal, guests) = (sign_up("hal"), Guest.all.map(guest => sign_up(guest.name)))
    var dry = host_season(hal, 4), replaced = List<Hosted>()
    var playing = Set<Text>(), ids = List.filled(guests.size, Text("unknown"))
    for move in moves {
      var is_replaced = false
      match move {
        :join(guest) => {
          expect dry.join(guests[Int(guest)]).status()
            == if playing.has(guest.name) { 409 } else { 201 }
          playing.add(guest.name)
          ids[Int(guest)] = dry.player(hal, guest.name).id
        }
        :leave(guest) => {
          _ = dry.leave(guests[Int(guest)])
          playing.retain(name => name != guest.name)
        }
        :turn_away(guest) => {
          _ = dry.turn_away(hal, ids[Int(guest)])
          is_replaced = playing.has(guest.name)
          playing.retain(name => name != guest.name)
        }
        :replace => {
          _ = dry.replace_invite(hal)
          is_replaced = true
        }
        :restart => {
          kill()
          start([])
        }
      }

      if is_replaced {
        replaced.push(dry)
        dry.invite = dry.show(hal).text_at("invite")
      }

      for guest in guests {
        for earlier in replaced { expect earlier.join(guest).status() == 404 }
        expect not guest.get("/seasons").contains(dry.invite)
      }

      seen = dry.show(hal)
      expect keepers_in(seen) == playing.keys().sorted() and seen.text_at("invite") == dry.invite
    }
  })
}
