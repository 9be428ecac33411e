// Replacing a season's invite, on the real server. Hal hosts, and doesn't play.
import server/scenarios { kill, start }
import ./scenes { Hosted, host_season, refusal, sign_up, with_server }

with scenarios

test "a replaced invite lets nobody in, even after a crash, and players and their orders stay" {
  with_server(() => {
    (hal, ann, bob) = (sign_up("hal"), sign_up("ann"), sign_up("bob"))
    dry = host_season(hal, 4)
    _ = dry.join(ann)
    _ = dry.order(ann, 1, `{"tea":10}`)
    anns_view = ann.get(dry.path).body

    replaced = dry.replace_invite(hal)
    expect dry.join(bob).status() == 404
    expect replaced.status() == 200 and replaced.body == hal.get(dry.path).body
    expect replaced.text_at("invite") != dry.invite
    expect replaced.int_at("players.size") == 1
    expect replaced.json_at("players.0.has_ordered") == "true"
    expect ann.get(dry.path).body == anns_view

    kill()
    start([])
    expect refusal(dry.join(bob)) == "404 not_found"
    expect dry.join(bob).body == Hosted { ..dry, invite: "unknown" }.join(bob).body
    expect dry.send(hal, 1).status() == 200
    expect dry.counter(ann).int_at("fortnights.0.goods.tea.delivered") == 10
  })
}

test "a player who steps out before she's removed can be kept out, though nobody plays" {
  with_server(() => {
    (hal, mal, bob) = (sign_up("hal"), sign_up("mal"), sign_up("bob"))
    dry = host_season(hal, 4)
    _ = dry.join(mal)
    mals_id = hal.get(dry.path).text_at("players.0.id")
    expect mal.delete("{dry.path}/counter").status() == 204
    expect hal.delete("{dry.path}/players/{mals_id}").status() == 404

    replies = List.filled_by(2, _ => dry.replace_invite(hal))
    expect dry.join(mal).status() == 404
    expect replies.map(it => it.status()) == [200, 200]
    later = replies.map(it => Hosted { ..dry, invite: it.text_at("invite") })
    expect later[0].join(mal).status() == 404 and later[1].join(bob).status() == 201
  })
}

test "only the host replaces the invite, before the first truck, and a refusal leaves it" {
  with_server(() => {
    (hal, ann, stranger) = (sign_up("hal"), sign_up("ann"), sign_up("cy"))
    dry = host_season(hal, 4)
    _ = dry.join(ann)
    for has_started in [false, true] {
      if has_started {
        expect dry.force(hal, 1).status() == 200
        expect refusal(dry.replace_invite(hal)) == "409 season_started"
      }

      expect refusal(dry.replace_invite(stranger)) == "404 not_found"
      expect refusal(dry.replace_invite(ann)) == "403 host_only"
      expect hal.get(dry.path).text_at("invite") == dry.invite
    }
  })
}
