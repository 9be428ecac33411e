import server/scenarios
import ../scenes { Hosted, host_season, refusal, sign_up, with_server }

with scenarios

test "a player joins once, with the invite that only the host is shown" {
  with_server(() => {
    (ann, bo) = (sign_up("ann"), sign_up("bo"))
    dry = host_season(ann, 2)
    expect Hosted { ..dry, invite: "" }.join(bo).status() == 404
    expect bo.get(dry.path).status() == 404 and bo.get("/seasons").int_at("seasons.size") == 0

    expect dry.join(bo).status() == 201
    expect refusal(dry.join(bo)) == "409 already_playing"
    expect bo.get("{dry.path}/counter").int_at("free_freezer_slots") == 100
    expect bo.get("/seasons").text_at("seasons.0.title") == "The Dry"
    expect ann.get(dry.path).text_at("players.0.keeper") == "bo"
    expect ann.get(dry.path).contains(dry.invite) and not bo.get(dry.path).contains(dry.invite)
  })
}

test "the host has no counter unless they join too" {
  with_server(() => {
    ann = sign_up("ann")
    dry = host_season(ann, 2)
    expect ann.get("{dry.path}/counter").status() == 404
    expect dry.join(ann).status() == 201
    expect ann.get("/seasons").int_at("seasons.size") == 1
  })
}
