// A title or a counter's name is sent to other players, so it mustn't be able to control a screen.
import json
import server/scenarios { Reply, anonymous }
import ./scenes { host_season, players_in, refusal, sign_up, with_server }

with scenarios

fn refused_field(reply: Reply) -> Text { "{refusal(reply)} {reply.text_at("field")}" }

test "a title or a counter's name can't have an escape, a newline or a direction mark" {
  with_server(() => {
    (hal, ann) = (sign_up("hal"), sign_up("ann"))
    dry = host_season(hal, 2)
    for name in ["Dingo\u{1b}[2J", "The\nDry", "The \u{202e}Dry"] {
      expect refused_field(dry.join(ann, name)) == "400 bad_request name"
      plan = json.object().put("title", name).finish()
      expect refused_field(hal.post("/seasons", plan)) == "400 bad_request title"
    }

    // A keeper's name is their account's, which the library checks.
    for name in ["Dingo\u{1b}[2J", "The\u{2028}Dry", "The \u{202e}Dry"] {
      account = json.object().put("name", name).put("password", "a long password").finish()
      expect refusal(anonymous().post("/join", account)) == "400 bad_name"
    }

    listed = hal.get("/seasons")
    expect listed.int_at("seasons.size") == 1 and listed.int_at("seasons.0.players.size") == 0
  })
}

test "a title or a counter's name may have accents, or a joined emoji" {
  name = each("Zoë's Café", "Dingo \u{1f469}\u{200d}\u{1f373}")
  with_server(() => {
    (hal, ann) = (sign_up("hal"), sign_up("ann"))
    dry = host_season(hal, 2, name)
    expect dry.join(ann, name).status() == 201
    seen = dry.show(ann)
    expect seen.text_at("title") == name and players_in(seen)[0].counter == name
  })
}

test "a title or a counter's name has at most 80 characters" {
  with_server(() => {
    ann = sign_up("ann")
    (longest, too_long) = ("é".repeat(80), "e".repeat(81))
    expect ann.post("/seasons", json.object().put("title", too_long).finish()).status() == 400
    dry = host_season(ann, 2, longest)
    expect dry.join(ann, too_long).status() == 400 and dry.join(ann, longest).status() == 201
  })
}
