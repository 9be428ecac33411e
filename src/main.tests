// These tests run the real server on a simulated network, disk and clock.
import server/access_test { Customer }
import server/request_search
import server/scenarios {
  TestClient, anonymous, as_user, becomes_true, day, kill, start, stored_rows, wait,
}
import ./scenes { host_season, log_in, sign_up, with_server }

test "anyone can read the catalog" with scenarios {
  with_server(() => {
    reply = anonymous().get("/catalog")
    expect reply.int_at("shelf_slots") == 300 and reply.int_at("freezer_slots") == 150
    expect reply.json_at("goods.0")
      == `{"good":"bread","storage":"shelf","slots":2,"keeps_days":6,"cost":3.00,"price":7.00}`
    expect reply.json_at("goods.20")
      == `{"good":"steak","storage":"freezer","slots":2,"keeps_days":112,"cost":14.00,"price":26.00}`
    expect reply.json_at("meals.0.ingredients.0") == `{"wanted":"pasta","substitutes":["rice"]}`
  })
}

test "a season is saved once for each idempotency key, and survives a crash" with scenarios {
  with_server(() => {
    ann = sign_up("ann").with_header("idempotency-key", "k")
    for _ in 0..2 {
      expect ann.post("/seasons", `{"title":"The Dry"}`).status() == 201
    }

    kill()
    start([])
    expect stored_rows("seasons").size == 1
  })
}

test "a season needs a title, and 1 to 13 fortnights" with scenarios {
  with_server(() => {
    ann = sign_up("ann")
    expect ann.post("/seasons", `{"title":" "}`).status() == 400
    expect ann.post("/seasons", `{"title":"a","fortnights":0}`).status() == 400
    expect ann.post("/seasons", `{"title":"a","fortnights":14}`).status() == 400
    expect ann.post("/seasons", `{"title":"a","fortnights":13}`).status() == 201
  })
}

test "a season lasts six fortnights unless its host chooses, and is listed oldest first"
    with scenarios {
  with_server(() => {
    (ann, bo) = (sign_up("ann"), sign_up("bo"))
    _ = host_season(bo, 2, "First").join(ann)
    expect ann.post("/seasons", `{"title":"Second"}`).int_at("fortnights") == 6
    _ = host_season(bo, 2, "Third").join(ann)
    listed = ann.get("/seasons")
    expect [0, 1, 2].map(at => listed.text_at("seasons.{at}.title")) == ["First", "Second", "Third"]
  })
}

test "all of a season goes when its host deletes it, or their account" with scenarios {
  deletes_account = each(false, true)
  with_server(() => {
    (ann, bo) = (sign_up("ann"), sign_up("bo"))
    dry = host_season(ann, 2)
    _ = dry.join(bo)
    expect dry.force(ann, 1).status() == 200
    expect bo.delete(dry.path).status() == 403

    expect ann.delete(if deletes_account { "/me" } else { dry.path }).status() == 204
    expect becomes_true(1m, () => bo.get("/seasons").int_at("seasons.size") == 0)
    for name in ["seasons", "counters", "districts", "diaries"] {
      expect stored_rows(name).is_empty()
    }
  })
}

test "an old session needs the password to delete the account" with scenarios {
  with_server(() => {
    ann = sign_up("ann")
    wait(day)
    expect ann.delete("/me").status() == 403
    expect ann.call("DELETE", "/me", `{"password":"ann password"}`).status() == 204
  })
}

// The next tests find each route by themselves.
fn set_up_customer(name: Str) -> Customer {
  (host, spare) = (sign_up(name), log_in(name))
  season = host_season(host, 3, "{name}'s season")
  expect season.join(host, "{name}'s counter").status() == 201
  expect season.order(host, 1, `{"rice":2,"eggs":2}`).status() == 200
  expect season.send(host, 1).status() == 200

  ended = host_season(host, 1, "{name}'s last season")
  expect ended.join(host, "{name}'s last counter").status() == 201
  expect ended.force(host, 1).status() == 200
  expect ended.open_record(host).status() == 200
  var gathering = host_season(host, 1, "{name}'s next season")
  expect gathering.join(host, "{name}'s spare counter").status() == 201
  expect gathering.turn_away(host, gathering.player(host, name).id).status() == 204
  gathering.invite = gathering.replace_invite(host).text_at("invite")
  expect gathering.join(host, "{name}'s next counter").status() == 201
  Customer { people: [host], leavers: [(spare, spare.new_request("POST", "/logout", ""))] }
}

test "each route keeps strangers out of a season" with scenarios {
  set_time_limit(5m)
  access_test.run(with_server, set_up_customer, [
    :shared("/catalog"),
    :shared_input("POST /counters", "invite"),
  ])
}

test "no sequence of requests breaks a rule" (seed: request_search.Seed) with scenarios {
  request_search.run(with_server, seed, set_up_customer)
}
