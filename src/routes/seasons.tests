import server/scenarios { becomes_true, stored_rows }
import ../scenes { host_season, sign_up, with_server }

with scenarios

test "a season needs a title, and 1 to 13 fortnights" {
  with_server(() => {
    ann = sign_up("ann")
    expect ann.post("/seasons", `{"title":" "}`).status() == 400
    expect ann.post("/seasons", `{"title":"a","fortnights":0}`).status() == 400
    expect ann.post("/seasons", `{"title":"a","fortnights":14}`).status() == 400
    expect ann.post("/seasons", `{"title":"a","fortnights":13}`).status() == 201
  })
}

test "a season lasts six fortnights unless its host chooses, and is listed oldest first" {
  with_server(() => {
    (ann, bo) = (sign_up("ann"), sign_up("bo"))
    _ = host_season(bo, 2, "First").join(ann)
    expect ann.post("/seasons", `{"title":"Second"}`).int_at("fortnights") == 6
    _ = host_season(bo, 2, "Third").join(ann)
    listed = ann.get("/seasons")
    expect [0, 1, 2].map(at => listed.text_at("seasons.{at}.title")) == ["First", "Second", "Third"]
  })
}

test "all of a season goes when its host deletes it, or their account" {
  deletes_account = each(false, true)
  with_server(() => {
    (ann, bo) = (sign_up("ann"), sign_up("bo"))
    dry = host_season(ann, 2)
    _ = dry.join(bo)
    expect dry.force(ann, 1).status() == 200
    expect bo.delete(dry.path).status() == 403

    expect ann.delete(if deletes_account { "/me" } else { dry.path }).status() == 204
    expect becomes_true(1m, () => bo.get("/seasons").int_at("seasons.size") == 0)
    for name in ["seasons", "counters", "districts", "diaries"] {
      expect stored_rows(name).is_empty()
    }
  })
}
