import server/scenarios
import ../scenes { host_season, sign_up, with_server }

with scenarios

test "the host has no counter unless they join too" {
  with_server(() => {
    ann = sign_up("ann")
    dry = host_season(ann, 2)
    expect dry.counter(ann).status() == 404
    expect dry.join(ann).status() == 201
    expect ann.get("/seasons").int_at("seasons.size") == 1
  })
}

test "a player sees register totals and spoiled goods, and nothing of who went without" {
  with_server(() => {
    ann = sign_up("ann")
    dry = host_season(ann, 2)
    id = dry.join(ann).text_at("season")
    _ = dry.order(ann, 1, `{"lettuce":4,"rice":2}`)  // These make no meal.
    _ = dry.send(ann, 1)
    expect dry.counter(ann).body
      == `{"season":"`
        + id
        + `","name":"Dingo Flat","free_shelf_slots":298,"free_freezer_slots":150,`
        + `"on_hand":{"rice":2},"profit":-12.00,"fortnights":[{"truck":1,"from_standing_order":false,`
        + `"takings":0.00,"cost":12.00,"goods":{`
        + `"lettuce":{"carried_in":0,"delivered":4,"sold":0,"spoiled":4,"on_hand":0,"takings":0.00},`
        + `"rice":{"carried_in":0,"delivered":2,"sold":0,"spoiled":0,"on_hand":2,"takings":0.00}}}]}`
  })
}

test "a counter shows what's on hand now, and its past fortnights keep their figures" {
  with_server(() => {
    (hal, ann) = (sign_up("hal"), sign_up("ann"))
    dry = host_season(hal, 4)
    expect dry.join(ann).json_at("on_hand") == `{}`
    expect dry.order(ann, 1, `{"tea":200,"pasta":5}`).json_at("on_hand") == `{}`
    _ = dry.send(hal, 1)
    expect dry.counter(ann).json_at("on_hand") == `{"pasta":5,"tea":200}`

    emptied = dry.throw_out(ann, `{"tea":180,"pasta":5}`)
    expect emptied.json_at("on_hand") == `{"tea":20}`
    expect emptied.int_at("fortnights.0.goods.tea.on_hand") == 200

    _ = dry.force(hal, 2)
    seen = dry.counter(ann)
    expect seen.json_at("on_hand") == `{"tea":20}`
    expect seen.json_at("fortnights.1.goods.tea")
      == `{"carried_in":200,"delivered":0,"sold":0,"spoiled":180,"on_hand":20,"takings":0.00}`
    expect dry.set_standing_order(ann, `{"tea":30}`).json_at("on_hand") == `{"tea":20}`
  })
}
