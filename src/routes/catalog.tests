import server/scenarios { anonymous }
import ../scenes { with_server }

with scenarios

test "anyone can read the catalog" {
  with_server(() => {
    reply = anonymous().get("/catalog")
    expect reply.int_at("shelf_slots") == 300 and reply.int_at("freezer_slots") == 150
    expect reply.json_at("goods.0")
      == `{"good":"bread","storage":"shelf","slots":2,"keeps_days":6,"cost":3.00,"price":7.00}`
    expect reply.json_at("goods.20")
      == `{"good":"steak","storage":"freezer","slots":2,"keeps_days":112,"cost":14.00,"price":26.00}`
    expect reply.json_at("meals.0.ingredients.0") == `{"wanted":"pasta","substitutes":["rice"]}`
  })
}
