// The goods, the meals and the size of a counter, which are the same in every season.
import json { Json }
import server/http { Anyone }
import server/verbs { Verbs }
import ../game/goods { Dollars, Good, Storage }
import ../game/meals { Ingredient, Meal }

pub fn add_routes(edit router: http.Router<Text>) {
  router.read("GET /catalog", handle_show_catalog)
}

data Catalog is Json {
  shelf_slots: Int,
  freezer_slots: Int,
  goods: List<GoodEntry>,
  meals: List<MealEntry>,
}

data GoodEntry {
  good: Good,
  storage: Storage,
  slots: Int,
  keeps_days: Int,
  cost: Dollars,
  price: Dollars,
}

data MealEntry { meal: Meal, ingredients: List<Ingredient> }

fn handle_show_catalog(_: Anyone) -> Catalog {
  Catalog {
    shelf_slots: Storage.shelf.capacity,
    freezer_slots: Storage.freezer.capacity,
    goods: Good.all.map(good => GoodEntry {
      good,
      storage: good.storage,
      slots: good.slots,
      keeps_days: good.keeps_days,
      cost: good.cost,
      price: good.price,
    }),
    meals: Meal.all.map(meal => MealEntry { meal, ingredients: meal.ingredients() }),
  }
}
