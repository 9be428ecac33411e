// The meals that customers have in mind.
import ./goods { Good }

// `substitutes` has the best one first.
pub data Ingredient { wanted: Good, substitutes: List<Good> }

pub spec fn Ingredient.lists(self, good: Good) -> Bool { good == @wanted or @substitutes.has(good) }

pub type Meal =
  | spag_bol
  | sausage_sizzle
  | steak_and_chips
  | big_breakfast
  | camp_oven_stew
  | cottage_pie
  | burgers
  | salad_sandwiches
  | beans_on_toast
  | fried_rice
  | tea_and_damper
  | pancakes
  | peaches_and_ice_cream

pub fn Meal.ingredients(self) -> List<Ingredient> {
  // No good appears twice in a meal, so two ingredients never compete for the last pack.
  claim every good: Good { result.count(it => it.lists(good)) <= 1 }

  match self {
    :spag_bol => [
      need(:pasta, [:rice]),
      need(:mince, [:sausages, :tinned_beef]),
      need(:tomatoes, [:tinned_tomatoes]),
    ]
    :sausage_sizzle => [need(:sausages, [:bacon]), need(:bread, [:frozen_bread]), need(:onions, [])]
    :steak_and_chips => [
      need(:steak, [:sausages]),
      need(:chips, [:potatoes]),
      need(:lettuce, [:tomatoes, :frozen_veg]),
    ]
    :big_breakfast => [
      need(:bacon, [:sausages]),
      need(:eggs, []),
      need(:tomatoes, [:baked_beans]),
      need(:bread, [:frozen_bread, :flour]),
    ]
    :camp_oven_stew => [
      need(:steak, [:mince, :tinned_beef]),
      need(:potatoes, [:rice]),
      need(:onions, []),
      need(:frozen_veg, [:tinned_tomatoes]),
    ]
    :cottage_pie => [
      need(:mince, [:tinned_beef]),
      need(:potatoes, []),
      need(:frozen_veg, [:onions, :baked_beans]),
    ]
    :burgers => [
      need(:mince, [:steak]),
      need(:bread, [:frozen_bread]),
      need(:lettuce, [:tomatoes, :onions]),
      need(:cheese, [:eggs]),
    ]
    :salad_sandwiches => [
      need(:bread, [:frozen_bread]),
      need(:cheese, [:eggs, :tinned_beef]),
      need(:tomatoes, [:lettuce, :onions]),
    ]
    :beans_on_toast => [need(:baked_beans, []), need(:bread, [:frozen_bread, :flour])]
    :fried_rice => [need(:rice, []), need(:eggs, [:bacon]), need(:frozen_veg, [:onions])]
    :tea_and_damper => [need(:tea, []), need(:milk, [:milk_powder]), need(:flour, [:bread])]
    :pancakes => [need(:flour, []), need(:eggs, []), need(:milk, [:milk_powder])]
    :peaches_and_ice_cream => [need(:tinned_peaches, []), need(:ice_cream, [])]
  }
}

fn need(wanted: Good, take substitutes: List<Good>) -> Ingredient {
  Ingredient { wanted, substitutes }
}

// The name as it's written in a sentence.
pub fn Meal.words(self) -> Text { @name.replace("_", " ") }

test "no good appears twice in a meal" {
  goods = each(Meal.all).ingredients().flat_map(it => it.substitutes + [it.wanted])
  expect goods.size >= 2 and Set.of(goods).size == goods.size
}

test "every good is of use in some meal" {
  good = each(Good.all)
  ingredients = Meal.all.flat_map(meal => meal.ingredients())
  expect ingredients.any(it => it.wanted == good or it.substitutes.has(good))
}
