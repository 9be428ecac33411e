// The people who live around the roadhouse or pass through, and what they have in mind. It's all
// drawn from one secret seed, so every counter in a season meets the same customers.
import random { Rng }
import ./goods { Good }
import ./meals { Meal }

pub const days_per_fortnight = 14

pub type Patience = Int where 12 <= it <= 30

pub data Family {
  name: Text,
  weekday: Int,  // They drive in once a week, on day 1 to 7.
  meals_per_visit: Int,
  favorites: List<Meal>,
  refuses: List<Good>,
  patience: Patience,  // They stop coming when their grudge reaches this.
}

pub type Traveler = truckie | grey_nomads | backpackers | mustering_crew | geologists

pub fn Traveler.words(self) -> Str {
  match self {
    :truckie => "A truckie"
    :grey_nomads => "Two grey nomads"
    :backpackers => "A van of backpackers"
    :mustering_crew => "A mustering crew"
    :geologists => "Some geologists"
  }
}

fn Traveler.favorites(self) -> List<Meal> {
  match self {
    :truckie => [:big_breakfast, :burgers, :steak_and_chips]
    :grey_nomads => [:tea_and_damper, :salad_sandwiches, :cottage_pie, :peaches_and_ice_cream]
    :backpackers => [:spag_bol, :beans_on_toast, :fried_rice, :pancakes]
    :mustering_crew => [:camp_oven_stew, :tea_and_damper, :sausage_sizzle]
    :geologists => [:salad_sandwiches, :fried_rice, :steak_and_chips]
  }
}

pub data Customer {
  name: Text,
  patience: Patience?,  // A traveler has none, since they only come once.
  refuses: List<Good>,
  meals: List<Meal>,
}

spec fn Customer.is_traveler(self) -> Bool {
  @patience is none and 1 <= @meals.size <= 2 and @refuses.size <= 3
}

spec fn Customer.is_from(self, family: Family) -> Bool {
  @name == family.name
    and @patience == family.patience
    and @refuses == family.refuses
    and @meals.size == family.meals_per_visit
    and every meal in @meals { family.favorites.has(meal) }
}

pub data District {
  seed: i128,
  families: List<Family>,
  // For one fortnight, a crowd of one kind of traveler is on the road as well.
  rush: Traveler,
  rush_fortnight: Int,
}

const family_names: List<Text> = [
  "The Garritys of Mulga Downs",
  "The Nguyens of Saltbush Bore",
  "The Petrakises of Lake Perhaps",
  "The Wallaces of Ninety Mile",
  "The Singhs of Brolga Plains",
  "The Kellehers of Dry Kettle",
  "The Yorks of Gidgee Gap",
  "The Moretti sisters of Far Enough",
]

// The substitutes that some people can't stand.
const divisive_goods: List<Good> = [
  :milk_powder,
  :tinned_beef,
  :frozen_bread,
  :tinned_tomatoes,
  :baked_beans,
  :sausages,
  :onions,
  :rice,
]

pub fn District.new(seed: i128, fortnights: Int) -> District {
  claim result.seed == seed and 1 <= result.rush_fortnight <= fortnights
  claim every family in result.families {
    1 <= family.weekday <= 7
      and 3 <= family.meals_per_visit <= 5
      and family.favorites.size == 4
      and family.refuses.size <= 3
  }

  var rng = random.stream(seed, 0), families = List<Family>()
  for name in family_names {
    families.push(Family {
      name,
      weekday: rng.between(1, 7),
      meals_per_visit: rng.between(3, 5),
      favorites: rng.sample(Meal.all, 4),
      refuses: draw_refusals(edit rng),
      patience: rng.between(12, 30),
    })
  }

  rush = pick(edit rng, Traveler.all)
  District { seed, families, rush, rush_fortnight: rng.between(1, fortnights) }
}

// Who sets out for the roadhouse on this day of the season, counting from 1.
pub fn District.customers(self, day: Int) -> List<Customer> {
  // Up to three travelers come, and one more on each of the rush's 14 days.
  claim if (@rush_fortnight - 1) * 14 < day <= @rush_fortnight * 14 {
    1 <= result.count(it => it.patience is none) <= 4
  } else {
    result.count(it => it.patience is none) <= 3
  }

  // Everyone else is a family on its own weekday, with its own tastes.
  claim every customer in result { @may_send(customer, day) }

  var rng = random.stream(@seed, day), customers = List<Customer>()
  for family in @families {
    invariant customers.count(it => it.patience is none) == 0
    invariant every customer in customers { @may_send(customer, day) }

    if day % 7 == family.weekday % 7 { customers.push(draw_family_visit(edit rng, family)) }
  }

  for drawn in 0..rng.between(0, 3) {
    invariant customers.count(it => it.patience is none) == drawn

    kind = pick(edit rng, Traveler.all)
    customers.push(draw_traveler(edit rng, kind))
  }

  if day.ceil_div(days_per_fortnight) == @rush_fortnight {
    customers.push(draw_traveler(edit rng, @rush))
  }

  rng.shuffle(edit customers)
  customers
}

spec fn District.may_send(self, customer: Customer, day: Int) -> Bool {
  customer.is_traveler()
    or any family in @families { customer.is_from(family) and day % 7 == family.weekday % 7 }
}

fn draw_family_visit(edit rng: Rng, family: Family) -> Customer {
  claim result.is_from(family)

  meals = List.filled_by(family.meals_per_visit, _ => pick(edit rng, family.favorites))
  Customer { name: family.name, patience: family.patience, refuses: family.refuses, meals }
}

fn draw_traveler(edit rng: Rng, kind: Traveler) -> Customer {
  claim result.is_traveler()
  claim every meal in result.meals { kind.favorites().has(meal) }

  count = rng.between(1, 2)
  meals = rng.sample(kind.favorites(), count)
  Customer { name: kind.words(), patience: none, refuses: draw_refusals(edit rng), meals }
}

fn draw_refusals(edit rng: Rng) -> List<Good> {
  count = rng.between(0, 3)
  rng.sample(divisive_goods, count)
}

fn pick<T: Copy>(edit rng: Rng, choices: [T]) -> T {
  rng.choice(choices) else panic("there's always something to choose from")
}
