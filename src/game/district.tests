fn customers_in(district: District, first_day: Int, days: Int) -> List<Customer> {
  List.filled_by(days, i => first_day + i).flat_map(day => district.customers(day))
}

test "each family comes once a week, for some of its favorites" (seed: i128, week: u8) {
  district = District(seed, 13)
  customers = customers_in(district, Int(week) * 7 + 1, 7)
  expect district.families.size == 8
  for family in district.families {
    visits = customers.filter(customer => customer.name == family.name)
    expect visits.size == 1 and 3 <= visits[0].meals.size <= 5
    expect visits[0].meals.all(meal => family.favorites.has(meal))
  }
}

test "the rush comes within the season, on every day of its fortnight" (seed: i128) {
  district = District(seed, 3)
  expect 1 <= district.rush_fortnight <= 3
  for day in 1..=14 {
    customers = district.customers((district.rush_fortnight - 1) * 14 + day)
    expect customers.any(customer => customer.name == district.rush.words())
  }
}

test "a seed always gives the same customers, and another seed gives others" {
  expect customers_in(District(1, 6), 1, 14) == customers_in(District(1, 6), 1, 14)
  expect customers_in(District(1, 6), 1, 14) != customers_in(District(2, 6), 1, 14)
}

// The claims give only the limits, so these show that the draws reach them.
fn distinct(numbers: [Int]) -> List<Int> { Set.of(numbers).keys().sorted() }

fn many_districts() -> List<District> { List.filled_by(40, seed => District(seed, 3)) }

test "families differ in every way that they may" {
  families = many_districts().flat_map(district => district.families)
  expect distinct(families.map(it => it.weekday)) == [1, 2, 3, 4, 5, 6, 7]
  expect distinct(families.map(it => it.meals_per_visit)) == [3, 4, 5]
  expect distinct(families.map(it => it.refuses.size)) == [0, 1, 2, 3]
  expect distinct(families.map(it => it.patience)) == List.filled_by(19, at => 12 + at)
  expect families.all(it => Set.of(it.favorites).size == 4)
  expect Set.of(families.flat_map(it => it.favorites)).size == Meal.all.size
}

test "any fortnight may have the rush, and any kind of traveler may make it" {
  expect distinct(many_districts().map(it => it.rush_fortnight)) == [1, 2, 3]
  expect Set.of(many_districts().map(it => it.rush)).size == Traveler.all.size
}

fn travelers_on(district: District, day: Int) -> List<Customer> {
  district.customers(day).filter(customer => customer.patience is none)
}

test "none to three travelers come each day, and one more in the rush's fortnight alone" {
  day = each(1, 14, 15, 28, 29, 42)
  districts = many_districts().map(district => District { ..district, rush_fortnight: 2 })
  expect distinct(districts.map(it => travelers_on(it, day).size))
    == if 15 <= day <= 28 { [1, 2, 3, 4] } else { [0, 1, 2, 3] }
}

test "a traveler wants one or two meals, and refuses up to three goods" {
  travelers = many_districts().flat_map(district => travelers_on(district, 1))
  expect distinct(travelers.map(it => it.meals.size)) == [1, 2]
  expect distinct(travelers.map(it => it.refuses.size)) == [0, 1, 2, 3]
}

test "each kind of traveler wants all of its favorites, and nothing else" {
  kind = each(Traveler.all)
  travelers = customers_in(District(1, 13), 1, 182).filter(it => it.name == kind.words())
  expect Set.of(travelers.flat_map(it => it.meals)) == Set.of(kind.favorites())
}

test "a family may come before a traveler or after, so neither always gets the last pack" {
  days = List.filled_by(182, at => District(1, 13).customers(at + 1))
  queues = days.map(customers => customers.map(it => it.patience is none))
  expect queues.any(it => it == [true, false]) and queues.any(it => it == [false, true])
}

test "no week repeats another, and the same families have other weeks under another seed" {
  district = District(1, 6)
  weeks = List.filled_by(12, week => customers_in(district, week * 7 + 1, 7))
  expect weeks.all(week => weeks.count(other => other == week) == 1)
  expect customers_in(District { ..district, seed: 2 }, 1, 7) != weeks[0]
}
