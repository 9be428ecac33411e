fn customers_in(district: District, first_day: Int, days: Int) -> List<Customer> {
  List.filled_by(days, i => first_day + i).flat_map(day => district.customers(day))
}

test "each family comes once a week, for some of its favorites" (seed: i128, week: u8) {
  district = District(seed, 13)
  customers = customers_in(district, Int(week) * 7 + 1, 7)
  expect district.families.size == 8
  for family in district.families {
    visits = customers.filter(customer => customer.name == family.name)
    expect visits.size == 1 and 3 <= visits[0].meals.size <= 5
    expect visits[0].meals.all(meal => family.favorites.has(meal))
  }
}

test "the rush comes within the season, on every day of its fortnight" (seed: i128) {
  district = District(seed, 3)
  expect 1 <= district.rush_fortnight <= 3
  for day in 1..=14 {
    customers = district.customers((district.rush_fortnight - 1) * 14 + day)
    expect customers.any(customer => customer.name == district.rush.words())
  }
}

test "a seed always gives the same customers, and another seed gives others" {
  expect customers_in(District(1, 6), 1, 14) == customers_in(District(1, 6), 1, 14)
  expect customers_in(District(1, 6), 1, 14) != customers_in(District(2, 6), 1, 14)
}
