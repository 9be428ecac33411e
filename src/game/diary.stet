// The hidden side of one counter's season: who came, what they wanted, and how they took it.
import ./district { Customer }
import ./goods { Good }
import ./shopping { Errand, Outcome }
import ./stock { Stock, no_trading }

pub data Visit {
  day: Int,
  customer: Customer,
  errands: List<Errand>?,  // None if it's a family that has stopped coming, and stayed home.
  grudge: Int?,            // A family's grudge afterward.
}

pub spec fn Visit.packs_bought(self, good: Good) -> Int {
  if @errands is some(errands) { errands.sum(errand => errand.packs_bought(good)) } else { 0 }
}

pub data Diary { visits: List<Visit> = [], grudges: Map<Text, Int> = Map() }

table annoyance(outcome: Outcome) -> Int {
  :as_wanted => -1
  :swapped   => 1
  :gave_up   => 3
}

pub fn Diary.grudge(self, family: Str) -> Int { @grudges.get(family) else 0 }

fn Diary.stays_away(self, customer: Customer) -> Bool {
  claim if not @grudges.has(customer.name) { not result }  // Everyone gives a counter a first try.

  customer.patience is some(patience) and @grudge(customer.name) >= patience
}

// Lets a customer shop for each of their meals in turn, and writes down how it went.
pub fn Diary.serve(edit self, edit stock: Stock, take customer: Customer) {
  claim @visits.last() is some(visit)
    and (visit.errands is none) == (old self).stays_away(old customer)

  // The visit is written down, with what the customer wanted, and nothing earlier is rewritten.
  claim @visits.last() is some(visit)
    and @visits == old @visits + [visit]
    and visit.customer == old customer
    and visit.day == old stock.today

  // They try for each of their own meals, and only take substitutes that they accept.
  claim if @visits.last()?.errands is some(errands) {
    errands.size == (old customer).meals.size and every at, errand in errands {
      errand.is_try_at((old customer).meals[at], (old customer).refuses, stock)
    }
  }

  // The counter sells them just the meals for which everything was found.
  claim every good: Good {
    @visits.last() is some(visit)
      and stock.sold.of(good) == (old stock).sold.of(good) + visit.packs_bought(good)
  }

  // They leave no mark on the stock but those sales.
  claim stock.is_after_trading(old stock)

  // A family is only lost on a visit that let it down, and never by someone else's.
  claim if @stays_away(old customer) and not (old self).stays_away(old customer) {
    @visits.last()?.errands is some(errands) and errands.any(it => it.outcome() != :as_wanted)
  }

  claim every other: Text {
    other == old customer.name or @grudge(other) == (old self).grudge(other)
  }

  proof no_trading(stock)
  if @stays_away(customer) {
    grudge = @grudge(customer.name)
    return @visits.push(Visit { day: stock.today, customer, errands: none, grudge })
  }

  var errands = List<Errand>(), grudge: Int? = none
  for done, meal in customer.meals {
    invariant errands.size == done and every at, errand in errands {
      errand.is_try_at(customer.meals[at], customer.refuses, stock)
    }

    invariant stock.is_after_trading(old stock)

    errands.push(shopping.shop_for(edit stock, meal, customer.refuses))
  }

  if customer.patience is not none {
    @grudges[customer.name] = grudge_after(@grudge(customer.name), errands)
    grudge = @grudge(customer.name)
  }

  @visits.push(Visit { day: stock.today, customer, errands, grudge })
}

// Good visits wear a grudge down, but can't be saved up against bad ones.
fn grudge_after(grudge: Int, errands: [Errand]) -> Int {
  // A family that got all that it wanted is never brought closer to leaving.
  claim if grudge >= 0 and errands.all(it => it.outcome() == :as_wanted) { result <= grudge }

  max(grudge + errands.sum(errand => annoyance(errand.outcome())), 0)
}
