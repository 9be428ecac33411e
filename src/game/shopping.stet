// How a customer shops for one meal.
import ./goods { Good }
import ./meals { Ingredient, Meal }
import ./stock { Stock, no_trading }
import ./tally { Tally }

// A line of a shopping list. `found` is the good that would do, if the counter had one.
pub data Line { wanted: Good, found: Good? }

// One try at buying for a meal.
pub data Errand { meal: Meal, lines: List<Line> }

pub type Outcome = as_wanted | swapped | gave_up

pub fn Errand.outcome(self) -> Outcome {
  claim (result == :as_wanted) == every line in @lines { line.found == line.wanted }

  if @lines.any(line => line.found is none) { return :gave_up }
  if @lines.all(line => line.found == line.wanted) { :as_wanted } else { :swapped }
}

// Buys a pack for each of the meal's ingredients, or else nothing. `refuses` has the goods that
// this customer won't take as a substitute.
pub fn shop_for(edit stock: Stock, meal: Meal, refuses: [Good]) -> Errand {
  // The customer buys exactly when every ingredient can be had.
  claim (result.outcome() != :gave_up)
    == every ingredient in meal.ingredients() { is_available(old stock, ingredient, refuses) }

  // They buy what they found, and nothing at all if they give up.
  claim every good: Good {
    stock.sold.of(good) == (old stock).sold.of(good) + result.packs_bought(good)
      and stock.on_hand(good) <= (old stock).on_hand(good)
  }

  // A meal that's given up leaves no mark on the stock, which its player may see.
  claim if result.outcome() == :gave_up { identical(stock, old stock) }

  // One that's bought leaves no mark but its sales.
  claim stock.is_after_trading(old stock)

  claim result.lines == meal.ingredients().map(it => look_for(old stock, it, refuses))

  claim result.is_try_at(meal, refuses, stock)

  // No sale finds the shelf bare. A tally would only overflow after 2^63 packs.
  claim never panics except [Tally.add]

  errand = Errand { meal, lines: meal.ingredients().map(it => look_for(stock, it, refuses)) }
  proof no_trading(stock)
  if errand.outcome() != :gave_up {
    // Each line found a different good, so selling one leaves the others on hand.
    prove every good: Good {
      errand.lines.count(it => it.found == good) <= meal.ingredients().count(it => it.lists(good))
    }

    // So no good is taken twice.
    prove every good: Good { errand.lines.count(it => it.found == good) <= 1 }
    prove every line in errand.lines { line.found is some(good) and stock.on_hand(good) > 0 }
    for at, line in errand.lines {
      invariant every good: Good {
        stock.on_hand(good)
          == (old stock).on_hand(good) - errand.lines[..at].count(it => it.found == good)
      }

      stock.sell(line.found else panic("every ingredient was found"))
    }
  }

  errand
}

fn look_for(stock: Stock, ingredient: Ingredient, refuses: [Good]) -> Line {
  claim result.wanted == ingredient.wanted
  claim (result.found is not none) == is_available(stock, ingredient, refuses)
  claim if result.found is some(good) { stock.on_hand(good) > 0 }

  // Nobody settles while their first choice is there, or for something that they can't stand.
  claim if result.found is some(good) and good != ingredient.wanted {
    stock.on_hand(ingredient.wanted) == 0
      and ingredient.substitutes.has(good)
      and not refuses.has(good)
  }

  wanted = ingredient.wanted
  if stock.on_hand(wanted) > 0 { return Line { wanted, found: wanted } }
  found =
    ingredient.substitutes.first_where(good => not refuses.has(good) and stock.on_hand(good) > 0)
  Line { wanted, found }
}

spec fn is_available(stock: Stock, ingredient: Ingredient, refuses: [Good]) -> Bool {
  stock.on_hand(ingredient.wanted) > 0
    or any good in ingredient.substitutes { stock.on_hand(good) > 0 and not refuses.has(good) }
}

// A whole meal's packs are bought, or none of them.
pub spec fn Errand.packs_bought(self, good: Good) -> Int {
  if @lines.any(line => line.found is none) { 0 } else { @lines.count(line => line.found == good) }
}

// Whether this is an honest try at `meal`, by a customer who left the counter with the stock
// `left`.
pub spec fn Errand.is_try_at(self, meal: Meal, refuses: [Good], left: Stock) -> Bool {
  @meal == meal
    and @lines.size == meal.ingredients().size
    and every at, line in @lines { line.is_try_at(meal.ingredients()[at], refuses, left) }
}

// A customer only settles for a substitute that they accept, and only goes without what's out.
spec fn Line.is_try_at(self, ingredient: Ingredient, refuses: [Good], left: Stock) -> Bool {
  @wanted == ingredient.wanted and match @found {
    none => not is_available(left, ingredient, refuses)
    some(good) => good == @wanted
      or (left.on_hand(@wanted) == 0 and ingredient.substitutes.has(good) and not refuses.has(good))
  }
}
