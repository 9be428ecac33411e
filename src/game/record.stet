// What a diary comes to, once the season is over: the true demand, and why families left.
import ./diary { Diary, Visit }
import ./goods { Good }
import ./shopping { Errand, Line }

pub data MealCounts { wanted: Int, as_wanted: Int, swapped: Int, gave_up: Int, stayed_away: Int }

pub fn meal_counts(visits: [Visit]) -> MealCounts {
  outcomes = errands_in(visits).map(errand => errand.outcome())
  wanted = visits.sum(visit => visit.customer.meals.size)
  MealCounts {
    wanted,
    as_wanted: outcomes.count(it => it == :as_wanted),
    swapped: outcomes.count(it => it == :swapped),
    gave_up: outcomes.count(it => it == :gave_up),
    stayed_away: wanted - outcomes.size,
  }
}

fn errands_in(visits: [Visit]) -> List<Errand> { visits.flat_map(visit => visit.errands else []) }

// Packs of one good. The five fields after `wanted` add up to it.
pub data Demand {
  wanted: Int = 0,
  bought: Int = 0,
  swapped: Int = 0,      // It was out, and they bought a substitute.
  missing: Int = 0,      // It was out, and nothing else would do.
  put_back: Int = 0,     // It or a substitute was there, but the meal lacked something else.
  stayed_away: Int = 0,  // The family that wanted it had stopped coming.
  sold_as_substitute: Int = 0,
}

pub fn demand(diary: Diary) -> Map<Good, Demand> {
  var goods = Map.of(Good.all, good => (good, Demand {}))
  for visit in diary.visits {
    for ingredient in visit.customer.meals.flat_map(meal => meal.ingredients()) {
      goods[ingredient.wanted].wanted += 1
      if visit.errands is none { goods[ingredient.wanted].stayed_away += 1 }
    }
  }

  for errand in errands_in(diary.visits) {
    for line in errand.lines {
      match line.found {
        none => goods[line.wanted].missing += 1
        some(_) if errand.outcome() == :gave_up => goods[line.wanted].put_back += 1
        some(good) if good == line.wanted => goods[good].bought += 1
        some(substitute) => {
          goods[line.wanted].swapped += 1
          goods[substitute].sold_as_substitute += 1
        }
      }
    }
  }

  goods
}

pub data Departure { family: Text, last_day: Int, why: Text }

// The families that stopped coming, in the order that they left.
pub fn departures(diary: Diary) -> List<Departure> {
  var left = List<Departure>(), since_content = Map<Text, List<Visit>>()
  for visit in diary.visits {
    (some(grudge), some(patience), some(_)) =
      (visit.grudge, visit.customer.patience, visit.errands) else continue

    edit visits = since_content.get_or_insert(visit.customer.name, [])
    if grudge == 0 { visits.clear() } else { visits.push(visit) }
    if grudge >= patience {
      left.push(Departure {
        family: visit.customer.name,
        last_day: visit.day,
        why: grievance(visits),
      })
    }
  }

  left
}

fn grievance(visits: [Visit]) -> Text {
  lost = errands_in(visits).filter(errand => errand.outcome() == :gave_up)
  swapped = errands_in(visits).filter(errand => errand.outcome() == :swapped)
  var complaints = List<Text>()
  if not lost.is_empty() {
    goods = commonest(lost.flat_map(missing_lines))
    complaints.push("gave up on {lost.size.with_noun("meal", "meals")} for want of {goods}")
  }

  if not swapped.is_empty() {
    goods = commonest(swapped.flat_map(swapped_lines))
    complaints.push("made do without {goods} in {swapped.size.with_noun("meal", "meals")}")
  }

  "In {visits.size.with_noun("visit", "visits")} they {complaints.join(", and ")}."
}

// Names the goods that these lines wanted, with the most wanted first.
fn commonest(lines: [Line]) -> Text {
  var counts = Map<Good, Int>()
  for line in lines { counts.increment(line.wanted) }
  listed(counts.entry_list().sorted_by(it => -it.value).map(it => it.key.in_words()), "and")
}

// One errand in a sentence.
pub fn story(errand: Errand) -> Text {
  meal = errand.meal.words()
  match errand.outcome() {
    :as_wanted => "Got everything for {meal}."
    :swapped => {
      swaps = swapped_lines(errand)
        .filter_map(it => "{(try it.found).in_words()} for {it.wanted.in_words()}")
      "Made do for {meal}, with {listed(swaps, "and")}."
    }
    :gave_up =>
      "Gave up on {meal}: no {listed(missing_lines(errand).map(it => it.wanted.in_words()), "or")}."
  }
}

fn missing_lines(errand: Errand) -> List<Line> { errand.lines.filter(line => line.found is none) }

fn swapped_lines(errand: Errand) -> List<Line> {
  errand.lines.filter(line => line.found is some(good) and good != line.wanted)
}

fn listed(items: [Text], conjunction: Str) -> Text {
  if items.size < 2 { return items.join("") }
  "{items[..items.size - 1].join(", ")} {conjunction} {items[items.size - 1]}"
}
