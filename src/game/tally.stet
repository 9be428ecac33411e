import server/store
import ./goods { Good }

// A count of packs for each good.
pub type Tally { counts: Map<Good, Int> = Map() }
pub Tally is store.Row, Equal

pub fn Tally.new() -> Tally { Tally {} }

pub fn Tally.of(self, good: Good) -> Int { @counts.get(good) else 0 }

pub fn Tally.add(edit self, good: Good, packs: Int) {
  claim every other: Good {
    @of(other) == (old self).of(other) + if other == good { packs } else { 0 }
  }

  @counts[good] = @of(good) + packs
}

// A Map remembers the order that its keys came in, and which of them came with a count of 0. This
// has the same counts, and nothing of how they were reached.
pub fn Tally.tidied(self) -> Tally {
  claim every good: Good { result.of(good) == @of(good) }

  tally_of(Good.all.map(good => (good, @of(good))))
}

fn tally_of(counts: [(Good, Int)]) -> Tally { Tally { counts: Map.of_pairs(counts) } }

pub proof fn tidied_alike(a: Tally, b: Tally) {
  require every good: Good { a.of(good) == b.of(good) }
  claim identical(a.tidied(), b.tidied())
}
