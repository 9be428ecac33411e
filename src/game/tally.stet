import server/store
import ./goods { Good }

// A count of packs for each good.
pub type Tally { counts: Map<Good, Int> = Map() }
pub Tally is store.Row, Equal

pub fn Tally.new() -> Tally { Tally {} }

pub fn Tally.of(self, good: Good) -> Int { @counts.get(good) else 0 }

pub fn Tally.add(edit self, good: Good, packs: Int) {
  claim every other: Good {
    @of(other) == (old self).of(other) + if other == good { packs } else { 0 }
  }

  @counts[good] = @of(good) + packs
}
