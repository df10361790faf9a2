// The row of combs in a hive. Bar 0 is by the entrance. The queen lays as near to it as she can,
// pollen goes beside the young, and honey goes at the back, where it can be harvested.

import ./comb { Comb }
import ./units { Count, Food, Mg }

pub type Combs {
  pub readonly bars: List<Comb>,
  pub readonly full_size: Count,
  pub readonly growing_days: Count,
}
  claim @growing_days > 0
  claim every comb in @bars {
    comb.young.size == @growing_days and comb.cells <= @full_size
  }
  claim every method {
    @bars.size == old @bars.size
      and @growing_days == old @growing_days
      and @full_size == old @full_size
  }

// Returns a row of bare bars.
pub fn Combs.new(bars: Count, full_size: Count, growing_days: Count) -> Combs {
  require growing_days > 0
  claim result.growing_days == growing_days and result.stores() == Food {}
  claim every comb in result.bars {
    every count in comb.young { count == 0 }
  }

  Combs { bars: List.filled(bars, Comb.new(growing_days)), full_size, growing_days }
}

pub fn Combs.stores(self) -> Food {
  Food { honey_mg: @bars.sum(comb => comb.honey_mg), pollen_mg: @bars.sum(comb => comb.pollen_mg) }
}

pub fn Combs.empty_cells(self) -> Count { @bars.sum(comb => comb.empty_cells()) }
pub fn Combs.unbuilt_cells(self) -> Count { @bars.sum(comb => @full_size - comb.cells) }

// Counts the young that are at least `from` days old, and less than `to`.
pub fn Combs.young_between(self, from: Count, to: Count) -> Count {
  require from <= to <= @growing_days

  @bars.sum(comb => comb.young[from..to].sum())
}

pub spec fn Combs.honey(self) -> Int { @bars.sum(comb => comb.honey_mg) }
pub spec fn Combs.pollen(self) -> Int { @bars.sum(comb => comb.pollen_mg) }
pub spec fn Combs.cells(self) -> Int { @bars.sum(comb => comb.cells) }

// The young that have been through every day of every stage.
pub spec fn Combs.fully_grown(self) -> Int { @bars.sum(comb => comb.young.last() else 0) }

pub spec fn Combs.has_young_of(self, other: Combs) -> Bool {
  @bars.size == other.bars.size
    and every bar in 0..@bars.size { @bars[bar].young == other.bars[bar].young }
}

// Makes the young and the honey a day older, and returns how many adults emerge.
pub fn Combs.grow(edit self, ripening_days: Count) -> Count {
  require ripening_days > 0
  claim result == (old self).fully_grown()
  claim every bar in 0..@bars.size {
    every age in 1..@growing_days { @bars[bar].young[age] == (old @bars)[bar].young[age - 1] }
  }

  claim @honey() == (old self).honey()
    and @pollen() == (old self).pollen()
    and @cells() == (old self).cells()

  var emerged = 0
  for edit comb in @bars {
    emerged += comb.grow()
    comb.ripen(ripening_days)
  }

  emerged
}

// Each of the methods below does as much as it can of what's asked, and returns how much that was.

// The bees finish one comb before they begin the next.
pub fn Combs.build(edit self, wanted: Count) -> Count {
  claim result <= wanted and @cells() == (old self).cells() + result
  claim @has_young_of(old self)
  claim @honey() == (old self).honey() and @pollen() == (old self).pollen()

  var left: Count = wanted
  for edit comb in @bars { left -= comb.build(left, @full_size) }
  wanted - left
}

pub fn Combs.lay(edit self, eggs: Count) -> Count {
  claim every bar in 0..@bars.size {
    every age in 1..@growing_days { @bars[bar].young[age] == (old @bars)[bar].young[age] }
  }

  claim @honey() == (old self).honey()
    and @pollen() == (old self).pollen()
    and @cells() == (old self).cells()

  var left: Count = eggs
  for edit comb in @bars { left -= comb.lay(left) }
  eggs - left
}

// Gives up young of one age, from the edge of the nest inward.
pub fn Combs.lose_young(edit self, age: Count, count: Count) -> Count {
  require age < @growing_days
  claim result <= count
  claim every bar in 0..@bars.size {
    every each in 0..@growing_days { @bars[bar].young[each] <= (old @bars)[bar].young[each] }
  }

  claim @honey() == (old self).honey()
    and @pollen() == (old self).pollen()
    and @cells() == (old self).cells()

  var left: Count = count
  for edit comb in reverse @bars { left -= comb.lose_young(age, left) }
  count - left
}

pub fn Combs.store_pollen(edit self, offered_mg: Mg) -> Mg {
  claim result <= offered_mg and @pollen() == (old self).pollen() + result
  claim @has_young_of(old self)
  claim @honey() == (old self).honey() and @cells() == (old self).cells()

  var left: Mg = offered_mg
  for edit comb in @bars { left -= comb.store_pollen(left) }
  offered_mg - left
}

pub fn Combs.store_honey(edit self, offered_mg: Mg) -> Mg {
  claim result <= offered_mg and @honey() == (old self).honey() + result
  claim @has_young_of(old self)
  claim @pollen() == (old self).pollen() and @cells() == (old self).cells()

  var left: Mg = offered_mg
  for edit comb in reverse @bars { left -= comb.store_honey(left) }
  offered_mg - left
}

// Pollen is used from the back, which clears the honey combs of it.
pub fn Combs.take_pollen(edit self, wanted_mg: Mg) -> Mg {
  claim result == min(wanted_mg, (old self).pollen()) and @pollen() == (old self).pollen() - result
  claim @has_young_of(old self)
  claim @honey() == (old self).honey() and @cells() == (old self).cells()

  var left: Mg = wanted_mg
  for edit comb in reverse @bars { left -= comb.take_pollen(left) }
  wanted_mg - left
}

// Honey is used from the front, which makes room for the queen.
pub fn Combs.take_honey(edit self, wanted_mg: Mg) -> Mg {
  claim result == min(wanted_mg, (old self).honey()) and @honey() == (old self).honey() - result
  claim @has_young_of(old self)
  claim @pollen() == (old self).pollen() and @cells() == (old self).cells()

  var left: Mg = wanted_mg
  for edit comb in @bars { left -= comb.take_honey(left) }
  wanted_mg - left
}
