// The row of combs in a hive. Bar 0 is by the entrance. The queen lays as near to it as she can,
// pollen goes beside the young, and honey goes at the back, where it can be harvested.

import ./comb { Comb }
import ./units { Count, Food, Mg }

pub type Combs {
  pub readonly bars: List<Comb>,
  pub readonly full_size: Count,
  pub readonly growing_days: Count,
  // The cells that were cut at harvest, less those that have been built since.
  pub readonly cells_to_rebuild: Count = 0,
}
  claim @growing_days > 0
  claim every comb in @bars {
    comb.young.size == @growing_days and comb.cells <= @full_size
  }
  claim every method {
    @bars.size == old @bars.size
      and @growing_days == old @growing_days
      and @full_size == old @full_size
  }

// Returns a row of bare bars.
pub fn Combs.new(bars: Count, full_size: Count, growing_days: Count) -> Combs {
  require growing_days > 0
  claim result.bars.size == bars and result.full_size == full_size
  claim result.growing_days == growing_days and result.honey() == 0 and result.pollen() == 0
  claim every comb in result.bars {
    every count in comb.young { count == 0 }
  }

  Combs { bars: List.filled(bars, Comb.new(growing_days)), full_size, growing_days }
}

pub fn Combs.stores(self) -> Food {
  claim result.honey_mg == @honey() and result.pollen_mg == @pollen()

  Food { honey_mg: @bars.sum(comb => comb.honey_mg), pollen_mg: @bars.sum(comb => comb.pollen_mg) }
}

pub fn Combs.capacity(self) -> Count { @bars.size * @full_size }
pub fn Combs.built_cells(self) -> Count { @bars.sum(comb => comb.cells) }
pub fn Combs.used_cells(self) -> Count { @built_cells() - @empty_cells() }
pub fn Combs.empty_cells(self) -> Count { @bars.sum(comb => comb.empty_cells()) }

pub fn Combs.unbuilt_cells(self) -> Count {
  claim result == @bars.size * @full_size - @cells()

  @bars.sum(comb => @full_size - comb.cells)
}

// Counts the young that are at least `from` days old, and less than `to`.
pub fn Combs.young_between(self, from: Count, to: Count) -> Count {
  require from <= to <= @growing_days
  claim result == @younger_than(to) - @younger_than(from)

  @bars.sum(comb => comb.young[from..to].sum())
}

pub spec fn Combs.honey(self) -> Int { @bars.sum(comb => comb.honey_mg) }
pub spec fn Combs.pollen(self) -> Int { @bars.sum(comb => comb.pollen_mg) }
pub spec fn Combs.cells(self) -> Int { @bars.sum(comb => comb.cells) }
pub spec fn Combs.room(self) -> Int { @bars.sum(comb => comb.room()) }

pub spec fn Combs.younger_than(self, age: Int) -> Int { @bars.sum(comb => comb.younger_than(age)) }

pub spec fn Combs.aged(self, age: Int) -> Int { @younger_than(age + 1) - @younger_than(age) }

// The young that have been through every day of every stage.
pub spec fn Combs.fully_grown(self) -> Int { @bars.sum(comb => comb.young.last() else 0) }

pub spec fn Combs.has_young_of(self, other: Combs) -> Bool {
  @bars.size == other.bars.size
    and every bar in 0..@bars.size { @bars[bar].young == other.bars[bar].young }
}

pub proof fn older_young_add_to_the_count(combs: Combs, from: Int, to: Int) {
  require from <= to
  claim 0 <= combs.younger_than(from) <= combs.younger_than(to)
}

pub proof fn no_young_means_none_on_any_comb(combs: Combs) {
  claim if combs.younger_than(combs.growing_days) == 0 {
    every comb in combs.bars {
      every count in comb.young { count == 0 }
    }
  }
}

pub proof fn same_young_count_the_same(combs: Combs, other: Combs, age: Int) {
  about combs.has_young_of(other), combs.younger_than(age)
  claim if combs.has_young_of(other) { combs.younger_than(age) == other.younger_than(age) }
}

pub proof fn same_young_emerge_alike(combs: Combs, other: Combs) {
  claim if combs.has_young_of(other) { combs.fully_grown() == other.fully_grown() }
}

pub spec fn Combs.has_food_of(self, other: Combs) -> Bool {
  @honey() == other.honey() and @pollen() == other.pollen()
}

pub spec fn Combs.has_wax_of(self, other: Combs) -> Bool {
  @cells() == other.cells() and @cells_to_rebuild == other.cells_to_rebuild
}

// Whether no comb has gained any young, other than new eggs.
pub spec fn Combs.has_no_more_young_than(self, other: Combs) -> Bool {
  @bars.size == other.bars.size
    and @growing_days == other.growing_days
    and every bar in 0..@bars.size {
      every age in 1..@growing_days { @bars[bar].young[age] <= other.bars[bar].young[age] }
    }
}

pub spec fn Combs.is_full(self) -> Bool {
  every comb in @bars { comb.is_full() }
}

pub spec fn Combs.honey_on(self, bars: [Int]) -> Int {
  bars.sum(bar => @bars.get(bar)?.honey_mg else 0)
}

pub spec fn Combs.can_cut(self, bar: Int) -> Bool {
  0 <= bar < @bars.size and every count in @bars[bar].young { count == 0 }
}

// Whether these are the other combs, with those bars bare and the rest untouched.
pub spec fn Combs.is_cut_from(self, other: Combs, cut: [Int]) -> Bool {
  @bars.size == other.bars.size and every bar in 0..@bars.size {
    if cut.has(bar) { @bars[bar].cells == 0 } else { identical(@bars[bar], other.bars[bar]) }
  }
}

// Cuts a comb from its bar, and returns it.
pub fn Combs.cut(edit self, bar: Int) -> Comb {
  // **The young are never harvested.**
  proved require @can_cut(bar)

  comb = replace(edit @bars[bar], Comb.new(@growing_days))
  @cells_to_rebuild += comb.cells
  comb
}

// Makes the young a day older, and returns how many adults emerge.
pub fn Combs.grow(edit self) -> Count {
  claim result == (old self).fully_grown()
  claim every age in 1..=@growing_days { @younger_than(age) == (old self).younger_than(age - 1) }
  claim @younger_than(@growing_days) == (old self).younger_than(@growing_days) - result
  claim every bar in 0..@bars.size {
    every age in 1..@growing_days { @bars[bar].young[age] == (old @bars)[bar].young[age - 1] }
  }

  claim @has_food_of(old self) and @cells() == (old self).cells()

  var emerged = 0
  for edit comb in @bars { emerged += comb.grow() }
  emerged
}

pub fn Combs.ripen(edit self, ripening_days: Count) {
  require ripening_days > 0
  claim @has_young_of(old self) and @has_food_of(old self) and @cells() == (old self).cells()
  claim @fully_grown() == (old self).fully_grown()

  for edit comb in @bars { comb.ripen(ripening_days) }
}

// Each of the methods below does as much as it can of what's asked, and returns how much that was.

// The bees finish one comb before they begin the next.
pub fn Combs.build(edit self, wanted: Count) -> Count {
  claim result == min(wanted, @bars.size * @full_size - (old self).cells())
  claim @cells() == (old self).cells() + result
  claim @cells_to_rebuild == max(old @cells_to_rebuild - result, 0)
  claim @has_young_of(old self) and @has_food_of(old self)

  var left: Count = wanted
  for edit comb in @bars { left -= comb.build(left, @full_size) }
  built = wanted - left
  @cells_to_rebuild = max(@cells_to_rebuild - built, 0)
  built
}

pub fn Combs.lay(edit self, eggs: Count) -> Count {
  claim result == min(eggs, (old self).empty_cells())
  claim result == eggs or @is_full()
  claim every age in 1..=@growing_days {
    @younger_than(age) == (old self).younger_than(age) + result
  }

  claim every bar in 0..@bars.size {
    every age in 1..@growing_days { @bars[bar].young[age] == (old @bars)[bar].young[age] }
  }

  claim @has_food_of(old self) and @cells() == (old self).cells()

  var left: Count = eggs
  for bar, edit comb in @bars {
    invariant left == max(eggs - (old @bars)[..bar].sum(each => each.empty_cells()), 0)
    invariant left == 0 or every seen in 0..bar { @bars[seen].is_full() }

    left -= comb.lay(left)
  }

  eggs - left
}

// Puts young that are listed by age into the combs, from the entrance backward and oldest first.
pub fn Combs.place_young(edit self, by_age: [Count]) -> Count {
  require by_age.size == @growing_days
  claim result == min(by_age.sum(), (old self).room())
  claim if result == by_age.sum() {
    every age in 0..=@growing_days {
      @younger_than(age) == (old self).younger_than(age) + by_age[..age].sum()
    }
  }

  claim @has_food_of(old self) and @cells() == (old self).cells()

  var waiting = copy by_age, placed: Count = 0
  for bar, edit comb in @bars {
    invariant waiting.size == by_age.size and waiting.sum() + placed == by_age.sum()
    invariant placed == min(by_age.sum(), (old @bars)[..bar].sum(each => each.room()))
    invariant every age in 0..=@growing_days {
      @younger_than(age) + waiting[..age].sum()
        == (old self).younger_than(age) + by_age[..age].sum()
    }

    placed += comb.place_young(edit waiting)
  }

  placed
}

// Gives up young that are at least `from` days old and less than `to`. The youngest go first, and
// among those of one age, the farthest from the entrance.
pub fn Combs.lose_young(edit self, from: Count, to: Count, count: Count) -> Count {
  require from <= to <= @growing_days
  claim result == min(count, (old self).younger_than(to) - (old self).younger_than(from))
  claim every age in 0..=from { @younger_than(age) == (old self).younger_than(age) }
  claim every age in to..=@growing_days {
    @younger_than(age) == (old self).younger_than(age) - result
  }

  claim every bar in 0..@bars.size {
    every age in 0..@growing_days { @bars[bar].young[age] <= (old @bars)[bar].young[age] }
  }

  claim @has_food_of(old self) and @cells() == (old self).cells()

  var left: Count = count
  for age in from..to {
    invariant every other in age..=@growing_days {
      @younger_than(other) == (old self).younger_than(other) - (count - left)
    }

    left -= @lose_young_aged(age, left)
  }

  count - left
}

fn Combs.lose_young_aged(edit self, age: Count, count: Count) -> Count {
  require age < @growing_days
  claim result == min(count, (old self).younger_than(age + 1) - (old self).younger_than(age))
  claim every other in 0..=@growing_days {
    @younger_than(other) == (old self).younger_than(other) - if other > age { result } else { 0 }
  }

  claim every bar in 0..@bars.size {
    every other in 0..@growing_days { @bars[bar].young[other] <= (old @bars)[bar].young[other] }
  }

  claim @has_food_of(old self) and @cells() == (old self).cells()

  var left: Count = count
  for bar, edit comb in reverse @bars {
    invariant left == max(
      count - (old @bars)[bar..].sum(each => each.younger_than(age + 1) - each.younger_than(age)),
      0,
    )
    invariant every other in 0..=@growing_days {
      @younger_than(other)
        == (old self).younger_than(other) - if other > age { count - left } else { 0 }
    }

    left -= comb.lose_young(age, left)
  }

  count - left
}

pub fn Combs.store(edit self, offered: Food) -> Food {
  claim @honey() == (old self).honey() + result.honey_mg
  claim @pollen() == (old self).pollen() + result.pollen_mg
  claim result == offered or @is_full()
  claim if (old self).is_full() { @is_full() }
  claim @has_young_of(old self) and @cells() == (old self).cells()

  var left = offered
  for bar, edit comb in @bars {
    invariant left.pollen_mg == 0 or every seen in 0..bar { @bars[seen].is_full() }
    invariant not (old self).is_full() or @is_full()

    left.pollen_mg -= comb.store_pollen(left.pollen_mg)
  }

  for bar, edit comb in reverse @bars {
    invariant left.honey_mg == 0 or every seen in bar..@bars.size { @bars[seen].is_full() }
    invariant (left.pollen_mg == 0 and not (old self).is_full()) or @is_full()

    left.honey_mg -= comb.store_honey(left.honey_mg)
  }

  offered.minus(left)
}

// Each food is used from the end where it doesn't belong, which makes room for the queen and clears
// the honey combs of pollen.
pub fn Combs.withdraw(edit self, wanted: Food) -> Food {
  claim result.honey_mg == min(wanted.honey_mg, (old self).honey())
  claim result.pollen_mg == min(wanted.pollen_mg, (old self).pollen())
  claim @honey() == (old self).honey() - result.honey_mg
  claim @pollen() == (old self).pollen() - result.pollen_mg
  claim @has_young_of(old self) and @cells() == (old self).cells()

  var left = wanted
  for edit comb in reverse @bars { left.pollen_mg -= comb.take_pollen(left.pollen_mg) }
  for edit comb in @bars { left.honey_mg -= comb.take_honey(left.honey_mg) }
  wanted.minus(left)
}
