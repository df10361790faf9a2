// The comb on one top bar.

import ./units { Count, Mg }

// What one cell holds. Spec functions write these out as 330 and 230, so that a slip here fails a
// proof, and doesn't change the code and its claims together.
pub const honey_per_cell_mg = 330
pub const pollen_per_cell_mg = 230

// Cells are counted, and have no positions. Each food is packed into as few cells as will hold it,
// and a cell that's partly filled is taken.
pub type Comb {
  pub readonly cells: Count = 0,
  // The number of young of each age in days. Those of the last age emerge tomorrow.
  pub readonly young: List<Count>,
  pub readonly pollen_mg: Mg = 0,
  pub readonly honey_mg: Mg = 0,
  // The part of the honey that has dried and been capped with wax.
  pub readonly sealed_mg: Mg = 0,
}
  // **One thing to a cell.**
  claim @young.sum()
      + @pollen_mg.ceil_div(pollen_per_cell_mg)
      + @honey_mg.ceil_div(honey_per_cell_mg)
    <= @cells
  claim @sealed_mg <= @honey_mg and @young.size > 0

// Returns a bare bar, for bees that take this long to grow from egg to adult.
pub fn Comb.new(growing_days: Count) -> Comb {
  require growing_days > 0
  claim result.young.size == growing_days and every count in result.young { count == 0 }

  Comb { young: List.filled(growing_days, 0) }
}

pub fn Comb.young_cells(self) -> Count { @young.sum() }
pub fn Comb.pollen_cells(self) -> Count { @pollen_mg.ceil_div(pollen_per_cell_mg) }
pub fn Comb.honey_cells(self) -> Count { @honey_mg.ceil_div(honey_per_cell_mg) }

pub fn Comb.empty_cells(self) -> Count {
  @cells - @young_cells() - @pollen_cells() - @honey_cells()
}

// The empty cells, in numbers that can't overflow. A cell holds 230 mg of pollen or 330 mg of
// honey. This and `is_full` don't use the constants, since they check the code that does.
pub spec fn Comb.room(self) -> Int {
  @cells - @young.sum() - @pollen_mg.ceil_div(230) - @honey_mg.ceil_div(330)
}

pub spec fn Comb.is_full(self) -> Bool {
  @young.sum() + @pollen_mg.ceil_div(230) + @honey_mg.ceil_div(330) == @cells
}

pub spec fn Comb.younger_than(self, age: Int) -> Int { @young[..age.clamp(0, @young.size)].sum() }

pub fn Comb.has_young(self) -> Bool { @young.any(count => count > 0) }

// The rule for ripeness, as NOTES.md gives it. It's kept apart from the code that it checks, and so
// it writes out the 330 mg of honey that a cell holds.
pub spec fn Comb.counts_as_ripe(self, ripe_percent: Int) -> Bool {
  (every count in @young { count == 0 })
    and @sealed_mg > 0
    and 100 * @sealed_mg >= ripe_percent * 330 * @cells
}

// A comb is ripe when it has no young, and sealed honey fills at least this much of it.
pub fn Comb.is_ripe(self, ripe_percent: Count) -> Bool {
  claim result == @counts_as_ripe(ripe_percent)

  // **The young are never harvested.**
  claim if result {
    every count in @young { count == 0 }
  }

  not @has_young()
    and @sealed_mg > 0
    and @sealed_mg * 100 >= @cells * honey_per_cell_mg * ripe_percent
}

// Makes the young a day older, and returns how many emerge as adults.
pub fn Comb.grow(edit self) -> Count {
  // **No bee from nowhere.**
  claim [0] + old @young == @young + [result]
  claim every age in 1..=@young.size { @younger_than(age) == (old self).younger_than(age - 1) }
  claim @younger_than(@young.size) == (old self).younger_than(@young.size) - result

  emerged = @young.remove(@young.size - 1)
  @young.insert(0, 0)
  emerged
}

// Seals a day's share of the open honey.
pub fn Comb.ripen(edit self, ripening_days: Count) {
  require ripening_days > 0

  @sealed_mg += (@honey_mg - @sealed_mg).ceil_div(ripening_days)
}

// Each of the methods below does as much as it can of what's asked, and returns how much that was.

pub fn Comb.build(edit self, wanted: Count, full_size: Count) -> Count {
  built = min(wanted, max(full_size - @cells, 0))
  @cells += built
  built
}

pub fn Comb.lay(edit self, eggs: Count) -> Count {
  claim every age in 1..=@young.size { @younger_than(age) == (old self).younger_than(age) + result }

  laid = min(eggs, @empty_cells())
  @young[0] += laid
  laid
}

// Moves young that are waiting for a cell into this comb, oldest first. They're listed by age.
pub fn Comb.place_young(edit self, edit waiting: List<Count>) -> Count {
  require waiting.size == @young.size
  claim result == min((old waiting).sum(), (old self).room())
  claim waiting.size == old waiting.size and waiting.sum() == (old waiting).sum() - result
  claim every age in 0..=@young.size {
    @younger_than(age) + waiting[..age].sum()
      == (old self).younger_than(age) + (old waiting)[..age].sum()
  }

  room = @empty_cells()
  var placed: Count = 0
  for age in reverse 0..waiting.size {
    invariant placed == min((old waiting)[age..].sum(), room)

    moved = min(waiting[age], room - placed)
    waiting[age] -= moved
    @young[age] += moved
    placed += moved
  }

  placed
}

pub fn Comb.lose_young(edit self, age: Count, count: Count) -> Count {
  require age < @young.size
  claim result == min(count, (old self).younger_than(age + 1) - (old self).younger_than(age))
  claim every other in 0..=@young.size {
    @younger_than(other) == (old self).younger_than(other) - if other > age { result } else { 0 }
  }

  lost = min(count, @young[age])
  @young[age] -= lost
  lost
}

pub fn Comb.store_pollen(edit self, offered_mg: Mg) -> Mg {
  claim if result < offered_mg or (old self).is_full() { @is_full() }

  stored = min(offered_mg, (@pollen_cells() + @empty_cells()) * pollen_per_cell_mg - @pollen_mg)
  @pollen_mg += stored
  stored
}

pub fn Comb.store_honey(edit self, offered_mg: Mg) -> Mg {
  claim if result < offered_mg or (old self).is_full() { @is_full() }

  stored = min(offered_mg, (@honey_cells() + @empty_cells()) * honey_per_cell_mg - @honey_mg)
  @honey_mg += stored
  stored
}

pub fn Comb.take_pollen(edit self, wanted_mg: Mg) -> Mg {
  taken = min(wanted_mg, @pollen_mg)
  @pollen_mg -= taken
  taken
}

// The bees use open honey before they uncap any.
pub fn Comb.take_honey(edit self, wanted_mg: Mg) -> Mg {
  taken = min(wanted_mg, @honey_mg)
  @honey_mg -= taken
  @sealed_mg = min(@sealed_mg, @honey_mg)
  taken
}
