// Shows what each comb holds, and which combs are ripe.

part of hive

// One bar's comb. Its cells are counted by what they hold.
pub data CombView {
  young_cells: Count,
  pollen_cells: Count,
  honey_cells: Count,
  empty_cells: Count,
  honey_mg: Mg,
  // The part of the honey that's capped with wax.
  sealed_mg: Mg,
  is_ripe: Bool,
}

// Each food is shown in the fewest cells that would hold it, at 230 mg of pollen or 330 mg of honey
// to a cell. Those are written out, so that a slip in the code's constants fails the proof.
spec fn CombView.shows(self, comb: Comb) -> Bool {
  @young_cells == comb.young.sum()
    and 230 * (@pollen_cells - 1) < comb.pollen_mg <= 230 * @pollen_cells
    and 330 * (@honey_cells - 1) < comb.honey_mg <= 330 * @honey_cells
    and @honey_mg == comb.honey_mg
    and @sealed_mg == comb.sealed_mg
}

// Whether this bar's comb is ripe, by the caller's own `ripe_percent`.
spec fn Hive.has_ripe_comb(self, bar: Int) -> Bool {
  0 <= bar < @combs.bars.size and @combs.bars[bar].counts_as_ripe(@rates.ripe_percent)
}

// Whether these are all of the ripe bars and no others, each once, from the entrance backward.
spec fn Hive.lists_ripe_bars(self, bars: [Int]) -> Bool {
  (every bar in bars { @has_ripe_comb(bar) })
    and (every bar in 0..@combs.bars.size { not @has_ripe_comb(bar) or bars.has(bar) })
    and every at in 1..bars.size { bars[at - 1] < bars[at] }
}

// Lists every bar, from bar 0 at the entrance to the back of the hive.
export fn Hive.combs(self) -> List<CombView> {
  // **One thing to a cell.**
  claim result.size == @combs.bars.size
  claim every bar, view in result {
    view.young_cells + view.pollen_cells + view.honey_cells + view.empty_cells
      == @combs.bars[bar].cells
  }

  // **The young are never harvested.**
  claim every view in result {
    if view.is_ripe { view.young_cells == 0 }
  }

  // Each view shows what its comb really holds.
  claim every bar, view in result { view.shows(@combs.bars[bar]) }
  claim every bar, view in result { view.is_ripe == @has_ripe_comb(bar) }

  @combs.bars.map(comb => CombView {
    young_cells: comb.young_cells(),
    pollen_cells: comb.pollen_cells(),
    honey_cells: comb.honey_cells(),
    empty_cells: comb.empty_cells(),
    honey_mg: comb.honey_mg,
    sealed_mg: comb.sealed_mg,
    is_ripe: comb.is_ripe(@rates.ripe_percent),
  })
}

// Lists the bars whose combs are ready to harvest, whether or not the colony can spare them.
export fn Hive.ripe_bars(self) -> List<Int> {
  // **The young are never harvested.**
  claim @lists_ripe_bars(result)

  var ripe = List<Int>()
  for bar, comb in @combs.bars {
    if comb.is_ripe(@rates.ripe_percent) { ripe.push(bar) }
  }

  ripe
}
