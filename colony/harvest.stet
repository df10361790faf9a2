// Chooses combs to harvest, cuts them, and prices the wax.

import ./combs { Combs }
import ./rates { Rates }
import ./units { Count, Food, Mg }

// What it takes the bees to build some comb.
pub data WaxCost {
  cells: Count,
  wax_mg: Mg,
  // The honey that the bees eat to make the wax.
  honey_mg: Mg,
  // The work, counted as one bee for one day.
  builder_days: Count,
}

// The result of cutting some combs, each of them whole.
pub data Harvest {
  bars: List<Int>,
  taken: Food,
  // The part of the honey taken that wasn't sealed yet, and so may ferment.
  unsealed_mg: Mg,
  // The food that stays in the hive.
  left: Food,
  rebuilding: WaxCost,
}

// Whether this is what its cells really take. The work is rounded up to a whole day.
pub spec fn WaxCost.is_priced_by(self, rates: Rates) -> Bool {
  @wax_mg == @cells * rates.cell_wax_mg
    and @honey_mg == @wax_mg * rates.honey_per_wax
    and (@builder_days - 1) * rates.builder_wax_mg < @wax_mg <= @builder_days * rates.builder_wax_mg
}

pub fn wax_cost(cells: Count, rates: Rates) -> WaxCost {
  claim result.cells == cells and result.is_priced_by(rates)

  WaxCost {
    cells,
    wax_mg: cells * rates.cell_wax_mg,
    honey_mg: cells * rates.cell_cost_mg(),
    builder_days: rates.builders_for(cells),
  }
}

// Works forward from the back of the hive, and picks each ripe comb that can be spared.
pub fn choose_bars(combs: Combs, leave_mg: Mg, rates: Rates) -> List<Int> {
  claim every bar in result {
    combs.can_cut(bar) and combs.bars[bar].is_ripe(rates.ripe_percent)
  }

  claim combs.honey_on(result) <= max(combs.honey() - leave_mg, 0)

  // A ripe comb is passed over only if it would take too much.
  claim every bar in 0..combs.bars.size {
    if combs.bars[bar].is_ripe(rates.ripe_percent) and not result.has(bar) {
      combs.honey_on(result) + combs.bars[bar].honey_mg > combs.honey() - leave_mg
    }
  }

  var chosen = List<Int>(), spare_mg = combs.stores().honey_mg - leave_mg
  for bar, comb in reverse combs.bars {
    invariant spare_mg == combs.honey() - leave_mg - combs.honey_on(chosen)
    invariant every seen in bar..combs.bars.size {
      if combs.bars[seen].is_ripe(rates.ripe_percent) and not chosen.has(seen) {
        combs.bars[seen].honey_mg > spare_mg
      }
    }

    if comb.is_ripe(rates.ripe_percent) and comb.honey_mg <= spare_mg {
      chosen.push(bar)
      spare_mg -= comb.honey_mg
    }
  }

  chosen
}

pub fn cut_bars(edit combs: Combs, bars: [Int], rates: Rates) -> Harvest {
  proved require every bar in bars { combs.can_cut(bar) }
  claim combs.has_young_of(old combs) and combs.growing_days == old combs.growing_days
  claim result.bars == bars and result.left == combs.stores()
  claim combs.honey() == (old combs).honey() - result.taken.honey_mg
  claim combs.pollen() == (old combs).pollen() - result.taken.pollen_mg
  claim combs.cells() == (old combs).cells() - result.rebuilding.cells
  claim result.taken.honey_mg <= (old combs).honey_on(bars)
  claim result.rebuilding.is_priced_by(rates)
  claim combs.cells_to_rebuild == old combs.cells_to_rebuild + result.rebuilding.cells
  claim combs.is_cut_from(old combs, bars)

  var taken = Food {}, unsealed_mg: Mg = 0, cells: Count = 0
  for at, bar in bars {
    invariant combs.has_young_of(old combs)
    invariant every each in 0..combs.bars.size {
      combs.bars[each].honey_mg <= (old combs).bars[each].honey_mg
    }

    invariant taken.honey_mg <= (old combs).honey_on(bars[..at])
    invariant combs.is_cut_from(old combs, bars[..at])

    comb = combs.cut(bar)
    taken = taken.plus(Food { honey_mg: comb.honey_mg, pollen_mg: comb.pollen_mg })
    unsealed_mg += comb.honey_mg - comb.sealed_mg
    cells += comb.cells
  }

  Harvest { bars, taken, unsealed_mg, left: combs.stores(), rebuilding: wax_cost(cells, rates) }
}
