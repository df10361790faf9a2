import ./colony/harvest { WaxCost }
import ./colony/units { Food }
import ./hive
import ./samples { colony_in_dearth, live, new_colony }

const comb_mg = 6000 * 330

test "advice takes ripe combs from the back, down to the amount to leave" {
  colony = colony_in_dearth(3 * comb_mg + comb_mg / 2)
  expect colony.ripe_bars() == [7, 8, 9]
  expect colony.advise_harvest(0).bars == [9, 8, 7]
  expect colony.advise_harvest(comb_mg + comb_mg / 2).bars == [9, 8]
  expect colony.advise_harvest(comb_mg + comb_mg / 2 + 1).bars == [9]
  expect colony.advise_harvest(Int.max_value()).bars.is_empty()
}

test "a lighter comb is advised when a full one can't be spared" {
  colony = colony_in_dearth(comb_mg + comb_mg * 4 / 5)
  expect colony.advise_harvest(comb_mg).bars == [8]
}

test "a harvest says what was taken and what the wax will cost" {
  var colony = colony_in_dearth(2 * comb_mg)
  cut = colony.harvest([9])
  expect cut.taken == Food { honey_mg: comb_mg } and cut.left == Food { honey_mg: comb_mg }
  expect cut.rebuilding
    == WaxCost { cells: 6000, wax_mg: 90_000, honey_mg: 630_000, builder_days: 11_250 }
  expect colony.combs()[9] == colony.combs()[23]
}

test "a bar that's named twice, or is bare, adds nothing" {
  var colony = colony_in_dearth(2 * comb_mg)
  cut = colony.harvest([9, 9, 20])
  expect cut.taken.honey_mg == comb_mg and cut.rebuilding.cells == 6000
}

test "a harvest with one bad bar cuts nothing" {
  var colony = new_colony()
  _ = live(edit colony, 90)
  before = colony.combs()
  ripe = colony.ripe_bars()[0]
  expect colony.harvest([ripe, 0]) fails :holds_young(0)
  expect colony.harvest([ripe, 24]) fails :no_such_bar(24)
  expect colony.harvest([-1]) fails :no_such_bar(-1)
  expect colony.combs() == before
}

test "an unripe comb may be cut, and its open honey is reported" {
  var colony = new_colony()
  _ = live(edit colony, 50)
  bar = colony.combs()
      .find_where(comb => comb.young_cells == 0 and comb.honey_mg > 0 and not comb.is_ripe)
    else panic("the flow is on")
  comb = colony.combs()[bar]
  expect colony.harvest([bar]).unsealed_mg == comb.honey_mg - comb.sealed_mg > 0
}

test "rebuilding a full hive costs exactly what the harvest said" {
  var colony = new_colony(hive.HiveSize { bars: 8 })
  _ = live(edit colony, 55)
  expect colony.combs()
    .all(comb => comb.young_cells + comb.pollen_cells + comb.honey_cells + comb.empty_cells == 6000)
  cut = colony.harvest_leaving(0)
  days = live(edit colony, 365)
  expect cut.rebuilding.cells > 0
  expect days.sum(day => day.wax_honey_mg) == cut.rebuilding.honey_mg
  expect days[0].still_to_rebuild.cells == cut.rebuilding.cells - days[0].cells_built
  expect days[364].still_to_rebuild.cells == 0
}

test "a harvest does just what the advice said" (visits: List<(u8, u8)>) {
  var colony = new_colony()
  for (days, leave_hectograms) in visits.first_items(5) {
    _ = live(edit colony, days)
    advice = colony.advise_harvest(Int(leave_hectograms) * 100_000)
    expect advice.bars.all(bar => colony.combs()[bar].young_cells == 0)
    expect colony.harvest(advice.bars) == advice
  }
}

test "a cut disturbs the bees for a few days, and a visit that cuts nothing doesn't" {
  var colony = colony_in_dearth(5 * comb_mg)
  _ = colony.harvest([])
  expect colony.live_day().departure.signs.is_empty()

  _ = colony.harvest([9])
  expect live(edit colony, 3).map(day => day.departure.chance_ppm) == [1000, 500, 0]
}
