import random
import ./samples {
  colony_in_dearth, comb_mg, draw_setup, in_dearth, live, new_colony, opened, two_seasons,
}

test "advice takes ripe combs from the back, down to the amount to leave" {
  colony = colony_in_dearth(3 * comb_mg + comb_mg / 2)
  expect colony.ripe_bars() == [7, 8, 9]
  expect colony.advise_harvest(0).bars == [9, 8, 7]
  expect colony.advise_harvest(comb_mg + comb_mg / 2).bars == [9, 8]
  expect colony.advise_harvest(comb_mg + comb_mg / 2 + 1).bars == [9]
  expect colony.advise_harvest(Int.max_value()).bars.is_empty()
}

test "a lighter comb is advised when a full one can't be spared" {
  colony = colony_in_dearth(comb_mg + comb_mg * 4 / 5)
  expect colony.advise_harvest(comb_mg).bars == [8]
}

test "a harvest says what was taken and what the wax will cost" {
  var colony = colony_in_dearth(2 * comb_mg)
  cut = colony.harvest([9])
  expect cut.taken == Food { honey_mg: comb_mg } and cut.left == Food { honey_mg: comb_mg }
  expect cut.rebuilding
    == WaxCost { cells: 6000, wax_mg: 90_000, honey_mg: 630_000, builder_days: 11_250 }
  expect colony.combs()[9] == colony.combs()[23]
}

test "a bar that's named twice, or is bare, adds nothing" {
  var colony = colony_in_dearth(2 * comb_mg)
  cut = colony.harvest([9, 9, 20])
  expect cut.taken.honey_mg == comb_mg and cut.rebuilding.cells == 6000
}

test "a harvest with one bad bar cuts nothing" {
  var colony = new_colony()
  _ = live(edit colony, 90)
  before = colony.combs()
  ripe = colony.ripe_bars()[0]
  expect colony.harvest([ripe, 0]) fails :holds_young(0)
  expect colony.harvest([ripe, 24]) fails :no_such_bar(24)
  expect colony.harvest([-1]) fails :no_such_bar(-1)
  expect colony.combs() == before
}

test "of several bad bars, the first that's given is the one named" {
  (bars, message) = each(
    ([24, 0][..], "the hive has no bar 24"),
    ([0, 24][..], "the comb on bar 0 holds young"),
    ([9, 3, 24][..], "the comb on bar 3 holds young"),
  )
  var colony = in_dearth(opened)
  _ = colony.harvest(bars) catch problem {
    expect "{problem}" == message
    expect colony.combs() == in_dearth(opened).combs() and colony.ripe_bars().has(9)
    return
  }

  panic("the bars were cut")
}

test "an unripe comb may be cut, and its open honey is reported" {
  var colony = new_colony()
  _ = live(edit colony, 50)
  bar = colony.combs()
      .find_where(comb => comb.young_cells == 0 and comb.honey_mg > 0 and not comb.is_ripe)
    else panic("the flow is on")
  comb = colony.combs()[bar]
  var twin = colony.duplicate()
  expect colony.harvest([bar]).unsealed_mg == comb.honey_mg - comb.sealed_mg > 0
  expect twin.harvest([bar, 23]).unsealed_mg == comb.honey_mg - comb.sealed_mg
}

test "rebuilding a full hive costs exactly what the harvest said" {
  var colony = new_colony(HiveSize { bars: 8 })
  _ = live(edit colony, 55)
  expect colony.combs()
    .all(comb => comb.young_cells + comb.pollen_cells + comb.honey_cells + comb.empty_cells == 6000)
  cut = colony.harvest_leaving(0)
  days = live(edit colony, 365)
  expect cut.rebuilding.cells > 0
  expect days.sum(day => day.wax_honey_mg) == cut.rebuilding.honey_mg
  expect days[0].still_to_rebuild.cells == cut.rebuilding.cells - days[0].cells_built
  expect days[364].still_to_rebuild.cells == 0
}

test "a harvest does just what the advice said" (visits: List<(u8, u8)>) {
  var colony = new_colony()
  for (days, leave_hectograms) in visits.first_items(5) {
    _ = live(edit colony, days)
    advice = colony.advise_harvest(Int(leave_hectograms) * 100_000)
    expect advice.bars.all(bar => colony.combs()[bar].young_cells == 0)
    expect colony.harvest(advice.bars) == advice
  }
}

test "a cut disturbs the bees for a few days, and a visit that cuts nothing doesn't" {
  var colony = colony_in_dearth(5 * comb_mg)
  _ = colony.harvest([])
  expect colony.live_day().departure.signs.is_empty()

  _ = colony.harvest([9])
  expect live(edit colony, 3).map(day => day.departure.chance_ppm) == [1000, 500, 0]
}

test "a second cut adds to the upset of the first, and an empty visit doesn't calm the bees" {
  var colony = colony_in_dearth(6 * comb_mg)
  _ = colony.harvest([0, 1, 2, 9])
  expect colony.live_day().departure.chance_ppm == 4000

  // The upset is down from 40% to 35%, and a sixth of the remaining comb is cut.
  _ = colony.harvest([8])
  _ = colony.harvest([])
  expect colony.live_day().departure.chance_ppm == 4583
}

test "the bees get over the loss of all their comb in the caller's settling_days" {
  start = Start { day: 120, adults: 8000, combs: 1 }
  var colony = Hive.new(two_seasons(), HiveSize {}, Rates { settling_days: 3 }, start)
  _ = colony.harvest([0])
  days = live(edit colony, 4)
  expect days.map(day => day.departure.chance_ppm) == [10_000, 6666, 3333, 0]
  expect days[3].departure.signs.is_empty()
}

// The claims say nothing of a call that panics, so this takes living colonies through every call.
test "a beekeeper who cuts any bars at any time never takes young, and is told the truth" (
  seed: u64,
) {
  var rng = random.new(seed)
  setup = draw_setup(edit rng)
  var colony = setup.hive(), owed_mg = 0, warnings = 0
  for _ in 0..60 {
    (combs, bees) = (colony.combs(), colony.population())
    if rng.below(8) == 0 {
      bars = List.filled_by(rng.below(3), _ => rng.below(combs.size))
      if bars.any(bar => combs[bar].young_cells > 0) {
        expect colony.harvest(bars) fails :holds_young(_)
      } else {
        cut = colony.harvest(bars)
        expect cut.taken.honey_mg == Set.of(bars).keys().sum(bar => combs[bar].honey_mg)
        owed_mg += cut.rebuilding.honey_mg
      }
    }

    if rng.below(8) == 0 {
      leave_mg = rng.between(0, colony.stores().honey_mg)
      owed_mg += colony.harvest_leaving(leave_mg).rebuilding.honey_mg
      expect colony.stores().honey_mg >= leave_mg
    }

    expect colony.population() == bees

    day = colony.live_day()
    owed_mg = max(owed_mg - day.wax_honey_mg, 0)
    expect day.still_to_rebuild.honey_mg == owed_mg
    if day.swarm is not none {
      expect warnings == setup.rates.egg_days + setup.rates.larva_days
    }

    warnings = if day.swarming is :queen_cells(_) { warnings + 1 } else { 0 }
  }
}
