import ./samples { colony_in_dearth, comb_mg, live, two_seasons }

test "a comb's view shows its pollen, its honey and whether it's ripe" {
  stores = Food { honey_mg: 90 * 330 - 1, pollen_mg: 2 * 230 + 1 }
  start = Start { day: 1, adults: 1, combs: 1, stores }
  colony = Hive.new(two_seasons(), HiveSize { bars: 2, cells_per_comb: 100 }, Rates {}, start)
  expect colony.combs()[0] == CombView {
    young_cells: 0,
    pollen_cells: 3,
    honey_cells: 90,
    empty_cells: 7,
    honey_mg: 29_699,
    sealed_mg: 29_699,
    is_ripe: true,
  }

  expect not colony.combs()[1].is_ripe
}

test "a day lists the combs that are ripe when it ends" {
  // The bees eat about 100 g a day from bar 8, which starts with 150 g more than it needs.
  var colony = colony_in_dearth(comb_mg + comb_mg * 3 / 4 + 150_000)
  expect live(edit colony, 2).map(day => day.ripe_bars) == [[8, 9], [9]]
}

test "the caller's ripe_percent decides what's ripe, wherever that's shown" {
  (ripe_percent, ripe) = each((40, [8, 9]), (50, [8, 9]), (51, [9]), (100, [9]))
  var colony = colony_in_dearth(comb_mg + comb_mg / 2, Rates { ripe_percent })
  expect colony.ripe_bars() == ripe
  expect colony.advise_harvest(0).bars == ripe.reversed()
  expect colony.combs()[8].is_ripe == ripe.has(8)
  expect colony.live_day().ripe_bars.has(8) == (ripe_percent == 40)
}
