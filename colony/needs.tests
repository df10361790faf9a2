const usual = Rates {}
const plenty = Food { honey_mg: 1_000_000, pollen_mg: 500_000 }

// It eats 150 g of honey and 50 g of pollen a day.
const colony = Census {
  adults: 10_000,
  larvae: 2000,
  stores: Food {},
  empty_cells: 4000,
  unbuilt_cells: 50_000,
}

expect colony.appetite(usual) == Food { honey_mg: 150_000, pollen_mg: 50_000 }

test "jobs follow the young, the room and the flowers" {
  expect colony.jobs_wanted(plenty, usual)
    == Jobs { nurses: 1000, builders: 1875, nectar_foragers: 8334, pollen_foragers: 4500 }
  expect colony.jobs_wanted(Food {}, usual)
    == Jobs { nurses: 1000, builders: 0, nectar_foragers: 0, pollen_foragers: 0 }
}

test "the builders wanted follow the caller's rates for wax" {
  // The spare 850 g of nectar pays for 425 cells, of 20 mg each.
  costly = Rates { cell_wax_mg: 20, honey_per_wax: 100, builder_wax_mg: 5 }
  expect colony.jobs_wanted(plenty, costly).builders == 1700
}

test "as many bees build as the foragers can keep at work, and no more" {
  rates = Rates { forager_honey_mg: each(1, 28, 30, 40, 60, 120), builder_wax_mg: each(1, 8, 100) }
  wanted = colony.jobs_wanted(plenty, rates)
  var most = 0
  for builders in 0..=wanted.builders {
    jobs = share_out(colony.adults, Jobs { ..wanted, builders })
    spare_mg = min(jobs.nectar_foragers * rates.forager_honey_mg, plenty.honey_mg) - 150_000
    if (jobs.builders - 1) * rates.builder_wax_mg < spare_mg / 105 * 15 { most = builders }
  }

  expect colony.limit_builders(wanted, plenty, rates) == Jobs { ..wanted, builders: most }
}

test "a colony with pollen in store gathers no more" {
  expect Census { ..colony, stores: plenty }.jobs_wanted(plenty, usual).pollen_foragers == 0
}

test "the haul is limited by the foragers and by the flowers" {
  jobs = Jobs { nurses: 0, builders: 0, nectar_foragers: 10, pollen_foragers: 9000 }
  expect haul(jobs, plenty, usual) == Food { honey_mg: 1200, pollen_mg: 500_000 }
}

test "comb is built only from spare nectar, and only when room is short" {
  expect Census { ..colony, stores: plenty }.cells_wanted(150_000, usual) == 0
  expect colony.cells_wanted(150_000 + 3 * 105, usual) == 3
  expect Census { ..colony, empty_cells: 5000 }.cells_wanted(1_000_000, usual) == 0
  expect Census { ..colony, unbuilt_cells: 7 }.cells_wanted(1_000_000, usual) == 7
}

test "laying is limited by the queen, the nurses, the pollen, the honey and the season" {
  rich = Food { ..plenty, honey_mg: 3_000_000 }
  expect Census { ..colony, adults: 20_000 }.eggs_wanted(rich, plenty, usual) == 1200
  expect colony.eggs_wanted(rich, plenty, usual) == 1000
  expect colony.eggs_wanted(rich, Food { ..plenty, pollen_mg: 12_500 }, usual) == 100
  expect colony.eggs_wanted(rich, Food { ..plenty, honey_mg: 112_500 }, usual) == 100
  expect colony.eggs_wanted(plenty, plenty, usual) == 533
}

fn eggs_in_dearth(honey_mg: Mg) -> Count {
  Census { ..colony, stores: Food { ..plenty, honey_mg } }.eggs_wanted(Food {}, Food {}, usual)
}

test "in a dearth, laying follows the stores, and stops when they're nearly gone" {
  expect [eggs_in_dearth(9_375_000), eggs_in_dearth(1_875_000), eggs_in_dearth(800_000)]
    == [100, 20, 0]
}

test "adults eat first, and larvae need both foods and a nurse" {
  expect colony.fed(plenty, usual) == Fed { adults: 10_000, larvae: 2000 }
  expect colony.fed(Food { ..plenty, honey_mg: 100_250 }, usual)
    == Fed { adults: 10_000, larvae: 10 }
  expect colony.fed(Food { ..plenty, honey_mg: 95 }, usual) == Fed { adults: 9, larvae: 0 }
  expect colony.fed(Food { ..plenty, pollen_mg: 50 }, usual) == Fed { adults: 10_000, larvae: 2 }
  expect Census { ..colony, adults: 4 }.fed(plenty, usual) == Fed { adults: 4, larvae: 8 }
}
