// Decides what a colony eats, gathers, builds and lays in a day.

import ./jobs { Jobs }
import ./rates { Rates }
import ./units { Count, Food, Mg }

// The state of the colony, as far as these decisions depend on it.
pub data Census {
  adults: Count,
  larvae: Count,
  stores: Food,
  empty_cells: Count,
  unbuilt_cells: Count,
}

// Bees gather pollen only until they have this much in store for each adult.
const pollen_store_per_adult_mg = 40

// Bees build only until there's an empty cell for this many adults.
const adults_per_spare_cell = 2

// The queen lays no more than one adult in this many could nurse.
const adults_per_nurse = 4

// The food that would feed everyone today.
pub fn Census.appetite(self, rates: Rates) -> Food {
  Fed { adults: @adults, larvae: @larvae }.meal(rates)
}

// The bees that each job could use today.
pub fn Census.jobs_wanted(self, offer: Food, rates: Rates) -> Jobs {
  pollen_goal = @appetite(rates).pollen_mg + @adults * pollen_store_per_adult_mg
  pollen_wanted = (pollen_goal - @stores.pollen_mg).clamp(0, offer.pollen_mg)
  Jobs {
    nurses: @larvae.ceil_div(rates.larvae_per_nurse),
    builders: rates.builders_for(@cells_wanted(offer.honey_mg, rates)),
    nectar_foragers: offer.honey_mg.ceil_div(rates.forager_honey_mg),
    pollen_foragers: pollen_wanted.ceil_div(rates.forager_pollen_mg),
  }
}

// The food that the foragers bring home.
pub fn haul(jobs: Jobs, offer: Food, rates: Rates) -> Food {
  Food {
    honey_mg: min(offer.honey_mg, jobs.nectar_foragers * rates.forager_honey_mg),
    pollen_mg: min(offer.pollen_mg, jobs.pollen_foragers * rates.forager_pollen_mg),
  }
}

// Wax is paid for out of what's left of the day's nectar when everyone has eaten, so bees never
// build in a dearth, or out of their stores.
pub fn Census.cells_wanted(self, nectar_mg: Mg, rates: Rates) -> Count {
  spare_mg = max(nectar_mg - @appetite(rates).honey_mg, 0)
  lacking = max(@adults.ceil_div(adults_per_spare_cell) - @empty_cells, 0)
  min(min(lacking, @unbuilt_cells), spare_mg / rates.cell_cost_mg())
}

// The queen lays as many eggs as the colony could rear if every day were like this one. The young
// get at most half of the honey that the adults can spare, so that some is put by.
pub fn Census.eggs_wanted(self, gathered: Food, rates: Rates) -> Count {
  upkeep_mg = @adults * rates.adult_honey_mg
  beyond_reserve_mg = max(@stores.honey_mg / rates.reserve_days - upkeep_mg, 0)
  honey_mg = max(gathered.honey_mg + beyond_reserve_mg - upkeep_mg, 0) / 2
  pollen_mg = gathered.pollen_mg + @stores.pollen_mg / rates.capping_age()

  can_feed = min(honey_mg / rates.larva_honey_mg, pollen_mg / rates.larva_pollen_mg)
  can_nurse = @adults * rates.larvae_per_nurse / adults_per_nurse
  min(rates.eggs_per_day, min(can_feed, can_nurse) / rates.larva_days)
}

// Those who get their whole day's food.
pub data Fed { adults: Count, larvae: Count }

// Adults eat first. A larva needs honey, pollen and a nurse.
pub fn Census.fed(self, gathered: Food, rates: Rates) -> Fed {
  honey_mg = @stores.honey_mg + gathered.honey_mg
  pollen_mg = @stores.pollen_mg + gathered.pollen_mg
  adults = min(@adults, honey_mg / rates.adult_honey_mg)
  left_mg = honey_mg - adults * rates.adult_honey_mg
  can_feed = min(left_mg / rates.larva_honey_mg, pollen_mg / rates.larva_pollen_mg)
  Fed { adults, larvae: min(@larvae, min(can_feed, adults * rates.larvae_per_nurse)) }
}

pub fn Fed.meal(self, rates: Rates) -> Food {
  Food {
    honey_mg: @adults * rates.adult_honey_mg + @larvae * rates.larva_honey_mg,
    pollen_mg: @larvae * rates.larva_pollen_mg,
  }
}
