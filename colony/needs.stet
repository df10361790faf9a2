// Decides what a colony eats, gathers, builds and lays in a day.

import ./jobs { Jobs, share_out }
import ./rates { Rates }
import ./units { Count, Food, Mg }

// The state of the colony, as far as these decisions depend on it.
pub data Census {
  adults: Count,
  larvae: Count,
  stores: Food,
  empty_cells: Count,
  unbuilt_cells: Count,
}

// Bees gather pollen only until they have this much in store for each adult.
const pollen_store_per_adult_mg = 40

// Bees build only until there's an empty cell for this many adults.
const adults_per_spare_cell = 2

// The queen lays no more than one adult in this many could nurse.
const adults_per_nurse = 4

// The queen lays as if the stores had to last this long.
const days_to_spend_stores = 150

// The food that would feed everyone today.
pub fn Census.appetite(self, rates: Rates) -> Food {
  Fed { adults: @adults, larvae: @larvae }.meal(rates)
}

// Whether the stores and the day's haul together have too little honey to feed everyone.
pub fn Census.is_starving(self, gathered: Food, rates: Rates) -> Bool {
  @stores.honey_mg + gathered.honey_mg < @appetite(rates).honey_mg
}

// The bees that each job could use today.
pub fn Census.jobs_wanted(self, offer: Food, rates: Rates) -> Jobs {
  claim result.nurses == @larvae.ceil_div(rates.larvae_per_nurse)
  claim result.nectar_foragers == offer.honey_mg.ceil_div(rates.forager_honey_mg)

  // The 40 mg of pollen for each adult is written out, so that a slip in its constant fails the
  // proof.
  claim result.pollen_foragers
    == (@larvae * rates.larva_pollen_mg + 40 * @adults - @stores.pollen_mg).clamp(
      0,
      offer.pollen_mg,
    ).ceil_div(rates.forager_pollen_mg)

  pollen_goal = @appetite(rates).pollen_mg + @adults * pollen_store_per_adult_mg
  pollen_wanted = (pollen_goal - @stores.pollen_mg).clamp(0, offer.pollen_mg)
  Jobs {
    nurses: @larvae.ceil_div(rates.larvae_per_nurse),
    builders: rates.builders_for(@cells_wanted(offer.honey_mg, rates)),
    nectar_foragers: offer.honey_mg.ceil_div(rates.forager_honey_mg),
    pollen_foragers: pollen_wanted.ceil_div(rates.forager_pollen_mg),
  }
}

// Each builder is one bee fewer to fetch the nectar that pays for wax. So this cuts the builders
// that are wanted down to the most that the other bees can keep at work.
pub fn Census.limit_builders(self, wanted: Jobs, offer: Food, rates: Rates) -> Jobs {
  claim result == Jobs { ..wanted, builders: result.builders }
  claim result.builders == 0 or @keeps_builders_busy(share_out(@adults, result), offer, rates)

  var enough: Count = 0, too_many: Count = wanted.builders + 1
  while too_many - enough > 1 {
    // The search halves the gap between a number that can be kept at work and one that can't.
    invariant enough == 0
      or @keeps_builders_busy(share_out(@adults, Jobs { ..wanted, builders: enough }), offer, rates)

    builders = (enough + too_many) / 2
    if @keeps_builders_busy(share_out(@adults, Jobs { ..wanted, builders }), offer, rates) {
      enough = builders
    } else {
      too_many = builders
    }
  }

  Jobs { ..wanted, builders: enough }
}

// Whether the cells that these foragers can pay for would be too many for one builder fewer.
fn Census.keeps_builders_busy(self, jobs: Jobs, offer: Food, rates: Rates) -> Bool {
  cells = @cells_wanted(haul(jobs, offer, rates).honey_mg, rates)
  (jobs.builders - 1) * rates.builder_wax_mg < cells * rates.cell_wax_mg
}

// The food that the foragers bring home.
pub fn haul(jobs: Jobs, offer: Food, rates: Rates) -> Food {
  Food {
    honey_mg: min(offer.honey_mg, jobs.nectar_foragers * rates.forager_honey_mg),
    pollen_mg: min(offer.pollen_mg, jobs.pollen_foragers * rates.forager_pollen_mg),
  }
}

// Wax is paid for out of what's left of the day's nectar when everyone has eaten, so bees never
// build in a dearth, or out of their stores.
pub fn Census.cells_wanted(self, nectar_mg: Mg, rates: Rates) -> Count {
  claim result * rates.cell_cost_mg() <= max(nectar_mg - @appetite(rates).honey_mg, 0)

  spare_mg = max(nectar_mg - @appetite(rates).honey_mg, 0)
  lacking = max(@adults.ceil_div(adults_per_spare_cell) - @empty_cells, 0)
  min(min(lacking, @unbuilt_cells), spare_mg / rates.cell_cost_mg())
}

// The queen lays no more than the colony could nurse, feed as larvae, and keep as adults.
pub fn Census.eggs_wanted(self, offer: Food, gathered: Food, rates: Rates) -> Count {
  claim result <= if @adults == 0 { 0 } else { rates.eggs_per_day }
  claim result == eggs_due(@adults, @stores.honey_mg, @stores.pollen_mg, offer, gathered, rates)

  can_nurse = @adults * rates.larvae_per_nurse / adults_per_nurse
  can_rear = min(can_nurse, @larvae_affordable(gathered, rates)) / rates.larva_days
  min(rates.eggs_per_day, min(can_rear, @lives_affordable(offer, rates)))
}

// The same rule in exact numbers, so that a proof can compare two colonies. One adult in 4 nurses,
// and a day's budget is a third of the nectar on offer, with the stores spread over 150 days. Those
// are written out, so that a slip in `adults_per_nurse` or `days_to_spend_stores` fails the proof.
pub spec fn eggs_due(
  adults: Int,
  honey_mg: Int,
  pollen_mg: Int,
  offer: Food,
  gathered: Food,
  rates: Rates,
) -> Int {
  open_days = rates.egg_days + rates.larva_days
  spare_mg = max(gathered.honey_mg + honey_mg / open_days - adults * rates.adult_honey_mg, 0)
  can_feed = min(
    spare_mg / rates.larva_honey_mg,
    (gathered.pollen_mg + pollen_mg / open_days) / rates.larva_pollen_mg,
  )
  can_rear = min(adults * rates.larvae_per_nurse / 4, can_feed) / rates.larva_days
  life_mg = rates.larva_days * rates.larva_honey_mg + rates.adult_days * rates.adult_honey_mg
  min(rates.eggs_per_day, min(can_rear, (offer.honey_mg / 3 + honey_mg / 150) / life_mg))
}

pub proof fn less_honey_never_means_more_eggs(
  adults: Int,
  less_mg: Int,
  more_mg: Int,
  pollen_mg: Int,
  offer: Food,
  gathered: Food,
  rates: Rates,
) {
  require adults >= 0 and pollen_mg >= 0 and 0 <= less_mg <= more_mg
  claim eggs_due(adults, less_mg, pollen_mg, offer, gathered, rates)
    <= eggs_due(adults, more_mg, pollen_mg, offer, gathered, rates)
}

// The larvae that could be fed until they're capped, if every day were like this one.
fn Census.larvae_affordable(self, gathered: Food, rates: Rates) -> Count {
  honey_mg = gathered.honey_mg + @stores.honey_mg / rates.capping_age()
  pollen_mg = gathered.pollen_mg + @stores.pollen_mg / rates.capping_age()
  spare_mg = max(honey_mg - @adults * rates.adult_honey_mg, 0)
  min(spare_mg / rates.larva_honey_mg, pollen_mg / rates.larva_pollen_mg)
}

// The bees that one day's budget would feed for their whole lives. The budget is a third of the
// nectar on offer, so that the rest is put by, and a thin slice of the stores. It leaves out the
// adults that are alive now, or a large colony would stop laying in a dearth, and die of age beside
// its honey.
fn Census.lives_affordable(self, offer: Food, rates: Rates) -> Count {
  budget_mg = offer.honey_mg / 3 + @stores.honey_mg / days_to_spend_stores
  budget_mg / (rates.larva_days * rates.larva_honey_mg + rates.adult_days * rates.adult_honey_mg)
}

// Those who get their whole day's food.
pub data Fed { adults: Count, larvae: Count }

// Adults eat first. A larva needs honey, pollen and a nurse.
pub fn Census.fed(self, gathered: Food, rates: Rates) -> Fed {
  claim result.adults <= @adults and result.larvae <= @larvae
  claim result.larvae <= result.adults * rates.larvae_per_nurse
  spec wanted_mg = @adults * rates.adult_honey_mg + @larvae * rates.larva_honey_mg
  claim if @stores.honey_mg + gathered.honey_mg >= wanted_mg {
    result.adults == @adults
      and result.larvae == min(
        @larvae,
        min(
          (@stores.pollen_mg + gathered.pollen_mg) / rates.larva_pollen_mg,
          @adults * rates.larvae_per_nurse,
        ),
      )
  }

  honey_mg = @stores.honey_mg + gathered.honey_mg
  pollen_mg = @stores.pollen_mg + gathered.pollen_mg
  adults = min(@adults, honey_mg / rates.adult_honey_mg)
  left_mg = honey_mg - adults * rates.adult_honey_mg
  can_feed = min(left_mg / rates.larva_honey_mg, pollen_mg / rates.larva_pollen_mg)
  Fed { adults, larvae: min(@larvae, min(can_feed, adults * rates.larvae_per_nurse)) }
}

pub fn Fed.meal(self, rates: Rates) -> Food {
  Food {
    honey_mg: @adults * rates.adult_honey_mg + @larvae * rates.larva_honey_mg,
    pollen_mg: @larvae * rates.larva_pollen_mg,
  }
}
