// The numbers that describe a colony's bees. The ranges are far wider than any real bee needs, and
// are there to keep the sums from overflowing.

import ./units { Count, Mg, Ppm }

pub type Days = Int where 1 <= it <= 365
pub type Percent = Int where 0 <= it <= 100
pub type SwarmPercent = Int where 1 <= it <= 99
pub type Rate = Int where 1 <= it <= 10_000

// How the bees grow, eat and work. The defaults are plausible for East African honey bees.
pub data Rates {
  egg_days: Days = 3,
  larva_days: Days = 5,
  pupa_days: Days = 11,
  // The longest that an adult lives.
  adult_days: Days = 50,
  // The most that the queen can lay.
  eggs_per_day: Rate = 1200,
  larvae_per_nurse: Rate = 2,
  // The honey that one adult eats in a day.
  adult_honey_mg: Rate = 10,
  // The honey that one larva eats in a day.
  larva_honey_mg: Rate = 25,
  // The pollen that one larva eats in a day.
  larva_pollen_mg: Rate = 25,
  // The honey that one forager brings in a day, as nectar.
  forager_honey_mg: Rate = 120,
  // The pollen that one forager brings in a day.
  forager_pollen_mg: Rate = 100,
  // The share of each day's foragers that don't come home.
  forager_loss_percent: Percent = 3,
  // The wax that one builder makes in a day.
  builder_wax_mg: Rate = 8,
  // The wax in one cell.
  cell_wax_mg: Rate = 15,
  // The grams of honey that the bees eat to make a gram of wax.
  honey_per_wax: Rate = 7,
  // Each day, one part in this many of the open honey is sealed.
  ripening_days: Days = 5,
  // A comb is ripe when sealed honey fills this much of it.
  ripe_percent: Percent = 75,
  // The colony tries to keep enough honey for this long.
  reserve_days: Days = 30,
  // A hive is crowded when this much of it is filled, counting bare bars as empty combs.
  crowded_percent: Percent = 80,
  // The fewest adults that will swarm.
  swarming_adults: Count = 12_000,
  // The share of the adults that leave in a swarm. Some always stay with the young.
  swarm_percent: SwarmPercent = 60,
  // The days between a new queen's emerging and her first eggs.
  mating_days: Days = 10,
  // The daily chance that a colony with no honey leaves, while it can still feed its brood and its
  // adults. It's doubled for one that's starving, or has no eggs or larvae.
  hunger_leaving_ppm: Ppm = 20_000,
  // The daily chance that a colony leaves when all its comb has just been cut.
  disturbed_leaving_ppm: Ppm = 10_000,
  // The days that it would take to get over that. A smaller cut takes less.
  settling_days: Days = 20,
}

// The age at which a larva's cell is capped, and it becomes a pupa.
pub fn Rates.capping_age(self) -> Count { @egg_days + @larva_days }

// The days from a new egg to an adult.
pub fn Rates.growing_days(self) -> Count { @egg_days + @larva_days + @pupa_days }

// The honey that it takes to build one cell.
pub fn Rates.cell_cost_mg(self) -> Mg { @cell_wax_mg * @honey_per_wax }

// The bees that it takes to build these cells in a day.
pub fn Rates.builders_for(self, cells: Count) -> Count {
  (cells * @cell_wax_mg).ceil_div(@builder_wax_mg)
}
