// Raises a bee colony in a top-bar hive, a day at a time, for a program in Rust.
//
// Each export that edits a hive only calls a private method, which has the work and the claims. The
// library's own code calls that method too, because a release for Rust can't prove that code which
// calls such an export gives the same answer each time.

part by_hand, day, day_rules, harvesting, recommendation, risk, starting, trial, views

import ./colony/adults { Adults }
import ./colony/ages { even_share, spread_evenly }
import ./colony/calendar { Calendar }
import ./colony/comb { Comb }
import ./colony/combs {
  Combs, no_young_means_none_on_any_comb, older_young_add_to_the_count, same_young_emerge_alike,
}
import ./colony/departure {
  Departure, Outlook, Prospects, either, upset_after_a_day, upset_by_cut, worse_is_never_safer,
}
import ./colony/harvest { Harvest, WaxCost, choose_bars, cut_bars, wax_cost }
import ./colony/jobs { Jobs, share_out }
import ./colony/needs { Census, eggs_due, haul, less_honey_never_means_more_eggs }
import ./colony/rates { Rates }
import ./colony/spell { LeanSpell }
import ./colony/swarming { Conditions, Swarm, Swarming, honey_per_swarming_bee_mg }
import ./colony/units {
  Count, DayOfYear, Food, Mg, Ppm, certain, day_after, days_in_year, days_until,
}

pub type Bars = Int where 1 <= it <= 200
pub type Cells = Int where 1 <= it <= 100_000

// The defaults are for a Kenya top-bar hive, whose full comb holds about 2 kg of honey.
pub data HiveSize {
  bars: Bars = 24,
  // The cells on both sides of a full comb.
  cells_per_comb: Cells = 6000,
}

// The bees at each stage of life.
pub data Population { eggs: Count, larvae: Count, pupae: Count, adults: Count }

// A hive and its colony. The colony is followed as if it never abandons the hive, and each day says
// how likely it was to.
pub type Hive {
  calendar: Calendar,
  rates: Rates,
  today: DayOfYear,
  combs: Combs,
  adults: Adults,
  swarming: Swarming = :calm,
  upset_ppm: Ppm = 0,
  gone_ppm: Ppm = 0,
}
  claim @combs.growing_days == @rates.egg_days + @rates.larva_days + @rates.pupa_days
  claim @adults.life_days() == @rates.adult_days

// Whether each bee is counted once, in the stage that its age puts it in.
spec fn Hive.has_population(self, counted: Population) -> Bool {
  counted.eggs == @eggs()
    and counted.larvae == @larvae()
    and counted.pupae == @young() - @eggs() - @larvae()
    and counted.adults == @adults.total()
}

spec fn Hive.young(self) -> Int { @combs.younger_than(@combs.growing_days) }
spec fn Hive.eggs(self) -> Int { @combs.younger_than(@rates.egg_days) }

spec fn Hive.larvae(self) -> Int {
  @combs.younger_than(@rates.egg_days + @rates.larva_days) - @eggs()
}

// The day that the colony will live through next.
export fn Hive.today(self) -> DayOfYear { @today }

export fn Hive.stores(self) -> Food {
  claim result.honey_mg == @combs.honey() and result.pollen_mg == @combs.pollen()

  @combs.stores()
}

export fn Hive.population(self) -> Population {
  claim @has_population(result)

  Population {
    eggs: @combs.young_between(0, @rates.egg_days),
    larvae: @combs.young_between(@rates.egg_days, @rates.capping_age()),
    pupae: @combs.young_between(@rates.capping_age(), @rates.growing_days()),
    adults: @adults.count(),
  }
}
