// Proves that less honey never makes a day look safer, by living that day in two hives.

part of hive

// Whether the two colonies are the same but for their honey, and where their food is kept.
spec fn Hive.has_less_honey_than(self, other: Hive) -> Bool {
  @combs.honey() <= other.combs.honey()
    and @combs.pollen() == other.combs.pollen()
    and @combs.has_young_of(other.combs)
    and identical(self, Hive { ..other, combs: @combs })
}

// **No risk without a warning.** Honey also takes up room, and so the rule stops at a day when
// there are builders, a swarm leaves, or the fuller hive ends with no empty cell. Nothing calls
// this, since its claim is the point.
pub fn less_honey_never_makes_a_day_safer(take poor: Hive, take rich: Hive) -> ProofOnly<Bool> {
  claim result

  spec are_twins = poor.has_less_honey_than(rich)
  spec poor_dawn = poor
  spec rich_dawn = rich
  poor_day = poor.live_day()
  rich_day = rich.live_day()
  spec has_room = poor_day.jobs.builders == 0
    and rich_day.jobs.builders == 0
    and poor_day.swarm is none
    and rich_day.swarm is none
    and not rich.combs.is_full()
  spec applies = are_twins and has_room

  // The same bees do the same work in both hives, and bring the same food home.
  proof same_young_emerge_alike(poor_dawn.combs, rich_dawn.combs)
  prove if applies { poor_dawn.adults_due() == rich_dawn.adults_due() }
  prove if applies { poor_dawn.larvae_due() == rich_dawn.larvae_due() }
  prove if applies {
    poor_day.jobs.nectar_foragers == rich_day.jobs.nectar_foragers
      and poor_day.jobs.pollen_foragers == rich_day.jobs.pollen_foragers
  }

  prove if applies {
    poor_day.gathered == rich_day.gathered
      and poor_day.cells_built == 0
      and rich_day.cells_built == 0
  }

  proof less_honey_never_keeps_more_adults(poor_dawn, rich_dawn, poor_day.jobs, poor_day.gathered)

  // A starving colony's risk from hunger is the greatest there is. If the poorer one is fed, both
  // eat the same, and it ends the day with no more honey, and no more brood to hold it.
  spec is_fed = applies and not poor_dawn.would_starve(poor_day.gathered)
  prove if is_fed {
    poor_day.eaten == rich_day.eaten and poor_day.population.adults == rich_day.population.adults
  }

  // This is where the fuller hive needs an empty cell, or it could waste honey, and lay fewer eggs.
  prove if is_fed { poor_day.stores.honey_mg <= rich_day.stores.honey_mg }
  prove if is_fed { poor_day.population.larvae == rich_day.population.larvae }
  prove if is_fed { poor_day.eggs_laid <= rich_day.eggs_laid } by {
    less_honey_never_means_more_eggs(
      poor_day.population.adults,
      max(poor_dawn.combs.honey() - poor_day.eaten.honey_mg, 0),
      max(rich_dawn.combs.honey() - poor_day.eaten.honey_mg, 0),
      max(poor_dawn.combs.pollen() - poor_day.eaten.pollen_mg, 0),
      poor_dawn.calendar.offer_on(poor_dawn.today),
      poor_day.gathered,
      poor_dawn.rates,
    )
  }

  spec worse =
    poor_day.prospects(poor_dawn.would_starve(poor_day.gathered), poor_dawn.upset_ppm, poor.rates)
  spec better =
    rich_day.prospects(rich_dawn.would_starve(rich_day.gathered), rich_dawn.upset_ppm, rich.rates)
  proof worse_is_never_safer(worse, better, poor.rates)
  proof_only(not applies or poor_day.departure.chance_ppm >= rich_day.departure.chance_ppm)
}

proof fn less_honey_never_keeps_more_adults(poor: Hive, rich: Hive, jobs: Jobs, gathered: Food) {
  spec are_alike = poor.rates == rich.rates
    and poor.adults_due() == rich.adults_due()
    and poor.combs.honey() <= rich.combs.honey()
  claim if are_alike {
    poor.adults_home(jobs, gathered) <= rich.adults_home(jobs, gathered)
  }

  claim if are_alike and not poor.would_starve(gathered) {
    poor.adults_home(jobs, gathered) == rich.adults_home(jobs, gathered)
  }

  older_young_add_to_the_count(
    poor.combs,
    poor.rates.egg_days - 1,
    poor.rates.egg_days + poor.rates.larva_days - 1,
  )
}
