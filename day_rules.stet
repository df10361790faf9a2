// The terms in which a day's claims are stated. They're kept apart from the code that they check.

part of hive

// The adults and the larvae that will want feeding today, once everyone is a day older.
spec fn Hive.adults_due(self) -> Int { @adults.total() - @adults.oldest() + @combs.fully_grown() }

spec fn Hive.larvae_due(self) -> Int {
  @combs.younger_than(@rates.egg_days + @rates.larva_days - 1)
    - @combs.younger_than(@rates.egg_days - 1)
}

spec fn Hive.would_starve(self, gathered: Food) -> Bool {
  @combs.honey() + gathered.honey_mg
    < @adults_due() * @rates.adult_honey_mg + @larvae_due() * @rates.larva_honey_mg
}

// The larvae that there are pollen and nurses for.
spec fn Hive.larvae_fed(self, gathered: Food) -> Int {
  min(
    @larvae_due(),
    min(
      (@combs.pollen() + gathered.pollen_mg) / @rates.larva_pollen_mg,
      @adults_due() * @rates.larvae_per_nurse,
    ),
  )
}

// The adults that there's honey for, less the foragers that are lost.
spec fn Hive.adults_home(self, jobs: Jobs, gathered: Food) -> Int {
  fed = min(@adults_due(), (@combs.honey() + gathered.honey_mg) / @rates.adult_honey_mg)
  max(fed - (jobs.nectar_foragers + jobs.pollen_foragers) * @rates.forager_loss_percent / 100, 0)
}

// Whether these are the foragers of a day with no builders. Honey has no say in them.
spec fn Hive.sends_foragers(self, jobs: Jobs, offer: Food) -> Bool {
  pollen_goal = @larvae_due() * @rates.larva_pollen_mg + 40 * @adults_due()
  for_pollen =
    (pollen_goal - @combs.pollen()).clamp(0, offer.pollen_mg).ceil_div(@rates.forager_pollen_mg)
  for_nectar = offer.honey_mg.ceil_div(@rates.forager_honey_mg)
  foragers = min(@adults_due() - jobs.nurses, for_nectar + for_pollen)
  jobs.nurses == min(@adults_due(), @larvae_due().ceil_div(@rates.larvae_per_nurse))
    and jobs.pollen_foragers == min(for_pollen, max(foragers / 3, foragers - for_nectar))
    and jobs.nectar_foragers == foragers - jobs.pollen_foragers
}

// The eggs that the queen would lay on this day, given room, once everyone has eaten.
spec fn Hive.eggs_due_on(self, day: Day, offer: Food) -> Int {
  if @swarming is :awaiting_queen(_) { return 0 }

  honey_mg = max(@combs.honey() - day.eaten.honey_mg, 0)
  pollen_mg = max(@combs.pollen() - day.eaten.pollen_mg, 0)
  eggs_due(day.population.adults, honey_mg, pollen_mg, offer, day.gathered, @rates)
}

// The prospects that a day's report shows.
spec fn Day.prospects(self, is_starving: Bool, upset_ppm: Int, rates: Rates) -> Prospects {
  Prospects {
    adults: @population.adults,
    has_open_brood: @population.eggs > 0 or @population.larvae > 0,
    is_starving,
    honey_mg: @stores.honey_mg,
    appetite_mg: @population.adults * rates.adult_honey_mg
      + @population.larvae * rates.larva_honey_mg,
    gathered_mg: @gathered.honey_mg,
    upset_ppm,
  }
}
