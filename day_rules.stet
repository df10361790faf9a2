// The rules that every day keeps, one subject at a time, each followed by the terms that it uses.
// `Hive.pass_day` claims them all. They compare the day's report with the hive at dawn and at dusk,
// and are kept apart from the code that they check, so they write out its constants as numbers.

part of hive

// **No bee from nowhere.**
spec fn Day.keeps_rules_of_growth(self, dawn: Hive, dusk: Hive) -> Bool {
  // Only fully grown young become adults.
  @emerged == dawn.combs.fully_grown()
    and dusk.adults.total() == dawn.adults.total() + @emerged - @died - (@swarm?.bees else 0)
    and dusk.has_young_a_day_older_than(dawn)
    // The only new young are the eggs that the queen laid, and none vanish unreported.
    and dusk.young() == dawn.young() + @eggs_laid - @young_lost - @emerged
    and dusk.has_population(@population)
}

// Whether the young of each age were a day younger at dawn, on the same comb.
spec fn Hive.has_young_a_day_older_than(self, dawn: Hive) -> Bool {
  @combs.bars.size == dawn.combs.bars.size
    and @combs.growing_days == dawn.combs.growing_days
    and every bar in 0..@combs.bars.size {
      every age in 1..@combs.growing_days {
        @combs.bars[bar].young[age] <= dawn.combs.bars[bar].young[age - 1]
      }
    }
}

spec fn Day.keeps_rules_of_feeding(self, dawn: Hive, dusk: Hive) -> Bool {
  rates = dawn.rates
  survivors = dusk.adults.total() + (@swarm?.bees else 0)
  starved = dawn.would_starve(@gathered)
  larvae_fed = dawn.larvae_fed(@gathered)

  // Everyone who's alive tonight has eaten, and each larva had a nurse.
  @eaten.honey_mg >= survivors * rates.adult_honey_mg + @population.larvae * rates.larva_honey_mg
    and @eaten.pollen_mg >= @population.larvae * rates.larva_pollen_mg
    and @population.larvae <= @jobs.nurses * rates.larvae_per_nurse
    and (if dusk.adults.total() == 0 { dusk.young() == 0 })
    // Adults die only of age, of hunger or in the field.
    and survivors == dawn.adults_home(@jobs, @gathered)
    // While the honey lasts, larvae die only for lack of pollen or nurses.
    and (if not starved {
      @eaten.honey_mg
          == dawn.adults_due() * rates.adult_honey_mg + larvae_fed * rates.larva_honey_mg
        and @eaten.pollen_mg == larvae_fed * rates.larva_pollen_mg
    })
    and (if not starved and survivors > 0 {
      dusk.larvae() == larvae_fed
        and dusk.eggs() == dawn.combs.younger_than(rates.egg_days - 1) + @eggs_laid
    })
}

// The adults and the larvae that will want feeding today, once everyone is a day older.
spec fn Hive.adults_due(self) -> Int { @adults.total() - @adults.oldest() + @combs.fully_grown() }

spec fn Hive.larvae_due(self) -> Int {
  @combs.younger_than(@rates.egg_days + @rates.larva_days - 1)
    - @combs.younger_than(@rates.egg_days - 1)
}

spec fn Hive.would_starve(self, gathered: Food) -> Bool {
  @combs.honey() + gathered.honey_mg
    < @adults_due() * @rates.adult_honey_mg + @larvae_due() * @rates.larva_honey_mg
}

// The larvae that there are pollen and nurses for.
spec fn Hive.larvae_fed(self, gathered: Food) -> Int {
  min(
    @larvae_due(),
    min(
      (@combs.pollen() + gathered.pollen_mg) / @rates.larva_pollen_mg,
      @adults_due() * @rates.larvae_per_nurse,
    ),
  )
}

// The adults that there's honey for, less the foragers that are lost.
spec fn Hive.adults_home(self, jobs: Jobs, gathered: Food) -> Int {
  fed = min(@adults_due(), (@combs.honey() + gathered.honey_mg) / @rates.adult_honey_mg)
  max(fed - (jobs.nectar_foragers + jobs.pollen_foragers) * @rates.forager_loss_percent / 100, 0)
}

// **No food from nowhere.**
spec fn Day.keeps_rules_of_stores(self, dawn: Hive, dusk: Hive) -> Bool {
  offer = dawn.calendar.offer_on(dawn.today)

  // The foragers bring all that they can carry of what's on offer.
  @gathered.honey_mg == min(offer.honey_mg, @jobs.nectar_foragers * dawn.rates.forager_honey_mg)
    and @gathered.pollen_mg
      == min(offer.pollen_mg, @jobs.pollen_foragers * dawn.rates.forager_pollen_mg)
    // The stores change by just what the day reports.
    and dusk.combs.honey() == dawn.combs.honey() + @honey_gained()
    and dusk.combs.pollen()
      == dawn.combs.pollen() + @gathered.pollen_mg - @eaten.pollen_mg - @wasted.pollen_mg
    and @stores.honey_mg == dusk.combs.honey()
    and @stores.pollen_mg == dusk.combs.pollen()
    // Food is wasted only when no cell is empty, though a swarm may then empty some.
    and (if @swarm is none and not dusk.combs.is_full() { @wasted == Food {} })
}

spec fn Day.honey_gained(self) -> Int {
  @gathered.honey_mg
    - @eaten.honey_mg
    - @wasted.honey_mg
    - @wax_honey_mg
    - (@swarm?.honey_mg else 0)
}

spec fn Day.keeps_rules_of_jobs(self, dawn: Hive) -> Bool {
  // No work is done without bees to do it.
  @jobs.nurses + @jobs.builders + @jobs.nectar_foragers + @jobs.pollen_foragers
      <= dawn.adults.total() + @emerged
    // Nobody starves while others stay home to build.
    and (if dawn.would_starve(@gathered) { @jobs.builders == 0 })
    and (if @jobs.builders == 0 {
      dawn.sends_foragers(@jobs, dawn.calendar.offer_on(dawn.today))
    })
}

// Whether these are the foragers of a day with no builders. Honey has no say in them. They want the
// larvae's pollen and 40 mg in store for each adult, and pollen is sure of a third of them. The 40
// is written out, so that a slip in `pollen_store_per_adult_mg` fails the proof.
spec fn Hive.sends_foragers(self, jobs: Jobs, offer: Food) -> Bool {
  pollen_goal = @larvae_due() * @rates.larva_pollen_mg + 40 * @adults_due()
  for_pollen =
    (pollen_goal - @combs.pollen()).clamp(0, offer.pollen_mg).ceil_div(@rates.forager_pollen_mg)
  for_nectar = offer.honey_mg.ceil_div(@rates.forager_honey_mg)
  foragers = min(@adults_due() - jobs.nurses, for_nectar + for_pollen)
  jobs.nurses == min(@adults_due(), @larvae_due().ceil_div(@rates.larvae_per_nurse))
    and jobs.pollen_foragers == min(for_pollen, max(foragers / 3, foragers - for_nectar))
    and jobs.nectar_foragers == foragers - jobs.pollen_foragers
}

// **Cut wax is paid for,** as all wax is.
spec fn Day.keeps_rules_of_wax(self, dawn: Hive, dusk: Hive) -> Bool {
  rates = dawn.rates
  dusk.combs.cells() == dawn.combs.cells() + @cells_built
    and @wax_honey_mg == @cells_built * rates.cell_wax_mg * rates.honey_per_wax
    and @still_to_rebuild.is_priced_by(rates)
    and @still_to_rebuild.cells == dusk.combs.cells_to_rebuild
    and dusk.combs.cells_to_rebuild == max(dawn.combs.cells_to_rebuild - @cells_built, 0)
    // Comb is built only from the day's spare nectar, and from the wax that its builders make.
    and @wax_honey_mg <= max(@gathered.honey_mg - @eaten.honey_mg, 0)
    and @cells_built * rates.cell_wax_mg <= @jobs.builders * rates.builder_wax_mg
    // Builders have comb to show for their day. The wax that's short of a whole cell is let off,
    // and so is the last builder's.
    and (@jobs.builders - 1) * rates.builder_wax_mg < (@cells_built + 1) * rates.cell_wax_mg
}

spec fn Day.keeps_rules_of_laying(self, dawn: Hive, dusk: Hive) -> Bool {
  due = dawn.eggs_due_on(self, dawn.calendar.offer_on(dawn.today))
  @eggs_laid <= dawn.rates.eggs_per_day
    and (if dawn.swarming is :awaiting_queen(_) { @eggs_laid == 0 })
    // The queen lays as the food allows, whenever room is no object.
    and (if @swarm is none {
      @eggs_laid <= due and (@eggs_laid == due or dusk.combs.is_full())
    })
}

// The eggs that the queen would lay on this day, given room, once everyone has eaten.
spec fn Hive.eggs_due_on(self, day: Day, offer: Food) -> Int {
  if @swarming is :awaiting_queen(_) { return 0 }

  honey_mg = max(@combs.honey() - day.eaten.honey_mg, 0)
  pollen_mg = max(@combs.pollen() - day.eaten.pollen_mg, 0)
  eggs_due(day.population.adults, honey_mg, pollen_mg, offer, day.gathered, @rates)
}

spec fn Day.keeps_rules_of_swarming(self, dawn: Hive, dusk: Hive) -> Bool {
  @swarming == dusk.swarming
    // **A starving day** has no queen cells and no swarm, and nor does a day when young died.
    and (if dawn.would_starve(@gathered) or @young_lost > 0 {
      @swarm is none and @swarming is not :queen_cells(_)
    })
    // A swarm leaves only after its last warning, and has the old queen in it, at the least. It
    // takes 30 mg of honey for each bee, or else all that there is.
    and (if @swarm is some(swarm) {
      dawn.swarming is :queen_cells(days)
        and days <= 1
        and swarm.bees > 0
        and swarm.honey_mg == min(30 * swarm.bees, swarm.honey_mg + dusk.combs.honey())
    })
}

// **No risk without a warning.**
spec fn Day.keeps_rules_of_risk(self, dawn: Hive, dusk: Hive) -> Bool {
  rates = dawn.rates
  adults = dusk.adults
  is_dwindling = @departure.signs.has(:dwindling)

  @gone_ppm == dusk.gone_ppm >= dawn.gone_ppm
    and (if not @departure.warns_of_risk() {
      @departure.chance_ppm == 0 and dusk.gone_ppm == dawn.gone_ppm
    })
    // **No death of old age without a warning.** These adults will all die of age tomorrow.
    and (if rates.adult_days >= 2 and adults.oldest() == adults.total() > 0 { is_dwindling })
    and is_dwindling == (adults.total() > 0 and adults.have_all_lived_half(rates.adult_days))
    // The risk is that of the bees, the stores and the flow that the day reports, and none is left
    // out of the running total.
    and @departure.follows_from(
      @prospects(dawn.would_starve(@gathered), dawn.upset_ppm, rates),
      rates,
    )
    and dusk.gone_ppm == either(dawn.gone_ppm, @departure.chance_ppm)
}

// The prospects that a day's report shows.
spec fn Day.prospects(self, is_starving: Bool, upset_ppm: Int, rates: Rates) -> Prospects {
  Prospects {
    adults: @population.adults,
    has_open_brood: @population.eggs > 0 or @population.larvae > 0,
    is_starving,
    honey_mg: @stores.honey_mg,
    appetite_mg: @population.adults * rates.adult_honey_mg
      + @population.larvae * rates.larva_honey_mg,
    gathered_mg: @gathered.honey_mg,
    upset_ppm,
  }
}
