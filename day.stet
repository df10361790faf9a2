// Takes a colony through one day.

part of hive

// What happened in one day, and how it left the colony.
pub data Day {
  day: DayOfYear,
  jobs: Jobs,
  eggs_laid: Count,
  // The young that died for lack of food or care.
  young_lost: Count,
  emerged: Count,
  // The adults that died of age, of hunger or in the field.
  died: Count,
  gathered: Food,
  eaten: Food,
  // The food that was gathered, and lost for lack of an empty cell.
  wasted: Food,
  cells_built: Count,
  // The honey that went into those cells' wax.
  wax_honey_mg: Mg,
  // The swarm that left today, if one did.
  swarm: Swarm?,
  swarming: Swarming,
  departure: Departure,
  // The chance that the colony has left on any day since it moved in.
  gone_ppm: Ppm,
  population: Population,
  stores: Food,
  ripe_bars: List<Int>,
  // The wax that was cut at harvest, and hasn't been replaced yet.
  still_to_rebuild: WaxCost,
}

// Takes the colony through today.
export fn Hive.live_day(edit self) -> Day {
  claim same as Hive.pass_day

  @pass_day()
}

fn Hive.pass_day(edit self) -> Day {
  // **No bee from nowhere.** Only fully grown young become adults, and the young of each age were a
  // day younger yesterday, on the same comb.
  claim result.emerged == (old @combs).fully_grown()
  claim @adults.total()
    == (old @adults).total() + result.emerged - result.died - (result.swarm?.bees else 0)
  claim every bar in 0..@combs.bars.size {
    every age in 1..@combs.growing_days {
      @combs.bars[bar].young[age] <= (old @combs).bars[bar].young[age - 1]
    }
  }

  // The only new young are the eggs that the queen laid, and none vanish unreported.
  claim @young() == (old self).young() + result.eggs_laid - result.young_lost - result.emerged
  claim result.eggs_laid <= @rates.eggs_per_day
  claim @has_population(result.population)

  // Everyone who's alive tonight has eaten, and each larva had a nurse.
  claim result.eaten.honey_mg
    >= (@adults.total() + (result.swarm?.bees else 0)) * @rates.adult_honey_mg
      + result.population.larvae * @rates.larva_honey_mg
  claim result.eaten.pollen_mg >= result.population.larvae * @rates.larva_pollen_mg
  claim result.population.larvae <= result.jobs.nurses * @rates.larvae_per_nurse
  claim if @adults.total() == 0 { @young() == 0 }

  // Adults die only of age, of hunger or in the field. While the honey lasts, larvae die only for
  // lack of pollen or nurses.
  spec starved = (old self).would_starve(result.gathered)
  spec larvae_fed = (old self).larvae_fed(result.gathered)
  spec came_home = (old self).adults_home(result.jobs, result.gathered)
  claim @adults.total() + (result.swarm?.bees else 0) == came_home
  claim if not starved {
    result.eaten.honey_mg
        == (old self).adults_due() * @rates.adult_honey_mg + larvae_fed * @rates.larva_honey_mg
      and result.eaten.pollen_mg == larvae_fed * @rates.larva_pollen_mg
  }

  claim if not starved and came_home > 0 {
    @larvae() == larvae_fed
      and @eggs() == (old @combs).younger_than(@rates.egg_days - 1) + result.eggs_laid
  }

  // **No food from nowhere.**
  claim @combs.honey()
    == (old @combs).honey()
      + result.gathered.honey_mg
      - result.eaten.honey_mg
      - result.wasted.honey_mg
      - result.wax_honey_mg
      - (result.swarm?.honey_mg else 0)
  claim @combs.pollen()
    == (old @combs).pollen()
      + result.gathered.pollen_mg
      - result.eaten.pollen_mg
      - result.wasted.pollen_mg
  claim result.stores == @stores()
  claim result.stores.honey_mg == @combs.honey()

  // Food is wasted only when no cell is empty, though a swarm may then empty some.
  claim if result.swarm is none and not @combs.is_full() { result.wasted == Food {} }

  // **The young are never harvested.**
  claim @lists_ripe_bars(result.ripe_bars)

  // **Cut wax is paid for,** as all wax is.
  claim @combs.cells() == (old @combs).cells() + result.cells_built
  claim result.wax_honey_mg == result.cells_built * @rates.cell_wax_mg * @rates.honey_per_wax
  claim result.still_to_rebuild.is_priced_by(@rates)
  claim result.still_to_rebuild.cells
    == @combs.cells_to_rebuild
    == max(old @combs.cells_to_rebuild - result.cells_built, 0)

  // Comb is built only from the day's spare nectar, and no work is done without bees to do it.
  claim result.wax_honey_mg <= max(result.gathered.honey_mg - result.eaten.honey_mg, 0)
  claim result.cells_built * @rates.cell_wax_mg <= result.jobs.builders * @rates.builder_wax_mg
  spec on_offer = (old @calendar).offer_on(old @today)
  claim result.gathered.honey_mg
    == min(on_offer.honey_mg, result.jobs.nectar_foragers * @rates.forager_honey_mg)
  claim result.gathered.pollen_mg
    == min(on_offer.pollen_mg, result.jobs.pollen_foragers * @rates.forager_pollen_mg)
  claim result.jobs.nurses + result.jobs.builders + result.jobs.foragers()
    <= (old @adults).total() + result.emerged

  // Nobody starves while others stay home to build, and builders have comb to show for their day.
  // The wax that's short of a whole cell is let off, and so is the last builder's.
  claim if starved { result.jobs.builders == 0 }
  claim (result.jobs.builders - 1) * @rates.builder_wax_mg
    < (result.cells_built + 1) * @rates.cell_wax_mg

  // The bees forage and lay as their honey allows, whenever room is no object.
  claim if result.jobs.builders == 0 { (old self).sends_foragers(result.jobs, on_offer) }
  claim if result.swarm is none {
    result.eggs_laid <= (old self).eggs_due_on(result, on_offer)
      and (result.eggs_laid == (old self).eggs_due_on(result, on_offer) or @combs.is_full())
  }

  // A swarm leaves only after its last warning, and never on a day when young died. It takes 30 mg
  // of honey for each bee, or else all that there is.
  claim if result.swarm is some(swarm) {
    old @swarming is :queen_cells(days)
      and days <= 1
      and result.young_lost == 0
      and swarm.honey_mg == min(30 * swarm.bees, swarm.honey_mg + @combs.honey())
  }

  // Every swarm has the old queen in it, at the least.
  claim if result.swarm is some(swarm) { swarm.bees > 0 }

  // **No queens in a famine.**
  claim if starved {
    result.swarm is none and result.swarming is not :queen_cells(_)
  }

  claim if result.young_lost > 0 { result.swarming is not :queen_cells(_) }
  claim if old @swarming is :awaiting_queen(_) { result.eggs_laid == 0 }
  claim result.swarming == @swarming

  // The calendar moves on by one day, and the caller's settings are kept.
  claim result.day == old @today and @today == if result.day == 365 { 1 } else { result.day + 1 }
  claim identical(@calendar, old @calendar) and @rates == old @rates

  // **No risk without a warning.**
  claim result.gone_ppm == @gone_ppm >= old @gone_ppm
  claim if not result.departure.warns_of_risk() {
    result.departure.chance_ppm == 0 and @gone_ppm == old @gone_ppm
  }

  // **No death of old age without a warning.** These adults will all die of age tomorrow.
  claim if @rates.adult_days >= 2 and @adults.oldest() == @adults.total() > 0 {
    result.departure.signs.has(:dwindling)
  }

  claim result.departure.signs.has(:dwindling)
    == (@adults.total() > 0 and @adults.have_all_lived_half(@rates.adult_days))

  // The risk is that of the bees, the stores and the flow that the day reports, and none is left
  // out of the running total.
  claim result.departure.follows_from(result.prospects(starved, old @upset_ppm, @rates), @rates)
  claim @gone_ppm == either(old @gone_ppm, result.departure.chance_ppm)

  day = @today
  @today = day_after(day)
  @combs.ripen(@rates.ripening_days)
  emerged = @combs.grow()
  var died = @adults.grow(emerged)

  morning = @census()
  prove morning.adults == (old self).adults_due() and morning.larvae == (old self).larvae_due()
  offer = @calendar.offer_on(day)
  wanted = morning.limit_builders(morning.jobs_wanted(offer, @rates), offer, @rates)
  jobs = share_out(morning.adults, wanted)
  gathered = haul(jobs, offer, @rates)
  is_starving = morning.is_starving(gathered, @rates)
  cells_wanted = morning.cells_wanted(gathered.honey_mg, @rates)

  // The builders were limited by this same haul, so it pays for their work.
  prove (jobs.builders - 1) * @rates.builder_wax_mg < cells_wanted * @rates.cell_wax_mg
  prove if is_starving { jobs.builders == 0 }

  // The colony eats its stores before the day's haul, which moves honey out of the queen's way.
  fed = morning.fed(gathered, @rates)
  eaten = fed.meal(@rates)
  left_over = gathered.plus(@combs.withdraw(eaten)).minus(eaten)
  died += @adults.lose(morning.adults - fed.adults)
  died += @adults.lose(jobs.foragers() * @rates.forager_loss_percent / 100)
  young_lost = @lose_neglected_young(morning.larvae - fed.larvae)

  spec survivors = @adults.total()
  spec larvae = @larvae()
  prove survivors <= fed.adults and 0 <= larvae <= fed.larvae
  prove larvae <= jobs.nurses * @rates.larvae_per_nurse

  cells_built = @build(jobs.builders, cells_wanted)
  wax_honey_mg = cells_built * @rates.cell_cost_mg()
  prove wax_honey_mg <= max(gathered.honey_mg - eaten.honey_mg, 0)
  eggs_laid = @lay(offer, gathered)

  to_store = left_over.minus(Food { honey_mg: wax_honey_mg })
  wasted = to_store.minus(@combs.store(to_store))

  swarm = @consider_swarming(Conditions {
    adults: @adults.count(),
    would_leave: @adults.share(@rates.swarm_percent),
    used_cells: @combs.used_cells(),
    capacity: @combs.capacity(),
    // What's left because some went unfed isn't spare.
    has_spare_nectar: not is_starving and gathered.honey_mg > eaten.honey_mg,
    has_new_eggs: eggs_laid > 0,
    has_lost_young: young_lost > 0,
  })

  prove @larvae() == larvae and @adults.total() + (swarm?.bees else 0) == survivors
  departure = @outlook(gathered, is_starving).departure(@rates)
  @gone_ppm = either(@gone_ppm, departure.chance_ppm)
  @upset_ppm = upset_after_a_day(@upset_ppm, @rates)

  Day {
    day,
    jobs,
    eggs_laid,
    young_lost,
    emerged,
    died,
    gathered,
    eaten,
    wasted,
    cells_built,
    wax_honey_mg,
    swarm,
    swarming: @swarming,
    departure,
    gone_ppm: @gone_ppm,
    population: @population(),
    stores: @stores(),
    ripe_bars: @ripe_bars(),
    still_to_rebuild: wax_cost(@combs.cells_to_rebuild, @rates),
  }
}

fn Hive.census(self) -> Census {
  Census {
    adults: @adults.count(),
    larvae: @combs.young_between(@rates.egg_days, @rates.capping_age()),
    stores: @stores(),
    empty_cells: @combs.empty_cells(),
    unbuilt_cells: @combs.unbuilt_cells(),
  }
}

fn Hive.outlook(self, gathered: Food, is_starving: Bool) -> Outlook {
  claim result.has_open_brood == (@eggs() + @larvae() > 0)
  claim result.is_aging == @adults.have_all_lived_half(@rates.adult_days)
  claim if @rates.adult_days >= 2 and @adults.oldest() == @adults.total() { result.is_aging }

  evening = @census()
  Outlook {
    adults: evening.adults,
    is_aging: @adults.are_aging(),
    has_open_brood: @combs.young_between(0, @rates.capping_age()) > 0,
    is_starving,
    honey_mg: evening.stores.honey_mg,
    appetite_mg: evening.appetite(@rates).honey_mg,
    gathered_mg: gathered.honey_mg,
    upset_ppm: @upset_ppm,
  }
}

fn Hive.build(edit self, builders: Count, wanted: Count) -> Count {
  claim result <= wanted and result * @rates.cell_wax_mg <= builders * @rates.builder_wax_mg
  claim if wanted <= @combs.bars.size * @combs.full_size - (old @combs).cells() {
    result == wanted or builders * @rates.builder_wax_mg < (result + 1) * @rates.cell_wax_mg
  }

  @combs.build(min(builders * @rates.builder_wax_mg / @rates.cell_wax_mg, wanted))
}

fn Hive.lay(edit self, offer: Food, gathered: Food) -> Count {
  claim result <= @rates.eggs_per_day
  spec due = if old @swarming is :awaiting_queen(_) {
    0
  } else {
    eggs_due(
      (old @adults).total(),
      (old @combs).honey(),
      (old @combs).pollen(),
      offer,
      gathered,
      old @rates,
    )
  }

  claim result <= due and (result == due or @combs.is_full())
  claim if @adults.total() == 0 or @swarming is :awaiting_queen(_) { result == 0 }
  claim @young() == (old self).young() + result
    and @eggs() == (old self).eggs() + result
    and @larvae() == (old self).larvae()
  claim @combs.has_no_more_young_than(old @combs)
  claim @combs.has_food_of(old @combs) and @combs.has_wax_of(old @combs)
  claim identical(self, Hive { ..old self, combs: @combs })

  if not @swarming.has_laying_queen() { return 0 }
  @combs.lay(@census().eggs_wanted(offer, gathered, @rates))
}

fn Hive.consider_swarming(edit self, conditions: Conditions) -> Swarm? {
  claim if conditions.has_lost_young or not conditions.has_spare_nectar {
    result is none and @swarming is not :queen_cells(_)
  }

  claim if result is some(swarm) {
    old @swarming is :queen_cells(days)
      and days <= 1
      and swarm.honey_mg == min(30 * swarm.bees, (old @combs).honey())
  }

  claim if result is some(swarm) {
    swarm.bees == (old @adults).share(@rates.swarm_percent) and conditions.would_leave > 0
  }

  claim @adults.total() == (old @adults).total() - (result?.bees else 0)
  claim if (old @adults).total() > 0 { @adults.total() > 0 }
  claim if result is none { identical(@combs, old @combs) }
  claim @combs.honey() == (old @combs).honey() - (result?.honey_mg else 0)
  claim @combs.pollen() == (old @combs).pollen()
  claim @combs.has_young_of(old @combs) and @combs.has_wax_of(old @combs)
  claim identical(self, Hive { ..old self, combs: @combs, adults: @adults, swarming: @swarming })

  before = @swarming
  @swarming = before.next(conditions, @rates)
  if not before.sends_swarm(@swarming) { return none }

  bees = @adults.split_off(@rates.swarm_percent)
  carried = @combs.withdraw(Food { honey_mg: bees * honey_per_swarming_bee_mg })
  Swarm { bees, honey_mg: carried.honey_mg }
}

// The youngest larvae are given up first. With no adults to keep them warm, all the young die.
fn Hive.lose_neglected_young(edit self, unfed_larvae: Count) -> Count {
  claim @young() == (old self).young() - result
  claim if @adults.total() > 0 {
    result == min(unfed_larvae, (old self).larvae())
      and @larvae() == (old self).larvae() - result
      and @eggs() == (old self).eggs()
  } else {
    @young() == 0 and @larvae() == 0 and @eggs() == 0
  }

  claim @combs.has_no_more_young_than(old @combs)
  claim @combs.has_food_of(old @combs) and @combs.has_wax_of(old @combs)
  claim identical(self, Hive { ..old self, combs: @combs })

  if @adults.count() > 0 {
    return @combs.lose_young(@rates.egg_days, @rates.capping_age(), unfed_larvae)
  }

  lost = @combs.lose_young(0, @rates.growing_days(), @combs.young_between(0, @rates.growing_days()))
  proof older_young_add_to_the_count(@combs, @rates.egg_days, @rates.growing_days())
  proof older_young_add_to_the_count(@combs, @rates.capping_age(), @rates.growing_days())
  lost
}
