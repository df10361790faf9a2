// Takes a colony through one day.

part of hive

// What happened in one day, and how it left the colony.
pub data Day {
  day: DayOfYear,
  jobs: Jobs,
  eggs_laid: Count,
  // The young that died for lack of food or care.
  young_lost: Count,
  emerged: Count,
  // The adults that died of age, of hunger or in the field.
  died: Count,
  gathered: Food,
  eaten: Food,
  // The food that was gathered, and lost for lack of an empty cell.
  wasted: Food,
  cells_built: Count,
  // The honey that went into those cells' wax.
  wax_honey_mg: Mg,
  // The swarm that left today, if one did.
  swarm: Swarm?,
  swarming: Swarming,
  departure: Departure,
  // The chance that the colony has left on any day since it moved in.
  gone_ppm: Ppm,
  population: Population,
  stores: Food,
  ripe_bars: List<Int>,
  // The wax that was cut at harvest, and hasn't been replaced yet.
  still_to_rebuild: WaxCost,
}

// Takes the colony through today.
export fn Hive.live_day(edit self) -> Day {
  claim same as Hive.pass_day

  @pass_day()
}

fn Hive.pass_day(edit self) -> Day {
  // day_rules.stet has the rules on each subject.
  claim result.keeps_rules_of_growth(old self, self)
  claim result.keeps_rules_of_feeding(old self, self)
  claim result.keeps_rules_of_stores(old self, self)
  claim result.keeps_rules_of_jobs(old self)
  claim result.keeps_rules_of_wax(old self, self)
  claim result.keeps_rules_of_laying(old self, self)
  claim result.keeps_rules_of_swarming(old self, self)
  claim result.keeps_rules_of_risk(old self, self)

  // **The young are never harvested.**
  claim @lists_ripe_bars(result.ripe_bars)

  // The calendar moves on by one day, and the caller's settings are kept.
  claim result.day == old @today and @today == if result.day == 365 { 1 } else { result.day + 1 }
  claim identical(@calendar, old @calendar) and @rates == old @rates

  day = @today
  @today = day_after(day)
  @combs.ripen(@rates.ripening_days)
  emerged = @combs.grow()
  var died = @adults.grow(emerged)

  morning = @census()
  prove morning.adults == (old self).adults_due() and morning.larvae == (old self).larvae_due()
  offer = @calendar.offer_on(day)
  wanted = morning.limit_builders(morning.jobs_wanted(offer, @rates), offer, @rates)
  jobs = share_out(morning.adults, wanted)
  gathered = haul(jobs, offer, @rates)
  is_starving = morning.is_starving(gathered, @rates)
  cells_wanted = morning.cells_wanted(gathered.honey_mg, @rates)

  // The builders were limited by this same haul, so it pays for their work.
  prove (jobs.builders - 1) * @rates.builder_wax_mg < cells_wanted * @rates.cell_wax_mg
  prove if is_starving { jobs.builders == 0 }

  // The colony eats its stores before the day's haul, which moves honey out of the queen's way.
  fed = morning.fed(gathered, @rates)
  eaten = fed.meal(@rates)
  left_over = gathered.plus(@combs.withdraw(eaten)).minus(eaten)
  died += @adults.lose(morning.adults - fed.adults)
  died += @adults.lose(jobs.foragers() * @rates.forager_loss_percent / 100)
  young_lost = @lose_neglected_young(morning.larvae - fed.larvae)

  spec survivors = @adults.total()
  spec larvae = @larvae()
  prove survivors <= fed.adults and 0 <= larvae <= fed.larvae
  prove larvae <= jobs.nurses * @rates.larvae_per_nurse

  cells_built = @build(jobs.builders, cells_wanted)
  wax_honey_mg = cells_built * @rates.cell_cost_mg()
  prove wax_honey_mg <= max(gathered.honey_mg - eaten.honey_mg, 0)
  eggs_laid = @lay(offer, gathered)

  to_store = left_over.minus(Food { honey_mg: wax_honey_mg })
  wasted = to_store.minus(@combs.store(to_store))

  swarm = @consider_swarming(Conditions {
    adults: @adults.count(),
    would_leave: @adults.share(@rates.swarm_percent),
    used_cells: @combs.used_cells(),
    capacity: @combs.capacity(),
    // What's left because some went unfed isn't spare.
    has_spare_nectar: not is_starving and gathered.honey_mg > eaten.honey_mg,
    has_new_eggs: eggs_laid > 0,
    has_lost_young: young_lost > 0,
  })

  prove @larvae() == larvae and @adults.total() + (swarm?.bees else 0) == survivors
  departure = @outlook(gathered, is_starving).departure(@rates)
  @gone_ppm = either(@gone_ppm, departure.chance_ppm)
  @upset_ppm = upset_after_a_day(@upset_ppm, @rates)

  Day {
    day,
    jobs,
    eggs_laid,
    young_lost,
    emerged,
    died,
    gathered,
    eaten,
    wasted,
    cells_built,
    wax_honey_mg,
    swarm,
    swarming: @swarming,
    departure,
    gone_ppm: @gone_ppm,
    population: @population(),
    stores: @stores(),
    ripe_bars: @ripe_bars(),
    still_to_rebuild: wax_cost(@combs.cells_to_rebuild, @rates),
  }
}

fn Hive.census(self) -> Census {
  Census {
    adults: @adults.count(),
    larvae: @combs.young_between(@rates.egg_days, @rates.capping_age()),
    stores: @stores(),
    empty_cells: @combs.empty_cells(),
    unbuilt_cells: @combs.unbuilt_cells(),
  }
}

fn Hive.outlook(self, gathered: Food, is_starving: Bool) -> Outlook {
  claim result.has_open_brood == (@eggs() + @larvae() > 0)
  claim result.is_aging == @adults.have_all_lived_half(@rates.adult_days)
  claim if @rates.adult_days >= 2 and @adults.oldest() == @adults.total() { result.is_aging }

  evening = @census()
  Outlook {
    adults: evening.adults,
    is_aging: @adults.are_aging(),
    has_open_brood: @combs.young_between(0, @rates.capping_age()) > 0,
    is_starving,
    honey_mg: evening.stores.honey_mg,
    appetite_mg: evening.appetite(@rates).honey_mg,
    gathered_mg: gathered.honey_mg,
    upset_ppm: @upset_ppm,
  }
}

fn Hive.build(edit self, builders: Count, wanted: Count) -> Count {
  claim result <= wanted and result * @rates.cell_wax_mg <= builders * @rates.builder_wax_mg
  claim if wanted <= @combs.bars.size * @combs.full_size - (old @combs).cells() {
    result == wanted or builders * @rates.builder_wax_mg < (result + 1) * @rates.cell_wax_mg
  }

  @combs.build(min(builders * @rates.builder_wax_mg / @rates.cell_wax_mg, wanted))
}

fn Hive.lay(edit self, offer: Food, gathered: Food) -> Count {
  claim result <= @rates.eggs_per_day
  spec due = if old @swarming is :awaiting_queen(_) {
    0
  } else {
    eggs_due(
      (old @adults).total(),
      (old @combs).honey(),
      (old @combs).pollen(),
      offer,
      gathered,
      old @rates,
    )
  }

  claim result <= due and (result == due or @combs.is_full())
  claim if @adults.total() == 0 or @swarming is :awaiting_queen(_) { result == 0 }
  claim @young() == (old self).young() + result
    and @eggs() == (old self).eggs() + result
    and @larvae() == (old self).larvae()
  claim @combs.has_no_more_young_than(old @combs)
  claim @combs.has_food_of(old @combs) and @combs.has_wax_of(old @combs)
  claim identical(self, Hive { ..old self, combs: @combs })

  if not @swarming.has_laying_queen() { return 0 }
  @combs.lay(@census().eggs_wanted(offer, gathered, @rates))
}

fn Hive.consider_swarming(edit self, conditions: Conditions) -> Swarm? {
  claim if conditions.has_lost_young or not conditions.has_spare_nectar {
    result is none and @swarming is not :queen_cells(_)
  }

  claim if result is some(swarm) {
    old @swarming is :queen_cells(days)
      and days <= 1
      and swarm.honey_mg == min(30 * swarm.bees, (old @combs).honey())
  }

  claim if result is some(swarm) {
    swarm.bees == (old @adults).share(@rates.swarm_percent) and conditions.would_leave > 0
  }

  claim @adults.total() == (old @adults).total() - (result?.bees else 0)
  claim if (old @adults).total() > 0 { @adults.total() > 0 }
  claim if result is none { identical(@combs, old @combs) }
  claim @combs.honey() == (old @combs).honey() - (result?.honey_mg else 0)
  claim @combs.pollen() == (old @combs).pollen()
  claim @combs.has_young_of(old @combs) and @combs.has_wax_of(old @combs)
  claim identical(self, Hive { ..old self, combs: @combs, adults: @adults, swarming: @swarming })

  before = @swarming
  @swarming = before.next(conditions, @rates)
  if not before.sends_swarm(@swarming) { return none }

  bees = @adults.split_off(@rates.swarm_percent)
  carried = @combs.withdraw(Food { honey_mg: bees * honey_per_swarming_bee_mg })
  Swarm { bees, honey_mg: carried.honey_mg }
}

// The youngest larvae are given up first. With no adults to keep them warm, all the young die.
fn Hive.lose_neglected_young(edit self, unfed_larvae: Count) -> Count {
  claim @young() == (old self).young() - result
  claim if @adults.total() > 0 {
    result == min(unfed_larvae, (old self).larvae())
      and @larvae() == (old self).larvae() - result
      and @eggs() == (old self).eggs()
  } else {
    @young() == 0 and @larvae() == 0 and @eggs() == 0
  }

  claim @combs.has_no_more_young_than(old @combs)
  claim @combs.has_food_of(old @combs) and @combs.has_wax_of(old @combs)
  claim identical(self, Hive { ..old self, combs: @combs })

  if @adults.count() > 0 {
    return @combs.lose_young(@rates.egg_days, @rates.capping_age(), unfed_larvae)
  }

  lost = @combs.lose_young(0, @rates.growing_days(), @combs.young_between(0, @rates.growing_days()))
  proof older_young_add_to_the_count(@combs, @rates.egg_days, @rates.growing_days())
  proof older_young_add_to_the_count(@combs, @rates.capping_age(), @rates.growing_days())
  lost
}
