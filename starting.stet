// Starts a colony in a hive, with the bees, combs and stores that the caller gives.

part of hive

pub type Bees = Int where 1 <= it <= 1_000_000
pub type Young = Int where 0 <= it <= 1_000_000

// A swarm that's moving in, or the colony in a hive that has just been opened. Its queen is laying.
pub data Start {
  // The first day that it will live through.
  day: DayOfYear,
  adults: Bees,
  // The full combs that are already built.
  combs: Count = 0,
  // The food that's already in those combs. The honey is sealed.
  stores: Food = Food {},
  // The young that are already in those combs. Each stage's are spread evenly over its days, as of
  // the evening before the first day.
  eggs: Young = 0,
  larvae: Young = 0,
  pupae: Young = 0,
}

fn Start.young_by_age(self, rates: Rates) -> List<Count> {
  claim result.size == rates.growing_days()
  claim result[..rates.egg_days].sum() == @eggs
    and result[..rates.capping_age()].sum() == @eggs + @larvae
    and result.sum() == @eggs + @larvae + @pupae
  claim every age, count in result { count == @young_aged(age, rates) }

  spread_evenly(@eggs, rates.egg_days)
    + spread_evenly(@larvae, rates.larva_days)
    + spread_evenly(@pupae, rates.pupa_days)
}

// The young of this age that the caller asked for.
spec fn Start.young_aged(self, age: Int, rates: Rates) -> Int {
  if age < rates.egg_days {
    even_share(@eggs, rates.egg_days, age)
  } else if age < rates.egg_days + rates.larva_days {
    even_share(@larvae, rates.larva_days, age - rates.egg_days)
  } else {
    even_share(@pupae, rates.pupa_days, age - rates.egg_days - rates.larva_days)
  }
}

pub type BadStart = more_combs_than_bars | stores_overflow | young_overflow

BadStart is Shown {
  fn text(self) -> Text {
    match self {
      :more_combs_than_bars => "the hive has fewer bars than starting combs"
      :stores_overflow => "the starting stores don't fit in the starting combs"
      :young_overflow => "the starting young don't fit in the starting combs"
    }
  }
}

// The hive keeps its own copy of the calendar.
export fn Hive.new(calendar: Calendar, size: HiveSize, rates: Rates, start: Start) -> Hive
    fails BadStart {
  // **No bee from nowhere.**
  claim if succeeds { result.adults.total() == start.adults }

  // The young are those that were given, and are refused only if they outnumber the starting cells.
  spec given = start.eggs + start.larvae + start.pupae
  claim (fails :young_overflow)
    == (start.combs <= size.bars and given > start.combs * size.cells_per_comb)
  claim if succeeds {
    result.eggs() == start.eggs and result.larvae() == start.larvae and result.young() == given
  }

  claim if succeeds and given == 0 {
    every comb in result.combs.bars {
      every count in comb.young { count == 0 }
    }
  }

  // So that none emerges early, none is older than its place in its stage makes it. From here on,
  // `live_day` ages them a day at a time, and lets only the fully grown emerge.
  claim if succeeds {
    every age in 0..result.combs.growing_days {
      result.combs.aged(age) == start.young_aged(age, rates)
    }
  }

  // **No food from nowhere.**
  claim if succeeds { result.stores() == start.stores }

  // The other claims speak of the hive's calendar, rates and combs, which are the caller's.
  claim if succeeds {
    identical(result.calendar, calendar) and result.rates == rates and result.today == start.day
  }

  claim if succeeds {
    result.combs.bars.size == size.bars and result.combs.full_size == size.cells_per_comb
  }

  // **No death of old age without a warning,** so not on the first day.
  claim if succeeds and rates.adult_days >= 2 { result.adults.oldest() < result.adults.total() }

  // A colony starts with no plans to swarm, and no risk behind it.
  claim if succeeds {
    result.swarming == :calm and result.upset_ppm == 0 and result.gone_ppm == 0
  }

  if start.combs > size.bars { fail :more_combs_than_bars }

  var combs = Combs.new(size.bars, size.cells_per_comb, rates.growing_days())
  _ = combs.build(start.combs * size.cells_per_comb)

  // Every cell that's built is still empty.
  prove every comb in combs.bars { comb.room() == comb.cells }
  prove combs.room() == start.combs * size.cells_per_comb
  prove every age in 0..=combs.growing_days { combs.younger_than(age) == 0 }

  young = start.young_by_age(rates)
  if combs.place_young(young) != young.sum() { fail :young_overflow }
  if combs.store(start.stores) != start.stores { fail :stores_overflow }

  combs.ripen(1)

  // The combs now hold those young and no others.
  prove every age in 0..=combs.growing_days { combs.younger_than(age) == young[..age].sum() }
  prove every age in 0..combs.growing_days { combs.aged(age) == young[age] }
  proof no_young_means_none_on_any_comb(combs)

  // This step spares the prover a long search.
  prove combs.honey() == start.stores.honey_mg and combs.pollen() == start.stores.pollen_mg
  Hive {
    calendar,
    rates,
    today: start.day,
    combs,
    adults: Adults.new(start.adults, rates.adult_days),
  }
}
