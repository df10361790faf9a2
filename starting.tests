import random
import ./colony/calendar { Bloom }
import ./samples {
  callers_colony, draw_setup, expect_every_bee_counted, in_callers_place, in_dearth, kg, live,
  one_harvest, opened, opened_on_day_165, two_seasons,
}

test "an opened hive has its young at the front, pollen beside them, and honey at the back" {
  hive = in_dearth(opened)
  expect hive.population() == Population { eggs: 3000, larvae: 5000, pupae: 11_000, adults: 10_000 }

  combs = hive.combs()
  expect combs[..5].map(comb => (comb.young_cells, comb.pollen_cells, comb.honey_mg))
    == [(6000, 0, 0), (6000, 0, 0), (6000, 0, 0), (1000, 4348, 0), (0, 0, 100_000)]
  expect hive.ripe_bars() == [5, 6, 7, 8, 9]
  expect hive.duplicate().harvest([3]) fails :holds_young(3)
}

test "each bar starts with the oldest young that don't fit on the bars before it" (seed: u64) {
  var rng = random.new(seed)
  setup = draw_setup(edit rng)
  bars = setup.hive().combs.bars
  for at in 1..bars.size {
    oldest = bars[at].young.find_last_where(count => count > 0) else continue
    expect bars[at - 1].young_cells() == setup.size.cells_per_comb
    expect bars[at - 1].young[..oldest].all(count => count == 0)
  }
}

test "the starting young are nursed and fed, and grow up" {
  var hive = in_dearth(opened)
  days = live(edit hive, 20)
  expect days[0].jobs.nurses == 2500
  expect days[0].eaten == Food { honey_mg: 233_000, pollen_mg: 125_000 }
  expect days[0].population
    == Population { eggs: 2104, larvae: 5000, pupae: 11_000, adults: 10_800 }
  expect days[..19].all(day => day.emerged == 1000 and day.young_lost == 0)
  expect days[19].emerged == days[0].eggs_laid == 104
}

test "the odd ones of each stage are among its youngest" {
  var hive = in_dearth(Start { ..opened, eggs: 4, larvae: 7, pupae: 13 })
  expect live(edit hive, 19).map(day => day.emerged)
    == [1, 1, 1, 1, 1, 1, 1, 1, 1, 2, 2, 1, 1, 1, 2, 2, 1, 1, 2]
}

test "the starting young are spread over the caller's stages" {
  rates = Rates { egg_days: 1, larva_days: 1, pupa_days: 2 }
  var hive = in_dearth(Start { ..opened, eggs: 100, larvae: 200, pupae: 301 }, rates)
  expect live(edit hive, 4).map(day => day.emerged) == [150, 151, 200, 100]
}

test "with no pollen, only the starting young that are past feeding emerge" {
  var hive = in_dearth(Start { ..opened, stores: Food { honey_mg: 10 * kg } })
  first = live(edit hive, 6)
  expect first.map(day => day.young_lost) == [5000, 1000, 1000, 0, 0, 0]
  expect hive.combs().map(comb => comb.young_cells) == [0, 6000] + List.filled(22, 0)

  days = first + live(edit hive, 7)
  expect days[..12].all(day => day.emerged == 1000) and days[12].emerged == 0
}

test "a hive that has young is told to leave more" {
  answer = in_callers_place(opened_on_day_165).recommend(one_harvest)
  expect answer.recommended?.leave_mg == 4 * kg
  expect answer.amounts[3..5].map(amount => amount.outcomes[0].gone_ppm) == [355_774, 71_217]

  without = in_callers_place(Start { ..opened_on_day_165, eggs: 0, larvae: 0, pupae: 0 })
  expect without.recommend(one_harvest).recommended?.leave_mg == 2 * kg
}

// README.md gives these figures.
test "the caller's colony, entered afresh, gets its own advice only if its young are entered too" {
  var real = callers_colony()
  _ = live(edit real, 165 - 60)
  (bees, advice) = (real.population(), real.recommend(one_harvest))
  expect advice.recommended?.leave_mg == 5 * kg
  expect advice.amounts[1].outcomes[0].gone_ppm == 679_104

  bare = Start { day: 165, adults: bees.adults, combs: 24, stores: real.stores() }
  (start, leave_mg) = each(
    (bare, kg),
    (Start { ..bare, eggs: bees.eggs, larvae: bees.larvae, pupae: bees.pupae }, 5 * kg),
  )
  expect in_callers_place(start).recommend(one_harvest).recommended?.leave_mg == leave_mg
}

// README.md gives these figures too.
test "a colony that's entered afresh can be told to leave too little, long after a swarm" {
  var real = callers_colony()
  _ = live(edit real, 365 + 36 - 60)
  expect real.today() == 36
  expect real.population() == Population { eggs: 670, larvae: 1104, pupae: 2384, adults: 14_694 }

  question = Question { ..one_harvest, harvest_days: [36] }
  advice = real.recommend(question)
  expect advice.recommended?.leave_mg == 6 * kg
  expect advice.amounts[4].outcomes[0].gone_ppm == 188_261

  entered = in_callers_place(Start {
    day: 36,
    adults: 14_694,
    combs: 24,
    stores: real.stores(),
    eggs: 670,
    larvae: 1104,
    pupae: 2384,
  })

  expect entered.recommend(question).recommended?.leave_mg == 4 * kg
}

test "a start that doesn't fit the hive is refused" {
  size = HiveSize { bars: 2, cells_per_comb: 10 }
  start = Start { day: 1, adults: 1, combs: 2, stores: Food { honey_mg: 20 * 330 } }
  expect Hive.new(two_seasons(), size, Rates {}, start).stores() == start.stores
  expect Hive.new(
    two_seasons(),
    size,
    Rates {},
    Start { ..start, combs: 3 },
  ) fails :more_combs_than_bars
  expect Hive.new(two_seasons(), size, Rates {}, Start { ..start, combs: 1 }) fails :stores_overflow
}

test "young that don't fit in the starting combs are refused, and none is dropped" {
  full = Start { day: 1, adults: 1, combs: 1, eggs: 1000, larvae: 2000, pupae: 3000 }
  expect in_dearth(full).combs()[0].young_cells == 6000
  expect in_dearth(Start { ..full, eggs: 1001 }) fails :young_overflow
  expect in_dearth(Start { day: 1, adults: 1, pupae: 1 }) fails :young_overflow
  expect in_dearth(Start { ..full, stores: Food { honey_mg: 1 } }) fails :stores_overflow
  expect in_dearth(Start { ..full, stores: Food { pollen_mg: 1 } }) fails :stores_overflow
}

test "a start with several faults is refused for its combs, then its young, and then its stores" {
  (combs, eggs, message) = each(
    (3, 31, "the hive has fewer bars than starting combs"),
    (2, 21, "the starting young don't fit in the starting combs"),
    (2, 20, "the starting stores don't fit in the starting combs"),
  )
  start = Start { day: 1, adults: 1, combs, stores: Food { honey_mg: kg }, eggs }
  _ = Hive.new(
    Calendar.new([]),
    HiveSize { bars: 2, cells_per_comb: 10 },
    Rates {},
    start,
  ) catch BadStart(problem) {
    expect "{problem}" == message
    return
  }

  panic("the start was accepted")
}

// Deals each stage's young out one at a time, youngest age first, and counts them by age.
fn dealt_by_age(start: Start, rates: Rates) -> List<Int> {
  var by_age = List<Int>()
  for (count, days) in [
    (start.eggs, rates.egg_days),
    (start.larvae, rates.larva_days),
    (start.pupae, rates.pupa_days),
  ] {
    var stage = List.filled(days, 0)
    for bee in 0..count { stage[bee % days] += 1 }
    by_age.append(stage)
  }

  by_age
}

test "no starting young emerge early, and all emerge on time unless some are lost" (seed: u64) {
  var rng = random.new(seed)
  setup = draw_setup(edit rng)
  var hive = setup.hive(), lost = 0, missing = 0
  for due in dealt_by_age(setup.start, setup.rates).reversed() {
    if rng.below(4) == 0 { _ = hive.harvest_leaving(0) }
    day = hive.live_day()
    missing += due - day.emerged
    expect day.emerged <= due and missing <= lost
    lost += day.young_lost
  }
}

test "whatever the rates and the young, a start is refused or every bee is accounted for" (
  rates: Rates,
  size: HiveSize,
  adults: Bees,
  young: (Young, Young, Young),
  bloom: Bloom,
) {
  (eggs, larvae, pupae) = young
  calendar = Calendar.new([Bloom { ..bloom, peak_day: bloom.first_day }])
  start = Start { day: bloom.first_day, adults, combs: size.bars, eggs, larvae, pupae }
  if eggs + larvae + pupae > size.bars * size.cells_per_comb {
    expect Hive.new(calendar, size, rates, start) fails :young_overflow
    return
  }

  var hive = Hive.new(calendar, size, rates, start)
  given = Population { eggs, larvae, pupae, adults }
  expect hive.population() == given
  expect_every_bee_counted(given, live(edit hive, 3))
}
