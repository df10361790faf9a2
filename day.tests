import random
import ./colony/calendar { Bloom }
import ./colony/rates { SwarmPercent }
import ./samples {
  callers_calendar, colony_in_dearth, draw_setup, expect_every_bee_counted, live, new_colony,
  one_bloom, two_seasons,
}

test "the first eggs become larvae, pupae and adults on time" {
  var hive = new_colony()
  days = live(edit hive, 20)
  first_eggs = days[0].eggs_laid
  expect first_eggs > 0
  expect days[2].population.larvae == 0 and days[3].population.larvae == first_eggs
  expect days[7].population.pupae == 0 and days[8].population.pupae == first_eggs
  expect days[..19].all(day => day.emerged == 0) and days[19].emerged == first_eggs
}

test "a colony builds and stores in the rains, and lives on its stores between them" {
  var hive = new_colony()
  rains = live(edit hive, 90)
  expect rains[89].population.adults > 16_000 and rains[89].stores.honey_mg > 10_000_000

  dry = live(edit hive, 70)
  expect dry.all(day => day.cells_built == 0)
  expect dry[69].stores.honey_mg < dry[0].stores.honey_mg
  expect 0 < dry[69].population.adults < dry[0].population.adults
}

test "when nectar and room are plentiful, the builders set the pace of building" {
  (builder_wax_mg, cell_wax_mg, cells) = each((1, 15, 65), (8, 15, 522), (2, 5, 392))
  start = Start { day: 120, adults: 3000 }
  var hive = Hive.new(two_seasons(), HiveSize {}, Rates { builder_wax_mg, cell_wax_mg }, start)
  day = hive.live_day()
  expect day.jobs.builders == 980 and day.cells_built == cells
}

test "a colony that keeps all its honey neither starves nor dwindles, year after year" {
  var hive = new_colony()
  days = live(edit hive, 5 * 365)
  expect days.all(day => day.population.adults > 2000 and day.stores.honey_mg > 0)
}

test "a colony with no food dies, and stays dead" {
  var hive = colony_in_dearth(100_000)
  days = live(edit hive, 4)
  expect days.map(day => day.population.adults) == [9800, 200, 0, 0]
  expect days[0].departure.signs == [:low_stores, :no_open_brood] and days[0].gone_ppm == 40_000
  expect days[2].departure.signs == [:no_bees] and days[2].gone_ppm == 1_000_000
}

// A colony that has begun to rear young, on the day that its flowers fail.
fn rearing(stores: Food) -> Hive {
  var hive = new_colony()
  _ = live(edit hive, 12)
  hive.calendar = Calendar.new([])
  _ = hive.combs.withdraw(hive.stores())
  expect hive.combs.store(stores) == stores
  hive
}

test "larvae die on the day that they go without pollen or honey, and eggs and pupae don't" {
  fed = rearing(Food { honey_mg: 200_000, pollen_mg: 100_000 }).live_day()
  expect fed.young_lost == 0 and fed.population.larvae > 100

  // Each of these is enough for the adults and for seven larvae.
  for_adults = fed.population.adults * 10
  stores = each(
    Food { honey_mg: 200_000, pollen_mg: 7 * 25 + 24 },
    Food { honey_mg: for_adults + 7 * 25 + 24, pollen_mg: 100_000 },
  )
  hungry = rearing(stores).live_day()
  expect hungry.young_lost == fed.population.larvae - 7
  expect hungry.population == Population {
    ..fed.population,
    eggs: fed.population.eggs - fed.eggs_laid + hungry.eggs_laid,
    larvae: 7,
  }
}

// The first day of 10,000 bees, with this much nectar on offer and this much honey in store.
fn first_day(nectar_mg: Mg, honey_mg: Mg, combs: Count = 10, rates: Rates = Rates {}) -> Day {
  calendar = one_bloom(1, 9, Food { honey_mg: nectar_mg, pollen_mg: 50_000 })
  start = Start { day: 1, adults: 10_000, combs, stores: Food { honey_mg } }
  var hive = Hive.new(calendar, HiveSize {}, rates, start)
  hive.live_day()
}

test "a flow lowers the risk of a colony with empty combs" {
  expect [120_000, 150_000, 200_000].map(nectar_mg => first_day(nectar_mg, 0).departure.chance_ppm)
    == [15_400, 9000, 0]
}

test "a colony that starves doesn't look safer for having fewer mouths to feed" {
  (starved, fed) = (first_day(50_000, 0), first_day(50_000, 50_000))
  expect starved.died > 5000 and starved.eggs_laid > 0 and fed.eggs_laid == 0
  expect starved.departure.chance_ppm == fed.departure.chance_ppm == 40_000
  expect starved.departure.signs == [:low_stores]
}

test "a better flow doesn't starve a colony by sending its foragers off to build" {
  // The 9,800 adults eat 98,000 mg, and have no comb yet.
  day = first_day(each(98_000, 150_000, 1_000_000), 0, 0, Rates { forager_honey_mg: 15 })
  expect day.eaten.honey_mg == 98_000
  expect (day.cells_built > 0) == (day.jobs.builders > 0)
}

// This is where the rule stops, and README.md gives these figures.
test "more honey can raise a day's risk, by sending foragers off to build" {
  slow = Rates { forager_honey_mg: 20 }
  (roomy, full) = (first_day(200_000, 100_000, 1, slow), first_day(200_000, 600_000, 1, slow))
  expect roomy.jobs.builders == 0 < full.jobs.builders
  expect roomy.departure.chance_ppm == 0 and full.departure.chance_ppm == 1800
}

test "on any day that has room, less honey never looks safer" (seed: u64) {
  var rng = random.new(seed)
  var hive = draw_setup(edit rng).hive()
  for _ in 0..40 {
    // Amounts near one day's food matter most, so two are tried besides the hive's own.
    var poorer_ppm: Int = certain
    honey_mg = hive.stores().honey_mg
    meal_mg = min(honey_mg, hive.census().appetite(hive.rates).honey_mg)
    for kept_mg in [0, rng.below(meal_mg + 1), meal_mg, honey_mg] {
      var twin = copy hive
      _ = twin.combs.withdraw(Food { honey_mg: honey_mg - kept_mg })
      day = twin.live_day()
      if day.jobs.builders > 0 or day.swarm is not none or twin.combs.empty_cells() == 0 { break }

      expect day.departure.chance_ppm <= poorer_ppm
      poorer_ppm = day.departure.chance_ppm
    }

    _ = hive.live_day()
  }
}

test "eggs and larvae hold a hungry colony, and pupae don't" {
  var hive = rearing(Food { honey_mg: 1_000_000, pollen_mg: 500_000 })
  hive.swarming = :awaiting_queen(20)
  days = live(edit hive, 8)
  expect days[6].population.larvae > 0 and days[6].departure.signs == [:low_stores]
  expect days[7].population.pupae > 0 and days[7].departure.signs == [:low_stores, :no_open_brood]
}

test "the young die with the last adult" {
  var hive = new_colony()
  _ = live(edit hive, 12)
  hive.adults = Adults.new(0, 50)
  day = hive.live_day()
  expect day.young_lost > 0
    and day.population == Population { eggs: 0, larvae: 0, pupae: 0, adults: 0 }
}

test "the year wraps round" {
  var hive = colony_in_dearth(0)
  expect live(edit hive, 366)[364..].map(day => day.day) == [365, 1]
  expect hive.today() == 2
}

test "adults live for the caller's adult_days" {
  var hive = colony_in_dearth(1_000_000, Rates { adult_days: 4 })
  expect live(edit hive, 5).map(day => day.died) == [2500, 2500, 2500, 2500, 0]
}

test "honey is sealed at the caller's pace, down to the last milligram" {
  var hive = colony_in_dearth(1_000_000, Rates { ripening_days: 2 })
  _ = hive.combs.store(Food { honey_mg: 7 })
  hive.adults = Adults.new(0, 50)
  for open_mg in [3, 1, 0] {
    _ = hive.live_day()
    expect hive.combs().sum(comb => comb.honey_mg - comb.sealed_mg) == open_mg
  }
}

test "a small hive swarms after eight days of warning, and its new queen is raised from an egg" {
  var hive = new_colony(HiveSize { bars: 10 })
  days = live(edit hive, 120)
  at = days.find_where(day => day.swarm is not none) else panic("the hive is too small")
  expect days[at - 8..at].map(day => day.swarming)
    == [8, 7, 6, 5, 4, 3, 2, 1].map(left => Swarming.queen_cells(left))
  expect days[at].population.adults < days[at - 1].population.adults / 2

  expect days[at + 11].emerged == days[at - 8].eggs_laid > 0
  expect days[at + 1..at + 22].all(day => day.eggs_laid == 0)
  expect days[at + 22].eggs_laid > 0
}

// A small colony in a half-empty hive, which would never swarm at the usual rates.
fn eager_to_swarm(nectar_mg: Mg, pollen_mg: Mg) -> Hive {
  rates = Rates {
    egg_days: 1,
    larva_days: 2,
    pupa_days: 4,
    mating_days: 2,
    forager_loss_percent: 0,
    crowded_percent: 40,
    swarming_adults: 500,
    swarm_percent: 25,
  }

  calendar = one_bloom(1, 365, Food { honey_mg: nectar_mg, pollen_mg })
  start = Start { day: 1, adults: 1000, combs: 2, stores: Food { honey_mg: 6000 * 330 } }
  Hive.new(calendar, HiveSize { bars: 2 }, rates, start)
}

test "swarming follows the caller's rates" {
  var hive = eager_to_swarm(30_000, 10_000)
  days = live(edit hive, 10)
  expect days[..4].map(day => day.swarming)
    == [Swarming.queen_cells(3), :queen_cells(2), :queen_cells(1), :awaiting_queen(6)]
  expect days[3].swarm?.bees == 230 and days[3].population.adults == 690
  expect days[9].swarming == :calm
}

test "a crowded colony raises queens only with nectar to spare, and an egg to raise" {
  // The 980 adults eat 9,800 mg, and no egg is laid without pollen.
  (nectar_mg, pollen_mg, swarming) =
    each((9800, 10_000, Swarming.calm), (9801, 10_000, :queen_cells(3)), (9801, 0, :crowded))
  var hive = eager_to_swarm(nectar_mg, pollen_mg)
  expect hive.live_day().swarming == swarming
}

// A crowded hive with no honey, whose adults will want 207,810 mg on its first day.
fn crowded_and_hungry(calendar: Calendar) -> Hive {
  start = Start {
    day: 60,
    adults: 20_000,
    combs: 3,
    stores: Food { pollen_mg: 800_000 },
    pupae: 13_000,
  }

  Hive.new(calendar, HiveSize { bars: 3 }, Rates {}, start)
}

test "a starving colony doesn't raise queens" {
  day = crowded_and_hungry(callers_calendar()).live_day()
  expect day.swarming == :calm and day.died == 7253
}

test "nectar is to spare only once every bee is fed" {
  (honey_mg, swarming) =
    each((150_001, Swarming.calm), (207_809, :calm), (207_810, :calm), (207_811, :queen_cells(8)))
  expect crowded_and_hungry(one_bloom(60, 100, Food { honey_mg })).live_day().swarming == swarming
}

test "hunger calls a swarm off, but a colony that's waiting for its queen goes on waiting" {
  (before, after) = each(
    (Swarming.queen_cells(5), Swarming.calm),
    (:queen_cells(1), :calm),
    (:awaiting_queen(5), :awaiting_queen(4)),
  )
  var hive = crowded_and_hungry(callers_calendar())
  hive.swarming = before
  day = hive.live_day()
  expect day.swarming == after and day.swarm is none
}

test "a colony that's too small to spare a bee doesn't swarm, and its queen goes on laying" {
  // There are 20 adults of each age, and 1% of that is no bee.
  var hive = eager_to_swarm(30_000, 10_000)
  hive.rates.swarm_percent = 1
  expect live(edit hive, 6).all(day => day.swarm is none and day.eggs_laid > 0)
}

// A small hive whose swarm is due to leave today.
fn about_to_swarm() -> Hive {
  var hive = new_colony(HiveSize { bars: 10 })
  while hive.live_day().swarming != :queen_cells(1) {}
  hive
}

test "a swarm carries off 30 mg of honey for each bee" {
  var hive = about_to_swarm()
  swarm = hive.live_day().swarm else panic("the swarm was due")
  expect swarm.bees > 7000 and swarm.honey_mg == swarm.bees * 30
}

test "the death of any young calls a swarm off, and the bees start again" {
  var hive = about_to_swarm()
  hive.rates.larva_pollen_mg = 10_000
  day = hive.live_day()
  expect day.young_lost > 0 and day.swarm is none and day.swarming == :crowded

  hive.rates = Rates {}
  expect hive.live_day().swarming == :queen_cells(8)
}

test "the largest swarm still leaves bees to tend the young" {
  expect SwarmPercent.of(100) is none

  var hive = new_colony(HiveSize { bars: 10 })
  hive.rates.swarm_percent = 99
  day = live(edit hive, 120).first_where(day => day.swarm is not none)
    else panic("the hive is too small")
  expect day.population.adults > 0
}

test "a harvest makes room, and calls a swarm off" {
  var hive = about_to_swarm()
  _ = hive.harvest_leaving(0)
  day = hive.live_day()
  expect day.swarm is none and day.swarming == :calm
}

test "whatever the rates, every bee is accounted for" (
  rates: Rates,
  size: HiveSize,
  adults: Bees,
  bloom: Bloom,
) {
  calendar = Calendar.new([Bloom { ..bloom, peak_day: bloom.first_day }])
  var hive = Hive.new(calendar, size, rates, Start { day: bloom.first_day, adults })
  days = live(edit hive, 40)
  expect_every_bee_counted(Population { eggs: 0, larvae: 0, pupae: 0, adults }, days)
  for at, day in days {
    laid_at = at - rates.egg_days - rates.larva_days - rates.pupa_days
    expect day.emerged <= if laid_at < 0 { 0 } else { days[laid_at].eggs_laid }
  }
}
