// Tests the sign that warns of a colony dying of old age.

import random
import ./colony/departure { Departure }
import ./colony/rates { Rates }
import ./hive { Day }
import ./samples {
  Setup, callers_colony, callers_swarm, colony_in_dearth, draw_setup, lean_spell, live,
}

fn dwindling_days(days: [Day]) -> List<Int> {
  days.filter(day => day.departure.signs.has(:dwindling)).map(day => day.day)
}

fn days_from(first: Int, last: Int) -> List<Int> {
  List.filled_by(last - first + 1, at => first + at)
}

fn on_day(days: [Day], number: Int) -> Day {
  days.first_where(day => day.day == number) else panic("day {number} wasn't lived")
}

test "a colony that dies of old age beside its honey shows a sign first" {
  days = callers_colony().try_plan_in_spell([], 365, lean_spell(175, 220, 0)).days
  expect on_day(days, 210).population.adults == 5365 and on_day(days, 210).departure.signs == []
  expect dwindling_days(days) == days_from(211, 235)
  for number in 211..=235 {
    expect on_day(days, number).departure == Departure { chance_ppm: 0, signs: [:dwindling] }
  }

  (eve, last) = (on_day(days, 235), on_day(days, 236))
  expect eve.population.adults == 72 and eve.stores.honey_mg / 1_000_000 == 41
  expect last.population.adults == 0
  expect last.departure == Departure { chance_ppm: 1_000_000, signs: [:no_bees] }
}

test "a dwindling colony may recover" {
  trial = callers_colony().try_plan_in_spell([], 365, lean_spell(175, 210, 0))
  expect dwindling_days(trial.days) == days_from(211, 229)
  recovered = on_day(trial.days, 230)
  expect recovered.population.adults == 2745 and recovered.departure.signs == []
  expect trial.gone_ppm == 0
}

test "a thriving colony doesn't dwindle, even when it swarms" {
  var colony = callers_swarm()
  expect dwindling_days(live(edit colony, 365)) == []

  trial = colony.try_plan([], 365)
  expect trial.swarms == 4 and dwindling_days(trial.days) == []
}

// This is where the sign stops, and README.md gives these figures.
test "a tiny colony that keeps raising a few bees shows no sign" {
  trial = callers_colony().try_plan_in_spell([], 365, lean_spell(233, 365, 1))
  expect trial.days.map(day => day.population.adults).min() == 365
  expect trial.days.all(day => day.departure.signs == []) and trial.gone_ppm == 0
}

test "dwindling begins at half of an adult's life, and a life of one day gives no warning" {
  (adult_days, warned) = each((50, days_from(25, 49)), (5, [3, 4]), (2, [1]), (1, []))
  var colony = colony_in_dearth(15_000_000, Rates { adult_days })
  days = live(edit colony, 60)
  expect dwindling_days(days) == warned
  expect days.first_where(day => day.departure.signs == [:no_bees])?.day == adult_days
}

test "dwindling is shown after the day's other signs" {
  var colony = colony_in_dearth(15_000_000)
  _ = live(edit colony, 29)
  expect colony.harvest_leaving(0).bars == [9, 8, 7, 6, 5, 4]
  expect colony.live_day().departure == Departure {
    chance_ppm: 11_169,
    signs: [:low_stores, :no_open_brood, :disturbed, :dwindling],
  }
}

// The oldest die first, and a swarm leaves some of each age. So while any adults live, the youngest
// are those that emerged last, and the reports alone give their age.
test "any colony dwindles just when no bee has emerged for half a life" (seed: u64) {
  var rng = random.new(seed)
  setup = draw_setup(edit rng)
  adult_days = rng.between(1, 20)
  var colony = Setup { ..setup, rates: Rates { ..setup.rates, adult_days } }.hive()
  var youngest = 0
  for _ in 0..40 {
    if rng.below(10) == 0 { _ = colony.harvest_leaving(0) }
    day = colony.live_day()
    youngest = if day.emerged > 0 { 0 } else { youngest + 1 }
    is_due = day.population.adults > 0 and 2 * youngest >= adult_days
    signs = day.departure.signs
    expect signs.find(:dwindling) == if is_due { signs.size - 1 } else { none }
  }
}
