import random
import ./colony/calendar { Bloom }
import ./colony/rates { Percent }
import ./samples { colony_in_dearth, draw_setup, kg, live, new_colony }

// A colony that has been left alone for its first year.
fn established() -> Hive {
  var colony = new_colony()
  _ = live(edit colony, 365)
  colony
}

fn year_with(days: [Int], leave_kg: Int) -> Trial {
  established().try_plan(days.map(day => Visit { day, leave_mg: leave_kg * kg }), 365)
}

test "leaving less honey means lower stores, and more chance of losing the colony" {
  (generous, tight, stripped) =
    (year_with([165, 335], 20), year_with([165, 335], 8), year_with([165, 335], 0))
  expect generous.lowest_honey_mg > tight.lowest_honey_mg >= stripped.lowest_honey_mg
  expect generous.gone_ppm < tight.gone_ppm < stripped.gone_ppm
  expect generous.gone_ppm < 100_000 and stripped.gone_ppm > 500_000
}

// "Less honey never looks safer" compares single days, and README.md gives these figures to show
// that.
test "over a year, leaving more honey isn't always safer" {
  expect [2, 4].map(leave_kg => year_with([145, 315], leave_kg).gone_ppm / 10_000) == [75, 77]
}

// README.md gives these figures too. Combs are cut whole, so up to a comb more is left than was
// asked.
test "asking to leave more can leave less, and double the risk" {
  (ten, eleven) = (year_with([180, 345], 10), year_with([180, 345], 11))
  expect eleven.visits[1].harvest.left.honey_mg < ten.visits[1].harvest.left.honey_mg
  expect [ten.gone_ppm / 10_000, eleven.gone_ppm / 10_000] == [26, 58]
}

test "the same amount is safer to leave during a flow than as it ends" {
  expect year_with([110], 8).gone_ppm < year_with([165], 8).gone_ppm
}

fn swarms_in_first_rains(trial: Trial) -> Int {
  trial.days[..100].count(day => day.swarm is not none)
}

test "a timely harvest prevents the swarms of a flow, but the hive refills after one that's too early" {
  expect [100, 110, 165].map(day => swarms_in_first_rains(year_with([day], 8))) == [1, 0, 2]
  expect year_with([165], 8).swarms == 2
}

test "a trial is the same as living the days by hand, and leaves the hive as it was" {
  var colony = new_colony()
  trial = colony.try_plan(
    [Visit { day: 335, leave_mg: 9_000_000 }, Visit { day: 150, leave_mg: 5_000_000 }],
    300,
  )

  var days = live(edit colony, 75)
  first = colony.harvest_leaving(5_000_000)
  days += live(edit colony, 185)
  second = colony.harvest_leaving(9_000_000)
  days += live(edit colony, 40)

  expect trial.days == days
  expect trial.visits.map(made => made.harvest) == [first, second]
  expect trial.harvested_mg == first.taken.honey_mg + second.taken.honey_mg
  expect trial.rebuilding.wax_mg == first.rebuilding.wax_mg + second.rebuilding.wax_mg
  expect trial.gone_ppm == days[299].gone_ppm
  expect trial.lowest_honey_mg == days.map(day => day.stores.honey_mg).sorted()[0]
  expect trial.expected_mg
    == first.taken.honey_mg * (1_000_000 - days[74].gone_ppm) / 1_000_000
      + second.taken.honey_mg * (1_000_000 - days[259].gone_ppm) / 1_000_000
}

test "a trial carries on from the colony's upset, and from its plans to swarm" {
  var colony = new_colony(HiveSize { bars: 10 })
  while colony.live_day().swarming != :queen_cells(3) {}
  is_cut = each(false, true)
  if is_cut { _ = colony.harvest_leaving(0) }

  trial = colony.try_plan([], 5)
  expect trial.days == live(edit colony, 5)
  expect trial.swarms == if is_cut { 0 } else { 1 }
  expect trial.days[0].departure.signs.has(:disturbed) == is_cut
}

test "visits come round every year" {
  trial = new_colony().try_plan([Visit { day: 75, leave_mg: 0 }], 366)
  expect trial.visits.map(made => made.harvest.bars.is_empty()) == [true, false]
}

test "two visits on one day cut the same honey, whichever is listed first" {
  // The two ripe combs hold 1.98 kg and 1.6 kg.
  colony = colony_in_dearth(3_580_000)
  (less, more) = (Visit { day: 1, leave_mg: 1_500_000 }, Visit { day: 1, leave_mg: 1_900_000 })
  expect colony.try_plan([less, more], 1).harvested_mg == 1_980_000
  expect colony.try_plan([more, less], 1).harvested_mg == 1_980_000
}

test "a plan gives the same trial in any order" (seed: u64) {
  var rng = random.new(seed)
  colony = draw_setup(edit rng).hive()
  most_mg = colony.stores().honey_mg
  var plan =
    List.filled_by(6, _ => Visit { day: rng.between(1, 4), leave_mg: rng.between(0, most_mg) })
  trial = colony.try_plan(plan, 5)
  rng.shuffle(edit plan)
  expect colony.try_plan(plan, 5) == trial
}

test "a trial doesn't count risks that the colony has already come through" {
  var colony = new_colony()
  _ = live(edit colony, 75)
  _ = colony.harvest_leaving(10_000_000)
  expect live(edit colony, 300)[299].gone_ppm > 0
  expect colony.try_plan([], 1).gone_ppm == 0
}

test "no honey is expected from a colony that has died" {
  var colony = colony_in_dearth(10_000_000)
  expect live(edit colony, 60)[59].departure.signs == [:no_bees]
  trial = colony.try_plan([Visit { day: each(61, 62), leave_mg: 0 }], 5)
  expect trial.harvested_mg > 0 and trial.expected_mg == 0
}

test "a visit is expected to give its honey times the chance that there are still bees" (
  seed: u64,
) {
  var rng = random.new(seed)
  var colony = draw_setup(edit rng).hive()
  _ = live(edit colony, rng.below(60))
  wait = rng.below(3)
  trial = colony.try_plan([Visit { day: colony.today() + wait, leave_mg: 0 }], 3)

  var there_ppm = 1_000_000
  for day in live(edit colony, wait) {
    there_ppm = there_ppm * (1_000_000 - day.departure.chance_ppm) / 1_000_000
  }

  if colony.population().adults == 0 { there_ppm = 0 }
  expect trial.expected_mg == colony.harvest_leaving(0).taken.honey_mg * there_ppm / 1_000_000
}

type FewDays = Int where 1 <= it <= 3

// The young grow quickly here, so that a short trial has swarms, harvests and famines.
test "no setup makes a trial panic, or lose track of the honey" (
  rates: Rates,
  stage_days: FewDays,
  size: HiveSize,
  adults: Bees,
  bloom: Bloom,
  built: Percent,
  filled: Percent,
  leave_mg: Mg,
) {
  quick = Rates { ..rates, egg_days: stage_days, larva_days: stage_days, pupa_days: stage_days }
  combs = size.bars * built / 100
  stores = Food { honey_mg: combs * size.cells_per_comb * 330 * filled / 100 }
  calendar = Calendar.new([Bloom { ..bloom, first_day: 1, peak_day: 10, last_day: 30 }])
  colony = Hive.new(calendar, size, quick, Start { day: 1, adults, combs, stores })

  trial = colony.try_plan([5, 15, 25].map(day => Visit { day, leave_mg }), 40)
  gained = trial.days.sum(day => day.gathered.honey_mg - day.wasted.honey_mg)
  spent =
    trial.days.sum(day => day.eaten.honey_mg + day.wax_honey_mg + (day.swarm?.honey_mg else 0))
  expect trial.days[39].stores.honey_mg == stores.honey_mg + gained - spent - trial.harvested_mg
  expect trial.expected_mg <= trial.harvested_mg
}
