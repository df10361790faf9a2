import ./colony/units { Food }
import ./hive { Question, Recommendation }
import ./samples { callers_colony, colony_in_dearth, kg, lean_spell, live }

const usual = Question {
  harvest_days: [165, 345],
  limit_ppm: 100_000,
  spells: [],
  step_mg: kg,
  largest_mg: 30 * kg,
}

fn ask(question: Question) -> Recommendation { callers_colony().recommend(question) }
fn to_leave(question: Question) -> Int? { ask(question).recommended?.leave_mg }

fn risks(answer: Recommendation, steps: Int) -> List<Int> {
  answer.amounts[steps].outcomes.map(outcome => Int(outcome.gone_ppm))
}

test "a safe amount below an unsafe one isn't recommended" {
  answer = ask(usual)
  expect (answer.amounts.size, answer.day_count) == (31, 650)
  expect [12, 13, 14].map(steps => risks(answer, steps)) == [[77_470], [199_196], [60_465]]
  expect [12, 13, 14].map(steps => answer.amounts[steps].is_safe) == [true, false, true]
  expect answer.amounts[14].outcomes[0].harvested_mg == 45_858_450
  expect answer.unharvested_ppm == [0]

  recommended = answer.recommended else panic("14 kg is safe")
  expect recommended.leave_mg == 14 * kg
  expect recommended.visits.map(made => made.visit.day) == [165, 345]
  cuts = recommended.visits.map(made => made.harvest)
  expect cuts.map(cut => (cut.bars.size, cut.left.honey_mg, cut.rebuilding.honey_mg))
    == [(16, 14_157_990, 10_080_000), (8, 15_207_911, 4_511_325)]
}

test "the days' order and repeats don't matter" {
  expect ask(Question { ..usual, harvest_days: [345, 165, 165] }) == ask(usual)
}

test "a risk that's just at the limit is safe" {
  expect to_leave(Question { ..usual, limit_ppm: 60_465 }) == 14 * kg
  expect to_leave(Question { ..usual, limit_ppm: 60_464 }) == 15 * kg
}

test "nothing is recommended if the largest amount is unsafe" {
  expect to_leave(Question { ..usual, largest_mg: 13 * kg }) is none
}

test "no amount beyond the largest is tried" {
  answer = ask(Question { ..usual, largest_mg: 12_900_000 })
  expect answer.amounts.size == 13 and answer.recommended?.leave_mg == 12 * kg
}

test "an amount has to be safe in each spell" {
  answer = ask(Question { ..usual, spells: [lean_spell(346, 110, 25), lean_spell(233, 365, 50)] })
  expect risks(answer, 14) == [60_465, 219_343, 49_224]
  expect risks(answer, 16) == [54_697, 118_168, 42_911]
  expect risks(answer, 17) == [58_188, 58_188, 37_289]
  expect answer.amounts[17].outcomes.map(outcome => outcome.harvested_mg)
    == [47_520_000, 47_520_000, 29_693_400]
  expect answer.recommended?.leave_mg == 17 * kg
}

test "the risk with no harvest shows when harvesting isn't to blame" {
  answer = ask(Question { ..usual, spells: [lean_spell(233, 365, 0)] })
  expect answer.recommended is none and answer.unharvested_ppm == [0, 1_000_000]
}

test "a spell that kills the colony over a year after the harvest isn't called safe" {
  answer = ask(Question { ..usual, harvest_days: [60], spells: [lean_spell(331, 86, 0)] })
  expect answer.recommended is none and answer.day_count == 756
  expect risks(answer, 13)[1] == 1_000_000 and answer.unharvested_ppm == [0, 1_000_000]
}

test "a harvest today is made at once, and yesterday's is a year off" {
  (day, risk_ppm, day_count) = each((60, 21_935, 365), (59, 36_397, 729))
  answer = ask(Question { ..usual, harvest_days: [day], step_mg: 5 * kg })
  expect answer.recommended?.leave_mg == 5 * kg
  expect risks(answer, 1) == [risk_ppm] and answer.day_count == day_count
}

// README.md gives these figures.
test "cutting an unripe comb to get down to the advised amount can break the limit" {
  answer = ask(Question { ..usual, harvest_days: [353], largest_mg: 48 * kg })
  expect answer.recommended?.leave_mg == 6 * kg and risks(answer, 6) == [86_505]

  var colony = callers_colony()
  _ = live(edit colony, 353 - 60)
  ripe = colony.harvest_leaving(6 * kg)
  expect ripe.bars == List.filled_by(19, at => 23 - at) and ripe.left.honey_mg == 7_930_890
  expect colony.try_plan([], 365).gone_ppm == 86_505

  expect not colony.combs()[1].is_ripe
  unripe = colony.harvest([1])
  expect unripe.taken == Food { honey_mg: 1_640_760, pollen_mg: 236_440 }
  expect unripe.unsealed_mg == 166_510 and unripe.left.honey_mg == 6_290_130
  expect colony.try_plan([], 365).gone_ppm == 326_688
}

test "a keeper who accepts no risk may be told to cut nothing" {
  answer = ask(Question { ..usual, harvest_days: [165], limit_ppm: 0, largest_mg: 48 * kg })
  recommended = answer.recommended else panic("cutting nothing is safe")
  expect recommended.leave_mg == 44 * kg and risks(answer, 43) == [416]
  expect recommended.visits.map(made => made.harvest.bars.size) == [0]
}

test "a colony that has died is safe only for a keeper who accepts any risk" {
  var colony = colony_in_dearth(10 * kg)
  _ = live(edit colony, 60)
  question = Question { ..usual, largest_mg: 2 * kg }
  expect colony.recommend(Question { ..question, limit_ppm: 999_999 }).recommended is none
  expect colony.recommend(Question { ..question, limit_ppm: 1_000_000 }).recommended?.leave_mg == 0
}

test "the largest step doesn't overflow" {
  answer = ask(Question { ..usual, step_mg: Int.max_value(), largest_mg: Int.max_value() })
  expect answer.amounts.map(amount => amount.leave_mg) == [0, Int.max_value()]
  expect answer.recommended?.leave_mg == Int.max_value()
}
