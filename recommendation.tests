// Tests recommendations on worked examples, and then against a slow model.

import random { Rng }
import ./colony/calendar { Bloom }
import ./samples {
  callers_colony, colony_in_dearth, draw_setup, in_callers_place, kg, lean_spell, live, new_colony,
  one_harvest, opened_on_day_165,
}

const usual = Question {
  harvest_days: [165, 345],
  limit_ppm: 100_000,
  spells: [],
  step_mg: kg,
  largest_mg: 30 * kg,
}

fn ask(question: Question) -> Recommendation { callers_colony().recommend(question) }
fn to_leave(question: Question) -> Int? { ask(question).recommended?.leave_mg }

fn risks(answer: Recommendation, steps: Int) -> List<Int> {
  answer.amounts[steps].outcomes.map(outcome => Int(outcome.gone_ppm))
}

test "a safe amount below an unsafe one isn't recommended" {
  answer = ask(usual)
  expect (answer.amounts.size, answer.day_count) == (31, 650)
  expect [12, 13, 14].map(steps => risks(answer, steps)) == [[77_470], [199_196], [60_465]]
  expect [12, 13, 14].map(steps => answer.amounts[steps].is_safe) == [true, false, true]
  expect answer.amounts[14].outcomes[0].harvested_mg == 45_858_450
  expect answer.unharvested_ppm == [0]

  recommended = answer.recommended else panic("14 kg is safe")
  expect recommended.leave_mg == 14 * kg
  expect recommended.visits.map(made => made.visit.day) == [165, 345]
  cuts = recommended.visits.map(made => made.harvest)
  expect cuts.map(cut => (cut.bars.size, cut.left.honey_mg, cut.rebuilding.honey_mg))
    == [(16, 14_157_990, 10_080_000), (8, 15_207_911, 4_511_325)]
}

test "the days' order and repeats don't matter" {
  expect ask(Question { ..usual, harvest_days: [345, 165, 165] }) == ask(usual)
}

test "a risk that's just at the limit is safe" {
  expect to_leave(Question { ..usual, limit_ppm: 60_465 }) == 14 * kg
  expect to_leave(Question { ..usual, limit_ppm: 60_464 }) == 15 * kg
}

test "nothing is recommended if the largest amount is unsafe" {
  expect to_leave(Question { ..usual, largest_mg: 13 * kg }) is none
}

test "no amount beyond the largest is tried" {
  answer = ask(Question { ..usual, largest_mg: 12_900_000 })
  expect answer.amounts.size == 13 and answer.recommended?.leave_mg == 12 * kg
}

test "an amount has to be safe in each spell" {
  answer = ask(Question { ..usual, spells: [lean_spell(346, 110, 25), lean_spell(233, 365, 50)] })
  expect risks(answer, 14) == [60_465, 219_343, 49_224]
  expect risks(answer, 16) == [54_697, 118_168, 42_911]
  expect risks(answer, 17) == [58_188, 58_188, 37_289]
  expect answer.amounts[17].outcomes.map(outcome => outcome.harvested_mg)
    == [47_520_000, 47_520_000, 29_693_400]
  expect answer.recommended?.leave_mg == 17 * kg
}

test "the risk with no harvest shows when harvesting isn't to blame" {
  answer = ask(Question { ..usual, spells: [lean_spell(233, 365, 0)] })
  expect answer.recommended is none and answer.unharvested_ppm == [0, 1_000_000]
}

test "a spell that kills the colony over a year after the harvest isn't called safe" {
  answer = ask(Question { ..usual, harvest_days: [60], spells: [lean_spell(331, 86, 0)] })
  expect answer.recommended is none and answer.day_count == 756
  expect risks(answer, 13)[1] == 1_000_000 and answer.unharvested_ppm == [0, 1_000_000]
}

test "a spell that's a year off is followed to its end, and for a year from there" {
  hive = in_callers_place(opened_on_day_165)
  fatal = hive.recommend(Question { ..one_harvest, spells: [lean_spell(164, 300, 0)] })
  expect fatal.recommended is none and fatal.day_count == 865

  harmless = hive.recommend(Question { ..one_harvest, spells: [lean_spell(164, 300, 100)] })
  expect harmless.recommended?.leave_mg == 4 * kg and harmless.day_count == 865
  expect harmless.amounts[4].outcomes.map(outcome => outcome.gone_ppm) == [71_217, 71_217]
  expect hive.recommend(one_harvest).day_count == 365
}

test "a harvest today is made at once, and yesterday's is a year off" {
  (day, risk_ppm, day_count) = each((60, 21_935, 365), (59, 36_397, 729))
  answer = ask(Question { ..usual, harvest_days: [day], step_mg: 5 * kg })
  expect answer.recommended?.leave_mg == 5 * kg
  expect risks(answer, 1) == [risk_ppm] and answer.day_count == day_count
}

// README.md gives these figures.
test "cutting an unripe comb to get down to the advised amount can break the limit" {
  answer = ask(Question { ..one_harvest, harvest_days: [353] })
  expect answer.recommended?.leave_mg == 6 * kg and risks(answer, 6) == [86_505]

  var colony = callers_colony()
  _ = live(edit colony, 353 - 60)
  ripe = colony.harvest_leaving(6 * kg)
  expect ripe.bars == List.filled_by(19, at => 23 - at) and ripe.left.honey_mg == 7_930_890
  expect colony.try_plan([], 365).gone_ppm == 86_505

  expect not colony.combs()[1].is_ripe
  unripe = colony.harvest([1])
  expect unripe.taken == Food { honey_mg: 1_640_760, pollen_mg: 236_440 }
  expect unripe.unsealed_mg == 166_510 and unripe.left.honey_mg == 6_290_130
  expect colony.try_plan([], 365).gone_ppm == 326_688
}

test "a keeper who accepts no risk may be told to cut nothing" {
  answer = ask(Question { ..one_harvest, limit_ppm: 0 })
  recommended = answer.recommended else panic("cutting nothing is safe")
  expect recommended.leave_mg == 44 * kg and risks(answer, 43) == [416]
  expect recommended.visits.map(made => made.harvest.bars.size) == [0]
}

test "a colony that has died is safe only for a keeper who accepts any risk" {
  var colony = colony_in_dearth(10 * kg)
  _ = live(edit colony, 60)
  question = Question { ..usual, largest_mg: 2 * kg }
  expect colony.recommend(Question { ..question, limit_ppm: 999_999 }).recommended is none
  expect colony.recommend(Question { ..question, limit_ppm: 1_000_000 }).recommended?.leave_mg == 0
}

test "the largest step doesn't overflow" {
  answer = ask(Question { ..usual, step_mg: Int.max_value(), largest_mg: Int.max_value() })
  expect answer.amounts.map(amount => amount.leave_mg) == [0, Int.max_value()]
  expect answer.recommended?.leave_mg == Int.max_value()
}

// The rest of this file checks recommendations against a slow model, which lives each future by
// hand and runs no trial.

fn offering(day: DayOfYear, offer: Food, percent: Int) -> Calendar {
  Calendar.new([
    Bloom {
      plant: "all",
      first_day: day,
      peak_day: day,
      last_day: day,
      honey_mg: offer.honey_mg * percent / 100,
      pollen_mg: offer.pollen_mg * percent / 100,
    },
  ])
}

// Turns the calendar's pages until each visit is made and each spell is over, and a year has passed
// since the morning of the last day that had either.
fn days_to_follow(first_day: Int, question: Question) -> Int {
  var waiting = copy question.harvest_days[..], coming = copy question.spells[..]
  var under_way = List<LeanSpell>(), today = first_day, day_count = 0, year_so_far = 0
  while not waiting.is_empty() or not coming.is_empty() or year_so_far < 365 {
    under_way.append(coming.filter(spell => spell.first_day == today))
    if waiting.has(today) or not under_way.is_empty() { year_so_far = 0 }

    waiting.retain(day => day != today)
    coming.retain(spell => spell.first_day != today)
    under_way.retain(spell => spell.last_day != today)
    today = today % 365 + 1
    day_count += 1
    year_so_far += 1
  }

  day_count
}

data Lived { outcome: Outcome, visits: List<Visited> }

// With no amount to leave, the keeper comes on the same days and cuts nothing.
fn live_by_hand(
  start: Hive,
  days: [DayOfYear],
  day_count: Int,
  leave_mg: Mg?,
  spell: LeanSpell?,
) -> Lived {
  var hive = copy start, waiting = copy days, coming = spell, visits = List<Visited>()
  var is_lean = false, stays_ppm = 1_000_000
  for _ in 0..day_count {
    today = hive.today()
    if waiting.has(today) {
      waiting.retain(day => day != today)
      if leave_mg is some(mg) {
        harvest = hive.harvest_leaving(mg)
        visits.push(Visited { visit: Visit { day: today, leave_mg: mg }, harvest })
      }
    }

    if coming is some(lean) {
      if today == lean.first_day { is_lean = true }
      if is_lean {
        hive.calendar = offering(today, start.calendar.offer_on(today), lean.percent)
      }
    }

    stays_ppm = stays_ppm * (1_000_000 - hive.live_day().departure.chance_ppm) / 1_000_000
    if is_lean and coming?.last_day == today {
      is_lean = false
      coming = none
      hive.calendar = start.calendar
    }
  }

  harvested_mg = visits.sum(made => made.harvest.taken.honey_mg)
  Lived { outcome: Outcome { gone_ppm: 1_000_000 - stays_ppm, harvested_mg }, visits }
}

fn recommend_by_hand(hive: Hive, question: Question) -> Recommendation {
  days = question.harvest_days
  day_count = days_to_follow(hive.today(), question)
  var amounts = List<Amount>(), recommended: Recommended? = none, leave_mg = 0
  while leave_mg <= question.largest_mg {
    ordinary = live_by_hand(hive, days, day_count, leave_mg, none)
    outcomes = [ordinary.outcome]
      + question.spells.map(spell => live_by_hand(hive, days, day_count, leave_mg, spell).outcome)
    is_safe = not outcomes.any(outcome => outcome.gone_ppm > question.limit_ppm)
    if not is_safe {
      recommended = none
    } else if recommended is none {
      recommended = Recommended { leave_mg, visits: ordinary.visits }
    }

    amounts.push(Amount { leave_mg, outcomes, is_safe })
    leave_mg += question.step_mg
  }

  untouched = live_by_hand(hive, days, day_count, none, none)
  unharvested_ppm = [untouched.outcome.gone_ppm] + question.spells.map(
    spell => live_by_hand(hive, days, day_count, none, spell).outcome.gone_ppm
  )
  Recommendation { recommended, amounts, unharvested_ppm, day_count }
}

// Half of the days are next to today, where a slip of one day matters most.
fn draw_day(edit rng: Rng, today: Int) -> DayOfYear {
  if rng.below(2) == 0 { rng.between(1, 365) } else { (today + 363 + rng.below(3)) % 365 + 1 }
}

fn draw_question(edit rng: Rng, hive: Hive) -> Question {
  today = hive.today()
  step_mg = rng.between(1, hive.combs.capacity() * 330 / 4 + 1)
  Question {
    harvest_days: List.filled_by(rng.between(1, 4), _ => draw_day(edit rng, today)),
    limit_ppm: [0, 50_000, 100_000, 500_000, 1_000_000][rng.below(5)],
    spells: List.filled_by(rng.below(3), _ => {
      lean_spell(draw_day(edit rng, today), draw_day(edit rng, today), rng.between(0, 100))
    }),
    step_mg,
    largest_mg: rng.below(5 * step_mg),
  }
}

test "a recommendation agrees with living each future by hand" (seed: u64) {
  var rng = random.new(seed)
  var hive = new_colony(HiveSize { bars: rng.between(6, 24) })
  _ = live(edit hive, rng.below(500))

  // The colony may begin upset, and with a risk behind it.
  if rng.below(2) == 0 { _ = hive.harvest_leaving(8_000_000) }
  _ = live(edit hive, rng.below(5))

  question = draw_question(edit rng, hive)
  expect hive.recommend(question) == recommend_by_hand(hive, question)
}

test "it also agrees for colonies with odd rates, which mostly die within the year" (seed: u64) {
  var rng = random.new(seed)
  var hive = draw_setup(edit rng).hive()
  _ = live(edit hive, rng.below(30))
  question = draw_question(edit rng, hive)
  expect hive.recommend(question) == recommend_by_hand(hive, question)
}
