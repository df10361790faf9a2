// A slow model of the recommendation, which lives each future by hand and runs no trial.

import random { Rng }
import ./colony/calendar { Bloom }
import ./samples { draw_setup, lean_spell, live }

fn offering(day: DayOfYear, offer: Food, percent: Int) -> Calendar {
  Calendar.new([
    Bloom {
      plant: "all",
      first_day: day,
      peak_day: day,
      last_day: day,
      honey_mg: offer.honey_mg * percent / 100,
      pollen_mg: offer.pollen_mg * percent / 100,
    },
  ])
}

// Turns the calendar's pages until each visit is made and each spell is over, and a year has passed
// since the morning of the last day that had either.
fn days_to_follow(first_day: Int, question: Question) -> Int {
  var waiting = copy question.harvest_days[..], coming = copy question.spells[..]
  var under_way = List<LeanSpell>(), today = first_day, day_count = 0, year_so_far = 0
  while not waiting.is_empty() or not coming.is_empty() or year_so_far < 365 {
    under_way.append(coming.filter(spell => spell.first_day == today))
    if waiting.has(today) or not under_way.is_empty() { year_so_far = 0 }

    waiting.retain(day => day != today)
    coming.retain(spell => spell.first_day != today)
    under_way.retain(spell => spell.last_day != today)
    today = today % 365 + 1
    day_count += 1
    year_so_far += 1
  }

  day_count
}

data Lived { outcome: Outcome, visits: List<Visited> }

// With no amount to leave, the keeper comes on the same days and cuts nothing.
fn live_by_hand(
  start: Hive,
  days: [DayOfYear],
  day_count: Int,
  leave_mg: Mg?,
  spell: LeanSpell?,
) -> Lived {
  var hive = copy start, waiting = copy days, coming = spell, visits = List<Visited>()
  var is_lean = false, stays_ppm = 1_000_000
  for _ in 0..day_count {
    today = hive.today()
    if waiting.has(today) {
      waiting.retain(day => day != today)
      if leave_mg is some(mg) {
        harvest = hive.harvest_leaving(mg)
        visits.push(Visited { visit: Visit { day: today, leave_mg: mg }, harvest })
      }
    }

    if coming is some(lean) {
      if today == lean.first_day { is_lean = true }
      if is_lean {
        hive.calendar = offering(today, start.calendar.offer_on(today), lean.percent)
      }
    }

    stays_ppm = stays_ppm * (1_000_000 - hive.live_day().departure.chance_ppm) / 1_000_000
    if is_lean and coming?.last_day == today {
      is_lean = false
      coming = none
      hive.calendar = start.calendar
    }
  }

  harvested_mg = visits.sum(made => made.harvest.taken.honey_mg)
  Lived { outcome: Outcome { gone_ppm: 1_000_000 - stays_ppm, harvested_mg }, visits }
}

fn recommend_by_hand(hive: Hive, question: Question) -> Recommendation {
  days = question.harvest_days
  day_count = days_to_follow(hive.today(), question)
  var amounts = List<Amount>(), recommended: Recommended? = none, leave_mg = 0
  while leave_mg <= question.largest_mg {
    ordinary = live_by_hand(hive, days, day_count, leave_mg, none)
    outcomes = [ordinary.outcome]
      + question.spells.map(spell => live_by_hand(hive, days, day_count, leave_mg, spell).outcome)
    is_safe = not outcomes.any(outcome => outcome.gone_ppm > question.limit_ppm)
    if not is_safe {
      recommended = none
    } else if recommended is none {
      recommended = Recommended { leave_mg, visits: ordinary.visits }
    }

    amounts.push(Amount { leave_mg, outcomes, is_safe })
    leave_mg += question.step_mg
  }

  untouched = live_by_hand(hive, days, day_count, none, none)
  unharvested_ppm = [untouched.outcome.gone_ppm] + question.spells.map(
    spell => live_by_hand(hive, days, day_count, none, spell).outcome.gone_ppm
  )
  Recommendation { recommended, amounts, unharvested_ppm, day_count }
}

// Half of the days are next to today, where a slip of one day matters most.
fn draw_day(edit rng: Rng, today: Int) -> DayOfYear {
  if rng.below(2) == 0 { rng.between(1, 365) } else { (today + 363 + rng.below(3)) % 365 + 1 }
}

fn draw_question(edit rng: Rng, hive: Hive) -> Question {
  today = hive.today()
  step_mg = rng.between(1, hive.combs.capacity() * 330 / 4 + 1)
  Question {
    harvest_days: List.filled_by(rng.between(1, 4), _ => draw_day(edit rng, today)),
    limit_ppm: [0, 50_000, 100_000, 500_000, 1_000_000][rng.below(5)],
    spells: List.filled_by(rng.below(3), _ => {
      lean_spell(draw_day(edit rng, today), draw_day(edit rng, today), rng.between(0, 100))
    }),
    step_mg,
    largest_mg: rng.below(5 * step_mg),
  }
}

test "a recommendation agrees with living each future by hand" (seed: u64) {
  var rng = random.new(seed)
  var hive = samples.new_colony(HiveSize { bars: rng.between(6, 24) })
  _ = live(edit hive, rng.below(500))

  // The colony may begin upset, and with a risk behind it.
  if rng.below(2) == 0 { _ = hive.harvest_leaving(8_000_000) }
  _ = live(edit hive, rng.below(5))

  question = draw_question(edit rng, hive)
  expect hive.recommend(question) == recommend_by_hand(hive, question)
}

test "it also agrees for colonies with odd rates, which mostly die within the year" (seed: u64) {
  var rng = random.new(seed)
  var hive = draw_setup(edit rng).hive()
  _ = live(edit hive, rng.below(30))
  question = draw_question(edit rng, hive)
  expect hive.recommend(question) == recommend_by_hand(hive, question)
}
