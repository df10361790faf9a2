// Tests trials in a lean spell.

import random
import ./colony/calendar { Bloom, Calendar }
import ./colony/spell { LeanSpell }
import ./colony/units { Food }
import ./hive { Start, Visit }
import ./samples { Setup, callers_colony, draw_setup, lean_spell }

fn yearly_plan() -> List<Visit> { [165, 345].map(day => Visit { day, leave_mg: 14_000_000 }) }

test "a spell thins the forage from its first day through its last, and doesn't come again" {
  colony = callers_colony()
  ordinary = colony.try_plan(yearly_plan(), 730)
  lean = colony.try_plan_in_spell(yearly_plan(), 730, lean_spell(346, 110, 25))

  expect lean.days[..286] == ordinary.days[..286]
  expect lean.days[286].day == 346
  expect lean.days[286].gathered == Food { honey_mg: 62_407, pollen_mg: 20_435 }
  expect [415, 416, 651].map(at => (lean.days[at].day, lean.days[at].gathered.honey_mg))
    == [(110, 206_944), (111, 234_480), (346, 249_628)]
  expect (lean.harvested_mg, lean.gone_ppm) == (63_474_840, 232_456)
  expect (ordinary.harvested_mg, ordinary.gone_ppm) == (73_137_900, 190_557)
}

test "a spell at 100% changes nothing" {
  colony = callers_colony()
  expect colony.try_plan_in_spell(yearly_plan(), 730, lean_spell(346, 110, 100))
    == colony.try_plan(yearly_plan(), 730)
}

// Which of the next 366 days bring no food home, counting today as the first.
fn days_without_food(lean: LeanSpell) -> List<Int> {
  trial = callers_colony().try_plan_in_spell([], 366, lean)
  List.filled_by(366, at => at + 1).filter(nth => trial.days[nth - 1].gathered == Food {})
}

test "a spell may begin today, and last one day" {
  expect days_without_food(lean_spell(60, 60, 0)) == [1]
}

test "a spell whose first day was yesterday is a year off" {
  expect days_without_food(lean_spell(59, 61, 0)) == [365, 366]
}

// Writes the spell into a calendar of one-day blooms, for the year that begins on the starting day.
fn with_spell_written_in(setup: Setup, spell: LeanSpell) -> Setup {
  var blooms = List<Bloom>(), day: Int = setup.start.day, percent = 100
  for _ in 0..365 {
    if day == spell.first_day { percent = spell.percent }
    offer = setup.calendar.offer_on(day)
    blooms.push(Bloom {
      plant: "all",
      first_day: day,
      peak_day: day,
      last_day: day,
      honey_mg: offer.honey_mg * percent / 100,
      pollen_mg: offer.pollen_mg * percent / 100,
    })

    if day == spell.last_day { percent = 100 }
    day = day % 365 + 1
  }

  Setup { ..setup, calendar: Calendar.new(blooms) }
}

test "a trial in a spell is an ordinary trial of a place with those offers" (seed: u64) {
  var rng = random.new(seed)
  drawn = draw_setup(edit rng)

  // The days are all near the new year, so that they often meet and cross it.
  days = List.filled_by(4, _ => (354 + rng.below(25)) % 365 + 1)
  setup = Setup { ..drawn, start: Start { ..drawn.start, day: days[0] } }
  spell = lean_spell(days[1], days[2], rng.between(0, 100))
  plan = [Visit { day: days[3], leave_mg: rng.between(0, setup.start.stores.honey_mg) }]
  expect setup.hive().try_plan_in_spell(plan, 40, spell)
    == with_spell_written_in(setup, spell).hive().try_plan(plan, 40)
}
