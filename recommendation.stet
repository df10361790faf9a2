// Says how much honey to leave, by trying each amount in each future.

part of hive

pub type HarvestDays = List<DayOfYear> where 1 <= it.size <= 12, "give 1 to 12 harvest days"
pub type LeanSpells = List<LeanSpell> where it.size <= 4, "give at most four lean spells"
pub type StepMg = Int where it >= 1

// What a keeper asks. The amounts that are tried are 0, one step, two steps and so on, not beyond
// the largest.
pub data Question {
  // Each is visited once, the next time that it comes, today included. Their order and repeats
  // don't matter.
  harvest_days: HarvestDays,
  // The greatest chance of losing the colony that the keeper accepts.
  limit_ppm: Ppm,
  // Each is a future by itself, besides the ordinary one.
  spells: LeanSpells,
  step_mg: StepMg,
  largest_mg: Mg,
} where largest_mg / step_mg <= 100, "at most 101 amounts can be tried"

// How leaving one amount turns out in one future.
pub data Outcome {
  // The chance that the colony leaves, counted from today.
  gone_ppm: Ppm,
  // The honey from all the visits, if it stays.
  harvested_mg: Mg,
}

// An amount that was tried.
pub data Amount {
  leave_mg: Mg,
  // The ordinary future comes first, and then each spell, in the order that they were given.
  outcomes: List<Outcome>,
  // Whether its risk is at or under the limit in every future.
  is_safe: Bool,
}

// The amount to leave, and its visits in the ordinary future, in the order that they're made.
pub data Recommended { leave_mg: Mg, visits: List<Visited> }

// The answer to a `Question`. It says nothing of amounts that weren't tried.
pub data Recommendation {
  // The least amount that's safe along with every larger one that was tried, if there is one.
  recommended: Recommended?,
  // From the least to the largest.
  amounts: List<Amount>,
  // Each future's risk over the same days with no harvest, in the same order as the outcomes.
  unharvested_ppm: List<Ppm>,
  // The days that the colony was followed for: up to the last visit, and 365 from its morning.
  day_count: TrialDays,
}

// Says how much honey to leave at these harvests, so that the chance of losing the colony is within
// the limit in the ordinary future and in each lean spell. This hive isn't changed.
export fn Hive.recommend(self, question: Question) -> Recommendation {
  day_count = question.day_count(@today)
  futures = question.futures()

  var amounts = List<Amount>()
  for steps in 0..=question.largest_mg / question.step_mg {
    leave_mg = steps * question.step_mg
    outcomes = futures.map(spell => @outcome(question.plan(leave_mg), day_count, spell))
    is_safe = outcomes.all(outcome => outcome.gone_ppm <= question.limit_ppm)
    amounts.push(Amount { leave_mg, outcomes, is_safe })
  }

  Recommendation {
    recommended: least_to_leave(amounts).map(leave_mg => Recommended {
      leave_mg,
      visits: @run_trial(question.plan(leave_mg), :once, day_count, none).visits,
    }),
    amounts,
    unharvested_ppm: futures.map(spell => @outcome([], day_count, spell).gone_ppm),
    day_count,
  }
}

// A safe amount can lie just below an unsafe one, so this takes the one after the last that's
// unsafe.
fn least_to_leave(amounts: [Amount]) -> Mg? {
  last_unsafe = amounts.find_last_where(amount => not amount.is_safe) else -1
  amounts.get(last_unsafe + 1)?.leave_mg
}

fn Hive.outcome(self, plan: [Visit], day_count: TrialDays, spell: LeanSpell?) -> Outcome {
  trial = @run_trial(plan, :once, day_count, spell)
  Outcome { gone_ppm: trial.gone_ppm, harvested_mg: trial.harvested_mg }
}

// The colony is followed for a year from the last visit, so that the dearth after it counts.
fn Question.day_count(self, today: DayOfYear) -> TrialDays {
  waits = @harvest_days.map(day => days_until(today, day))
  (waits.max() else panic("a question has a harvest day")) + days_in_year
}

// The ordinary future, which has no spell, and then each spell by itself.
fn Question.futures(self) -> List<LeanSpell?> {
  var futures: List<LeanSpell?> = [none]
  for spell in @spells { futures.push(spell) }
  futures
}

fn Question.plan(self, leave_mg: Mg) -> List<Visit> {
  Set.of(@harvest_days).keys().map(day => Visit { day, leave_mg })
}
