// Says how much honey to leave, by trying each amount in each future.

part of hive

pub type HarvestDays = List<DayOfYear> where 1 <= it.size <= 12, "give 1 to 12 harvest days"
pub type LeanSpells = List<LeanSpell> where it.size <= 4, "give at most four lean spells"
pub type StepMg = Int where it >= 1

// What a keeper asks. The amounts that are tried are 0, one step, two steps and so on, not beyond
// the largest.
pub data Question {
  // Each is visited once, the next time that it comes, today included. Their order and repeats
  // don't matter.
  harvest_days: HarvestDays,
  // The greatest chance of losing the colony that the keeper accepts.
  limit_ppm: Ppm,
  // Each is a future by itself, besides the ordinary one.
  spells: LeanSpells,
  step_mg: StepMg,
  largest_mg: Mg,
} where largest_mg / step_mg <= 100, "at most 101 amounts can be tried"

// How leaving one amount turns out in one future.
pub data Outcome {
  // The chance that the colony leaves, counted from today.
  gone_ppm: Ppm,
  // The honey from all the visits, if it stays.
  harvested_mg: Mg,
}

// An amount that was tried.
pub data Amount {
  leave_mg: Mg,
  // The ordinary future comes first, and then each spell, in the order that they were given.
  outcomes: List<Outcome>,
  // Whether its risk is at or under the limit in every future.
  is_safe: Bool,
}

// The amount to leave, and its visits in the ordinary future, in the order that they're made.
pub data Recommended { leave_mg: Mg, visits: List<Visited> }

// The answer to a `Question`. It says nothing of amounts that weren't tried.
pub data Recommendation {
  // The least amount that's safe along with every larger one that was tried, if there is one.
  recommended: Recommended?,
  // From the least to the largest.
  amounts: List<Amount>,
  // Each future's risk over the same days with no harvest, in the same order as the outcomes.
  unharvested_ppm: List<Ppm>,
  // The days that the colony was followed for, in every future: up to the last visit or the last
  // day of any spell, whichever is latest, and 365 from that morning.
  day_count: TrialDays,
}

// Says how much honey to leave at these harvests, so that the chance of losing the colony is within
// the limit in the ordinary future and in each lean spell. This hive isn't changed.
export fn Hive.recommend(self, question: Question) -> Recommendation {
  // **The recommendation is safe,** and so is every larger amount that was tried.
  claim if result.recommended is some(advice) {
    every amount in result.amounts {
      if amount.leave_mg >= advice.leave_mg { amount.is_within(question.limit_ppm) }
    }
  }

  // It's the least such amount, and there's none only if the largest is unsafe.
  claim if result.recommended is some(advice) {
    any at, amount in result.amounts {
      amount.leave_mg == advice.leave_mg
        and (at == 0 or not result.amounts[at - 1].is_within(question.limit_ppm))
    }
  } else {
    not result.amounts[result.amounts.size - 1].is_within(question.limit_ppm)
  }

  claim result.amounts.size == question.largest_mg / question.step_mg + 1
  claim every steps, amount in result.amounts {
    amount.leave_mg == steps * question.step_mg
      and amount.is_safe == amount.is_within(question.limit_ppm)
  }

  // No spell is cut short. Each of its days is followed, and so is a year from that morning.
  claim every spell in question.spells {
    every ahead: Count {
      if spell.is_on(@today, ahead) { ahead + 365 <= result.day_count }
    }
  }

  // **The figures are lived,** in every future that was named.
  claim question.is_followed_for(result.day_count, @today)
  claim every amount in result.amounts { @has_lived(amount, question, result.day_count) }
  claim result.unharvested_ppm.size == question.spells.size + 1
  claim every future, gone_ppm in result.unharvested_ppm {
    @by_hand([], :once, result.day_count, question.spell_in(future))?.hive.gone_ppm == gone_ppm
  }

  claim if result.recommended is some(advice) {
    @leaving_by_hand(advice.leave_mg, question, result.day_count, 0) is some(lived)
      and identical(lived.visits, advice.visits)
  }

  day_count = question.day_count(@today)
  futures = question.futures()

  var amounts = List<Amount>()
  for steps in 0..question.largest_mg / question.step_mg + 1 {
    invariant amounts.size == steps
    invariant every at, amount in amounts {
      amount.leave_mg == at * question.step_mg
        and amount.is_safe == amount.is_within(question.limit_ppm)
    }

    invariant every amount in amounts { @has_lived(amount, question, day_count) }

    leave_mg = steps * question.step_mg
    plan = question.plan(leave_mg)
    outcomes = futures.map(spell => @outcome(plan, day_count, spell))
    is_safe = outcomes.all(outcome => outcome.gone_ppm <= question.limit_ppm)
    amounts.push(Amount { leave_mg, outcomes, is_safe })
  }

  Recommendation {
    recommended: least_to_leave(amounts).map(leave_mg => Recommended {
      leave_mg,
      visits: @run_trial(question.plan(leave_mg), :once, day_count, none).visits,
    }),
    amounts,
    unharvested_ppm: futures.map(spell => @outcome([], day_count, spell).gone_ppm),
    day_count,
  }
}

// A safe amount can lie just below an unsafe one, so this takes the one after the last that's
// unsafe.
fn least_to_leave(amounts: [Amount]) -> Mg? {
  last_unsafe = amounts.find_last_where(amount => not amount.is_safe) else -1
  amounts.get(last_unsafe + 1)?.leave_mg
}

fn Hive.outcome(self, plan: [Visit], day_count: TrialDays, spell: LeanSpell?) -> Outcome {
  trial = @run_trial(plan, :once, day_count, spell)
  Outcome { gone_ppm: trial.gone_ppm, harvested_mg: trial.harvested_mg }
}

// The colony is followed for a year from the last visit or the last lean day, so that the dearth
// after it counts.
fn Question.day_count(self, today: DayOfYear) -> TrialDays {
  claim @is_followed_for(result, today)

  waits = @harvest_days.map(day => days_until(today, day))
    + @spells.map(spell => spell.ends_after(today) - 1)
  (waits.max() else panic("a question has a harvest day")) + days_in_year
}

// The ordinary future, which has no spell, and then each spell by itself.
fn Question.futures(self) -> List<LeanSpell?> {
  claim result.size == @spells.size + 1
  claim every future, spell in result { spell == @spell_in(future) }

  var futures: List<LeanSpell?> = [none]
  for spell in @spells { futures.push(spell) }
  futures
}

fn Question.plan(self, leave_mg: Mg) -> List<Visit> {
  // Each harvest day has one visit, which leaves this amount, and no other day has any.
  claim every visit in result { visit.leave_mg == leave_mg and @harvest_days.has(visit.day) }
  claim every day in @harvest_days {
    any visit in result { visit.day == day }
  }

  claim every at, visit in result {
    every earlier in 0..at { result[earlier].day != visit.day }
  }

  Set.of(@harvest_days).keys().map(day => Visit { day, leave_mg })
}

spec fn Amount.is_within(self, limit_ppm: Int) -> Bool {
  every outcome in @outcomes { outcome.gone_ppm <= limit_ppm }
}

spec fn Question.spell_in(self, future: Int) -> LeanSpell? { @spells.get(future - 1) }

// Whether the last 365 of these days begin with a visit or a spell's last day, and none comes
// later.
spec fn Question.is_followed_for(self, day_count: Int, today: Int) -> Bool {
  latest = day_count - 365
  (every day in @harvest_days { wait_for(day, today) <= latest })
    and (every spell in @spells { wait_for_last_day(spell, today) <= latest })
    and ((any day in @harvest_days { wait_for(day, today) == latest })
      or any spell in @spells { wait_for_last_day(spell, today) == latest })
}

spec fn wait_for_last_day(spell: LeanSpell, today: Int) -> Int {
  wait_for(spell.first_day, today) + wait_for(spell.last_day, spell.first_day)
}

spec fn wait_for(day: Int, today: Int) -> Int {
  if day >= today { day - today } else { day + 365 - today }
}

// Whether this amount has an outcome for each future, and it's what living that future gives.
spec fn Hive.has_lived(self, amount: Amount, question: Question, day_count: Int) -> Bool {
  amount.outcomes.size == question.spells.size + 1 and every future, outcome in amount.outcomes {
    @leaving_by_hand(amount.leave_mg, question, day_count, future) is some(lived)
      and outcome.gone_ppm == lived.hive.gone_ppm
      and outcome.harvested_mg == lived.visits.sum(made => made.harvest.taken.honey_mg)
  }
}

spec fn Hive.leaving_by_hand(
  self,
  leave_mg: Mg,
  question: Question,
  day_count: Int,
  future: Int,
) -> ByHand? {
  @by_hand(try question.known_plan(leave_mg), :once, day_count, question.spell_in(future))
}

// A spec function can't suppose that `plan` and `least_first` return. To a proof, this optional
// result is none if they don't, so a claim that finds a plan here is about the one that they really
// made.
fn Question.known_plan(self, leave_mg: Mg) -> List<Visit>? { least_first(@plan(leave_mg)) }
