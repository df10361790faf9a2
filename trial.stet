// Tries a harvest plan on a copy of a colony.

part of hive

pub type TrialDays = Int where 1 <= it <= 36_500

// On the morning of this day, the beekeeper cuts the combs that `advise_harvest` recommends. A
// plan's visits come every year, and a recommendation's come once.
pub data Visit { day: DayOfYear, leave_mg: Mg }

// A visit that was made, and what it cut, which may be nothing.
pub data Visited { visit: Visit, harvest: Harvest }

// How a plan turned out. Apart from `gone_ppm` and `expected_mg`, it's for a colony that stays.
pub data Trial {
  // Each day's report. Its `gone_ppm` counts from the start of the trial.
  days: List<Day>,
  visits: List<Visited>,
  // The honey from all the visits.
  harvested_mg: Mg,
  // That honey, with each visit's scaled by the chance that the colony was still there.
  expected_mg: Mg,
  rebuilding: WaxCost,
  swarms: Count,
  // The least honey that the colony had at the end of any day.
  lowest_honey_mg: Mg,
  // The chance that the colony leaves during the trial.
  gone_ppm: Ppm,
}

// Returns a second hive in the same state, which goes its own way from here.
export fn Hive.duplicate(self) -> Hive {
  claim identical(result, self)

  self
}

// Says what would happen over the coming days if these visits were made. They may be in any order.
// This hive isn't changed, so that one plan after another can be tried on it.
export fn Hive.try_plan(self, plan: [Visit], day_count: TrialDays) -> Trial {
  claim @accounts_for(result, plan, day_count)
  claim result.agrees_with(@by_hand(least_first(plan), :yearly, day_count, none))

  @run_trial(plan, :yearly, day_count, none)
}

// Does the same as `try_plan`, in a future with one lean spell. The bees get no forewarning of it.
export fn Hive.try_plan_in_spell(
  self,
  plan: [Visit],
  day_count: TrialDays,
  spell: LeanSpell,
) -> Trial {
  claim @accounts_for(result, plan, day_count)
  claim result.agrees_with(@by_hand(least_first(plan), :yearly, day_count, spell))

  @run_trial(plan, :yearly, day_count, spell)
}

// Whether a visit is made each time that its day comes, or only the first time.
type Recurrence = yearly | once

fn Hive.run_trial(
  self,
  plan: [Visit],
  recurrence: Recurrence,
  day_count: TrialDays,
  spell: LeanSpell?,
) -> Trial {
  claim @accounts_for(result, plan, day_count)
  claim result.agrees_with(@by_hand(least_first(plan), recurrence, day_count, spell))

  in_order = least_first(plan)
  var hive = Hive { ..self, gone_ppm: 0 }
  var days = List<Day>(), visits = List<Visited>(), expected_mg: Mg = 0
  for lived in 0..day_count {
    invariant days.size == lived
    invariant is_at(@by_hand(in_order, recurrence, lived, spell), hive, days, visits)
    invariant identical(@calendar_on(lived - 1, spell), hive.calendar)
    invariant every made in visits { made.respects_reserve() and plan.has(made.visit) }
    invariant hive.gone_ppm == 0 or any day in days { day.departure.warns_of_risk() }
    invariant every day in days { day.departure.chance_ppm <= hive.gone_ppm }
    invariant hive.combs.honey()
      == @combs.honey()
        + days.sum(day => day.honey_gained())
        - visits.sum(made => made.harvest.taken.honey_mg)
    invariant days.is_empty() or days[days.size - 1].stores.honey_mg == hive.combs.honey()
    invariant expected_mg <= visits.sum(made => made.harvest.taken.honey_mg)

    // The bees only ever see today's offer, so a spell is just another calendar while it lasts.
    if spell is some(lean) {
      if lived == lean.begins_after(@today) { hive.calendar = @calendar.scaled_to(lean.percent) }
      if lived == lean.ends_after(@today) { hive.calendar = @calendar }
    }

    // The day lived by hand has the same forage, and then the same visits, one by one.
    prove identical(@calendar_on(lived, spell), hive.calendar)
    spec dawn = ByHand { hive, days, visits }
    for at, visit in in_order {
      invariant hive.combs.honey() + visits.sum(made => made.harvest.taken.honey_mg)
        == dawn.hive.combs.honey() + dawn.visits.sum(made => made.harvest.taken.honey_mg)
      invariant is_at(
        if recurrence == :yearly or lived < 365 { dawn.after_visits(in_order[..at]) } else { dawn },
        hive,
        days,
        visits,
      )
      invariant identical(hive.calendar, dawn.hive.calendar)
      invariant every made in visits { made.respects_reserve() and plan.has(made.visit) }

      if visit.day != hive.today or (recurrence == :once and lived >= days_in_year) { continue }

      cut = hive.cut_leaving(visit.leave_mg)
      there_ppm = if hive.adults.count() == 0 { 0 } else { certain - hive.gone_ppm }
      expected_mg += cut.taken.honey_mg * there_ppm / certain
      visits.push(Visited { visit, harvest: cut })
    }

    days.push(hive.pass_day())
  }

  Trial {
    harvested_mg: visits.sum(made => made.harvest.taken.honey_mg),
    expected_mg,
    rebuilding: wax_cost(visits.sum(made => made.harvest.rebuilding.cells), @rates),
    swarms: days.count(day => day.swarm is not none),
    lowest_honey_mg: days.map(day => day.stores.honey_mg).min() else panic("a trial has a day"),
    gone_ppm: hive.gone_ppm,
    days,
    visits,
  }
}

// Of two visits on one day, the one that leaves less is made first.
fn least_first(plan: [Visit]) -> List<Visit> {
  claim is_permutation(result, plan)

  plan.sorted_by(visit => visit.leave_mg)
}

// Whether a trial of this hive keeps the rules that hold in any future.
spec fn Hive.accounts_for(self, trial: Trial, plan: [Visit], day_count: TrialDays) -> Bool {
  // **What I asked to leave is left.**
  (every made in trial.visits { made.respects_reserve() and plan.has(made.visit) })
    // **No food from nowhere.**
    and trial.days.size == day_count
    and trial.days[day_count - 1].stores.honey_mg
      == @combs.honey() + trial.days.sum(day => day.honey_gained()) - trial.harvested_mg
    and trial.expected_mg <= trial.harvested_mg
    // **Cut wax is paid for.**
    and trial.rebuilding.is_priced_by(@rates)
    and trial.rebuilding.cells == trial.visits.sum(made => made.harvest.rebuilding.cells)
    // **No risk without a warning,** and no day's risk is left out.
    and (trial.gone_ppm == 0 or any day in trial.days { day.departure.warns_of_risk() })
    and every day in trial.days { day.departure.chance_ppm <= trial.gone_ppm }
}

spec fn Visited.respects_reserve(self) -> Bool {
  @harvest.taken.honey_mg == 0 or @harvest.left.honey_mg >= @visit.leave_mg
}
