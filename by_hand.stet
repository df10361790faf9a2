// Says what living a plan by hand gives, for the claims to compare a trial with.

part of hive

// A hive, and the reports of the days and the visits that brought it here.
spec data ByHand { hive: Hive, days: [Day], visits: [Visited] }

// A claim can't make a call that edits its argument, so these two make the real calls on a copy.
// Their results are optional because a spec function can't suppose that ordinary code returns. To a
// proof, an optional result is none if the call doesn't, and otherwise the call's claims hold of
// it.
fn Hive.after_day(self) -> (Hive, Day)? {
  var hive = copy self
  day = hive.live_day()
  (hive, day)
}

fn Hive.after_harvest(self, leave_mg: Mg) -> (Hive, Harvest)? {
  var hive = copy self
  harvest = hive.harvest_leaving(leave_mg)
  (hive, harvest)
}

// Makes those of the plan's visits that fall today, in the order that they're listed.
spec fn ByHand.after_visits(self, plan: [Visit]) -> ByHand? {
  claim if result is some(after) { identical(after.days, @days) }

  visit = plan.last() else return self
  before = try @after_visits(plan[..plan.size - 1])
  if visit.day != before.hive.today { return before }

  (hive, harvest) = try before.hive.after_harvest(visit.leave_mg)
  ByHand { hive, days: before.days, visits: before.visits + [Visited { visit, harvest }] }
}

// Lives this many days from now, each with its forage and after its visits.
spec fn Hive.by_hand(
  self,
  plan: [Visit],
  recurrence: Recurrence,
  day_count: Int,
  spell: LeanSpell?,
) -> ByHand? {
  claim if result is some(lived) { lived.days.size == max(day_count, 0) }

  if day_count <= 0 {
    return ByHand { hive: Hive { ..self, gone_ppm: 0 }, days: [], visits: [] }
  }

  before = try @by_hand(plan, recurrence, day_count - 1, spell)
  calendar = try @calendar_on(day_count - 1, spell)
  dawn = ByHand { ..before, hive: Hive { ..before.hive, calendar } }
  morning = try if recurrence == :yearly or day_count <= 365 {
    dawn.after_visits(plan)
  } else {
    dawn
  }

  (hive, day) = try morning.hive.after_day()
  ByHand { hive, days: morning.days + [day], visits: morning.visits }
}

spec fn Hive.calendar_on(self, days_ahead: Int, spell: LeanSpell?) -> Calendar? {
  if spell is some(lean) and lean.is_on(@today, days_ahead) {
    lean_calendar(@calendar, lean)
  } else {
    @calendar
  }
}

// `scaled_to` may overflow, and a spec function can't suppose that it returns. To a proof, this
// optional result is none if it doesn't, and otherwise the claims of `scaled_to` hold of it.
fn lean_calendar(calendar: Calendar, spell: LeanSpell) -> Calendar? {
  calendar.scaled_to(spell.percent)
}

// Whether a trial that's under way has got to the same place.
spec fn is_at(by_hand: ByHand?, hive: Hive, days: [Day], visits: [Visited]) -> Bool {
  by_hand is some(it)
    and identical(it.hive, hive)
    and identical(it.days, days)
    and identical(it.visits, visits)
}

// **The figures are lived.**
spec fn Trial.agrees_with(self, by_hand: ByHand?) -> Bool {
  by_hand is some(lived)
    and identical(lived.days, @days)
    and identical(lived.visits, @visits)
    and @gone_ppm == lived.hive.gone_ppm
    and @harvested_mg == lived.visits.sum(made => made.harvest.taken.honey_mg)
}

// **A lean spell only takes away.** On its days the offer is its share of the calendar's, and on
// any other it's the calendar's own.
pub proof fn a_spell_never_adds_forage(
  hive: Hive,
  spell: LeanSpell,
  days_ahead: Count,
  day: DayOfYear,
) {
  claim if hive.calendar_on(days_ahead, spell) is some(lean) {
    lean.offers_share_of(
      hive.calendar,
      if spell.is_on(hive.today, days_ahead) { spell.percent } else { 100 },
    )
      and lean.offer_on(day).honey_mg <= hive.calendar.offer_on(day).honey_mg
      and lean.offer_on(day).pollen_mg <= hive.calendar.offer_on(day).pollen_mg
  }
}

// **A lean spell only takes away.** Until it begins, each day's report is what it would have been.
pub proof fn a_spell_changes_nothing_before_it_begins(
  hive: Hive,
  plan: [Visit],
  day_count: TrialDays,
  spell: LeanSpell,
  before: Count,
) {
  require before <= day_count, every ahead in 0..before { not spell.is_on(hive.today, ahead) }
  claim if hive.try_plan_in_spell(plan, day_count, spell) returns lean {
    if hive.try_plan(plan, day_count) returns ordinary {
      identical(lean.days[..before], ordinary.days[..before])
    }
  }

  same_until_the_spell(hive, least_first(plan), before, spell)
  later_days_keep_earlier_ones(hive, least_first(plan), before, day_count, spell)
  later_days_keep_earlier_ones(hive, least_first(plan), before, day_count, none)
}

proof fn same_until_the_spell(hive: Hive, plan: [Visit], day_count: Int, spell: LeanSpell) {
  require every ahead in 0..day_count { not spell.is_on(hive.today, ahead) }
  claim identical(
    hive.by_hand(plan, :yearly, day_count, spell),
    hive.by_hand(plan, :yearly, day_count, none),
  )

  if day_count > 0 { same_until_the_spell(hive, plan, day_count - 1, spell) }
}

proof fn later_days_keep_earlier_ones(
  hive: Hive,
  plan: [Visit],
  fewer: Int,
  more: Int,
  spell: LeanSpell?,
) {
  require 0 <= fewer <= more
  claim if hive.by_hand(plan, :yearly, more, spell) is some(long) {
    hive.by_hand(plan, :yearly, fewer, spell) is some(short)
      and identical(long.days[..fewer], short.days)
  }

  if fewer < more {
    later_days_keep_earlier_ones(hive, plan, fewer, more - 1, spell)
  }
}
