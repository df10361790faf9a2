// A stretch of days when the flowers give less than usual.

import ./rates { Percent }
import ./units { Count, DayOfYear, days_until }

// A lean spell begins the next time that its first day comes, today included, and runs through its
// last day. It may cross the new year, and happens only once.
pub data LeanSpell {
  first_day: DayOfYear,
  last_day: DayOfYear,
  // The share of the calendar's honey and pollen that's on offer, each rounded down to a milligram.
  percent: Percent,
}

// The days that pass before the spell begins.
pub fn LeanSpell.begins_after(self, today: DayOfYear) -> Count { days_until(today, @first_day) }

// The days that pass before it's over.
pub fn LeanSpell.ends_after(self, today: DayOfYear) -> Count {
  @begins_after(today) + days_until(@first_day, @last_day) + 1
}

// Whether the spell is on, this many days from today. It's kept apart from the code that it checks.
pub spec fn LeanSpell.is_on(self, today: Int, days_ahead: Int) -> Bool {
  first = if @first_day >= today { @first_day } else { @first_day + 365 }
  last = first
    + if @last_day >= @first_day { @last_day - @first_day } else { @last_day + 365 - @first_day }
  first <= today + days_ahead <= last
}
