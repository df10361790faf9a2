// Judges how likely a colony is to abandon its hive.

import ./rates { Rates }
import ./units { Count, Mg, Ppm, certain }

// A reason why the colony might leave.
pub type DepartureSign =
  // The honey won't last through the colony's `reserve_days`, even if each of them brings today's
  // surplus of nectar and there's room for it all. On a day when there isn't enough to feed
  // everyone, the risk from hunger is at its greatest, with or without brood.
  | low_stores
  // Stores are low, and there are no eggs or larvae to hold the bees. This doubles the risk.
  | no_open_brood
  // The bees haven't settled since comb was cut.
  | disturbed
  // No adults are left, so the hive is empty for certain.
  | no_bees
  // Every adult's age is at least half of an adult's life, so the colony will die out unless more
  // emerge. It's a warning alone, which adds nothing to the chance, and comes after any other sign.
  | dwindling

// The chance that the colony leaves on one day, and the signs of it.
pub data Departure { chance_ppm: Ppm, signs: List<DepartureSign> }

// Dwindling adds no risk, so it doesn't count as the warning of one.
pub spec fn Departure.warns_of_risk(self) -> Bool {
  any sign in @signs { sign != :dwindling }
}

// The colony's prospects at the end of a day.
pub data Outlook {
  adults: Count,
  // No adult is in the first half of its life.
  is_aging: Bool,
  has_open_brood: Bool,
  // There wasn't enough honey today to feed every adult and larva.
  is_starving: Bool,
  honey_mg: Mg,
  // The honey that the colony wants to eat in a day.
  appetite_mg: Mg,
  gathered_mg: Mg,
  // How disturbed the bees are, where 1,000,000 is as if all their comb had just been cut.
  upset_ppm: Ppm,
}

// The facts that the chance depends on, in exact numbers, so that a claim can work them out from a
// day's report.
pub spec data Prospects {
  adults: Int,
  has_open_brood: Bool,
  is_starving: Bool,
  honey_mg: Int,
  appetite_mg: Int,
  gathered_mg: Int,
  upset_ppm: Int,
}

pub spec fn Outlook.prospects(self) -> Prospects {
  Prospects {
    adults: @adults,
    has_open_brood: @has_open_brood,
    is_starving: @is_starving,
    honey_mg: @honey_mg,
    appetite_mg: @appetite_mg,
    gathered_mg: @gathered_mg,
    upset_ppm: @upset_ppm,
  }
}

pub spec fn Prospects.missing_percent(self, rates: Rates) -> Int {
  if @is_starving { return 100 }

  reserve_mg = @appetite_mg * rates.reserve_days
  expected_mg = @honey_mg + max(@gathered_mg - @appetite_mg, 0) * rates.reserve_days
  if reserve_mg <= 0 or expected_mg >= reserve_mg {
    0
  } else {
    100 - expected_mg * 100 / reserve_mg
  }
}

pub spec fn Prospects.chance_ppm(self, rates: Rates) -> Int {
  if @adults == 0 { return certain }

  factor = if @has_open_brood and not @is_starving { 1 } else { 2 }
  hunger = min(factor * (rates.hunger_leaving_ppm * @missing_percent(rates) / 100), certain)
  disturbance = rates.disturbed_leaving_ppm * @upset_ppm / certain
  certain - (certain - hunger) * (certain - disturbance) / certain
}

// Whether the chance is the right one, and each sign of risk is shown just when it's true.
pub spec fn Departure.follows_from(self, facts: Prospects, rates: Rates) -> Bool {
  is_short = facts.adults > 0 and facts.missing_percent(rates) > 0
  @chance_ppm == facts.chance_ppm(rates)
    and @signs.has(:no_bees) == (facts.adults == 0)
    and @signs.has(:low_stores) == is_short
    and @signs.has(:no_open_brood) == (is_short and not facts.has_open_brood)
    and @signs.has(:disturbed) == (facts.adults > 0 and facts.upset_ppm > 0)
}

pub fn Outlook.departure(self, rates: Rates) -> Departure {
  // **No risk without a warning.**
  claim if result.chance_ppm > 0 { result.warns_of_risk() }

  // A fed, settled colony with its reserve of honey never leaves, and one with no bees is gone.
  spec has_reserve = @honey_mg >= @appetite_mg * rates.reserve_days
  claim if @adults > 0 and @upset_ppm == 0 and has_reserve and not @is_starving {
    result.chance_ppm == 0 and not result.warns_of_risk()
  }

  claim if @adults == 0 { result.chance_ppm == certain }

  claim result.follows_from(@prospects(), rates)
  claim result.signs.has(:dwindling) == (@adults > 0 and @is_aging)

  if @adults == 0 { return Departure { chance_ppm: certain, signs: [:no_bees] } }

  shortage = @shortage_percent(rates)
  var signs = List<DepartureSign>()
  if shortage > 0 { signs.push(:low_stores) }
  if shortage > 0 and not @has_open_brood { signs.push(:no_open_brood) }
  if @upset_ppm > 0 { signs.push(:disturbed) }
  if @is_aging { signs.push(:dwindling) }

  hunger = rates.hunger_leaving_ppm * shortage / 100
  disturbance = rates.disturbed_leaving_ppm * @upset_ppm / certain
  is_held = @has_open_brood and not @is_starving
  Departure {
    chance_ppm: either(if is_held { hunger } else { min(2 * hunger, certain) }, disturbance),
    signs,
  }
}

// The share of the reserve that's missing. A colony that's gaining honey counts on gaining more.
fn Outlook.shortage_percent(self, rates: Rates) -> Int {
  claim 0 <= result <= 100 and result == @prospects().missing_percent(rates)

  // Those who starved have left the appetite, and the flow mustn't look like a surplus for that.
  if @is_starving { return 100 }

  reserve_mg = @appetite_mg * rates.reserve_days
  expected_mg = @honey_mg + max(@gathered_mg - @appetite_mg, 0) * rates.reserve_days
  if expected_mg >= reserve_mg { return 0 }
  100 - expected_mg * 100 / reserve_mg
}

// **No risk without a warning.** All else being equal, less honey never looks safer. Nor does
// starving, or having no open brood.
pub proof fn worse_is_never_safer(worse: Prospects, better: Prospects, rates: Rates) {
  require worse.honey_mg >= 0
    and better.honey_mg >= 0
    and 0 <= worse.upset_ppm <= certain
    and 0 <= better.upset_ppm <= certain
  claim if worse.is_no_better_than(better) { worse.chance_ppm(rates) >= better.chance_ppm(rates) }
}

pub spec fn Prospects.is_no_better_than(self, other: Prospects) -> Bool {
  if @adults == 0 { return true }
  if other.adults == 0 or @upset_ppm != other.upset_ppm { return false }

  @is_starving
    or (not other.is_starving
      and (other.has_open_brood or not @has_open_brood)
      and @honey_mg <= other.honey_mg
      and @appetite_mg == other.appetite_mg
      and @gathered_mg == other.gathered_mg)
}

// The chance that at least one of two independent things happens.
pub fn either(a: Ppm, b: Ppm) -> Ppm {
  claim max(a, b) <= result <= a + b

  certain - (certain - a) * (certain - b) / certain
}

// The bees are upset by the share of their comb that's cut.
pub fn upset_by_cut(upset_ppm: Ppm, cells_cut: Count, cells_before: Count) -> Ppm {
  require cells_cut <= cells_before

  // Every cut is felt, and none calms the bees.
  claim result >= upset_ppm and result * cells_before >= cells_cut * certain
  claim if cells_cut == 0 { result == upset_ppm } else { result > 0 }

  if cells_cut == 0 {
    upset_ppm
  } else {
    either(upset_ppm, (cells_cut * certain).ceil_div(cells_before))
  }
}

pub fn upset_after_a_day(upset_ppm: Ppm, rates: Rates) -> Ppm {
  max(upset_ppm - certain.ceil_div(rates.settling_days), 0)
}
