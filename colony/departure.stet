// Judges how likely a colony is to abandon its hive.

import ./rates { Rates }
import ./units { Count, Mg, Ppm, certain }

// A reason why the colony might leave.
pub type DepartureSign =
  // The honey won't last through the colony's `reserve_days`. On a day when there isn't enough to
  // feed everyone, the risk from hunger is at its greatest, with or without brood.
  | low_stores
  // Stores are low, and there are no eggs or larvae to hold the bees. This doubles the risk.
  | no_open_brood
  // The bees haven't settled since comb was cut.
  | disturbed
  // No adults are left, so the hive is empty for certain.
  | no_bees

// The chance that the colony leaves on one day, and the signs of it.
pub data Departure { chance_ppm: Ppm, signs: List<DepartureSign> }

// The colony's prospects at the end of a day.
pub data Outlook {
  adults: Count,
  has_open_brood: Bool,
  // There wasn't enough honey today to feed every adult and larva.
  is_starving: Bool,
  honey_mg: Mg,
  // The honey that the colony wants to eat in a day.
  appetite_mg: Mg,
  gathered_mg: Mg,
  // How disturbed the bees are, where 1,000,000 is as if all their comb had just been cut.
  upset_ppm: Ppm,
}

pub fn Outlook.departure(self, rates: Rates) -> Departure {
  // **No risk without a warning.**
  claim if result.chance_ppm > 0 { not result.signs.is_empty() }

  // A fed, settled colony with its reserve of honey never leaves, and one with no bees is gone.
  spec has_reserve = @honey_mg >= @appetite_mg * rates.reserve_days
  claim if @adults > 0 and @upset_ppm == 0 and has_reserve and not @is_starving {
    result.chance_ppm == 0 and result.signs.is_empty()
  }

  claim if @adults == 0 { result.chance_ppm == certain }

  // Each sign is shown just when it's true.
  spec is_short = @is_starving
    or @honey_mg + max(@gathered_mg - @appetite_mg, 0) * rates.reserve_days
      < @appetite_mg * rates.reserve_days
  claim result.signs.has(:no_bees) == (@adults == 0)
  claim result.signs.has(:low_stores) == (@adults > 0 and is_short)
  claim result.signs.has(:no_open_brood) == (@adults > 0 and is_short and not @has_open_brood)
  claim result.signs.has(:disturbed) == (@adults > 0 and @upset_ppm > 0)

  if @adults == 0 { return Departure { chance_ppm: certain, signs: [:no_bees] } }

  shortage = @shortage_percent(rates)
  var signs = List<DepartureSign>()
  if shortage > 0 { signs.push(:low_stores) }
  if shortage > 0 and not @has_open_brood { signs.push(:no_open_brood) }
  if @upset_ppm > 0 { signs.push(:disturbed) }

  hunger = rates.hunger_leaving_ppm * shortage / 100
  disturbance = rates.disturbed_leaving_ppm * @upset_ppm / certain
  is_held = @has_open_brood and not @is_starving
  Departure {
    chance_ppm: either(if is_held { hunger } else { min(2 * hunger, certain) }, disturbance),
    signs,
  }
}

// The share of the reserve that's missing. A colony that's gaining honey counts on gaining more.
fn Outlook.shortage_percent(self, rates: Rates) -> Int {
  claim 0 <= result <= 100

  // Those who starved have left the appetite, and the flow mustn't look like a surplus for that.
  if @is_starving { return 100 }

  reserve_mg = @appetite_mg * rates.reserve_days
  expected_mg = @honey_mg + max(@gathered_mg - @appetite_mg, 0) * rates.reserve_days
  if expected_mg >= reserve_mg { return 0 }
  100 - expected_mg * 100 / reserve_mg
}

// **No risk without a warning.** All else being equal, less honey never looks safer.
pub proof fn less_honey_is_never_safer(outlook: Outlook, less_mg: Mg, rates: Rates) {
  require less_mg <= outlook.honey_mg
  claim Outlook { ..outlook, honey_mg: less_mg }.departure(rates).chance_ppm
    >= outlook.departure(rates).chance_ppm
}

// The chance that at least one of two independent things happens.
pub fn either(a: Ppm, b: Ppm) -> Ppm {
  claim max(a, b) <= result <= a + b

  certain - (certain - a) * (certain - b) / certain
}

// The bees are upset by the share of their comb that's cut.
pub fn upset_by_cut(upset_ppm: Ppm, cells_cut: Count, cells_before: Count) -> Ppm {
  require cells_cut <= cells_before

  // Every cut is felt, and none calms the bees.
  claim result >= upset_ppm and result * cells_before >= cells_cut * certain
  claim if cells_cut == 0 { result == upset_ppm } else { result > 0 }

  if cells_cut == 0 {
    upset_ppm
  } else {
    either(upset_ppm, (cells_cut * certain).ceil_div(cells_before))
  }
}

pub fn upset_after_a_day(upset_ppm: Ppm, rates: Rates) -> Ppm {
  max(upset_ppm - certain.ceil_div(rates.settling_days), 0)
}
