import ./samples { callers_colony, lean_spell }

test "a colony that dies of old age beside its honey shows a sign first" {
  // The trial begins on day 60.
  days = callers_colony().try_plan_in_spell([], 365, lean_spell(175, 220, 0)).days
  (eve, last) = (days[235 - 60], days[236 - 60])
  expect eve.population.adults == 72 and eve.stores.honey_mg / 1_000_000 == 41
  expect last.population.adults == 0
  expect not eve.departure.signs.is_empty()
}
