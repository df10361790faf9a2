// Its reserve is 3 kg.
const content = Outlook {
  adults: 10_000,
  is_aging: false,
  has_open_brood: true,
  is_starving: false,
  honey_mg: 3_000_000,
  appetite_mg: 100_000,
  gathered_mg: 0,
  upset_ppm: 0,
}

fn judged(outlook: Outlook) -> (Int, List<DepartureSign>) {
  departure = outlook.departure(Rates {})
  (departure.chance_ppm, departure.signs)
}

test "the risk grows as the reserve runs down" {
  expect judged(content) == (0, [])
  expect judged(Outlook { ..content, honey_mg: 2_999_999 }) == (200, [:low_stores])
  expect judged(Outlook { ..content, honey_mg: 1_500_000 }) == (10_000, [:low_stores])
  expect judged(Outlook { ..content, honey_mg: 0 }) == (20_000, [:low_stores])
}

test "a good flow makes up for empty combs" {
  expect judged(Outlook { ..content, honey_mg: 0, gathered_mg: 200_000 }) == (0, [])
}

test "having no open brood matters only to a hungry colony" {
  broodless = Outlook { ..content, has_open_brood: false }
  expect judged(broodless) == (0, [])
  expect judged(Outlook { ..broodless, honey_mg: 0 }) == (40_000, [:low_stores, :no_open_brood])
}

test "neither brood nor a flow holds a colony that's starving" {
  expect judged(Outlook { ..content, is_starving: true, honey_mg: 0, gathered_mg: 200_000 })
    == (40_000, [:low_stores])
}

test "hunger and disturbance combine" {
  expect judged(Outlook { ..content, upset_ppm: 500_000 }) == (5000, [:disturbed])
  expect judged(Outlook { ..content, upset_ppm: 500_000, honey_mg: 0 })
    == (24_900, [:low_stores, :disturbed])
}

test "dwindling comes last, and adds nothing to the chance" {
  aging = Outlook { ..content, is_aging: true }
  expect judged(aging) == (0, [:dwindling])
  expect judged(Outlook { ..aging, upset_ppm: 500_000, honey_mg: 0 })
    == (24_900, [:low_stores, :disturbed, :dwindling])
}

test "an empty hive is lost, whatever it holds" {
  expect judged(Outlook { ..content, adults: 0, is_aging: each(true, false) })
    == (certain, [:no_bees])
}

test "cutting half the comb takes half the settling days to get over" {
  var upset = upset_by_cut(0, 50, 100)
  for _ in 0..9 { upset = upset_after_a_day(upset, Rates {}) }
  expect upset > 0 and upset_after_a_day(upset, Rates {}) == 0
}

expect upset_by_cut(0, 0, 0) == 0
expect upset_by_cut(0, 1, 20_000_000) == 1
expect either(500_000, 500_000) == 750_000
