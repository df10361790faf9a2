fn bloom(first_day: DayOfYear, peak_day: DayOfYear, last_day: DayOfYear) -> Bloom {
  Bloom { plant: "coffee", first_day, peak_day, last_day, honey_mg: 600, pollen_mg: 60 }
}

fn honey_on(calendar: Calendar, days: [DayOfYear]) -> List<Int> {
  days.map(day => Int(calendar.offer_on(day).honey_mg))
}

test "a bloom climbs to its peak and falls away" {
  calendar = Calendar.new([bloom(10, 12, 13)])
  expect honey_on(calendar, [9, 10, 11, 12, 13, 14]) == [0, 200, 400, 600, 300, 0]
  expect calendar.offer_on(11).pollen_mg == 40
}

test "a bloom may run over the new year" {
  calendar = Calendar.new([bloom(364, 1, 2)])
  expect honey_on(calendar, [363, 364, 365, 1, 2, 3]) == [0, 200, 400, 600, 300, 0]
}

test "blooms that overlap add up, and a plant is named once" {
  calendar = Calendar.new([bloom(10, 12, 13), bloom(12, 12, 12)])
  expect honey_on(calendar, [11, 12, 13]) == [400, 1200, 300]
  expect calendar.plants_on(12) == ["coffee"]
  expect calendar.plants_on(14).is_empty()
}

test "the pollen of blooms that overlap adds up too, and only plants in flower are named" {
  calendar = Calendar.new([bloom(364, 1, 2), Bloom { ..bloom(2, 2, 3), plant: "maize" }])
  expect calendar.offer_on(2) == Food { honey_mg: 900, pollen_mg: 90 }
  expect [363, 364, 2, 3, 4].map(day => calendar.plants_on(day).join(" "))
    == ["", "coffee", "coffee maize", "maize", ""]
}

test "a peak outside its bloom is refused" {
  expect Calendar.new([bloom(1, 2, 3), bloom(10, 14, 13)]) fails PeakOutsideBloom { index: 1, .. }
}

test "an empty calendar offers nothing" (day: DayOfYear) {
  expect Calendar.new([]).offer_on(day) == Food {}
}

test "a bloom offers its whole yield on the peak day, and never more" (any_bloom: Bloom) {
  calendar = Calendar.new([any_bloom]) catch _ { return }
  expect calendar.offer_on(any_bloom.peak_day).honey_mg == any_bloom.honey_mg
  expect calendar.offers.all(offer => offer.honey_mg <= any_bloom.honey_mg)
}

test "a share is taken of the day's total, and rounded down" {
  small = Bloom { ..bloom(10, 10, 10), honey_mg: 3, pollen_mg: 1 }
  calendar = Calendar.new([small, small, small]).scaled_to(50)
  expect calendar.offer_on(10) == Food { honey_mg: 4, pollen_mg: 1 }
}
