// Turns flowering times into the food that's on offer on each day of the year.

import ./rates { Percent }
import ./units { DayOfYear, Food, Mg, days_in_year, days_until }

// What a plant offers one colony in a day, in milligrams. The limit is a tonne.
pub type Yield = Int where 0 <= it <= 1_000_000_000

// One flowering of one plant, which may run over the new year. Its yield climbs evenly to the peak
// day, and falls evenly after it. A plant that flowers in both rainy seasons has two of these.
pub data Bloom {
  plant: Text,
  first_day: DayOfYear,
  peak_day: DayOfYear,
  last_day: DayOfYear,
  // The honey that could be made from its nectar on the peak day.
  honey_mg: Yield,
  // The pollen that could be gathered on the peak day.
  pollen_mg: Yield,
}

// The bloom at this index has a peak that isn't between its first and last days.
pub data PeakOutsideBloom { index: Int, plant: Text }

PeakOutsideBloom is Shown {
  fn text(self) -> Text { "the peak of {@plant} isn't between its first and last days" }
}

// The forage around one hive. It's the same every year.
pub type Calendar { blooms: List<Bloom>, offers: List<Food> } where offers.size == days_in_year
  claim every at in 0..@offers.size { is_within_peaks(@offers[at], @blooms, at + 1) }

// Whether this is no more than the peak yields of the blooms that are in flower on this day.
spec fn is_within_peaks(offer: Food, blooms: [Bloom], day: Int) -> Bool {
  offer.honey_mg <= blooms.sum(bloom => if bloom.flowers_on(day) { bloom.honey_mg } else { 0 })
    and offer.pollen_mg
      <= blooms.sum(bloom => if bloom.flowers_on(day) { bloom.pollen_mg } else { 0 })
}

spec fn Bloom.flowers_on(self, day: Int) -> Bool {
  if @first_day <= @last_day {
    @first_day <= day <= @last_day
  } else {
    day >= @first_day or day <= @last_day
  }
}

// Blooms may come in any order, and those that overlap add up.
export fn Calendar.new(blooms: [Bloom]) -> Calendar fails PeakOutsideBloom {
  claim succeeds == every bloom in blooms { bloom.flowers_on(bloom.peak_day) }
  claim if succeeds { result.blooms == blooms }

  if blooms.find_where(bloom => not bloom.covers(bloom.peak_day)) is some(index) {
    fail PeakOutsideBloom { index, plant: blooms[index].plant }
  }

  var offers = List<Food>()
  for day in 1..=days_in_year {
    invariant offers.size == day - 1

    offers.push(Food {
      honey_mg: blooms.sum(bloom => bloom.share(bloom.honey_mg, day)),
      pollen_mg: blooms.sum(bloom => bloom.share(bloom.pollen_mg, day)),
    })
  }

  Calendar { blooms, offers }
}

// Returns the most that a colony could gather on this day.
export fn Calendar.offer_on(self, day: DayOfYear) -> Food {
  // **No food from nowhere.**
  claim is_within_peaks(result, @blooms, day)

  @offers[day - 1]
}

// Returns this calendar with only a share of each day's total on offer.
pub fn Calendar.scaled_to(self, percent: Percent) -> Calendar {
  claim result.offers_share_of(self, percent)

  // **A lean spell only takes away.**
  claim every day: DayOfYear {
    result.offer_on(day).honey_mg <= @offer_on(day).honey_mg
      and result.offer_on(day).pollen_mg <= @offer_on(day).pollen_mg
  }

  Calendar {
    blooms: @blooms,
    offers: @offers.map(offer => Food {
      honey_mg: offer.honey_mg * percent / 100,
      pollen_mg: offer.pollen_mg * percent / 100,
    }),
  }
}

pub spec fn Calendar.offers_share_of(self, whole: Calendar, percent: Int) -> Bool {
  every at in 0..days_in_year {
    @offers[at].honey_mg == whole.offers[at].honey_mg * percent / 100
      and @offers[at].pollen_mg == whole.offers[at].pollen_mg * percent / 100
  }
}

// Names each plant that's in flower on this day, once.
export fn Calendar.plants_on(self, day: DayOfYear) -> List<Text> {
  Set.of(@blooms.filter(bloom => bloom.covers(day)).map(bloom => bloom.plant)).keys()
}

fn Bloom.covers(self, day: DayOfYear) -> Bool {
  claim result == @flowers_on(day)

  days_until(@first_day, day) <= days_until(@first_day, @last_day)
}

fn Bloom.share(self, peak_yield: Yield, day: DayOfYear) -> Mg {
  claim result <= if @flowers_on(day) { peak_yield } else { 0 }

  if not @covers(day) { return 0 }

  now = days_until(@first_day, day)
  peak = days_until(@first_day, @peak_day)
  last = days_until(@first_day, @last_day)
  if now <= peak { return peak_yield * (now + 1) / (peak + 1) }
  peak_yield * (last - now + 1) / (last - peak + 1)
}
