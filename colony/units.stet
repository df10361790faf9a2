// The units that the other modules share.

// A number of bees, cells or days.
pub type Count = Int where it >= 0

// A weight in milligrams. Nectar is always weighed as the honey that it will make.
pub type Mg = Int where it >= 0

pub const certain = 1_000_000

// A chance or a share, in parts per million.
pub type Ppm = Int where 0 <= it <= certain

// An amount of each of the colony's two foods.
pub data Food { honey_mg: Mg = 0, pollen_mg: Mg = 0 }

pub fn Food.plus(self, other: Food) -> Food {
  Food { honey_mg: @honey_mg + other.honey_mg, pollen_mg: @pollen_mg + other.pollen_mg }
}

pub fn Food.minus(self, other: Food) -> Food {
  Food { honey_mg: @honey_mg - other.honey_mg, pollen_mg: @pollen_mg - other.pollen_mg }
}

pub const days_in_year = 365

// Day 1 is 1 January. There are no leap days.
pub type DayOfYear = Int where 1 <= it <= days_in_year

pub fn day_after(day: DayOfYear) -> DayOfYear { day % days_in_year + 1 }

// The days from one day of the year to the next time that another comes, or 0 if they're the same.
pub fn days_until(from: DayOfYear, to: DayOfYear) -> Count { (to - from).floor_mod(days_in_year) }
