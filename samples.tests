// A place and a colony for the tests to share.

import ./colony/calendar { Bloom, Calendar }
import ./colony/rates { Rates }
import ./colony/units { Food }
import ./hive { Day, Hive, HiveSize, Start }

fn bloom(plant: Str, days: (Int, Int, Int), honey_g: Int, pollen_g: Int) -> Bloom {
  Bloom {
    plant,
    first_day: days.0,
    peak_day: days.1,
    last_day: days.2,
    honey_mg: honey_g * 1000,
    pollen_mg: pollen_g * 1000,
  }
}

// Each rainy season brings a flow, and a few weeds flower all year.
pub fn two_seasons() -> Calendar {
  Calendar.new([
    bloom("first rains", (60, 120, 165), 1400, 350),
    bloom("second rains", (240, 295, 335), 1100, 300),
    bloom("weeds", (1, 120, 365), 40, 30),
    bloom("more weeds", (180, 300, 179), 40, 30),
  ])
}

// A swarm that moves into an empty hive as the first rains begin.
pub fn new_colony(size: HiveSize = HiveSize {}) -> Hive {
  Hive.new(two_seasons(), size, Rates {}, Start { day: 75, adults: 8000 })
}

// A colony with ten combs, in a place where nothing flowers.
pub fn colony_in_dearth(honey_mg: Int, rates: Rates = Rates {}) -> Hive {
  start = Start { day: 1, adults: 10_000, combs: 10, stores: Food { honey_mg } }
  Hive.new(Calendar.new([]), HiveSize {}, rates, start)
}

pub fn live(edit hive: Hive, days: Int) -> List<Day> {
  var lived = List<Day>()
  for _ in 0..days { lived.push(hive.live_day()) }
  lived
}
