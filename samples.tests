// Places and colonies for the tests to share.

import random { Rng }
import ./colony/calendar { Bloom, Calendar }
import ./colony/rates { Rates }
import ./colony/spell { LeanSpell }
import ./colony/units { Food }
import ./hive { Day, Hive, HiveSize, Population, Question, Start }

pub const kg = 1_000_000

// The honey in a full comb of the default size.
pub const comb_mg = 6000 * 330

fn bloom(plant: Str, days: (Int, Int, Int), honey_g: Int, pollen_g: Int) -> Bloom {
  Bloom {
    plant,
    first_day: days.0,
    peak_day: days.1,
    last_day: days.2,
    honey_mg: honey_g * 1000,
    pollen_mg: pollen_g * 1000,
  }
}

// A place with one plant, which is at its peak on its first day.
pub fn one_bloom(first_day: Int, last_day: Int, peak: Food) -> Calendar {
  Calendar.new([
    Bloom {
      plant: "coffee",
      first_day,
      peak_day: first_day,
      last_day,
      honey_mg: peak.honey_mg,
      pollen_mg: peak.pollen_mg,
    },
  ])
}

// Each rainy season brings a flow, and a few weeds flower all year.
pub fn two_seasons() -> Calendar {
  Calendar.new([
    bloom("first rains", (60, 120, 165), 1400, 350),
    bloom("second rains", (240, 295, 335), 1100, 300),
    bloom("weeds", (1, 120, 365), 40, 30),
    bloom("more weeds", (180, 300, 179), 40, 30),
  ])
}

// A swarm that moves into an empty hive as the first rains begin.
pub fn new_colony(size: HiveSize = HiveSize {}) -> Hive {
  Hive.new(two_seasons(), size, Rates {}, Start { day: 75, adults: 8000 })
}

// Starts a colony in a place where nothing flowers.
pub fn in_dearth(start: Start, rates: Rates = Rates {}) -> Hive {
  Hive.new(Calendar.new([]), HiveSize {}, rates, start)
}

// A colony in such a place, with ten combs that hold only this honey.
pub fn colony_in_dearth(honey_mg: Int, rates: Rates = Rates {}) -> Hive {
  in_dearth(Start { day: 1, adults: 10_000, combs: 10, stores: Food { honey_mg } }, rates)
}

// The Rust caller's sample notes, once it has pooled them.
pub fn callers_calendar() -> Calendar {
  Calendar.new([
    bloom("Albizia", (54, 82, 111), 425, 140),
    bloom("Banana", (1, 120, 365), 40, 25),
    bloom("Black-jack", (180, 300, 179), 35, 35),
    bloom("Calliandra", (233, 278, 328), 475, 130),
    bloom("Coffee", (77, 107, 133), 650, 120),
    bloom("Coffee", (265, 295, 320), 550, 120),
    bloom("Eucalyptus", (102, 137, 172), 700, 100),
    bloom("Maize", (115, 135, 160), 0, 250),
    bloom("Maize", (285, 305, 330), 0, 220),
    bloom("Vernonia", (298, 327, 365), 425, 100),
  ])
}

// Starts a colony among those flowers.
pub fn in_callers_place(start: Start) -> Hive {
  Hive.new(callers_calendar(), HiveSize {}, Rates {}, start)
}

// The Rust caller's colony as it moves in, on day 60.
pub fn callers_swarm() -> Hive { in_callers_place(Start { day: 60, adults: 8000 }) }

// That colony a year later.
pub fn callers_colony() -> Hive {
  var colony = callers_swarm()
  _ = live(edit colony, 365)
  colony
}

// Ten combs, of which the first four hold young.
pub const opened = Start {
  day: 1,
  adults: 10_000,
  combs: 10,
  stores: Food { honey_mg: 10 * kg, pollen_mg: kg },
  eggs: 3000,
  larvae: 5000,
  pupae: 11_000,
}

// What a keeper might find in a hive as the first rains end.
pub const opened_on_day_165 = Start {
  day: 165,
  adults: 7900,
  combs: 24,
  stores: Food { honey_mg: 45 * kg, pollen_mg: 150_000 },
  eggs: 1600,
  larvae: 2000,
  pupae: 800,
}

// What the Rust caller asks for `--harvest 165`.
pub const one_harvest = Question {
  harvest_days: [165],
  limit_ppm: 100_000,
  spells: [],
  step_mg: kg,
  largest_mg: 48 * kg,
}

pub fn lean_spell(first_day: Int, last_day: Int, percent: Int) -> LeanSpell {
  LeanSpell { first_day, last_day, percent }
}

pub fn live(edit hive: Hive, days: Int) -> List<Day> {
  var lived = List<Day>()
  for _ in 0..days { lived.push(hive.live_day()) }
  lived
}

fn everyone(bees: Population) -> Int { bees.eggs + bees.larvae + bees.pupae + bees.adults }

// Each day's bees have to be the day before's, with just the gains and losses that it reports.
pub fn expect_every_bee_counted(at_start: Population, days: [Day]) {
  var alive = everyone(at_start)
  for day in days {
    alive += day.eggs_laid - day.young_lost - day.died - (day.swarm?.bees else 0)
    expect everyone(day.population) == alive
  }
}

// All that a caller gives to `Hive.new`.
pub data Setup { calendar: Calendar, size: HiveSize, rates: Rates, start: Start }

pub fn Setup.hive(self) -> Hive { Hive.new(@calendar, @size, @rates, @start) }

// Half the time this is the usual rate, and otherwise anything up to three times as much.
fn near(edit rng: Rng, usual: Int) -> Int {
  if rng.below(2) == 0 { usual } else { rng.between(1, 3 * usual) }
}

// Rates from their types' whole ranges nearly always kill a colony on its first day. These give
// colonies that grow, swarm, go hungry and starve within a few weeks. Half of them start with
// young.
pub fn draw_setup(edit rng: Rng) -> Setup {
  adults = rng.between(1, [20, 500, 20_000][rng.below(3)])
  size = HiveSize { bars: rng.between(1, 8), cells_per_comb: rng.between(1, adults) }
  combs = rng.between(0, size.bars)
  cells = combs * size.cells_per_comb
  stores = Food {
    honey_mg: rng.between(0, cells * 3 / 4 * 330),
    pollen_mg: rng.between(0, cells / 4 * 230) * rng.below(2),
  }

  var blooms = List<Bloom>()
  for _ in 0..3 {
    first_day = rng.between(1, 30)
    peak_day = first_day + rng.below(10)
    blooms.push(Bloom {
      plant: "coffee",
      first_day: if blooms.is_empty() { 300 } else { first_day },
      peak_day,
      last_day: peak_day + rng.below(30),
      honey_mg: rng.between(0, adults * [10, 30, 150][rng.below(3)]),
      pollen_mg: rng.between(0, adults * [2, 30][rng.below(2)]),
    })
  }

  rates = draw_rates(edit rng, adults)
  bare = Start { day: 1, adults, combs, stores }
  room = cells - stores.honey_mg.ceil_div(330) - stores.pollen_mg.ceil_div(230)
  start = if rng.below(2) == 0 { bare } else { with_young(edit rng, bare, room) }
  Setup { calendar: Calendar.new(blooms), size, rates, start }
}

// The young take up to this many cells.
fn with_young(edit rng: Rng, start: Start, room: Int) -> Start {
  eggs = rng.between(0, room / 2)
  larvae = rng.between(0, room / 2)
  Start { ..start, eggs, larvae, pupae: rng.between(0, room - eggs - larvae) }
}

fn draw_rates(edit rng: Rng, adults: Int) -> Rates {
  Rates {
    egg_days: rng.between(1, 3),
    larva_days: rng.between(1, 4),
    pupa_days: rng.between(1, 4),
    adult_days: near(edit rng, 40),
    eggs_per_day: near(edit rng, 1200),
    larvae_per_nurse: near(edit rng, 2),
    adult_honey_mg: near(edit rng, 10),
    larva_honey_mg: near(edit rng, 25),
    larva_pollen_mg: near(edit rng, 25),
    forager_honey_mg: near(edit rng, 120),
    forager_pollen_mg: near(edit rng, 100),
    forager_loss_percent: [0, 3, 3, 20, 100][rng.below(5)],
    builder_wax_mg: near(edit rng, 8),
    cell_wax_mg: near(edit rng, 15),
    honey_per_wax: near(edit rng, 7),
    ripening_days: near(edit rng, 3),
    ripe_percent: rng.between(0, 100),
    reserve_days: near(edit rng, 30),
    crowded_percent: rng.between(0, 100),
    swarming_adults: rng.between(0, adults),
    swarm_percent: rng.between(1, 99),
    mating_days: near(edit rng, 3),
    hunger_leaving_ppm: [0, 20_000, 20_000, 700_000][rng.below(4)],
    disturbed_leaving_ppm: near(edit rng, 10_000),
    settling_days: near(edit rng, 20),
  }
}
