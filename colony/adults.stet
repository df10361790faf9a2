// The adult bees, by age.

import ./ages { spread_evenly }
import ./rates { Percent }
import ./units { Count }

pub type Adults { by_age: List<Count> } where by_age.size > 0
  claim every method { @life_days() == (old self).life_days() }

// The bees of a starting colony are spread evenly over the ages.
pub fn Adults.new(count: Count, life_days: Count) -> Adults {
  require life_days > 0
  claim result.total() == count and result.life_days() == life_days
  claim if count > 0 and life_days >= 2 { result.oldest() < count }

  Adults { by_age: spread_evenly(count, life_days) }
}

pub spec fn Adults.total(self) -> Int { @by_age.sum() }
pub spec fn Adults.oldest(self) -> Int { @by_age.last() else 0 }
pub spec fn Adults.life_days(self) -> Int { @by_age.size }

// Whether each one's age is at least half of this life. It's kept apart from the code that it
// checks.
pub spec fn Adults.have_all_lived_half(self, life_days: Int) -> Bool {
  every age, bees in @by_age { bees == 0 or 2 * age >= life_days }
}

pub fn Adults.count(self) -> Count { @by_age.sum() }

// Whether no bee is in the first half of its life. Its age is 0 on the day that it emerges.
pub fn Adults.are_aging(self) -> Bool {
  claim result == @have_all_lived_half(@life_days())
  claim if @life_days() >= 2 and @oldest() == @total() { result }

  @by_age[..@by_age.size.ceil_div(2)].all(bees => bees == 0)
}

// Makes everyone a day older, takes in the bees that have emerged, and returns how many die of age.
pub fn Adults.grow(edit self, emerged: Count) -> Count {
  claim result == (old self).oldest() and @total() == (old self).total() + emerged - result

  died = @by_age.remove(@by_age.size - 1)
  @by_age.insert(0, emerged)
  died
}

// Removes the oldest bees, and returns how many there were to remove.
pub fn Adults.lose(edit self, count: Count) -> Count {
  claim result == min(count, (old self).total()) and @total() == (old self).total() - result

  var left: Count = count
  for edit bees in reverse @by_age {
    lost = min(left, bees)
    bees -= lost
    left -= lost
  }

  count - left
}

// Counts this share of the bees of each age, rounded down.
pub fn Adults.share(self, percent: Percent) -> Count { @by_age.sum(bees => bees * percent / 100) }

// Removes that share, and returns how many it was.
pub fn Adults.split_off(edit self, percent: Percent) -> Count {
  claim result == (old self).share(percent) and @total() == (old self).total() - result
  claim 100 * result <= percent * (old self).total()

  var gone: Count = 0
  for edit bees in @by_age {
    leaving = bees * percent / 100
    bees -= leaving
    gone += leaving
  }

  gone
}
