// How a starting colony's bees are spread over their ages.

import ./units { Count }

// Returns how many of these bees are on each of these days of their age, youngest first. They're
// spread evenly, with any odd ones among the youngest.
pub fn spread_evenly(count: Count, days: Count) -> List<Count> {
  require days > 0
  claim result.size == days and result.sum() == count
  claim every day in 0..days { result[day] == even_share(count, days, day) }

  var by_age = List<Count>(), left: Count = count
  for age in 0..days {
    invariant by_age.size == age and by_age.sum() + left == count

    // Each day that remains gets a whole share, and the first few get one more.
    invariant left == (days - age) * (count / days) + max(count % days - age, 0)

    of_this_age = left.ceil_div(days - age)
    by_age.push(of_this_age)
    left -= of_this_age
  }

  by_age
}

// The same rule for one day, counting from 0. It's kept apart from the code that it checks.
pub spec fn even_share(count: Int, days: Int, day: Int) -> Int {
  if days <= 0 { return 0 }

  count / days + if day < count % days { 1 } else { 0 }
}
