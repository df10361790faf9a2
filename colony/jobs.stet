// Shares the adults out among the day's jobs.

import ./units { Count }

// A number of adults for each job.
pub data Jobs { nurses: Count, builders: Count, nectar_foragers: Count, pollen_foragers: Count }

pub fn Jobs.foragers(self) -> Count { @nectar_foragers + @pollen_foragers }

// Nursing comes first. When hands are short, building gets a third of the bees that are left, and
// pollen a third of the foragers. Bees that no job wants are resting.
pub fn share_out(adults: Count, wanted: Jobs) -> Jobs {
  // Nobody has two jobs, and nobody rests while there's work.
  claim result.nurses + result.builders + result.nectar_foragers + result.pollen_foragers == min(
    adults,
    wanted.nurses + wanted.builders + wanted.nectar_foragers + wanted.pollen_foragers,
  )
  claim result.nurses == min(adults, wanted.nurses)
  claim result.builders <= wanted.builders
  claim result.nectar_foragers <= wanted.nectar_foragers
    and result.pollen_foragers <= wanted.pollen_foragers

  // With no builders, the foragers are shared out as if none had been wanted.
  spec out = min(adults - result.nurses, wanted.nectar_foragers + wanted.pollen_foragers)
  claim if result.builders == 0 {
    result.pollen_foragers
        == min(wanted.pollen_foragers, max(out / 3, out - wanted.nectar_foragers))
      and result.nectar_foragers == out - result.pollen_foragers
  }

  nurses = min(adults, wanted.nurses)
  (builders, foragers) = split(adults - nurses, wanted.builders, wanted.foragers())
  (pollen_foragers, nectar_foragers) =
    split(foragers, wanted.pollen_foragers, wanted.nectar_foragers)
  Jobs { nurses, builders, nectar_foragers, pollen_foragers }
}

// Divides bees between two jobs. The lesser job is sure of a third, and each gets what the other
// doesn't want.
fn split(bees: Count, lesser_wants: Count, greater_wants: Count) -> (Count, Count) {
  lesser = min(lesser_wants, max(bees / 3, bees - greater_wants))
  (lesser, min(greater_wants, bees - lesser))
}
