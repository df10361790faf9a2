// Follows a crowded colony as it raises a new queen and divides.

import ./rates { Rates }
import ./units { Count, Mg }

// How near the colony is to swarming.
pub type Swarming =
  // No swarm is being prepared. Even a full hive is calm if its colony is weak, or has no nectar to
  // spare.
  | calm
  // A strong colony is short of room and has nectar to spare, but can't raise a queen today,
  // because no egg was laid or some young died.
  | crowded
  // New queens are being raised, and a swarm will leave in this many days. It's called off if room
  // is made, the colony grows too weak, a day has no nectar to spare, or any young die.
  | queen_cells(Count)
  // A swarm has left with the old queen. No eggs will be laid for this many more days.
  | awaiting_queen(Count)

// The bees that left with the old queen, and the honey that they carried off.
pub data Swarm { bees: Count, honey_mg: Mg }

// What the bees have to go on, at the end of a day.
pub data Conditions {
  adults: Count,
  // The adults that would leave in a swarm today.
  would_leave: Count,
  used_cells: Count,
  // The cells that the hive would have with a full comb on every bar.
  capacity: Count,
  has_spare_nectar: Bool,
  has_new_eggs: Bool,
  has_lost_young: Bool,
}

// A swarming bee fills up with about this much honey.
pub const honey_per_swarming_bee_mg = 30

// Whether nectar is to spare, the colony is strong enough to divide, and its hive is crowded.
fn Conditions.favor_swarming(self, rates: Rates) -> Bool {
  @has_spare_nectar
    and @adults >= rates.swarming_adults
    and @would_leave > 0
    and @used_cells * 100 >= @capacity * rates.crowded_percent
}

// The new queen is one of the eggs that were laid on the day that the queen cells appeared. The
// swarm leaves when her cell is capped, and she lays once she has emerged and mated. If any young
// die before the swarm, she may be among them, so the bees start again.
pub fn Swarming.next(self, conditions: Conditions, rates: Rates) -> Swarming {
  // A swarm never leaves without warning, or from a hive that has room.
  claim if @sends_swarm(result) {
    self is :queen_cells(days)
      and days <= 1
      and conditions.used_cells * 100 >= conditions.capacity * rates.crowded_percent
  }

  if self is :awaiting_queen(days) {
    return if days > 1 { :awaiting_queen(days - 1) } else { :calm }
  }

  if not conditions.favor_swarming(rates) { return :calm }
  if conditions.has_lost_young { return :crowded }

  match self {
    :queen_cells(days) if days > 1 => :queen_cells(days - 1)
    :queen_cells(_) => :awaiting_queen(rates.pupa_days + rates.mating_days)
    else => if conditions.has_new_eggs { :queen_cells(rates.capping_age()) } else { :crowded }
  }
}

pub fn Swarming.has_laying_queen(self) -> Bool { self is not :awaiting_queen(_) }

pub fn Swarming.sends_swarm(self, next: Swarming) -> Bool {
  @has_laying_queen() and not next.has_laying_queen()
}
