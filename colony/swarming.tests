const packed = Conditions {
  adults: 12_000,
  would_leave: 7200,
  used_cells: 80,
  capacity: 100,
  has_spare_nectar: true,
  has_new_eggs: true,
  has_lost_young: false,
}

test "a strong colony in a full hive raises queens during a flow" {
  expect Swarming.calm.next(packed, Rates {}) == :queen_cells(8)
  expect Swarming.queen_cells(8).next(packed, Rates {}) == :queen_cells(7)
  expect Swarming.queen_cells(1).next(packed, Rates {}) == :awaiting_queen(21)
}

test "room, weakness or a dearth calls the swarm off" {
  eased = each(
    Conditions { ..packed, used_cells: 79 },
    Conditions { ..packed, adults: 11_999 },
    Conditions { ..packed, would_leave: 0 },
    Conditions { ..packed, has_spare_nectar: false },
  )
  expect Swarming.queen_cells(1).next(eased, Rates {}) == :calm
}

test "a queen can only be raised from an egg that lives" {
  expect Swarming.calm.next(Conditions { ..packed, has_new_eggs: false }, Rates {}) == :crowded
  expect Swarming.queen_cells(1).next(Conditions { ..packed, has_lost_young: true }, Rates {})
    == :crowded
}

test "nothing hurries or delays a new queen" (conditions: Conditions) {
  expect Swarming.awaiting_queen(2).next(conditions, Rates {}) == :awaiting_queen(1)
  expect Swarming.awaiting_queen(1).next(conditions, Rates {}) == :calm
}
