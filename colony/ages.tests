expect spread_evenly(12, 4) == [3, 3, 3, 3]
expect spread_evenly(7, 5) == [2, 2, 1, 1, 1]
expect spread_evenly(2, 3) == [1, 1, 0]
expect spread_evenly(0, 2) == [0, 0]
expect spread_evenly(9, 1) == [9]
