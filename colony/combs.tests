// Four bars, of which two and a half are built.
fn partly_built() -> Combs {
  var combs = Combs.new(4, 10, 3)
  _ = combs.build(25)
  combs
}

test "combs are built one after another, until the bars run out" {
  var combs = partly_built()
  expect combs.bars.map(comb => comb.cells) == [10, 10, 5, 0]
  expect combs.unbuilt_cells() == 15
  expect combs.build(100) == 15
}

test "young go at the front, pollen beside them, and honey at the back" {
  var combs = partly_built()
  expect combs.lay(12) == 12
  food = Food { honey_mg: 6 * 330, pollen_mg: 2 * 230 }
  expect combs.store(food) == food
  expect combs.bars.map(comb => comb.young_cells()) == [10, 2, 0, 0]
  expect combs.bars.map(comb => comb.pollen_cells()) == [0, 2, 0, 0]
  expect combs.bars.map(comb => comb.honey_cells()) == [0, 1, 5, 0]
  expect combs.empty_cells() == 5
}

test "honey is eaten from the front, and no more than there is" {
  var combs = partly_built()
  expect combs.store(Food { honey_mg: 1_000_000 }).honey_mg == 25 * 330
  expect combs.withdraw(Food { honey_mg: 12 * 330 }).honey_mg == 12 * 330
  expect combs.bars.map(comb => comb.honey_cells()) == [0, 8, 5, 0]
  expect combs.withdraw(Food { honey_mg: 1_000_000 }).honey_mg == 13 * 330
}

test "young on every comb emerge together, less those that were lost" {
  var combs = partly_built()
  _ = combs.lay(15)
  expect combs.grow() == 0
  expect combs.young_between(1, 2) == 15
  expect combs.lose_young(1, 2, 6) == 6
  expect combs.bars.map(comb => comb.young_cells()) == [9, 0, 0, 0]
  expect [combs.grow(), combs.grow()] == [0, 9]
}

test "the youngest of the young are given up first" {
  var combs = partly_built()
  _ = combs.lay(4)
  _ = combs.grow()
  _ = combs.lay(3)
  expect combs.lose_young(0, 2, 5) == 5
  expect combs.bars[0].young == [0, 2, 0]
}

test "young of several ages are placed from the entrance backward, oldest first" {
  var combs = partly_built()
  expect combs.place_young([9, 8, 6]) == 23
  expect combs.bars.map(comb => comb.young) == [[0, 4, 6], [6, 4, 0], [3, 0, 0], [0, 0, 0]]
}

test "young are placed only in cells that are built and empty" {
  var combs = partly_built()
  _ = combs.store(Food { honey_mg: 1, pollen_mg: 1 })
  expect combs.place_young([9, 9, 9]) == 23
  expect combs.bars.map(comb => comb.young) == [[0, 0, 9], [1, 9, 0], [4, 0, 0], [0, 0, 0]]
}
