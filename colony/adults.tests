expect Adults.new(11, 4).by_age == [3, 3, 3, 2]
expect Adults.new(1, 3).by_age == [1, 0, 0]

test "a bee lives for its days and no longer" {
  var adults = Adults.new(0, 3)
  expect [adults.grow(7), adults.grow(0), adults.grow(0), adults.grow(0)] == [0, 0, 0, 7]
  expect adults.count() == 0
}

test "the oldest are lost first" {
  var adults = Adults.new(9, 3)
  expect adults.lose(4) == 4
  expect adults.by_age == [3, 2, 0]
  expect adults.lose(100) == 5
}

test "a swarm takes bees of every age" {
  var adults = Adults.new(32, 3)
  expect adults.split_off(60) == 18
  expect adults.by_age == [5, 5, 4]
}
