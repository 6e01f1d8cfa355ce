import ./misses { tasted }

test "a team costs the square of its average error, for each partner" {
  // The first two are 1.5 off on salt and 0.5 on sweetness. On the dish that all three tasted,
  // they're 1 off on salt.
  costs = Costs([
    tasted([(2, 0, 0), (1, 0, -2)]),
    tasted([(2, 0, 0), (1, 0, 0)]),
    tasted([(-1, 0, 0)]),
    tasted([]),
  ])
  expect costs.of_pair(0, 1) == 2 * 2000 * 2000
  expect costs.of_team([0, 1, 2]) == 3 * 1000 * 1000
  expect costs.of_pair(0, 3) is none
}
