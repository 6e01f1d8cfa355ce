import ./kitchen { tasted }

test "a team costs the square of its average error, for each partner" {
  // The first two are 1.5 off on salt and 0.5 on sweetness. On the dish that all three tasted,
  // they're 1 off on salt.
  costs = Costs([
    tasted([(2, 0, 0), (1, 0, -2)]),
    tasted([(2, 0, 0), (1, 0, 0)]),
    tasted([(-1, 0, 0)]),
    tasted([]),
  ])
  expect costs.of_pair(0, 1) == 2 * 2000 * 2000
  expect costs.of_team([0, 1, 2]) == 3 * 1000 * 1000
  expect costs.of_pair(0, 3) is none
}

test "each two cooks count a repeat for each round that they shared, and two kept apart have no cost" {
  palates = List.filled(5, tasted([(1, 0, 0)]))
  rounds: List<List<Team>> = [[[0, 1, 2], [3, 4]], [[1, 0], [2, 3]]]
  costs = Costs(palates, History { kept_apart: Set.of([(4, 1)]), rounds })
  expect costs.of_pair(0, 3) == 2 * 1000 * 1000
  expect costs.of_pair(0, 1) == 2 * 1000 * 1000 + 2 * cost_of_repeat
  expect costs.of_team([0, 1, 2]) == 3 * 1000 * 1000 + 4 * cost_of_repeat
  expect costs.of_pair(1, 4) is none and costs.of_pair(4, 1) is none
  expect costs.of_team([1, 3, 4]) is none
}

expect cost_of_repeat > 60 * worst_share
