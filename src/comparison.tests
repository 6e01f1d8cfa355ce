import ./kitchen { DishErrors, tasted }

fn compared(first: [DishErrors?], second: [DishErrors?]) -> Comparison {
  compare([tasted(first), tasted(second)]) else panic("they share a dish")
}

test "opposite errors in the same taste cancel" {
  found = compared([(3, 1, 0), (1, 2, 0)], [(-2, 1, 0), (-2, 0, -1)])
  expect found.leans[0] == PerTaste { salt: 20, sour: 15, sweet: 0 }
  expect found.leans[1] == PerTaste { salt: -20, sour: 5, sweet: -5 }
  expect found.together == PerTaste { salt: 0, sour: 10, sweet: -3 }
  expect (found.distance_apart, found.distance_together, found.double_check) == (11, 4, :sour)
}

test "opposite errors in different tastes don't" {
  found = compared([(4, 0, 0)], [(0, 0, -4)])
  expect found.together == PerTaste { salt: 20, sour: 0, sweet: -20 }
  expect found.distance_together == 13 and found.distance_apart == 13
}

test "a dish that one partner missed makes no difference" (
  mine: DishErrors,
  theirs: DishErrors,
  extra: DishErrors,
) {
  expect compared([extra, mine, none], [none, theirs, extra]) == compared([mine], [theirs])
}

test "a trio is compared on the dishes that all three tasted" {
  trio = [
    tasted([(8, 8, 8), (1, 0, 0)]),
    tasted([(8, 8, 8), (2, 0, 0)]),
    tasted([none, (-3, 0, 1)]),
  ]
  expect compare(trio)?.together == PerTaste { salt: 0, sour: 0, sweet: 3 }
}

test "partners with no dish in common aren't compared" {
  expect compare([tasted([(1, 1, 1)]), tasted(each([], [none, (1, 1, 1)]))]) is none
}

test "the taste to check may be too low, and a tie goes to the one that they differ on most" {
  expect compared([(1, 0, -2)], [(1, 0, -1)]).double_check == :sweet
  expect compared([(1, 3, 2)], [(-1, -3, -2)]).double_check == :sour
  expect compared([(0, 0, 0)], [(0, 0, 0)]).double_check == :salt
}
