import random
import ../share/tastes { per_taste, Taste }
import ./misses { Misses, tasted }

fn class_of(students: [List<Misses?>]) -> List<Palate> { students.map(dishes => tasted(dishes)) }

// Makes a class that has tasted four dishes, of which each student missed some by chance.
fn drawn_class(seed: u32, size: Size, percent_missed: Int) -> List<Palate> {
  var rng = random.new(u64(seed))
  List.filled_by(size, _ => tasted(List.filled_by(4, _ => {
    dish = (drawn_miss(edit rng), drawn_miss(edit rng), drawn_miss(edit rng))
    if rng.below(100) < percent_missed { none } else { some(dish) }
  })))
}

fn drawn_miss(edit rng: random.Rng) -> misses.Miss { misses.Miss.of(rng.below(17) - 8) else 0 }

test "each student gets the one whose errors mirror theirs" {
  class = class_of([[(3, 0, 0)], [(0, 2, 0)], [(0, -3, 0)], [(-3, 0, 0)]])
  expect suggest(class) == [[0, 3], [1, 2]]
}

test "errors that would only cancel across tastes don't make a pair" {
  class = class_of([[(4, 0, 0)], [(0, -4, 0)], [(-2, 0, 0)], [(0, 3, 0)]])
  expect suggest(class) == [[1, 3], [0, 2]]
}

test "a perfect pair is passed over if it would leave a bad one" {
  class = class_of([[(0, 0, 0)], [(0, 0, 0)], [(3, 0, 0)], [(4, 0, 0)]])
  expect suggest(class).all(team => team[0] < 2 <= team[1])
}

test "a pair is chosen by the dishes that they share, and not by their overall leans" {
  // Overall, the first two are at +2 and -2. But on the one dish that they share, both are at +4.
  class = class_of([
    [(4, 0, 0), (0, 0, 0), none],
    [(4, 0, 0), none, (-8, 0, 0)],
    [none, (0, 0, 0), (0, 0, 0)],
    [(-4, 0, 0), (0, 0, 0), none],
  ])
  expect suggest(class).sorted() == [[0, 2], [1, 3]]
}

// If one taste could cancel another, it would matter whether their errors had the same sign.
test "turning one taste's errors upside down changes no suggestion" (seed: u32, taste: Taste) {
  class = drawn_class(seed, [5, 8, 22][Int(seed % 3)], 30)
  var flipped = copy class
  for edit palate in flipped {
    for _, edit missed in palate.misses {
      missed = per_taste(it => if it == taste { -missed.at(it) } else { missed.at(it) })
    }
  }

  expect suggest(flipped) == suggest(class)
}

test "students who can't be compared are left out" {
  expect suggest([]).is_empty() and suggest(class_of([[(1, 1, 1)]])).is_empty()
  expect suggest(class_of([[(1, 1, 1)], [none, (1, 1, 1)]])).is_empty()
  expect suggest(class_of([[], [(1, 1, 1)], [(2, 2, 2)]])) == [[1, 2]]
}

test "a student who is left over joins the pair that they help most" {
  class = class_of([[(-2, 0, 0)], [(-2, 0, 0)], [(2, 0, 0)], [(2, 0, 0)], [(-4, 0, 0)]])
  var teams: List<Team> = [[0, 1], [2, 3]]
  add_to_a_pair(Costs(class), edit teams, 4)
  expect teams == [[0, 1], [2, 3, 4]]
}

// Tries every way to make pairs of these students, with one trio if they're odd.
fn least_cost(costs: Costs, students: List<Int>) -> Int {
  first = students.first() else return 0
  var teams = List<Team>()
  for i in 1..students.size {
    if students.size != 3 { teams.push([first, students[i]]) }
    if students.size % 2 == 0 { continue }
    for third in students[i + 1..] { teams.push([first, students[i], third]) }
  }

  totals = teams.map(team => {
    total_cost(costs, [team]) + least_cost(costs, students.filter(it => not team.has(it)))
  })

  totals.min() else panic("there are at least two students")
}

fn total_cost(costs: Costs, teams: [Team]) -> Int {
  teams.sum(team => costs.of_team(team) else panic("a team has no dish in common"))
}

test "a small class gets the best teams that there are" (seed: u32) {
  size = 2 + Int(seed % 8)
  class = drawn_class(seed, size, 0)
  (costs, teams) = (Costs(class), suggest(class))
  everyone = List.filled_by(size, i => Int(i))
  expect teams.flat_map(team => team).sorted() == everyone and teams.size == size / 2
  expect total_cost(costs, teams) == least_cost(costs, everyone)
}

test "whatever was missed, nobody is placed twice or left beside a possible partner" {
  size = each(3, 6, 9, 14, 25, 40)
  class = drawn_class(each(1, 2, 3, 4), size, each(30, 70))
  (costs, teams) = (Costs(class), suggest(class))
  placed = teams.flat_map(team => team)
  expect Set.of(placed).size == placed.size
  expect teams.all(team => 2 <= team.size <= 3 and costs.of_team(team) is not none)
  left = List.filled_by(size, i => Int(i)).filter(student => not placed.has(student))
  expect left.all(one => left.all(other => one == other or costs.of_pair(one, other) is none))
}

test "a class at either limit is all placed, and far better than by neighbors" {
  set_time_limit(2m)
  size = each(19, 20, 21, 59, 60)
  class = drawn_class(7, size, 0)
  (costs, teams) = (Costs(class), suggest(class))
  expect teams.sum(team => team.size) == size and teams.size == size / 2
  neighbors: List<Team> = List.filled_by(size / 2, i => [2 * i, 2 * i + 1])
  expect 2 * total_cost(costs, teams) < total_cost(costs, neighbors)
}
