import random
import ../share/tastes { per_taste, PerTaste, Taste }
import ./kitchen { DishErrors, tasted }
import ./palates { ScoreError }

// ## Classes to pair

fn class_of(students: [List<DishErrors?>]) -> List<Palate> {
  students.map(dishes => tasted(dishes))
}

// Makes a class that has tasted some dishes, of which each student missed some by chance.
fn drawn_class(seed: u32, size: Size, percent_missed: Int, dish_count: Size = 4) -> List<Palate> {
  var rng = random.new(u64(seed))
  List.filled_by(size, _ => tasted(List.filled_by(dish_count, _ => {
    dish = (drawn_error(edit rng), drawn_error(edit rng), drawn_error(edit rng))
    if rng.below(100) < percent_missed { none } else { some(dish) }
  })))
}

fn drawn_error(edit rng: random.Rng) -> ScoreError { ScoreError.of(rng.below(17) - 8) else 0 }

fn past_of(rounds: List<List<Team>>, kept_apart: [(Int, Int)] = []) -> History<Int> {
  History { kept_apart: Set.of(kept_apart), rounds }
}

// Makes a term of rounds in which the class was paired by chance, and keeps some of it apart.
fn drawn_past(seed: u32, size: Size, round_count: Size, percent_apart: Int) -> History<Int> {
  var rng = random.new(u64(seed) + 1), order = List.filled_by(size, i => Int(i))
  var rounds = List<List<Team>>(), kept_apart = List<(Int, Int)>()
  for _ in 0..round_count {
    rng.shuffle(edit order)
    rounds.push(order.chunks(if rng.below(4) == 0 { 3 } else { 2 }).map(team => team.sorted()))
  }

  for i, one in order {
    for other in order[..i] {
      if rng.below(100) < percent_apart { kept_apart.push((one, other)) }
    }
  }

  past_of(rounds, kept_apart)
}

// ## Two slow searches to compare with
// Neither shares any of its search with the real code.
// - `best_rank` follows the whole rule, with missed dishes, repeats and keeping apart. It's the one
//   to use, but it's too slow beyond about 12 students.
// - `can_beat` reaches 20, which is the largest class that the proved search gets. It manages that
//   by only taking a class in which anyone can cook with anyone.

fn teams_with(first: Int, others: [Int], may_be_trio: Bool = true) -> List<Team> {
  var teams = List<Team>()
  for i, second in others {
    teams.push([first, second])
    if not may_be_trio { continue }
    for third in others[i + 1..] { teams.push([first, second, third]) }
  }

  teams
}

// The students who are left out, the trios, the repeats and the cost of the errors.
type Rank = (Int, Int, Int, Int)

// Returns none if the team mustn't be made. `errors` knows nothing of the past.
fn rank_of(errors: Costs, past: History<Int>, team: [Int]) -> Rank? {
  var repeats = 0
  for i, one in team {
    for other in team[..i] {
      if past.kept_apart.has((one, other)) or past.kept_apart.has((other, one)) { return none }
      for round in past.rounds { repeats += round.count(it => it.has(one) and it.has(other)) }
    }
  }

  (0, team.size - 2, repeats, try errors.of_team(team))
}

fn plus(a: Rank, b: Rank) -> Rank { (a.0 + b.0, a.1 + b.1, a.2 + b.2, a.3 + b.3) }

fn rank_of_all(errors: Costs, past: History<Int>, teams: [Team]) -> Rank {
  placed = teams.flat_map(team => team)
  expect Set.of(placed).size == placed.size and teams.all(team => 2 <= team.size <= 3)
  var total: Rank = (errors.palates.size - placed.size, 0, 0, 0)
  for team in teams {
    total = plus(total, rank_of(errors, past, team) else panic("that team mustn't be made"))
  }

  total
}

// Tries every way to make pairs and trios of these students.
fn best_rank(errors: Costs, past: History<Int>, students: List<Int>) -> Rank {
  first = students.first() else return (0, 0, 0, 0)
  var best: Rank = (students.size, 0, 0, 0)
  for team in teams_with(first, students[1..]) {
    own = rank_of(errors, past, team) else continue
    total = plus(own, best_rank(errors, past, students.filter(it => not team.has(it))))
    if total < best { best = total }
  }

  // Leaving someone out can't beat placing everyone.
  if best.0 == 0 { return best }
  without_first = plus((1, 0, 0, 0), best_rank(errors, past, students[1..]))
  if without_first < best { without_first } else { best }
}

fn total_cost(costs: Costs, teams: [Team]) -> Int {
  teams.sum(team => costs.of_team(team) else panic("a team has no dish in common"))
}

// Says whether these students can be divided for less than `budget`, into pairs and one trio if
// they're odd. It tries every way, and only gives up on one that's already sure to cost too much.
fn can_beat(costs: Costs, students: List<Int>, floors: [Int], budget: Int) -> Bool {
  if students.sum(student => floors[student]) >= budget { return false }
  first = students.first() else return true
  teams_with(first, students[1..], may_be_trio: students.size % 2 == 1).any(team => {
    cost = costs.of_team(team) else return false
    can_beat(costs, students.filter(it => not team.has(it)), floors, budget - cost)
  })
}

// The least that each student could bear, in any team.
fn floors_of(costs: Costs, everyone: [Int]) -> List<Int> {
  everyone.map(student => {
    teams =
      teams_with(student, everyone.filter(it => it != student), may_be_trio: everyone.size % 2 == 1)
    teams.map(team => total_cost(costs, [team]) / team.size).min() else 0
  })
}

// Takes a class in which everyone tasted everything.
fn expect_cheapest_teams(class: [Palate]) {
  (costs, teams) = (Costs(class), suggest(class))
  everyone = List.filled_by(class.size, i => Int(i))
  expect teams.flat_map(team => team).sorted() == everyone and teams.size == class.size / 2

  (total, floors) = (total_cost(costs, teams), floors_of(costs, everyone))
  expect can_beat(costs, everyone, floors, total + 1)
    and not can_beat(costs, everyone, floors, total)
}

// ## A first round

test "each student gets the one whose errors mirror theirs" {
  class = class_of([[(3, 0, 0)], [(0, 2, 0)], [(0, -3, 0)], [(-3, 0, 0)]])
  expect suggest(class) == [[0, 3], [1, 2]]
}

test "errors that would only cancel across tastes don't make a pair" {
  class = class_of([[(4, 0, 0)], [(0, -4, 0)], [(-2, 0, 0)], [(0, 3, 0)]])
  expect suggest(class) == [[1, 3], [0, 2]]
}

test "a perfect pair is passed over if it would leave a bad one" {
  class = class_of([[(0, 0, 0)], [(0, 0, 0)], [(3, 0, 0)], [(4, 0, 0)]])
  expect suggest(class).all(team => team[0] < 2 <= team[1])
}

test "a pair is chosen by the dishes that they share, and not by their overall leans" {
  // Overall, the first two are at +2 and -2. But on the one dish that they share, both are at +4.
  class = class_of([
    [(4, 0, 0), (0, 0, 0), none],
    [(4, 0, 0), none, (-8, 0, 0)],
    [none, (0, 0, 0), (0, 0, 0)],
    [(-4, 0, 0), (0, 0, 0), none],
  ])
  expect suggest(class).sorted() == [[0, 2], [1, 3]]
}

// If one taste could cancel another, it would matter whether their errors had the same sign.
test "turning one taste's errors upside down changes no suggestion" (seed: u32, taste: Taste) {
  class = drawn_class(seed, [5, 8, 22][Int(seed % 3)], 30)
  var flipped = copy class
  for edit palate in flipped {
    for _, edit errors in palate.errors {
      errors = per_taste(it => if it == taste { -errors.at(it) } else { errors.at(it) })
    }
  }

  expect suggest(flipped) == suggest(class)
}

test "students who can't be compared are left out" {
  expect suggest([]).is_empty() and suggest(class_of([[(1, 1, 1)]])).is_empty()
  expect suggest(class_of([[(1, 1, 1)], [none, (1, 1, 1)]])).is_empty()
  expect suggest(class_of([[], [(1, 1, 1)], [(2, 2, 2)]])) == [[1, 2]]
}

test "a student who is left over joins the pair that they help most" {
  class = class_of([[(-2, 0, 0)], [(-2, 0, 0)], [(2, 0, 0)], [(2, 0, 0)], [(-4, 0, 0)]])
  var teams: List<Team> = [[0, 1], [2, 3]]
  add_to_a_pair(Costs(class), edit teams, 4)
  expect teams == [[0, 1], [2, 3, 4]]
}

test "a small class gets the best teams that there are" (seed: u32) {
  expect_cheapest_teams(drawn_class(seed, 2 + Int(seed % 8), 0))
}

test "no division of a class of up to 20 beats the one that's suggested" {
  set_time_limit(2m)
  size = each(10..=20)
  expect_cheapest_teams(drawn_class(each(1, 2, 3, 4, 5), size, 0))
}

test "whatever was missed, nobody is placed twice or left beside a possible partner" {
  size = each(3, 6, 9, 14, 25, 40)
  class = drawn_class(each(1, 2, 3, 4), size, each(30, 70))
  (costs, teams) = (Costs(class), suggest(class))
  placed = teams.flat_map(team => team)
  expect Set.of(placed).size == placed.size
  expect teams.all(team => 2 <= team.size <= 3 and costs.of_team(team) is not none)
  left = List.filled_by(size, i => Int(i)).filter(student => not placed.has(student))
  expect left.all(one => left.all(other => one == other or costs.of_pair(one, other) is none))
}

test "however much was missed, no division is better, and neither search leaves more out" {
  set_time_limit(2m)
  (size, dish_count) = (each(4..=12), each(4, 8, 12))
  for seed in 0..200 {
    class = drawn_class(u32(seed), size, 75, dish_count)
    costs = Costs(class)
    best = best_rank(costs, History {}, List.filled_by(size, i => Int(i)))
    expect rank_of_all(costs, History {}, suggest(class)) == best
    expect size - good_teams(costs).sum(team => team.size) == best.0
  }
}

test "even from a poor start, improving ends with the fewest left out" {
  size = each(4..=10)
  everyone = List.filled_by(size, i => Int(i))
  for seed in 0..100 {
    costs = Costs(drawn_class(u32(seed), size, 65))
    var teams = most_placed.trios_of(everyone).filter(it => costs.of_team(it) is not none)
    teams.truncate(seed % 2)
    while most_placed.improve(costs, everyone, teams) is some(fuller) { teams = fuller }
    expect size - teams.sum(team => team.size) == best_rank(costs, History {}, everyone).0
  }
}

// Five students, who can only all be placed if the first three make a trio. The cheapest pairs are
// the second with the fourth and the third with the fifth, and the first can't join either.
const awkward_five: List<List<DishErrors?>> = [
  [(4, 0, 0)],
  [(4, 0, 0), (0, 0, 0)],
  [(4, 0, 0), none, (0, 0, 0)],
  [none, (0, 0, 0), none, (4, 0, 0)],
  [none, none, (0, 0, 0), (4, 0, 0)],
]

test "a student whom nobody can be compared with doesn't keep another out" {
  loner: List<DishErrors?> = [none, none, none, none, (1, 1, 1)]
  expect suggest(class_of(awkward_five + [loner])).sorted() == [[0, 1, 2], [3, 4]]
}

test "there are as many trios as it takes to place everyone" {
  set_time_limit(2m)
  group_count = each(2, 5, 12)
  var class = List<Palate>()
  for group in 0..group_count {
    skipped: List<DishErrors?> = List.filled(4 * group, none)
    for dishes in awkward_five { class.push(tasted(skipped + dishes)) }
  }

  expect suggest(class).sum(team => team.size) == 5 * group_count
}

test "a dish that only one student tasted changes no suggestion" (seed: u32, extra: DishErrors) {
  class = drawn_class(seed, [4, 7, 22][Int(seed % 3)], 70)
  var with_extras = copy class
  for i, edit palate in with_extras {
    palate.errors["own {i}"] = PerTaste { salt: extra.0, sour: extra.1, sweet: extra.2 }
  }

  expect suggest(with_extras) == suggest(class)
}

test "in a class of over 20, no swap would help" {
  class = drawn_class(each(1, 2, 3), each(21, 30), each(0, 60))
  (costs, teams) = (Costs(class), suggest(class))
  total = total_cost(costs, teams)
  for one in 0..class.size {
    for other in 0..one {
      swapped = teams.map(team => team.map(it => if it == one {
        Int(other)
      } else if it == other {
        Int(one)
      } else {
        it
      }))

      is_among_teams = [one, other].all(student => teams.any(team => team.has(student)))
      if is_among_teams and swapped.all(team => costs.of_team(team) is not none) {
        expect total_cost(costs, swapped) >= total
      }
    }
  }
}

test "a class at either limit is all placed, and far better than by neighbors" {
  set_time_limit(2m)
  size = each(19, 20, 21, 59, 60)
  class = drawn_class(7, size, 0)
  (costs, teams) = (Costs(class), suggest(class))
  expect teams.sum(team => team.size) == size and teams.size == size / 2
  neighbors: List<Team> = List.filled_by(size / 2, i => [2 * i, 2 * i + 1])
  expect 2 * total_cost(costs, teams) < total_cost(costs, neighbors)
}

fn opposite(errors: DishErrors) -> DishErrors { (-errors.0, -errors.1, -errors.2) }

test "a class of 22 gets its perfect pairs, though no swap leads to them" {
  half: List<DishErrors> = [
    (-2, -1, -3), (2, 2, 1), (-3, 3, 1), (-1, -1, 3), (-2, -1, 3), (-1, 1, 3),
    (0, -1, -3), (-2, -3, 3), (1, 1, -1), (-3, -2, 1), (3, 2, -3),
  ]
  class = (half + half.map(opposite)).map(errors => tasted([errors]))
  teams = suggest(class)
  expect teams.size == 11 and total_cost(Costs(class), teams) == 0
}

test "in a class of any size, everyone who has an exact opposite gets one" {
  set_time_limit(2m)
  (pair_count, seed) = (each(11, 15, 30), each(1, 2, 3, 4))
  half = drawn_class(u32(seed), pair_count, each(0, 40), dish_count: each(1, 8))
    .filter(palate => not palate.errors.is_empty())
  var class = half + half.map(mirrored), rng = random.new(u64(seed))
  rng.shuffle(edit class)
  teams = suggest(class)
  expect teams.size == half.size and total_cost(Costs(class), teams) == 0
}

fn mirrored(palate: Palate) -> Palate {
  var mirror = copy palate
  for _, edit errors in mirror.errors { errors = per_taste(taste => -errors.at(taste)) }
  mirror
}

// Groups that share no dish can't be mixed, so the proved search gives the best for each by itself.
test "a class of over 20 does as well as the proved search does on its separate groups" {
  set_time_limit(2m)
  (group_count, size, seed) = (each(2, 3), each(12, 16), each(10, 20, 30))
  var class = List<Palate>(), least = 0
  for group in 0..group_count {
    students = drawn_class(u32(seed + group), size, 0)
    costs = Costs(students)
    least += total_cost(costs, best_teams.find(costs, size))
    for student in students {
      class.push(Palate {
        errors: Map.of(student.errors.keys(), id => {
          ("{id} of {group}", student.errors.get(id) else never)
        }),
      })
    }
  }

  teams = suggest(class)
  expect teams.size == class.size / 2 and total_cost(Costs(class), teams) == least
}

test "in an odd class of over 20, nobody in the trio would do better with another pair" {
  set_time_limit(2m)
  class = drawn_class(u32(each(1..=12)), each(21, 31), 0)
  (costs, teams) = (Costs(class), suggest(class))
  trio = teams.first_where(team => team.size == 3) else panic("the class is odd")
  for student in trio {
    for pair in teams.filter(team => team.size == 2) {
      moved: List<Team> = [trio.filter(it => it != student), pair + [student]]
      expect total_cost(costs, moved) >= total_cost(costs, [copy trio, copy pair])
    }
  }
}

// ## With earlier rounds, and students who are kept apart

test "the worst errors are better than a repeat, and a repeat is better than being left out" {
  class = class_of([[(8, 8, 8)], [(-8, -8, -8)], [(8, 8, 8)], [(-8, -8, -8)]])
  rounds: List<List<Team>> = [[[0, 1], [2, 3]], [[0, 3], [1, 2]]]
  expect suggest(class, past_of(rounds)) == [[0, 2], [1, 3]]
  expect suggest(class[..2], past_of(List.filled(10, copy rounds[0]))) == [[0, 1]]
}

test "teams come lowest error first, whatever their repeats or their size" {
  // The trio is 1 off, and the pairs are 0 and 1.17 off. No other teams share a dish.
  (level, off): (List<DishErrors?>, List<DishErrors?>) =
    ([none, (0, 0, 0)], [none, none, (1, 0, 0), (1, 0, 0)])
  class = class_of([
    off + [(1, 0, 0)],
    off + [(2, 0, 0)],
    [(1, 0, 0)],
    [(1, 0, 0)],
    [(1, 0, 0)],
    copy level,
    level,
  ])
  expect suggest(class, past_of([[[5, 6]]])) == [[5, 6], [2, 3, 4], [0, 1]]
}

test "a student who has no partner doesn't shift who is kept apart, or who has been together" {
  class = class_of([[], [(2, 0, 0)], [(-2, 0, 0)], [(1, 1, 0)], [(-1, -1, 0)]])
  expect suggest(class, past_of([[[0, 2], [1, 4]]], [(2, 1)])) == [[1, 3], [2, 4]]
}

test "a small class gets the most placed, then the fewest trios, then repeats, then the least error" {
  set_time_limit(2m)
  (size, percent_missed, percent_apart) = (each(2..=9), each(0, 60), each(0, 25, 55))
  for seed in 0..11 {
    class = drawn_class(u32(seed), size, percent_missed)
    (errors, past) = (Costs(class), drawn_past(u32(seed), size, seed, percent_apart))
    expect rank_of_all(errors, past, suggest(class, past))
      == best_rank(errors, past, List.filled_by(size, i => Int(i)))
  }
}

test "the search for large classes places as many as the proved one, with as few trios" {
  set_time_limit(2m)
  (size, percent_missed, percent_apart) = (each(4..=14), each(0, 60, 75), each(0, 50, 75))
  for seed in 0..25 {
    class = drawn_class(u32(seed), size, percent_missed, dish_count: 4 + seed % 3 * 4)
    past = drawn_past(u32(seed), size, seed % 11, percent_apart)
    (errors, costs) = (Costs(class), Costs(class, past))
    found = rank_of_all(errors, past, good_teams(costs))
    best = rank_of_all(errors, past, best_teams.find(costs, size))
    expect (found.0, found.1) == (best.0, best.1)
  }
}

test "in a class of over 20, of two who could take the last place, the fresh partner gets it" {
  // The last two are kept apart from each other, and from everyone but student 0.
  class = drawn_class(each(1, 2, 3), 23, 0)
  repeated = each(21, 22)
  var kept_apart: List<(Int, Int)> = [(21, 22)]
  for other in 1..21 { kept_apart += [(other, 21), (other, 22)] }
  teams = suggest(class, past_of([[[0, repeated]]], kept_apart))
  expect teams.size == 11 and teams.has([0, 43 - repeated])
}

test "a class of over 20 has no repeat while it can do without" {
  set_time_limit(2m)
  (size, seed) = (each(21, 22, 23, 30, 41), each(1, 2, 3, 4))
  class = drawn_class(u32(seed), size, 0)
  var past = History<Int> {}
  for _ in 0..7 {
    teams = suggest(class, past)
    (left_out, trios, repeats, _) = rank_of_all(Costs(class), past, teams)
    expect (left_out, trios, repeats) == (0, size % 2, 0)
    past = past_of(past.rounds + [teams])
  }
}
