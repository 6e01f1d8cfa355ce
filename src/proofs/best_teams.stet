// Why the search finds the best teams. Any division either leaves a group's first student out or
// has a team for them, and the rest of it is a division of the others.
part of best_teams

// ## Groups

spec fn is_in(group: Group, student: Int) -> Bool {
  0 <= student < max_size and (group & (1 << student)) != 0
}

spec fn students_in(group: Group) -> [Int] {
  opaque

  claim every student: Int { result.has(student) == is_in(group, student) }
  claim is_ascending(result) and result.size <= max_size and are_students(result)

  range_list(0, max_size).filter(student => is_in(group, student))
}

spec fn are_students(students: [Int]) -> Bool {
  every student in students { 0 <= student < max_size }
}

spec fn apart_from(students: [Int], team: [Int]) -> [Int] {
  claim every it: Int { result.has(it) == (students.has(it) and not team.has(it)) }
  claim if is_ascending(students) { is_ascending(result) }
  claim if are_students(students) { are_students(result) }

  students.filter(it => not team.has(it))
}

proof fn takes_out(group: Group, rest: Group, leaving: [Int]) {
  spec staying = apart_from(students_in(group), leaving)

  require every it: Int {
    is_in(rest, it) == (is_in(group, it) and not leaving.has(it))
  }

  claim students_in(rest) == staying

  same_members_sorted(students_in(rest), staying, (a, b) => a < b)
}

proof fn leaves_that_many_fewer(students: [Int], leaving: [Int]) {
  require is_ascending(students) and is_ascending(leaving) and leaving.all(it => students.has(it))
  claim apart_from(students, leaving).size == students.size - leaving.size

  same_members_sorted(students.filter(it => leaving.has(it)), leaving, (a, b) => a < b)
}

proof fn has_everyone(group: Group, size: Int) {
  require 0 <= size <= max_size and group == (1 << size) - 1
  claim students_in(group) == range_list(0, size)

  prove every it in 0..max_size { is_in(group, it) == (it < size) }

  same_members_sorted(students_in(group), range_list(0, size), (a, b) => a < b)
}

// ## Candidates

spec fn is_led_by(first: Int, size: Int, team: [Int]) -> Bool {
  (team.size == 2 and team[0] == first < team[1] < size)
    or (team.size == 3 and team[0] == first < team[1] < team[2] < size)
}

// Says that these are just the teams that can be made with this student first, rightly priced.
spec fn are_candidates(costs: Costs, first: Int, size: Int, listed: [Candidate]) -> Bool {
  (every it in listed {
    is_led_by(first, size, it.team)
      and costs.fair(it.team) is not none
      and it.cost == weight(costs, it.team)
  })
    and every team: Team {
      if is_led_by(first, size, team) and costs.fair(team) is not none {
        listed.any(it => it.team == team)
      }
    }
}

// ## Prices

spec fn weight(costs: Costs, team: [Int]) -> Int {
  claim result >= 0

  (costs.fair(team) else 0) + if team.size == 3 { cost_of_trio } else { 0 }
}

spec fn price(costs: Costs, students: [Int], teams: [Team]) -> Int {
  cost_of_leaving_out * (students.size - head_count(teams)) + teams.sum(team => weight(costs, team))
}

// Says that no division of these students costs less.
spec fn is_floor(costs: Costs, students: [Int], cost: Int) -> Bool {
  every teams: List<Team> {
    if is_division(costs, students, teams) { cost <= price(costs, students, teams) }
  }
}

spec fn is_priced(costs: Costs, students: [Int], division: Division) -> Bool {
  is_division(costs, students, division.teams)
    and division.cost == price(costs, students, division.teams)
}

spec fn is_best(costs: Costs, students: [Int], division: Division) -> Bool {
  is_priced(costs, students, division) and is_floor(costs, students, division.cost)
}

// The same as is_floor, for just the divisions that have this team.
spec fn is_floor_with(costs: Costs, students: [Int], team: Team, cost: Int) -> Bool {
  every teams: List<Team> {
    if is_division(costs, students, teams) and teams.has(team) {
      cost <= price(costs, students, teams)
    }
  }
}

// The same, for just those that leave out the first student.
spec fn is_floor_without_first(costs: Costs, students: [Int], cost: Int) -> Bool {
  require not students.is_empty()

  every teams: List<Team> {
    if is_division(costs, students, teams) and not teams.any(team => team.has(students[0])) {
      cost <= price(costs, students, teams)
    }
  }
}

// ## Taking a division apart

proof fn splits_off(costs: Costs, students: [Int], teams: [Team], at: Int) {
  require is_ascending(students) and is_division(costs, students, teams) and 0 <= at < teams.size

  spec rest = apart_from(students, teams[at])
  claim is_division(costs, rest, teams.without(at)) and rest.size == students.size - teams[at].size
  claim price(costs, students, teams)
    == weight(costs, teams[at]) + price(costs, rest, teams.without(at))

  leaves_that_many_fewer(students, teams[at])
}

proof fn splits_off_the_first(costs: Costs, students: [Int], teams: [Team]) {
  require is_ascending(students) and not students.is_empty() and is_division(costs, students, teams)
  require not teams.any(team => team.has(students[0]))

  spec rest = apart_from(students, [students[0]])
  claim is_division(costs, rest, teams)
  claim price(costs, students, teams) == cost_of_leaving_out + price(costs, rest, teams)

  leaves_that_many_fewer(students, [students[0]])
}

proof fn places_no_more_than_all(costs: Costs, students: [Int], teams: [Team]) {
  require is_ascending(students) and is_division(costs, students, teams)
  decreases teams.size
  claim head_count(teams) <= students.size and price(costs, students, teams) >= 0

  if teams.is_empty() { return }
  splits_off(costs, students, teams, 0)
  places_no_more_than_all(costs, apart_from(students, teams[0]), teams.without(0))
}

proof fn costs_at_least_its_team(costs: Costs, students: [Int], teams: [Team], team: Team) {
  require is_ascending(students) and is_division(costs, students, teams) and teams.has(team)
  claim weight(costs, team) <= price(costs, students, teams)

  at = teams.find(team) else 0
  splits_off(costs, students, teams, at)
  places_no_more_than_all(costs, apart_from(students, teams[at]), teams.without(at))
}

// This is why the search can skip a choice that alone costs as much as the best so far.
proof fn parts_cost_no_more(costs: Costs, students: [Int]) {
  require is_ascending(students)
  claim every teams: List<Team> {
    if is_division(costs, students, teams) { 0 <= price(costs, students, teams) }
  } by {
    places_no_more_than_all(costs, students, teams)
  }

  claim every team: Team {
    every teams: List<Team> {
      if is_division(costs, students, teams) and teams.has(team) {
        weight(costs, team) <= price(costs, students, teams)
      }
    }
  } by {
    costs_at_least_its_team(costs, students, teams, team)
  }

  claim every teams: List<Team> {
    if not students.is_empty()
        and is_division(costs, students, teams)
        and not teams.any(team => team.has(students[0])) {
      cost_of_leaving_out <= price(costs, students, teams)
    }
  } by {
    splits_off_the_first(costs, students, teams)
    places_no_more_than_all(costs, apart_from(students, [students[0]]), teams)
  }
}

// ## The search's steps

proof fn adds_a_team(costs: Costs, students: [Int], team: Team, others: Division) {
  require is_ascending(students) and is_team(costs, students, team)
  require is_best(costs, apart_from(students, team), others)

  spec cost = weight(costs, team) + others.cost
  claim is_division(costs, students, [team] + others.teams)
  claim price(costs, students, [team] + others.teams) == cost
  claim is_floor_with(costs, students, team, cost)

  leaves_that_many_fewer(students, team)
  prove every teams: List<Team> {
    if is_division(costs, students, teams) and teams.has(team) {
      cost <= price(costs, students, teams)
    }
  } by {
    splits_off(costs, students, teams, teams.find(team) else 0)
  }
}

proof fn leaves_out_the_first(costs: Costs, students: [Int], others: Division) {
  require is_ascending(students) and not students.is_empty()
  require is_best(costs, apart_from(students, [students[0]]), others)

  spec cost = cost_of_leaving_out + others.cost
  claim is_division(costs, students, others.teams) and price(costs, students, others.teams) == cost
  claim is_floor_without_first(costs, students, cost)

  leaves_that_many_fewer(students, [students[0]])
  prove every teams: List<Team> {
    if is_division(costs, students, teams) and not teams.any(team => team.has(students[0])) {
      cost <= price(costs, students, teams)
    }
  } by {
    splits_off_the_first(costs, students, teams)
  }
}

proof fn everything_is_tried(
  costs: Costs,
  students: [Int],
  size: Int,
  tried: [Candidate],
  cost: Int,
) {
  require is_ascending(students) and not students.is_empty() and students.all(it => it < size)
  require are_candidates(costs, students[0], size, tried)
  require every it in tried { is_floor_with(costs, students, it.team, cost) }
  require is_floor_without_first(costs, students, cost)
  claim is_floor(costs, students, cost)

  prove every teams: List<Team> {
    if is_division(costs, students, teams) { cost <= price(costs, students, teams) }
  } by {
    if teams.find_where(team => team.has(students[0])) is some(at) {
      prove is_led_by(students[0], size, teams[at])
      prove is_floor_with(costs, students, teams[at], cost)
    }
  }
}

// ## From prices to ranks

proof fn adds_up(costs: Costs, teams: [Team]) {
  require every team in teams { costs.fair(team) is not none }
  claim teams.sum(team => weight(costs, team))
    == cost_of_trio * trio_count(teams)
      + cost_of_repeat * total_repeats(costs, teams)
      + total_error(costs, teams)
  claim 0 <= total_error(costs, teams) <= worst_share * head_count(teams)
  claim 0 <= total_repeats(costs, teams) <= 10 * head_count(teams)
  claim 0 <= trio_count(teams) <= head_count(teams)
}

proof fn cheaper_is_no_worse(costs: Costs, students: [Int], teams: [Team], other: [Team]) {
  require is_ascending(students) and students.size <= max_size
  require is_division(costs, students, teams) and is_division(costs, students, other)
  require price(costs, students, teams) <= price(costs, students, other)
  claim rank(costs, teams) <= rank(costs, other)

  places_no_more_than_all(costs, students, teams)
  places_no_more_than_all(costs, students, other)
  adds_up(costs, teams)
  adds_up(costs, other)
}

proof fn cheapest_is_best(costs: Costs, students: [Int], teams: [Team]) {
  require is_ascending(students)
    and students.size <= max_size
    and is_division(costs, students, teams)
  require is_floor(costs, students, price(costs, students, teams))
  claim every other: List<Team> {
    if is_division(costs, students, other) { rank(costs, teams) <= rank(costs, other) }
  } by {
    cheaper_is_no_worse(costs, students, teams, other)
  }
}
