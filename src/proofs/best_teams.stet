// Why the search finds the best teams. `least` is what the search works out, and no way of pairing
// a group costs less than that.
part of best_teams

// ## Groups

spec fn is_in(group: Group, student: Int) -> Bool {
  0 <= student < max_size and (group & (1 << student)) != 0
}

spec fn students_in(group: Group) -> [Int] {
  opaque

  claim every student: Int { result.has(student) == is_in(group, student) }
  claim is_ascending(result) and result.size <= max_size and are_students(result)

  range_list(0, max_size).filter(student => is_in(group, student))
}

spec fn are_students(students: [Int]) -> Bool {
  every student in students { 0 <= student < max_size }
}

proof fn takes_out(group: Group, rest: Group, leaving: [Int], staying: [Int]) {
  require every it: Int {
    is_in(rest, it) == (is_in(group, it) and not leaving.has(it))
  }

  require is_ascending(staying) and are_students(staying)
  require every it: Int {
    staying.has(it) == (students_in(group).has(it) and not leaving.has(it))
  }

  claim students_in(rest) == staying
}

// The students who are left once the first has gone off with the one at this position.
spec fn others_than(students: [Int], at: Int) -> [Int] {
  require 1 <= at < students.size
  claim result.size == students.size - 2
  claim if is_ascending(students) { is_ascending(result) }
  claim if are_students(students) { are_students(result) }
  claim if is_ascending(students) {
    every it: Int {
      result.has(it) == (students.has(it) and it != students[0] and it != students[at])
    }
  }

  students[1..].without(at - 1)
}

proof fn takes_out_pair(group: Group, rest: Group, at: Int) {
  spec students = students_in(group)

  require 1 <= at < students.size
  require every it: Int {
    is_in(rest, it) == (is_in(group, it) and it != students[0] and it != students[at])
  }

  claim students_in(rest) == others_than(students, at)

  takes_out(group, rest, [students[0], students[at]], others_than(students, at))
}

spec fn apart_from(students: [Int], trio: [Int]) -> [Int] {
  claim every it: Int { result.has(it) == (students.has(it) and not trio.has(it)) }
  claim if is_ascending(students) { is_ascending(result) }
  claim if are_students(students) { are_students(result) }

  students.filter(it => not trio.has(it))
}

proof fn takes_out_trio(group: Group, rest: Group, trio: [Int]) {
  require every it: Int { is_in(rest, it) == (is_in(group, it) and not trio.has(it)) }
  claim students_in(rest) == apart_from(students_in(group), trio)

  takes_out(group, rest, trio, apart_from(students_in(group), trio))
}

proof fn has_everyone(group: Group, size: Int) {
  require 0 <= size <= max_size and group == (1 << size) - 1
  claim students_in(group) == range_list(0, size)

  prove every it in 0..max_size { is_in(group, it) == (it < size) }

  same_members_sorted(students_in(group), range_list(0, size), (a, b) => a < b)
}

// ## Pairs

// The least that these students can cost, if the first is left out or is paired with someone before
// position `end`.
spec fn least_trying(costs: Costs, students: [Int], end: Int) -> Int {
  require 0 <= end <= students.size and are_students(students)
  decreases (students.size, end)
  claim result >= 0

  if students.is_empty() { return 0 }
  if end <= 1 {
    return cost_of_leaving_out + least_trying(costs, students[1..], students.size - 1)
  }

  before = least_trying(costs, students, end - 1)
  cost = costs.fair([students[0], students[end - 1]]) else return before
  min(before, cost + least_trying(costs, others_than(students, end - 1), students.size - 2))
}

spec fn least(costs: Costs, students: [Int]) -> Int {
  require are_students(students)

  least_trying(costs, students, students.size)
}

// Says that making this choice, and then the best ones for everyone else, costs what it says.
spec fn leads_to(costs: Costs, students: [Int], choice: Choice) -> Bool {
  require are_students(students)

  if students.is_empty() { return true }
  partner =
    choice.partner else return choice.cost == cost_of_leaving_out + least(costs, students[1..])
  any at in 1..students.size {
    students[at] == partner
      and costs.fair([students[0], partner]) is some(cost)
      and choice.cost == cost + least(costs, others_than(students, at))
  }
}

spec fn is_best_choice(costs: Costs, students: [Int], choice: Choice) -> Bool {
  are_students(students)
    and choice.cost == least(costs, students)
    and leads_to(costs, students, choice)
}

// How much less these teams cost than leaving their students out.
spec fn saving(costs: Costs, teams: [Team]) -> Int {
  teams.sum(team => cost_of_leaving_out * team.size - (costs.fair(team) else 0))
}

spec fn price(costs: Costs, students: [Int], teams: [Team]) -> Int {
  cost_of_leaving_out * students.size - saving(costs, teams)
}

spec fn is_pairing(costs: Costs, students: [Int], teams: [Team]) -> Bool {
  is_division(costs, students, teams) and every team in teams { team.size == 2 }
}

spec fn is_best_pairing(costs: Costs, students: [Int], teams: [Team]) -> Bool {
  are_students(students)
    and is_pairing(costs, students, teams)
    and price(costs, students, teams) == least(costs, students)
}

proof fn pairing_is_best(costs: Costs, students: [Int], choice: Choice, at: Int, others: [Team]) {
  require is_ascending(students) and 1 <= at < students.size
  require is_best_choice(costs, students, choice) and choice.partner == students[at]
  require is_best_pairing(costs, others_than(students, at), others)
  claim is_best_pairing(costs, students, [[students[0], students[at]]] + others)
}

proof fn every_choice_is_tried(costs: Costs, students: [Int], end: Int) {
  require are_students(students) and 1 <= end <= students.size
  decreases end
  claim least_trying(costs, students, end) <= cost_of_leaving_out + least(costs, students[1..])
  claim every at in 1..end {
    if costs.fair([students[0], students[at]]) is some(cost) {
      least_trying(costs, students, end) <= cost + least(costs, others_than(students, at))
    }
  }

  if end > 1 { every_choice_is_tried(costs, students, end - 1) }
}

// Take away the first student and any partner of theirs, and the rest is a pairing of the others.
proof fn no_pairing_is_cheaper(costs: Costs, students: [Int], teams: [Team]) {
  require are_students(students) and is_ascending(students) and is_pairing(costs, students, teams)
  decreases students.size
  claim least(costs, students) <= price(costs, students, teams)

  if students.is_empty() { return }

  every_choice_is_tried(costs, students, students.size)
  if teams.find_where(team => team.has(students[0])) is some(i) {
    at = students.find(teams[i][1]) else 0
    prove teams[i][0] == students[0] and at >= 1
    prove teams[i] == [students[0], students[at]]
    prove is_pairing(costs, others_than(students, at), teams.without(i))
    no_pairing_is_cheaper(costs, others_than(students, at), teams.without(i))
  } else {
    no_pairing_is_cheaper(costs, students[1..], teams)
  }
}

// ## Trios

spec fn is_trio(costs: Costs, students: [Int], team: [Int]) -> Bool {
  team.size == 3 and is_team(costs, students, team)
}

// The least that these students can cost with this trio, or with none.
spec fn least_with(costs: Costs, students: [Int], trio: Team?) -> Int {
  require are_students(students)

  three = trio else return least(costs, students)
  (costs.fair(three) else 0) + least(costs, apart_from(students, three))
}

spec fn is_lowest(costs: Costs, students: [Int], cost: Int) -> Bool {
  require are_students(students)

  cost <= least(costs, students) and every trio: Team {
    if is_trio(costs, students, trio) { cost <= least_with(costs, students, trio) }
  }
}

proof fn is_listed(costs: Costs, students: [Int], trios: [Team], trio: Team) {
  require is_ascending(students) and is_trio(costs, students, trio)
  require team_costs.has_trios_before(students, trios, (students.size, 0, 0))
  claim trios.has(trio)

  (a, b, c) =
    (students.find(trio[0]) else 0, students.find(trio[1]) else 0, students.find(trio[2]) else 0)
  prove 0 <= a < b < c < students.size and trio == [students[a], students[b], students[c]]
}

proof fn leaves_three_fewer(costs: Costs, students: [Int], trio: [Int]) {
  require is_ascending(students) and is_trio(costs, students, trio)
  claim apart_from(students, trio).size == students.size - 3

  same_members_sorted(students.filter(it => trio.has(it)), trio, (a, b) => a < b)
}

proof fn nothing_is_cheaper(costs: Costs, students: [Int], cost: Int, teams: [Team]) {
  require are_students(students) and is_ascending(students) and is_allowed(costs, students, teams)
  require cost <= least(costs, students)
    and (students.size % 2 == 0 or is_lowest(costs, students, cost))
  claim cost <= price(costs, students, teams)

  if teams.find_where(team => team.size == 3) is some(i) {
    leaves_three_fewer(costs, students, teams[i])
    prove teams.without(i).count(team => team.size == 3) == 0
    prove is_pairing(costs, apart_from(students, teams[i]), teams.without(i))
    no_pairing_is_cheaper(costs, apart_from(students, teams[i]), teams.without(i))
  } else {
    // With no trio, it's a pairing of the whole class.
    no_pairing_is_cheaper(costs, students, teams)
  }
}

// Leaving someone out costs more than any teams do, so the cheapest teams place the most.
proof fn cheaper_is_no_worse(costs: Costs, students: [Int], teams: [Team], other: [Team]) {
  require students.size <= max_size
    and 0 <= price(costs, students, teams) <= price(costs, students, other)
  claim is_no_worse(costs, teams, other)

  adds_up(costs, teams)
  adds_up(costs, other)
}

proof fn adds_up(costs: Costs, teams: [Team]) {
  claim saving(costs, teams) == cost_of_leaving_out * head_count(teams) - total_cost(costs, teams)
  claim 0 <= total_cost(costs, teams) <= worst_share * head_count(teams)
}

proof fn cheapest_is_best(costs: Costs, students: [Int], teams: [Team]) {
  spec cost = price(costs, students, teams)

  require are_students(students) and is_ascending(students) and students.size <= max_size
  require 0 <= cost <= least(costs, students)
    and (students.size % 2 == 0 or is_lowest(costs, students, cost))

  claim every other: List<Team> {
    if is_allowed(costs, students, other) { is_no_worse(costs, teams, other) }
  } by {
    nothing_is_cheaper(costs, students, cost, other)
    cheaper_is_no_worse(costs, students, teams, other)
  }
}

proof fn pairs_are_best(costs: Costs, students: [Int], teams: [Team]) {
  require is_ascending(students)
    and students.size <= max_size
    and is_best_pairing(costs, students, teams)
  require students.size % 2 == 0 or is_lowest(costs, students, least(costs, students))
  claim is_allowed(costs, students, teams)
  claim every other: List<Team> {
    if is_allowed(costs, students, other) { is_no_worse(costs, teams, other) }
  }

  cheapest_is_best(costs, students, teams)
}

proof fn trio_is_best(costs: Costs, students: [Int], trio: Team, others: [Team]) {
  require are_students(students)
    and is_ascending(students)
    and students.size <= max_size
    and students.size % 2 == 1
  require is_trio(costs, students, trio)
    and is_best_pairing(costs, apart_from(students, trio), others)
  require is_lowest(costs, students, least_with(costs, students, trio))
  claim is_allowed(costs, students, others + [trio])
  claim every other: List<Team> {
    if is_allowed(costs, students, other) { is_no_worse(costs, others + [trio], other) }
  }

  leaves_three_fewer(costs, students, trio)
  prove price(costs, students, others + [trio]) == least_with(costs, students, trio)
  cheapest_is_best(costs, students, others + [trio])
}
