// Finds the best teams for a small class, by trying every way of dividing it.
part proofs/best_teams

import ./team_costs { Costs, is_ascending, Team, worst_share }

// The work grows by about two thirds with each student.
pub const max_size = 20

// This is more than a whole class's teams can cost, so placing someone always comes first.
const cost_of_leaving_out = 1 << 51

// A set of students, with a bit for each.
type Group = Int where 0 <= it < 1 << max_size

// The least that a group can cost, and who its first student cooks with in that case.
data Choice { cost: Int, partner: Int? }

type Search { costs: read Costs, choices: Map<Group, Choice> = Map() }
  claim every group, choice in @choices { is_best_choice(@costs, students_in(group), choice) }

// Says that each team is a pair or a trio of these students who share a dish, and that nobody is in
// two.
spec fn is_division(costs: Costs, students: [Int], teams: [Team]) -> Bool {
  (every team in teams { is_team(costs, students, team) }) and every j in 0..teams.size {
    every i in 0..j {
      every student in teams[i] { not teams[j].has(student) }
    }
  }
}

spec fn is_team(costs: Costs, students: [Int], team: [Int]) -> Bool {
  2 <= team.size <= 3
    and is_ascending(team)
    and team.all(student => students.has(student))
    and costs.fair(team) is not none
}

// Says that these are pairs of the students, with at most one trio, and that only if they're odd.
spec fn is_allowed(costs: Costs, students: [Int], teams: [Team]) -> Bool {
  is_division(costs, students, teams) and teams.count(team => team.size == 3) <= students.size % 2
}

// Says that `teams` places more students than `other` does, or as many for no more cost.
spec fn is_no_worse(costs: Costs, teams: [Team], other: [Team]) -> Bool {
  head_count(teams) > head_count(other)
    or (head_count(teams) == head_count(other)
      and total_cost(costs, teams) <= total_cost(costs, other))
}

spec fn head_count(teams: [Team]) -> Int { teams.sum(team => team.size) }

spec fn total_cost(costs: Costs, teams: [Team]) -> Int {
  teams.sum(team => costs.fair(team) else 0)
}

// Gives pairs, and one trio if the class is odd.
pub fn find(costs: Costs, size: Int) -> List<Team> {
  require 0 <= size <= max_size
  spec class = range_list(0, size)
  claim is_allowed(costs, class, result)
  claim every other: List<Team> {
    if is_allowed(costs, class, other) { is_no_worse(costs, result, other) }
  }

  var search = Search { costs }
  everyone = (1 << size) - 1
  proof has_everyone(everyone, size)
  trio = if size % 2 == 1 { search.best_trio(everyone) } else { none }
  if trio is some(three) {
    rest = without(everyone, three)
    proof takes_out_trio(everyone, rest, three)
    others = search.pairs(rest)
    proof trio_is_best(costs, class, three, others)
    return others + [copy three]
  }

  teams = search.pairs(everyone)
  proof pairs_are_best(costs, class, teams)
  teams
}

// Returns none if every trio does worse than having none.
fn Search.best_trio(edit self, group: Group) -> Team? {
  spec students = students_in(group)
  claim identical(@costs, old @costs)
  claim if result is some(trio) { is_trio(@costs, students, trio) }
  claim is_lowest(@costs, students, least_with(@costs, students, result))

  var best: Team? = none, lowest = @choose(group).cost
  trios = team_costs.trios_of(members(group))
  prove every trio: Team {
    if is_trio(@costs, students, trio) { trios.has(trio) }
  } by {
    is_listed(@costs, students, trios, trio)
  }

  for done, trio in trios {
    invariant lowest == least_with(@costs, students, best) and lowest <= least(@costs, students)
    invariant every tried in trios[..done] {
      if @costs.fair(tried) is not none { lowest <= least_with(@costs, students, tried) }
    }

    cost = @costs.of_team(trio) else continue
    if cost >= lowest { continue }
    rest = without(group, trio)
    proof takes_out_trio(group, rest, trio)
    total = cost + @choose(rest).cost
    if total < lowest { (best, lowest) = (some(copy trio), total) }
  }

  best
}

// allow(may-not-terminate): each call has a smaller group, of at most max_size students.
fn Search.pairs(edit self, group: Group) -> List<Team> {
  claim identical(@costs, old @costs)
  claim is_best_pairing(@costs, students_in(group), result)

  first = members(group).first() else return []
  spec students = students_in(group)
  choice = @choose(group)
  partner = choice.partner else {
    rest = without(group, [first])
    proof takes_out(group, rest, [first], students[1..])
    return @pairs(rest)
  }

  pair: Team = [first, partner]
  rest = without(group, pair)
  spec at = students.find(partner) else 0
  proof takes_out_pair(group, rest, at)
  others = @pairs(rest)
  proof pairing_is_best(@costs, students, choice, at, others)
  [copy pair] + others
}

// allow(may-not-terminate): each call has a smaller group, of at most max_size students.
fn Search.choose(edit self, group: Group) -> Choice {
  claim identical(@costs, old @costs)
  claim is_best_choice(@costs, students_in(group), result)

  if @choices.get(group) is some(known) { return known }
  students = members(group)
  first = students.first() else return Choice { cost: 0, partner: none }
  rest = without(group, [first])
  proof takes_out(group, rest, [first], students[1..])
  var best = Choice { cost: cost_of_leaving_out + @choose(rest).cost, partner: none }
  for at in 1..students.size {
    invariant best.cost == least_trying(@costs, students, at) and leads_to(@costs, students, best)

    partner = students[at]
    cost = @costs.of_pair(first, partner) else continue
    others = without(rest, [partner])
    proof takes_out_pair(group, others, at)
    total = cost + @choose(others).cost
    if total < best.cost { best = Choice { cost: total, partner } }
  }

  @choices[group] = best
  best
}

fn members(group: Group) -> List<Int> {
  claim result == students_in(group)

  List.filled_by(max_size, student => Int(student)).filter(student => (group & (1 << student)) != 0)
}

fn without(group: Group, students: [Int]) -> Group {
  claim every it: Int {
    is_in(result, it) == (is_in(group, it) and not students.has(it))
  }

  var rest = group
  for student in students { rest &= ~(1 << student) }
  rest
}
