// Finds the best teams for a small class, by trying every way of dividing it.
part proofs/best_teams

import ./history
import ./team_costs { cost_of_repeat, Costs, is_ascending, Team, worst_share }

// The work nearly doubles with each student.
pub const max_size = 20

// Each of these is more than all that comes after it can add up to in a whole class: leaving
// someone out, then trios, then repeats and errors.
const cost_of_leaving_out = 1 << 51
const cost_of_trio = 1 << 46

// A set of students, with a bit for each.
type Group = Int where 0 <= it < 1 << max_size

// A team that could be made, and what it would add to the cost.
data Candidate { team: Team, cost: Int }

// Teams for a group, and what they cost along with anyone whom they leave out.
data Division { teams: List<Team>, cost: Int }

// `candidates` is by a team's first student.
type Search {
  costs: read Costs,
  candidates: [List<Candidate>],
  known: Map<Group, Frozen<Division>> = Map(),
}
  claim every group, division in @known { is_best(@costs, students_in(group), division) }
  claim @candidates.size <= max_size
  claim every first, listed in @candidates {
    are_candidates(@costs, first, @candidates.size, listed)
  }

// Says that each team is a pair or a trio of these students, who share a dish and aren't kept
// apart, and that nobody is in two.
spec fn is_division(costs: Costs, students: [Int], teams: [Team]) -> Bool {
  (every team in teams { is_team(costs, students, team) }) and every j in 0..teams.size {
    every i in 0..j {
      every student in teams[i] { not teams[j].has(student) }
    }
  }
}

spec fn is_team(costs: Costs, students: [Int], team: [Int]) -> Bool {
  2 <= team.size <= 3
    and is_ascending(team)
    and team.all(student => students.has(student))
    and costs.fair(team) is not none
}

// The lower of two is the better: it places more students, or else has fewer trios, or else fewer
// repeats, or else less error.
spec fn rank(costs: Costs, teams: [Team]) -> (Int, Int, Int, Int) {
  (-head_count(teams), trio_count(teams), total_repeats(costs, teams), total_error(costs, teams))
}

spec fn head_count(teams: [Team]) -> Int { teams.sum(team => team.size) }

spec fn trio_count(teams: [Team]) -> Int { teams.count(team => team.size == 3) }

spec fn total_repeats(costs: Costs, teams: [Team]) -> Int {
  teams.sum(team => history.repeat_count(costs.past, team))
}

spec fn total_error(costs: Costs, teams: [Team]) -> Int {
  teams.sum(team => team_costs.fair_cost(team.map(student => costs.palates[student])) else 0)
}

pub fn find(costs: Costs, size: Int) -> List<Team> {
  require 0 <= size <= max_size
  spec class = range_list(0, size)
  claim is_division(costs, class, result)
  claim every other: List<Team> {
    if is_division(costs, class, other) { rank(costs, result) <= rank(costs, other) }
  }

  candidates = List.filled_by(size, first => candidates_for(costs, first, size))
  var search = Search { costs, candidates }
  everyone = (1 << size) - 1
  proof has_everyone(everyone, size)
  best = search.divide(everyone)
  proof cheapest_is_best(costs, class, best.teams)
  best.teams
}

// Gives the teams of this student with later ones. The pairs come first, since once those have
// placed a whole group, no trio needs trying.
fn candidates_for(costs: Costs, first: Int, size: Int) -> List<Candidate> {
  require 0 <= first < size <= max_size
  claim are_candidates(costs, first, size, result)

  teams = teams_led_by(first, size)
  allowed = teams.filter(team => costs.of_team(team) is not none)
  allowed.map(team => Candidate { team, cost: cost_of(costs, team) })
}

fn cost_of(costs: Costs, team: [Int]) -> Int {
  claim result == weight(costs, team)

  cost = costs.of_team(team) else panic("only allowed teams are priced")
  if team.size == 3 { cost + cost_of_trio } else { cost }
}

fn teams_led_by(first: Int, size: Int) -> List<Team> {
  require 0 <= first < size <= max_size
  claim every team: Team { result.has(team) == is_led_by(first, size, team) }

  var teams = List<Team>()
  for second in first + 1..size {
    invariant every team: Team {
      teams.has(team) == (is_led_by(first, size, team) and team.size == 2 and team[1] < second)
    }

    teams.push([first, second])
  }

  for second in first + 1..size {
    invariant every team: Team {
      teams.has(team) == (is_led_by(first, size, team) and (team.size == 2 or team[1] < second))
    }

    for third in second + 1..size {
      invariant every team: Team {
        teams.has(team)
          == (is_led_by(first, size, team)
            and (team.size == 2 or (team[1], team[2]) < (second, third)))
      }

      teams.push([first, second, third])
    }
  }

  teams
}

// Tries each team for the group's first student, and then leaving them out.
// allow(may-not-terminate): each call has a smaller group, of at most max_size students.
fn Search.divide(edit self, group: Group) -> Frozen<Division> {
  proved require every student in students_in(group) { student < @candidates.size }
  claim identical(@costs, old @costs) and identical(@candidates, old @candidates)
  claim is_best(@costs, students_in(group), result)

  if @known.get(group) is some(found) { return found }
  students = members(group)
  var best = Division { teams: [], cost: cost_of_leaving_out * students.size }
  proof parts_cost_no_more(@costs, students)
  first = students.first() else return Frozen.of(best)
  spec to_try = @candidates[first]
  for done, candidate in @candidates[first] {
    invariant identical(@costs, old @costs) and identical(@candidates, old @candidates)
    invariant is_priced(@costs, students, best)
    invariant every tried in to_try[..done] {
      is_floor_with(@costs, students, tried.team, best.cost)
    }

    if candidate.cost >= best.cost or not has_all(group, candidate.team) { continue }
    rest = without(group, candidate.team)
    proof takes_out(group, rest, candidate.team)
    others = @divide(rest)
    proof adds_a_team(@costs, students, candidate.team, others)
    cost = candidate.cost + others.cost
    if cost < best.cost {
      best = Division { teams: [copy candidate.team] + others.teams, cost }
    }
  }

  if cost_of_leaving_out < best.cost {
    rest = without(group, [first])
    proof takes_out(group, rest, [first])
    others = @divide(rest)
    proof leaves_out_the_first(@costs, students, others)
    cost = cost_of_leaving_out + others.cost
    if cost < best.cost { best = Division { teams: others.teams, cost } }
  }

  proof everything_is_tried(@costs, students, @candidates.size, to_try, best.cost)
  found = Frozen.of(best)
  @known[group] = found
  found
}

fn members(group: Group) -> List<Int> {
  claim result == students_in(group)

  List.filled_by(max_size, student => Int(student)).filter(student => (group & (1 << student)) != 0)
}

fn has_all(group: Group, students: [Int]) -> Bool {
  claim if are_students(students) { result == students.all(it => is_in(group, it)) }

  students.all(student => (group & (1 << student)) != 0)
}

fn without(group: Group, students: [Int]) -> Group {
  claim every it: Int {
    is_in(result, it) == (is_in(group, it) and not students.has(it))
  }

  var rest = group
  for student in students { rest &= ~(1 << student) }
  rest
}
