// Suggests partners for a whole class.
import graph
import ./best_teams
import ./misses { Palate }
import ./team_costs { Costs, Team }

// Gives teams of positions in `palates`, best first. A student is left out if they share no dish
// with anyone who could take them.
pub fn suggest(palates: [Palate]) -> List<Team> {
  // Someone who has tasted nothing mustn't make an even class seem odd.
  tasters = List.filled_by(palates.size, i => Int(i)).filter(i => palates[i].misses.size > 0)
  costs = Costs(tasters.map(i => palates[i]))
  var teams = if tasters.size <= best_teams.max_size {
    best_teams.find(costs, tasters.size)
  } else {
    most_pairs(costs, tasters.size)
  }

  for student in 0..tasters.size {
    if not teams.any(team => team.has(student)) { add_to_a_pair(costs, edit teams, student) }
  }

  while swap_for_the_better(costs, edit teams) {}
  teams.sort_by(team => costs.of_team(team) else panic("only comparable teams are made"))
  teams.map(team => team.map(student => tasters[student]).sorted())
}

// Makes as many pairs as can be made, with no thought for how good they are.
fn most_pairs(costs: Costs, size: Size) -> List<Team> {
  var edges = List<(Int, Int)>()
  for one in 0..size {
    for other in one + 1..size {
      if costs.of_pair(one, other) is not none { edges.push((one, other)) }
    }
  }

  network = graph.Network.undirected(size, edges) else panic("each edge joins two students")
  var pairs = List<Team>()
  for student, found in network.maximum_matching() {
    if found is some(partner) and student < Int(partner) { pairs.push([student, Int(partner)]) }
  }

  pairs
}

// Chooses the pair whose cost goes up least.
fn add_to_a_pair(costs: Costs, edit teams: List<Team>, student: Int) {
  var openings = List<(Int, Int)>()
  for at, team in teams {
    if team.size != 2 { continue }
    (some(before), some(after)) =
      (costs.of_team(team), costs.of_team(team + [student])) else continue
    openings.push((after - before, at))
  }

  if openings.min() is some((_, at)) { teams[at].push(student) }
}

// Returns whether it made any swap. Each one lowers the total cost, so they run out.
fn swap_for_the_better(costs: Costs, edit teams: List<Team>) -> Bool {
  var has_swapped = false
  for i in 0..teams.size {
    for j in i + 1..teams.size {
      (teams[i], teams[j]) = better_swap(costs, teams[i], teams[j]) else continue
      has_swapped = true
    }
  }

  has_swapped
}

// Gives the two teams after one student from each has changed places, if that's cheaper.
fn better_swap(costs: Costs, one: Team, other: Team) -> (Team, Team)? {
  before = try cost_of_both(costs, one, other)
  for i, leaving in one {
    for j, coming in other {
      var new_one = copy one, new_other = copy other
      (new_one[i], new_other[j]) = (coming, leaving)
      after = cost_of_both(costs, new_one, new_other) else continue
      if after < before { return (new_one, new_other) }
    }
  }

  none
}

fn cost_of_both(costs: Costs, one: Team, other: Team) -> Int? {
  (try costs.of_team(one)) + (try costs.of_team(other))
}
