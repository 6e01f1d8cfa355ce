// Suggests partners for a whole class.
import ./best_teams
import ./misses { Palate }
import ./most_placed
import ./team_costs { Costs, Team }

// Gives teams of positions in `palates`, best first. A student is only left out if there's no way
// to place more.
pub fn suggest(palates: [Palate]) -> List<Team> {
  // Someone who can't be compared with anyone mustn't make an even class seem odd.
  tasters = List.filled_by(palates.size, i => Int(i)).filter(i => shares_a_dish(palates, i))
  everyone = List.filled_by(tasters.size, i => Int(i))
  costs = Costs(tasters.map(i => palates[i]))
  var teams = if tasters.size <= best_teams.max_size {
    best_teams.find(costs, tasters.size)
  } else {
    most_placed.pairs(costs, everyone)
  }

  for student in everyone {
    if not teams.any(team => team.has(student)) { add_to_a_pair(costs, edit teams, student) }
  }

  while most_placed.improve(costs, everyone, teams) is some(fuller) { teams = fuller }
  while swap_for_the_better(costs, edit teams) {}
  teams.sort_by(team => costs.of_team(team) else panic("only comparable teams are made"))
  teams.map(team => team.map(student => tasters[student]).sorted())
}

fn shares_a_dish(palates: [Palate], student: Int) -> Bool {
  dish_ids = palates[student].misses.keys()
  any other in 0..palates.size {
    other != student and dish_ids.any(id => palates[other].has_tasted(id))
  }
}

// Chooses the pair whose cost goes up least.
fn add_to_a_pair(costs: Costs, edit teams: List<Team>, student: Int) {
  var openings = List<(Int, Int)>()
  for at, team in teams {
    if team.size != 2 { continue }
    (some(before), some(after)) =
      (costs.of_team(team), costs.of_team(team + [student])) else continue
    openings.push((after - before, at))
  }

  if openings.min() is some((_, at)) { teams[at].push(student) }
}

// Returns whether it made any swap. Each one lowers the total cost, so they run out.
fn swap_for_the_better(costs: Costs, edit teams: List<Team>) -> Bool {
  var has_swapped = false
  for i in 0..teams.size {
    for j in i + 1..teams.size {
      (teams[i], teams[j]) = better_swap(costs, teams[i], teams[j]) else continue
      has_swapped = true
    }
  }

  has_swapped
}

// Gives the two teams after one student from each has changed places, if that's cheaper.
fn better_swap(costs: Costs, one: Team, other: Team) -> (Team, Team)? {
  before = try cost_of_both(costs, one, other)
  for i, leaving in one {
    for j, coming in other {
      var new_one = copy one, new_other = copy other
      (new_one[i], new_other[j]) = (coming, leaving)
      after = cost_of_both(costs, new_one, new_other) else continue
      if after < before { return (new_one, new_other) }
    }
  }

  none
}

fn cost_of_both(costs: Costs, one: Team, other: Team) -> Int? {
  (try costs.of_team(one)) + (try costs.of_team(other))
}
