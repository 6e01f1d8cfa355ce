// Suggests partners for a whole class.
import ./best_teams
import ./misses { Palate }
import ./most_placed
import ./rings
import ./team_costs { Costs, Team }

// Gives teams of positions in `palates`, best first. A student is only left out if there's no way
// to place more.
pub fn suggest(palates: [Palate]) -> List<Team> {
  // Someone who can't be compared with anyone mustn't make an even class seem odd.
  tasters = List.filled_by(palates.size, i => Int(i)).filter(i => shares_a_dish(palates, i))
  everyone = List.filled_by(tasters.size, i => Int(i))
  costs = Costs(tasters.map(i => palates[i]))
  var teams = if tasters.size <= best_teams.max_size {
    best_teams.find(costs, tasters.size)
  } else {
    most_placed.pairs(costs, everyone)
  }

  for student in everyone {
    if not teams.any(team => team.has(student)) { add_to_a_pair(costs, edit teams, student) }
  }

  while most_placed.improve(costs, everyone, teams) is some(fuller) { teams = fuller }
  rings.improve(costs, edit teams)
  teams.sort_by(team => costs.of_team(team) else panic("only comparable teams are made"))
  teams.map(team => team.map(student => tasters[student]).sorted())
}

fn shares_a_dish(palates: [Palate], student: Int) -> Bool {
  dish_ids = palates[student].misses.keys()
  any other in 0..palates.size {
    other != student and dish_ids.any(id => palates[other].has_tasted(id))
  }
}

// Chooses the pair whose cost goes up least.
fn add_to_a_pair(costs: Costs, edit teams: List<Team>, student: Int) {
  var openings = List<(Int, Int)>()
  for at, team in teams {
    if team.size != 2 { continue }
    (some(before), some(after)) =
      (costs.of_team(team), costs.of_team(team + [student])) else continue
    openings.push((after - before, at))
  }

  if openings.min() is some((_, at)) { teams[at].push(student) }
}
