// Suggests partners for a whole class.
import ./best_teams
import ./history { History }
import ./most_placed
import ./rings
import ./team_costs { Costs, Team }
import ./palates { Palate }

// Gives teams of positions in `palates`, lowest error first. A student is only left out if there's
// no way to place more.
pub fn suggest(palates: [Palate], past: History<Int> = History {}) -> List<Team> {
  // Someone who can't cook with anyone mustn't make a small class seem large.
  tasters = List.filled_by(palates.size, i => Int(i)).filter(i => has_a_partner(palates, past, i))
  costs = Costs(tasters.map(i => palates[i]), past.among(tasters))
  var teams = if tasters.size <= best_teams.max_size {
    best_teams.find(costs, tasters.size)
  } else {
    good_teams(costs)
  }

  teams.sort_by(team => costs.error_rank(team) else panic("only comparable teams are made"))
  teams.map(team => team.map(student => tasters[student]).sorted())
}

// This is for a class that's too large to try every division. It starts from as many pairs as can
// be made, and each trio then places one more student, so none is made without need.
fn good_teams(costs: Costs) -> List<Team> {
  everyone = List.filled_by(costs.palates.size, i => Int(i))
  var teams = most_placed.pairs(costs, everyone)

  // A trio's cost is slow to work out, so most of the moving is done before there is one.
  rings.improve(costs, edit teams)
  for student in everyone {
    if not teams.any(team => team.has(student)) { add_to_a_pair(costs, edit teams, student) }
  }

  while most_placed.improve(costs, everyone, teams) is some(fuller) { teams = fuller }
  rings.improve(costs, edit teams)
  teams
}

fn has_a_partner(palates: [Palate], past: History<Int>, student: Int) -> Bool {
  dish_ids = palates[student].errors.keys()
  any other in 0..palates.size {
    other != student
      and dish_ids.any(id => palates[other].has_tasted(id))
      and history.repeats(past, [student, Int(other)]) is not none
  }
}

// Chooses the pair whose cost goes up least.
fn add_to_a_pair(costs: Costs, edit teams: List<Team>, student: Int) {
  var openings = List<(Int, Int)>()
  for at, team in teams {
    if team.size != 2 { continue }
    (some(before), some(after)) =
      (costs.of_team(team), costs.of_team(team + [student])) else continue
    openings.push((after - before, at))
  }

  if openings.min() is some((_, at)) { teams[at].push(student) }
}
