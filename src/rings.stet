// Lowers the cost of a division by moving students around rings, in which each takes the next one's
// spot and the last takes the first's. A ring of two is a swap. Swaps alone get stuck, since
// mending one bad pair can take several moves that don't help by themselves.
import ./team_costs { Costs, Team }

// A place in a team. If there's a trio, each pair has a third spot with nobody in it. That gap goes
// around a ring as a student does, and so another team can become the trio.
data Spot {
  team: Int,
  student: Int?,

  // For each one who could take this spot, what that would add to the team's cost.
  rises: Map<Int?, Int> = Map(),
}

// The start of a ring, as positions in the list of spots, and what its moves add to the cost.
data Chain { stops: List<Int>, rise: Int }

// Keeps the number of pairs and of trios. Each ring lowers the total cost, so they run out.
pub fn improve(costs: Costs, edit teams: List<Team>) {
  room = teams.map(team => team.size).max() else return

  // Whoever is left out is a team of one meanwhile, so that they can take someone else's spot.
  for student in 0..costs.palates.size {
    if not teams.any(team => team.has(student)) { teams.push([student]) }
  }

  var spots = List<Spot>()
  for team, students in teams {
    spot_count = if students.size == 1 { 1 } else { room }
    for at in 0..spot_count {
      student = copy students.get(at)
      spots.push(Spot { team, student, rises: rises_for(costs, students, student) })
    }
  }

  while find_ring(spots) is some(ring) {
    movers = ring.map(stop => spots[stop].student)
    for step, mover in movers {
      edit next = spots[ring[(step + 1) % ring.size]]
      teams[next.team] = replaced(teams[next.team], next.student, mover)
      next.student = mover
    }

    changed = ring.map(stop => spots[stop].team)
    for edit spot in spots {
      if changed.has(spot.team) {
        spot.rises = rises_for(costs, teams[spot.team], spot.student)
      }
    }
  }

  teams.retain(team => team.size > 1)
}

fn replaced(team: Team, leaving: Int?, coming: Int?) -> Team {
  var students = team.filter(student => student != leaving)
  if coming is some(student) { students.push(student) }
  students
}

fn rises_for(costs: Costs, team: Team, leaving: Int?) -> Map<Int?, Int> {
  outsiders = List.filled_by(costs.palates.size, i => Int(i)).filter(it => not team.has(it))
  if team.size == 1 { return Map.of(outsiders, student => (some(student), 0)) }
  before = costs.of_team(team) else panic("only comparable teams are made")
  var rises = Map<Int?, Int>()
  for coming in outsiders.map(student => some(student)) + [none] {
    after = replaced(team, leaving, coming)
    if after.size >= 2 and costs.of_team(after) is some(cost) { rises[coming] = cost - before }
  }

  rises
}

// Looks for a ring that lowers the cost. It visits no team twice, so its rises add up.
//
// Any such ring can be started where it's ahead after every move, so only those chains are
// followed. Just the cheapest of each length is kept for each spot, which now and then misses a
// ring.
fn find_ring(spots: [Spot]) -> List<Int>? {
  for first in 0..spots.size {
    var chains: List<Chain> = [Chain { stops: [Int(first)], rise: 0 }]
    while not chains.is_empty() {
      var longer = List.filled<Chain?>(spots.size, none)
      for chain in chains {
        mover = spots[chain.stops[chain.stops.size - 1]].student
        for next, spot in spots {
          rise = chain.rise + (spot.rises.get(mover) else continue)
          if rise >= (longer[next]?.rise else 0) { continue }
          if next == first { return copy chain.stops }
          if chain.stops.any(stop => spots[stop].team == spot.team) { continue }
          longer[next] = Chain { stops: chain.stops + [Int(next)], rise }
        }
      }

      chains = longer.filter_map(it => it)
    }
  }

  none
}
