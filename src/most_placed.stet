// Finds teams that place as many students as can be placed, with no thought for how good they are.
import graph
import ./team_costs { Costs, Team }

// Makes as many pairs of these students as can be made.
pub fn pairs(costs: Costs, students: [Int]) -> List<Team> {
  var edges = List<(Int, Int)>()
  for one in 0..students.size {
    for other in one + 1..students.size {
      if costs.of_pair(students[one], students[other]) is not none { edges.push((one, other)) }
    }
  }

  network =
    graph.Network.undirected(students.size, edges) else panic("each edge joins two students")
  var found = List<Team>()
  for at, matched in network.maximum_matching() {
    if matched is some(partner) and at < Int(partner) {
      found.push([students[at], students[Int(partner)]])
    }
  }

  found
}

// Gives teams that place more of these students, or none if there aren't any. It's enough to try
// pairing everyone afresh with one trio fewer or one more (Cornuéjols, Hartvigsen and Pulleyblank,
// "Packing subgraphs in a graph").
pub fn improve(costs: Costs, students: [Int], teams: [Team]) -> List<Team>? {
  placed = head_count(teams)
  if placed == students.size { return none }
  trios = teams.filter(team => team.size == 3)
  for broken_up in trios {
    regrouped = around(costs, students, trios.filter(trio => trio != broken_up))
    if head_count(regrouped) > placed { return regrouped }
  }

  repaired = around(costs, students, trios)
  if head_count(repaired) > placed { return repaired }

  for trio in team_costs.trios_of(spare(costs, outside(students, trios))) {
    if costs.of_team(trio) is none { continue }
    regrouped = around(costs, students, copy trios + [trio])
    if head_count(regrouped) > placed { return regrouped }
  }

  none
}

// Keeps these trios, and pairs off everyone else.
fn around(costs: Costs, students: [Int], trios: [Team]) -> List<Team> {
  pairs(costs, outside(students, trios)) + trios
}

// The students without whom there would be just as many pairs. A new trio only helps if all three
// are among them, which saves trying most.
fn spare(costs: Costs, students: [Int]) -> List<Int> {
  most = pairs(costs, students).size
  students.filter(student => pairs(costs, students.filter(it => it != student)).size == most)
}

fn outside(students: [Int], teams: [Team]) -> List<Int> {
  students.filter(student => not teams.any(team => team.has(student)))
}

fn head_count(teams: [Team]) -> Int { teams.sum(team => team.size) }
