// Finds teams that place as many students as can be placed, with no thought for how good they are.
import graph
import ./team_costs { Costs, is_ascending, Team }

// Makes as many pairs of these students as can be made.
pub fn pairs(costs: Costs, students: [Int]) -> List<Team> {
  var edges = List<(Int, Int)>()
  for one in 0..students.size {
    for other in one + 1..students.size {
      if costs.of_pair(students[one], students[other]) is not none { edges.push((one, other)) }
    }
  }

  network =
    graph.Network.undirected(students.size, edges) else panic("each edge joins two students")
  var found = List<Team>()
  for at, matched in network.maximum_matching() {
    if matched is some(partner) and at < Int(partner) {
      found.push([students[at], students[Int(partner)]])
    }
  }

  found
}

// Gives teams that place more of these students, or none if there aren't any. It's enough to try
// pairing everyone afresh with one trio fewer or one more (Cornuéjols, Hartvigsen and Pulleyblank,
// "Packing subgraphs in a graph").
pub fn improve(costs: Costs, students: [Int], teams: [Team]) -> List<Team>? {
  placed = head_count(teams)
  if placed == students.size { return none }
  trios = teams.filter(team => team.size == 3)
  for broken_up in trios {
    regrouped = around(costs, students, trios.filter(trio => trio != broken_up))
    if head_count(regrouped) > placed { return regrouped }
  }

  repaired = around(costs, students, trios)
  if head_count(repaired) > placed { return repaired }

  for trio in trios_of(spare(costs, outside(students, trios))) {
    if costs.of_team(trio) is none { continue }
    regrouped = around(costs, students, copy trios + [trio])
    if head_count(regrouped) > placed { return regrouped }
  }

  none
}

// Keeps these trios, and pairs off everyone else.
fn around(costs: Costs, students: [Int], trios: [Team]) -> List<Team> {
  pairs(costs, outside(students, trios)) + trios
}

// The students without whom there would be just as many pairs. A new trio only helps if all three
// are among them, which saves trying most.
fn spare(costs: Costs, students: [Int]) -> List<Int> {
  most = pairs(costs, students).size
  students.filter(student => pairs(costs, students.filter(it => it != student)).size == most)
}

fn outside(students: [Int], teams: [Team]) -> List<Int> {
  students.filter(student => not teams.any(team => team.has(student)))
}

fn head_count(teams: [Team]) -> Int { teams.sum(team => team.size) }

// Gives every three of these students.
pub fn trios_of(students: [Int]) -> List<Team> {
  claim every team in result { is_trio_of(students, team) }
  claim has_trios_before(students, result, (students.size, 0, 0))

  var all = List<Team>()
  for a in 0..students.size {
    for b in a + 1..students.size {
      for c in b + 1..students.size {
        invariant (every team in all { is_trio_of(students, team) })
          and has_trios_before(students, all, (a, b, c))

        all.push([students[a], students[b], students[c]])
      }
    }
  }

  all
}

spec fn is_trio_of(students: [Int], team: [Int]) -> Bool {
  team.size == 3
    and team.all(it => students.has(it))
    and (not is_ascending(students) or team[0] < team[1] < team[2])
}

// Says that `all` has each trio whose positions come before `end`.
spec fn has_trios_before(students: [Int], all: [Team], end: (Int, Int, Int)) -> Bool {
  every c in 0..students.size {
    every b in 0..c {
      every a in 0..b {
        (a, b, c) >= end or all.has([students[a], students[b], students[c]])
      }
    }
  }
}
