// Finds the best teams for a small class, by trying every way of dividing it.
import ./team_costs { Costs, Team }

// The work grows by about two thirds with each student.
pub const max_size = 20

// This is more than a whole class's teams can cost, so placing someone always comes first.
const cost_of_leaving_out = 1 << 40

// A set of students, with a bit for each.
type Group = Int

// The least that a group can cost, and who its first student cooks with in that case.
data Choice { cost: Int, partner: Int? }

type Search { costs: read Costs, choices: Map<Group, Choice> = Map() }

// Gives pairs, and one trio if the class is odd.
pub fn find(costs: Costs, size: Int) -> List<Team> {
  require 0 <= size <= max_size

  var search = Search { costs }
  everyone = (1 << size) - 1
  if size % 2 == 0 { return search.pairs(everyone) }
  trio = search.best_trio(everyone) else return search.pairs(everyone)
  search.pairs(without(everyone, trio)) + [trio]
}

// Returns none if every trio does worse than having none.
fn Search.best_trio(edit self, group: Group) -> Team? {
  var best: Team? = none, least = @choose(group).cost
  for trio in team_costs.trios_of(members(group)) {
    cost = @costs.of_team(trio) else continue
    if cost >= least { continue }
    total = cost + @choose(without(group, trio)).cost
    if total < least { (best, least) = (some(trio), total) }
  }

  best
}

// allow(may-not-terminate): each call has a smaller group, of at most max_size students.
fn Search.pairs(edit self, group: Group) -> List<Team> {
  first = members(group).first() else return []
  partner = @choose(group).partner else return @pairs(without(group, [first]))
  pair: Team = [first, partner]
  [copy pair] + @pairs(without(group, pair))
}

// allow(may-not-terminate): each call has a smaller group, of at most max_size students.
fn Search.choose(edit self, group: Group) -> Choice {
  if @choices.get(group) is some(known) { return known }
  students = members(group)
  first = students.first() else return Choice { cost: 0, partner: none }
  rest = without(group, [first])
  var best = Choice { cost: cost_of_leaving_out + @choose(rest).cost, partner: none }
  for partner in students[1..] {
    cost = @costs.of_pair(first, partner) else continue
    total = cost + @choose(without(rest, [partner])).cost
    if total < best.cost { best = Choice { cost: total, partner } }
  }

  @choices[group] = best
  best
}

fn members(group: Group) -> List<Int> {
  List.filled_by(max_size, student => Int(student)).filter(student => (group & (1 << student)) != 0)
}

fn without(group: Group, students: [Int]) -> Group { group - students.sum(student => 1 << student) }
