// What the search for partners tries to keep low. A student is their position in the class.
import ../share/tastes { Taste }
import ./comparison { error_apart, error_left, error_together, in_common }
import ./history { History }
import ./palates { Palate }

// A pair or a trio.
pub type Team = List<Int>

pub spec fn is_ascending(students: [Int]) -> Bool {
  every j in 0..students.size {
    every i in 0..j { students[i] < students[j] }
  }
}

// No partner bears more than this, which is 8 points off in all three tastes.
pub const worst_share = 24_000 * 24_000

// What a team's errors should cost. It goes only by the dishes that they all tasted, and keeps the
// tastes apart.
pub spec fn fair_cost(partners: [Palate]) -> Int? {
  claim if result is some(total) { 0 <= total <= worst_share * partners.size }

  score_count = in_common(partners).size * partners.size
  if score_count == 0 { return none }
  thousandths = error_left(partners) * 1000 / score_count
  prove every taste: Taste { error_apart(partners, taste) <= 8 * score_count }
  prove error_left(partners) <= 24 * score_count
  prove 0 <= thousandths <= 24_000
  thousandths * thousandths * partners.size
}

// This is more than a whole class's errors can cost, so a fresh partner always comes first.
pub const cost_of_repeat = 1 << 36

// What a team should cost with its repeats, or none if it mustn't be made.
pub spec fn fair_total(palates: [Palate], past: History<Int>, team: [Int]) -> Int? {
  if not team.all(student => 0 <= student < palates.size) { return none }
  if not history.may_cook_together(past, team) { return none }
  (try fair_cost(team.map(student => palates[student])))
    + cost_of_repeat * history.repeat_count(past, team)
}

pub type Costs {
  pub readonly palates: List<Palate>,
  pub readonly past: History<Int>,
  of_pairs: List<List<Int?>>,
}
  claim @of_pairs.size == @palates.size
  claim every one, row in @of_pairs {
    row.size == @palates.size
      and every other, saved in row { saved == fair_total(@palates, @past, [one, other]) }
  }

pub fn Costs.new(palates: [Palate], past: History<Int> = History {}) -> Costs {
  claim identical(result.palates[..], palates) and identical(result.past, past)

  of_pairs = List.filled_by(palates.size, one => {
    List.filled_by(palates.size, other => total(palates, past, [Int(one), Int(other)]))
  })

  Costs { palates, past, of_pairs }
}

// The cost of a team of these students, for claims.
pub spec fn Costs.fair(self, team: [Int]) -> Int? {
  opaque

  claim if result is some(found) { found >= 0 }

  fair_total(@palates, @past, team)
}

// Returns none for students who have no dish in common, or are kept apart.
pub fn Costs.of_pair(self, one: Int, other: Int) -> Int? {
  claim result == @fair([one, other])

  @of_pairs[one][other]
}

pub fn Costs.of_team(self, team: [Int]) -> Int? {
  claim result == @fair(team)

  if team.size == 2 { return @of_pair(team[0], team[1]) }
  total(@palates, @past, team)
}

// Ranks teams by their remaining error alone, whatever their size or their repeats.
pub fn Costs.error_rank(self, team: [Int]) -> Int? {
  (try cost(team.map(student => @palates[student]))) / team.size
}

fn total(palates: [Palate], past: History<Int>, team: [Int]) -> Int? {
  claim result == fair_total(palates, past, team)

  repeats = try history.repeats(past, team)
  (try cost(team.map(student => palates[student]))) + cost_of_repeat * repeats
}

// Each partner bears the square of the error that's left, in thousandths of a point. Squaring makes
// two fair pairs better than a perfect one and a bad one.
fn cost(partners: [Palate]) -> Int? {
  claim result == fair_cost(partners)

  // No error in another taste can make a team look better than it is in this one.
  claim if result is some(total) {
    every taste: Taste {
      alone =
        error_together(partners, taste).abs() * 1000 / (in_common(partners).size * partners.size)
      total >= alone * alone * partners.size
    }
  }

  errors = try comparison.errors(partners)
  remaining = errors.remaining() * 1000 / errors.score_count
  remaining * remaining * partners.size
}
